// Works out what support's corrections apply to, and refuses any that can't be carried out. Each
// kind is checked against the diary as the kinds before it left it.
import ./records { Correction, Source, has_fix, is_marked }
import ./spans { Instant, Span, SpanSet }

pub table Fault    | message: Str {
  marked_both_ways | "some of this time is marked both asleep and awake"
  no_long_gap      | "a split must be in a gap between fragments of sleep that's longer than a brief waking"
}

pub data Refusal { source: Source, fault: Fault }

// The time that support has marked.
pub type Marks { pub readonly asleep: SpanSet, pub readonly awake: SpanSet }
  claim every instant: Int { not (@asleep.covers(instant) and @awake.covers(instant)) }

spec fn is_marked_both_ways(corrections: [Correction], instant: Int) -> Bool {
  is_marked(corrections, :asleep, instant) and is_marked(corrections, :awake, instant)
}

pub fn Marks.of(corrections: [Correction]) -> Marks {
  claim fails == any instant: Int { is_marked_both_ways(corrections, instant) }
  claim if succeeds {
    every instant: Int {
      result.asleep.covers(instant) == is_marked(corrections, :asleep, instant)
        and result.awake.covers(instant) == is_marked(corrections, :awake, instant)
    }
  }

  asleep = time_marked(corrections, :asleep)
  awake = time_marked(corrections, :awake)
  for correction in corrections {
    if correction.fix is :mark(:awake, span) and asleep.overlaps(span) {
      fail Refusal { source: correction.source, fault: :marked_both_ways }
    }
  }

  Marks { asleep, awake }
}

fn time_marked(corrections: [Correction], mark: records.Mark) -> SpanSet {
  claim every instant: Int {
    result.covers(instant) == is_marked(corrections, mark, instant)
  }

  SpanSet.of(corrections.filter_map(correction => {
    if correction.fix is :mark(kind, span) and kind == mark { span } else { none }
  }))
}

pub spec fn can_split(asleep: SpanSet, brief_gap: Int, at: Int) -> Bool {
  any gap: Span {
    asleep.has_gap(gap) and gap.covers(at) and gap.end - gap.start > brief_gap
  }
}

// Returns the seconds at which there's a split.
pub fn splits(corrections: [Correction], asleep: SpanSet, brief_gap: Int) -> SpanSet {
  claim succeeds == every at: Instant {
    if has_fix(corrections, :split(at)) { can_split(asleep, brief_gap, at) }
  }

  claim if succeeds {
    every at: Instant { result.covers(at) == has_fix(corrections, :split(at)) }
  }

  var seconds = List<Span>()
  for correction in corrections {
    :split(at) = correction.fix else continue
    if asleep.gap_at(at) is some(gap) and gap.seconds() > brief_gap {
      seconds.push(Span { start: at, end: at + 1 })
    } else {
      fail Refusal { source: correction.source, fault: :no_long_gap }
    }
  }

  SpanSet.of(seconds)
}
