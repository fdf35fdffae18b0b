// Works out what support's corrections apply to, and refuses any that can't be carried out. Each
// kind is checked against the diary as the kinds before it left it.
import ./records { Correction, Source, is_marked }
import ./spans { SpanSet }

pub table Fault    | message: Str {
  marked_both_ways | "some of this time is marked both asleep and awake"
}

pub data Refusal { source: Source, fault: Fault }

// The time that support has marked.
pub type Marks { pub readonly asleep: SpanSet, pub readonly awake: SpanSet }
  claim every instant: Int { not (@asleep.covers(instant) and @awake.covers(instant)) }

spec fn is_marked_both_ways(corrections: [Correction], instant: Int) -> Bool {
  is_marked(corrections, :asleep, instant) and is_marked(corrections, :awake, instant)
}

pub fn Marks.of(corrections: [Correction]) -> Marks {
  claim fails == any instant: Int { is_marked_both_ways(corrections, instant) }
  claim if succeeds {
    every instant: Int {
      result.asleep.covers(instant) == is_marked(corrections, :asleep, instant)
        and result.awake.covers(instant) == is_marked(corrections, :awake, instant)
    }
  }

  asleep = time_marked(corrections, :asleep)
  awake = time_marked(corrections, :awake)
  for correction in corrections {
    if correction.fix is :mark(:awake, span) and asleep.overlaps(span) {
      fail Refusal { source: correction.source, fault: :marked_both_ways }
    }
  }

  Marks { asleep, awake }
}

fn time_marked(corrections: [Correction], mark: records.Mark) -> SpanSet {
  claim every instant: Int {
    result.covers(instant) == is_marked(corrections, mark, instant)
  }

  SpanSet.of(corrections.filter_map(correction => {
    if correction.fix is :mark(kind, span) and kind == mark { span } else { none }
  }))
}
