// Works out what support's corrections apply to, and refuses any that can't be carried out. Each
// kind is checked against the diary as the kinds before it left it.
import time { Date, epoch_day }
import ./dating { Dated, waking_date }
import ./records { Correction, Source, has_fix, is_marked }
import ./sleeps { Sleep }
import ./spans { Instant, Span, SpanSet, minute }
import ./wearer_clock { WearerClock }

const shortest_main = 90 * minute

pub table Fault    | message: Str {
  marked_both_ways | "some of this time is marked both asleep and awake"
  no_long_gap      | "a split must be in a gap between fragments of sleep that's longer than a brief waking"
  no_sleep         | "no sleep holds this time"
  far_date         | "the date is over one day from the date on which the sleep ended"
  two_dates        | "this sleep is given two different dates"
  two_mains        | "this sleep's date is given two different main sleeps"
  short_main       | "a main sleep needs at least 90 minutes asleep"
}

pub data Refusal { source: Source, fault: Fault }

// The time that support has marked.
pub type Marks { pub readonly asleep: SpanSet, pub readonly awake: SpanSet }
  claim every instant: Int { not (@asleep.covers(instant) and @awake.covers(instant)) }

spec fn is_marked_both_ways(corrections: [Correction], instant: Int) -> Bool {
  is_marked(corrections, :asleep, instant) and is_marked(corrections, :awake, instant)
}

pub fn Marks.of(corrections: [Correction]) -> Marks {
  claim fails == any instant: Int { is_marked_both_ways(corrections, instant) }
  claim if succeeds {
    every instant: Int {
      result.asleep.covers(instant) == is_marked(corrections, :asleep, instant)
        and result.awake.covers(instant) == is_marked(corrections, :awake, instant)
    }
  }

  asleep = time_marked(corrections, :asleep)
  awake = time_marked(corrections, :awake)
  for correction in corrections {
    if correction.fix is :mark(:awake, span) and asleep.overlaps(span) {
      fail Refusal { source: correction.source, fault: :marked_both_ways }
    }
  }

  Marks { asleep, awake }
}

fn time_marked(corrections: [Correction], mark: records.Mark) -> SpanSet {
  claim every instant: Int {
    result.covers(instant) == is_marked(corrections, mark, instant)
  }

  SpanSet.of(corrections.filter_map(correction => {
    if correction.fix is :mark(kind, span) and kind == mark { span } else { none }
  }))
}

pub spec fn can_split(asleep: SpanSet, brief_gap: Int, at: Int) -> Bool {
  any gap: Span {
    asleep.has_gap(gap) and gap.covers(at) and gap.end - gap.start > brief_gap
  }
}

// Returns the seconds at which there's a split.
pub fn splits(corrections: [Correction], asleep: SpanSet, brief_gap: Int) -> SpanSet {
  claim succeeds == every at: Instant {
    if has_fix(corrections, :split(at)) { can_split(asleep, brief_gap, at) }
  }

  claim if succeeds {
    every at: Instant { result.covers(at) == has_fix(corrections, :split(at)) }
  }

  var seconds = List<Span>()
  for correction in corrections {
    :split(at) = correction.fix else continue
    if asleep.gap_at(at) is some(gap) and gap.seconds() > brief_gap {
      seconds.push(Span { start: at, end: at + 1 })
    } else {
      fail Refusal { source: correction.source, fault: :no_long_gap }
    }
  }

  SpanSet.of(seconds)
}

// A correction gives this sleep this date.
pub spec fn gives_date(corrections: [Correction], sleep: Sleep, date: Date) -> Bool {
  any correction in corrections {
    correction.fix is :date(at, given) and given == date and sleep.holds(at)
  }
}

pub spec fn can_date(
  corrections: [Correction],
  all: [Sleep],
  clock: WearerClock,
  at: Int,
  date: Date,
) -> Bool {
  any sleep in all {
    sleep.holds(at)
      and -1 <= epoch_day(date) - waking_date(sleep, clock) <= 1
      and every other: Date {
        if gives_date(corrections, sleep, other) { other == date }
      }
  }
}

// Returns the date that's given to each sleep, if one is.
pub fn dates(corrections: [Correction], all: [Sleep], clock: WearerClock) -> List<Date?> {
  proved require sleeps.are_in_order(all)
  claim succeeds == every correction in corrections {
    if correction.fix is :date(at, date) { can_date(corrections, all, clock, at, date) }
  }

  claim if succeeds {
    result.size == all.size and every i in 0..all.size {
      every date: Date { (result[i] == date) == gives_date(corrections, all[i], date) }
    }
  }

  var given = List<Date?>.filled(all.size, none)
  for correction in corrections {
    :date(at, date) = correction.fix else continue
    source = correction.source
    position = sleeps.find_holding(all, at) else fail Refusal { source, fault: :no_sleep }
    ended = clock.date_at(all[position].end())
    if time.days_between(ended, date).abs() > 1 { fail Refusal { source, fault: :far_date } }
    if given[position] is some(other) and other != date {
      fail Refusal { source, fault: :two_dates }
    }

    given[position] = date
  }

  given
}

spec fn is_chosen(corrections: [Correction], sleep: Sleep) -> Bool {
  any correction in corrections { correction.fix is :main(at) and sleep.holds(at) }
}

pub spec fn can_be_main(corrections: [Correction], dated: [Dated], at: Int) -> Bool {
  any one in dated {
    one.sleep.holds(at)
      and one.sleep.fragments.sum(part => part.end - part.start) >= 90 * 60
      and every other in dated {
        if other.date == one.date and is_chosen(corrections, other.sleep) { other == one }
      }
  }
}

// Returns the seconds that name a main sleep. `dated` has the same sleeps as `all`.
pub fn mains(corrections: [Correction], all: [Sleep], dated: [Dated]) -> SpanSet {
  proved require sleeps.are_in_order(all) and dated.map(each => each.sleep) == all
  claim succeeds == every at: Instant {
    if has_fix(corrections, :main(at)) { can_be_main(corrections, dated, at) }
  }

  claim if succeeds {
    every at: Instant { result.covers(at) == has_fix(corrections, :main(at)) }
  }

  var seconds = List<Span>(), chosen = Map<Date, Size>()
  for correction in corrections {
    :main(at) = correction.fix else continue
    source = correction.source
    position = sleeps.find_holding(all, at) else fail Refusal { source, fault: :no_sleep }
    date = dated[position].date
    if chosen.get(date) is some(other) {
      if other != position { fail Refusal { source, fault: :two_mains } }
    } else if all[position].seconds_asleep() < shortest_main {
      fail Refusal { source, fault: :short_main }
    }

    chosen[date] = position
    seconds.push(Span { start: at, end: at + 1 })
  }

  SpanSet.of(seconds)
}
