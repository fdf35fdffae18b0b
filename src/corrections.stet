// Works out what support's corrections apply to, and refuses any that can't be carried out. Each
// kind is checked against the diary as the kinds before it left it, and each step claims that a
// refusal names a correction at fault.
import time { Date, epoch_day }
import ./dating { Dated, waking_date }
import ./records { Correction, Source, has_fix, have_same_fixes, is_marked }
import ./sleeps { Sleep }
import ./spans { Instant, Span, SpanSet, minute }
import ./wearer_clock { WearerClock }

const shortest_main = 90 * minute

pub table Fault    | message: Str {
  marked_both_ways | "some of this time is marked both asleep and awake"
  no_long_gap      | "a split must be in a gap between fragments of sleep that's longer than a brief waking"
  no_sleep         | "no sleep holds this time"
  far_date         | "the date is over one day from the date on which the sleep ended"
  two_dates        | "this sleep is given two different dates"
  two_mains        | "this sleep's date is given two different main sleeps"
  short_main       | "a main sleep needs at least 90 minutes asleep"
}

pub data Refusal { source: Source, fault: Fault }

// The time that support has marked.
pub type Marks { pub readonly asleep: SpanSet, pub readonly awake: SpanSet }
  claim every instant: Int { not (@asleep.covers(instant) and @awake.covers(instant)) }

spec fn is_marked_both_ways(corrections: [Correction], instant: Int) -> Bool {
  is_marked(corrections, :asleep, instant) and is_marked(corrections, :awake, instant)
}

pub fn Marks.of(corrections: [Correction]) -> Marks {
  claim fails == any instant: Int { is_marked_both_ways(corrections, instant) }
  claim if succeeds {
    every instant: Int {
      result.asleep.covers(instant) == is_marked(corrections, :asleep, instant)
        and result.awake.covers(instant) == is_marked(corrections, :awake, instant)
    }
  }

  claim if fails refusal {
    any correction in corrections {
      correction.source == refusal.source
        and correction.fix is :mark(_, span)
        and any instant: Int {
          span.covers(instant) and is_marked_both_ways(corrections, instant)
        }
    }
  }

  asleep = time_marked(corrections, :asleep)
  awake = time_marked(corrections, :awake)
  for correction in corrections {
    if correction.fix is :mark(:awake, span) and asleep.overlaps(span) {
      fail Refusal { source: correction.source, fault: :marked_both_ways }
    }
  }

  Marks { asleep, awake }
}

fn time_marked(corrections: [Correction], mark: records.Mark) -> SpanSet {
  claim every instant: Int {
    result.covers(instant) == is_marked(corrections, mark, instant)
  }

  SpanSet.of(corrections.filter_map(correction => {
    if correction.fix is :mark(kind, span) and kind == mark { span } else { none }
  }))
}

spec fn is_in_split_gap(corrections: [Correction], asleep: SpanSet, instant: Int) -> Bool {
  any at: Instant {
    has_fix(corrections, :split(at)) and asleep.gap_at(at) is some(gap) and gap.covers(instant)
  }
}

// Returns the gaps between fragments of sleep that are split.
pub fn splits(corrections: [Correction], asleep: SpanSet, brief_gap: Int) -> SpanSet {
  claim succeeds == every at: Instant {
    if has_fix(corrections, :split(at)) { asleep.is_in_gap_over(brief_gap, at) }
  }

  claim if succeeds {
    every instant: Int {
      result.covers(instant) == is_in_split_gap(corrections, asleep, instant)
    }
  }

  claim if succeeds {
    every at: Instant {
      if has_fix(corrections, :split(at)) { result.covers(at) }
    }
  }

  claim if fails refusal {
    any correction in corrections {
      correction.source == refusal.source
        and correction.fix is :split(at)
        and not asleep.is_in_gap_over(brief_gap, at)
    }
  }

  var gaps = List<Span>()
  for done, correction in corrections {
    invariant every instant: Int {
      spans.any_covers(gaps, instant) == is_in_split_gap(corrections[..done], asleep, instant)
    }

    :split(at) = correction.fix else continue
    if asleep.gap_at(at) is some(gap) and gap.seconds() > brief_gap {
      gaps.push(gap)
    } else {
      fail Refusal { source: correction.source, fault: :no_long_gap }
    }
  }

  SpanSet.of(gaps)
}

// A correction gives this sleep this date.
pub spec fn gives_date(corrections: [Correction], sleep: Sleep, date: Date) -> Bool {
  any correction in corrections {
    correction.fix is :date(at, given) and given == date and sleep.holds(at)
  }
}

spec fn is_within_a_day(date: Date, sleep: Sleep, clock: WearerClock) -> Bool {
  -1 <= epoch_day(date) - waking_date(sleep, clock) <= 1
}

spec fn can_date(
  corrections: [Correction],
  all: [Sleep],
  clock: WearerClock,
  at: Int,
  date: Date,
) -> Bool {
  any sleep in all {
    sleep.holds(at) and is_within_a_day(date, sleep, clock) and every other: Date {
      if gives_date(corrections, sleep, other) { other == date }
    }
  }
}

// Returns the date that's given to each sleep, if one is.
pub fn dates(corrections: [Correction], all: [Sleep], clock: WearerClock) -> List<Date?> {
  proved require sleeps.are_in_order(all) and dating.have_allowed_ends(all)
  claim never panics
  claim succeeds == every correction in corrections {
    if correction.fix is :date(at, date) { can_date(corrections, all, clock, at, date) }
  }

  claim if succeeds {
    result.size == all.size and every i in 0..all.size {
      every date: Date { (result[i] == date) == gives_date(corrections, all[i], date) }
    }
  }

  claim if succeeds { dating.are_near_wakings(result, all, clock) }

  claim if fails refusal {
    any correction in corrections {
      correction.source == refusal.source
        and correction.fix is :date(at, date)
        and not can_date(corrections, all, clock, at, date)
    }
  }

  var given = List<Date?>.filled(all.size, none)
  for done, correction in corrections {
    invariant every i in 0..all.size {
      every date: Date {
        (given[i] == date) == gives_date(corrections[..done], all[i], date)
      }
    }

    invariant every earlier in corrections[..done] {
      if earlier.fix is :date(time, date) {
        any sleep in all { sleep.holds(time) and is_within_a_day(date, sleep, clock) }
      }
    }

    :date(at, date) = correction.fix else continue
    source = correction.source
    position = spans.find_covering(all, at, sleep => sleep.extent())
      else fail Refusal { source, fault: :no_sleep }
    ended = clock.date_at(all[position].end())
    if time.days_between(ended, date).abs() > 1 { fail Refusal { source, fault: :far_date } }
    if given[position] is some(other) and other != date {
      fail Refusal { source, fault: :two_dates }
    }

    given[position] = date
  }

  given
}

spec fn is_chosen(corrections: [Correction], sleep: Sleep) -> Bool {
  any correction in corrections { correction.fix is :main(at) and sleep.holds(at) }
}

spec fn is_long_enough(sleep: Sleep) -> Bool { sleep.time_asleep() >= 90 * 60 }

spec fn can_be_main(corrections: [Correction], dated: [Dated], at: Int) -> Bool {
  any one in dated {
    one.sleep.holds(at) and is_long_enough(one.sleep) and every other in dated {
      if other.date == one.date and is_chosen(corrections, other.sleep) { other == one }
    }
  }
}

pub spec fn are_fit_mains(chosen: [Dated]) -> Bool {
  every one in chosen {
    is_long_enough(one.sleep) and every other in chosen {
      if other.date == one.date { other == one }
    }
  }
}

// Returns the sleeps that corrections choose as main sleeps.
pub fn mains(corrections: [Correction], dated: [Dated]) -> List<Dated> {
  proved require sleeps.are_in_order(dated.map(each => each.sleep))
  claim succeeds == every at: Instant {
    if has_fix(corrections, :main(at)) { can_be_main(corrections, dated, at) }
  }

  claim if succeeds {
    result == dated.filter(each => is_chosen(corrections, each.sleep))
  }

  // None is under 90 minutes, and no two have the same date.
  claim if succeeds { are_fit_mains(result) }

  claim if fails refusal {
    any correction in corrections {
      correction.source == refusal.source
        and correction.fix is :main(at)
        and not can_be_main(corrections, dated, at)
    }
  }

  // A sleep is known by its start, which no other has.
  prove every one in dated {
    every other in dated {
      if one.sleep.start() == other.sleep.start() { one == other }
    }
  }

  var chosen = Map<Date, Instant>()
  for done, correction in corrections {
    invariant every earlier in corrections[..done] {
      if earlier.fix is :main(time) {
        any each in dated { each.sleep.holds(time) }
      }
    }

    // `chosen` has the starts of just the sleeps that have been named, each under its date.
    invariant every each in dated {
      is_chosen(corrections[..done], each.sleep) == (chosen.get(each.date) == each.sleep.start())
    }

    invariant every each in dated {
      if is_chosen(corrections[..done], each.sleep) { is_long_enough(each.sleep) }
    }

    invariant every date, start in chosen {
      any each in dated { each.date == date and each.sleep.start() == start }
    }

    :main(at) = correction.fix else continue
    source = correction.source
    position = spans.find_covering(dated, at, each => each.sleep.extent())
      else fail Refusal { source, fault: :no_sleep }
    named = dated[position]
    if chosen.get(named.date) is some(start) {
      if start != named.sleep.start() { fail Refusal { source, fault: :two_mains } }
    } else if named.sleep.seconds_asleep() < shortest_main {
      fail Refusal { source, fault: :short_main }
    }

    chosen[named.date] = named.sleep.start()
  }

  dated.filter(each => chosen.get(each.date) == each.sleep.start())
}

// No step depends on the order of the corrections, their repeats or the files that they're in.
pub proof fn marks_ignore_order(a: [Correction], b: [Correction]) {
  require have_same_fixes(a, b)
  claim if Marks.of(a) returns marks { Marks.of(b) == marks }

  if Marks.of(a) returns first and Marks.of(b) returns second {
    spans.same_cover(first.asleep.spans, second.asleep.spans)
    spans.same_cover(first.awake.spans, second.awake.spans)
  }
}

pub proof fn splits_ignore_order(
  a: [Correction],
  b: [Correction],
  asleep: SpanSet,
  brief_gap: Int,
) {
  require have_same_fixes(a, b)
  claim if splits(a, asleep, brief_gap) returns found { splits(b, asleep, brief_gap) == found }

  if splits(a, asleep, brief_gap) returns first and splits(b, asleep, brief_gap) returns second {
    spans.same_cover(first.spans, second.spans)
  }
}

pub proof fn dates_ignore_order(
  a: [Correction],
  b: [Correction],
  all: [Sleep],
  clock: WearerClock,
) {
  require have_same_fixes(a, b) and sleeps.are_in_order(all) and dating.have_allowed_ends(all)
  claim if dates(a, all, clock) returns given { dates(b, all, clock) == given }

  prove every correction in a { has_fix(b, correction.fix) }
  prove every correction in b { has_fix(a, correction.fix) }
}

pub proof fn mains_ignore_order(a: [Correction], b: [Correction], dated: [Dated]) {
  require have_same_fixes(a, b) and sleeps.are_in_order(dated.map(each => each.sleep))
  claim if mains(a, dated) returns found { mains(b, dated) == found }

  // Each list has the other's corrections, so they choose the same sleeps.
  prove every correction in a { has_fix(b, correction.fix) }
  prove every correction in b { has_fix(a, correction.fix) }
  prove every each in dated { is_chosen(a, each.sleep) == is_chosen(b, each.sleep) }
}
