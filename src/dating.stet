// Gives each sleep, as a whole, one diary date.
import time { Date, epoch_day }
import zone { OffsetSeconds }
import ./records
import ./sleeps { Sleep }
import ./spans { day, hour }
import ./wearer_clock { WearerClock }

// A sleep this long is never called a nap.
pub const full_sleep = 4 * hour

// From this time of day on, a waking is late enough to count toward the next date.
const evening = 20 * hour

// Someone who wakes from a full sleep before this time of day wakes near midnight.
const small_hours_end = 4 * hour

// `corrected` holds the date that the rules give.
pub type Reason = ended_on_date | moved_from_evening | corrected(Date)

// `offset` is the clock's offset from UTC when the sleep ended.
pub data Dated { sleep: Sleep, date: Date, reason: Reason, offset: OffsetSeconds }

pub fn is_full(sleep: Sleep) -> Bool {
  claim result == lasts_four_hours(sleep)

  sleep.seconds_asleep() >= full_sleep
}

// These state the rule in README.md's numbers, apart from the code's constants and helpers. Dates
// are days since 1970.
spec fn waking(sleep: Sleep, clock: WearerClock) -> Int { sleep.end() + clock.offset(sleep.end()) }

pub spec fn waking_date(sleep: Sleep, clock: WearerClock) -> Int {
  waking(sleep, clock).floor_div(24 * 3600)
}

spec fn wakes_late(sleep: Sleep, clock: WearerClock) -> Bool {
  waking(sleep, clock).floor_mod(24 * 3600) >= 20 * 3600
}

spec fn wakes_before_four(sleep: Sleep, clock: WearerClock) -> Bool {
  waking(sleep, clock).floor_mod(24 * 3600) < 4 * 3600
}

pub spec fn lasts_four_hours(sleep: Sleep) -> Bool { sleep.time_asleep() >= 4 * 3600 }

spec fn has_full_sleep(assigned: [Dated], date: Int) -> Bool {
  any dated in assigned {
    lasts_four_hours(dated.sleep) and epoch_day(dated.date) == date
  }
}

spec fn has_waking(all: [Sleep], clock: WearerClock, date: Int) -> Bool {
  any sleep in all {
    lasts_four_hours(sleep) and waking_date(sleep, clock) == date
  }
}

spec fn has_early_waking(all: [Sleep], clock: WearerClock, date: Int) -> Bool {
  any sleep in all {
    lasts_four_hours(sleep) and not wakes_late(sleep, clock) and waking_date(sleep, clock) == date
  }
}

// A full sleep of this date ended on it before 04:00, or was moved there from the day before.
spec fn has_midnight_sleep(assigned: [Dated], clock: WearerClock, date: Int) -> Bool {
  any dated in assigned {
    own = waking_date(dated.sleep, clock)
    lasts_four_hours(dated.sleep)
      and epoch_day(dated.date) == date
      and ((own == date and wakes_before_four(dated.sleep, clock)) or own + 1 == date)
  }
}

spec fn moves_by_rule(sleep: Sleep, earlier: [Dated], all: [Sleep], clock: WearerClock) -> Bool {
  own = waking_date(sleep, clock)
  has_room = not has_waking(all, clock, own + 1)
    or (not has_early_waking(all, clock, own + 1) and has_midnight_sleep(earlier, clock, own))
  lasts_four_hours(sleep) and wakes_late(sleep, clock) and has_full_sleep(earlier, own) and has_room
}

spec fn follows_rule(dated: Dated, earlier: [Dated], all: [Sleep], clock: WearerClock) -> Bool {
  own = waking_date(dated.sleep, clock)
  moves = moves_by_rule(dated.sleep, earlier, all, clock)
  match dated.reason {
    :ended_on_date => not moves and epoch_day(dated.date) == own
    :moved_from_evening => moves and epoch_day(dated.date) == own + 1
    :corrected(by_rule) => epoch_day(by_rule) == if moves { own + 1 } else { own }
  }
}

// The date that a correction set, if one did.
pub spec fn Dated.date_given(self) -> Date? {
  if @reason is :corrected(_) { @date } else { none }
}

// A sleep is on the date of its waking. Only a full one that ended late can be on the next, unless
// a correction puts it a day either way.
pub spec fn is_near_waking(dated: Dated, clock: WearerClock) -> Bool {
  days_later = epoch_day(dated.date) - waking_date(dated.sleep, clock)
  match dated.reason {
    :ended_on_date => days_later == 0
    :moved_from_evening =>
      days_later == 1 and lasts_four_hours(dated.sleep) and wakes_late(dated.sleep, clock)
    :corrected(_) => -1 <= days_later <= 1
  }
}

pub spec fn have_allowed_ends(all: [Sleep]) -> Bool {
  every sleep in all { records.is_allowed(sleep.end()) }
}

pub spec fn are_near_wakings(given: [Date?], all: [Sleep], clock: WearerClock) -> Bool {
  given.size == all.size and every i in 0..all.size {
    if given[i] is some(date) { -1 <= epoch_day(date) - waking_date(all[i], clock) <= 1 }
  }
}

// I've woken from a full sleep on every date after the first, up to the last, but never before
// 20:00.
spec fn wakes_late_since(all: [Sleep], clock: WearerClock, first: Int, last: Int) -> Bool {
  first <= last and every since in first + 1..=last {
    has_waking(all, clock, since) and not has_early_waking(all, clock, since)
  }
}

// On this date I woke from a full sleep before 04:00, or a correction moved one here from the day
// before. Or that happened on an earlier date, and I've woken late ever since.
spec fn wakes_near_midnight(all: [Sleep], given: [Date?], clock: WearerClock, date: Int) -> Bool {
  any i in 0..min(all.size, given.size) {
    own = waking_date(all[i], clock)
    is_moved = given[i] is some(set) and epoch_day(set) == own + 1
    lasts_four_hours(all[i])
      and (is_moved or wakes_before_four(all[i], clock))
      and wakes_late_since(all, clock, if is_moved { own + 1 } else { own }, date)
  }
}

// The rules never move a sleep onto a date on which I woke from a full sleep, unless I wake near
// midnight.
pub spec fn crowds_no_date(dated: Dated, all: [Sleep], given: [Date?], clock: WearerClock) -> Bool {
  own = waking_date(dated.sleep, clock)
  dated.reason is :corrected(_)
    or epoch_day(dated.date) == own
    or not has_waking(all, clock, epoch_day(dated.date))
    or wakes_near_midnight(all, given, clock, own)
}

// A sleep belongs to the date on which it ended. That alone would fail someone who wakes near
// midnight, with two sleeps on some dates and none on others. So a date's second full sleep moves
// to the next date, if it ended in the evening and that date has room. The sleeps must be in order.
// `given` has the date that a correction gives to each, if one does.
pub fn assign_dates(all: [Sleep], given: [Date?], clock: WearerClock) -> List<Dated> {
  proved require have_allowed_ends(all) and are_near_wakings(given, all, clock)
  claim never panics

  // Every sleep is dated once, and none is cut.
  claim result.map(dated => dated.sleep) == all
  claim every i in 0..result.size { result[i].date_given() == given[i] }
  claim every i in 0..result.size { follows_rule(result[i], result[..i], all, clock) }
  claim every dated in result { dated.offset == clock.offset(dated.sleep.end()) }

  // No sleep is filed far from its waking, and no move crowds a date or leaves it without a full
  // sleep.
  claim every dated in result { is_near_waking(dated, clock) }
  claim every dated in result { crowds_no_date(dated, all, given, clock) }
  claim every i in 0..all.size {
    if lasts_four_hours(all[i]) and given[i] is none {
      has_full_sleep(result, waking_date(all[i], clock))
    }
  }

  var with_waking = Set<Date>(), with_early_waking = Set<Date>()
  for at, sleep in all {
    invariant every date: Date {
      with_waking.has(date) == has_waking(all[..at], clock, epoch_day(date))
    }

    invariant every date: Date {
      with_early_waking.has(date) == has_early_waking(all[..at], clock, epoch_day(date))
    }

    if not is_full(sleep) { continue }
    own = clock.date_at(sleep.end())
    with_waking.add(own)
    if not ends_in_evening(sleep, clock) { with_early_waking.add(own) }
  }

  var assigned = List<Dated>(), with_full_sleep = Set<Date>(), with_midnight_sleep = Set<Date>()
  for at, sleep in all {
    invariant assigned.size == at
    invariant every date: Date {
      with_full_sleep.has(date) == has_full_sleep(assigned, epoch_day(date))
    }

    invariant every date: Date {
      with_midnight_sleep.has(date) == has_midnight_sleep(assigned, clock, epoch_day(date))
    }

    invariant every date: Date {
      if with_midnight_sleep.has(date) and with_waking.has(date) {
        wakes_near_midnight(all, given, clock, epoch_day(date))
      }
    }

    invariant every i in 0..at { follows_rule(assigned[i], assigned[..i], all, clock) }

    own = clock.date_at(sleep.end())
    next = own.plus_days(1) else panic("records end before the year 9999")

    // For someone who wakes near midnight, an evening sleep leaves room, since it can move on too.
    has_room = not with_waking.has(next)
      or (with_midnight_sleep.has(own) and not with_early_waking.has(next))
    moves =
      is_full(sleep) and ends_in_evening(sleep, clock) and with_full_sleep.has(own) and has_room

    by_rule = if moves { next } else { own }
    date = given[at] else by_rule
    reason: Reason = if given[at] is not none {
      :corrected(by_rule)
    } else if moves {
      :moved_from_evening
    } else {
      :ended_on_date
    }

    if is_full(sleep) {
      with_full_sleep.add(date)
      if date == next or (date == own and ends_in_small_hours(sleep, clock)) {
        with_midnight_sleep.add(date)
      }
    }

    assigned.push(Dated { sleep, date, reason, offset: clock.offset_at(sleep.end()) })
  }

  assigned
}

fn ends_in_evening(sleep: Sleep, clock: WearerClock) -> Bool {
  claim result == wakes_late(sleep, clock)

  clock.reading_at(sleep.end()).floor_mod(day) >= evening
}

fn ends_in_small_hours(sleep: Sleep, clock: WearerClock) -> Bool {
  claim result == wakes_before_four(sleep, clock)

  clock.reading_at(sleep.end()).floor_mod(day) < small_hours_end
}
