// Gives each sleep, as a whole, one diary date.
import time { Date }
import ./sleeps { Sleep }
import ./spans { day, hour }
import ./wearer_clock { WearerClock }

// A sleep this long is never called a nap.
pub const full_sleep = 4 * hour

// From this time of day on, a waking is late enough to count toward the next date.
pub const evening = 20 * hour

pub type Reason = ended_on_date | moved_from_evening

// `offset` is the clock's offset from UTC when the sleep ended.
pub data Dated { sleep: Sleep, date: Date, reason: Reason, offset: Int }

pub fn is_full(sleep: Sleep) -> Bool { sleep.seconds_asleep() >= full_sleep }

// A sleep belongs to the date on which it ended. That alone would fail someone who wakes near
// midnight, with two sleeps on some dates and none on others. So a date's second full sleep moves
// to the next date, if it ended in the evening and that date has room. The sleeps must be in order.
pub fn assign_dates(all: [Sleep], clock: WearerClock) -> List<Dated> {
  // Every sleep is dated once, and none is cut.
  claim result.map(dated => dated.sleep) == all

  // A full sleep that ends in the evening doesn't take up a date's room, since it can move on too.
  var without_room = Set<Date>()
  for sleep in all {
    if is_full(sleep) and not ends_in_evening(sleep, clock) {
      without_room.add(clock.date_at(sleep.end()))
    }
  }

  var assigned = List<Dated>(), with_full_sleep = Set<Date>()
  for sleep in all {
    own = clock.date_at(sleep.end())
    next = own.plus_days(1) else panic("records end before the year 9999")
    moves = is_full(sleep)
      and ends_in_evening(sleep, clock)
      and with_full_sleep.has(own)
      and not without_room.has(next)

    date = if moves { next } else { own }
    reason: Reason = if moves { :moved_from_evening } else { :ended_on_date }
    if is_full(sleep) { with_full_sleep.add(date) }
    assigned.push(Dated { sleep, date, reason, offset: clock.offset_at(sleep.end()) })
  }

  assigned
}

fn ends_in_evening(sleep: Sleep, clock: WearerClock) -> Bool {
  clock.reading_at(sleep.end()).floor_mod(day) >= evening
}
