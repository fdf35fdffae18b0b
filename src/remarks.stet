// What the diary says about a date besides its sleeps: time that wasn't counted, and changes of
// the clock. These are the usual causes of a night that seems to have vanished or doubled.
import time { Date }
import ./dating { Dated }
import ./diary { Diary }
import ./spans { Instant }
import ./timeline { Overruled }
import ./wearer_clock { Change, WearerClock }
import ./wording { length }

pub data Remark { date: Date, at: Instant, text: Text }

pub spec fn are_by_date(all: [Remark]) -> Bool {
  every j in 0..all.size {
    every i in 0..j { all[i].date <= all[j].date }
  }
}

// Returns the remarks in order of date. One that touches a sleep goes on that sleep's date.
pub fn of(diary: Diary) -> List<Remark> {
  claim are_by_date(result)
  claim result.size == diary.timeline.overruled.size + diary.clock.changes.size

  sleeps = diary.days.flat_map(day => day.sleeps).sorted_by(dated => dated.sleep.start())
  var remarks = List<Remark>()
  for overruled in diary.timeline.overruled {
    span = overruled.span
    date = date_of_sleep(sleeps, span.start, span.end) else diary.clock.date_at(span.end - 1)
    remarks.push(Remark { date, at: span.start, text: describe_overruled(overruled, diary.clock) })
  }

  for change in diary.clock.changes {
    date = date_of_sleep(sleeps, change.at, change.at) else diary.clock.date_at(change.at - 1)
    remarks.push(Remark { date, at: change.at, text: describe_change(change) })
  }

  remarks.sorted_by(remark => (remark.date, remark.at))
}

// Returns the date of the first sleep that touches this time. The sleeps must be in order.
fn date_of_sleep(sleeps: [Dated], start: Instant, end: Instant) -> Date? {
  next = try sleeps.get(sleeps.partition_point(dated => dated.sleep.end() < start))
  if next.sleep.start() <= end { next.date } else { none }
}

fn describe_overruled(overruled: Overruled, clock: WearerClock) -> Text {
  period = wording.period(overruled.span, clock, with_offsets: true)
  state = if overruled.state == :off { "off the finger" } else { "awake" }
  "Not counted: {length(overruled.span.seconds())}, {period}, recorded as both asleep and {state}."
}

fn describe_change(change: Change) -> Text {
  direction = if change.after < change.before { "back" } else { "forward" }
  distance = length((change.after - change.before).abs())
  before = wording.day_and_time(change.at + change.before)
  after = wording.day_and_time(change.at + change.after)
  "Clock: went {direction} {distance}, from {before} to {after} ({wording.offset(change.after)})."
}
