// What the diary says about a date besides its sleeps: time that was marked or wasn't counted, and
// changes of the clock. These are the usual causes of a night that seems to have vanished or
// doubled.
import time { Date }
import ./dating { Dated }
import ./diary { Diary }
import ./records { Mark }
import ./spans { Instant, Span }
import ./timeline { Overruled }
import ./wearer_clock { Change, WearerClock }
import ./wording { length }

// `lost` is the time that the remark rules out as sleep, if it's "Not counted" or "marked awake".
pub data Remark { date: Date, at: Instant, text: Text, lost: Span? = none }

pub spec fn are_by_date(all: [Remark]) -> Bool {
  every j in 0..all.size {
    every i in 0..j { all[i].date <= all[j].date }
  }
}

spec fn has_loss(all: [Remark], span: Span) -> Bool {
  any remark in all { remark.lost == span }
}

// Returns the remarks in order of date. One that touches a sleep goes on that sleep's date.
pub fn of(diary: Diary) -> List<Remark> {
  claim are_by_date(result)
  claim result.size
    == diary.timeline.marks.asleep.spans.size
      + diary.timeline.marks.awake.spans.size
      + diary.timeline.overruled.size
      + diary.clock.changes.size

  // All the time that was marked awake or overruled is in a loss.
  claim every span in diary.timeline.marks.awake.spans { has_loss(result, span) }
  claim every each in diary.timeline.overruled { has_loss(result, each.span) }

  sleeps = diary.days.flat_map(day => day.sleeps).sorted_by(dated => dated.sleep.start())
  var remarks = List<Remark>()

  // These go in first, so that they stay first among remarks with the same start.
  for span in diary.timeline.marks.asleep.spans {
    remarks.push(about(span, describe_mark(span, :asleep, diary.clock), sleeps, diary.clock))
  }

  for at, span in diary.timeline.marks.awake.spans {
    invariant every i in 0..at { has_loss(remarks, diary.timeline.marks.awake.spans[i]) }

    remarks.push(about_loss(span, describe_mark(span, :awake, diary.clock), sleeps, diary.clock))
  }

  for at, overruled in diary.timeline.overruled {
    invariant every span in diary.timeline.marks.awake.spans { has_loss(remarks, span) }
    invariant every i in 0..at { has_loss(remarks, diary.timeline.overruled[i].span) }

    text = describe_overruled(overruled, diary.clock)
    remarks.push(about_loss(overruled.span, text, sleeps, diary.clock))
  }

  for change in diary.clock.changes {
    invariant every span in diary.timeline.marks.awake.spans { has_loss(remarks, span) }
    invariant every each in diary.timeline.overruled { has_loss(remarks, each.span) }

    date = date_of_sleep(sleeps, change.at, change.at) else diary.clock.date_at(change.at - 1)
    remarks.push(Remark { date, at: change.at, text: describe_change(change) })
  }

  remarks.sorted_by(remark => (remark.date, remark.at))
}

fn about(span: Span, take text: Text, sleeps: [Dated], clock: WearerClock) -> Remark {
  date = date_of_sleep(sleeps, span.start, span.end) else clock.date_at(span.end - 1)
  Remark { date, at: span.start, text }
}

fn about_loss(span: Span, take text: Text, sleeps: [Dated], clock: WearerClock) -> Remark {
  Remark { ..about(span, text, sleeps, clock), lost: span }
}

// Returns the date of the first sleep that touches this time. The sleeps must be in order.
fn date_of_sleep(sleeps: [Dated], start: Instant, end: Instant) -> Date? {
  next = try sleeps.get(sleeps.partition_point(dated => dated.sleep.end() < start))
  if next.sleep.start() <= end { next.date } else { none }
}

fn describe_mark(span: Span, mark: Mark, clock: WearerClock) -> Text {
  period = wording.period(span, clock, with_offsets: true)
  "Corrected: {length(span.seconds())}, {period}, marked {mark.name}."
}

fn describe_overruled(overruled: Overruled, clock: WearerClock) -> Text {
  period = wording.period(overruled.span, clock, with_offsets: true)
  state = if overruled.state == :off { "off the finger" } else { "awake" }
  "Not counted: {length(overruled.span.seconds())}, {period}, recorded as both asleep and {state}."
}

fn describe_change(change: Change) -> Text {
  direction = if change.after < change.before { "back" } else { "forward" }
  distance = length((change.after - change.before).abs())
  before = wording.day_and_time(change.at + change.before)
  after = wording.day_and_time(change.at + change.after)
  "Clock: went {direction} {distance}, from {before} to {after} ({wording.offset(change.after)})."
}
