// What the diary says about a date besides its sleeps: time that was marked or wasn't counted, and
// changes of the clock. These are the usual causes of a night that seems to have vanished or
// doubled.
import time { Date }
import ./dating { Dated }
import ./diary { Diary }
import ./records { Mark }
import ./spans { Instant, Span, SpanSet }
import ./timeline { Overruled }
import ./wearer_clock { Change, WearerClock }
import ./wording { length }

// What a remark is about.
type Subject = marked(Mark, Span) | overruled(Overruled) | clock_change(Change)

fn Subject.start(self) -> Instant {
  match self {
    :marked(_, span) | :overruled(Overruled { span, .. }) => span.start
    :clock_change(change) => change.at
  }
}

fn Subject.end(self) -> Instant {
  match self {
    :marked(_, span) | :overruled(Overruled { span, .. }) => span.end
    :clock_change(change) => change.at
  }
}

// Remarks are always given in this order: by start, and in a tie "Corrected", "Not counted" and
// then "Clock".
fn Subject.order(self) -> (Instant, Int) {
  rank = match self {
    :marked(_, _) => 0
    :overruled(_) => 1
    :clock_change(_) => 2
  }

  (@start(), rank)
}

// `date` is the one that it's listed on.
pub type Remark { subject: Subject, pub readonly date: Date, pub readonly text: Text }

// One that touches a sleep goes on that sleep's date. The sleeps must be in order.
fn Remark.about(subject: Subject, sleeps: [Dated], clock: WearerClock) -> Remark {
  claim result.subject == subject

  date = date_of_sleep(sleeps, subject.start(), subject.end()) else clock.date_at(subject.end() - 1)
  text = match subject {
    :marked(mark, span) => describe_mark(span, mark, clock)
    :overruled(overruled) => describe_overruled(overruled, clock)
    :clock_change(change) => describe_change(change)
  }

  Remark { subject, date, text }
}

// Returns the time that the remark rules out as sleep. One that has such time is a loss.
pub fn Remark.lost(self) -> Span? {
  match @subject {
    :marked(:awake, span) | :overruled(Overruled { span, .. }) => span
    :marked(:asleep, _) | :clock_change(_) => none
  }
}

// All of a diary's remarks, in order of date, with an index to find the losses by their time.
pub type Remarks { pub readonly all: List<Remark>, losses: List<IndexEntry> }
  claim are_by_date(@all)
  claim can_be_searched(@losses, @all)
  claim misses_no_loss(@losses, @all)

// `position` is a loss's place among all the remarks. The index is in order of start, but a mark
// can contain overruled time, so the losses' ends aren't in order. `reach` is the latest end of
// this loss and those before it, which is in order and so can be searched.
data IndexEntry { position: Size, reach: Instant }

spec fn are_by_date(all: [Remark]) -> Bool {
  every j in 0..all.size {
    every i in 0..j { all[i].date <= all[j].date }
  }
}

spec fn can_be_searched(index: [IndexEntry], all: [Remark]) -> Bool {
  (every entry in index { entry.position < all.size }) and every j in 0..index.size {
    every i in 0..=j {
      (earlier, later) = (all[index[i].position].subject, all[index[j].position].subject)
      earlier.start() <= later.start()
        and earlier.end() <= index[j].reach
        and index[i].reach <= index[j].reach
    }
  }
}

spec fn misses_no_loss(index: [IndexEntry], all: [Remark]) -> Bool {
  every position, remark in all {
    if remark.lost() is not none {
      any entry in index { entry.position == position }
    }
  }
}

spec fn has_loss(all: [Remark], span: Span) -> Bool {
  any remark in all { remark.lost() == span }
}

pub fn Remarks.of(diary: Diary) -> Remarks {
  claim result.all.size
    == diary.timeline.marks.asleep.spans.size
      + diary.timeline.marks.awake.spans.size
      + diary.timeline.overruled.size
      + diary.clock.changes.size

  // All the time that was marked awake or overruled is in a loss.
  claim every span in diary.timeline.marks.awake.spans { has_loss(result.all, span) }
  claim every each in diary.timeline.overruled { has_loss(result.all, each.span) }

  sleeps = diary.days.flat_map(day => day.sleeps).sorted_by(dated => dated.sleep.start())
  subjects = subjects_of(diary)
  var all = subjects.map(subject => Remark.about(subject, sleeps, diary.clock))
  all.sort_by(remark => (remark.date, remark.subject.order()))
  prove every subject in subjects {
    any remark in all { remark.subject == subject }
  }

  Remarks.indexed(all)
}

fn subjects_of(diary: Diary) -> List<Subject> {
  claim every span in diary.timeline.marks.awake.spans { result.has(:marked(:awake, span)) }
  claim every each in diary.timeline.overruled { result.has(:overruled(each)) }

  diary.timeline.marks.asleep.spans.map(span => Subject.marked(:asleep, span))
    + diary.timeline.marks.awake.spans.map(span => Subject.marked(:awake, span))
    + diary.timeline.overruled.map(each => Subject.overruled(each))
    + diary.clock.changes.map(change => Subject.clock_change(change))
}

fn Remarks.indexed(take all: List<Remark>) -> Remarks {
  proved require are_by_date(all)
  claim result.all == old all

  positions = List
    .filled_by(all.size, position => position)
    .filter(position => all[position].lost() is not none)
    .sorted_by(position => all[position].subject.order())

  var index = List<IndexEntry>()
  for at, position in positions {
    invariant can_be_searched(index, all) and index.size == at
    invariant every i in 0..at { index[i].position == positions[i] }

    end = all[position].subject.end()
    index.push(IndexEntry { position, reach: max(end, index.last()?.reach else end) })
  }

  Remarks { all, losses: index }
}

// Returns the remarks that are listed on these dates.
pub fn Remarks.on(self, first: Date, last: Date) -> [Remark] {
  proved require first <= last
  claim result == @all.filter(remark => first <= remark.date <= last)

  start = @all.partition_point(remark => remark.date < first)
  end = @all.partition_point(remark => remark.date <= last)

  // Only the middle part has these dates.
  prove @all[..start].filter(remark => first <= remark.date <= last) == []
  prove @all[end..].filter(remark => first <= remark.date <= last) == []
  @all[start..end]
}

// Returns the losses that overlap this time, in order, whichever dates they're listed on.
pub fn Remarks.losses_during(self, time: SpanSet) -> List<Remark> {
  claim every remark: Remark {
    result.has(remark) == (@all.has(remark) and remark.lost() is some(span) and time.overlaps(span))
  }

  first = time.spans.first() else return []
  last = time.spans[time.spans.size - 1]
  later = @losses[@losses.partition_point(entry => entry.reach <= first.start)..]
  near = later[..later.partition_point(entry => @all[entry.position].subject.start() < last.end)]
  near
    .filter(entry => @all[entry.position].lost() is some(span) and time.overlaps(span))
    .map(entry => @all[entry.position])
}

// Returns the date of the first sleep that touches this time. The sleeps must be in order.
fn date_of_sleep(sleeps: [Dated], start: Instant, end: Instant) -> Date? {
  next = try sleeps.get(sleeps.partition_point(dated => dated.sleep.end() < start))
  if next.sleep.start() <= end { next.date } else { none }
}

fn describe_mark(span: Span, mark: Mark, clock: WearerClock) -> Text {
  period = wording.period(span, clock, with_offsets: true)
  "Corrected: {length(span.seconds())}, {period}, marked {mark.name}."
}

fn describe_overruled(overruled: Overruled, clock: WearerClock) -> Text {
  period = wording.period(overruled.span, clock, with_offsets: true)
  state = if overruled.state == :off { "off the finger" } else { "awake" }
  "Not counted: {length(overruled.span.seconds())}, {period}, recorded as both asleep and {state}."
}

fn describe_change(change: Change) -> Text {
  direction = if change.after < change.before { "back" } else { "forward" }
  distance = length((change.after - change.before).abs())
  before = wording.day_and_time(change.at + change.before)
  after = wording.day_and_time(change.at + change.after)
  "Clock: went {direction} {distance}, from {before} to {after} ({wording.offset(change.after)})."
}
