// Lays out the whole diary as text.
import time { Date, epoch_day }
import ./diary { Day, Diary }
import ./explain
import ./remarks { Remark, Remarks }
import ./spans { Span, SpanSet }
import ./wording { length, length_text }

// A date with some sleep, which is at `position` in the diary's days, or a run of dates with none.
data Entry { first: Date, last: Date, position: Size? }

// Naps with under `min_nap` seconds asleep are folded into a line for each day, so 0 lists them
// all.
pub fn text(diary: Diary, min_nap: Int) -> Text {
  claim result.bytes
    == entries(diary).flat_map(entry => entry_block(diary, entry, Remarks.of(diary), min_nap).bytes)
      + total(diary).bytes

  remarks = Remarks.of(diary)
  var out = ""
  all = entries(diary)
  for at, entry in all {
    // The proof is much slower without this.
    invariant out.bytes
      == all[..at].flat_map(each => entry_block(diary, each, remarks, min_nap).bytes)

    out.add(entry_block(diary, entry, remarks, min_nap))
  }

  out + total(diary)
}

fn entries(diary: Diary) -> List<Entry> {
  // Each day has one entry, under its own date.
  claim result.filter_map(entry => entry.position) == range_list(0, diary.days.size)
  claim every entry in result { entry.is_true_of(diary.days) }

  // No date between the first and the last is left out or repeated.
  claim are_consecutive(result)

  (first, last) = date_range(diary) else return []
  var all = List<Entry>(), next = first
  for position, day in diary.days {
    invariant all.filter_map(entry => entry.position) == range_list(0, position)
    invariant every entry in all { entry.is_true_of(diary.days) }
    invariant are_consecutive(all)
    invariant if all.last() is some(entry) { epoch_day(next) == epoch_day(entry.last) + 1 }
    invariant every i in 0..diary.days.size { (diary.days[i].date < next) == (i < position) }

    if next < day.date {
      all.push(Entry { first: next, last: step(day.date, -1), position: none })
    }

    all.push(Entry { first: day.date, last: day.date, position })
    next = step(day.date, 1)

    // No date lies between this one and the next.
    prove every other in diary.days { (other.date < next) == (other.date <= day.date) } by {
      time.epoch_day_is_monotonic(other.date, next)
    }
  }

  if next <= last { all.push(Entry { first: next, last, position: none }) }
  all
}

// An entry with no sleep never covers a date that has some.
spec fn Entry.is_true_of(self, days: [Day]) -> Bool {
  if @position is some(position) {
    position < days.size and @first == days[position].date and @last == @first
  } else {
    @first <= @last and every day in days { day.date < @first or @last < day.date }
  }
}

spec fn are_consecutive(all: [Entry]) -> Bool {
  every i in 1..all.size { epoch_day(all[i].first) == epoch_day(all[i - 1].last) + 1 }
}

// Returns the first and last dates that have a sleep, or a record outside of any sleep. So a night
// with the ring off is shown even at either end, but the first night doesn't add its evening's
// date.
fn date_range(diary: Diary) -> (Date, Date)? {
  claim every day in diary.days { result is some((first, last)) and first <= day.date <= last }

  in_sleeps = SpanSet.of(diary.days.flat_map(day => day.sleeps.map(dated => dated.sleep.extent())))
  not_asleep = SpanSet.of(diary.timeline.awake.spans + diary.timeline.off.spans)

  var dates = diary.days.map(day => day.date)
  for span in not_asleep.without(in_sleeps).spans {
    dates.push(diary.clock.date_at(span.start))
    dates.push(diary.clock.date_at(span.end - 1))
    for change in diary.clock.changes_in(span) {
      dates.push(diary.clock.date_at(change.at - 1))
      if change.at < span.end { dates.push(diary.clock.date_at(change.at)) }
    }
  }

  (try dates.min(), try dates.max())
}

fn step(date: Date, days: Int) -> Date {
  claim epoch_day(result) == epoch_day(date) + days

  date.plus_days(days) else panic("records keep a year away from the calendar's ends")
}

spec fn block_text(heading: [u8], lines: [Text]) -> [u8] { heading + "\n".bytes + body_text(lines) }

spec fn body_text(lines: [Text]) -> [u8] { lines.flat_map(line => "  {line}\n".bytes) + "\n".bytes }

spec fn has_sleepless_heading(printed: Text, first: Date, last: Date) -> Bool {
  until = if first == last { [] } else { " to ".bytes + wording.date(last).bytes }
  printed.bytes.starts_with(wording.date(first).bytes + until + ": 0m asleep\n".bytes)
}

fn entry_block(diary: Diary, entry: Entry, remarks: Remarks, min_nap: Int) -> Text {
  proved require entry.is_true_of(diary.days)

  // A day is printed under its date and its total, with all of its lines and then its remarks.
  // If it has no main sleep, its "See" lines come last.
  claim if entry.position is some(position) {
    day = diary.days[position]
    result.bytes == block_text(
      "{wording.date(day.date)}: ".bytes + length_text(day.time_asleep()) + " asleep".bytes,
      explain.day_lines(diary, day, min_nap)
        + remarks.on(day.date, day.date).map(remark => remark.text)
        + if day.main is none { see_lines(diary, day.date, day.date, remarks) } else { [] },
    )
  }

  // Dates with no sleep are printed too, and end with their "See" lines.
  claim if entry.position is none { has_sleepless_heading(result, entry.first, entry.last) }
  claim if entry.position is none {
    result.bytes.ends_with(body_text(see_lines(diary, entry.first, entry.last, remarks)))
  }

  closing = closing_lines(diary, entry, remarks)
  position = entry.position else return sleepless_block(diary, entry.first, entry.last, closing)
  day = diary.days[position]
  heading = "{wording.date(day.date)}: {length(day.seconds_asleep())} asleep"
  block(heading, explain.day_lines(diary, day, min_nap) + closing)
}

// A run of dates with no sleep is one block, however long it is.
fn sleepless_block(diary: Diary, first: Date, last: Date, take closing: List<Text>) -> Text {
  claim has_sleepless_heading(result, first, last)
  claim result.bytes.ends_with(body_text(old closing))

  dates = wording.date(first) + if first == last { "" } else { " to {wording.date(last)}" }
  lines: List<Text> = [explain.no_main_sleep(diary, first, last)]
  block("{dates}: 0m asleep", lines + closing)
}

// Every entry ends with its own remarks, and then its "See" lines if it has no main sleep.
fn closing_lines(diary: Diary, entry: Entry, remarks: Remarks) -> List<Text> {
  proved require entry.is_true_of(diary.days)

  // Most remarks only name weekdays, so among several dates each is given its own.
  own = remarks.on(entry.first, entry.last).map(remark => {
    if entry.first == entry.last {
      remark.text
    } else {
      "On {wording.date(remark.date)}: {remark.text}"
    }
  })

  has_main = entry.position is some(position) and diary.days[position].main is not none
  if has_main { own } else { own + see_lines(diary, entry.first, entry.last, remarks) }
}

// Support looks for a lost night on the date that lacks it, but its remark may be on another.
fn see_lines(diary: Diary, first: Date, last: Date, remarks: Remarks) -> List<Text> {
  // No loss of any time on these dates is left out, unless it's listed on them anyway.
  claim every remark: Remark {
    if remarks.all.has(remark) and is_loss_in(remark, diary.clock.time_on(first, last)) {
      first <= remark.date <= last or result.has(see_line(remark))
    }
  }

  remarks.losses_during(SpanSet.of(diary.clock.time_on(first, last)))
    .filter(remark => not (first <= remark.date <= last))
    .map(see_line)
}

fn see_line(remark: Remark) -> Text { "See {wording.date(remark.date)}: {remark.text}" }

spec fn is_loss_in(remark: Remark, pieces: [Span]) -> Bool {
  remark.lost() is some(span)
    and any instant: Int { span.covers(instant) and spans.any_covers(pieces, instant) }
}

fn block(heading: Str, lines: [Text]) -> Text {
  claim result.bytes == block_text(heading.bytes, lines)

  var out = "{heading}\n"
  for line in lines { out.add("  {line}\n") }
  out + "\n"
}

fn total(diary: Diary) -> Text {
  claim result.bytes.starts_with(
    "Total: ".bytes + length_text(diary.days.sum(day => day.time_asleep())) + " asleep, ".bytes
  )

  seconds = diary.days.sum(day => day.seconds_asleep())
  prove seconds == diary.days.sum(day => day.time_asleep())
  "Total: {length(seconds)} asleep, in {describe_kinds(diary)}.\n"
}

fn describe_kinds(diary: Diary) -> Text {
  kinds = diary.days.flat_map(day => List.filled_by(day.sleeps.size, at => day.kind(at)))
  mains = kinds.count(kind => kind == :main).with_noun("main sleep", "main sleeps")
  extras = kinds.count(kind => kind == :extra).with_noun("extra sleep", "extra sleeps")
  naps = kinds.count(kind => kind == :nap).with_noun("nap", "naps")
  "{mains}, {extras} and {naps}"
}
