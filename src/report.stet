// Lays out the whole diary as text.
import time { Date }
import ./diary { Day, Diary }
import ./explain
import ./remarks { Remark }
import ./spans { SpanSet }
import ./wording { length }

pub fn text(diary: Diary) -> Text {
  (first, last) = date_range(diary) else return total(diary)
  all_remarks = remarks.of(diary)

  var out = "", next = first
  for day in diary.days {
    if next < day.date {
      out.add(sleepless_block(diary, next, step(day.date, -1), all_remarks))
    }

    out.add(day_block(diary, day, all_remarks))
    next = step(day.date, 1)
  }

  if next <= last { out.add(sleepless_block(diary, next, last, all_remarks)) }
  out + total(diary)
}

// Returns the first and last dates that have a sleep, or a record outside of any sleep. So a night
// with the ring off is shown even at either end, but the first night doesn't add its evening's
// date.
fn date_range(diary: Diary) -> (Date, Date)? {
  in_sleeps = SpanSet.of(diary.days.flat_map(day => day.sleeps.map(dated => dated.sleep.extent())))
  not_asleep = SpanSet.of(diary.timeline.awake.spans + diary.timeline.off.spans)

  var dates = diary.days.map(day => day.date)
  for span in not_asleep.without(in_sleeps).spans {
    dates.push(diary.clock.date_at(span.start))
    dates.push(diary.clock.date_at(span.end - 1))
    for change in diary.clock.changes_in(span) {
      dates.push(diary.clock.date_at(change.at - 1))
      if change.at < span.end { dates.push(diary.clock.date_at(change.at)) }
    }
  }

  (try dates.min(), try dates.max())
}

fn step(date: Date, days: Int) -> Date {
  date.plus_days(days) else panic("records keep a year away from the calendar's ends")
}

fn day_block(diary: Diary, day: Day, all_remarks: [Remark]) -> Text {
  heading = "{wording.date(day.date)}: {length(day.seconds_asleep())} asleep"
  block(heading, explain.day_lines(diary, day) + remarks_on(all_remarks, day.date, day.date))
}

// A run of dates with no sleep is one block, however long it is.
fn sleepless_block(diary: Diary, first: Date, last: Date, all_remarks: [Remark]) -> Text {
  dates = wording.date(first) + if first == last { "" } else { " to {wording.date(last)}" }
  lines: List<Text> = [explain.no_main_sleep(diary, first, last)]
  block("{dates}: 0m asleep", lines + remarks_on(all_remarks, first, last))
}

fn remarks_on(all: [Remark], first: Date, last: Date) -> List<Text> {
  start = all.partition_point(remark => remark.date < first)
  end = all.partition_point(remark => remark.date <= last)
  all[start..end].map(remark => remark.text)
}

fn block(heading: Str, lines: [Text]) -> Text {
  var out = "{heading}\n"
  for line in lines { out.add("  {line}\n") }
  out + "\n"
}

fn total(diary: Diary) -> Text {
  kinds = diary.days.flat_map(day => List.filled_by(day.sleeps.size, at => day.kind(at)))
  mains = kinds.count(kind => kind == :main).with_noun("main sleep", "main sleeps")
  extras = kinds.count(kind => kind == :extra).with_noun("extra sleep", "extra sleeps")
  naps = kinds.count(kind => kind == :nap).with_noun("nap", "naps")
  asleep = length(diary.days.sum(day => day.seconds_asleep()))
  "Total: {asleep} asleep, in {mains}, {extras} and {naps}.\n"
}
