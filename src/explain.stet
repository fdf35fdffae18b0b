// Writes one diary day: its habit, its sleeps and its dozes, and why it may lack a night.
import time { Date }
import ./diary { Day, Diary, Kind }
import ./dozes { is_doze, listed_before }
import ./habits { Habit }
import ./line_specs {
  is_flagged_if_long, joins_at, lines_on, shows_dozes, shows_sleep, time_asleep_at, topic_of,
  warns_of_span,
}
import ./reasons
import ./sleeps { Sleep }
import ./spans { hour }
import ./wording { length }

// This much of a date off the finger could hide a night, even if the date has a main sleep.
const long_time_off = 3 * hour

table title(kind: Kind) -> Str {
  :main  => "Main sleep"
  :extra => "Extra sleep"
  :nap   => "Nap"
}

pub fn day_lines(diary: Diary, day: Day, min_nap: Int) -> List<Text> {
  // Each sleep but a doze is listed once, in order, and nothing else looks like a sleep.
  spec listed = listed_before(day.sleeps.size, diary, day, min_nap)
  claim lines_on(:sleep, result).size == listed.size
  claim every i, line in lines_on(:sleep, result) { shows_sleep(line, day, listed[i]) }

  // None of them can pass for one night if it's over a day long.
  claim every at in listed { is_flagged_if_long(result, day, at) }

  // Each of their joins and dates has its line, and so does the lack of a main sleep.
  claim lines_on(:join, result).size == listed.sum(at => joins_at(day, at))
  claim lines_on(:date, result).size == listed.size
  claim lines_on(:no_main_sleep, result).size == if day.main is none { 1 } else { 0 }

  // If any sleep isn't listed, the last line has all the rest of the day's time and sleeps. So
  // nothing is lost, and nothing is counted twice.
  spec rest = day.time_asleep() - listed.sum(at => time_asleep_at(day, at))
  claim lines_on(:dozes, result).size == if listed.size == day.sleeps.size { 0 } else { 1 }
  claim if listed.size != day.sleeps.size {
    result.last() is some(line) and shows_dozes(line, rest, day.sleeps.size - listed.size, min_nap)
  }

  var lines = List<Text>(), doze_count = 0, doze_seconds = 0
  if day.main is none {
    lines.push(no_main_sleep(diary, day.date, day.date))
  } else if time_off_line(diary, day.date) is some(line) {
    lines.push(line)
  }

  lines.push(habit_line(day.habit))
  for position in 0..day.sleeps.size {
    spec done = listed_before(position, diary, day, min_nap)

    invariant lines_on(:sleep, lines).size == done.size
    invariant every i, line in lines_on(:sleep, lines) { shows_sleep(line, day, done[i]) }
    invariant every at in done { is_flagged_if_long(lines, day, at) }
    invariant lines_on(:join, lines).size == done.sum(at => joins_at(day, at))
    invariant lines_on(:date, lines).size == done.size
    invariant lines_on(:dozes, lines).size == 0
    invariant doze_count + done.size == position
    invariant doze_seconds + done.sum(at => time_asleep_at(day, at))
      == day.sleeps[..position].sum(dated => dated.sleep.time_asleep())

    if is_doze(diary, day, position, min_nap) {
      doze_count += 1
      doze_seconds += day.sleeps[position].sleep.seconds_asleep()
    } else {
      lines.append(listing(diary, day, position))
    }
  }

  if doze_count > 0 { lines.push(dozes_line(doze_seconds, doze_count, min_nap)) }
  lines
}

fn dozes_line(seconds: Int, count: Int, min_nap: Int) -> Text {
  claim topic_of(result) == :dozes and shows_dozes(result, seconds, count, min_nap)

  "Dozes: {length(seconds)} asleep, in {count.with_noun("nap", "naps")} under {length(min_nap)}."
}

// Returns a sleep's own line, and those below it.
fn listing(diary: Diary, day: Day, position: Size) -> List<Text> {
  claim lines_on(:sleep, result) is [line] and shows_sleep(line, day, position)
  claim is_flagged_if_long(result, day, position)
  claim lines_on(:no_main_sleep, result) == [] and lines_on(:dozes, result) == []
  claim lines_on(:join, result).size == joins_at(day, position)
  claim lines_on(:date, result).size == 1

  var lines: List<Text> = [sleep_line(diary, day, position)]
  if check_line(day.sleeps[position].sleep) is some(line) { lines.push(line) }
  lines + reasons.lines_for(diary, day, position)
}

fn sleep_line(diary: Diary, day: Day, position: Size) -> Text {
  claim topic_of(result) == :sleep and shows_sleep(result, day, position)

  sleep = day.sleeps[position].sleep
  period = wording.period(sleep.extent(), diary.clock, with_offsets: true)
  "{title(day.kind(position))}: {length(sleep.seconds_asleep())} asleep, {period}"
}

// The records can't say where the real nights were, so a long sleep is flagged and not cut.
fn check_line(sleep: Sleep) -> Text? {
  spec span = sleep.end() - sleep.start()
  claim (result is not none) == (span > 24 * 3600)
  claim if result is some(line) { topic_of(line) == :other and warns_of_span(line, span) }

  extent = sleep.extent()
  if not extent.is_over_a_day() { return none }
  "  Check: it spans {length(extent.seconds())}, so it may hide other nights."
}

// Says where the rest of the time went on dates that have no main sleep. Time asleep is left out,
// since it's listed on the date of its sleep, and would seem to be counted twice.
pub fn no_main_sleep(diary: Diary, first: Date, last: Date) -> Text {
  claim topic_of(result) == :no_main_sleep

  "No main sleep: {time_spent(diary, first, last)}."
}

fn time_spent(diary: Diary, first: Date, last: Date) -> Text {
  pieces = diary.clock.time_on(first, last)
  if pieces.is_empty() { return "the wearer's clock skipped this date" }

  spent = wording.time_not_asleep(diary.timeline.breakdown(pieces))
  if spent.is_empty() { "the time was all part of other dates' sleeps" } else { spent }
}

fn time_off_line(diary: Diary, date: Date) -> Text? {
  claim if result is some(line) { topic_of(line) == :other }

  off = diary.clock.time_on(date, date).sum(piece => diary.timeline.off.seconds_in(piece))
  if off < long_time_off { return none }
  "Off the finger: {length(off)} of this date."
}

fn habit_line(habit: Habit?) -> Text {
  claim topic_of(result) == :other

  "Habit: {describe_habit(habit)}"
}

fn describe_habit(habit: Habit?) -> Text {
  known = habit
    else return "none, with fewer than {habits.fewest_samples} main sleeps in the last {habits.recent_days} days."

  bedtime = wording.time_of_day(known.bedtime)
  waking = wording.time_of_day(known.bedtime + known.in_bed)
  "usually {bedtime} to {waking} with {length(known.seconds_asleep)} asleep, "
    + "from {known.sample_count} recent days."
}
