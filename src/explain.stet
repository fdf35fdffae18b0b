// Writes one diary day: its sleeps, and the reason for each join, date and kind.
import time { Date }
import ./dating { Dated }
import ./diary { Day, Diary, Kind }
import ./habits { Habit, Score }
import ./sleeps { Sleep }
import ./spans { Span, hour, minute }
import ./wording { length }

// A gap that's over the limit by no more than this may look like a night that was cut in two.
const near_miss = 2 * hour

table title(kind: Kind) -> Str {
  :main  => "Main sleep"
  :extra => "Extra sleep"
  :nap   => "Nap"
}

pub fn day_lines(diary: Diary, day: Day) -> List<Text> {
  var lines = List<Text>()
  if day.main is none { lines.push(no_main_sleep(diary, day.date, day.date)) }
  lines.push("Habit: {describe_habit(day.habit)}")
  for position, dated in day.sleeps {
    period = wording.period(dated.sleep.extent(), diary.clock, with_offsets: true)
    lines.push(
      "{title(day.kind(position))}: {length(dated.sleep.seconds_asleep())} asleep, {period}"
    )
    for reason in reasons(diary, day, position) { lines.push("  {reason}") }
  }

  lines
}

// Says where the rest of the time went on dates that have no main sleep. Time asleep is left out,
// since it's listed on the date of its sleep, and would seem to be counted twice.
pub fn no_main_sleep(diary: Diary, first: Date, last: Date) -> Text {
  pieces = diary.clock.time_on(first, last)
  if pieces.is_empty() {
    return "No main sleep: the wearer's clock skipped this date."
  }

  spent = wording.time_not_asleep(diary.timeline.breakdown(pieces))
  if spent.is_empty() {
    return "No main sleep: the time was all part of other dates' sleeps."
  }

  "No main sleep: {spent}."
}

fn describe_habit(habit: Habit?) -> Text {
  known = habit
    else return "none, with fewer than {habits.fewest_samples} main sleeps in the last {habits.recent_days} days."

  bedtime = wording.time_of_day(known.bedtime)
  waking = wording.time_of_day(known.bedtime + known.in_bed)
  "usually {bedtime} to {waking} with {length(known.seconds_asleep)} asleep, "
    + "from {known.sample_count} recent main sleeps."
}

fn reasons(diary: Diary, day: Day, position: Size) -> List<Text> {
  dated = day.sleeps[position]
  clock_changed = not diary.clock.changes_in(dated.sleep.extent()).is_empty()
  var lines = dated.sleep.gaps().map(gap => {
    "Joined: {describe_gap(diary, gap, clock_changed)}, within the {length(diary.max_gap)} limit."
  })

  if gap_before(diary, dated.sleep) is some(gap) and gap.seconds() <= diary.max_gap + near_miss {
    limit = length(diary.max_gap)
    lines.insert(0, "Not joined: {describe_gap(diary, gap, false)}, over the {limit} limit.")
  }

  repeated = dated.sleep.fragments.sum(fragment => diary.timeline.repeated.seconds_in(fragment))
  if repeated > 0 {
    lines.push("Repeats: {length(repeated)} was uploaded more than once, and counts once.")
  }

  lines.push("Date: {date_reason(diary, dated)}")
  lines.push("Kind: {kind_reason(day, position)}")
  lines
}

// Returns the time since the previous sleep, whatever date that has.
fn gap_before(diary: Diary, sleep: Sleep) -> Span? {
  fragments = diary.timeline.asleep.spans
  previous = try fragments.get(fragments.partition_point(each => each.end <= sleep.start()) - 1)
  Span { start: previous.end, end: sleep.start() }
}

fn describe_gap(diary: Diary, gap: Span, with_offsets: Bool) -> Text {
  spent = wording.time_not_asleep(diary.timeline.breakdown([gap]))
  "{wording.period(gap, diary.clock, with_offsets)}, {spent}"
}

fn date_reason(diary: Diary, dated: Dated) -> Text {
  began = diary.clock.date_at(dated.sleep.start())
  ended = diary.clock.date_at(dated.sleep.end())
  match dated.reason {
    :moved_from_evening => "it ended late on {wording.weekday(ended)}, which already had a full "
      + "sleep, so it counts toward the next day."
    :ended_on_date if began < ended =>
      "it ended on this date by the wearer's clock, and stays whole across midnight."
    :ended_on_date => "it ended on this date by the wearer's clock."
  }
}

fn kind_reason(day: Day, position: Size) -> Text {
  score = Score.of(day.sleeps[position], day.habit)
  usual = if day.habit is none { "" } else { " ({length(score.usual)} in the usual hours)" }
  scored = "it scores {points(score)}{usual}"
  needed = habits.bar(day.habit) / minute

  main = day.main else return "{scored}, and a main sleep needs {needed}."
  if main == position {
    return "{scored}, the day's best, and a main sleep needs {needed}."
  }

  best = Score.of(day.sleeps[main], day.habit)
  if best.total() == score.total() { return "{scored}, a tie that the earlier sleep wins." }
  "{scored}, and the day's main sleep scores {points(best)}."
}

// A score is shown as points and not as a time, so that nobody takes it for sleep counted twice.
fn points(score: Score) -> Int { score.total() / minute }
