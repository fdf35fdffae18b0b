// Writes one diary day: its sleeps, and the reason for each join, date and kind.
import ./dating { Dated }
import ./diary { Day, Diary, Kind }
import ./habits { Habit, Score }
import ./spans { Span, minute }
import ./wording { length }

table title(kind: Kind) -> Str {
  :main  => "Main sleep"
  :extra => "Extra sleep"
  :nap   => "Nap"
}

pub fn day_lines(diary: Diary, day: Day) -> List<Text> {
  var lines = List<Text>()
  lines.push("Habit: {describe_habit(day.habit)}")
  for position, dated in day.sleeps {
    period = wording.period(dated.sleep.extent(), diary.clock, with_offsets: true)
    lines.push(
      "{title(day.kind(position))}: {length(dated.sleep.seconds_asleep())} asleep, {period}"
    )
    for reason in reasons(diary, day, position) { lines.push("  {reason}") }
  }

  lines
}

fn describe_habit(habit: Habit?) -> Text {
  known = habit
    else return "none, with fewer than {habits.fewest_samples} main sleeps in the last {habits.recent_days} days."

  bedtime = wording.time_of_day(known.bedtime)
  waking = wording.time_of_day(known.bedtime + known.in_bed)
  "usually {bedtime} to {waking} with {length(known.seconds_asleep)} asleep, "
    + "from {known.sample_count} recent main sleeps."
}

fn reasons(diary: Diary, day: Day, position: Size) -> List<Text> {
  dated = day.sleeps[position]
  clock_changed = not diary.clock.changes_in(dated.sleep.extent()).is_empty()
  var lines = dated.sleep.gaps().map(gap => {
    "Joined: {describe_gap(diary, gap, clock_changed)}, within the {length(diary.max_gap)} limit."
  })

  repeated = dated.sleep.fragments.sum(fragment => diary.timeline.repeated.seconds_in(fragment))
  if repeated > 0 {
    lines.push("Repeats: {length(repeated)} was uploaded more than once, and counts once.")
  }

  lines.push("Date: {date_reason(diary, dated)}")
  lines.push("Kind: {kind_reason(day, position)}")
  lines
}

fn describe_gap(diary: Diary, gap: Span, with_offsets: Bool) -> Text {
  spent = wording.breakdown(diary.timeline.breakdown([gap]))
  "{wording.period(gap, diary.clock, with_offsets)}, {spent}"
}

fn date_reason(diary: Diary, dated: Dated) -> Text {
  began = diary.clock.date_at(dated.sleep.start())
  ended = diary.clock.date_at(dated.sleep.end())
  match dated.reason {
    :moved_from_evening => "it ended late on {wording.weekday(ended)}, which already had a full "
      + "sleep, so it counts toward the next day."
    :ended_on_date if began < ended =>
      "it ended on this date by the wearer's clock, and stays " + "whole across midnight."
    :ended_on_date => "it ended on this date by the wearer's clock."
  }
}

fn kind_reason(day: Day, position: Size) -> Text {
  score = Score.of(day.sleeps[position], day.habit)
  usual = if day.habit is none { "" } else { " ({length(score.usual)} in the usual hours)" }
  scored = "it scores {points(score)}{usual}"
  needed = habits.bar(day.habit) / minute

  main = day.main else return "{scored}, and a main sleep needs {needed}."
  if main == position {
    return "{scored}, the day's best, and a main sleep needs {needed}."
  }

  best = Score.of(day.sleeps[main], day.habit)
  if best.total() == score.total() { return "{scored}, a tie that the earlier sleep wins." }
  "{scored}, and the day's main sleep scores {points(best)}."
}

// A score is shown as points and not as a time, so that nobody takes it for sleep counted twice.
fn points(score: Score) -> Int { score.total() / minute }
