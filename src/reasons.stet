// Writes the lines below a sleep, which give the reason for each of its joins, its date and its
// kind.
import ./dating { Dated }
import ./diary { Day, Diary }
import ./habits { Score }
import ./line_specs { lines_on, topic_of }
import ./sleeps { Sleep }
import ./spans { Span, hour }
import ./wording { length }

// A gap that's over the limit by no more than this may look like a night that was cut in two.
const near_miss = 2 * hour

// Returns the lines that go below a sleep, indented.
pub fn lines_for(diary: Diary, day: Day, position: Size) -> List<Text> {
  claim lines_on(:sleep, result) == [] and lines_on(:no_main_sleep, result) == []
  claim lines_on(:dozes, result) == []
  claim lines_on(:join, result).size == day.sleeps[position].sleep.fragments.size - 1
  claim lines_on(:date, result).size == 1

  dated = day.sleeps[position]
  var lines = List<Text>()
  if not_joined_line(diary, dated.sleep) is some(line) { lines.push(line) }
  joins = join_lines(diary, dated.sleep)
  prove lines_on(:join, joins) == joins
  prove lines_on(:sleep, joins) == [] and lines_on(:date, joins) == []
  prove lines_on(:no_main_sleep, joins) == [] and lines_on(:dozes, joins) == []
  lines.append(joins)
  if repeats_line(diary, dated.sleep) is some(line) { lines.push(line) }
  lines.push(date_line(diary, dated))
  lines.push(kind_line(day, position))
  lines
}

fn not_joined_line(diary: Diary, sleep: Sleep) -> Text? {
  claim if result is some(line) { topic_of(line) == :other }

  gap = try diary.gap_before(sleep)
  if gap.is_split {
    return "  Not joined: {describe_gap(diary, gap.span, with_offsets: false)}, by a correction."
  }

  limit = sleeps.brief_gap(diary.max_gap)
  if gap.span.seconds() > limit + near_miss { return none }
  described = describe_gap(diary, gap.span, with_offsets: false)
  "  Not joined: {described}, over the {length(limit)} limit."
}

fn join_lines(diary: Diary, sleep: Sleep) -> List<Text> {
  claim result.size == sleep.fragments.size - 1
  claim every line in result { topic_of(line) == :join }

  clock_changed = not diary.clock.changes_in(sleep.extent()).is_empty()
  sleep.gaps().map(gap => {
    described = describe_gap(diary, gap, with_offsets: clock_changed)
    "  Joined: {described}, within the {joining_limit(diary, gap)}."
  })
}

// Only a broken night has a gap that isn't brief.
fn joining_limit(diary: Diary, gap: Span) -> Text {
  brief = sleeps.brief_gap(diary.max_gap)
  if gap.seconds() <= brief { return "{length(brief)} limit" }
  "{length(sleeps.broken_night_gap)} limit for a broken night"
}

fn describe_gap(diary: Diary, gap: Span, with_offsets: Bool) -> Text {
  spent = wording.time_not_asleep(diary.timeline.breakdown([gap]))
  "{wording.period(gap, diary.clock, with_offsets)}, {spent}"
}

fn repeats_line(diary: Diary, sleep: Sleep) -> Text? {
  claim if result is some(line) { topic_of(line) == :other }

  repeated = sleep.fragments.sum(fragment => diary.timeline.repeated.seconds_in(fragment))
  if repeated == 0 { return none }
  "  Repeats: {length(repeated)} was uploaded more than once, and counts once."
}

fn date_line(diary: Diary, dated: Dated) -> Text {
  claim topic_of(result) == :date

  "  Date: {date_reason(diary, dated)}"
}

fn date_reason(diary: Diary, dated: Dated) -> Text {
  began = diary.clock.date_at(dated.sleep.start())
  ended = diary.clock.date_at(dated.sleep.end())

  // A sleep that ends just as a date begins has no time on that date.
  last_asleep = diary.clock.date_at(dated.sleep.end() - 1)
  match dated.reason {
    :corrected(by_rule) => "set by a correction, where the rules give {wording.date(by_rule)}."
    :moved_from_evening => "it ended late on {wording.weekday(ended)}, which already had a full "
      + "sleep, so it counts toward the next day."
    :ended_on_date if began < ended and began < last_asleep =>
      "it ended on this date by the wearer's clock, and stays whole across midnight."
    :ended_on_date => "it ended on this date by the wearer's clock."
  }
}

fn kind_line(day: Day, position: Size) -> Text {
  claim topic_of(result) == :other

  "  Kind: {kind_reason(day, position)}"
}

fn kind_reason(day: Day, position: Size) -> Text {
  score = Score.of(day.sleeps[position], day.habit)
  usual = if day.habit is none { "" } else { " ({length(score.usual)} in the usual hours)" }
  scored = "it scores {score.points()}{usual}"
  needed = habits.bar(day.habit)

  main = day.main else return "{scored}, and a main sleep needs {needed}."
  is_main = main.position == position
  if main.is_corrected {
    choice = if is_main { "makes it the main sleep" } else { "chose another main sleep" }
    return "{scored}, and a correction {choice}."
  }

  if is_main {
    return "{scored}, the day's best, and a main sleep needs {needed}."
  }

  best = Score.of(day.sleeps[main.position], day.habit)
  if best.points() == score.points() { return "{scored}, a tie that the earlier sleep wins." }
  "{scored}, and the day's main sleep scores {best.points()}."
}
