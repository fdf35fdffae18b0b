// Puts the steps together, from uploads to diary days.
import time { Date, epoch_day }
import ./corrections { Marks }
import ./dating { Dated }
import ./habits { Habit, Score }
import ./records { Correction, Fix, Uploads }
import ./sleeps { Sleep }
import ./spans { Span, SpanSet, hour, minute }
import ./timeline { Timeline, is_reported, was_asleep }
import ./wearer_clock { WearerClock, has_conflict, has_zone_in_time }

// An extra sleep is a full one on a date that has another main sleep.
pub type Kind = main | extra | nap

// Which of a day's sleeps is its main one. `is_corrected` says that a correction chose it, and not
// the scores.
pub data MainSleep { position: Size, is_corrected: Bool }

// A date that has some sleep.
pub data Day { date: Date, sleeps: List<Dated>, habit: Habit?, main: MainSleep? }
  where if main is some(chosen) { chosen.position < sleeps.size }

pub type Diary {
  pub readonly days: List<Day>,
  pub readonly timeline: Timeline,
  pub readonly clock: WearerClock,
  pub readonly max_gap: Int?,
  pub readonly splits: SpanSet,  // The gaps that corrections split.
}
  claim are_in_order(@days)
  claim every day in @days { day.has_fit_main() }

// `max_gap` is the limit on joins that the user gave, if any.
pub fn Diary.of(uploads: Uploads, max_gap: Int?) -> Diary {
  // Nothing but a bad zone setting or a refused correction keeps a diary from being assembled.
  claim never panics
  claim terminates
  claim succeeds
    == (has_zone_in_time(uploads)
      and not has_conflict(uploads.settings)
      and accepts_corrections(uploads, max_gap))
  claim if succeeds { result.clock.follows(uploads) }
  claim if succeeds {
    result.timeline == Timeline.of(uploads.records, Marks.of(uploads.corrections))
      and result.max_gap == max_gap
  }

  // Each step is given what the one before it returned.
  claim if succeeds {
    result.clock == WearerClock.of(uploads)
      and result.splits
        == corrections.splits(uploads.corrections, result.timeline.asleep, max_gap else 3600)
      and dating.have_allowed_ends(result.joined())
      and result.days == dated_days(uploads.corrections, result.joined(), result.clock)
  }

  // Each second of sleep is counted exactly once, and no other time is counted at all.
  claim if succeeds {
    every instant: Int {
      times_counted(result.days, instant)
        == if was_asleep(uploads.records, result.timeline.marks, instant) { 1 } else { 0 }
    }
  }

  // Whatever the corrections say, time off my finger is never sleep.
  claim if succeeds {
    every instant: Int {
      if is_reported(uploads.records, :off, instant) { times_counted(result.days, instant) == 0 }
    }
  }

  // If there's a diary, every correction was carried out.
  claim if succeeds {
    every correction in uploads.corrections { is_carried_out(correction.fix, result.days, uploads) }
  }

  // Every sleep in the diary is whole, just as it was joined.
  claim if succeeds {
    every day in result.days {
      every dated in day.sleeps { result.joined().has(dated.sleep) }
    }
  }

  // No gap over two hours is joined, unless I ask.
  claim if succeeds {
    every day in result.days {
      every dated in day.sleeps { sleeps.has_gaps_within(dated.sleep, max_gap else (2 * 3600)) }
    }
  }

  claim if succeeds {
    are_well_dated(result.days, uploads.corrections, result.joined(), result.clock)
  }

  claim if succeeds {
    leave_no_date_bare(result.days, uploads.corrections, result.joined(), result.clock)
  }

  clock = WearerClock.of(uploads)
  timeline = Timeline.of(uploads.records, Marks.of(uploads.corrections))
  splits = corrections.splits(uploads.corrections, timeline.asleep, sleeps.brief_gap(max_gap))
  all = sleeps.of(timeline.asleep, max_gap, splits)
  prove every sleep in all { records.is_allowed(sleep.end()) } by {
    prove timeline.asleep.covers(sleep.end() - 1)
  }

  Diary { days: dated_days(uploads.corrections, all, clock), timeline, clock, max_gap, splits }
}

fn dated_days(fixes: [Correction], all: [Sleep], clock: WearerClock) -> List<Day> {
  proved require sleeps.are_in_order(all) and dating.have_allowed_ends(all)
  claim if succeeds {
    every instant: Int {
      times_counted(result, instant) == sleeps.times_counted(all, instant)
    }
  }

  claim if succeeds {
    every day in result {
      every dated in day.sleeps { all.has(dated.sleep) }
    }
  }

  claim if succeeds {
    are_in_order(result) and every day in result { day.has_fit_main() }
  }

  claim if succeeds { are_well_dated(result, fixes, all, clock) }
  claim if succeeds { leave_no_date_bare(result, fixes, all, clock) }
  claim if succeeds {
    every correction in fixes {
      if correction.fix is :date(at, date) { is_on_date(result, at, date) }
    }
  }

  claim if succeeds {
    every correction in fixes {
      if correction.fix is :main(at) { is_made_main(result, at) }
    }
  }

  dated = dating.assign_dates(all, corrections.dates(fixes, all, clock), clock)
  days_of(dated, corrections.mains(fixes, dated))
}

// Each sleep is filed under the date that the rule or a correction gave it, which is never far from
// its waking.
spec fn are_well_dated(days: [Day], fixes: [Correction], all: [Sleep], clock: WearerClock) -> Bool {
  if not (sleeps.are_in_order(all) and dating.have_allowed_ends(all)) { return false }
  given = corrections.dates(fixes, all, clock) catch _ { return false }
  every day in days {
    every dated in day.sleeps {
      dating.assign_dates(all, given, clock).has(dated)
        and dated.date == day.date
        and dating.is_near_waking(dated, clock)
        and dating.crowds_no_date(dated, all, given, clock)
    }
  }
}

// If I wake from four hours of sleep, that date has a main sleep, even if this one has moved. Only
// a correction of this sleep's date can change that.
spec fn leave_no_date_bare(
  days: [Day],
  fixes: [Correction],
  all: [Sleep],
  clock: WearerClock,
) -> Bool {
  every sleep in all {
    if dating.lasts_four_hours(sleep) {
      has_main_on(days, dating.waking_date(sleep, clock))
        or any date: Date { corrections.gives_date(fixes, sleep, date) }
    }
  }
}

spec fn is_carried_out(fix: Fix, days: [Day], uploads: Uploads) -> Bool {
  match fix {
    :mark(mark, span) => every instant in span.start..span.end {
      counts = mark == :asleep and not is_reported(uploads.records, :off, instant)
      times_counted(days, instant) == if counts { 1 } else { 0 }
    }
    :split(at) => every day in days {
      every dated in day.sleeps { not dated.sleep.holds(at) }
    }
    :date(at, date) => is_on_date(days, at, date)
    :main(at) => is_made_main(days, at)
  }
}

spec fn is_on_date(days: [Day], at: Int, date: Date) -> Bool {
  any day in days {
    day.date == date
      and any dated in day.sleeps { dated.sleep.holds(at) and dated.date_given() == date }
  }
}

spec fn is_made_main(days: [Day], at: Int) -> Bool {
  any day in days {
    day.corrected_main() is some(dated) and dated.sleep.holds(at)
  }
}

spec fn Day.corrected_main(self) -> Dated? {
  if @main is some(main) and main.is_corrected { @sleeps[main.position] } else { none }
}

// A sleep is the day's corrected main sleep just if it's one of those that were chosen.
spec fn Day.follows(self, mains: [Dated]) -> Bool {
  every dated in @sleeps { (@corrected_main() == dated) == mains.has(dated) }
}

spec fn Diary.joined(self) -> [Sleep] { sleeps.of(@timeline.asleep, @max_gap, @splits) }

// Each step accepts its corrections. The steps' own claims say just when they do.
spec fn accepts_corrections(uploads: Uploads, max_gap: Int?) -> Bool {
  fixes = uploads.corrections
  clock = WearerClock.of(uploads) catch _ { return false }
  marks = Marks.of(fixes) catch _ { return false }
  asleep = Timeline.of(uploads.records, marks).asleep
  splits = corrections.splits(fixes, asleep, max_gap else 3600) catch _ { return false }
  all = sleeps.of(asleep, max_gap, splits)
  dated_days(fixes, all, clock) succeeds
}

// The order of my uploads, and how often each is sent, don't change my days or their sleeps.
pub proof fn order_is_ignored(a: Uploads, b: Uploads, max_gap: Int?) {
  require a.has_same_lines(b)
  claim if Diary.of(a, max_gap) returns diary { Diary.of(b, max_gap).days == diary.days }

  wearer_clock.order_is_ignored(a, b)
  corrections.marks_ignore_order(a.corrections, b.corrections)
  if Diary.of(a, max_gap) returns first {
    asleep = first.timeline.asleep
    timeline.order_is_ignored(a.records, b.records, first.timeline.marks)
    corrections.splits_ignore_order(a.corrections, b.corrections, asleep, max_gap else 3600)
    days_ignore_order(
      a.corrections,
      b.corrections,
      sleeps.of(asleep, max_gap, first.splits),
      first.clock,
    )
    prove WearerClock.of(b) == first.clock and Marks.of(b.corrections) == first.timeline.marks
  }
}

proof fn days_ignore_order(a: [Correction], b: [Correction], all: [Sleep], clock: WearerClock) {
  require records.have_same_fixes(a, b)
  require sleeps.are_in_order(all) and dating.have_allowed_ends(all)
  claim if dated_days(a, all, clock) returns days { dated_days(b, all, clock) == days }

  corrections.dates_ignore_order(a, b, all, clock)
  if corrections.dates(a, all, clock) returns given {
    corrections.mains_ignore_order(a, b, dating.assign_dates(all, given, clock))
  }
}

// After a flight over the date line a later sleep can have an earlier date, so this has to sort.
// `mains` has the sleeps that corrections chose as main sleeps.
fn days_of(all: [Dated], mains: [Dated]) -> List<Day> {
  proved require corrections.are_fit_mains(mains)
  claim every instant: Int {
    times_counted(result, instant) == all.sum(dated => dated.sleep.times_counted(instant))
  }

  claim every day in result {
    every dated in day.sleeps { all.has(dated) and dated.date == day.date }
  }

  claim every dated in all {
    if dating.lasts_four_hours(dated.sleep) { has_main_on(result, epoch_day(dated.date)) }
  }

  claim every dated in all {
    any day in result { day.sleeps.has(dated) }
  }

  claim every day in result { day.follows(mains) }
  claim are_in_order(result)
  claim every day in result { day.has_fit_main() }

  by_date = all.group_by(dated => dated.date)
  groups = by_date.entry_list().sorted_by(group => group.key)
  spec sorted = groups  // The loop uses up `groups`.

  // Each date has one group, and each sleep is in its date's.
  prove every j in 0..sorted.size {
    every i in 0..j { sorted[i].key < sorted[j].key }
  }

  prove every dated in all {
    any group in sorted { group.key == dated.date and group.value.has(dated) }
  }

  prove every group in sorted {
    every dated in group.value { all.has(dated) and dated.date == group.key }
  }

  main_by_date: Map<Date, read Dated> = Map.of(mains, dated => (dated.date, dated))
  var days = List<Day>(), samples = List<Dated>()
  for at, group in take groups {
    invariant days.size == at
    invariant every i in 0..at {
      days[i].date == sorted[i].key and days[i].sleeps == sorted[i].value
    }

    invariant every day in days { day.has_fit_main() and day.follows(mains) }

    day = Day.of(group.key, group.value, Habit.on(group.key, samples), main_by_date.get(group.key))
    if day.habit_sample() is some(position) { samples.push(day.sleeps[position]) }
    days.push(day)
  }

  prove every instant: Int {
    times_counted(days, instant) == all.sum(dated => dated.sleep.times_counted(instant))
  } by {
    sum_by_groups(all, dated => dated.date, by_date, dated => dated.sleep.times_counted(instant))
    permutation_sum(
      sorted,
      by_date.entry_list(),
      group => group.value.sum(dated => dated.sleep.times_counted(instant)),
    )
  }

  days
}

// `given` is the main sleep that a correction chose for this date, if one did.
fn Day.of(date: Date, take all: List<Dated>, habit: Habit?, given: read Dated?) -> Day {
  proved require if given is some(dated) { dated.sleep.time_asleep() >= 90 * minute }
  claim result.date == date and result.sleeps == old all
  claim result.has_fit_main()
  claim result.corrected_main()
    == if given is some(dated) and (old all).has(dated) { dated } else { none }

  named = all.find_where(dated => given == dated)
  chosen = named else habits.choose_main(all.map(dated => Score.of(dated, habit)), habit)
  main = chosen.map(position => MainSleep { position, is_corrected: named is not none })
  Day { date, sleeps: all, habit, main }
}

// Returns the position of the sleep that later habits learn from. It isn't simply the main one,
// since the habit helps to choose that, and could go on choosing a nap that it had learned from.
fn Day.habit_sample(self) -> Size? {
  claim (result is none) == (@main is none)
  claim if @main is some(main) and main.is_corrected { result == main.position }
  claim if result is some(chosen) { chosen < @sleeps.size }

  // Unless a correction chose it, no sleep is longer, and no earlier one as long.
  claim if result is some(chosen) and @corrected_main() is none {
    every i, dated in @sleeps {
      dated.sleep.time_asleep() + (if i < chosen { 1 } else { 0 })
        <= @sleeps[chosen].sleep.time_asleep()
    }
  }

  main = try @main
  if main.is_corrected { return main.position }
  @sleeps.find_max_by(dated => dated.sleep.seconds_asleep())
}

// The time between two sleeps. `is_split` says that a correction keeps them apart.
pub data Gap { span: Span, is_split: Bool }

// Returns the gap since the previous sleep, whatever date that has.
pub fn Diary.gap_before(self, sleep: Sleep) -> Gap? {
  span = try @timeline.asleep.gap_at(sleep.start() - 1)
  Gap { span, is_split: @splits.overlaps(span) }
}

pub fn Day.kind(self, position: Size) -> Kind {
  claim (result == :main) == (@main?.position == position)

  if @main?.position == position { return :main }
  if dating.is_full(@sleeps[position].sleep) { :extra } else { :nap }
}

pub spec fn Day.time_asleep(self) -> Int { @sleeps.sum(dated => dated.sleep.time_asleep()) }

pub fn Day.seconds_asleep(self) -> Int {
  claim result == @time_asleep()

  @sleeps.sum(dated => dated.sleep.seconds_asleep())
}

spec fn times_counted(days: [Day], instant: Int) -> Int {
  days.sum(day => day.sleeps.sum(dated => dated.sleep.times_counted(instant)))
}

// No date appears twice.
pub spec fn are_in_order(days: [Day]) -> Bool {
  every j in 0..days.size {
    every i in 0..j { days[i].date < days[j].date }
  }
}

spec fn has_main_on(days: [Day], date: Int) -> Bool {
  any day in days { epoch_day(day.date) == date and day.main is not none }
}

// A day with a sleep of four hours has a main sleep, and no main sleep is under 90 minutes.
spec fn Day.has_fit_main(self) -> Bool {
  if @main is some(main) {
    @sleeps[main.position].sleep.time_asleep() >= 90 * minute
  } else {
    every dated in @sleeps { dated.sleep.time_asleep() < 4 * hour }
  }
}
