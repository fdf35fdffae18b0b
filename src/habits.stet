// Learns when and how long the wearer usually sleeps, and uses that to choose a day's main sleep.
import time { Date }
import zone { OffsetSeconds }
import ./dating { Dated, full_sleep }
import ./spans { Span, day, hour, minute }

// A habit comes from the latest days, so it follows a new shift within a few days.
pub const recent_days = 14
pub const fewest_samples = 3
const most_samples = 7

// The points that make a main sleep when there's no habit, and the least that a habit can ask for.
const lowest_bar = 180

// The usual hours begin at `bedtime`, a time of day, and last `in_bed`. They hold the usual length,
// unless that's over a day.
pub data Habit { bedtime: Int, in_bed: Int, seconds_asleep: Int, sample_count: Size }
  where 0 <= bedtime < day, 0 <= in_bed <= day, min(seconds_asleep, day) <= in_bed

// Returns the habit for a date, given one sleep from each earlier date that has a main sleep, in
// order. Returns none if too few of them are recent.
pub fn Habit.on(date: Date, samples: [Dated]) -> Habit? {
  claim never panics

  recent = samples.last_items(most_samples)
    .filter(sample => time.days_between(sample.date, date) <= recent_days)
  if recent.size < fewest_samples { return none }

  clock_times = recent.map(sample => (sample.sleep.end() + sample.offset).floor_mod(day))
  first = start_of_cluster(clock_times)
  wakings = clock_times.map(each => if each < first { each + day } else { each })
  bedtimes = List.filled_by(recent.size, i => wakings[i] - recent[i].sleep.extent().seconds())
  prove every each in bedtimes { each >= -spans.longest }
  bedtime = median(bedtimes)
  waking = median(wakings)
  seconds_asleep = median(recent.map(sample => sample.sleep.seconds_asleep()))

  // The medians can come from different sleeps, so the waking may be too early for the length.
  in_bed = max(waking - bedtime, seconds_asleep)
  Habit {
    bedtime: bedtime.floor_mod(day),
    in_bed: min(in_bed, day),  // The usual hours can't be more than all of them.
    seconds_asleep,
    sample_count: recent.size,
  }
}

// Times of day lie on a circle, so they have no order until it's cut. This returns the one that
// begins the shortest stretch that holds them all, which puts 23:50 just before 00:10.
fn start_of_cluster(times: [Int]) -> Int {
  require times.size > 0 and times.all(each => 0 <= each < day)

  times.sorted().min_by(start => {
    times.map(each => (each - start).floor_mod(day)).max() else panic("there is a time")
  }) else panic("there is a time")
}

// Of two middle values this takes the lower. Their mean could lie between two shifts, at an hour
// when the wearer never sleeps.
fn median(values: [Int]) -> Int {
  require values.size > 0
  claim never panics
  claim values.has(result)
  claim is_median(result, values)

  values.sorted()[(values.size - 1) / 2]
}

spec fn is_median(middle: Int, values: [Int]) -> Bool {
  2 * values.count(value => value < middle) < values.size
    and 2 * values.count(value => value <= middle) >= values.size
}

// Returns how much of the span is in the usual hours, on a clock with this offset.
fn Habit.usual_seconds_in(self, span: Span, offset: OffsetSeconds) -> Int {
  claim 0 <= result <= span.end - span.start

  @usual_seconds_until(span.end + offset) - @usual_seconds_until(span.start + offset)
}

// Returns a running total of usual hours, of which only differences mean anything.
fn Habit.usual_seconds_until(self, reading: Int) -> Int {
  elapsed = reading - @bedtime
  elapsed.floor_div(day) * @in_bed + min(elapsed.floor_mod(day), @in_bed)
}

// A sleep's time asleep, and how much of that was in the usual hours.
pub data Score { asleep: Int, usual: Int } where 0 <= usual <= asleep <= spans.longest

pub fn Score.of(dated: Dated, habit: Habit?) -> Score {
  claim never panics
  claim result.asleep == dated.sleep.seconds_asleep()

  asleep = dated.sleep.seconds_asleep()
  known = habit else return Score { asleep, usual: 0 }
  parts = dated.sleep.fragments
  var usual = 0
  for at, part in parts {
    invariant 0 <= usual <= parts[..at].sum(each => each.end - each.start) <= asleep

    usual += known.usual_seconds_in(part, dated.offset)
  }

  Score { asleep, usual }
}

// Sleep in the usual hours counts double. A score is in points and isn't a time, so that nobody
// takes it for sleep counted twice.
pub fn Score.points(self) -> Int {
  claim result == whole_minutes(self)

  (@asleep + @usual) / minute
}

spec fn whole_minutes(score: Score) -> Int { (score.asleep + score.usual) / 60 }

// Returns the points that a main sleep needs, which is half the usual length within fixed limits.
// Without those, a run of short nights would promote naps, and a run of long ones would hide
// nights.
pub fn bar(habit: Habit?) -> Int {
  known = habit else return lowest_bar
  (known.seconds_asleep / 2).ceil_div(minute).clamp(lowest_bar, full_sleep / minute)
}

// Returns which of a date's sleeps is its main one, if any. The earliest wins a tie.
pub fn choose_main(scores: [Score], habit: Habit?) -> Size? {
  claim (result is not none) == scores.any(score => whole_minutes(score) >= bar(habit))
  claim if result is some(chosen) { chosen < scores.size }

  // The points that I'm shown explain the choice: no sleep has more, and no earlier one as many.
  claim if result is some(chosen) {
    every i, score in scores {
      whole_minutes(score) + (if i < chosen { 1 } else { 0 }) <= whole_minutes(scores[chosen])
    }
  }

  // Whatever the habit, four hours of sleep give a day a main sleep, and under 90 minutes never do.
  claim if scores.any(score => score.asleep >= 4 * hour) { result is not none }
  claim if result is some(chosen) { scores[chosen].asleep >= 90 * minute }

  best = try scores.find_max_by(score => score.points())
  if scores[best].points() >= bar(habit) { best } else { none }
}
