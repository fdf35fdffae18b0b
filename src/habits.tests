import random
import ./helpers { date, instant }
import ./sleeps { Sleep }

// Makes an unbroken sleep that ends on this day of March, at an hour of a clock two hours ahead of
// UTC.
fn slept(day_of_month: Int, hours: Int, until: Int) -> Dated {
  on = date("2027-03-{day_of_month.zero_pad(2)}")
  end = instant("{on}T{until.zero_pad(2)}:00+02:00")
  sleep = Sleep.of(Span { start: end - hours * hour, end })
  Dated { sleep, date: on, reason: :ended_on_date, offset: 2 * hour }
}

const nights = Habit {
  bedtime: 23 * hour,
  in_bed: 8 * hour,
  seconds_asleep: 8 * hour,
  sample_count: 3,
}

fn main_of(all: [Dated], habit: Habit?) -> Size? {
  choose_main(all.map(dated => Score.of(dated, habit)), habit)
}

// Makes a sleep of eight hours that ends this long after the start of a day in March, on a clock
// with any offset. If it ends late, it may have moved to the next date.
fn woke(day_of_month: Int, after: Int, edit rng: random.Rng) -> Dated {
  offset = (rng.below(27) - 12) * hour
  reading = instant("2027-03-01T00:00Z") + (day_of_month - 1) * day + after.floor_mod(day)
  sleep = Sleep.of(Span { start: reading - offset - 8 * hour, end: reading - offset })
  moves = reading % day >= 20 * hour and rng.below(2) == 0
  Dated {
    sleep,
    date: Date.from_day_number(reading / day + if moves { 1 } else { 0 }),
    reason: if moves { :moved_from_evening } else { :ended_on_date },
    offset,
  }
}

test "bedtimes on both sides of midnight have a median near midnight" {
  expect Habit.on(date("2027-03-04"), [slept(1, 9, 7), slept(2, 6, 7), slept(3, 8, 7)]) == nights
}

test "hours that most samples keep are the habit, wherever they are on the clock" (seed: u64) {
  var rng = random.new(seed)
  for earliest in 0..day by 30 * minute {
    count = 3 + rng.below(5)
    regular = List.filled_by(count / 2 + 1, _ => earliest + rng.below(3 * hour))
    var wakings = regular + List.filled_by(count - regular.size, _ => rng.below(day))
    rng.shuffle(edit wakings)
    samples = List.filled_by(count, i => woke(2 * i + 1, wakings[i], edit rng))

    habit = Habit.on(date("2027-03-15"), samples) else panic("there are enough samples")
    expect habit.in_bed == 8 * hour
    waking = earliest + (habit.bedtime + habit.in_bed - earliest).floor_mod(day)
    expect regular.any(one => one <= waking) and regular.any(one => waking <= one)
  }
}

test "the usual hours stop at 24, however long the usual length" {
  expect Habit.on(date("2027-03-10"), [slept(3, 30, 7), slept(6, 30, 7), slept(9, 30, 7)])
    == Habit { bedtime: hour, in_bed: day, seconds_asleep: 30 * hour, sample_count: 3 }
}

test "a habit needs three samples from the last 14 days" {
  samples = [slept(1, 8, 7), slept(2, 8, 7), slept(3, 8, 7)]
  expect Habit.on(date("2027-03-04"), samples[1..]) is none
  expect Habit.on(date("2027-03-15"), samples) == nights
  expect Habit.on(date("2027-03-16"), samples) is none
}

test "a new shift becomes the habit after four days" {
  samples = List.filled_by(14, i => slept(i + 1, 8, if i < 10 { 7 } else { 16 }))
  expect Habit.on(date("2027-03-14"), samples[..13])?.bedtime == 23 * hour
  expect Habit.on(date("2027-03-15"), samples)?.bedtime == 8 * hour
}

test "only the part in the usual hours counts double" {
  expect Score.of(slept(5, 3, 9), nights) == Score { asleep: 3 * hour, usual: hour }
  expect Score.of(slept(5, 4, 1), nights) == Score { asleep: 4 * hour, usual: 2 * hour }
  expect Score.of(slept(5, 48, 12), nights) == Score { asleep: 48 * hour, usual: 16 * hour }
}

test "the habit prefers a short night to a longer afternoon" {
  all = [slept(5, 4, 6), slept(5, 5, 18)]
  expect main_of(all, nights) == 0
  expect main_of(all, none) == 1
}

test "a day's sleep on a new shift beats a short one in the old hours" {
  expect main_of([slept(5, 2, 4), slept(5, 6, 15)], nights) == 1
}

test "a lone short sleep is the main one only in the usual hours" {
  expect main_of([slept(5, 2, 4)], nights) == 0
  expect main_of([slept(5, 3, 16)], nights) is none
  expect main_of([slept(5, 2, 4)], none) is none
  expect main_of([slept(5, 3, 16)], none) == 0
}

test "the earlier sleep wins a tie" { expect main_of([slept(5, 5, 6), slept(5, 5, 18)], none) == 0 }

test "the bar is half the usual length, from three hours to four" {
  bars = [4, 7, 12].map(hours => {
    bar(Habit { ..nights, in_bed: 12 * hour, seconds_asleep: hours * hour })
  })

  expect bars == [180, 210, 240]
}
