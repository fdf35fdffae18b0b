import ./helpers { date, instant }
import ./sleeps { Sleep }

// Makes an unbroken sleep that ends on this day of March, at an hour of a clock two hours ahead of
// UTC.
fn slept(day_of_month: Int, hours: Int, until: Int) -> Dated {
  on = date("2027-03-{day_of_month.zero_pad(2)}")
  end = instant("{on}T{until.zero_pad(2)}:00+02:00")
  sleep = Sleep.of(Span { start: end - hours * hour, end })
  Dated { sleep, date: on, reason: :ended_on_date, offset: 2 * hour }
}

const nights = Habit {
  bedtime: 23 * hour,
  in_bed: 8 * hour,
  seconds_asleep: 8 * hour,
  sample_count: 3,
}

fn main_of(all: [Dated], habit: Habit?) -> Size? {
  choose_main(all.map(dated => Score.of(dated, habit)), habit)
}

test "bedtimes on both sides of midnight have a median near midnight" {
  expect Habit.on(date("2027-03-04"), [slept(1, 9, 7), slept(2, 6, 7), slept(3, 8, 7)]) == nights
}

test "a habit needs three main sleeps in the last 14 days" {
  mains = [slept(1, 8, 7), slept(2, 8, 7), slept(3, 8, 7)]
  expect Habit.on(date("2027-03-04"), mains[1..]) is none
  expect Habit.on(date("2027-03-15"), mains) == nights
  expect Habit.on(date("2027-03-16"), mains) is none
}

test "a new shift becomes the habit after four days" {
  mains = List.filled_by(14, i => slept(i + 1, 8, if i < 10 { 7 } else { 16 }))
  expect Habit.on(date("2027-03-14"), mains[..13])?.bedtime == 23 * hour
  expect Habit.on(date("2027-03-15"), mains)?.bedtime == 8 * hour
}

test "only the part in the usual hours counts double" {
  expect Score.of(slept(5, 3, 9), nights) == Score { asleep: 3 * hour, usual: hour }
  expect Score.of(slept(5, 4, 1), nights) == Score { asleep: 4 * hour, usual: 2 * hour }
  expect Score.of(slept(5, 48, 12), nights) == Score { asleep: 48 * hour, usual: 16 * hour }
}

test "the habit prefers a short night to a longer afternoon" {
  all = [slept(5, 4, 6), slept(5, 5, 18)]
  expect main_of(all, nights) == 0
  expect main_of(all, none) == 1
}

test "a day's sleep on a new shift beats a doze in the old hours" {
  expect main_of([slept(5, 2, 4), slept(5, 6, 15)], nights) == 1
}

test "a lone short sleep is the main one only in the usual hours" {
  expect main_of([slept(5, 2, 4)], nights) == 0
  expect main_of([slept(5, 3, 16)], nights) is none
  expect main_of([slept(5, 2, 4)], none) is none
  expect main_of([slept(5, 3, 16)], none) == 0
}

test "the earlier sleep wins a tie" { expect main_of([slept(5, 5, 6), slept(5, 5, 18)], none) == 0 }

test "the bar is half the usual length, from three hours to four" {
  bars = [4, 7, 12].map(hours => bar(Habit { ..nights, seconds_asleep: hours * hour }))
  expect bars == [180 * minute, 210 * minute, 240 * minute]
}
