import random
import ./helpers { diary_of, instant, march, utc, utc_time }
import ./spans { minute }

// Returns a line for each day, with its day of the month and each sleep's kind and minutes.
fn outline(lines: [Text]) -> List<Text> {
  diary_of(lines).days.map(day => {
    var line = "{day.date.day}:"
    for position, dated in day.sleeps {
      line.add(" {day.kind(position).name} {dated.sleep.seconds_asleep() / minute}")
    }

    line
  })
}

// Writes a sleep whose times are in half hours from the start of a day in March.
fn slept(day_of_month: Int, start: Int, length: Int) -> Text {
  from = instant("2027-03-01T00:00Z") + ((day_of_month - 1) * 48 + start) * 30 * minute
  "asleep {utc_time(from)} {utc_time(from + length * 30 * minute)}"
}

test "a waking at midnight doesn't split the night" {
  expect outline([
    utc,
    march("asleep", "01T22:00", "01T23:50"),
    march("awake", "01T23:50", "02T00:10"),
    march("asleep", "02T00:10", "02T06:00"),
  ]) == ["2: main 460"]
}

test "the hour that comes twice is slept twice, and a repeat of it counts once" {
  expect outline([
    "zone 2027-10-01T00:00Z Europe/Berlin",
    "asleep 2027-10-30T23:00+02:00 2027-10-31T02:00+02:00",
    "asleep 2027-10-31T02:00+02:00 2027-10-31T03:00+02:00",
    "asleep 2027-10-31T02:00+01:00 2027-10-31T03:00+01:00",
    "asleep 2027-10-31T01:00Z 2027-10-31T02:00Z",
    "asleep 2027-10-31T03:00+01:00 2027-10-31T07:00+01:00",
  ]) == ["31: main 540"]
}

test "a week of night shifts has a main sleep on each date" {
  expect outline([
    utc,
    march("asleep", "01T23:00", "02T07:00"),
    march("asleep", "02T23:00", "03T07:00"),
    march("asleep", "03T23:00", "04T07:00"),
    march("asleep", "04T16:00", "04T19:00"),
    march("asleep", "05T03:00", "05T03:30"),
    march("asleep", "05T08:00", "05T14:00"),
    march("asleep", "06T08:00", "06T12:00"),
    march("asleep", "06T23:00", "07T07:00"),
  ])
    == [
      "2: main 480",
      "3: main 480",
      "4: main 480 nap 180",
      "5: nap 30 main 360",
      "6: main 240",
      "7: main 480",
    ]
}

test "a date that's lived twice keeps both nights, and later nights keep their dates" {
  expect outline([
    "zone 2027-03-01T00:00+13:00 Pacific/Auckland",
    "asleep 2027-03-01T23:00+13:00 2027-03-02T07:00+13:00",
    "zone 2027-03-02T18:00+13:00 Pacific/Honolulu",
    "asleep 2027-03-01T20:00-10:00 2027-03-01T20:30-10:00",
    "asleep 2027-03-02T00:00-10:00 2027-03-02T07:00-10:00",
    "asleep 2027-03-02T23:00-10:00 2027-03-03T07:00-10:00",
  ]) == ["1: nap 30", "2: main 480 extra 420", "3: main 480"]
}

test "a night with the ring off has no sleep" {
  expect outline([
    utc,
    march("asleep", "01T23:00", "02T07:00"),
    march("off", "01T22:00", "02T08:00"),
  ]).is_empty()
}

test "one ordinary night doesn't become the habit of someone who wakes around midnight" {
  days = outline([
    utc,
    march("asleep", "01T16:00", "01T23:50"),
    march("asleep", "02T16:00", "02T23:50"),
    march("asleep", "03T16:00", "03T23:50"),
    march("asleep", "04T16:00", "05T00:10"),
    march("asleep", "05T16:00", "06T00:10"),
    march("asleep", "06T16:00", "07T00:10"),
    march("asleep", "07T23:00", "08T07:00"),
    march("asleep", "09T02:00", "09T04:30"),
    march("asleep", "09T18:00", "09T22:30"),
  ])

  expect days.last() == "9: nap 150 main 270"
}

test "a broken night's twelve hours are elapsed time, whatever the clock did" {
  berlin = "zone 2027-01-01T00:00Z Europe/Berlin"
  expect outline([
    berlin,
    "asleep 2027-03-27T20:00+01:00 2027-03-28T00:00+01:00",
    "asleep 2027-03-28T01:30+01:00 2027-03-28T09:00+02:00",
    "asleep 2027-10-30T20:00+02:00 2027-10-31T00:00+02:00",
    "asleep 2027-10-31T01:30+02:00 2027-10-31T08:00+01:00",
  ]) == ["28: main 630", "31: extra 240 main 450"]
}

test "a broken night is a full sleep when its parts add up to one, and can move like any other" {
  expect outline([
    utc,
    march("asleep", "01T00:00", "01T07:00"),
    march("asleep", "01T16:00", "01T18:00"),
    march("asleep", "01T19:30", "01T21:30"),
  ]) == ["1: main 420", "2: main 240"]
}

// Each routine lies between 23:00 and 20:00, with long gaps, so nothing is joined or moved.
test "whatever my old hours, my longest sleep is the main one from a new routine's fifth day" (
  seed: u64,
) {
  var rng = random.new(seed)
  for _ in 0..20 {
    old_length = 8 + rng.below(11)
    old_start = rng.below(42 - old_length) - 2
    long = 8 + rng.below(9)
    short = 1 + rng.below(long - 1)
    (first, second) = if rng.below(2) == 0 { (long, short) } else { (short, long) }
    spare = 36 - long - short
    start = rng.below(spare) - 2
    gap = 5 + rng.below(spare - start - 1)

    var lines: List<Text> = [utc]
    for date in 1..=7 { lines.push(slept(date, old_start, old_length)) }
    for date in 8..=28 {
      lines.extend([slept(date, start, first), slept(date, start + first + gap, second)])
    }

    days = outline(lines)
    expect days.size == 28
    expect days[11..].filter(day => not day.contains(" main {long * 30}")) == []
  }
}
