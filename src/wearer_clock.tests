import ./helpers { date, instant, uploads_of }
import ./spans { hour }

fn clock_with(settings: [Str]) -> WearerClock {
  WearerClock.of(uploads_of(settings + ["awake 2027-01-01T00:00Z 2027-12-31T00:00Z"]))
}

fn hours_on(clock: WearerClock, text: Str) -> List<Int> {
  clock.time_on(date(text), date(text)).map(piece => piece.seconds() / hour)
}

test "a named zone follows daylight saving time" {
  clock = clock_with(["zone 2027-01-01T00:00Z Europe/Berlin"])
  expect clock.changes == [
    Change { at: instant("2027-03-28T01:00Z"), before: hour, after: 2 * hour },
    Change { at: instant("2027-10-31T01:00Z"), before: 2 * hour, after: hour },
  ]

  expect clock.reading_at(instant("2027-10-31T00:30Z"))
    == clock.reading_at(instant("2027-10-31T01:30Z"))
  expect hours_on(clock, "2027-03-28").sum() == 23
  expect hours_on(clock, "2027-10-31").sum() == 25
}

test "settings may repeat, and come in any order" {
  clock = clock_with([
    "zone 2027-06-01T00:00Z -03:30",
    "zone 2027-01-01T00:00Z Asia/Tokyo",
    "zone 2027-02-01T00:00Z +09:00",
    "zone 2027-06-01T09:00+09:00 -03:30",
  ])

  flight = instant("2027-06-01T00:00Z")
  expect clock.changes == [Change { at: flight, before: 9 * hour, after: -7 * hour / 2 }]
  expect clock.date_at(flight - 1) == date("2027-06-01")
  expect clock.date_at(flight) == date("2027-05-31")
}

test "crossing the date line repeats a date, or skips one" {
  clock = clock_with([
    "zone 2027-01-01T00:00Z +14:00",
    "zone 2027-06-01T12:00+14:00 -10:00",
    "zone 2027-07-01T00:00-10:00 +14:00",
  ])

  expect hours_on(clock, "2027-06-01") == [12, 24]
  expect hours_on(clock, "2027-07-01") == []
}

test "a record before the first setting is refused" {
  expect clock_with([]) fails :missing(_)
  expect clock_with(["zone 2027-01-01T00:00:01Z UTC"]) fails :missing(_)
}

test "two zones at one instant are refused" {
  expect clock_with([
    "zone 2027-01-01T00:00Z UTC",
    "zone 2027-01-01T00:00Z Asia/Tokyo",
  ]) fails :conflicting(_, "Asia/Tokyo", "UTC")
}

test "a long record counts from its own start to its own end, whatever lies inside it" {
  short = "asleep 2027-01-02T00:00Z 2027-01-02T01:00Z"
  expect clock_with([short, "zone 2027-01-02T00:00Z UTC"]) fails :missing(_)
  expect clock_with([short, "zone 2027-01-01T00:00Z Europe/Berlin"]).changes.size == 2
}

test "leaving a zone just as its clocks change is one change" {
  expect clock_with(["zone 2027-01-01T00:00Z Europe/Berlin", "zone 2027-03-28T01:00Z UTC"]).changes
    == [Change { at: instant("2027-03-28T01:00Z"), before: hour, after: 0 }]
}
