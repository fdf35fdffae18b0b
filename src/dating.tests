import ./corrections { Marks }
import ./helpers { march, uploads_of }
import ./timeline { Timeline }

// Returns the day of the month that each sleep is given. A fix is a time and a day of March.
fn days_for(times: [(Str, Str)], zone: Str = "UTC", fixes: [(Str, Str)] = []) -> List<Int> {
  lines = times.map(((start, end)) => march("asleep", start, end))
    + fixes.map(((at, date)) => "fix date 2027-03-{at}Z 2027-03-{date}")
  uploads = uploads_of(lines.map(line => line[..]) + ["zone 2027-01-01T00:00Z {zone}"[..]])
  all = sleeps.of(Timeline.of(uploads.records, Marks.of([])).asleep, none, spans.SpanSet.of([]))
  clock = WearerClock.of(uploads)
  given = corrections.dates(uploads.corrections, all, clock)
  assign_dates(all, given, clock).map(dated => Int(dated.date.day))
}

const two_evenings: List<(Str, Str)> = [("03T16:00", "03T23:00"), ("04T16:00", "04T23:00")]

test "nights, day sleeps and naps have the date on which they end" {
  expect days_for([("01T23:00", "02T07:00"), ("02T21:00", "02T22:00"), ("03T08:00", "03T15:00")])
    == [2, 2, 3]
}

test "the date is the wearer's, and not UTC's" {
  expect days_for([("01T14:00", "01T22:00")], "Asia/Tokyo") == [2]
  expect days_for([("02T00:00", "02T05:00")], "Pacific/Honolulu") == [1]
}

test "someone who wakes on either side of midnight gets one sleep on each date" {
  expect days_for([
    ("01T17:00", "02T00:30"),
    ("02T17:00", "02T23:40"),
    ("03T17:00", "03T23:50"),
    ("04T17:00", "05T00:00"),
    ("05T17:00", "05T23:59"),
  ]) == [2, 3, 4, 5, 6]
}

test "an evening sleep stays if it's the first of its date" {
  expect days_for([("01T14:00", "01T21:00"), ("02T14:00", "02T21:00")]) == [1, 2]
}

test "a second sleep moves only if it's full and ends in the evening" {
  night = ("01T00:00", "01T07:00")
  expect days_for([night, ("01T16:00", "01T20:00")]) == [1, 2]
  expect days_for([night, ("01T16:01", "01T20:00")]) == [1, 1]
  expect days_for([night, ("01T15:00", "01T19:59")]) == [1, 1]
}

test "a long sleep before a night shift doesn't crowd the next day's sleep" {
  expect days_for([("01T00:00", "01T07:00"), ("01T16:00", "01T21:00"), ("02T08:00", "02T14:00")])
    == [1, 1, 2]
}

test "one extra sleep doesn't shift a week of evening sleeps" {
  expect days_for([
    ("07T23:00", "08T07:00"),
    ("08T14:00", "08T21:00"),
    ("09T14:00", "09T21:00"),
    ("10T14:00", "10T21:00"),
    ("11T14:00", "11T21:00"),
    ("12T08:00", "12T14:00"),
  ]) == [8, 8, 9, 10, 11, 12]
}

test "only a waking before 04:00 from a full sleep lets an evening sleep displace the next one" {
  evenings = [("02T16:00"[..], "02T23:00"[..]), ("03T16:00"[..], "03T23:00"[..])]
  expect days_for([("01T21:00"[..], "02T03:59:59"[..])] + evenings) == [2, 3, 4]
  expect days_for([("01T21:00"[..], "02T04:00"[..])] + evenings) == [2, 2, 3]
  expect days_for([("01T23:00"[..], "02T02:00"[..]), ("02T06:00"[..], "02T12:00"[..])] + evenings)
    == [2, 2, 2, 3]
}

test "someone who wakes near midnight doesn't crowd a date with an earlier waking" {
  expect days_for([
    ("01T17:00", "02T00:30"),
    ("02T16:00", "02T23:00"),
    ("03T06:00", "03T12:00"),
    ("03T17:00", "03T23:00"),
  ]) == [2, 2, 3, 4]
}

test "a sleep that's put on the day after it ended counts as moved there" {
  sleeps = [("02T06:00"[..], "02T12:00"[..])] + two_evenings
  expect days_for(sleeps) == [2, 3, 4]
  expect days_for(sleeps, fixes: [("02T06:00", "03")]) == [3, 4, 5]
}

test "a waking before 04:00 counts only if its sleep stays on that date" {
  sleeps = [("02T20:00"[..], "03T02:00"[..]), ("03T05:00"[..], "03T10:00"[..])] + two_evenings
  expect days_for(sleeps, fixes: [("02T20:00", "03")]) == [3, 3, 4, 5]
  expect days_for(sleeps, fixes: [("02T20:00", "02")]) == [2, 3, 3, 4]
}

test "a sleep that's put on an earlier date doesn't change the sleeps before it" {
  expect days_for(two_evenings, fixes: [("04T16:00", "03")]) == [3, 3]
}
