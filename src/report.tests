import ./helpers { instant, march, report_of, utc, utc_time }
import ./lives { format_offset, format_time }
import ./spans { hour }

// For each kind of line that gives a stretch: its label, and the records that make it do so.
fn stretches(start: Int, end: Int) -> List<(Text, List<Text>)> {
  whole = "{utc_time(start)} {utc_time(end)}"
  before = "asleep {utc_time(start - hour)} {utc_time(start)}"
  after = "asleep {utc_time(end)} {utc_time(end + hour)}"
  first_hour = "asleep {utc_time(start)} {utc_time(start + hour)}"
  last_hour = "asleep {utc_time(end - hour)} {utc_time(end)}"
  [
    ("Main sleep", ["asleep {whole}"]),
    ("Nap", [first_hour, last_hour]),
    ("Joined", [before, after]),
    ("Not joined", [before, after, "fix split {utc_time(start)}"]),
    ("Corrected", ["fix asleep {whole}"]),
    ("Corrected", ["fix awake {whole}"]),
    ("Not counted", ["asleep {whole}", "awake {whole}"]),
    ("Not counted", ["asleep {whole}", "off {whole}"]),
  ]
}

test "a night explains its joins, its repeats, its date and its kind" {
  expect report_of([
    utc,
    march("asleep", "01T23:00", "01T23:50"),
    march("awake", "01T23:50", "02T00:10"),
    march("asleep", "02T00:10", "02T03:00"),
    march("asleep", "02T02:00", "02T03:00"),
    march("off", "02T03:00", "02T03:05"),
    march("asleep", "02T03:15", "02T07:00"),
    march("asleep", "02T14:00", "02T14:20:30"),
  ]) == """
    Tue 2027-03-02: 7h 45m 30s asleep
      Habit: none, with fewer than 3 main sleeps in the last 14 days.
      Main sleep: 7h 25m asleep, Mon 23:00 to Tue 07:00 (UTC+00:00)
        Joined: Mon 23:50 to Tue 00:10, 20m awake, within the 1h limit.
        Joined: Tue 03:00 to Tue 03:15, 5m off the finger, 10m with no records, within the 1h limit.
        Repeats: 1h was uploaded more than once, and counts once.
        Date: it ended on this date by the wearer's clock, and stays whole across midnight.
        Kind: it scores 445, the day's best, and a main sleep needs 180.
      Nap: 20m 30s asleep, Tue 14:00 to Tue 14:20:30 (UTC+00:00)
        Date: it ended on this date by the wearer's clock.
        Kind: it scores 20, and the day's main sleep scores 445.

    Total: 7h 45m 30s asleep, in 1 main sleep, 0 extra sleeps and 1 nap.

    """
}

test "a habit is shown with its effect on the scores" {
  nights = [1, 2, 3].map(day => march("asleep", "0{day}T23:00", "0{day + 1}T07:00"))
  last_day = [march("asleep", "05T02:00", "05T06:00"), march("asleep", "05T13:00", "05T18:00")]
  expect report_of(nights + last_day + [utc]).contains("""
    Fri 2027-03-05: 9h asleep
      Habit: usually 23:00 to 07:00 with 8h asleep, from 3 recent days.
      Main sleep: 4h asleep, Fri 02:00 to Fri 06:00 (UTC+00:00)
        Date: it ended on this date by the wearer's clock.
        Kind: it scores 480 (4h in the usual hours), the day's best, and a main sleep needs 240.
      Extra sleep: 5h asleep, Fri 13:00 to Fri 18:00 (UTC+00:00)
        Date: it ended on this date by the wearer's clock.
        Kind: it scores 300 (0m in the usual hours), and the day's main sleep scores 480.
    """)
}

test "a move to the next date and a tie are explained" {
  report = report_of([
    utc,
    march("asleep", "01T00:00", "01T05:00"),
    march("asleep", "01T08:00", "01T13:00"),
    march("asleep", "01T17:00", "01T23:00"),
  ])

  expect report.contains("Kind: it scores 300, a tie that the earlier sleep wins.")
  expect report.contains("""
    Tue 2027-03-02: 6h asleep
      Habit: none, with fewer than 3 main sleeps in the last 14 days.
      Main sleep: 6h asleep, Mon 17:00 to Mon 23:00 (UTC+00:00)
        Date: it ended late on Mon, which already had a full sleep, so it counts toward the next day.
    """)
}

test "two sleeps that show the same score are a tie, whatever their seconds" {
  report = report_of([
    utc,
    march("asleep", "01T00:00", "01T05:00"),
    march("asleep", "01T10:00", "01T15:00:20"),
  ])

  expect report.lines().filter(line => line.contains("Kind: ")) == [
    "    Kind: it scores 300, the day's best, and a main sleep needs 180.",
    "    Kind: it scores 300, a tie that the earlier sleep wins.",
  ]
}

test "a join in the repeated hour says which time round it was" {
  report = report_of([
    "zone 2027-10-01T00:00Z Europe/Berlin",
    "asleep 2027-10-30T23:00+02:00 2027-10-31T02:10+02:00",
    "asleep 2027-10-31T02:20+02:00 2027-10-31T02:10+01:00",
    "asleep 2027-10-31T02:20+01:00 2027-10-31T07:00+01:00",
  ])

  expect report.contains("8h 40m asleep, Sat 23:00 (UTC+02:00) to Sun 07:00 (UTC+01:00)")
  expect report.contains("Joined: Sun 02:10 to Sun 02:20 (UTC+02:00), 10m")
  expect report.contains("Joined: Sun 02:10 to Sun 02:20 (UTC+01:00), 10m")
}

test "a night that was overruled is shown, even if nothing else is" {
  expect report_of([
    utc,
    march("asleep", "01T23:00", "02T07:00"),
    march("off", "01T22:00", "02T06:00"),
    march("awake", "02T06:00", "02T08:00"),
  ]) == """
    Mon 2027-03-01 to Tue 2027-03-02: 0m asleep
      No main sleep: 2h awake, 8h off the finger, 38h with no records.
      On Tue 2027-03-02: Not counted: 7h, Mon 23:00 to Tue 06:00 (UTC+00:00), recorded as both asleep and off the finger.
      On Tue 2027-03-02: Not counted: 1h, Tue 06:00 to Tue 07:00 (UTC+00:00), recorded as both asleep and awake.

    Total: 0m asleep, in 0 main sleeps, 0 extra sleeps and 0 naps.

    """
}

test "time that was overruled before midnight is listed with its night" {
  report = report_of([
    utc,
    march("asleep", "01T22:00", "02T07:00"),
    march("awake", "01T23:00", "01T23:10"),
  ])

  expect report.starts_with("Tue 2027-03-02: 8h 50m asleep\n")
  expect report.contains("Not counted: 10m, Mon 23:00 to Mon 23:10")
}

test "a day with only a nap says why it has no main sleep" {
  expect report_of([
    utc,
    march("off", "02T00:00", "02T08:00"),
    march("asleep", "02T14:00", "02T15:00"),
  ])
    .starts_with("""
      Tue 2027-03-02: 1h asleep
        No main sleep: 8h off the finger, 15h with no records.
        Habit: none, with fewer than 3 main sleeps in the last 14 days.
        Nap: 1h asleep, Tue 14:00 to Tue 15:00 (UTC+00:00)
          Date: it ended on this date by the wearer's clock.
          Kind: it scores 60, and a main sleep needs 180.
      """)
}

test "a gap that's a little too long is explained, and a much longer one isn't" {
  first = march("asleep", "01T22:00", "02T02:00")
  expect report_of([utc, first, march("asleep", "02T05:00", "02T07:00")])
    .contains("Not joined: Tue 02:00 to Tue 05:00, 3h with no records, over the 1h limit.")
  expect not report_of([utc, first, march("asleep", "02T05:01", "02T07:00")]).contains("joined")
}

test "a date that the clock skipped is explained" {
  expect report_of([
    "zone 2011-12-01T00:00Z Pacific/Apia",
    "asleep 2011-12-28T23:00-10:00 2011-12-29T07:00-10:00",
    "asleep 2011-12-29T23:00-10:00 2011-12-31T07:00+14:00",
  ])
    .contains("""
      Fri 2011-12-30: 0m asleep
        No main sleep: the wearer's clock skipped this date.

      Sat 2011-12-31: 8h asleep
        Habit: none, with fewer than 3 main sleeps in the last 14 days.
        Main sleep: 8h asleep, Thu 23:00 (UTC-10:00) to Sat 07:00 (UTC+14:00)
          Date: it ended on this date by the wearer's clock, and stays whole across midnight.
          Kind: it scores 480, the day's best, and a main sleep needs 180.
        Clock: went forward 24h, from Fri 00:00 to Sat 00:00 (UTC+14:00).
      """)
}

test "the first and last times that are allowed make a short diary" {
  report = report_of([
    "zone 0001-01-01T00:00Z -23:59",
    "off 0001-01-01T00:00Z 0001-01-01T08:00Z",
    "zone 9998-12-31T00:00Z +23:59",
    "asleep 9998-12-31T00:00Z 9998-12-31T23:59:59Z",
  ])

  expect report.starts_with("Sun 0000-12-31 to Thu 9998-12-31: 0m asleep\n")
  expect report.contains("\nFri 9999-01-01: 23h 59m 59s asleep\n")
}

test "repeated time that doesn't count as sleep isn't reported as a repeat" {
  night = march("asleep", "01T23:00", "02T07:00")
  expect report_of([utc, night, night, march("off", "02T03:00", "02T03:40")])
    .contains("Repeats: 7h 20m was uploaded")
}

test "remarks stay on their own dates when the clock goes back to an earlier date" {
  expect report_of([
    "zone 2027-03-01T00:00Z +13:00",
    "asleep 2027-03-02T01:00+13:00 2027-03-02T02:00+13:00",
    "off 2027-03-02T01:00+13:00 2027-03-02T02:00+13:00",
    "zone 2027-03-02T10:00+13:00 -10:00",
    "asleep 2027-03-01T14:00-10:00 2027-03-01T15:00-10:00",
    "awake 2027-03-01T14:50-10:00 2027-03-01T15:00-10:00",
  ]) == """
    Mon 2027-03-01: 50m asleep
      No main sleep: 10m awake, 36h with no records.
      Habit: none, with fewer than 3 main sleeps in the last 14 days.
      Nap: 50m asleep, Mon 14:00 to Mon 14:50 (UTC-10:00)
        Date: it ended on this date by the wearer's clock.
        Kind: it scores 50, and a main sleep needs 180.
      Not counted: 10m, Mon 14:50 to Mon 15:00 (UTC-10:00), recorded as both asleep and awake.

    Tue 2027-03-02: 0m asleep
      No main sleep: 1h off the finger, 33h with no records.
      Not counted: 1h, Tue 01:00 to Tue 02:00 (UTC+13:00), recorded as both asleep and off the finger.
      Clock: went back 23h, from Tue 10:00 to Mon 11:00 (UTC-10:00).

    Total: 50m asleep, in 0 main sleeps, 0 extra sleeps and 1 nap.

    """
}

test "a clock change after the last record still shortens the last date" {
  expect report_of([
    "zone 2027-03-01T00:00Z Europe/Berlin",
    "off 2027-03-28T00:00+01:00 2027-03-28T01:00+01:00",
  ])
    .starts_with("""
      Sun 2027-03-28: 0m asleep
        No main sleep: 1h off the finger, 22h with no records.
        Clock: went forward 1h, from Sun 02:00 to Sun 03:00 (UTC+02:00).
      """)
}

// The sleep moves to the next date, and then the clock goes back as far as it can.
test "the last date can end more than three days after the last record" {
  expect report_of([
    "zone 2027-02-01T00:00Z +23:59",
    "asleep 2027-03-01T00:00+23:59 2027-03-01T07:00+23:59",
    "asleep 2027-03-01T16:00+23:59 2027-03-01T20:00+23:59",
    "zone 2027-03-01T21:00+23:59 -23:59",
    "zone 2027-03-02T23:59:59-23:59 UTC",
  ]).contains("Clock: went forward 23h 59m, from Tue 23:59:59 to Wed 23:58:59 (UTC+00:00).")
}

test "a flight just as the last record ends doesn't add a date with no records" {
  expect report_of([utc, march("awake", "01T10:00", "01T22:00"), "zone 2027-03-01T22:00Z +09:00"])
    == """
      Mon 2027-03-01: 0m asleep
        No main sleep: 12h awake, 10h with no records.
        Clock: went forward 9h, from Mon 22:00 to Tue 07:00 (UTC+09:00).

      Total: 0m asleep, in 0 main sleeps, 0 extra sleeps and 0 naps.

      """
}

test "the diary has a date that's only reached in the middle of a record" {
  expect report_of([utc, march("off", "02T01:00", "02T09:00"), "zone 2027-03-02T02:00Z -05:00"])
    .starts_with("Mon 2027-03-01 to Tue 2027-03-02: 0m asleep\n")
}

test "overruled nights in a long run of dates with no sleep say which nights they were" {
  expect report_of([
    utc,
    march("off", "01T00:00", "31T00:00"),
    march("asleep", "08T23:00", "09T07:00"),
    march("asleep", "22T23:00", "23T07:00"),
    "zone 2027-03-25T12:00Z +01:00",
  ])
    .starts_with("""
      Mon 2027-03-01 to Wed 2027-03-31: 0m asleep
        No main sleep: 720h off the finger, 23h with no records.
        On Tue 2027-03-09: Not counted: 8h, Mon 23:00 to Tue 07:00 (UTC+00:00), recorded as both asleep and off the finger.
        On Tue 2027-03-23: Not counted: 8h, Mon 23:00 to Tue 07:00 (UTC+00:00), recorded as both asleep and off the finger.
        On Thu 2027-03-25: Clock: went forward 1h, from Thu 12:00 to Thu 13:00 (UTC+01:00).
      """)
}

// A reader takes a line to be about the last date that was written before it.
test "each remark can be dated, wherever it falls among dates with and without sleep" {
  (sleep_date, remark_date) = (each(1, 2, 9, 20), each(1..=20))
  on = remark_date.zero_pad(2)
  report = report_of([
    utc,
    march("asleep", "{sleep_date.zero_pad(2)}T00:00", "{sleep_date.zero_pad(2)}T07:00"),
    march("awake", "01T10:00", "01T11:00"),
    march("awake", "20T10:00", "20T11:00"),
    march("asleep", "{on}T14:00", "{on}T15:00"),
    march(each("awake", "off"), "{on}T14:00", "{on}T15:00"),
    "zone 2027-03-{on}T18:00Z +01:00",
  ])

  for label in ["Not counted: ", "Clock: "] {
    (before, after) = report.cut_text(label)
    expect after is not none
    expect before.split_text("2027-03-").last()?.first_bytes(2) == on
  }
}

// The clock may jump forward just as the sleep ends, by which time the wearer is awake.
test "a sleep is said to cross midnight just if its first and last seconds have different dates" {
  // These are in seconds from a midnight.
  next = 24 * hour
  times = [-6 * hour, -hour, -1, 0, 1, hour, next - 1, next, next + 1]
  (start, end) = (times[each(0..times.size)], times[each(0..times.size)])
  if start >= end { return }

  offset = each(0, -5 * hour, 9 * hour)
  midnight = instant("2027-03-02T00:00Z") - offset
  from = utc_time(midnight + start)
  until = utc_time(midnight + end)
  report = report_of([
    "zone 2027-01-01T00:00Z {format_offset(offset)}",
    "asleep {from} {until}",
    "zone {until} {format_offset(offset + each(0, hour, 9 * hour))}",
  ])

  crosses = start < 0 < end or start < next < end
  expect report.contains("whole across midnight") == crosses
}

test "a mark isn't a repeat, and is shown even if it changes nothing" {
  mark = march("fix asleep", "01T23:00", "02T07:00")
  night = [utc + "", march("asleep", "01T23:00", "02T07:00")]
  expect report_of(night + [mark, mark]) == report_of(night).replace(
    "\n\nTotal",
    "\n  Corrected: 8h, Mon 23:00 to Tue 07:00 (UTC+00:00), marked asleep.\n\nTotal",
  )
}

test "time off the finger stays so when it's marked awake" {
  expect report_of([
    utc,
    march("asleep", "02T01:00", "02T07:00"),
    march("off", "02T01:00", "02T02:00"),
    march("fix awake", "02T01:00", "02T07:00"),
  ])
    .starts_with("""
      Tue 2027-03-02: 0m asleep
        No main sleep: 5h awake, 1h off the finger, 18h with no records.
        Corrected: 6h, Tue 01:00 to Tue 07:00 (UTC+00:00), marked awake.
        Not counted: 1h, Tue 01:00 to Tue 02:00 (UTC+00:00), recorded as both asleep and off the finger.

      """)
}

test "the clock follows its zone as far as the last marked time" {
  expect report_of([
    "zone 2027-01-01T00:00Z Europe/Berlin",
    march("asleep", "01T01:00", "01T07:00"),
    march("fix asleep", "30T01:00", "30T07:00"),
  ]).contains("Corrected: 6h, Tue 03:00 to Tue 09:00 (UTC+02:00), marked asleep.")
}

test "the first and last sleeps that are allowed can be put a day further out" {
  report = report_of([
    "zone 0001-01-01T00:00Z -23:59",
    "asleep 0001-01-01T00:00Z 0001-01-01T08:00Z",
    "fix date 0001-01-01T00:00Z 0000-12-30",
    "zone 9998-12-31T00:00Z +23:59",
    "asleep 9998-12-31T23:00Z 9998-12-31T23:59:59Z",
    "fix date 9998-12-31T23:00Z 9999-01-02",
  ])

  expect report.starts_with("Sat 0000-12-30: 8h asleep\n")
  expect report.contains("\nSat 9999-01-02: 59m 59s asleep\n")
}

// The clock may change on the way, so that it shows more or less time than has elapsed.
test "a stretch has both dates, and a sleep a warning, just if it's over 24 elapsed hours" {
  seconds = each(23 * hour, 24 * hour, 24 * hour + 1, 25 * hour, 176 * hour, 365 * 24 * hour)
  shift = each(0, 2 * hour, -2 * hour)
  start = instant("2027-03-01T23:00Z")
  end = start + seconds
  is_long = seconds > 24 * hour
  pattern = if is_long { "%a %F %R" } else { "%a %R" }

  for (label, uploads) in stretches(start, end) {
    lines = uploads + [utc, "zone {utc_time(start + hour)} {format_offset(shift)}"]
    max_gap: Int? = if label == "Not joined" { none } else { seconds }
    report = report_of(lines, max_gap)
    printed = report.lines()
    at = printed.find_where(line => line.contains(" {label}: ")) else panic("no {label} line")
    expect printed[at].contains(" {format_time(pattern, start)} ")
    expect printed[at].contains(" to {format_time(pattern, end + shift)}")
    if label == "Main sleep" or label == "Nap" {
      warning = "    Check: it spans {length(seconds)}, so it may hide other nights."
      expect (printed[at + 1] == warning) == is_long
      expect report.count("Check: ") == if is_long { 1 } else { 0 }
    }
  }
}

// The "Not counted" line that ties with the mark is filed under an earlier date than the mark is.
test "a date with only a nap repeats other dates' losses last, by start and then Corrected first" {
  report = report_of([
    utc,
    march("asleep", "01T20:00", "01T21:00"),
    march("off", "01T20:00", "01T21:00"),
    march("asleep", "01T23:00", "02T01:00"),
    march("off", "01T23:00", "02T01:00"),
    march("fix awake", "01T23:00", "03T07:00"),
    march("asleep", "01T12:00", "01T13:00"),
  ])

  expect report.contains("""
      Not counted: 1h, Mon 20:00 to Mon 21:00 (UTC+00:00), recorded as both asleep and off the finger.
      See Wed 2027-03-03: Corrected: 32h, Mon 2027-03-01 23:00 to Wed 2027-03-03 07:00 (UTC+00:00), marked awake.
      See Tue 2027-03-02: Not counted: 2h, Mon 23:00 to Tue 01:00 (UTC+00:00), recorded as both asleep and off the finger.

    Tue 2027-03-02 to Wed 2027-03-03: 0m asleep
    """)
}
