// Whole diaries with support's corrections, and the corrections that are refused.
import server/scenarios { CommandResult, run_command, write_file }
import ../main { expect_diary, refusal, with_tool }

const two_nights = """
  zone 2027-05-01T00:00Z +00:00
  asleep 2027-05-02T23:00Z 2027-05-03T07:00Z
  asleep 2027-05-03T23:00Z 2027-05-04T02:00Z
  asleep 2027-05-04T03:00Z 2027-05-04T07:00Z
  """

const no_long_gap =
  "a split must be in a gap between fragments of sleep that's longer than a brief waking"

// The files are named in both orders.
fn expect_corrected(ring: Str, fixes: Str, expected: CommandResult) {
  with_tool(() => {
    write_file("ring.txt", ring)
    write_file("fixes.txt", fixes)
    expect run_command("ring.txt fixes.txt") == expected
    expect run_command("fixes.txt ring.txt") == expected
  })
}

fn expect_refused(fixes: [Str], message: Str) {
  expect_corrected(two_nights, fixes.join("\n"), refusal(1, message))
}

test "a night misread as awake is marked asleep, but not while off the finger" with scenarios {
  ring = """
    zone 2027-05-01T00:00Z +00:00
    awake 2027-05-05T23:00Z 2027-05-06T07:00Z
    asleep 2027-05-05T23:00Z 2027-05-06T07:00Z
    off 2027-05-06T03:00Z 2027-05-06T03:20Z
    """

  fixes = """
    fix asleep 2027-05-06T02:00Z 2027-05-06T06:30Z
    fix asleep 2027-05-05T23:00Z 2027-05-06T02:00Z
    fix asleep 2027-05-06T02:00Z 2027-05-06T06:30Z
    """

  diary = """
    Thu 2027-05-06: 7h 10m asleep
      Habit: none, with fewer than 3 main sleeps in the last 14 days.
      Main sleep: 7h 10m asleep, Wed 23:00 to Thu 06:30 (UTC+00:00)
        Joined: Thu 03:00 to Thu 03:20, 20m off the finger, within the 1h limit.
        Date: it ended on this date by the wearer's clock, and stays whole across midnight.
        Kind: it scores 430, the day's best, and a main sleep needs 180.
      Corrected: 7h 30m, Wed 23:00 to Thu 06:30 (UTC+00:00), marked asleep.
      Not counted: 20m, Thu 03:00 to Thu 03:20 (UTC+00:00), recorded as both asleep and off the finger.
      Not counted: 30m, Thu 06:30 to Thu 07:00 (UTC+00:00), recorded as both asleep and awake.

    Total: 7h 10m asleep, in 1 main sleep, 0 extra sleeps and 0 naps.

    """

  expect_corrected(ring, fixes, CommandResult { stdout: diary })
}

test "marked time needs no records, and can add dates to the diary" with scenarios {
  input = """
    zone 2027-05-01T00:00Z Europe/Berlin
    asleep 2027-05-03T21:30+02:00 2027-05-04T00:20+02:00
    fix awake 2027-05-03T21:30+02:00 2027-05-03T22:45+02:00
    fix asleep 2027-05-03T22:20Z 2027-05-04T04:45Z  # flat battery
    fix awake 2027-05-05T14:00+02:00 2027-05-05T14:30+02:00
    """

  expect_diary("", input, """
    Mon 2027-05-03: 0m asleep
      No main sleep: 1h 15m awake, 21h 30m with no records.
      See Tue 2027-05-04: Corrected: 1h 15m, Mon 21:30 to Mon 22:45 (UTC+02:00), marked awake.

    Tue 2027-05-04: 8h asleep
      Habit: none, with fewer than 3 main sleeps in the last 14 days.
      Main sleep: 8h asleep, Mon 22:45 to Tue 06:45 (UTC+02:00)
        Date: it ended on this date by the wearer's clock, and stays whole across midnight.
        Kind: it scores 480, the day's best, and a main sleep needs 180.
      Corrected: 1h 15m, Mon 21:30 to Mon 22:45 (UTC+02:00), marked awake.
      Corrected: 6h 25m, Tue 00:20 to Tue 06:45 (UTC+02:00), marked asleep.

    Wed 2027-05-05: 0m asleep
      No main sleep: 30m awake, 23h 30m with no records.
      Corrected: 30m, Wed 14:00 to Wed 14:30 (UTC+02:00), marked awake.

    Total: 8h asleep, in 1 main sleep, 0 extra sleeps and 0 naps.

    """)
}

test "a malformed correction is refused with its file and line" with scenarios {
  expect_refused(
    ["", "fix asleep 2027-05-03T07:00Z"],
    "fixes.txt:2: expected a start and an end, and nothing else",
  )
}

test "marks of both kinds may touch, but not share a second" with scenarios {
  expect_refused(
    [
      "fix awake 2027-05-03T06:00Z 2027-05-03T07:00Z",
      "fix awake 2027-05-03T07:59:59Z 2027-05-03T09:00Z",
      "fix asleep 2027-05-03T07:00Z 2027-05-03T08:00Z",
    ],
    "fixes.txt:2: some of this time is marked both asleep and awake",
  )
}

test "marked time needs a zone" with scenarios {
  expect_refused(
    ["fix {each("asleep", "awake")} 2027-04-30T23:59Z 2027-05-01T07:00Z"],
    "the wearer's time zone isn't known when the records begin; "
      + "add a line such as: zone 2027-04-30T23:59:00Z Europe/Berlin",
  )
}

test "a split is shown, however long its gap, and frees the next join" with scenarios {
  input = """
    zone 2027-05-01T00:00Z +00:00
    asleep 2027-05-03T17:00Z 2027-05-03T19:00Z
    awake 2027-05-03T19:00Z 2027-05-03T21:00Z
    asleep 2027-05-03T21:00Z 2027-05-04T01:00Z
    asleep 2027-05-04T02:30Z 2027-05-04T07:00Z
    fix split 2027-05-03T19:00Z
    asleep 2027-05-04T14:00Z 2027-05-04T14:30Z
    fix split 2027-05-04T12:00Z
    """

  expect_diary("", input, """
    Mon 2027-05-03: 2h asleep
      No main sleep: 2h awake, 17h with no records.
      Habit: none, with fewer than 3 main sleeps in the last 14 days.
      Nap: 2h asleep, Mon 17:00 to Mon 19:00 (UTC+00:00)
        Date: it ended on this date by the wearer's clock.
        Kind: it scores 120, and a main sleep needs 180.

    Tue 2027-05-04: 9h asleep
      Habit: none, with fewer than 3 main sleeps in the last 14 days.
      Main sleep: 8h 30m asleep, Mon 21:00 to Tue 07:00 (UTC+00:00)
        Not joined: Mon 19:00 to Mon 21:00, 2h awake, by a correction.
        Joined: Tue 01:00 to Tue 02:30, 1h 30m with no records, within the 2h limit for a broken night.
        Date: it ended on this date by the wearer's clock, and stays whole across midnight.
        Kind: it scores 510, the day's best, and a main sleep needs 180.
      Nap: 30m asleep, Tue 14:00 to Tue 14:30 (UTC+00:00)
        Not joined: Tue 07:00 to Tue 14:00, 7h with no records, by a correction.
        Date: it ended on this date by the wearer's clock.
        Kind: it scores 30, and the day's main sleep scores 510.

    Total: 11h asleep, in 1 main sleep, 0 extra sleeps and 2 naps.

    """)
}

// These are in a brief gap, at either end of a long one, and outside all of the sleep.
test "a split outside a long gap is refused" with scenarios {
  time = each("04T02:30", "03T06:59:59", "03T23:00", "02T22:00", "04T07:00")
  expect_refused(
    ["fix split 2027-05-03T07:00Z", "fix split 2027-05-{time}Z"],
    "fixes.txt:2: {no_long_gap}",
  )
}

test "a split's gap must be longer than --max-gap" with scenarios {
  input = "fix split 2027-03-02T04:00+01:00"
  with_tool(() => {
    expect run_command("--max-gap 90m evening morning -", input: input)
      == refusal(1, "-:1: {no_long_gap}")
    expect run_command("--max-gap 89m evening morning -", input: input).stdout
      .contains("Not joined: Tue 03:00 to Tue 04:30, 1h 30m with no records, by a correction.")
  })
}

test "a corrected date is shown beside the rules' date, and later sleeps follow it" with scenarios {
  input = """
    zone 2027-05-01T00:00Z +00:00
    asleep 2027-05-02T22:00Z 2027-05-03T03:30Z
    asleep 2027-05-03T14:00Z 2027-05-03T21:00Z
    asleep 2027-05-04T14:00Z 2027-05-04T21:00Z
    asleep 2027-05-05T14:00Z 2027-05-05T21:00Z
    asleep 2027-05-06T08:00Z 2027-05-06T14:00Z
    asleep 2027-05-07T16:00Z 2027-05-08T00:20Z
    fix date 2027-05-03T14:00Z 2027-05-03
    fix date 2027-05-06T09:00Z 2027-05-06
    fix date 2027-05-08T00:00Z 2027-05-07
    """

  expect_diary("", input, """
    Mon 2027-05-03: 12h 30m asleep
      Habit: none, with fewer than 3 main sleeps in the last 14 days.
      Extra sleep: 5h 30m asleep, Sun 22:00 to Mon 03:30 (UTC+00:00)
        Date: it ended on this date by the wearer's clock, and stays whole across midnight.
        Kind: it scores 330, and the day's main sleep scores 420.
      Main sleep: 7h asleep, Mon 14:00 to Mon 21:00 (UTC+00:00)
        Date: set by a correction, where the rules give Tue 2027-05-04.
        Kind: it scores 420, the day's best, and a main sleep needs 180.

    Tue 2027-05-04: 7h asleep
      Habit: none, with fewer than 3 main sleeps in the last 14 days.
      Main sleep: 7h asleep, Tue 14:00 to Tue 21:00 (UTC+00:00)
        Date: it ended on this date by the wearer's clock.
        Kind: it scores 420, the day's best, and a main sleep needs 180.

    Wed 2027-05-05: 7h asleep
      Habit: none, with fewer than 3 main sleeps in the last 14 days.
      Main sleep: 7h asleep, Wed 14:00 to Wed 21:00 (UTC+00:00)
        Date: it ended on this date by the wearer's clock.
        Kind: it scores 420, the day's best, and a main sleep needs 180.

    Thu 2027-05-06: 6h asleep
      Habit: usually 14:00 to 21:00 with 7h asleep, from 3 recent days.
      Main sleep: 6h asleep, Thu 08:00 to Thu 14:00 (UTC+00:00)
        Date: set by a correction, where the rules give Thu 2027-05-06.
        Kind: it scores 360 (0m in the usual hours), the day's best, and a main sleep needs 210.

    Fri 2027-05-07: 8h 20m asleep
      Habit: usually 14:00 to 21:00 with 7h asleep, from 4 recent days.
      Main sleep: 8h 20m asleep, Fri 16:00 to Sat 00:20 (UTC+00:00)
        Date: set by a correction, where the rules give Sat 2027-05-08.
        Kind: it scores 800 (5h in the usual hours), the day's best, and a main sleep needs 210.

    Total: 40h 50m asleep, in 5 main sleeps, 1 extra sleep and 0 naps.

    """)
}

test "a date is refused if its sleep has just ended" with scenarios {
  expect_refused(["fix date 2027-05-03T07:00Z 2027-05-03"], "fixes.txt:1: no sleep holds this time")
}

test "a date over a day from the sleep's end is refused" with scenarios {
  date = each("2027-05-01", "2027-05-05", "0000-01-01", "9999-12-31")
  expect_refused(
    ["fix date 2027-05-02T23:00Z {date}"],
    "fixes.txt:1: the date is over one day from the date on which the sleep ended",
  )
}

test "a sleep can be given one date twice, but not two dates" with scenarios {
  expect_refused(
    [
      "fix date 2027-05-03T23:00Z 2027-05-05",
      "fix date 2027-05-04T02:30Z 2027-05-05",
      "fix date 2027-05-04T06:00Z 2027-05-04",
    ],
    "fixes.txt:3: this sleep is given two different dates",
  )
}

test "a corrected main sleep is shown, and counts toward later habits" with scenarios {
  input = """
    zone 2027-05-01T00:00Z +00:00
    asleep 2027-05-02T23:00Z 2027-05-03T02:00Z
    asleep 2027-05-03T02:10Z 2027-05-03T04:00Z
    asleep 2027-05-03T11:00Z 2027-05-03T17:00Z
    fix main 2027-05-03T02:05Z
    asleep 2027-05-04T01:00Z 2027-05-04T02:30Z
    fix main 2027-05-04T01:00Z
    fix main 2027-05-04T02:00Z
    asleep 2027-05-04T23:00Z 2027-05-05T07:00Z
    asleep 2027-05-05T23:00Z 2027-05-06T07:00Z
    """

  expect_diary("", input, """
    Mon 2027-05-03: 10h 50m asleep
      Habit: none, with fewer than 3 main sleeps in the last 14 days.
      Main sleep: 4h 50m asleep, Sun 23:00 to Mon 04:00 (UTC+00:00)
        Joined: Mon 02:00 to Mon 02:10, 10m with no records, within the 1h limit.
        Date: it ended on this date by the wearer's clock, and stays whole across midnight.
        Kind: it scores 290, and a correction makes it the main sleep.
      Extra sleep: 6h asleep, Mon 11:00 to Mon 17:00 (UTC+00:00)
        Date: it ended on this date by the wearer's clock.
        Kind: it scores 360, and a correction chose another main sleep.

    Tue 2027-05-04: 1h 30m asleep
      Habit: none, with fewer than 3 main sleeps in the last 14 days.
      Main sleep: 1h 30m asleep, Tue 01:00 to Tue 02:30 (UTC+00:00)
        Date: it ended on this date by the wearer's clock.
        Kind: it scores 90, and a correction makes it the main sleep.

    Wed 2027-05-05: 8h asleep
      Habit: none, with fewer than 3 main sleeps in the last 14 days.
      Main sleep: 8h asleep, Tue 23:00 to Wed 07:00 (UTC+00:00)
        Date: it ended on this date by the wearer's clock, and stays whole across midnight.
        Kind: it scores 480, the day's best, and a main sleep needs 180.

    Thu 2027-05-06: 8h asleep
      Habit: usually 23:00 to 04:00 with 4h 50m asleep, from 3 recent days.
      Main sleep: 8h asleep, Wed 23:00 to Thu 07:00 (UTC+00:00)
        Date: it ended on this date by the wearer's clock, and stays whole across midnight.
        Kind: it scores 780 (5h in the usual hours), the day's best, and a main sleep needs 180.

    Total: 28h 20m asleep, in 4 main sleeps, 1 extra sleep and 0 naps.

    """)
}

test "a date can't have two main sleeps, even once a correction puts both on it" with scenarios {
  expect_refused(
    [
      "fix main 2027-05-03T01:00Z",
      "fix main 2027-05-04T01:00Z",
      "fix date 2027-05-04T01:00Z 2027-05-03",
    ],
    "fixes.txt:2: this sleep's date is given two different main sleeps",
  )
}

test "the refusal names the correction at fault, and not a good one before it" with scenarios {
  expect_refused(
    ["fix main 2027-05-03T01:00Z", "fix split 2027-05-04T02:30Z"],
    "fixes.txt:2: {no_long_gap}",
  )

  expect_refused(
    [
      "# the sleep has just ended",
      "fix main 2027-05-03T06:59Z",
      "fix date 2027-05-03T07:00Z 2027-05-03",
    ],
    "fixes.txt:3: no sleep holds this time",
  )
}

test "a main sleep is judged by what the marks leave of it" with scenarios {
  expect_refused(
    ["fix main 2027-05-03T06:00Z", "fix awake 2027-05-02T23:00Z 2027-05-03T05:30:01Z"],
    "fixes.txt:1: a main sleep needs at least 90 minutes asleep",
  )

  expect_refused(
    ["fix main 2027-05-03T01:00Z", "fix awake 2027-05-02T23:00Z 2027-05-03T05:00Z"],
    "fixes.txt:1: no sleep holds this time",
  )
}

test "a correction is refused if there are no records at all" with scenarios {
  with_tool(() => {
    expect run_command("", input: "fix main 2027-05-03T01:00Z")
      == refusal(1, "-:1: no sleep holds this time")
  })
}
