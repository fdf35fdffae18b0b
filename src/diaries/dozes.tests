// Whole diaries with --min-nap.
import server/scenarios
import ../main { expect_diary }

test "a day's dozes share one line, after its last listed sleep" with scenarios {
  input = """
    zone 2027-05-01T00:00Z +00:00
    asleep 2027-05-03T23:00Z 2027-05-04T07:00Z
    asleep 2027-05-04T10:30Z 2027-05-04T10:35Z
    asleep 2027-05-04T14:00Z 2027-05-04T14:45Z
    asleep 2027-05-04T18:00Z 2027-05-04T18:15Z
    asleep 2027-05-04T21:30Z 2027-05-04T21:35Z
    """

  expect_diary("--min-nap 20m", input, """
    Tue 2027-05-04: 9h 10m asleep
      Habit: none, with fewer than 3 main sleeps in the last 14 days.
      Main sleep: 8h asleep, Mon 23:00 to Tue 07:00 (UTC+00:00)
        Date: it ended on this date by the wearer's clock, and stays whole across midnight.
        Kind: it scores 480, the day's best, and a main sleep needs 180.
      Nap: 45m asleep, Tue 14:00 to Tue 14:45 (UTC+00:00)
        Date: it ended on this date by the wearer's clock.
        Kind: it scores 45, and the day's main sleep scores 480.
      Dozes: 25m asleep, in 3 naps under 20m.

    Total: 9h 10m asleep, in 1 main sleep, 0 extra sleeps and 4 naps.

    """)
}

test "a nap of exactly --min-nap is listed, and joined gaps don't lengthen a doze" with scenarios {
  input = """
    zone 2027-05-01T00:00Z +00:00
    asleep 2027-05-03T23:00Z 2027-05-04T07:00Z
    asleep 2027-05-04T12:00Z 2027-05-04T12:20Z
    asleep 2027-05-04T16:00Z 2027-05-04T16:10Z
    awake 2027-05-04T16:10Z 2027-05-04T16:50Z
    asleep 2027-05-04T16:50Z 2027-05-04T16:59Z
    asleep 2027-05-04T16:00Z 2027-05-04T16:10Z
    """

  expect_diary("--min-nap 20m", input, """
    Tue 2027-05-04: 8h 39m asleep
      Habit: none, with fewer than 3 main sleeps in the last 14 days.
      Main sleep: 8h asleep, Mon 23:00 to Tue 07:00 (UTC+00:00)
        Date: it ended on this date by the wearer's clock, and stays whole across midnight.
        Kind: it scores 480, the day's best, and a main sleep needs 180.
      Nap: 20m asleep, Tue 12:00 to Tue 12:20 (UTC+00:00)
        Date: it ended on this date by the wearer's clock.
        Kind: it scores 20, and the day's main sleep scores 480.
      Dozes: 19m asleep, in 1 nap under 20m.

    Total: 8h 39m asleep, in 1 main sleep, 0 extra sleeps and 2 naps.

    """)
}

test "a date with only dozes keeps its entry and its other lines" with scenarios {
  input = """
    zone 2027-05-01T00:00Z +00:00
    asleep 2027-05-03T23:00Z 2027-05-04T07:00Z
    asleep 2027-05-05T13:00Z 2027-05-05T13:25Z
    off 2027-05-05T13:10Z 2027-05-05T13:15Z
    asleep 2027-05-05T19:00Z 2027-05-05T19:05Z
    awake 2027-05-06T09:00Z 2027-05-06T10:00Z
    """

  expect_diary("--min-nap 30m", input, """
    Tue 2027-05-04: 8h asleep
      Habit: none, with fewer than 3 main sleeps in the last 14 days.
      Main sleep: 8h asleep, Mon 23:00 to Tue 07:00 (UTC+00:00)
        Date: it ended on this date by the wearer's clock, and stays whole across midnight.
        Kind: it scores 480, the day's best, and a main sleep needs 180.

    Wed 2027-05-05: 25m asleep
      No main sleep: 5m off the finger, 23h 30m with no records.
      Habit: none, with fewer than 3 main sleeps in the last 14 days.
      Dozes: 25m asleep, in 2 naps under 30m.
      Not counted: 5m, Wed 13:10 to Wed 13:15 (UTC+00:00), recorded as both asleep and off the finger.

    Thu 2027-05-06: 0m asleep
      No main sleep: 1h awake, 23h with no records.

    Total: 8h 25m asleep, in 1 main sleep, 0 extra sleeps and 2 naps.

    """)
}

test "a main or extra sleep is never a doze" with scenarios {
  input = """
    zone 2027-05-01T00:00Z +00:00
    asleep 2027-05-04T01:00Z 2027-05-04T04:10Z
    asleep 2027-05-04T14:00Z 2027-05-04T16:30Z
    asleep 2027-05-05T01:00Z 2027-05-05T05:30Z
    asleep 2027-05-05T13:00Z 2027-05-05T17:00Z
    """

  expect_diary("--min-nap 300m", input, """
    Tue 2027-05-04: 5h 40m asleep
      Habit: none, with fewer than 3 main sleeps in the last 14 days.
      Main sleep: 3h 10m asleep, Tue 01:00 to Tue 04:10 (UTC+00:00)
        Date: it ended on this date by the wearer's clock.
        Kind: it scores 190, the day's best, and a main sleep needs 180.
      Dozes: 2h 30m asleep, in 1 nap under 5h.

    Wed 2027-05-05: 8h 30m asleep
      Habit: none, with fewer than 3 main sleeps in the last 14 days.
      Main sleep: 4h 30m asleep, Wed 01:00 to Wed 05:30 (UTC+00:00)
        Date: it ended on this date by the wearer's clock.
        Kind: it scores 270, the day's best, and a main sleep needs 180.
      Extra sleep: 4h asleep, Wed 13:00 to Wed 17:00 (UTC+00:00)
        Date: it ended on this date by the wearer's clock.
        Kind: it scores 240, and the day's main sleep scores 270.

    Total: 14h 10m asleep, in 2 main sleeps, 1 extra sleep and 1 nap.

    """)
}

test "--min-nap and --max-gap work together" with scenarios {
  input = """
    zone 2027-05-01T00:00Z +00:00
    asleep 2027-05-03T22:00Z 2027-05-03T22:10Z
    awake 2027-05-03T22:10Z 2027-05-03T22:40Z
    asleep 2027-05-03T22:40Z 2027-05-04T06:00Z
    awake 2027-05-04T06:00Z 2027-05-04T06:30Z
    asleep 2027-05-04T06:30Z 2027-05-04T06:50Z
    """

  expect_diary("--max-gap 15m --min-nap 90m", input, """
    Mon 2027-05-03: 10m asleep
      No main sleep: 30m awake, 22h with no records.
      Habit: none, with fewer than 3 main sleeps in the last 14 days.
      Dozes: 10m asleep, in 1 nap under 1h 30m.

    Tue 2027-05-04: 7h 40m asleep
      Habit: none, with fewer than 3 main sleeps in the last 14 days.
      Main sleep: 7h 20m asleep, Mon 22:40 to Tue 06:00 (UTC+00:00)
        Not joined: Mon 22:10 to Mon 22:40, 30m awake, over the 15m limit.
        Date: it ended on this date by the wearer's clock, and stays whole across midnight.
        Kind: it scores 440, the day's best, and a main sleep needs 180.
      Dozes: 20m asleep, in 1 nap under 1h 30m.

    Total: 7h 50m asleep, in 1 main sleep, 0 extra sleeps and 2 naps.

    """)
}

test "--min-nap 0m lists every nap" with scenarios {
  input = """
    zone 2027-05-01T00:00Z +00:00
    asleep 2027-05-03T23:00Z 2027-05-04T07:00Z
    asleep 2027-05-04T10:30Z 2027-05-04T10:31Z
    """

  expect_diary("--min-nap 0m", input, """
    Tue 2027-05-04: 8h 1m asleep
      Habit: none, with fewer than 3 main sleeps in the last 14 days.
      Main sleep: 8h asleep, Mon 23:00 to Tue 07:00 (UTC+00:00)
        Date: it ended on this date by the wearer's clock, and stays whole across midnight.
        Kind: it scores 480, the day's best, and a main sleep needs 180.
      Nap: 1m asleep, Tue 10:30 to Tue 10:31 (UTC+00:00)
        Date: it ended on this date by the wearer's clock.
        Kind: it scores 1, and the day's main sleep scores 480.

    Total: 8h 1m asleep, in 1 main sleep, 0 extra sleeps and 1 nap.

    """)
}

// The nap before the split and the marked one are folded, since other lines show their corrections.
test "a short nap stays listed just if its own lines show a correction" with scenarios {
  input = """
    zone 2027-05-01T00:00Z +00:00
    asleep 2027-05-04T10:00Z 2027-05-04T10:05Z
    asleep 2027-05-04T12:00Z 2027-05-04T12:06Z
    asleep 2027-05-04T16:00Z 2027-05-04T16:07Z
    fix split 2027-05-04T11:00Z
    fix date 2027-05-04T16:00Z 2027-05-04
    fix asleep 2027-05-04T20:00Z 2027-05-04T20:08Z
    """

  expect_diary("--min-nap 20m", input, """
    Tue 2027-05-04: 26m asleep
      No main sleep: 23h 34m with no records.
      Habit: none, with fewer than 3 main sleeps in the last 14 days.
      Nap: 6m asleep, Tue 12:00 to Tue 12:06 (UTC+00:00)
        Not joined: Tue 10:05 to Tue 12:00, 1h 55m with no records, by a correction.
        Date: it ended on this date by the wearer's clock.
        Kind: it scores 6, and a main sleep needs 180.
      Nap: 7m asleep, Tue 16:00 to Tue 16:07 (UTC+00:00)
        Date: set by a correction, where the rules give Tue 2027-05-04.
        Kind: it scores 7, and a main sleep needs 180.
      Dozes: 13m asleep, in 2 naps under 20m.
      Corrected: 8m, Tue 20:00 to Tue 20:08 (UTC+00:00), marked asleep.

    Total: 26m asleep, in 0 main sleeps, 0 extra sleeps and 4 naps.

    """)
}

test "a short nap with a split or a date is listed, and the others are dozes" with scenarios {
  input = """
    zone 2027-01-01T00:00Z +00:00
    asleep 2027-03-01T23:00Z 2027-03-02T06:00Z
    asleep 2027-03-02T07:30Z 2027-03-02T07:40Z
    fix split 2027-03-02T07:00Z
    asleep 2027-03-02T13:00Z 2027-03-02T13:10Z
    asleep 2027-03-03T00:05Z 2027-03-03T00:20Z
    fix date 2027-03-03T00:10Z 2027-03-02
    """

  expect_diary("--min-nap 30m", input, """
    Tue 2027-03-02: 7h 35m asleep
      Habit: none, with fewer than 3 main sleeps in the last 14 days.
      Main sleep: 7h asleep, Mon 23:00 to Tue 06:00 (UTC+00:00)
        Date: it ended on this date by the wearer's clock, and stays whole across midnight.
        Kind: it scores 420, the day's best, and a main sleep needs 180.
      Nap: 10m asleep, Tue 07:30 to Tue 07:40 (UTC+00:00)
        Not joined: Tue 06:00 to Tue 07:30, 1h 30m with no records, by a correction.
        Date: it ended on this date by the wearer's clock.
        Kind: it scores 10, and the day's main sleep scores 420.
      Nap: 15m asleep, Wed 00:05 to Wed 00:20 (UTC+00:00)
        Date: set by a correction, where the rules give Wed 2027-03-03.
        Kind: it scores 15, and the day's main sleep scores 420.
      Dozes: 10m asleep, in 1 nap under 30m.

    Total: 7h 35m asleep, in 1 main sleep, 0 extra sleeps and 3 naps.

    """)
}
