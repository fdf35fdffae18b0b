// Whole diaries in which a night may be hidden, by a stuck record or by time that was overruled.
import server/scenarios
import ../main { expect_diary }

test "a stuck record stays one sleep, with a warning and both dates" with scenarios {
  input = """
    zone 2027-01-01T00:00Z +00:00
    asleep 2027-02-28T23:00Z 2027-03-01T07:00Z
    asleep 2027-03-01T23:00Z 2027-03-09T07:00Z
    asleep 2027-03-04T23:00Z 2027-03-05T07:00Z
    asleep 2027-03-09T23:00Z 2027-03-10T07:00Z
    """

  expect_diary("", input, """
    Mon 2027-03-01: 8h asleep
      Habit: none, with fewer than 3 main sleeps in the last 14 days.
      Main sleep: 8h asleep, Sun 23:00 to Mon 07:00 (UTC+00:00)
        Date: it ended on this date by the wearer's clock, and stays whole across midnight.
        Kind: it scores 480, the day's best, and a main sleep needs 180.

    Tue 2027-03-02 to Mon 2027-03-08: 0m asleep
      No main sleep: the time was all part of other dates' sleeps.

    Tue 2027-03-09: 176h asleep
      Habit: none, with fewer than 3 main sleeps in the last 14 days.
      Main sleep: 176h asleep, Mon 2027-03-01 23:00 to Tue 2027-03-09 07:00 (UTC+00:00)
        Check: it spans 176h, so it may hide other nights.
        Repeats: 8h was uploaded more than once, and counts once.
        Date: it ended on this date by the wearer's clock, and stays whole across midnight.
        Kind: it scores 10560, the day's best, and a main sleep needs 180.

    Wed 2027-03-10: 8h asleep
      Habit: none, with fewer than 3 main sleeps in the last 14 days.
      Main sleep: 8h asleep, Tue 23:00 to Wed 07:00 (UTC+00:00)
        Date: it ended on this date by the wearer's clock, and stays whole across midnight.
        Kind: it scores 480, the day's best, and a main sleep needs 180.

    Total: 192h asleep, in 3 main sleeps, 0 extra sleeps and 0 naps.

    """)
}

test "a sleep is flagged if it spans over 24 hours, gaps included" with scenarios {
  input = """
    zone 2027-01-01T00:00Z +00:00
    asleep 2027-03-01T07:00Z 2027-03-02T07:00Z
    asleep 2027-03-02T09:00Z 2027-03-02T20:00Z
    asleep 2027-03-02T20:30Z 2027-03-03T09:01Z
    """

  expect_diary("", input, """
    Tue 2027-03-02: 24h asleep
      Habit: none, with fewer than 3 main sleeps in the last 14 days.
      Main sleep: 24h asleep, Mon 07:00 to Tue 07:00 (UTC+00:00)
        Date: it ended on this date by the wearer's clock, and stays whole across midnight.
        Kind: it scores 1440, the day's best, and a main sleep needs 180.

    Wed 2027-03-03: 23h 31m asleep
      Habit: none, with fewer than 3 main sleeps in the last 14 days.
      Main sleep: 23h 31m asleep, Tue 2027-03-02 09:00 to Wed 2027-03-03 09:01 (UTC+00:00)
        Check: it spans 24h 1m, so it may hide other nights.
        Not joined: Tue 07:00 to Tue 09:00, 2h with no records, over the 1h limit.
        Joined: Tue 20:00 to Tue 20:30, 30m with no records, within the 1h limit.
        Date: it ended on this date by the wearer's clock, and stays whole across midnight.
        Kind: it scores 1411, the day's best, and a main sleep needs 180.

    Total: 47h 31m asleep, in 2 main sleeps, 0 extra sleeps and 0 naps.

    """)
}

test "a night that wasn't counted is explained on the date that lacks it too" with scenarios {
  input = """
    zone 2027-01-01T00:00Z +00:00
    asleep 2027-02-28T23:00Z 2027-03-01T07:00Z
    asleep 2027-03-01T22:50Z 2027-03-02T07:00Z
    awake 2027-03-01T23:00Z 2027-03-02T07:00Z
    asleep 2027-03-02T23:00Z 2027-03-03T07:00Z
    """

  expect_diary("", input, """
    Mon 2027-03-01: 8h 10m asleep
      Habit: none, with fewer than 3 main sleeps in the last 14 days.
      Main sleep: 8h asleep, Sun 23:00 to Mon 07:00 (UTC+00:00)
        Date: it ended on this date by the wearer's clock, and stays whole across midnight.
        Kind: it scores 480, the day's best, and a main sleep needs 180.
      Nap: 10m asleep, Mon 22:50 to Mon 23:00 (UTC+00:00)
        Date: it ended on this date by the wearer's clock.
        Kind: it scores 10, and the day's main sleep scores 480.
      Not counted: 8h, Mon 23:00 to Tue 07:00 (UTC+00:00), recorded as both asleep and awake.

    Tue 2027-03-02: 0m asleep
      No main sleep: 7h awake, 16h with no records.
      See Mon 2027-03-01: Not counted: 8h, Mon 23:00 to Tue 07:00 (UTC+00:00), recorded as both asleep and awake.

    Wed 2027-03-03: 8h asleep
      Habit: none, with fewer than 3 main sleeps in the last 14 days.
      Main sleep: 8h asleep, Tue 23:00 to Wed 07:00 (UTC+00:00)
        Date: it ended on this date by the wearer's clock, and stays whole across midnight.
        Kind: it scores 480, the day's best, and a main sleep needs 180.

    Total: 16h 10m asleep, in 2 main sleeps, 0 extra sleeps and 1 nap.

    """)
}

test "a mark that runs on for days is shown on the dates whose nights it hides" with scenarios {
  input = """
    zone 2027-01-01T00:00Z +00:00
    asleep 2027-03-01T23:00Z 2027-03-02T07:00Z
    asleep 2027-03-02T23:00Z 2027-03-03T07:00Z
    asleep 2027-03-03T23:00Z 2027-03-04T07:00Z
    asleep 2027-03-04T23:00Z 2027-03-05T07:00Z
    asleep 2027-03-05T23:00Z 2027-03-06T07:00Z
    asleep 2027-03-06T23:00Z 2027-03-07T07:00Z
    fix awake 2027-03-02T06:00Z 2027-03-06T07:00Z
    """

  expect_diary("", input, """
    Tue 2027-03-02: 7h asleep
      Habit: none, with fewer than 3 main sleeps in the last 14 days.
      Main sleep: 7h asleep, Mon 23:00 to Tue 06:00 (UTC+00:00)
        Date: it ended on this date by the wearer's clock, and stays whole across midnight.
        Kind: it scores 420, the day's best, and a main sleep needs 180.
      Corrected: 97h, Tue 2027-03-02 06:00 to Sat 2027-03-06 07:00 (UTC+00:00), marked awake.

    Wed 2027-03-03 to Sat 2027-03-06: 0m asleep
      No main sleep: 79h awake, 16h with no records.
      See Tue 2027-03-02: Corrected: 97h, Tue 2027-03-02 06:00 to Sat 2027-03-06 07:00 (UTC+00:00), marked awake.

    Sun 2027-03-07: 8h asleep
      Habit: none, with fewer than 3 main sleeps in the last 14 days.
      Main sleep: 8h asleep, Sat 23:00 to Sun 07:00 (UTC+00:00)
        Date: it ended on this date by the wearer's clock, and stays whole across midnight.
        Kind: it scores 480, the day's best, and a main sleep needs 180.

    Total: 15h asleep, in 2 main sleeps, 0 extra sleeps and 0 naps.

    """)
}

test "three hours off the finger are shown on a date that has a main sleep" with scenarios {
  input = """
    zone 2027-01-01T00:00Z +00:00
    asleep 2027-03-01T23:00Z 2027-03-02T07:00Z
    asleep 2027-03-02T16:00Z 2027-03-02T20:30Z
    off 2027-03-02T22:45Z 2027-03-03T09:00Z
    asleep 2027-03-03T23:00Z 2027-03-04T04:00Z
    off 2027-03-04T04:00Z 2027-03-04T06:00Z
    off 2027-03-04T18:00Z 2027-03-04T19:00Z
    asleep 2027-03-04T23:00Z 2027-03-05T04:01Z
    off 2027-03-05T04:01Z 2027-03-05T07:00Z
    """

  expect_diary("", input, """
    Tue 2027-03-02: 8h asleep
      Habit: none, with fewer than 3 main sleeps in the last 14 days.
      Main sleep: 8h asleep, Mon 23:00 to Tue 07:00 (UTC+00:00)
        Date: it ended on this date by the wearer's clock, and stays whole across midnight.
        Kind: it scores 480, the day's best, and a main sleep needs 180.

    Wed 2027-03-03: 4h 30m asleep
      Off the finger: 9h of this date.
      Habit: none, with fewer than 3 main sleeps in the last 14 days.
      Main sleep: 4h 30m asleep, Tue 16:00 to Tue 20:30 (UTC+00:00)
        Date: it ended late on Tue, which already had a full sleep, so it counts toward the next day.
        Kind: it scores 270, the day's best, and a main sleep needs 180.

    Thu 2027-03-04: 5h asleep
      Off the finger: 3h of this date.
      Habit: none, with fewer than 3 main sleeps in the last 14 days.
      Main sleep: 5h asleep, Wed 23:00 to Thu 04:00 (UTC+00:00)
        Date: it ended on this date by the wearer's clock, and stays whole across midnight.
        Kind: it scores 300, the day's best, and a main sleep needs 180.

    Fri 2027-03-05: 5h 1m asleep
      Habit: usually 23:00 to 04:00 with 5h asleep, from 3 recent days.
      Main sleep: 5h 1m asleep, Thu 23:00 to Fri 04:01 (UTC+00:00)
        Date: it ended on this date by the wearer's clock, and stays whole across midnight.
        Kind: it scores 601 (5h in the usual hours), the day's best, and a main sleep needs 180.

    Total: 22h 31m asleep, in 4 main sleeps, 0 extra sleeps and 0 naps.

    """)
}

test "a run of dates with no sleep gives its own remarks, and then repeats other dates'"
    with scenarios {
  input = """
    zone 2027-01-01T00:00Z +00:00
    asleep 2027-03-01T21:00Z 2027-03-02T07:00Z
    off 2027-03-01T22:00Z 2027-03-05T12:00Z
    asleep 2027-03-03T23:00Z 2027-03-04T07:00Z
    zone 2027-03-04T15:00Z +02:00
    asleep 2027-03-06T00:30+02:00 2027-03-06T08:00+02:00
    """

  expect_diary("", input, """
    Mon 2027-03-01: 1h asleep
      No main sleep: 2h off the finger, 21h with no records.
      Habit: none, with fewer than 3 main sleeps in the last 14 days.
      Nap: 1h asleep, Mon 21:00 to Mon 22:00 (UTC+00:00)
        Date: it ended on this date by the wearer's clock.
        Kind: it scores 60, and a main sleep needs 180.
      Not counted: 9h, Mon 22:00 to Tue 07:00 (UTC+00:00), recorded as both asleep and off the finger.

    Tue 2027-03-02 to Fri 2027-03-05: 0m asleep
      No main sleep: 84h off the finger, 10h with no records.
      On Thu 2027-03-04: Not counted: 8h, Wed 23:00 to Thu 07:00 (UTC+00:00), recorded as both asleep and off the finger.
      On Thu 2027-03-04: Clock: went forward 2h, from Thu 15:00 to Thu 17:00 (UTC+02:00).
      See Mon 2027-03-01: Not counted: 9h, Mon 22:00 to Tue 07:00 (UTC+00:00), recorded as both asleep and off the finger.

    Sat 2027-03-06: 7h 30m asleep
      Habit: none, with fewer than 3 main sleeps in the last 14 days.
      Main sleep: 7h 30m asleep, Sat 00:30 to Sat 08:00 (UTC+02:00)
        Date: it ended on this date by the wearer's clock.
        Kind: it scores 450, the day's best, and a main sleep needs 180.

    Total: 8h 30m asleep, in 1 main sleep, 0 extra sleeps and 1 nap.

    """)
}

test "a date with only a doze repeats a mark, and then the overruled time that ties with it"
    with scenarios {
  input = """
    zone 2027-01-01T00:00Z +00:00
    asleep 2027-03-01T15:00Z 2027-03-02T07:00Z
    off 2027-03-01T23:00Z 2027-03-02T02:00Z
    fix awake 2027-03-01T23:00Z 2027-03-02T07:00Z
    asleep 2027-03-02T14:00Z 2027-03-02T14:15Z
    """

  expect_diary("--min-nap 20m", input, """
    Mon 2027-03-01: 8h asleep
      Habit: none, with fewer than 3 main sleeps in the last 14 days.
      Main sleep: 8h asleep, Mon 15:00 to Mon 23:00 (UTC+00:00)
        Date: it ended on this date by the wearer's clock.
        Kind: it scores 480, the day's best, and a main sleep needs 180.
      Corrected: 8h, Mon 23:00 to Tue 07:00 (UTC+00:00), marked awake.
      Not counted: 3h, Mon 23:00 to Tue 02:00 (UTC+00:00), recorded as both asleep and off the finger.

    Tue 2027-03-02: 15m asleep
      No main sleep: 5h awake, 2h off the finger, 16h 45m with no records.
      Habit: none, with fewer than 3 main sleeps in the last 14 days.
      Dozes: 15m asleep, in 1 nap under 20m.
      See Mon 2027-03-01: Corrected: 8h, Mon 23:00 to Tue 07:00 (UTC+00:00), marked awake.
      See Mon 2027-03-01: Not counted: 3h, Mon 23:00 to Tue 02:00 (UTC+00:00), recorded as both asleep and off the finger.

    Total: 8h 15m asleep, in 1 main sleep, 0 extra sleeps and 1 nap.

    """)
}
