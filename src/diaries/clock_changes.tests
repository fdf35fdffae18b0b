// Whole diaries in which the clock changes, by daylight saving time or travel.
import server/scenarios
import ../main { expect_diary }

test "a night across the repeated hour counts each minute once" with scenarios {
  input = """
    zone 2027-10-01T00:00Z Europe/Berlin
    asleep 2027-10-30T23:00+02:00 2027-10-31T02:40+02:00
    awake 2027-10-31T02:40+02:00 2027-10-31T02:10+01:00
    asleep 2027-10-31T02:10+01:00 2027-10-31T07:00+01:00
    asleep 2027-10-30T21:10-04:00 2027-10-30T23:10-04:00
    """

  expect_diary("", input, """
    Sun 2027-10-31: 8h 30m asleep
      Habit: none, with fewer than 3 main sleeps in the last 14 days.
      Main sleep: 8h 30m asleep, Sat 23:00 (UTC+02:00) to Sun 07:00 (UTC+01:00)
        Joined: Sun 02:40 (UTC+02:00) to Sun 02:10 (UTC+01:00), 30m awake, within the 1h limit.
        Repeats: 2h was uploaded more than once, and counts once.
        Date: it ended on this date by the wearer's clock, and stays whole across midnight.
        Kind: it scores 510, the day's best, and a main sleep needs 180.
      Clock: went back 1h, from Sun 03:00 to Sun 02:00 (UTC+01:00).

    Total: 8h 30m asleep, in 1 main sleep, 0 extra sleeps and 0 naps.

    """)
}

test "a date that's lived twice has a main sleep and an extra one" with scenarios {
  input = """
    zone 2027-03-01T00:00+13:00 Pacific/Auckland
    asleep 2027-03-01T23:00+13:00 2027-03-02T07:00+13:00
    zone 2027-03-02T18:00+13:00 Pacific/Honolulu
    asleep 2027-03-02T00:00-10:00 2027-03-02T07:00-10:00
    asleep 2027-03-02T23:00-10:00 2027-03-03T07:00-10:00
    """

  expect_diary("", input, """
    Tue 2027-03-02: 15h asleep
      Habit: none, with fewer than 3 main sleeps in the last 14 days.
      Main sleep: 8h asleep, Mon 23:00 to Tue 07:00 (UTC+13:00)
        Date: it ended on this date by the wearer's clock, and stays whole across midnight.
        Kind: it scores 480, the day's best, and a main sleep needs 180.
      Extra sleep: 7h asleep, Tue 00:00 to Tue 07:00 (UTC-10:00)
        Date: it ended on this date by the wearer's clock.
        Kind: it scores 420, and the day's main sleep scores 480.
      Clock: went back 23h, from Tue 18:00 to Mon 19:00 (UTC-10:00).

    Wed 2027-03-03: 8h asleep
      Habit: none, with fewer than 3 main sleeps in the last 14 days.
      Main sleep: 8h asleep, Tue 23:00 to Wed 07:00 (UTC-10:00)
        Date: it ended on this date by the wearer's clock, and stays whole across midnight.
        Kind: it scores 480, the day's best, and a main sleep needs 180.

    Total: 23h asleep, in 2 main sleeps, 1 extra sleep and 0 naps.

    """)
}

test "a date that the clock skips during a sleep has its own entry" with scenarios {
  input = """
    zone 2027-06-01T00:00Z -10:00
    asleep 2027-06-06T23:00-10:00 2027-06-07T07:00-10:00
    asleep 2027-06-07T22:00-10:00 2027-06-09T06:00+14:00
    zone 2027-06-08T00:00-10:00 +14:00
    """

  expect_diary("", input, """
    Mon 2027-06-07: 8h asleep
      Habit: none, with fewer than 3 main sleeps in the last 14 days.
      Main sleep: 8h asleep, Sun 23:00 to Mon 07:00 (UTC-10:00)
        Date: it ended on this date by the wearer's clock, and stays whole across midnight.
        Kind: it scores 480, the day's best, and a main sleep needs 180.

    Tue 2027-06-08: 0m asleep
      No main sleep: the wearer's clock skipped this date.

    Wed 2027-06-09: 8h asleep
      Habit: none, with fewer than 3 main sleeps in the last 14 days.
      Main sleep: 8h asleep, Mon 22:00 (UTC-10:00) to Wed 06:00 (UTC+14:00)
        Date: it ended on this date by the wearer's clock, and stays whole across midnight.
        Kind: it scores 480, the day's best, and a main sleep needs 180.
      Clock: went forward 24h, from Tue 00:00 to Wed 00:00 (UTC+14:00).

    Total: 16h asleep, in 2 main sleeps, 0 extra sleeps and 0 naps.

    """)
}
