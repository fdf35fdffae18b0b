// Whole diaries that show which fragments are joined into one sleep.
import server/scenarios
import ../main { expect_diary }

const broken_nights = """
  zone 2027-05-01T00:00Z +00:00
  asleep 2027-05-03T19:30Z 2027-05-03T23:45Z
  awake 2027-05-03T23:45Z 2027-05-04T00:50Z
  asleep 2027-05-04T00:50Z 2027-05-04T05:00Z
  asleep 2027-05-04T23:00Z 2027-05-05T01:00Z
  asleep 2027-05-05T01:10Z 2027-05-05T02:30Z
  awake 2027-05-05T02:30Z 2027-05-05T03:00Z
  off 2027-05-05T03:00Z 2027-05-05T03:45Z
  asleep 2027-05-05T03:45Z 2027-05-05T07:00Z
  """

test "a long waking doesn't make two nights of one" with scenarios {
  expect_diary("", broken_nights, """
    Tue 2027-05-04: 8h 25m asleep
      Habit: none, with fewer than 3 main sleeps in the last 14 days.
      Main sleep: 8h 25m asleep, Mon 19:30 to Tue 05:00 (UTC+00:00)
        Joined: Mon 23:45 to Tue 00:50, 1h 5m awake, within the 2h limit for a broken night.
        Date: it ended on this date by the wearer's clock, and stays whole across midnight.
        Kind: it scores 505, the day's best, and a main sleep needs 180.

    Wed 2027-05-05: 6h 35m asleep
      Habit: none, with fewer than 3 main sleeps in the last 14 days.
      Main sleep: 6h 35m asleep, Tue 23:00 to Wed 07:00 (UTC+00:00)
        Joined: Wed 01:00 to Wed 01:10, 10m with no records, within the 1h limit.
        Joined: Wed 02:30 to Wed 03:45, 30m awake, 45m off the finger, within the 2h limit for a broken night.
        Date: it ended on this date by the wearer's clock, and stays whole across midnight.
        Kind: it scores 395, the day's best, and a main sleep needs 180.

    Total: 15h asleep, in 2 main sleeps, 0 extra sleeps and 0 naps.

    """)
}

test "no broken night is joined if --max-gap is given, even as 1h" with scenarios {
  expect_diary("--max-gap 1h", broken_nights, """
    Mon 2027-05-03: 4h 15m asleep
      Habit: none, with fewer than 3 main sleeps in the last 14 days.
      Main sleep: 4h 15m asleep, Mon 19:30 to Mon 23:45 (UTC+00:00)
        Date: it ended on this date by the wearer's clock.
        Kind: it scores 255, the day's best, and a main sleep needs 180.

    Tue 2027-05-04: 4h 10m asleep
      Habit: none, with fewer than 3 main sleeps in the last 14 days.
      Main sleep: 4h 10m asleep, Tue 00:50 to Tue 05:00 (UTC+00:00)
        Not joined: Mon 23:45 to Tue 00:50, 1h 5m awake, over the 1h limit.
        Date: it ended on this date by the wearer's clock.
        Kind: it scores 250, the day's best, and a main sleep needs 180.

    Wed 2027-05-05: 6h 35m asleep
      Habit: none, with fewer than 3 main sleeps in the last 14 days.
      Main sleep: 3h 20m asleep, Tue 23:00 to Wed 02:30 (UTC+00:00)
        Joined: Wed 01:00 to Wed 01:10, 10m with no records, within the 1h limit.
        Date: it ended on this date by the wearer's clock, and stays whole across midnight.
        Kind: it scores 200, the day's best, and a main sleep needs 180.
      Nap: 3h 15m asleep, Wed 03:45 to Wed 07:00 (UTC+00:00)
        Not joined: Wed 02:30 to Wed 03:45, 30m awake, 45m off the finger, over the 1h limit.
        Date: it ended on this date by the wearer's clock.
        Kind: it scores 195, and the day's main sleep scores 200.

    Total: 15h asleep, in 3 main sleeps, 0 extra sleeps and 1 nap.

    """)
}

test "a broken night is joined at its limits, and not past them" with scenarios {
  input = """
    zone 2027-05-01T00:00Z +00:00
    asleep 2027-05-02T22:00Z 2027-05-03T00:00Z
    asleep 2027-05-03T02:00Z 2027-05-03T04:00Z
    asleep 2027-05-03T06:00Z 2027-05-03T10:00Z
    asleep 2027-05-03T11:30Z 2027-05-03T14:00Z
    asleep 2027-05-03T23:00Z 2027-05-04T03:00Z
    asleep 2027-05-04T05:01Z 2027-05-04T08:00Z
    asleep 2027-05-04T23:00Z 2027-05-05T04:00Z
    asleep 2027-05-05T05:15Z 2027-05-05T07:14Z
    asleep 2027-05-05T21:00Z 2027-05-06T02:00Z
    asleep 2027-05-06T03:30Z 2027-05-06T09:01Z
    """

  expect_diary("", input, """
    Mon 2027-05-03: 10h 30m asleep
      Habit: none, with fewer than 3 main sleeps in the last 14 days.
      Main sleep: 8h asleep, Sun 22:00 to Mon 10:00 (UTC+00:00)
        Joined: Mon 00:00 to Mon 02:00, 2h with no records, within the 2h limit for a broken night.
        Joined: Mon 04:00 to Mon 06:00, 2h with no records, within the 2h limit for a broken night.
        Date: it ended on this date by the wearer's clock, and stays whole across midnight.
        Kind: it scores 480, the day's best, and a main sleep needs 180.
      Nap: 2h 30m asleep, Mon 11:30 to Mon 14:00 (UTC+00:00)
        Not joined: Mon 10:00 to Mon 11:30, 1h 30m with no records, over the 1h limit.
        Date: it ended on this date by the wearer's clock.
        Kind: it scores 150, and the day's main sleep scores 480.

    Tue 2027-05-04: 6h 59m asleep
      Habit: none, with fewer than 3 main sleeps in the last 14 days.
      Main sleep: 4h asleep, Mon 23:00 to Tue 03:00 (UTC+00:00)
        Date: it ended on this date by the wearer's clock, and stays whole across midnight.
        Kind: it scores 240, the day's best, and a main sleep needs 180.
      Nap: 2h 59m asleep, Tue 05:01 to Tue 08:00 (UTC+00:00)
        Not joined: Tue 03:00 to Tue 05:01, 2h 1m with no records, over the 1h limit.
        Date: it ended on this date by the wearer's clock.
        Kind: it scores 179, and the day's main sleep scores 240.

    Wed 2027-05-05: 6h 59m asleep
      Habit: none, with fewer than 3 main sleeps in the last 14 days.
      Main sleep: 5h asleep, Tue 23:00 to Wed 04:00 (UTC+00:00)
        Date: it ended on this date by the wearer's clock, and stays whole across midnight.
        Kind: it scores 300, the day's best, and a main sleep needs 180.
      Nap: 1h 59m asleep, Wed 05:15 to Wed 07:14 (UTC+00:00)
        Not joined: Wed 04:00 to Wed 05:15, 1h 15m with no records, over the 1h limit.
        Date: it ended on this date by the wearer's clock.
        Kind: it scores 119, and the day's main sleep scores 300.

    Thu 2027-05-06: 10h 31m asleep
      Habit: usually 23:00 to 04:00 with 5h asleep, from 3 recent days.
      Main sleep: 5h asleep, Wed 21:00 to Thu 02:00 (UTC+00:00)
        Date: it ended on this date by the wearer's clock, and stays whole across midnight.
        Kind: it scores 480 (3h in the usual hours), the day's best, and a main sleep needs 180.
      Extra sleep: 5h 31m asleep, Thu 03:30 to Thu 09:01 (UTC+00:00)
        Not joined: Thu 02:00 to Thu 03:30, 1h 30m with no records, over the 1h limit.
        Date: it ended on this date by the wearer's clock.
        Kind: it scores 361 (30m in the usual hours), and the day's main sleep scores 480.

    Total: 34h 59m asleep, in 4 main sleeps, 1 extra sleep and 3 naps.

    """)
}

test "twenty seconds off the finger aren't sleep" with scenarios {
  input = """
    zone 2027-05-01T00:00Z +00:00
    asleep 2027-05-03T23:00Z 2027-05-04T07:00Z
    off 2027-05-04T03:00:10Z 2027-05-04T03:00:30Z
    """

  expect_diary("", input, """
    Tue 2027-05-04: 7h 59m 40s asleep
      Habit: none, with fewer than 3 main sleeps in the last 14 days.
      Main sleep: 7h 59m 40s asleep, Mon 23:00 to Tue 07:00 (UTC+00:00)
        Joined: Tue 03:00:10 to Tue 03:00:30, 20s off the finger, within the 1h limit.
        Date: it ended on this date by the wearer's clock, and stays whole across midnight.
        Kind: it scores 479, the day's best, and a main sleep needs 180.
      Not counted: 20s, Tue 03:00:10 to Tue 03:00:30 (UTC+00:00), recorded as both asleep and off the finger.

    Total: 7h 59m 40s asleep, in 1 main sleep, 0 extra sleeps and 0 naps.

    """)
}
