// Whole diaries that show how habits are learned.
import server/scenarios
import ../main { expect_diary }

test "a night worker's day sleep is the main one from the fifth day, and not the nap"
    with scenarios {
  input = """
    zone 2027-01-01T00:00Z +00:00
    asleep 2027-03-01T23:00Z 2027-03-02T07:00Z
    asleep 2027-03-02T23:00Z 2027-03-03T07:00Z
    asleep 2027-03-03T23:00Z 2027-03-04T07:00Z
    asleep 2027-03-05T02:00Z 2027-03-05T04:45Z
    asleep 2027-03-05T09:00Z 2027-03-05T14:15Z
    asleep 2027-03-06T02:00Z 2027-03-06T04:45Z
    asleep 2027-03-06T09:00Z 2027-03-06T14:15Z
    asleep 2027-03-07T02:00Z 2027-03-07T04:45Z
    asleep 2027-03-07T09:00Z 2027-03-07T14:15Z
    asleep 2027-03-08T02:00Z 2027-03-08T04:45Z
    asleep 2027-03-08T09:00Z 2027-03-08T14:15Z
    asleep 2027-03-09T02:00Z 2027-03-09T04:45Z
    asleep 2027-03-09T09:00Z 2027-03-09T14:15Z
    """

  expect_diary("", input, """
    Tue 2027-03-02: 8h asleep
      Habit: none, with fewer than 3 main sleeps in the last 14 days.
      Main sleep: 8h asleep, Mon 23:00 to Tue 07:00 (UTC+00:00)
        Date: it ended on this date by the wearer's clock, and stays whole across midnight.
        Kind: it scores 480, the day's best, and a main sleep needs 180.

    Wed 2027-03-03: 8h asleep
      Habit: none, with fewer than 3 main sleeps in the last 14 days.
      Main sleep: 8h asleep, Tue 23:00 to Wed 07:00 (UTC+00:00)
        Date: it ended on this date by the wearer's clock, and stays whole across midnight.
        Kind: it scores 480, the day's best, and a main sleep needs 180.

    Thu 2027-03-04: 8h asleep
      Habit: none, with fewer than 3 main sleeps in the last 14 days.
      Main sleep: 8h asleep, Wed 23:00 to Thu 07:00 (UTC+00:00)
        Date: it ended on this date by the wearer's clock, and stays whole across midnight.
        Kind: it scores 480, the day's best, and a main sleep needs 180.

    Fri 2027-03-05: 8h asleep
      Habit: usually 23:00 to 07:00 with 8h asleep, from 3 recent days.
      Main sleep: 2h 45m asleep, Fri 02:00 to Fri 04:45 (UTC+00:00)
        Date: it ended on this date by the wearer's clock.
        Kind: it scores 330 (2h 45m in the usual hours), the day's best, and a main sleep needs 240.
      Extra sleep: 5h 15m asleep, Fri 09:00 to Fri 14:15 (UTC+00:00)
        Date: it ended on this date by the wearer's clock.
        Kind: it scores 315 (0m in the usual hours), and the day's main sleep scores 330.

    Sat 2027-03-06: 8h asleep
      Habit: usually 23:00 to 07:00 with 8h asleep, from 4 recent days.
      Main sleep: 2h 45m asleep, Sat 02:00 to Sat 04:45 (UTC+00:00)
        Date: it ended on this date by the wearer's clock.
        Kind: it scores 330 (2h 45m in the usual hours), the day's best, and a main sleep needs 240.
      Extra sleep: 5h 15m asleep, Sat 09:00 to Sat 14:15 (UTC+00:00)
        Date: it ended on this date by the wearer's clock.
        Kind: it scores 315 (0m in the usual hours), and the day's main sleep scores 330.

    Sun 2027-03-07: 8h asleep
      Habit: usually 23:00 to 07:00 with 8h asleep, from 5 recent days.
      Main sleep: 2h 45m asleep, Sun 02:00 to Sun 04:45 (UTC+00:00)
        Date: it ended on this date by the wearer's clock.
        Kind: it scores 330 (2h 45m in the usual hours), the day's best, and a main sleep needs 240.
      Extra sleep: 5h 15m asleep, Sun 09:00 to Sun 14:15 (UTC+00:00)
        Date: it ended on this date by the wearer's clock.
        Kind: it scores 315 (0m in the usual hours), and the day's main sleep scores 330.

    Mon 2027-03-08: 8h asleep
      Habit: usually 23:00 to 07:00 with 5h 15m asleep, from 6 recent days.
      Main sleep: 2h 45m asleep, Mon 02:00 to Mon 04:45 (UTC+00:00)
        Date: it ended on this date by the wearer's clock.
        Kind: it scores 330 (2h 45m in the usual hours), the day's best, and a main sleep needs 180.
      Extra sleep: 5h 15m asleep, Mon 09:00 to Mon 14:15 (UTC+00:00)
        Date: it ended on this date by the wearer's clock.
        Kind: it scores 315 (0m in the usual hours), and the day's main sleep scores 330.

    Tue 2027-03-09: 8h asleep
      Habit: usually 09:00 to 14:15 with 5h 15m asleep, from 7 recent days.
      Nap: 2h 45m asleep, Tue 02:00 to Tue 04:45 (UTC+00:00)
        Date: it ended on this date by the wearer's clock.
        Kind: it scores 165 (0m in the usual hours), and the day's main sleep scores 630.
      Main sleep: 5h 15m asleep, Tue 09:00 to Tue 14:15 (UTC+00:00)
        Date: it ended on this date by the wearer's clock.
        Kind: it scores 630 (5h 15m in the usual hours), the day's best, and a main sleep needs 180.

    Total: 64h asleep, in 8 main sleeps, 4 extra sleeps and 1 nap.

    """)
}

test "the habit is learned from a corrected main sleep, even if another is longer" with scenarios {
  input = """
    zone 2027-01-01T00:00Z +00:00
    asleep 2027-03-01T02:00Z 2027-03-01T04:45Z
    asleep 2027-03-01T09:00Z 2027-03-01T14:15Z
    asleep 2027-03-02T02:00Z 2027-03-02T04:45Z
    asleep 2027-03-02T09:00Z 2027-03-02T14:15Z
    asleep 2027-03-03T02:00Z 2027-03-03T04:45Z
    asleep 2027-03-03T09:00Z 2027-03-03T14:15Z
    asleep 2027-03-04T02:00Z 2027-03-04T04:45Z
    asleep 2027-03-04T09:00Z 2027-03-04T14:15Z
    fix main 2027-03-01T03:00Z
    fix main 2027-03-02T03:00Z
    fix main 2027-03-03T03:00Z
    """

  expect_diary("", input, """
    Mon 2027-03-01: 8h asleep
      Habit: none, with fewer than 3 main sleeps in the last 14 days.
      Main sleep: 2h 45m asleep, Mon 02:00 to Mon 04:45 (UTC+00:00)
        Date: it ended on this date by the wearer's clock.
        Kind: it scores 165, and a correction makes it the main sleep.
      Extra sleep: 5h 15m asleep, Mon 09:00 to Mon 14:15 (UTC+00:00)
        Date: it ended on this date by the wearer's clock.
        Kind: it scores 315, and a correction chose another main sleep.

    Tue 2027-03-02: 8h asleep
      Habit: none, with fewer than 3 main sleeps in the last 14 days.
      Main sleep: 2h 45m asleep, Tue 02:00 to Tue 04:45 (UTC+00:00)
        Date: it ended on this date by the wearer's clock.
        Kind: it scores 165, and a correction makes it the main sleep.
      Extra sleep: 5h 15m asleep, Tue 09:00 to Tue 14:15 (UTC+00:00)
        Date: it ended on this date by the wearer's clock.
        Kind: it scores 315, and a correction chose another main sleep.

    Wed 2027-03-03: 8h asleep
      Habit: none, with fewer than 3 main sleeps in the last 14 days.
      Main sleep: 2h 45m asleep, Wed 02:00 to Wed 04:45 (UTC+00:00)
        Date: it ended on this date by the wearer's clock.
        Kind: it scores 165, and a correction makes it the main sleep.
      Extra sleep: 5h 15m asleep, Wed 09:00 to Wed 14:15 (UTC+00:00)
        Date: it ended on this date by the wearer's clock.
        Kind: it scores 315, and a correction chose another main sleep.

    Thu 2027-03-04: 8h asleep
      Habit: usually 02:00 to 04:45 with 2h 45m asleep, from 3 recent days.
      Main sleep: 2h 45m asleep, Thu 02:00 to Thu 04:45 (UTC+00:00)
        Date: it ended on this date by the wearer's clock.
        Kind: it scores 330 (2h 45m in the usual hours), the day's best, and a main sleep needs 180.
      Extra sleep: 5h 15m asleep, Thu 09:00 to Thu 14:15 (UTC+00:00)
        Date: it ended on this date by the wearer's clock.
        Kind: it scores 315 (0m in the usual hours), and the day's main sleep scores 330.

    Total: 32h asleep, in 4 main sleeps, 4 extra sleeps and 0 naps.

    """)
}

test "the usual hours end late enough to hold the usual length" with scenarios {
  input = """
    zone 2027-01-01T00:00Z +00:00
    asleep 2027-03-01T22:00Z 2027-03-02T06:00Z
    asleep 2027-03-03T01:00Z 2027-03-03T09:00Z
    asleep 2027-03-04T01:00Z 2027-03-04T06:00Z
    asleep 2027-03-05T02:00Z 2027-03-05T08:00Z
    """

  expect_diary("", input, """
    Tue 2027-03-02: 8h asleep
      Habit: none, with fewer than 3 main sleeps in the last 14 days.
      Main sleep: 8h asleep, Mon 22:00 to Tue 06:00 (UTC+00:00)
        Date: it ended on this date by the wearer's clock, and stays whole across midnight.
        Kind: it scores 480, the day's best, and a main sleep needs 180.

    Wed 2027-03-03: 8h asleep
      Habit: none, with fewer than 3 main sleeps in the last 14 days.
      Main sleep: 8h asleep, Wed 01:00 to Wed 09:00 (UTC+00:00)
        Date: it ended on this date by the wearer's clock.
        Kind: it scores 480, the day's best, and a main sleep needs 180.

    Thu 2027-03-04: 5h asleep
      Habit: none, with fewer than 3 main sleeps in the last 14 days.
      Main sleep: 5h asleep, Thu 01:00 to Thu 06:00 (UTC+00:00)
        Date: it ended on this date by the wearer's clock.
        Kind: it scores 300, the day's best, and a main sleep needs 180.

    Fri 2027-03-05: 6h asleep
      Habit: usually 01:00 to 09:00 with 8h asleep, from 3 recent days.
      Main sleep: 6h asleep, Fri 02:00 to Fri 08:00 (UTC+00:00)
        Date: it ended on this date by the wearer's clock.
        Kind: it scores 720 (6h in the usual hours), the day's best, and a main sleep needs 240.

    Total: 27h asleep, in 4 main sleeps, 0 extra sleeps and 0 naps.

    """)
}

test "usual hours that last all day begin and end at the same time" with scenarios {
  input = """
    zone 2027-01-01T00:00Z +00:00
    asleep 2027-03-01T01:00Z 2027-03-02T07:00Z
    asleep 2027-03-03T01:00Z 2027-03-04T07:00Z
    asleep 2027-03-05T01:00Z 2027-03-06T07:00Z
    asleep 2027-03-07T13:00Z 2027-03-07T15:00Z
    """

  expect_diary("", input, """
    Tue 2027-03-02: 30h asleep
      Habit: none, with fewer than 3 main sleeps in the last 14 days.
      Main sleep: 30h asleep, Mon 2027-03-01 01:00 to Tue 2027-03-02 07:00 (UTC+00:00)
        Check: it spans 30h, so it may hide other nights.
        Date: it ended on this date by the wearer's clock, and stays whole across midnight.
        Kind: it scores 1800, the day's best, and a main sleep needs 180.

    Wed 2027-03-03: 0m asleep
      No main sleep: 1h with no records.

    Thu 2027-03-04: 30h asleep
      Habit: none, with fewer than 3 main sleeps in the last 14 days.
      Main sleep: 30h asleep, Wed 2027-03-03 01:00 to Thu 2027-03-04 07:00 (UTC+00:00)
        Check: it spans 30h, so it may hide other nights.
        Date: it ended on this date by the wearer's clock, and stays whole across midnight.
        Kind: it scores 1800, the day's best, and a main sleep needs 180.

    Fri 2027-03-05: 0m asleep
      No main sleep: 1h with no records.

    Sat 2027-03-06: 30h asleep
      Habit: none, with fewer than 3 main sleeps in the last 14 days.
      Main sleep: 30h asleep, Fri 2027-03-05 01:00 to Sat 2027-03-06 07:00 (UTC+00:00)
        Check: it spans 30h, so it may hide other nights.
        Date: it ended on this date by the wearer's clock, and stays whole across midnight.
        Kind: it scores 1800, the day's best, and a main sleep needs 180.

    Sun 2027-03-07: 2h asleep
      Habit: usually 01:00 to 01:00 with 30h asleep, from 3 recent days.
      Main sleep: 2h asleep, Sun 13:00 to Sun 15:00 (UTC+00:00)
        Date: it ended on this date by the wearer's clock.
        Kind: it scores 240 (2h in the usual hours), the day's best, and a main sleep needs 240.

    Total: 92h asleep, in 4 main sleeps, 0 extra sleeps and 0 naps.

    """)
}
