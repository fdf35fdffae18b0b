// Whole diaries that show which date each sleep is given.
import server/scenarios
import ../main { expect_diary }

test "the date with two sleeps shows both, and later dates keep their own" with scenarios {
  input = """
    zone 2027-05-01T00:00Z +00:00
    asleep 2027-05-02T23:00Z 2027-05-03T07:00Z
    asleep 2027-05-03T14:00Z 2027-05-03T21:00Z
    asleep 2027-05-04T14:00Z 2027-05-04T21:00Z
    asleep 2027-05-05T14:00Z 2027-05-05T21:00Z
    asleep 2027-05-06T14:00Z 2027-05-06T21:00Z
    asleep 2027-05-07T08:00Z 2027-05-07T14:00Z
    """

  expect_diary("", input, """
    Mon 2027-05-03: 15h asleep
      Habit: none, with fewer than 3 main sleeps in the last 14 days.
      Main sleep: 8h asleep, Sun 23:00 to Mon 07:00 (UTC+00:00)
        Date: it ended on this date by the wearer's clock, and stays whole across midnight.
        Kind: it scores 480, the day's best, and a main sleep needs 180.
      Extra sleep: 7h asleep, Mon 14:00 to Mon 21:00 (UTC+00:00)
        Date: it ended on this date by the wearer's clock.
        Kind: it scores 420, and the day's main sleep scores 480.

    Tue 2027-05-04: 7h asleep
      Habit: none, with fewer than 3 main sleeps in the last 14 days.
      Main sleep: 7h asleep, Tue 14:00 to Tue 21:00 (UTC+00:00)
        Date: it ended on this date by the wearer's clock.
        Kind: it scores 420, the day's best, and a main sleep needs 180.

    Wed 2027-05-05: 7h asleep
      Habit: none, with fewer than 3 main sleeps in the last 14 days.
      Main sleep: 7h asleep, Wed 14:00 to Wed 21:00 (UTC+00:00)
        Date: it ended on this date by the wearer's clock.
        Kind: it scores 420, the day's best, and a main sleep needs 180.

    Thu 2027-05-06: 7h asleep
      Habit: usually 14:00 to 21:00 with 7h asleep, from 3 recent days.
      Main sleep: 7h asleep, Thu 14:00 to Thu 21:00 (UTC+00:00)
        Date: it ended on this date by the wearer's clock.
        Kind: it scores 840 (7h in the usual hours), the day's best, and a main sleep needs 210.

    Fri 2027-05-07: 6h asleep
      Habit: usually 14:00 to 21:00 with 7h asleep, from 4 recent days.
      Main sleep: 6h asleep, Fri 08:00 to Fri 14:00 (UTC+00:00)
        Date: it ended on this date by the wearer's clock.
        Kind: it scores 360 (0m in the usual hours), the day's best, and a main sleep needs 210.

    Total: 42h asleep, in 5 main sleeps, 1 extra sleep and 0 naps.

    """)
}

test "evening sleeps move on after a waking at 03:59, and otherwise only to a free date"
    with scenarios {
  input = """
    zone 2027-05-01T00:00Z +00:00
    asleep 2027-05-02T21:00Z 2027-05-03T03:59Z
    asleep 2027-05-03T16:30Z 2027-05-03T23:30Z
    asleep 2027-05-04T16:00Z 2027-05-04T23:00Z
    asleep 2027-05-05T16:00Z 2027-05-05T23:00Z
    asleep 2027-05-23T21:00Z 2027-05-24T04:00Z
    asleep 2027-05-24T16:30Z 2027-05-24T23:30Z
    asleep 2027-05-25T16:00Z 2027-05-25T23:00Z
    asleep 2027-05-26T22:00Z 2027-05-27T07:00Z
    asleep 2027-05-27T17:00Z 2027-05-27T22:00Z
    """

  expect_diary("", input, """
    Mon 2027-05-03: 6h 59m asleep
      Habit: none, with fewer than 3 main sleeps in the last 14 days.
      Main sleep: 6h 59m asleep, Sun 21:00 to Mon 03:59 (UTC+00:00)
        Date: it ended on this date by the wearer's clock, and stays whole across midnight.
        Kind: it scores 419, the day's best, and a main sleep needs 180.

    Tue 2027-05-04: 7h asleep
      Habit: none, with fewer than 3 main sleeps in the last 14 days.
      Main sleep: 7h asleep, Mon 16:30 to Mon 23:30 (UTC+00:00)
        Date: it ended late on Mon, which already had a full sleep, so it counts toward the next day.
        Kind: it scores 420, the day's best, and a main sleep needs 180.

    Wed 2027-05-05: 7h asleep
      Habit: none, with fewer than 3 main sleeps in the last 14 days.
      Main sleep: 7h asleep, Tue 16:00 to Tue 23:00 (UTC+00:00)
        Date: it ended late on Tue, which already had a full sleep, so it counts toward the next day.
        Kind: it scores 420, the day's best, and a main sleep needs 180.

    Thu 2027-05-06: 7h asleep
      Habit: usually 16:30 to 23:30 with 7h asleep, from 3 recent days.
      Main sleep: 7h asleep, Wed 16:00 to Wed 23:00 (UTC+00:00)
        Date: it ended late on Wed, which already had a full sleep, so it counts toward the next day.
        Kind: it scores 810 (6h 30m in the usual hours), the day's best, and a main sleep needs 210.

    Fri 2027-05-07 to Sun 2027-05-23: 0m asleep
      No main sleep: 405h with no records.

    Mon 2027-05-24: 14h asleep
      Habit: none, with fewer than 3 main sleeps in the last 14 days.
      Main sleep: 7h asleep, Sun 21:00 to Mon 04:00 (UTC+00:00)
        Date: it ended on this date by the wearer's clock, and stays whole across midnight.
        Kind: it scores 420, the day's best, and a main sleep needs 180.
      Extra sleep: 7h asleep, Mon 16:30 to Mon 23:30 (UTC+00:00)
        Date: it ended on this date by the wearer's clock.
        Kind: it scores 420, a tie that the earlier sleep wins.

    Tue 2027-05-25: 7h asleep
      Habit: none, with fewer than 3 main sleeps in the last 14 days.
      Main sleep: 7h asleep, Tue 16:00 to Tue 23:00 (UTC+00:00)
        Date: it ended on this date by the wearer's clock.
        Kind: it scores 420, the day's best, and a main sleep needs 180.

    Wed 2027-05-26: 0m asleep
      No main sleep: 22h with no records.

    Thu 2027-05-27: 9h asleep
      Habit: none, with fewer than 3 main sleeps in the last 14 days.
      Main sleep: 9h asleep, Wed 22:00 to Thu 07:00 (UTC+00:00)
        Date: it ended on this date by the wearer's clock, and stays whole across midnight.
        Kind: it scores 540, the day's best, and a main sleep needs 180.

    Fri 2027-05-28: 5h asleep
      Habit: usually 21:00 to 04:00 with 7h asleep, from 3 recent days.
      Main sleep: 5h asleep, Thu 17:00 to Thu 22:00 (UTC+00:00)
        Date: it ended late on Thu, which already had a full sleep, so it counts toward the next day.
        Kind: it scores 360 (1h in the usual hours), the day's best, and a main sleep needs 210.

    Total: 62h 59m asleep, in 8 main sleeps, 1 extra sleep and 0 naps.

    """)
}

test "a sleep that ends at midnight has the new date, but didn't cross midnight" with scenarios {
  input = """
    zone 2027-05-01T00:00Z +00:00
    asleep 2027-05-03T17:00Z 2027-05-04T00:00Z
    asleep 2027-05-04T17:00Z 2027-05-05T00:01Z
    """

  expect_diary("", input, """
    Tue 2027-05-04: 7h asleep
      Habit: none, with fewer than 3 main sleeps in the last 14 days.
      Main sleep: 7h asleep, Mon 17:00 to Tue 00:00 (UTC+00:00)
        Date: it ended on this date by the wearer's clock.
        Kind: it scores 420, the day's best, and a main sleep needs 180.

    Wed 2027-05-05: 7h 1m asleep
      Habit: none, with fewer than 3 main sleeps in the last 14 days.
      Main sleep: 7h 1m asleep, Tue 17:00 to Wed 00:01 (UTC+00:00)
        Date: it ended on this date by the wearer's clock, and stays whole across midnight.
        Kind: it scores 421, the day's best, and a main sleep needs 180.

    Total: 14h 1m asleep, in 2 main sleeps, 0 extra sleeps and 0 naps.

    """)
}
