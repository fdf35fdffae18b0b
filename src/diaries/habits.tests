// Whole diaries that show how habits are learned.
import server/scenarios
import ../main { expect_diary }

test "usual hours that last all day begin and end at the same time" with scenarios {
  input = """
    zone 2027-01-01T00:00Z +00:00
    asleep 2027-03-01T01:00Z 2027-03-02T07:00Z
    asleep 2027-03-03T01:00Z 2027-03-04T07:00Z
    asleep 2027-03-05T01:00Z 2027-03-06T07:00Z
    asleep 2027-03-07T13:00Z 2027-03-07T15:00Z
    """

  expect_diary("", input, """
    Tue 2027-03-02: 30h asleep
      Habit: none, with fewer than 3 main sleeps in the last 14 days.
      Main sleep: 30h asleep, Mon 2027-03-01 01:00 to Tue 2027-03-02 07:00 (UTC+00:00)
        Check: it spans 30h, so it may hide other nights.
        Date: it ended on this date by the wearer's clock, and stays whole across midnight.
        Kind: it scores 1800, the day's best, and a main sleep needs 180.

    Wed 2027-03-03: 0m asleep
      No main sleep: 1h with no records.

    Thu 2027-03-04: 30h asleep
      Habit: none, with fewer than 3 main sleeps in the last 14 days.
      Main sleep: 30h asleep, Wed 2027-03-03 01:00 to Thu 2027-03-04 07:00 (UTC+00:00)
        Check: it spans 30h, so it may hide other nights.
        Date: it ended on this date by the wearer's clock, and stays whole across midnight.
        Kind: it scores 1800, the day's best, and a main sleep needs 180.

    Fri 2027-03-05: 0m asleep
      No main sleep: 1h with no records.

    Sat 2027-03-06: 30h asleep
      Habit: none, with fewer than 3 main sleeps in the last 14 days.
      Main sleep: 30h asleep, Fri 2027-03-05 01:00 to Sat 2027-03-06 07:00 (UTC+00:00)
        Check: it spans 30h, so it may hide other nights.
        Date: it ended on this date by the wearer's clock, and stays whole across midnight.
        Kind: it scores 1800, the day's best, and a main sleep needs 180.

    Sun 2027-03-07: 2h asleep
      Habit: usually 01:00 to 01:00 with 30h asleep, from 3 recent days.
      Main sleep: 2h asleep, Sun 13:00 to Sun 15:00 (UTC+00:00)
        Date: it ended on this date by the wearer's clock.
        Kind: it scores 240 (2h in the usual hours), the day's best, and a main sleep needs 240.

    Total: 92h asleep, in 4 main sleeps, 0 extra sleeps and 0 naps.

    """)
}
