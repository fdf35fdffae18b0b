// Whole diaries with --min-nap.
import server/scenarios
import ../main { expect_diary }

test "a short nap with a split or a date is listed, and the others are dozes" with scenarios {
  input = """
    zone 2027-01-01T00:00Z +00:00
    asleep 2027-03-01T23:00Z 2027-03-02T06:00Z
    asleep 2027-03-02T07:30Z 2027-03-02T07:40Z
    fix split 2027-03-02T07:00Z
    asleep 2027-03-02T13:00Z 2027-03-02T13:10Z
    asleep 2027-03-03T00:05Z 2027-03-03T00:20Z
    fix date 2027-03-03T00:10Z 2027-03-02
    """

  expect_diary("--min-nap 30m", input, """
    Tue 2027-03-02: 7h 35m asleep
      Habit: none, with fewer than 3 main sleeps in the last 14 days.
      Main sleep: 7h asleep, Mon 23:00 to Tue 06:00 (UTC+00:00)
        Date: it ended on this date by the wearer's clock, and stays whole across midnight.
        Kind: it scores 420, the day's best, and a main sleep needs 180.
      Nap: 10m asleep, Tue 07:30 to Tue 07:40 (UTC+00:00)
        Not joined: Tue 06:00 to Tue 07:30, 1h 30m with no records, by a correction.
        Date: it ended on this date by the wearer's clock.
        Kind: it scores 10, and the day's main sleep scores 420.
      Nap: 15m asleep, Wed 00:05 to Wed 00:20 (UTC+00:00)
        Date: set by a correction, where the rules give Wed 2027-03-03.
        Kind: it scores 15, and the day's main sleep scores 420.
      Dozes: 10m asleep, in 1 nap under 30m.

    Total: 7h 35m asleep, in 1 main sleep, 0 extra sleeps and 3 naps.

    """)
}
