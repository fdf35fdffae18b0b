// Whole diaries in which a night may be hidden, by a stuck record or by time that was overruled.
import server/scenarios
import ../main { expect_diary }

test "a run of dates with no sleep gives its own remarks, and then repeats other dates'"
    with scenarios {
  input = """
    zone 2027-01-01T00:00Z +00:00
    asleep 2027-03-01T21:00Z 2027-03-02T07:00Z
    off 2027-03-01T22:00Z 2027-03-05T12:00Z
    asleep 2027-03-03T23:00Z 2027-03-04T07:00Z
    zone 2027-03-04T15:00Z +02:00
    asleep 2027-03-06T00:30+02:00 2027-03-06T08:00+02:00
    """

  expect_diary("", input, """
    Mon 2027-03-01: 1h asleep
      No main sleep: 2h off the finger, 21h with no records.
      Habit: none, with fewer than 3 main sleeps in the last 14 days.
      Nap: 1h asleep, Mon 21:00 to Mon 22:00 (UTC+00:00)
        Date: it ended on this date by the wearer's clock.
        Kind: it scores 60, and a main sleep needs 180.
      Not counted: 9h, Mon 22:00 to Tue 07:00 (UTC+00:00), recorded as both asleep and off the finger.

    Tue 2027-03-02 to Fri 2027-03-05: 0m asleep
      No main sleep: 84h off the finger, 10h with no records.
      On Thu 2027-03-04: Not counted: 8h, Wed 23:00 to Thu 07:00 (UTC+00:00), recorded as both asleep and off the finger.
      On Thu 2027-03-04: Clock: went forward 2h, from Thu 15:00 to Thu 17:00 (UTC+02:00).
      See Mon 2027-03-01: Not counted: 9h, Mon 22:00 to Tue 07:00 (UTC+00:00), recorded as both asleep and off the finger.

    Sat 2027-03-06: 7h 30m asleep
      Habit: none, with fewer than 3 main sleeps in the last 14 days.
      Main sleep: 7h 30m asleep, Sat 00:30 to Sat 08:00 (UTC+02:00)
        Date: it ended on this date by the wearer's clock.
        Kind: it scores 450, the day's best, and a main sleep needs 180.

    Total: 8h 30m asleep, in 1 main sleep, 0 extra sleeps and 1 nap.

    """)
}

test "a date with only a doze repeats a mark, and then the overruled time that ties with it"
    with scenarios {
  input = """
    zone 2027-01-01T00:00Z +00:00
    asleep 2027-03-01T15:00Z 2027-03-02T07:00Z
    off 2027-03-01T23:00Z 2027-03-02T02:00Z
    fix awake 2027-03-01T23:00Z 2027-03-02T07:00Z
    asleep 2027-03-02T14:00Z 2027-03-02T14:15Z
    """

  expect_diary("--min-nap 20m", input, """
    Mon 2027-03-01: 8h asleep
      Habit: none, with fewer than 3 main sleeps in the last 14 days.
      Main sleep: 8h asleep, Mon 15:00 to Mon 23:00 (UTC+00:00)
        Date: it ended on this date by the wearer's clock.
        Kind: it scores 480, the day's best, and a main sleep needs 180.
      Corrected: 8h, Mon 23:00 to Tue 07:00 (UTC+00:00), marked awake.
      Not counted: 3h, Mon 23:00 to Tue 02:00 (UTC+00:00), recorded as both asleep and off the finger.

    Tue 2027-03-02: 15m asleep
      No main sleep: 5h awake, 2h off the finger, 16h 45m with no records.
      Habit: none, with fewer than 3 main sleeps in the last 14 days.
      Dozes: 15m asleep, in 1 nap under 20m.
      See Mon 2027-03-01: Corrected: 8h, Mon 23:00 to Tue 07:00 (UTC+00:00), marked awake.
      See Mon 2027-03-01: Not counted: 3h, Mon 23:00 to Tue 02:00 (UTC+00:00), recorded as both asleep and off the finger.

    Total: 8h 15m asleep, in 1 main sleep, 0 extra sleeps and 1 nap.

    """)
}
