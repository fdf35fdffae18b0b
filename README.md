# Nights From a Ring

This command turns a smart ring's fragmentary records into a sleep diary of nights and naps. It's
for a support team that's told a night has vanished or was counted twice. The diary explains each
join and each date, so that they can see why, and can correct it.

## Running it

The file `examples/night.txt` has a night that was partly uploaded twice, and a nap:

    zone   2027-03-01T12:00+01:00 Europe/Berlin
    asleep 2027-03-01T23:00+01:00 2027-03-02T03:00+01:00
    awake  2027-03-02T03:00+01:00 2027-03-02T03:10+01:00
    asleep 2027-03-02T03:10+01:00 2027-03-02T07:00+01:00
    asleep 2027-03-02T03:10+01:00 2027-03-02T07:00+01:00   # uploaded again
    asleep 2027-03-02T14:00+01:00 2027-03-02T14:30+01:00

From the project's top folder, build the program and give it that file:

    stet build
    tmp/main examples/night.txt

The second command prints this diary:

    Tue 2027-03-02: 8h 20m asleep
      Habit: none, with fewer than 3 main sleeps in the last 14 days.
      Main sleep: 7h 50m asleep, Mon 23:00 to Tue 07:00 (UTC+01:00)
        Joined: Tue 03:00 to Tue 03:10, 10m awake, within the 1h limit.
        Repeats: 3h 50m was uploaded more than once, and counts once.
        Date: it ended on this date by the wearer's clock, and stays whole across midnight.
        Kind: it scores 470, the day's best, and a main sleep needs 180.
      Nap: 30m asleep, Tue 14:00 to Tue 14:30 (UTC+01:00)
        Date: it ended on this date by the wearer's clock.
        Kind: it scores 30, and the day's main sleep scores 470.

    Total: 8h 20m asleep, in 1 main sleep, 0 extra sleeps and 1 nap.

For a longer one, with a night shift and a flight, give it `examples/week.txt`.

You can name any number of files for one wearer, in any order. With none, or with `-`, it reads
standard input. It has two options, each of which takes a length of time such as `90m` or `2h`:

- `--max-gap TIME` sets the longest gap that's joined within a sleep (see "How it decides").
- `--min-nap TIME` folds each day's shorter naps into one line (see "Dozes").

It exits with 1 for bad records or corrections, 2 for a bad option or an unreadable file, and 3 if
the diary couldn't be written (or quietly with 141, if a pipe's reader went away).

## The records

Each line of the input is a record, a zone or a correction, and a `#` begins a comment. A record
says that the wearer was `asleep` or `awake`, or had the ring `off`:

    zone   2027-03-01T12:00+01:00 Europe/Berlin
    asleep 2027-03-01T23:10+01:00 2027-03-02T02:00+01:00
    awake  2027-03-02T02:00+01:00 2027-03-02T02:10+01:00
    off    2027-03-02T02:10+01:00 2027-03-02T02:15+01:00   # off the finger
    asleep 2027-03-02T01:15Z      2027-03-02T06:00:30Z
    zone   2027-03-02T18:00Z      -05:00

A record has a start and an end, each with its offset from UTC. A `zone` line sets the wearer's
clock from that time on, to an IANA zone (with its daylight saving time) or to a fixed offset. There
must be one at or before the first record. A record's own offset only says when it happened, so an
old night that's uploaded again from another country keeps its date.

## How it decides

1. **What counts.** Time is sleep if a record says `asleep`, and none says `awake` or `off`. Lengths
   are real elapsed time, whatever the clock did.
2. **Joins.** Fragments at most an hour apart (or `--max-gap`) are one sleep, whether the wearer was
   awake, the ring was off or there are no records. The gap itself never counts. Then, from the
   earliest, each sleep joins the one before it, as that now stands, in a *broken night* if:
   - each has at least 2 hours asleep;
   - the gap is at most 2 hours;
   - and the result is at most 12 elapsed hours from start to end.

   If `--max-gap` is given, even as `1h`, it's the only limit, and no broken night is joined.
3. **Dates.** A sleep has the date on which it ended, by the wearer's clock. But a *full* sleep (4
   hours or more) that ends at 20:00 or later, on a date that already has one, moves to the next
   date in two cases:
   - No full sleep ends on the next date.
   - All that do end at 20:00 or later, and the wearer wakes near midnight: an earlier full sleep of
     its own date ended before 04:00 on that date, or was moved there.
4. **Habits.** These are learned from the last 7 dates that have a main sleep, in the previous 14
   days. With fewer than 3 there's no habit. Each date gives its sleep with the most time asleep
   (the earliest in a tie), or the one that a `fix main` chose. The usual hours and length are the
   medians of those sleeps, by the local clock. If the hours are shorter than the length, they end
   later, just enough to hold it, up to 24 hours.
5. **Main sleep.** A sleep scores a point for each minute asleep, and another for each of those in
   the usual hours. The day's best is its main sleep if it scores half the usual length, kept
   between 180 and 240 (180 with no habit). Any other full sleep is an *extra sleep*, and the rest
   are *naps*.

## When a night may be hidden

A stuck record or a mistyped year can make one sleep of many days. The records can't say where the
real nights were, so a long sleep is only flagged. It stays whole, and is dated, scored and used for
habits like any other. If a listed sleep is over 24 elapsed hours from start to end, the first line
below it is a "Check". In any line, a stretch that long has both its dates:

    Main sleep: 176h asleep, Mon 2027-03-01 23:00 to Tue 2027-03-09 07:00 (UTC+00:00)
      Check: it spans 176h, so it may hide other nights.

A "Not counted" or "marked awake" line is listed under one date, though its time may run into
others. So an entry with no main sleep ends by repeating each such line of another entry that covers
any time on its own dates, by the wearer's clock. They're in order of start, with "Corrected" first
in a tie:

    See Mon 2027-03-01: Not counted: 8h, Mon 23:00 to Tue 07:00 (UTC+00:00), recorded as both asleep and awake.

A date can have a main sleep and still lack its night, as when an evening sleep moves onto it. So if
it has one, and 3 hours or more of it were off the finger in all, by the wearer's clock, it has this
line just above "Habit":

    Off the finger: 9h of this date.

## Corrections

Support can overrule any of that with five more kinds of line, in any file and any order. They apply
in the order below, and a repeat counts once. Each is shown in the diary, even if it changes
nothing.

    fix asleep 2027-03-01T22:30+01:00 2027-03-01T23:10+01:00
    fix awake  2027-03-02T02:15+01:00 2027-03-02T03:30+01:00
    fix split  2027-03-02T03:00+01:00
    fix date   2027-03-01T23:30+01:00 2027-03-01
    fix main   2027-03-01T23:30+01:00

A sleep or a gap *holds* the times from its start up to, but not including, its end. A sleep holds
its joined gaps too.

- **asleep, awake.** That time is asleep, or awake, whatever the `asleep` and `awake` records say,
  or if there are none. Time off the finger stays so. Marked time needs a zone, as a record does,
  and gets a "Corrected" line, which marks of one kind share if they overlap or touch.
- **split.** The gap that holds the time isn't joined as a broken night, and its "Not joined" line
  says so. The sleep after it may still join the next.
- **date.** The sleep that holds the time goes whole on that date, and its "Date" line gives the one
  that it would have had. Later sleeps are dated by step 3, from the dates that earlier ones now
  have. One that's put on the day after it ended counts as moved there.
- **main.** The sleep that holds the time is its date's main sleep, and counts toward later habits.
  The day's "Kind" lines say so.

No diary is printed, and a correction at fault is named by its file and line, if:

- it's malformed;
- some time is marked both asleep and awake;
- a split isn't in a gap between fragments of sleep that's longer than a brief waking (1 hour, or
  `--max-gap`);
- no sleep holds the time of a date or a main;
- a date is over one day from the date on which its sleep ended;
- one sleep is given two different dates, or one date two different main sleeps;
- a main sleep would have under 90 minutes asleep.

## Dozes

A ring takes sitting still for sleep, so short naps can bury a night. With `--min-nap TIME`, a nap
with less than TIME asleep is a *doze*, and joined gaps don't count toward that. A doze has no lines
of its own, so its joins and date aren't explained. A day's dozes share one line, after its last
listed sleep:

    Dozes: 25m asleep, in 3 naps under 20m.

The option can be used with `--max-gap`. It only shortens the listing: dozes still count in the
day's heading, and as naps in "Total". A main or extra sleep is never a doze. Nor is a nap that has
a `fix date`, or that comes just after a split gap, since its own lines are what shows that
correction.

## Limits

- Corrections are checked on every run. So a later upload can get an old one refused, as when it
  fills the gap that was split. It can also change which sleep or date an old `fix date` or
  `fix main` applies to.
- A wrong `off` record can't be corrected.
- Only `zone` lines set the clock, so a missing or wrong one misdates nights. A `zone` line with a
  named zone for every record makes the program slow.
- A few minutes of false sleep can move a run of evening sleeps a day later. They can also take a
  broken night over 12 hours, and "Not joined" then names only the 1h limit.
- A file that's cut inside its last offset can be accepted, as when `+05:30` becomes `+05`.
- Joining files by `cat` can lose a line, if the file before it ends in a comment with no line end.
  Name the files instead.
- A habit takes days to follow a new shift. After a week of other hours, it changes on the fifth
  day. Until then, a nap in the old hours can be the main sleep in place of a longer sleep in the
  new ones.

The rule for a broken night is a guess. It looks only at lengths, and not at the time of day or the
wearer's habits, so it can be wrong either way:

- It joins a long nap to a night, as with 18:00 to 20:00 and 22:00 to 06:00, or to another nap. The
  result is dated, scored and used for habits like any sleep.
- It leaves a night in two if a part is under 2 hours, the waking is over 2 hours or the whole is
  over 12. If the waking is near midnight, the parts may then be on two dates.
- An early nap can use up the 12 hours. Of 17:00 to 19:00, 21:00 to 01:00 and 02:30 to 07:00, the
  first two are joined, and the last is left out.
- Any `--max-gap` turns it off, so `--max-gap 90m` splits a night at a 2-hour waking that the
  default would join.

## What's proved, and what's tested

The compiler checks the proofs for every input, and the tests try only some. To check both, run
`stet prove --thorough` and then `stet test --thorough --scripts`.

The proofs cover three stages: reading the lines, assembling the days and printing them. That the
command opens the right files, and hands all that it read to the next stage, is only tested.

**Reading.** These are proved, if the command succeeds:

- Each line of an input is read whole, however long it is. The standard library is trusted to split
  the input into lines.
- Every well-formed line is accepted, and no other. It adds exactly its record, zone or correction,
  however short the record is, and earlier lines are kept. Reading the times, dates and zones within
  a line is only tested.

**Assembling.** These are proved for any records, zones and corrections that were read:

- Assembling never crashes, given enough memory.
- The input is refused if a record or marked time comes before every `zone` line, two zones are
  given for one instant, or a correction has one of the faults above.
- Good input always gets a diary. This is proved only in part: each check of zones or corrections
  refuses nothing else. That nothing outside those checks refuses it is only tested.
- Every accepted correction is carried out, as "Corrections" describes.
- Each second of sleep is in the diary exactly once, however the records and marks repeat or
  overlap.
- No other time is in it. Time that any record calls off the finger is never sleep. Nor is time that
  one calls awake, unless it's marked asleep.
- A brief waking never splits a sleep. Nor does midnight, since each sleep goes into one day whole.
- No gap inside a sleep is over `--max-gap`, or over 2 hours without it.
- Broken nights are joined just as step 2 says, except across a split. That never changes the total
  time asleep.
- The wearer's clock follows the `zone` line that's in force, until four days after the last record
  or marked time. The tz database is trusted.
- A sleep has the date that step 3 gives it: the date of its waking, or in some cases the next, if
  it's a full sleep that ended at 20:00 or later. A `fix date` is at most a day from the waking.
- Step 3 never moves a sleep onto a date on which the wearer woke from a full sleep, unless they
  wake near midnight. That starts on a date when a full sleep ends before 04:00, or `fix date` puts
  one there from the day before. It lasts while each later date has a full sleep that ends on it,
  and none that ends before 20:00.
- A date on which the wearer woke from a full sleep has a main sleep, unless `fix date` moved that
  sleep away.
- No date appears twice, and a day has at most one main sleep. A day with a full sleep has one, and
  a sleep of under 90 minutes is never one.
- A habit's usual hours hold its usual length, up to 24 hours.
- Reordering or repeating the lines doesn't change the days, their sleeps or which is the main one.
  For the rest of the printed text, that's only tested.

**Printing.** These are proved, if the command succeeds:

- Each day is printed once, in order, under its own date. No date between the first and the last is
  left out, and a date with sleep is never shown as having none.
- Each sleep but a doze has one line, with its kind and its time asleep. A day with dozes, and no
  other, has one "Dozes" line, with the number and the time of all its sleeps that aren't listed.
- Dozes are just the naps described above. So a main or extra sleep is always listed, and so is
  every sleep without `--min-nap`, or with `0m`.
- Each day's total, and the diary's, is the sum of its sleeps, dozes included. `--min-nap` doesn't
  change the totals, the dates or the main sleeps.
- A day has a "Date" line for each listed sleep, and a "Joined" line for each of their joins. It has
  a "No main sleep" line just when it has none. What those lines go on to say is only tested.
- A listed sleep that spans over 24 hours has a "Check" line just below it, which gives that span.
  That its own line has both dates is only tested.
- An entry with no main sleep has a "See" line for each stretch of overruled or marked-awake time
  that's found on its dates and listed in another entry. Working out which time is on those dates is
  only tested, as are those lines' order and wording.

**The rest.** These are only tested:

- The messages for bad input, with the file and line that they name, and the exit codes.
- That each correction is shown in the printed diary, with or without `--min-nap`.
- The rest of the habits, the scores, and so which of a day's sleeps is the main one without a
  `fix main`.
- The weekdays, dates and clock times of each stretch, the reasons given for each sleep, and the
  counts of main sleeps, extra sleeps and naps.
- The "Off the finger" line.
- The diary's first and last dates, if they have no sleep, and the other lines below the heading of
  dates with no sleep.
- The "Repeats", "Corrected", "Not counted" and "Clock" lines. Which time was repeated, marked or
  not counted is proved. The length, the date and the reason that each line gives aren't.

Besides examples, the tests compare every byte of the printed diary with a slow model, over more
than a thousand random lives with shifts, travel, daylight saving time and several joining limits.
Another 500 have random corrections, whose refusals are compared too, and 300 of those are compared
again with dozes folded. The tests also run ten years of five-minute records, uploaded twice,
through the built program (2 million lines, in under a second). They run them again with every night
corrected, with dozes on every day, with every other night lost, and as one long sleep. In the code
that reads the lines and writes the text, overflow and indexes are checked at run time wherever they
aren't proved.
