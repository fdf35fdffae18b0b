# Reviews

## 2027-01-07, at 214cc66: no bug found

### What was tried
- **A second model,** written afresh in Python, on 10,000 random lives: 15 zones and offsets, the
  date line, clock changes at midnight, lengths at the edge of each rule, all five corrections, both
  options and shuffled lines. Dates, kinds, lengths, scores, dozes and totals agreed, as did which
  inputs are refused (1,169). Every accepted correction was shown.
- **Odd text:** about 40 ways to write a time, 27 zones and 21 values for each option, a byte-order
  mark, CR LF and the years 1 and 9998.
- **Files:** one given twice, a link, a folder, empty input, a line cut short, closed input and
  output, and a diary piped back in.
- **Size:** a million fragments as one sleep or as a million naps, 200,000 flights over the date
  line, and 100,000 corrections. Each took under 4 seconds. One slower case is last below.

### For the owner to decide
None of these breaks a written rule, but each was seen and could hurt a user. Times are in UTC,
after `zone 2027-01-01T00:00Z UTC`, unless they say otherwise.

1. **A later upload can move a whole night under an old `fix date`.** Support pins a nap of Monday
   21:30 to 22:00 to Monday. Then the night of 23:00 to 07:00 arrives and joins it. Monday now shows
   16h 30m with the night before, and Tuesday is gone. The "Date" line does say why.
2. **An old correction can block the whole diary.** Sleep of 22:00 to 01:00 and 02:30 to 07:00 has a
   `fix split` at 02:00. After an upload of 01:00 to 01:30 asleep, or with `--max-gap 2h`, no date
   is printed until that line is removed.
3. **Travel without a `zone` line misdates nights, with no warning.** A night recorded as Monday
   23:00+13:00 to Tuesday 07:00+13:00 is shown as Monday 10:00 to 18:00, on Monday.
4. **A wrong `off` record can't be corrected.** A night recorded as both asleep and off stays at 0m
   after `fix asleep`. The diary has both a "Corrected" and a "Not counted" line.
5. **A lost night may be explained on the day before.** With `asleep` from Monday 22:50 to 07:00 and
   `awake` from 23:00 to 07:00, "Not counted: 8h" is under Monday, beside the 10m nap. Tuesday,
   where support would look, says only "7h awake, 17h with no records".
6. **A night can still be cut in two,** as README.md warns. 19:00 to 23:30 and 01:31 to 06:00 are
   two main sleeps on two dates. With `--min-nap 2h`, the first part of 22:00 to 23:50 and 00:55 to
   07:00 is a doze on the day before. No correction joins them without counting some of the gap as
   sleep, though `fix date` can put them on one date.
7. **A doze hides its gap and its repeats.** With `--min-nap 30m`, a night that ends at 05:00 and a
   twice-uploaded 06:05 to 06:30 have no "Not joined" or "Repeats" line.
8. **One stuck record swallows many nights.** `asleep` from 1 March 23:00 to 9 March 07:00 is one
   main sleep of 176h, shown as "Mon 23:00 to Tue 07:00". A real night inside it shows only as a
   repeat.
9. **A date that's lived twice looks doubled.** Nights in Auckland and then Honolulu that both end
   on Tuesday at 07:00 give it 16h. The offsets and a "Clock" line explain it.
10. **A file cut inside its last offset can be accepted.** A night of 23:00+05:30 to 07:00+05:30,
    cut to `07:00+05`, counts as 8h 30m.
11. **Named `zone` lines are slow in bulk.** Ten years of five-minute records, each with its own
    `Europe/London` line, take 41 seconds. With `+00:00` they take half a second.

### What's called proved
README.md said more than the claims do in three places. Each slip below was made in a scratch copy,
and the claims of the changed function, and of `Diary.of` and `run`, were still proved. The program
has none of these slips.

- **Good input always gets a diary.** `dated_days` was made to refuse any input with over two
  sleeps, and to blame a line that doesn't exist. `Diary.of` claims to succeed just when
  `dated_days` does, and nothing says when that must succeed, or which refusal is passed on.
- **Each named file is read.** `run` was made to read standard input in place of each file.
- **Overruled time.** Its two reasons, awake and off the finger, were swapped.
