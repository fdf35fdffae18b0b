# Reviews

## 2027-01-07, at 214cc66: no bug found

### What was tried
- **A second model,** written afresh in Python, on 10,000 random lives: 15 zones and offsets, the
  date line, clock changes at midnight, lengths at the edge of each rule, all five corrections, both
  options and shuffled lines. Dates, kinds, lengths, scores, dozes and totals agreed, as did which
  inputs are refused (1,169). Every accepted correction was shown.
- **Odd text:** about 40 ways to write a time, 27 zones and 21 values for each option, a byte-order
  mark, CR LF and the years 1 and 9998.
- **Files:** one given twice, a link, a folder, empty input, a line cut short, closed input and
  output, and a diary piped back in.
- **Size:** a million fragments as one sleep or as a million naps, 200,000 flights over the date
  line, and 100,000 corrections. Each took under 4 seconds. One slower case is last below.

### For the owner to decide
None of these breaks a written rule, but each was seen and could hurt a user. Times are in UTC,
after `zone 2027-01-01T00:00Z UTC`, unless they say otherwise.

1. **A later upload can move a whole night under an old `fix date`.** Support pins a nap of Monday
   21:30 to 22:00 to Monday. Then the night of 23:00 to 07:00 arrives and joins it. Monday now shows
   16h 30m with the night before, and Tuesday is gone. The "Date" line does say why.
2. **An old correction can block the whole diary.** Sleep of 22:00 to 01:00 and 02:30 to 07:00 has a
   `fix split` at 02:00. After an upload of 01:00 to 01:30 asleep, or with `--max-gap 2h`, no date
   is printed until that line is removed.
3. **Travel without a `zone` line misdates nights, with no warning.** A night recorded as Monday
   23:00+13:00 to Tuesday 07:00+13:00 is shown as Monday 10:00 to 18:00, on Monday.
4. **A wrong `off` record can't be corrected.** A night recorded as both asleep and off stays at 0m
   after `fix asleep`. The diary has both a "Corrected" and a "Not counted" line.
5. **A lost night may be explained on the day before.** With `asleep` from Monday 22:50 to 07:00 and
   `awake` from 23:00 to 07:00, "Not counted: 8h" is under Monday, beside the 10m nap. Tuesday,
   where support would look, says only "7h awake, 17h with no records".
6. **A night can still be cut in two,** as README.md warns. 19:00 to 23:30 and 01:31 to 06:00 are
   two main sleeps on two dates. With `--min-nap 2h`, the first part of 22:00 to 23:50 and 00:55 to
   07:00 is a doze on the day before. No correction joins them without counting some of the gap as
   sleep, though `fix date` can put them on one date.
7. **A doze hides its gap and its repeats.** With `--min-nap 30m`, a night that ends at 05:00 and a
   twice-uploaded 06:05 to 06:30 have no "Not joined" or "Repeats" line.
8. **One stuck record swallows many nights.** `asleep` from 1 March 23:00 to 9 March 07:00 is one
   main sleep of 176h, shown as "Mon 23:00 to Tue 07:00". A real night inside it shows only as a
   repeat.
9. **A date that's lived twice looks doubled.** Nights in Auckland and then Honolulu that both end
   on Tuesday at 07:00 give it 16h. The offsets and a "Clock" line explain it.
10. **A file cut inside its last offset can be accepted.** A night of 23:00+05:30 to 07:00+05:30,
    cut to `07:00+05`, counts as 8h 30m.
11. **Named `zone` lines are slow in bulk.** Ten years of five-minute records, each with its own
    `Europe/London` line, take 41 seconds. With `+00:00` they take half a second.

### What's called proved
README.md said more than the claims do in three places. Each slip below was made in a scratch copy,
and the claims of the changed function, and of `Diary.of` and `run`, were still proved. The program
has none of these slips.

- **Good input always gets a diary.** `dated_days` was made to refuse any input with over two
  sleeps, and to blame a line that doesn't exist. `Diary.of` claims to succeed just when
  `dated_days` does, and nothing says when that must succeed, or which refusal is passed on.
- **Each named file is read.** `run` was made to read standard input in place of each file.
- **Overruled time.** Its two reasons, awake and off the finger, were swapped.

## 2027-01-07, at 7ee872a: no bug found

This review looked where the one above didn't. It didn't check what README.md calls proved.

### What was tried
- **The explanations.** A new minute-by-minute model checked the "Joined", "Not joined", "Repeats",
  "Habit", "No main sleep", "Corrected", "Not counted" and "Clock" lines, and the date that each is
  under. It agreed on all of 3,434 random lives, with travel, marks, splits and corrected dates.
  Cutting their records into pieces, with other offsets, never changed a byte.
- **Every named zone,** through 2011, 2024, 2027, 2038 and 2100, against Python with the older tz
  database 2025b. Of 598, 583 agreed throughout. The other 15 (Morocco, Western Sahara, Cuba,
  Moldova and parts of Canada) differ only in the last three of those years. That looks like newer
  rules in 2026f, but there was no second copy of it to confirm that.
- **Input and output:** slow and non-blocking pipes, a named pipe, a full disk, 5,000 files with 64
  descriptors, a file name that isn't UTF-8, UTF-16, Unicode line ends and files joined by `cat`.
- **Size, in other shapes:** 300,000 records inside one stuck record, as many `fix main` lines for
  one sleep, and a year of 30-second records. Each took under a second.
- **Stories over several weeks:** a change of shift, false dozes beside real nights, and uploads
  that arrive after a correction. The owner's 23 cases also pass.

### For the owner to decide
Each follows the written rules, but was seen and could hurt a user. The numbers go on from the list
above, and the times are written in the same way. The first three matter most.

12. **A habit can lock onto a night worker's nap.** After a week of 23:00 to 07:00, a wearer naps
    from 02:00 to 04:45 at work and sleeps from 09:00 to 14:15 every day. The nap is in the old
    usual hours, so it wins, and then becomes the habit. Three weeks on, it's still the main sleep,
    and the 5h 15m is an extra one. Without the first week, the same days have the day sleep as
    their main one. `fix main` on the first four days cures it.
13. **A moved evening sleep can hide a lost night.** The wearer wakes on Tuesday at 07:00, sleeps
    from 16:00 to 20:30, and has the ring off from 22:45 to 09:00. The evening sleep becomes
    Wednesday's main sleep, and no line mentions the ring being off. If they instead sleep from
    03:10 to 07:00, that night is a "Nap".
14. **A later upload can turn an old `fix main` against another night.** With records only up to
    that evening sleep, it's on Wednesday, and a `fix main` on it changes nothing. Once Tuesday
    night arrives, the sleep goes back to Tuesday and takes the correction along. Monday's 8h night
    becomes an extra sleep.
15. **One doze can shift every later date.** A wearer sleeps from 15:00 to 23:00 each day. A doze
    from 23:55 to 00:05 on the first day joins that sleep, and counts as waking near midnight. All
    28 sleeps move a day later.
16. **A doze can cut a broken night in two, and the reason given misleads.** 21:00 to 01:00 and
    02:30 to 08:30 are one night. Add 09:00 to 09:05, and they're an extra sleep and a main one,
    even with `--min-nap 20m`. The line says "over the 1h limit", and not that the whole is now over
    12 hours.
17. **Dozes can chain two nights into one.** With five minutes asleep on each hour from 08:00 to
    22:00 on Tuesday, the nights on either side are one sleep, "Mon 23:00 to Wed 07:00". Tuesday has
    no entry.
18. **A mistyped mark erases many nights, and doesn't say so.** `fix awake` from 2 March 06:00 to 6
    March 07:00, in place of 2 March 07:00, removes four more nights. Their entry says only "79h
    awake, 16h with no records". The "Corrected: 97h" line is under 2 March, and gives only
    weekdays.
19. **A repeated upload with its own `zone` line can redate old nights.** Nights of 23:00 to 07:00
    in London are sent again under `zone 2027-03-01T23:00Z Pacific/Honolulu`, the time of the first
    record. Each moves a day earlier. A "Clock" line shows the change. The message for a missing
    zone suggests a line at just that time.
20. **Files joined by `cat` can lose a record, with no warning.** If one ends in a comment with no
    line end, the next one's first line becomes part of that comment. Naming the files is safe.
