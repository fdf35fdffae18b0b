# Notes

## Rules that must always hold
1. Each minute that I slept is in the diary just once, in a listed sleep or in its day's "Dozes"
   line, however often it's uploaded or corrected, and even if my clock shows the same hour again.
   It's left out only if it's marked awake.
2. Time off my finger never counts as sleep, whatever the corrections say. Nor does time awake or
   with no records, unless it's marked asleep.
3. No diary day has two main sleeps, whatever the corrections say, and a day with a full sleep has
   one. So does a date on which I woke from a full sleep, unless `fix date` moved that sleep away.
4. Midnight never splits my sleep, and nor does a brief waking. Joining a broken night never changes
   my total time asleep, and no gap over 2 hours is joined unless I ask by `--max-gap`.
5. My sleep is on the date when I woke, or on the next if it was a full one that ended late. It
   never moves onto a date on which I woke from a full sleep, unless I wake near midnight. Both
   give way only to `fix date`.
6. The order of my uploads doesn't change my diary.
7. Every good line is taken into account, however short its record or long its text. A correction
   is either carried out and shown in my diary, or refused.
8. If every line is good, I get a diary, unless my time zone is missing or given two ways at once,
   or a correction is refused for one of the reasons in README.md.
9. The diary explains each join and each date, except those of a doze.
10. `--min-nap` never changes my dates, my main sleeps or my totals.
11. A listed sleep that spans over 24 hours says so, with both dates.
12. If my recorded sleep was overruled on a date with no main sleep, that entry says why.
13. My usual hours hold my usual length, up to 24 hours.

## Other rules

### Input
- One bad line refuses the whole input, with its file and line number, and no diary is printed.
- Lines end with LF or CR LF. A CR in the middle of a line is refused, even in a comment.
- A record must end after it starts. Times are whole seconds, in the years 1 to 9998.
- Two zones for one instant are refused even if their offsets agree.
- Named zones come from the copy of the tz database that's built into the program (version 2026f),
  and never the system's. So a country's new rules need a new build. Until then, give a fixed
  offset.
- If several corrections are at fault, one is named, of the first kind that has a fault.
- Marked time with no zone is refused in the same words as a record with none, with no line number.
- Records don't say when they were uploaded, so time that's recorded as both awake and off the
  finger is off the finger.

### Dates, habits and scores
- A sleep that ends just as a date begins, at 00:00 or as the clock jumps, has the new date. It
  isn't said to stay "whole across midnight" unless it crossed an earlier one.
- A sleep that `fix date` puts on the day before it ended doesn't count as a waking near midnight,
  for either date.
- A date that's lived twice is one diary day. If the wearer wakes from two full nights on it, one is
  the main sleep and the other is an extra sleep, so that later nights keep their true dates.
- Of two middle values, a median is the lower. Times of day are put in order along the shortest
  stretch of the clock that holds all the wakings, so 23:50 comes just before 00:10.
- A sleep during which the clock changed is compared with the usual hours by the clock at waking.
- If two sleeps tie for a day's best score, the earlier is the main one. Scores are rounded down
  to whole points first.

### The printed diary
- The diary runs from the first to the last date that has a sleep, or time awake or off the finger
  outside a sleep. A run of dates with no sleep is one entry, in which any marked time, overruled
  time or clock change is given with its date.
- A date with no main sleep says how long the wearer was awake, had the ring off or has no records.
- Marked time, overruled time and clock changes are listed on the date of the first sleep that they
  touch, or else on their own date. A clock change's own date is the one just before it, and it
  isn't listed if that's outside the diary.
- All overruled time has a "Not counted" line. Time that's recorded as both asleep and off the
  finger has one even if it's marked awake, beside its "Corrected" line.
- A mark is never a repeat, but time that two `asleep` records cover is still in "Repeats" when it's
  marked asleep.
- A broken night's "Joined" line ends "within the 2h limit for a broken night."
- A gap that's over the limit for a brief waking by two hours or less has a "Not joined" line, which
  names that limit. A split gap of any length has one that names the correction instead. The line
  goes below the sleep after the gap, so a doze has none.
- A "Clock" line gives only weekdays, however far the clock jumps, since no time elapses.
- Usual hours that last all 24 begin and end at the same time, as in "01:00 to 01:00".
- A `--min-nap` with a fraction of a second is shown rounded up, so `1.5s` folds a nap of 1s as
  "under 2s".
