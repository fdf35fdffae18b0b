# Notes

## Open questions about the spec
SPEC.md is a short brief, so these were decided here. The owner may want them otherwise.

- **What does the ring's export look like?** No format is given. The program reads one line of text
  for each record, for one wearer at a time.
- **Which upload is right when two disagree?** Records don't say when they were uploaded, so the
  cautious reading wins: off the finger beats awake, and awake beats asleep. A later upload can't
  turn a waking back into sleep. The diary lists all the time that was overruled.
- **How brief is a brief waking?** Up to an hour, unless the command is told otherwise. This and the
  thresholds for a main sleep are judgments, and weren't fitted to real wearers' data.
- **Is a date that's lived twice one diary day or two?** One. Someone who crosses the date line
  eastward can wake from two full nights on the same date. One is the main sleep, and the other is
  listed and counted as an extra sleep, so that later nights keep their true dates.

## Rules that must always hold
1. No minute is counted twice, however often it's uploaded, and even if my clock shows the same hour
   again.
2. Time off my finger never counts as sleep, and nor does time awake or with no records.
3. My sleep never vanishes: every minute that I slept is in the diary.
4. Each diary day has at most one main sleep, and a day with a full night's sleep has one.
5. Midnight never splits my sleep, and nor does a brief waking.
6. The order of my uploads doesn't change my diary.
7. The diary explains each join and each date.
