// Decides which naps are dozes, which --min-nap folds into one line for each day.
import ./dating { Dated }
import ./diary { Day, Diary }
import ./spans { hour }

pub fn is_doze(diary: Diary, day: Day, position: Size, min_nap: Int) -> Bool {
  claim result == counts_as_doze(diary, day, position, min_nap)

  dated = day.sleeps[position]
  dated.sleep.seconds_asleep() < min_nap
    and day.kind(position) == :nap
    and not shows_correction(diary, dated)
}

// Every correction has to be shown, and a date or a split is shown only in the lines below a sleep.
fn shows_correction(diary: Diary, dated: Dated) -> Bool {
  dated.reason is :corrected(_) or (diary.gap_before(dated.sleep) is some(gap) and gap.is_split)
}

// A doze as README.md defines it, apart from the code's own test.
spec fn counts_as_doze(diary: Diary, day: Day, position: Int, min_nap: Int) -> Bool {
  opaque
  dated = day.sleeps.get(position) else return false
  is_nap = day.main?.position != position and dated.sleep.time_asleep() < 4 * hour
  follows_split = diary.timeline.asleep.gap_at(dated.sleep.start() - 1) is some(gap)
    and diary.splits.overlaps(gap)
  is_nap
    and dated.sleep.time_asleep() < min_nap
    and dated.date_given() is none
    and not follows_split
}

// Returns the positions of the sleeps before `end` that have their own lines.
pub spec fn listed_before(end: Int, diary: Diary, day: Day, min_nap: Int) -> [Int] {
  range_list(0, end).filter(at => not counts_as_doze(diary, day, at, min_nap))
}

// However large the limit, my main sleep and my full sleeps are listed. With none, all are.
pub proof fn only_naps_are_folded(diary: Diary, day: Day, position: Size, min_nap: Int) {
  require position < day.sleeps.size
  require day.main?.position == position
    or day.sleeps[position].sleep.time_asleep() >= 4 * hour
    or min_nap == 0
  claim listed_before(day.sleeps.size, diary, day, min_nap).has(position)

  prove day.sleeps[position].sleep.seconds_asleep() > 0
}
