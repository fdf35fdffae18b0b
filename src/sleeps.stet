// Joins fragments of sleep across brief gaps, and then the parts of broken nights. This happens in
// real time, before any date is chosen, so neither midnight nor a change of clocks can split a
// sleep.
import ./spans { Instant, Span, SpanSet, hour }

// A broken night has a longer gap than a brief waking, so it takes a long sleep on either side.
pub const broken_night_gap = 2 * hour
const shortest_part = 2 * hour
const longest_night = 12 * hour

// One night or nap. Only its fragments count as sleep, and never the gaps between them.
pub type Sleep { pub readonly fragments: List<Span> }
  claim @fragments.size > 0 and spans.are_apart(@fragments)

pub fn Sleep.of(fragment: Span) -> Sleep { Sleep { fragments: [fragment] } }

pub fn Sleep.start(self) -> Instant {
  claim @fragments.any(fragment => fragment.start == result)
  claim every fragment in @fragments { result <= fragment.start }

  @fragments[0].start
}

pub fn Sleep.end(self) -> Instant {
  claim @fragments.any(fragment => fragment.end == result)
  claim every fragment in @fragments { fragment.end <= result }

  @fragments[@fragments.size - 1].end
}

pub fn Sleep.extent(self) -> Span { Span { start: @start(), end: @end() } }

// A sleep holds its joined gaps too, but not its end.
pub spec fn Sleep.holds(self, instant: Int) -> Bool { @start() <= instant < @end() }

pub spec fn are_in_order(sleeps: [Sleep]) -> Bool {
  every j in 0..sleeps.size {
    every i in 0..j { sleeps[i].end() < sleeps[j].start() }
  }
}

// What every claim means by a sleep's time asleep, in seconds.
pub spec fn Sleep.time_asleep(self) -> Int {
  @fragments.sum(fragment => fragment.end - fragment.start)
}

pub fn Sleep.seconds_asleep(self) -> Int {
  claim result == @time_asleep()
  claim 0 < result <= @end() - @start()
  claim never panics

  proof spans.lengths_fit(@fragments)
  @fragments.sum(fragment => fragment.seconds())
}

// Returns the gaps that were joined across.
pub fn Sleep.gaps(self) -> List<Span> {
  List.filled_by(@fragments.size - 1, i => Span {
    start: @fragments[i].end,
    end: @fragments[i + 1].start,
  })
}

pub spec fn Sleep.times_counted(self, instant: Int) -> Int {
  @fragments.count(fragment => fragment.covers(instant))
}

pub spec fn times_counted(sleeps: [Sleep], instant: Int) -> Int {
  sleeps.sum(sleep => sleep.times_counted(instant))
}

// Returns the longest gap that's joined whatever lies around it. `max_gap` is the user's, if any.
pub fn brief_gap(max_gap: Int?) -> Int { max_gap else hour }

// Returns the sleeps in order. If the user gives a `max_gap`, it's the only limit. `splits` has the
// gaps that mustn't be joined as a broken night.
pub fn of(asleep: SpanSet, max_gap: Int?, splits: SpanSet) -> List<Sleep> {
  claim are_in_order(result)
  claim every instant: Int {
    times_counted(result, instant) == if asleep.covers(instant) { 1 } else { 0 }
  }

  claim every sleep in result {
    every fragment in sleep.fragments { asleep.spans.has(fragment) }
  }

  // No gap over two hours is joined unless I ask, and a brief one never splits my sleep.
  claim every sleep in result { has_gaps_within(sleep, max_gap else (2 * 3600)) }
  claim are_apart_by(result, max_gap else 3600)

  // A split in a long gap is never inside a sleep.
  claim every sleep in result {
    every at: Int {
      if splits.covers(at) and asleep.is_in_gap_over(max_gap else 3600, at) { not sleep.holds(at) }
    }
  }

  // Broken nights are joined just if I give no limit.
  claim if max_gap is some(limit) {
    result == join(asleep, limit)
  } else {
    result == join_broken_nights(join(asleep, 3600), splits)
  }

  parts = join(asleep, brief_gap(max_gap))
  if max_gap is none { join_broken_nights(parts, splits) } else { parts }
}

// Returns the sleeps in order. Fragments are joined if they're at most `max_gap` seconds apart.
fn join(asleep: SpanSet, max_gap: Int) -> List<Sleep> {
  claim every instant: Int {
    times_counted(result, instant) == if asleep.covers(instant) { 1 } else { 0 }
  }

  claim every sleep in result {
    every fragment in sleep.fragments { asleep.spans.has(fragment) }
  }

  // A long gap is never joined, and a brief one never splits a sleep.
  claim every sleep in result { has_gaps_within(sleep, max_gap) }
  claim are_apart_by(result, max_gap)
  claim every sleep in result { crosses_no_gap_over(max_gap, sleep, asleep) }

  var sleeps = List<Sleep>()
  for at, fragment in asleep.spans {
    invariant every instant: Int {
      times_counted(sleeps, instant) == asleep.spans[..at].count(each => each.covers(instant))
    }

    invariant (at == 0) == sleeps.is_empty()
    invariant if at > 0 { sleeps[sleeps.size - 1].end() == asleep.spans[at - 1].end }

    if sleeps.last() is some(last) and fragment.start - last.end() <= max_gap {
      sleeps[sleeps.size - 1].add_fragment(fragment)
    } else {
      sleeps.push(Sleep.of(fragment))
    }
  }

  // The fragments are apart, so at most one of them covers any instant.
  prove every instant: Int {
    asleep.spans.count(each => each.covers(instant)) == if asleep.covers(instant) { 1 } else { 0 }
  }

  sleeps
}

// Joins each sleep to the one before it, as that now stands, if they make a broken night.
fn join_broken_nights(parts: [Sleep], splits: SpanSet) -> List<Sleep> {
  proved require are_apart_by(parts, 3600) and every part in parts { has_gaps_within(part, 3600) }

  // Joining never changes my total time asleep, or which time that is.
  claim result.sum(each => each.time_asleep()) == parts.sum(each => each.time_asleep())
  claim every instant: Int {
    times_counted(result, instant) == times_counted(parts, instant)
  }

  claim every sleep in result {
    every fragment in sleep.fragments {
      any part in parts { part.fragments.has(fragment) }
    }
  }

  claim every sleep in result { has_gaps_within(sleep, 2 * 3600) }
  claim are_apart_by(result, 3600)

  // No join crosses a split.
  claim every sleep in result { crosses_no_split(sleep, parts, splits) }

  // Whatever is joined is within the limits, and each sleep begins with a part that couldn't join.
  claim every sleep in result { parts.has(sleep) or is_broken_night(sleep, parts) }
  claim every i in 1..result.size {
    any part in parts {
      part.start() == result[i].start() and not can_join(result[i - 1], part, splits)
    }
  }

  var sleeps = List<Sleep>()
  for at, part in parts {
    invariant sleeps.sum(each => each.time_asleep()) == parts[..at].sum(each => each.time_asleep())
    invariant every instant: Int {
      times_counted(sleeps, instant) == times_counted(parts[..at], instant)
    }

    // The last sleep ends with the last part, so the gap that's judged is the one between parts.
    invariant (at == 0) == sleeps.is_empty()
    invariant if at > 0 { sleeps[sleeps.size - 1].end() == parts[at - 1].end() }

    if sleeps.last() is some(last) and are_one_broken_night(last, part, splits) {
      sleeps[sleeps.size - 1].add_sleep(part)
    } else {
      sleeps.push(part)
    }
  }

  sleeps
}

// These state the rule in README.md's numbers, apart from the code's constants and helpers.
spec fn can_join(earlier: Sleep, later: Sleep, splits: SpanSet) -> Bool {
  min(earlier.time_asleep(), later.time_asleep()) >= 2 * 3600
    and later.start() <= earlier.end() + 2 * 3600
    and later.end() <= earlier.start() + 12 * 3600
    and not any instant in earlier.end()..later.start() { splits.covers(instant) }
}

spec fn is_broken_night(sleep: Sleep, parts: [Sleep]) -> Bool {
  sleep.end() - sleep.start() <= 12 * 3600 and every fragment in sleep.fragments {
    any part in parts {
      part.fragments.has(fragment) and part.time_asleep() >= 2 * 3600
    }
  }
}

fn are_one_broken_night(earlier: Sleep, later: Sleep, splits: SpanSet) -> Bool {
  require earlier.end() < later.start()
  claim result == can_join(earlier, later, splits)

  earlier.seconds_asleep() >= shortest_part
    and later.seconds_asleep() >= shortest_part
    and later.start() - earlier.end() <= broken_night_gap
    and later.end() - earlier.start() <= longest_night
    and not splits.overlaps(Span { start: earlier.end(), end: later.start() })
}

fn Sleep.add_sleep(edit self, later: Sleep) {
  require @end() < later.start()
  claim @fragments == old @fragments + later.fragments

  @fragments.extend(later.fragments)
}

fn Sleep.add_fragment(edit self, fragment: Span) {
  require @end() < fragment.start
  claim @fragments == old @fragments + [fragment]

  @fragments.push(fragment)
}

spec fn are_apart_by(sleeps: [Sleep], max_gap: Int) -> Bool {
  every i in 1..sleeps.size { sleeps[i].start() - sleeps[i - 1].end() > max_gap }
}

pub spec fn has_gaps_within(sleep: Sleep, max_gap: Int) -> Bool {
  every i in 1..sleep.fragments.size {
    sleep.fragments[i].start - sleep.fragments[i - 1].end <= max_gap
  }
}

spec fn crosses_no_gap_over(max_gap: Int, sleep: Sleep, asleep: SpanSet) -> Bool {
  every i in 1..asleep.spans.size {
    (start, end) = (asleep.spans[i - 1].end, asleep.spans[i].start)
    end - start <= max_gap or sleep.end() <= start or end <= sleep.start()
  }
}

spec fn crosses_no_split(sleep: Sleep, parts: [Sleep], splits: SpanSet) -> Bool {
  every at: Int {
    if sleep.holds(at) and splits.covers(at) {
      any part in parts { part.holds(at) }
    }
  }
}
