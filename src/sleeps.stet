// Joins fragments of sleep across brief gaps. This happens in real time, before any date is chosen,
// so neither midnight nor a change of clocks can split a sleep.
import ./spans { Instant, Span, SpanSet }

// One night or nap. Only its fragments count as sleep, and never the gaps between them.
pub type Sleep { pub readonly fragments: List<Span> }
  claim @fragments.size > 0 and spans.are_apart(@fragments)

pub fn Sleep.of(fragment: Span) -> Sleep { Sleep { fragments: [fragment] } }

pub fn Sleep.start(self) -> Instant {
  claim @fragments.any(fragment => fragment.start == result)
  claim every fragment in @fragments { result <= fragment.start }

  @fragments[0].start
}

pub fn Sleep.end(self) -> Instant {
  claim @fragments.any(fragment => fragment.end == result)
  claim every fragment in @fragments { fragment.end <= result }

  @fragments[@fragments.size - 1].end
}

pub fn Sleep.extent(self) -> Span { Span { start: @start(), end: @end() } }

pub fn Sleep.seconds_asleep(self) -> Int {
  claim result == @fragments.sum(fragment => fragment.end - fragment.start)
  claim 0 < result <= @end() - @start()
  claim never panics

  proof spans.lengths_fit(@fragments)
  @fragments.sum(fragment => fragment.seconds())
}

// Returns the gaps that were joined across.
pub fn Sleep.gaps(self) -> List<Span> {
  List.filled_by(@fragments.size - 1, i => Span {
    start: @fragments[i].end,
    end: @fragments[i + 1].start,
  })
}

pub spec fn Sleep.times_counted(self, instant: Int) -> Int {
  @fragments.count(fragment => fragment.covers(instant))
}

pub spec fn times_counted(sleeps: [Sleep], instant: Int) -> Int {
  sleeps.sum(sleep => sleep.times_counted(instant))
}

// Returns the sleeps in order. Fragments are joined if they're at most `max_gap` seconds apart.
pub fn join(asleep: SpanSet, max_gap: Int) -> List<Sleep> {
  claim every instant: Int {
    times_counted(result, instant) == if asleep.covers(instant) { 1 } else { 0 }
  }

  claim every sleep in result {
    every fragment in sleep.fragments { asleep.spans.has(fragment) }
  }

  // A long gap is never joined, and a brief one never splits a sleep.
  claim every sleep in result { has_brief_gaps(sleep, max_gap) }
  claim every i in 1..result.size { result[i].start() - result[i - 1].end() > max_gap }

  var sleeps = List<Sleep>()
  for at, fragment in asleep.spans {
    invariant every instant: Int {
      times_counted(sleeps, instant) == asleep.spans[..at].count(each => each.covers(instant))
    }

    if sleeps.last() is some(last) and fragment.start - last.end() <= max_gap {
      sleeps[sleeps.size - 1].extend(fragment)
    } else {
      sleeps.push(Sleep.of(fragment))
    }
  }

  // The fragments are apart, so at most one of them covers any instant.
  prove every instant: Int {
    asleep.spans.count(each => each.covers(instant)) == if asleep.covers(instant) { 1 } else { 0 }
  }

  sleeps
}

fn Sleep.extend(edit self, fragment: Span) {
  require @end() < fragment.start
  claim @fragments == old @fragments + [fragment]

  @fragments.push(fragment)
}

spec fn has_brief_gaps(sleep: Sleep, max_gap: Int) -> Bool {
  every i in 1..sleep.fragments.size {
    sleep.fragments[i].start - sleep.fragments[i - 1].end <= max_gap
  }
}
