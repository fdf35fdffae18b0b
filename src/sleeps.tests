import ./helpers { span }

// Takes the lengths of fragments and gaps by turns, and returns how many fragments each sleep has.
fn grouped(lengths: [Int], max_gap: Int? = none, splits: [Instant] = []) -> List<Int> {
  var fragments = List<Span>(), at = 0
  for i, length in lengths {
    if i % 2 == 0 { fragments.push(span(at, at + length)) }
    at += length
  }

  asleep = SpanSet.of(fragments)
  gaps = splits.map(split => asleep.gap_at(split) else panic("a split is in a gap"))
  of(asleep, max_gap, SpanSet.of(gaps)).map(sleep => sleep.fragments.size)
}

test "a gap at the limit is joined, and one a second longer isn't" {
  sleeps = join(SpanSet.of([span(0, 100), span(160, 200), span(261, 300)]), 60)
  expect sleeps.map(sleep => sleep.extent()) == [span(0, 200), span(261, 300)]
  expect sleeps.map(sleep => sleep.gaps()) == [[span(100, 160)], []]
}

test "a joined gap doesn't count as sleep" {
  sleeps = join(SpanSet.of([span(0, 100), span(160, 200), span(210, 220)]), 60)
  expect sleeps.map(sleep => sleep.seconds_asleep()) == [150]
}

expect join(SpanSet.of([]), 60).is_empty()

test "a broken night is joined at each of its limits, and not a second past any" {
  expect grouped([2 * hour, 2 * hour, 2 * hour]) == [2]
  expect grouped([2 * hour - 1, 2 * hour, 2 * hour]) == [1, 1]
  expect grouped([2 * hour, 2 * hour + 1, 2 * hour]) == [1, 1]
  expect grouped([2 * hour, 2 * hour, 2 * hour - 1]) == [1, 1]
  expect grouped([5 * hour, 2 * hour, 5 * hour]) == [2]
  expect grouped([5 * hour, 2 * hour, 5 * hour + 1]) == [1, 1]
}

test "brief gaps are joined first, and don't count toward a part's two hours" {
  expect grouped([3 * hour, 2 * hour, hour, hour, hour]) == [3]
  expect grouped([3 * hour, 2 * hour, hour, hour, hour - 1]) == [1, 2]
  expect grouped([3 * hour, 2 * hour, 3 * hour, hour, 4 * hour]) == [1, 2]
}

test "parts are joined from the earliest, until the night is full" {
  expect grouped(List.filled(13, 2 * hour)) == [3, 3, 1]
  expect grouped([2 * hour, 2 * hour, 4 * hour, 2 * hour, 4 * hour]) == [2, 1]
}

test "a limit that's given is the only one" {
  expect grouped([3 * hour, hour + 1, 3 * hour], hour) == [1, 1]
  expect grouped([9 * hour, 3 * hour, hour], 3 * hour) == [2]
}

test "a split keeps its gap from being joined, and the sleep after it may join the next" {
  night = List.filled(5, 2 * hour)
  expect grouped(night, splits: [each(2 * hour, 4 * hour - 1)]) == [1, 2]
  expect grouped(night, splits: [6 * hour]) == [2, 1]
  expect grouped(night, splits: [3 * hour, 7 * hour]) == [1, 1, 1]
}
