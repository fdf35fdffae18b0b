fn span(start: Instant, end: Instant) -> Span { Span { start, end } }

test "a gap at the limit is joined, and one a second longer isn't" {
  sleeps = join(SpanSet.of([span(0, 100), span(160, 200), span(261, 300)]), 60)
  expect sleeps.map(sleep => sleep.extent()) == [span(0, 200), span(261, 300)]
  expect sleeps.map(sleep => sleep.gaps()) == [[span(100, 160)], []]
}

test "a joined gap doesn't count as sleep" {
  sleeps = join(SpanSet.of([span(0, 100), span(160, 200), span(210, 220)]), 60)
  expect sleeps.map(sleep => sleep.seconds_asleep()) == [150]
}

expect join(SpanSet.of([]), 60).is_empty()
