import ./helpers { Small, span }

test "spans that overlap, touch or repeat are merged" {
  set = SpanSet.of([span(8, 9), span(0, 3), span(3, 5), span(1, 2), span(8, 9)])
  expect set.spans == [span(0, 5), span(8, 9)]
}

test "a hole can cut one span in two, or reach across several" {
  set = SpanSet.of([span(0, 10), span(12, 14), span(16, 20)])
  holes = SpanSet.of([span(2, 3), span(9, 17)])
  expect set.without(holes).spans == [span(0, 2), span(3, 9), span(17, 20)]
}

test "seconds_in agrees with counting each second" (pairs: List<(Small, Small)>, start: Small) {
  spans = pairs.map(((first, extra)) => span(first, first + extra / 3 + 1))
  var count = 0
  for second in start..start + 5 {
    if spans.any(one => one.start <= second < one.end) { count += 1 }
  }

  expect SpanSet.of(spans).seconds_in(span(start, start + 5)) == count
}
