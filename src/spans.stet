// Stretches of real time, and sets of them. Nothing here knows about clocks or dates, so an hour
// that a local clock shows twice is simply two different hours.

pub const minute = 60
pub const hour = 60 * minute
pub const day = 24 * hour

// Seconds since 1970 in UTC, in the years 0 to 9999.
pub type Instant = Int where -62_167_219_200 <= it <= 253_402_300_799

// No span is longer than this.
pub const longest = 10_000 * 366 * day

// It includes its start and not its end, so a span that begins as another ends shares no time with
// it.
pub data Span { start: Instant, end: Instant } where start < end

pub fn Span.seconds(self) -> Int { @end - @start }

pub fn Span.is_over_a_day(self) -> Bool { @seconds() > day }

pub spec fn Span.covers(self, instant: Int) -> Bool { @start <= instant < @end }

pub spec fn any_covers(spans: [Span], instant: Int) -> Bool {
  any span in spans { span.covers(instant) }
}

// The spans are in order, and no two of them overlap or touch.
pub spec fn are_apart(spans: [Span]) -> Bool {
  every j in 0..spans.size {
    every i in 0..j { spans[i].end < spans[j].start }
  }
}

// Returns the position of the item whose span covers this instant, if one does.
pub fn find_covering<T>(items: [T], instant: Int, span_of: fn(T) -> Span) -> Size? {
  proved require every j in 0..items.size {
    every i in 0..j { span_of(items[i]).end < span_of(items[j]).start }
  }

  claim if result is some(found) { found < items.size }
  claim every i in 0..items.size { span_of(items[i]).covers(instant) == (result == i) }

  position = items.partition_point(item => span_of(item).end <= instant)
  next = try items.get(position)
  if span_of(next).start <= instant { position } else { none }
}

// Spans that are apart can't add up to more than the time from the first to the last.
pub proof fn lengths_fit(spans: [Span]) {
  require spans.size > 0 and are_apart(spans)
  claim 0 < spans.sum(span => span.end - span.start) <= spans[spans.size - 1].end - spans[0].start

  if spans.size > 1 { lengths_fit(spans[..spans.size - 1]) }
}

// A set of instants. Adding the same time to it twice changes nothing.
pub type SpanSet { pub readonly spans: List<Span> }
  claim are_apart(@spans)

pub spec fn SpanSet.covers(self, instant: Int) -> Bool { any_covers(@spans, instant) }

spec fn SpanSet.has_gap(self, gap: Span) -> Bool {
  any i in 1..@spans.size {
    @spans[i - 1].end == gap.start and @spans[i].start == gap.end
  }
}

pub spec fn SpanSet.is_in_gap_over(self, seconds: Int, instant: Int) -> Bool {
  any gap: Span {
    @has_gap(gap) and gap.covers(instant) and gap.end - gap.start > seconds
  }
}

// There's only one way to write a set of instants.
pub proof fn same_cover(a: [Span], b: [Span]) {
  require are_apart(a) and are_apart(b)
  require every instant: Int { any_covers(a, instant) == any_covers(b, instant) }
  claim a == b

  prove every span in a { b.has(span) } by { is_in_both(span, a, b) }
  prove every span in b { a.has(span) } by { is_in_both(span, b, a) }
}

proof fn is_in_both(span: Span, a: [Span], b: [Span]) {
  require are_apart(a) and are_apart(b) and a.has(span)
  require every instant: Int { any_covers(a, instant) == any_covers(b, instant) }
  claim b.has(span)

  if b.first_where(each => each.covers(span.start)) is some(other) {
    prove not any_covers(a, span.start - 1) and not any_covers(a, span.end)
    prove not any_covers(b, other.end)
  }
}

// Returns the time that any of the spans covers. They may overlap, and come in any order.
pub fn SpanSet.of(spans: [Span]) -> SpanSet {
  claim every instant: Int { result.covers(instant) == any_covers(spans, instant) }

  sorted = spans.sorted_by(span => span.start)
  var merged = List<Span>()
  for at, span in sorted {
    invariant every done in merged {
      every i in at..sorted.size { done.start <= sorted[i].start }
    }

    invariant every instant: Int {
      any_covers(merged, instant) == any_covers(sorted[..at], instant)
    }

    if merged.last() is some(last) and span.start <= last.end {
      merged[merged.size - 1] = Span { start: last.start, end: max(last.end, span.end) }
    } else {
      merged.push(span)
    }
  }

  SpanSet { spans: merged }
}

// Returns the time that two or more of the spans cover.
pub fn SpanSet.of_overlaps(spans: [Span]) -> SpanSet {
  claim every instant: Int {
    result.covers(instant) == (spans.count(each => each.covers(instant)) >= 2)
  }

  sorted = spans.sorted_by(each => each.start)
  var overlaps = List<Span>(), latest_end = Int.min_value()
  for at, span in sorted {
    invariant every i in 0..at { sorted[i].end <= latest_end }
    invariant at == 0 and latest_end == Int.min_value()
      or any i in 0..at { sorted[i].end == latest_end }
    invariant every instant: Int {
      any_covers(overlaps, instant) == (sorted[..at].count(each => each.covers(instant)) >= 2)
    }

    if span.start < latest_end {
      overlaps.push(Span { start: span.start, end: min(span.end, latest_end) })
    }

    latest_end = max(latest_end, span.end)
  }

  SpanSet.of(overlaps)
}

pub fn SpanSet.overlaps(self, span: Span) -> Bool {
  claim result == any instant: Int { span.covers(instant) and @covers(instant) }

  next = @spans.get(@spans.partition_point(each => each.end <= span.start)) else return false
  prove if next.start < span.end { @covers(max(next.start, span.start)) }
  next.start < span.end
}

// Returns the gap between two of the spans that holds this instant, if one does.
pub fn SpanSet.gap_at(self, instant: Int) -> Span? {
  claim if result is some(gap) { @has_gap(gap) and gap.covers(instant) }
  claim every gap: Span {
    if @has_gap(gap) and gap.covers(instant) { result == gap }
  }

  position = @spans.partition_point(each => each.end <= instant)
  before = try @spans.get(position - 1)
  after = try @spans.get(position)
  if instant < after.start { Span { start: before.end, end: after.start } } else { none }
}

// Returns the time that's in either set.
pub fn SpanSet.union(self, other: SpanSet) -> SpanSet { SpanSet.of(@spans + other.spans) }

// Returns the time that's in both sets.
pub fn SpanSet.within(self, other: SpanSet) -> SpanSet { @without(@without(other)) }

// Returns the time that's in this set and not in the other.
pub fn SpanSet.without(self, other: SpanSet) -> SpanSet {
  claim every instant: Int {
    result.covers(instant) == (@covers(instant) and not other.covers(instant))
  }

  var kept = List<Span>()
  for at, span in @spans {
    invariant every done in kept {
      every i in at..@spans.size { done.end < @spans[i].start }
    }

    // The answer is already right for the spans that are done.
    invariant every instant: Int {
      any_covers(kept, instant) == (any_covers(@spans[..at], instant) and not other.covers(instant))
    }

    kept.append(other.gaps_in(span))
  }

  SpanSet { spans: kept }
}

// Returns the parts of `span` that aren't in the set.
fn SpanSet.gaps_in(self, span: Span) -> List<Span> {
  claim are_apart(result)
  claim every gap in result { span.start <= gap.start and gap.end <= span.end }
  claim every instant: Int {
    any_covers(result, instant) == (span.covers(instant) and not @covers(instant))
  }

  var gaps = List<Span>(), start = span.start
  var next = @spans.partition_point(each => each.end <= span.start)
  while next < @spans.size and @spans[next].start < span.end {
    invariant span.start <= start and are_apart(gaps)
    invariant every gap in gaps {
      span.start <= gap.start and gap.end < start and gap.end <= span.end
    }

    invariant every i in 0..next { @spans[i].end <= start }
    invariant every i in next..@spans.size { start < @spans[i].end }
    invariant every instant: Int {
      any_covers(gaps, instant)
        == (span.covers(instant) and instant < start and not @covers(instant))
    }

    hole = @spans[next]
    if start < hole.start { gaps.push(Span { start, end: hole.start }) }
    start = hole.end
    next += 1
  }

  if start < span.end { gaps.push(Span { start, end: span.end }) }
  gaps
}

// Returns how much of `span` is in the set.
pub fn SpanSet.seconds_in(self, span: Span) -> Int {
  span.seconds() - @gaps_in(span).sum(gap => gap.seconds())
}
