// Settles what the wearer was doing at each instant, from records that may repeat or disagree.
import ./records { Record, State }
import ./spans { Span, SpanSet }

pub spec fn is_reported(records: [Record], state: State, instant: Int) -> Bool {
  any record in records { record.state == state and record.span.covers(instant) }
}

// This is what counts as sleep.
pub spec fn was_asleep(records: [Record], instant: Int) -> Bool {
  is_reported(records, :asleep, instant)
    and not is_reported(records, :awake, instant)
    and not is_reported(records, :off, instant)
}

// Time that a record calls sleep, but that doesn't count because another gives it this state.
pub data Overruled { span: Span, state: State }

pub data Timeline {
  asleep: SpanSet,
  awake: SpanSet,
  off: SpanSet,
  repeated: SpanSet,           // The time that two or more records call sleep.
  overruled: List<Overruled>,  // These are in order.
}

pub fn Timeline.of(records: [Record]) -> Timeline {
  claim every instant: Int {
    result.asleep.covers(instant) == was_asleep(records, instant)
  }

  claim every instant: Int {
    result.off.covers(instant) == is_reported(records, :off, instant)
  }

  claim every instant: Int {
    result.awake.covers(instant)
      == (is_reported(records, :awake, instant) and not is_reported(records, :off, instant))
  }

  claim every instant: Int {
    result.repeated.covers(instant)
      == (records.count(record => record.state == :asleep and record.span.covers(instant)) >= 2)
  }

  // Whatever a record calls sleep is either counted or listed as overruled.
  claim every instant: Int {
    (any each in result.overruled { each.span.covers(instant) })
      == (is_reported(records, :asleep, instant) and not was_asleep(records, instant))
  }

  sleep_records = spans_with(records, :asleep)
  called_sleep = SpanSet.of(sleep_records)
  off = SpanSet.of(spans_with(records, :off))
  awake = SpanSet.of(spans_with(records, :awake)).without(off)

  var overruled = called_sleep.within(off).spans.map(span => Overruled { span, state: :off })
  for span in called_sleep.within(awake).spans { overruled.push(Overruled { span, state: :awake }) }
  overruled.sort_by(each => each.span.start)

  Timeline {
    asleep: called_sleep.without(off).without(awake),
    awake,
    off,
    repeated: SpanSet.of_overlaps(sleep_records),
    overruled,
  }
}

pub proof fn order_is_ignored(a: [Record], b: [Record]) {
  require every record: Record { a.has(record) == b.has(record) }
  claim Timeline.of(a).asleep == Timeline.of(b).asleep

  spans.same_cover(Timeline.of(a).asleep.spans, Timeline.of(b).asleep.spans)
}

fn spans_with(records: [Record], state: State) -> List<Span> {
  claim every instant: Int {
    spans.any_covers(result, instant) == is_reported(records, state, instant)
  }

  claim every instant: Int {
    result.count(span => span.covers(instant))
      == records.count(record => record.state == state and record.span.covers(instant))
  }

  records.filter(record => record.state == state).map(record => record.span)
}

// How some time was spent, in seconds.
pub data Breakdown { asleep: Int, awake: Int, off: Int, unrecorded: Int }

pub fn Timeline.breakdown(self, parts: [Span]) -> Breakdown {
  asleep = parts.sum(part => @asleep.seconds_in(part))
  awake = parts.sum(part => @awake.seconds_in(part))
  off = parts.sum(part => @off.seconds_in(part))
  whole = parts.sum(part => part.seconds())
  Breakdown { asleep, awake, off, unrecorded: whole - asleep - awake - off }
}
