// Settles what the wearer was doing at each instant, from records that may repeat or disagree,
// and from the time that support has marked.
import ./corrections { Marks }
import ./records { Record, State }
import ./spans { Span, SpanSet }

pub spec fn is_reported(records: [Record], state: State, instant: Int) -> Bool {
  any record in records { record.state == state and record.span.covers(instant) }
}

// This is what counts as sleep.
pub spec fn was_asleep(records: [Record], marks: Marks, instant: Int) -> Bool {
  if is_reported(records, :off, instant) or marks.awake.covers(instant) { return false }
  marks.asleep.covers(instant)
    or (is_reported(records, :asleep, instant) and not is_reported(records, :awake, instant))
}

// Time that's called sleep, but that doesn't count because a record gives it this state.
pub data Overruled { span: Span, state: State }

pub data Timeline {
  asleep: SpanSet,
  awake: SpanSet,
  off: SpanSet,
  repeated: SpanSet,           // The time that two or more records call sleep.
  overruled: List<Overruled>,  // These are in order.
  marks: Marks,
}

pub fn Timeline.of(records: [Record], marks: Marks) -> Timeline {
  claim result.marks == marks
  claim every instant: Int {
    result.asleep.covers(instant) == was_asleep(records, marks, instant)
  }

  claim every instant: Int {
    result.off.covers(instant) == is_reported(records, :off, instant)
  }

  claim every instant: Int {
    result.awake.covers(instant)
      == ((is_reported(records, :awake, instant) or marks.awake.covers(instant))
        and not marks.asleep.covers(instant)
        and not is_reported(records, :off, instant))
  }

  claim every instant: Int {
    result.repeated.covers(instant)
      == (records.count(record => record.state == :asleep and record.span.covers(instant)) >= 2)
  }

  // Whatever is called sleep is either counted, listed as overruled or made awake by a mark.
  claim every instant: Int {
    (any each in result.overruled { each.span.covers(instant) })
      == ((is_reported(records, :asleep, instant) or marks.asleep.covers(instant))
        and not was_asleep(records, marks, instant)
        and (is_reported(records, :off, instant) or not marks.awake.covers(instant)))
  }

  sleep_records = spans_with(records, :asleep)
  called_sleep = SpanSet.of(sleep_records).union(marks.asleep)
  off = SpanSet.of(spans_with(records, :off))
  called_awake = SpanSet.of(spans_with(records, :awake)).union(marks.awake)
  awake = called_awake.without(marks.asleep).without(off)

  while_off = called_sleep.within(off)
  while_awake = called_sleep.within(awake).without(marks.awake)
  overruled = list_overruled(while_off, while_awake)

  Timeline {
    asleep: called_sleep.without(off).without(awake),
    awake,
    off,
    repeated: SpanSet.of_overlaps(sleep_records),
    overruled,
    marks,
  }
}

fn list_overruled(off: SpanSet, awake: SpanSet) -> List<Overruled> {
  claim every instant: Int {
    (any each in result { each.span.covers(instant) })
      == (off.covers(instant) or awake.covers(instant))
  }

  var overruled = off.spans.map(span => Overruled { span, state: :off })
  for span in awake.spans { overruled.push(Overruled { span, state: :awake }) }
  overruled.sort_by(each => each.span.start)
  overruled
}

pub proof fn order_is_ignored(a: [Record], b: [Record], marks: Marks) {
  require every record: Record { a.has(record) == b.has(record) }
  claim Timeline.of(a, marks).asleep == Timeline.of(b, marks).asleep

  spans.same_cover(Timeline.of(a, marks).asleep.spans, Timeline.of(b, marks).asleep.spans)
}

fn spans_with(records: [Record], state: State) -> List<Span> {
  claim every instant: Int {
    spans.any_covers(result, instant) == is_reported(records, state, instant)
  }

  claim every instant: Int {
    result.count(span => span.covers(instant))
      == records.count(record => record.state == state and record.span.covers(instant))
  }

  records.filter(record => record.state == state).map(record => record.span)
}

// How some time was spent, in seconds.
pub data Breakdown { asleep: Int, awake: Int, off: Int, unrecorded: Int }

pub fn Timeline.breakdown(self, parts: [Span]) -> Breakdown {
  asleep = parts.sum(part => @asleep.seconds_in(part))
  awake = parts.sum(part => @awake.seconds_in(part))
  off = parts.sum(part => @off.seconds_in(part))
  whole = parts.sum(part => part.seconds())
  Breakdown { asleep, awake, off, unrecorded: whole - asleep - awake - off }
}
