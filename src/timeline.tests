import ./helpers { Small, span }
import ./spans { Instant }

fn record(state: State, start: Instant, end: Instant) -> Record {
  Record { state, span: span(start, end) }
}

fn unmarked(records: [Record]) -> Timeline { Timeline.of(records, Marks.of([])) }

test "repeated uploads count once, even if they're cut differently" {
  timeline = unmarked([
    record(:asleep, 0, 10),
    record(:asleep, 10, 20),
    record(:asleep, 5, 15),
    record(:asleep, 5, 15),
  ])

  expect timeline.asleep.spans == [span(0, 20)]
  expect timeline.repeated.spans == [span(5, 15)]
}

test "off the finger beats awake, which beats asleep" {
  timeline = unmarked([record(:off, 6, 12), record(:asleep, 0, 10), record(:awake, 4, 8)])
  expect timeline.breakdown([span(0, 15)])
    == Breakdown { asleep: 4, awake: 2, off: 6, unrecorded: 3 }
  expect timeline.overruled
    == [Overruled { span: span(4, 6), state: :awake }, Overruled { span: span(6, 10), state: :off }]
}

test "agrees with a model that looks at each second" (drawn: List<(State, Small, Small)>) {
  records = drawn.map(((state, start, extra)) => record(state, start, start + extra / 2 + 1))
  timeline = unmarked(records)
  for second in 0..20 {
    states = records.filter(one => one.span.start <= second < one.span.end).map(one => one.state)
    winner = [State.off, State.awake, State.asleep].first_where(state => states.has(state))
    expect timeline.breakdown([span(second, second + 1)]) == Breakdown {
      asleep: if winner == :asleep { 1 } else { 0 },
      awake: if winner == :awake { 1 } else { 0 },
      off: if winner == :off { 1 } else { 0 },
      unrecorded: if winner is none { 1 } else { 0 },
    }

    is_repeated = timeline.repeated.seconds_in(span(second, second + 1)) == 1
    expect is_repeated == (states.count(state => state == :asleep) > 1)

    overruled = timeline.overruled.first_where(one => one.span.start <= second < one.span.end)
    expect overruled?.state == if states.has(:asleep) and winner != :asleep { winner } else { none }
  }
}
