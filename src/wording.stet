// How the diary writes lengths of time, clock times and dates. Seconds appear only if there are
// any.
import time { Date }
import zone
import ./spans { Instant, Span, day, hour, minute }
import ./timeline { Breakdown }
import ./wearer_clock { WearerClock, date_of }

// A length is its hours, minutes and seconds, without those that are zero.
pub spec fn length_text(seconds: Int) -> [u8] {
  if seconds == 0 { return "0m".bytes }
  parts = unit_text(seconds / 3600, 'h')
    + unit_text(seconds / 60 % 60, 'm')
    + unit_text(seconds % 60, 's')
  if parts.size > 0 { parts[1..] } else { [] }
}

spec fn unit_text(count: Int, unit: u8) -> [u8] {
  if count == 0 { [] } else { [' '] + signed_decimal(count) + [unit] }
}

pub fn length(seconds: Int) -> Text {
  require seconds >= 0
  claim result.bytes == length_text(seconds)

  var parts = List<Text>()
  if seconds >= hour { parts.push("{seconds / hour}h") }
  if seconds % hour >= minute or seconds == 0 { parts.push("{seconds % hour / minute}m") }
  if seconds % minute > 0 { parts.push("{seconds % minute}s") }
  parts.join(" ")
}

pub fn time_of_day(reading: Int) -> Text {
  seconds = reading.floor_mod(day)
  text = "{(seconds / hour).zero_pad(2)}:{(seconds % hour / minute).zero_pad(2)}"
  if seconds % minute == 0 { text } else { "{text}:{(seconds % minute).zero_pad(2)}" }
}

pub fn offset(seconds: Int) -> Text {
  "UTC{if seconds < 0 { "-" } else { "+" }}{time_of_day(seconds.abs())}"
}

pub fn weekday(on: Date) -> Text { zone.format("%a", on.start_of_day()) }

pub fn date(on: Date) -> Text {
  claim result.bytes.ends_with(time.date_text(on))

  "{weekday(on)} {on}"
}

pub fn day_and_time(reading: Int) -> Text { "{weekday(date_of(reading))} {time_of_day(reading)}" }

fn date_and_time(reading: Int) -> Text { "{date(date_of(reading))} {time_of_day(reading)}" }

// Writes a span by the wearer's clock. With offsets, a time that the clock shows twice is clear.
// One of over a day has its dates, since weekdays alone could make a week look like a night.
pub fn period(span: Span, clock: WearerClock, with_offsets: Bool) -> Text {
  (from, until) = (clock.reading_at(span.start), clock.reading_at(span.end))
  start = if span.is_over_a_day() { date_and_time(from) } else { day_and_time(from) }
  end = if span.is_over_a_day() { date_and_time(until) } else { day_and_time(until) }
  start_offset = clock.offset_at(span.start)
  end_offset = clock.offset_at(span.end)

  if start_offset != end_offset {
    return "{start} ({offset(start_offset)}) to {end} ({offset(end_offset)})"
  }

  if with_offsets { "{start} to {end} ({offset(end_offset)})" } else { "{start} to {end}" }
}

pub fn time_not_asleep(spent: Breakdown) -> Text {
  parts: [(Int, Str); 3] = [
    (spent.awake, "awake"),
    (spent.off, "off the finger"),
    (spent.unrecorded, "with no records"),
  ]

  parts.filter(part => part.0 > 0).map(((seconds, label)) => "{length(seconds)} {label}").join(", ")
}

expect [0, 59, 60, 3600, 3601, 90_060].map(length) == ["0m", "59s", "1m", "1h", "1h 1s", "25h 1m"]
expect [0, -60, 90_030].map(time_of_day) == ["00:00", "23:59", "01:00:30"]
expect [0, 20_700, -12_600].map(offset) == ["UTC+00:00", "UTC+05:45", "UTC-03:30"]
