// What the wearer's clock showed at each instant, through travel and daylight saving time.
//
// Only zone settings decide this. The offsets that records are written with don't, because a phone
// that has traveled may upload an old night again with its new offset.
import time { Date }
import ./records { Uploads, ZoneSetting }
import ./spans { Instant, Span, day }

// Offsets are in seconds east of UTC. No zone's is as much as a day.
pub data Change { at: Instant, before: Int, after: Int }

pub type WearerClock { first_offset: Int, pub readonly changes: List<Change> }

pub type ZoneProblem = missing(at: Instant) | conflicting(at: Instant, first: Text, second: Text)

pub fn WearerClock.of(uploads: Uploads) -> WearerClock {
  settings = distinct_settings(uploads.settings)
  first = uploads.records.min_by(record => record.span.start)
    else return WearerClock { first_offset: 0, changes: [] }

  if settings.is_empty() or first.span.start < settings[0].at {
    fail ZoneProblem.missing(first.span.start)
  }

  // The diary reads the clock until the end of its last date, which may be after the last record.
  last = uploads.records.max_by(record => record.span.end) else panic("there is a record")
  horizon = last.span.end + 4 * day

  var clock: WearerClock? = none
  for index, setting in settings {
    until = min(settings.get(index + 1)?.at else horizon, horizon)
    for (at, offset) in offsets_under(setting, until) {
      if edit clock is some(running) {
        running.set(at, offset)
      } else {
        clock = WearerClock { first_offset: offset, changes: [] }
      }
    }
  }

  clock else panic("the first setting is before the horizon")
}

// Returns the settings in order, without repeats.
fn distinct_settings(settings: [ZoneSetting]) -> List<ZoneSetting> {
  var sorted = settings.sorted_by(setting => (setting.at, setting.name[..]))
  sorted.dedup()
  for i in 1..sorted.size {
    if sorted[i - 1].at == sorted[i].at {
      fail ZoneProblem.conflicting(sorted[i].at, sorted[i - 1].name, sorted[i].name)
    }
  }

  sorted
}

// Returns each offset that the setting's zone has before `until`, with the instant that it begins.
fn offsets_under(setting: ZoneSetting, until: Instant) -> List<(Instant, Int)> {
  rules = records.find_zone(setting.name) else panic("zones are checked as they're read")
  var offsets = List<(Instant, Int)>(), moment = Moment.from_seconds(setting.at)
  while moment.seconds() < until {
    offsets.push((moment.seconds(), rules.offset_at(moment).seconds))
    moment = rules.next_change(moment) else break
  }

  offsets
}

fn WearerClock.set(edit self, at: Instant, offset: Int) {
  before = @offset_after(@changes.size)
  if offset != before { @changes.push(Change { at, before, after: offset }) }
}

fn WearerClock.offset_after(self, change_count: Size) -> Int {
  if change_count == 0 { @first_offset } else { @changes[change_count - 1].after }
}

fn WearerClock.changes_until(self, instant: Int) -> Size {
  @changes.partition_point(change => change.at <= instant)
}

pub fn WearerClock.offset_at(self, instant: Instant) -> Int {
  @offset_after(@changes_until(instant))
}

// Returns what the clock showed, as seconds since it would have shown the start of 1970.
pub fn WearerClock.reading_at(self, instant: Instant) -> Int { instant + @offset_at(instant) }

pub fn WearerClock.date_at(self, instant: Instant) -> Date { date_of(@reading_at(instant)) }

pub fn date_of(reading: Int) -> Date { Date.from_day_number(reading.floor_div(day)) }

// Returns the changes that come after the span's start, up to and including its end.
pub fn WearerClock.changes_in(self, span: Span) -> [Change] {
  @changes[@changes_until(span.start)..@changes_until(span.end)]
}

// Returns all the time during which the clock showed one of these dates. Travel can break it into
// pieces, or leave none of it.
pub fn WearerClock.time_on(self, first: Date, last: Date) -> List<Span> {
  opening = first.day_number() * day
  closing = (last.day_number() + 1) * day

  var pieces = List<Span>()
  for count in @changes_until(opening - day)..=@changes_until(closing + day) {
    offset = @offset_after(count)
    var start = opening - offset, end = closing - offset
    if count > 0 { start = max(start, @changes[count - 1].at) }
    if count < @changes.size { end = min(end, @changes[count].at) }
    if start < end { pieces.push(Span { start, end }) }
  }

  pieces
}
