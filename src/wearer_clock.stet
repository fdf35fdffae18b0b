// What the wearer's clock showed at each instant, through travel and daylight saving time.
//
// Only zone settings decide this. The offsets that records are written with don't, because a phone
// that has traveled may upload an old night again with its new offset.
import time { Date }
import zone { OffsetSeconds }
import ./records { Uploads, ZoneSetting }
import ./spans { Instant, Span, day }

// Offsets are in seconds east of UTC. No zone's is as much as a day.
pub data Change { at: Instant, before: OffsetSeconds, after: OffsetSeconds }

pub type WearerClock { first_offset: OffsetSeconds, pub readonly changes: List<Change> }
  claim every j in 0..@changes.size {
    every i in 0..j { @changes[i].at < @changes[j].at }
  }

// The offset that the clock has at an instant.
pub spec fn WearerClock.offset(self, instant: Int) -> Int {
  latest_offset(@first_offset, @changes, instant)
}

spec fn latest_offset(first: Int, changes: [Change], instant: Int) -> Int {
  last = changes.last() else return first
  if last.at <= instant {
    last.after
  } else {
    latest_offset(first, changes[..changes.size - 1], instant)
  }
}

pub type ZoneProblem = missing(at: Instant) | conflicting(at: Instant, first: Text, second: Text)

// Every record, and all marked time, has a zone setting at or before its start.
pub spec fn has_zone_in_time(uploads: Uploads) -> Bool {
  every span: Span {
    if uploads.describes(span) {
      any setting in uploads.settings { setting.at <= span.start }
    }
  }
}

pub spec fn has_conflict(settings: [ZoneSetting]) -> Bool {
  any one in settings {
    any other in settings { one.at == other.at and one.name != other.name }
  }
}

// It's the latest of the settings at or before this instant.
spec fn is_in_force(setting: ZoneSetting, settings: [ZoneSetting], instant: Int) -> Bool {
  setting.at <= instant and every other in settings { other.at <= setting.at or instant < other.at }
}

spec fn zone_has(name: Str, instant: Instant, offset: Int) -> Bool {
  opaque
  records.find_zone(name) is some(rules)
    and rules.offset_at(Moment.from_seconds(instant)).seconds == offset
}

// Until four days after the last record or mark, the clock has the offset of the zone in force.
pub spec fn WearerClock.follows(self, uploads: Uploads) -> Bool {
  every instant: Instant {
    every setting in uploads.settings {
      if is_in_force(setting, uploads.settings, instant)
          and any span: Span { uploads.describes(span) and instant < span.end + 4 * day } {
        zone_has(setting.name, instant, @offset(instant))
      }
    }
  }
}

pub fn WearerClock.of(uploads: Uploads) -> WearerClock {
  claim succeeds == (has_zone_in_time(uploads) and not has_conflict(uploads.settings))
  claim if succeeds { result.follows(uploads) }
  claim never panics

  settings = distinct_settings(uploads.settings)
  described = uploads.spans()
  first = described.min_by(span => span.start)
    else return WearerClock { first_offset: 0, changes: [] }

  if settings.is_empty() or first.start < settings[0].at { fail ZoneProblem.missing(first.start) }

  // The diary reads the clock until the end of its last date, which may be after the last record.
  last = described.max_by(span => span.end) else panic("there is a span")
  prove every instant: Instant {
    every setting in uploads.settings {
      if is_in_force(setting, uploads.settings, instant) {
        settings.has(setting) and is_in_force(setting, settings, instant)
      }
    }
  }

  WearerClock.following(settings, last.end + 4 * day)
}

pub proof fn order_is_ignored(a: Uploads, b: Uploads) {
  require a.has_same_lines(b)
  claim if WearerClock.of(a) returns clock { WearerClock.of(b) == clock }

  prove every span: Span { a.describes(span) == b.describes(span) }
  prove has_zone_in_time(a) == has_zone_in_time(b)

  if distinct_settings(a.settings) returns first and distinct_settings(b.settings) returns second {
    same_members_sorted(first, second, (x, y) => x.at < y.at)
  }
}

spec fn are_in_order(settings: [ZoneSetting]) -> Bool {
  every j in 0..settings.size {
    every i in 0..j { settings[i].at < settings[j].at }
  }
}

// Returns the settings in order, without repeats.
fn distinct_settings(settings: [ZoneSetting]) -> List<ZoneSetting> {
  claim fails == has_conflict(settings)
  claim if succeeds { are_in_order(result) }
  claim if succeeds {
    every setting: ZoneSetting { result.has(setting) == settings.has(setting) }
  }

  var distinct = List<ZoneSetting>()
  sorted = settings.sorted_by(setting => (setting.at, setting.name[..]))
  for at, setting in sorted {
    invariant are_in_order(distinct)
    invariant every kept in distinct { sorted[..at].has(kept) }
    invariant every i in 0..at { distinct.has(sorted[i]) }

    if distinct.last() is some(last) and last.at == setting.at {
      if last.name != setting.name {
        fail ZoneProblem.conflicting(last.at, last.name, setting.name)
      }
    } else {
      distinct.push(setting)
    }
  }

  distinct
}

fn WearerClock.following(settings: [ZoneSetting], horizon: Instant) -> WearerClock {
  proved require settings.size > 0 and are_in_order(settings)
  proved require every setting in settings { records.find_zone(setting.name) is not none }
  claim never panics
  claim every instant: Instant {
    every setting in settings {
      if is_in_force(setting, settings, instant) and instant < horizon {
        zone_has(setting.name, instant, result.offset(instant))
      }
    }
  }

  first_offset = zone_of(settings[0]).offset_at(Moment.from_seconds(settings[0].at)).seconds
  var clock = WearerClock { first_offset, changes: [] }
  for index, setting in settings {
    invariant every change in clock.changes {
      every i in index..settings.size { change.at < settings[i].at }
    }

    // The clock is already right wherever an earlier setting is in force.
    invariant every instant: Instant {
      every i in 0..index {
        if is_in_force(settings[i], settings, instant) and instant < horizon {
          zone_has(settings[i].name, instant, clock.offset(instant))
        }
      }
    }

    clock.follow(setting, min(settings.get(index + 1)?.at else horizon, horizon))
  }

  clock
}

fn zone_of(setting: ZoneSetting) -> zone.Zone {
  records.find_zone(setting.name) else panic("zones are checked as they're read")
}

// Adds each change that the setting and its zone's rules make before `until`.
fn WearerClock.follow(edit self, setting: ZoneSetting, until: Instant) {
  proved require every change in @changes { change.at < setting.at }
  claim every change in @changes { change.at < max(setting.at, until) }
  claim every instant: Instant {
    if instant < setting.at { @offset(instant) == (old self).offset(instant) }
  }

  claim every instant: Instant {
    if setting.at <= instant < until { zone_has(setting.name, instant, @offset(instant)) }
  }

  rules = zone_of(setting)
  var at: Int = setting.at
  while at < until {
    invariant setting.at <= at

    // Each new change can go at the end of the list.
    invariant every change in @changes { change.at < at and change.at < max(setting.at, until) }

    // Nothing before the setting has changed.
    invariant every instant: Instant {
      if instant < setting.at { @offset(instant) == (old self).offset(instant) }
    }

    // The clock has the zone's offset from the setting up to here.
    invariant every instant: Instant {
      if setting.at <= instant < at { zone_has(setting.name, instant, @offset(instant)) }
    }

    moment = Moment.from_seconds(at)
    @set(at, rules.offset_at(moment).seconds)
    next = rules.next_change(moment) else break
    at = next.micros().ceil_div(1_000_000)
  }
}

fn WearerClock.set(edit self, at: Instant, offset: OffsetSeconds) {
  proved require every change in @changes { change.at < at }
  claim every change in @changes {
    change.at <= at and (change.at == at or (old @changes).has(change))
  }

  claim every instant: Int {
    @offset(instant) == if instant < at { (old self).offset(instant) } else { offset }
  }

  before = @offset_after(@changes.size)
  if offset != before { @changes.push(Change { at, before, after: offset }) }
}

fn WearerClock.offset_after(self, change_count: Size) -> OffsetSeconds {
  if change_count == 0 { @first_offset } else { @changes[change_count - 1].after }
}

fn WearerClock.changes_until(self, instant: Int) -> Size {
  @changes.partition_point(change => change.at <= instant)
}

pub fn WearerClock.offset_at(self, instant: Instant) -> OffsetSeconds {
  claim result == @offset(instant)

  @offset_after(@changes_until(instant))
}

// Returns what the clock showed, as seconds since it would have shown the start of 1970.
pub fn WearerClock.reading_at(self, instant: Instant) -> Int { instant + @offset_at(instant) }

pub fn WearerClock.date_at(self, instant: Instant) -> Date {
  claim time.epoch_day(result) == (instant + @offset(instant)).floor_div(day)

  date_of(@reading_at(instant))
}

pub fn date_of(reading: Int) -> Date {
  claim time.epoch_day(result) == reading.floor_div(day)

  Date.from_day_number(reading.floor_div(day))
}

// Returns the changes that come after the span's start, up to and including its end.
pub fn WearerClock.changes_in(self, span: Span) -> [Change] {
  @changes[@changes_until(span.start)..@changes_until(span.end)]
}

// Returns all the time during which the clock showed one of these dates. Travel can break it into
// pieces, or leave none of it.
pub fn WearerClock.time_on(self, first: Date, last: Date) -> List<Span> {
  opening = first.day_number() * day
  closing = (last.day_number() + 1) * day

  var pieces = List<Span>()
  for count in @changes_until(opening - day)..=@changes_until(closing + day) {
    offset = @offset_after(count)
    var start = opening - offset, end = closing - offset
    if count > 0 { start = max(start, @changes[count - 1].at) }
    if count < @changes.size { end = min(end, @changes[count].at) }
    if start < end { pieces.push(Span { start, end }) }
  }

  pieces
}
