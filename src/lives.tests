// Makes up weeks of sleep, shifts and travel, and writes them as a ring's export. Times are seconds
// since 1970. Nothing here calls the program's code.
import random
import zone

pub const minute = 60
pub const hour = 3600
pub const day = 86_400

// This is the start of 2021-03-01 in UTC. It's in the past so that a newer tz database won't
// differ.
const march_1 = 18_687 * day

pub data Upload { state: Text, start: Int, end: Int }

// A zone that changes its offset at most once in March and April 2021.
pub data Place { name: Text, before: Int, changes_at: Int, after: Int }

// The wearer is in this place from `at` until the next stay.
pub data Stay { at: Int, place: Place }

// A correction. `kind` is the word after "fix". One that has a single time has it in `start`.
// `date` is in days since 1970, and only a "date" uses it.
pub data Fix { kind: Text, start: Int, end: Int, date: Int }

pub fn Fix.is_mark(self) -> Bool { @kind == "asleep" or @kind == "awake" }

pub data Life { uploads: List<Upload>, stays: List<Stay>, max_gap: Int?, fixes: List<Fix> = [] }

// The offsets are in minutes. The change is at an hour in UTC, on a day that counts from 1 March.
fn named(name: Str, before: Int, day_of_march: Int, at_hour: Int, after: Int) -> Place {
  changes_at = march_1 + (day_of_march - 1) * day + at_hour * hour
  Place { name, before: before * minute, changes_at, after: after * minute }
}

// These are written out by hand, so that they don't come from the tz database that's being tested.
const named_places: List<Place> = [
  named("America/New_York", -300, 14, 7, -240),
  named("America/Havana", -300, 14, 5, -240),  // It skips midnight.
  named("Europe/Berlin", 60, 28, 1, 120),
  named("Australia/Lord_Howe", 660, 34, 15, 630),
  named("Pacific/Auckland", 780, 34, 14, 720),
  named("America/Santiago", -180, 35, 3, -240),  // It goes back just as it reaches midnight.
  named("Asia/Kathmandu", 345, 1, 0, 345),
]

pub fn format_time(pattern: Str, seconds: Int) -> Text {
  zone.format(pattern, Moment.from_seconds(seconds))
}

pub fn format_offset(offset: Int) -> Text {
  "{if offset < 0 { "-" } else { "+" }}{format_time("%R", offset.abs())}"
}

fn pick(edit rng: random.Rng, values: [Int]) -> Int { values[rng.below(values.size)] }

fn half_hours(edit rng: random.Rng, limit: Int) -> Int { rng.below(limit) * 30 * minute }

fn random_place(edit rng: random.Rng) -> Place {
  if rng.below(2) == 0 { return named_places[rng.below(named_places.size)] }

  offset = if rng.below(4) == 0 {
    pick(edit rng, [minute - day, -12 * hour, 14 * hour, day - minute])
  } else {
    half_hours(edit rng, 53) - 12 * hour
  }

  Place { name: format_offset(offset), before: offset, changes_at: 0, after: offset }
}

// Every time is on a half hour, so that many fall exactly on a limit, a midnight or each other.
fn random_uploads(edit rng: random.Rng) -> List<Upload> {
  var uploads = List<Upload>(), at = march_1 + 4 * day + half_hours(edit rng, 30 * 48)
  until = at + pick(edit rng, [1, 3, 22, 22]) * day
  is_regular = rng.below(2) == 0
  while at < until {
    length = 30 * minute + half_hours(edit rng, if rng.below(40) == 0 { 120 } else { 18 })
    uploads.push(Upload { state: "asleep", start: at, end: at + length })
    for _ in 0..rng.below(4) {
      start = at - 2 * hour + half_hours(edit rng, pick(edit rng, [20, 52]))
      end = start + 30 * minute + half_hours(edit rng, pick(edit rng, [2, 10]))
      state = ["asleep", "asleep", "awake", "off"][rng.below(4)]
      uploads.push(Upload { state, start, end })
    }

    at += if is_regular {
      day - hour + half_hours(edit rng, 5)
    } else {
      length + half_hours(edit rng, 40)
    }

    if rng.below(30) == 0 { at += rng.below(16) * day }
  }

  uploads
}

pub fn random_life(edit rng: random.Rng) -> Life {
  var uploads = random_uploads(edit rng)
  if rng.below(2) == 0 {
    for edit upload in uploads {
      upload.start += pick(edit rng, [0, 0, -1, 1, 437])
      upload.end += pick(edit rng, [0, 0, -1, 1, -60])
    }
  }

  // Flights often come just as a record starts or ends, and some come after the last record.
  edges = uploads.flat_map(upload => [upload.start, upload.end]).sorted()
  first = edges[0] - pick(edit rng, [0, hour, 2 * day])
  var stays: List<Stay> = [Stay { at: first, place: random_place(edit rng) }]
  for _ in 0..rng.below(8) {
    at = pick(edit rng, edges) + half_hours(edit rng, pick(edit rng, [1, 10, 150]))
    if stays.all(stay => stay.at != at) { stays.push(Stay { at, place: random_place(edit rng) }) }
  }

  limits: List<Int?> = [none, none, none, hour, 0, 30 * minute - 1, 90 * minute, 6 * hour]
  Life { uploads, stays, max_gap: limits[rng.below(limits.size)] }
}

// The corrections are near the ends of records and of each other, and many will be refused.
pub fn random_corrected_life(edit rng: random.Rng) -> Life {
  var life = random_life(edit rng)
  var edges = life.uploads.flat_map(upload => [upload.start, upload.end])
  for _ in 0..1 + rng.below(24) {
    near = pick(edit rng, edges) + pick(edit rng, [0, 0, 0, -1, 1, -hour, hour, 9 * hour])
    start = max(near, life.stays[0].at)
    longest = if rng.below(6) == 0 { 4 * day } else { 8 * hour }
    end = start + pick(edit rng, [1, 30 * minute, 2 * hour, longest])
    kind = ["asleep", "awake", "split", "split", "date", "date", "main", "main"][rng.below(8)]
    date = start / day + rng.below(4) - 1
    for _ in 0..pick(edit rng, [1, 1, 1, 2]) { life.fixes.push(Fix { kind, start, end, date }) }
    edges.extend([start, end])
  }

  life
}

// Each time is written with a random offset, which mustn't matter. The corrections come first.
pub fn lines_of(life: Life, edit rng: random.Rng) -> List<Text> {
  var lines = List<Text>()
  for fix in life.fixes {
    rest = if fix.is_mark() {
      written(fix.end, edit rng)
    } else if fix.kind == "date" {
      format_time("%F", fix.date * day)
    } else {
      ""
    }

    lines.push("fix {fix.kind} {written(fix.start, edit rng)} {rest}")
  }

  for upload in life.uploads {
    lines.push("{upload.state} {written(upload.start, edit rng)} {written(upload.end, edit rng)}")
  }

  for stay in life.stays {
    lines.push("zone {written(stay.at, edit rng)} {stay.place.name}")
  }

  lines
}

fn written(instant: Int, edit rng: random.Rng) -> Text {
  shift = half_hours(edit rng, 49) - 12 * hour
  format_time("%FT%T", instant + shift) + format_offset(shift)
}
