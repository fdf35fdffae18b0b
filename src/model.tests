// A slow model of the rules in README.md and NOTES.md, which comparisons.tests checks the program
// against. It cuts time into pieces in which nothing changes, and calls none of the program's code.
import ./lives { Fix, Life, day, format_offset, format_time, hour, minute }

fn offset_at(life: Life, instant: Int) -> Int {
  stays = life.stays.sorted_by(each => each.at)
  known = max(instant, stays[0].at)
  stay = stays.last_where(each => each.at <= known) else panic("there is a first stay")
  if known < stay.place.changes_at { stay.place.before } else { stay.place.after }
}

fn reading_at(life: Life, instant: Int) -> Int { instant + offset_at(life, instant) }

// `state` is the one that counts, and `sleep_reports` is how many records call the piece sleep.
// `mark` is what a correction calls it, or else empty.
pub data Piece {
  start: Int,
  end: Int,
  offset: Int,
  date: Int,
  state: Text,
  sleep_reports: Int,
  mark: Text,
}

// Returns the state that a "Not counted" line gives for this piece, or else an empty text.
pub fn Piece.overruled_by(self) -> Str {
  if @state == "off" and (@sleep_reports > 0 or @mark == "asleep") { return "off the finger" }
  if @state == "awake" and @sleep_reports > 0 and @mark == "" { "awake" } else { "" }
}

// Returns the first correction of this kind whose time is from `start` up to `end`.
fn fix_in(life: Life, kind: Str, start: Int, end: Int) -> Fix? {
  life.fixes.first_where(fix => fix.kind == kind and start <= fix.start < end)
}

pub fn pieces_of(life: Life) -> List<Piece> {
  marks = life.fixes.filter(fix => fix.is_mark())
  recorded = life.uploads.flat_map(upload => [upload.start, upload.end])
  edges = (recorded + marks.flat_map(fix => [fix.start, fix.end])).sorted()
  first = edges[0] - 10 * day
  last = edges[edges.size - 1] + 10 * day
  changes = life.stays.flat_map(stay => [stay.at, stay.place.changes_at])
  cuts = edges + changes.filter(at => first < at < last) + [last]

  var pieces = List<Piece>(), start = first
  for cut in cuts.sorted() {
    while start < cut {
      offset = offset_at(life, start)
      date = (start + offset) / day
      end = min(cut, (date + 1) * day - offset)
      states = life.uploads.filter(one => one.start <= start < one.end).map(one => one.state)
      winner =
        ["off", "awake", "asleep"].first_where(name => states.any(one => one == name)) else "none"
      mark = marks.first_where(fix => fix.start <= start < fix.end)?.kind else ""
      state = if mark == "" or winner == "off" { winner } else { mark[..] }
      sleep_reports = states.count(one => one == "asleep")
      pieces.push(Piece { start, end, offset, date, state, sleep_reports, mark })
      start = end
    }
  }

  pieces
}

pub fn seconds_of(pieces: [Piece]) -> Int { pieces.sum(piece => piece.end - piece.start) }

// `pieces` are the ones asleep, and `offset` is the clock's at waking. `by_rule` is the date that
// it would have if no correction gave it one.
pub data Slept { pieces: List<Piece>, start: Int, end: Int, offset: Int, date: Int, by_rule: Int }

fn Slept.holds(self, fix: Fix) -> Bool { @start <= fix.start < @end }
fn Slept.is_full(self) -> Bool { seconds_of(@pieces) >= 4 * hour }
fn Slept.wakes_late(self) -> Bool { (@end + @offset) % day >= 20 * hour }
fn Slept.waking_from(self, begins: Int) -> Int { begins + (@end + @offset - begins) % day }

// Returns the pieces of each sleep.
fn model_runs(life: Life, all: [Piece]) -> List<List<Piece>> {
  var runs = List<List<Piece>>(), previous = 0
  for piece in all.filter(each => each.state == "asleep") {
    if piece.start - previous > (life.max_gap else hour) { runs.push([]) }
    runs[runs.size - 1].push(piece)
    previous = piece.end
  }

  var i = 1
  while life.max_gap is none and i < runs.size {
    both = runs[i - 1] + runs[i]
    (woke, slept_again) = (runs[i - 1][runs[i - 1].size - 1].end, runs[i][0].start)
    if min(seconds_of(runs[i - 1]), seconds_of(runs[i])) >= 2 * hour
        and slept_again - woke <= 2 * hour
        and fix_in(life, "split", woke, slept_again) is none
        and both[both.size - 1].end - both[0].start <= 12 * hour {
      runs[i - 1] = both
      _ = runs.remove(i)
    } else {
      i += 1
    }
  }

  runs
}

pub fn model_sleeps(life: Life, all: [Piece]) -> List<Slept> {
  by_waking = model_runs(life, all).map(pieces => {
    end = pieces[pieces.size - 1].end
    offset = offset_at(life, end)
    date = (end + offset) / day
    Slept { pieces, start: pieces[0].start, end, offset, date, by_rule: date }
  })

  var dated = List<Slept>()
  for slept in by_waking {
    is_second = dated.any(other => other.is_full() and other.date == slept.date)
    tomorrow = by_waking.filter(other => other.is_full() and other.date == slept.date + 1)

    // A sleep that was moved to a date ended before that date began, and so before its 04:00.
    is_near_midnight = dated.any(other => {
      other.is_full()
        and other.date == slept.date
        and other.end + other.offset < slept.date * day + 4 * hour
    })

    has_room =
      tomorrow.is_empty() or (tomorrow.all(other => other.wakes_late()) and is_near_midnight)
    moves = slept.is_full() and slept.wakes_late() and is_second and has_room
    by_rule = slept.date + if moves { 1 } else { 0 }
    date = fix_in(life, "date", slept.start, slept.end)?.date else by_rule
    dated.push(Slept { ..slept, date, by_rule })
  }

  dated
}

data Model { life: Life, min_nap: Int, pieces: List<Piece>, sleeps: List<Slept> }

// The hours are in seconds from the start of a date, and may be negative.
data Usual { bedtime: Int, waking: Int, asleep: Int, count: Int }

fn middle(values: [Int]) -> Int { values.sorted()[(values.size - 1) / 2] }

// Returns the sleep that habits learn from, on the date of this main sleep.
fn Model.learned_from(self, main: Slept) -> Slept {
  if fix_in(@life, "main", main.start, main.end) is not none { return main }
  today = @sleeps.filter(slept => slept.date == main.date)
  today.sorted_by(slept => (-seconds_of(slept.pieces), slept.start))[0]
}

fn Model.usual_on(self, date: Int, mains: [Slept]) -> Usual? {
  recent = mains.filter(main => main.date >= date - 14).reversed()
  latest = recent.first_items(7).map(main => @learned_from(main))
  if latest.size < 3 { return none }

  // The day is taken to begin after the longest time in which the wearer never woke.
  times = latest.map(one => (one.end + one.offset) % day).sorted()
  var begins = times[0], longest = times[0] + day - times[times.size - 1]
  for i in 1..times.size {
    if times[i] - times[i - 1] > longest {
      begins = times[i]
      longest = times[i] - times[i - 1]
    }
  }

  bedtime = middle(latest.map(one => one.waking_from(begins) - (one.end - one.start)))
  waking = middle(latest.map(one => one.waking_from(begins)))
  asleep = middle(latest.map(one => seconds_of(one.pieces)))
  until = if waking - bedtime < asleep { bedtime + asleep } else { waking }
  Usual { bedtime, waking: min(until, bedtime + day), asleep, count: latest.size }
}

fn seconds_in_usual(slept: Slept, habit: Usual?) -> Int {
  usual = habit else return 0
  var total = 0
  for piece in slept.pieces {
    for date in piece.date - 10..piece.date + 10 {
      midnight = date * day - slept.offset
      overlap = min(piece.end, midnight + usual.waking) - max(piece.start, midnight + usual.bedtime)
      total += max(overlap, 0)
    }
  }

  total
}

pub fn format_length(seconds: Int) -> Text {
  parts = [(seconds / hour, "h"), (seconds / minute % 60, "m"), (seconds % 60, "s")]
  words = parts.filter(part => part.0 > 0).map(((count, unit)) => "{count}{unit}")
  if seconds == 0 { "0m" } else { words.join(" ") }
}

fn format_hour(reading: Int) -> Text {
  format_time(if reading % 60 == 0 { "%R" } else { "%T" }, reading)
}

fn format_reading(reading: Int, days: Str = "%a") -> Text {
  "{format_time(days, reading)} {format_hour(reading)}"
}

fn format_date(date: Int) -> Text { format_time("%a %F", date * day) }

pub fn format_period(life: Life, start: Int, end: Int, with_offset: Bool) -> Text {
  days = if end - start > 24 * hour { "%a %F" } else { "%a" }
  from = format_reading(reading_at(life, start), days)
  to = format_reading(reading_at(life, end), days)
  before = " (UTC{format_offset(offset_at(life, start))})"
  after = " (UTC{format_offset(offset_at(life, end))})"
  if before != after { return "{from}{before} to {to}{after}" }
  "{from} to {to}{if with_offset { after } else { "" }}"
}

fn format_not_asleep(pieces: [Piece]) -> Text {
  var parts = List<Text>()
  for (state, label) in [
    ("awake", "awake"),
    ("off", "off the finger"),
    ("none", "with no records"),
  ] {
    seconds = seconds_of(pieces.filter(piece => piece.state == state))
    if seconds > 0 { parts.push("{format_length(seconds)} {label}") }
  }

  parts.join(", ")
}

fn Model.gap(self, start: Int, end: Int, with_offset: Bool) -> Text {
  inside = @pieces.filter(piece => start <= piece.start < end)
  "{format_period(@life, start, end, with_offset)}, {format_not_asleep(inside)}"
}

fn Model.no_main_sleep(self, first: Int, last: Int) -> Text {
  pieces = @pieces.filter(piece => first <= piece.date <= last)
  reason = if pieces.is_empty() {
    "the wearer's clock skipped this date"
  } else if pieces.all(piece => piece.state == "asleep") {
    "the time was all part of other dates' sleeps"
  } else {
    format_not_asleep(pieces)
  }

  "  No main sleep: {reason}.\n"
}

// Returns the lines about a sleep's span, joins, repeats and date.
fn Model.reasons(self, slept: Slept) -> Text {
  var out = ""
  span = slept.end - slept.start
  if span > 24 * hour {
    out.add("    Check: it spans {format_length(span)}, so it may hide other nights.\n")
  }

  max_gap = @life.max_gap else hour
  limit = format_length(max_gap)
  if @sleeps.last_where(other => other.end < slept.start) is some(previous) {
    gap = @gap(previous.end, slept.start, false)
    if fix_in(@life, "split", previous.end, slept.start) is not none {
      out.add("    Not joined: {gap}, by a correction.\n")
    } else if slept.start - previous.end <= max_gap + 2 * hour {
      out.add("    Not joined: {gap}, over the {limit} limit.\n")
    }
  }

  has_change = @pieces.any(piece => {
    slept.start <= piece.start <= slept.end and piece.offset != slept.offset
  })

  for i in 1..slept.pieces.size {
    (start, end) = (slept.pieces[i - 1].end, slept.pieces[i].start)
    if start < end {
      within = if end - start > max_gap { "2h limit for a broken night" } else { "{limit} limit" }
      out.add("    Joined: {@gap(start, end, has_change)}, within the {within}.\n")
    }
  }

  repeated = seconds_of(slept.pieces.filter(piece => piece.sleep_reports > 1))
  if repeated > 0 {
    out.add(
      "    Repeats: {format_length(repeated)} was uploaded more than once, and counts once.\n"
    )
  }

  if fix_in(@life, "date", slept.start, slept.end) is not none {
    return out
      + "    Date: set by a correction, where the rules give {format_date(slept.by_rule)}.\n"
  }

  waking = slept.end + slept.offset
  reason = if slept.date != waking / day {
    "late on {format_time("%a", waking)}, which already had a full sleep, so it counts toward the "
      + "next day"
  } else if slept.pieces[0].date < min(slept.date, slept.pieces[slept.pieces.size - 1].date) {
    "on this date by the wearer's clock, and stays whole across midnight"
  } else {
    "on this date by the wearer's clock"
  }

  out + "    Date: it ended {reason}.\n"
}

// Returns a date's lines about its sleeps, and adds its main sleep to `mains`.
fn Model.day_lines(self, date: Int, edit mains: List<Slept>) -> Text {
  today = @sleeps.filter(slept => slept.date == date)
  habit = @usual_on(date, mains)
  needed = min(max(((habit?.asleep else 0) / 2 + 59) / minute, 180), 240)
  scores = today.map(slept => (seconds_of(slept.pieces) + seconds_in_usual(slept, habit)) / minute)
  best = scores.max() else panic("the date has a sleep")
  chosen = today.find_where(slept => fix_in(@life, "main", slept.start, slept.end) is not none)
  main = chosen else if best >= needed { scores.find(best) } else { none }

  var out =
    "{format_date(date)}: {format_length(today.sum(one => seconds_of(one.pieces)))} asleep\n"
  if main is some(position) {
    mains.push(today[position])
    off = seconds_of(@pieces.filter(piece => piece.date == date and piece.state == "off"))
    if off >= 3 * hour {
      out.add("  Off the finger: {format_length(off)} of this date.\n")
    }
  } else {
    out.add(@no_main_sleep(date, date))
  }

  out.add(
    if habit is some(usual) {
      "  Habit: usually {format_hour(usual.bedtime)} to {format_hour(usual.waking)} with "
        + "{format_length(usual.asleep)} asleep, from {usual.count} recent days.\n"
    } else {
      "  Habit: none, with fewer than 3 main sleeps in the last 14 days.\n"
    }
  )

  var dozes = List<Slept>()
  for position, slept in today {
    (kind, verdict) = if main is none {
      ("Nap", "and a main sleep needs {needed}")
    } else if chosen == position {
      ("Main sleep", "and a correction makes it the main sleep")
    } else if main == position {
      ("Main sleep", "the day's best, and a main sleep needs {needed}")
    } else {
      (
        if slept.is_full() { "Extra sleep" } else { "Nap" },
        if chosen is not none {
          "and a correction chose another main sleep"
        } else if scores[position] == best {
          "a tie that the earlier sleep wins"
        } else {
          "and the day's main sleep scores {best}"
        },
      )
    }

    reasons = @reasons(slept)
    if kind == "Nap"
        and seconds_of(slept.pieces) < @min_nap
        and not reasons.contains("correction") {
      dozes.push(slept)
      continue
    }

    period = format_period(@life, slept.start, slept.end, true)
    in_usual = format_length(seconds_in_usual(slept, habit))
    bonus = if habit is none { "" } else { " ({in_usual} in the usual hours)" }
    out.add("  {kind}: {format_length(seconds_of(slept.pieces))} asleep, {period}\n")
    out.add(reasons)
    out.add("    Kind: it scores {scores[position]}{bonus}, {verdict}.\n")
  }

  if not dozes.is_empty() {
    asleep = format_length(dozes.sum(doze => seconds_of(doze.pieces)))
    naps = plural(dozes.size, "nap")
    out.add("  Dozes: {asleep} asleep, in {naps} under {format_length(@min_nap)}.\n")
  }

  out
}

fn Model.date_touching(self, start: Int, end: Int) -> Int? {
  @sleeps.first_where(slept => slept.start <= end and start <= slept.end)?.date
}

// Returns the last piece of the run that begins at this one and has the same label. Returns none if
// no run begins here, or the label is empty.
fn Model.run_from(self, at: Int, label: fn(Piece) -> Text) -> Piece? {
  own = label(@pieces[at])
  if own == "" or own == label(@pieces[at - 1]) { return none }
  more = @pieces[at..].find_where(next => label(next) != own)
  @pieces[at + (more else panic("the last piece has no records")) - 1]
}

fn Model.stretch(self, first: Piece, last: Piece) -> Text {
  "{format_length(last.end - first.start)}, {format_period(@life, first.start, last.end, true)}"
}

// `covers` has the dates of the time in a "Not counted" or "marked awake" line.
data Note { date: Int, text: Text, covers: List<Int> = [] }

fn Model.dates_of(self, first: Piece, last: Piece) -> List<Int> {
  @pieces.filter(piece => first.start <= piece.start <= last.start).map(piece => piece.date)
}

// Returns each line about marked time, overruled time or a clock change, in order of time.
fn Model.remarks(self) -> List<Note> {
  var remarks = List<Note>()
  for i in 1..@pieces.size {
    (before, piece) = (@pieces[i - 1], @pieces[i])
    if @run_from(i, each => each.mark) is some(last) {
      date = @date_touching(piece.start, last.end) else last.date
      text = "Corrected: {@stretch(piece, last)}, marked {piece.mark}.\n"
      covers: List<Int> = if piece.mark == "awake" { @dates_of(piece, last) } else { [] }
      remarks.push(Note { date, text, covers })
    }

    if @run_from(i, each => each.overruled_by()) is some(last) {
      date = @date_touching(piece.start, last.end) else last.date
      reason = "recorded as both asleep and {piece.overruled_by()}"
      text = "Not counted: {@stretch(piece, last)}, {reason}.\n"
      remarks.push(Note { date, text, covers: @dates_of(piece, last) })
    }

    jump = piece.offset - before.offset
    if jump != 0 {
      date = @date_touching(piece.start, piece.start) else before.date
      text = "Clock: went {if jump > 0 { "forward" } else { "back" }} {format_length(jump.abs())}, "
        + "from {format_reading(piece.start + before.offset)} "
        + "to {format_reading(piece.start + piece.offset)} (UTC{format_offset(piece.offset)}).\n"
      remarks.push(Note { date, text })
    }
  }

  remarks
}

fn plural(count: Int, noun: Str) -> Text { "{count} {noun}{if count == 1 { "" } else { "s" }}" }

pub fn model_diary(life: Life, min_nap: Int = 0) -> Text {
  pieces = pieces_of(life)
  sleeps = model_sleeps(life, pieces)
  model = Model { life, min_nap, pieces, sleeps }
  remarks = model.remarks()
  outside = pieces.filter(piece => {
    piece.state != "none" and not sleeps.any(slept => slept.start <= piece.start < slept.end)
  })

  dates = (sleeps.map(slept => slept.date) + outside.map(piece => piece.date)).sorted()
  var out = "", mains = List<Slept>(), first = dates[0]
  while first <= dates[dates.size - 1] {
    var last = first
    if sleeps.any(slept => slept.date == first) {
      out.add(model.day_lines(first, edit mains))
    } else {
      while last < dates[dates.size - 1] and sleeps.all(slept => slept.date != last + 1) {
        last += 1
      }

      until = if last == first { "" } else { " to {format_date(last)}" }
      out.add("{format_date(first)}{until}: 0m asleep\n{model.no_main_sleep(first, last)}")
    }

    for date in first..=last {
      indent = if first == last { "  " } else { "  On {format_date(date)}: " }
      for remark in remarks.filter(each => each.date == date) { out.add(indent + remark.text) }
    }

    for remark in remarks {
      if mains.all(main => main.date != first)
          and not (first <= remark.date <= last)
          and remark.covers.any(date => first <= date <= last) {
        out.add("  See {format_date(remark.date)}: {remark.text}")
      }
    }

    out.add("\n")
    first = last + 1
  }

  asleep = format_length(seconds_of(pieces.filter(piece => piece.state == "asleep")))
  others = sleeps.filter(slept => mains.all(main => main.start != slept.start))
  extras = plural(others.count(slept => slept.is_full()), "extra sleep")
  naps = plural(others.count(slept => not slept.is_full()), "nap")
  out + "Total: {asleep} asleep, in {plural(mains.size, "main sleep")}, {extras} and {naps}.\n"
}

fn is_bad_split(fix: Fix, life: Life, pieces: [Piece]) -> Bool {
  asleep = pieces.filter(piece => piece.state == "asleep")
  before = asleep.last_where(piece => piece.start <= fix.start) else return true
  after = asleep.first_where(piece => fix.start < piece.start) else return true
  fix.start < before.end or after.start - before.end <= (life.max_gap else hour)
}

fn is_bad_date(fix: Fix, life: Life, sleeps: [Slept]) -> Bool {
  slept = sleeps.first_where(each => each.holds(fix)) else return true
  (fix.date - (slept.end + slept.offset) / day).abs() > 1
    or life.fixes.any(
      other => other.kind == "date" and slept.holds(other) and other.date != fix.date
    )
}

fn is_bad_main(fix: Fix, life: Life, sleeps: [Slept]) -> Bool {
  slept = sleeps.first_where(each => each.holds(fix)) else return true
  chosen = sleeps.filter(each => fix_in(life, "main", each.start, each.end) is not none)
  seconds_of(slept.pieces) < 90 * minute or chosen.count(each => each.date == slept.date) > 1
}

// Returns the corrections that a refusal may name, which are of the first kind that has a fault.
pub fn at_fault(life: Life) -> List<Fix> {
  marks = life.fixes.filter(fix => fix.is_mark())
  bad_marks = marks.filter(fix => {
    marks.any(other => other.kind != fix.kind and other.start < fix.end and fix.start < other.end)
  })

  if not bad_marks.is_empty() { return bad_marks }

  pieces = pieces_of(life)
  bad_splits = life.fixes.filter(fix => fix.kind == "split" and is_bad_split(fix, life, pieces))
  if not bad_splits.is_empty() { return bad_splits }

  sleeps = model_sleeps(life, pieces)
  bad_dates = life.fixes.filter(fix => fix.kind == "date" and is_bad_date(fix, life, sleeps))
  if not bad_dates.is_empty() { return bad_dates }

  life.fixes.filter(fix => fix.kind == "main" and is_bad_main(fix, life, sleeps))
}
