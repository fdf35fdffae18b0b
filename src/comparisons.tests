// Prints the diaries of random lives. Each is compared byte for byte with the slow model's, or
// checked against a rule that must always hold.
import random
import ./corrections { Refusal }
import ./helpers { report_of }
import ./lives { Life, format_offset, hour, lines_of, minute, random_life }
import ./model {
  Piece, at_fault, format_length, format_period, model_diary, model_sleeps, pieces_of, seconds_of,
}
import ./readers { entry_on, has_label, seconds_shown, without_naps }

// This doesn't use the model's layout, which could lose a line just as the program's does, such as
// one that's dated outside the diary.
fn expect_all_shown(life: Life, diary: Str) {
  own_lines = diary.lines().filter(line => not line.starts_with("  See "))
  for kind in ["asleep", "awake"] {
    marks = life.fixes.filter(fix => fix.kind == kind)
    firsts = marks.filter(fix => not marks.any(other => other.start < fix.start <= other.end))
    expect own_lines.count(line => line.ends_with(", marked {kind}."))
      == Set.of(firsts.map(fix => fix.start)).size
  }

  sleeps = model_sleeps(life, pieces_of(life))
  for (kind, phrase) in [
    ("split", ", by a correction."),
    ("date", "Date: set by a correction"),
    ("main", "a correction makes it the main sleep."),
  ] {
    fixes = life.fixes.filter(fix => fix.kind == kind)
    corrected = fixes.map(fix => sleeps.count(slept => slept.end <= fix.start))
    expect diary.count(phrase) == Set.of(corrected).size
  }
}

// This reads the printed text as support would, and doesn't know which naps are dozes.
fn expect_only_shortened(whole: Str, folded: Str) {
  expect without_naps(folded) == without_naps(whole)
  for entry in folded.split_text("\n\n").filter(part => not part.starts_with("Total: ")) {
    lines = entry.lines()
    counted = lines.filter(line => has_label(line, ["Main sleep", "Extra sleep", "Nap", "Dozes"]))
    expect counted.sum(line => seconds_shown(line)) == seconds_shown(lines[0])
  }
}

// Returns the period of the run of like pieces that holds this one.
fn period_around(life: Life, pieces: [Piece], at: Int, is_like: fn(Piece) -> Bool) -> Text {
  before = pieces[..at].last_where(piece => not is_like(piece)) else panic("no first piece")
  after = pieces[at..].first_where(piece => not is_like(piece)) else panic("no last piece")
  format_period(life, before.end, after.start, true)
}

// This looks up each overruled time under its own date, as support would. It doesn't know which
// date the program or the model files a line under.
fn expect_losses_explained(life: Life, diary: Str) {
  pieces = pieces_of(life)
  for at, piece in pieces {
    if piece.sleep_reports == 0 or piece.state == "asleep" { continue }
    entry = entry_on(diary, piece.date) else continue
    if entry.contains("  Main sleep: ") { continue }

    state = piece.overruled_by()
    reason = if state == "" {
      "{period_around(life, pieces, at, each => each.mark == "awake")}, marked awake."
    } else {
      period = period_around(life, pieces, at, each => each.overruled_by() == state)
      "{period}, recorded as both asleep and {state}."
    }

    expect entry.contains(reason)
  }
}

// Returns the diary, once it's been found to agree.
fn compare_with_model(seed: u64) -> Text {
  var rng = random.new(seed)
  life = random_life(edit rng)
  actual = report_of(lines_of(life, edit rng), life.max_gap)
  expect actual == model_diary(life)
  actual
}

// Takes out each correction that's refused, as support would, until there's a diary. Returns the
// life that's left, and all that was said, once it's been found to agree.
fn compare_corrected(seed: u64) -> (Life, Text) {
  var rng = random.new(seed), said = ""
  var life = lives.random_corrected_life(edit rng)
  loop {
    actual = report_of(lines_of(life, edit rng), life.max_gap) catch Refusal { source, fault } {
      expect at_fault(life).has(life.fixes[source.line_number - 1])
      _ = life.fixes.remove(source.line_number - 1)
      said.add("{fault.name}\n")
      continue
    }

    expect at_fault(life) == []
    expect actual == model_diary(life)
    expect_all_shown(life, actual)
    return (life, said + actual)
  }
}

// Returns the diary with its dozes folded, once it's been found to agree. Most sleeps last whole
// half hours, so many are exactly as long as the limit.
fn compare_folded(life: Life, edit rng: random.Rng) -> Text {
  limits = [2, 30 * minute, hour, hour + 1, 90 * minute, 3 * hour, 4 * hour, 100 * hour]
  min_nap = limits[rng.below(limits.size)]
  lines = lines_of(life, edit rng)
  folded = report_of(lines, life.max_gap, min_nap)
  expect folded == model_diary(life, min_nap)
  expect_only_shortened(report_of(lines, life.max_gap), folded)
  expect_all_shown(life, folded)
  folded
}

test "the printed diary agrees with the model" (seed: u64) { _ = compare_with_model(seed) }

// A quick run may draw only a few seeds, so these are always tried.
test "the model agrees on a set of lives that has every kind of line" {
  set_time_limit(120s)

  var all = ""
  for seed in 0..1000 { all.add(compare_with_model(u64(seed))) }
  phrases = [
    "Extra sleep: ",
    "Nap: ",
    "Check: ",
    "Joined: ",
    "Not joined: ",
    "for a broken night",
    "Repeats: ",
    "  See ",
    "Off the finger: ",
    "Habit: usually",
    "it ended late",
    "across midnight",
    "a tie that",
    "skipped this date",
    "other dates' sleeps",
    "asleep and awake",
    "asleep and off",
    "went back 30m",
    "went forward 1h,",
    ": 0m asleep",
  ]

  expect phrases.filter(phrase => not all.contains(phrase)) == []
}

test "corrections are carried out or refused as the model says, in any order" (seed: u64) {
  var rng = random.new(seed)
  (life, said) = compare_corrected(seed)
  var lines = lines_of(life, edit rng)
  rng.shuffle(edit lines)
  expect said.ends_with(report_of(lines, life.max_gap))
}

test "sending every correction again changes nothing" (seed: u64) {
  var rng = random.new(seed)
  (life, said) = compare_corrected(seed)
  twice = Life { ..life, fixes: life.fixes + life.fixes }
  expect said.ends_with(report_of(lines_of(twice, edit rng), life.max_gap))
}

test "the model agrees on a set of lives that has every kind of correction and refusal" {
  set_time_limit(120s)

  var all = ""
  for seed in 0..500 { all.add(compare_corrected(u64(seed)).1) }
  phrases = [
    "marked asleep.",
    "marked awake.",
    "by a correction.",
    "set by a correction",
    "makes it the main sleep",
    "chose another main sleep",
  ]
  expect phrases.filter(phrase => not all.contains(phrase)) == []
  expect corrections.Fault.all.filter(fault => not all.contains(fault.name)) == []
}

test "the order of the lines, and the offsets they're written with, change nothing" (seed: u64) {
  var rng = random.new(seed)
  life = random_life(edit rng)
  var shuffled = lines_of(life, edit rng)
  rng.shuffle(edit shuffled)
  expect report_of(shuffled, life.max_gap) == report_of(lines_of(life, edit rng), life.max_gap)
}

test "uploading everything again changes only the lines about repeats" (seed: u64) {
  var rng = random.new(seed)
  life = random_life(edit rng)
  lines = lines_of(life, edit rng)
  once = report_of(lines, life.max_gap)
  twice = report_of(lines + lines_of(life, edit rng), life.max_gap)
  expect twice.lines().filter(line => not line.contains("Repeats: "))
    == once.lines().filter(line => not line.contains("Repeats: "))
}

// Those times are negative, so they show any division that rounds the wrong way. The two years have
// the same calendar, but not the same daylight saving time.
test "a life before 1970 has the same diary" {
  for seed in 0..100 {
    var rng = random.new(u64(seed))
    var life = random_life(edit rng)
    for edit stay in life.stays { stay.place.name = format_offset(stay.place.before) }
    lines = lines_of(life, edit rng)
    expect report_of(lines.map(line => line.replace("2021-", "1965-")), life.max_gap)
      == report_of(lines, life.max_gap).replace("2021-", "1965-")
  }
}

test "dozes are folded as the model says, and no time or correction is hidden" (seed: u64) {
  var rng = random.new(seed)
  _ = compare_folded(random_life(edit rng), edit rng)
  _ = compare_folded(compare_corrected(seed).0, edit rng)
}

test "the model agrees on a set of corrected lives with dozes" {
  set_time_limit(120s)

  var all = ""
  for seed in 0..300 {
    var rng = random.new(u64(seed))
    all.add(compare_folded(compare_corrected(u64(seed)).0, edit rng))
  }

  phrases = ["in 1 nap under 1h.", "in 2 naps under ", "under 100h.", "Nap: ", "Extra sleep: "]
  expect phrases.filter(phrase => not all.contains(phrase)) == []
}

test "if recorded sleep was overruled on a date with no main sleep, that entry says why" {
  set_time_limit(120s)

  for seed in 0..300 {
    var rng = random.new(u64(seed))
    life = compare_corrected(u64(seed)).0
    expect_losses_explained(
      life,
      report_of(lines_of(life, edit rng), life.max_gap, seed % 2 * hour),
    )
  }
}

// A run of dates with no sleep shares one entry, which gives the time off the finger for them all.
test "no date has three hours off the finger without its entry saying how long" {
  set_time_limit(120s)

  for seed in 0..300 {
    var rng = random.new(u64(seed))
    life = random_life(edit rng)
    diary = report_of(lines_of(life, edit rng), life.max_gap)
    off = pieces_of(life).filter(piece => piece.state == "off")
    for date, today in off.group_by(piece => piece.date) {
      entry = entry_on(diary, date) else continue
      if seconds_of(today) < 3 * hour { continue }

      time = format_length(seconds_of(off.filter(piece => entry_on(diary, piece.date) == entry)))
      expect entry.lines()[1].contains(" {time} off the finger")
        or entry.lines()[1] == "  Off the finger: {time} of this date."
    }
  }
}
