// Compares the printed diary with a slow model of README.md's rules, over weeks of random sleep,
// shifts and travel. The model works in half-hour slots, and calls none of the program's code.
import random
import zone
import ./diary { Diary }
import ./helpers { uploads_of }
import ./report

const slots_a_day = 48
const slot_count = 24 * slots_a_day

// Slot 0 is the start of 2027-03-01 in UTC.
const first_slot = 20_878 * slots_a_day

data Upload { state: Text, start: Int, end: Int }

// `offsets` has the clock's offset at each slot, in slots.
data Life { uploads: List<Upload>, offsets: List<Int> }

fn random_life(edit rng: random.Rng) -> Life {
  var uploads = List<Upload>(), at = 0
  is_regular = rng.below(2) == 0
  while at < slot_count - 2 * slots_a_day {
    length = 1 + rng.below(18)
    uploads.push(Upload { state: "asleep", start: at, end: at + length })
    if rng.below(2) == 0 {
      start = at + rng.below(slots_a_day)
      state = ["asleep", "asleep", "awake", "off"][rng.below(4)]
      uploads.push(Upload { state, start, end: start + 1 + rng.below(10) })
    }

    at += if is_regular { slots_a_day - 2 + rng.below(5) } else { length + rng.below(40) }
    if rng.below(60) == 0 { at += rng.below(16) * slots_a_day }
  }

  var offsets = List<Int>(), offset = 0
  for _ in 0..slot_count {
    if rng.below(300) == 0 { offset = rng.below(53) - 24 }
    offsets.push(offset)
  }

  Life { uploads, offsets }
}

fn format_slot(pattern: Str, slot: Int) -> Text {
  zone.format(pattern, Moment.from_seconds((first_slot + slot) * 1800))
}

fn format_offset(offset: Int) -> Text {
  "{if offset < 0 { "-" } else { "+" }}{format_slot("%R", offset.abs())}"
}

// Each time is written with a random offset, which mustn't matter.
fn lines_of(life: Life, edit rng: random.Rng) -> List<Text> {
  var lines = List<Text>()
  for upload in life.uploads {
    shift = rng.below(49) - 24
    times = [upload.start, upload.end].map(slot => {
      format_slot("%FT%R", slot + shift) + format_offset(shift)
    })

    lines.push("{upload.state} {times.join(" ")}")
  }

  for slot, offset in life.offsets {
    if slot == 0 or offset != life.offsets[slot - 1] {
      lines.push("zone {format_slot("%FT%RZ", slot)} {format_offset(offset)}")
    }
  }

  lines
}

// `slots` are the ones asleep. `bedtime` and `waking` are local, by the clock at waking.
data Slept { slots: List<Int>, offset: Int, bedtime: Int, waking: Int, date: Int }

fn model_sleeps(life: Life) -> List<Slept> {
  var runs = List<List<Int>>(), previous = -100
  for slot in 0..slot_count {
    here = life.uploads.filter(upload => upload.start <= slot < upload.end)
    if here.is_empty() or here.any(upload => upload.state != "asleep") { continue }
    if slot - previous > 3 { runs.push([]) }
    runs[runs.size - 1].push(slot)
    previous = slot
  }

  by_waking = runs.map(slots => {
    end = slots[slots.size - 1] + 1
    offset = life.offsets[end]
    date = (end + offset).floor_div(slots_a_day)
    Slept { slots, offset, bedtime: slots[0] + offset, waking: end + offset, date }
  })

  var dated = List<Slept>()
  for slept in by_waking {
    is_second = dated.any(other => other.slots.size >= 8 and other.date == slept.date)
    is_blocked = by_waking.any(other => {
      other.slots.size >= 8 and other.date == slept.date + 1 and not wakes_late(other)
    })

    moves = slept.slots.size >= 8 and wakes_late(slept) and is_second and not is_blocked
    dated.push(Slept { ..slept, date: slept.date + if moves { 1 } else { 0 } })
  }

  dated
}

fn wakes_late(slept: Slept) -> Bool { slept.waking.floor_mod(slots_a_day) >= 40 }

fn middle(values: [Int]) -> Int { values.sorted()[(values.size - 1) / 2] }

fn model_main(today: [Slept], recent: [Slept]) -> Int? {
  var usual = Set<Int>(), needed = 180
  if recent.size >= 3 {
    bedtime = middle(recent.map(main => main.bedtime - main.date * slots_a_day))
    waking = middle(recent.map(main => main.waking - main.date * slots_a_day))
    for slot in bedtime..waking { usual.add(slot.floor_mod(slots_a_day)) }
    needed = min(max(middle(recent.map(main => main.slots.size)) * 15, 180), 240)
  }

  var best: Int? = none
  for position, slept in today {
    in_usual = slept.slots.count(slot => usual.has((slot + slept.offset).floor_mod(slots_a_day)))
    score = 30 * (slept.slots.size + in_usual)
    if score >= needed {
      best = position
      needed = score + 1
    }
  }

  best
}

fn format_length(slots: Int) -> Text {
  if slots < 2 {
    "{slots * 30}m"
  } else if slots % 2 == 1 {
    "{slots / 2}h 30m"
  } else {
    "{slots / 2}h"
  }
}

// Returns how each line about a day, a sleep, a join or a date should begin.
fn model_lines(life: Life) -> List<Text> {
  all = model_sleeps(life)
  var lines = List<Text>(), mains = List<Slept>()
  for date in -1..27 {
    today = all.filter(slept => slept.date == date)
    if today.is_empty() { continue }
    total = format_length(today.sum(slept => slept.slots.size))
    lines.push("{format_slot("%a %F", date * slots_a_day)}: {total} asleep")

    main = model_main(today, mains.filter(slept => slept.date >= date - 14).last_items(7))
    for position, slept in today {
      if position == main { mains.push(slept) }
      kind = if position == main {
        "Main sleep"
      } else if slept.slots.size >= 8 {
        "Extra sleep"
      } else {
        "Nap"
      }

      start = format_slot("%a %R", slept.slots[0] + life.offsets[slept.slots[0]])
      lines.push("  {kind}: {format_length(slept.slots.size)} asleep, {start}")

      for i in 1..slept.slots.size {
        gap = slept.slots[i - 1] + 1
        if gap < slept.slots[i] {
          lines.push("    Joined: {format_slot("%a %R", gap + life.offsets[gap])}")
        }
      }

      has_moved = slept.date != slept.waking.floor_div(slots_a_day)
      lines.push("    Date: it ended {if has_moved { "late" } else { "on this date" }}")
    }
  }

  lines.push("Total: {format_length(all.sum(slept => slept.slots.size))} asleep")
  lines
}

fn printed(lines: [Text]) -> Text {
  report.text(Diary.of(uploads_of(lines.map(line => line[..])), 3600))
}

test "the printed diary agrees with the model" (seed: u64) {
  var rng = random.new(seed)
  life = random_life(edit rng)
  expected = model_lines(life)

  text = printed(lines_of(life, edit rng))
  actual = text.lines()
    .filter(line => {
      line.contains(" asleep, ")
        or line.contains("Joined: ")
        or line.contains("Date: ")
        or (line.ends_with(" asleep") and not line.ends_with(": 0m asleep"))
    })
    .filter(line => not line.contains("Habit: "))

  for i in 0..min(actual.size, expected.size) {
    expect actual[i].first_bytes(expected[i].size) == expected[i]
  }

  expect actual.size == expected.size
}

test "the order of the lines, and the offsets they're written with, change nothing" (seed: u64) {
  var rng = random.new(seed)
  life = random_life(edit rng)
  var shuffled = lines_of(life, edit rng)
  rng.shuffle(edit shuffled)
  expect printed(shuffled) == printed(lines_of(life, edit rng))
}

test "uploading everything again changes only the lines about repeats" (seed: u64) {
  var rng = random.new(seed)
  life = random_life(edit rng)
  lines = lines_of(life, edit rng)
  once = printed(lines)
  twice = printed(lines + lines_of(life, edit rng))
  expect twice.lines().filter(line => not line.contains("Repeats: "))
    == once.lines().filter(line => not line.contains("Repeats: "))
}
