// Reads a printed diary as support would, from its text alone.
import ./lives { day, format_time, hour, minute }

// Returns the entry whose heading has this date, or a range that holds it.
pub fn entry_on(diary: Str, date: Int) -> Str? {
  wanted = format_time("%F", date * day)
  diary.split_text("\n\n").first_where(entry => {
    dates = entry.cut(':').0.words().filter(word => word.contains("-"))
    dates.any(first => first <= wanted) and dates.any(last => wanted <= last)
  })
}

pub fn has_label(line: Str, labels: [Str]) -> Bool {
  labels.any(label => line.starts_with("  {label}: "))
}

// Reads the length in a line such as "  Nap: 1h 5m asleep, …".
pub fn seconds_shown(line: Str) -> Int {
  length = line.cut(':').1?.cut_text(" asleep").0 else panic("the line has a label")
  length.words().list().sum(word => {
    count = word[..word.size - 1].to_int() else panic("not a length")
    count * if word.ends_with("h") { hour } else if word.ends_with("m") { minute } else { 1 }
  })
}

// Returns the diary without its "Dozes" lines, its naps and the lines below those.
pub fn without_naps(diary: Str) -> Text {
  var out = "", is_in_nap = false
  for line in diary.lines() {
    if not line.starts_with("    ") { is_in_nap = has_label(line, ["Nap", "Dozes"]) }
    if not is_in_nap { out.add("{line}\n") }
  }

  out
}
