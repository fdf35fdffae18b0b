// The terms in which claims speak of a day's printed lines. They spell out the wording for
// themselves, apart from the code that writes it in explain.stet and reasons.stet.
import ./diary { Day }
import ./spans { hour }
import ./wording

// The claims tell the lines apart as a reader would, by how they begin.
pub type Topic = sleep | dozes | join | date | no_main_sleep | other

pub spec fn topic_of(line: Text) -> Topic {
  opaque
  if line.starts_with("Main sleep: ")
      or line.starts_with("Extra sleep: ")
      or line.starts_with("Nap: ") {
    return :sleep
  }

  if line.starts_with("Dozes: ") { return :dozes }
  if line.starts_with("  Joined: ") { return :join }
  if line.starts_with("  Date: ") { return :date }
  if line.starts_with("No main sleep: ") { :no_main_sleep } else { :other }
}

pub spec fn lines_on(topic: Topic, lines: [Text]) -> [Text] {
  lines.filter(line => topic_of(line) == topic)
}

// The line gives this sleep's kind, and the time in its fragments.
pub spec fn shows_sleep(line: Text, day: Day, position: Int) -> Bool {
  opaque
  dated = day.sleeps.get(position) else return false
  seconds = dated.sleep.time_asleep()
  kind = if day.main?.position == position {
    "Main sleep: "
  } else if seconds >= 4 * hour {
    "Extra sleep: "
  } else {
    "Nap: "
  }

  line.bytes.starts_with(kind.bytes + wording.length_text(seconds) + " asleep, ".bytes)
}

pub spec fn shows_dozes(line: Text, seconds: Int, count: Int, min_nap: Int) -> Bool {
  opaque
  naps = decimal_with_commas(count) + if count == 1 { " nap".bytes } else { " naps".bytes }
  line.bytes
    == "Dozes: ".bytes
      + wording.length_text(seconds)
      + " asleep, in ".bytes
      + naps
      + " under ".bytes
      + wording.length_text(min_nap)
      + ".".bytes
}

// If this sleep spans over 24 hours, the line just below its own says so.
pub spec fn is_flagged_if_long(lines: [Text], day: Day, position: Int) -> Bool {
  span_at(day, position) <= 24 * 3600 or any i in 1..lines.size {
    shows_sleep(lines[i - 1], day, position) and warns_of_span(lines[i], span_at(day, position))
  }
}

pub spec fn warns_of_span(line: Text, seconds: Int) -> Bool {
  opaque
  line.bytes
    == "  Check: it spans ".bytes
      + wording.length_text(seconds)
      + ", so it may hide other nights.".bytes
}

spec fn span_at(day: Day, position: Int) -> Int {
  dated = day.sleeps.get(position) else return 0
  dated.sleep.end() - dated.sleep.start()
}

pub spec fn time_asleep_at(day: Day, position: Int) -> Int {
  dated = day.sleeps.get(position) else return 0
  dated.sleep.time_asleep()
}

pub spec fn joins_at(day: Day, position: Int) -> Int {
  dated = day.sleeps.get(position) else return 0
  dated.sleep.fragments.size - 1
}
