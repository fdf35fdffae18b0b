// Reads the ring's export. It has a line for each record, and one for each change of time zone.
// Support's corrections are lines too:
//
//   zone   2027-03-01T00:00+01:00 Europe/Berlin
//   asleep 2027-03-01T23:10+01:00 2027-03-01T23:40+01:00
//   fix    main 2027-03-01T23:10+01:00
import time { Date }
import tzdata
import zone
import ./spans { Instant, Span }

pub type State = asleep | awake | off
pub data Record { state: State, span: Span }

// The wearer's clock follows the named zone from this instant until the next setting.
pub data ZoneSetting { at: Instant, name: Text }

pub type Mark = asleep | awake
pub type Fix = mark(Mark, Span) | split(Instant) | date(Instant, Date) | main(Instant)

// A correction may be refused once everything has been read, so it remembers where it came from.
pub data Correction { fix: Fix, source: Source }
pub data Source { file: Text, line_number: Int }

pub spec fn is_marked(corrections: [Correction], mark: Mark, instant: Int) -> Bool {
  any correction in corrections {
    correction.fix is :mark(kind, span) and kind == mark and span.covers(instant)
  }
}

pub spec fn has_fix(corrections: [Correction], fix: Fix) -> Bool {
  any correction in corrections { correction.fix == fix }
}

// They say the same, wherever they came from and with any repeats.
pub spec fn have_same_fixes(a: [Correction], b: [Correction]) -> Bool {
  every fix: Fix { has_fix(a, fix) == has_fix(b, fix) }
}

// All that has been read. The rest of the program relies on its having been checked.
pub type Uploads {
  pub readonly records: List<Record>,
  pub readonly settings: List<ZoneSetting>,
  pub readonly corrections: List<Correction>,
}
  claim every record in @records {
    is_allowed(record.span.start) and is_allowed(record.span.end)
  }
  claim every setting in @settings {
    is_allowed(setting.at) and find_zone(setting.name) is not none
  }
  claim every correction in @corrections {
    if correction.fix is :mark(_, span) { is_allowed(span.start) and is_allowed(span.end) }
  }

pub fn Uploads.new() -> Uploads { Uploads { records: [], settings: [], corrections: [] } }

// A record or a correction says how this time was spent.
pub spec fn Uploads.describes(self, span: Span) -> Bool {
  (any record in @records { record.span == span })
    or any correction in @corrections { correction.fix is :mark(_, marked) and marked == span }
}

pub fn Uploads.spans(self) -> List<Span> {
  claim every span: Span { result.has(span) == @describes(span) }

  var all = @records.map(record => record.span)
  for correction in @corrections {
    if correction.fix is :mark(_, span) { all.push(span) }
  }

  all
}

// They have the same lines, in any order and with any repeats.
pub spec fn Uploads.has_same_lines(self, other: Uploads) -> Bool {
  (every record: Record { @records.has(record) == other.records.has(record) })
    and (every setting: ZoneSetting { @settings.has(setting) == other.settings.has(setting) })
    and have_same_fixes(@corrections, other.corrections)
}

// The time is in the years 1 to 9998.
pub spec fn is_allowed(instant: Int) -> Bool { -62_135_596_800 <= instant < 253_370_764_800 }

pub table Problem | message: Str {
  not_utf8        | "the line isn't UTF-8"
  lone_cr         | "a line must end with LF or CR LF, and not with CR alone"
  unknown_kind    | "expected a line that begins with asleep, awake, off, zone or fix"
  unknown_fix     | "expected asleep, awake, split, date or main after fix"
  bad_record      | "expected a start and an end, and nothing else"
  bad_fix_time    | "expected a time, and nothing else"
  bad_fix_date    | "expected a time and a date such as 2027-03-02, and nothing else"
  bad_setting     | "expected a time and a zone, and nothing else"
  bad_time        | "expected a time such as 2027-03-01T23:10+01:00"
  no_offset       | "a time needs its offset from UTC, such as +01:00 or Z"
  fraction        | "a time can't have a fraction of a second"
  bad_year        | "a time must be in the years 1 to 9998"
  not_after_start | "a record must end after it starts"
  unknown_zone    | "expected a zone such as Europe/Berlin or +05:30"
}

// The record that a line gives, if it gives one.
spec fn records_in(text: Str) -> [Record] {
  [kind, from, until] = words_in(text) else return []
  if State.from_name(kind) is some(state) and span_in(from, until) is some(span) {
    [Record { state, span }]
  } else {
    []
  }
}

spec fn span_in(from: Str, until: Str) -> Span? {
  if parse_instant(from) returns start and parse_instant(until) returns end and start < end {
    Span { start, end }
  } else {
    none
  }
}

spec fn settings_in(text: Str) -> [ZoneSetting] {
  [kind, from, name] = words_in(text) else return []
  if kind == "zone" and parse_instant(from) returns at and find_zone(name) is not none {
    [ZoneSetting { at, name }]
  } else {
    []
  }
}

// The correction that a line's words give, if they give one.
spec fn fix_in(words: [Str]) -> Fix? {
  match words {
    ["fix", "asleep", from, until] => :mark(:asleep, try span_in(from, until))
    ["fix", "awake", from, until] => :mark(:awake, try span_in(from, until))
    ["fix", "split", time] if parse_instant(time) returns at => :split(at)
    ["fix", "date", time, date] if parse_instant(time) returns at => :date(at, try Date.parse(date))
    ["fix", "main", time] if parse_instant(time) returns at => :main(at)
    else => none
  }
}

spec fn corrections_in(text: Str, file: Str, line_number: Int) -> [Correction] {
  fix = fix_in(words_in(text)) else return []
  [Correction { fix, source: Source { file, line_number } }]
}

spec fn words_in(text: Str) -> [Str] { text.cut('#').0.words().list() }

spec fn is_good(line: [u8]) -> Bool {
  text = line.utf8() else return false
  not text.trim().has('\r')
    and (words_in(text).is_empty()
      or records_in(text).size + settings_in(text).size == 1
      or fix_in(words_in(text)) is not none)
}

// Adds what one line says. A # begins a comment.
pub fn Uploads.add_line(edit self, line: [u8], file: Str, line_number: Int) {
  // A line never changes or drops what earlier lines said, and a bad one adds nothing.
  claim (old @records).is_prefix_of(@records) and (old @settings).is_prefix_of(@settings)
  claim (old @corrections).is_prefix_of(@corrections)
  claim if fails { identical(self, old self) }

  // A good line is never refused, and all that it says is kept, with nothing else.
  claim succeeds == is_good(line)
  claim if succeeds and line.utf8() is some(said) {
    @records == old @records + records_in(said)
      and @settings == old @settings + settings_in(said)
      and @corrections == old @corrections + corrections_in(said, file, line_number)
  }

  text = line.utf8() else fail Problem.not_utf8

  // Such a file arrives as one line, so its first comment would hide all of the rest.
  if text.trim().has('\r') { fail Problem.lone_cr }

  words = text.cut('#').0.words().list()
  kind = words.first() else return

  if kind == "zone" {
    [_, at, name] = words else fail Problem.bad_setting
    if find_zone(name) is none { fail Problem.unknown_zone }
    @settings.push(ZoneSetting { at: parse_instant(at), name })
    return
  }

  if kind == "fix" {
    @corrections.push(Correction { fix: parse_fix(words), source: Source { file, line_number } })
    return
  }

  state = State.from_name(kind) else fail Problem.unknown_kind
  @records.push(Record { state, span: parse_span(words[1..]) })
}

fn parse_fix(words: [Str]) -> Fix {
  proved require words.size > 0 and words[0] == "fix"
  claim succeeds == (fix_in(words) is not none)
  claim if succeeds { fix_in(words) == result }

  kind = words.get(1) else fail Problem.unknown_fix
  rest = words[2..]
  match kind {
    "asleep" => :mark(:asleep, parse_span(rest))
    "awake" => :mark(:awake, parse_span(rest))
    "split" => :split(parse_only_instant(rest))
    "date" => {
      [at, date] = rest else fail Problem.bad_fix_date
      :date(parse_instant(at), Date.parse(date) else fail Problem.bad_fix_date)
    }
    "main" => :main(parse_only_instant(rest))
    else => fail Problem.unknown_fix
  }
}

fn parse_only_instant(words: [Str]) -> Instant {
  [text] = words else fail Problem.bad_fix_time
  parse_instant(text)
}

fn parse_span(words: [Str]) -> Span {
  [start_text, end_text] = words else fail Problem.bad_record
  start = parse_instant(start_text)
  end = parse_instant(end_text)
  if end <= start { fail Problem.not_after_start }
  Span { start, end }
}

// The offset is required because a local time alone can mean two different instants.
fn parse_instant(text: Str) -> Instant {
  claim if succeeds { is_allowed(result) }

  parsed = zone.parse_iso8601(text) else fail Problem.bad_time
  if parsed.offset is none { fail Problem.no_offset }
  if parsed.local_time().time.ms != 0 or parsed.extra_nanos != 0 { fail Problem.fraction }

  // The first and last years are left out so that every date near a record can be written.
  moment = parsed.moment() else fail Problem.bad_year
  if not 1 <= time.date(moment).year <= 9998 { fail Problem.bad_year }
  moment.seconds()
}

// Finds a zone by its IANA name, or makes one for a fixed offset such as -03:30.
pub fn find_zone(name: Str) -> zone.Zone? {
  sign = if name.starts_with("+") {
    1
  } else if name.starts_with("-") {
    -1
  } else {
    return tzdata.load(name)
  }

  if name.size != "+00:00".size { return none }
  distance = try time.TimeOfDay.parse(name.bytes[1..])
  seconds = sign * distance.ms_since_midnight() / 1000
  zone.Zone.from_changes(zone.Offset { seconds, name }, [])
}
