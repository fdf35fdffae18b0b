fn read(line: Str) -> Uploads {
  var uploads = Uploads()
  uploads.add_line(line, "upload", 7)
  uploads
}

test "a record's times are instants, whatever offset they're written with" {
  expected = [Record { state: :asleep, span: Span { start: 3600, end: 5430 } }]
  expect read("asleep 1970-01-01T01:00Z 1970-01-01T01:30:30Z").records == expected
  expect read(" asleep\t1969-12-31T20:00-05:00  1970-01-01T07:00:30.000+05:30 # a").records
    == expected
}

test "each state is read" {
  state = each(State.all)
  expect read("{state.name} 2027-03-01T01:00Z 2027-03-01T02:00Z").records[0].state == state
}

test "a zone is a name or an offset" {
  name = each("Europe/Berlin", "UTC", "+05:45", "-03:30")
  expect read("zone 1970-01-01T00:01Z {name}").settings == [ZoneSetting { at: 60, name }]
}

test "blank lines and comments are skipped" {
  expect read(each("", "  ", "# upload 2")) == Uploads()
}

test "a bad line is refused with its reason" {
  expect read("dozing 2027-03-01T01:00Z 2027-03-01T02:00Z") fails :unknown_kind
  expect read("asleep 2027-03-01T01:00Z") fails :bad_record
  expect read("asleep 2027-02-29T01:00Z 2027-03-01T02:00Z") fails :bad_time
  expect read("asleep 2027-03-01T01:00 2027-03-01T02:00Z") fails :no_offset
  expect read("asleep 2027-03-01T01:00:00.5Z 2027-03-01T02:00Z") fails :fraction
  expect read("asleep 0000-03-01T01:00Z 2027-03-01T02:00Z") fails :bad_year
  expect read("asleep 2027-03-01T01:00Z 9999-12-31T23:00-05:00") fails :bad_year
  expect read("asleep 2027-03-01T01:00Z 2027-03-01T02:00+01:00") fails :not_after_start
  expect read("zone Europe/Berlin") fails :bad_setting
  expect read(
    "zone 2027-03-01T01:00Z {each("Europe/Atlantis", "+24:00", "+1", "-")}"
  ) fails :unknown_zone

  var uploads = Uploads()
  expect uploads.add_line([0xff], "upload", 7) fails :not_utf8
}

test "a correction is read with its file and line" {
  mark = each(Mark.all)
  expect read("fix {mark.name} 1970-01-01T01:00Z 1970-01-01T03:00+01:00 # why").corrections == [
    Correction {
      fix: :mark(mark, Span { start: 3600, end: 7200 }),
      source: Source { file: "upload", line_number: 7 },
    },
  ]
}

test "a malformed correction is refused with its reason" {
  expect read("fix") fails :unknown_fix
  expect read("fix off 2027-03-01T01:00Z 2027-03-01T02:00Z") fails :unknown_fix
  expect read("fix asleep 2027-03-01T01:00Z") fails :bad_record
  expect read("fix awake 2027-03-01T01:00Z 2027-03-01T02:00Z x") fails :bad_record
  expect read("fix {each("split", "main")}") fails :bad_fix_time
  expect read("fix split 2027-03-01T01:00Z 2027-03-01T02:00Z") fails :bad_fix_time
  expect read("fix split 2027-03-01") fails _
  expect read("fix split noon") fails :bad_time
  expect read(
    "fix date 2027-03-01T01:00Z {each("", "2027-02-29", "2027-3-1", "2027-03-01 x")}"
  ) fails :bad_fix_date
  expect read("fix asleep 2027-03-01T01:00 2027-03-01T02:00Z") fails :no_offset
  expect read("fix awake 2027-03-01T01:00Z 2027-03-01T01:00Z") fails :not_after_start
}

test "a damaged line is read or refused, without a panic" (
  is_zone: Bool,
  position: u8,
  new_byte: u8?,
) {
  valid = if is_zone {
    "zone 2027-03-01T01:00Z -03:30"
  } else {
    "off 2027-03-01T01:00:30+01:00 2027-03-01T02:00Z"
  }

  var line = copy valid.bytes, uploads = Uploads()
  index = Int(position) % line.size
  if new_byte is some(byte) { line[index] = byte } else { line.truncate(index) }
  uploads.add_line(line, "upload", 7) catch _ { expect uploads == Uploads() }
}
