// Short ways for tests to write their inputs.
import time { Date }
import zone
import ./records { Uploads }
import ./spans { Instant }

pub fn uploads_of(lines: [Str]) -> Uploads {
  var uploads = Uploads()
  for index, line in lines { uploads.add_line(line, "test", index + 1) }
  uploads
}

pub fn instant(text: Str) -> Instant {
  (zone.parse_iso8601(text)?.moment() else panic("not a time")).seconds()
}

pub fn date(text: Str) -> Date { Date.parse(text) else panic("not a date") }

// Writes a record in March 2027, from times such as "01T23:00" in UTC.
pub fn march(state: Str, start: Str, end: Str) -> Text { "{state} 2027-03-{start}Z 2027-03-{end}Z" }
