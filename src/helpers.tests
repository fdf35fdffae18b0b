// Short ways for tests to write their inputs.
import time { Date }
import zone
import ./records { Uploads }
import ./spans { Instant }

pub fn uploads_of(lines: [Str]) -> Uploads {
  var uploads = Uploads {}
  for line in lines { uploads.add_line(line) }
  uploads
}

pub fn instant(text: Str) -> Instant {
  (zone.parse_iso8601(text)?.moment() else panic("not a time")).seconds()
}

pub fn date(text: Str) -> Date { Date.parse(text) else panic("not a date") }
