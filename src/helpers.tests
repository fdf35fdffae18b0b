// Short ways for tests to write their inputs, and to get from those to a diary.
import time { Date }
import zone
import ./diary { Diary }
import ./lives { format_time }
import ./records { Uploads }
import ./report
import ./spans { Instant, Span }

pub const utc = "zone 2027-01-01T00:00Z UTC"

// These are small, so that generated spans often overlap and touch.
pub type Small = Int where 0 <= it < 12

pub fn span(start: Instant, end: Instant) -> Span { Span { start, end } }

pub fn instant(text: Str) -> Instant {
  (zone.parse_iso8601(text)?.moment() else panic("not a time")).seconds()
}

pub fn utc_time(seconds: Int) -> Text { format_time("%FT%TZ", seconds) }

pub fn date(text: Str) -> Date { Date.parse(text) else panic("not a date") }

// Writes a record in March 2027, from times such as "01T23:00" in UTC.
pub fn march(state: Str, start: Str, end: Str) -> Text { "{state} 2027-03-{start}Z 2027-03-{end}Z" }

pub fn uploads_of(lines: [Str]) -> Uploads {
  var uploads = Uploads()
  for index, line in lines { uploads.add_line(line, "test", index + 1) }
  uploads
}

pub fn diary_of(lines: [Text], max_gap: Int? = none) -> Diary {
  Diary.of(uploads_of(lines.map(line => line[..])), max_gap)
}

pub fn report_of(lines: [Text], max_gap: Int? = none, min_nap: Int = 0) -> Text {
  report.text(diary_of(lines, max_gap), min_nap)
}
