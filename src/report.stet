// Lays out the whole diary as text.
import ./diary { Diary }
import ./explain
import ./wording { length }

pub fn text(diary: Diary) -> Text {
  blocks = diary.days.map(day => {
    heading = "{wording.date(day.date)}: {length(day.seconds_asleep())} asleep"
    block(heading, explain.day_lines(diary, day))
  })

  (blocks + [total(diary)]).join("\n")
}

fn block(heading: Str, lines: [Text]) -> Text {
  var out = "{heading}\n"
  for line in lines { out.add("  {line}\n") }
  out
}

fn total(diary: Diary) -> Text {
  kinds = diary.days.flat_map(day => List.filled_by(day.sleeps.size, at => day.kind(at)))
  mains = kinds.count(kind => kind == :main).with_noun("main sleep", "main sleeps")
  extras = kinds.count(kind => kind == :extra).with_noun("extra sleep", "extra sleeps")
  naps = kinds.count(kind => kind == :nap).with_noun("nap", "naps")
  asleep = length(diary.days.sum(day => day.seconds_asleep()))
  "Total: {asleep} asleep, in {mains}, {extras} and {naps}.\n"
}
