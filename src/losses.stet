// Finds the remarks that say why some time isn't sleep, whichever date they're listed on.
import ./remarks { Remark }
import ./spans { Instant, Span, SpanSet }

// A mark can contain overruled time, so the spans' ends aren't in order. `reach` is the latest end
// of this span and those before it, which is in order and so can be searched.
data Loss { span: Span, reach: Instant, remark: Remark }

pub type Losses { all: List<Loss> }

pub fn Losses.of(remarks: [Remark]) -> Losses {
  // In a tie, the text puts "Corrected" before "Not counted".
  sorted = remarks
    .filter_map(remark => remark.lost.map(span => (span, remark)))
    .sorted_by(((span, remark)) => (span.start, remark.text[..]))

  var all = List<Loss>()
  for (span, remark) in sorted {
    all.push(Loss { span, reach: max(span.end, all.last()?.reach else span.end), remark })
  }

  Losses { all }
}

// Returns the remarks whose lost time overlaps this time, in order of start.
pub fn Losses.during(self, time: SpanSet) -> List<Remark> {
  first = time.spans.first() else return []
  last = time.spans[time.spans.size - 1]
  later = @all[@all.partition_point(loss => loss.reach <= first.start)..]
  near = later[..later.partition_point(loss => loss.span.start < last.end)]
  near.filter(loss => time.overlaps(loss.span)).map(loss => loss.remark)
}
