// Finds the remarks that say why some time isn't sleep, whichever date they're listed on.
import ./remarks { Remark }
import ./spans { Instant, Span, SpanSet }

// A mark can contain overruled time, so the spans' ends aren't in order. `reach` is the latest end
// of this span and those before it, which is in order and so can be searched.
data Loss { span: Span, reach: Instant, remark: Remark }

pub type Losses { all: List<Loss> }
  claim can_be_searched(@all)

spec fn can_be_searched(all: [Loss]) -> Bool {
  every j in 0..all.size {
    all[j].remark.lost == all[j].span and every i in 0..=j {
      all[i].span.start <= all[j].span.start
        and all[i].span.end <= all[j].reach
        and all[i].reach <= all[j].reach
    }
  }
}

pub spec fn Losses.has(self, remark: Remark) -> Bool {
  any loss in @all { loss.remark == remark }
}

pub fn Losses.of(remarks: [Remark]) -> Losses {
  claim every remark: Remark {
    result.has(remark) == (remarks.has(remark) and remark.lost is not none)
  }

  // In a tie, the text puts "Corrected" before "Not counted".
  sorted = remarks
    .filter_map(remark => remark.lost.map(span => (span, remark)))
    .sorted_by(((span, remark)) => (span.start, remark.text[..]))

  var all = List<Loss>()
  for at, (span, remark) in sorted {
    invariant can_be_searched(all) and all.size == at
    invariant every i in 0..at { all[i].span == sorted[i].0 and all[i].remark == sorted[i].1 }

    all.push(Loss { span, reach: max(span.end, all.last()?.reach else span.end), remark })
  }

  Losses { all }
}

// Returns the remarks whose lost time overlaps this time, in order of start.
pub fn Losses.during(self, time: SpanSet) -> List<Remark> {
  claim every remark: Remark {
    result.has(remark) == (@has(remark) and remark.lost is some(span) and time.overlaps(span))
  }

  first = time.spans.first() else return []
  last = time.spans[time.spans.size - 1]
  later = @all[@all.partition_point(loss => loss.reach <= first.start)..]
  near = later[..later.partition_point(loss => loss.span.start < last.end)]
  near.filter(loss => time.overlaps(loss.span)).map(loss => loss.remark)
}
