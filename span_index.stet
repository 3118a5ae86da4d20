// Measures any stretch of a list of spans, in about log n steps.

import ./peaks { Peaks }
import ./trials { Span }

// How many spans there are, and their lengths in slots.
pub data Lengths { count: Int = 0, longest: Int = 0, total: Int = 0 }

// Its spans are in order, and don't overlap.
pub type SpanIndex {
  pub readonly spans: List<Span>,
  total_before: List<Int>,  // For each span, the length of all those before it.
  peaks: Peaks,
}

pub fn SpanIndex.new(take spans: List<Span>) -> SpanIndex {
  var total_before = List<Int>(), total = 0
  for span in spans {
    total_before.push(total)
    total += span.end - span.start
  }

  peaks = Peaks(spans.map(span => span.end - span.start))
  SpanIndex { spans, total_before, peaks }
}

// Measures the spans that reach into `core`, each cut off at the ends of a window around that.
pub fn SpanIndex.measure(self, core: Span, window: Span) -> Lengths {
  (from, to) = reaching_into(@spans, core)
  if from == to { return Lengths {} }
  first = cut_length(@spans[from], window)
  if from + 1 == to { return Lengths { count: 1, longest: first, total: first } }

  // Only the first and the last can cross an end of the window.
  last = cut_length(@spans[to - 1], window)
  Lengths {
    count: to - from,
    longest: max(max(first, last), @peaks.highest(from + 1, to - 1)),
    total: first + (@total_before[to - 1] - @total_before[from + 1]) + last,
  }
}

// Returns the positions, from one up to the other, of the spans that end after the window starts
// and start before it ends.
pub fn reaching_into(spans: [Span], window: Span) -> (Int, Int) {
  (
    spans.partition_point(span => span.end <= window.start),
    spans.partition_point(span => span.start < window.end),
  )
}

fn cut_length(span: Span, window: Span) -> Int {
  min(span.end, window.end) - max(span.start, window.start)
}
