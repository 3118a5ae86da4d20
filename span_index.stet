// Measures any stretch of a list of spans, in about log n steps.

import ./peaks { Peaks, is_highest }
import ./trials { Span }

// How many spans there are, and their lengths in slots.
pub data Lengths { count: Int = 0, longest: Int = 0, total: Int = 0 }

pub spec fn Lengths.measures(self, spans: [Span]) -> Bool {
  @count == spans.size
    and is_highest(@longest, spans.map(span => span.end - span.start))
    and @total == spans.sum(span => span.end - span.start)
}

pub spec fn are_in_order(spans: [Span]) -> Bool {
  (every span in spans { 0 <= span.start < span.end }) and every j in 0..spans.size {
    every i in 0..j { spans[i].end <= spans[j].start }
  }
}

pub type SpanIndex {
  pub readonly spans: List<Span>,
  total_before: List<Int>,  // For each span, the length of all those before it.
  peaks: Peaks,
}
  claim are_in_order(@spans) and @peaks.numbers() == @spans.map(span => span.end - span.start)
  claim @total_before.size == @spans.size
  claim every at in 0..@spans.size {
    0 <= @total_before[at] <= @spans[at].start
      and @total_before[at] == @spans[..at].sum(span => span.end - span.start)
  }

pub fn SpanIndex.new(take spans: List<Span>) -> SpanIndex {
  proved require are_in_order(spans)
  claim result.spans == old spans

  var total_before = List<Int>(), total = 0
  for at, span in spans {
    invariant total_before.size == at and total == spans[..at].sum(span => span.end - span.start)
    invariant 0 <= total <= if at == 0 { 0 } else { spans[at - 1].end }
    invariant every i in 0..at {
      0 <= total_before[i] <= spans[i].start
        and total_before[i] == spans[..i].sum(span => span.end - span.start)
    }

    total_before.push(total)
    total += span.end - span.start
  }

  peaks = Peaks(spans.map(span => span.end - span.start))
  SpanIndex { spans, total_before, peaks }
}

// Measures the spans that reach into `core`, each cut off at the ends of a window around that.
pub fn SpanIndex.measure(self, core: Span, window: Span) -> Lengths {
  proved require window.start <= core.start <= core.end <= window.end
  claim result.measures(@cut_spans(core, window))
  claim result.longest >= 0 and result.total >= 0

  (from, to) = reaching_into(@spans, core)
  spec cuts = @cut_spans(core, window)
  prove cuts.size == to - from
  if from == to { return Lengths {} }
  first = cut_length(@spans[from], window)
  if from + 1 == to { return Lengths { count: 1, longest: first, total: first } }

  // Only the first and the last can cross an end of the window.
  spec middle = @spans[from + 1..to - 1]
  prove every i in from + 1..to - 1 { cut(@spans[i], window) == @spans[i] }
  prove cuts == [cut(@spans[from], window)] + middle + [cut(@spans[to - 1], window)]
  prove @spans[..to - 1] == @spans[..from + 1] + middle
  prove @total_before[to - 1] - @total_before[from + 1] == middle.sum(span => span.end - span.start)
  proof total_fits(middle, @spans[from].end, @spans[to - 1].start)
  prove @peaks.numbers()[from + 1..to - 1] == middle.map(span => span.end - span.start)
  last = cut_length(@spans[to - 1], window)
  prove cuts.map(span => span.end - span.start)
    == [first] + middle.map(span => span.end - span.start) + [last]
  Lengths {
    count: to - from,
    longest: max(max(first, last), @peaks.highest(from + 1, to - 1)),
    total: first + (@total_before[to - 1] - @total_before[from + 1]) + last,
  }
}

pub spec fn SpanIndex.cut_spans(self, core: Span, window: Span) -> [Span] {
  (from, to) = reaching_into(@spans, core)
  if from <= to { @spans[from..to].map(span => cut(span, window)) } else { [] }
}

pub spec fn cut(span: Span, window: Span) -> Span {
  Span { start: max(span.start, window.start), end: min(span.end, window.end) }
}

// Returns the positions, from one up to the other, of the spans that end after the window starts
// and start before it ends.
pub fn reaching_into(spans: [Span], window: Span) -> (Int, Int) {
  claim 0 <= result.0 <= spans.size and 0 <= result.1 <= spans.size
  claim if are_in_order(spans) and window.start <= window.end {
    result.0 <= result.1 and every at in 0..spans.size {
      (at >= result.0) == (spans[at].end > window.start)
        and (at < result.1) == (spans[at].start < window.end)
    }
  }

  (
    spans.partition_point(span => span.end <= window.start),
    spans.partition_point(span => span.start < window.end),
  )
}

fn cut_length(span: Span, window: Span) -> Int {
  proved require 0 <= span.start <= window.end
    and window.start <= span.end
    and span.start < span.end

  min(span.end, window.end) - max(span.start, window.start)
}

proof fn total_fits(spans: [Span], start: Int, end: Int) {
  require are_in_order(spans) and start <= end
  require every span in spans { start <= span.start and span.end <= end }
  decreases spans.size
  claim 0 <= spans.sum(span => span.end - span.start) <= end - start

  if spans.last() is some(last) { total_fits(spans[..spans.size - 1], start, last.start) }
}
