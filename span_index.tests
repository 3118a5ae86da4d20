import ./sample_logs { Length }

type Layout = List<(Length, Length)> where it.size <= 12

test "every window measures as it does span by span" (layout: Layout, margin: Length) {
  var spans = List<Span>(), end = 0
  for (space, extra) in layout {
    start = end + space
    end = start + 1 + extra
    spans.push(Span { start, end })
  }

  index = SpanIndex(spans)
  for past in 0..=end + 1 {
    for first in 0..=past {
      window = Span { start: first - margin, end: past + margin }
      lengths = spans
        .filter(span => span.end > first and span.start < past)
        .map(span => min(span.end, window.end) - max(span.start, window.start))
      expect index.measure(Span { start: first, end: past }, window)
        == Lengths { count: lengths.size, longest: lengths.max() else 0, total: lengths.sum() }
    }
  }
}
