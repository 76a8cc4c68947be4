// Stretches of time, and the question of whether one touches a protected period.

// Both ends belong to the span, so an instant is a span too.
pub data Span { start: Moment, end: Moment } where start <= end

pub fn Span.middle(self) -> Moment { @start + (@end - @start) / 2 }

// Two spans overlap if they share an instant, and then the later start is one.
pub spec fn overlap(a: Span, b: Span) -> Bool { max(a.start, b.start) <= min(a.end, b.end) }

pub spec fn overlaps_any(span: Span, others: [Span]) -> Bool {
  any other in others { overlap(span, other) }
}

// An index of the spans of protected periods. A click detector can log an event every few minutes,
// which is too many to compare with every recording.
pub type SpanIndex {
  pub readonly spans: List<Span>,  // in order of their starts
  longest: List<Size>,             // which of the spans up to each one ends last
}
  claim @longest.size == @spans.size
  claim every j in 0..@spans.size {
    every i in 0..j { @spans[i].start <= @spans[j].start }
  }
  claim every j in 0..@spans.size { @longest[j] <= j }
  claim every j in 0..@spans.size {
    every i in 0..j + 1 { @spans[i].end <= @spans[@longest[j]].end }
  }

pub fn SpanIndex.new(unsorted: [Span]) -> SpanIndex {
  claim every span in unsorted { result.spans.has(span) }
  claim every span in result.spans { unsorted.has(span) }

  spans = unsorted.sorted_by(span => span.start)
  var longest = List<Size>(), best: Size = 0
  for at, span in spans {
    invariant longest.size == at and (best < at or best == 0)
    invariant every i in 0..at { spans[i].end <= spans[best].end }
    invariant every j in 0..at { longest[j] <= j }

    if span.end > spans[best].end { best = at }
    longest.push(best)
  }

  SpanIndex { spans, longest }
}

pub fn SpanIndex.covers(self, other: Span) -> Bool {
  claim result == overlaps_any(other, @spans)

  started = @spans.partition_point(span => span.start <= other.end)
  started > 0 and @spans[@longest[started - 1]].end >= other.start
}
