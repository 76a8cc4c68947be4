// Stretches of time, and the question of whether one touches a protected period.

// Both ends belong to the span, so an instant is a span too.
pub data Span { start: Moment, end: Moment } where start <= end

pub fn Span.middle(self) -> Moment { @start + (@end - @start) / 2 }

// Two spans overlap if they share an instant, and then the later start is one.
pub spec fn overlap(a: Span, b: Span) -> Bool { max(a.start, b.start) <= min(a.end, b.end) }

pub spec fn overlaps_any(span: Span, periods: [Span]) -> Bool {
  any period in periods { overlap(span, period) }
}

// An index of protected periods. A click detector can log an event every few minutes, which is too
// many to compare with every recording.
pub type SpanIndex {
  pub readonly periods: List<Span>,  // in order of their starts
  longest: List<Size>,               // which of the periods up to each one ends last
}
  claim @longest.size == @periods.size
  claim every j in 0..@periods.size {
    every i in 0..j { @periods[i].start <= @periods[j].start }
  }
  claim every j in 0..@periods.size { @longest[j] <= j }
  claim every j in 0..@periods.size {
    every i in 0..j + 1 { @periods[i].end <= @periods[@longest[j]].end }
  }

pub fn SpanIndex.new(unsorted: [Span]) -> SpanIndex {
  claim every period in unsorted { result.periods.has(period) }
  claim every period in result.periods { unsorted.has(period) }

  periods = unsorted.sorted_by(period => period.start)
  var longest = List<Size>(), best: Size = 0
  for at, period in periods {
    invariant longest.size == at and (best < at or best == 0)
    invariant every i in 0..at { periods[i].end <= periods[best].end }
    invariant every j in 0..at { longest[j] <= j }

    if period.end > periods[best].end { best = at }
    longest.push(best)
  }

  SpanIndex { periods, longest }
}

pub fn SpanIndex.covers(self, span: Span) -> Bool {
  claim result == overlaps_any(span, @periods)

  started = @periods.partition_point(period => period.start <= span.end)
  started > 0 and @periods[@longest[started - 1]].end >= span.start
}
