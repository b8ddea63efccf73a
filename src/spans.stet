// Stretches of time on the array's clock, which counts samples from 0.

// The samples from `start` up to, but not including, `end`.
pub data Span { start: Size, end: Size } where start < end

pub fn Span.size(self) -> Size { @end - @start }

pub spec fn Span.has(self, sample: Int) -> Bool { @start <= sample < @end }

pub spec fn Span.overlaps(self, other: Span) -> Bool { @start < other.end and other.start < @end }

// Returns none if the span would be empty.
pub fn between(start: Size, end: Size) -> Span? {
  if start < end { Span { start, end } } else { none }
}

// Returns the samples that are in both spans, or none if there aren't any.
pub fn Span.shared_with(self, other: Span) -> Span? {
  claim (result is not none) == @overlaps(other)
  claim every sample: Int {
    (result is some(both) and both.has(sample)) == (@has(sample) and other.has(sample))
  }

  between(max(@start, other.start), min(@end, other.end))
}

// A set of spans that can be searched quickly. It leaves out a span that lies inside an earlier
// one, so that the starts and the ends are both in order.
pub type SpanSet { spans: List<Span> }
  claim is_in_order(@spans)

spec fn is_in_order(spans: [Span]) -> Bool {
  every later in 0..spans.size {
    every earlier in 0..later {
      spans[earlier].start <= spans[later].start and spans[earlier].end <= spans[later].end
    }
  }
}

pub fn SpanSet.of(spans: [Span]) -> SpanSet {
  claim every period: Span {
    result.touches(period) == any span in spans { span.overlaps(period) }
  }

  var sorted = copy spans, kept = List<Span>()
  sorted.sort_by_int(span => span.start)
  for at, span in sorted {
    invariant every outer in kept { sorted[..at].has(outer) }
    invariant every inner in sorted[..at] {
      any outer in kept { outer.start <= inner.start and inner.end <= outer.end }
    }

    if kept.last() is some(last) and span.end <= last.end { continue }
    kept.push(span)
  }

  SpanSet { spans: kept }
}

pub spec fn SpanSet.touches(self, period: Span) -> Bool {
  any span in @spans { span.overlaps(period) }
}

pub fn SpanSet.overlaps(self, period: Span) -> Bool {
  claim result == @touches(period)

  started = @spans.partition_point(span => span.start < period.end)
  started > 0 and @spans[started - 1].end > period.start
}
