// Why a kept integration holds its own products, and no others.
part of integrate

// How far into the window a pass over it has come when it turns to this integration.
pub spec fn reached(window: Span, integration: Int, size: Int) -> Int {
  min(max(integration * size, window.start), window.end)
}

// What was carried into this integration, plus its products in this window.
spec fn so_far(
  signals: Signals,
  selection: Selection,
  baseline: Baseline,
  window: Span,
  integration: Int,
  size: IntegrationSize,
) -> Sum {
  (from, to) = (reached(window, integration, size), reached(window, integration + 1, size))
  carried(signals, selection, baseline, size, from).plus(signals.during(from, to))
}

spec fn steps_right(
  signals: Signals,
  selection: Selection,
  baseline: Baseline,
  shared: Span,
  window: Span,
  integration: Int,
  size: IntegrationSize,
) -> Bool {
  before = carried(signals, selection, baseline, size, reached(window, integration, size))
  after = carried(signals, selection, baseline, size, reached(window, integration + 1, size))
  sum = so_far(signals, selection, baseline, window, integration, size)
  if not is_recorded(shared, integration, size)
      or is_excluded(selection, baseline, integration, size) {
    before == Sum {} and after == Sum {}
  } else if ends_in(window, shared, integration, size) {
    sum.fits() and sum == signals.integration(integration, size) and after == Sum {}
  } else {
    sum.fits() and sum == after
  }
}

proof fn one_step(
  signals: Signals,
  selection: Selection,
  baseline: Baseline,
  shared: Span,
  window: Span,
  integration: Int,
  size: IntegrationSize,
) {
  require signals.lower.span.shared_with(signals.upper.span) == shared
  require integration >= 0, integration * size < window.end, window.start < (integration + 1) * size
  claim steps_right(signals, selection, baseline, shared, window, integration, size)

  (lower, upper) = (signals.lower, signals.upper)
  (start, end) = (integration * size, (integration + 1) * size)
  (from, to) = (reached(window, integration, size), reached(window, integration + 1, size))
  prove from / size == integration
  prove to / size == if to == end { integration + 1 } else { integration }
  visibility.correlations_join(lower, upper, start, from, to)
  visibility.correlation_is_bounded(lower, upper, start, to)
  visibility.only_shared_samples_count(lower, upper, start, to)
  visibility.only_shared_samples_count(lower, upper, start, end)
  visibility.only_shared_samples_count(lower, upper, from, to)
}

spec fn window_sum(window: Window, baseline: Baseline, start: Int, end: Int) -> Sum {
  require baseline.upper < window.blocks.size

  (some(lower), some(upper)) = (window.blocks[baseline.lower], window.blocks[baseline.upper])
    else return Sum {}
  visibility.correlation(lower, upper, start, end)
}

proof fn excerpts_suffice(
  window: Window,
  signals: Signals,
  baseline: Baseline,
  start: Int,
  end: Int,
) {
  require window.shows(signals, baseline), window.span.start <= start, end <= window.span.end
  decreases end - start
  claim signals.during(start, end) == window_sum(window, baseline, start, end)

  if start < end { excerpts_suffice(window, signals, baseline, start, end - 1) }
}
