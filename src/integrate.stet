// Decides what becomes of one baseline's integrations.
//
// A recording is read a window at a time. A window may hold many integrations, or only part of one.
import ./baselines { Baseline }
import ./flags { Cause, FlagLog }
import ./spans { Span }
import ./visibility { Block, IntegrationSize, Visibility }

pub data Kept { integration: Size, visibility: Visibility }
pub data Discard { integration: Size, baseline: Baseline, causes: List<Cause> }

// Where a baseline stands between two windows.
pub data Progress {
  baseline: Baseline,
  shared: Span,                            // when both antennas were recording
  unfinished: Visibility = Visibility {},  // the sum so far of an integration that goes on
}

// The samples that every antenna took during a span. An antenna that took none has no block.
pub data Window { span: Span, blocks: List<Block?> }

pub data Outcome { kept: List<Kept>, discards: List<Discard>, progress: Progress }

// Integrations follow one another from the start of the array's clock.
pub fn period(integration: Size, size: IntegrationSize) -> Span {
  claim result.start == integration * size and result.end == (integration + 1) * size

  Span { start: integration * size, end: (integration + 1) * size }
}

fn Window.cross_multiply(self, baseline: Baseline, period: Span) -> Visibility {
  (some(lower), some(upper)) = (@blocks[baseline.lower], @blocks[baseline.upper])
    else return Visibility {}
  visibility.cross_multiply(lower, upper, period)
}

// Takes a baseline through the next window. So that each integration is settled only once, one
// that's discarded belongs to the window in which it starts, and one that's kept belongs to the
// window that has its last shared sample.
pub fn advance(progress: Progress, window: Window, size: IntegrationSize, log: FlagLog) -> Outcome {
  claim every kept in result.kept {
    not is_flagged(log, progress.baseline, kept.integration, size)
  }

  claim every discard in result.discards {
    is_flagged(log, progress.baseline, discard.integration, size)
  }

  // A discard names this baseline, and each of the reasons that apply to it.
  claim every discard in result.discards {
    discard.baseline == progress.baseline
      and lists_causes(discard.causes, log, progress.baseline, discard.integration, size)
  }

  claim every number: Size {
    result.discards.count(discard => discard.integration == number) == Int(
      starts_in(window.span, progress.shared, number, size)
        and is_flagged(log, progress.baseline, number, size)
    )
  }

  claim every number: Size {
    result.kept.count(kept => kept.integration == number) == Int(
      ends_in(window.span, progress.shared, number, size)
        and not is_flagged(log, progress.baseline, number, size)
    )
  }

  Progress { baseline, shared, .. } = progress
  var kept = List<Kept>(), discards = List<Discard>(), sum = progress.unfinished
  for integration in window.span.start / size..window.span.end.ceil_div(size) {
    invariant every number: Size {
      discards.count(discard => discard.integration == number) == Int(
        number < integration
          and starts_in(window.span, shared, number, size)
          and is_flagged(log, baseline, number, size)
      )
    }

    invariant every number: Size {
      kept.count(each => each.integration == number) == Int(
        number < integration
          and ends_in(window.span, shared, number, size)
          and not is_flagged(log, baseline, number, size)
      )
    }

    whole = period(integration, size)
    recorded = whole.shared_with(shared) else continue
    causes = log.causes(baseline, whole)
    if causes.is_empty() {
      sum += window.cross_multiply(baseline, whole)
      if window.span.start < recorded.end <= window.span.end {
        kept.push(Kept { integration, visibility: replace(edit sum, Visibility {}) })
      }
    } else if whole.start >= window.span.start {
      discards.push(Discard { integration, baseline, causes })
    }
  }

  Outcome { kept, discards, progress: Progress { ..progress, unfinished: sum } }
}

// Whether a flag on either antenna covers any sample of the integration.
spec fn is_flagged(log: FlagLog, baseline: Baseline, integration: Int, size: Int) -> Bool {
  any flag in log.flags {
    (flag.antenna == baseline.lower or flag.antenna == baseline.upper)
      and flag.span.start < (integration + 1) * size
      and integration * size < flag.span.end
  }
}

// Whether the list has each reason why the integration is flagged exactly once, and nothing else.
spec fn lists_causes(
  causes: [Cause],
  log: FlagLog,
  baseline: Baseline,
  integration: Int,
  size: Int,
) -> Bool {
  every cause: Cause {
    causes.count_of(cause) == Int(
      (cause.antenna == baseline.lower or cause.antenna == baseline.upper)
        and any flag in log.flags {
          flag.antenna == cause.antenna
            and flag.reason == cause.reason
            and flag.span.start < (integration + 1) * size
            and integration * size < flag.span.end
        }
    )
  }
}

spec fn is_recorded(shared: Span, integration: Int, size: Int) -> Bool {
  shared.start < (integration + 1) * size and integration * size < shared.end
}

spec fn starts_in(window: Span, shared: Span, integration: Int, size: Int) -> Bool {
  is_recorded(shared, integration, size) and window.has(integration * size)
}

spec fn ends_in(window: Span, shared: Span, integration: Int, size: Int) -> Bool {
  is_recorded(shared, integration, size)
    and window.has(min((integration + 1) * size, shared.end) - 1)
}
