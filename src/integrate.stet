// Decides what becomes of one baseline's integrations.
//
// A recording is read a window at a time. A window may hold many integrations, or only part of one.
part proofs/integrate

import ./baselines { Baseline }
import ./flags { Cause, FlagLog }
import ./scans { Schedule }
import ./spans { Span }
import ./visibility { Block, IntegrationSize, Sum, Visibility }

// What decides whether an integration is kept. With no schedule, none is off scan.
pub data Selection { log: FlagLog, schedule: Schedule? = none }

pub data Kept { integration: Size, visibility: Visibility }
pub data Discard { integration: Size, baseline: Baseline, causes: List<Cause>, is_off_scan: Bool }

// Where a baseline stands between two windows.
pub data Progress {
  baseline: Baseline,
  shared: Span,                            // when both antennas were recording
  unfinished: Visibility = Visibility {},  // the sum so far of an integration that goes on
}

// The samples that every antenna took during a span. An antenna that took none has no block.
pub data Window { span: Span, blocks: List<Block?> }
  where every block in blocks {
    if block is some(taken) {
      span.start <= taken.span.start and taken.span.end <= span.end
    }
  }

pub data Outcome { kept: List<Kept>, discards: List<Discard>, progress: Progress }

// All that a baseline's two antennas recorded. The program never has it all at once, so a claim is
// about any signals that agree with the windows that it has read.
pub spec data Signals { lower: Block, upper: Block }

pub spec fn Signals.during(self, start: Int, end: Int) -> Sum {
  visibility.correlation(@lower, @upper, start, end)
}

// What an integration's visibility has to be.
pub spec fn Signals.integration(self, number: Int, size: Int) -> Sum {
  @during(number * size, (number + 1) * size)
}

pub spec fn Window.shows(self, signals: Signals, baseline: Baseline) -> Bool {
  baseline.upper < @blocks.size
    and visibility.is_excerpt(@blocks[baseline.lower], signals.lower, @span)
    and visibility.is_excerpt(@blocks[baseline.upper], signals.upper, @span)
}

// Whether this is where the baseline should stand once it has come as far as `time`.
pub spec fn Progress.is_at(
  self,
  time: Int,
  signals: Signals,
  size: IntegrationSize,
  selection: Selection,
) -> Bool {
  signals.lower.span.shared_with(signals.upper.span) == @shared
    and @unfinished.holds(carried(signals, selection, @baseline, size, time))
}

// Only an integration that will be kept, and has more samples to come, has a sum to carry.
spec fn carried(
  signals: Signals,
  selection: Selection,
  baseline: Baseline,
  size: IntegrationSize,
  time: Int,
) -> Sum {
  is_over = time >= min(signals.lower.span.end, signals.upper.span.end)
  if is_over or is_excluded(selection, baseline, time / size, size) { return Sum {} }
  signals.during(time / size * size, time)
}

// Integrations follow one another from the start of the array's clock.
pub fn period(integration: Size, size: IntegrationSize) -> Span {
  claim result.start == integration * size and result.end == (integration + 1) * size

  Span { start: integration * size, end: (integration + 1) * size }
}

fn Window.cross_multiply(self, baseline: Baseline, period: Span) -> Visibility {
  claim every signals: Signals {
    if @shows(signals, baseline) {
      result.holds(signals.during(max(period.start, @span.start), min(period.end, @span.end)))
    }
  }

  spec (start, end) = (max(period.start, @span.start), min(period.end, @span.end))
  prove every signals: Signals {
    if @shows(signals, baseline) {
      signals.during(start, end) == window_sum(self, baseline, start, end)
    }
  } by {
    excerpts_suffice(self, signals, baseline, start, end)
  }

  (some(lower), some(upper)) = (@blocks[baseline.lower], @blocks[baseline.upper])
    else return Visibility {}
  proof visibility.only_shared_samples_count(lower, upper, period.start, period.end)
  visibility.cross_multiply(lower, upper, period)
}

// Takes a baseline through the next window. So that each integration is settled only once, one
// that's discarded belongs to the window in which it starts, and one that's kept belongs to the
// window that has its last shared sample.
pub fn advance(
  progress: Progress,
  window: Window,
  size: IntegrationSize,
  selection: Selection,
) -> Outcome {
  claim every kept in result.kept {
    not is_excluded(selection, progress.baseline, kept.integration, size)
  }

  claim every discard in result.discards {
    is_excluded(selection, progress.baseline, discard.integration, size)
  }

  claim result.is_in_order()

  // A discard names this baseline, and each of the reasons that apply to it.
  claim every discard in result.discards {
    discard.baseline == progress.baseline and has_its_reasons(discard, selection, size)
  }

  claim every number: Size {
    result.discards.count(discard => discard.integration == number) == Int(
      starts_in(window.span, progress.shared, number, size)
        and is_excluded(selection, progress.baseline, number, size)
    )
  }

  claim every number: Size {
    result.kept.count(kept => kept.integration == number) == Int(
      ends_in(window.span, progress.shared, number, size)
        and not is_excluded(selection, progress.baseline, number, size)
    )
  }

  // A kept integration has all of its own products and no others, whichever windows they were in.
  claim result.progress.baseline == progress.baseline and result.progress.shared == progress.shared
  claim every signals: Signals {
    if window.shows(signals, progress.baseline)
        and progress.is_at(window.span.start, signals, size, selection) {
      result.progress.is_at(window.span.end, signals, size, selection)
        and every kept in result.kept {
          kept.visibility.holds(signals.integration(kept.integration, size))
        }
    }
  }

  Progress { baseline, shared, .. } = progress
  var kept = List<Kept>(), discards = List<Discard>(), sum = progress.unfinished
  for integration in window.span.start / size..window.span.end.ceil_div(size) {
    invariant every number: Size {
      discards.count(discard => discard.integration == number) == Int(
        number < integration
          and starts_in(window.span, shared, number, size)
          and is_excluded(selection, baseline, number, size)
      )
    }

    invariant every number: Size {
      kept.count(each => each.integration == number) == Int(
        number < integration
          and ends_in(window.span, shared, number, size)
          and not is_excluded(selection, baseline, number, size)
      )
    }

    invariant Outcome { kept, discards, progress }.is_in_order()
    invariant every each in kept { each.integration < integration }
    invariant every each in discards { each.integration < integration }
    invariant every signals: Signals {
      if window.shows(signals, baseline)
          and progress.is_at(window.span.start, signals, size, selection) {
        sum.holds(
          carried(signals, selection, baseline, size, reached(window.span, integration, size))
        )
          and every each in kept {
            each.visibility.holds(signals.integration(each.integration, size))
          }
      }
    }

    prove every signals: Signals {
      if signals.lower.span.shared_with(signals.upper.span) == shared {
        steps_right(signals, selection, baseline, shared, window.span, integration, size)
      }
    } by {
      one_step(signals, selection, baseline, shared, window.span, integration, size)
    }

    whole = period(integration, size)
    recorded = whole.shared_with(shared) else continue
    causes = selection.log.causes(baseline, whole)
    is_off_scan = selection.schedule is some(schedule) and schedule.scan_of(whole) is none
    if causes.is_empty() and not is_off_scan {
      more = window.cross_multiply(baseline, whole)
      prove every signals: Signals {
        if window.shows(signals, baseline)
            and progress.is_at(window.span.start, signals, size, selection) {
          (sum + more).holds(so_far(signals, selection, baseline, window.span, integration, size))
        }
      } by {
        visibility.sums_add(
          sum,
          more,
          carried(signals, selection, baseline, size, reached(window.span, integration, size)),
          signals.during(
            reached(window.span, integration, size),
            reached(window.span, integration + 1, size),
          ),
        )
      }

      sum += more
      if window.span.start < recorded.end <= window.span.end {
        kept.push(Kept { integration, visibility: replace(edit sum, Visibility {}) })
      }
    } else if whole.start >= window.span.start {
      discards.push(Discard { integration, baseline, causes, is_off_scan })
    }
  }

  Outcome { kept, discards, progress: Progress { ..progress, unfinished: sum } }
}

// Whether the integration is flagged on either antenna, or is off scan.
pub spec fn is_excluded(
  selection: Selection,
  baseline: Baseline,
  integration: Int,
  size: Int,
) -> Bool {
  is_flagged(selection.log, baseline, integration, size)
    or is_in_no_scan(selection, integration, size)
}

// Whether there are scans, and none of them holds the integration's whole period.
pub spec fn is_in_no_scan(selection: Selection, integration: Int, size: Int) -> Bool {
  selection.schedule is some(schedule)
    and not any scan in schedule.scans { scan.holds(integration, size) }
}

pub spec fn has_its_reasons(discard: Discard, selection: Selection, size: Int) -> Bool {
  lists_causes(discard.causes, selection.log, discard.baseline, discard.integration, size)
    and discard.is_off_scan == is_in_no_scan(selection, discard.integration, size)
}

// Whether a flag on either antenna covers any sample of the integration.
pub spec fn is_flagged(log: FlagLog, baseline: Baseline, integration: Int, size: Int) -> Bool {
  any flag in log.flags {
    (flag.antenna == baseline.lower or flag.antenna == baseline.upper)
      and flag.span.start < (integration + 1) * size
      and integration * size < flag.span.end
  }
}

// Whether the list has each reason why the integration is flagged exactly once, and nothing else.
pub spec fn lists_causes(
  causes: [Cause],
  log: FlagLog,
  baseline: Baseline,
  integration: Int,
  size: Int,
) -> Bool {
  every cause: Cause {
    causes.count_of(cause) == Int(
      (cause.antenna == baseline.lower or cause.antenna == baseline.upper)
        and any flag in log.flags {
          flag.antenna == cause.antenna
            and flag.reason == cause.reason
            and flag.span.start < (integration + 1) * size
            and integration * size < flag.span.end
        }
    )
  }
}

pub spec fn is_recorded(shared: Span, integration: Int, size: Int) -> Bool {
  shared.start < (integration + 1) * size and integration * size < shared.end
}

pub spec fn starts_in(window: Span, shared: Span, integration: Int, size: Int) -> Bool {
  is_recorded(shared, integration, size) and window.has(integration * size)
}

pub spec fn ends_in(window: Span, shared: Span, integration: Int, size: Int) -> Bool {
  is_recorded(shared, integration, size)
    and window.has(min((integration + 1) * size, shared.end) - 1)
}

// Whether each list is in order of integration, with none twice.
pub spec fn Outcome.is_in_order(self) -> Bool {
  (every later in 0..@kept.size {
    every earlier in 0..later { @kept[earlier].integration < @kept[later].integration }
  })
    and every later in 0..@discards.size {
      every earlier in 0..later {
        @discards[earlier].integration < @discards[later].integration
      }
    }
}
