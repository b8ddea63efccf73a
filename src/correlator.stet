// Runs a whole recording through the cores. Only one window of it is in memory at a time.
part proofs/correlator

import cores
import tasks
import ./averages { Track, Row, Rows }
import ./baselines { AntennaCount, Baseline }
import ./flags { Cause }
import ./integrate {
  Discard, Kept, Outcome, Progress, Selection, Signals, Window, has_its_reasons, is_excluded,
}
import ./scans { Interval }
import ./spans { Span }
import ./stream { Recording }
import ./tallies
import ./visibility { IntegrationSize, Visibility }

// A window is large enough that handing out its work costs little, and small enough to stay in the
// processor's cache. It also has few enough integrations that their outcomes take little memory.
const max_window_samples = 1 << 18
const max_window_outcomes = 1 << 19

pub data Interrupted {}

pub Interrupted is Shown {
  fn text(self) -> LogLine { "the run was interrupted" }
}

// Credits each kept integration to the tallies. Passes each discarded one to `report`, in order of
// integration and then of baseline. If there's a schedule, it passes each interval's rows to
// `report_row`, in the same order.
pub fn run<E>(
  recording: Recording,
  selection: Selection,
  max_samples: Size = max_window_samples,
  report: fn(Discard) fails E,
  report_row: fn(Interval, Row) fails E,
) {
  require max_samples > 0
  claim never uses tallies.credit except [keep]

  // Even in a run that goes on to fail, nothing that's flagged or off scan is ever credited.
  claim before keep(baseline, integration, _, _) {
    should_keep(recording, selection, baseline, integration)
  }

  // Each credit is one whole integration of what the baseline's two files hold.
  claim before keep(baseline, integration, visibility, _) {
    every signals: Signals {
      if recorded(recording, baseline, signals) {
        visibility.holds(signals.integration(integration, recording.integration))
      }
    }
  }

  // Each credit goes to the scan that holds its integration.
  claim before keep(_, integration, _, scan) {
    is_scan_of(scan, selection, integration, recording.integration)
  }

  // Each discard has all of its reasons, once each.
  claim before discard(baseline, integration, causes, is_off_scan, _) {
    integrate.lists_causes(causes, selection.log, baseline, integration, recording.integration)
      and is_off_scan == integrate.is_in_no_scan(selection, integration, recording.integration)
  }

  // A run that succeeds has kept or discarded each integration exactly once, as it should.
  claim if succeeds {
    every baseline: Baseline {
      every integration: Size {
        keep(baseline, integration).calls.size
            == Int(should_keep(recording, selection, baseline, integration))
          and discard(baseline, integration).calls.size
            == Int(should_discard(recording, selection, baseline, integration))
      }
    }
  }

  // Each row is one of the schedule's intervals, and has just what its baseline has there.
  claim before averages.write(interval, baseline, row, _) {
    selection.schedule is some(schedule)
      and schedule.has(interval, recording.integration)
      and row.baseline == baseline
      and shared_span(recording, baseline) is not none
      and every track: Track {
        if track.baseline == baseline and is_track_of(track, recording, selection) {
          row.holds(track.totals(interval.first, interval.end))
        }
      }
  }

  // A run that succeeds has written a row once for each interval and baseline that has anything.
  claim every track: Track {
    every interval: Interval {
      if succeeds
          and selection.schedule is some(schedule)
          and is_track_of(track, recording, selection) {
        averages.write(interval, track.baseline).calls.size
          == Int(schedule.has(interval, recording.integration) and track.has_row(interval))
      }
    }
  }

  // No time goes on a window in which nothing was recorded.
  claim before read_window(_, span) {
    any stream in recording.streams { stream.span is some(taken) and taken.overlaps(span) }
  }

  // Nor does any go on a baseline that has ended.
  claim before settle(progress, window, _, _) { window.span.start < progress.shared.end }

  size = recording.integration
  var all_progress = starting_progress(recording), rows = Rows(), start: Size = 0
  proof rows_start_empty(rows, selection)
  while not all_progress.is_empty() and next_sample(recording, start) is some(first) {
    invariant baselines_are_at(start, all_progress, recording, selection)
    invariant rows_are_at(start, rows, recording, selection)
    invariant has_settled_up_to(start, recording, selection)

    // The window takes in the time before its first sample, which may be a whole integration.
    end = first + window_samples(all_progress.size, size, max_samples)
    window = read_window(recording, Span { start, end })
    outcomes = settle_all(all_progress, window, recording, selection)
    prove match_recording(outcomes, all_progress, window, recording, selection)
    discard_in_order(outcomes.flat_map(outcome => outcome.discards), report)
    if selection.schedule is some(schedule) {
      averages.add_window(edit rows, outcomes, window.span, schedule, size, report_row)
    }

    all_progress = still_going(outcomes, window.span)
    start = end
  }

  if selection.schedule is some(schedule) {
    averages.finish(edit rows, start, schedule, size, report_row)
  }

  check_remaining_frames(recording, start, max_samples)
}

fn stop_if_interrupted() {
  if not tasks.yield_now() { fail Interrupted {} }
}

// The more baselines are still going, the fewer integrations a window can have.
fn window_samples(baselines_going: Size, size: IntegrationSize, max_samples: Size) -> Size {
  min(max_samples, max_window_outcomes.ceil_div(baselines_going) * size)
}

// A stream that outlasts all the others adds nothing more, but its frames still have to be intact.
fn check_remaining_frames(recording: Recording, from: Size, max_samples: Size) {
  var start = from
  while next_sample(recording, start) is some(first) {
    end = first + max_samples
    _ = read_window(recording, Span { start, end })
    start = end
  }
}

// Leaves out the baselines that end in the window.
fn still_going(outcomes: [Outcome], window: Span) -> List<Progress> {
  claim every progress in result {
    window.end < progress.shared.end
      and any outcome in outcomes { identical(outcome.progress, progress) }
  }

  claim every baseline: Baseline {
    result.count(progress => progress.baseline == baseline) == outcomes.count(
      outcome => outcome.progress.baseline == baseline and window.end < outcome.progress.shared.end
    )
  }

  outcomes.map(outcome => outcome.progress).filter(progress => window.end < progress.shared.end)
}

spec fn should_keep(
  recording: Recording,
  selection: Selection,
  baseline: Baseline,
  integration: Int,
) -> Bool {
  has_samples(recording, baseline, integration)
    and not is_excluded(selection, baseline, integration, recording.integration)
}

spec fn should_discard(
  recording: Recording,
  selection: Selection,
  baseline: Baseline,
  integration: Int,
) -> Bool {
  has_samples(recording, baseline, integration)
    and is_excluded(selection, baseline, integration, recording.integration)
}

spec fn is_scan_of(scan: Size?, selection: Selection, integration: Int, size: Int) -> Bool {
  schedule = selection.schedule else return scan is none
  scan is some(number) and schedule.scans.get(number) is some(own) and own.holds(integration, size)
}

spec fn recorded(recording: Recording, baseline: Baseline, signals: Signals) -> Bool {
  baseline.upper < recording.streams.size
    and recording.streams[baseline.lower].recorded(signals.lower)
    and recording.streams[baseline.upper].recorded(signals.upper)
}

// Whether this describes one of the run's baselines whose antennas recorded together.
spec fn is_track_of(track: Track, recording: Recording, selection: Selection) -> Bool {
  identical(track.selection, selection)
    and track.size == recording.integration
    and recorded(recording, track.baseline, track.signals)
    and shared_span(recording, track.baseline) is not none
}

// When both of the baseline's antennas were recording.
spec fn shared_span(recording: Recording, baseline: Baseline) -> Span? {
  lower = try recording.streams.get(baseline.lower)?.span
  upper = try recording.streams.get(baseline.upper)?.span
  lower.shared_with(upper)
}

// Whether both antennas took a sample at some moment of the integration.
spec fn has_samples(recording: Recording, baseline: Baseline, integration: Int) -> Bool {
  shared_span(recording, baseline) is some(shared)
    and integrate.is_recorded(shared, integration, recording.integration)
}

// The first moment from `start` on at which some antenna took a sample.
fn next_sample(recording: Recording, start: Size) -> Size? {
  claim match result {
    some(first) => first >= start
      and any stream in recording.streams { stream.span is some(span) and span.has(first) }
    none => every stream in recording.streams {
      if stream.span is some(span) { span.end <= start }
    }
  }

  recording.streams
    .filter_map(stream => {
      span = try stream.span
      if span.end > start { max(span.start, start) } else { none }
    })
    .min()
}

// Leaves out a baseline whose antennas never recorded at the same time.
fn starting_progress(recording: Recording) -> List<Progress> {
  claim follows_each_baseline(result, recording, 0)
  claim every progress in result { progress.unfinished.holds(visibility.Sum {}) }

  var all_progress = List<Progress>()
  for number, baseline in baselines.all(recording.antennas()) {
    invariant follows_baselines(all_progress, recording, 0, below: number)

    // No other baseline has this number, so each pass accounts for just one.
    prove every other: Baseline { other == baseline or other.number() != number } by {
      if other != baseline { baselines.no_number_is_shared(other, baseline) }
    }

    lower = recording.streams[baseline.lower].span else continue
    upper = recording.streams[baseline.upper].span else continue
    shared = lower.shared_with(upper) else continue
    all_progress.push(Progress { baseline, shared })
  }

  all_progress
}

fn read_window(recording: Recording, span: Span) -> Window {
  claim if succeeds { result.span == span }
  claim every baseline: Baseline {
    every signals: Signals {
      if succeeds and recorded(recording, baseline, signals) { result.shows(signals, baseline) }
    }
  }

  stop_if_interrupted()
  blocks = cores.map(recording.streams, stream => stream.read(span))
  prove blocks.size == recording.streams.size
  prove every antenna, stream in recording.streams {
    every signal: visibility.Block {
      if stream.recorded(signal) { visibility.is_excerpt(blocks[antenna], signal, span) }
    }
  }

  Window { span, blocks }
}

// Takes every baseline through the window, on all cores.
fn settle_all(
  all_progress: [Progress],
  window: Window,
  recording: Recording,
  selection: Selection,
) -> List<Outcome> {
  proved require follows_each_baseline(all_progress, recording, window.span.start)
  claim before settle(progress, own, _, _) { own.span.start < progress.shared.end }
  claim before keep(baseline, integration, _, _) {
    should_keep(recording, selection, baseline, integration)
  }

  claim before keep(baseline, integration, visibility, _) {
    any progress in all_progress {
      progress.baseline == baseline
        and is_whole_integration(
          visibility, integration, progress, window, recording.integration, selection,
        )
    }
  }

  claim before keep(_, integration, _, scan) {
    is_scan_of(scan, selection, integration, recording.integration)
  }

  claim if succeeds {
    result.size == all_progress.size and every at, outcome in result {
      is_outcome_of(outcome, all_progress[at], window, recording.integration, selection)
    }
  }

  claim if succeeds {
    every at, outcome in result {
      is_explained(outcome, all_progress[at], window, recording.integration, selection)
    }
  }

  claim if succeeds { has_kept_window(recording, selection, window.span) }
  claim if succeeds {
    follows_each_baseline(result.map(outcome => outcome.progress), recording, window.span.start)
  }

  claim if succeeds {
    are_discards_of(result.flat_map(outcome => outcome.discards), recording, selection, window.span)
  }

  size = recording.integration
  outcomes = cores.map(all_progress, progress => settle(progress, window, size, selection))
  proof outcomes_cover_window(outcomes, all_progress, window, recording, selection)
  prove every baseline: Baseline {
    every integration: Size {
      keep(baseline, integration).calls.size == all_progress.count(
        progress => baseline == progress.baseline
          and is_kept_in(window.span, progress, integration, size, selection)
      )
    }
  }

  outcomes
}

// Takes one baseline through the window, and credits the integrations that it keeps there.
fn settle(
  progress: Progress,
  window: Window,
  size: IntegrationSize,
  selection: Selection,
) -> Outcome {
  claim if succeeds { is_outcome_of(result, progress, window, size, selection) }
  claim if succeeds { is_explained(result, progress, window, size, selection) }
  claim before keep(baseline, integration, visibility, _) {
    baseline == progress.baseline
      and is_kept_in(window.span, progress, integration, size, selection)
      and is_whole_integration(visibility, integration, progress, window, size, selection)
  }

  claim before keep(_, integration, _, scan) { is_scan_of(scan, selection, integration, size) }

  claim if succeeds {
    every baseline: Baseline {
      every integration: Size {
        keep(baseline, integration).calls.size == Int(
          baseline == progress.baseline
            and is_kept_in(window.span, progress, integration, size, selection)
        )
      }
    }
  }

  // A wide array's window takes too long for a signal to wait.
  stop_if_interrupted()

  outcome = integrate.advance(progress, window, size, selection)
  for at, kept in outcome.kept {
    invariant has_kept(progress.baseline, outcome.kept[..at])

    scan = selection.schedule?.scan_of(integrate.period(kept.integration, size))
    keep(progress.baseline, kept.integration, kept.visibility, scan)
  }

  outcome
}

fn discard_in_order<E>(take discards: List<Discard>, report: fn(Discard) fails E) {
  claim before discard(baseline, integration, causes, is_off_scan, _) {
    any each in discards {
      each.baseline == baseline
        and each.integration == integration
        and each.causes == causes
        and each.is_off_scan == is_off_scan
    }
  }

  claim if succeeds { has_discarded(discards) }

  discards.sort_by_int(each => each.integration)
  for at, each in discards {
    invariant has_discarded(discards[..at])

    discard(each.baseline, each.integration, each.causes, each.is_off_scan, report)
  }
}

// The claims count the calls of these two functions by baseline and integration.
fn keep(baseline: Baseline, _integration: Size, visibility: Visibility, scan: Size?) {
  claim before tallies.credit(credited, added, own) {
    credited == baseline and identical(added, visibility) and own == scan
  }

  claim tallies.credit.calls.size == 1
  claim if succeeds { tallies.credit returned _ }

  tallies.credit(baseline, visibility, scan)
}

fn discard<E>(
  baseline: Baseline,
  integration: Size,
  take causes: List<Cause>,
  is_off_scan: Bool,
  report: fn(Discard) fails E,
) {
  report(Discard { integration, baseline, causes, is_off_scan })
}
