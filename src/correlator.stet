// Runs a whole recording through the cores. Only one window of it is in memory at a time.
import cores
import tasks
import ./baselines
import ./flags { FlagLog }
import ./integrate { Discard, Progress, Window }
import ./spans { Span }
import ./stream { Recording }
import ./tallies

// A window is large enough that handing out its work costs little, and small enough to stay in the
// processor's cache. It also has few enough integrations that their outcomes take little memory.
const max_window_samples = 1 << 18
const max_window_outcomes = 1 << 19

pub data Interrupted {}

pub Interrupted is Shown {
  fn text(self) -> LogLine { "the run was interrupted" }
}

// Leaves out a baseline whose antennas never recorded at the same time.
fn starting_progress(recording: Recording) -> List<Progress> {
  baselines.all(recording.antennas()).filter_map(baseline => {
    lower = try recording.streams[baseline.lower].span()
    upper = try recording.streams[baseline.upper].span()
    Progress { baseline, shared: try lower.shared_with(upper) }
  })
}

// Credits each kept integration to the tallies. Passes each discarded one to `report`, in order of
// integration and then of baseline.
pub fn run<E>(
  recording: Recording,
  log: FlagLog,
  max_samples: Size = max_window_samples,
  report: fn(Discard) fails E,
) {
  size = recording.integration
  end = recording.streams.filter_map(stream => stream.span()?.end).max() else return
  var all_progress = starting_progress(recording)
  max_integrations = max_window_outcomes.ceil_div(max(all_progress.size, 1))
  step = min(max_samples, max_integrations * size)

  for start in 0..end by step {
    if not tasks.yield_now() { fail Interrupted {} }

    span = Span { start, end: start + step }
    window = Window { span, blocks: cores.map(recording.streams, stream => stream.read(span)) }
    outcomes = cores.map(all_progress, progress => {
      outcome = integrate.advance(progress, window, size, log)
      for kept in outcome.kept { tallies.credit(progress.baseline, kept.visibility) }
      outcome
    })

    all_progress = outcomes.map(outcome => outcome.progress)
    var discards = outcomes.flat_map(outcome => outcome.discards)
    discards.sort_by_int(discard => discard.integration)
    for discard in discards { report(discard) }
  }
}
