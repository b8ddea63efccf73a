// Publishes the tallies for the calibration solver while the run goes on.
//
// Each version of the file is one snapshot, and takes the place of the last in a single rename. So
// the solver needs no lock, and can't see part of an update.
import io
import json { Json }
import tasks
import ./baselines { AntennaCount }
import ./scans { Scan }
import ./tallies { Snapshot }

pub type State = running | finished | failed

// The sums as the solver reads them, in whole numbers.
data PublishedTally { antenna: Int, real: Int, imaginary: Int, weight: Int }
data PublishedSum { baseline: Int, lower: Int, upper: Int, real: Int, imaginary: Int, weight: Int }

pub State is Json
PublishedTally is Json
PublishedSum is Json

// Adds `tallies` and `baselines` to the object that's being written.
fn add_sums(edit out: json.Encoder, sums: Snapshot) {
  out.add_name("tallies")
  out.open_list()
  for antenna, tally in sums.tallies {
    (real, imaginary, weight) = tally.whole_parts()
    published = PublishedTally { antenna, real, imaginary, weight }
    out.add_value(published, json.encode_to<PublishedTally>)
  }

  out.close_list()
  out.add_name("baselines")
  out.open_list()
  for baseline, pair in baselines.all(sums.tallies.size) {
    (real, imaginary, weight) = sums.baselines[baseline].total.whole_parts()
    sum = PublishedSum { baseline, lower: pair.lower, upper: pair.upper, real, imaginary, weight }
    out.add_value(sum, json.encode_to<PublishedSum>)
  }

  out.close_list()
}

pub data Feed {
  folder: read io.Folder,
  file: Str,
  antennas: AntennaCount,
  update_period: Duration,
  scans: [Scan]? = none,  // the scans to list, if there are any
}

// A signal only arrives at a wait, and writing a file isn't one.
fn Feed.stop_if_canceled(self) {
  if not tasks.yield_now() { fail @folder.error(@file, :canceled) }
}

// A night's scans make a large text, so it's passed to `add` a scan at a time.
fn Feed.add_scans(
  self,
  edit out: json.Encoder,
  scans: [Scan],
  by_scan: [Snapshot],
  add: fn([u8]) fails io.Error,
) {
  out.add_name("scans")
  out.open_list()
  var last_pause = Clock.monotonic()
  for scan, sums in by_scan {
    // Each pause gives the correlator a turn, so more of them would keep the solver waiting.
    if Clock.monotonic() - last_pause >= 100ms {
      @stop_if_canceled()
      last_pause = Clock.monotonic()
    }

    if sums.baselines.all(sum => sum.integrations == 0) { continue }
    out.open_object()
    out.add_name("scan")
    out.add_int(scan)
    out.add_name("source")
    out.add_text(scans[scan].source)
    add_sums(edit out, sums)
    out.close_object()
    add(out.take_written())
  }

  out.close_list()
}

fn Feed.publish(self, state: State) {
  @stop_if_canceled()
  (whole_run, by_scan) = if @scans is none {
    (tallies.snapshot(@antennas), List<Snapshot>())
  } else {
    tallies.snapshot_with_scans(@antennas)
  }

  @folder.save_with(@file, add => {
    var out = json.Encoder.new()
    out.open_object()
    out.add_name("state")
    out.add_value(state, json.encode_to<State>)
    add_sums(edit out, whole_run)
    if @scans is some(scans) { @add_scans(edit out, scans, by_scan, add) }
    out.close_object()
    add(out.finish())
  })
}

fn Feed.publish_until_canceled(self) {
  while tasks.sleep(@update_period) is :woke {
    @publish(:running) catch e {
      if not tasks.is_canceled() { fail e }
    }
  }
}

// The scans may be gigabytes, so after a signal, or if they can't be saved, they're left out.
fn Feed.publish_failure(self) {
  @publish(:failed) catch _ {
    tasks.uncanceled(forever, () => Feed { ..self, scans: none }.publish(:failed))
  }
}

// Keeps the file up to date while `work` runs, and then says there how it ended. If the file can't
// be written, the work is canceled.
pub fn Feed.during<E>(self, work: fn() fails E) {
  // Whatever goes wrong, and however early, it tries to tell the solver.
  claim if fails { Feed.publish(_, State.failed) called }

  {
    @publish(:running)
    _ = tasks.all(
      () => {
        work()
        tasks.cancel_siblings()
      },
      () => @publish_until_canceled(),
    )
    @publish(:finished)
  } catch failure {
    @publish_failure() catch e {
      Log.line("correlate: the solver couldn't be told of the failure: {e}")
    }

    fail failure
  }
}
