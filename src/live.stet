// Publishes the tallies for the calibration solver while the run goes on.
//
// Each version of the file is one snapshot, and takes the place of the last in a single rename. So
// the solver needs no lock, and can't see part of an update.
import io
import json { Json }
import tasks
import ./baselines { AntennaCount }
import ./tallies { Snapshot }

pub type State = running | finished | failed

data Tally { antenna: Int, real: Int, imaginary: Int, weight: Int }
data BaselineSum { baseline: Int, lower: Int, upper: Int, real: Int, imaginary: Int, weight: Int }
data Contents { state: State, tallies: List<Tally>, baselines: List<BaselineSum> }

pub State is Json
Contents is Json

fn encode(state: State, sums: Snapshot) -> Text {
  json.encode(Contents {
    state,
    tallies: List.filled_by(sums.tallies.size, antenna => {
      (real, imaginary, weight) = sums.tallies[antenna].whole_parts()
      Tally { antenna, real, imaginary, weight }
    }),
    baselines: baselines.all(sums.tallies.size).map(pair => {
      (real, imaginary, weight) = sums.baselines[pair.number()].total.whole_parts()
      BaselineSum {
        baseline: pair.number(),
        lower: pair.lower,
        upper: pair.upper,
        real,
        imaginary,
        weight,
      }
    }),
  })
}

pub data Feed { folder: read io.Folder, file: Str, antennas: AntennaCount, interval: Duration }

fn Feed.publish(self, state: State) {
  @folder.save(@file, encode(state, tallies.snapshot(@antennas)))
}

fn Feed.publish_until_canceled(self) {
  while tasks.sleep(@interval) is :woke {
    @publish(:running) catch e {
      if not tasks.is_canceled() { fail e }
    }
  }
}

// Keeps the file up to date while `work` runs, and then says there how it ended. If the file can't
// be written, the work is canceled.
pub fn Feed.during<E>(self, work: fn() fails E) {
  @publish(:running)
  {
    _ = tasks.all(
      () => {
        work()
        tasks.cancel_siblings()
      },
      () => @publish_until_canceled(),
    )
    @publish(:finished)
  } catch failure {
    as_cleanup(() => @publish(:failed)) catch e {
      Log.line("correlate: the solver couldn't be told of the failure: {e}")
    }

    fail failure
  }
}
