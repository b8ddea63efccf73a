import system { FakeDisk }
import ./baselines { Baseline }
import ./flags { Cause, Flag, Reason }
import ./helpers { is_balanced, record }
import ./tallies { Accounts, BaselineSum, Snapshot, new_accounts }
import ./visibility { Visibility }

with Fs, Disk, FileInfo, FileControl = FakeDisk.new(), Accounts = new_accounts(4)

type Small = Int where 1 <= it <= 9
type Time = Int where 0 <= it <= 30
type AntennaNumber = Int where 0 <= it < 4

// The offset is at most one integration, since the program refuses any other.
data Dish { lateness: Time, frame_samples: Small, frames: Time }
data Fault { antenna: AntennaNumber, start: Time, length: Small, reason: Reason }
data Night { size: Small, dishes: [Dish; 4], faults: List<Fault>, seed: u8 }

fn Night.offset(self, antenna: Int) -> Int { @dishes[antenna].lateness % (@size + 1) }

fn Night.parts(self, antenna: Int) -> List<Int> {
  dish = @dishes[antenna]
  List.filled_by(
    2 * dish.frame_samples * (dish.frames % 7),
    at => (at * at * 37 + at * 11 + antenna * 101 + @seed) % 256 - 128,
  )
}

fn Night.correlate(self, window: Size) -> List<Discard> {
  var paths = List<Path>()
  for antenna, dish in @dishes {
    Fs.files["s{antenna}"] =
      record(antenna, u64(@offset(antenna)), dish.frame_samples, @parts(antenna))
    paths.push("./s{antenna}")
  }

  log = FlagLog.of(@faults.map(fault => Flag {
    antenna: fault.antenna,
    span: Span { start: fault.start, end: fault.start + fault.length },
    reason: fault.reason,
  }))

  var discards = List<Discard>()
  run(stream.open_all(paths, @size), log, window, discard => discards.push(discard))
  discards
}

// The rest of Night is a slow model, which goes through the clock one sample at a time.
fn Night.visibility(self, lower: Int, upper: Int, integration: Int) -> Visibility {
  (x, y) = (@parts(lower), @parts(upper))
  var sum = Visibility {}
  for time in integration * @size..(integration + 1) * @size {
    (i, j) = (2 * (time - @offset(lower)), 2 * (time - @offset(upper)))
    if not (0 <= i < x.size and 0 <= j < y.size) { continue }
    sum.real += F64(x[i] * y[j] + x[i + 1] * y[j + 1])
    sum.imaginary += F64(x[i + 1] * y[j] - x[i] * y[j + 1])
    sum.weight += 1.0
  }

  sum
}

fn Night.causes(self, lower: Int, upper: Int, integration: Int) -> List<Cause> {
  var causes = List<Cause>()
  for antenna in [lower, upper] {
    for reason in Reason.all {
      for fault in @faults.filter(fault => fault.antenna == antenna and fault.reason == reason) {
        for time in fault.start..fault.start + fault.length {
          if time / @size == integration { causes.push_unique(Cause { antenna, reason }) }
        }
      }
    }
  }

  causes
}

fn Night.expected(self) -> (Snapshot, List<Discard>) {
  var sums = Snapshot {
    tallies: List.filled(4, Visibility {}),
    baselines: List.filled(6, BaselineSum {}),
  }

  var discards = List<Discard>()
  for integration in 0..64 / @size + 1 {
    for number, (lower, upper) in [(0, 1), (0, 2), (1, 2), (0, 3), (1, 3), (2, 3)] {
      visibility = @visibility(lower, upper, integration)
      causes = @causes(lower, upper, integration)
      if visibility.weight == 0.0 { continue }
      if causes.is_empty() {
        sums.tallies[lower] += visibility
        sums.tallies[upper] += visibility
        sums.baselines[number].total += visibility
        sums.baselines[number].integrations += 1
      } else {
        discards.push(Discard { integration, baseline: Baseline { lower, upper }, causes })
      }
    }
  }

  (sums, discards)
}

// It has a late start, an early end, and an integration that's flagged on both antennas.
const stormy = Night {
  size: 4,
  dishes: [
    Dish { lateness: 0, frame_samples: 3, frames: 4 },
    Dish { lateness: 4, frame_samples: 2, frames: 4 },
    Dish { lateness: 1, frame_samples: 5, frames: 1 },
    Dish { lateness: 2, frame_samples: 4, frames: 3 },
  ],
  faults: [
    Fault { antenna: 1, start: 7, length: 1, reason: :pointing },
    Fault { antenna: 0, start: 4, length: 2, reason: :interference },
    Fault { antenna: 0, start: 5, length: 2, reason: :interference },
  ],
  seed: 1,
}

test "the sums and discards match a slow model's" (night: Night, window: Small) {
  discards = night.correlate(window)
  expect (tallies.snapshot(4), discards) == night.expected()
}

test "the size of a window changes nothing" {
  discards = stormy.correlate(each(1..18))
  expect discards.size == 5
  expect (tallies.snapshot(4), discards) == stormy.expected()
}

test "the tallies balance at every step of a run, in any order of the cores" {
  discards = always(
    () => is_balanced(tallies.snapshot(4)),
    () => simulate(only: [], () => stormy.correlate(6)),
  )
  expect (tallies.snapshot(4), discards) == stormy.expected()
}

test "whatever fails, the tallies balance, and a run that succeeds is complete" {
  always(
    () => is_balanced(tallies.snapshot(4)),
    () => simulate(() => {
      discards = stormy.correlate(6) catch _ { return }
      expect (tallies.snapshot(4), discards) == stormy.expected()
    }),
  )
}
