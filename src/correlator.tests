import io
import json { Json }
import system { FakeDisk }
import ./flags { Flag, FlagLog, Reason }
import ./helpers { is_balanced, record }
import ./live
import ./scans
import ./tallies { Accounts, BaselineSum, Snapshot, new_accounts }

with Fs, Disk, FileInfo, FileControl = FakeDisk.new(), Accounts = new_accounts(4)

type Small = Int where 1 <= it <= 9
type Time = Int where 0 <= it <= 30
type Gap = Int where 0 <= it <= 9
type AntennaNumber = Int where 0 <= it < 4

// The offset is at most one integration, even with its delay, since the program refuses any other.
data Dish { lateness: Time, frame_samples: Small, frames: Time }
data Fault { antenna: AntennaNumber, start: Time, length: Small, reason: Reason }

// A scan starts `gap` samples after the last one, and goes on for `extra` samples after its first
// whole integration. The program refuses a list with any other kind.
data Slot { gap: Gap, extra: Time }

data Night {
  size: Small,
  dishes: [Dish; 4],
  faults: List<Fault>,
  seed: u8,
  slots: [Slot; 4]? = none,
  average: Small? = none,
  cables: [Time; 4]? = none,
}

// When the last antenna stopped recording.
fn Night.end(self) -> Size {
  var end = 0
  for antenna in 0..4 {
    samples = @parts(antenna).size / 2
    if samples > 0 { end = max(end, @start(antenna) + samples) }
  }

  end
}

fn Night.scans(self) -> List<Span> {
  slots = @slots else return []
  var spans = List<Span>()
  for slot in slots {
    start = (spans.last()?.end else 0) + slot.gap
    spans.push(Span { start, end: start.round_up(@size) + @size + slot.extra % (4 * @size) })
  }

  spans
}

fn Night.schedule(self) -> scans.Schedule? {
  if @slots is none { return scans.whole_run(@end(), @size, try @average) }
  rows = @scans().map(span => "source,{span.start},{span.end}\n")
  scans.parse("source,start,end\n" + rows.reversed().join(""), @size, @average)
}

fn Night.offset(self, antenna: Int) -> Int { @dishes[antenna].lateness % (@size + 1) }

fn Night.delay(self, antenna: Int) -> Size {
  cables = @cables else return 0
  cables[antenna] % (@size - @offset(antenna) + 1)
}

// When the antenna's first sample counts as taken.
fn Night.start(self, antenna: Int) -> Int { @offset(antenna) + @delay(antenna) }

fn Night.parts(self, antenna: Int) -> List<Int> {
  dish = @dishes[antenna]
  List.filled_by(
    2 * dish.frame_samples * (dish.frames % 7),
    at => (at * at * 37 + at * 11 + antenna * 101 + @seed) % 256 - 128,
  )
}

fn Night.write_streams(self) {
  for antenna, dish in @dishes {
    Fs.files["s{antenna}"] =
      record(antenna, u64(@offset(antenna)), dish.frame_samples, @parts(antenna))
  }
}

fn Night.run<E>(self, window: Size, report: fn(Discard) fails E) -> List<(Interval, Row)> {
  log = FlagLog.of(@faults.map(fault => Flag {
    antenna: fault.antenna,
    span: Span { start: fault.start, end: fault.start + fault.length },
    reason: fault.reason,
  }))

  selection = Selection { log, schedule: @schedule() }
  var recording = stream.open_all(["s0", "s1", "s2", "s3"], @size)
  if @cables is not none {
    recording.delay(List.filled_by(4, antenna => @delay(antenna)))
  }

  var rows = List<(Interval, Row)>()
  run(recording, selection, window, report, (interval, row) => rows.push((interval, row)))
  rows
}

fn Night.correlate(self, window: Size) -> List<Discard> {
  @write_streams()
  var discards = List<Discard>()
  _ = @run(window, discard => discards.push(discard))
  discards
}

// The rest of Night is a slow model, which goes through the clock one sample at a time.
//
// This is how many integrations it looks at. They go on past the last sample and the last scan.
fn Night.integrations(self) -> Size { max(@end(), @scans().last()?.end else 0) / @size + 1 }

fn Night.visibility(self, lower: Int, upper: Int, integration: Int) -> Visibility {
  (x, y) = (@parts(lower), @parts(upper))
  var sum = Visibility {}
  for time in integration * @size..(integration + 1) * @size {
    (i, j) = (2 * (time - @start(lower)), 2 * (time - @start(upper)))
    if not (0 <= i < x.size and 0 <= j < y.size) { continue }
    sum.real += F64(x[i] * y[j] + x[i + 1] * y[j + 1])
    sum.imaginary += F64(x[i + 1] * y[j] - x[i] * y[j + 1])
    sum.weight += 1.0
  }

  sum
}

fn Night.causes(self, lower: Int, upper: Int, integration: Int) -> List<Cause> {
  var causes = List<Cause>()
  for antenna in [lower, upper] {
    for reason in Reason.all {
      for fault in @faults.filter(fault => fault.antenna == antenna and fault.reason == reason) {
        for time in fault.start..fault.start + fault.length {
          if time / @size == integration { causes.push_unique(Cause { antenna, reason }) }
        }
      }
    }
  }

  causes
}

fn Night.scan(self, integration: Int) -> Int? {
  @scans().find_where(span => every time in integration * @size..(integration + 1) * @size {
    span.start <= time < span.end
  })
}

fn Night.is_off_scan(self, integration: Int) -> Bool {
  not @scans().is_empty() and @scan(integration) is none
}

fn Night.is_wanted(self, lower: Int, upper: Int, integration: Int) -> Bool {
  @causes(lower, upper, integration).is_empty() and not @is_off_scan(integration)
}

const pairs = [(0, 1), (0, 2), (1, 2), (0, 3), (1, 3), (2, 3)]

// Every sum that each baseline may have during a run: that of its first few kept integrations.
fn Night.stages(self) -> List<List<BaselineSum>> {
  pairs.map(((lower, upper)) => {
    var sum = BaselineSum {}, stages: List<BaselineSum> = [sum]
    for integration in 0..@integrations() {
      visibility = @visibility(lower, upper, integration)
      if visibility.weight == 0.0 or not @is_wanted(lower, upper, integration) { continue }
      sum = BaselineSum { total: sum.total + visibility, integrations: sum.integrations + 1 }
      stages.push(sum)
    }

    stages
  })
}

fn Night.expected(self) -> (Snapshot, List<Discard>) {
  var sums = Snapshot {
    tallies: List.filled(4, Visibility {}),
    baselines: List.filled(6, BaselineSum {}),
  }

  var discards = List<Discard>()
  for integration in 0..@integrations() {
    for number, (lower, upper) in pairs {
      visibility = @visibility(lower, upper, integration)
      if visibility.weight == 0.0 { continue }
      if @is_wanted(lower, upper, integration) {
        sums.tallies[lower] += visibility
        sums.tallies[upper] += visibility
        sums.baselines[number].total += visibility
        sums.baselines[number].integrations += 1
      } else {
        discards.push(Discard {
          integration,
          baseline: Baseline { lower, upper },
          causes: @causes(lower, upper, integration),
          is_off_scan: @is_off_scan(integration),
        })
      }
    }
  }

  (sums, discards)
}

fn Night.intervals(self) -> List<Interval> {
  var by_scan = List.filled(4, List<Int>())
  for integration in 0..@integrations() {
    if @scan(integration) is some(scan) { by_scan[scan].push(integration) }
    if @slots is none and @average is not none and integration * @size < @end() {
      by_scan[0].push(integration)
    }
  }

  var intervals = List<Interval>()
  for scan, integrations in by_scan {
    for group in integrations.chunks(@average else @integrations()) {
      intervals.push(Interval { scan, first: group[0], end: group[0] + group.size })
    }
  }

  intervals
}

fn Night.expected_rows(self) -> List<(Interval, Row)> {
  var rows = List<(Interval, Row)>()
  for interval in @intervals() {
    for (lower, upper) in pairs {
      empty = Row { baseline: Baseline { lower, upper } }
      var row = empty
      for integration in interval.first..interval.end {
        visibility = @visibility(lower, upper, integration)
        if visibility.weight == 0.0 { continue }
        if @is_wanted(lower, upper, integration) {
          row.kept.total += visibility
          row.kept.integrations += 1
        } else {
          row.discarded += 1
        }
      }

      if row != empty { rows.push((interval, row)) }
    }
  }

  rows
}

// It has a late start, an early end, and an integration that's flagged on both antennas.
const stormy = Night {
  size: 4,
  dishes: [
    Dish { lateness: 0, frame_samples: 3, frames: 4 },
    Dish { lateness: 4, frame_samples: 2, frames: 4 },
    Dish { lateness: 1, frame_samples: 5, frames: 1 },
    Dish { lateness: 2, frame_samples: 4, frames: 3 },
  ],
  faults: [
    Fault { antenna: 1, start: 7, length: 1, reason: :pointing },
    Fault { antenna: 0, start: 4, length: 2, reason: :interference },
    Fault { antenna: 0, start: 5, length: 2, reason: :interference },
  ],
  seed: 1,
}

test "the sums and discards match a slow model's" (night: Night, window: Small) {
  discards = night.correlate(window)
  expect (tallies.snapshot(4), discards) == night.expected()
}

test "the size of a window changes nothing" {
  discards = stormy.correlate(each(1..18))
  expect discards.size == 5
  expect (tallies.snapshot(4), discards) == stormy.expected()
}

test "a delay moves its antenna on every baseline, wherever the windows end" {
  night = Night { ..stormy, cables: [3, 0, 1, 2] }
  discards = night.correlate(each(1..18))
  expect (tallies.snapshot(4), discards) == night.expected()
}

// Its scans are from 0 to 7, 7 to 10, 12 to 17 and 26 to 28. So integrations 3 and 5 are off scan,
// and the first of those is flagged too.
const scanned = Night {
  ..stormy,
  size: 2,
  slots: [
    Slot { gap: 0, extra: 5 },
    Slot { gap: 0, extra: 0 },
    Slot { gap: 2, extra: 3 },
    Slot { gap: 9, extra: 0 },
  ],
}

test "an integration that's off scan is discarded once, flagged or not" {
  discards = scanned.correlate(each(1..18))
  expect discards.filter(each => each.is_off_scan).map(each => (each.integration, each.causes.size))
    == [(3, 2), (3, 1), (3, 1), (5, 0)]
  expect (tallies.snapshot(4), discards) == scanned.expected()
}

fn add_up(rows: [(Interval, Row)]) -> List<BaselineSum> {
  var sums = List.filled(6, BaselineSum {})
  for (_, row) in rows {
    sums[row.baseline.number()].total += row.kept.total
    sums[row.baseline.number()].integrations += row.kept.integrations
  }

  sums
}

fn scans_add_up() -> Bool {
  (whole_run, by_scan) = tallies.snapshot_with_scans(4)
  helpers.scans_add_up(whole_run, by_scan)
}

test "the rows match a slow model's, and add up to their scans and to the whole run" (
  night: Night,
  window: Small,
) {
  night.write_streams()
  rows = night.run(window, _ => {})
  expect rows == night.expected_rows()
  if night.schedule() is none { return }

  expect add_up(rows) == tallies.snapshot(4).baselines
  for scan, own in tallies.snapshot_with_scans(4).1 {
    expect own.baselines == add_up(rows.filter(((interval, _)) => interval.scan == scan))
  }

  expect scans_add_up()
}

test "an interval has the same rows wherever the windows end" {
  night = Night { ..each(stormy, scanned), average: each(1, 2, 9) }
  night.write_streams()
  expect night.run(each(1..18), _ => {}) == night.expected_rows()
}

test "an interval's sum is never rounded" {
  baseline = Baseline { lower: 0, upper: 1 }
  visibility = Visibility { real: 6e15, weight: 1.0 }
  outcome = Outcome {
    kept: [Kept { integration: 0, visibility }, Kept { integration: 1, visibility }],
    discards: [],
    progress: Progress { baseline, shared: Span { start: 0, end: 2 } },
  }

  var rows = Rows()
  expect averages.add_window(
    edit rows,
    [outcome],
    outcome.progress.shared,
    scans.whole_run(2, 1, 2),
    1,
    (_, _) => {},
  ) fails tallies.TooLarge { .. }
}

test "the time before a late start takes no work" {
  size = visibility.max_integration
  for antenna, offset in [0, size - 1, size - 1, size] {
    Fs.files["s{antenna}"] = record(antenna, u64(offset), 2, [1, 0, 1, 0])
  }

  run(
    stream.open_all(["s0", "s1", "s2", "s3"], size),
    Selection { log: FlagLog.of([]) },
    4,
    _ => {},
    (_, _) => {},
  )
  expect tallies.snapshot(4).baselines.map(sum => (sum.integrations, sum.total.real))
    == [(0, 0.0), (0, 0.0), (2, 2.0), (0, 0.0), (1, 1.0), (1, 1.0)]
}

// Whether the tallies balance, and are made of whole, unflagged integrations, each counted once.
fn is_sound(stages: [List<BaselineSum>]) -> Bool {
  sums = tallies.snapshot(4)
  is_balanced(sums) and every number, sum in sums.baselines { stages[number].has(sum) }
}

test "the sums are sound at every step of any night" (night: Night, window: Small) {
  stages = night.stages()
  _ = always(() => is_sound(stages), () => night.correlate(window))
}

test "the sums are sound at every step of a run, in any order of the cores" {
  stages = stormy.stages()
  window = each(3, 6)
  discards =
    always(() => is_sound(stages), () => simulate(only: [], () => stormy.correlate(window)))
  expect (tallies.snapshot(4), discards) == stormy.expected()
}

test "whatever fails, the sums are sound, and a run that succeeds is complete" {
  stages = stormy.stages()
  always(
    () => is_sound(stages),
    () => simulate(() => {
      discards = stormy.correlate(6) catch _ { return }
      expect (tallies.snapshot(4), discards) == stormy.expected()
    }),
  )
}

test "whatever fails, the scans add up at every step, and a run that succeeds has every row" {
  night = Night { ..scanned, average: 2 }
  stages = night.stages()
  night.write_streams()
  always(
    () => is_sound(stages) and scans_add_up(),
    () => simulate(() => {
      rows = night.run(5, _ => {}) catch _ { return }
      expect rows == night.expected_rows()
    }),
  )
}

test "a damaged frame fails the run, and leaves the sums sound" {
  stormy.write_streams()
  frame = each(0..4)
  Fs.files["s0"][20 + 20 * frame + 10] ^= 1
  expect stormy.run(each(1, 3, 5), _ => {}) fails stream.BadStream {
    problem: :damaged_frame(_),
    ..,
  }

  expect is_sound(stormy.stages())
}

test "any damaged frame of any night fails the run" (night: Night, window: Small, place: Time) {
  night.write_streams()
  antenna = each(0..4)
  dish = night.dishes[antenna]
  if dish.frames % 7 == 0 { return }
  frame = place % (dish.frames % 7)
  Fs.files["s{antenna}"][20 + (14 + 2 * dish.frame_samples) * frame + 10] ^= 1
  expect night.run(window, _ => {}) fails stream.BadStream { problem: :damaged_frame(_), .. }
}

test "a sum that's too large is the failure, though it interrupts the other baselines" {
  stormy.write_streams()
  tallies.credit(Baseline { lower: 2, upper: 3 }, Visibility { weight: 9_007_199_254_740_991.0 })
  simulate(only: [], () => {
    expect stormy.run(20, _ => {}) fails tallies.TooLarge { .. }
  })
}

// The part of live.json that tells the solver what each baseline has.
data Seen { baselines: List<SeenSum> }
data SeenSum { real: Int, imaginary: Int, weight: Int }

Seen is Json

fn published_totals() -> List<Visibility>? {
  seen = try json.try_decode<Seen>(try Fs.files.get("live.json")?.utf8())
  seen.baselines.map(sum => Visibility {
    real: F64(sum.real),
    imaginary: F64(sum.imaginary),
    weight: F64(sum.weight),
  })
}

fn solver_sees_whole_integrations(stages: [List<BaselineSum>]) -> Bool {
  if not Fs.files.has("live.json") { return true }
  totals = published_totals() else return false
  totals.size == 6
    and every number, total in totals { stages[number].any(stage => stage.total == total) }
}

// Each discard takes a while to report, so live.json is updated after the first window. That ends
// partway through an integration, which some baselines keep and others discard.
fn publish_stormy(after_discard: fn()) {
  folder = io.Folder.open_to_edit(".")
  live.Feed { folder, file: "live.json", antennas: 4, update_period: 2s }.during(() => {
    _ = stormy.run(5, _ => {
      _ = tasks.sleep(1s)
      after_discard()
    })
  })
}

test "the solver sees whole, unflagged integrations while the run goes on" {
  stormy.write_streams()
  stages = stormy.stages()
  var weights = List<F64>()
  always(
    () => solver_sees_whole_integrations(stages),
    () => publish_stormy(() => weights.push((published_totals() else [])[3].weight)),
  )

  // Baseline 0-3 keeps 2 samples before the flagged integration, and 4 after it.
  expect weights.has(2.0)
  expect published_totals() == stormy.expected().0.baselines.map(sum => sum.total)
}

test "whatever fails, the solver sees only whole, unflagged integrations" {
  stormy.write_streams()
  stages = stormy.stages()
  always(
    () => solver_sees_whole_integrations(stages),
    () => simulate(() => {
      publish_stormy(() => {}) catch _ {}
    }),
  )
}
