// The running sums, which every core adds to while the solver reads them.
//
// Each antenna's account has its own lock, so baselines that share no antenna don't wait for each
// other. Other modules use only `credit` and the snapshots, which hold all the locks they need.
part proofs/tallies

import ./baselines { Antenna, AntennaCount, Baseline }
import ./visibility { Sum, Visibility }

// What one baseline has kept so far.
pub data BaselineSum { total: Visibility = Visibility {}, integrations: Int = 0 }

// Returns the sum with one more integration, or none if that couldn't be held exactly.
pub inline fn BaselineSum.checked_add(self, visibility: Visibility) -> BaselineSum? {
  BaselineSum { total: try @total.checked_add(visibility), integrations: @integrations + 1 }
}

// All the sums at one instant. `tallies` is by antenna, and `baselines` by baseline number.
pub data Snapshot { tallies: List<Visibility>, baselines: List<BaselineSum> }

// Adding to this baseline would have taken a sum past what can be held exactly.
pub data TooLarge { baseline: Baseline }

pub TooLarge is Shown {
  fn text(self) -> LogLine {
    "baseline {@baseline.number()} would take a sum past 2^53, where it's no longer exact"
  }
}

// The scans have operations of their own. A call of a port isn't fitted to its arguments, so one
// that took an optional scan would make a credit slower, even in a run with no scans.
pub port Accounts {
  tally(antenna: Int) readonly -> Visibility
  set_tally(antenna: Int, tally: Visibility)
  baseline_sum(upper: Int, lower: Antenna) readonly -> BaselineSum
  set_baseline_sum(upper: Int, lower: Antenna, sum: BaselineSum)

  scans_reached(antenna: Int) readonly -> Size
  scan_tally(antenna: Int, scan: Size) readonly -> Visibility
  set_scan_tally(antenna: Int, scan: Size, tally: Visibility)
  scan_sum(upper: Int, scan: Size, lower: Antenna) readonly -> BaselineSum
  set_scan_sum(upper: Int, scan: Size, lower: Antenna, sum: BaselineSum)
}

// One antenna's sums, for the whole run or for one scan. A baseline's sum is on its upper antenna's
// page, at its lower antenna's index.
data Page { tally: Visibility = Visibility {}, sums: List<BaselineSum> = [] }

// The whole run's page stays apart from the scans'. It has its full size from the start, so a run
// with no scans never pays for finding or growing a page. The scans' grow as they're written to, so
// a scan that's never reached takes no memory.
pub locked type Account { whole_run: Page, scans: List<Page> = [] }

pub Account is Accounts {
  fn tally(self, _antenna: Int) -> Visibility { @whole_run.tally }

  fn set_tally(edit self, _antenna: Int, tally: Visibility) { @whole_run.tally = tally }

  fn baseline_sum(self, _upper: Int, lower: Antenna) -> BaselineSum { @whole_run.sums[lower] }

  fn set_baseline_sum(edit self, _upper: Int, lower: Antenna, sum: BaselineSum) {
    @whole_run.sums[lower] = sum
  }

  fn scans_reached(self, _antenna: Int) -> Size { @scans.size }

  fn scan_tally(self, _antenna: Int, scan: Size) -> Visibility {
    @scans.get(scan)?.tally else Visibility {}
  }

  fn set_scan_tally(edit self, _antenna: Int, scan: Size, tally: Visibility) {
    @scans.grow_to(scan + 1, Page {})
    @scans[scan].tally = tally
  }

  fn scan_sum(self, _upper: Int, scan: Size, lower: Antenna) -> BaselineSum {
    @scans.get(scan)?.sums.get(lower) else BaselineSum {}
  }

  fn set_scan_sum(edit self, upper: Int, scan: Size, lower: Antenna, sum: BaselineSum) {
    @scans.grow_to(scan + 1, Page {})
    @scans[scan].sums.grow_to(upper, BaselineSum {})
    @scans[scan].sums[lower] = sum
  }
}

pub fn new_accounts(antennas: AntennaCount) -> List<Account> {
  List.filled_by(antennas, antenna => Account {
    whole_run: Page { sums: List.filled(antenna, BaselineSum {}) },
  })
}

// Adds one integration to its baseline and to both antennas, for the whole run and for its scan if
// it has one, in one step. If it fails, it has added to none of them.
pub fn credit(baseline: Baseline, visibility: Visibility, scan: Size? = none) {
  atomic Accounts[baseline.lower, baseline.upper] {
    whole_run = with_added(baseline, none, visibility)
    if scan is some(number) {
      store(baseline, number, with_added(baseline, number, visibility))
    }

    store(baseline, none, whole_run)
  }
}

// The three sums that a baseline's integration goes into.
data Entries { lower_tally: Visibility, upper_tally: Visibility, sum: BaselineSum }

// Here and below, a `scan` of none stands for the whole run. These are inline, so that each caller
// is left with just the operations that it needs.
inline fn with_added(baseline: Baseline, scan: Size?, visibility: Visibility) -> Entries {
  Baseline { lower, upper } = baseline
  lower_tally = read_tally(lower, scan).checked_add(visibility) else fail TooLarge { baseline }
  upper_tally = read_tally(upper, scan).checked_add(visibility) else fail TooLarge { baseline }
  sum = read_sum(baseline, scan).checked_add(visibility) else fail TooLarge { baseline }
  Entries { lower_tally, upper_tally, sum }
}

inline fn store(baseline: Baseline, scan: Size?, entries: Entries) {
  Baseline { lower, upper } = baseline
  if scan is some(number) {
    Accounts.set_scan_tally(lower, number, entries.lower_tally)
    Accounts.set_scan_tally(upper, number, entries.upper_tally)
    Accounts.set_scan_sum(upper, number, lower, entries.sum)
  } else {
    Accounts.set_tally(lower, entries.lower_tally)
    Accounts.set_tally(upper, entries.upper_tally)
    Accounts.set_baseline_sum(upper, lower, entries.sum)
  }
}

inline fn read_tally(antenna: Int, scan: Size?) -> Visibility {
  number = scan else return Accounts.tally(antenna)
  Accounts.scan_tally(antenna, number)
}

inline fn read_sum(baseline: Baseline, scan: Size?) -> BaselineSum {
  number = scan else return Accounts.baseline_sum(baseline.upper, baseline.lower)
  Accounts.scan_sum(baseline.upper, number, baseline.lower)
}

pub fn snapshot(antennas: AntennaCount) -> Snapshot {
  pairs = baselines.all(antennas)
  atomic Accounts { read_snapshot(antennas, pairs, none) }
}

// Returns the whole run's sums, and from the same instant each scan's, by its number. The list ends
// with the last scan that has kept anything.
pub fn snapshot_with_scans(antennas: AntennaCount) -> (Snapshot, List<Snapshot>) {
  pairs = baselines.all(antennas)
  atomic Accounts {
    reached = List.filled_by(antennas, antenna => Accounts.scans_reached(antenna)).max() else 0
    by_scan = List.filled_by(reached, scan => read_snapshot(antennas, pairs, scan))
    (read_snapshot(antennas, pairs, none), by_scan)
  }
}

fn read_snapshot(antennas: AntennaCount, pairs: [Baseline], scan: Size?) -> Snapshot {
  Snapshot {
    tallies: List.filled_by(antennas, antenna => read_tally(antenna, scan)),
    baselines: pairs.map(pair => read_sum(pair, scan)),
  }
}
