// The running sums, which every core adds to while the solver reads them.
//
// Each antenna's account has its own lock, so baselines that share no antenna don't wait for each
// other. Other modules use only `credit` and the snapshots, which hold all the locks they need.
part proofs/tallies

import ./baselines { Antenna, AntennaCount, Baseline }
import ./visibility { Sum, Visibility }

// What one baseline has kept so far.
pub data BaselineSum { total: Visibility = Visibility {}, integrations: Int = 0 }

// Returns the sum with one more integration, or none if that couldn't be held exactly.
pub inline fn BaselineSum.checked_add(self, visibility: Visibility) -> BaselineSum? {
  BaselineSum { total: try @total.checked_add(visibility), integrations: @integrations + 1 }
}

// All the sums at one instant. `tallies` is by antenna, and `baselines` by baseline number.
pub data Snapshot { tallies: List<Visibility>, baselines: List<BaselineSum> }

// Adding to this baseline would have taken a sum past what can be held exactly.
pub data TooLarge { baseline: Baseline }

pub TooLarge is Shown {
  fn text(self) -> LogLine {
    "baseline {@baseline.number()} would take a sum past 2^53, where it's no longer exact"
  }
}

// The scans have operations of their own, so that a run with no scans doesn't pay for them.
pub port Accounts {
  tally(antenna: Int) readonly -> Visibility
  set_tally(antenna: Int, tally: Visibility)
  baseline_sum(upper: Int, lower: Antenna) readonly -> BaselineSum
  set_baseline_sum(upper: Int, lower: Antenna, sum: BaselineSum)

  scans_reached(antenna: Int) readonly -> Size
  scan_tally(antenna: Int, scan: Size) readonly -> Visibility
  set_scan_tally(antenna: Int, scan: Size, tally: Visibility)
  scan_sum(upper: Int, scan: Size, lower: Antenna) readonly -> BaselineSum
  set_scan_sum(upper: Int, scan: Size, lower: Antenna, sum: BaselineSum)
}

data ScanAccount { tally: Visibility = Visibility {}, sums: List<BaselineSum> = [] }

// A baseline's sum is in its upper antenna's account, at its lower antenna's index. The scans'
// lists grow as they're written to, so a scan that's never reached takes no memory.
pub locked type Account {
  tally: Visibility = Visibility {},
  sums: List<BaselineSum>,
  scans: List<ScanAccount> = [],
}

pub Account is Accounts {
  fn tally(self, _antenna: Int) -> Visibility { @tally }

  fn set_tally(edit self, _antenna: Int, tally: Visibility) { @tally = tally }

  fn baseline_sum(self, _upper: Int, lower: Antenna) -> BaselineSum { @sums[lower] }

  fn set_baseline_sum(edit self, _upper: Int, lower: Antenna, sum: BaselineSum) {
    @sums[lower] = sum
  }

  fn scans_reached(self, _antenna: Int) -> Size { @scans.size }

  fn scan_tally(self, _antenna: Int, scan: Size) -> Visibility {
    @scans.get(scan)?.tally else Visibility {}
  }

  fn set_scan_tally(edit self, _antenna: Int, scan: Size, tally: Visibility) {
    @scans.grow_to(scan + 1, ScanAccount {})
    @scans[scan].tally = tally
  }

  fn scan_sum(self, _upper: Int, scan: Size, lower: Antenna) -> BaselineSum {
    @scans.get(scan)?.sums.get(lower) else BaselineSum {}
  }

  fn set_scan_sum(edit self, upper: Int, scan: Size, lower: Antenna, sum: BaselineSum) {
    @scans.grow_to(scan + 1, ScanAccount {})
    @scans[scan].sums.grow_to(upper, BaselineSum {})
    @scans[scan].sums[lower] = sum
  }
}

pub fn new_accounts(antennas: AntennaCount) -> List<Account> {
  List.filled_by(antennas, antenna => Account { sums: List.filled(antenna, BaselineSum {}) })
}

// Adds one integration to its baseline and to both antennas, for the whole run and for its scan if
// it has one, in one step. If it fails, it has added to none of them.
pub fn credit(baseline: Baseline, visibility: Visibility, scan: Size? = none) {
  Baseline { lower, upper } = baseline
  atomic Accounts[lower, upper] {
    lower_tally = Accounts.tally(lower).checked_add(visibility) else fail TooLarge { baseline }
    upper_tally = Accounts.tally(upper).checked_add(visibility) else fail TooLarge { baseline }
    before = Accounts.baseline_sum(upper, lower)
    sum = before.checked_add(visibility) else fail TooLarge { baseline }
    if scan is some(number) { credit_scan(baseline, visibility, number) }

    Accounts.set_tally(lower, lower_tally)
    Accounts.set_tally(upper, upper_tally)
    Accounts.set_baseline_sum(upper, lower, sum)
  }
}

fn credit_scan(baseline: Baseline, visibility: Visibility, scan: Size) {
  Baseline { lower, upper } = baseline
  lower_tally = Accounts.scan_tally(lower, scan).checked_add(visibility)
    else fail TooLarge { baseline }
  upper_tally = Accounts.scan_tally(upper, scan).checked_add(visibility)
    else fail TooLarge { baseline }
  before = Accounts.scan_sum(upper, scan, lower)
  sum = before.checked_add(visibility) else fail TooLarge { baseline }

  Accounts.set_scan_tally(lower, scan, lower_tally)
  Accounts.set_scan_tally(upper, scan, upper_tally)
  Accounts.set_scan_sum(upper, scan, lower, sum)
}

pub fn snapshot(antennas: AntennaCount) -> Snapshot {
  pairs = baselines.all(antennas)
  atomic Accounts {
    Snapshot {
      tallies: List.filled_by(antennas, antenna => Accounts.tally(antenna)),
      baselines: pairs.map(pair => Accounts.baseline_sum(pair.upper, pair.lower)),
    }
  }
}

// Returns the whole run's sums, and from the same instant each scan's, by its number. The list ends
// with the last scan that has kept anything.
pub fn snapshot_with_scans(antennas: AntennaCount) -> (Snapshot, List<Snapshot>) {
  pairs = baselines.all(antennas)
  atomic Accounts {
    reached = List.filled_by(antennas, antenna => Accounts.scans_reached(antenna)).max() else 0
    by_scan = List.filled_by(reached, scan => Snapshot {
      tallies: List.filled_by(antennas, antenna => Accounts.scan_tally(antenna, scan)),
      baselines: pairs.map(pair => Accounts.scan_sum(pair.upper, scan, pair.lower)),
    })

    whole_run = Snapshot {
      tallies: List.filled_by(antennas, antenna => Accounts.tally(antenna)),
      baselines: pairs.map(pair => Accounts.baseline_sum(pair.upper, pair.lower)),
    }

    (whole_run, by_scan)
  }
}
