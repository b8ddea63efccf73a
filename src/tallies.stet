// The running sums, which every core adds to while the solver reads them.
//
// Each antenna's account has its own lock, so baselines that share no antenna don't wait for each
// other. Other modules use only `credit` and the snapshots, which hold all the locks they need.
part proofs/tallies

import ./baselines { Antenna, AntennaCount, Baseline }
import ./visibility { Sum, Visibility }

// What one baseline has kept so far.
pub data BaselineSum { total: Visibility = Visibility {}, integrations: Int = 0 }

// Returns the sum with one more integration, or none if that couldn't be held exactly.
pub fn BaselineSum.checked_add(self, visibility: Visibility) -> BaselineSum? {
  BaselineSum { total: try @total.checked_add(visibility), integrations: @integrations + 1 }
}

// All the sums at one instant. `tallies` is by antenna, and `baselines` by baseline number.
pub data Snapshot { tallies: List<Visibility>, baselines: List<BaselineSum> }

// Adding to this baseline would have taken a sum past what can be held exactly.
pub data TooLarge { baseline: Baseline }

pub TooLarge is Shown {
  fn text(self) -> LogLine {
    "baseline {@baseline.number()} would take a sum past 2^53, where it's no longer exact"
  }
}

// Each `scan` is a scan's number, or none for the whole run.
pub port Accounts {
  tally(antenna: Int, scan: Size?) readonly -> Visibility
  set_tally(antenna: Int, scan: Size?, tally: Visibility)
  baseline_sum(upper: Int, scan: Size?, lower: Antenna) readonly -> BaselineSum
  set_baseline_sum(upper: Int, scan: Size?, lower: Antenna, sum: BaselineSum)
  scans_reached(antenna: Int) readonly -> Size
}

// A baseline's sum is in its upper antenna's account, at its lower antenna's index.
data Page { tally: Visibility = Visibility {}, sums: List<BaselineSum> = [] }

// The whole run has the first page, and each scan one of the rest. The lists grow as they're
// written to, so a scan that's never reached takes no memory.
pub locked type Account { pages: List<Page> = [Page {}] }

fn page_of(scan: Size?) -> Int {
  if scan is some(number) { number + 1 } else { 0 }
}

pub Account is Accounts {
  fn tally(self, _antenna: Int, scan: Size?) -> Visibility {
    @pages.get(page_of(scan))?.tally else Visibility {}
  }

  fn set_tally(edit self, _antenna: Int, scan: Size?, tally: Visibility) {
    @pages.grow_to(page_of(scan) + 1, Page {})
    @pages[page_of(scan)].tally = tally
  }

  fn baseline_sum(self, _upper: Int, scan: Size?, lower: Antenna) -> BaselineSum {
    @pages.get(page_of(scan))?.sums.get(lower) else BaselineSum {}
  }

  fn set_baseline_sum(edit self, upper: Int, scan: Size?, lower: Antenna, sum: BaselineSum) {
    @pages.grow_to(page_of(scan) + 1, Page {})
    edit sums = @pages[page_of(scan)].sums
    sums.grow_to(upper, BaselineSum {})
    sums[lower] = sum
  }

  fn scans_reached(self, _antenna: Int) -> Size { @pages.size - 1 }
}

pub fn new_accounts(antennas: AntennaCount) -> List<Account> {
  List.filled_by(antennas, _ => Account {})
}

// Adds one integration to its baseline and to both antennas, for the whole run and for its scan if
// it has one, in one step. If it fails, it has added to none of them.
pub fn credit(baseline: Baseline, visibility: Visibility, scan: Size? = none) {
  atomic Accounts[baseline.lower, baseline.upper] {
    whole_run = with_added(baseline, none, visibility)
    if scan is not none {
      store(baseline, scan, with_added(baseline, scan, visibility))
    }

    store(baseline, none, whole_run)
  }
}

// The three sums that a baseline's integration goes into.
data Entries { lower_tally: Visibility, upper_tally: Visibility, sum: BaselineSum }

fn with_added(baseline: Baseline, scan: Size?, visibility: Visibility) -> Entries {
  Baseline { lower, upper } = baseline
  lower_tally = Accounts.tally(lower, scan).checked_add(visibility) else fail TooLarge { baseline }
  upper_tally = Accounts.tally(upper, scan).checked_add(visibility) else fail TooLarge { baseline }
  before = Accounts.baseline_sum(upper, scan, lower)
  sum = before.checked_add(visibility) else fail TooLarge { baseline }
  Entries { lower_tally, upper_tally, sum }
}

fn store(baseline: Baseline, scan: Size?, entries: Entries) {
  Accounts.set_tally(baseline.lower, scan, entries.lower_tally)
  Accounts.set_tally(baseline.upper, scan, entries.upper_tally)
  Accounts.set_baseline_sum(baseline.upper, scan, baseline.lower, entries.sum)
}

pub fn snapshot(antennas: AntennaCount) -> Snapshot {
  pairs = baselines.all(antennas)
  atomic Accounts { read_sums(antennas, pairs, none) }
}

// Returns the whole run's sums, and from the same instant each scan's, by its number. The list ends
// with the last scan that has kept anything.
pub fn snapshot_with_scans(antennas: AntennaCount) -> (Snapshot, List<Snapshot>) {
  pairs = baselines.all(antennas)
  atomic Accounts {
    var reached: Size = 0
    for antenna in 0..antennas { reached = max(reached, Accounts.scans_reached(antenna)) }
    (
      read_sums(antennas, pairs, none),
      List.filled_by(reached, scan => read_sums(antennas, pairs, scan)),
    )
  }
}

fn read_sums(antennas: AntennaCount, pairs: [Baseline], scan: Size?) -> Snapshot {
  Snapshot {
    tallies: List.filled_by(antennas, antenna => Accounts.tally(antenna, scan)),
    baselines: pairs.map(pair => Accounts.baseline_sum(pair.upper, scan, pair.lower)),
  }
}
