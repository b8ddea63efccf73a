// The running sums, which every core adds to while the solver reads them.
//
// Each antenna's account has its own lock, so baselines that share no antenna don't wait for each
// other. Other modules use only `credit` and `snapshot`, which hold all the locks that they need.
part proofs/tallies

import ./baselines { Antenna, AntennaCount, Baseline }
import ./visibility { Sum, Visibility }

// What one baseline has kept so far.
pub data BaselineSum { total: Visibility = Visibility {}, integrations: Int = 0 }

// Returns the sum with one more integration, or none if that couldn't be held exactly.
pub fn BaselineSum.checked_add(self, visibility: Visibility) -> BaselineSum? {
  BaselineSum { total: try @total.checked_add(visibility), integrations: @integrations + 1 }
}

// All the sums at one instant. `tallies` is by antenna, and `baselines` by baseline number.
pub data Snapshot { tallies: List<Visibility>, baselines: List<BaselineSum> }

// Adding to this baseline would have taken a sum past what can be held exactly.
pub data TooLarge { baseline: Baseline }

pub TooLarge is Shown {
  fn text(self) -> LogLine {
    "baseline {@baseline.number()} would take a sum past 2^53, where it's no longer exact"
  }
}

pub port Accounts {
  tally(antenna: Int) readonly -> Visibility
  set_tally(antenna: Int, tally: Visibility)
  baseline_sum(upper: Int, lower: Antenna) readonly -> BaselineSum
  set_baseline_sum(upper: Int, lower: Antenna, sum: BaselineSum)
}

// A baseline's sum is in its upper antenna's account, at its lower antenna's index.
pub locked type Account { tally: Visibility = Visibility {}, sums: List<BaselineSum> }

pub Account is Accounts {
  fn tally(self, _antenna: Int) -> Visibility { @tally }

  fn set_tally(edit self, _antenna: Int, tally: Visibility) { @tally = tally }

  fn baseline_sum(self, _upper: Int, lower: Antenna) -> BaselineSum { @sums[lower] }

  fn set_baseline_sum(edit self, _upper: Int, lower: Antenna, sum: BaselineSum) {
    @sums[lower] = sum
  }
}

pub fn new_accounts(antennas: AntennaCount) -> List<Account> {
  List.filled_by(antennas, antenna => Account { sums: List.filled(antenna, BaselineSum {}) })
}

// Adds one integration to its baseline and to both antennas, in one step. If it fails, it has added
// to none of them.
pub fn credit(baseline: Baseline, visibility: Visibility) {
  Baseline { lower, upper } = baseline
  atomic Accounts[lower, upper] {
    lower_tally = Accounts.tally(lower).checked_add(visibility) else fail TooLarge { baseline }
    upper_tally = Accounts.tally(upper).checked_add(visibility) else fail TooLarge { baseline }
    before = Accounts.baseline_sum(upper, lower)
    sum = before.checked_add(visibility) else fail TooLarge { baseline }

    Accounts.set_tally(lower, lower_tally)
    Accounts.set_tally(upper, upper_tally)
    Accounts.set_baseline_sum(upper, lower, sum)
  }
}

pub fn snapshot(antennas: AntennaCount) -> Snapshot {
  pairs = baselines.all(antennas)
  atomic Accounts {
    Snapshot {
      tallies: List.filled_by(antennas, antenna => Accounts.tally(antenna)),
      baselines: pairs.map(pair => Accounts.baseline_sum(pair.upper, pair.lower)),
    }
  }
}
