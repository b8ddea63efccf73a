// The proof that each tally equals the sum of its baselines. The program never runs this.
//
// A proof knows nothing of a locked value, since another core could change it. So this gives the
// real `credit` and `snapshot` accounts that nobody else can reach, which is what their atomic
// blocks amount to. That those blocks do keep other cores out is only tested, in tallies.tests.
part of tallies

type Unshared { accounts: List<Account> }

Unshared is Accounts {
  fn tally(self, antenna: Int) -> Visibility { @accounts[antenna].tally(antenna) }

  fn set_tally(edit self, antenna: Int, tally: Visibility) {
    @accounts[antenna].set_tally(antenna, tally)
  }

  fn baseline_sum(self, upper: Int, lower: Antenna) -> BaselineSum {
    @accounts[upper].baseline_sum(upper, lower)
  }

  fn set_baseline_sum(edit self, upper: Int, lower: Antenna, sum: BaselineSum) {
    @accounts[upper].set_baseline_sum(upper, lower, sum)
  }
}

// The accounts at any time when no `credit` is partway through.
type Ledger { unshared: Unshared }
  claim is_well_formed(@unshared.accounts)
  claim tallies_match_baselines(@unshared.accounts)

fn Ledger.new(antennas: AntennaCount) -> Ledger {
  claim result.antennas() == antennas
  claim every baseline: Baseline {
    if baseline.upper < antennas {
      result.total(baseline) == Sum {} and result.integrations(baseline) == 0
    }
  }

  accounts = new_accounts(antennas)
  prove Visibility {}.sum() == Sum {} and Visibility {}.is_whole()

  prove every antenna in 0..antennas {
    accounts[antenna].tally.sum() == sum_of_baselines(accounts, antenna, antennas)
  } by {
    starts_at_zero(accounts, antenna, antennas)
  }

  Ledger { unshared: Unshared { accounts } }
}

fn Ledger.credit(edit self, baseline: Baseline, visibility: Visibility) {
  proved require baseline.upper < @antennas(), visibility.is_whole()
  claim @antennas() == (old self).antennas()

  // The baseline gains exactly this integration, and no other baseline changes.
  claim if succeeds {
    @total(baseline) == (old self).total(baseline).plus(visibility.sum())
      and @integrations(baseline) == (old self).integrations(baseline) + 1
  }

  claim every other: Baseline {
    if other != baseline and other.upper < @antennas() {
      @total(other) == (old self).total(other)
        and @integrations(other) == (old self).integrations(other)
    }
  }

  // It's refused only if a sum wouldn't fit, and then nothing changes.
  claim succeeds
    == ((old self).total(baseline).plus(visibility.sum()).fits()
      and (old self).tally(baseline.lower).plus(visibility.sum()).fits()
      and (old self).tally(baseline.upper).plus(visibility.sum()).fits())
  claim if fails { identical(self, old self) }

  spec before = @unshared.accounts
  with Accounts = edit @unshared { credit(baseline, visibility) }
  spec after = @unshared.accounts
  prove every antenna in 0..after.size {
    after[antenna].tally.sum() == sum_of_baselines(after, antenna, after.size)
  } by {
    one_baseline_grew(before, after, baseline, visibility.sum(), antenna, after.size)
  }
}

// Whoever reads the sums gets the ledger's own, each in its right place.
fn Ledger.snapshot(self) -> Snapshot {
  claim result.tallies.size == @antennas()
  claim every antenna, tally in result.tallies { tally.holds(@tally(antenna)) }
  claim every baseline: Baseline {
    if baseline.upper < @antennas() {
      result.baselines.get(baseline.number()) is some(sum)
        and sum.total.holds(@total(baseline))
        and sum.integrations == @integrations(baseline)
    }
  }

  var unshared = copy @unshared
  antennas = unshared.accounts.size
  sums = with Accounts = edit unshared { snapshot(antennas) }

  prove every baseline: Baseline {
    if baseline.upper < antennas {
      sums.baselines.get(baseline.number()) is some(sum)
        and identical(sum, @unshared.accounts[baseline.upper].sums[baseline.lower])
    }
  } by {
    baselines.no_pair_is_left_out(baseline, antennas)
  }

  sums
}

spec fn Ledger.antennas(self) -> Int { @unshared.accounts.size }

spec fn Ledger.tally(self, antenna: Int) -> Sum {
  require 0 <= antenna < @antennas()

  @unshared.accounts[antenna].tally.sum()
}

spec fn Ledger.total(self, baseline: Baseline) -> Sum {
  require baseline.upper < @antennas()

  @unshared.accounts[baseline.upper].sums[baseline.lower].total.sum()
}

spec fn Ledger.integrations(self, baseline: Baseline) -> Int {
  require baseline.upper < @antennas()

  @unshared.accounts[baseline.upper].sums[baseline.lower].integrations
}

spec fn is_well_formed(accounts: [Account]) -> Bool {
  accounts.size <= baselines.max_antennas and every antenna, account in accounts {
    account.tally.is_whole()
      and account.sums.size == antenna
      and every sum in account.sums { sum.total.is_whole() }
  }
}

spec fn tallies_match_baselines(accounts: [Account]) -> Bool {
  every antenna, account in accounts {
    account.tally.sum() == sum_of_baselines(accounts, antenna, accounts.size)
  }
}

// The sum of the baselines that join this antenna to any of the first `others`.
spec fn sum_of_baselines(accounts: [Account], antenna: Int, others: Int) -> Sum {
  decreases others

  if others <= 0 { return Sum {} }
  sum_of_baselines(accounts, antenna, others - 1).plus(between(accounts, antenna, others - 1))
}

spec fn between(accounts: [Account], first: Int, second: Int) -> Sum {
  account = accounts.get(max(first, second)) else return Sum {}
  sum = account.sums.get(min(first, second)) else return Sum {}
  sum.total.sum()
}

proof fn starts_at_zero(accounts: [Account], antenna: Int, others: Int) {
  require every other in 0..others { between(accounts, antenna, other) == Sum {} }
  decreases others
  claim sum_of_baselines(accounts, antenna, others) == Sum {}

  if others > 0 { starts_at_zero(accounts, antenna, others - 1) }
}

proof fn one_baseline_grew(
  before: [Account],
  after: [Account],
  baseline: Baseline,
  added: Sum,
  antenna: Int,
  others: Int,
) {
  require every other in 0..others {
    between(after, antenna, other) == between(before, antenna, other).plus(
      if min(antenna, other) == baseline.lower and max(antenna, other) == baseline.upper {
        added
      } else {
        Sum {}
      }
    )
  }

  decreases others
  claim sum_of_baselines(after, antenna, others) == sum_of_baselines(before, antenna, others).plus(
    if (antenna == baseline.lower and baseline.upper < others)
        or (antenna == baseline.upper and baseline.lower < others) {
      added
    } else {
      Sum {}
    }
  )

  if others > 0 {
    one_baseline_grew(before, after, baseline, added, antenna, others - 1)
  }
}
