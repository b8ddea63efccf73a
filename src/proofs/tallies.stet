// The proof that each tally equals the sum of its baselines, and that the scans add up to the whole
// run. The program never runs this.
//
// A proof knows nothing of a locked value, since another core could change it. So this gives the
// real `credit` and snapshots accounts that nobody else can reach, which is what their atomic
// blocks amount to. That those blocks do keep other cores out is only tested, in tallies.tests.
part of tallies

type Unshared { accounts: List<Account> }

Unshared is Accounts {
  fn tally(self, antenna: Int) -> Visibility { @accounts[antenna].tally(antenna) }

  fn set_tally(edit self, antenna: Int, tally: Visibility) {
    claim sets_tally(old @accounts, @accounts, antenna, none, tally)

    @accounts[antenna].set_tally(antenna, tally)
  }

  fn baseline_sum(self, upper: Int, lower: Antenna) -> BaselineSum {
    @accounts[upper].baseline_sum(upper, lower)
  }

  fn set_baseline_sum(edit self, upper: Int, lower: Antenna, sum: BaselineSum) {
    claim if lower < upper { sets_sum(old @accounts, @accounts, lower, upper, none, sum) }

    @accounts[upper].set_baseline_sum(upper, lower, sum)
  }

  fn scans_reached(self, antenna: Int) -> Size { @accounts[antenna].scans_reached(antenna) }

  fn scan_tally(self, antenna: Int, scan: Size) -> Visibility {
    claim identical(result, tally_in(@accounts, antenna, scan))

    @accounts[antenna].scan_tally(antenna, scan)
  }

  fn set_scan_tally(edit self, antenna: Int, scan: Size, tally: Visibility) {
    claim sets_tally(old @accounts, @accounts, antenna, scan, tally)

    @accounts[antenna].set_scan_tally(antenna, scan, tally)
  }

  fn scan_sum(self, upper: Int, scan: Size, lower: Antenna) -> BaselineSum {
    claim every baseline: Baseline {
      if baseline.lower == lower and baseline.upper == upper {
        identical(result, sum_in(@accounts, baseline, scan))
      }
    }

    @accounts[upper].scan_sum(upper, scan, lower)
  }

  fn set_scan_sum(edit self, upper: Int, scan: Size, lower: Antenna, sum: BaselineSum) {
    claim if lower < upper { sets_sum(old @accounts, @accounts, lower, upper, scan, sum) }

    @accounts[upper].set_scan_sum(upper, scan, lower, sum)

    // The lists grow by empty sums, which are whole.
    prove Visibility {}.is_whole()
  }
}

// Whether this tally is all that has changed.
spec fn sets_tally(
  before: [Account],
  after: [Account],
  antenna: Int,
  scan: Size?,
  tally: Visibility,
) -> Bool {
  after.size == before.size
    and (if is_well_formed(before) and tally.is_whole() { is_well_formed(after) })
    and (every other: Int {
      every part: Size? {
        identical(
          tally_in(after, other, part),
          if other == antenna and part == scan { tally } else { tally_in(before, other, part) },
        )
      }
    })
    and every other: Baseline {
      every part: Size? {
        identical(sum_in(after, other, part), sum_in(before, other, part))
      }
    }
}

// Whether this baseline's sum is all that has changed.
spec fn sets_sum(
  before: [Account],
  after: [Account],
  lower: Int,
  upper: Int,
  scan: Size?,
  sum: BaselineSum,
) -> Bool {
  after.size == before.size
    and (if is_well_formed(before) and sum.total.is_whole() { is_well_formed(after) })
    and (every other: Int {
      every part: Size? {
        identical(tally_in(after, other, part), tally_in(before, other, part))
      }
    })
    and every other: Baseline {
      every part: Size? {
        identical(
          sum_in(after, other, part),
          if other.lower == lower and other.upper == upper and part == scan {
            sum
          } else {
            sum_in(before, other, part)
          },
        )
      }
    }
}

// The accounts at any time when no `credit` is partway through. `scans` is how many scans the run
// has, or 0 if it has no schedule.
type Ledger { unshared: Unshared, scans: Size }
  claim is_well_formed(@unshared.accounts)
  claim tallies_match_baselines(@unshared.accounts)
  claim if @scans > 0 { scans_add_up(@unshared.accounts, @scans) }

fn Ledger.new(antennas: AntennaCount, scans: Size) -> Ledger {
  claim result.antennas() == antennas and result.scans == scans
  claim every baseline: Baseline {
    every scan: Size? {
      result.total(baseline, scan) == Sum {} and result.integrations(baseline, scan) == 0
    }
  }

  accounts = new_accounts(antennas)
  prove Visibility {}.sum() == Sum {} and Visibility {}.is_whole()

  prove every antenna in 0..antennas {
    every scan: Size? {
      sum_of_baselines(accounts, antenna, scan, antennas) == Sum {}
    }
  } by {
    starts_at_zero(accounts, antenna, scan, antennas)
  }

  prove every place: Place { sum_of_scans(accounts, place, scans) == Sum {} } by {
    scans_start_at_zero(accounts, place, scans)
  }

  Ledger { unshared: Unshared { accounts }, scans }
}

fn Ledger.credit(edit self, baseline: Baseline, visibility: Visibility, scan: Size?) {
  proved require baseline.upper < @antennas(), visibility.is_whole()
  proved require match scan {
    some(number) => number < @scans
    none => @scans == 0
  }

  claim @antennas() == (old self).antennas() and @scans == old @scans

  // The baseline gains exactly this integration, in the whole run and in the scan. No other
  // baseline or scan changes.
  claim every other: Baseline {
    every part: Size? {
      if succeeds and other == baseline and (part is none or part == scan) {
        @total(other, part) == (old self).total(other, part).plus(visibility.sum())
          and @integrations(other, part) == (old self).integrations(other, part) + 1
      } else {
        @total(other, part) == (old self).total(other, part)
          and @integrations(other, part) == (old self).integrations(other, part)
      }
    }
  }

  // It's refused only if a sum wouldn't fit, and then nothing changes.
  claim succeeds
    == ((old self).has_room(baseline, none, visibility.sum())
      and (old self).has_room(baseline, scan, visibility.sum()))
  claim if fails { identical(self, old self) }

  spec before = @unshared.accounts
  proof all_are_whole(before, baseline, none)
  proof all_are_whole(before, baseline, scan)
  with Accounts = edit @unshared { credit(baseline, visibility, scan) }
  spec after = @unshared.accounts
  spec added = visibility.sum()
  prove every antenna: Int {
    every part: Size? {
      tally_in(after, antenna, part).sum() == tally_in(before, antenna, part)
        .sum()
        .plus(
          if (part is none or scan == part)
              and (antenna == baseline.lower or antenna == baseline.upper) {
            added
          } else {
            Sum {}
          }
        )
    }
  }

  prove every other: Baseline {
    every part: Size? {
      sum_in(after, other, part).total.sum() == sum_in(before, other, part).total
        .sum()
        .plus(if (part is none or scan == part) and other == baseline { added } else { Sum {} })
    }
  }

  proof stays_balanced(before, after, baseline, scan, visibility.sum())
  proof if scan is some(number) {
    scans_still_add_up(before, after, baseline, number, visibility.sum(), @scans)
  }
}

// Whoever reads the sums gets the ledger's own, each in its right place.
fn Ledger.snapshot(self) -> Snapshot {
  claim @is_shown_by(result, none)

  var unshared = copy @unshared
  antennas = unshared.accounts.size
  sums = with Accounts = edit unshared { snapshot(antennas) }
  prove sums.tallies.size == antennas
  prove every antenna, tally in sums.tallies {
    identical(tally, tally_in(@unshared.accounts, antenna, none))
  }

  prove every number, pair in baselines.all(antennas) {
    sums.baselines.get(number) is some(sum)
      and identical(sum, sum_in(@unshared.accounts, pair, none))
  }

  sums
}

fn Ledger.snapshot_with_scans(self) -> (Snapshot, List<Snapshot>) {
  claim @is_shown_by(result.0, none)
  claim every scan, sums in result.1 { @is_shown_by(sums, scan) }

  // A scan that's left out has nothing.
  claim every scan: Size {
    every place: Place {
      if scan >= result.1.size { amount(@unshared.accounts, place, scan) == Sum {} }
    }
  }

  var unshared = copy @unshared
  antennas = unshared.accounts.size
  sums = with Accounts = edit unshared { snapshot_with_scans(antennas) }
  prove sums.0.tallies.size == antennas
  prove every antenna, tally in sums.0.tallies {
    identical(tally, tally_in(@unshared.accounts, antenna, none))
  }

  prove every number, pair in baselines.all(antennas) {
    sums.0.baselines.get(number) is some(sum)
      and identical(sum, sum_in(@unshared.accounts, pair, none))
  }

  prove every own in sums.1 { own.tallies.size == antennas }
  prove every scan, own in sums.1 {
    every antenna, tally in own.tallies {
      identical(tally, tally_in(@unshared.accounts, antenna, scan))
    }
  }

  prove every scan, own in sums.1 {
    every number, pair in baselines.all(antennas) {
      own.baselines.get(number) is some(sum)
        and identical(sum, sum_in(@unshared.accounts, pair, scan))
    }
  }

  prove copies(sums.0, @unshared.accounts, none)
  prove every scan, own in sums.1 { copies(own, @unshared.accounts, scan) }
  prove every account in @unshared.accounts { account.scans.size <= sums.1.size }
  proof is_shown(self, sums.0, none)
  prove every scan, own in sums.1 { @is_shown_by(own, scan) }
  sums
}

spec fn Ledger.is_shown_by(self, sums: Snapshot, scan: Size?) -> Bool {
  sums.tallies.size == @antennas()
    and (every antenna, tally in sums.tallies { tally.holds(@tally(antenna, scan)) })
    and every baseline: Baseline {
      if baseline.upper < @antennas() {
        sums.baselines.get(baseline.number()) is some(sum)
          and sum.total.holds(@total(baseline, scan))
          and sum.integrations == @integrations(baseline, scan)
      }
    }
}

spec fn Ledger.has_room(self, baseline: Baseline, scan: Size?, added: Sum) -> Bool {
  @total(baseline, scan).plus(added).fits()
    and @tally(baseline.lower, scan).plus(added).fits()
    and @tally(baseline.upper, scan).plus(added).fits()
}

spec fn Ledger.antennas(self) -> Int { @unshared.accounts.size }

spec fn Ledger.tally(self, antenna: Int, scan: Size?) -> Sum {
  tally_in(@unshared.accounts, antenna, scan).sum()
}

spec fn Ledger.total(self, baseline: Baseline, scan: Size?) -> Sum {
  sum_in(@unshared.accounts, baseline, scan).total.sum()
}

spec fn Ledger.integrations(self, baseline: Baseline, scan: Size?) -> Int {
  sum_in(@unshared.accounts, baseline, scan).integrations
}

// Here and below, a `scan` of none stands for the whole run.
spec fn tally_in(accounts: [Account], antenna: Int, scan: Size?) -> Visibility {
  opaque

  account = accounts.get(antenna) else return Visibility {}
  number = scan else return account.whole_run.tally
  account.scans.get(number)?.tally else Visibility {}
}

spec fn sum_in(accounts: [Account], baseline: Baseline, scan: Size?) -> BaselineSum {
  opaque

  between(accounts, baseline.lower, baseline.upper, scan)
}

spec fn between(accounts: [Account], first: Int, second: Int, scan: Size?) -> BaselineSum {
  if first == second { return BaselineSum {} }
  account = accounts.get(max(first, second)) else return BaselineSum {}
  number = scan else return account.whole_run.sums.get(min(first, second)) else BaselineSum {}
  account.scans.get(number)?.sums.get(min(first, second)) else BaselineSum {}
}

spec fn is_well_formed(accounts: [Account]) -> Bool {
  accounts.size <= baselines.max_antennas and every antenna, account in accounts {
    account.whole_run.sums.size == antenna
      and account.whole_run.is_whole()
      and every page in account.scans { page.is_whole() }
  }
}

spec fn Page.is_whole(self) -> Bool {
  @tally.is_whole() and every sum in @sums { sum.total.is_whole() }
}

spec fn tallies_match_baselines(accounts: [Account]) -> Bool {
  every antenna in 0..accounts.size {
    every scan: Size? {
      tally_in(accounts, antenna, scan).sum()
        == sum_of_baselines(accounts, antenna, scan, accounts.size)
    }
  }
}

// The sum of the baselines that join this antenna to any of the first `others`.
spec fn sum_of_baselines(accounts: [Account], antenna: Int, scan: Size?, others: Int) -> Sum {
  decreases others

  if others <= 0 { return Sum {} }
  sum_of_baselines(accounts, antenna, scan, others - 1)
    .plus(between(accounts, antenna, others - 1, scan).total.sum())
}

// One of the sums that the whole run and each scan have.
type Place = tally(Antenna) | total(Baseline)

spec fn amount(accounts: [Account], place: Place, scan: Size?) -> Sum {
  match place {
    :tally(antenna) => tally_in(accounts, antenna, scan).sum()
    :total(baseline) => sum_in(accounts, baseline, scan).total.sum()
  }
}

spec fn scans_add_up(accounts: [Account], scans: Size) -> Bool {
  every place: Place {
    amount(accounts, place, none) == sum_of_scans(accounts, place, scans)
  }
}

spec fn sum_of_scans(accounts: [Account], place: Place, scans: Size) -> Sum {
  decreases scans

  if scans == 0 { return Sum {} }
  sum_of_scans(accounts, place, scans - 1).plus(amount(accounts, place, scans - 1))
}

proof fn all_are_whole(accounts: [Account], baseline: Baseline, scan: Size?) {
  require is_well_formed(accounts)
  claim tally_in(accounts, baseline.lower, scan).is_whole()
  claim tally_in(accounts, baseline.upper, scan).is_whole()
  claim sum_in(accounts, baseline, scan).total.is_whole()
}

spec fn copies(sums: Snapshot, accounts: [Account], scan: Size?) -> Bool {
  sums.tallies.size == accounts.size
    and (every antenna, tally in sums.tallies {
      identical(tally, tally_in(accounts, antenna, scan))
    })
    and every baseline: Baseline {
      if baseline.upper < accounts.size {
        sums.baselines.get(baseline.number()) is some(sum)
          and identical(sum, sum_in(accounts, baseline, scan))
      }
    }
}

proof fn is_shown(ledger: Ledger, sums: Snapshot, scan: Size?) {
  require copies(sums, ledger.unshared.accounts, scan)
  claim ledger.is_shown_by(sums, scan)

  prove every antenna: Int { tally_in(ledger.unshared.accounts, antenna, scan).is_whole() }
  prove every baseline: Baseline {
    sum_in(ledger.unshared.accounts, baseline, scan).total.is_whole()
  }
}

proof fn starts_at_zero(accounts: [Account], antenna: Int, scan: Size?, others: Int) {
  require every other in 0..others {
    between(accounts, antenna, other, scan).total.sum() == Sum {}
  }

  decreases others
  claim sum_of_baselines(accounts, antenna, scan, others) == Sum {}

  if others > 0 { starts_at_zero(accounts, antenna, scan, others - 1) }
}

proof fn scans_start_at_zero(accounts: [Account], place: Place, scans: Size) {
  require every scan in 0..scans { amount(accounts, place, scan) == Sum {} }
  decreases scans
  claim sum_of_scans(accounts, place, scans) == Sum {}

  if scans > 0 { scans_start_at_zero(accounts, place, scans - 1) }
}

// Whether a credit is all that has changed.
spec fn was_credited(
  before: [Account],
  after: [Account],
  baseline: Baseline,
  scan: Size?,
  added: Sum,
) -> Bool {
  after.size == before.size and baseline.upper < before.size and every place: Place {
    every part: Size? {
      amount(after, place, part) == amount(before, place, part).plus(
        if is_place_of(place, baseline) and (part is none or part == scan) { added } else { Sum {} }
      )
    }
  }
}

spec fn is_place_of(place: Place, baseline: Baseline) -> Bool {
  match place {
    :tally(antenna) => antenna == baseline.lower or antenna == baseline.upper
    :total(other) => other == baseline
  }
}

proof fn stays_balanced(
  before: [Account],
  after: [Account],
  baseline: Baseline,
  scan: Size?,
  added: Sum,
) {
  require before.size <= baselines.max_antennas, tallies_match_baselines(before)
  require was_credited(before, after, baseline, scan, added)
  claim tallies_match_baselines(after)

  prove every antenna in 0..after.size {
    every part: Size? {
      amount(after, :tally(antenna), part) == sum_of_baselines(after, antenna, part, after.size)
    }
  } by {
    one_baseline_grew(before, after, baseline, scan, added, antenna, part, after.size)
  }
}

proof fn one_baseline_grew(
  before: [Account],
  after: [Account],
  baseline: Baseline,
  scan: Size?,
  added: Sum,
  antenna: Antenna,
  part: Size?,
  others: AntennaCount,
) {
  require was_credited(before, after, baseline, scan, added)
  decreases others
  claim sum_of_baselines(after, antenna, part, others)
    == sum_of_baselines(before, antenna, part, others).plus(
      if (part is none or part == scan)
          and ((antenna == baseline.lower and baseline.upper < others)
            or (antenna == baseline.upper and baseline.lower < others)) {
        added
      } else {
        Sum {}
      }
    )

  if others > 0 {
    other = others - 1
    if other != antenna {
      pair = Baseline { lower: min(antenna, other), upper: max(antenna, other) }
      prove amount(after, :total(pair), part) == between(after, antenna, other, part).total.sum()
      prove amount(before, :total(pair), part) == between(before, antenna, other, part).total.sum()
    }

    one_baseline_grew(before, after, baseline, scan, added, antenna, part, others - 1)
  }
}

proof fn scans_still_add_up(
  before: [Account],
  after: [Account],
  baseline: Baseline,
  scan: Size,
  added: Sum,
  scans: Size,
) {
  require scan < scans,
    scans_add_up(before, scans),
    was_credited(before, after, baseline, scan, added)
  claim every place: Place {
    amount(after, place, none) == sum_of_scans(after, place, scans)
  } by {
    one_scan_grew(before, after, baseline, scan, added, place, scans)
  }
}

proof fn one_scan_grew(
  before: [Account],
  after: [Account],
  baseline: Baseline,
  scan: Size,
  added: Sum,
  place: Place,
  scans: Size,
) {
  require was_credited(before, after, baseline, scan, added)
  decreases scans
  claim sum_of_scans(after, place, scans) == sum_of_scans(before, place, scans)
    .plus(if is_place_of(place, baseline) and scan < scans { added } else { Sum {} })

  if scans > 0 {
    one_scan_grew(before, after, baseline, scan, added, place, scans - 1)
  }
}
