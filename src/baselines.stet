// Pairs of antennas, and their numbers.

// A stream's header has 16 bits for the antenna.
pub const max_antennas = 1 << 16

pub type Antenna = Int where 0 <= it < max_antennas
pub type AntennaCount = Int where 0 <= it <= max_antennas

pub data Baseline { lower: Antenna, upper: Antenna } where lower < upper

// Baselines are numbered 0-1, 0-2, 1-2, 0-3 and so on, so a new antenna renumbers none of them.
pub fn Baseline.number(self) -> Int { @upper * (@upper - 1) / 2 + @lower }

// Returns an array's baselines, each at the index that is its number.
pub fn all(antennas: AntennaCount) -> List<Baseline> {
  claim 2 * result.size == antennas * (antennas - 1)
  claim every index, baseline in result { baseline.number() == index and baseline.upper < antennas }

  var found = List<Baseline>()
  for upper in 0..antennas {
    for lower in 0..upper { found.push(Baseline { lower, upper }) }
  }

  found
}

// Together, these three say that each pair has exactly one number, below n(n-1)/2.
pub proof fn number_is_in_range(baseline: Baseline, antennas: AntennaCount) {
  require baseline.upper < antennas

  claim 0 <= baseline.number() < antennas * (antennas - 1) / 2
}

pub proof fn no_number_is_shared(first: Baseline, second: Baseline) {
  require first != second

  claim first.number() != second.number()
}

pub proof fn no_pair_is_left_out(baseline: Baseline, antennas: AntennaCount) {
  require baseline.upper < antennas

  claim all(antennas).get(baseline.number()) == baseline
}

test "four antennas have six baselines" {
  expect all(4).map(baseline => (baseline.lower, baseline.upper))
    == [(0, 1), (0, 2), (1, 2), (0, 3), (1, 3), (2, 3)]
  expect all(4).map(baseline => baseline.number()) == [0, 1, 2, 3, 4, 5]
}

expect all(1).is_empty()
expect Baseline { lower: 65_534, upper: 65_535 }.number() == 2_147_450_879
