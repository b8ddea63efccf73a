import cores
import ./helpers { is_balanced }

fn pair(lower: Antenna, upper: Antenna) -> Baseline { Baseline { lower, upper } }

test "a visibility goes to its baseline and both of its antennas" with Accounts = new_accounts(3) {
  visibility = Visibility { real: 3.0, imaginary: -4.0, weight: 2.0 }
  credit(pair(0, 2), visibility)
  expect snapshot(3) == Snapshot {
    tallies: [visibility, Visibility {}, visibility],
    baselines: [BaselineSum {}, BaselineSum { total: visibility, integrations: 1 }, BaselineSum {}],
  }
}

test "the tallies balance at every step while cores credit and read them"
    with Accounts = new_accounts(4) {
  pairs = baselines.all(4)
  always(
    () => is_balanced(snapshot(4)),
    () => simulate(only: [], () => {
      _ = cores.map(pairs + pairs, baseline => {
        credit(baseline, Visibility {
          real: F64(1 << baseline.number()),
          imaginary: -1.0,
          weight: 1.0,
        })

        expect is_balanced(snapshot(4))
      })
    }),
  )

  expect snapshot(4).tallies.map(tally => tally.real) == [22.0, 42.0, 76.0, 112.0]
  expect snapshot(4).baselines.all(sum => sum.integrations == 2)
}

test "a credit that would round changes nothing" with Accounts = new_accounts(4) {
  // Antennas 1 and 2 get large tallies. Baseline 0-3 gets a large sum, which its antennas' other
  // baselines cancel.
  large = Visibility { real: 6e15, weight: 1.0 }
  credit(pair(0, 3), large)
  credit(pair(0, 1), Visibility { ..large, real: -6e15 })
  credit(pair(2, 3), Visibility { ..large, real: -6e15 })
  before = snapshot(4)

  (baseline, real) = each((pair(1, 3), -6e15), (pair(0, 2), -6e15), (pair(0, 3), 6e15))
  expect credit(baseline, Visibility { ..large, real }) fails TooLarge { .. }
  expect snapshot(4) == before
}

fn is_balanced_by_scan() -> Bool {
  (whole_run, scans) = snapshot_with_scans(3)
  helpers.scans_add_up(whole_run, scans)
}

test "the scans add up at every step while cores credit and read them"
    with Accounts = new_accounts(3) {
  credits = baselines.all(3).flat_map(baseline => [2, 0].map(scan => (baseline, scan)))
  always(is_balanced_by_scan, () => simulate(only: [], () => {
    _ = cores.map(credits, ((baseline, scan)) => {
      credit(baseline, Visibility { real: F64(1 << (baseline.number() + scan)), weight: 1.0 }, scan)
      expect is_balanced_by_scan()
    })
  }))

  expect snapshot_with_scans(3).1.map(sums => sums.tallies.map(tally => tally.real))
    == [[3.0, 5.0, 6.0], [0.0, 0.0, 0.0], [12.0, 20.0, 24.0]]
}

test "a credit that would round only its scan, or only the whole run, changes neither"
    with Accounts = new_accounts(2) {
  for scan, real in [-6e15, 6e15, 6e15] {
    credit(pair(0, 1), Visibility { real, weight: 1.0 }, scan)
  }

  before = snapshot_with_scans(2)

  (scan, real) = each((0, -6e15), (0, 6e15), (3, 6e15))
  expect credit(pair(0, 1), Visibility { real, weight: 1.0 }, scan) fails TooLarge { .. }
  expect snapshot_with_scans(2) == before
}
