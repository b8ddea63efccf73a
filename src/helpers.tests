// What several modules' tests share.
import ./tallies { Snapshot }
import ./visibility { Visibility }

// Whether each antenna's tally is the sum of the baselines that include it.
pub fn is_balanced(snapshot: Snapshot) -> Bool {
  var expected = List.filled(snapshot.tallies.size, Visibility {}), number = 0
  for upper in 0..expected.size {
    for lower in 0..upper {
      expected[lower] += snapshot.baselines[number].total
      expected[upper] += snapshot.baselines[number].total
      number += 1
    }
  }

  snapshot.tallies == expected
}
