// What several modules' tests share.
import crc
import ./tallies { BaselineSum, Snapshot }
import ./visibility { Visibility }

// Whether each antenna's tally is the sum of the baselines that include it.
pub fn is_balanced(snapshot: Snapshot) -> Bool {
  var expected = List.filled(snapshot.tallies.size, Visibility {}), number = 0
  for upper in 0..expected.size {
    for lower in 0..upper {
      expected[lower] += snapshot.baselines[number].total
      expected[upper] += snapshot.baselines[number].total
      number += 1
    }
  }

  snapshot.tallies == expected
}

fn with_checksum(take record: List<u8>) -> List<u8> {
  record.put_le32(crc.crc32(0, record))
  record
}

// Writes a stream's file as README.md describes it. `parts` has two numbers for each sample.
pub fn record(antenna: Int, offset: u64, frame_samples: Int, parts: [Int]) -> List<u8> {
  var header = copy "BCA1".bytes
  header.put_le16(u16(antenna))
  header.put_le16(u16(frame_samples))
  header.put_le64(offset)

  var file = with_checksum(header), number = 0
  for frame_parts in parts.chunks(max(2 * frame_samples, 1)) {
    var frame = List<u8>()
    frame.put_le16(u16(antenna))
    frame.put_le64(u64(number))
    frame.append(frame_parts.map(part => u8.wrap(part)))
    file.append(with_checksum(frame))
    number += 1
  }

  file
}

// Whether each scan's tallies balance, and the scans' sums add up to the whole run's.
pub fn scans_add_up(whole_run: Snapshot, scans: [Snapshot]) -> Bool {
  var added = whole_run.baselines.map(_ => BaselineSum {})
  for scan in scans {
    for number, sum in scan.baselines {
      added[number].total += sum.total
      added[number].integrations += sum.integrations
    }
  }

  added == whole_run.baselines and is_balanced(whole_run) and scans.all(scan => is_balanced(scan))
}
