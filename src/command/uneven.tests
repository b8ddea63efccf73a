// Runs in which one stream goes on after the others have ended.
import server/scenarios { CommandResult, read_file_bytes, run_command, write_file }
import ../helpers { record }
import ../main { on_machine }
import ./fixtures { read_lines, refusal, results }

// Antenna 0 outlasts the others, with 44 samples in four frames. Antenna 1 has up to three frames
// of 10 samples, and antenna 2 has one of 9.
fn with_uneven_night(antenna_1_frames: Int, scene: fn()) {
  on_machine(() => {
    write_file("a.bca", record(0, 0, 11, [
      2, 1, 1, 2, 4, 3, 4, 1, 3, 1, 2, 4, 2, 3, 1, 3, 0, 0, 3, 4, 4, 2, 4, 2, 4, 3, 2, 0, 0, 3, 2,
      3, 0, 0, 0, 1, 0, 3, 4, 2, 4, 0, 1, 0, 1, 1, 4, 2, 1, 1, 1, 4, 1, 1, 3, 4, 2, 0, 3, 0, 1, 1,
      1, 2, 2, 3, 0, 0, 4, 0, 4, 2, 0, 3, 4, 3, 4, 0, 4, 0, 0, 1, 3, 4, 2, 4, 1, 0,
    ]))
    second = [
      0, 0, 0, 1, 2, 4, 1, 1, 1, 4, 0, 3, 2, 3, 1, 3, 3, 2, 4, 0, 1, 4, 3, 4, 4, 3, 4, 2, 0, 1, 2,
      0, 4, 3, 2, 1, 4, 2, 4, 4, 0, 1, 0, 3, 1, 2, 1, 2, 3, 3, 2, 2, 0, 2, 4, 3, 2, 3, 1, 4,
    ]
    write_file("b.bca", record(1, 0, 10, second[..20 * antenna_1_frames]))
    write_file("c.bca", record(2, 1, 9, [2, 0, 1, 0, 2, 2, 1, 0, 4, 0, 3, 4, 2, 2, 1, 1, 2, 2]))
    scene()
  })
}

test "an interval goes on to the end of a stream that outlasts the others" with scenarios {
  with_uneven_night(1, () => {
    expect run_command("-i 4 --average 100 -o out a.bca b.bca c.bca") == CommandResult {}
    expect read_lines("out/tallies.csv")[1..] == ["0,148,10,19", "1,127,3,19", "2,113,43,18"]
    expect read_lines("out/intervals.csv")[1..].map(row => row.first_bytes(13))
      == ["0,,0,44,0,0,1", "0,,0,44,1,0,2", "0,,0,44,2,1,2"]
  })
}

test "a flag discards nothing on a baseline that has ended" with scenarios {
  with_uneven_night(3, () => {
    write_file("flags.csv", "antenna,start,end,reason\n0,27,40,pointing\n")
    expect run_command("-i 4 -f flags.csv -o out a.bca b.bca c.bca") == CommandResult {}
    expect read_lines("out/tallies.csv")[1..] == ["0,262,-20,33", "1,241,-27,33", "2,113,43,18"]
    expect read_lines("out/discards.csv")[1..]
      == ["6,24,28,0,0,1,antenna 0 pointing", "7,28,32,0,0,1,antenna 0 pointing"]
  })
}

test "a last frame that's damaged or cut off fails the run, though no baseline needs it"
    with scenarios {
  with_uneven_night(1, () => {
    var stream = read_file_bytes("a.bca") else []
    write_file("cut.bca", stream[..155])
    expect run_command("-i 4 -o out cut.bca b.bca")
      == refusal(`"cut.bca": the file ends partway through a frame`)

    stream[158] = 0
    write_file("a.bca", stream)
    expect run_command("-i 4 -o out a.bca b.bca c.bca")
      == refusal(`"a.bca": frame 3's checksum is wrong`)
    expect results("out") == [none, none, none, none]
  })
}
