// What an ordinary run writes, for its user and for the solver.
import server/scenarios { CommandResult, read_file, run_command, write_file }
import ../helpers { record }
import ../reports
import ./fixtures { read_lines, with_scanned_night, with_silent_antenna, with_steady_night }

test "a run writes the averages, the tallies and the discards" with scenarios {
  with_steady_night(() => {
    expect run_command("--integration 2 --flags flags --out out c a b") == CommandResult {}
    expect read_lines("out/visibilities.csv") == [
      "baseline,lower,upper,real,imaginary,weight,integrations",
      "0,0,1,0,-2,4,2",
      "1,0,2,3,-4,3,2",
      "2,1,2,8,6,3,2",
    ]
    expect read_lines("out/tallies.csv")
      == ["antenna,real,imaginary,weight", "0,9,-20,7", "1,24,10,7", "2,33,6,6"]
    expect read_lines("out/discards.csv") == [
      "integration,start,end,baseline,lower,upper,reasons",
      "1,2,4,0,0,1,antenna 0 pointing; antenna 1 interference",
      "1,2,4,1,0,2,antenna 0 pointing",
      "1,2,4,2,1,2,antenna 1 interference",
    ]
  })
}

test "a baseline that keeps nothing has no average" with scenarios {
  with_steady_night(() => {
    expect run_command("-i 100 -f flags -o flagged a b") == CommandResult {}
    expect read_lines("flagged/visibilities.csv")[1..] == ["0,0,1,,,0,0"]
    expect read_lines("flagged/discards.csv").size == 2

    write_file("a", record(0, 0, 2, []))
    expect run_command("-i 100 -f flags -o silent a b") == CommandResult {}
    expect read_lines("silent/visibilities.csv")[1..] == ["0,0,1,,,0,0"]
    expect read_lines("silent/discards.csv").size == 1
  })
}

test "an antenna that recorded nothing has an empty tally, and nothing discarded" with scenarios {
  with_silent_antenna(() => {
    expect run_command("-i 4 -o out c.bca a.bca b.bca") == CommandResult {}
    expect read_lines("out/tallies.csv")[1..] == ["0,113,-8,11", "1,113,-8,11", "2,0,0,0"]
    expect read_lines("out/visibilities.csv")[2..] == ["1,0,2,,,0,0", "2,1,2,,,0,0"]
    expect read_file("out/discards.csv") == reports.discards_header
  })
}

test "the solver's file ends with the final sums" with scenarios {
  with_steady_night(() => {
    expect run_command("-i 2 -o out a b") == CommandResult {}
    expect read_file("out/live.json")
      == `{"state":"finished","tallies":[{"antenna":0,"real":0,"imaginary":-12,"weight":6},`
        + `{"antenna":1,"real":0,"imaginary":-12,"weight":6}],"baselines":`
        + `[{"baseline":0,"lower":0,"upper":1,"real":0,"imaginary":-12,"weight":6}]}`
  })
}

// The sums in live.json, for an array with one baseline.
fn two_antennas(real: Int, imaginary: Int, weight: Int) -> Text {
  parts = "\"real\":{real},\"imaginary\":{imaginary},\"weight\":{weight}"
  `"tallies":[{"antenna":0,`
    + parts
    + `},{"antenna":1,`
    + parts
    + `}],`
    + `"baselines":[{"baseline":0,"lower":0,"upper":1,`
    + parts
    + `}]`
}

test "with --scans, and only then, the solver's file has each scan's sums" with scenarios {
  with_scanned_night(() => {
    expect run_command("-i 2 -f flags.csv --scans scans.csv --average 2 -o out a.bca b.bca")
      == CommandResult {}
    expect read_file("out/live.json")
      == `{"state":"finished",`
        + two_antennas(83, 7, 8)
        + `,"scans":[`
        + `{"scan":0,"source":"3C286",`
        + two_antennas(42, 2, 4)
        + `},`
        + `{"scan":1,"source":"Cas A",`
        + two_antennas(41, 5, 4)
        + `}]}`

    expect run_command("-i 2 -f flags.csv --average 4 -o averaged a.bca b.bca") == CommandResult {}
    expect read_file("averaged/live.json") == `{"state":"finished",` + two_antennas(83, 7, 8) + `}`
  })
}
