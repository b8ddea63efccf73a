// Runs with --scans or --average.
import server/scenarios { CommandResult, read_file, run_command, write_file }
import ../helpers { record }
import ../reports
import ./fixtures { exists, read_lines, refusal, with_scanned_night, with_varied_streams }

test "what's off scan is discarded, with that reason after any flags'" with scenarios {
  with_scanned_night(() => {
    expect run_command("-i 2 -f flags.csv --scans scans.csv -o out a.bca b.bca") == CommandResult {}
    expect read_lines("out/discards.csv")[1..]
      == ["1,2,4,0,0,1,antenna 1 pointing", "3,6,8,0,0,1,antenna 0 interference; off scan"]
    expect read_lines("out/tallies.csv")[1..] == ["0,83,7,8", "1,83,7,8"]

    expect run_command("-i 2 --scans scans.csv -o unflagged a.bca b.bca") == CommandResult {}
    expect read_lines("unflagged/discards.csv")[1..] == ["3,6,8,0,0,1,off scan"]
  })
}

test "each scan is averaged by interval" with scenarios {
  with_scanned_night(() => {
    expect run_command("-i 2 -f flags.csv --scans scans.csv --average 2 -o out a.bca b.bca")
      == CommandResult {}
    expect read_lines("out/intervals.csv") == [
      "scan,source,start,end,baseline,lower,upper,real,imaginary,weight,integrations,discarded",
      "0,3C286,0,4,0,0,1,9.5,2.5,2,1,1",
      "0,3C286,4,6,0,0,1,11.5,-1.5,2,1,0",
      "1,Cas A,8,12,0,0,1,10.25,1.25,4,2,0",
    ]
    expect read_lines("out/visibilities.csv")[1..] == ["0,0,1,10.375,0.875,8,4"]
  })
}

test "with --average alone, the run is one scan" with scenarios {
  with_scanned_night(() => {
    expect run_command("-i 2 -f flags.csv --average 4 -o out a.bca b.bca") == CommandResult {}
    expect read_lines("out/intervals.csv")[1..]
      == ["0,,0,8,0,0,1,10.5,0.5,4,2,2", "0,,8,14,0,0,1,10.25,1.25,4,2,0"]

    expect run_command("-i 2 -f flags.csv --average 1 -o single a.bca b.bca") == CommandResult {}
    expect read_lines("single/intervals.csv")[2] == "0,,2,4,0,0,1,,,0,0,1"

    for antenna, path in ["a.bca", "b.bca"] { write_file(path, record(antenna, 1, 2, [])) }
    expect run_command("-i 2 --average 4 -o silent a.bca b.bca") == CommandResult {}
    expect read_file("silent/intervals.csv") == reports.intervals_header
  })
}

test "with --scans alone, each scan that was reached is one interval" with scenarios {
  with_varied_streams([0, 0, 0], () => {
    write_file(
      "scans.csv",
      """
        source,start,end,note
        3C286,0,4,
        "Cas A, north",4,12,clear
        3C286,100,200,never reached
        """,
    )
    expect run_command("-i 2 --scans scans.csv -o out a.bca b.bca") == CommandResult {}
    expect read_lines("out/intervals.csv")[1..]
      == ["0,3C286,0,4,0,0,1,9.25,2.75,4,2,0", `1,"Cas A, north",4,12,0,0,1,11.5,-1.75,8,4,0`]
  })
}

test "a quote in a source is doubled" with scenarios {
  with_varied_streams([0, 0, 0], () => {
    write_file("scans.csv", "source,start,end\n" + `"30"" off",0,100`)
    expect run_command("-i 2 --scans scans.csv -o out a.bca b.bca") == CommandResult {}
    expect read_lines("out/intervals.csv")[1].starts_with(`0,"30"" off",0,100,0,0,1,`)
  })
}

test "a run with neither option writes no intervals, but refuses a folder that has some"
    with scenarios {
  with_scanned_night(() => {
    expect run_command("-i 2 -o plain a.bca b.bca") == CommandResult {}
    expect read_file("plain/intervals.csv") is none

    write_file("out/intervals.csv", "from another night\n")
    expect run_command("-i 2 -o out a.bca b.bca")
      == refusal(`"out/intervals.csv": it already exists`)
    expect read_file("out/intervals.csv") == "from another night\n"
  })
}

test "--average has to be 1 or more" with scenarios {
  with_scanned_night(() => {
    ended = run_command("-i 2 --average {each("0", "-1", "1.5")} -o out a.bca b.bca")
    expect ended.exit_code == 2
    expect ended.stderr.contains("--average")
  })
}

test "a bad scan list is refused before anything is written" with scenarios {
  with_varied_streams([0, 0, 0], () => {
    for (list, message) in [
      ("3C286,0,7\n", "the first line has to be source,start,end"),
      ("source,start,end\n", "there are no scans"),
      ("source,start,end\n,0,7\n", "line 2: the source is empty"),
      ("source,start,end\n3C286,0,7\nCas A,6,12\n", "line 3: the scan overlaps the one on line 2"),
      ("source,start,end\n3C286,1,3\nCas A,4,12\n", "line 2: the scan holds no whole integration"),
      ("source,start,end,note\n3C286,0,4,\"\nCas A,4,8,\"\n", "line 2: a cell has a line break"),
    ] {
      write_file("scans.csv", list)
      expect run_command("-i 2 --scans scans.csv -o out a.bca b.bca")
        == refusal(`"scans.csv": ` + message)
      expect not exists("out")
    }
  })
}
