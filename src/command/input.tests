// What the command accepts and refuses in its options, streams and tables.
import server/scenarios { CommandResult, read_file_bytes, run_command, write_file }
import ../helpers { record }
import ./fixtures {
  exists, read_lines, refusal, results, state, with_silent_antenna, with_steady_night,
}

test "a wrong command line exits with 2" with scenarios {
  with_steady_night(() => {
    for arguments in [
      "-i 2 -o out a",
      "-i 0 -o out a b",
      "-o out a b",
      "-i 2 a b",
      "-i 2 -o out --every 0s a b",
    ] {
      expect run_command(arguments).exit_code == 2
    }
  })
}

test "a wrong option is named, and nothing is written" with scenarios {
  with_silent_antenna(() => {
    write_file("flags.csv", "antenna,start,end,reason\n")
    for (options, message) in [
      ("-f flags.csv -f flags.csv", "--flags was given twice"),
      ("--every 0s", "--every: must be more than 0s"),
    ] {
      expect run_command("-i 4 {options} -o out a.bca b.bca")
        == CommandResult { exit_code: 2, stderr: "correlate: {message} (see --help)\n" }
    }

    expect not exists("out")
  })
}

test "an option that's given twice is refused, so no flag log is ignored" with scenarios {
  with_steady_night(() => {
    write_file("more_flags", "antenna,start,end,reason\n0,0,1,pointing\n")
    again = each(
      "-f more_flags",
      "--flags more_flags",
      "-i 3",
      "-o other",
      "--every 2s",
      "--scans more",
      "--average 3",
      "--delays more",
    )
    once = "-i 2 --delays delays -f flags --scans scans --average 1 -o out --every 1s"
    ended = run_command("{once} {again} a b")
    expect ended.exit_code == 2
    expect ended.stderr.contains("was given twice")
  })
}

test "bad input is refused, and no results are written" with scenarios {
  with_steady_night(() => {
    write_file("late", record(2, 3, 1, [1, 1]))
    write_file("damaged", concat([record(2, 0, 1, [1, 1]), [u8(0); 16]]))
    write_file("bad_flags", "antenna,start,end,reason\n2,2,3,pointing\n")
    for (arguments, message) in [
      ("a b x", `"x": no such file or folder`),
      ("a c", "there's no stream for antenna 1"),
      ("a b b", "antenna 1 has two streams, b and b"),
      ("a flags", `"flags": this isn't an antenna's stream`),
      ("a b late", `"late": the sample offset, 3, is larger than one integration, 2`),
      ("-f scans a b", `"scans": the first line has to be antenna,start,end,reason`),
      ("-f bad_flags a b", `"bad_flags": line 2: there's no stream for antenna 2`),
      ("a b damaged", `"damaged": frame 1's checksum is wrong`),
    ] {
      expect run_command("-i 2 -o out {arguments}") == refusal(message)
      expect results("out") == [none, none, none, none]
    }

    // Only the damaged frame was found after the run had begun.
    expect state("out") == "failed"
  })
}

test "a stream that's late or repeated is refused before anything is written" with scenarios {
  with_silent_antenna(() => {
    write_file("again.bca", read_file_bytes("b.bca") else [])
    expect run_command("-i 4 -o out a.bca b.bca again.bca")
      == refusal("antenna 1 has two streams, b.bca and again.bca")

    write_file("late.bca", record(1, 2, 10, [
      1, 1, 2, 2, 4, 3, 4, 0, 1, 2, 0, 1, 3, 1, 2, 1, 2, 3, 0, 3,
    ]))
    expect run_command("-i 1 -o out a.bca late.bca")
      == refusal(`"late.bca": the sample offset, 2, is larger than one integration, 1`)
    expect not exists("out")
  })
}

test "a note in the flag log may have a line break" with scenarios {
  with_silent_antenna(() => {
    write_file(
      "flags.csv",
      "note,antenna,start,end,reason\r\n\"gusts,\r\nthen calm\", 1, 4, 5, pointing\r\n",
    )
    expect run_command("-i 4 -f flags.csv --every 5ms -o out a.bca b.bca") == CommandResult {}
    expect read_lines("out/tallies.csv")[1..] == ["0,58,-20,7", "1,58,-20,7"]
    expect read_lines("out/discards.csv")[1..] == ["1,4,8,0,0,1,antenna 1 pointing"]
  })
}

test "a line break is refused where it may hide a flag, and anywhere in the delays" with scenarios {
  with_silent_antenna(() => {
    rows = [`0,1,2,pointing,wind`, `0,5,6,pointing,"`, `1,8,9,pointing,"`]
    write_file("flags.csv", "antenna,start,end,reason,note\n" + rows.join("\n") + "\n")
    expect run_command("-i 4 -f flags.csv -o out a.bca b.bca")
      == refusal(`"flags.csv": line 3: a quote runs on to a later line, and may be hiding a flag`)

    write_file("delays.csv", "antenna,delay,note\n1,2,\"north,\nold\"\n")
    expect run_command("-i 4 --delays delays.csv -o out a.bca b.bca")
      == refusal(`"delays.csv": line 2: a cell has a line break`)
    expect not exists("out")
  })
}
