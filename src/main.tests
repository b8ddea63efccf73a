// These tests run the real main on a simulated machine.
import system { FakeDisk }
import server/scenarios {
  CommandResult, main_host, read_file, read_file_bytes, run_command, start_command, write_file,
}
import ./helpers { record }
import ./command/fixtures {
  at_each_file_operation, exists, hidden_files, read_lines, refusal, results, state,
  with_scanned_night, with_silent_antenna, with_steady_night,
}

pub fn on_machine(scene: fn()) { scenarios.run(main, autostart: false, scene) }

// Antenna 0 outlasts the others, with 44 samples in four frames. Antenna 1 has up to three frames
// of 10 samples, and antenna 2 has one of 9.
fn with_uneven_night(antenna_1_frames: Int, scene: fn()) {
  on_machine(() => {
    write_file("a.bca", record(0, 0, 11, [
      2, 1, 1, 2, 4, 3, 4, 1, 3, 1, 2, 4, 2, 3, 1, 3, 0, 0, 3, 4, 4, 2, 4, 2, 4, 3, 2, 0, 0, 3, 2,
      3, 0, 0, 0, 1, 0, 3, 4, 2, 4, 0, 1, 0, 1, 1, 4, 2, 1, 1, 1, 4, 1, 1, 3, 4, 2, 0, 3, 0, 1, 1,
      1, 2, 2, 3, 0, 0, 4, 0, 4, 2, 0, 3, 4, 3, 4, 0, 4, 0, 0, 1, 3, 4, 2, 4, 1, 0,
    ]))
    second = [
      0, 0, 0, 1, 2, 4, 1, 1, 1, 4, 0, 3, 2, 3, 1, 3, 3, 2, 4, 0, 1, 4, 3, 4, 4, 3, 4, 2, 0, 1, 2,
      0, 4, 3, 2, 1, 4, 2, 4, 4, 0, 1, 0, 3, 1, 2, 1, 2, 3, 3, 2, 2, 0, 2, 4, 3, 2, 3, 1, 4,
    ]
    write_file("b.bca", record(1, 0, 10, second[..20 * antenna_1_frames]))
    write_file("c.bca", record(2, 1, 9, [2, 0, 1, 0, 2, 2, 1, 0, 4, 0, 3, 4, 2, 2, 1, 1, 2, 2]))
    scene()
  })
}

// The sums in live.json, for an array with one baseline.
fn two_antennas(real: Int, imaginary: Int, weight: Int) -> Text {
  parts = "\"real\":{real},\"imaginary\":{imaginary},\"weight\":{weight}"
  `"tallies":[{"antenna":0,`
    + parts
    + `},{"antenna":1,`
    + parts
    + `}],`
    + `"baselines":[{"baseline":0,"lower":0,"upper":1,`
    + parts
    + `}]`
}

// More calls of the fake disk than any run makes on the files of `with_steady_night`.
const max_calls = 200

test "a run writes the averages, the tallies and the discards" with scenarios {
  with_steady_night(() => {
    expect run_command("--integration 2 --flags flags --out out c a b") == CommandResult {}
    expect read_lines("out/visibilities.csv") == [
      "baseline,lower,upper,real,imaginary,weight,integrations",
      "0,0,1,0,-2,4,2",
      "1,0,2,3,-4,3,2",
      "2,1,2,8,6,3,2",
    ]
    expect read_lines("out/tallies.csv")
      == ["antenna,real,imaginary,weight", "0,9,-20,7", "1,24,10,7", "2,33,6,6"]
    expect read_lines("out/discards.csv") == [
      "integration,start,end,baseline,lower,upper,reasons",
      "1,2,4,0,0,1,antenna 0 pointing; antenna 1 interference",
      "1,2,4,1,0,2,antenna 0 pointing",
      "1,2,4,2,1,2,antenna 1 interference",
    ]
  })
}

test "a baseline that keeps nothing has no average" with scenarios {
  with_steady_night(() => {
    expect run_command("-i 100 -f flags -o flagged a b") == CommandResult {}
    expect read_lines("flagged/visibilities.csv")[1..] == ["0,0,1,,,0,0"]
    expect read_lines("flagged/discards.csv").size == 2

    write_file("a", record(0, 0, 2, []))
    expect run_command("-i 100 -f flags -o silent a b") == CommandResult {}
    expect read_lines("silent/visibilities.csv")[1..] == ["0,0,1,,,0,0"]
    expect read_lines("silent/discards.csv").size == 1
  })
}

test "an antenna that recorded nothing has an empty tally, and nothing discarded" with scenarios {
  with_silent_antenna(() => {
    expect run_command("-i 4 -o out c.bca a.bca b.bca") == CommandResult {}
    expect read_lines("out/tallies.csv")[1..] == ["0,113,-8,11", "1,113,-8,11", "2,0,0,0"]
    expect read_lines("out/visibilities.csv")[2..] == ["1,0,2,,,0,0", "2,1,2,,,0,0"]
    expect read_file("out/discards.csv") == reports.discards_header
  })
}

test "a note in the flag log may have a line break" with scenarios {
  with_silent_antenna(() => {
    write_file(
      "flags.csv",
      "note,antenna,start,end,reason\r\n\"gusts,\r\nthen calm\", 1, 4, 5, pointing\r\n",
    )
    expect run_command("-i 4 -f flags.csv --every 5ms -o out a.bca b.bca") == CommandResult {}
    expect read_lines("out/tallies.csv")[1..] == ["0,58,-20,7", "1,58,-20,7"]
    expect read_lines("out/discards.csv")[1..] == ["1,4,8,0,0,1,antenna 1 pointing"]
  })
}

test "a line break is refused where it may hide a flag, and anywhere in the delays" with scenarios {
  with_silent_antenna(() => {
    rows = [`0,1,2,pointing,wind`, `0,5,6,pointing,"`, `1,8,9,pointing,"`]
    write_file("flags.csv", "antenna,start,end,reason,note\n" + rows.join("\n") + "\n")
    expect run_command("-i 4 -f flags.csv -o out a.bca b.bca")
      == refusal(`"flags.csv": line 3: a quote runs on to a later line, and may be hiding a flag`)

    write_file("delays.csv", "antenna,delay,note\n1,2,\"north,\nold\"\n")
    expect run_command("-i 4 --delays delays.csv -o out a.bca b.bca")
      == refusal(`"delays.csv": line 2: a cell has a line break`)
    expect not exists("out")
  })
}

test "a stream that's late or repeated is refused before anything is written" with scenarios {
  with_silent_antenna(() => {
    write_file("again.bca", read_file_bytes("b.bca") else [])
    expect run_command("-i 4 -o out a.bca b.bca again.bca")
      == refusal("antenna 1 has two streams, b.bca and again.bca")

    write_file("late.bca", record(1, 2, 10, [
      1, 1, 2, 2, 4, 3, 4, 0, 1, 2, 0, 1, 3, 1, 2, 1, 2, 3, 0, 3,
    ]))
    expect run_command("-i 1 -o out a.bca late.bca")
      == refusal(`"late.bca": the sample offset, 2, is larger than one integration, 1`)
    expect not exists("out")
  })
}

test "a wrong option is named, and nothing is written" with scenarios {
  with_silent_antenna(() => {
    write_file("flags.csv", "antenna,start,end,reason\n")
    for (options, message) in [
      ("-f flags.csv -f flags.csv", "--flags was given twice"),
      ("--every 0s", "--every: must be more than 0s"),
    ] {
      expect run_command("-i 4 {options} -o out a.bca b.bca")
        == CommandResult { exit_code: 2, stderr: "correlate: {message} (see --help)\n" }
    }

    expect not exists("out")
  })
}

test "bad input is refused, and no results are written" with scenarios {
  with_steady_night(() => {
    write_file("late", record(2, 3, 1, [1, 1]))
    write_file("damaged", concat([record(2, 0, 1, [1, 1]), [u8(0); 16]]))
    write_file("bad_flags", "antenna,start,end,reason\n2,2,3,pointing\n")
    for (arguments, message) in [
      ("a b x", `"x": no such file or folder`),
      ("a c", "there's no stream for antenna 1"),
      ("a b b", "antenna 1 has two streams, b and b"),
      ("a flags", `"flags": this isn't an antenna's stream`),
      ("a b late", `"late": the sample offset, 3, is larger than one integration, 2`),
      ("-f scans a b", `"scans": the first line has to be antenna,start,end,reason`),
      ("-f bad_flags a b", `"bad_flags": line 2: there's no stream for antenna 2`),
      ("a b damaged", `"damaged": frame 1's checksum is wrong`),
    ] {
      expect run_command("-i 2 -o out {arguments}") == refusal(message)
      expect results("out") == [none, none, none, none]
    }

    // Only the damaged frame was found after the run had begun.
    expect state("out") == "failed"
  })
}

test "an interval goes on to the end of a stream that outlasts the others" with scenarios {
  with_uneven_night(1, () => {
    expect run_command("-i 4 --average 100 -o out a.bca b.bca c.bca") == CommandResult {}
    expect read_lines("out/tallies.csv")[1..] == ["0,148,10,19", "1,127,3,19", "2,113,43,18"]
    expect read_lines("out/intervals.csv")[1..].map(row => row.first_bytes(13))
      == ["0,,0,44,0,0,1", "0,,0,44,1,0,2", "0,,0,44,2,1,2"]
  })
}

test "a flag discards nothing on a baseline that has ended" with scenarios {
  with_uneven_night(3, () => {
    write_file("flags.csv", "antenna,start,end,reason\n0,27,40,pointing\n")
    expect run_command("-i 4 -f flags.csv -o out a.bca b.bca c.bca") == CommandResult {}
    expect read_lines("out/tallies.csv")[1..] == ["0,262,-20,33", "1,241,-27,33", "2,113,43,18"]
    expect read_lines("out/discards.csv")[1..]
      == ["6,24,28,0,0,1,antenna 0 pointing", "7,28,32,0,0,1,antenna 0 pointing"]
  })
}

test "a last frame that's damaged or cut off fails the run, though no baseline needs it"
    with scenarios {
  with_uneven_night(1, () => {
    var stream = read_file_bytes("a.bca") else []
    write_file("cut.bca", stream[..155])
    expect run_command("-i 4 -o out cut.bca b.bca")
      == refusal(`"cut.bca": the file ends partway through a frame`)

    stream[158] = 0
    write_file("a.bca", stream)
    expect run_command("-i 4 -o out a.bca b.bca c.bca")
      == refusal(`"a.bca": frame 3's checksum is wrong`)
    expect results("out") == [none, none, none, none]
  })
}

test "a wrong command line exits with 2" with scenarios {
  with_steady_night(() => {
    for arguments in [
      "-i 2 -o out a",
      "-i 0 -o out a b",
      "-o out a b",
      "-i 2 a b",
      "-i 2 -o out --every 0s a b",
    ] {
      expect run_command(arguments).exit_code == 2
    }
  })
}

test "an option that's given twice is refused, so no flag log is ignored" with scenarios {
  with_steady_night(() => {
    write_file("more_flags", "antenna,start,end,reason\n0,0,1,pointing\n")
    again = each(
      "-f more_flags",
      "--flags more_flags",
      "-i 3",
      "-o other",
      "--every 2s",
      "--scans more",
      "--average 3",
      "--delays more",
    )
    once = "-i 2 --delays delays -f flags --scans scans --average 1 -o out --every 1s"
    ended = run_command("{once} {again} a b")
    expect ended.exit_code == 2
    expect ended.stderr.contains("was given twice")
  })
}

test "an earlier run's results are never replaced" with scenarios {
  with_steady_night(() => {
    expect run_command("-i 2 -o out a b") == CommandResult {}
    before = read_file("out/tallies.csv")
    expect run_command("-i 2 -o out a b c") == refusal(`"out/visibilities.csv": it already exists`)
    expect read_file("out/tallies.csv") == before
  })
}

test "the solver's file ends with the final sums" with scenarios {
  with_steady_night(() => {
    expect run_command("-i 2 -o out a b") == CommandResult {}
    expect read_file("out/live.json")
      == `{"state":"finished","tallies":[{"antenna":0,"real":0,"imaginary":-12,"weight":6},`
        + `{"antenna":1,"real":0,"imaginary":-12,"weight":6}],"baselines":`
        + `[{"baseline":0,"lower":0,"upper":1,"real":0,"imaginary":-12,"weight":6}]}`
  })
}

test "with --scans, and only then, the solver's file has each scan's sums" with scenarios {
  with_scanned_night(() => {
    expect run_command("-i 2 -f flags.csv --scans scans.csv --average 2 -o out a.bca b.bca")
      == CommandResult {}
    expect read_file("out/live.json")
      == `{"state":"finished",`
        + two_antennas(83, 7, 8)
        + `,"scans":[`
        + `{"scan":0,"source":"3C286",`
        + two_antennas(42, 2, 4)
        + `},`
        + `{"scan":1,"source":"Cas A",`
        + two_antennas(41, 5, 4)
        + `}]}`

    expect run_command("-i 2 -f flags.csv --average 4 -o averaged a.bca b.bca") == CommandResult {}
    expect read_file("averaged/live.json") == `{"state":"finished",` + two_antennas(83, 7, 8) + `}`
  })
}

test "a folder that's in use is refused, even before it has any file"
    with Fs, Disk, FileInfo, FileControl = FakeDisk.new() {
  _lock = reserve(io.Folder.open_or_create("out"))
  expect reserve(io.Folder.open_or_create("out")) fails io.Error { reason: :busy, .. }
}

test "of two runs that start in one folder, only one goes ahead" with scenarios {
  with_steady_night(() => {
    codes = simulate(only: [], () => {
      runs = [start_command("-i 2 -o out a b"), start_command("-i 2 -o out a b c")]
      runs.map(process => process.wait_for_exit(1m))
    })

    expect codes == [0, 1] or codes == [1, 0]
    expect read_lines("out/tallies.csv").size == if codes[0] == 0 { 3 } else { 4 }
  })
}

test "whatever fails, each result is whole, and a finished run has them all" with scenarios {
  with_steady_night(() => {
    options = "-i 2 -f flags " + each("", "--scans scans --average 1")
    expect run_command("{options} -o expected a b c") == CommandResult {}
    ended = simulate(() => run_command("{options} -o out a b c"))
    for index, file in results("out") { expect file is none or file == results("expected")[index] }
    if ended.exit_code == 0 { expect state("out") == "finished" }
    if state("out") == "finished" { expect results("out") == results("expected") }
  })
}

test "a run whose folder is moved stays with it, and leaves what takes its place alone"
    with scenarios {
  set_time_limit(120s)
  with_steady_night(() => {
    options = "-i 2 " + each("", "--scans scans")
    expect run_command("{options} -o expected a b c") == CommandResult {}
    (ended, was_moved) = at_each_file_operation(
      () => run_command("{options} -o out a b c"),
      () => {
        if state("out") != "running" { return false }
        main_host().run_function(() => io.rename("out", "moved"))
        for output in Output.all { write_file("out/{output.file}", "another run's") }
        true
      },
    )

    if was_moved != true { return }
    for output in Output.all {
      expect read_file("out/{output.file}") == "another run's"
      expect read_file("moved/{output.file}") == read_file("expected/{output.file}")
    }

    expect ended == CommandResult {}
  })
}

test "an earlier result that's moved into the folder during a run is kept, and fails the run"
    with scenarios {
  with_steady_night(() => {
    scenarios.set_disk_fault(:slow(1s))
    process = start_command("-i 2 -o out a b c")
    scenarios.wait_for(1m, () => state("out") == "running")
    write_file("out/tallies.csv", "from another night\n")

    expect process.wait_for_exit(10m) == 1
    expect process.stderr() == refusal(`"out/tallies.csv": it already exists`).stderr
    expect read_file("out/tallies.csv") == "from another night\n"
    expect state("out") == "failed"
  })
}

test "no result replaces a file, whenever that file arrives" with scenarios {
  set_time_limit(120s)
  with_steady_night(() => {
    path = "out/{each(Output.visibilities, Output.tallies, Output.discards, Output.intervals).file}"
    (ended, has_arrived) = at_each_file_operation(
      () => run_command("-i 2 --scans scans -o out a b c"),
      () => {
        if read_file(path) is not none { return false }
        write_file(path, "another run's")
        true
      },
    )

    if has_arrived != true { return }
    expect read_file(path) == "another run's"
    expect ended == refusal("\"{path}\": it already exists")
    expect state("out") is none | "failed"
    expect hidden_files("out").is_empty()
  })
}

test "one signal at any step leaves neither `running` nor a hidden file, even on a slow disk"
    with scenarios {
  set_time_limit(120s)
  with_steady_night(() => {
    scenarios.set_disk_fault(each(:ok, :slow(3s)), optional: true)
    process = start_command("-i 2 --scans scans -o out a b c")
    _ = at_each_file_operation(() => process.wait_for_exit(10m), () => process.signal(:term))

    expect process.exit_code() is not none
    if read_file("out/live.json") is none { return }
    expect state("out") is "failed" | "finished"
    expect hidden_files("out").is_empty()
  })
}

test "whichever call of the disk fails, the solver is told, or else the user is warned"
    with scenarios {
  set_time_limit(120s)
  with_steady_night(() => {
    (passing, stays_broken) = (each(0..max_calls), each(false, true))
    main_host().edit_disk(disk => {
      disk.failing_calls = [passing] + List.filled(if stays_broken { max_calls } else { 0 }, 0)
    })

    ended = run_command("-i 2 --scans scans -o out a b c")
    unused = main_host().edit_disk(disk => replace(edit disk.failing_calls, []))

    // So none was left out.
    if passing == max_calls - 1 { expect unused.size > 0 and ended.exit_code == 0 }
    match state("out") {
      none => expect ended.exit_code == 1
      some("finished") if ended.exit_code == 0 => {}
      some("failed") => expect ended.exit_code == 1
      else => expect stays_broken and ended.stderr.contains("the solver couldn't be told")
    }
  })
}
