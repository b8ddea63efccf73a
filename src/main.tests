// These tests run the real main on a simulated machine.
import system { FakeDisk }
import server/scenarios {
  CommandResult, main_host, read_file, run_command, start_command, write_file,
}
import ./command/fixtures {
  at_each_file_operation, hidden_files, read_lines, refusal, results, state, with_steady_night,
}

pub fn on_machine(scene: fn()) { scenarios.run(main, autostart: false, scene) }

// More calls of the fake disk than any run makes on the files of `with_steady_night`.
const max_calls = 200

test "an earlier run's results are never replaced" with scenarios {
  with_steady_night(() => {
    expect run_command("-i 2 -o out a b") == CommandResult {}
    before = read_file("out/tallies.csv")
    expect run_command("-i 2 -o out a b c") == refusal(`"out/visibilities.csv": it already exists`)
    expect read_file("out/tallies.csv") == before
  })
}

test "a folder that's in use is refused, even before it has any file"
    with Fs, Disk, FileInfo, FileControl = FakeDisk.new() {
  _lock = reserve(io.Folder.open_or_create("out"))
  expect reserve(io.Folder.open_or_create("out")) fails io.Error { reason: :busy, .. }
}

test "of two runs that start in one folder, only one goes ahead" with scenarios {
  with_steady_night(() => {
    codes = simulate(only: [], () => {
      runs = [start_command("-i 2 -o out a b"), start_command("-i 2 -o out a b c")]
      runs.map(process => process.wait_for_exit(1m))
    })

    expect codes == [0, 1] or codes == [1, 0]
    expect read_lines("out/tallies.csv").size == if codes[0] == 0 { 3 } else { 4 }
  })
}

test "whatever fails, each result is whole, and a finished run has them all" with scenarios {
  with_steady_night(() => {
    options = "-i 2 -f flags " + each("", "--scans scans --average 1")
    expect run_command("{options} -o expected a b c") == CommandResult {}
    ended = simulate(() => run_command("{options} -o out a b c"))
    for index, file in results("out") { expect file is none or file == results("expected")[index] }
    if ended.exit_code == 0 { expect state("out") == "finished" }
    if state("out") == "finished" { expect results("out") == results("expected") }
  })
}

test "a run whose folder is moved stays with it, and leaves what takes its place alone"
    with scenarios {
  set_time_limit(120s)
  with_steady_night(() => {
    options = "-i 2 " + each("", "--scans scans")
    expect run_command("{options} -o expected a b c") == CommandResult {}
    (ended, was_moved) = at_each_file_operation(
      () => run_command("{options} -o out a b c"),
      () => {
        if state("out") != "running" { return false }
        main_host().run_function(() => io.rename("out", "moved"))
        for output in Output.all { write_file("out/{output.file}", "another run's") }
        true
      },
    )

    if was_moved != true { return }
    for output in Output.all {
      expect read_file("out/{output.file}") == "another run's"
      expect read_file("moved/{output.file}") == read_file("expected/{output.file}")
    }

    expect ended == CommandResult {}
  })
}

test "an earlier result that's moved into the folder during a run is kept, and fails the run"
    with scenarios {
  with_steady_night(() => {
    scenarios.set_disk_fault(:slow(1s))
    process = start_command("-i 2 -o out a b c")
    scenarios.wait_for(1m, () => state("out") == "running")
    write_file("out/tallies.csv", "from another night\n")

    expect process.wait_for_exit(10m) == 1
    expect process.stderr() == refusal(`"out/tallies.csv": it already exists`).stderr
    expect read_file("out/tallies.csv") == "from another night\n"
    expect state("out") == "failed"
  })
}

test "no result replaces a file, whenever that file arrives" with scenarios {
  set_time_limit(120s)
  with_steady_night(() => {
    path = "out/{each(Output.visibilities, Output.tallies, Output.discards, Output.intervals).file}"
    (ended, has_arrived) = at_each_file_operation(
      () => run_command("-i 2 --scans scans -o out a b c"),
      () => {
        if read_file(path) is not none { return false }
        write_file(path, "another run's")
        true
      },
    )

    if has_arrived != true { return }
    expect read_file(path) == "another run's"
    expect ended == refusal("\"{path}\": it already exists")
    expect state("out") is none | "failed"
    expect hidden_files("out").is_empty()
  })
}

test "one signal at any step leaves neither `running` nor a hidden file, even on a slow disk"
    with scenarios {
  set_time_limit(120s)
  with_steady_night(() => {
    scenarios.set_disk_fault(each(:ok, :slow(3s)), optional: true)
    process = start_command("-i 2 --scans scans -o out a b c")
    _ = at_each_file_operation(() => process.wait_for_exit(10m), () => process.signal(:term))

    expect process.exit_code() is not none
    if read_file("out/live.json") is none { return }
    expect state("out") is "failed" | "finished"
    expect hidden_files("out").is_empty()
  })
}

test "whichever call of the disk fails, the solver is told, or else the user is warned"
    with scenarios {
  set_time_limit(120s)
  with_steady_night(() => {
    (passing, stays_broken) = (each(0..max_calls), each(false, true))
    main_host().edit_disk(disk => {
      disk.failing_calls = [passing] + List.filled(if stays_broken { max_calls } else { 0 }, 0)
    })

    ended = run_command("-i 2 --scans scans -o out a b c")
    unused = main_host().edit_disk(disk => replace(edit disk.failing_calls, []))

    // So none was left out.
    if passing == max_calls - 1 { expect unused.size > 0 and ended.exit_code == 0 }
    match state("out") {
      none => expect ended.exit_code == 1
      some("finished") if ended.exit_code == 0 => {}
      some("failed") => expect ended.exit_code == 1
      else => expect stays_broken and ended.stderr.contains("the solver couldn't be told")
    }
  })
}
