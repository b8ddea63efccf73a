// A run keeps to its own folder, and never replaces what's there.
import io
import server/scenarios {
  CommandResult, main_host, read_file, run_command, start_command, write_file,
}
import ../main { output_files }
import ./fixtures {
  at_each_file_operation, hidden_files, read_lines, refusal, state, with_steady_night,
}

test "an earlier run's results are never replaced" with scenarios {
  with_steady_night(() => {
    expect run_command("-i 2 -o out a b") == CommandResult {}
    before = read_file("out/tallies.csv")
    expect run_command("-i 2 -o out a b c") == refusal(`"out/visibilities.csv": it already exists`)
    expect read_file("out/tallies.csv") == before
  })
}

test "of two runs that start in one folder, only one goes ahead" with scenarios {
  with_steady_night(() => {
    codes = simulate(only: [], () => {
      runs = [start_command("-i 2 -o out a b"), start_command("-i 2 -o out a b c")]
      runs.map(process => process.wait_for_exit(1m))
    })

    expect codes == [0, 1] or codes == [1, 0]
    expect read_lines("out/tallies.csv").size == if codes[0] == 0 { 3 } else { 4 }
  })
}

test "a run whose folder is moved stays with it, and leaves what takes its place alone"
    with scenarios {
  set_time_limit(120s)
  with_steady_night(() => {
    options = "-i 2 " + each("", "--scans scans")
    expect run_command("{options} -o expected a b c") == CommandResult {}
    (ended, was_moved) = at_each_file_operation(
      () => run_command("{options} -o out a b c"),
      () => {
        if state("out") != "running" { return false }
        main_host().run_function(() => io.rename("out", "moved"))
        for file in output_files() { write_file("out/{file}", "another run's") }
        true
      },
    )

    if was_moved != true { return }
    for file in output_files() {
      expect read_file("out/{file}") == "another run's"
      expect read_file("moved/{file}") == read_file("expected/{file}")
    }

    expect ended == CommandResult {}
  })
}

test "an earlier result that's moved into the folder during a run is kept, and fails the run"
    with scenarios {
  with_steady_night(() => {
    scenarios.set_disk_fault(:slow(1s))
    process = start_command("-i 2 -o out a b c")
    scenarios.wait_for(1m, () => state("out") == "running")
    write_file("out/tallies.csv", "from another night\n")

    expect process.wait_for_exit(10m) == 1
    expect process.stderr() == refusal(`"out/tallies.csv": it already exists`).stderr
    expect read_file("out/tallies.csv") == "from another night\n"
    expect state("out") == "failed"
  })
}

test "no result replaces a file, whenever that file arrives" with scenarios {
  set_time_limit(120s)
  with_steady_night(() => {
    path = "out/{each("visibilities", "tallies", "discards", "intervals")}.csv"
    (ended, has_arrived) = at_each_file_operation(
      () => run_command("-i 2 --scans scans -o out a b c"),
      () => {
        if read_file(path) is not none { return false }
        write_file(path, "another run's")
        true
      },
    )

    if has_arrived != true { return }
    expect read_file(path) == "another run's"
    expect ended == refusal("\"{path}\": it already exists")
    expect state("out") is none | "failed"
    expect hidden_files("out").is_empty()
  })
}
