// What a run leaves behind when the machine fails or a signal comes.
import server/scenarios { CommandResult, main_host, read_file, run_command, start_command }
import ./fixtures { at_each_file_operation, hidden_files, results, state, with_steady_night }

test "whatever fails, each result is whole, and a finished run has them all" with scenarios {
  with_steady_night(() => {
    options = "-i 2 -f flags " + each("", "--scans scans --average 1")
    expect run_command("{options} -o expected a b c") == CommandResult {}
    ended = simulate(() => run_command("{options} -o out a b c"))
    for index, file in results("out") { expect file is none or file == results("expected")[index] }
    if ended.exit_code == 0 { expect state("out") == "finished" }
    if state("out") == "finished" { expect results("out") == results("expected") }
  })
}

test "one signal at any step leaves neither `running` nor a hidden file, even on a slow disk"
    with scenarios {
  set_time_limit(120s)
  with_steady_night(() => {
    scenarios.set_disk_fault(each(:ok, :slow(3s)), optional: true)
    process = start_command("-i 2 --scans scans -o out a b c")
    _ = at_each_file_operation(() => process.wait_for_exit(10m), () => process.signal(:term))

    expect process.exit_code() is not none
    if read_file("out/live.json") is none { return }
    expect state("out") is "failed" | "finished"
    expect hidden_files("out").is_empty()
  })
}

// More calls of the fake disk than any run makes on the files of `with_steady_night`.
const max_calls = 200

test "whichever call of the disk fails, the solver is told, or else the user is warned"
    with scenarios {
  set_time_limit(120s)
  with_steady_night(() => {
    (passing, stays_broken) = (each(0..max_calls), each(false, true))
    main_host().edit_disk(disk => {
      disk.failing_calls = [passing] + List.filled(if stays_broken { max_calls } else { 0 }, 0)
    })

    ended = run_command("-i 2 --scans scans -o out a b c")
    unused = main_host().edit_disk(disk => replace(edit disk.failing_calls, []))

    // So none was left out.
    if passing == max_calls - 1 { expect unused.size > 0 and ended.exit_code == 0 }
    match state("out") {
      none => expect ended.exit_code == 1
      some("finished") if ended.exit_code == 0 => {}
      some("failed") => expect ended.exit_code == 1
      else => expect stays_broken and ended.stderr.contains("the solver couldn't be told")
    }
  })
}
