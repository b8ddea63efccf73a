// Runs with --delays.
import server/scenarios { CommandResult, read_file, read_file_bytes, run_command, write_file }
import ../helpers { record }
import ../main { on_machine }
import ./fixtures {
  exists, read_lines, refusal, results, with_varied_streams, write_varied_streams,
}

test "a delay moves its antenna's samples, and a table with no rows moves none" with scenarios {
  with_varied_streams([0, 0, 0], () => {
    (rows, tally) = each(("1,2\n", "99,22,11"), ("", "129,-3,12"))
    write_file("delays.csv", "antenna,delay\n" + rows)
    expect run_command("-i 4 --delays delays.csv -o out a.bca b.bca") == CommandResult {}
    expect read_lines("out/tallies.csv")[1..] == ["0,{tally}", "1,{tally}"]
  })
}

test "delays add to the offsets, and flags and scans stay on the array's clock" with scenarios {
  with_varied_streams([0, 2, 1], () => {
    write_file("delays.csv", "antenna,delay,cable\n2, 2 ,north\n0,0,hut\n1,1,east\n")
    write_file("flags.csv", "antenna,start,end,reason\n1,7,8,interference\n")
    write_file("scans.csv", "source,start,end\n3C286,0,12\n")
    expect run_command(
      "-i 4 --delays delays.csv -f flags.csv --scans scans.csv -o out c.bca a.bca b.bca"
    ) == CommandResult {}
    expect read_lines("out/tallies.csv")[1..] == ["0,122,3,14", "1,104,20,10", "2,132,11,14"]
    expect read_lines("out/discards.csv")[1..] == [
      "1,4,8,0,0,1,antenna 1 interference",
      "1,4,8,2,1,2,antenna 1 interference",
      "3,12,16,0,0,1,off scan",
      "3,12,16,1,0,2,off scan",
      "3,12,16,2,1,2,off scan",
    ]
  })
}

test "with --average alone, the run's scan goes on to the last delayed sample" with scenarios {
  with_varied_streams([0, 0, 0], () => {
    write_file("delays.csv", "antenna,delay\n0,4\n1,4\n")
    expect run_command("-i 4 --delays delays.csv --average 9 -o out a.bca b.bca")
      == CommandResult {}
    expect read_lines("out/intervals.csv")[1..] == ["0,,0,20,0,0,1,10.75,-0.25,12,3,0"]
  })
}

type Lateness = Int where 0 <= it <= 4

test "a run with delays writes what it would for rewritten headers, or refuses both" (
  streams: [(Lateness, Lateness); 3],
) with scenarios {
  on_machine(() => {
    options = "-i 6 -f flags.csv " + each("--average 2", "--scans scans.csv")
    write_file("flags.csv", "antenna,start,end,reason\n1,2,3,pointing\n0,7,8,interference\n")
    write_file("scans.csv", "source,start,end\n3C286,5,18\n")
    write_varied_streams(streams.map(((offset, delay)) => u64(offset + delay)))
    rewritten = run_command("{options} -o rewritten c.bca a.bca b.bca")

    write_varied_streams(streams.map(((offset, _)) => u64(offset)))
    rows = [1, 2, 0].map(antenna => "{antenna},{streams[antenna].1}\n")
    write_file("delays.csv", "antenna,delay\n" + rows.join(""))
    delayed = run_command("{options} --delays delays.csv -o delayed c.bca a.bca b.bca")

    exit_code: u8 = if streams.all(((offset, delay)) => offset + delay <= 6) { 0 } else { 1 }
    expect (delayed.exit_code, rewritten.exit_code) == (exit_code, exit_code)
    expect results("delayed") == results("rewritten")
    expect read_file("delayed/live.json") == read_file("rewritten/live.json")
  })
}

test "no recording is changed, even one in the folder for the results" with scenarios {
  on_machine(() => {
    name = each("b.bca", "live.json", "tallies.csv")
    (first, second) = (record(0, 0, 1, [1, 2, 3, 4]), record(1, 0, 1, [5, 6, 7, 8]))
    write_file("a.bca", first)
    write_file("out/{name}", second)
    write_file("delays.csv", "antenna,delay\n0,2\n1,1\n")
    ended = run_command("-i 4 --delays delays.csv -o out a.bca out/{name}")
    expect ended.exit_code == if name == "b.bca" { 0 } else { 1 }
    expect read_file_bytes("a.bca") == first and read_file_bytes("out/{name}") == second
  })
}

test "a bad table of delays is refused before anything is written" with scenarios {
  with_varied_streams([0, 2, 0], () => {
    for (listed, message) in [
      ("1,2\n", "the first line has to be antenna,delay"),
      ("antenna,delay\n1,1\n0,0\n1,1\n", "line 4: antenna 1 is already on line 2"),
      ("antenna,delay\n2,1\n", "line 2: there's no stream for antenna 2"),
      ("antenna,delay\n1,-1\n", "delay: must be at least 0, and not too large, on line 2"),
      ("antenna,delay\n1,1.5\n", "delay: must be a whole number, on line 2"),
      ("antenna,delay,note\n0,1,\"\n1,2,\"\n", "line 2: a cell has a line break"),
      (
        "antenna,delay\n0,4\n1,3\n",
        "line 3: the delayed offset, 5, is larger than one integration, 4",
      ),
    ] {
      write_file("delays.csv", listed)
      expect run_command("-i 4 --delays delays.csv -o out a.bca b.bca")
        == refusal(`"delays.csv": ` + message)
      expect not exists("out")
    }
  })
}
