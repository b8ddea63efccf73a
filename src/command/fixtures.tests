// The recordings that tests of several subjects run the command on, and ways to see what it did.
import io
import json
import sim
import server/scenarios { CommandResult, main_host, read_file, write_file }
import ../helpers { record }
import ../main { on_machine }

// Three steady signals, whose sums are easy to work out by hand. Antenna 0 records 1, antenna 1
// records 2i, and antenna 2 starts a sample late and records 3 + 4i.
pub fn with_steady_night(scene: fn()) {
  on_machine(() => {
    write_file("a", record(0, 0, 2, [1, 0, 1, 0, 1, 0, 1, 0, 1, 0, 1, 0]))
    write_file("b", record(1, 0, 3, [0, 2, 0, 2, 0, 2, 0, 2, 0, 2, 0, 2]))
    write_file("c", record(2, 1, 5, [3, 4, 3, 4, 3, 4, 3, 4, 3, 4]))
    write_file("flags", "antenna,start,end,reason\n0,2,3,pointing\n1,3,4,interference\n")
    write_file("scans", "source,start,end\nCas A,0,4\n3C286,4,6\n")
    scene()
  })
}

// Three streams of varied samples, so that a sum shows which samples went into it. They have one
// frame each, of 13, 12 and 15 samples.
pub fn with_varied_streams(offsets: [u64], scene: fn()) {
  on_machine(() => {
    write_varied_streams(offsets)
    scene()
  })
}

// Writes the streams of `with_varied_streams`, with these sample offsets.
pub fn write_varied_streams(offsets: [u64]) {
  write_file("a.bca", record(0, offsets[0], 13, [
    3, 4, 2, 4, 1, 3, 3, 3, 2, 1, 3, 2, 3, 1, 2, 3, 0, 4, 0, 2, 2, 0, 4, 3, 3, 1,
  ]))
  write_file("b.bca", record(1, offsets[1], 12, [
    1, 1, 2, 2, 0, 0, 4, 2, 3, 0, 3, 4, 4, 4, 0, 4, 2, 3, 0, 0, 4, 0, 3, 3,
  ]))
  write_file("c.bca", record(2, offsets[2], 15, [
    4, 4, 0, 0, 3, 1, 2, 0, 1, 3, 2, 1, 2, 1, 2, 4, 1, 3, 2, 0, 1, 0, 2, 2, 1, 0, 4, 0, 3, 4,
  ]))
}

// The varied streams, with two scans and two flags. In integrations of 2 samples, number 1 is
// flagged, and number 3 is both flagged and split between the scans.
pub fn with_scanned_night(scene: fn()) {
  with_varied_streams([0, 0, 0], () => {
    write_file("scans.csv", "source,start,end\nCas A,7,12\n3C286,0,7\n")
    write_file("flags.csv", "antenna,start,end,reason\n1,2,3,pointing\n0,7,8,interference\n")
    scene()
  })
}

// Antennas 0 and 1 record 11 and 12 samples from the start, and antenna 2 records nothing.
pub fn with_silent_antenna(scene: fn()) {
  on_machine(() => {
    write_file("a.bca", record(0, 0, 11, [
      1, 0, 4, 3, 4, 1, 3, 2, 1, 4, 3, 3, 4, 4, 2, 0, 1, 3, 4, 2, 0, 1,
    ]))
    write_file("b.bca", record(1, 0, 12, [
      0, 4, 2, 3, 3, 0, 1, 4, 1, 0, 4, 4, 4, 2, 3, 0, 0, 2, 2, 2, 3, 0, 2, 1,
    ]))
    write_file("c.bca", record(2, 1, 9, []))
    scene()
  })
}

pub fn read_lines(path: Str) -> List<Text> {
  text = read_file(path) else return []
  text.lines().map(line => copy line)
}

pub fn results(folder: Str) -> List<Text?> {
  ["visibilities", "tallies", "discards", "intervals"].map(name => read_file("{folder}/{name}.csv"))
}

pub fn state(folder: Str) -> Text? {
  copy json.parse(try read_file("{folder}/live.json")).at("state").text()
}

pub fn exists(path: Path) -> Bool { main_host().run_function(() => io.exists(path)) }

pub fn hidden_files(folder: Path) -> List<Text> {
  main_host().run_function(() => io.list_names(folder)).filter(name => name.starts_with("."))
}

pub fn refusal(message: Str) -> CommandResult {
  CommandResult { exit_code: 1, stderr: "correlate: {message}\n" }
}

// More file operations than any run makes on the files of `with_steady_night`.
const max_operations = 140

// Makes a case of the test for each file operation of a run, in which `interfere` is called just
// before that operation. Returns both results. The second is none if the run had ended by then.
pub fn at_each_file_operation<A, B>(
  run: concurrent fn() -> A,
  interfere: concurrent fn() -> B,
) -> (A, B?) {
  operation = each(1..=max_operations)
  (ended, outcome) = sim.pause_at_file_operation(operation, 1m, run, _ => interfere())
  if operation == max_operations { expect outcome is none }  // So no operation was left out.
  (ended, outcome)
}
