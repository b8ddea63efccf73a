// correlate --integration SAMPLES [--delays FILE] [--flags FILE] [--scans FILE] [--average N]
// --out FOLDER STREAM...
import cli
import error
import file_changes
import io
import sockets
import system
import ./averages
import ./baselines { AntennaCount }
import ./correlator
import ./delays
import ./flags { FlagLog }
import ./integrate { Selection }
import ./live
import ./reports
import ./scans { Average, Schedule }
import ./stream { Recording }
import ./tallies { Accounts }
import ./visibility { IntegrationSize }

// Nothing reaches a tally without holding the locks that keep both antennas in step.
claim never uses Accounts except [tallies.credit, tallies.snapshot, tallies.snapshot_with_scans]

// Nothing is credited except by the correlator, whose claims say what it may credit.
claim never uses tallies.credit except [correlator.run]

// A name may lead to another run's folder by the time of a save, so nothing is written by its path.
claim never uses files except [
  files.read,
  io.Folder.open_or_create,
  io.Folder.lock,
  io.Folder.save_with,
  file_changes.save_many,
  file_changes.SaveBatch.stage,
]

// Only live.json is the run's own to replace. Every other save has to find its name free.
claim never uses io.Folder.save_with except [live.Feed.publish]
claim before file_changes.SaveBatch.stage(_, _, _, options, _) { options.overwrite is :nothing }

type UpdatePeriod = Duration where it > 0s, "must be more than 0s"

// Cross-multiplies every pair of antennas' streams, and writes the averaged visibilities, each
// antenna's tally and the discarded integrations.
data Options {
  integration: IntegrationSize,      // the number of samples in one integration
  delays: cli.File?,                 // the table of cable delays
  flags: cli.File?,                  // the flag log
  scans: cli.File?,                  // the list of scans
  average: Average?,                 // the number of integrations in each row of intervals.csv
  out: cli.File,                     // the folder for the results
  update_period: UpdatePeriod = 1s,  // how often to update live.json
  streams: List<cli.File>,           // one file for each antenna, in any order
} where streams.size >= 2, "it takes at least two streams to make a baseline"

Options is cli.Cli {
  integration as "-i --integration SAMPLES",
  delays as "--delays FILE",
  flags as "-f --flags FILE",
  scans as "--scans FILE",
  average as "--average N",
  out as "-o --out FOLDER",
  update_period as "--every TIME",
  streams as "STREAM"
}

table Output   | file: Str {
  visibilities | "visibilities.csv"
  tallies      | "tallies.csv"
  discards     | "discards.csv"
  intervals    | "intervals.csv"
  live         | "live.json"
}

// Reads one of the tables, and names its file if it has a mistake.
fn read_table<T: Owned, E: Shown>(file: cli.File, parse: fn(Str) -> T fails E) -> T {
  path = file.path()
  text = io.read_text(path)
  parse(text) catch e { fail error.other("{path}: {system.unquoted_line("{e}")}") }
}

// Opens the streams, and moves each by its antenna's delay.
fn open_recording(options: Options) -> Recording {
  claim never uses files except [files.read]

  var recording = stream.open_all(options.streams.map(file => file.path()), options.integration)
  file = options.delays else return recording
  by_antenna =
    read_table(file, text => delays.parse(text, recording.offsets(), recording.integration))
  recording.delay(by_antenna)
  recording
}

fn read_flags(file: cli.File?, antennas: AntennaCount) -> FlagLog {
  claim if succeeds and file is not none {
    any flags.parse(_, _) returned parsed { parsed.flags == result.flags }
  }

  log_file = file else return FlagLog.of([])
  read_table(log_file, text => flags.parse(text, antennas))
}

// Returns none if the user asked for neither scans nor intervals.
fn read_schedule(options: Options, recording: Recording) -> Schedule? {
  file = options.scans
    else return scans.whole_run(recording.end(), options.integration, try options.average)
  read_table(file, text => scans.parse(text, options.integration, options.average))
}

// A run replaces nothing, so a folder never mixes two runs' results, and no input is overwritten.
// The lock turns a second run away before it can get in the way of this one's saves.
fn reserve(folder: io.Folder) -> io.Lock {
  lock = folder.lock(wait: 0s)
  for output in Output.all {
    if folder.exists(output.file) { fail folder.error(output.file, :exists) }
  }

  lock
}

// Fails if anything has the name by the time that the file is complete, even if it came after
// `reserve`. Of the saves that can refuse that, only a batch's takes its bytes a piece at a time.
fn save_result<E>(
  folder: io.Folder,
  output: Output,
  fill: fn(fn([u8]) fails io.Error) fails E | io.Error,
) {
  options = file_changes.SaveOptions { mode: 0o666, overwrite: :nothing }
  file_changes.save_many(batch => batch.stage(folder, output.file, options, fill))
}

// There may be too many discards and rows to hold in memory, so they're written as they come.
fn correlate(
  recording: Recording,
  selection: Selection,
  folder: io.Folder,
  add_row: fn(scans.Interval, averages.Row) fails io.Error,
) {
  save_result(folder, :discards, add => {
    add(reports.discards_header)
    correlator.run(
      recording,
      selection,
      discard => add(reports.discard_row(discard, recording.integration)),
      add_row,
    )
  })
}

fn write_results(recording: Recording, selection: Selection, folder: io.Folder) {
  match selection.schedule {
    some(schedule) => save_result(folder, :intervals, add => {
      add(reports.intervals_header)
      correlate(recording, selection, folder, (interval, row) => {
        add(reports.interval_row(interval, row, schedule, recording.integration))
      })
    })
    none => correlate(recording, selection, folder, (_, _) => {})
  }

  sums = tallies.snapshot(recording.antennas())
  save_result(folder, :visibilities, add => add(reports.visibilities(sums)))
  save_result(folder, :tallies, add => add(reports.antenna_tallies(sums)))
}

fn run(options: Options) {
  // A second pass would credit each integration again.
  claim correlator.run.calls.size <= 1

  // The correlator's claims are about what it's given, so that has to be what the user asked for.
  claim before correlator.run(recording, selection, _, _, _) {
    recording.integration == options.integration
      and (options.flags is none
        or any flags.parse(_, _) returned parsed { parsed.flags == selection.log.flags })
      and match selection.schedule {
        some(schedule) => schedule.average == options.average
          and (options.scans is none
            or any scans.parse(_, _, _) returned parsed { parsed.scans == schedule.scans })
        none => options.scans is none and options.average is none
      }
  }

  // Each antenna is moved by its own delay in the table, once. With no table, none is moved.
  claim before correlator.run(recording, _, _, _, _) {
    any stream.open_all(_, _) returned opened {
      if options.delays is none {
        identical(recording, opened)
      } else {
        any delays.parse(_, _, _) returned parsed { recording.lags(opened, parsed) }
      }
    }
  }

  // Without a list of scans, nothing that was recorded is off scan.
  claim before correlator.run(recording, selection, _, _, _) {
    if options.scans is none {
      every stream in recording.streams {
        every integration: Size {
          if stream.span is some(span) and integration * recording.integration < span.end {
            not integrate.is_in_no_scan(selection, integration, recording.integration)
          }
        }
      }
    }
  }

  // So every save goes to the one folder that was reserved.
  claim io.Folder.open_or_create.calls.size <= 1

  recording = open_recording(options)
  log = read_flags(options.flags, recording.antennas())
  selection = Selection { log, schedule: read_schedule(options, recording) }
  folder = io.Folder.open_or_create(options.out.path())
  _lock = reserve(folder)
  feed = live.Feed {
    folder,
    file: Output.live.file,
    antennas: recording.antennas(),
    update_period: options.update_period,
    scans: if options.scans is none { none } else { selection.schedule?.scans },
  }

  with Accounts = tallies.new_accounts(recording.antennas()) {
    feed.during(() => write_results(recording, selection, folder))
  }
}

fn main() -> u8 {
  // Otherwise a second --flags would silently take the place of the first.
  options = cli.read<Options>("correlate", reject_repeats: true) catch e { return cli.report(e) }

  // A signal cancels the run, so that the solver is told and doesn't wait for more. That's
  // usually quick, but the limit has to allow for a slow disk.
  (exit_code, received) = sockets.until_signal([:int, :term, :hup], 1m, () => {
    run(options) catch e { return io.report(1, "correlate: {e}") }
    0
  })

  if received is some(signal) { Signals.exit_with_signal(signal) }
  exit_code
}
