// The table of cable delays: how much later each antenna's samples count as taken.
import csv
import ./baselines { Antenna }
import ./tables
import ./visibility { IntegrationSize }

data DelayLine { antenna: Antenna, delay: Size }

DelayLine is csv.Csv

pub type BadDelay =
  | no_stream(line: Int, antenna: Antenna)
  | repeated(line: Int, antenna: Antenna, other: Int)
  | offset_too_large(line: Int, offset: Int, integration: Int)

BadDelay is Shown {
  fn text(self) -> LogLine {
    match self {
      :no_stream(line, antenna) => "line {line}: there's no stream for antenna {antenna}"
      :repeated(line, antenna, other) => "line {line}: antenna {antenna} is already on line {other}"
      :offset_too_large(line, offset, integration) =>
        "line {line}: the delayed offset, {offset}, is larger than one integration, {integration}"
    }
  }
}

// Reads a table in CSV, for streams that have these sample offsets. Both the offsets and the delays
// that it returns are by antenna.
pub fn parse(text: Str, offsets: [Size], integration: IntegrationSize) -> List<Size> {
  claim if succeeds {
    result.size == offsets.size
      and every antenna, delay in result { delay == 0 or offsets[antenna] + delay <= integration }
  }

  var delays: List<Size> = List.filled(offsets.size, 0), lines = Map<Antenna, Int>()
  tables.each_row(text, tables.refuse_any_line_break, (row: DelayLine, line: Int) => {
    DelayLine { antenna, delay } = row
    if antenna >= offsets.size { fail BadDelay.no_stream(line, antenna) }
    if lines.get(antenna) is some(other) { fail BadDelay.repeated(line, antenna, other) }
    offset = offsets[antenna] + delay
    if offset > integration { fail BadDelay.offset_too_large(line, offset, integration) }
    delays[antenna] = delay
    lines[antenna] = line
  })

  delays
}
