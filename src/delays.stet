// The table of cable delays: how much later each antenna's samples count as taken.
import csv
import ./baselines { Antenna }
import ./visibility { IntegrationSize }

data Row { antenna: Antenna, delay: Size }

Row is csv.Csv

const columns: List<Text> = ["antenna", "delay"]

pub type BadTable =
  | missing_header
  | line_break(line: Int)
  | no_stream(line: Int, antenna: Antenna)
  | repeated(line: Int, antenna: Antenna, other: Int)
  | offset_too_large(line: Int, offset: Int, integration: Int)

BadTable is Shown {
  fn text(self) -> LogLine {
    match self {
      :missing_header => "the first line has to be antenna,delay"
      :line_break(line) => "line {line}: a cell has a line break"
      :no_stream(line, antenna) => "line {line}: there's no stream for antenna {antenna}"
      :repeated(line, antenna, other) => "line {line}: antenna {antenna} is already on line {other}"
      :offset_too_large(line, offset, integration) =>
        "line {line}: the delayed offset, {offset}, is larger than one integration, {integration}"
    }
  }
}

// Two stray quotes would turn the rows between them into one such cell.
fn has_line_break(cells: [Text]) -> Bool { cells.any(cell => cell.has('\n') or cell.has('\r')) }

// Reads a table in CSV, for streams that have these sample offsets. Both the offsets and the delays
// that it returns are by antenna.
pub fn parse(text: Str, offsets: [Size], integration: IntegrationSize) -> List<Size> {
  claim if succeeds {
    result.size == offsets.size
      and every antenna, delay in result { delay == 0 or offsets[antenna] + delay <= integration }
  }

  var reader = csv.named_reader(text, ',')
  if not columns.all(column => reader.names.has(column)) { fail BadTable.missing_header }
  if has_line_break(reader.names) { fail BadTable.line_break(reader.line) }

  var delays: List<Size> = List.filled(offsets.size, 0), lines = Map<Antenna, Int>()
  while reader.next() {
    line = reader.line
    if has_line_break(reader.row) { fail BadTable.line_break(line) }
    Row { antenna, delay } = reader.decode<Row>(csv.RecordOptions { trim_cells: true })
    if antenna >= offsets.size { fail BadTable.no_stream(line, antenna) }
    if lines.get(antenna) is some(other) { fail BadTable.repeated(line, antenna, other) }
    offset = offsets[antenna] + delay
    if offset > integration { fail BadTable.offset_too_large(line, offset, integration) }
    delays[antenna] = delay
    lines[antenna] = line
  }

  delays
}
