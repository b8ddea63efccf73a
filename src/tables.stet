// Reads the tables that a run is given in CSV: the flag log, the scan list and the delays.
import csv { Csv }
import system

pub type BadTable = missing_header(columns: List<Text>) | line_break(line: Int)

BadTable is Shown {
  fn text(self) -> LogLine {
    match self {
      :missing_header(columns) =>
        "the first line has to be {system.unquoted_line(columns.join(","))}"
      :line_break(line) => "line {line}: a cell has a line break"
    }
  }
}

// Passes each row to `handle`, with the number of its line. The header has to name each of T's
// fields, and may have more columns.
//
// Two stray quotes, such as ditto marks, turn the rows between them into one valid cell. So any
// cell that has a line break, even in the header, first goes to `on_line_break`, which may fail.
pub fn each_row<T: Csv + Owned, E>(
  text: Str,
  on_line_break: fn(Str, Int) fails E,
  handle: fn(take T, Int) fails E,
) {
  var reader = csv.named_reader(text, ',')
  columns = csv.column_names<T>()
  if not columns.all(column => reader.names.has(column)) { fail BadTable.missing_header(columns) }
  screen(reader.names, reader.line, on_line_break)

  while reader.next() {
    screen(reader.row, reader.line, on_line_break)
    handle(reader.decode<T>(csv.RecordOptions { trim_cells: true }), reader.line)
  }
}

fn screen<E>(cells: [Text], line: Int, on_line_break: fn(Str, Int) fails E) {
  for cell in cells {
    if cell.has('\n') or cell.has('\r') { on_line_break(cell, line) }
  }
}

pub fn refuse_any_line_break(_cell: Str, line: Int) { fail BadTable.line_break(line) }
