import ./tables { BadTable }

const header = "antenna,start,end,reason\n"

fn causes(rows: Str, lower: Antenna, upper: Antenna) -> List<(Antenna, Reason)> {
  log = parse(header + rows, 3)
  log.causes(Baseline { lower, upper }, Span { start: 10, end: 20 })
    .map(cause => (cause.antenna, cause.reason))
}

test "one flagged sample is enough, and a flag next to the period isn't" {
  expect causes("0,19,20,pointing", 0, 1) == [(0, :pointing)]
  expect causes("1,0,11,interference", 0, 1) == [(1, :interference)]
  expect causes("0,0,10,pointing\n1,20,30,pointing", 0, 1).is_empty()
}

test "a flag only affects its own antenna's baselines" {
  expect causes("2,0,99,pointing", 0, 1).is_empty()
  expect causes("2,0,99,pointing", 1, 2) == [(2, :pointing)]
}

test "each cause is given once, whatever the order of the log" {
  rows = "1,15,16,pointing\n0,12,13,interference\n1,0,72057594037927936,pointing\n0,11,12,pointing"
  expect causes(rows, 0, 1) == [(0, :pointing), (0, :interference), (1, :pointing)]
}

// The proofs are about the flags that were read, so a row that's lost here would go unnoticed.
test "every row of a log becomes its flag" (flags: List<Flag>, has_last_newline: Bool) {
  rows = flags.map(flag => "{flag.antenna},{flag.span.start},{flag.span.end},{flag.reason.name}")
  text = header + rows.join("\n") + if has_last_newline { "\n" } else { "" }
  expect parse(text, baselines.max_antennas).flags == flags
}

test "a stray quote or a lost line break can't hide the next flag" {
  rest = each(`"windy` + "\n", "windy\r", "windy,") + "1,1,2,pointing,calm\n"
  expect parse("antenna,start,end,reason,note\n0,1,2,pointing," + rest, 2) fails csv.ParseError {
    ..,
  }
}

test "ditto marks in two rows' notes can't hide the second flag" {
  rows = [`0,1,2,pointing,windy`, `0,5,6,pointing,"`, `1,8,9,pointing,"`]
  expect parse("antenna,start,end,reason,note\n" + rows.join("\n"), 2) fails BadLog.hidden_row(3)
}

// What an observer may put in a column of notes.
table Note    | cell: Str                       | is_valid_csv: Bool {
  plain       | "windy"                         | true
  with_commas | `"wind, rain, hail, snow, fog"` | true
  two_lines   | "\"windy,\nthen calm\""         | true
  ditto       | `"`                             | false
  unclosed    | `"windy`                        | false
  arcseconds  | `off by 30"`                    | false
}

type Column = Int where 0 <= it <= 4

fn with_note(take cells: List<Text>, column: Column, note: Note) -> Text {
  cells.insert(column, note.cell)
  cells.join(",")
}

test "whatever the notes say, a log is read in full or refused" (
  heading: Note,
  rows: [(Flag, Note); 3],
  column: Column,
  has_cr: Bool,
) {
  var lines: List<Text> = [with_note(["antenna", "start", "end", "reason"], column, heading)]
  for (flag, note) in rows {
    cells: List<Text> = [
      "{flag.antenna}",
      "{flag.span.start}",
      "{flag.span.end}",
      "{flag.reason.name}",
    ]
    lines.push(with_note(cells, column, note))
  }

  log = parse(lines.join(if has_cr { "\r\n" } else { "\n" }), baselines.max_antennas) catch _ {
    expect not heading.is_valid_csv or rows.any(((_, note)) => not note.is_valid_csv)
    return
  }

  expect log.flags == rows.map(((flag, _)) => flag)
}

test "a log may have no flags, spaces, CR LF and more columns" {
  expect parse(header, 2).flags.is_empty()
  expect parse("note,antenna,start,end,reason\r\nwind, 1, 2, 3, pointing\r\n", 2).flags
    == [Flag { antenna: 1, span: Span { start: 2, end: 3 }, reason: :pointing }]
}

test "a mistake in the log is refused" {
  expect parse("0,1,2,pointing\n", 2) fails BadTable.missing_header(_)
  expect parse("", 2) fails BadTable.missing_header(_)
  expect parse(header + "0,1,2,pointing\n2,1,2,pointing", 2) fails BadLog.no_stream(3, 2)
  expect parse(header + each("0,5,5,pointing", "0,6,5,pointing"), 2) fails BadLog.empty_span(2)
}

test "a cell that doesn't fit its column is refused" {
  row = each("0,-1,5,pointing", "0,1,2.5,pointing", "0,1,2,rain", "x,1,2,pointing")
  expect parse(header + row, 2) fails csv.RecordError { line: 2, .. }
}
