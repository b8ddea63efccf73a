import ./tables { BadTable }

const header = "antenna,delay\n"

// Reads a table for three streams, in a run whose integrations have 10 samples.
fn listed(text: Str) -> List<Size> { parse(text, [0, 4, 10], 10) }

test "rows may come in any order, and an antenna with none has no delay" {
  expect listed(header + "1,2\n0,7") == [7, 2, 0]
  expect listed(header + each("", "\n\n")) == [0, 0, 0]
}

test "a table may have spaces, CR LF and more columns" {
  expect listed("cable,delay,antenna\r\n\"north, old\", 2 ,\t1\r\n") == [0, 2, 0]
}

test "a table needs its header" {
  expect listed(
    each("", "1,2\n", "antenna\n1\n", "antenna, delay\n")
  ) fails BadTable.missing_header(_)
}

test "a delay that isn't a count of samples is refused" {
  row = each("1,-1", "1,1.5", "1,", "1,2ns", "1,18446744073709551617", "-1,0", "x,0")
  expect listed(header + "0,1\n" + row) fails csv.RecordError { line: 3, .. }
  expect listed(header + "0,1\n1,1,5") fails csv.ParseError { line: 3, .. }
}

test "an antenna needs a stream, even for no delay" {
  expect listed(header + "0,1\n3,0") fails BadDelay.no_stream(3, 3)
}

test "an antenna that's listed twice is refused, with both of its lines" {
  expect listed(header + "1,{each(0, 1)}\n0,0\n\n1,1") fails BadDelay.repeated(5, 1, 2)
}

test "a line break in any cell is refused" {
  cell = "\"1" + each("\n", "\r", "\r\n") + "\""
  expect listed("antenna,delay,{cell}\n0,1,") fails BadTable.line_break(1)
  expect listed("antenna,delay,note\n0,1,\n1,1,{cell}") fails BadTable.line_break(3)
  expect listed(header + "0,{cell}") fails BadTable.line_break(2)
}

test "a delay may bring an offset up to one integration, and no further" {
  expect listed(header + "0,10\n1,6\n2,0") == [10, 6, 0]
  expect listed(header + each("0,11", "1,7", "2,1")) fails BadDelay.offset_too_large(2, 11, 10)
  expect listed(header + "2,72057594037927936") fails BadDelay.offset_too_large(2, _, 10)
}

type AntennaNumber = Int where 0 <= it <= 3
type Time = Int where 0 <= it <= 6

test "a table is read in full, unless it has a mistake" (
  rows: [(AntennaNumber, Time); 3],
  offsets: [Time; 3],
) {
  written = rows[..each(0..=3)]
  text = header + written.map(((antenna, delay)) => "{antenna},{delay}").join("\n")
  is_valid = every (antenna, delay) in written {
    antenna < 3 and offsets[antenna] + delay <= 8 and written.count(row => row.0 == antenna) == 1
  }

  delays = parse(text, offsets.map(offset => Size(offset)), 8) catch _ {
    expect not is_valid
    return
  }

  expect is_valid
  expect delays
    == List.filled_by(3, antenna => written.first_where(row => row.0 == antenna)?.1 else 0)
}
