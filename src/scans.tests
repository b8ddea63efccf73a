import ./tables { BadTable }

const header = "source,start,end\n"

fn listed(text: Str) -> List<(Text, Size, Size)> {
  parse(text, 2).scans.map(scan => (scan.source, scan.span.start, scan.span.end))
}

test "scans are numbered in order of time, and may touch or repeat a source" {
  expect listed(header + "Cas A,7,12\n3C286,100,72057594037927936\n3C286,0,7")
    == [("3C286", 0, 7), ("Cas A", 7, 12), ("3C286", 100, 1 << 56)]
}

test "a list may have quotes, spaces, CR LF and more columns" {
  expect listed("note,end,source,start\r\nwind, 4, 3C286 , 0\r\n,12,\"Cas A, north\",4\r\n")
    == [("3C286", 0, 4), ("Cas A, north", 4, 12)]
}

test "a list needs its header and a scan" {
  expect listed(each("", "3C286,0,4\n", "source,start\n3C286,0\n")) fails BadTable.missing_header(_)
  expect listed(header + each("", "\n\n")) fails BadList.no_scans
}

test "an empty source is refused" {
  expect listed(header + "a,0,4\n" + each("", " ", `""`) + ",4,8") fails BadList.empty_source(3)
}

test "a scan that holds no whole integration is refused" {
  expect listed(header + "a," + each("1,3", "0,1", "4,4", "8,4")) fails BadList.too_short(2)
}

test "scans that share a sample are refused, with both of their lines" {
  expect listed(
    header + "a," + each("6,12", "2,4", "1,9") + "\nb,20,30\n\nc,0,7"
  ) fails BadList.overlap(2, 5)
}

test "a line break in any cell is refused" {
  note = "\"" + each("\n", "\r", "\r\n") + "\""
  expect listed("source,start,end,{note}\na,0,4,") fails BadTable.line_break(1)
  expect listed("source,start,end,note\na,0,4,\nb,4,8,{note}") fails BadTable.line_break(3)
  expect listed(header + "{note},0,4") fails BadTable.line_break(2)
}

test "a time that isn't a count of samples is refused" {
  expect listed(header + each("a,-2,4", "a,0,4.5", "a,,4")) fails csv.RecordError { line: 2, .. }
}

type Time = Int where 0 <= it <= 40
type Small = Int where 1 <= it <= 9

fn covers(scan: Scan, time: Int) -> Bool { scan.span.start <= time < scan.span.end }

test "a list is read in full, unless a scan is too short or two overlap" (
  rows: [(Time, Small); 3],
  size: Small,
) {
  written = List.filled_by(3, at => {
    (start, length) = rows[at]
    Scan { source: "source {at}", span: Span { start, end: start + size + length - 1 } }
  })

  text = written.map(scan => "{scan.source},{scan.span.start},{scan.span.end}").join("\n")
  is_valid = (every time in 0..60 { written.count(scan => covers(scan, time)) <= 1 })
    and every scan in written {
      any number in 0..60 {
        covers(scan, number * size) and covers(scan, (number + 1) * size - 1)
      }
    }

  schedule = parse(header + text, size) catch _ {
    expect not is_valid
    return
  }

  expect is_valid
  expect schedule.scans == written.sorted_by(scan => scan.span.start)
}

// The scan, first integration and end of each interval that the first ten integrations are in.
fn intervals(schedule: Schedule) -> List<(Size, Size, Size)> {
  var found = List<(Size, Size, Size)>()
  for integration in 0..10 {
    interval = schedule.interval_of(integration, 2) else continue
    expect interval.first <= integration < interval.end
    found.push_unique((interval.scan, interval.first, interval.end))
  }

  found
}

test "intervals are counted from a scan's first whole integration, and stop at its last" {
  list = header + "a,1,13\nb,13,18"
  expect intervals(parse(list, 2, 2)) == [(0, 1, 3), (0, 3, 5), (0, 5, 6), (1, 7, 9)]
  expect intervals(parse(list, 2, each(none, 5, Int.max_value()))) == [(0, 1, 6), (1, 7, 9)]
}

test "a whole run's scan goes to the end of its last integration" {
  expect intervals(whole_run(each(13, 14), 2, 4)) == [(0, 0, 4), (0, 4, 7)]
  expect intervals(whole_run(0, 2, 4)).is_empty()
}
