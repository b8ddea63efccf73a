// The scan list: when the array looked at each source.
import csv
import ./spans { Span }
import ./tables
import ./visibility { IntegrationSize }

pub data Scan { source: Text, span: Span }

// Whether the integration's whole period lies inside the scan.
pub spec fn Scan.holds(self, integration: Int, size: Int) -> Bool {
  @span.start <= integration * size and (integration + 1) * size <= @span.end
}

// The number of integrations that are averaged together.
pub type Average = Int where it >= 1

// The integrations of one scan from `first` up to, but not including, `end`.
pub data Interval { scan: Size, first: Size, end: Size } where first < end

// The scans of a night. A scan's number is its index. With no `average`, each is one interval.
pub type Schedule { pub readonly scans: List<Scan>, pub readonly average: Average? }
  claim are_in_order(@scans)

// Whether each scan ends before any later one starts, so that none overlap.
spec fn are_in_order(scans: [Scan]) -> Bool {
  every later in 0..scans.size {
    every earlier in 0..later { scans[earlier].span.end <= scans[later].span.start }
  }
}

// Returns the number of the scan that holds the whole period.
pub fn Schedule.scan_of(self, period: Span) -> Size? {
  claim if result is some(number) { number < @scans.size }
  claim every number, scan in @scans {
    (result == number) == (scan.span.start <= period.start and period.end <= scan.span.end)
  }

  started = @scans.partition_point(scan => scan.span.start <= period.start)
  if started > 0 and period.end <= @scans[started - 1].span.end { started - 1 } else { none }
}

// The first integration that lies wholly in the scan, and the one after the last.
fn Scan.integrations(self, size: IntegrationSize) -> (Size, Size) {
  (@span.start.ceil_div(size), @span.end / size)
}

// Whether this is one of the pieces that a scan's whole integrations are cut into.
pub spec fn Schedule.has(self, interval: Interval, size: IntegrationSize) -> Bool {
  scan = @scans.get(interval.scan) else return false
  (first, end) = (scan.span.start.ceil_div(size), scan.span.end / size)
  average = @average else return interval.first == first and interval.end == end
  interval.first >= first
    and (interval.first - first) % average == 0
    and interval.end == min(interval.first + average, end)
}

// Returns none if the integration is off scan.
pub fn Schedule.interval_of(self, integration: Size, size: IntegrationSize) -> Interval? {
  // An integration is in exactly one interval if it's in a scan, and that's one of its own scan's.
  claim (result is not none) == any scan in @scans { scan.holds(integration, size) }
  claim if result is some(interval) {
    @scans.get(interval.scan) is some(scan) and scan.holds(integration, size)
  }

  claim every interval: Interval {
    (result == interval) == (@has(interval, size) and interval.first <= integration < interval.end)
  }

  scan = try @scan_of(Span { start: integration * size, end: (integration + 1) * size })
  (first, end) = @scans[scan].integrations(size)
  average = @average else return Interval { scan, first, end }
  start = integration - (integration - first) % average
  Interval { scan, first: start, end: start + min(average, end - start) }
}

// One scan with no source, which has every integration that starts before `end`.
pub fn whole_run(end: Size, size: IntegrationSize, average: Average) -> Schedule {
  claim result.average == average and result.scans.size <= 1
  claim every integration: Size {
    (any scan in result.scans { scan.holds(integration, size) }) == (integration * size < end)
  }

  span = spans.between(0, end.round_up(size)) else return Schedule { scans: [], average }
  Schedule { scans: [Scan { source: "", span }], average }
}

data ScanLine { source: Text, start: Size, end: Size }

ScanLine is csv.Csv

pub type BadList =
  | no_scans
  | empty_source(line: Int)
  | too_short(line: Int)
  | overlap(line: Int, other: Int)

BadList is Shown {
  fn text(self) -> LogLine {
    match self {
      :no_scans => "there are no scans"
      :empty_source(line) => "line {line}: the source is empty"
      :too_short(line) => "line {line}: the scan holds no whole integration"
      :overlap(line, other) => "line {line}: the scan overlaps the one on line {other}"
    }
  }
}

// Returns each scan with its line, in the order of the file.
fn read_rows(text: Str, size: IntegrationSize) -> List<(Scan, Int)> {
  var rows = List<(Scan, Int)>()
  tables.each_row(text, tables.refuse_any_line_break, (row: ScanLine, line: Int) => {
    if row.source.is_blank() { fail BadList.empty_source(line) }
    span = spans.between(row.start, row.end) else fail BadList.too_short(line)
    scan = Scan { source: row.source, span }
    (first, end) = scan.integrations(size)
    if first >= end { fail BadList.too_short(line) }
    rows.push((scan, line))
  })

  rows
}

// Reads a list in CSV, whose rows may come in any order.
pub fn parse(text: Str, size: IntegrationSize, average: Average? = none) -> Schedule {
  var rows = read_rows(text, size), scans = List<Scan>()
  if rows.is_empty() { fail BadList.no_scans }

  rows.sort_by_int(((scan, _)) => scan.span.start)
  for at, (scan, line) in rows {
    if scans.last() is some(last) and scan.span.start < last.span.end {
      fail BadList.overlap(line, rows[at - 1].1)
    }

    scans.push(scan)
  }

  Schedule { scans, average }
}
