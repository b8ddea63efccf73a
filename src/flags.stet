// The flag log: when each antenna pointed wrong or took interference.
import csv
import ./baselines { Antenna, AntennaCount, Baseline }
import ./spans { Span, SpanSet }

pub type Reason = pointing | interference
pub data Flag { antenna: Antenna, span: Span, reason: Reason }

// One reason why an integration was discarded.
pub data Cause { antenna: Antenna, reason: Reason }

// The flags, and an index of them by their cause.
pub type FlagLog { pub readonly flags: List<Flag>, by_cause: Map<Cause, SpanSet> }
  claim every flag in @flags { @by_cause.has(flag.cause()) }
  claim every cause, set in @by_cause { indexes(set, @flags, cause) }

fn Flag.cause(self) -> Cause { Cause { antenna: @antenna, reason: @reason } }

// Whether some flag with this cause covers part of the period.
pub spec fn applies(flags: [Flag], cause: Cause, period: Span) -> Bool {
  any flag in flags {
    flag.antenna == cause.antenna and flag.reason == cause.reason and flag.span.overlaps(period)
  }
}

spec fn indexes(set: SpanSet, flags: [Flag], cause: Cause) -> Bool {
  every period: Span { set.touches(period) == applies(flags, cause, period) }
}

fn spans_of(flags: [Flag], cause: Cause) -> SpanSet {
  claim indexes(result, flags, cause)

  SpanSet.of(flags.filter(flag => flag.cause() == cause).map(flag => flag.span))
}

pub fn FlagLog.of(flags: [Flag]) -> FlagLog {
  claim result.flags == flags

  var by_cause = Map<Cause, SpanSet>()
  for flag in flags {
    if not by_cause.has(flag.cause()) { by_cause[flag.cause()] = spans_of(flags, flag.cause()) }
  }

  FlagLog { flags: copy flags, by_cause }
}

fn FlagLog.has(self, cause: Cause, period: Span) -> Bool {
  claim result == applies(@flags, cause, period)

  @by_cause.get(cause) is some(set) and set.overlaps(period)
}

// Whether either of the baseline's antennas is flagged during any part of the period.
pub spec fn FlagLog.is_flagged(self, baseline: Baseline, period: Span) -> Bool {
  any flag in @flags {
    (flag.antenna == baseline.lower or flag.antenna == baseline.upper)
      and flag.span.overlaps(period)
  }
}

// Returns each reason to discard the baseline's period once, the lower antenna's first.
pub fn FlagLog.causes(self, baseline: Baseline, period: Span) -> List<Cause> {
  claim result.is_empty() == not @is_flagged(baseline, period)
  claim every cause: Cause {
    result.count_of(cause) == Int(
      (cause.antenna == baseline.lower or cause.antenna == baseline.upper)
        and applies(@flags, cause, period)
    )
  }

  [
    Cause { antenna: baseline.lower, reason: :pointing },
    Cause { antenna: baseline.lower, reason: :interference },
    Cause { antenna: baseline.upper, reason: :pointing },
    Cause { antenna: baseline.upper, reason: :interference },
  ].filter(cause => @has(cause, period))
}

data Row { antenna: Antenna, start: Size, end: Size, reason: Reason }

Row is csv.Csv

const columns: List<Text> = ["antenna", "start", "end", "reason"]

pub type BadLog =
  | missing_header
  | no_stream(line: Int, antenna: Antenna)
  | empty_span(line: Int)
  | hidden_row(line: Int)

BadLog is Shown {
  fn text(self) -> LogLine {
    match self {
      :missing_header => "the first line has to be antenna,start,end,reason"
      :no_stream(line, antenna) => "line {line}: there's no stream for antenna {antenna}"
      :empty_span(line) => "line {line}: the end has to come after the start"
      :hidden_row(line) => "line {line}: a quote runs on to a later line, and may be hiding a flag"
    }
  }
}

// Two stray quotes, such as ditto marks, turn the rows between them into one valid cell. It then
// has a line break, and at least the commas of one flag.
fn may_hide_row(cell: Str) -> Bool {
  (cell.has('\n') or cell.has('\r')) and cell.count(",") >= columns.size - 1
}

// Reads a log in CSV. A row that could flag nothing is refused, since it's likely to be a typing
// mistake that would let bad data through.
pub fn parse(text: Str, antennas: AntennaCount) -> FlagLog {
  var reader = csv.named_reader(text, ','), flags = List<Flag>()
  if not columns.all(column => reader.names.has(column)) { fail BadLog.missing_header }
  if reader.names.any(name => may_hide_row(name)) { fail BadLog.hidden_row(reader.line) }

  while reader.next() {
    if reader.row.any(cell => may_hide_row(cell)) { fail BadLog.hidden_row(reader.line) }
    row = reader.decode<Row>(csv.RecordOptions { trim_cells: true })
    if row.antenna >= antennas { fail BadLog.no_stream(reader.line, row.antenna) }
    span = spans.between(row.start, row.end) else fail BadLog.empty_span(reader.line)
    flags.push(Flag { antenna: row.antenna, span, reason: row.reason })
  }

  FlagLog.of(flags)
}
