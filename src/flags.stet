// The flag log: when each antenna pointed wrong or took interference.
import csv
import ./baselines { Antenna, AntennaCount, Baseline }
import ./spans { Span, SpanSet }
import ./tables

pub type Reason = pointing | interference
pub data Flag { antenna: Antenna, span: Span, reason: Reason }

// One reason why an integration was discarded.
pub data Cause { antenna: Antenna, reason: Reason }

// The flags, and an index of them by their cause.
pub type FlagLog { pub readonly flags: List<Flag>, by_cause: Map<Cause, SpanSet> }
  claim every flag in @flags { @by_cause.has(flag.cause()) }
  claim every cause, set in @by_cause { indexes(set, @flags, cause) }

fn Flag.cause(self) -> Cause { Cause { antenna: @antenna, reason: @reason } }

// Whether some flag with this cause covers part of the period.
pub spec fn applies(flags: [Flag], cause: Cause, period: Span) -> Bool {
  any flag in flags {
    flag.antenna == cause.antenna and flag.reason == cause.reason and flag.span.overlaps(period)
  }
}

spec fn indexes(set: SpanSet, flags: [Flag], cause: Cause) -> Bool {
  every period: Span { set.touches(period) == applies(flags, cause, period) }
}

fn spans_of(flags: [Flag], cause: Cause) -> SpanSet {
  claim indexes(result, flags, cause)

  SpanSet.of(flags.filter(flag => flag.cause() == cause).map(flag => flag.span))
}

pub fn FlagLog.of(flags: [Flag]) -> FlagLog {
  claim result.flags == flags

  var by_cause = Map<Cause, SpanSet>()
  for flag in flags {
    if not by_cause.has(flag.cause()) { by_cause[flag.cause()] = spans_of(flags, flag.cause()) }
  }

  FlagLog { flags: copy flags, by_cause }
}

fn FlagLog.has(self, cause: Cause, period: Span) -> Bool {
  claim result == applies(@flags, cause, period)

  @by_cause.get(cause) is some(set) and set.overlaps(period)
}

// Whether either of the baseline's antennas is flagged during any part of the period.
pub spec fn FlagLog.is_flagged(self, baseline: Baseline, period: Span) -> Bool {
  any flag in @flags {
    (flag.antenna == baseline.lower or flag.antenna == baseline.upper)
      and flag.span.overlaps(period)
  }
}

// Returns each reason to discard the baseline's period once, the lower antenna's first.
pub fn FlagLog.causes(self, baseline: Baseline, period: Span) -> List<Cause> {
  claim result.is_empty() == not @is_flagged(baseline, period)
  claim every cause: Cause {
    result.count_of(cause) == Int(
      (cause.antenna == baseline.lower or cause.antenna == baseline.upper)
        and applies(@flags, cause, period)
    )
  }

  [
    Cause { antenna: baseline.lower, reason: :pointing },
    Cause { antenna: baseline.lower, reason: :interference },
    Cause { antenna: baseline.upper, reason: :pointing },
    Cause { antenna: baseline.upper, reason: :interference },
  ].filter(cause => @has(cause, period))
}

data FlagLine { antenna: Antenna, start: Size, end: Size, reason: Reason }

FlagLine is csv.Csv

const commas_in_a_flag = csv.column_names<FlagLine>().size - 1

pub type BadLog =
  | no_stream(line: Int, antenna: Antenna)
  | empty_span(line: Int)
  | hidden_row(line: Int)

BadLog is Shown {
  fn text(self) -> LogLine {
    match self {
      :no_stream(line, antenna) => "line {line}: there's no stream for antenna {antenna}"
      :empty_span(line) => "line {line}: the end has to come after the start"
      :hidden_row(line) => "line {line}: a quote runs on to a later line, and may be hiding a flag"
    }
  }
}

// Unlike the other tables, the log allows a line break, as in an observer's note. But a cell that
// also has the commas of one flag may be rows that two stray quotes have run together.
fn refuse_hidden_row(cell: Str, line: Int) {
  if cell.count(",") >= commas_in_a_flag { fail BadLog.hidden_row(line) }
}

// Reads a log in CSV. A row that could flag nothing is refused, since it's likely to be a typing
// mistake that would let bad data through.
pub fn parse(text: Str, antennas: AntennaCount) -> FlagLog {
  var flags = List<Flag>()
  tables.each_row(text, refuse_hidden_row, (row: FlagLine, line: Int) => {
    if row.antenna >= antennas { fail BadLog.no_stream(line, row.antenna) }
    span = spans.between(row.start, row.end) else fail BadLog.empty_span(line)
    flags.push(Flag { antenna: row.antenna, span, reason: row.reason })
  })

  FlagLog.of(flags)
}
