// Adds up what each baseline keeps and discards in each interval.
//
// An interval's rows are passed on as soon as it's over, so only one interval is ever in memory.
import ./baselines { Baseline }
import ./integrate { Outcome }
import ./scans { Interval, Schedule }
import ./spans { Span }
import ./tallies { BaselineSum, TooLarge }
import ./visibility { IntegrationSize }

// What one baseline has in one interval.
pub data Row { baseline: Baseline, kept: BaselineSum = BaselineSum {}, discarded: Int = 0 }

// Adds a window's outcomes to their baselines' rows, and reports each interval that ends in it.
pub fn add_window<E>(
  edit rows: List<Row>,
  outcomes: [Outcome],
  window: Span,
  schedule: Schedule,
  size: IntegrationSize,
  report: fn(Interval, Row) fails E,
) {
  var integration: Size = window.start / size
  while integration * size < window.end {
    interval = schedule.interval_of(integration, size) else {
      integration += 1
      continue
    }

    for at, outcome in outcomes { rows[at].add(outcome, interval) }
    if interval.end * size <= window.end { close(edit rows, interval, report) }
    integration = interval.end
  }
}

// Reports the interval that the recording ends in.
pub fn finish<E>(
  edit rows: List<Row>,
  end: Size,
  schedule: Schedule,
  size: IntegrationSize,
  report: fn(Interval, Row) fails E,
) {
  if schedule.interval_of(end / size, size) is some(interval) { close(edit rows, interval, report) }
}

fn Row.add(edit self, outcome: Outcome, interval: Interval) {
  Outcome { kept, discards, .. } = outcome
  first = kept.partition_point(each => each.integration < interval.first)
  end = kept.partition_point(each => each.integration < interval.end)
  for each in kept[first..end] {
    @kept = @kept.checked_add(each.visibility) else fail TooLarge { baseline: @baseline }
  }

  @discarded += discards.partition_point(each => each.integration < interval.end)
    - discards.partition_point(each => each.integration < interval.first)
}

fn close<E>(edit rows: List<Row>, interval: Interval, report: fn(Interval, Row) fails E) {
  for edit row in rows {
    if row.kept.integrations > 0 or row.discarded > 0 { report(interval, row) }
    row = Row { baseline: row.baseline }
  }
}
