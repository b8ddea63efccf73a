// Adds up what each baseline keeps and discards in each interval.
//
// An interval's rows are passed on as soon as it's over, so only one interval is ever in memory.
part proofs/averages

import ./baselines { Baseline }
import ./integrate { Discard, Kept, Outcome, Selection, Signals, reached }
import ./scans { Interval, Schedule }
import ./spans { Span }
import ./tallies { BaselineSum, TooLarge }
import ./visibility { IntegrationSize, Sum }

// What one baseline has in one interval.
pub data Row { baseline: Baseline, kept: BaselineSum = BaselineSum {}, discarded: Int = 0 }

// The rows of the interval that's under way, in order of baseline number, as they're reported.
//
// A baseline gets its row when it first has an outcome in the interval. So one that ends partway
// through keeps its row until the interval is over, and has none in any later interval.
pub type Rows { by_baseline: List<Row> }
  claim are_in_order(@by_baseline)

pub fn Rows.new() -> Rows { Rows { by_baseline: [] } }

// What a row stands for in a claim.
pub spec data Totals { sum: Sum = Sum {}, kept: Int = 0, discarded: Int = 0 }

pub spec fn Row.holds(self, totals: Totals) -> Bool {
  @kept.total.holds(totals.sum)
    and @kept.integrations == totals.kept
    and @discarded == totals.discarded
}

// One baseline through the whole night, with all that decides its rows.
pub spec data Track {
  baseline: Baseline,
  signals: Signals,
  selection: Selection,
  size: IntegrationSize,
}

// What the row for the integrations from `first` up to `end` has to hold.
pub spec fn Track.totals(self, first: Int, end: Int) -> Totals {
  decreases end - first
  claim result.kept >= 0 and result.discarded >= 0

  if end <= first { return Totals {} }
  (earlier, last) = (@totals(first, end - 1), end - 1)
  if not @has_samples(last) { return earlier }
  if @is_excluded(last) {
    return Totals { ..earlier, discarded: earlier.discarded + 1 }
  }

  Totals {
    ..earlier,
    sum: earlier.sum.plus(@signals.integration(last, @size)),
    kept: earlier.kept + 1,
  }
}

spec fn Track.has_samples(self, integration: Int) -> Bool {
  @signals.lower.span.shared_with(@signals.upper.span) is some(shared)
    and integrate.is_recorded(shared, integration, @size)
}

spec fn Track.is_excluded(self, integration: Int) -> Bool {
  integrate.is_excluded(@selection, @baseline, integration, @size)
}

// Whether the baseline kept or discarded anything in the interval.
pub spec fn Track.has_row(self, interval: Interval) -> Bool {
  totals = @totals(interval.first, interval.end)
  totals.kept + totals.discarded > 0
}

// Adds a window's outcomes to their baselines' rows, and reports each interval that ends in it.
pub fn add_window<E>(
  edit rows: Rows,
  outcomes: [Outcome],
  window: Span,
  schedule: Schedule,
  size: IntegrationSize,
  report: fn(Interval, Row) fails E,
) {
  proved require are_distinct(outcomes)
  claim come_from(rows, old rows, outcomes)
  claim before write(interval, baseline, row, _) {
    schedule.has(interval, size)
      and row.baseline == baseline
      and ((old rows).has(baseline) or has_outcome(outcomes, baseline))
      and every track: Track {
        if track.baseline == baseline
            and track.leads_into(old rows, outcomes, window, schedule, size) {
          row.holds(track.totals(interval.first, interval.end))
        }
      }
  }

  claim every track: Track {
    if succeeds and track.leads_into(old rows, outcomes, window, schedule, size) {
      track.is_at(window.end, rows, schedule)
        and track.has_written(window.start, window.end, schedule)
    }
  }

  proof intervals_are_apart(schedule, size)
  var integration: Size = window.start / size
  while integration * size < window.end {
    invariant come_from(rows, old rows, outcomes)
    invariant integration >= window.start / size
    invariant integration == window.start / size or is_boundary(integration, schedule, size)
    invariant every track: Track {
      if track.leads_into(old rows, outcomes, window, schedule, size) {
        track.is_at(reached(window, integration, size), rows, schedule)
      }
    }

    invariant every track: Track {
      if track.leads_into(old rows, outcomes, window, schedule, size) {
        track.has_written(window.start, reached(window, integration, size), schedule)
      }
    }

    interval = schedule.interval_of(integration, size) else {
      proof passes_off_scan(rows, window, integration, schedule, size)
      integration += 1
      continue
    }

    proof enters_interval(rows, window, integration, interval, schedule, size)
    add_outcomes(edit rows, outcomes, interval)
    proof nothing_is_added(window, interval)
    prove every track: Track {
      if track.leads_into(old rows, outcomes, window, schedule, size) {
        track.is_in(rows, track.until(interval.first, interval.end, window.end))
      }
    }

    if interval.end * size <= window.end {
      proof is_over_by(interval, window.end)
      close(edit rows, interval, report)
    }

    proof leaves_interval(rows, window, integration, interval, schedule, size)
    integration = interval.end
  }
}

// Reports the interval that the recording ends in.
pub fn finish<E>(
  edit rows: Rows,
  end: Size,
  schedule: Schedule,
  size: IntegrationSize,
  report: fn(Interval, Row) fails E,
) {
  claim before write(interval, baseline, row, _) {
    schedule.has(interval, size)
      and row.baseline == baseline
      and (old rows).has(baseline)
      and every track: Track {
        if track.baseline == baseline and track.ends_at(end, old rows, schedule, size) {
          row.holds(track.totals(interval.first, interval.end))
        }
      }
  }

  claim every track: Track {
    every interval: Interval {
      if succeeds and track.ends_at(end, old rows, schedule, size) {
        write(interval, track.baseline).calls.size == Int(
          schedule.has(interval, size) and interval.end * size > end and track.has_row(interval)
        )
      }
    }
  }

  prove every track: Track {
    every interval: Interval {
      if track.size == size and track.is_over(end) and interval.first > end / size {
        not track.has_row(interval)
      }
    }
  }

  if schedule.interval_of(end / size, size) is some(interval) {
    proof is_over_by(interval, end)
    close(edit rows, interval, report)
  }
}

fn add_outcomes(edit rows: Rows, outcomes: [Outcome], interval: Interval) {
  proved require are_distinct(outcomes)
  claim come_from(rows, old rows, outcomes)
  claim if succeeds { have_gained(rows, old rows, outcomes, interval) }

  var next: Size = 0
  for at, outcome in outcomes {
    invariant have_gained(rows, old rows, outcomes[..at], interval)

    next = rows.add(outcome, interval, guess: next) + 1
  }
}

// Adds the outcome to its baseline's row, and returns that row's index.
fn Rows.add(edit self, outcome: Outcome, interval: Interval, guess: Size) -> Size {
  spec own = outcome.progress.baseline

  claim if succeeds {
    has_gained(row_of(self, own), row_of(old self, own), outcome, interval)
  }

  claim every other: Baseline {
    other == own or identical(@get(other), (old self).get(other))
  }

  baseline = outcome.progress.baseline
  at = @index_for(baseline, guess)
  if @by_baseline.get(at)?.baseline != baseline { @by_baseline.insert(at, Row { baseline }) }
  @by_baseline[at].add(outcome, interval)
  at
}

// Where the baseline's row is, or else where it belongs. Outcomes come in the same order as rows,
// so it's usually at the `guess` or after all the others, and needs no search.
fn Rows.index_for(self, baseline: Baseline, guess: Size) -> Size {
  claim result <= @by_baseline.size and every at, row in @by_baseline {
    (at < result) == (row.baseline.number() < baseline.number())
  }

  if @by_baseline.get(guess)?.baseline == baseline { return guess }
  last = @by_baseline.last() else return 0
  if last.baseline.number() < baseline.number() { return @by_baseline.size }
  @by_baseline.partition_point(row => row.baseline.number() < baseline.number())
}

fn Row.add(edit self, outcome: Outcome, interval: Interval) {
  claim @baseline == old @baseline
  claim if succeeds { has_gained(self, old self, outcome, interval) }

  Outcome { kept, discards, .. } = outcome
  first = kept.partition_point(each => each.integration < interval.first)
  end = kept.partition_point(each => each.integration < interval.end)
  for at in first..end {
    invariant @kept.integrations == old @kept.integrations + at - first
    invariant if (old @kept.total).is_whole() and are_whole(kept) {
      @kept.total.is_whole()
        and @kept.total.sum() == (old @kept.total).sum().plus(sum_of(kept, first, at))
    }

    @kept = @kept.checked_add(kept[at].visibility) else fail TooLarge { baseline: @baseline }
  }

  first_discard = discards.partition_point(each => each.integration < interval.first)
  end_discard = discards.partition_point(each => each.integration < interval.end)
  @discarded += end_discard - first_discard
  prove every track: Track {
    every window: Span {
      if track.explains(outcome, window) {
        are_whole(kept)
          and first <= end
          and track.until(interval.first, interval.end, window.end)
            == track.until(interval.first, interval.end, window.start).plus(Totals {
              sum: sum_of(kept, first, end),
              kept: end - first,
              discarded: end_discard - first_discard,
            })
      }
    }
  } by {
    if track.explains(outcome, window) {
      window_adds(
        track, outcome, window, interval.first, interval.end, first, end, first_discard,
        end_discard,
      )
    }
  }
}

// Reports the rows that have anything, and leaves none for the next interval.
fn close<E>(edit rows: Rows, interval: Interval, report: fn(Interval, Row) fails E) {
  claim come_from(rows, old rows, [])
  claim if succeeds { rows.is_empty() }
  claim before write(written, baseline, row, _) {
    written == interval
      and baseline == row.baseline
      and (old rows).get(baseline) is some(own)
      and identical(own, row)
  }

  claim if succeeds { has_closed(old rows, interval) }

  for at, row in rows.by_baseline {
    invariant has_closed_first(at, rows, interval)

    if row.kept.integrations + row.discarded > 0 { write(interval, row.baseline, row, report) }
  }

  rows.by_baseline.clear()
}

// The claims count the calls of this function by interval and baseline.
fn write<E>(interval: Interval, _baseline: Baseline, row: Row, report: fn(Interval, Row) fails E) {
  report(interval, row)
}
