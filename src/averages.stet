// Adds up what each baseline keeps and discards in each interval.
//
// An interval's rows are passed on as soon as it's over, so only one interval is ever in memory.
part proofs/averages

import ./baselines { Baseline }
import ./integrate { Discard, Kept, Outcome, Selection, Signals }
import ./scans { Interval, Schedule }
import ./spans { Span }
import ./tallies { BaselineSum, TooLarge }
import ./visibility { IntegrationSize, Sum }

// What one baseline has in one interval.
pub data Row { baseline: Baseline, kept: BaselineSum = BaselineSum {}, discarded: Int = 0 }

// The rows of the interval that's under way. They all come in with one window's outcomes, so they
// are in order of baseline. The row of a baseline that has ended waits here for the interval's end.
pub type Rows = Map<Baseline, Row>

// What a row stands for in a claim.
pub spec data Totals { sum: Sum = Sum {}, kept: Int = 0, discarded: Int = 0 }

pub spec fn Row.holds(self, totals: Totals) -> Bool {
  @kept.total.holds(totals.sum)
    and @kept.integrations == totals.kept
    and @discarded == totals.discarded
}

// One baseline through the whole night, with all that decides its rows.
pub spec data Track {
  baseline: Baseline,
  signals: Signals,
  selection: Selection,
  size: IntegrationSize,
}

// What the row for the integrations from `first` up to `end` has to hold.
pub spec fn Track.totals(self, first: Int, end: Int) -> Totals {
  decreases end - first
  claim result.kept >= 0 and result.discarded >= 0

  if end <= first { return Totals {} }
  (earlier, last) = (@totals(first, end - 1), end - 1)
  if not @has_samples(last) { return earlier }
  if @is_excluded(last) {
    return Totals { ..earlier, discarded: earlier.discarded + 1 }
  }

  Totals {
    ..earlier,
    sum: earlier.sum.plus(@signals.integration(last, @size)),
    kept: earlier.kept + 1,
  }
}

spec fn Track.has_samples(self, integration: Int) -> Bool {
  @signals.lower.span.shared_with(@signals.upper.span) is some(shared)
    and integrate.is_recorded(shared, integration, @size)
}

spec fn Track.is_excluded(self, integration: Int) -> Bool {
  integrate.is_excluded(@selection, @baseline, integration, @size)
}

// Whether the baseline kept or discarded anything in the interval.
pub spec fn Track.has_row(self, interval: Interval) -> Bool {
  totals = @totals(interval.first, interval.end)
  totals.kept + totals.discarded > 0
}

// Adds a window's outcomes to their baselines' rows, and reports each interval that ends in it.
pub fn add_window<E>(
  edit rows: Rows,
  outcomes: [Outcome],
  window: Span,
  schedule: Schedule,
  size: IntegrationSize,
  report: fn(Interval, Row) fails E,
) {
  proved require are_keyed(rows), are_distinct(outcomes)
  claim are_keyed(rows) and come_from(rows, old rows, outcomes)
  claim before write(interval, baseline, row, _) {
    schedule.has(interval, size)
      and row.baseline == baseline
      and ((old rows).has(baseline) or has_outcome(outcomes, baseline))
      and every track: Track {
        if track.baseline == baseline
            and track.leads_into(old rows, outcomes, window, schedule, size) {
          row.holds(track.totals(interval.first, interval.end))
        }
      }
  }

  claim every track: Track {
    if succeeds and track.leads_into(old rows, outcomes, window, schedule, size) {
      track.is_at(window.end, rows, schedule)
        and track.has_written(window.start, window.end, schedule)
    }
  }

  proof intervals_are_apart(schedule, size)
  var integration: Size = window.start / size
  while integration * size < window.end {
    invariant are_keyed(rows) and come_from(rows, old rows, outcomes)
    invariant integration >= window.start / size
    invariant integration == window.start / size or is_boundary(integration, schedule, size)
    invariant every track: Track {
      if track.leads_into(old rows, outcomes, window, schedule, size) {
        track.is_at(reached(window, integration, size), rows, schedule)
      }
    }

    invariant every track: Track {
      if track.leads_into(old rows, outcomes, window, schedule, size) {
        track.has_written(window.start, reached(window, integration, size), schedule)
      }
    }

    interval = schedule.interval_of(integration, size) else {
      proof passes_off_scan(rows, window, integration, schedule, size)
      integration += 1
      continue
    }

    proof enters_interval(rows, window, integration, interval, schedule, size)
    add_outcomes(edit rows, outcomes, interval)
    proof nothing_is_added(window, interval)
    prove every track: Track {
      if track.leads_into(old rows, outcomes, window, schedule, size) {
        track.is_in(rows, track.until(interval.first, interval.end, window.end))
      }
    }

    if interval.end * size <= window.end {
      proof is_over_by(interval, window.end)
      close(edit rows, interval, report)

      // Empty rows are used again, which is quicker, unless some are of baselines that have ended.
      if rows.size > outcomes.size { rows.clear() }
    }

    proof leaves_interval(rows, window, integration, interval, schedule, size)
    integration = interval.end
  }
}

// Reports the interval that the recording ends in.
pub fn finish<E>(
  edit rows: Rows,
  end: Size,
  schedule: Schedule,
  size: IntegrationSize,
  report: fn(Interval, Row) fails E,
) {
  proved require are_keyed(rows)
  claim before write(interval, baseline, row, _) {
    schedule.has(interval, size)
      and row.baseline == baseline
      and (old rows).has(baseline)
      and every track: Track {
        if track.baseline == baseline and track.ends_at(end, old rows, schedule, size) {
          row.holds(track.totals(interval.first, interval.end))
        }
      }
  }

  claim every track: Track {
    every interval: Interval {
      if succeeds and track.ends_at(end, old rows, schedule, size) {
        write(interval, track.baseline).calls.size == Int(
          schedule.has(interval, size) and interval.end * size > end and track.has_row(interval)
        )
      }
    }
  }

  prove every track: Track {
    every interval: Interval {
      if track.size == size and track.is_over(end) and interval.first > end / size {
        not track.has_row(interval)
      }
    }
  }

  if schedule.interval_of(end / size, size) is some(interval) {
    proof is_over_by(interval, end)
    close(edit rows, interval, report)
  }
}

fn add_outcomes(edit rows: Rows, outcomes: [Outcome], interval: Interval) {
  proved require are_keyed(rows), are_distinct(outcomes)
  claim are_keyed(rows) and come_from(rows, old rows, outcomes)
  claim if succeeds { have_gained(rows, old rows, outcomes, interval) }

  for at, outcome in outcomes {
    invariant are_keyed(rows) and come_from(rows, old rows, outcomes)
    invariant have_gained(rows, old rows, outcomes[..at], interval)

    baseline = outcome.progress.baseline
    rows.get_or_insert(baseline, Row { baseline }).add(outcome, interval)
  }
}

fn Row.add(edit self, outcome: Outcome, interval: Interval) {
  claim @baseline == old @baseline
  claim if succeeds { has_gained(self, old self, outcome, interval) }

  Outcome { kept, discards, .. } = outcome
  first = kept.partition_point(each => each.integration < interval.first)
  end = kept.partition_point(each => each.integration < interval.end)
  for at in first..end {
    invariant @kept.integrations == old @kept.integrations + at - first
    invariant if (old @kept.total).is_whole() and are_whole(kept) {
      @kept.total.is_whole()
        and @kept.total.sum() == (old @kept.total).sum().plus(sum_of(kept, first, at))
    }

    @kept = @kept.checked_add(kept[at].visibility) else fail TooLarge { baseline: @baseline }
  }

  first_discard = discards.partition_point(each => each.integration < interval.first)
  end_discard = discards.partition_point(each => each.integration < interval.end)
  @discarded += end_discard - first_discard
  prove every track: Track {
    every window: Span {
      if track.explains(outcome, window) {
        are_whole(kept)
          and first <= end
          and track.until(interval.first, interval.end, window.end)
            == track.until(interval.first, interval.end, window.start).plus(Totals {
              sum: sum_of(kept, first, end),
              kept: end - first,
              discarded: end_discard - first_discard,
            })
      }
    }
  } by {
    if track.explains(outcome, window) {
      window_adds(
        track, outcome, window, interval.first, interval.end, first, end, first_discard,
        end_discard,
      )
    }
  }
}

fn close<E>(edit rows: Rows, interval: Interval, report: fn(Interval, Row) fails E) {
  proved require are_keyed(rows)
  claim are_keyed(rows) and come_from(rows, old rows, [])
  claim if succeeds {
    every _, row in rows { row.holds(Totals {}) }
  }

  claim before write(written, baseline, row, _) {
    written == interval
      and baseline == row.baseline
      and (old rows).get(baseline) is some(own)
      and identical(own, row)
  }

  claim if succeeds { has_closed(old rows, interval) }

  for baseline, edit row in rows {
    invariant every each: Interval {
      every other: Baseline {
        write(each, other).calls.size
          == Int(each == interval and is_due(old rows, other) and not _rest.has(other))
      }
    }

    if row.kept.integrations + row.discarded > 0 { write(interval, baseline, row, report) }
    row = Row { baseline }
  }
}

// The claims count the calls of this function by interval and baseline.
fn write<E>(interval: Interval, _baseline: Baseline, row: Row, report: fn(Interval, Row) fails E) {
  report(interval, row)
}
