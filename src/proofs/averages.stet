// Why a row holds its own interval's integrations and no others, wherever the windows end.
part of averages

spec fn Totals.plus(self, other: Totals) -> Totals {
  Totals {
    sum: @sum.plus(other.sum),
    kept: @kept + other.kept,
    discarded: @discarded + other.discarded,
  }
}

spec fn Track.shared_end(self) -> Int { min(@signals.lower.span.end, @signals.upper.span.end) }

pub spec fn Track.is_over(self, time: Int) -> Bool { time >= @shared_end() }

spec fn Track.has_kept(self, integration: Int, time: Int) -> Bool {
  @has_samples(integration)
    and not @is_excluded(integration)
    and min((integration + 1) * @size, @shared_end()) <= time
}

spec fn Track.has_discarded(self, integration: Int, time: Int) -> Bool {
  @has_samples(integration) and @is_excluded(integration) and integration * @size < time
}

// The part of `totals` that has been settled by this time.
spec fn Track.until(self, first: Int, end: Int, time: Int) -> Totals {
  decreases end - first

  if end <= first { return Totals {} }
  last = end - 1
  @until(first, last, time).plus(Totals {
    sum: if @has_kept(last, time) { @signals.integration(last, @size) } else { Sum {} },
    kept: Int(@has_kept(last, time)),
    discarded: Int(@has_discarded(last, time)),
  })
}

// Whether the outcome lists just what's settled in the window, in order.
pub spec fn Track.explains(self, outcome: Outcome, window: Span) -> Bool {
  opaque

  outcome.is_in_order()
    and (every each in outcome.kept {
      each.visibility.holds(@signals.integration(each.integration, @size))
    })
    and (every number: Size {
      (any each in outcome.kept { each.integration == number })
        == (@has_kept(number, window.end) and not @has_kept(number, window.start))
    })
    and every number: Size {
      (any each in outcome.discards { each.integration == number })
        == (@has_discarded(number, window.end) and not @has_discarded(number, window.start))
    }
}

spec fn are_in_order(rows: [Row]) -> Bool {
  every later in 0..rows.size {
    every earlier in 0..later {
      rows[earlier].baseline.number() < rows[later].baseline.number()
    }
  }
}

pub spec fn Rows.is_empty(self) -> Bool { @by_baseline.is_empty() }

pub spec fn Rows.has(self, baseline: Baseline) -> Bool { @get(baseline) is not none }

spec fn Rows.get(self, baseline: Baseline) -> Row? {
  claim match result {
    some(found) => found.baseline == baseline and any row in @by_baseline { identical(row, found) }
    none => true
  }

  claim every row in @by_baseline {
    if row.baseline == baseline { result is some(found) and identical(found, row) }
  }

  @by_baseline[try @by_baseline.find_where(row => row.baseline == baseline)]
}

// A row that isn't there stands for an empty one.
spec fn row_of(rows: Rows, baseline: Baseline) -> Row { rows.get(baseline) else Row { baseline } }

spec fn Track.is_in(self, rows: Rows, totals: Totals) -> Bool {
  row_of(rows, @baseline).holds(totals)
}

// Whether the baseline's row is as it should be once the run has come as far as `time`.
pub spec fn Track.is_at(self, time: Int, rows: Rows, schedule: Schedule) -> Bool {
  opaque

  (every interval: Interval {
    if schedule.has(interval, @size) and interval.first <= time / @size < interval.end {
      @is_in(rows, @until(interval.first, interval.end, time))
    }
  }) and if is_outside(time / @size, schedule, @size) { @is_in(rows, Totals {}) }
}

spec fn is_outside(integration: Int, schedule: Schedule, size: IntegrationSize) -> Bool {
  not any interval: Interval {
    schedule.has(interval, size) and interval.first <= integration < interval.end
  }
}

spec fn is_boundary(integration: Int, schedule: Schedule, size: IntegrationSize) -> Bool {
  not any interval: Interval {
    schedule.has(interval, size) and interval.first < integration < interval.end
  }
}

pub spec fn Track.leads_into(
  self,
  rows: Rows,
  outcomes: [Outcome],
  window: Span,
  schedule: Schedule,
  size: IntegrationSize,
) -> Bool {
  @size == size
    and @is_at(window.start, rows, schedule)
    and (has_outcome(outcomes, @baseline) or @is_over(window.start))
    and every outcome in outcomes {
      if outcome.progress.baseline == @baseline { @explains(outcome, window) }
    }
}

pub spec fn Track.ends_at(
  self,
  time: Int,
  rows: Rows,
  schedule: Schedule,
  size: IntegrationSize,
) -> Bool {
  @size == size and @is_at(time, rows, schedule) and @is_over(time)
}

// Whether the calls so far have written the baseline's rows for the intervals that end between
// these times.
pub spec fn Track.has_written(self, from: Int, to: Int, schedule: Schedule) -> Bool {
  every interval: Interval {
    write(interval, @baseline).calls.size == Int(
      schedule.has(interval, @size) and from < interval.end * @size <= to and @has_row(interval)
    )
  }
}

spec fn is_due(rows: Rows, baseline: Baseline) -> Bool {
  rows.get(baseline) is some(row) and row.kept.integrations + row.discarded > 0
}

spec fn has_closed(rows: Rows, own: Interval) -> Bool {
  every interval: Interval {
    every baseline: Baseline {
      write(interval, baseline).calls.size == Int(interval == own and is_due(rows, baseline))
    }
  }
}

spec fn has_closed_first(count: Int, rows: Rows, own: Interval) -> Bool {
  every interval: Interval {
    every baseline: Baseline {
      write(interval, baseline).calls.size == Int(
        interval == own
          and is_due(rows, baseline)
          and any at, row in rows.by_baseline { at < count and row.baseline == baseline }
      )
    }
  }
}

pub spec fn are_distinct(outcomes: [Outcome]) -> Bool {
  every later in 0..outcomes.size {
    every earlier in 0..later {
      outcomes[earlier].progress.baseline != outcomes[later].progress.baseline
    }
  }
}

pub spec fn has_outcome(outcomes: [Outcome], baseline: Baseline) -> Bool {
  any outcome in outcomes { outcome.progress.baseline == baseline }
}

pub spec fn come_from(rows: Rows, before: Rows, outcomes: [Outcome]) -> Bool {
  every baseline: Baseline {
    if rows.has(baseline) { before.has(baseline) or has_outcome(outcomes, baseline) }
  }
}

// Whether each outcome has gone into its own baseline's row, and no other row has changed.
spec fn have_gained(after: Rows, before: Rows, outcomes: [Outcome], interval: Interval) -> Bool {
  (every outcome in outcomes {
    baseline = outcome.progress.baseline
    has_gained(row_of(after, baseline), row_of(before, baseline), outcome, interval)
  })
    and every baseline: Baseline {
      has_outcome(outcomes, baseline)
        or identical(row_of(after, baseline), row_of(before, baseline))
    }
}

spec fn has_gained(after: Row, before: Row, outcome: Outcome, interval: Interval) -> Bool {
  every track: Track {
    every window: Span {
      if track.explains(outcome, window)
          and before.holds(track.until(interval.first, interval.end, window.start)) {
        after.holds(track.until(interval.first, interval.end, window.end))
      }
    }
  }
}

spec fn are_whole(kept: [Kept]) -> Bool {
  every each in kept { each.visibility.is_whole() }
}

spec fn sum_of(kept: [Kept], first: Int, end: Int) -> Sum {
  decreases end - first

  if end <= first { return Sum {} }
  sum_of(kept, first, end - 1).plus(kept.get(end - 1)?.visibility.sum() else Sum {})
}

// Whether the first `count` items are those before this integration.
spec fn kept_before(kept: [Kept], count: Int, integration: Int) -> Bool {
  0 <= count <= kept.size
    and every at, each in kept { (at < count) == (each.integration < integration) }
}

spec fn discards_before(discards: [Discard], count: Int, integration: Int) -> Bool {
  0 <= count <= discards.size
    and every at, each in discards { (at < count) == (each.integration < integration) }
}

proof fn window_adds(
  track: Track,
  outcome: Outcome,
  window: Span,
  first: Size,
  end: Size,
  first_kept: Int,
  end_kept: Int,
  first_discard: Int,
  end_discard: Int,
) {
  spec (kept, discards) = (outcome.kept, outcome.discards)

  require track.explains(outcome, window), first <= end
  require kept_before(kept, first_kept, first), kept_before(kept, end_kept, end)
  require discards_before(discards, first_discard, first),
    discards_before(discards, end_discard, end)
  decreases end - first

  claim first_kept <= end_kept
  claim track.until(first, end, window.end) == track.until(first, end, window.start).plus(Totals {
    sum: sum_of(kept, first_kept, end_kept),
    kept: end_kept - first_kept,
    discarded: end_discard - first_discard,
  })

  if first < end {
    last = end - 1
    is_kept = kept.get(end_kept - 1)?.integration == last
    is_discarded = discards.get(end_discard - 1)?.integration == last

    window_adds(
      track,
      outcome,
      window,
      first,
      last,
      first_kept,
      end_kept - Int(is_kept),
      first_discard,
      end_discard - Int(is_discarded),
    )
  }
}

proof fn nothing_yet(track: Track, first: Int, end: Int, time: Int) {
  decreases end - first
  claim if time <= first * track.size { track.until(first, end, time) == Totals {} }

  if first < end { nothing_yet(track, first, end - 1, time) }
}

proof fn all_settled(track: Track, first: Int, end: Int, time: Int) {
  decreases end - first
  claim if end * track.size <= time or track.is_over(time) {
    track.until(first, end, time) == track.totals(first, end)
  }

  if first < end { all_settled(track, first, end - 1, time) }
}

// A baseline that has ended needs no outcome, since the window would add nothing to its row.
proof fn nothing_is_added(window: Span, interval: Interval) {
  claim every track: Track {
    if track.is_over(window.start) {
      track.until(interval.first, interval.end, window.end)
        == track.until(interval.first, interval.end, window.start)
    }
  } by {
    // It has all that it will ever have, both before the window and after it.
    all_settled(track, interval.first, interval.end, window.start)
    all_settled(track, interval.first, interval.end, window.end)
  }
}

proof fn is_over_by(interval: Interval, time: Int) {
  claim every track: Track {
    if interval.end * track.size <= time or track.is_over(time) {
      track.until(interval.first, interval.end, time) == track.totals(interval.first, interval.end)
    }
  } by {
    all_settled(track, interval.first, interval.end, time)
  }
}

spec fn are_apart(schedule: Schedule, size: IntegrationSize) -> Bool {
  every one: Interval {
    every other: Interval {
      if schedule.has(one, size) and schedule.has(other, size) {
        one == other or one.end <= other.first or other.end <= one.first
      }
    }
  }
}

proof fn intervals_are_apart(schedule: Schedule, size: IntegrationSize) {
  claim are_apart(schedule, size)
}

// An empty row is right at the start of any interval.
pub proof fn starts_empty(track: Track, rows: Rows, integration: Size, schedule: Schedule) {
  require is_boundary(integration, schedule, track.size), track.is_in(rows, Totals {})
  claim track.is_at(integration * track.size, rows, schedule)

  prove every interval: Interval {
    if interval.first == integration {
      track.until(interval.first, interval.end, integration * track.size) == Totals {}
    }
  }
}

proof fn passes_off_scan(
  rows: Rows,
  window: Span,
  integration: Size,
  schedule: Schedule,
  size: IntegrationSize,
) {
  require is_outside(integration, schedule, size),
    integration >= window.start / size,
    integration * size < window.end
  claim every track: Track {
    if track.size == size and track.is_at(reached(window, integration, size), rows, schedule) {
      track.is_at(reached(window, integration + 1, size), rows, schedule)
    }
  } by {
    prove reached(window, integration, size) / size == integration
    if track.size == size and track.is_at(reached(window, integration, size), rows, schedule) {
      if (integration + 1) * size <= window.end {
        starts_empty(track, rows, integration + 1, schedule)
      }
    }
  }
}

proof fn enters_interval(
  rows: Rows,
  window: Span,
  integration: Size,
  interval: Interval,
  schedule: Schedule,
  size: IntegrationSize,
) {
  require schedule.has(interval, size), interval.first <= integration < interval.end
  require integration >= window.start / size, integration * size < window.end
  require integration == window.start / size or integration == interval.first
  claim every track: Track {
    if track.size == size and track.is_at(reached(window, integration, size), rows, schedule) {
      track.is_in(rows, track.until(interval.first, interval.end, window.start))
    }
  } by {
    nothing_yet(track, interval.first, interval.end, window.start)
  }
}

proof fn leaves_interval(
  rows: Rows,
  window: Span,
  integration: Size,
  interval: Interval,
  schedule: Schedule,
  size: IntegrationSize,
) {
  require are_apart(schedule, size),
    schedule.has(interval, size),
    interval.first <= integration < interval.end
  require integration >= window.start / size, integration * size < window.end
  claim is_boundary(interval.end, schedule, size)
  claim every other: Interval {
    if schedule.has(other, size) {
      (reached(window, integration, size) < other.end * size <= reached(window, interval.end, size))
        == (other == interval and interval.end * size <= window.end)
    }
  }

  claim every track: Track {
    if track.size == size
        and track.is_in(
          rows,
          if interval.end * size <= window.end {
            Totals {}
          } else {
            track.until(interval.first, interval.end, window.end)
          },
        ) {
      track.is_at(reached(window, interval.end, size), rows, schedule)
    }
  } by {
    if interval.end * size <= window.end and track.size == size and track.is_in(rows, Totals {}) {
      starts_empty(track, rows, interval.end, schedule)
    }
  }
}
