// What holds between one window and the next, and what each window adds to that.
part of correlator

// Whether each baseline that goes on after this time is in the list, with the right sum so far.
spec fn baselines_are_at(
  time: Int,
  all_progress: [Progress],
  recording: Recording,
  selection: Selection,
) -> Bool {
  follows_each_baseline(all_progress, recording, time) and every progress in all_progress {
    every signals: Signals {
      if recorded(recording, progress.baseline, signals) {
        progress.is_at(time, signals, recording.integration, selection)
      }
    }
  }
}

// Whether the calls so far have written each interval that ends by this time, and the rows hold
// what has been settled of the next.
spec fn rows_are_at(time: Int, rows: Rows, recording: Recording, selection: Selection) -> Bool {
  (every baseline: Baseline {
    if rows.has(baseline) { shared_span(recording, baseline) is not none }
  })
    and every track: Track {
      if selection.schedule is some(schedule) and is_track_of(track, recording, selection) {
        track.is_at(time, rows, schedule) and track.has_written(0, time, schedule)
      }
    }
}

// Whether each outcome is just what its baseline's two files give in the window.
spec fn match_recording(
  outcomes: [Outcome],
  all_progress: [Progress],
  window: Window,
  recording: Recording,
  selection: Selection,
) -> Bool {
  every track: Track {
    every at, progress in all_progress {
      if is_track_of(track, recording, selection) and progress.baseline == track.baseline {
        leads_into(window, progress, track.signals, recording.integration, selection)
          and outcomes.get(at) is some(outcome)
          and track.explains(outcome, window.span)
      }
    }
  }
}

// Whether the list has one entry for each baseline whose antennas recorded together at this time or
// later, and no others.
spec fn follows_each_baseline(all_progress: [Progress], recording: Recording, time: Int) -> Bool {
  follows_baselines(all_progress, recording, time, below: none)
}

// The same, but if there's a limit, just for the baselines whose numbers are below it.
spec fn follows_baselines(
  all_progress: [Progress],
  recording: Recording,
  time: Int,
  below: Int?,
) -> Bool {
  (every progress in all_progress { shared_span(recording, progress.baseline) == progress.shared })
    and every baseline: Baseline {
      all_progress.count(progress => progress.baseline == baseline) == Int(
        (if below is some(limit) { baseline.number() < limit })
          and shared_span(recording, baseline) is some(shared)
          and time < shared.end
      )
    }
}

// Whether the calls so far have kept each integration that ends by this time, and discarded each
// one that starts before it.
spec fn has_settled_up_to(time: Int, recording: Recording, selection: Selection) -> Bool {
  every baseline: Baseline {
    every integration: Size {
      keep(baseline, integration).calls.size == Int(
        should_keep(recording, selection, baseline, integration)
          and last_sample(recording, baseline, integration) < time
      )
        and discard(baseline, integration).calls.size == Int(
          should_discard(recording, selection, baseline, integration)
            and integration * recording.integration < time
        )
    }
  }
}

spec fn last_sample(recording: Recording, baseline: Baseline, integration: Int) -> Int {
  min((integration + 1) * recording.integration, shared_span(recording, baseline)?.end else 0) - 1
}

spec fn has_kept_window(recording: Recording, selection: Selection, window: Span) -> Bool {
  every baseline: Baseline {
    every integration: Size {
      keep(baseline, integration).calls.size == Int(
        should_keep(recording, selection, baseline, integration)
          and window.has(last_sample(recording, baseline, integration))
      )
    }
  }
}

spec fn are_discards_of(
  discards: [Discard],
  recording: Recording,
  selection: Selection,
  window: Span,
) -> Bool {
  (every each in discards { has_its_reasons(each, selection, recording.integration) })
    and every baseline: Baseline {
      every integration: Size {
        discards.count(each => each.baseline == baseline and each.integration == integration)
          == Int(
            should_discard(recording, selection, baseline, integration)
              and window.has(integration * recording.integration)
          )
      }
    }
}

spec fn is_kept_in(
  window: Span,
  progress: Progress,
  integration: Int,
  size: Int,
  selection: Selection,
) -> Bool {
  integrate.ends_in(window, progress.shared, integration, size)
    and not is_excluded(selection, progress.baseline, integration, size)
}

spec fn leads_into(
  window: Window,
  progress: Progress,
  signals: Signals,
  size: IntegrationSize,
  selection: Selection,
) -> Bool {
  window.shows(signals, progress.baseline)
    and progress.is_at(window.span.start, signals, size, selection)
}

spec fn is_whole_integration(
  visibility: Visibility,
  integration: Int,
  progress: Progress,
  window: Window,
  size: IntegrationSize,
  selection: Selection,
) -> Bool {
  every signals: Signals {
    if leads_into(window, progress, signals, size, selection) {
      visibility.holds(signals.integration(integration, size))
    }
  }
}

spec fn is_outcome_of(
  outcome: Outcome,
  progress: Progress,
  window: Window,
  size: IntegrationSize,
  selection: Selection,
) -> Bool {
  outcome.progress.baseline == progress.baseline
    and outcome.progress.shared == progress.shared
    and (every signals: Signals {
      if leads_into(window, progress, signals, size, selection) {
        outcome.progress.is_at(window.span.end, signals, size, selection)
      }
    })
    and (every each in outcome.discards {
      each.baseline == progress.baseline and has_its_reasons(each, selection, size)
    })
    and every number: Size {
      outcome.discards.count(each => each.integration == number) == Int(
        integrate.starts_in(window.span, progress.shared, number, size)
          and is_excluded(selection, progress.baseline, number, size)
      )
    }
}

// Whether the calls so far have kept just these.
spec fn has_kept(own: Baseline, kept: [Kept]) -> Bool {
  every baseline: Baseline {
    every integration: Size {
      keep(baseline, integration).calls.size
        == if baseline == own { kept.count(each => each.integration == integration) } else { 0 }
    }
  }
}

spec fn has_discarded(discards: [Discard]) -> Bool {
  every baseline: Baseline {
    every integration: Size {
      discard(baseline, integration).calls.size
        == discards.count(each => each.baseline == baseline and each.integration == integration)
    }
  }
}

proof fn outcomes_cover_window(
  outcomes: [Outcome],
  all_progress: [Progress],
  window: Window,
  recording: Recording,
  selection: Selection,
) {
  spec size = recording.integration

  require follows_each_baseline(all_progress, recording, window.span.start),
    outcomes.size == all_progress.size
  require every at, outcome in outcomes {
    is_outcome_of(outcome, all_progress[at], window, size, selection)
  }

  claim follows_each_baseline(
    outcomes.map(outcome => outcome.progress),
    recording,
    window.span.start,
  )
  claim are_discards_of(
    outcomes.flat_map(outcome => outcome.discards),
    recording,
    selection,
    window.span,
  )

  prove every baseline: Baseline {
    every integration: Size {
      outcomes
          .flat_map(outcome => outcome.discards)
          .count(each => each.baseline == baseline and each.integration == integration)
        == if should_discard(recording, selection, baseline, integration)
            and window.span.has(integration * size) {
              all_progress.count(progress => progress.baseline == baseline)
            } else {
              0
            }
    }
  } by {
    discards_add_up(outcomes, all_progress, window, recording, selection, baseline, integration)
  }
}

proof fn discards_add_up(
  outcomes: [Outcome],
  all_progress: [Progress],
  window: Window,
  recording: Recording,
  selection: Selection,
  baseline: Baseline,
  integration: Size,
) {
  spec size = recording.integration

  require outcomes.size == all_progress.size
  require every progress in all_progress {
    shared_span(recording, progress.baseline) == progress.shared
  }

  require every at, outcome in outcomes {
    is_outcome_of(outcome, all_progress[at], window, size, selection)
  }

  decreases outcomes.size

  claim outcomes
      .flat_map(outcome => outcome.discards)
      .count(each => each.baseline == baseline and each.integration == integration)
    == if should_discard(recording, selection, baseline, integration)
        and window.span.has(integration * size) {
          all_progress.count(progress => progress.baseline == baseline)
        } else {
          0
        }

  if outcomes.size > 0 {
    last = outcomes.size - 1
    discards_add_up(
      outcomes[..last],
      all_progress[..last],
      window,
      recording,
      selection,
      baseline,
      integration,
    )
    prove outcomes[last].discards.count(
      each => each.baseline == baseline and each.integration == integration
    )
      == if all_progress[last].baseline == baseline {
        outcomes[last].discards.count(each => each.integration == integration)
      } else {
        0
      }
  }
}

spec fn is_explained(
  outcome: Outcome,
  progress: Progress,
  window: Window,
  size: IntegrationSize,
  selection: Selection,
) -> Bool {
  every track: Track {
    if track.baseline == progress.baseline
        and identical(track.selection, selection)
        and track.size == size
        and leads_into(window, progress, track.signals, size, selection) {
      track.explains(outcome, window.span)
    }
  }
}

proof fn rows_start_empty(rows: Rows, selection: Selection) {
  require rows.is_empty()
  claim every track: Track {
    if selection.schedule is some(schedule) { track.is_at(0, rows, schedule) }
  } by {
    if selection.schedule is some(schedule) { averages.starts_empty(track, rows, 0, schedule) }
  }
}
