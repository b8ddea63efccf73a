// What holds between one window and the next, and what each window adds to that.
part of correlator

// Whether the list has one entry for each baseline whose antennas recorded together, and no others.
spec fn follows_each_baseline(all_progress: [Progress], recording: Recording) -> Bool {
  (every progress in all_progress { shared_span(recording, progress.baseline) == progress.shared })
    and every baseline: Baseline {
      all_progress.count(progress => progress.baseline == baseline)
        == Int(shared_span(recording, baseline) is not none)
    }
}

spec fn follows_first_baselines(
  all_progress: [Progress],
  recording: Recording,
  count: Int,
) -> Bool {
  (every progress in all_progress { shared_span(recording, progress.baseline) == progress.shared })
    and every baseline: Baseline {
      all_progress.count(progress => progress.baseline == baseline)
        == Int(baseline.number() < count and shared_span(recording, baseline) is not none)
    }
}

proof fn only_one_has_number(baseline: Baseline) {
  claim every other: Baseline { (other.number() == baseline.number()) == (other == baseline) }
}

proof fn all_are_numbered(antennas: AntennaCount) {
  claim every baseline: Baseline {
    if baseline.upper < antennas { 2 * baseline.number() < antennas * (antennas - 1) }
  }
}

// Whether the calls so far have kept each integration that ends by this time, and discarded each
// one that starts before it.
spec fn has_settled_up_to(time: Int, recording: Recording, log: FlagLog) -> Bool {
  every baseline: Baseline {
    every integration: Size {
      keep(baseline, integration).calls.size == Int(
        should_keep(recording, log, baseline, integration)
          and last_sample(recording, baseline, integration) < time
      )
        and discard(baseline, integration).calls.size == Int(
          should_discard(recording, log, baseline, integration)
            and integration * recording.integration < time
        )
    }
  }
}

spec fn last_sample(recording: Recording, baseline: Baseline, integration: Int) -> Int {
  min((integration + 1) * recording.integration, shared_span(recording, baseline)?.end else 0) - 1
}

spec fn has_kept_window(recording: Recording, log: FlagLog, window: Span) -> Bool {
  every baseline: Baseline {
    every integration: Size {
      keep(baseline, integration).calls.size == Int(
        should_keep(recording, log, baseline, integration)
          and window.has(last_sample(recording, baseline, integration))
      )
    }
  }
}

spec fn are_discards_of(
  discards: [Discard],
  recording: Recording,
  log: FlagLog,
  window: Span,
) -> Bool {
  (every each in discards {
    lists_causes(each.causes, log, each.baseline, each.integration, recording.integration)
  })
    and every baseline: Baseline {
      every integration: Size {
        discards.count(each => each.baseline == baseline and each.integration == integration)
          == Int(
            should_discard(recording, log, baseline, integration)
              and window.has(integration * recording.integration)
          )
      }
    }
}

spec fn is_kept_in(
  window: Span,
  progress: Progress,
  integration: Int,
  size: Int,
  log: FlagLog,
) -> Bool {
  integrate.ends_in(window, progress.shared, integration, size)
    and not is_flagged(log, progress.baseline, integration, size)
}

spec fn leads_into(
  window: Window,
  progress: Progress,
  signals: Signals,
  size: IntegrationSize,
  log: FlagLog,
) -> Bool {
  window.shows(signals, progress.baseline) and progress.is_at(window.span.start, signals, size, log)
}

spec fn is_whole_integration(
  visibility: Visibility,
  integration: Int,
  progress: Progress,
  window: Window,
  size: IntegrationSize,
  log: FlagLog,
) -> Bool {
  every signals: Signals {
    if leads_into(window, progress, signals, size, log) {
      visibility.holds(signals.integration(integration, size))
    }
  }
}

spec fn is_outcome_of(
  outcome: Outcome,
  progress: Progress,
  window: Window,
  size: IntegrationSize,
  log: FlagLog,
) -> Bool {
  outcome.progress.baseline == progress.baseline
    and outcome.progress.shared == progress.shared
    and (every signals: Signals {
      if leads_into(window, progress, signals, size, log) {
        outcome.progress.is_at(window.span.end, signals, size, log)
      }
    })
    and (every each in outcome.discards {
      each.baseline == progress.baseline
        and lists_causes(each.causes, log, each.baseline, each.integration, size)
    })
    and every number: Size {
      outcome.discards.count(each => each.integration == number) == Int(
        integrate.starts_in(window.span, progress.shared, number, size)
          and is_flagged(log, progress.baseline, number, size)
      )
    }
}

// Whether the calls so far have kept just these.
spec fn has_kept(own: Baseline, kept: [Kept]) -> Bool {
  every baseline: Baseline {
    every integration: Size {
      keep(baseline, integration).calls.size
        == if baseline == own { kept.count(each => each.integration == integration) } else { 0 }
    }
  }
}

spec fn has_discarded(discards: [Discard]) -> Bool {
  every baseline: Baseline {
    every integration: Size {
      discard(baseline, integration).calls.size
        == discards.count(each => each.baseline == baseline and each.integration == integration)
    }
  }
}

proof fn outcomes_cover_window(
  outcomes: [Outcome],
  all_progress: [Progress],
  window: Window,
  recording: Recording,
  log: FlagLog,
) {
  spec size = recording.integration

  require follows_each_baseline(all_progress, recording), outcomes.size == all_progress.size
  require every at, outcome in outcomes {
    is_outcome_of(outcome, all_progress[at], window, size, log)
  }

  claim follows_each_baseline(outcomes.map(outcome => outcome.progress), recording)
  claim are_discards_of(outcomes.flat_map(outcome => outcome.discards), recording, log, window.span)

  prove every baseline: Baseline {
    every integration: Size {
      outcomes
          .flat_map(outcome => outcome.discards)
          .count(each => each.baseline == baseline and each.integration == integration)
        == if should_discard(recording, log, baseline, integration)
            and window.span.has(integration * size) {
              all_progress.count(progress => progress.baseline == baseline)
            } else {
              0
            }
    }
  } by {
    discards_add_up(outcomes, all_progress, window, recording, log, baseline, integration)
  }
}

proof fn discards_add_up(
  outcomes: [Outcome],
  all_progress: [Progress],
  window: Window,
  recording: Recording,
  log: FlagLog,
  baseline: Baseline,
  integration: Size,
) {
  spec size = recording.integration

  require outcomes.size == all_progress.size
  require every progress in all_progress {
    shared_span(recording, progress.baseline) == progress.shared
  }

  require every at, outcome in outcomes {
    is_outcome_of(outcome, all_progress[at], window, size, log)
  }

  decreases outcomes.size

  claim outcomes
      .flat_map(outcome => outcome.discards)
      .count(each => each.baseline == baseline and each.integration == integration)
    == if should_discard(recording, log, baseline, integration)
        and window.span.has(integration * size) {
          all_progress.count(progress => progress.baseline == baseline)
        } else {
          0
        }

  if outcomes.size > 0 {
    last = outcomes.size - 1
    discards_add_up(
      outcomes[..last],
      all_progress[..last],
      window,
      recording,
      log,
      baseline,
      integration,
    )
    prove outcomes[last].discards.count(
      each => each.baseline == baseline and each.integration == integration
    )
      == if all_progress[last].baseline == baseline {
        outcomes[last].discards.count(each => each.integration == integration)
      } else {
        0
      }
  }
}
