// What a build can conclude from a report.
part of report

// A build is never told that a tuning passed if a speed was clipped on any step of any seed.
pub proof fn a_pass_has_no_clipped_step(report: Report, seed_index: Int, step: Int) {
  require report.passes(), 0 <= seed_index < report.criteria.seeds, 0 <= step < report.setup.steps

  claim not report.measurements[seed_index].samples[step].reading.is_clipped

  shares_follow_the_schedule(
    report.measurements[seed_index].setup,
    step * report.setup.targets.size / report.setup.steps,
    step,
  )
}

// Rule 8: nor if any seed's speed was outside the band on a step that reaches into the last quarter
// of a share.
pub proof fn a_pass_stays_in_the_band(report: Report, seed_index: Int, share: Int, step: Int) {
  spec start = first_step_of_share(report.setup, share)
  spec end = first_step_of_share(report.setup, share + 1)

  require report.passes(), 0 <= seed_index < report.criteria.seeds
  require 0 <= share < report.setup.targets.size
  require step < end, 4 * (step + 1 - start) > 3 * (end - start)

  claim error_of(report.measurements[seed_index].samples[step]) <= report.criteria.band

  measurement = report.measurements[seed_index]
  prove failures(measurement.share_figures[share], report.criteria) == 0
}

// Nor if a speed ran past its target by more than the limit, in the direction that the target had
// moved, wherever the speed started. A repeated target is held to the limit in both directions.
pub proof fn a_pass_stays_within_the_overshoot(
  report: Report,
  seed_index: Int,
  share: Int,
  step: Int,
  most: Size,
) {
  spec start = first_step_of_share(report.setup, share)
  spec end = first_step_of_share(report.setup, share + 1)

  require report.passes(), report.criteria.max_overshoot == most
  require 0 <= seed_index < report.criteria.seeds, 0 <= share < report.setup.targets.size
  require start <= step < end

  spec target = report.setup.targets[share]
  spec speed = report.measurements[seed_index].samples[step].reading.word
  claim if target >= target_before(report.setup, share) { speed <= target + most }
  claim if target <= target_before(report.setup, share) { speed >= target - most }

  measurement = report.measurements[seed_index]
  prove first_step_of_share(measurement.setup, share) == start
    and first_step_of_share(measurement.setup, share + 1) == end
  prove target_before(measurement.setup, share) == target_before(report.setup, share)
  shares_follow_the_schedule(measurement.setup, share, start)
  shares_follow_the_schedule(measurement.setup, share, step)
  prove measurement.samples[start].target == target and measurement.samples[step].target == target
  prove failures(measurement.share_figures[share], report.criteria) == 0
  prove measurement.share_figures[share].overshoot <= most
}

// A fail always has a finding to blame, and a pass has none.
pub proof fn findings_explain_the_verdict(report: Report) {
  claim report.passes() == every finding in report.findings {
    not report.criteria.rejects(finding.figure, finding.value)
  }

  prove every at in 0..report.findings.size {
    if is_rejected(report, at) { not report.passes() }
  } by {
    a_failed_finding_fails_the_report(report, at)
  }

  prove if every at in 0..report.findings.size { not is_rejected(report, at) } {
    every measurement in report.measurements {
      every figures in measurement.share_figures { failures(figures, report.criteria) == 0 }
    }
  } by {
    prove every seed_index, measurement in report.measurements {
      every share, figures in measurement.share_figures { failures(figures, report.criteria) == 0 }
    } by {
      a_failed_figure_is_found(report, seed_index, share)
    }
  }
}

spec fn is_rejected(report: Report, at: Int) -> Bool {
  report.findings.get(at) is some(finding)
    and report.criteria.rejects(finding.figure, finding.value)
}

proof fn a_failed_finding_fails_the_report(report: Report, at: Int) {
  require is_rejected(report, at)

  claim not report.passes()

  finding = report.findings[at]
  measurement = report.measurements[finding.seed - report.setup.disturbance.seed]
  prove failures(measurement.share_figures[finding.share], report.criteria) > 0
}

proof fn a_failed_figure_is_found(report: Report, seed_index: Int, share: Int) {
  require 0 <= seed_index < report.measurements.size,
    0 <= share < report.measurements[seed_index].share_figures.size
  require not is_rejected(report, 4 * share), not is_rejected(report, 4 * share + 1)
  require not is_rejected(report, 4 * share + 2), not is_rejected(report, 4 * share + 3)

  claim failures(report.measurements[seed_index].share_figures[share], report.criteria) == 0
}

// After a fail, the picture is never of a seed that passed.
pub proof fn the_worst_seed_of_a_fail_failed(report: Report) {
  require not report.passes()

  claim failures_in(
    report.measurements[report.worst_seed - report.setup.disturbance.seed].share_figures,
    report.criteria,
  ) > 0
}
