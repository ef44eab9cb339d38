// What a build can conclude from a report.
part of report

// A build is never told that a tuning passed if a speed was clipped on any step of any seed.
pub proof fn a_pass_has_no_clipped_step(report: Report, count: Int, step: Int) {
  require report.passes(), 0 <= count < report.criteria.seeds, 0 <= step < report.setup.steps

  claim not report.runs[count].samples[step].reading.is_clipped

  shares_follow_the_schedule(
    report.runs[count].setup,
    step * report.setup.targets.size / report.setup.steps,
    step,
  )
}

// Rule 8: nor if any seed's speed was outside the band on a step that reaches into the last quarter
// of a share.
pub proof fn a_pass_stays_in_the_band(report: Report, count: Int, share: Int, step: Int) {
  spec start = first_step(report.setup, share)
  spec end = first_step(report.setup, share + 1)

  require report.passes(), 0 <= count < report.criteria.seeds
  require 0 <= share < report.setup.targets.size
  require step < end, 4 * (step + 1 - start) > 3 * (end - start)

  claim error_of(report.runs[count].samples[step]) <= report.criteria.band

  run = report.runs[count]
  prove failures(run.targets[share], report.criteria) == 0
}

// Nor if a speed ran past its target by more than the limit, in the direction that the target had
// moved, wherever the speed started. A repeated target is held to the limit in both directions.
pub proof fn a_pass_stays_within_the_overshoot(
  report: Report,
  count: Int,
  share: Int,
  step: Int,
  most: Size,
) {
  spec start = first_step(report.setup, share)
  spec end = first_step(report.setup, share + 1)

  require report.passes(), report.criteria.max_overshoot == most
  require 0 <= count < report.criteria.seeds, 0 <= share < report.setup.targets.size
  require start <= step < end

  spec target = report.setup.targets[share]
  spec speed = report.runs[count].samples[step].reading.word
  claim if target >= target_before(report.setup, share) { speed <= target + most }
  claim if target <= target_before(report.setup, share) { speed >= target - most }

  run = report.runs[count]
  prove first_step(run.setup, share) == start and first_step(run.setup, share + 1) == end
  prove target_before(run.setup, share) == target_before(report.setup, share)
  shares_follow_the_schedule(run.setup, share, start)
  shares_follow_the_schedule(run.setup, share, step)
  prove run.samples[start].target == target and run.samples[step].target == target
  prove failures(run.targets[share], report.criteria) == 0
  prove run.targets[share].overshoot <= most
}

// A fail always has a finding to blame, and a pass has none.
pub proof fn findings_explain_the_verdict(report: Report) {
  claim report.passes() == every finding in report.findings {
    not report.criteria.rejects(finding.figure, finding.value)
  }

  prove every at in 0..report.findings.size {
    if is_rejected(report, at) { not report.passes() }
  } by {
    a_failed_finding_fails_the_report(report, at)
  }

  prove if every at in 0..report.findings.size { not is_rejected(report, at) } {
    every run in report.runs {
      every figures in run.targets { failures(figures, report.criteria) == 0 }
    }
  } by {
    prove every count, run in report.runs {
      every target, figures in run.targets { failures(figures, report.criteria) == 0 }
    } by {
      a_failed_figure_is_found(report, count, target)
    }
  }
}

spec fn is_rejected(report: Report, at: Int) -> Bool {
  report.findings.get(at) is some(finding)
    and report.criteria.rejects(finding.figure, finding.value)
}

proof fn a_failed_finding_fails_the_report(report: Report, at: Int) {
  require is_rejected(report, at)

  claim not report.passes()

  finding = report.findings[at]
  run = report.runs[finding.seed - report.setup.disturbance.seed]
  prove failures(run.targets[finding.target], report.criteria) > 0
}

proof fn a_failed_figure_is_found(report: Report, count: Int, target: Int) {
  require 0 <= count < report.runs.size, 0 <= target < report.runs[count].targets.size
  require not is_rejected(report, 4 * target), not is_rejected(report, 4 * target + 1)
  require not is_rejected(report, 4 * target + 2), not is_rejected(report, 4 * target + 3)

  claim failures(report.runs[count].targets[target], report.criteria) == 0
}

// After a fail, the picture is never of a seed that passed.
pub proof fn the_worst_seed_of_a_fail_failed(report: Report) {
  require not report.passes()

  claim failures_in(
    report.runs[report.worst_seed - report.setup.disturbance.seed].targets,
    report.criteria,
  ) > 0
}
