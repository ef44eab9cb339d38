// Judges a tuning over many seeds, in memory that doesn't grow with their number.
import ./figures { Figure, Figures, Measurement, Value, error_of, measure }
import ./simulation { Setup, first_step_of_share, shares_follow_the_schedule, target_before }

part proofs/report

pub type Seeds = Int where 1 <= it <= 1_000_000

// What a tuning is held to, and over how many seeds. The distances are in words.
pub data Criteria {
  band: Size,
  seeds: Seeds = 1,
  max_overshoot: Size? = none,
  max_settling: Size? = none,  // in steps
  max_held_error: Size? = none,
}

pub fn Criteria.rejects(self, figure: Figure, value: Value) -> Bool {
  :measured(amount) = value else return true
  limit: Size? = match figure {
    :overshoot => @max_overshoot
    :settling => @max_settling
    :held_error => @max_held_error
    :clipped_steps => 0
  }

  limit is some(most) and amount > most
}

spec fn is_above(amount: Int, limit: Size?) -> Bool { limit is some(most) and amount > most }

spec fn one_if(is_true: Bool) -> Int {
  if is_true { 1 } else { 0 }
}

// How many of a target's four figures fail.
spec fn failures(figures: Figures, criteria: Criteria) -> Int {
  is_slow = match figures.settling {
    :measured(steps) => is_above(steps, criteria.max_settling)
    :unsettled => true
  }

  one_if(is_above(figures.overshoot, criteria.max_overshoot))
    + one_if(is_slow)
    + one_if(is_above(figures.held_error, criteria.max_held_error))
    + one_if(figures.clipped_steps > 0)
}

spec fn failures_in(share_figures: [Figures], criteria: Criteria) -> Int {
  share_figures.sum(figures => failures(figures, criteria))
}

spec fn largest_held_error(share_figures: [Figures]) -> Int {
  last = share_figures.last() else return 0
  max(largest_held_error(share_figures[..share_figures.size - 1]), last.held_error)
}

spec fn did_worse(share_figures: [Figures], other: [Figures], criteria: Criteria) -> Bool {
  if failures_in(share_figures, criteria) != failures_in(other, criteria) {
    failures_in(share_figures, criteria) > failures_in(other, criteria)
  } else {
    largest_held_error(share_figures) > largest_held_error(other)
  }
}

// No run did worse than the one at `worst`, and every earlier one did better.
spec fn is_worst_measurement(worst: Int, measurements: [Measurement], criteria: Criteria) -> Bool {
  0 <= worst < measurements.size and every at, measurement in measurements {
    not did_worse(measurement.share_figures, measurements[worst].share_figures, criteria)
      and if at < worst {
        did_worse(measurements[worst].share_figures, measurement.share_figures, criteria)
      }
  }
}

// A figure's worst value over the seeds, and the lowest seed that had it. Shares count from zero.
pub data Finding { share: Size, figure: Figure, value: Value, seed: u64 }

// The finding's seed had its value, no seed had a worse one, and every lower seed had a better one.
spec fn is_worst_value(finding: Finding, measurements: [Measurement], first_seed: u64) -> Bool {
  worst = finding.seed - first_seed
  0 <= worst < measurements.size and every at, measurement in measurements {
    measurement.share_figures.get(finding.share) is some(figures)
      and not figures.value(finding.figure).is_worse_than(finding.value)
      and (if at < worst { finding.value.is_worse_than(figures.value(finding.figure)) })
      and if at == worst { figures.value(finding.figure) == finding.value }
  }
}

spec fn lists_every_figure(findings: [Finding], share_count: Int) -> Bool {
  findings.size == 4 * share_count
    and every at, finding in findings { finding.share == at / 4 and Int(finding.figure) == at % 4 }
}

// Rule 9: each seed in turn has the run that it would have alone.
spec fn are_measurements_of(measurements: [Measurement], setup: Setup, band: Int) -> Bool {
  every at, measurement in measurements {
    seed = measurement.setup.disturbance.seed
    seed == setup.disturbance.seed + at
      and identical(measurement.setup, setup.with_seed(seed))
      and measurement.band == band
  }
}

spec fn is_strongest_load_of(strongest: F64, measurements: [Measurement]) -> Bool {
  strongest >= 0.0
    and (every measurement in measurements { measurement.strongest_load <= strongest })
    and (strongest == 0.0
      or any measurement in measurements { measurement.strongest_load == strongest })
}

// How badly one seed did.
data Standing { failed_figures: Int, held_error: Int }

fn Standing.of(share_figures: [Figures], criteria: Criteria) -> Standing {
  claim result.failed_figures == failures_in(share_figures, criteria)
  claim result.held_error == largest_held_error(share_figures) >= 0
  claim result.failed_figures >= 0

  var failed_figures = 0, held_error = 0
  for figures in share_figures {
    failed_figures += Figure.all.count(figure => criteria.rejects(figure, figures.value(figure)))
    held_error = max(held_error, figures.held_error)
  }

  Standing { failed_figures, held_error }
}

fn Standing.is_worse_than(self, other: Standing) -> Bool {
  (@failed_figures, @held_error) > (other.failed_figures, other.held_error)
}

pub type Report {
  pub readonly setup: Setup,  // It has the first seed.
  pub readonly criteria: Criteria,
  pub readonly findings: List<Finding>,  // for each share in turn, and each of its figures
  pub readonly failed_seeds: Size,
  pub readonly worst_seed: u64,
  pub readonly strongest_load: F64,  // in either direction, on any step of any seed
  pub readonly measurements: ProofOnly<List<Measurement>>,
}
  claim @measurements.size == @criteria.seeds,
    are_measurements_of(@measurements, @setup, @criteria.band)
  claim @failed_seeds
    == @measurements.count(measurement => failures_in(measurement.share_figures, @criteria) > 0)
  claim is_worst_measurement(@worst_seed - @setup.disturbance.seed, @measurements, @criteria)
  claim lists_every_figure(@findings, @setup.targets.size)
  claim every finding in @findings {
    is_worst_value(finding, @measurements, @setup.disturbance.seed)
  }
  claim is_strongest_load_of(@strongest_load, @measurements)

pub fn Report.passes(self) -> Bool {
  // Rule 8: it passes exactly when no figure fails, on any target of any seed.
  claim result == every measurement in @measurements {
    every figures in measurement.share_figures { failures(figures, @criteria) == 0 }
  }

  @failed_seeds == 0
}

// `--load` is only a bound, so a report warns if no step came near it. That never fails a report.
pub fn Report.fell_short_of_load(self) -> Bool {
  is_under_three_quarters(@strongest_load, @setup.disturbance.load)
}

fn is_under_three_quarters(strongest: F64, most: F64) -> Bool { 4.0 * strongest < 3.0 * most }

pub fn judge(setup: Setup, criteria: Criteria) -> Report uses nothing {
  require setup.targets.size <= setup.steps
  require setup.disturbance.seed <= u64.max_value() - u64(criteria.seeds - 1)

  claim identical(result.setup, setup), result.criteria == criteria

  // These start as the first seed with a perfect run. Only a worse run replaces them, so a tie
  // stays with the lowest seed.
  first_seed = setup.disturbance.seed
  var findings = perfect_findings(setup.targets.size, first_seed)
  var worst_seed = first_seed, worst = Standing { failed_figures: 0, held_error: 0 }
  var failed_seeds = 0, strongest_load = 0.0
  spec var measurements: [Measurement] = []

  for seed_index in 0..criteria.seeds {
    // Each seed so far has had its own run.
    invariant measurements.size == seed_index,
      are_measurements_of(measurements, setup, criteria.band)

    // A finding may be replaced, but none is added or dropped.
    invariant lists_every_figure(findings, setup.targets.size)

    invariant if seed_index == 0 {
      worst_seed == first_seed and worst.failed_figures == 0 and worst.held_error == 0
    } else {
      is_worst_measurement(worst_seed - first_seed, measurements, criteria)
        and worst.failed_figures
          == failures_in(measurements[worst_seed - first_seed].share_figures, criteria)
        and worst.held_error
          == largest_held_error(measurements[worst_seed - first_seed].share_figures)
    }

    invariant every finding in findings {
      if seed_index == 0 {
        finding.value == :measured(0) and finding.seed == first_seed
      } else {
        is_worst_value(finding, measurements, first_seed)
      }
    }

    seed = first_seed + u64(seed_index)
    measurement = measure(setup.with_seed(seed), criteria.band)
    spec measurements = measurements + [measurement]
    keep_worst(edit findings, measurement.share_figures, seed)
    strongest_load = max(strongest_load, measurement.strongest_load)

    standing = Standing.of(measurement.share_figures, criteria)
    if standing.failed_figures > 0 { failed_seeds += 1 }
    if standing.is_worse_than(worst) {
      worst = standing
      worst_seed = seed
    }
  }

  Report {
    setup,
    criteria,
    findings,
    failed_seeds,
    worst_seed,
    strongest_load,
    measurements: proof_only(measurements),
  }
}

fn perfect_findings(share_count: Size, seed: u64) -> List<Finding> {
  claim lists_every_figure(result, share_count)
  claim every finding in result { finding.value == :measured(0) and finding.seed == seed }

  var findings = List<Finding>()
  for share in 0..share_count {
    for figure in Figure.all {
      findings.push(Finding { share, figure, value: :measured(0), seed })
    }
  }

  findings
}

fn keep_worst(edit findings: List<Finding>, share_figures: [Figures], seed: u64) {
  claim findings.size == old findings.size
  claim every at, before in old findings {
    share_figures.get(before.share) is some(figures)
      and findings[at]
        == if figures.value(before.figure).is_worse_than(before.value) {
          Finding { ..before, value: figures.value(before.figure), seed }
        } else {
          before
        }
  }

  for edit finding in findings {
    value = share_figures[finding.share].value(finding.figure)
    if value.is_worse_than(finding.value) { finding = Finding { ..finding, value, seed } }
  }
}
