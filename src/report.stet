// Judges a tuning over many seeds, in memory that doesn't grow with their number.
import ./figures { Figure, Figures, Value, measure }
import ./simulation { Setup }

pub type Seeds = Int where 1 <= it <= 1_000_000

// What a tuning is held to, and over how many seeds. The distances are in words.
pub data Criteria {
  band: Size,
  seeds: Seeds = 1,
  max_overshoot: Size? = none,
  max_settling: Size? = none,  // in steps
  max_held_error: Size? = none,
}

pub fn Criteria.rejects(self, figure: Figure, value: Value) -> Bool {
  :measured(amount) = value else return true
  limit: Size? = match figure {
    :overshoot => @max_overshoot
    :settling => @max_settling
    :held_error => @max_held_error
    :clipped_steps => 0
  }

  limit is some(most) and amount > most
}

// A figure's worst value over the seeds, and the lowest seed that had it. Targets count from zero.
pub data Finding { target: Size, figure: Figure, value: Value, seed: u64 }

// How badly one seed did.
data Standing { failed_figures: Int, held_error: Int }

fn Standing.of(run: [Figures], criteria: Criteria) -> Standing {
  var failed_figures = 0, held_error = 0
  for figures in run {
    failed_figures += Figure.all.count(figure => criteria.rejects(figure, figures.value(figure)))
    held_error = max(held_error, figures.held_error)
  }

  Standing { failed_figures, held_error }
}

fn Standing.is_worse_than(self, other: Standing) -> Bool {
  (@failed_figures, @held_error) > (other.failed_figures, other.held_error)
}

pub type Report {
  pub readonly setup: Setup,  // It has the first seed.
  pub readonly criteria: Criteria,
  pub readonly findings: List<Finding>,  // for each target in turn, and each of its figures
  pub readonly failed_seeds: Size,
  pub readonly worst_seed: u64,
}

pub fn Report.passes(self) -> Bool { @failed_seeds == 0 }

pub fn judge(setup: Setup, criteria: Criteria) -> Report uses nothing {
  require setup.targets.size <= setup.steps
  require setup.disturbance.seed <= u64.max_value() - u64(criteria.seeds - 1)

  // These start as the first seed with a perfect run. Only a worse run replaces them, so a tie
  // stays with the lowest seed.
  first_seed = setup.disturbance.seed
  var findings = perfect_findings(setup.targets.size, first_seed)
  var worst_seed = first_seed, worst = Standing { failed_figures: 0, held_error: 0 }
  var failed_seeds = 0

  for count in 0..criteria.seeds {
    seed = first_seed + u64(count)
    run = measure(setup.with_seed(seed), criteria.band).targets
    keep_worst(edit findings, run, seed)

    standing = Standing.of(run, criteria)
    if standing.failed_figures > 0 { failed_seeds += 1 }
    if standing.is_worse_than(worst) {
      worst = standing
      worst_seed = seed
    }
  }

  Report { setup, criteria, findings, failed_seeds, worst_seed }
}

fn perfect_findings(targets: Size, seed: u64) -> List<Finding> {
  var findings = List<Finding>()
  for target in 0..targets {
    for figure in Figure.all {
      findings.push(Finding { target, figure, value: :measured(0), seed })
    }
  }

  findings
}

fn keep_worst(edit findings: List<Finding>, run: [Figures], seed: u64) {
  for edit finding in findings {
    value = run[finding.target].value(finding.figure)
    if value.is_worse_than(finding.value) { finding = Finding { ..finding, value, seed } }
  }
}
