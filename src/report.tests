import ./fixtures {
  FewSeeds, FourBitTargets, SpareSteps, calm_setup, four_bit_setup, lopsided_setup,
}
import ./model { Verdict }

fn verdict_of(report: Report) -> Verdict {
  Verdict {
    findings: report.findings,
    failed_seeds: report.failed_seeds,
    worst_seed: report.worst_seed,
  }
}

test "a figure at its own limit passes, and one above it fails" {
  criteria = Criteria { band: 0, max_overshoot: 10, max_settling: 20, max_held_error: 30 }
  (figure, limit) = each(
    (Figure.overshoot, 10),
    (Figure.settling, 20),
    (Figure.held_error, 30),
    (Figure.clipped_steps, 0),
  )

  expect not criteria.rejects(figure, :measured(limit))
  expect criteria.rejects(figure, :measured(limit + 1))
}

test "with no limits, only never settling and clipping fail" {
  criteria = Criteria { band: 0 }
  figure = each(Figure.all)
  expect criteria.rejects(figure, :measured(1 << 40)) == (figure == :clipped_steps)
  expect criteria.rejects(:settling, :unsettled)
}

test is_under_three_quarters {
  0.0, 0.0     => false
  1.5, 2.0     => false
  1.49999, 2.0 => true
  0.0, 5e-324  => true
}

test "when every seed does the same, the lowest is named, up to the largest seed" {
  first = each(u64(0), u64.max_value() - 2)
  report = judge(calm_setup().with_seed(first), Criteria { band: 100, seeds: 3 })
  expect report.passes() and report.worst_seed == first
  expect report.findings.size == 4 and report.findings.all(finding => finding.seed == first)
}

test "one seed that's one word over a limit fails the report, and is the worst" {
  setup = lopsided_setup(1)
  loose = Criteria { band: 20_000, seeds: 8 }
  overshoots = judge(setup, loose).findings.filter(finding => finding.figure == :overshoot)
  worst = overshoots.max_by(finding => words(finding.value)) else panic("there are three targets")
  expect judge(setup, Criteria { ..loose, max_overshoot: words(worst.value) }).passes()

  report = judge(setup, Criteria { ..loose, max_overshoot: words(worst.value) - 1 })
  expect not report.passes() and report.failed_seeds == 1 and report.worst_seed == worst.seed
}

fn words(value: Value) -> Int {
  if value is :measured(amount) { amount } else { panic("unsettled") }
}

type Small = Int where 0 <= it <= 9

test "a report agrees with a plain model" (
  seed: u32,
  targets: FourBitTargets,
  spare_steps: SpareSteps,
  seeds: FewSeeds,
  band: Small,
  limits: [Small?; 3],
) {
  setup = four_bit_setup(seed, targets, spare_steps)
  criteria = Criteria {
    band,
    seeds,
    max_overshoot: limits[0],
    max_settling: limits[1],
    max_held_error: limits[2],
  }

  report = judge(setup, criteria)
  expect verdict_of(report) == model.verdict_for(setup, criteria)
  expect report.passes()
    == not report.findings.any(finding => criteria.rejects(finding.figure, finding.value))
}

test "a seed gives the same figures alone as among others" (seed: u32) {
  setup = lopsided_setup(seed)
  for at, finding in judge(setup, Criteria { band: 400, seeds: 4 }).findings {
    expect judge(setup.with_seed(finding.seed), Criteria { band: 400 }).findings[at] == finding
  }
}
