import ./controller { Tuning }
import ./fixtures { FourBitTargets, SpareSteps, all_samples, four_bit_setup }
import ./model
import ./report { Criteria, judge }

test brief {
  0.0           => "0"
  0.949996948   => "0.95"
  -0.0599975586 => "-0.059998"
  9999.96       => "10000"
  2147483647.0  => "2147483647"
  1.234567e30   => "1.2346e+30"
  5e-324        => "5e-324"
}

test load_shortfall {
  0.0, 0.0     => ""
  1.5, 2.0     => ""
  1.49999, 2.0 => "Load: reached only 1.5 of 2\n"
  0.0, 5e-324  => "Load: reached only 0 of 5e-324\n"
}

type FewSeeds = Int where 1 <= it <= 4

test "a report gives its strongest load exactly when that's under three quarters of --load" (
  seed: u32,
  targets: FourBitTargets,
  spare_steps: SpareSteps,
  seeds: FewSeeds,
) {
  (load, shown) = each((0.0, "0"), (4.0, "4"), (1.234567, "1.2346"), (1e12, "1000000000000"))
  var setup = four_bit_setup(seed, targets, spare_steps)
  setup.disturbance.load = load
  strongest = model.strongest_load_for(setup, seeds)

  text = verdict(judge(setup, Criteria { band: 2, seeds }))
  if strongest < 0.75 * load {
    lines = text.trim_end().lines()
    expect lines[lines.size - 2] == "Load: reached only {brief(strongest)} of {shown}"
    expect text.count("Load") == 1
  } else {
    expect not text.contains("Load")
  }
}

type Spacing = Int where 1 <= it <= 40

// In the first step, the command is at one end of its range, and in the second it's at the other.
test "the levels that are shown are what the motor gets at each end of the output range" (
  a: i8,
  b: i8,
  resolution: Spacing,
) {
  output = Limits { low: min(a, b), high: max(a, b) }
  var levels = List<Int>()
  for word in output.low..=output.high {
    if word % resolution == 0 { levels.push(word) }
  }

  if levels.is_empty() { return }  // The options refuse such a drive.
  four_bit = four_bit_setup(1, [0], 0)
  setup = Setup {
    ..four_bit,
    tuning: Tuning { ..four_bit.tuning, output },
    signal_format: QFormat { integer_bits: 16, fraction_bits: 2 },
    targets: [-10_000, 10_000],
    steps: 2,
    resolution,
  }

  (low, high) = (levels[0], levels[levels.size - 1])
  expect all_samples(setup).map(sample => Int(sample.sent)) == [low, high]
  expect settings(setup)[1].ends_with(", levels {F64(low) / 4.0} to {F64(high) / 4.0}")
}
