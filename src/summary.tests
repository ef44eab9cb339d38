import ./controller { Tuning }
import ./fixtures { all_samples, four_bit_setup }
import ./model

type Spacing = Int where 1 <= it <= 40

// In the first step, the command is at one end of its range, and in the second it's at the other.
test "the levels that are shown are what the motor gets at each end of the output range" (
  a: i8,
  b: i8,
  resolution: Spacing,
) {
  output = Limits { low: min(a, b), high: max(a, b) }
  levels = model.levels_in(output, resolution)
  if levels.is_empty() { return }  // The options refuse such a drive.
  four_bit = four_bit_setup(1, [0], 0)
  setup = Setup {
    ..four_bit,
    tuning: Tuning { ..four_bit.tuning, output },
    signal_format: QFormat { integer_bits: 16, fraction_bits: 2 },
    targets: [-10_000, 10_000],
    steps: 2,
    resolution,
  }

  (low, high) = (levels[0], levels[levels.size - 1])
  expect all_samples(setup).map(sample => Int(sample.sent)) == [low, high]
  expect settings(setup).signals.ends_with(", levels {F64(low) / 4.0} to {F64(high) / 4.0}")
}
