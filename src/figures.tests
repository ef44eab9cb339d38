import ./controller { Limits, Tuning }
import ./fixed { Word }
import ./fixtures { FourBitTargets, SpareSteps, calm_setup, four_bit_setup, lopsided_setup }
import ./model
import ./q_format { QFormat }

// The command is stuck and nothing disturbs the motor, so the speeds are 0, slope, 2 * slope and so
// on, in whole words.
fn ramp(slope: Word, take targets: List<Word>, steps: Int, bits: Int = 8) -> Setup {
  Setup {
    ..calm_setup(),
    tuning: Tuning { ..calm_setup().tuning, output: Limits { low: slope, high: slope } },
    signal_format: QFormat { integer_bits: bits, fraction_bits: 0 },
    targets,
    inertia: 1.0,
    rate: 1.0,
    steps,
  }
}

fn ramp_figure(figure: Figure, slope: Word, target: Word, steps: Int, band: Int = 0) -> Value {
  measure(ramp(slope, [target], steps), band).share_figures[0].value(figure)
}

test "the first target's overshoot is on the side away from zero" {
  sign = each(1, -1)
  expect ramp_figure(:overshoot, sign, target: 3 * sign, steps: 6) == :measured(2)
  expect ramp_figure(:overshoot, sign, target: 5 * sign, steps: 6) == :measured(0)
  expect ramp_figure(:overshoot, sign, target: -3 * sign, steps: 6) == :measured(0)
}

test "both sides count as overshoot if the first reading equals the target" {
  expect ramp_figure(:overshoot, each(1, -1), target: 0, steps: 6) == :measured(5)
}

// The second share reads 4, 5, 6 and 7, or the same below zero.
test "a side is left out only if the first reading and the previous target are both on it" {
  (previous, target, overshoot) = each(
    (5, 6, 1),  // Both are below the target.
    (6, 6, 2),  // The target is repeated.
    (7, 6, 2),  // The target steps down, and the speed is already past it.
    (2, 3, 4),  // The target steps up, and the speed is already past it.
    (3, 3, 4),  // The target is repeated.
    (4, 3, 0),  // Both are above the target.
    (5, 4, 3),  // The first reading is on the target.
  )

  sign = each(1, -1)
  setup = ramp(sign, [previous * sign, target * sign], steps: 8)
  expect measure(setup, band: 0).share_figures[1].overshoot == overshoot
}

// The distances from the target are 4, 3, 2, 1, 0 and 1.
test "settling counts up to the last step that's farther than the band" {
  expect ramp_figure(:settling, 1, target: 4, steps: 6, band: 4) == :measured(0)
  expect ramp_figure(:settling, 1, target: 4, steps: 6, band: 3) == :measured(1)
  expect ramp_figure(:settling, 1, target: 4, steps: 6, band: 1) == :measured(3)
  expect ramp_figure(:settling, 1, target: 4, steps: 5, band: 0) == :unsettled
  expect ramp_figure(:settling, 1, target: 4, steps: 6, band: 0) == :unsettled
}

// The speed is the step's number, so it enters the band at the step `target - band`, and stays.
test "a share settles only if its last quarter, rounded up, is all inside the band" {
  (steps, latest) = each((1, 0), (2, 1), (3, 2), (4, 3), (5, 3), (8, 6), (9, 6))
  expect ramp_figure(:settling, 1, target: 20 + latest, steps, band: 20) == :measured(latest)
  expect ramp_figure(:settling, 1, target: 21 + latest, steps, band: 20) == :unsettled
}

test "the held error is over the second half, with an odd share's middle step" {
  expect ramp_figure(:held_error, 1, target: 9, steps: 1) == :measured(9)
  expect ramp_figure(:held_error, 1, target: 9, steps: each(4, 5)) == :measured(7)
  expect ramp_figure(:held_error, 1, target: 9, steps: 6) == :measured(6)
}

// The shares read 0, 50 and 100, and then 127 twice, since Q8.0 ends there.
test "a repeated target has its own figures, from the speeds as they were read" {
  expect measure(ramp(50, [90, 90], steps: 5), band: 37).share_figures == [
    Figures { overshoot: 10, settling: :measured(2), held_error: 40, clipped_steps: 0 },
    Figures { overshoot: 37, settling: :measured(0), held_error: 37, clipped_steps: 2 },
  ]
}

test "a distance can be more than a word holds" {
  setup = ramp(2147483647, [-2147483648], steps: 2, bits: 32)
  expect measure(setup, band: 0).share_figures[0].held_error == 4294967295
}

fn is_worse(value: Value, other: Value) -> Bool { value.is_worse_than(other) }

test is_worse {
  :measured(2), :measured(1)     => true
  :measured(2), :measured(2)     => false
  :unsettled, :measured(1 << 40) => true
  :measured(1 << 40), :unsettled => false
  :unsettled, :unsettled         => false
}

test "a short four-bit run's figures agree with a plain model" (
  seed: u64,
  targets: FourBitTargets,
  spare_steps: SpareSteps,
) {
  setup = four_bit_setup(seed, targets, spare_steps)
  for band in 0..4 {
    expect measure(setup, band).share_figures == model.figures_for(setup, band)
  }
}

test "a lopsided run's figures agree with a plain model" (seed: u64, band: u8) {
  setup = Setup { ..lopsided_setup(seed), steps: 601 }
  expect measure(setup, band).share_figures == model.figures_for(setup, band)
}
