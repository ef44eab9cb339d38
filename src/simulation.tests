import ./controller { Limits }
import ./fixtures { all_samples, calm_setup, lopsided_setup, one, stormy_setup, widest }

test "a calm loop starts at full torque, and settles on its target" {
  samples = all_samples(calm_setup())
  expect samples.size == 600
  expect samples[0].speed == 0.0 and samples[0].saturation == :high
  expect (samples[10].speed - 0.1).abs() < 1e-9  // A torque of 1 on an inertia of 0.1, for 10 ms
  expect (samples[599].speed - 0.5).abs() < 0.0001 and samples[599].saturation is none
}

test "back-calculation cuts the overshoot" {
  calm = calm_setup()
  unprotected = Setup { ..calm, tuning: Tuning { ..calm.tuning, back_calculation: 0 } }
  expect all_samples(calm).all(sample => sample.speed < 0.52)
  expect all_samples(unprotected).any(sample => sample.speed > 0.54)
}

test "each target gets an equal share of the run" {
  samples = all_samples(Setup { ..calm_setup(), targets: [7, 8, 9], steps: 7 })
  expect samples.map(sample => Int(sample.target)) == [7, 7, 7, 8, 8, 9, 9]
}

test "the same seed gives the same run, and another seed gives another" (seed: u64) {
  samples = all_samples(stormy_setup(seed))
  expect samples == all_samples(stormy_setup(seed))
  expect samples != all_samples(stormy_setup(seed +% 1))
}

test "the motor is driven by the command that's reported as sent" (seed: u64) {
  samples = all_samples(Setup { ..stormy_setup(seed), resolution: each(none, one / 4) })
  for step in 1..samples.size {
    before = samples[step - 1]
    speed = samples[step].speed
    if speed == 0.0 { continue }
    friction = if speed > 0.0 { before.torques.friction } else { -before.torques.friction }
    torque = F64(before.sent) / F64(one) - before.torques.load - friction
    expect (speed - before.speed - torque * 0.001 / 0.1).abs() < 1e-12
  }
}

test "a runaway speed reads as full scale, so the loop still pushes against it" {
  samples = all_samples(Setup {
    ..stormy_setup(1),
    signal_format: QFormat { integer_bits: 2, fraction_bits: 16 },
    inertia: 0.001,
  })

  expect samples.any(sample => sample.speed > 2.0) and samples.any(sample => sample.speed < -2.1)
  for sample in samples {
    if sample.speed.abs() < 1.99 { expect not sample.reading.is_clipped }
    if sample.speed.abs() > 2.01 {
      expect sample.reading.is_clipped and (sample.command < 0) == (sample.speed > 0.0)
    }
  }
}

test "even the harshest and longest run stays within what the proof about friction assumes" {
  samples = all_samples(Setup {
    ..calm_setup(),
    tuning: Tuning { ..calm_setup().tuning, proportional: widest.high, output: widest },
    inertia: 1e-12,
    rate: 1e-12,
    disturbance: Disturbance { load: 1e12, friction: 1e12, slowness: 1.0, seed: 1 },
  })

  expect samples.all(sample => sample.speed.is_finite())

  // At the most that any of these steps changes the speed, 10^12 of them end below 1e55.
  for step in 1..samples.size {
    expect (samples[step].speed - samples[step - 1].speed).abs() * 1e12 < 1e55
    expect 0.0 <= samples[step].torques.friction <= 1e12
  }
}

// Its words run from -8 to 7, in steps of 0.25.
const q2_2 = QFormat { integer_bits: 2, fraction_bits: 2 }

test read_speed {
  0.124, q2_2  => Reading { word: 0, is_clipped: false }
  0.125, q2_2  => Reading { word: 1, is_clipped: false }
  -0.124, q2_2 => Reading { word: 0, is_clipped: false }
  -0.125, q2_2 => Reading { word: -1, is_clipped: false }
  1.874, q2_2  => Reading { word: 7, is_clipped: false }
  1.875, q2_2  => Reading { word: 7, is_clipped: true }
  -2.124, q2_2 => Reading { word: -8, is_clipped: false }
  -2.125, q2_2 => Reading { word: -8, is_clipped: true }
  1e48, q2_2   => Reading { word: 7, is_clipped: true }
  -1e48, q2_2  => Reading { word: -8, is_clipped: true }
}

test "the controller acts on the word that's nearest to the speed" (seed: u64) {
  // With a gain of 1, no integrator and a target of 0, the command is minus what was read.
  stormy = stormy_setup(seed)
  tuning = Tuning {
    ..stormy.tuning,
    proportional: one,
    clamp: Limits { low: 0, high: 0 },
    output: Limits { low: -100 * one, high: 100 * one },
  }

  for sample in all_samples(Setup { ..stormy, tuning, targets: [0] }) {
    expect (F64(-sample.command) - sample.speed * F64(one)).abs() <= 0.5
  }
}

// "One step" from README.md, with the numbers of `lopsided_setup` written out.
test "a whole run agrees with a plain model of the loop" (seed: u64) {
  // Both ends of the output range are levels at 400. At 480, -800 is nearest to one outside it.
  setup = Setup { ..lopsided_setup(seed), resolution: each(none, 400, 480) }
  samples = all_samples(setup)
  var speed = 0.0, integrator = 0
  for step, sample in samples {
    expect sample.torques == setup.disturbance.at(step)
    expect (sample.speed - speed).abs() < 1e-9

    error = [12000, 4800, 9600][step / 200] - nearest(4.0 * sample.speed)
    integrator = (integrator + times_gain(164, error)).clamp(-400, 3200)
    demand = times_gain(10240, error) + integrator
    command = demand.clamp(-800, 4000)
    integrator = (integrator - times_gain(82, demand - command)).clamp(-400, 3200)
    expect sample.command == command and sample.integrator == integrator
    expect (sample.saturation == :high) == (demand > 4000)
    expect (sample.saturation == :low) == (demand < -800)

    sent = match setup.resolution {
      none => command
      some(400) => 400 * nearest(F64(command) / 400.0)
      some(_) => max(480 * nearest(F64(command) / 480.0), -480)
    }

    expect sample.sent == sent

    // A torque of 1 adds 0.05 to the speed in a step.
    speed = sample.speed + 0.05 * (F64(sent) / 4.0 - sample.torques.load)
    braking = 0.05 * sample.torques.friction
    speed = if speed > 0.0 { max(speed - braking, 0.0) } else { min(speed + braking, 0.0) }
  }

  expect Saturation.all.all(side => samples.any(sample => sample.saturation == side))
}

test "a resolution of one word changes no step" (seed: u64) {
  expect all_samples(Setup { ..lopsided_setup(seed), resolution: 1 })
    == all_samples(lopsided_setup(seed))
}

test "commands that are too small for the drive never add up to a level" {
  calm = calm_setup()
  tuning = Tuning { ..calm.tuning, proportional: one, integral: 0 }
  samples = all_samples(Setup { ..calm, tuning, targets: [4], resolution: 10 })
  expect samples.all(sample => sample.command == 4 and sample.sent == 0 and sample.speed == 0.0)
}

fn nearest(value: F64) -> Int { value.round().to_int() else panic("{value} is too large") }
fn times_gain(gain: Int, value: Int) -> Int { nearest(F64(gain * value) / 4096.0) }

// The number of steps from one peak to the next, on average.
fn peak_spacing(values: [F64]) -> Int {
  var peaks = 0
  for at in 1..values.size - 1 {
    if values[at] > values[at - 1] and values[at] >= values[at + 1] { peaks += 1 }
  }

  values.size / peaks
}

// The number of steps from one swing up through `middle` to the next, on average.
fn swing_spacing(values: [F64], middle: F64) -> Int {
  var swings = 0
  for at in 1..values.size {
    if values[at - 1] < middle <= values[at] { swings += 1 }
  }

  values.size / swings
}

test "the slowness lies between the spacing of all the peaks and that of the full swings" {
  setup = Setup { ..stormy_setup(each(u64(1), 2, 3)), steps: 30_000 }  // The slowness is 100 steps.
  samples = all_samples(setup)
  loads = samples.map(sample => sample.torques.load)
  frictions = samples.map(sample => sample.torques.friction)
  expect 60 <= peak_spacing(loads) <= 80 and 115 <= swing_spacing(loads, 0.0) <= 145
  expect 60 <= peak_spacing(frictions) <= 80 and 115 <= swing_spacing(frictions, 0.1) <= 145
}
