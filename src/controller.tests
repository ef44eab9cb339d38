import ./fixtures { widest }

// The gains are 2, 0.25 and 0.5, in four bits of fraction.
const gentle = Tuning {
  proportional: 32,
  integral: 4,
  back_calculation: 8,
  gain_bits: 4,
  clamp: Limits { low: -50, high: 50 },
  output: Limits { low: -100, high: 100 },
}

test "in range, the command is the proportional term plus the integrator" {
  var controller = Controller(gentle)
  expect controller.step(10, 0) == Output { command: 23, saturation: none }  // 2.5 rounds to 3.
  expect controller.step(0, 10) == Output { command: -20, saturation: none }
  expect controller.integrator == 0
}

test "saturation takes the excess times the gain off the integrator" {
  sign = each(1, -1)
  var controller = Controller(gentle)

  // It wants 120 + 15, which is 35 too much, and half of that rounds to 18.
  output = controller.step(sign * 60, 0)
  expect output == Output { command: sign * 100, saturation: if sign > 0 { :high } else { :low } }
  expect controller.integrator == sign * (15 - 18)
}

test "a command that just reaches its limit isn't saturated" {
  var controller = Controller(Tuning { ..gentle, integral: 0 })
  expect controller.step(50, 0) == Output { command: 100, saturation: none }
}

test "back-calculation stops at the far edge of the clamp" {
  var controller = Controller(gentle)
  _ = controller.step(1000, 0)
  expect controller.integrator == -50
}

test "without back-calculation, the integrator winds up to its clamp" {
  var controller = Controller(Tuning { ..gentle, back_calculation: 0 })
  _ = controller.step(1000, 0)
  expect controller.integrator == 50
}

expect Controller(Tuning { ..gentle, clamp: Limits { low: 5, high: 9 } }).integrator == 5

// The spec's step, in 128 bits. Returns the command and the integrator.
fn model_step(tuning: Tuning, integrator: Int, error: Int) -> (Int, Int) {
  integrated =
    model_limit(integrator + model_scale(tuning.integral, error, tuning.gain_bits), tuning.clamp)
  wanted = model_scale(tuning.proportional, error, tuning.gain_bits) + integrated
  command = model_limit(wanted, tuning.output)
  reduction = model_scale(tuning.back_calculation, wanted - command, tuning.gain_bits)
  (command, model_limit(integrated - reduction, tuning.clamp))
}

fn model_scale(gain: i128, value: i128, bits: Int) -> i128 {
  unit = i128(Int(2).pow(bits))
  twice = 2 * gain * value
  (if twice < 0 { twice - unit } else { twice + unit }) / (2 * unit)
}

fn model_limit(value: i128, limits: Limits) -> Int {
  Int(max(i128(limits.low), min(i128(limits.high), value)))
}

fn expect_model(tuning: Tuning, readings: [(Word, Word)]) {
  var controller = Controller(tuning)
  for (target, speed) in readings {
    expected = model_step(tuning, controller.integrator, target - speed)
    output = controller.step(target, speed)
    expect (Int(output.command), Int(controller.integrator)) == expected
  }
}

test "agrees with a model in 128 bits" (tuning: Tuning, readings: List<(Word, Word)>) {
  expect_model(tuning, readings)
}

test "agrees with the model at the largest gains and errors" {
  tuning = Tuning {
    proportional: each(0, 1, widest.high),
    integral: each(0, widest.high),
    back_calculation: each(0, 1, 2, widest.high),
    gain_bits: each(0, 16, 31),
    clamp: widest,
    output: each(widest, Limits { low: 0, high: 0 }),
  }

  up: (Word, Word) = (widest.high, widest.low)
  down: (Word, Word) = (widest.low, widest.high)
  expect_model(tuning, [up, up, down, down, (0, 0), up])
}
