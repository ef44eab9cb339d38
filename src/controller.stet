// A PI speed controller with back-calculation anti-windup, in the integers that firmware would use.
// An Int has 64 bits, so ruling out panics here rules out every overflow.
must not panic

import ./fixed { FractionBits, Word, max_product, rounded, shift_right }

pub type Gain = Word where it >= 0

// The words from `low` to `high`, including both.
pub data Limits { low: Word, high: Word } where low <= high

pub spec fn limited(value: Int, limits: Limits) -> Int {
  if value < limits.low { limits.low } else if value > limits.high { limits.high } else { value }
}

fn Limits.hold(self, value: Int) -> Word {
  claim result == limited(value, self)

  value.clamp(@low, @high)
}

// The gains have `gain_bits` bits of fraction. The limits are in the same format as the speeds.
pub data Tuning {
  proportional: Gain,
  integral: Gain,
  back_calculation: Gain,
  gain_bits: FractionBits,
  clamp: Limits,
  output: Limits,
}

pub spec fn scaled(tuning: Tuning, gain: Gain, value: Int) -> Int {
  rounded(gain * value, tuning.gain_bits)
}

// A step's values in exact arithmetic, where nothing can overflow. First the error is integrated.
pub spec fn after_integrating(tuning: Tuning, integrator: Int, error: Int) -> Int {
  limited(integrator + scaled(tuning, tuning.integral, error), tuning.clamp)
}

// Then this is the command that the controller would send if its output had no limits.
pub spec fn wanted_command(tuning: Tuning, integrator: Int, error: Int) -> Int {
  scaled(tuning, tuning.proportional, error) + after_integrating(tuning, integrator, error)
}

// The end of the output range that the controller wanted to go beyond.
pub type Saturation = high | low

pub data Output { command: Word, saturation: Saturation? }

pub type Controller { pub readonly tuning: Tuning, pub readonly integrator: Word }
  // Rule 1: the integrator is inside its clamp.
  claim @tuning.clamp.low <= @integrator <= @tuning.clamp.high

pub fn Controller.new(tuning: Tuning) -> Controller {
  claim result.tuning == tuning, result.integrator == limited(0, tuning.clamp)

  Controller { tuning, integrator: tuning.clamp.hold(0) }
}

pub fn Controller.step(edit self, target: Word, speed: Word) -> Output {
  spec tuning = old @tuning
  spec integrated = after_integrating(tuning, old @integrator, target - speed)
  spec wanted = wanted_command(tuning, old @integrator, target - speed)

  claim @tuning == tuning

  // Rule 2: the command is inside the output range, and as near as it can be to what's wanted.
  claim tuning.output.low <= result.command <= tuning.output.high
  claim result.command == limited(wanted, tuning.output)
  claim (result.saturation == :high) == (wanted > tuning.output.high)
  claim (result.saturation == :low) == (wanted < tuning.output.low)

  // Rule 3: the integrator is reduced by the excess times the back-calculation gain.
  claim @integrator == limited(
    integrated - scaled(tuning, tuning.back_calculation, wanted - result.command),
    tuning.clamp,
  )

  // Anti-windup never winds the integrator further up, and never disturbs a loop that's in range.
  claim if result.saturation == :high { @integrator <= integrated }
  claim if result.saturation == :low { @integrator >= integrated }
  claim if result.saturation is none { @integrator == integrated }

  error = target - speed
  proportional = shift_right(@tuning.proportional * error, @tuning.gain_bits)
  increment = shift_right(@tuning.integral * error, @tuning.gain_bits)
  integrator = @tuning.clamp.hold(@integrator + increment)

  demand = proportional + integrator
  command = @tuning.output.hold(demand)
  excess = demand - command
  @integrator = back_calculate(@tuning, integrator, excess)

  Output { command, saturation: if excess > 0 { :high } else if excess < 0 { :low } else { none } }
}

fn back_calculate(tuning: Tuning, integrator: Word, excess: Int) -> Word {
  claim result
    == limited(integrator - scaled(tuning, tuning.back_calculation, excess), tuning.clamp)

  // An excess can have 63 bits, so its product may not fit. Even after the longest shift, such a
  // product would cross the widest clamp, so the exact answer is known without multiplying.
  gain = tuning.back_calculation
  if gain > 0 {
    if excess > max_product / gain { return tuning.clamp.low }
    if excess < -(max_product / gain) { return tuning.clamp.high }
  }

  tuning.clamp.hold(integrator - shift_right(gain * excess, tuning.gain_bits))
}
