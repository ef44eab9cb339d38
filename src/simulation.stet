// Closes the loop: the controller reads the motor's speed, and the motor gets its command.
import ./controller { Controller, Saturation, Tuning }
import ./fixed { Word }
import ./motor { Disturbance, Motor, Positive, Torques }
import ./q_format { QFormat }

// The noise is only defined up to about 10^14 steps.
pub type Steps = Int where 1 <= it <= 1_000_000_000_000

pub data Setup {
  tuning: Tuning,
  gain_format: QFormat,
  signal_format: QFormat,
  targets: List<Word>,  // Each is held for an equal share of the run.
  inertia: Positive,
  disturbance: Disturbance,
  rate: Positive,  // in steps a second
  steps: Steps,
} where targets.size > 0, gain_format.fraction_bits == tuning.gain_bits

pub fn Setup.seconds(self) -> F64 { F64(@steps) / @rate }

// One step. `speed` is the motor's true speed before it, and `integrator` is the value after it.
pub data Sample {
  target: Word,
  speed: F64,
  is_speed_clipped: Bool,  // The speed was outside the signal format.
  command: Word,
  integrator: Word,
  saturation: Saturation?,
  torques: Torques,
}

pub type Simulation {
  pub readonly setup: Setup,
  controller: Controller,
  motor: Motor,
  steps_done: Size,
}
  claim @controller.tuning == @setup.tuning

pub fn Simulation.new(take setup: Setup) -> Simulation {
  controller = Controller(setup.tuning)
  motor = Motor { inertia: setup.inertia }
  Simulation { setup, controller, motor, steps_done: 0 }
}

// Returns none when the run is over.
pub fn Simulation.step(edit self) -> Sample? {
  claim identical(@setup, old @setup)
  claim (result is none) == (old @steps_done >= @setup.steps)

  // Rules 1 and 2, for what the run reports.
  claim if result is some(sample) {
    @setup.tuning.clamp.low <= sample.integrator <= @setup.tuning.clamp.high
      and @setup.tuning.output.low <= sample.command <= @setup.tuning.output.high
  }

  if @steps_done >= @setup.steps { return none }
  format = @setup.signal_format
  share = Int(@steps_done).mul_div(@setup.targets.size, @setup.steps, :floor)
  target = @setup.targets[share else panic("a share is less than the number of targets")]

  // Like a real sensor, this one reads full scale when the speed is beyond its range.
  speed = @motor.speed
  reading = format.nearest_word(speed)
  full_scale = if speed < 0.0 { format.min_word() } else { format.max_word() }
  output = @controller.step(target, reading else full_scale)

  torques = @setup.disturbance.at(@steps_done)
  @motor.advance(format.value(output.command), torques, 1.0 / @setup.rate)
  @steps_done += 1

  Sample {
    target,
    speed,
    is_speed_clipped: reading is none,
    command: output.command,
    integrator: @controller.integrator,
    saturation: output.saturation,
    torques,
  }
}
