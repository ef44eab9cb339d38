// Closes the loop: the controller reads the motor's speed, and the motor gets its command.
import ./controller {
  Controller, Saturation, Tuning, after_integrating, limited, scaled, wanted_command,
}
import ./drive { Resolution, has_level, is_nearest_level, nearest_level }
import ./fixed { Word }
import ./motor { Disturbance, Motor, Positive, Torques }
import ./q_format { QFormat, in_words }

// The noise is only defined up to about 10^14 steps.
pub type Steps = Int where 1 <= it <= 1_000_000_000_000

pub data Setup {
  tuning: Tuning,
  gain_format: QFormat,
  signal_format: QFormat,
  targets: List<Word>,  // Each is held for an equal share of the run.
  inertia: Positive,
  disturbance: Disturbance,
  rate: Positive,  // in steps a second
  steps: Steps,
  resolution: Resolution? = none,  // With none, the motor gets every bit of the command.
}
  where targets.size > 0,
    gain_format.fraction_bits == tuning.gain_bits,
    if resolution is some(spacing) { has_level(tuning.output, spacing) }

pub fn Setup.seconds(self) -> F64 { F64(@steps) / @rate }

pub fn Setup.with_seed(self, seed: u64) -> Setup {
  claim result.disturbance.seed == seed
  claim identical(self, Setup {
    ..result,
    disturbance: Disturbance { ..result.disturbance, seed: @disturbance.seed },
  })

  Setup { ..self, disturbance: Disturbance { ..@disturbance, seed } }
}

// The share that a step is in, which is also its target's position. Both count from zero.
fn Setup.share_of_step(self, step: Int) -> Int {
  claim result == (step * @targets.size).floor_div(@steps)

  step.mul_div(@targets.size, @steps, :floor)
    else panic("a share is less than the number of targets")
}

// The inverse of `share_of_step`, which gives a share's first step. One past the last share, it's
// the end of the run.
pub fn Setup.share_start(self, share: Int) -> Int {
  claim result == first_step_of_share(self, share)

  share.mul_div(@steps, @targets.size, :ceiling) else panic("a share is inside the run")
}

pub spec fn first_step_of_share(setup: Setup, share: Int) -> Int {
  (share * setup.steps).ceil_div(setup.targets.size)
}

pub spec fn target_before(setup: Setup, share: Int) -> Int { setup.targets.get(share - 1) else 0 }

// The two agree: a share's steps are just those that get its target, so every step is in one.
pub proof fn shares_follow_the_schedule(setup: Setup, share: Int, step: Int) {
  claim (first_step_of_share(setup, share) <= step < first_step_of_share(setup, share + 1))
    == ((step * setup.targets.size).floor_div(setup.steps) == share)
}

// The speed as the controller sees it. `is_clipped` says that it was outside the signal format.
pub data Reading { word: Word, is_clipped: Bool }

pub spec fn is_reading_of(reading: Reading, speed: F64, format: QFormat) -> Bool {
  nearest = in_words(format, speed).round()
  if F64(format.min_word()) <= nearest <= F64(format.max_word()) {
    not reading.is_clipped and F64(reading.word) == nearest
  } else {
    reading.is_clipped
      and reading.word == if speed < 0.0 { format.min_word() } else { format.max_word() }
  }
}

// Like a real sensor, this one reads full scale when the speed is beyond its range.
fn read_speed(speed: F64, format: QFormat) -> Reading {
  claim is_reading_of(result, speed, format)

  // A speed that the format can hold is never misread by more than half a word. The rest of the
  // margin is for the rounding in this claim's own subtraction.
  spec exact = in_words(format, speed)
  claim if F64(format.min_word()) <= exact <= F64(format.max_word()) {
    (F64(result.word) - exact).abs() <= 0.50001
  }

  nearest = format.nearest_word(speed)
  full_scale = if speed < 0.0 { format.min_word() } else { format.max_word() }
  Reading { word: nearest else full_scale, is_clipped: nearest is none }
}

// One step. `speed` is the motor's true speed before it, and `integrator` is the value after it.
pub data Sample {
  target: Word,
  speed: F64,
  reading: Reading,
  command: Word,  // as the controller worked it out
  sent: Word,     // what the motor got, after the drive's rounding
  integrator: Word,
  saturation: Saturation?,
  torques: Torques,
}

// Rule 3 and the saturation that's reported, for a step that began with this integrator.
pub spec fn follows_control_law(sample: Sample, tuning: Tuning, integrator: Int) -> Bool {
  error = sample.target - sample.reading.word
  wanted = wanted_command(tuning, integrator, error)
  reduction = scaled(tuning, tuning.back_calculation, wanted - sample.command)
  sample.command == limited(wanted, tuning.output)
    and (sample.saturation == :high) == (wanted > tuning.output.high)
    and (sample.saturation == :low) == (wanted < tuning.output.low)
    and sample.integrator
      == limited(after_integrating(tuning, integrator, error) - reduction, tuning.clamp)
}

// What the motor gets depends only on this step's command.
spec fn follows_drive(sample: Sample, setup: Setup) -> Bool {
  resolution = setup.resolution else return sample.sent == sample.command
  is_nearest_level(sample.sent, sample.command, resolution, setup.tuning.output)
}

// The target and the torques that belong to this step of the run, which counts from zero.
pub spec fn is_on_schedule(sample: Sample, setup: Setup, step: Int) -> Bool {
  0 <= step < setup.steps
    and setup.targets.get(step * setup.targets.size / setup.steps) == sample.target
    and identical(sample.torques, setup.disturbance.at(step))
}

// The speed that a step's command and torques leave the motor at. Only claims use this.
fn speed_after(sample: Sample, setup: Setup) -> F64 {
  var motor = Motor { inertia: setup.inertia, speed: sample.speed }
  motor.advance(setup.signal_format.value(sample.sent), sample.torques, 1.0 / setup.rate)
  motor.speed
}

// Each step starts where the one before it ended, and the first starts at rest.
spec fn integrator_before(step: Int, samples: [Sample], setup: Setup) -> Int {
  if samples.get(step - 1) is some(last) { last.integrator } else { limited(0, setup.tuning.clamp) }
}

spec fn speed_before(step: Int, samples: [Sample], setup: Setup) -> F64 {
  if samples.get(step - 1) is some(last) { speed_after(last, setup) } else { 0.0 }
}

// These are the first steps of this setup's run, in order and with none left out.
pub spec fn is_run_of(samples: [Sample], setup: Setup) -> Bool {
  every step, sample in samples {
    is_on_schedule(sample, setup, step)
      and identical(sample.speed, speed_before(step, samples, setup))
      and is_reading_of(sample.reading, sample.speed, setup.signal_format)
      and follows_control_law(sample, setup.tuning, integrator_before(step, samples, setup))
      and follows_drive(sample, setup)
  }
}

// No step's load was stronger in either direction, and one was this strong unless it's zero.
pub spec fn is_strongest_load(strongest: F64, samples: [Sample]) -> Bool {
  strongest >= 0.0
    and (every sample in samples { not (sample.torques.load.abs() > strongest) })
    and (strongest == 0.0 or any sample in samples { sample.torques.load.abs() == strongest })
}

pub type Simulation {
  pub readonly setup: Setup,
  controller: Controller,
  motor: Motor,
  steps_done: Size,
  pub readonly strongest_load: F64,               // so far, in either direction
  pub readonly samples: ProofOnly<List<Sample>>,  // every step so far
}
  claim @controller.tuning == @setup.tuning, identical(@motor.inertia, @setup.inertia)
  claim @samples.size == @steps_done <= @setup.steps
  claim @controller.integrator == integrator_before(@steps_done, @samples, @setup)
  claim identical(@motor.speed, speed_before(@steps_done, @samples, @setup))
  claim is_run_of(@samples, @setup)
  claim is_strongest_load(@strongest_load, @samples)

pub fn Simulation.new(take setup: Setup) -> Simulation {
  claim identical(result.setup, old setup), result.samples.size == 0

  controller = Controller(setup.tuning)
  motor = Motor { inertia: setup.inertia }
  Simulation {
    setup,
    controller,
    motor,
    steps_done: 0,
    strongest_load: 0.0,
    samples: proof_only([]),
  }
}

// Returns none when the run is over.
pub fn Simulation.step(edit self) -> Sample? {
  claim identical(@setup, old @setup)
  claim (result is none) == (old @steps_done >= @setup.steps)

  // Rules 1 and 2, for what the run reports.
  claim if result is some(sample) {
    @setup.tuning.clamp.low <= sample.integrator <= @setup.tuning.clamp.high
      and @setup.tuning.output.low <= sample.command <= @setup.tuning.output.high
      and @setup.tuning.output.low <= sample.sent <= @setup.tuning.output.high
  }

  // Rule 2: the motor only gets whole multiples of the resolution.
  claim if result is some(sample) and @setup.resolution is some(resolution) {
    sample.sent % resolution == 0
  }

  // What's reported is the run's next step, so all of the type's claims apply to it.
  claim if result is some(sample) { identical(@samples, old @samples + [sample]) }
  claim if result is none { identical(@samples, old @samples) }

  if @steps_done >= @setup.steps { return none }
  format = @setup.signal_format
  target = @setup.targets[@setup.share_of_step(@steps_done)]

  speed = @motor.speed
  reading = read_speed(speed, format)
  output = @controller.step(target, reading.word)
  sent = match @setup.resolution {
    some(resolution) => nearest_level(output.command, resolution, @setup.tuning.output)
    none => output.command
  }

  torques = @setup.disturbance.at(@steps_done)
  @motor.advance(format.value(sent), torques, 1.0 / @setup.rate)

  sample = Sample {
    target,
    speed,
    reading,
    command: output.command,
    sent,
    integrator: @controller.integrator,
    saturation: output.saturation,
    torques,
  }

  @steps_done += 1
  if torques.load.abs() > @strongest_load { @strongest_load = torques.load.abs() }
  @samples = proof_only(@samples + [sample])
  sample
}
