// The command line, and how it becomes a setup and a report's criteria in fixed point.
import cli
import ./controller { Limits, Tuning }
import ./drive { Resolution, has_level }
import ./fixed { Word }
import ./motor { Disturbance, Positive, Strength }
import ./q_format { Number, QFormat }
import ./report { Criteria, Seeds }
import ./simulation { Setup, Steps }

const q16_16 = QFormat { integer_bits: 16, fraction_bits: 16 }

pub data Options {
  kp: Number = :real(6.0),  // proportional gain
  ki: Number = :real(0.1),  // integral gain, for each step
  kb: Number = :real(0.02),  // back-calculation gain, for each step
  gain_format: QFormat = q16_16,  // format of the three gains
  signal_format: QFormat = q16_16,  // format of the speeds, the command and the integrator
  clamp: Range = :around_zero(:real(0.8)),  // the integrator's clamp
  output: Range = :around_zero(:real(0.95)),  // the command's range
  // the distance between the drive's levels: the motor gets the nearest one in the command's range
  resolution: Number?,
  // speeds to hold in turn
  target: Targets = Targets { speeds: [:real(0.8), :real(0.3), :real(-0.6), :real(0.4)] },
  inertia: Positive = 0.15,    // seconds that a torque of 1 takes to add 1 to the speed
  load: Strength = 1.3,        // the most load torque, in either direction
  friction: Strength = 0.25,   // the most friction torque
  slowness: Duration = 800ms,  // about how long the load and the friction take from peak to peak
  seed: u64 = 1,               // chooses the load and the friction
  rate: Positive = 1000.0,     // steps a second
  steps: Steps = 4000,         // length of the run
}

pub Options is cli.Cli {
  kp as "--kp NUMBER",
  ki as "--ki NUMBER",
  kb as "--kb NUMBER",
  gain_format as "--gain-format Qm.n",
  signal_format as "--signal-format Qm.n",
  clamp as "--clamp RANGE",
  output as "--output-range RANGE",
  resolution as "--resolution NUMBER",
  target as "--target NUMBERS",
  rate as "--rate HZ"
}

pub data ReportOptions {
  report: Bool,  // print a verdict in place of the picture, and exit with 3 if it's a fail
  band: Number?,  // how near its target the speed counts as settled, which --report needs
  seeds: Seeds?,  // how many seeds to report on, counting up from --seed, or else just that one
  max_overshoot: Number?,  // the most overshoot that passes
  max_held_error: Number?,  // the most error that passes in the second half of a target's share
  max_settling: Duration?,  // the longest settling time that passes
}

pub ReportOptions is cli.Cli {
  band as "--band NUMBER",
  max_overshoot as "--max-overshoot NUMBER",
  max_held_error as "--max-held-error NUMBER"
}

pub type Range = around_zero(Number) | between(Number, Number)

pub Range is Shown, FromText {
  misfit = "has to be a number, such as 0.8, or two, such as -0.2..0.8"

  fn text(self) -> Text {
    match self {
      :around_zero(most) => "{most}"
      :between(low, high) => "{low}..{high}"
    }
  }

  fn read(text: Str) -> Range? {
    // A number may begin or end with a dot, so 0...5 could end at 5 or at 0.5.
    if text.contains("...") { return none }
    match text.cut_text("..") {
      (most, none) => :around_zero(try Number.read(most))
      (low, some(high)) => :between(try Number.read(low), try Number.read(high))
    }
  }
}

pub data Targets { speeds: List<Number> } where speeds.size > 0

pub Targets is Shown, FromText {
  misfit = "has to be numbers with commas between them, such as 0.5,-0.25"

  fn text(self) -> Text { @speeds.map(speed => "{speed}").join(",") }

  fn read(text: Str) -> Targets? {
    var speeds = List<Number>()
    for part in text.split(',') { speeds.push(try Number.read(part)) }
    Targets { speeds }
  }
}

pub data BadOption { name: Text, problem: Text }

// Refuses a second `--target`, since cli would keep only the last and drop the others' targets.
//
// This counts the arguments themselves. A List field would collect them too, but then `--help`
// would say that the option can be repeated.
//
// Call it after cli has accepted them. cli refuses a separate value that looks like an option, so
// each `--target` that's left is the option itself.
pub fn check_one_target_list(arguments: [Setting]) uses nothing {
  if arguments.count(argument => argument.cut('=').0 == "--target") > 1 {
    problem = "can be given only once: targets go in one list with commas, such as 0.5,-0.25"
    fail BadOption { name: "--target", problem }
  }
}

spec fn is_word_for(word: Int, number: Number, format: QFormat) -> Bool {
  format.encode(number) returns encoded and word == encoded
}

spec fn are_limits_for(limits: Limits, range: Range, format: QFormat) -> Bool {
  match range {
    :around_zero(most) => is_word_for(limits.high, most, format) and limits.low == -limits.high
    :between(low, high) =>
      is_word_for(limits.low, low, format) and is_word_for(limits.high, high, format)
  }
}

pub fn Options.setup(self) -> Setup uses nothing {
  // The controller is tuned as the developer asked, with each number in its own format.
  claim if succeeds {
    result.tuning.gain_bits == @gain_format.fraction_bits
      and is_word_for(result.tuning.proportional, @kp, @gain_format)
      and is_word_for(result.tuning.integral, @ki, @gain_format)
      and is_word_for(result.tuning.back_calculation, @kb, @gain_format)
  }

  claim if succeeds {
    result.signal_format == @signal_format
      and are_limits_for(result.tuning.clamp, @clamp, @signal_format)
      and are_limits_for(result.tuning.output, @output, @signal_format)
  }

  claim if succeeds {
    result.targets.size == @target.speeds.size and every at, target in result.targets {
      is_word_for(target, @target.speeds[at], @signal_format)
    }
  }

  // The drive is coarse only if a resolution was given, and then it has that one.
  claim if succeeds { (result.resolution is none) == (@resolution is none) }
  claim if succeeds and result.resolution is some(resolution) and @resolution is some(number) {
    is_word_for(resolution, number, @signal_format)
  }

  // The motor, its disturbances and the run's length are the ones that were given.
  claim if succeeds {
    identical(result.inertia, @inertia)
      and identical(result.disturbance.load, @load)
      and identical(result.disturbance.friction, @friction)
      and result.disturbance.seed == @seed
      and identical(result.rate, @rate)
      and result.steps == @steps
  }

  tuning = Tuning {
    proportional: nonnegative_word("--kp", @kp, @gain_format),
    integral: nonnegative_word("--ki", @ki, @gain_format),
    back_calculation: nonnegative_word("--kb", @kb, @gain_format),
    gain_bits: @gain_format.fraction_bits,
    clamp: limits("--clamp", @clamp, @signal_format),
    output: limits("--output-range", @output, @signal_format),
  }

  slowness = @slowness.float_seconds() * @rate
  if slowness < 1.0 {
    fail BadOption { name: "--slowness", problem: "{@slowness} is shorter than one step" }
  }

  Setup {
    tuning,
    gain_format: @gain_format,
    signal_format: @signal_format,
    targets: @target.speeds.map(speed => word("--target", speed, @signal_format)),
    inertia: @inertia,
    disturbance: Disturbance { load: @load, friction: @friction, slowness, seed: @seed },
    rate: @rate,
    steps: @steps,
    resolution: @resolution.map(number => resolution_word(number, @signal_format, tuning.output)),
  }
}

spec fn is_limit_for(limit: Size?, given: Number?, format: QFormat) -> Bool {
  number = given else return limit is none
  limit is some(most) and is_word_for(most, number, format)
}

// Returns none for a plain run.
pub fn ReportOptions.criteria(self, setup: Setup) -> Criteria? uses nothing {
  claim if succeeds { (result is not none) == @report }

  // No option is ignored for want of --report.
  claim if succeeds and not @report {
    @band is none
      and @seeds is none
      and @max_overshoot is none
      and @max_held_error is none
      and @max_settling is none
  }

  // A report is held to the limits that were given, and to no others.
  claim if succeeds and result is some(criteria) {
    is_limit_for(criteria.band, @band, setup.signal_format)
      and is_limit_for(criteria.max_overshoot, @max_overshoot, setup.signal_format)
      and is_limit_for(criteria.max_held_error, @max_held_error, setup.signal_format)
      and (criteria.max_settling is none) == (@max_settling is none)
      and criteria.seeds == (@seeds else 1)
  }

  // Every seed exists, and every target has a step.
  claim if succeeds and result is some(criteria) {
    setup.disturbance.seed + criteria.seeds - 1 <= u64.max_value()
      and setup.targets.size <= setup.steps
  }

  if not @report {
    if @first_given() is some(name) { fail BadOption { name, problem: "needs --report" } }
    return none
  }

  band = @band else fail BadOption { name: "--report", problem: "needs --band" }
  seeds = @seeds else 1
  first_seed = setup.disturbance.seed
  if first_seed > u64.max_value() - u64(seeds - 1) {
    problem = "{seeds} from {first_seed} would pass the largest seed, {u64.max_value()}"
    fail BadOption { name: "--seeds", problem }
  }

  if setup.targets.size > setup.steps {
    problem = "has {setup.targets.size} targets, and a report needs a step for each"
    fail BadOption { name: "--target", problem }
  }

  format = setup.signal_format
  Criteria {
    band: nonnegative_word("--band", band, format),
    seeds,
    max_overshoot: @max_overshoot.map(most => nonnegative_word("--max-overshoot", most, format)),
    max_settling: @max_settling.map(most => settling_steps(most, setup)),
    max_held_error: @max_held_error.map(most => nonnegative_word("--max-held-error", most, format)),
  }
}

fn ReportOptions.first_given(self) -> Text? {
  if @band is not none { return "--band" }
  if @seeds is not none { return "--seeds" }
  if @max_overshoot is not none { return "--max-overshoot" }
  if @max_held_error is not none { return "--max-held-error" }
  if @max_settling is not none { return "--max-settling" }
  none
}

// The nearest step, with a half going up. This is in decimal, since floats miss some halves: they
// make 45 s at 0.7 Hz just under 31.5 steps.
fn settling_steps(time: Duration, setup: Setup) -> Size {
  require time >= 0s  // The command line has no way to write a negative time.

  (digits, exponent) = setup.rate.decimal_digits() else panic("a rate is finite")
  var numerator = i128(time.micros()) * digits, denominator = i128(1_000_000)
  for _ in 0..max(exponent, 0) { numerator *= 10 }
  for _ in 0..max(-exponent, 0) { denominator *= 10 }
  nearest = (2 * numerator + denominator) / (2 * denominator)

  // No settling time is longer than the run, so a longer limit passes the same ones.
  Int(min(nearest, i128(setup.steps)))
}

fn word(name: Str, number: Number, format: QFormat) -> Word {
  format.encode(number) catch misfit {
    low = format.value(format.min_word())
    high = format.value(format.max_word())
    problem = match misfit {
      :out_of_range => "{number} doesn't fit in {format}, which holds {low} to {high}"
      :rounds_to_zero => "{number} rounds to 0 in {format}, whose step is {format.value(1)}"
    }

    fail BadOption { name, problem }
  }
}

fn nonnegative_word(name: Str, number: Number, format: QFormat) -> Word {
  encoded = word(name, number, format)
  if encoded < 0 { fail BadOption { name, problem: "{number} is negative" } }
  encoded
}

fn resolution_word(number: Number, format: QFormat, output: Limits) -> Resolution {
  // It's refused only if its word isn't above zero, or the drive would have no level to send.
  claim succeeds == (format.encode(number) returns given and given > 0 and has_level(output, given))

  name = "--resolution"
  resolution = nonnegative_word(name, number, format)
  if resolution == 0 { fail BadOption { name, problem: "has to be above zero" } }

  // Such a drive would break rule 2, whatever it sent.
  if not has_level(output, resolution) {
    problem = "{number} has no multiple in --output-range: "
      + "in words, it's {resolution}, and the range is {output.low} to {output.high}"
    fail BadOption { name, problem }
  }

  resolution
}

fn limits(name: Str, range: Range, format: QFormat) -> Limits {
  (low, high): (Int, Int) = match range {
    :around_zero(most) => (-word(name, most, format), word(name, most, format))
    :between(least, most) => (word(name, least, format), word(name, most, format))
  }

  if low > high {
    fail BadOption { name, problem: "{range} has its low end above its high end" }
  }

  Limits { low, high }
}
