// A run in words, for people to read: what was asked for, and what came of it.
import ./controller { Gain, Limits }
import ./drive { outer_levels }
import ./number_text { brief }
import ./q_format { QFormat }
import ./recording { Recording }
import ./simulation { Setup }

// What was asked for, as a line on each subject.
pub data Settings { gains: Text, signals: Text, motor: Text }

pub fn Settings.lines(self) -> List<Text> { [@gains, @signals, @motor] }

// The values are the ones that the loop used, after rounding to their formats.
pub fn settings(setup: Setup) -> Settings {
  tuning = setup.tuning
  gains = [
    "kp {gain_text(tuning.proportional, setup.gain_format)}",
    "ki {gain_text(tuning.integral, setup.gain_format)}",
    "kb {gain_text(tuning.back_calculation, setup.gain_format)}",
  ]

  disturbance = setup.disturbance
  slowness = brief(disturbance.slowness / setup.rate)
  Settings {
    gains: "Gains in {setup.gain_format}: {gains.join(", ")}",
    signals: signals_line(setup),
    motor: "Motor: inertia {setup.inertia}, load up to {disturbance.load}, "
      + "friction up to {disturbance.friction}, slowness {slowness} s, seed {disturbance.seed}",
  }
}

fn signals_line(setup: Setup) -> Text {
  format = setup.signal_format
  output = setup.tuning.output
  line = "Signals in {format}: clamp {limits_text(setup.tuning.clamp, format)}, "
    + "output {limits_text(output, format)}"

  resolution = setup.resolution else return line
  levels = limits_text(outer_levels(output, resolution), format)
  "{line}, resolution {brief(format.value(resolution))}, levels {levels}"
}

fn gain_text(gain: Gain, format: QFormat) -> Text { "{brief(format.value(gain))} (raw {gain})" }

fn limits_text(limits: Limits, format: QFormat) -> Text {
  "{brief(format.value(limits.low))} to {brief(format.value(limits.high))}"
}

// What came of the run.
pub fn results(recording: Recording) -> List<Text> {
  setup = recording.setup
  totals = recording.totals
  saturated = totals.saturated_high + totals.saturated_low
  integrator = recording.extent(column => column.integrator)
  rms_error = (totals.squared_error / F64(setup.steps)).sqrt()

  var lines: List<Text> = [
    "Saturated on {saturated.with_commas()} of {steps_text(setup.steps)} at {setup.rate} Hz: "
      + "{totals.saturated_high.with_commas()} high, {totals.saturated_low.with_commas()} low",
    "Integrator: {brief(integrator.low)} to {brief(integrator.high)}, "
      + "at its clamp on {steps_text(totals.at_clamp)}",
    "Speed error: {brief(rms_error)} RMS",
  ]
  if totals.speed_clipped > 0 {
    lines.push(
      "The speed was beyond {setup.signal_format} on {steps_text(totals.speed_clipped)}, "
        + "and read as full scale"
    )
  }

  lines
}

pub fn steps_text(steps: Int) -> Text {
  "{steps.with_commas()} {if steps == 1 { "step" } else { "steps" }}"
}
