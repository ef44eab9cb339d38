// A run or a report in words: what was asked for, and what came of it.
import ./controller { Gain, Limits }
import ./drive { outer_levels }
import ./q_format { QFormat }
import ./recording { Recording }
import ./report { Finding, Report }
import ./simulation { Setup }

// Five significant digits, or all of a whole part that has more, up to the size of a word.
pub fn brief(value: F64) -> Text {
  if value == 0.0 { return "0" }
  if 1e4 <= value.abs() < 1e10 { return "{value.round()}" }
  exponent = (value.abs().log10().floor().to_int() else panic("every signal is finite")) - 4

  // The scaling is in two parts, since one power of ten would overflow for the smallest values.
  scaled = value * F64.from_decimal(1, -exponent / 2) * F64.from_decimal(1, exponent / 2 - exponent)
  "{F64.from_decimal(scaled.round().to_int() else panic("it has five digits"), exponent)}"
}

// The values are the ones that the loop used, after rounding to their formats.
pub fn settings(setup: Setup) -> List<Text> {
  tuning = setup.tuning
  gains = [
    "kp {gain_text(tuning.proportional, setup.gain_format)}",
    "ki {gain_text(tuning.integral, setup.gain_format)}",
    "kb {gain_text(tuning.back_calculation, setup.gain_format)}",
  ]

  disturbance = setup.disturbance
  slowness = brief(disturbance.slowness / setup.rate)
  [
    "Gains in {setup.gain_format}: {gains.join(", ")}",
    signals(setup),
    "Motor: inertia {setup.inertia}, load up to {disturbance.load}, "
      + "friction up to {disturbance.friction}, slowness {slowness} s, seed {disturbance.seed}",
  ]
}

pub fn signals(setup: Setup) -> Text {
  format = setup.signal_format
  output = setup.tuning.output
  line = "Signals in {format}: clamp {limits_text(setup.tuning.clamp, format)}, "
    + "output {limits_text(output, format)}"

  resolution = setup.resolution else return line
  levels = limits_text(outer_levels(output, resolution), format)
  "{line}, resolution {brief(format.value(resolution))}, levels {levels}"
}

fn gain_text(gain: Gain, format: QFormat) -> Text { "{brief(format.value(gain))} (raw {gain})" }

fn limits_text(limits: Limits, format: QFormat) -> Text {
  "{brief(format.value(limits.low))} to {brief(format.value(limits.high))}"
}

// What came of the run.
pub fn results(recording: Recording) -> List<Text> {
  setup = recording.setup
  totals = recording.totals
  saturated = totals.saturated_high + totals.saturated_low
  integrator = recording.extent(column => column.integrator)
  rms_error = (totals.squared_error / F64(setup.steps)).sqrt()

  var lines: List<Text> = [
    "Saturated on {saturated.with_commas()} of {steps_text(setup.steps)} at {setup.rate} Hz: "
      + "{totals.saturated_high.with_commas()} high, {totals.saturated_low.with_commas()} low",
    "Integrator: {brief(integrator.low)} to {brief(integrator.high)}, "
      + "at its clamp on {steps_text(totals.at_clamp)}",
    "Speed error: {brief(rms_error)} RMS",
  ]
  if totals.speed_clipped > 0 {
    lines.push(
      "The speed was beyond {setup.signal_format} on {steps_text(totals.speed_clipped)}, "
        + "and read as full scale"
    )
  }

  lines
}

pub fn steps_text(steps: Int) -> Text {
  "{steps.with_commas()} {if steps == 1 { "step" } else { "steps" }}"
}

// A build reads these lines, so their numbers have no commas.
pub fn verdict(report: Report) -> Text {
  var text = ""
  for finding in report.findings {
    if finding.figure == :clipped_steps and finding.value == :measured(0) { continue }
    figure = "{finding.figure.label} {value_text(finding, report.setup)}"
    mark = if report.criteria.rejects(finding.figure, finding.value) { ", FAIL" } else { "" }
    text.add("Target {finding.share + 1}: {figure}, seed {finding.seed}{mark}\n")
  }

  text.add(load_shortfall(report.strongest_load, report.setup.disturbance.load))

  outcome = if report.passes() { "PASS" } else { "FAIL" }
  failed = "{report.failed_seeds} of {report.criteria.seeds} failed"
  text + "{outcome}: {failed}, worst seed {report.worst_seed}\n"
}

// A line if the load stayed below three quarters of the most that it could be, or else nothing.
fn load_shortfall(strongest: F64, most: F64) -> Text {
  if 4.0 * strongest >= 3.0 * most { return "" }
  "Load: reached only {brief(strongest)} of {brief(most)}\n"
}

fn value_text(finding: Finding, setup: Setup) -> Text {
  :measured(amount) = finding.value else return "never"
  match finding.figure {
    :overshoot | :held_error => brief(setup.signal_format.value(amount))
    :settling => "{brief(F64(amount) / setup.rate)} s"
    :clipped_steps => "{amount}"
  }
}
