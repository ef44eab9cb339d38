// Writes a report for a build to read, so its numbers have no commas.
import ./number_text { brief }
import ./report { Finding, Report }
import ./simulation { Setup }

pub fn render(report: Report) -> Text {
  var text = ""
  for finding in report.findings {
    if finding.figure == :clipped_steps and finding.value == :measured(0) { continue }
    figure = "{finding.figure.label} {value_text(finding, report.setup)}"
    mark = if report.criteria.rejects(finding.figure, finding.value) { ", FAIL" } else { "" }
    text.add("Target {finding.share + 1}: {figure}, seed {finding.seed}{mark}\n")
  }

  if report.fell_short_of_load() {
    text.add(load_line(report.strongest_load, report.setup.disturbance.load))
  }

  outcome = if report.passes() { "PASS" } else { "FAIL" }
  failed = "{report.failed_seeds} of {report.criteria.seeds} failed"
  text + "{outcome}: {failed}, worst seed {report.worst_seed}\n"
}

fn load_line(strongest: F64, most: F64) -> Text {
  "Load: reached only {brief(strongest)} of {brief(most)}\n"
}

fn value_text(finding: Finding, setup: Setup) -> Text {
  :measured(amount) = finding.value else return "never"
  match finding.figure {
    :overshoot | :held_error => brief(setup.signal_format.value(amount))
    :settling => "{brief(F64(amount) / setup.rate)} s"
    :clipped_steps => "{amount}"
  }
}
