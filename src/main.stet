import cli
import io
import system
import ./options { BadOption, Options, ReportOptions, check_one_target_list }
import ./plot
import ./recording { Recording, record }
import ./report { Report }
import ./report_text
import ./summary

// That's five to a pixel, so there's detail to zoom in on, and the file stays small.
const max_columns = 5000

// Runs a fixed-point PI speed loop against a wandering load and friction, and draws it as SVG.
// With --report, it judges the loop over many seeds instead, and --out draws the worst of them.
// A NUMBER is a value, such as 0.5, or a word in its Q format, such as raw:16384.
// A RANGE is LOW..HIGH, or one NUMBER for that much on each side of zero.
data Command {
  out: cli.File?,  // where to save the SVG, in place of standard output
  options: Options,
  report_options: ReportOptions,
}

Command is cli.Cli { out as "-o --out FILE" }

fn main() -> u8 {
  command = cli.read<Command>("torture") catch e { return cli.report(e) }
  check_one_target_list(Env.args()) catch bad { return refuse(bad) }
  setup = command.options.setup() catch bad { return refuse(bad) }
  criteria = command.report_options.criteria(setup) catch bad { return refuse(bad) }

  if command.out is some(out) {
    check_can_save(out.path()) catch e { return io.report(1, "torture: {e}") }
  }

  if criteria is some(given) {
    return write_report(report.judge(setup, given), command.out?.path())
  }

  recording = record(setup, max_columns)
  picture = plot.svg(recording)
  io.save_or_print(command.out?.path(), add => add(picture)) catch e {
    return io.report(1, "torture: {e}")
  }

  print_summary(recording)
  0
}

fn refuse(bad: BadOption) -> u8 {
  io.report(2, "torture: {system.unquoted_line("{bad.name} {bad.problem}")}")
}

// A report can take hours, so losing one of its outputs doesn't stop the others.
fn write_report(judged: Report, out: Path?) -> u8 {
  // Rule 8, as far as the exit code. A verdict is given exactly when nothing was lost.
  claim result
    == if io.write_stdout never failed and io.save_or_print never failed {
      if judged.passes() { 0 } else { 3 }
    } else {
      1
    }

  // Rule 9: the picture is drawn from the very setup that gave the worst seed its figures.
  claim before plot.svg(drawn) {
    identical(
      drawn.setup,
      judged.measurements[judged.worst_seed - judged.setup.disturbance.seed].setup,
    )
  }

  var exit_code: u8 = if judged.passes() { 0 } else { 3 }
  io.write_stdout(report_text.render(judged)) catch e { exit_code = io.report(1, "torture: {e}") }

  recording = record(judged.setup.with_seed(judged.worst_seed), max_columns)
  if out is some(path) {
    picture = plot.svg(recording)
    io.save_or_print(path, add => add(picture)) catch e { exit_code = io.report(1, "torture: {e}") }
  }

  print_summary(recording)
  exit_code
}

fn print_summary(recording: Recording) {
  lines = summary.settings(recording.setup).lines() + summary.results(recording)
  io.print_error(lines.join("\n"))
}

type Abandoned {}

// A run can take hours, so this begins a save beforehand and abandons it, which changes nothing.
// Keeping the save open through the run would leave its temporary file behind at Ctrl-C.
fn check_can_save(path: Path) {
  // A pipe's reader would take the abandoned save for the end of the picture.
  if io.stat(path)?.kind == :pipe { return }
  io.save_or_print(path, _ => fail Abandoned {}) catch Abandoned(_) {}
}
