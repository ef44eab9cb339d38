import cli
import io
import system
import ./options { Options }
import ./plot
import ./recording
import ./summary

// That's five to a pixel, so there's detail to zoom in on, and the file stays small.
const max_columns = 5000

// Runs a fixed-point PI speed loop against a wandering load and friction, and draws it as SVG.
// A NUMBER is a value, such as 0.5, or a word in its Q format, such as raw:16384.
// A RANGE is LOW..HIGH, or one NUMBER for that much on each side of zero.
data Command {
  out: cli.File?,  // where to save the SVG, in place of standard output
  options: Options,
}

Command is cli.Cli { out as "-o --out FILE" }

fn main() -> u8 {
  command = cli.read<Command>("torture") catch e { return cli.report(e) }
  setup = command.options.setup() catch bad {
    return io.report(2, "torture: {system.unquoted_line("{bad.name} {bad.problem}")}")
  }

  if command.out is some(out) {
    check_can_save(out.path()) catch e { return io.report(1, "torture: {e}") }
  }

  run = recording.record(setup, max_columns)
  picture = plot.svg(run)
  io.save_or_print(command.out?.path(), add => add(picture)) catch e {
    return io.report(1, "torture: {e}")
  }

  io.print_error((summary.settings(setup) + summary.findings(run)).join("\n"))
  0
}

type Abandoned {}

// A run can take hours, so this begins a save beforehand and abandons it, which changes nothing.
// Keeping the save open through the run would leave its temporary file behind at Ctrl-C.
fn check_can_save(path: Path) {
  // A pipe's reader would take the abandoned save for the end of the picture.
  if io.stat(path)?.kind == :pipe { return }
  io.save_or_print(path, _ => fail Abandoned {}) catch Abandoned(_) {}
}
