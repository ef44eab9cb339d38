import cli
import io
import system
import ./options { Options }
import ./recording
import ./summary

const max_columns = 5000

fn main() -> u8 {
  chosen = cli.read<Options>("torture") catch e { return cli.report(e) }
  setup = chosen.setup() catch bad {
    return io.report(2, "torture: {system.unquoted_line("{bad.name} {bad.problem}")}")
  }

  run = recording.record(setup, max_columns)
  io.print_error((summary.settings(setup) + summary.findings(run)).join("\n"))
  0
}
