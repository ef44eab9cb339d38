// What the tests in end_to_end/ share. They run the real main on a simulated machine.
import server/scenarios { CommandResult, read_file, run_command }

pub fn with_tool(scene: fn()) { scenarios.run(main, autostart: false, scene) }

// With this motor, each step adds what was sent to the speed, so a run can be worked by hand.
pub const unloaded_motor = "--signal-format Q16.0 --load 0 --friction 0 --inertia 0.1 --rate 10"
pub const proportional_only = "{unloaded_motor} --ki 0 --kb 0 --clamp 0"

// The loop that README.md judges, and the limits that it holds it to.
pub const readme_loop = "--target 0.8,0.3 --steps 2000 --load 0.6"
pub const readme_limits = "--seeds 20 --band 0.1 --max-overshoot 0.09 --max-settling 300ms"

// README.md's drive that only pushes.
pub const pushing_drive =
  "--gain-format Q4.12 --kp 2.5 --ki raw:164 --kb 0.02 --signal-format Q16.0 "
    + "--clamp 0..800 --output-range 0..1000 --target 3000,1200,2400 --inertia 0.08 "
    + "--load 300 --friction 600 --slowness 1.5s --seed 3 --rate 10000 --steps 60000"

// Checks a report's lines and exit code, and that its summary and picture are those of a plain run
// of the worst seed.
pub fn expect_report(setup: Str, judging: Str, exit_code: u8, lines: Str, summary_has: Str = "") {
  with_tool(() => {
    worst_seed = lines.trim_end().cut_last(' ').1 else panic("a report ends with its worst seed")
    plain = run_command("{setup} --seed {worst_seed}")
    expect plain.stderr.contains(summary_has)
    expected = CommandResult { exit_code, stdout: lines, stderr: plain.stderr }
    expect run_command("{setup} --report {judging}") == expected
    expect run_command("{setup} --report {judging} -o worst.svg") == expected
    expect read_file("worst.svg") == plain.stdout
  })
}
