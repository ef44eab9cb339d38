// These tests run the real main on a simulated machine.
import server/scenarios { CommandResult, read_file, run_command }

pub fn with_tool(scene: fn()) { scenarios.run(main, autostart: false, scene) }

// With this motor, each step adds what was sent to the speed, so a run can be worked by hand.
const unloaded_motor = "--signal-format Q16.0 --load 0 --friction 0 --inertia 0.1 --rate 10"
const proportional_only = "{unloaded_motor} --ki 0 --kb 0 --clamp 0"

// The loop that README.md judges, and the limits that it holds it to.
const readme_loop = "--target 0.8,0.3 --steps 2000 --load 0.6"
const readme_limits = "--seeds 20 --band 0.1 --max-overshoot 0.09 --max-settling 300ms"

// README.md's drive that only pushes.
const pushing_drive = "--gain-format Q4.12 --kp 2.5 --ki raw:164 --kb 0.02 --signal-format Q16.0 "
  + "--clamp 0..800 --output-range 0..1000 --target 3000,1200,2400 --inertia 0.08 "
  + "--load 300 --friction 600 --slowness 1.5s --seed 3 --rate 10000 --steps 60000"

// Also checks that the summary and the picture are those of a plain run of the worst seed.
fn expect_report(setup: Str, judging: Str, exit_code: u8, lines: Str, summary_has: Str = "") {
  with_tool(() => {
    worst_seed = lines.trim_end().cut_last(' ').1 else panic("a report ends with its worst seed")
    plain = run_command("{setup} --seed {worst_seed}")
    expect plain.stderr.contains(summary_has)
    expected = CommandResult { exit_code, stdout: lines, stderr: plain.stderr }
    expect run_command("{setup} --report {judging}") == expected
    expect run_command("{setup} --report {judging} -o worst.svg") == expected
    expect read_file("worst.svg") == plain.stdout
  })
}

test "a figure that equals its limit passes" with scenarios {
  expect_report(
    "{proportional_only} --kp 1.5 --output-range 1000 --target 100,20 --steps 13",
    "--band 7 --max-overshoot 50 --max-settling 400ms --max-held-error 13",
    exit_code: 0,
    lines: """
      Target 1: overshoot 50, seed 1
      Target 1: settling 0.4 s, seed 1
      Target 1: held error 13, seed 1
      Target 2: overshoot 41, seed 1
      Target 2: settling 0.4 s, seed 1
      Target 2: held error 11, seed 1
      PASS: 0 of 1 failed, worst seed 1

      """,
  )
}

test "seeds that tie are reported by the lowest" with scenarios {
  expect_report(
    "{proportional_only} --kp 1.5 --output-range 1000 --target 100,20 --steps 13 --seed 5",
    "--band 3 --max-overshoot 49 --seeds 3",
    exit_code: 3,
    lines: """
      Target 1: overshoot 50, seed 5, FAIL
      Target 1: settling never, seed 5, FAIL
      Target 1: held error 13, seed 5
      Target 2: overshoot 41, seed 5
      Target 2: settling never, seed 5, FAIL
      Target 2: held error 11, seed 5
      FAIL: 3 of 3 failed, worst seed 5

      """,
  )
}

test "a tuning with weak anti-windup fails on two seeds of twenty" with scenarios {
  expect_report("{readme_loop} --kb 0.02", readme_limits, exit_code: 3, lines: """
    Target 1: overshoot 0.10435, seed 18, FAIL
    Target 1: settling 0.275 s, seed 9
    Target 1: held error 0.045929, seed 5
    Target 2: overshoot 0.095596, seed 2, FAIL
    Target 2: settling 0.106 s, seed 17
    Target 2: held error 0.046371, seed 17
    FAIL: 2 of 20 failed, worst seed 18

    """)
}

test "the same tuning passes with stronger anti-windup" with scenarios {
  expect_report("{readme_loop} --kb 0.1", readme_limits, exit_code: 0, lines: """
    Target 1: overshoot 0.045929, seed 5
    Target 1: settling 0.276 s, seed 9
    Target 1: held error 0.045929, seed 5
    Target 2: overshoot 0.046066, seed 9
    Target 2: settling 0.109 s, seed 17
    Target 2: held error 0.046371, seed 17
    PASS: 0 of 20 failed, worst seed 17

    """)
}

test "a target that never settles fails" with scenarios {
  expect_report(
    pushing_drive,
    "--seeds 5 --band 30 --max-held-error 40 --max-settling 450ms",
    exit_code: 3,
    lines: """
      Target 1: overshoot 91, seed 7
      Target 1: settling 0.4086 s, seed 6
      Target 1: held error 13, seed 3
      Target 2: overshoot 70, seed 6
      Target 2: settling never, seed 4, FAIL
      Target 2: held error 70, seed 4, FAIL
      Target 3: overshoot 185, seed 4
      Target 3: settling 0.4136 s, seed 4
      Target 3: held error 13, seed 3
      FAIL: 2 of 5 failed, worst seed 4

      """,
  )
}

test "a clipped step fails with no limits given" with scenarios {
  expect_report(
    "--signal-format Q1.15 --target 0,0.95 --steps 2000 --load 0.6 --kb 0",
    "--band 0.1 --seeds 4",
    exit_code: 3,
    lines: """
      Target 1: overshoot 0.034058, seed 2
      Target 1: settling 0 s, seed 1
      Target 1: held error 0.034058, seed 2
      Target 2: overshoot 0.049957, seed 1
      Target 2: settling 0.282 s, seed 2
      Target 2: held error 0.035461, seed 1
      Target 2: clipped steps 219, seed 1, FAIL
      FAIL: 3 of 4 failed, worst seed 1

      """,
  )
}

// The speeds are 0 and then 2^31 - 1 or more, so the distance is the widest that words allow.
test "a report's large numbers are whole, and have no commas" with scenarios {
  expect_report(
    "--signal-format Q32.0 --clamp 0 --output-range 2147483647..2147483647 --target -2147483648 "
      + "--inertia 1 --load 0 --friction 0 --slowness 1s --rate 1 --steps 1002 --seed 1000",
    "--band 0 --seeds 2",
    exit_code: 3,
    lines: """
      Target 1: overshoot 0, seed 1000
      Target 1: settling never, seed 1000, FAIL
      Target 1: held error 4294967295, seed 1000
      Target 1: clipped steps 1000, seed 1000, FAIL
      FAIL: 2 of 2 failed, worst seed 1000

      """,
  )
}

test "the line about the signals ends with the drive, in the summary and the picture"
    with scenarios {
  (options, line) = each(
    (
      "--signal-format Q16.0 --clamp 0..800 --output-range 0..1000 --target 500 --resolution 125",
      "Signals in Q16.0: clamp 0 to 800, output 0 to 1000, resolution 125, levels 0 to 1000",
    ),
    (
      "--resolution 0.1",
      "Signals in Q16.16: clamp -0.8 to 0.8, output -0.95 to 0.95, resolution 0.10001, "
        + "levels -0.90005 to 0.90005",
    ),
    (
      "--resolution raw:1",
      "Signals in Q16.16: clamp -0.8 to 0.8, output -0.95 to 0.95, resolution 0.000015259, "
        + "levels -0.95 to 0.95",
    ),
    (
      "--output-range 0.901 --resolution 0.3",
      "Signals in Q16.16: clamp -0.8 to 0.8, output -0.901 to 0.901, resolution 0.3, "
        + "levels -0.90001 to 0.90001",
    ),
    (
      "--output-range 0.9 --resolution raw:19660",
      "Signals in Q16.16: clamp -0.8 to 0.8, output -0.89999 to 0.89999, resolution 0.29999, "
        + "levels -0.89996 to 0.89996",
    ),
  )

  with_tool(() => {
    result = run_command("--steps 20 {options}")
    expect result.exit_code == 0 and result.stderr.lines()[1] == line
    expect result.stdout.contains(">{line}</text>")
  })
}

test "a resolution of raw:1 changes nothing else in the picture or the summary" with scenarios {
  with_tool(() => {
    plain = run_command("--steps 500")
    finest = run_command("--steps 500 --resolution raw:1")
    drive = ", resolution 0.000015259, levels -0.95 to 0.95"
    expect finest.stdout.replace(drive, "") == plain.stdout
    expect finest.stderr.replace(drive, "") == plain.stderr
  })
}

test "a coarse drive stops short of its target, from either side" with scenarios {
  expect_report(
    "{proportional_only} --kp 0.5 --output-range 1000 --resolution 10 --target 100,0 --steps 12",
    "--band 0",
    exit_code: 0,
    lines: """
      Target 1: overshoot 0, seed 1
      Target 1: settling 0.4 s, seed 1
      Target 1: held error 10, seed 1
      Target 2: overshoot 0, seed 1
      Target 2: settling 0.4 s, seed 1
      Target 2: held error 10, seed 1
      PASS: 0 of 1 failed, worst seed 1

      """,
    summary_has: "output -1000 to 1000, resolution 10",
  )
}

test "a coarse drive that stops outside the band never settles" with scenarios {
  expect_report(
    "{proportional_only} --kp 0.5 --output-range 1000 --resolution raw:20 --target 95 --steps 8",
    "--band 10",
    exit_code: 3,
    lines: """
      Target 1: overshoot 0, seed 1
      Target 1: settling never, seed 1, FAIL
      Target 1: held error 15, seed 1
      FAIL: 1 of 1 failed, worst seed 1

      """,
    summary_has: "resolution 20",
  )
}

test "saturation and the integrator follow the command before it's rounded" with scenarios {
  expect_report(
    "{unloaded_motor} --kp 0.5 --ki 0.25 --kb 1 --clamp 100 --output-range 75 --resolution 25 "
      + "--target 104 --steps 16",
    "--band 10",
    exit_code: 0,
    lines: """
      Target 1: overshoot 46, seed 1
      Target 1: settling 0.6 s, seed 1
      Target 1: held error 4, seed 1
      PASS: 0 of 1 failed, worst seed 1

      """,
    summary_has: "Saturated on 1 of 16 steps",
  )
}

test "a tuning that passes on a fine drive can fail on a coarse one" with scenarios {
  expect_report(
    "{readme_loop} --kb 0.1 --output-range 1 --resolution 0.25",
    "--seeds 20 --band 0.1 --max-overshoot 0.09 --max-held-error 0.05",
    exit_code: 3,
    lines: """
      Target 1: overshoot 0.050552, seed 5
      Target 1: settling 0.246 s, seed 9
      Target 1: held error 0.050552, seed 5, FAIL
      Target 2: overshoot 0.050812, seed 9
      Target 2: settling 0.102 s, seed 17
      Target 2: held error 0.051651, seed 17, FAIL
      FAIL: 3 of 20 failed, worst seed 17

      """,
    summary_has: "resolution 0.25",
  )
}

test "a resolution of raw:1 gives the report that no resolution does" with scenarios {
  expect_report(
    "{readme_loop} --kb 0.1 --resolution raw:1",
    readme_limits,
    exit_code: 0,
    lines: """
      Target 1: overshoot 0.045929, seed 5
      Target 1: settling 0.276 s, seed 9
      Target 1: held error 0.045929, seed 5
      Target 2: overshoot 0.046066, seed 9
      Target 2: settling 0.109 s, seed 17
      Target 2: held error 0.046371, seed 17
      PASS: 0 of 20 failed, worst seed 17

      """,
    summary_has: "resolution",
  )
}

test "a drive that only pushes, with nine levels" with scenarios {
  expect_report(
    "{pushing_drive} --resolution 125",
    "--band 30",
    exit_code: 0,
    lines: """
      Target 1: overshoot 53, seed 3
      Target 1: settling 0.3593 s, seed 3
      Target 1: held error 17, seed 3
      Target 2: overshoot 58, seed 3
      Target 2: settling 0.3548 s, seed 3
      Target 2: held error 16, seed 3
      Target 3: overshoot 89, seed 3
      Target 3: settling 0.1707 s, seed 3
      Target 3: held error 17, seed 3
      PASS: 0 of 1 failed, worst seed 3

      """,
    summary_has: "output 0 to 1000, resolution 125",
  )
}

// Worked by hand. The command is always at its limit of 95, and the motor gets 90 and not 100.
test "a saturated command isn't rounded out of the output range" with scenarios {
  expect_report(
    "{proportional_only} --kp 1 --output-range 95 --resolution 10 --target {each(1000, -1000)} "
      + "--steps 2",
    "--band 1000",
    exit_code: 0,
    lines: """
      Target 1: overshoot 0, seed 1
      Target 1: settling 0 s, seed 1
      Target 1: held error 910, seed 1
      PASS: 0 of 1 failed, worst seed 1

      """,
    summary_has: "Saturated on 2 of 2 steps",
  )
}

// The last of 4,000 steps happens to be inside the band, and the last of 4,001 is outside it.
test "a loop that hunts for ever fails, wherever the run stops" with scenarios {
  expect_report(
    "--target 0.53 --load 0 --friction 0 --inertia 0.01 --kp 30 --output-range 1 --resolution 1 "
      + "--steps {each(4000, 4001)}",
    "--band 0.04",
    exit_code: 3,
    lines: """
      Target 1: overshoot 0.070007, seed 1
      Target 1: settling never, seed 1, FAIL
      Target 1: held error 0.070007, seed 1
      FAIL: 1 of 1 failed, worst seed 1

      """,
    summary_has: "resolution 1, levels -1 to 1",
  )
}

// Worked by hand. The speeds are 0, 150, 75, 113 and 93, so only the last is inside the band.
test "the last quarter of a share of five steps has two" with scenarios {
  expect_report(
    "{proportional_only} --kp 1.5 --output-range 1000 --target 100 --steps 5",
    "--band 7",
    exit_code: 3,
    lines: """
      Target 1: overshoot 50, seed 1
      Target 1: settling never, seed 1, FAIL
      Target 1: held error 25, seed 1
      FAIL: 1 of 1 failed, worst seed 1

      """,
  )
}

// The load has already pushed the speed to 0.539 when the target steps up to 0.52.
test "overshoot counts after a small step up, though the speed was already past it" with scenarios {
  expect_report(
    "--target 0.5,0.52 --steps 2000 --seed 17",
    "--band 0.1 --max-overshoot 0.12",
    exit_code: 3,
    lines: """
      Target 1: overshoot 0.11574, seed 17
      Target 1: settling never, seed 17, FAIL
      Target 1: held error 0.22954, seed 17
      Target 2: overshoot 0.25458, seed 17, FAIL
      Target 2: settling 0.411 s, seed 17
      Target 2: held error 0.094193, seed 17
      FAIL: 1 of 1 failed, worst seed 17

      """,
  )
}

test "both sides of a repeated target count as overshoot" with scenarios {
  expect_report(
    "{proportional_only} --kp 1.5 --output-range 1000 --target 100,100,95 --steps 15",
    "--band 15",
    exit_code: 0,
    lines: """
      Target 1: overshoot 50, seed 1
      Target 1: settling 0.3 s, seed 1
      Target 1: held error 25, seed 1
      Target 2: overshoot 4, seed 1
      Target 2: settling 0 s, seed 1
      Target 2: held error 1, seed 1
      Target 3: overshoot 2, seed 1
      Target 3: settling 0 s, seed 1
      Target 3: held error 1, seed 1
      PASS: 0 of 1 failed, worst seed 1

      """,
  )
}

// At this rate, the run is a quarter as long as the load's slowness.
const brief_run = "--target 0.1 --rate 20000 --load 2"

test "a report that met little of the load says so, and still passes" with scenarios {
  expect_report(brief_run, "--band 0.1 --max-held-error 0.05", exit_code: 0, lines: """
    Target 1: overshoot 0.048798, seed 1
    Target 1: settling 0 s, seed 1
    Target 1: held error 0.0063477, seed 1
    Load: reached only 0.77194 of 2
    PASS: 0 of 1 failed, worst seed 1

    """)
}

test "more seeds meet more of the load" with scenarios {
  expect_report(brief_run, "--band 0.1 --max-held-error 0.05 --seeds 3", exit_code: 0, lines: """
    Target 1: overshoot 0.079712, seed 3
    Target 1: settling 0 s, seed 1
    Target 1: held error 0.013824, seed 3
    Load: reached only 1.1001 of 2
    PASS: 0 of 3 failed, worst seed 3

    """)
}

// Three levels are 58,983 words, and the range ends at 58,982.
test "a drive that has lost its top level shows the levels that are left" with scenarios {
  expect_report(
    "{readme_loop} --kb 0.1 --resolution 0.3 --output-range 0.9",
    "--seeds 20 --band 0.1 --max-held-error 0.1",
    exit_code: 3,
    lines: """
      Target 1: overshoot 0.061844, seed 17
      Target 1: settling 0.555 s, seed 19
      Target 1: held error 0.17551, seed 9, FAIL
      Target 2: overshoot 0.055206, seed 12
      Target 2: settling 0.371 s, seed 17
      Target 2: held error 0.055542, seed 17
      FAIL: 2 of 20 failed, worst seed 9

      """,
    summary_has: "output -0.89999 to 0.89999, resolution 0.3, levels -0.60001 to 0.60001\n",
  )
}
