// What --resolution does to a run and a report, and how its levels are shown.
import server/scenarios { run_command }
import ../main {
  expect_report, proportional_only, pushing_drive, readme_limits, readme_loop, unloaded_motor,
  with_tool,
}

test "a coarse drive stops short of its target, from either side" with scenarios {
  expect_report(
    "{proportional_only} --kp 0.5 --output-range 1000 --resolution 10 --target 100,0 --steps 12",
    "--band 0",
    exit_code: 0,
    lines: """
      Target 1: overshoot 0, seed 1
      Target 1: settling 0.4 s, seed 1
      Target 1: held error 10, seed 1
      Target 2: overshoot 0, seed 1
      Target 2: settling 0.4 s, seed 1
      Target 2: held error 10, seed 1
      PASS: 0 of 1 failed, worst seed 1

      """,
    summary_has: "output -1000 to 1000, resolution 10",
  )
}

test "a coarse drive that stops outside the band never settles" with scenarios {
  expect_report(
    "{proportional_only} --kp 0.5 --output-range 1000 --resolution raw:20 --target 95 --steps 8",
    "--band 10",
    exit_code: 3,
    lines: """
      Target 1: overshoot 0, seed 1
      Target 1: settling never, seed 1, FAIL
      Target 1: held error 15, seed 1
      FAIL: 1 of 1 failed, worst seed 1

      """,
    summary_has: "resolution 20",
  )
}

test "saturation and the integrator follow the command before it's rounded" with scenarios {
  expect_report(
    "{unloaded_motor} --kp 0.5 --ki 0.25 --kb 1 --clamp 100 --output-range 75 --resolution 25 "
      + "--target 104 --steps 16",
    "--band 10",
    exit_code: 0,
    lines: """
      Target 1: overshoot 46, seed 1
      Target 1: settling 0.6 s, seed 1
      Target 1: held error 4, seed 1
      PASS: 0 of 1 failed, worst seed 1

      """,
    summary_has: "Saturated on 1 of 16 steps",
  )
}

// Worked by hand. The command is always at its limit of 95, and the motor gets 90 and not 100.
test "a saturated command isn't rounded out of the output range" with scenarios {
  expect_report(
    "{proportional_only} --kp 1 --output-range 95 --resolution 10 --target {each(1000, -1000)} "
      + "--steps 2",
    "--band 1000",
    exit_code: 0,
    lines: """
      Target 1: overshoot 0, seed 1
      Target 1: settling 0 s, seed 1
      Target 1: held error 910, seed 1
      PASS: 0 of 1 failed, worst seed 1

      """,
    summary_has: "Saturated on 2 of 2 steps",
  )
}

test "a lopsided range holds each direction to its own last level" with scenarios {
  expect_report(
    "{proportional_only} --kp 1 --output-range -95..45 --resolution 10 --target -270,-100 "
      + "--steps 14",
    "--band 0",
    exit_code: 0,
    lines: """
      Target 1: overshoot 0, seed 1
      Target 1: settling 0.3 s, seed 1
      Target 1: held error 0, seed 1
      Target 2: overshoot 0, seed 1
      Target 2: settling 0.5 s, seed 1
      Target 2: held error 50, seed 1
      PASS: 0 of 1 failed, worst seed 1

      """,
    summary_has: "resolution 10, levels -90 to 40",
  )
}

test "a tuning that passes on a fine drive can fail on a coarse one" with scenarios {
  expect_report(
    "{readme_loop} --kb 0.1 --output-range 1 --resolution 0.25",
    "--seeds 20 --band 0.1 --max-overshoot 0.09 --max-held-error 0.05",
    exit_code: 3,
    lines: """
      Target 1: overshoot 0.050552, seed 5
      Target 1: settling 0.246 s, seed 9
      Target 1: held error 0.050552, seed 5, FAIL
      Target 2: overshoot 0.050812, seed 9
      Target 2: settling 0.102 s, seed 17
      Target 2: held error 0.051651, seed 17, FAIL
      FAIL: 3 of 20 failed, worst seed 17

      """,
    summary_has: "resolution 0.25",
  )
}

test "a drive that only pushes, with nine levels" with scenarios {
  expect_report(
    "{pushing_drive} --resolution 125",
    "--band 30",
    exit_code: 0,
    lines: """
      Target 1: overshoot 53, seed 3
      Target 1: settling 0.3593 s, seed 3
      Target 1: held error 17, seed 3
      Target 2: overshoot 58, seed 3
      Target 2: settling 0.3548 s, seed 3
      Target 2: held error 16, seed 3
      Target 3: overshoot 89, seed 3
      Target 3: settling 0.1707 s, seed 3
      Target 3: held error 17, seed 3
      PASS: 0 of 1 failed, worst seed 3

      """,
    summary_has: "output 0 to 1000, resolution 125",
  )
}

test "a resolution of raw:1 changes nothing else in the picture or the summary" with scenarios {
  with_tool(() => {
    plain = run_command("--steps 500")
    finest = run_command("--steps 500 --resolution raw:1")
    drive = ", resolution 0.000015259, levels -0.95 to 0.95"
    expect finest.stdout.replace(drive, "") == plain.stdout
    expect finest.stderr.replace(drive, "") == plain.stderr
  })
}

test "a resolution of raw:1 gives the report that no resolution does" with scenarios {
  expect_report(
    "{readme_loop} --kb 0.1 --resolution raw:1",
    readme_limits,
    exit_code: 0,
    lines: """
      Target 1: overshoot 0.045929, seed 5
      Target 1: settling 0.276 s, seed 9
      Target 1: held error 0.045929, seed 5
      Target 2: overshoot 0.046066, seed 9
      Target 2: settling 0.109 s, seed 17
      Target 2: held error 0.046371, seed 17
      PASS: 0 of 20 failed, worst seed 17

      """,
    summary_has: "resolution",
  )
}

test "the line about the signals ends with the drive, in the summary and the picture"
    with scenarios {
  (options, line) = each(
    (
      "--signal-format Q16.0 --clamp 0..800 --output-range 0..1000 --target 500 --resolution 125",
      "Signals in Q16.0: clamp 0 to 800, output 0 to 1000, resolution 125, levels 0 to 1000",
    ),
    (
      "--resolution 0.1",
      "Signals in Q16.16: clamp -0.8 to 0.8, output -0.95 to 0.95, resolution 0.10001, "
        + "levels -0.90005 to 0.90005",
    ),
    (
      "--resolution raw:1",
      "Signals in Q16.16: clamp -0.8 to 0.8, output -0.95 to 0.95, resolution 0.000015259, "
        + "levels -0.95 to 0.95",
    ),
    (
      "--output-range 0.901 --resolution 0.3",
      "Signals in Q16.16: clamp -0.8 to 0.8, output -0.901 to 0.901, resolution 0.3, "
        + "levels -0.90001 to 0.90001",
    ),
    (
      "--output-range 0.9 --resolution raw:19660",
      "Signals in Q16.16: clamp -0.8 to 0.8, output -0.89999 to 0.89999, resolution 0.29999, "
        + "levels -0.89996 to 0.89996",
    ),
  )

  with_tool(() => {
    result = run_command("--steps 20 {options}")
    expect result.exit_code == 0 and result.stderr.lines()[1] == line
    expect result.stdout.contains(">{line}</text>")
  })
}

// Three levels are 58,983 words, and the range ends at 58,982.
test "a drive that has lost its top level shows the levels that are left" with scenarios {
  expect_report(
    "{readme_loop} --kb 0.1 --resolution 0.3 --output-range 0.9",
    "--seeds 20 --band 0.1 --max-held-error 0.1",
    exit_code: 3,
    lines: """
      Target 1: overshoot 0.061844, seed 17
      Target 1: settling 0.555 s, seed 19
      Target 1: held error 0.17551, seed 9, FAIL
      Target 2: overshoot 0.055206, seed 12
      Target 2: settling 0.371 s, seed 17
      Target 2: held error 0.055542, seed 17
      FAIL: 2 of 20 failed, worst seed 9

      """,
    summary_has: "output -0.89999 to 0.89999, resolution 0.3, levels -0.60001 to 0.60001\n",
  )
}
