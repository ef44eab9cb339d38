// A report's lines and its verdict.
import server/scenarios
import ../main { expect_report, proportional_only, pushing_drive, readme_limits, readme_loop }

// ---- Limits and seeds

test "a tuning with weak anti-windup fails on two seeds of twenty" with scenarios {
  expect_report("{readme_loop} --kb 0.02", readme_limits, exit_code: 3, lines: """
    Target 1: overshoot 0.10435, seed 18, FAIL
    Target 1: settling 0.275 s, seed 9
    Target 1: held error 0.045929, seed 5
    Target 2: overshoot 0.095596, seed 2, FAIL
    Target 2: settling 0.106 s, seed 17
    Target 2: held error 0.046371, seed 17
    FAIL: 2 of 20 failed, worst seed 18

    """)
}

test "the same tuning passes with stronger anti-windup" with scenarios {
  expect_report("{readme_loop} --kb 0.1", readme_limits, exit_code: 0, lines: """
    Target 1: overshoot 0.045929, seed 5
    Target 1: settling 0.276 s, seed 9
    Target 1: held error 0.045929, seed 5
    Target 2: overshoot 0.046066, seed 9
    Target 2: settling 0.109 s, seed 17
    Target 2: held error 0.046371, seed 17
    PASS: 0 of 20 failed, worst seed 17

    """)
}

test "a figure that equals its limit passes" with scenarios {
  expect_report(
    "{proportional_only} --kp 1.5 --output-range 1000 --target 100,20 --steps 13",
    "--band 7 --max-overshoot 50 --max-settling 400ms --max-held-error 13",
    exit_code: 0,
    lines: """
      Target 1: overshoot 50, seed 1
      Target 1: settling 0.4 s, seed 1
      Target 1: held error 13, seed 1
      Target 2: overshoot 41, seed 1
      Target 2: settling 0.4 s, seed 1
      Target 2: held error 11, seed 1
      PASS: 0 of 1 failed, worst seed 1

      """,
  )
}

test "limits are rounded to words and steps, and the last --band counts" with scenarios {
  expect_report(
    "{proportional_only} --kp 1.5 --output-range 1000 --target 100 --steps 8",
    "--band 1 --band 7 --max-overshoot 49.5 --max-settling 350ms",
    exit_code: 0,
    lines: """
      Target 1: overshoot 50, seed 1
      Target 1: settling 0.4 s, seed 1
      Target 1: held error 7, seed 1
      PASS: 0 of 1 failed, worst seed 1

      """,
  )
}

test "seeds that tie are reported by the lowest" with scenarios {
  expect_report(
    "{proportional_only} --kp 1.5 --output-range 1000 --target 100,20 --steps 13 --seed 5",
    "--band 3 --max-overshoot 49 --seeds 3",
    exit_code: 3,
    lines: """
      Target 1: overshoot 50, seed 5, FAIL
      Target 1: settling never, seed 5, FAIL
      Target 1: held error 13, seed 5
      Target 2: overshoot 41, seed 5
      Target 2: settling never, seed 5, FAIL
      Target 2: held error 11, seed 5
      FAIL: 3 of 3 failed, worst seed 5

      """,
  )
}

test "a clipped step fails with no limits given" with scenarios {
  expect_report(
    "--signal-format Q1.15 --target 0,0.95 --steps 2000 --load 0.6 --kb 0",
    "--band 0.1 --seeds 4",
    exit_code: 3,
    lines: """
      Target 1: overshoot 0.034058, seed 2
      Target 1: settling 0 s, seed 1
      Target 1: held error 0.034058, seed 2
      Target 2: overshoot 0.049957, seed 1
      Target 2: settling 0.282 s, seed 2
      Target 2: held error 0.035461, seed 1
      Target 2: clipped steps 219, seed 1, FAIL
      FAIL: 3 of 4 failed, worst seed 1

      """,
  )
}

// The speeds are 0 and then 2^31 - 1 or more, so the distance is the widest that words allow.
test "a report's large numbers are whole, and have no commas" with scenarios {
  expect_report(
    "--signal-format Q32.0 --clamp 0 --output-range 2147483647..2147483647 --target -2147483648 "
      + "--inertia 1 --load 0 --friction 0 --slowness 1s --rate 1 --steps 1002 --seed 1000",
    "--band 0 --seeds 2",
    exit_code: 3,
    lines: """
      Target 1: overshoot 0, seed 1000
      Target 1: settling never, seed 1000, FAIL
      Target 1: held error 4294967295, seed 1000
      Target 1: clipped steps 1000, seed 1000, FAIL
      FAIL: 2 of 2 failed, worst seed 1000

      """,
  )
}

// ---- Settling

test "a target that never settles fails" with scenarios {
  expect_report(
    pushing_drive,
    "--seeds 5 --band 30 --max-held-error 40 --max-settling 450ms",
    exit_code: 3,
    lines: """
      Target 1: overshoot 91, seed 7
      Target 1: settling 0.4086 s, seed 6
      Target 1: held error 13, seed 3
      Target 2: overshoot 70, seed 6
      Target 2: settling never, seed 4, FAIL
      Target 2: held error 70, seed 4, FAIL
      Target 3: overshoot 185, seed 4
      Target 3: settling 0.4136 s, seed 4
      Target 3: held error 13, seed 3
      FAIL: 2 of 5 failed, worst seed 4

      """,
  )
}

// The last of 4,000 steps happens to be inside the band, and the last of 4,001 is outside it.
test "a loop that hunts for ever fails, wherever the run stops" with scenarios {
  expect_report(
    "--target 0.53 --load 0 --friction 0 --inertia 0.01 --kp 30 --output-range 1 --resolution 1 "
      + "--steps {each(4000, 4001)}",
    "--band 0.04",
    exit_code: 3,
    lines: """
      Target 1: overshoot 0.070007, seed 1
      Target 1: settling never, seed 1, FAIL
      Target 1: held error 0.070007, seed 1
      FAIL: 1 of 1 failed, worst seed 1

      """,
    summary_has: "resolution 1, levels -1 to 1",
  )
}

// Worked by hand. The speeds are 0, 150, 75, 113 and 93, so only the last is inside the band.
test "the last quarter of a share of five steps has two" with scenarios {
  expect_report(
    "{proportional_only} --kp 1.5 --output-range 1000 --target 100 --steps 5",
    "--band 7",
    exit_code: 3,
    lines: """
      Target 1: overshoot 50, seed 1
      Target 1: settling never, seed 1, FAIL
      Target 1: held error 25, seed 1
      FAIL: 1 of 1 failed, worst seed 1

      """,
  )
}

// ---- Overshoot

// The load has already pushed the speed to 0.539 when the target steps up to 0.52.
test "overshoot counts after a small step up, though the speed was already past it" with scenarios {
  expect_report(
    "--target 0.5,0.52 --steps 2000 --seed 17",
    "--band 0.1 --max-overshoot 0.12",
    exit_code: 3,
    lines: """
      Target 1: overshoot 0.11574, seed 17
      Target 1: settling never, seed 17, FAIL
      Target 1: held error 0.22954, seed 17
      Target 2: overshoot 0.25458, seed 17, FAIL
      Target 2: settling 0.411 s, seed 17
      Target 2: held error 0.094193, seed 17
      FAIL: 1 of 1 failed, worst seed 17

      """,
  )
}

test "both sides of a repeated target count as overshoot" with scenarios {
  expect_report(
    "{proportional_only} --kp 1.5 --output-range 1000 --target 100,100,95 --steps 15",
    "--band 15",
    exit_code: 0,
    lines: """
      Target 1: overshoot 50, seed 1
      Target 1: settling 0.3 s, seed 1
      Target 1: held error 25, seed 1
      Target 2: overshoot 4, seed 1
      Target 2: settling 0 s, seed 1
      Target 2: held error 1, seed 1
      Target 3: overshoot 2, seed 1
      Target 3: settling 0 s, seed 1
      Target 3: held error 1, seed 1
      PASS: 0 of 1 failed, worst seed 1

      """,
  )
}

// ---- The line about the load

// At this rate, the run is a quarter as long as the load's slowness.
const brief_run = "--target 0.1 --rate 20000 --load 2"

test "a report that met little of the load says so, and still passes" with scenarios {
  expect_report(brief_run, "--band 0.1 --max-held-error 0.05", exit_code: 0, lines: """
    Target 1: overshoot 0.048798, seed 1
    Target 1: settling 0 s, seed 1
    Target 1: held error 0.0063477, seed 1
    Load: reached only 0.77194 of 2
    PASS: 0 of 1 failed, worst seed 1

    """)
}

test "more seeds meet more of the load" with scenarios {
  expect_report(brief_run, "--band 0.1 --max-held-error 0.05 --seeds 3", exit_code: 0, lines: """
    Target 1: overshoot 0.079712, seed 3
    Target 1: settling 0 s, seed 1
    Target 1: held error 0.013824, seed 3
    Load: reached only 1.1001 of 2
    PASS: 0 of 3 failed, worst seed 3

    """)
}

test "a report that fails also says that it met little of the load" with scenarios {
  expect_report(
    "--target -0.5,0.25 --rate 20000 --steps 8000 --load 2 --slowness 3s --seed 4",
    "--seeds 3 --band 0.05 --max-overshoot 0.05",
    exit_code: 3,
    lines: """
      Target 1: overshoot 0.071396, seed 6, FAIL
      Target 1: settling never, seed 5, FAIL
      Target 1: held error 0.28934, seed 5
      Target 2: overshoot 0.03627, seed 5
      Target 2: settling never, seed 4, FAIL
      Target 2: held error 0.71082, seed 4
      Load: reached only 1.0248 of 2
      FAIL: 3 of 3 failed, worst seed 4

      """,
  )
}
