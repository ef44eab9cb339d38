// A run without --report: its summary, and what the command puts in its picture.
import server/scenarios { run_command }
import ../main { with_tool }

// Worked by hand. The speed is 0, 1, 2, 3 and 4, so the errors are 4, 3, 2, 1 and 0. The loop wants
// 6, 3, 2, 1 and 0, and the integrator ends each step at -3, -2, -1, 0 and 0.
const by_hand = "--gain-format Q8.8 --kp 1 --ki 1 --kb 1 --signal-format Q8.0 --clamp -3..2 "
  + "--output-range 1 --target 4 --inertia 1 --load 0 --friction 0 --slowness 2s --rate 1 --steps 5"

test "a run that was worked by hand" with scenarios {
  with_tool(() => {
    result = run_command(by_hand)
    expect result.exit_code == 0
    expect result.stderr == """
      Gains in Q8.8: kp 1 (raw 256), ki 1 (raw 256), kb 1 (raw 256)
      Signals in Q8.0: clamp -3 to 2, output -1 to 1
      Motor: inertia 1, load up to 0, friction up to 0, slowness 2 s, seed 1
      Saturated on 3 of 5 steps at 1 Hz: 3 high, 0 low
      Integrator: -3 to 0, at its clamp on 1 step
      Speed error: 2.4495 RMS

      """
  })
}

// Rule 7. A change that fails this gives another run for options that a developer has saved.
test "the defaults give the run that they always have" with scenarios {
  with_tool(() => {
    expect run_command("").stderr == """
      Gains in Q16.16: kp 6 (raw 393216), ki 0.10001 (raw 6554), kb 0.020004 (raw 1311)
      Signals in Q16.16: clamp -0.8 to 0.8, output -0.95 to 0.95
      Motor: inertia 0.15, load up to 1.3, friction up to 0.25, slowness 0.8 s, seed 1
      Saturated on 734 of 4,000 steps at 1000 Hz: 257 high, 477 low
      Integrator: -0.8 to 0.78856, at its clamp on 70 steps
      Speed error: 0.2231 RMS

      """
  })
}

test "a speed beyond the signal format is reported" with scenarios {
  with_tool(() => {
    expect run_command("--signal-format Q1.15 --load 5 --steps 500").stderr
      .contains("The speed was beyond Q1.15 on ")
    expect not run_command("--load 5 --steps 500").stderr.contains("beyond")

    // The command is always 1, so the speeds are 0, 1, 2 and so on, and Q2.0 ends at 1.
    ramp = "--signal-format Q2.0 --clamp 0 --output-range 1..1 --target 0 --inertia 1 "
      + "--load 0 --friction 0 --slowness 2s --rate 1"
    expect run_command("{ramp} --steps 3").stderr
      .ends_with("The speed was beyond Q2.0 on 1 step, and read as full scale\n")

    saved = run_command("{ramp} --steps 5 -o run.svg")
    expect saved.exit_code == 0 and saved.stdout == ""
    expect saved.stderr.contains("The speed was beyond Q2.0 on 3 steps")
  })
}

test "steps share a column only above 5,000 steps" with scenarios {
  with_tool(() => {
    expect not run_command("--steps 5000").stdout.contains("at a time")
    expect run_command("--steps 5001").stdout.contains("Drawn 2 steps at a time")
  })
}

test "the picture has each line of the summary" with scenarios {
  with_tool(() => {
    result = run_command("--signal-format Q1.15 --load 5 --steps 500")
    lines = result.stderr.trim_end().lines()
    expect lines.size == 7 and lines.all(line => result.stdout.contains(">{line}</text>"))
  })
}
