# Noisy load torture test

Runs a fixed-point PI speed controller with back-calculation anti-windup against a load torque and a friction that wander smoothly. It draws the target and actual speed, the command, the integrator and the load as one SVG, and marks every step where the output saturated.

## Running it
    stet build                                 # writes tmp/main
    tmp/main -o tmp/default.svg                # a per-unit loop, in Q16.16
    tmp/main --kb 0 --seed 7 > tmp/windup.svg  # no anti-windup, under another load

This is a drive that only pushes, with speeds in whole rpm, a command in PWM counts and gains in Q4.12:

    tmp/main --gain-format Q4.12 --kp 2.5 --ki raw:164 --kb 0.02 \
      --signal-format Q16.0 --clamp 0..800 --output-range 0..1000 --target 3000,1200,2400 \
      --inertia 0.08 --load 300 --friction 600 --slowness 1.5s --seed 3 \
      --rate 10000 --steps 60000 -o tmp/drive.svg

`--help` lists the options and their defaults. A summary goes to standard error. The exit code is 2 for a bad option, and 1 if the picture can't be written.

- **Formats.** Qm.n has m bits before the point, counting the sign, and at most 32 bits in all. So 16-bit "Q15" is `Q1.15`.
- **Numbers.** Write a value, which is rounded to the nearest word, or the word itself, as in `raw:164`.
- **Units** are yours to choose. The command, the load and the friction are torques in one unit. The inertia is the seconds that a torque of 1 takes to add 1 to the speed, so N·m, rad/s and kg·m² work together.
- **Long runs.** Above 5,000 steps, several steps share a column of the picture. It shows their extremes, and is marked if any of them saturated. The summary's counts stay exact. A minute runs about 300 million steps, in a few megabytes.

## One step
`n` is the number of fraction bits in the gains, and `>>` rounds half away from zero. `ki` and `kb` apply once a step, so divide a per-second gain by `--rate`.

    error      = target - speed
    integrator = clamp(integrator + (ki * error >> n))
    demand     = (kp * error >> n) + integrator
    command    = demand, held to the output range
    integrator = clamp(integrator - (kb * (demand - command) >> n))

If the last product wouldn't fit in 64 bits, it would cross the whole clamp. The controller sees that before it multiplies, and goes straight to the clamp's edge. Firmware needs the same test at such gains.

## What's proved
For all gains, limits and speeds that fit in 32 bits:
- After every step, the integrator is inside its clamp, and the command is inside the output range.
- The controller gives exactly the results above, as if its integers had no limit. So saturation reduces the integrator by the excess times `kb`, as far as the clamp allows.
- Back-calculation never winds the integrator further up, and does nothing while the output is in range.
- Nothing in the controller overflows 64 bits.
- The controller's right shifts round to the nearest integer, with a half going away from zero.

## What's only tested
- Reading the options, and rounding them to words. Their ranges are checked at run time.
- The motor, that it gets the controller's command, and that the load and the friction are smooth and within their strengths.
- That the picture shows each step's values, and marks each saturated step. Joining marked columns into bars is proved to lose none and add none, but the rest is tested by reading the SVG back.
- The summary's figures.
- That the same options and seed give the same bytes.
