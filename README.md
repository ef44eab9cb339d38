# Noisy load torture test

Runs a fixed-point PI speed controller with back-calculation anti-windup against a load torque and a friction that wander smoothly. It draws the target and actual speed, the command, the integrator and the load as one SVG, and marks every step where the output saturated.

## Running it
    stet build                                 # writes tmp/main
    tmp/main -o tmp/default.svg                # a per-unit loop, in Q16.16
    tmp/main --kb 0 --seed 7 > tmp/windup.svg  # no anti-windup, under another load

This is a drive that only pushes, with speeds in whole rpm, a command in PWM counts and gains in Q4.12:

    tmp/main --gain-format Q4.12 --kp 2.5 --ki raw:164 --kb 0.02 \
      --signal-format Q16.0 --clamp 0..800 --output-range 0..1000 --target 3000,1200,2400 \
      --inertia 0.08 --load 300 --friction 600 --slowness 1.5s --seed 3 \
      --rate 10000 --steps 60000 -o tmp/drive.svg

`--help` lists the options and their defaults. A summary goes to standard error. The exit code is 2 for a bad option, and 1 if the picture can't be written. `--out` is tried before the run starts, unless it's a pipe, so a wrong name costs no time.

- **Formats.** Qm.n has m bits before the point, counting the sign, and at most 32 bits in all. So 16-bit "Q15" is `Q1.15`.
- **Numbers.** Write a value, which is rounded to the nearest word, or the word itself, as in `raw:164`.
- **Units** are yours to choose. The command, the load and the friction are torques in one unit. The inertia is the seconds that a torque of 1 takes to add 1 to the speed, so N·m, rad/s and kg·m² work together.
- **Long runs.** Above 5,000 steps, several steps share a column of the picture. It shows their extremes, and is marked if any of them saturated. The summary's counts stay exact. A minute runs about 300 million steps, in a few megabytes.

## One step
`n` is the number of fraction bits in the gains, and `>>` rounds half away from zero. `ki` and `kb` apply once a step, so divide a per-second gain by `--rate`.

    error      = target - speed
    integrator = clamp(integrator + (ki * error >> n))
    demand     = (kp * error >> n) + integrator
    command    = demand, held to the output range
    integrator = clamp(integrator - (kb * (demand - command) >> n))

If the last product wouldn't fit in 64 bits, it would cross the whole clamp. The controller sees that before it multiplies, and goes straight to the clamp's edge. Firmware needs the same test at such gains.

## What's proved
**The controller,** for all gains, limits and speeds that fit in 32 bits:
- After every step, the integrator is inside its clamp, and the command is inside the output range.
- The controller gives exactly the results above, as if its integers had no limit. So saturation reduces the integrator by the excess times `kb`, as far as the clamp allows.
- Back-calculation never winds the integrator further up, and does nothing while the output is in range.
- Nothing in the controller overflows 64 bits.
- The controller's right shifts round to the nearest integer, with a half going away from zero.

**A whole run,** for any setup, from its first step to its last:
- Each step starts where the one before it ended. The command, the integrator and the saturation that it reports are those of "One step", so all of the above holds for them.
- The controller reads the motor's speed rounded to the nearest word, or full scale if that word is beyond the signal format.
- The motor is moved by the command and the torques that are reported, for one step's time. Each step gets the target for its share of the run, and the torques for its own number.
- Friction never reverses the rotor or speeds it up. This assumes a friction from 0 to 1e12 and a speed under 1e55, and it's only tested that a run stays within those.
- The counts of steps that saturated, ended at the clamp or read a clipped speed are exact.
- The stretches of steps that are chosen for marking cover every saturated step, on its own side. They cover another step only if it shares a column with such a step. This proof stops before the stretches become pixels.

**The options:** if they're accepted, each gain, limit and target is the word that was given, or the one nearest to its value, in its own format. A number is never turned into a word if its format can't hold it, or if it isn't zero but would round to zero. The inertia, the strengths, the seed, the rate and the length are passed on unchanged. These proofs start after the text has been split up and read as numbers.

The proofs about a run and the options cover the calls that return. Only the controller is proved never to panic.

## What's only tested
- Reading the command line, that valid options are accepted, turning `--slowness` into steps, and that `--out` is tried first.
- The motor's equation, and turning a word into the value that the motor and the picture get.
- That the load and the friction are smooth and within their strengths, and how far apart their peaks are.
- The picture, by reading the SVG back: each step's values and each column's extremes, the marks' place, size and color, the dashed limits, the time axis, the legends, that no trace hides another, and that columns are shared only above 5,000 steps.
- The summary's wording, that it prints each count in its place, its range for the integrator and its speed error.
- That the same options and seed give the same bytes. The tests keep some seeds' torques, and checksums of the three pictures above, so they notice a change that alters those runs. The compiler also checks that setting up, running and drawing use no clock, file or unseeded randomness.

## What's checked at run time
- The options' ranges, on every run. A bad one ends it with exit code 2.
- Any index, sum or conversion outside the controller that the compiler couldn't prove safe. A failure would stop the program with exit code 101.
