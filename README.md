# Noisy load torture test

Runs a fixed-point PI speed controller with back-calculation anti-windup against a load torque and a friction that wander smoothly. It draws the target and actual speed, the command, the integrator and the load as one SVG, and marks every step where the output saturated. With `--report`, it judges the tuning over many seeds, and gives a verdict that a build can act on.

## Running it
    stet build                                 # writes tmp/main
    tmp/main -o tmp/default.svg                # a per-unit loop, in Q16.16
    tmp/main --kb 0 --seed 7 > tmp/windup.svg  # no anti-windup, under another load

This is a drive that only pushes, with speeds in whole rpm, a command in PWM counts and gains in Q4.12:

    tmp/main --gain-format Q4.12 --kp 2.5 --ki raw:164 --kb 0.02 \
      --signal-format Q16.0 --clamp 0..800 --output-range 0..1000 --target 3000,1200,2400 \
      --inertia 0.08 --load 300 --friction 600 --slowness 1.5s --seed 3 \
      --rate 10000 --steps 60000 -o tmp/drive.svg

`--help` lists the options and their defaults. A summary goes to standard error. The exit code is 2 for a bad option, and 1 if the picture can't be written. `--out` is tried before the run starts, unless it's a pipe, so a wrong name costs no time.

- **Formats.** Qm.n has m bits before the point, counting the sign, and at most 32 bits in all. So 16-bit "Q15" is `Q1.15`.
- **Numbers.** Write a value, which is rounded to the nearest word, or the word itself, as in `raw:164`.
- **Targets** go in one list with commas, as in `--target 0.8,0.1`. A second `--target` is refused.
- **Units** are yours to choose. The command, the load and the friction are torques in one unit. The inertia is the seconds that a torque of 1 takes to add 1 to the speed, so N·m, rad/s and kg·m² work together.
- **Long runs.** Above 5,000 steps, several steps share a column of the picture. It shows their extremes, and is marked if any of them saturated. The summary's counts stay exact. A minute runs about 300 million steps, in a few megabytes.

## Judging a tuning
    tmp/main --report --target 0.8,0.3 --steps 2000 --load 0.6 --seeds 20 \
      --band 0.1 --max-overshoot 0.09 --max-settling 300ms -o tmp/worst.svg

This makes a fresh run for each of 20 seeds, counting up from `--seed`. It prints each figure's worst value, and the lowest seed that had it:

    Target 1: overshoot 0.10435, seed 18, FAIL
    Target 1: settling 0.275 s, seed 9
    Target 1: held error 0.045929, seed 5
    Target 2: overshoot 0.095596, seed 2, FAIL
    Target 2: settling 0.106 s, seed 17
    Target 2: held error 0.046371, seed 17
    FAIL: 2 of 20 failed, worst seed 18

With `--kb 0.1` it passes. The figures come from the speeds that the controller read in each target's share of the run.

| Figure | What it is | It fails |
|-|-|-|
| overshoot | The farthest from the target, leaving out one side only if the share's first reading and the previous target are both strictly on it. Before the first target, zero stands in | above `--max-overshoot` |
| settling | The time up to and including the last step that's farther from the target than `--band`, or `never` if that step is in the share's last quarter, rounded up to whole steps | above `--max-settling`, or if it's `never` |
| held error | The largest distance from the target in the share's second half, which includes an odd share's middle step | above `--max-held-error` |
| clipped steps | How many had a speed beyond the signal format. The line is left out at 0 | above 0 |

A speed that's already past a new target counts as overshoot, and both sides of a repeated target count.

A loop that hunts slowly enough to stay in the band for that whole quarter can still pass. It takes a longer run to catch it.

`--band` is required, and the limits are optional. The exit code is 0 for a pass and 3 for a fail, or 1 if the report or the picture can't be written.

`--load` is only a bound, and a short run can stay far below it. If the strongest load, in either direction and over every step of every seed, is below three quarters of `--load`, one more line comes just before the verdict:

    Load: reached only 0.77194 of 2

It never changes the verdict, the exit code or the worst seed. More steps or more seeds meet more of the load.

The worst seed has the most failed figures. Ties go to the largest held error, and then to the lowest seed. It's run once more, for its usual summary on standard error and its usual picture in `--out`. So a report takes about as long as `--seeds` plain runs and one more, and its memory doesn't grow with the steps or the seeds.

## A coarse drive
A cheap drive has far fewer levels than the signal format has words, so a loop can stop short of its target, or hunt between two levels. `--resolution` is the distance between those levels, for a plain run or a report. It's a number in the signal format, above zero.

The motor gets the nearest whole multiple of it, with a half going away from zero. At a resolution of 10, a command of 24 is sent as 20, 25 as 30, -25 as -30 and 4 as 0.

- **The controller knows nothing of it,** and nothing is carried over to the next step. The integrator, the saturation counts and the marks follow from the command before it's rounded. The picture's command trace shows what the motor got.
- **The output range still holds.** If the nearest multiple is outside it, the motor gets the nearest one inside. So with `--output-range 95 --resolution 10`, a command of 95 is sent as 90. A range that holds no multiple is refused.
- **It's worked in words,** so `raw:1` changes no step. In Q16.16, 0.1 becomes 0.10001, and ten of those are beyond a range of 1, which leaves 0.90005 as the highest level.

The summary and the picture give the resolution that was used, and the lowest and highest levels inside the output range. This is `--output-range 0.9 --resolution 0.3`, which has lost a level at each end:

    Signals in Q16.16: clamp -0.8 to 0.8, output -0.89999 to 0.89999, resolution 0.3, levels -0.60001 to 0.60001

To get a lost level back, widen the range a little, as with `--output-range 0.901`. Or, if the range includes zero, keep it and give a resolution that's one word smaller, which here is `--resolution raw:19660`.

## One step
`n` is the number of fraction bits in the gains, and `>>` rounds half away from zero. `ki` and `kb` apply once a step, so divide a per-second gain by `--rate`.

    error      = target - speed
    integrator = clamp(integrator + (ki * error >> n))
    demand     = (kp * error >> n) + integrator
    command    = demand, held to the output range
    integrator = clamp(integrator - (kb * (demand - command) >> n))

The motor gets `command`, or with `--resolution` its nearest level.

If the last product wouldn't fit in 64 bits, it would cross the whole clamp. The controller sees that before it multiplies, and goes straight to the clamp's edge. Firmware needs the same test at such gains.

## What's proved
These rules are about your numbers after they're rounded to words or steps, which can loosen a limit. In Q4.4, `--output-range 0.97` lets the command reach 1. In Q16.0, an overshoot of 50 passes `--max-overshoot 49.5`.

**The controller,** for all gains, limits and speeds that fit in 32 bits:
- After every step, the integrator is inside its clamp, and the command is inside the output range.
- The controller gives exactly the results above, as if its integers had no limit. So saturation reduces the integrator by the excess times `kb`, as far as the clamp allows.
- Back-calculation never winds the integrator further up, and does nothing while the output is in range.
- Nothing in the controller overflows 64 bits.
- The controller's right shifts round to the nearest integer, with a half going away from zero.

**A whole run,** for any setup, from its first step to its last:
- Each step starts where the one before it ended. The command, the integrator and the saturation that it reports are those of "One step", so all of the above holds for them.
- The controller reads the motor's speed rounded to the nearest word, or full scale if that word is beyond the signal format.
- What's sent to the motor is inside the output range. Without a resolution, it's the command itself. With one, it's the whole multiple in that range that's nearest to the step's command, with a half going away from zero.
- The lowest and highest levels are those that the drive sends for a command at each end of the output range, and there's no level beyond them. Printing them is only tested.
- The motor is moved by what's sent and by the torques that are reported, for one step's time. Each step gets the target for its share of the run, and the torques for its own number.
- Friction never reverses the rotor or speeds it up. This assumes a friction from 0 to 1e12 and a speed under 1e55, and it's only tested that a run stays within those.
- The counts of steps that saturated, ended at the clamp or read a clipped speed are exact.
- Every saturated step is chosen for marking, as high or low. Another step is chosen only if it shares a column with one. Drawing the marks is only tested.

**The options,** once they've been read as numbers, and if they're accepted:
- Each gain, limit and target, and any resolution, is the word that was given, or the one nearest to its value, in its own format.
- A number is never turned into a word if its format can't hold it, or if it isn't zero but would round to zero.
- A run has a resolution exactly when one was given. It's above zero, and has a multiple in the output range.
- The inertia, the load, the friction, the seed, the rate and the number of steps are passed on unchanged.

**A report,** for any setup and limits:
- Each target's four figures are those in the table above, over every step of its share, and every step is in a share.
- Each seed's figures come from a whole run that starts at rest, with nothing changed but the seed. So the other seeds can't affect them.
- It passes exactly when no figure fails, on any target of any seed. So it never passes if any step was clipped, or if any step in the last quarter of a share was outside the band.
- After a pass, no reading was past its target by more than `--max-overshoot`, in the direction that the target had moved, or in either direction if it was repeated.
- Every figure of every target gets its worst value, and the lowest seed that had it. The report fails exactly when at least one of those values does.
- The count of failed seeds and the worst seed are as described above. After a fail, the worst seed is one that failed.
- The strongest load is taken in either direction, over every step of every seed.
- The exit code is 0 for a pass and 3 for a fail, or 1 if a write failed. The picture is drawn from the setup that gave the worst seed its figures.
- The band and the limits on overshoot and held error are the words for the numbers that were given. No limit is dropped or added, the number of seeds is unchanged, and these options are refused without `--report`.

Turning the figures and the verdict into text is only tested, and so is when the line about the load is printed.

Only the controller and the drive's rounding are proved never to crash. The rest is proved to be right whenever it gives an answer.

## What's only tested
- Reading the command line, that valid options are accepted, that a second `--target` is refused, turning `--slowness` and `--max-settling` into steps, and that `--out` is tried first.
- That the command hands the accepted options to the run or the report, and passes on the report's exit code.
- The motor's equation, and turning a word into the value that the motor and the picture get.
- That the load and the friction are smooth and within their strengths, and how far apart their peaks are.
- The picture, by reading the SVG back: each step's values and each column's extremes, that the command trace is what the motor got, the marks' place, size and color, the dashed limits, the time axis, the legends, that no trace hides another, that the line about the signals fits, by an estimate of its width, and that columns are shared only above 5,000 steps.
- The summary's wording, that it prints each count in its place, its resolution and levels, its range for the integrator and its speed error.
- A report's wording, its rounding and its FAIL marks, and that its summary and picture are byte for byte those of a plain run.
- That the same options and seed give the same bytes. The tests keep some seeds' torques, and checksums of the three pictures above, so they notice a change that alters those runs. The compiler also checks that setting up, running, judging and drawing use no clock, file or unseeded randomness.

## What's checked at run time
- The options' ranges, on every run. A bad one ends it with exit code 2.
- Any index, sum or conversion outside the controller and the drive's rounding that the compiler couldn't prove safe. A failure would stop the program with exit code 101.
