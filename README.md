# Noisy load torture test

This tool is for firmware developers who want to punish a fixed-point speed controller before it reaches a bench. It runs a PI controller with back-calculation anti-windup on a simulated motor, against a load torque and a friction that wander smoothly. Then it draws the run as an SVG picture, and marks every step where the output saturated. With `--report`, it judges a tuning over many seeds, and gives a verdict that a build can act on.

## A first run
Build the program, and give it your gains, some target speeds and a seed for the load. These values are also the defaults.

    stet build
    tmp/main --kp 6 --ki 0.1 --kb 0.02 --target 0.8,0.3,-0.6,0.4 --seed 1 -o tmp/run.svg

This saves the picture in tmp/run.svg, and prints a summary on standard error:

    Gains in Q16.16: kp 6 (raw 393216), ki 0.10001 (raw 6554), kb 0.020004 (raw 1311)
    Signals in Q16.16: clamp -0.8 to 0.8, output -0.95 to 0.95
    Motor: inertia 0.15, load up to 1.3, friction up to 0.25, slowness 0.8 s, seed 1
    Saturated on 734 of 4,000 steps at 1000 Hz: 257 high, 477 low
    Integrator: -0.8 to 0.78856, at its clamp on 70 steps
    Speed error: 0.2231 RMS

The first three lines give the settings that were used, and the rest say what happened. The controller works in *words*, which are the integers that firmware would store. In the format Q16.16, a word counts 65,536ths, so 0.1 becomes the word 6554, which stands for 0.10001.

The targets are held in turn, each for an equal part of the run, which is called its *share*. Here the run has 4,000 steps at 1,000 a second, so each of the four shares lasts a second.

### Reading the picture
Open the picture in a browser. Time runs from left to right, through a strip and four panels.

- **Saturated** marks the steps where the controller wanted more than its output range allows. Red is the high limit, and blue is the low one. The same steps are shaded in every panel.
- **Speed** shows the target and the motor's actual speed.
- **Command** shows what was sent to the motor, with dashed lines at the output range.
- **Integrator** shows its value after each step, with dashed lines at its clamp.
- **Load** shows the load torque and the friction.

Windup shows as an integrator that climbs during a shaded stretch, and a speed that overshoots just after it. In this run, the output saturates at each change of target, and also near 0.6 s and 1.4 s, where the load overpowers the motor. To see the loop with no anti-windup and another load, try this:

    tmp/main --kb 0 --seed 7 > tmp/windup.svg

Above 5,000 steps, several steps go in one column of the picture. It shows their extremes, and is marked if any of them saturated. The summary's counts stay exact. A minute runs about 300 million steps, in a few megabytes.

## Describing your own loop
`--help` lists the options and their defaults. This is a drive that only pushes, with speeds in whole rpm, a command in PWM counts and gains in Q4.12:

    tmp/main --gain-format Q4.12 --kp 2.5 --ki raw:164 --kb 0.02 \
      --signal-format Q16.0 --clamp 0..800 --output-range 0..1000 --target 3000,1200,2400 \
      --inertia 0.08 --load 300 --friction 600 --slowness 1.5s --seed 3 \
      --rate 10000 --steps 60000 -o tmp/drive.svg

- **Formats.** Qm.n has m bits before the point, counting the sign, and n after it, with at most 32 in all. So 16-bit "Q15" is `Q1.15`. The gains have one format, and the speeds, the command and the integrator have another, which may be the same.
- **Numbers.** Write a value, which is rounded to the nearest word, or the word itself, as in `raw:164`. A number is refused if its format can't hold it, or if it isn't zero but would round to zero.
- **Limits** are rounded to the nearest word or step too, which can loosen them. In Q4.4, `--output-range 0.97` lets the command reach 1. In Q16.0, an overshoot of 50 passes `--max-overshoot 49.5`.
- **Targets** go in one list with commas, as in `--target 0.8,0.1`. A second `--target` is refused.
- **Units** are yours to choose. The command, the load and the friction are torques in one unit. The inertia is the seconds that a torque of 1 takes to add 1 to the speed, so N·m, rad/s and kg·m² work together.

The picture goes to standard output unless you give `-o` or `--out`. That file is tried before the run starts, unless it's a pipe, so a wrong name costs no time. The exit code is 2 for a bad option, and 1 if the picture can't be written.

### One step
This is what the controller does at each step, so that you can compare it with your firmware. `speed` is the motor's speed rounded to the nearest word, or full scale if that's beyond the signal format. Such a step is called *clipped*.

`n` is the number of fraction bits in the gains, and `>>` rounds half away from zero. `ki` and `kb` apply once a step, so divide a per-second gain by `--rate`.

    error      = target - speed
    integrator = clamp(integrator + (ki * error >> n))
    demand     = (kp * error >> n) + integrator
    command    = demand, held to the output range
    integrator = clamp(integrator - (kb * (demand - command) >> n))

The motor gets `command`, or with `--resolution` its nearest level.

If the last product wouldn't fit in 64 bits, it would cross the whole clamp. The controller sees that before it multiplies, and goes straight to the clamp's edge. Firmware needs the same test at such gains.

### A coarse drive
A cheap drive has far fewer levels than the signal format has words, so a loop can stop short of its target, or hunt between two levels. `--resolution` is the distance between those levels, for a plain run or a report. It's a number in the signal format, and has to be above zero.

The motor gets the nearest whole multiple of it, with a half going away from zero. At a resolution of 10, a command of 24 is sent as 20, 25 as 30, -25 as -30 and 4 as 0.

- **The controller knows nothing of it,** and nothing is carried over to the next step. The integrator, the saturation counts and the marks follow from the command before it's rounded. The picture's command trace shows what the motor got.
- **The output range still holds.** If the nearest multiple is outside it, the motor gets the nearest one inside. So with `--output-range 95 --resolution 10`, a command of 95 is sent as 90. A range that holds no multiple is refused.
- **It's worked in words,** so `raw:1` changes no step. In Q16.16, 0.1 becomes 0.10001, and ten of those are beyond a range of 1, which leaves 0.90005 as the highest level.

The summary and the picture give the resolution that was used, and the lowest and highest levels inside the output range. This is `--output-range 0.9 --resolution 0.3`, which has lost a level at each end:

    Signals in Q16.16: clamp -0.8 to 0.8, output -0.89999 to 0.89999, resolution 0.3, levels -0.60001 to 0.60001

To get a lost level back, widen the range a little, as with `--output-range 0.901`. Or, if the range includes zero, keep it and give a resolution that's one word smaller, which here is `--resolution raw:19660`.

## Judging a tuning
A report measures how well the loop holds each target, and compares that with your limits. It needs `--band`, which says how near its target the speed counts as settled. `--seeds` and the three `--max-` limits are optional, and all five options are refused without `--report`.

    tmp/main --report --target 0.8,0.3 --steps 2000 --load 0.6 --seeds 20 \
      --band 0.1 --max-overshoot 0.09 --max-settling 300ms -o tmp/worst.svg

This makes a fresh run for each of 20 seeds, counting up from `--seed`. It prints each figure's worst value, and the lowest seed that had it:

    Target 1: overshoot 0.10435, seed 18, FAIL
    Target 1: settling 0.275 s, seed 9
    Target 1: held error 0.045929, seed 5
    Target 2: overshoot 0.095596, seed 2, FAIL
    Target 2: settling 0.106 s, seed 17
    Target 2: held error 0.046371, seed 17
    FAIL: 2 of 20 failed, worst seed 18

With `--kb 0.1` it passes. The exit code is 0 for a pass and 3 for a fail, or 1 if the report or the picture can't be written.

### The figures
Each target has four figures, which come from the speeds that the controller read during its share. A report passes only if none of them fails, on any seed.

**Overshoot** is the farthest that the speed gets past the target. It fails if it's above `--max-overshoot`. What counts as past depends on the share's first reading and on the previous target, which is taken as zero for the first share.

- If both are below the target, the speed is climbing to it, so only speeds above the target count.
- If both are above the target, only speeds below it count.
- Otherwise both sides count. That happens when a target is repeated, or when the speed is already on or past a new target.

**Settling** is the time up to and including the last step that's farther from the target than `--band`. It's `never` if that step is in the share's last quarter, rounded up to whole steps. It fails if it's `never`, or above `--max-settling`. A loop that hunts slowly enough to stay in the band for that whole quarter can still pass, and it takes a longer run to catch it.

**Held error** is the largest distance from the target in the share's second half, which includes the middle step if there is one. It fails if it's above `--max-held-error`.

**Clipped steps** counts the steps whose speed was beyond the signal format. Even one fails, and the line is left out if there are none.

### The worst seed
The worst seed has the most failed figures. Ties go to the largest held error, and then to the lowest seed. It's run once more, for its usual summary on standard error and its usual picture in `--out`. So a report takes about as long as `--seeds` plain runs and one more, and its memory doesn't grow with the steps or the seeds.

### A run that misses the load
`--load` is only a bound, and a short run can stay far below it. If the strongest load, in either direction and over every step of every seed, is below three quarters of `--load`, one more line comes just before the verdict:

    Load: reached only 0.77194 of 2

It never changes the verdict, the exit code or the worst seed. More steps or more seeds meet more of the load.

## What's proved
The compiler proves these for every input. They're about your numbers after they've been rounded to words or steps.

1. **The integrator is inside its clamp** after every step.
2. **What's sent to the motor is inside the output range.** With `--resolution`, it's the level in that range that's nearest to the command.
3. **The controller gives exactly the results in "One step".** So saturation reduces the integrator by the excess times `kb`, as far as the clamp allows. Back-calculation never winds it further up, and does nothing while the output is in range.
4. **Nothing in the controller overflows 64 bits,** for any gains, limits and speeds that fit in 32. Its right shifts round to the nearest integer, with a half going away from zero.
5. **Every saturated step is chosen for marking,** as high or low. Another step is chosen only if it's in the same column as one.
6. **A report passes exactly when no figure fails,** on any target of any seed, with every step counted. So after a pass, no step was clipped, and none in a share's last quarter was outside the band. Nor was any reading past its target by more than `--max-overshoot`, in the direction that the target had moved, or in either direction if it was repeated.

These supporting facts are proved too.

**The options.** Once they've been read and accepted, each gain, target and resolution, the clamp, the output range, the band and the limits on overshoot and held error become the given or nearest words in their own formats. A number that doesn't fit or would vanish is never accepted, and nor is a resolution that has no level. The inertia, the load, the friction, the seed, the rate and the numbers of steps and seeds are passed on unchanged. No limit or resolution is dropped or added, and a report's options are refused without `--report`.

**A run.** Each step starts where the one before it ended, and gets its share's target and its own torques. The controller reads the speed as "One step" says, and the motor is moved by what's sent and by those torques. Friction never reverses the rotor or speeds it up, assuming a friction from 0 to 1e12 and a speed under 1e55. The counts of steps that saturated, ended at the clamp or were clipped are exact. The lowest and highest levels are those that the drive sends at each end of the output range.

**A report.** Each seed gets a whole run from rest, with nothing changed but the seed. The figures, their worst values and seeds, the count of failed seeds, the worst seed, the strongest load and the exit code are as described above. A report fails exactly when one of those worst values does, and then its worst seed is one that failed. The picture is drawn from the setup that gave that seed its figures.

Only the controller and the drive's rounding are proved never to crash. The rest is proved to be right whenever it gives an answer. There, an index, a sum or a conversion that the compiler couldn't prove safe is checked at run time, and a failure would stop the program with exit code 101. The options' ranges are checked on every run too.

## What's only tested
- **The command line.** Tests cover reading it, accepting valid options, refusing a second `--target`, turning `--slowness` and `--max-settling` into steps, and trying `--out` first. They also check that the accepted options reach the run or the report, and that the report's exit code is passed on.
- **The motor.** Tests cover its equation, turning a word into the value that the motor and the picture get, and that a run stays within what the proof about friction assumes. They check that the load and the friction are smooth and within their strengths, and how far apart their peaks are.
- **The picture.** All of the drawing, including the marks, is tested by reading the SVG back. That covers each step's values, each column's extremes, the dashed limits, the time axis and the legends. It also checks that no trace hides another, that steps go in one column only above 5,000, and, by an estimate of its width, that the line about the signals fits.
- **The summary.** Tests cover its wording, the printing of its counts, resolution and levels, and working out the integrator's range and the speed error.
- **A report's text.** Tests cover its wording, its rounding, its FAIL marks and when the line about the load appears. They check that its summary and picture are byte for byte those of a plain run.
- **Repeatability.** Tests check that the same options and seed give the same bytes. They keep some seeds' torques, and checksums of the three plain runs' pictures above, so they notice a change that alters those runs. The compiler also checks that setting up, running, judging and drawing use no clock, file or unseeded randomness.
