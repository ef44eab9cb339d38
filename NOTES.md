# Notes

## Open questions about the spec
None.

## Rules that must always hold
1. After every step, the integrator is inside its clamp.
2. The motor is never sent a command outside the output range, with or without `--resolution`.
3. When the output saturates, the integrator is reduced by the excess times the back-calculation gain, as far as its clamp allows. Otherwise back-calculation leaves it alone.
4. No product or sum in the controller overflows 64 bits, whatever the gains and speeds.
5. Every right shift rounds half away from zero.
6. Every step where the output saturated is marked in the picture.
7. The same inputs and seed give the same traces, in later versions too, since developers save their seeds.
8. A report passes exactly when no figure fails, on any target of any seed. Every step counts, however long the run.
9. A seed gives the same figures alone as among others, and a report's picture is byte for byte that of a plain run of the worst seed.
10. With `--resolution`, every command that the motor gets is a whole multiple of it.
11. A report never passes if any step in the last quarter of any share, on any seed, is outside the band. The quarter is rounded up to whole steps.
12. The levels that are shown are the lowest and the highest that the drive can send.

## Other rules
- If back-calculation would take the integrator out of its clamp, the clamp wins, and the integrator stops at its edge.
- A step integrates and clamps, forms the output, and then back-calculates and clamps again. Firmware that adds both terms before a single clamp gives other numbers while its integrator is at the clamp.
- The gains have one Q format, and the speeds, the command and the integrator have another. They may be the same.
- A gain can't be negative, since that would turn the loop or its anti-windup around.
- A number that its format can't hold is refused, and so is one that isn't zero but would round to zero.
- A range with three dots in a row is refused, since `0...5` could end at 5 or at 0.5.
- A value is read as a float before it becomes a word, so digits after about the sixteenth can't break a tie.
- The clamp and the output range are rounded to the nearest word too, and not inward, and the rules hold for those words. So `--output-range 0.97` in Q4.4 lets the command reach 1.
- A command that lands exactly on its limit has no excess, so it doesn't count as saturated.
- The motor starts at rest. The integrator starts at zero, or at the nearest edge of a clamp that leaves zero out.
- The targets are held in turn, each for an equal share of the run. With more targets than steps, a plain run skips some, and a report is refused. Every comma starts a new target, so `3,000` is 3 and then 0.
- The controller reads the speed rounded to the signal format. A speed beyond that format reads as full scale, and the summary says on how many steps.
- The load wanders between minus and plus `--load`, and a positive load pulls backward. The friction wanders between zero and `--friction`. It can stop and hold the rotor, but never reverses it.
- `--load` is only a bound. In a run five times as long as `--slowness`, the load's peak is typically 85% of it, and for some seeds 60%.
- The load's and the friction's peaks come about every 0.7 times `--slowness`, counting the small ones, and their full swings about every 1.3 times.
- Any `--slowness` of a step or more is accepted. One step can move the load by about 8 times `--load` over the slowness in steps, so at a few steps it's plain noise.
- The inertia and the rate are from 1e-12 to 1e12, the load and the friction at most 1e12, and a run at most 10^12 steps, which keeps the floating-point motor and the noise finite.
- The summary rounds the limits, the resolution, the levels and the integrator to five significant digits, or to a whole number if that has more.
- An option that's given twice takes its last value, but a second `--target` is refused, even if it's the same as the first.
- The summary's speed error is over the whole run, so it includes the climbs to each new target.
- A clamp or an output limit isn't drawn if it's more than four times as far from zero as its signal ever gets.

### A coarse drive
- `--resolution` is a number in the signal format, and has to be above zero. It applies to plain runs and to reports.
- The motor gets the multiple of the resolution that's nearest to the command, among those in the output range, with a half going away from zero.
- A resolution with no multiple in the output range is refused, with exit code 2. One multiple is enough, even if it's zero.
- The multiples are of the resolution's word. In Q16.16, 0.1 is a little over a tenth, so with `--output-range 1` the highest level is 0.90005.
- The controller knows nothing of the rounding, and nothing is carried over to the next step. The integrator, the saturation counts and the marks follow from the command before it's rounded.
- The picture's command trace shows what the motor got. The dashed lines stay at the output range, so a saturated trace can stop short of them.
- The line about the signals ends with the resolution and the lowest and highest levels whenever a resolution is given, even as `raw:1`. They're the drive's levels, whether or not the run reached them.
- If that line has more than 130 characters, the settings under the picture are in a smaller font, so that it fits.

### Reports
- `--band`, `--seeds` and the three `--max-` limits are refused without `--report`, and `--report` is refused without `--band`.
- The band and the limits on overshoot and held error are numbers in the signal format, and can't be negative.
- `--seeds` is from 1 to 1,000,000, and is refused if it would count past the largest seed.
- `--max-settling` is written as `--slowness` is, in whole microseconds, and may be zero. It goes to the nearest step, with a half going up. The rate counts as the decimal that the summary prints, so 45s at 0.7 Hz is exactly 31.5 steps, and becomes 32.
- Each target has an overshoot, a settling time, a held error and a count of clipped steps, from the speeds that the controller read in its share. A target that repeats the one before it has its own share and figures.
- A figure fails if it's above its limit, in words or steps, so one that prints the same as its limit can still fail. `never` and any clipped step always fail.
- The worst seed has the most failed figures, over all targets. Ties go to the largest held error on any target, and then to the lowest seed.
- Each line of a report has a figure's worst value over all seeds, and the lowest seed that had it.
- The strongest load is compared with three quarters of `--load` before either is rounded, so `Load: reached only 1.5 of 2` can appear. The line has no seed, and the load may be from another seed than the picture's.
- A report exits with 0 for a pass and 3 for a fail, or with 1 if it or the picture can't be written. If one of those two is lost, the other and the summary are still written.
- Memory doesn't grow with the steps or the seeds.
