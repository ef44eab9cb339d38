# Notes

## Rules that must always hold
Comments in the code cite these by number.

1. After every step, the integrator is inside its clamp.
2. What the motor is sent is inside the output range. With `--resolution`, it's also a whole multiple of the resolution.
3. When the output saturates, the integrator is reduced by the excess times the back-calculation gain, as far as its clamp allows. Otherwise back-calculation leaves it alone.
4. No product or sum in the controller overflows 64 bits, whatever the gains and speeds.
5. Every right shift rounds half away from zero.
6. Every step where the output saturated is marked in the picture.
7. The same inputs and seed give the same traces, in later versions too, since developers save their seeds.
8. A report passes exactly when no figure fails, on any target of any seed, and every step counts, however long the run. So it never passes if a step in the last quarter of a share, rounded up to whole steps, is outside the band.
9. A seed gives the same figures alone as among others, and a report's picture is byte for byte that of a plain run of the worst seed.
10. The levels that are shown are the lowest and the highest that the drive can send.

## Other rules
These are the ones that neither SPEC.md nor README.md gives.

### Options
- A gain can't be negative, since that would turn the loop or its anti-windup around.
- A range with three dots in a row is refused, since `0...5` could end at 5 or at 0.5.
- A value is read as a float before it becomes a word, so digits after about the sixteenth can't break a tie.
- An option that's given twice takes its last value. The exception is `--target`, which is refused even if both are the same.
- Every comma in `--target` starts a new target, so `3,000` is 3 and then 0.
- The inertia and the rate are from 1e-12 to 1e12, the load and the friction from 0 to 1e12, and a run at most 10^12 steps, which keeps the floating-point motor and the noise finite.
- Any `--slowness` of a step or more is accepted.
- One multiple of the resolution in the output range is enough, even if it's zero.

### A run
- The motor starts at rest. The integrator starts at zero, or at the nearest edge of a clamp that leaves zero out.
- With more targets than steps, a plain run skips some, and a report is refused.
- A step clamps the integrator twice. Firmware that adds both terms before a single clamp gives other numbers while its integrator is at the clamp.
- A command that lands exactly on its limit has no excess, so it doesn't count as saturated.
- The load wanders between minus and plus `--load`, and a positive load pulls backward. The friction wanders between zero and `--friction`, and can stop and hold the rotor.
- In a run five times as long as `--slowness`, the load's peak is typically 85% of `--load`, and for some seeds 60%.
- The load's and the friction's peaks come about every 0.7 times `--slowness`, counting the small ones, and their full swings about every 1.3 times.
- One step can move the load by about 8 times `--load` over the slowness in steps, so at a slowness of a few steps it's plain noise.

### The summary and the picture
- The summary rounds the limits, the resolution, the levels and the integrator to five significant digits, or to a whole number if that has more.
- The summary's speed error is over the whole run, so it includes the climbs to each new target.
- If the speed was ever beyond the signal format, the summary says on how many steps.
- The resolution and the levels are shown whenever a resolution is given, even as `raw:1`, and whether or not the run reached those levels.
- If the line about the signals has more than 130 characters, the settings under the picture are in a smaller font, so that it fits.
- A clamp or an output limit isn't drawn if it's more than four times as far from zero as its signal ever gets.
- The dashed lines stay at the output range, so a coarse drive's saturated trace can stop short of them.

### Reports
- The band and the limits on overshoot and held error are numbers in the signal format, and can't be negative.
- `--seeds` is from 1 to 1,000,000, and is refused if it would count past the largest seed.
- `--max-settling` is written as `--slowness` is, in whole microseconds, and may be zero. It goes to the nearest step, with a half going up. The rate counts as the decimal that the summary prints, so 45s at 0.7 Hz is exactly 31.5 steps, and becomes 32.
- A target that repeats the one before it has its own share and figures.
- A figure is compared with its limit in words or steps, so one that prints the same as its limit can still fail.
- The worst seed's failed figures and largest held error are taken over all of its targets.
- The strongest load is compared with three quarters of `--load` before either is rounded, so `Load: reached only 1.5 of 2` can appear. That load may be from another seed than the picture's.
- If either the report or its picture can't be written, the other and the summary still are.
- If the report and the picture both go to one file, as with `-o run.txt > run.txt`, the picture replaces the report, and the exit code is still the verdict's.
