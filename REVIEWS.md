# Reviews
The owner has decided the gaps below. The program has since changed for 1, 2, 6, 7 and 8, as README.md describes, and the others stay as they are.

## 2027-01-07, after `--resolution`
**No bug found.** There are five gaps for the owner to decide, below.

### What was tried
- 6,000 random reports with no load, against an independent model in exact arithmetic. They had formats of 4 to 32 bits, extreme gains, lopsided ranges, and mostly a resolution. The figures, verdicts, counts, marks, command traces and refused resolutions all agreed.
- 60 reports of 8 seeds under load, in coarse formats with many ties, against each seed alone and a plain run of the worst. All agreed.
- 4,000 mixes of extreme options. None panicked, or gave a NaN or a malformed SVG. Also oddly written numbers, ranges and times, and three pictures in a browser.
- 80 runs and reports without `--resolution`, which match the build before it byte for byte.
- `--out` through links and pipes, cut short by a size limit, from eight runs at once, and with its folder removed during the run. Each failed save gave an error, and the one that was cut short left the old picture as it was.
- 100 million steps (22 s), 60,000 targets over 200 seeds (3 s), and a million short seeds (8 s).

### For the owner to decide
Each of these follows README.md or NOTES.md, but could hurt a user. The worst is first.

1. **A range that ends on a multiple of the resolution, as written, can lose its top and bottom levels.** With `--output-range 0.9 --resolution 0.3`, the motor never gets more than 0.6, since three levels are 58,983 words and the range is 58,982. There's no warning, and the summary says `output -0.89999 to 0.89999, resolution 0.3`. It can turn a verdict. This prints `FAIL: 2 of 20 failed`, with a held error of 0.17551, while `--output-range 0.901` passes with 0.055542:

       tmp/main --report --target 0.8,0.3 --steps 2000 --load 0.6 --kb 0.1 --seeds 20 \
         --band 0.1 --max-held-error 0.1 --resolution 0.3 --output-range 0.9

   By calculation, in Q16.16 it happens for 124 of the 382 pairs in hundredths where the range is at most 1 and is two or more whole levels. Should that be refused, or the summary give the highest level? This belongs with the open question in NOTES.md.

2. **A loop that hunts for ever can pass as settled.** Without `--max-settling` or `--max-held-error`, only the share's last step has to be in the band. This saturates on 3,880 of its 4,000 steps, and prints `settling 3.999 s` and `PASS`. With `--steps 4001` it prints `never` and `FAIL`:

       tmp/main --report --target 0.53 --load 0 --friction 0 --inertia 0.01 --kp 30 \
         --output-range 1 --resolution 1 --band 0.04 --steps 4000

   Hunting is what `--resolution` is meant to show. Should settling need some time in the band?

3. **A drive whose only level is zero is accepted.** `tmp/main --resolution 1` has the default range of 0.95, so the motor gets nothing on any step. It exits with 0 and no warning, and counts 3,906 saturated steps. Someone who wanted an on/off drive may blame the tuning. Should it be refused?

4. **Limits are rounded to the nearest, so they can be looser than the ones given.** At `--rate 10`, a settling time of 0.4 s passes `--max-settling 350ms`. In Q16.0, an overshoot of 50 passes `--max-overshoot 49.5`. In Q4.4, `--output-range 0.97` becomes 1. The summary shows the output range that was used, but nothing shows a report's limits. Should they be rounded inward?

5. **A thousands separator splits a target.** `--target 3,000` in Q16.0 runs the targets 3 and 0, and a report on them can pass, with 3000 never tried. The summary writes its own counts that way, and doesn't list the targets. Should a target such as `000` be refused?

## 2027-01-07, a second look
This looked where the review above didn't. **No bug found.** There are four more gaps for the owner to decide, below.

### What was tried
- 1,000 random reports under load and friction, against an independent model of the controller, the drive, the motor and the figures. It took only the torques from the program. Every verdict, worst seed and speed error agreed, and so did every line but two. Those were exact halves in a time's fifth digit: 0.118625 s prints as `0.11862 s`. No rule says which way that goes, and it can't change a verdict.
- The same reports' pictures, read back through their axis labels. All six traces and the marks agreed in every column. 577 had shared columns, and the lengths included 5,000, 5,001 and 10,001 steps.
- The noise: the first step of 100,000 seeds, whole runs of 5,000, seeds that differ in one high bit, and the steps just before 10^12. It stayed in bounds and as smooth as NOTES.md says. No seed repeated another, and the load and the friction were unrelated.
- A `--slowness` of exactly one step at 158 rates, all accepted, and 36 ways to write a time.
- Closed standard output and error, `--out` as `/dev/stderr`, `/dev/fd/3` or a folder, and a report appended to a log. A report that's interrupted never exits with 0.
- Four pictures in a browser: one step, a brief saturation in 10 million steps, and very small and very large values.
- Firmware that clamps once a step, which NOTES.md warns of. In the model, it gave the same worst overshoots in six tunings of 20 seeds each.
- Memory stayed under 3 MB at 50 million steps, and at a million seeds.

### For the owner to decide
The worst is first. All but the last follow README.md or NOTES.md.

6. **A report can pass without meeting most of `--load`, and doesn't say so.** Raising `--rate` to the firmware's own shortens the default 4,000 steps to 0.2 s, a quarter of `--slowness`. This passes with a load of twice what the drive can give, since the load never gets beyond 0.78. The summary still says `load up to 2`, and only the picture shows what it reached. With `--steps 80000` or `--seeds 20`, it fails:

       tmp/main --report --target 0.1 --band 0.1 --max-held-error 0.05 --rate 20000 --load 2

   Should a report give the load's peak, or warn of a run that's shorter than `--slowness`?

7. **After a small change of target, overshoot can be measured on the wrong side.** The side comes from the share's first reading, which the load may already have pushed past the new target. Here the target steps up to 0.52, and the speed reaches 0.77. But the first reading was 0.539, so only dips count, and it prints `Target 2: overshoot 0.076401` and `PASS`. With 0.54 in place of 0.52, it prints 0.25833 and `FAIL`:

       tmp/main --report --target 0.5,0.52 --steps 2000 --seed 17 --band 0.1 --max-overshoot 0.12

   The first reading is above 0.52 for 119 of the first 400 seeds. Should both sides count when that reading is inside the band?

8. **A second `--target` silently replaces the first.** `--target 0.8 --target 0.1` is a common way to write a list, but runs only 0.1. With `--report --band 0.1 --load 0.6 --max-overshoot 0.07`, that passes, while `--target 0.8,0.1` fails. Should a repeated `--target` be refused?

9. **The picture replaces the report if both go to one file.** `tmp/main --report --band 0.1 --load 0.3 -o run.txt > run.txt` exits with 0, and leaves only the SVG. It's the user's slip, and the exit code is still the verdict, but a report that can't be written gives 1. Should this too?
