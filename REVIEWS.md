# Reviews

## 2027-01-07, after `--resolution`
**No bug found.** There are five gaps for the owner to decide, below.

### What was tried
- 6,000 random reports with no load, against an independent model in exact arithmetic. They had formats of 4 to 32 bits, extreme gains, lopsided ranges, and mostly a resolution. The figures, verdicts, counts, marks, command traces and refused resolutions all agreed.
- 60 reports of 8 seeds under load, in coarse formats with many ties, against each seed alone and a plain run of the worst. All agreed.
- 4,000 mixes of extreme options. None panicked, or gave a NaN or a malformed SVG. Also oddly written numbers, ranges and times, and three pictures in a browser.
- 80 runs and reports without `--resolution`, which match the build before it byte for byte.
- `--out` through links and pipes, cut short by a size limit, from eight runs at once, and with its folder removed during the run. Each failed save gave an error, and the one that was cut short left the old picture as it was.
- 100 million steps (22 s), 60,000 targets over 200 seeds (3 s), and a million short seeds (8 s).

### For the owner to decide
Each of these follows README.md or NOTES.md, but could hurt a user. The worst is first.

1. **A range that ends on a multiple of the resolution, as written, can lose its top and bottom levels.** With `--output-range 0.9 --resolution 0.3`, the motor never gets more than 0.6, since three levels are 58,983 words and the range is 58,982. There's no warning, and the summary says `output -0.89999 to 0.89999, resolution 0.3`. It can turn a verdict. This prints `FAIL: 2 of 20 failed`, with a held error of 0.17551, while `--output-range 0.901` passes with 0.055542:

       tmp/main --report --target 0.8,0.3 --steps 2000 --load 0.6 --kb 0.1 --seeds 20 \
         --band 0.1 --max-held-error 0.1 --resolution 0.3 --output-range 0.9

   By calculation, in Q16.16 it happens for 124 of the 382 pairs in hundredths where the range is at most 1 and is two or more whole levels. Should that be refused, or the summary give the highest level? This belongs with the open question in NOTES.md.

2. **A loop that hunts for ever can pass as settled.** Without `--max-settling` or `--max-held-error`, only the share's last step has to be in the band. This saturates on 3,880 of its 4,000 steps, and prints `settling 3.999 s` and `PASS`. With `--steps 4001` it prints `never` and `FAIL`:

       tmp/main --report --target 0.53 --load 0 --friction 0 --inertia 0.01 --kp 30 \
         --output-range 1 --resolution 1 --band 0.04 --steps 4000

   Hunting is what `--resolution` is meant to show. Should settling need some time in the band?

3. **A drive whose only level is zero is accepted.** `tmp/main --resolution 1` has the default range of 0.95, so the motor gets nothing on any step. It exits with 0 and no warning, and counts 3,906 saturated steps. Someone who wanted an on/off drive may blame the tuning. Should it be refused?

4. **Limits are rounded to the nearest, so they can be looser than the ones given.** At `--rate 10`, a settling time of 0.4 s passes `--max-settling 350ms`. In Q16.0, an overshoot of 50 passes `--max-overshoot 49.5`. In Q4.4, `--output-range 0.97` becomes 1. The summary shows the output range that was used, but nothing shows a report's limits. Should they be rounded inward?

5. **A thousands separator splits a target.** `--target 3,000` in Q16.0 runs the targets 3 and 0, and a report on them can pass, with 3000 never tried. The summary writes its own counts that way, and doesn't list the targets. Should a target such as `000` be refused?
