#!/bin/sh
# Tests the output and exit codes of the built program, $PROGRAM. It runs in an empty folder.
set -eu

# Runs a command, saves what it prints in the files out and err, and checks its exit code.
expect_exit() {
  expected_code=$1
  shift
  code=0
  "$@" > out 2> err || code=$?
  if [ "$code" != "$expected_code" ]; then
    echo "$*: expected exit code $expected_code, but got $code: $(cat err)"
    exit 1
  fi
}

expect_text() {
  grep -qF -- "$2" "$1" || { echo "expected '$2' in $1, but got: $(cat "$1")"; exit 1; }
}

expect_exit 0 "$PROGRAM"
expect_text err 'of 4,000 steps'
python3 -c 'import xml.dom.minidom as xml; xml.parse("out")'

# Another process draws the same bytes.
mv out printed.svg
expect_exit 0 "$PROGRAM" -o saved.svg
cmp printed.svg saved.svg

# The examples in README.md draw what they always have. If a change is only meant to alter how the
# picture looks, look at these pictures and then renew their checksums. The speed errors stay.
expect_picture() {
  checksum=$1
  speed_error=$2
  shift 2
  expect_exit 0 "$PROGRAM" "$@"
  expect_text err "Speed error: $speed_error RMS"
  cksum < out > checksum
  expect_text checksum "$checksum"
}

expect_picture '1729579644 246625' 0.2231
expect_picture '1954142284 226823' 0.25357 --kb 0 --seed 7
expect_picture '1394171362 272180' 463.68 --gain-format Q4.12 --kp 2.5 --ki raw:164 --kb 0.02 \
  --signal-format Q16.0 --clamp 0..800 --output-range 0..1000 --target 3000,1200,2400 \
  --inertia 0.08 --load 300 --friction 600 --slowness 1.5s --seed 3 --rate 10000 --steps 60000

# A long, unstable run under a restless load still makes a small picture.
expect_exit 0 "$PROGRAM" --steps 20000000 --inertia 0.001 --slowness 3ms -o long.svg
expect_text err 'of 20,000,000 steps'
[ "$(wc -c < long.svg)" -lt 2000000 ]

# A picture that can't be saved is reported before the run, which here would take days.
expect_exit 1 timeout 20 "$PROGRAM" --steps 1000000000000 -o missing/run.svg
expect_text err 'no such file or folder'

# A run that's stopped leaves an old picture as it was, and nothing beside it.
mkdir stopped
cp saved.svg stopped/old.svg
for name in old.svg new.svg; do
  expect_exit 124 timeout 1 "$PROGRAM" --steps 1000000000000 -o stopped/$name
done
cmp saved.svg stopped/old.svg
[ "$(ls -A stopped)" = old.svg ]

# A named pipe, and standard output by its name, get the whole picture once.
mkfifo pipe
timeout 20 cat pipe > piped.svg &
expect_exit 0 timeout 20 "$PROGRAM" -o pipe
wait
cmp saved.svg piped.svg
expect_exit 0 "$PROGRAM" -o /dev/stdout
cmp saved.svg out

# The largest gains and limits that a word can hold.
most=raw:2147483647
for format in Q32.0 Q1.31; do
  expect_exit 0 "$PROGRAM" --gain-format $format --signal-format $format --kp $most --ki $most \
    --kb $most --clamp raw:-2147483648..$most --output-range $most --inertia 1e-6 \
    --target $most,raw:-2147483648
done

# At the ends of the widest range, the nearest multiple of a resolution may not fit in a word.
expect_widest_levels() {
  expect_exit 0 "$PROGRAM" --signal-format Q32.0 --kp $most --clamp 0 --inertia 1e6 \
    --output-range raw:-2147483648..$most --target $most,raw:-2147483648 --resolution "raw:$1"
  expect_text err '2,000 high, 2,000 low'
  expect_text err "resolution $1, levels $2"
}

expect_widest_levels 2 '-2147483648 to 2147483646'
expect_widest_levels 3 '-2147483646 to 2147483646'
expect_widest_levels 1073741825 '-1073741825 to 1073741825'
expect_widest_levels 2147483647 '-2147483647 to 2147483647'

# A report that can't be written gives 1, for a pass or a fail, and its picture is still saved.
to_full_disk() { "$@" > /dev/full; }
to_closed_pipe() {
  python3 -c 'import os, subprocess, sys
reader, writer = os.pipe()
os.close(reader)
sys.exit(subprocess.call(sys.argv[1:], stdout=writer))' "$@"
}

for lose_output in to_full_disk to_closed_pipe; do
  for band in 0 9; do
    expect_exit 1 $lose_output "$PROGRAM" --report --band $band -o worst.svg
    expect_text err 'Speed error: 0.2231 RMS'
    cmp saved.svg worst.svg
    rm worst.svg
  done
done

# The most seeds, ending on the largest.
expect_exit 0 "$PROGRAM" --report --band 9 --steps 4 --seeds 1000000 --seed 18446744073708551616
expect_text out 'PASS: 0 of 1000000 failed, worst seed 1844674407370'

# Every step of a long run counts. The speed is the step's number, so only the last one overshoots.
expect_long_ramp() {
  expect_exit 3 "$PROGRAM" --report --signal-format Q32.0 --clamp 0 --output-range 1..1 --inertia 1 \
    --load 0 --friction 0 --slowness 1s --rate 1 --steps 20000001 --target 19999999 --band "$1" \
    --max-overshoot 0
  diff - out <<END
Target 1: overshoot 1, seed 1, FAIL
Target 1: settling $2
Target 1: held error 9999999, seed 1
FAIL: 1 of 1 failed, worst seed 1
END
}

# The last quarter begins at step 15,000,000, which is 4,999,999 from the target.
expect_long_ramp 4999999 '15000000 s, seed 1'
expect_long_ramp 4999998 'never, seed 1, FAIL'

expect_exit 2 "$PROGRAM" --gain-format Q1.15
expect_text err "--kp 6 doesn't fit in Q1.15"

expect_exit 0 "$PROGRAM" --help
expect_text out usage
expect_text out '--resolution NUMBER'
