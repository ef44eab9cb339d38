#!/bin/sh
# Tests the output and exit codes of the built program, $PROGRAM. It runs in an empty folder.
set -eu

# Runs a command, saves what it prints in the files out and err, and checks its exit code.
expect_exit() {
  expected_code=$1
  shift
  code=0
  "$@" > out 2> err || code=$?
  if [ "$code" != "$expected_code" ]; then
    echo "$*: expected exit code $expected_code, but got $code: $(cat err)"
    exit 1
  fi
}

expect_text() {
  grep -qF -- "$2" "$1" || { echo "expected '$2' in $1, but got: $(cat "$1")"; exit 1; }
}

expect_exit 0 "$PROGRAM"
expect_text err 'of 4,000 steps'
python3 -c 'import xml.dom.minidom as xml; xml.parse("out")'

# Another process draws the same bytes.
mv out printed.svg
expect_exit 0 "$PROGRAM" -o saved.svg
cmp printed.svg saved.svg

# The examples in README.md draw what they always have. If a change is only meant to alter how the
# picture looks, look at these pictures and then renew their checksums. The speed errors stay.
expect_picture() {
  checksum=$1
  speed_error=$2
  shift 2
  expect_exit 0 "$PROGRAM" "$@"
  expect_text err "Speed error: $speed_error RMS"
  cksum < out > checksum
  expect_text checksum "$checksum"
}

expect_picture '1729579644 246625' 0.2231
expect_picture '1954142284 226823' 0.25357 --kb 0 --seed 7
expect_picture '1394171362 272180' 463.68 --gain-format Q4.12 --kp 2.5 --ki raw:164 --kb 0.02 \
  --signal-format Q16.0 --clamp 0..800 --output-range 0..1000 --target 3000,1200,2400 \
  --inertia 0.08 --load 300 --friction 600 --slowness 1.5s --seed 3 --rate 10000 --steps 60000

# A long, unstable run under a restless load still makes a small picture.
expect_exit 0 "$PROGRAM" --steps 20000000 --inertia 0.001 --slowness 3ms -o long.svg
expect_text err 'of 20,000,000 steps'
[ "$(wc -c < long.svg)" -lt 2000000 ]

# A picture that can't be saved is reported before the run, which here would take days.
expect_exit 1 timeout 20 "$PROGRAM" --steps 1000000000000 -o missing/run.svg
expect_text err 'no such file or folder'

# A run that's stopped leaves an old picture as it was, and nothing beside it.
mkdir stopped
cp saved.svg stopped/old.svg
for name in old.svg new.svg; do
  expect_exit 124 timeout 1 "$PROGRAM" --steps 1000000000000 -o stopped/$name
done
cmp saved.svg stopped/old.svg
[ "$(ls -A stopped)" = old.svg ]

# A named pipe, and standard output by its name, get the whole picture once.
mkfifo pipe
timeout 20 cat pipe > piped.svg &
expect_exit 0 timeout 20 "$PROGRAM" -o pipe
wait
cmp saved.svg piped.svg
expect_exit 0 "$PROGRAM" -o /dev/stdout
cmp saved.svg out

# The largest gains and limits that a word can hold.
most=raw:2147483647
for format in Q32.0 Q1.31; do
  expect_exit 0 "$PROGRAM" --gain-format $format --signal-format $format --kp $most --ki $most \
    --kb $most --clamp raw:-2147483648..$most --output-range $most --inertia 1e-6 \
    --target $most,raw:-2147483648
done

expect_exit 2 "$PROGRAM" --gain-format Q1.15
expect_text err "--kp 6 doesn't fit in Q1.15"

expect_exit 0 "$PROGRAM" --help
expect_text out usage
