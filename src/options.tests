fn setup_for(arguments: Str) -> Setup {
  cli.parse<Options>("torture", arguments.words().list()).setup()
}

test "each option reaches its own place in the setup, in its own format" {
  setup = setup_for(
    "--gain-format Q4.12 --kp 2.5 --ki raw:7 --kb 0.25 --signal-format Q12.4 --clamp 10 "
      + "--output-range -3..raw:800 --target 100,-0.5 --inertia 2e-5 --load 3 --friction 4 "
      + "--slowness 250ms --seed 9 --rate 16000 --steps 77 --resolution 1.53"
  )
  expect setup == Setup {
    tuning: Tuning {
      proportional: 10240,
      integral: 7,
      back_calculation: 1024,
      gain_bits: 12,
      clamp: Limits { low: -160, high: 160 },
      output: Limits { low: -48, high: 800 },
    },
    gain_format: QFormat { integer_bits: 4, fraction_bits: 12 },
    signal_format: QFormat { integer_bits: 12, fraction_bits: 4 },
    targets: [1600, -8],
    inertia: 2e-5,
    disturbance: Disturbance { load: 3.0, friction: 4.0, slowness: 4000.0, seed: 9 },
    rate: 16000.0,
    steps: 77,
    resolution: 24,
  }
}

fn refusal(arguments: Str) -> Text {
  _ = setup_for(arguments) catch BadOption(bad) { return "{bad.name} {bad.problem}" }
  "accepted"
}

test refusal {
  "--gain-format Q2.2"                => "--kp 6 doesn't fit in Q2.2, which holds -2 to 1.75"
  "--gain-format Q8.2"                => "--ki 0.1 rounds to 0 in Q8.2, whose step is 0.25"
  "--kb -1"                           => "--kb -1 is negative"
  "--clamp 1..0"                      => "--clamp 1..0 has its low end above its high end"
  "--output-range -32768"             => "--output-range -32768 has its low end above its high end"
  "--signal-format Q4.4 --target 1,8" => "--target 8 doesn't fit in Q4.4, which holds -8 to 7.9375"
  "--slowness 999us"                  => "--slowness 0.999ms is shorter than one step"
  "--slowness 1ms"                    => "accepted"
  "--kp 0 --ki 0 --kb 0 --clamp 0 --output-range 1..1" => "accepted"
  "--signal-format Q1.15"             => "accepted"
  "--kp -1"                           => "--kp -1 is negative"
  "--ki raw:-1"                       => "--ki raw:-1 is negative"
  "--clamp raw:1..raw:0"              => "--clamp raw:1..raw:0 has its low end above its high end"
}

test "a resolution follows the usual rules, and has to be above zero" {
  (number, problem) = each(
    ("0", "has to be above zero"),
    ("-0", "has to be above zero"),
    ("raw:0", "has to be above zero"),
    ("-0.25", "-0.25 is negative"),
    ("raw:-1", "raw:-1 is negative"),
    ("8", "8 doesn't fit in Q4.4, which holds -8 to 7.9375"),
    ("0.01", "0.01 rounds to 0 in Q4.4, whose step is 0.0625"),
  )

  expect refusal("--signal-format Q4.4 --resolution {number}") == "--resolution {problem}"
}

test "a resolution needs just one multiple in the output range" {
  drive = "--signal-format Q12.4 --resolution 10 --output-range"
  expect refusal("{drive} {each("1", "0..0", "1..10", "10..19", "-19..-10", "9..11")}")
    == "accepted"
  expect refusal("{drive} 11..19")
    == "--resolution 10 has no multiple in --output-range: "
      + "in words, it's 160, and the range is 176 to 304"
  expect refusal("{drive} {each("-9..-1", "5..5", "raw:1..raw:159")}").contains("has no multiple")
}

test "any other option that's given twice takes its last value" {
  (name, first, last) = each(
    ("--kp", "1", "2"),
    ("--clamp", "1", "0..2"),
    ("--resolution", "0.25", "0.5"),
    ("--signal-format", "Q8.8", "Q4.12"),
    ("--load", "1", "2"),
    ("--seed", "5", "6"),
  )

  expect setup_for("{name} {first} --target 1 {name} {last}")
    == setup_for("--target 1 {name} {last}")
  expect criteria_for("", "--report --band 1 --band 2") == criteria_for("", "--report --band 2")
}

expect Range.read(each("", "1..", "..1", "1..2..3", "a")) is none
expect Targets.read(each("", "1,", ",1", "1 2")) is none

test "the limits on the motor and the run are where NOTES.md puts them" {
  (name, last_inside, first_outside) = each(
    ("--inertia", "1e-12", "0.999e-12"),
    ("--inertia", "1e12", "1.001e12"),
    ("--rate", "1e-12", "0.999e-12"),
    ("--rate", "1e12", "1.001e12"),
    ("--load", "0", "-1e-300"),
    ("--load", "1e12", "1.001e12"),
    ("--friction", "0", "-1e-300"),
    ("--friction", "1e12", "1.001e12"),
    ("--steps", "1", "0"),
    ("--steps", "1000000000000", "1000000000001"),
  )

  expect cli.parse<Options>("torture", [name, last_inside]) succeeds
  expect cli.parse<Options>("torture", [name, first_outside]) fails _
}

test "a slowness of exactly one step is accepted at the usual rates" {
  micros = each(1, 10, 20, 25, 40, 50, 100, 125, 200, 250, 500, 2000, 20_000, 100_000)
  expect setup_for("--slowness {micros}us --rate {1_000_000 / micros}").disturbance.slowness == 1.0
}

test "a range with three dots isn't run with a fraction as its high end" {
  option = each("--output-range", "--clamp")
  expect cli.parse<Options>("torture", [option, each("0...1000", "-1...1", "-0.5...1")]) fails _
}

// The ways to write a number, including those with a dot at one end.
type Spelling = whole | fraction | leading_dot | trailing_dot | exponent | raw

fn Spelling.of(self, digits: i8) -> Text {
  match self {
    :whole => "{digits}"
    :fraction => "{digits}.5"
    :leading_dot => ".{Int(digits).abs()}"
    :trailing_dot => "{digits}."
    :exponent => "{digits}e-2"
    :raw => "raw:{digits}"
  }
}

test "a range has the two numbers that were written, or else is refused" (a: i8, b: i8) {
  low = each(Spelling.all).of(a)
  high = each(Spelling.all).of(b)
  dots = each(2..=4)
  range = Range.read(low + ".".repeat(dots) + high)

  is_plain = dots == 2 and not low.ends_with(".") and not high.starts_with(".")
  if is_plain { expect range is not none }
  if range is some(accepted) {
    expect accepted is :between(least, most)
      and Number.read(low) == least
      and Number.read(high) == most
  }
}

fn criteria_for(setup_options: Str, report_options: Str) -> Criteria? {
  cli.parse<ReportOptions>("torture", report_options.words().list())
    .criteria(setup_for(setup_options))
}

test "each of a report's options reaches its own place, in words of the signal format or steps" {
  expect criteria_for("", "") is none
  expect criteria_for("", "--report --band 0.5") == Criteria { band: 32768, seeds: 1 }
  expect criteria_for(
    "--signal-format Q12.4 --rate 16000",
    "--report --band 2 --seeds 7 --max-overshoot raw:5 --max-held-error 0.53 --max-settling 10ms",
  ) == Criteria { band: 32, seeds: 7, max_overshoot: 5, max_settling: 160, max_held_error: 8 }
}

fn report_refusal(setup_options: Str, report_options: Str) -> Text {
  _ = criteria_for(setup_options, report_options) catch BadOption(bad) {
    return "{bad.name} {bad.problem}"
  }

  "accepted"
}

test "a report's options are refused without it, even at their defaults" {
  (name, value) = each(
    ("--band", "0"),
    ("--seeds", "1"),
    ("--max-overshoot", "0"),
    ("--max-held-error", "0"),
    ("--max-settling", "0"),
  )

  expect report_refusal("", "{name} {value}") == "{name} needs --report"
  expect report_refusal("", "--report --band 1 {name} {value}") == "accepted"
}

test "a report's numbers follow the usual rules, and can't be negative" {
  name = each("--band", "--max-overshoot", "--max-held-error")
  (number, problem) = each(
    ("-1", "is negative"),
    ("raw:-1", "is negative"),
    ("8", "doesn't fit in Q4.4, which holds -8 to 7.9375"),
    ("0.01", "rounds to 0 in Q4.4, whose step is 0.0625"),
  )

  expect report_refusal("--signal-format Q4.4", "--report --band 1 {name} {number}")
    == "{name} {number} {problem}"
}

test "a report needs a band, a step for each target, and seeds that exist" {
  expect report_refusal("", "--report") == "--report needs --band"
  expect report_refusal("--steps 3", "") == "accepted"
  expect report_refusal("--steps 4", "--report --band 1") == "accepted"
  expect report_refusal("--steps 3", "--report --band 1")
    == "--target has 4 targets, and a report needs a step for each"
  expect report_refusal("--seed 18446744073709551614", "--report --band 1 --seeds 2") == "accepted"
  expect report_refusal("--seed 18446744073709551614", "--report --band 1 --seeds 3")
    == "--seeds 3 from 18446744073709551614 would pass the largest seed, 18446744073709551615"
}

expect cli.parse<ReportOptions>("torture", ["--seeds", each("1", "1000000")]) succeeds
expect cli.parse<ReportOptions>("torture", ["--seeds", each("0", "1000001")]) fails _
expect cli.parse<ReportOptions>("torture", ["--max-settling", each("-1ms", "-PT1S", "1")]) fails _

fn settling_limit(time: Str, rate: Str) -> Size? {
  setup_options = "--rate {rate} --steps 1000000000000 --slowness 300000000h"
  criteria_for(setup_options, "--report --band 1 --max-settling {time}")?.max_settling
}

test settling_limit {
  "0", "1000"                            => 0
  "499us", "1000"                        => 0
  "500us", "1000"                        => 1
  "2500us", "1000"                       => 3
  "500500us", "1000"                     => 501
  "45s", "0.7"                           => 32
  "44999999us", "0.7"                    => 31
  "1us", "1e12"                          => 1_000_000
  "300000000h", "1e12"                   => 1_000_000_000_000
  "300000000h", "1.2345678901234567e-12" => 1
}

test "a settling limit of a whole number of steps and a half goes up" (steps: u16) {
  rate = each(10, 100, 1000, 4000, 10_000, 20_000)
  micros = (2 * Int(steps) + 1) * 500_000 / rate
  expect settling_limit("{micros}us", "{rate}") == Int(steps) + 1
  expect settling_limit("{micros - 1}us", "{rate}") == Int(steps)
}
