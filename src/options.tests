fn setup_for(arguments: Str) -> Setup {
  cli.parse<Options>("torture", arguments.words().list()).setup()
}

test "each option reaches its own place in the setup, in its own format" {
  setup = setup_for(
    "--gain-format Q4.12 --kp 2.5 --ki raw:7 --kb 0.25 --signal-format Q12.4 --clamp 10 "
      + "--output-range -3..raw:800 --target 100,-0.5 --inertia 2e-5 --load 3 --friction 4 "
      + "--slowness 250ms --seed 9 --rate 16000 --steps 77"
  )
  expect setup == Setup {
    tuning: Tuning {
      proportional: 10240,
      integral: 7,
      back_calculation: 1024,
      gain_bits: 12,
      clamp: Limits { low: -160, high: 160 },
      output: Limits { low: -48, high: 800 },
    },
    gain_format: QFormat { integer_bits: 4, fraction_bits: 12 },
    signal_format: QFormat { integer_bits: 12, fraction_bits: 4 },
    targets: [1600, -8],
    inertia: 2e-5,
    disturbance: Disturbance { load: 3.0, friction: 4.0, slowness: 4000.0, seed: 9 },
    rate: 16000.0,
    steps: 77,
  }
}

fn refusal(arguments: Str) -> Text {
  _ = setup_for(arguments) catch BadOption(bad) { return "{bad.name} {bad.problem}" }
  "accepted"
}

test refusal {
  "--gain-format Q2.2"                => "--kp 6 doesn't fit in Q2.2, which holds -2 to 1.75"
  "--gain-format Q8.2"                => "--ki 0.1 rounds to 0 in Q8.2, whose step is 0.25"
  "--kb -1"                           => "--kb -1 is negative"
  "--clamp 1..0"                      => "--clamp 1..0 has its low end above its high end"
  "--output-range -32768"             => "--output-range -32768 has its low end above its high end"
  "--signal-format Q4.4 --target 1,8" => "--target 8 doesn't fit in Q4.4, which holds -8 to 7.9375"
  "--slowness 999us"                  => "--slowness 0.999ms is shorter than one step"
  "--slowness 1ms"                    => "accepted"
  "--kp 0 --ki 0 --kb 0 --clamp 0 --output-range 1..1" => "accepted"
  "--signal-format Q1.15"             => "accepted"
  "--kp -1"                           => "--kp -1 is negative"
  "--ki raw:-1"                       => "--ki raw:-1 is negative"
  "--clamp raw:1..raw:0"              => "--clamp raw:1..raw:0 has its low end above its high end"
}

expect Range.read(each("", "1..", "..1", "1..2..3", "a")) is none
expect Targets.read(each("", "1,", ",1", "1 2")) is none

test "the limits on the motor and the run are where NOTES.md puts them" {
  (name, last_inside, first_outside) = each(
    ("--inertia", "1e-12", "0.999e-12"),
    ("--inertia", "1e12", "1.001e12"),
    ("--rate", "1e-12", "0.999e-12"),
    ("--rate", "1e12", "1.001e12"),
    ("--load", "0", "-1e-300"),
    ("--load", "1e12", "1.001e12"),
    ("--friction", "0", "-1e-300"),
    ("--friction", "1e12", "1.001e12"),
    ("--steps", "1", "0"),
    ("--steps", "1000000000000", "1000000000001"),
  )

  expect cli.parse<Options>("torture", [name, last_inside]) succeeds
  expect cli.parse<Options>("torture", [name, first_outside]) fails _
}

test "a slowness of exactly one step is accepted at the usual rates" {
  micros = each(1, 10, 20, 25, 40, 50, 100, 125, 200, 250, 500, 2000, 20_000, 100_000)
  expect setup_for("--slowness {micros}us --rate {1_000_000 / micros}").disturbance.slowness == 1.0
}

test "a range with three dots isn't run with a fraction as its high end" {
  option = each("--output-range", "--clamp")
  expect cli.parse<Options>("torture", [option, each("0...1000", "-1...1", "-0.5...1")]) fails _
}

// The ways to write a number, including those with a dot at one end.
type Spelling = whole | fraction | leading_dot | trailing_dot | exponent | raw

fn Spelling.of(self, digits: i8) -> Text {
  match self {
    :whole => "{digits}"
    :fraction => "{digits}.5"
    :leading_dot => ".{Int(digits).abs()}"
    :trailing_dot => "{digits}."
    :exponent => "{digits}e-2"
    :raw => "raw:{digits}"
  }
}

test "a range has the two numbers that were written, or else is refused" (a: i8, b: i8) {
  low = each(Spelling.all).of(a)
  high = each(Spelling.all).of(b)
  dots = each(2..=4)
  range = Range.read(low + ".".repeat(dots) + high)

  is_plain = dots == 2 and not low.ends_with(".") and not high.starts_with(".")
  if is_plain { expect range is not none }
  if range is some(accepted) {
    expect accepted is :between(least, most)
      and Number.read(low) == least
      and Number.read(high) == most
  }
}
