fn labels(low: F64, high: F64) -> Text {
  Axis { low, high, start: 0.0, end: 100.0 }.ticks(6).map(tick => tick.label).join(" ")
}

test labels {
  0.0, 0.3      => "0 0.05 0.1 0.15 0.2 0.25 0.3"
  -1.1, 1.1     => "-1 -0.5 0 0.5 1"
  -10.0, 3300.0 => "0 1000 2000 3000"
  0.0, 1e20     => "0 2e19 4e19 6e19 8e19 10e19"
}

test "a position runs from the start to the end, even up the page" {
  axis = Axis { low: -1.0, high: 3.0, start: 200.0, end: 100.0 }
  expect axis.position(-1.0) == 200.0 and axis.position(0.0) == 175.0
  expect axis.position(3.0) == 100.0
}

type Exponent = Int where -330 <= it <= 100

test "signals of any size fit on their axis, with a few ticks" (a: i8, b: i8, exponent: Exponent) {
  low = F64.from_decimal(min(a, b), exponent)
  high = F64.from_decimal(max(a, b), exponent)
  axis = Axis.covering(low, high, 0.0, 100.0)
  expect 0.0 < axis.position(low) <= axis.position(high) < 100.0

  ticks = axis.ticks(6)
  expect 2 <= ticks.size <= 7 and ticks.any(tick => tick.label == "0")
  expect ticks.all(tick => -0.001 < tick.position < 100.001 and tick.label.size <= 9)
}
