// Places values along an axis, and chooses round numbers to label it with.

// `low` is drawn at the pixel `start`, and `high` at the pixel `end`.
pub data Axis { low: F64, high: F64, start: F64, end: F64 } where low < high

// An axis that shows zero and everything from `low` to `high`, with a margin at each end.
pub fn Axis.covering(low: F64, high: F64, start: F64, end: F64) -> Axis {
  least = min(low, 0.0)
  most = max(high, 0.0)

  // A span this small would underflow as it's divided up, so it's drawn as zero.
  margin = if most - least < 1e-300 { 1.0 } else { (most - least) * 0.08 }
  Axis { low: least - margin, high: most + margin, start, end }
}

pub fn Axis.position(self, value: F64) -> F64 {
  @start + (value - @low) / (@high - @low) * (@end - @start)
}

pub data Tick { position: F64, label: Text }

// Ticks at the smallest spacing of 1, 2 or 5 times a power of ten that gives at most `gaps` gaps.
pub fn Axis.ticks(self, gaps: Int) -> List<Tick> {
  closest = (@high - @low) / F64(gaps)
  exponent = whole(closest.log10().floor())
  multiple = [1, 2, 5].first_where(n => F64.from_decimal(n, exponent) >= closest) else 10
  spacing = F64.from_decimal(multiple, exponent)

  // A tick that's right at an end is kept, whichever way the division rounds.
  var ticks = List<Tick>()
  for index in whole((@low / spacing - 1e-9).ceil())..=whole((@high / spacing + 1e-9).floor()) {
    digits = index * multiple
    value = F64.from_decimal(digits, exponent)
    label = if digits == 0 or -6 <= exponent <= 6 { "{value}" } else { "{digits}e{exponent}" }
    ticks.push(Tick { position: @position(value), label })
  }

  ticks
}

fn whole(value: F64) -> Int {
  value.to_int() else panic("an axis is finite, and includes zero")
}
