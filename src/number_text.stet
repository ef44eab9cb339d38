// How a summary and a report both write a number.

// Five significant digits, or all of a whole part that has more, up to the size of a word.
pub fn brief(value: F64) -> Text {
  if value == 0.0 { return "0" }
  if 1e4 <= value.abs() < 1e10 { return "{value.round()}" }
  exponent = (value.abs().log10().floor().to_int() else panic("every signal is finite")) - 4

  // The scaling is in two parts, since one power of ten would overflow for the smallest values.
  scaled = value * F64.from_decimal(1, -exponent / 2) * F64.from_decimal(1, exponent / 2 - exponent)
  "{F64.from_decimal(scaled.round().to_int() else panic("it has five digits"), exponent)}"
}
