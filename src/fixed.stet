// Fixed-point words, and the one right shift that the program has.
must not panic

// A signed number as the firmware stores it, in up to 32 bits.
pub type Word = Int where -(1 << 31) <= it < 1 << 31

pub type FractionBits = Int where 0 <= it <= 31

// What a shift starts from. There's room at each end to add a word, or the half that rounds.
pub const max_product = Int.max_value() - (1 << 31)
pub type Product = Int where -max_product <= it <= max_product

// `value / 2^bits`, to the nearest integer, with a tie going away from zero.
pub spec fn rounded(value: Int, bits: FractionBits) -> Int {
  unit = 1 << bits
  toward_zero = value / unit
  rest = value % unit
  if 2 * rest >= unit {
    toward_zero + 1
  } else if 2 * rest <= -unit {
    toward_zero - 1
  } else {
    toward_zero
  }
}

// A plain `>>` rounds down, which would make an integrator drift, so this shifts the magnitude.
pub fn shift_right(value: Product, bits: FractionBits) -> Int {
  claim result == rounded(value, bits)

  // It's never off by more than a half, and by exactly a half only away from zero.
  claim if value >= 0 {
    -(1 << bits) < 2 * (result * (1 << bits) - value) <= 1 << bits
  }

  claim if value <= 0 {
    -(1 << bits) <= 2 * (result * (1 << bits) - value) < 1 << bits
  }

  claim min(value, 0) <= result <= max(value, 0)

  half = (1 << bits) / 2
  magnitude = (value.abs() + half) >> bits
  if value < 0 { -magnitude } else { magnitude }
}

// Rounding favors neither direction of turning.
pub proof fn shift_has_no_bias(value: Product, bits: FractionBits) {
  claim shift_right(-value, bits) == -shift_right(value, bits)
}
