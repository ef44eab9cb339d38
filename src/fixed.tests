test shift_right {
  5, 1              => 3
  -5, 1             => -3
  5, 2              => 1
  -5, 2             => -1
  6, 2              => 2
  -6, 2             => -2
  -7, 0             => -7
  0, 31             => 0
  (1 << 30) - 1, 31 => 0
  1 << 30, 31       => 1
}

expect shift_right(max_product, 31) == (1 << 32) - 1
expect shift_right(-max_product, 0) == -max_product

test "a shift agrees with the library's rounded division" (value: Product, bits: FractionBits) {
  expect shift_right(value, bits) == value.mul_div(1, 1 << bits, :half_up)
}
