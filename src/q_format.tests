const q15 = QFormat { integer_bits: 1, fraction_bits: 15 }

test "a format reads back from its name" (format: QFormat) {
  expect QFormat.read("{format}") == format
}

test "a format needs both of its sizes, a sign bit, and at most 32 bits" {
  expect QFormat.read("Q1.15") == q15
  expect QFormat.read(each("", "Q15", "1.15", "Q0.15", "Q16.17", "Q1.32", "Q33.0", "Q-1.4")) is none
}

test "a number is a finite value or a raw word" {
  expect Number.read("-2.5e-1") == :real(-0.25)
  expect Number.read("raw:-7") == :raw(-7)
  expect Number.read(each("", "fast", "raw:", "raw:0.5", "1e999", "NaN", "inf")) is none
}

test "a number that's too small for a float isn't taken for zero" {
  expect Number.read(each("1e-400", "-0.001E-999", "0." + "0".repeat(400) + "1")) is none
  expect Number.read(each("0", "-0.00", "0e-400", "0E15")) == :real(0.0)
}

test "a value becomes the nearest word, and a tie goes away from zero" {
  expect q15.encode(:real(0.5)) == 16384
  expect q15.encode(:real(-1.0)) == -32768
  expect q15.encode(:real(0.0)) == 0
  expect q15.encode(:real(2.5 / 32768.0)) == 3
  expect q15.encode(:real(-2.5 / 32768.0)) == -3
  expect q15.encode(:raw(32767)) == 32767
}

test "a number that the format can't hold is refused" {
  expect q15.encode(
    each(Number.real(1.0), :real(-1e300), :raw(32768), :raw(-32769))
  ) fails :out_of_range
  expect q15.encode(:real(0.00001)) fails :rounds_to_zero
}

test "every word comes back from its value" (format: QFormat, word: Word) {
  expect format.nearest_word(format.value(word)) == format.fit(word)
}
