// Q formats, which say what number a word stands for.
import ./fixed { FractionBits, Word }

// Qm.n has m bits before the point, counting the sign, and n after it.
pub data QFormat { integer_bits: Int, fraction_bits: FractionBits }
  where 1 <= integer_bits <= 32 - fraction_bits

pub QFormat is Shown, FromText {
  misfit = "has to be Qm.n, such as Q1.15, where m counts the sign and m + n is at most 32"

  fn text(self) -> Text { "Q{@integer_bits}.{@fraction_bits}" }

  fn read(text: Str) -> QFormat? {
    (before, after) = (try text.strip_prefix("Q")).cut('.')
    integer_bits = try before.parse_digits(10)
    fraction_bits = try FractionBits.of(try (try after).parse_digits(10))
    if not (1 <= integer_bits <= 32 - fraction_bits) { return none }
    QFormat { integer_bits: Int(integer_bits), fraction_bits }
  }
}

pub fn QFormat.max_word(self) -> Word { (1 << (@integer_bits + @fraction_bits - 1)) - 1 }
pub fn QFormat.min_word(self) -> Word { -@max_word() - 1 }

// A format's range is that of m + n bits in two's complement.
pub proof fn range_is_twos_complement(format: QFormat) {
  claim format.max_word() - format.min_word() + 1
    == 1 << (format.integer_bits + format.fraction_bits)
  claim format.min_word() + format.max_word() == -1
}

// A value counted in the format's smallest steps, before any rounding.
pub spec fn in_words(format: QFormat, value: F64) -> F64 { value * F64(1 << format.fraction_bits) }

// The number that a word, or the distance between two, stands for. An F64 holds it exactly.
pub fn QFormat.value(self, word: Int) -> F64 { F64(word) / F64(1 << @fraction_bits) }

// Returns none if the word has more bits than the format.
pub fn QFormat.fit(self, word: Int) -> Word? {
  if @min_word() <= word <= @max_word() { word } else { none }
}

// A tie goes away from zero. Returns none if the value is outside the format's range.
pub fn QFormat.nearest_word(self, value: F64) -> Word? {
  spec nearest = in_words(self, value).round()
  claim (result is not none) == (F64(@min_word()) <= nearest <= F64(@max_word()))
  claim if result is some(word) { F64(word) == nearest and @min_word() <= word <= @max_word() }

  proof rounded_float_converts_exactly(in_words(self, value), @min_word(), @max_word())
  @fit(try (value * F64(1 << @fraction_bits)).round().to_int())
}

proof fn rounded_float_converts_exactly(value: F64, low: Word, high: Word) {
  claim if F64(low) <= value.round() <= F64(high) {
    value.round().to_int() is some(word) and low <= word <= high
  }

  claim if value.round().to_int() is some(word) and low <= word <= high {
    F64(word) == value.round() and F64(low) <= F64(word) <= F64(high)
  }
}

// A number as the developer wrote it: its value, as in 0.5, or its word, as in raw:16384.
pub type Number = real(F64) | raw(Int)

pub Number is Shown, FromText {
  misfit = "has to be a number, such as 0.5, or a word, such as raw:16384"

  fn text(self) -> Text {
    match self {
      :real(value) => "{value}"
      :raw(word) => "raw:{word}"
    }
  }

  fn read(text: Str) -> Number? {
    if text.strip_prefix("raw:") is some(digits) { return :raw(try digits.to_int()) }
    value = try text.to_float()

    // A float takes a number such as 1e-400 for zero, and then `encode` couldn't refuse it.
    digits = text.lower_ascii().cut('e').0
    if value == 0.0 and digits.bytes.any(digit => digit is '1'..='9') { return none }
    if value.is_finite() { :real(value) } else { none }
  }
}

pub type Misfit = out_of_range | rounds_to_zero

// A number that would vanish is refused, since the run would quietly leave out what it stands for.
pub fn QFormat.encode(self, number: Number) -> Word {
  claim if succeeds { @min_word() <= result <= @max_word() }
  claim if number is :raw(word) {
    if @min_word() <= word <= @max_word() { succeeds and result == word } else { fails }
  }

  claim if number is :real(value) {
    nearest = in_words(self, value).round()
    if F64(@min_word()) <= nearest <= F64(@max_word()) and (nearest != 0.0 or value == 0.0) {
      succeeds and F64(result) == nearest
    } else {
      fails
    }
  }

  match number {
    :raw(word) => @fit(word) else fail Misfit.out_of_range
    :real(value) => {
      word = @nearest_word(value) else fail Misfit.out_of_range
      if word == 0 and value != 0.0 { fail Misfit.rounds_to_zero }
      word
    }
  }
}
