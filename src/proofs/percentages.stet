// Why the digits that are written read as the right numbers.
part of percentages

proof fn padded_digits(digits: [u8], number: Int, width: Int) {
  require number >= 0, digits == decimal(number).pad_start(width, '0')
  claim figures.is_digits(digits) and value_of_digits(digits, 10) == number
}

proof fn hundredths_read_back(text: [u8], hundredths: Int) {
  require hundredths >= 0, text == fixed_point_text(hundredths, 2) + ['%']
  claim figures.is_percentage(text) and text != "<0.01%" and text != ">99.99%"
  claim figures.numerator(text) == hundredths and figures.denominator(text) == certain

  before = decimal(hundredths / 100)
  after = [u8(48 + hundredths % 100 / 10), u8(48 + hundredths % 10)]
  prove zero_padded(hundredths % 100, 2) == after
  figures.reads_back(before, after)
  decimal_back(hundredths / 100)
}

proof fn face_value_of_all(texts: [Text], amounts: [Int], factor: Int, whole: Int, count: Int) {
  require texts.size == amounts.size, 0 <= count <= texts.size
  require every at, text in texts { figures.face_value(text, whole) == amounts[at] * factor }
  decreases count
  claim texts[..count].sum(text => figures.face_value(text, whole))
    == amounts[..count].sum() * factor

  if count > 0 { face_value_of_all(texts, amounts, factor, whole, count - 1) }
}

proof fn face_value_of_fraction(text: [u8], part: Int, whole: Int) {
  require figures.is_fraction(text), not figures.is_percentage(text)
  require text != "<0.01%", text != ">99.99%"
  require part >= 0, figures.dividend(text) * whole == 100 * part * figures.divisor(text)
  claim figures.face_value(text, whole) == certain * part
}

// If the digits of `number` over `whole` end after some number of places, they end within as many
// as the whole has bits. Each place takes care of a 2 or a 5, which at least halves the whole.
proof fn ends_within_bits(number: Int, whole: Int, places: Int, bits: Int) {
  require number >= 0, 0 < whole < power(2, bits), number * power(10, places) % whole == 0
  decreases bits
  claim number * power(10, bits) % whole == 0

  if whole % 2 == 0 or whole % 5 == 0 {
    factor = if whole % 2 == 0 { 2 } else { 5 }
    smaller = whole / factor
    ends_within_bits(number, smaller, places, bits - 1)
  } else {
    needs_no_places(number, whole, places)
  }
}

proof fn needs_no_places(number: Int, whole: Int, places: Int) {
  require number >= 0, whole > 0, whole % 2 != 0, whole % 5 != 0
  require number * power(10, places) % whole == 0
  decreases places
  claim number % whole == 0

  if places > 0 {
    short = number * power(10, places - 1)
    cancel_ten(short, whole)
    needs_no_places(number, whole, places - 1)
  }
}

// A whole that ends in 1, 3, 7 or 9 has a multiple that ends in 9.
proof fn cancel_ten(number: Int, whole: Int) {
  require number >= 0, whole > 0, whole % 2 != 0, whole % 5 != 0, 10 * number % whole == 0
  claim number % whole == 0

  times = match whole % 10 {
    1 => 9
    3 => 3
    7 => 7
    else => 1
  }

  tens = (times * whole + 1) / 10
  prove 10 * tens == times * whole + 1

  // Multiplying that by the number makes it a difference of two multiples of the whole.
  prove number == (10 * number / whole * tens - times * number) * whole
}
