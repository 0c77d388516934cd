// Why the digits that are written read as the right numbers.
part of percentages

proof fn padded_digits(digits: [u8], number: Int, width: Int) {
  require number >= 0, digits == decimal(number).pad_start(width, '0')
  claim figures.is_digits(digits) and value_of_digits(digits, 10) == number
}

proof fn hundredths_read_back(text: [u8], share: Int) {
  require share >= 0, text == fixed_point_text(share, 2) + ['%']
  claim figures.is_percentage(text) and text != "<0.01%" and text != ">99.99%"
  claim figures.numerator(text) == share and figures.denominator(text) == certain

  before = decimal(share / 100)
  after = [u8(48 + share % 100 / 10), u8(48 + share % 10)]
  prove zero_padded(share % 100, 2) == after
  figures.reads_back(before, after)
  decimal_back(share / 100)
}

proof fn worth_of_all(texts: [Text], amounts: [Int], factor: Int, whole: Int, count: Int) {
  require texts.size == amounts.size, 0 <= count <= texts.size
  require every at, text in texts { figures.worth(text, whole) == amounts[at] * factor }
  decreases count
  claim texts[..count].sum(text => figures.worth(text, whole)) == amounts[..count].sum() * factor

  if count > 0 { worth_of_all(texts, amounts, factor, whole, count - 1) }
}
