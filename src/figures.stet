// How a person reads a printed percentage, for the claims to refer to. None of this is built.

import big { power }
import ./percentages { Precision }
import ./worksheet { certain }

pub spec fn is_digits(text: [u8]) -> Bool {
  every c in text { '0' <= c <= '9' }
}

// Of "12.50%", these are "12" and "50".
spec fn before_point(text: [u8]) -> [u8] {
  text[..text.find_where(c => c == '.' or c == '%') else 0]
}

pub spec fn after_point(text: [u8]) -> [u8] {
  start = before_point(text).size + 1
  if start < text.size { text[start..text.size - 1] } else { [] }
}

// The text of a percentage that has these digits on each side of its point.
pub spec fn written(before: [u8], after: [u8]) -> [u8] {
  if after.size == 0 { before + ['%'] } else { before + ['.'] + after + ['%'] }
}

pub spec fn is_percentage(text: [u8]) -> Bool {
  text == written(before_point(text), after_point(text))
    and before_point(text).size > 0
    and is_digits(before_point(text))
    and is_digits(after_point(text))
}

// "12.50%" is 1,250 over 10,000.
pub spec fn numerator(text: [u8]) -> Int {
  value_of_digits(before_point(text) + after_point(text), 10)
}

pub spec fn denominator(text: [u8]) -> Int {
  claim result > 0

  100 * power(10, after_point(text).size)
}

// Of "100/3%", these are "100" and "3".
spec fn above_slash(text: [u8]) -> [u8] { text[..text.find_where(c => c == '/') else 0] }

spec fn below_slash(text: [u8]) -> [u8] {
  start = above_slash(text).size + 1
  if start < text.size { text[start..text.size - 1] } else { [] }
}

pub spec fn dividend(text: [u8]) -> Int { value_of_digits(above_slash(text), 10) }
pub spec fn divisor(text: [u8]) -> Int { value_of_digits(below_slash(text), 10) }

pub spec fn is_fraction(text: [u8]) -> Bool {
  text == above_slash(text) + ['/'] + below_slash(text) + ['%']
    and above_slash(text).size > 0
    and is_digits(above_slash(text))
    and is_digits(below_slash(text))
    and divisor(text) > 0
}

// No number of decimal places is enough for `number` over `whole`.
pub spec fn never_ends(number: Int, whole: Int) -> Bool {
  whole > 0 and every places: Int { number * power(10, places) % whole != 0 }
}

// The text is a true figure for the chance `part` over `whole`. If it's exact, it's only a fraction
// if its digits never end. If it's rounded, it's off by less than 0.01%, and it only looks
// impossible or certain if it is.
pub spec fn shows(text: [u8], part: Int, whole: Int, precision: Precision) -> Bool {
  if precision == :exact {
    if is_percentage(text) { return numerator(text) * whole == part * denominator(text) }
    return is_fraction(text)
      and dividend(text) * whole == 100 * part * divisor(text)
      and never_ends(100 * part, whole)
  }

  if text == "<0.01%" { return 0 < certain * part < whole }
  if text == ">99.99%" {
    return (certain - 1) * whole < certain * part < certain * whole
  }

  is_percentage(text)
    and denominator(text) == certain
    and (numerator(text) - 1) * whole < certain * part < (numerator(text) + 1) * whole
    and (numerator(text) == 0) == (part == 0)
    and (numerator(text) == certain) == (part == whole)
}

// What the text counts as in a column's total. 100% is certain * whole, which is fine enough for
// both a rounded figure and an exact one.
pub spec fn face_value(text: [u8], whole: Int) -> Int {
  if text == "<0.01%" { return 0 }
  if text == ">99.99%" { return certain * whole }
  if not is_percentage(text) and is_fraction(text) {
    return dividend(text) * certain * whole / (100 * divisor(text))
  }

  numerator(text) * certain * whole / denominator(text)
}

// The face value that the figure for a risk has to have: the risk itself, or the next 0.01% up.
pub spec fn cautious(risk: Int, whole: Int, precision: Precision) -> Int {
  claim result >= certain * risk

  if precision == :exact or whole <= 0 { return certain * risk }
  (certain * risk).ceil_div(whole) * whole
}

// Digits that are written as a percentage are read as the same digits.
pub proof fn reads_back(before: [u8], after: [u8]) {
  require before.size > 0, is_digits(before), is_digits(after)
  claim is_percentage(written(before, after))
  claim numerator(written(before, after)) == value_of_digits(before + after, 10)
  claim denominator(written(before, after)) == 100 * power(10, after.size)
  claim written(before, after) != "<0.01%" and written(before, after) != ">99.99%"
}
