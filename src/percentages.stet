// Writes exact chances as percentages.
part proofs/percentages

import big { Nat, power }
import ./figures
import ./odds { Distribution, nat, total }
import ./worksheet { Percent, certain }

pub type Precision = two_places | exact

// A percentage for each of the distribution's outcomes.
pub fn texts(
  chances: Distribution,
  precision: Precision,
  is_risk_first: Bool = true,
) -> List<Text> {
  spec whole = chances.whole.value()
  claim result.size == chances.parts.size
  claim every at, text in result {
    figures.shows(text, chances.parts[at].value(), whole, precision)
  }

  // They total 100%, even without those that are impossible, and the risk is never rounded down.
  claim result.sum(text => figures.face_value(text, whole)) == certain * whole
  claim every at, text in result {
    chances.parts[at].value() > 0 or figures.face_value(text, whole) == 0
  }

  claim if is_risk_first {
    figures.face_value(result[0], whole)
      == figures.cautious(chances.parts[0].value(), whole, precision)
  }

  match precision {
    :exact => {
      written = chances.parts.map(part => exact_text(part, chances.whole))
      proof face_value_of_all(
        written,
        chances.parts.map(part => part.value()),
        certain,
        whole,
        written.size,
      )
      written
    }
    :two_places => {
      hundredths = rounded(chances, is_risk_first)
      prove every part in chances.parts { part.value() <= whole }
      written = List.filled_by(
        hundredths.size,
        at => rounded_text(hundredths[at], chances.parts[at], chances.whole),
      )
      proof face_value_of_all(written, hundredths, whole, whole, written.size)
      written
    }
  }
}

// The percentage for "any outcome but the first". With the first one's, it totals 100%.
pub fn text_of_rest(chances: Distribution, precision: Precision) -> Text {
  spec whole = chances.whole.value()
  spec risk = chances.parts[0].value()
  claim figures.shows(result, whole - risk, whole, precision)
  claim figures.face_value(result, whole)
    == certain * whole - figures.cautious(risk, whole, precision)

  either = Distribution.either(chances.parts[0], chances.whole)
  both = texts(either, precision)

  // The second of the two is what's left of 100% after the risk.
  prove figures.shows(both[1], either.parts[1].value(), either.whole.value(), precision)
  both[1]
}

// Rounds to hundredths of a percent that total 100%. If the first outcome is a risk, it's
// rounded up: a list never looks safer than it is, and its risk reads the same in every table.
// The hundredths that are left over go to the outcomes that would lose most by being rounded down.
fn rounded(chances: Distribution, is_risk_first: Bool) -> List<Int> {
  claim result.size == chances.parts.size and result.sum() == certain
  claim if is_risk_first {
    result[0] * chances.whole.value() >= certain * chances.parts[0].value()
  }

  // Each is off by less than a hundredth of a percent.
  claim every at, hundredths in result {
    (hundredths - 1) * chances.whole.value()
      < certain * chances.parts[at].value()
      < (hundredths + 1) * chances.whole.value()
  }

  spec whole = chances.whole.value()
  var hundredths = List<Int>(), losses = List<Nat>()
  for at, part in chances.parts {
    invariant hundredths.size == at and losses.size == at
    invariant hundredths.sum() * whole + total(losses) == certain * total(chances.parts[..at])

    division = part.mul(nat(certain)).div_rem(chances.whole) else panic("the whole isn't zero")
    hundredths.push(Int(division.quotient.to_u64() else panic("a chance is at most one")))
    losses.push(division.remainder)
  }

  while hundredths.sum() < certain {
    invariant hundredths.sum() <= certain
      and hundredths.sum() * whole + total(losses) >= certain * whole

    // Nothing else is rounded up before the risk is.
    invariant if is_risk_first {
      losses[0].value() == 0 or hundredths.sum() * whole + total(losses) == certain * whole
    }

    invariant every i in 0..hundredths.size {
      is_rounded_down(chances.parts[i], whole, hundredths[i], losses[i])
        or is_rounded_up(chances.parts[i], whole, hundredths[i], losses[i])
    }

    at = if is_risk_first and not losses[0].is_zero() { 0 } else { find_largest(losses) }
    prove total(losses) > 0
    hundredths[at] += 1
    losses[at] = Nat.zero()
  }

  hundredths
}

spec fn is_rounded_down(part: Nat, whole: Int, hundredths: Int, loss: Nat) -> Bool {
  hundredths * whole + loss.value() == certain * part.value() and loss.value() < whole
}

spec fn is_rounded_up(part: Nat, whole: Int, hundredths: Int, loss: Nat) -> Bool {
  (hundredths - 1) * whole < certain * part.value() < hundredths * whole and loss.value() == 0
}

// Returns the first of those that tie.
fn find_largest(numbers: [Nat]) -> Size {
  require not numbers.is_empty()
  claim result < numbers.size
    and every number in numbers { number.value() <= numbers[result].value() }

  var largest: Size = 0
  for at, number in numbers {
    if number.compare(numbers[largest]) > 0 { largest = at }
  }

  largest
}

// Only what's impossible reads 0.00%, and only what's certain reads 100.00%.
fn rounded_text(hundredths: Int, part: Nat, whole: Nat) -> Text {
  proved require part.value() <= whole.value()
  proved require (hundredths - 1) * whole.value()
    < certain * part.value()
    < (hundredths + 1) * whole.value()
  claim figures.shows(result, part.value(), whole.value(), :two_places)
  claim figures.face_value(result, whole.value()) == hundredths * whole.value()

  proof part.equals_by_value(whole)
  if hundredths == 0 and not part.is_zero() { return "<0.01%" }
  if hundredths == certain and part != whole { return ">99.99%" }
  text = "{Percent.units(hundredths)}%"
  proof hundredths_read_back(text, hundredths)
  text
}

// All the digits if they come to an end, and otherwise a fraction.
fn exact_text(part: Nat, whole: Nat) -> Text {
  claim figures.shows(result, part.value(), whole.value(), :exact)
  claim figures.face_value(result, whole.value()) == certain * part.value()

  // Every estimate is a decimal, so until there are results, there's no need to divide.
  percent = part.mul(nat(100))
  zeros = whole.decimal().size - 1
  if whole == nat(10).pow(zeros) { return decimal_text(percent, zeros) }

  // Digits that end take a place for each 2 or each 5 in the whole, which has fewer than its bits.
  places = whole.bit_length()
  division = percent.mul(nat(10).pow(places)).div_rem(whole) else panic("the whole isn't zero")
  if division.remainder.is_zero() { return decimal_text(division.quotient, places) }

  prove every k: Int { percent.value() * power(10, k) % whole.value() != 0 } by {
    if percent.value() * power(10, k) % whole.value() == 0 {
      ends_within_bits(percent.value(), whole.value(), k, places)
    }
  }

  text = fraction_text(percent, whole)
  proof face_value_of_fraction(text, part.value(), whole.value())
  text
}

// The percentage that's `number` over 10^places, without zeros at its end.
fn decimal_text(number: Nat, places: Size) -> Text {
  claim figures.is_percentage(result) and result != "<0.01%" and result != ">99.99%"
  claim 100 * figures.numerator(result) * power(10, places)
    == number.value() * figures.denominator(result)

  digits = number.decimal().pad_start(places + 1, '0')
  proof padded_digits(digits, number.value(), places + 1)
  point = digits.size - places
  var end = digits.size
  while end > point and digits[end - 1] == '0' {
    invariant value_of_digits(digits.bytes[..end], 10) * power(10, places)
      == number.value() * power(10, end - point)

    end -= 1
  }

  text = if end == point { "{digits[..point]}%" } else { "{digits[..point]}.{digits[point..end]}%" }

  // A reader finds the same digits on each side of the point.
  proof figures.reads_back(digits.bytes[..point], digits.bytes[point..end])
  text
}

// The percentage that's `number` over `whole`, in lowest terms.
fn fraction_text(number: Nat, whole: Nat) -> Text {
  proved require whole.value() > 0
  claim figures.is_fraction(result) and not figures.is_percentage(result)
  claim result != "<0.01%" and result != ">99.99%"
  claim figures.dividend(result) * whole.value() == number.value() * figures.divisor(result)

  common = number.gcd(whole)
  "{without_factor(number, common).decimal()}/{without_factor(whole, common).decimal()}%"
}

fn without_factor(number: Nat, factor: Nat) -> Nat {
  claim result.value() * factor.value() == number.value()

  division = number.div_rem(factor) else panic("a factor isn't zero")
  if not division.remainder.is_zero() { panic("a factor leaves no remainder") }
  division.quotient
}
