fn out_of_a_million(parts: [Size]) -> Distribution {
  require parts.sum() == 1_000_000

  Distribution.of(parts.map(part => nat(part)))
}

fn shown(parts: [Size]) -> Text { texts(out_of_a_million(parts), :two_places).join(" ") }

test "thirds are rounded so that they total 100%" {
  expect shown([0, 333_333, 333_334, 333_333]) == "0.00% 33.33% 33.34% 33.33%"
  expect shown([0, 166_660, 166_660, 666_680]) == "0.00% 16.67% 16.66% 66.67%"
}

test "the risk is rounded up, and the chance of anything else down" {
  expect shown([50_001, 949_999]) == "5.01% 94.99%"
  expect shown([50_000, 950_000]) == "5.00% 95.00%"
  expect text_of_rest(out_of_a_million([50_001, 900_000, 49_999]), :two_places) == "94.99%"
}

test "where no outcome is a risk, none is rounded up first" {
  (parts, expected) = each(
    ([333_333, 666_667], "33.33% 66.67%"),
    ([333_350, 666_650], "33.34% 66.66%"),
    ([1, 999_999], "<0.01% >99.99%"),
  )

  expect texts(out_of_a_million(parts.map(part => Size(part))), :two_places, is_risk_first: false)
      .join(" ")
    == expected
}

test "only what's impossible or certain looks it" {
  expect shown([0, 1, 999_999]) == "0.00% <0.01% >99.99%"
  expect shown([1, 999_999]) == "0.01% 99.99%"
  expect shown([999_999, 1]) == ">99.99% <0.01%"
  expect shown([0, 1_000_000]) == "0.00% 100.00%"
}

test "exact percentages have all their digits" {
  expect texts(out_of_a_million([0, 1, 100_000, 899_999]), :exact)
    == ["0%", "0.0001%", "10%", "89.9999%"]
  expect texts(out_of_a_million([1_000_000]), :exact) == ["100%"]
}

test "exact percentages keep their digits beyond those that an Int holds" {
  whole = nat(10).pow(30)
  expect texts(Distribution.either(nat(10), whole), :exact)
    == ["0.{"0".repeat(26)}1%", "99.{"9".repeat(27)}%"]
}

fn exactly(parts: [Size]) -> Text {
  texts(Distribution.of(parts.map(part => nat(part))), :exact).join(" ")
}

test "digits that never end are written as a fraction in lowest terms" {
  expect exactly([10, 20]) == "100/3% 200/3%"
  expect exactly([0, 3, 7, 11, 21]) == "0% 50/7% 50/3% 550/21% 50%"
  expect exactly([1, 299]) == "1/3% 299/3%"
}

test "digits that end are all written, whatever the whole is" {
  expect exactly([0, 3]) == "0% 100%"
  expect exactly([3, 3_069]) == "0.09765625% 99.90234375%"

  // Of all the wholes of its size, a power of two takes the most places.
  expect texts(Distribution.either(nat(1), nat(2).pow(202)), :exact)[0]
    == "0.{nat(5).pow(202).decimal().pad_start(200, '0')}%"
}

type Cut = Int where 0 <= it <= 1_000_000

test "rounded chances total 100%, and each is off by less than 0.01%" (
  cuts: List<Cut>,
  is_risk_first: Bool,
) {
  var parts = List<Size>(), previous = 0
  for cut in cuts.sorted() {
    parts.push(cut - previous)
    previous = cut
  }

  parts.push(1_000_000 - previous)
  hundredths = rounded(out_of_a_million(parts), is_risk_first)

  expect hundredths.sum() == 10_000
  expect hundredths[0] * 100 >= parts[0] or not is_risk_first
  for at, part in parts { expect (hundredths[at] * 100 - part).abs() < 100 }
}
