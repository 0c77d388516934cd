// Why a list's risk and drop stay the same when two neighbors of equal worth trade places.
part of meaning

// The two lists differ only in the order of the chances at `at` and the next college, which are
// worth the same, and in scenarios that have no chance.
pub spec fn trade_places(
  sheet: Worksheet,
  a: [Bool],
  other: Worksheet,
  b: [Bool],
  at: Int,
) -> Bool {
  0 <= at < sheet.colleges.size - 1
    and gap(sheet, at) == 0
    and other.scenarios == sheet.scenarios
    and (every s in 0..sheet.scenarios.size { weight(sheet, s) == weight(other, s) })
    and other.colleges.size == sheet.colleges.size
    and (every i in 0..sheet.colleges.size { gap(sheet, i) == gap(other, i) })
    and every s in 0..sheet.scenarios.size {
      weight(sheet, s) == 0 or every i in 0..sheet.colleges.size {
        hit(sheet, a, s, i)
          == hit(other, b, s, if i == at { at + 1 } else if i == at + 1 { at } else { i })
      }
    }
}

pub proof fn same_chances(sheet: Worksheet, a: [Bool], other: Worksheet, b: [Bool], at: Int) {
  require trade_places(sheet, a, other, b, at)
  claim risk(sheet, a) == risk(other, b) and drop(sheet, a) == drop(other, b)

  end = sheet.colleges.size
  prove every s in all_scenarios(sheet) {
    weight(sheet, s) * all_miss(sheet, a, s, 0, end)
        == weight(other, s) * all_miss(other, b, s, 0, end)
      and weight(sheet, s) * passed(sheet, a, s, 0, end)
        == weight(other, s) * passed(other, b, s, 0, end)
  } by {
    if weight(sheet, s) > 0 { same_chances_in(sheet, a, other, b, at, s, end) }
  }
}

// Only the chance of missing everything down to `at` can differ, and its gap is 0.
proof fn same_chances_in(
  sheet: Worksheet,
  a: [Bool],
  other: Worksheet,
  b: [Bool],
  at: Int,
  s: Int,
  to: Int,
) {
  require trade_places(sheet, a, other, b, at)
  require 0 <= s < sheet.scenarios.size, weight(sheet, s) > 0, 0 <= to <= sheet.colleges.size
  decreases to
  claim to == at + 1 or all_miss(sheet, a, s, 0, to) == all_miss(other, b, s, 0, to)
  claim passed(sheet, a, s, 0, to) == passed(other, b, s, 0, to)

  if to > 0 { same_chances_in(sheet, a, other, b, at, s, to - 1) }
  if to == at + 2 { same_chances_in(sheet, a, other, b, at, s, at) }
}
