// With worths, a college that can't make an affordable offer has no say in the advice. None of this
// is built.
part proofs/hopeless

import ./meaning {
  all_miss, all_scenarios, best_is, ends_at, expected_worth, fees, risk, weight, worth,
}
import ./search { Limits, advise, fits, is_safe_enough }
import ./worksheet { Worksheet, per_college }

// `longer` is the worksheet with one more college, at `extra`, which isn't required, has no status,
// and can't make an affordable offer in any scenario that may happen.
pub spec fn is_added(sheet: Worksheet, longer: Worksheet, extra: Int) -> Bool {
  0 <= extra < longer.colleges.size
    and longer.scenarios == sheet.scenarios
    and longer.colleges.without(extra) == sheet.colleges
    and not longer.colleges[extra].is_committed()
    and every s in 0..longer.scenarios.size {
      weight(longer, s) == 0 or meaning.offer(longer, s, extra) == 0
    }
}

// The longer worksheet's chances are out of a whole that's per_college times as large.
pub spec fn have_same_chances(sheet: Worksheet, a: [Bool], longer: Worksheet, b: [Bool]) -> Bool {
  meaning.whole(longer) == per_college * meaning.whole(sheet)
    and expected_worth(longer, b) == per_college * expected_worth(sheet, a)
    and risk(longer, b) == per_college * risk(sheet, a)
}

pub proof fn changes_no_advice(sheet: Worksheet, longer: Worksheet, extra: Int, limits: Limits) {
  require meaning.has_worths(sheet), is_added(sheet, longer, extra)
  claim if advise(sheet, limits) returns before and advise(longer, limits) returns after {
    if before is :apply_to(a) {
      after is :apply_to(b)
        and have_same_chances(sheet, a, longer, b)
        and fees(sheet, a, a.size) == fees(longer, b, b.size)
    } else {
      after is not :apply_to(_)
    }
  }

  prove meaning.has_worths(longer)

  // Each worksheet's suggestion is a rival to the other's.
  if advise(sheet, limits) returns :apply_to(a) {
    padded = a[..extra] + [false] + a[extra..]
    prove padded.without(extra) == a
    same_without(sheet, a, longer, padded, extra)
    prove fits(longer, limits, padded) and is_safe_enough(longer, limits, padded)
  }

  if advise(longer, limits) returns :apply_to(b) {
    same_without(sheet, b.without(extra), longer, b, extra)
    prove fits(sheet, limits, b.without(extra)) and is_safe_enough(sheet, limits, b.without(extra))
  }
}
