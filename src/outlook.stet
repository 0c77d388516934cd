// The best that a list could still do within both the budget and the cap, from the bounds for each.
import ./allowance { Allowance }
import ./bounds { Bounds }
import ./meaning
import ./stretch { Stretch, describe }
import ./worksheet { Dollars, Worksheet }

// There are no bounds `by_cap` unless the cap rules out some list. `highest_fee` is that of the
// optional colleges.
pub data Outlook { by_budget: Bounds, by_cap: Bounds?, highest_fee: Dollars }

pub spec fn Outlook.is_for(self, sheet: Worksheet) -> Bool {
  @by_budget.are_for(sheet)
    and @by_budget.scale.resource == :cents
    and if @by_cap is some(by_cap) {
      by_cap.are_for(sheet) and by_cap.scale.resource == :slots
    } else {
      true
    }
}

pub fn Outlook.new(sheet: Worksheet, allowance: Allowance) -> Outlook {
  claim result.is_for(sheet)

  optional = sheet.colleges.count(college => not college.is_committed())
  Outlook {
    by_budget: Bounds.new(sheet, :cents, allowance.money.units),
    by_cap: if allowance.slots < optional {
      Bounds.new(sheet, :slots, allowance.slots)
    } else {
      none
    },
    highest_fee: sheet.colleges.map(college => college.extra_fee()).max() else 0,
  }
}

// The picks from `from` on use no more than is left.
pub spec fn is_within(sheet: Worksheet, picks: [Bool], from: Int, left: Allowance) -> Bool {
  bounds.spent(sheet, :cents, picks, from) <= left.money.units
    and bounds.spent(sheet, :slots, picks, from) <= left.slots
}

// The least risk and the least drop that the money and the slots that are left could bring.
pub fn Outlook.at_best(
  self,
  sheet: Worksheet,
  start: [Bool],
  stretches: [Stretch],
  left: Allowance,
) -> Stretch {
  proved require @is_for(sheet) and describe(stretches, sheet, start)
  claim every picks: List<Bool> {
    if start.is_prefix_of(picks) and is_within(sheet, picks, start.size, left) {
      result.risk.value() <= meaning.risk(sheet, picks)
        and result.drop.value() <= meaning.drop(sheet, picks)
    }
  }

  claim if start.size == sheet.colleges.size {
    result.risk.value() == meaning.risk(sheet, start)
      and result.drop.value() == meaning.drop(sheet, start)
  }

  cents = left.money.units
  by_cap = @by_cap else return @by_budget.at_best(sheet, start, stretches, cents)
  within_cap = by_cap.at_best(sheet, start, stretches, left.slots)

  // If the money can't run out first, its bounds add nothing, and would double the work.
  if left.slots == 0 or cents / left.slots >= @highest_fee.units { return within_cap }

  bounds.tighter(within_cap, @by_budget.at_best(sheet, start, stretches, cents))
}
