// What the search may spend on the colleges that are optional.
import ./worksheet { College, Dollars }

// What's left of the budget, and how many more colleges the cap has room for. All the committed
// colleges are taken off at the start, so picking one of those uses nothing.
pub data Allowance { money: Dollars, slots: Size }

pub fn Allowance.covers(self, college: College) -> Bool {
  college.extra_fee() <= @money and college.extra_slots() <= @slots
}

pub fn Allowance.after(self, college: College) -> Allowance {
  Allowance { money: @money - college.extra_fee(), slots: @slots - college.extra_slots() }
}
