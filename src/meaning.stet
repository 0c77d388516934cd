// What the chances mean, as formulas for the claims to refer to. None of this is built.
// `s` is a scenario's position, and `from..to` is a range of the student's ranking.
import big { power }
import ./worksheet { Worksheet, certain, per_college }

// The chance of an affordable offer from one college, out of per_college.
pub spec fn hit(sheet: Worksheet, picks: [Bool], s: Int, at: Int) -> Int {
  claim 0 <= result <= per_college

  if picks.get(at) != true { return 0 }
  college = sheet.colleges.get(at) else return 0
  prospect = college.prospects.get(s) else return 0
  prospect.admit.units * prospect.aid.units
}

// The chance of no affordable offer from a range of colleges, out of per_college^(to - from).
pub spec fn all_miss(sheet: Worksheet, picks: [Bool], s: Int, from: Int, to: Int) -> Int {
  decreases to - from
  claim result >= 0

  if to <= from { return 1 }
  all_miss(sheet, picks, s, from, to - 1) * (per_college - hit(sheet, picks, s, to - 1))
}

// The chance that a college is the best affordable one of the first `to`, out of per_college^to.
pub spec fn best_is(sheet: Worksheet, picks: [Bool], s: Int, at: Int, to: Int) -> Int {
  all_miss(sheet, picks, s, 0, at) * hit(sheet, picks, s, at) * power(per_college, to - at - 1)
}

// A scenario's chance, out of `certain`.
pub spec fn weight(sheet: Worksheet, s: Int) -> Int {
  claim result >= 0

  if sheet.scenarios.get(s) is some(scenario) { scenario.chance.units } else { 0 }
}

pub spec fn all_scenarios(sheet: Worksheet) -> List<Int> { range_list(0, sheet.scenarios.size) }

// What the chances over all the scenarios are out of.
pub spec fn whole(sheet: Worksheet) -> Int { certain * power(per_college, sheet.colleges.size) }

// The chance of no affordable offer.
pub spec fn risk(sheet: Worksheet, picks: [Bool]) -> Int {
  all_scenarios(sheet)
    .sum(s => weight(sheet, s) * all_miss(sheet, picks, s, 0, sheet.colleges.size))
}

// The chance that the student ends up at a college.
pub spec fn ends_at(sheet: Worksheet, picks: [Bool], at: Int) -> Int {
  all_scenarios(sheet)
    .sum(s => weight(sheet, s) * best_is(sheet, picks, s, at, sheet.colleges.size))
}
