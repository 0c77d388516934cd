// What the chances mean, as formulas for the claims to refer to. None of this is built, and the
// lemmas about it are in the parts. `s` is a scenario's position, and `from..to` is a range of the
// student's ranking.
part proofs/meaning/drop, proofs/meaning/ranges, proofs/meaning/trades

import big { power }
import ./odds { Offers }
import ./worksheet { College, Worksheet, certain, per_college }

// The chance of an affordable offer from a college that's applied to, out of per_college. What its
// status tells is certain.
pub spec fn offer(sheet: Worksheet, s: Int, at: Int) -> Int {
  claim 0 <= result <= per_college

  college = sheet.colleges.get(at) else return 0
  prospect = college.prospects.get(s) else return 0
  match college.status else :applied {
    :applied => prospect.admit.units * prospect.aid.units
    :admitted => certain * prospect.aid.units
    :affordable => per_college
    :denied | :unaffordable => 0
  }
}

// The same for a college that may not be on the list.
pub spec fn hit(sheet: Worksheet, picks: [Bool], s: Int, at: Int) -> Int {
  if picks.get(at) == true { offer(sheet, s, at) } else { 0 }
}

// The chance of no affordable offer from a range of colleges, out of per_college^(to - from).
pub spec fn all_miss(sheet: Worksheet, picks: [Bool], s: Int, from: Int, to: Int) -> Int {
  decreases to - from
  claim result >= 0

  if to <= from { return 1 }
  all_miss(sheet, picks, s, from, to - 1) * (per_college - hit(sheet, picks, s, to - 1))
}

// The chance that a college is the best affordable one of the first `to`, out of per_college^to.
pub spec fn best_is(sheet: Worksheet, picks: [Bool], s: Int, at: Int, to: Int) -> Int {
  all_miss(sheet, picks, s, 0, at) * hit(sheet, picks, s, at) * power(per_college, to - at - 1)
}

// A scenario's chance as it was entered, out of `certain`.
pub spec fn prior(sheet: Worksheet, s: Int) -> Int {
  claim result >= 0

  if sheet.scenarios.get(s) is some(scenario) { scenario.chance.units } else { 0 }
}

// The chance of a college's result, out of per_college. With no result, it's 1 out of 1.
pub spec fn likelihood(sheet: Worksheet, s: Int, at: Int) -> Int {
  claim result >= 0

  college = sheet.colleges.get(at) else return 1
  prospect = college.prospects.get(s) else return 1
  match college.status else :applied {
    :applied => 1
    :denied => (certain - prospect.admit.units) * certain
    :admitted => prospect.admit.units * certain
    :affordable => prospect.admit.units * prospect.aid.units
    :unaffordable => prospect.admit.units * (certain - prospect.aid.units)
  }
}

// A scenario's chance as it was entered, times that of each result of the first `to` colleges.
pub spec fn weight_after(sheet: Worksheet, s: Int, to: Int) -> Int {
  decreases to
  claim result >= 0

  if to <= 0 { return prior(sheet, s) }
  weight_after(sheet, s, to - 1) * likelihood(sheet, s, to - 1)
}

// The results of the first `to` colleges have some chance together.
pub spec fn are_possible(sheet: Worksheet, to: Int) -> Bool {
  any s in 0..sheet.scenarios.size { weight_after(sheet, s, to) > 0 }
}

// A scenario's chance now, out of total_weight.
pub spec fn weight(sheet: Worksheet, s: Int) -> Int {
  claim result >= 0

  weight_after(sheet, s, sheet.colleges.size)
}

pub spec fn all_scenarios(sheet: Worksheet) -> List<Int> { range_list(0, sheet.scenarios.size) }

pub spec fn total_weight(sheet: Worksheet) -> Int {
  all_scenarios(sheet).sum(s => weight(sheet, s))
}

// What the chances over all the scenarios are out of.
pub spec fn whole(sheet: Worksheet) -> Int {
  total_weight(sheet) * power(per_college, sheet.colleges.size)
}

// The chance of no affordable offer.
pub spec fn risk(sheet: Worksheet, picks: [Bool]) -> Int {
  all_scenarios(sheet)
    .sum(s => weight(sheet, s) * all_miss(sheet, picks, s, 0, sheet.colleges.size))
}

// The chance that the student ends up at a college.
pub spec fn ends_at(sheet: Worksheet, picks: [Bool], at: Int) -> Int {
  all_scenarios(sheet)
    .sum(s => weight(sheet, s) * best_is(sheet, picks, s, at, sheet.colleges.size))
}

// The place in the ranking where the student can expect to end up, out of `whole`. The first choice
// is place 1, and no affordable offer is one place below the last college.
pub spec fn expected_place(sheet: Worksheet, picks: [Bool]) -> Int {
  range_list(0, sheet.colleges.size).sum(at => (at + 1) * ends_at(sheet, picks, at))
    + (sheet.colleges.size + 1) * risk(sheet, picks)
}

pub spec fn has_worths(sheet: Worksheet) -> Bool {
  any college in sheet.colleges { college.worth is not none }
}

// What a college is worth. Past the last one, there's no affordable offer, which is worth 0.
pub spec fn worth(sheet: Worksheet, at: Int) -> Int {
  if sheet.colleges.get(at) is some(college) and college.worth is some(given) { given } else { 0 }
}

// Each college's worth times the chance that the student ends up there, out of `whole`.
pub spec fn expected_worth(sheet: Worksheet, picks: [Bool]) -> Int {
  range_list(0, sheet.colleges.size).sum(at => worth(sheet, at) * ends_at(sheet, picks, at))
}

// The chance that a college makes an offer of the kind that's being counted, out of per_college.
pub spec fn counted(sheet: Worksheet, picks: [Bool], offers: Offers, s: Int, at: Int) -> Int {
  claim hit(sheet, picks, s, at) <= result <= per_college

  if offers == :affordable or picks.get(at) != true { return hit(sheet, picks, s, at) }
  college = sheet.colleges.get(at) else return 0
  prospect = college.prospects.get(s) else return 0
  match college.status else :applied {
    :applied => prospect.admit.units * certain
    :admitted | :affordable | :unaffordable => per_college
    :denied => 0
  }
}

// The chance of exactly `count` offers from the first `to` colleges, out of per_college^to.
pub spec fn exactly(
  sheet: Worksheet,
  picks: [Bool],
  offers: Offers,
  s: Int,
  count: Int,
  to: Int,
) -> Int {
  decreases to
  claim result >= 0
  claim 0 <= count <= max(to, 0) or result == 0

  if to <= 0 {
    return if count == 0 { 1 } else { 0 }
  }

  last = counted(sheet, picks, offers, s, to - 1)
  exactly(sheet, picks, offers, s, count, to - 1) * (per_college - last)
    + exactly(sheet, picks, offers, s, count - 1, to - 1) * last
}

// The chance that the student gets exactly `count` offers.
pub spec fn gets(sheet: Worksheet, picks: [Bool], offers: Offers, count: Int) -> Int {
  all_scenarios(sheet)
    .sum(s => weight(sheet, s) * exactly(sheet, picks, offers, s, count, sheet.colleges.size))
}

// What one college's chances over all the scenarios are out of.
pub spec fn overall_whole(sheet: Worksheet) -> Int { total_weight(sheet) * per_college }

// A college's chance of an affordable offer over all the scenarios, out of overall_whole.
pub spec fn overall_hit(sheet: Worksheet, picks: [Bool], at: Int) -> Int {
  all_scenarios(sheet).sum(s => weight(sheet, s) * hit(sheet, picks, s, at))
}

// The chance of no affordable offer from the first `to` colleges if their decisions were unrelated,
// out of overall_whole^to.
pub spec fn unrelated_risk(sheet: Worksheet, picks: [Bool], to: Int) -> Int {
  decreases to

  if to <= 0 { return 1 }
  unrelated_risk(sheet, picks, to - 1) * (overall_whole(sheet) - overall_hit(sheet, picks, to - 1))
}

// How bad it is to end up at a college, or just past the last one, with no affordable offer.
spec fn penalty(sheet: Worksheet, at: Int) -> Int {
  if has_worths(sheet) { -worth(sheet, at) } else { at + 1 }
}

// How much worse it is to end up one step below a college than at it.
pub spec fn gap(sheet: Worksheet, at: Int) -> Int {
  claim result >= 0

  if at < 0 { 0 } else { penalty(sheet, at + 1) - penalty(sheet, at) }
}

// The expected total of the gaps below the colleges in a range that the student passes, before one
// that makes an affordable offer, out of per_college^(to - from). A college is passed if it and all
// before it miss.
pub spec fn passed(sheet: Worksheet, picks: [Bool], s: Int, from: Int, to: Int) -> Int {
  decreases to - from
  claim result >= 0

  if to <= from { return 0 }
  passed(sheet, picks, s, from, to - 1) * per_college
    + gap(sheet, to - 1) * all_miss(sheet, picks, s, from, to)
}

// How far, in places or in worth, below the first choice the student can expect to end up.
pub spec fn drop(sheet: Worksheet, picks: [Bool]) -> Int {
  all_scenarios(sheet).sum(s => weight(sheet, s) * passed(sheet, picks, s, 0, sheet.colleges.size))
}

// One scenario's part of the risk and of the drop, if the ranking ended where the start of a list
// does.
pub spec fn risk_so_far(sheet: Worksheet, start: [Bool], s: Int) -> Int {
  weight(sheet, s) * all_miss(sheet, start, s, 0, start.size)
}

pub spec fn drop_so_far(sheet: Worksheet, start: [Bool], s: Int) -> Int {
  weight(sheet, s) * passed(sheet, start, s, 0, start.size)
}

// The fees in cents of the picks among the first `to` colleges.
pub spec fn fees(sheet: Worksheet, picks: [Bool], to: Int) -> Int {
  decreases to

  if to <= 0 { return 0 }
  fee = if sheet.colleges.get(to - 1) is some(college) and picks.get(to - 1) == true {
    college.fee.units
  } else {
    0
  }

  fees(sheet, picks, to - 1) + fee
}

// The college is required, or has been applied to.
pub spec fn is_committed(college: College) -> Bool {
  college.is_required or college.status is not none
}

// The fees in cents of all the committed colleges.
pub spec fn committed_fees(sheet: Worksheet) -> Int {
  sheet.colleges.sum(college => if is_committed(college) { college.fee.units } else { 0 })
}

pub spec fn committed_count(sheet: Worksheet) -> Int {
  sheet.colleges.count(college => is_committed(college))
}

// Every committed college is picked, as far as the picks go.
pub spec fn keeps_committed(sheet: Worksheet, picks: [Bool]) -> Bool {
  picks.size <= sheet.colleges.size
    and every at in 0..picks.size { picks[at] or not is_committed(sheet.colleges[at]) }
}

// A college's fee in cents, or 0 if it's committed.
pub spec fn optional_fee(sheet: Worksheet, at: Int) -> Int {
  claim result >= 0

  if sheet.colleges.get(at) is some(college) and not is_committed(college) {
    college.fee.units
  } else {
    0
  }
}

// The fees of the picks in a range that aren't committed.
pub spec fn optional_fees(sheet: Worksheet, picks: [Bool], from: Int, to: Int) -> Int {
  decreases to - from
  claim result >= 0

  if to <= from { return 0 }
  optional_fees(sheet, picks, from, to - 1)
    + if picks.get(to - 1) == true { optional_fee(sheet, to - 1) } else { 0 }
}

// 1 for a college, or 0 if it's committed.
pub spec fn optional_slot(sheet: Worksheet, at: Int) -> Int {
  if sheet.colleges.get(at) is some(college) and not is_committed(college) { 1 } else { 0 }
}

// The number of picks in a range that aren't committed.
pub spec fn optional_slots(sheet: Worksheet, picks: [Bool], from: Int, to: Int) -> Int {
  decreases to - from
  claim result >= 0

  if to <= from { return 0 }
  optional_slots(sheet, picks, from, to - 1)
    + if picks.get(to - 1) == true { optional_slot(sheet, to - 1) } else { 0 }
}
