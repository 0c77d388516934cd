// The chance of an outcome and the results together, straight from the estimates, with no scenario
// reweighed and nothing taken as certain. Over the chance of the results, these are the chances in
// src/meaning.stet. None of this is built.
part proofs/joint

import big { power }
import ./meaning { all_scenarios, prior }
import ./odds { Offers }
import ./worksheet { Status, Worksheet, certain, per_college }

spec type Decision = no_offer | too_costly | affordable

spec fn agrees(status: Status, decision: Decision) -> Bool {
  match status {
    :applied => true
    :denied => decision == :no_offer
    :admitted => decision != :no_offer
    :affordable => decision == :affordable
    :unaffordable => decision == :too_costly
  }
}

// The chance that a college decides this way and has its status, out of per_college.
spec fn decides(sheet: Worksheet, s: Int, at: Int, decision: Decision) -> Int {
  college = sheet.colleges.get(at) else return 0
  estimate = college.prospects.get(s) else return 0
  if college.status is some(status) and not agrees(status, decision) { return 0 }

  match decision {
    :no_offer => (certain - estimate.admit.units) * certain
    :too_costly => estimate.admit.units * (certain - estimate.aid.units)
    :affordable => estimate.admit.units * estimate.aid.units
  }
}

// The chance that a college has its status, however it decides.
spec fn any_way(sheet: Worksheet, s: Int, at: Int) -> Int {
  decides(sheet, s, at, :no_offer)
    + decides(sheet, s, at, :too_costly)
    + decides(sheet, s, at, :affordable)
}

// The chance that a college has its status, is on the list and makes the kind of offer that counts.
spec fn with_offer(sheet: Worksheet, picks: [Bool], offers: Offers, s: Int, at: Int) -> Int {
  if picks.get(at) != true { return 0 }
  decides(sheet, s, at, :affordable)
    + if offers == :admitted { decides(sheet, s, at, :too_costly) } else { 0 }
}

spec fn without_offer(sheet: Worksheet, picks: [Bool], offers: Offers, s: Int, at: Int) -> Int {
  any_way(sheet, s, at) - with_offer(sheet, picks, offers, s, at)
}

// The chance that the college at `other` has its status, and decides as ending up at `at` needs.
spec fn toward(sheet: Worksheet, picks: [Bool], s: Int, at: Int, other: Int) -> Int {
  if other < at { return without_offer(sheet, picks, :affordable, s, other) }
  if other == at {
    with_offer(sheet, picks, :affordable, s, other)
  } else {
    any_way(sheet, s, other)
  }
}

// These three are for one scenario and the first `to` colleges, and are out of per_college^to.
spec fn results_in(sheet: Worksheet, s: Int, to: Int) -> Int {
  decreases to

  if to <= 0 { 1 } else { results_in(sheet, s, to - 1) * any_way(sheet, s, to - 1) }
}

spec fn ends_in(sheet: Worksheet, picks: [Bool], s: Int, at: Int, to: Int) -> Int {
  decreases to

  if to <= 0 { return 1 }
  ends_in(sheet, picks, s, at, to - 1) * toward(sheet, picks, s, at, to - 1)
}

spec fn gets_in(
  sheet: Worksheet,
  picks: [Bool],
  offers: Offers,
  s: Int,
  count: Int,
  to: Int,
) -> Int {
  decreases to

  if to <= 0 {
    return if count == 0 { 1 } else { 0 }
  }

  last = to - 1
  gets_in(sheet, picks, offers, s, count, last) * without_offer(sheet, picks, offers, s, last)
    + gets_in(sheet, picks, offers, s, count - 1, last) * with_offer(sheet, picks, offers, s, last)
}

// The chance of a scenario and the results.
pub spec fn scenario(sheet: Worksheet, s: Int) -> Int {
  prior(sheet, s) * results_in(sheet, s, sheet.colleges.size)
}

// The chance of the results.
pub spec fn results(sheet: Worksheet) -> Int { all_scenarios(sheet).sum(s => scenario(sheet, s)) }

// The chance of the results and of ending up at a college, or just past the last one, with no
// affordable offer.
pub spec fn ends_at(sheet: Worksheet, picks: [Bool], at: Int) -> Int {
  all_scenarios(sheet).sum(s => prior(sheet, s) * ends_in(sheet, picks, s, at, sheet.colleges.size))
}

// The chance of the results and of exactly `count` offers.
pub spec fn gets(sheet: Worksheet, picks: [Bool], offers: Offers, count: Int) -> Int {
  all_scenarios(sheet)
    .sum(s => prior(sheet, s) * gets_in(sheet, picks, offers, s, count, sheet.colleges.size))
}

// `part` over `whole` is `together` over the chance of the results.
pub spec fn is_given_results(sheet: Worksheet, part: Int, whole: Int, together: Int) -> Bool {
  part * results(sheet) == together * whole and (whole > 0) == (results(sheet) > 0)
}

pub proof fn scenario_is_given_results(sheet: Worksheet, s: Int) {
  require 0 <= s < sheet.scenarios.size
  claim is_given_results(
    sheet,
    meaning.weight(sheet, s),
    meaning.total_weight(sheet),
    scenario(sheet, s),
  )

  end = sheet.colleges.size
  results_scale(sheet)
  results_in_scales(sheet, s, end)
  same_ratio(
    meaning.weight(sheet, s),
    meaning.total_weight(sheet),
    scenario(sheet, s),
    results(sheet),
    power(per_college, end),
    scale(sheet, end),
  )
}

pub proof fn destination_is_given_results(sheet: Worksheet, picks: [Bool], at: Int) {
  require 0 <= at <= sheet.colleges.size

  spec part = if at < sheet.colleges.size {
    meaning.ends_at(sheet, picks, at)
  } else {
    meaning.risk(sheet, picks)
  }

  claim is_given_results(sheet, part, meaning.whole(sheet), ends_at(sheet, picks, at))

  results_scale(sheet)
  ends_at_scales(sheet, picks, at)
}

pub proof fn count_is_given_results(sheet: Worksheet, picks: [Bool], offers: Offers, count: Int) {
  spec part = meaning.gets(sheet, picks, offers, count)
  claim is_given_results(sheet, part, meaning.whole(sheet), gets(sheet, picks, offers, count))

  results_scale(sheet)
  gets_scales(sheet, picks, offers, count)
}
