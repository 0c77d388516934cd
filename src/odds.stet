// The exact chances of how a list of applications turns out. Within a scenario the colleges decide
// independently, so each chance is worked out for every scenario, and then weighted by it.
part proofs/odds

import big { Nat, power }
import ./meaning
import ./results
import ./worksheet { CollegeChance, Prospect, Worksheet, certain, per_college }

// The chances of outcomes of which exactly one happens. Each is its entry in `parts` over `whole`.
pub type Distribution { pub readonly parts: List<Nat>, pub readonly whole: Nat }
  // The chances total exactly one.
  claim total(@parts) == @whole.value() and @whole.value() > 0

pub spec fn total(parts: [Nat]) -> Int { parts.sum(part => part.value()) }

// Outcomes whose chances are in proportion to `parts`.
pub fn Distribution.of(take parts: List<Nat>) -> Distribution {
  claim result.parts == old parts

  var whole = Nat.zero()
  for part in parts { whole = whole.add(part) }

  if whole.is_zero() { panic("some outcome is possible") }
  Distribution { parts, whole }
}

// Two outcomes: one with the chance `part` over `whole`, and everything else.
pub fn Distribution.either(take part: Nat, whole: Nat) -> Distribution {
  claim result.parts.size == 2 and result.whole.value() == whole.value()
  claim result.parts[0] == old part
    and result.parts[1].value() == whole.value() - (old part).value()

  rest = whole.checked_sub(part) else panic("a chance is at most one")
  Distribution.of([part, rest])
}

pub fn nat(n: Size) -> Nat {
  claim result.value() == n

  Nat.from_u64(u64(n))
}

// Where the student ends up. Entry 0 is the chance of no affordable offer, and entry k is the
// chance that the student's choice number k is the best affordable one.
pub fn destinations(sheet: Worksheet, picks: [Bool]) -> Distribution {
  require picks.size == sheet.colleges.size
  claim result.whole.value() == meaning.whole(sheet) and result.parts.size == picks.size + 1
  claim result.parts[0].value() == meaning.risk(sheet, picks)
  claim every at in 0..picks.size {
    result.parts[at + 1].value() == meaning.ends_at(sheet, picks, at)
  }

  by_scenario = List.filled_by(sheet.scenarios.size, s => destinations_in(sheet, picks, s))
  found = weighted(sheet, by_scenario)
  prove every at in 0..picks.size {
    found.parts[at + 1].value() == meaning.ends_at(sheet, picks, at)
  } by {
    sum_same(
      meaning.all_scenarios(sheet),
      s => meaning.weight(sheet, s) * entry(by_scenario, s, at + 1),
      s => meaning.weight(sheet, s) * meaning.best_is(sheet, picks, s, at, sheet.colleges.size),
    )
  }

  found
}

fn destinations_in(sheet: Worksheet, picks: [Bool], scenario: Size) -> List<Nat> {
  require picks.size == sheet.colleges.size, scenario < sheet.scenarios.size
  claim covers_all(sheet, result)
  claim result[0].value() == meaning.all_miss(sheet, picks, scenario, 0, picks.size)
  claim every at in 0..picks.size {
    result[at + 1].value() == meaning.best_is(sheet, picks, scenario, at, picks.size)
  }

  var unplaced = nat(1), placed = List<Nat>()
  for at, is_picked in picks {
    invariant placed.size == at and unplaced.value() + total(placed) == power(per_college, at)
    invariant unplaced.value() == meaning.all_miss(sheet, picks, scenario, 0, at)
    invariant every i in 0..at {
      placed[i].value() == meaning.best_is(sheet, picks, scenario, i, at)
    }

    miss = sheet.miss(scenario, at, is_picked)
    placed = scaled(placed, nat(per_college))
    placed.push(unplaced.mul(nat(per_college - miss)))
    unplaced = unplaced.mul(nat(miss))
  }

  [unplaced] + placed
}

fn scaled(parts: [Nat], factor: Nat) -> List<Nat> {
  claim result.size == parts.size and total(result) == factor.value() * total(parts)
  claim every at in 0..parts.size { result[at].value() == factor.value() * parts[at].value() }

  var products = List<Nat>()
  for at, part in parts {
    invariant products.size == at and total(products) == factor.value() * total(parts[..at])
    invariant every i in 0..at { products[i].value() == factor.value() * parts[i].value() }

    products.push(part.mul(factor))
  }

  products
}

// Which offers to count.
pub type Offers = admitted | affordable

fn Offers.chance(self, prospect: Prospect) -> CollegeChance {
  match self {
    :admitted => prospect.admit.units * certain
    :affordable => prospect.affordable_offer()
  }
}

// Entry k is the chance of exactly k offers.
pub fn offer_counts(sheet: Worksheet, picks: [Bool], offers: Offers) -> Distribution {
  require picks.size == sheet.colleges.size
  claim result.whole.value() == meaning.whole(sheet) and result.parts.size == picks.size + 1
  claim every count, part in result.parts {
    part.value() == meaning.gets(sheet, picks, offers, count)
  }

  // Zero affordable offers is the same chance as "No affordable offer", and zero offers of any kind
  // is no likelier than that.
  claim if offers == :affordable { result.parts[0].value() == meaning.risk(sheet, picks) }
  claim result.parts[0].value() <= meaning.risk(sheet, picks)

  // Nobody gets more offers than they sent applications.
  claim every count, part in result.parts { count <= picks.count_of(true) or part.value() == 0 }

  by_scenario = List.filled_by(sheet.scenarios.size, s => offer_counts_in(sheet, picks, offers, s))
  found = weighted(sheet, by_scenario)
  prove every count in 0..found.parts.size {
    found.parts[count].value() == meaning.gets(sheet, picks, offers, count)
  } by {
    sum_same(
      meaning.all_scenarios(sheet),
      s => meaning.weight(sheet, s) * entry(by_scenario, s, count),
      s => meaning.weight(sheet, s)
        * meaning.exactly(sheet, picks, offers, s, count, sheet.colleges.size),
    )
  }

  proof zero_offers(sheet, picks, offers)
  prove every count in picks.count_of(true) + 1..found.parts.size {
    meaning.gets(sheet, picks, offers, count) == 0
  } by {
    too_many_offers(sheet, picks, offers, count)
  }

  found
}

fn offer_counts_in(sheet: Worksheet, picks: [Bool], offers: Offers, scenario: Size) -> List<Nat> {
  require picks.size == sheet.colleges.size, scenario < sheet.scenarios.size
  claim covers_all(sheet, result)
  claim every count, part in result {
    part.value() == meaning.exactly(sheet, picks, offers, scenario, count, picks.size)
  }

  var counts: List<Nat> = [nat(1)]
  for at, is_picked in picks {
    invariant counts.size == at + 1 and total(counts) == power(per_college, at)
    invariant every count, part in counts {
      part.value() == meaning.exactly(sheet, picks, offers, scenario, count, at)
    }

    chance = if is_picked { offers.chance(sheet.colleges[at].prospect_now(scenario)) } else { 0 }
    counts = with_one_more_college(counts, chance)
  }

  counts
}

fn with_one_more_college(counts: [Nat], chance: CollegeChance) -> List<Nat> {
  claim result.size == counts.size + 1 and total(result) == per_college * total(counts)
  claim every k, part in result {
    part.value() == value_at(counts, k) * (per_college - chance) + value_at(counts, k - 1) * chance
  }

  var next = List<Nat>(), moved_up = Nat.zero()
  for at, count in counts {
    invariant next.size == at
      and total(next) + moved_up.value() == per_college * total(counts[..at])
    invariant moved_up.value() == value_at(counts, at - 1) * chance
    invariant every k, part in next {
      part.value()
        == value_at(counts, k) * (per_college - chance) + value_at(counts, k - 1) * chance
    }

    next.push(count.mul(nat(per_college - chance)).add(moved_up))
    moved_up = count.mul(nat(chance))
  }

  next.push(moved_up)
  next
}

// What the list would look like to someone who took each college's overall chance, and multiplied
// as if the decisions were unrelated. Entry 0 is the chance of no affordable offer, and entry 1 is
// the rest.
pub fn if_unrelated(sheet: Worksheet, picks: [Bool]) -> Distribution {
  require picks.size == sheet.colleges.size
  claim result.whole.value() == power(meaning.overall_whole(sheet), picks.size)
    and result.parts.size == 2
  claim result.parts[0].value() == meaning.unrelated_risk(sheet, picks, picks.size)

  // Where the colleges have nothing to react to, it's the real risk.
  claim if sheet.scenarios.size == 1 {
    result.parts[0].value() * meaning.whole(sheet)
      == meaning.risk(sheet, picks) * result.whole.value()
  }

  weights = results.scenario_chances(sheet)
  var all_miss = nat(1), whole = nat(1)
  for at, is_picked in picks {
    invariant all_miss.value() == meaning.unrelated_risk(sheet, picks, at)
    invariant whole.value() == power(meaning.overall_whole(sheet), at)

    var miss = Nat.zero()
    for s, weight in weights.parts {
      invariant miss.value()
        == total(weights.parts[..s]) * per_college - range_list(0, s)
          .sum(done => meaning.weight(sheet, done) * meaning.hit(sheet, picks, done, at))

      miss = miss.add(weight.mul(nat(sheet.miss(s, at, is_picked))))
    }

    prove miss.value() == meaning.overall_whole(sheet) - meaning.overall_hit(sheet, picks, at)
    all_miss = all_miss.mul(miss)
    whole = whole.mul(weights.whole.mul(nat(per_college)))
  }

  prove if sheet.scenarios.size == 1 {
    all_miss.value() * meaning.whole(sheet) == meaning.risk(sheet, picks) * whole.value()
  } by {
    one_scenario_is_unrelated(sheet, picks, picks.size)
  }

  Distribution.either(all_miss, whole)
}

// One scenario's chances, which total one.
spec fn covers_all(sheet: Worksheet, chances: [Nat]) -> Bool {
  chances.size == sheet.colleges.size + 1
    and total(chances) == power(per_college, sheet.colleges.size)
}

spec fn value_at(parts: [Nat], at: Int) -> Int {
  if parts.get(at) is some(part) { part.value() } else { 0 }
}

spec fn entry(by_scenario: [List<Nat>], s: Int, outcome: Int) -> Int {
  if by_scenario.get(s) is some(chances) and chances.get(outcome) is some(chance) {
    chance.value()
  } else {
    0
  }
}

// Weights each scenario's chances by its own, and adds them up.
fn weighted(sheet: Worksheet, by_scenario: [List<Nat>]) -> Distribution {
  proved require by_scenario.size == sheet.scenarios.size
  proved require every chances in by_scenario { covers_all(sheet, chances) }
  claim result.whole.value() == meaning.whole(sheet)
    and result.parts.size == sheet.colleges.size + 1
  claim every outcome in 0..result.parts.size {
    result.parts[outcome].value() == meaning.all_scenarios(sheet)
      .sum(s => meaning.weight(sheet, s) * entry(by_scenario, s, outcome))
  }

  weights = results.scenario_chances(sheet)
  per_scenario = nat(per_college).pow(sheet.colleges.size)
  var parts = List.filled(sheet.colleges.size + 1, Nat.zero())
  for at, weight in weights.parts {
    invariant total(parts) == total(weights.parts[..at]) * per_scenario.value()
    invariant every outcome in 0..parts.size {
      parts[outcome].value()
        == range_list(0, at).sum(s => meaning.weight(sheet, s) * entry(by_scenario, s, outcome))
    }

    parts = added(parts, scaled(by_scenario[at], weight))
  }

  Distribution { parts, whole: per_scenario.mul(weights.whole) }
}

fn added(a: [Nat], b: [Nat]) -> List<Nat> {
  require a.size == b.size
  claim result.size == a.size and total(result) == total(a) + total(b)
  claim every at in 0..a.size { result[at].value() == a[at].value() + b[at].value() }

  var sums = List<Nat>()
  for at in 0..a.size { sums.push(a[at].add(b[at])) }

  sums
}
