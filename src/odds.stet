// The exact chances of how a list of applications turns out. Within a scenario the colleges decide
// independently, so each chance is worked out for every scenario, and then weighted by it.
import big { Nat }
import ./worksheet { CollegeChance, Prospect, Worksheet, certain, per_college }

// The chances of outcomes of which exactly one happens. Each is its entry in `parts` over `whole`.
pub data Distribution { parts: List<Nat>, whole: Nat }

pub fn nat(n: Size) -> Nat { Nat.from_u64(u64(n)) }

// What every chance on this worksheet is out of.
pub fn denominator(sheet: Worksheet) -> Nat {
  nat(certain).mul(nat(per_college).pow(sheet.colleges.size))
}

// Where the student ends up. Entry 0 is the chance of no affordable offer, and entry k is the
// chance that the student's choice number k is the best affordable one.
pub fn destinations(sheet: Worksheet, picks: [Bool]) -> Distribution {
  require picks.size == sheet.colleges.size

  weighted(sheet, scenario => destinations_in(sheet, picks, scenario))
}

fn destinations_in(sheet: Worksheet, picks: [Bool], scenario: Size) -> List<Nat> {
  var unplaced = nat(1), placed = List<Nat>()
  for at, is_picked in picks {
    miss = sheet.miss(scenario, at, is_picked)
    placed = placed.map(part => part.mul(nat(per_college)))
    placed.push(unplaced.mul(nat(per_college - miss)))
    unplaced = unplaced.mul(nat(miss))
  }

  [unplaced] + placed
}

// Which offers to count.
pub type Offers = admitted | affordable

fn Offers.chance(self, prospect: Prospect) -> CollegeChance {
  match self {
    :admitted => prospect.admit.units * certain
    :affordable => prospect.affordable_offer()
  }
}

// Entry k is the chance of exactly k offers.
pub fn offer_counts(sheet: Worksheet, picks: [Bool], offers: Offers) -> Distribution {
  require picks.size == sheet.colleges.size

  weighted(sheet, scenario => offer_counts_in(sheet, picks, offers, scenario))
}

fn offer_counts_in(sheet: Worksheet, picks: [Bool], offers: Offers, scenario: Size) -> List<Nat> {
  var counts: List<Nat> = [nat(1)]
  for at, is_picked in picks {
    chance = if is_picked { offers.chance(sheet.colleges[at].prospects[scenario]) } else { 0 }
    counts = with_one_more_college(counts, chance)
  }

  counts
}

fn with_one_more_college(counts: [Nat], chance: CollegeChance) -> List<Nat> {
  var next = List<Nat>(), moved_up = Nat.zero()
  for count in counts {
    next.push(count.mul(nat(per_college - chance)).add(moved_up))
    moved_up = count.mul(nat(chance))
  }

  next.push(moved_up)
  next
}

// What the list would look like to someone who took each college's overall chance, and multiplied
// as if the decisions were unrelated. Entry 0 is the chance of no affordable offer, and entry 1 is
// the rest.
pub fn if_unrelated(sheet: Worksheet, picks: [Bool]) -> Distribution {
  require picks.size == sheet.colleges.size

  var all_miss = nat(1), whole = nat(1)
  for at, is_picked in picks {
    var miss = 0
    for s, scenario in sheet.scenarios {
      miss += scenario.chance.units * sheet.miss(s, at, is_picked)
    }

    all_miss = all_miss.mul(nat(miss))
    whole = whole.mul(nat(certain * per_college))
  }

  rest = whole.checked_sub(all_miss) else panic("a chance is at most one")
  Distribution { parts: [all_miss, rest], whole }
}

// Weights each scenario's chances by its own, and adds them up.
fn weighted(sheet: Worksheet, chances_in: fn(Size) -> List<Nat>) -> Distribution {
  var parts = List.filled(sheet.colleges.size + 1, Nat.zero())
  for at, scenario in sheet.scenarios {
    weight = nat(scenario.chance.units)
    for outcome, chance in chances_in(at) {
      parts[outcome] = parts[outcome].add(chance.mul(weight))
    }
  }

  Distribution { parts, whole: denominator(sheet) }
}
