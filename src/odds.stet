// The exact chances of how a list of applications turns out. Within a scenario the colleges decide
// independently, so each chance is worked out for every scenario, and then weighted by it.
import big { Nat }
import ./worksheet { Worksheet, certain, per_college }

// The chances of outcomes of which exactly one happens. Each is its entry in `parts` over `whole`.
pub data Distribution { parts: List<Nat>, whole: Nat }

pub fn nat(n: Size) -> Nat { Nat.from_u64(u64(n)) }

// What every chance on this worksheet is out of.
pub fn denominator(sheet: Worksheet) -> Nat {
  nat(certain).mul(nat(per_college).pow(sheet.colleges.size))
}

// Where the student ends up. Entry 0 is the chance of no affordable offer, and entry k is the
// chance that the student's choice number k is the best affordable one.
pub fn destinations(sheet: Worksheet, picks: [Bool]) -> Distribution {
  require picks.size == sheet.colleges.size

  weighted(sheet, scenario => destinations_in(sheet, picks, scenario))
}

fn destinations_in(sheet: Worksheet, picks: [Bool], scenario: Size) -> List<Nat> {
  var unplaced = nat(1), placed = List<Nat>()
  for at, is_picked in picks {
    miss = sheet.miss(scenario, at, is_picked)
    placed = placed.map(part => part.mul(nat(per_college)))
    placed.push(unplaced.mul(nat(per_college - miss)))
    unplaced = unplaced.mul(nat(miss))
  }

  [unplaced] + placed
}

// Weights each scenario's chances by its own, and adds them up.
fn weighted(sheet: Worksheet, chances_in: fn(Size) -> List<Nat>) -> Distribution {
  var parts = List.filled(sheet.colleges.size + 1, Nat.zero())
  for at, scenario in sheet.scenarios {
    weight = nat(scenario.chance.units)
    for outcome, chance in chances_in(at) {
      parts[outcome] = parts[outcome].add(chance.mul(weight))
    }
  }

  Distribution { parts, whole: denominator(sheet) }
}
