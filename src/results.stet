// What the results so far say about how the application is being received.
import big { Nat }
import ./meaning
import ./odds { Distribution, nat }
import ./worksheet { College, CollegeChance, Worksheet, certain }

// Each scenario's chance, now that the results are in. They have to be possible.
pub fn scenario_chances(sheet: Worksheet) -> Distribution {
  claim result.parts.size == sheet.scenarios.size
  claim every s, part in result.parts { part.value() == meaning.weight(sheet, s) }
  claim result.whole.value() == meaning.total_weight(sheet)

  Distribution.of(List.filled_by(sheet.scenarios.size, s => weight(sheet, s)))
}

// The position of the first college in the ranking whose result has no chance, together with the
// results above it.
pub fn first_impossible(sheet: Worksheet) -> Size? {
  claim (result is none) == meaning.are_possible(sheet, sheet.colleges.size)
  claim if result is some(at) {
    at < sheet.colleges.size
      and meaning.are_possible(sheet, at)
      and not meaning.are_possible(sheet, at + 1)
  }

  var is_open = sheet.scenarios.map(scenario => scenario.chance > 0)
  for at, college in sheet.colleges {
    invariant is_open.size == sheet.scenarios.size and is_open.has(true)
    invariant every s in 0..is_open.size { is_open[s] == (meaning.weight_after(sheet, s, at) > 0) }

    is_open = List.filled_by(is_open.size, s => is_open[s] and likelihood(college, s) > 0)
    if not is_open.has(true) {
      proof meaning.stay_impossible(sheet, at + 1, sheet.colleges.size)
      return at
    }
  }

  none
}

fn weight(sheet: Worksheet, scenario: Size) -> Nat {
  require scenario < sheet.scenarios.size
  claim result.value() == meaning.weight(sheet, scenario)

  var product = nat(sheet.scenarios[scenario].chance.units)
  for at, college in sheet.colleges {
    invariant product.value() == meaning.weight_after(sheet, scenario, at)

    product = product.mul(nat(likelihood(college, scenario)))
  }

  product
}

// In proportion to the chance of the college's result in each scenario. Without one it's 1, and not
// per_college, which keeps the numbers small.
fn likelihood(college: College, scenario: Size) -> CollegeChance {
  estimate = college.prospects[scenario]
  match college.status else :applied {
    :applied => 1
    :denied => (certain - estimate.admit.units) * certain
    :admitted => estimate.admit.units * certain
    :affordable => estimate.affordable_offer()
    :unaffordable => estimate.admit.units * (certain - estimate.aid.units)
  }
}
