// Tells when one start of a list is as safe as another, whatever is picked after them. It's enough
// for it to be as safe in every scenario, but among similar colleges that's rare. Where the later
// colleges all do worse in one scenario than in another, less risk in the harder scenario also
// makes up for more in the easier one.
part proofs/ladder

import big { Nat, power }
import ./meaning { all_miss, all_scenarios, drop_so_far, passed, risk_so_far, weight }
import ./odds { nat }
import ./results
import ./stretch { Stretch }
import ./worksheet { Worksheet, certain, per_college }

// Out of `certain`.
type Ratio = Int where 0 <= it <= certain

// `scenarios` has one on each rung, with the hardest first. Whatever is picked from the last k
// colleges, the chance that they all miss on one rung is at least `ratios[rung][k]` times that on
// the next.
pub data Ladder { scenarios: List<Int>, ratios: List<List<Ratio>> }

pub fn Ladder.of(sheet: Worksheet) -> Ladder {
  claim result.is_for(sheet)

  // A scenario with no chance goes last, so that it doesn't come between two that matter.
  weights = results.scenario_chances(sheet).parts
  all: List<Int> = List.filled_by(sheet.scenarios.size, s => s)
  scenarios = all.sorted_by(s => (weights[s].is_zero(), -total_miss(sheet, s)))
  ratios = List.filled_by(scenarios.size - 1, rung => {
    ratios_between(sheet, scenarios[rung], scenarios[rung + 1])
  })

  Ladder { scenarios, ratios }
}

fn total_miss(sheet: Worksheet, scenario: Size) -> Int {
  List.filled_by(sheet.colleges.size, at => Int(sheet.miss(scenario, at, true))).sum()
}

// Each college that does better in the harder scenario cuts the ratio.
fn ratios_between(sheet: Worksheet, harder: Size, easier: Size) -> List<Ratio> {
  claim are_ratios(result, sheet, harder, easier)

  var ratios: List<Ratio> = [certain]
  for count in 0..sheet.colleges.size {
    invariant ratios.size == count + 1 and are_ratios(ratios, sheet, harder, easier)

    at = sheet.colleges.size - count - 1
    (if_harder, if_easier) = (sheet.miss(harder, at, true), sheet.miss(easier, at, true))
    ratios.push(
      if if_harder < if_easier { ratios[count] * if_harder / if_easier } else { ratios[count] }
    )
  }

  ratios
}

// For each rung, the risk so far in its scenario, plus the previous rung's total times their ratio.
// Of two starts of the same length, one is as safe as the other if none of these is higher.
pub fn Ladder.running_risks(
  self,
  sheet: Worksheet,
  start: [Bool],
  stretches: [Stretch],
) -> List<Nat> {
  proved require @is_for(sheet)
  proved require every s, stretch in stretches {
    stretch.risk.value() == risk_so_far(sheet, start, s)
  }

  claim result.size == @scenarios.size
  claim every rung, total in result { total.value() == @running_risk(sheet, start, rung) }

  remaining = sheet.colleges.size - start.size
  var totals = List<Nat>(), scale = nat(1)
  for rung, scenario in @scenarios {
    invariant totals.size == rung and scale.value() == power(certain, rung)
    invariant every done, total in totals { total.value() == @running_risk(sheet, start, done) }

    var total = stretches[scenario].risk.mul(scale)
    if rung > 0 {
      carried = @ratios[rung - 1][remaining]
      total = total.add(totals[rung - 1].mul(nat(carried)))
    }

    totals.push(total)
    scale = scale.mul(nat(certain))
  }

  totals
}
