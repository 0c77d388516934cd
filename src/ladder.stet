// Tells when one start of a list is as safe as another, whatever is picked after them. It's enough
// for it to be as safe in every scenario, but among similar colleges that's rare. Where the later
// colleges all do worse in one scenario than in another, less risk in the harder scenario also
// makes up for more in the easier one.
import big { Nat }
import ./odds { nat }
import ./results
import ./stretch { Stretch }
import ./worksheet { Worksheet, certain }

// Out of `certain`.
type Share = Int where 0 <= it <= certain

// `scenarios` has one on each rung, with the hardest first. Whatever is picked from the last k
// colleges, the chance that they all miss on one rung is at least `shares[rung][k]` of that on the
// next.
pub data Ladder { scenarios: List<Size>, shares: List<List<Share>> }

pub fn Ladder.of(sheet: Worksheet) -> Ladder {
  // A scenario with no chance goes last, so that it doesn't come between two that matter.
  weights = results.scenario_chances(sheet).parts
  all: List<Size> = List.filled_by(sheet.scenarios.size, s => s)
  scenarios = all.sorted_by(s => (weights[s].is_zero(), -total_miss(sheet, s)))
  shares = List.filled_by(scenarios.size - 1, rung => {
    shares_between(sheet, scenarios[rung], scenarios[rung + 1])
  })

  Ladder { scenarios, shares }
}

fn total_miss(sheet: Worksheet, scenario: Size) -> Int {
  List.filled_by(sheet.colleges.size, at => Int(sheet.miss(scenario, at, true))).sum()
}

// Each college that does better in the harder scenario cuts the share.
fn shares_between(sheet: Worksheet, harder: Size, easier: Size) -> List<Share> {
  var shares: List<Share> = [certain]
  for count in 0..sheet.colleges.size {
    at = sheet.colleges.size - count - 1
    (if_harder, if_easier) = (sheet.miss(harder, at, true), sheet.miss(easier, at, true))
    shares.push(
      if if_harder < if_easier { shares[count] * if_harder / if_easier } else { shares[count] }
    )
  }

  shares
}

// For each rung, the risk so far in its scenario, plus its share of the last rung's total. Of two
// starts with `remaining` colleges to go, one is as safe as the other if none of these is higher.
pub fn Ladder.running_risks(self, stretches: [Stretch], remaining: Size) -> List<Nat> {
  var totals = List<Nat>(), scale = nat(1)
  for rung, scenario in @scenarios {
    var total = stretches[scenario].risk.mul(scale)
    if rung > 0 {
      total = total.add(totals[rung - 1].mul(nat(@shares[rung - 1][remaining])))
    }

    totals.push(total)
    scale = scale.mul(nat(certain))
  }

  totals
}
