// The best that the colleges still to be decided could possibly do, which lets the search skip most
// lists. If the scenario were known beforehand, choosing would be a knapsack problem. No one list
// does better in any scenario than the list that's made for just that one.
import big { Nat }
import ./odds { nat }
import ./stretch { Stretch }
import ./worksheet { Dollars, Worksheet, per_college }

// Money is counted in at most this many steps, to keep the tables small. Coarser steps only make
// the search slower, and never change what it finds.
const max_steps = 500

type StepCents = Int where it >= 1

// The bounds for the colleges from some place in the ranking to its end. `best[steps][scenario]`
// has the least risk and the least drop that so many steps of money can buy, out of `whole`. The
// two may come from different lists.
pub data Tail { whole: Nat, best: List<List<Stretch>> }

// `tails[k]` is for the last k colleges.
pub data Bounds { step: StepCents, tails: List<Tail> }

pub fn Bounds.new(sheet: Worksheet, spare: Dollars) -> Bounds {
  step = step_for(sheet, spare)
  no_colleges = List.filled(sheet.scenarios.size, Stretch.start(1))
  var tails: List<Tail> = [
    Tail { whole: nat(1), best: List.filled(spare.units / step + 1, no_colleges) },
  ]
  for count in 0..sheet.colleges.size {
    tails.push(tails[count].with_college(sheet, sheet.colleges.size - count - 1, step))
  }

  Bounds { step, tails }
}

// Fees are usually round, and a step that divides them all loses nothing.
fn step_for(sheet: Worksheet, spare: Dollars) -> StepCents {
  var common = 0
  for college in sheet.colleges { common = common.gcd(college.extra_fee().units) }
  if common >= 1 and spare.units / common <= max_steps {
    common
  } else {
    spare.units / max_steps + 1
  }
}

// The tail that starts one college earlier, at `at`.
fn Tail.with_college(self, sheet: Worksheet, at: Size, step: StepCents) -> Tail {
  var best = List<List<Stretch>>()
  for steps in 0..@best.size {
    best.push(
      List.filled_by(sheet.scenarios.size, scenario => @best_with(sheet, at, step, steps, scenario))
    )
  }

  Tail { whole: @whole.mul(nat(per_college)), best }
}

fn Tail.best_with(
  self,
  sheet: Worksheet,
  at: Size,
  step: StepCents,
  steps: Size,
  scenario: Size,
) -> Stretch {
  // Rounding a fee down lets more lists fit, so the bound still holds.
  price = sheet.colleges[at].extra_fee().units / step
  left_out = Stretch.of_college(per_college).then(@best[steps][scenario], @whole)
  if price > steps { return left_out }

  picked =
    Stretch.of_college(sheet.miss(scenario, at, true)).then(@best[steps - price][scenario], @whole)
  Stretch { risk: least(picked.risk, left_out.risk), drop: least(picked.drop, left_out.drop) }
}

fn least(take a: Nat, take b: Nat) -> Nat {
  if a.compare(b) <= 0 { a } else { b }
}

// Adds up the scenarios' stretches, each followed by the best that the last `undecided` colleges
// could do with the spare money. With none undecided, that's the finished list's own risk and drop.
pub fn Bounds.at_best(self, stretches: [Stretch], undecided: Size, spare: Dollars) -> Stretch {
  tail = @tails[undecided]
  best = tail.best[spare.units / @step]
  var risk = Nat.zero(), drop = Nat.zero()
  for scenario, stretch in stretches {
    finished = stretch.then(best[scenario], tail.whole)
    risk = risk.add(finished.risk)
    drop = drop.add(finished.drop)
  }

  Stretch { risk, drop }
}
