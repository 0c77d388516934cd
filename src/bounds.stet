// The best that the colleges still to be decided could possibly do, which lets the search skip most
// lists. If the scenario were known beforehand, choosing would be a knapsack problem. No one list
// does better in any scenario than the list that's made for just that one.
part proofs/bounds

import big { Nat, power }
import ./meaning
import ./odds { nat }
import ./stretch { Stretch, describe }
import ./worksheet { Dollars, Worksheet, per_college }

// Money is counted in at most this many steps, to keep the tables small. Coarser steps only make
// the search slower, and never change what it finds.
const max_steps = 500

type StepCents = Int where it >= 1

// The bounds for the colleges from some place in the ranking to its end. `best[steps][scenario]`
// has the least risk and the least drop that so many steps of money can buy, out of `whole`. The
// two may come from different lists.
pub data Tail { whole: Nat, best: List<List<Stretch>> }

// `tails[k]` is for the last k colleges.
pub data Bounds { step: StepCents, tails: List<Tail> }

pub spec fn Bounds.are_for(self, sheet: Worksheet) -> Bool {
  @tails.size == sheet.colleges.size + 1
    and every count, tail in @tails { tail.starts_at(sheet, @step, sheet.colleges.size - count) }
}

pub fn Bounds.new(sheet: Worksheet, spare: Dollars) -> Bounds {
  claim result.are_for(sheet)

  step = step_for(sheet, spare)
  no_colleges = List.filled(sheet.scenarios.size, Stretch.start(nat(1)))
  var tails: List<Tail> = [
    Tail { whole: nat(1), best: List.filled(spare.units / step + 1, no_colleges) },
  ]
  for count in 0..sheet.colleges.size {
    invariant tails.size == count + 1
    invariant every k, tail in tails { tail.starts_at(sheet, step, sheet.colleges.size - k) }

    tails.push(tails[count].with_college(sheet, sheet.colleges.size - count - 1, step))
  }

  Bounds { step, tails }
}

// Fees are usually round, and a step that divides them all loses nothing.
fn step_for(sheet: Worksheet, spare: Dollars) -> StepCents {
  var common = 0
  for college in sheet.colleges { common = common.gcd(college.extra_fee().units) }
  if common >= 1 and spare.units / common <= max_steps {
    common
  } else {
    spare.units / max_steps + 1
  }
}

// The tail that starts one college earlier, at `at`.
fn Tail.with_college(self, sheet: Worksheet, at: Size, step: StepCents) -> Tail {
  proved require at < sheet.colleges.size and @starts_at(sheet, step, at + 1)
  claim result.starts_at(sheet, step, at)

  var best = List<List<Stretch>>()
  for steps in 0..@best.size {
    invariant best.size == steps and every done, row in best { is_row(row, sheet, step, at, done) }

    best.push(
      List.filled_by(sheet.scenarios.size, scenario => @best_with(sheet, at, step, steps, scenario))
    )
  }

  Tail { whole: @whole.mul(nat(per_college)), best }
}

fn Tail.best_with(
  self,
  sheet: Worksheet,
  at: Size,
  step: StepCents,
  steps: Size,
  scenario: Size,
) -> Stretch {
  proved require at < sheet.colleges.size and @starts_at(sheet, step, at + 1)
  claim is_least(result, sheet, step, scenario, at, steps)

  // Rounding a fee down lets more lists fit, so the bound still holds.
  price = sheet.colleges[at].extra_fee().units / step
  gap = sheet.gap(at)
  left_out = Stretch.of_college(per_college, gap).then(@best[steps][scenario], @whole)
  if price > steps { return left_out }

  picked = Stretch.of_college(sheet.miss(scenario, at, true), gap)
    .then(@best[steps - price][scenario], @whole)
  prove is_least(@best[steps][scenario], sheet, step, scenario, at + 1, steps)
  prove is_least(@best[steps - price][scenario], sheet, step, scenario, at + 1, steps - price)
  spec miss = per_college - meaning.offer(sheet, scenario, at)
  prove picked.risk.value() == miss * least_risk(sheet, step, scenario, at + 1, steps - price)
  prove least_drop(sheet, step, scenario, at, steps)
    == min(left_out.drop.value(), picked.drop.value())
  Stretch { risk: least(picked.risk, left_out.risk), drop: least(picked.drop, left_out.drop) }
}

fn least(take a: Nat, take b: Nat) -> Nat {
  if a.compare(b) <= 0 { a } else { b }
}

// The least risk and the least drop that a list could have, if it starts with these picks and has
// this much left to spend. For a finished list, they're its own.
pub fn Bounds.at_best(
  self,
  sheet: Worksheet,
  start: [Bool],
  stretches: [Stretch],
  spare: Dollars,
) -> Stretch {
  proved require @are_for(sheet) and describe(stretches, sheet, start)
  claim every picks: List<Bool> {
    if start.is_prefix_of(picks)
        and meaning.optional_fees(sheet, picks, start.size, sheet.colleges.size) <= spare.units {
      result.risk.value() <= meaning.risk(sheet, picks)
        and result.drop.value() <= meaning.drop(sheet, picks)
    }
  }

  claim if start.size == sheet.colleges.size {
    result.risk.value() == meaning.risk(sheet, start)
      and result.drop.value() == meaning.drop(sheet, start)
  }

  steps = spare.units / @step
  tail = @tails[sheet.colleges.size - start.size]
  best = tail.best[steps]
  prove is_row(best, sheet, @step, start.size, steps)
  var risk = Nat.zero(), drop = Nat.zero()
  for scenario, stretch in stretches {
    invariant risk.value()
      == range_list(0, scenario).sum(s => risk_share(sheet, start, @step, s, steps))
    invariant drop.value()
      == range_list(0, scenario).sum(s => drop_share(sheet, start, @step, s, steps))

    finished = stretch.then(best[scenario], tail.whole)
    prove finished.risk.value() == risk_share(sheet, start, @step, scenario, steps)
    prove finished.drop.value() == drop_share(sheet, start, @step, scenario, steps)
    risk = risk.add(finished.risk)
    drop = drop.add(finished.drop)
  }

  prove every picks: List<Bool> {
    if start.is_prefix_of(picks)
        and meaning.optional_fees(sheet, picks, start.size, sheet.colleges.size) <= spare.units {
      risk.value() <= meaning.risk(sheet, picks) and drop.value() <= meaning.drop(sheet, picks)
    }
  } by {
    no_list_does_better(sheet, start, picks, @step, steps)
  }

  prove if start.size == sheet.colleges.size {
    risk.value() == meaning.risk(sheet, start) and drop.value() == meaning.drop(sheet, start)
  } by {
    finished_list_is_exact(sheet, start, @step, steps)
  }

  Stretch { risk, drop }
}
