// The best that the colleges still to be decided could possibly do, which lets the search skip most
// lists. If the scenario were known beforehand, choosing would be a knapsack problem. No one list
// does better in any scenario than the list that's made for just that one.
part proofs/bounds

import big { Nat, power }
import ./meaning
import ./odds { nat }
import ./stretch { Stretch, describe }
import ./worksheet { College, Worksheet, per_college }

// Money is counted in at most this many steps, to keep the tables small. Coarser steps only make
// the search slower, and never change what it finds.
const max_steps = 500

// What a pick uses up: cents of the budget, or slots under the cap.
pub type Resource = cents | slots

fn Resource.used_by(self, college: College) -> Int {
  match self {
    :cents => college.extra_fee().units
    :slots => college.extra_slots()
  }
}

pub type Amount = Int where it >= 0
type Step = Int where it >= 1

// The tables count one resource, in steps of this size, and take the other to be unlimited.
pub data Scale { resource: Resource, step: Step }

// The bounds for the colleges from some place in the ranking to its end. `best[steps][scenario]`
// has the least risk and the least drop that so many steps can buy, out of `whole`. The two may
// come from different lists.
pub data Tail { whole: Nat, best: List<List<Stretch>> }

// `tails[k]` is for the last k colleges.
pub data Bounds { scale: Scale, tails: List<Tail> }

pub spec fn Bounds.are_for(self, sheet: Worksheet) -> Bool {
  @tails.size == sheet.colleges.size + 1
    and every count, tail in @tails { tail.starts_at(sheet, @scale, sheet.colleges.size - count) }
}

pub fn Bounds.new(sheet: Worksheet, resource: Resource, spare: Amount) -> Bounds {
  claim result.are_for(sheet) and result.scale.resource == resource

  step: Step = match resource {
    :cents => cents_per_step(sheet, spare)
    :slots => 1
  }

  scale = Scale { resource, step }
  no_colleges = List.filled(sheet.scenarios.size, Stretch.start(nat(1)))
  var tails: List<Tail> = [Tail { whole: nat(1), best: List.filled(spare / step + 1, no_colleges) }]
  for count in 0..sheet.colleges.size {
    invariant tails.size == count + 1
    invariant every k, tail in tails { tail.starts_at(sheet, scale, sheet.colleges.size - k) }

    tails.push(tails[count].with_college(sheet, sheet.colleges.size - count - 1, scale))
  }

  Bounds { scale, tails }
}

// Fees are usually round, and a step that divides them all loses nothing.
fn cents_per_step(sheet: Worksheet, spare: Amount) -> Step {
  var common = 0
  for college in sheet.colleges { common = common.gcd(college.extra_fee().units) }
  if common >= 1 and spare / common <= max_steps { common } else { spare / max_steps + 1 }
}

// The tail that starts one college earlier, at `at`.
fn Tail.with_college(self, sheet: Worksheet, at: Size, scale: Scale) -> Tail {
  proved require at < sheet.colleges.size and @starts_at(sheet, scale, at + 1)
  claim result.starts_at(sheet, scale, at)

  var best = List<List<Stretch>>()
  for steps in 0..@best.size {
    invariant best.size == steps and every done, row in best { is_row(row, sheet, scale, at, done) }

    best.push(
      List.filled_by(
        sheet.scenarios.size,
        scenario => @best_with(sheet, at, scale, steps, scenario),
      )
    )
  }

  Tail { whole: @whole.mul(nat(per_college)), best }
}

fn Tail.best_with(
  self,
  sheet: Worksheet,
  at: Size,
  scale: Scale,
  steps: Size,
  scenario: Size,
) -> Stretch {
  proved require at < sheet.colleges.size and @starts_at(sheet, scale, at + 1)
  claim is_least(result, sheet, scale, scenario, at, steps)

  // Rounding a fee down lets more lists fit, so the bound still holds.
  price = scale.resource.used_by(sheet.colleges[at]) / scale.step
  gap = sheet.gap(at)
  left_out = Stretch.of_college(per_college, gap).then(@best[steps][scenario], @whole)
  if price > steps { return left_out }

  picked = Stretch.of_college(sheet.miss(scenario, at, true), gap)
    .then(@best[steps - price][scenario], @whole)
  prove is_least(@best[steps][scenario], sheet, scale, scenario, at + 1, steps)
  prove is_least(@best[steps - price][scenario], sheet, scale, scenario, at + 1, steps - price)
  spec miss = per_college - meaning.offer(sheet, scenario, at)
  prove picked.risk.value() == miss * least_risk(sheet, scale, scenario, at + 1, steps - price)
  prove least_drop(sheet, scale, scenario, at, steps)
    == min(left_out.drop.value(), picked.drop.value())
  Stretch { risk: least(picked.risk, left_out.risk), drop: least(picked.drop, left_out.drop) }
}

fn least(take a: Nat, take b: Nat) -> Nat {
  if a.compare(b) <= 0 { a } else { b }
}

fn greatest(take a: Nat, take b: Nat) -> Nat {
  if a.compare(b) >= 0 { a } else { b }
}

// A list that keeps to two limits does no better than either of them allows.
pub fn tighter(take a: Stretch, take b: Stretch) -> Stretch {
  Stretch { risk: greatest(a.risk, b.risk), drop: greatest(a.drop, b.drop) }
}

// The least risk and the least drop that a list could have, if it starts with these picks and has
// this much left to spend. For a finished list, they're its own.
pub fn Bounds.at_best(
  self,
  sheet: Worksheet,
  start: [Bool],
  stretches: [Stretch],
  spare: Amount,
) -> Stretch {
  proved require @are_for(sheet) and describe(stretches, sheet, start)
  claim every picks: List<Bool> {
    if start.is_prefix_of(picks) and spent(sheet, @scale.resource, picks, start.size) <= spare {
      result.risk.value() <= meaning.risk(sheet, picks)
        and result.drop.value() <= meaning.drop(sheet, picks)
    }
  }

  claim if start.size == sheet.colleges.size {
    result.risk.value() == meaning.risk(sheet, start)
      and result.drop.value() == meaning.drop(sheet, start)
  }

  steps = spare / @scale.step
  tail = @tails[sheet.colleges.size - start.size]
  best = tail.best[steps]
  prove is_row(best, sheet, @scale, start.size, steps)
  var risk = Nat.zero(), drop = Nat.zero()
  for scenario, stretch in stretches {
    invariant risk.value()
      == range_list(0, scenario).sum(s => risk_bound(sheet, start, @scale, s, steps))
    invariant drop.value()
      == range_list(0, scenario).sum(s => drop_bound(sheet, start, @scale, s, steps))

    finished = stretch.then(best[scenario], tail.whole)
    prove finished.risk.value() == risk_bound(sheet, start, @scale, scenario, steps)
    prove finished.drop.value() == drop_bound(sheet, start, @scale, scenario, steps)
    risk = risk.add(finished.risk)
    drop = drop.add(finished.drop)
  }

  prove every picks: List<Bool> {
    if start.is_prefix_of(picks) and spent(sheet, @scale.resource, picks, start.size) <= spare {
      risk.value() <= meaning.risk(sheet, picks) and drop.value() <= meaning.drop(sheet, picks)
    }
  } by {
    no_list_does_better(sheet, start, picks, @scale, steps)
  }

  prove if start.size == sheet.colleges.size {
    risk.value() == meaning.risk(sheet, start) and drop.value() == meaning.drop(sheet, start)
  } by {
    finished_list_is_exact(sheet, start, @scale, steps)
  }

  Stretch { risk, drop }
}
