// Finds the best list by branch and bound. It decides on one college at a time, in the student's
// order, and gives up on a draft as soon as it can't beat the best list so far.
import big { Nat }
import ./bounds { Bounds }
import ./odds { nat }
import ./stretch { Stretch }
import ./worksheet { Dollars, Percent, Worksheet, per_college }

// `max_risk` is the most that the chance of no affordable offer may be.
pub data Limits { budget: Dollars, max_risk: Percent }

pub type Advice =
  | apply_to(List<Bool>)
  | required_cost_too_much(Dollars)
  | too_risky(safest: List<Bool>)  // No list meets the limit, and this one comes closest.

pub fn advise(sheet: Worksheet, limits: Limits) -> Advice {
  required_fees = sheet.fees(sheet.colleges.map(college => college.is_required))
  if required_fees > limits.budget { return :required_cost_too_much(required_fees) }

  spare = limits.budget - required_fees
  search = Search {
    sheet,
    bounds: Bounds.new(sheet, spare),
    max_risk: nat(limits.max_risk.units).mul(nat(per_college).pow(sheet.colleges.size)),
  }

  var best: Draft? = none
  search.explore(search.first_draft(spare), edit best)
  found = best else panic("the required colleges alone make a list")
  if found.score.excess_risk.is_zero() { :apply_to(found.picks) } else { :too_risky(found.picks) }
}

// Lists are compared by each field in turn. Since the risk beyond the limit comes first, the winner
// meets the limit if any list does, and is otherwise the safest.
data Score { excess_risk: Nat, drop: Nat, risk: Nat, spare: Dollars, applications: Size }

fn Score.beats(self, other: Score) -> Bool {
  if @excess_risk != other.excess_risk { return @excess_risk.compare(other.excess_risk) < 0 }
  if @drop != other.drop { return @drop.compare(other.drop) < 0 }
  if @risk != other.risk { return @risk.compare(other.risk) < 0 }
  if @spare != other.spare { return @spare > other.spare }
  @applications < other.applications
}

// A list on which only the first colleges have been decided. It has a stretch of those for each
// scenario, weighted by its chance. The money that's spare is what's left of the budget after the
// picks so far and all the required colleges. No way of finishing it beats its score.
data Draft { picks: List<Bool>, stretches: List<Stretch>, score: Score }

// `max_risk` is out of the worksheet's denominator, as a score's risk is.
data Search { sheet: Worksheet, bounds: Bounds, max_risk: Nat }

fn Search.explore(self, draft: Draft, edit best: Draft?) {
  if best is some(leader) and not draft.score.beats(leader.score) { return }

  college = @sheet.colleges.get(draft.picks.size) else {
    best = draft
    return
  }

  if college.is_required { return @explore(@decided(draft, true), edit best) }
  if college.fee > draft.score.spare { return @explore(@decided(draft, false), edit best) }

  // The sooner a good list is found, the more drafts it rules out.
  var first = @decided(draft, true), second = @decided(draft, false)
  if second.score.beats(first.score) { swap(edit first, edit second) }
  @explore(first, edit best)
  @explore(second, edit best)
}

fn Search.first_draft(self, spare: Dollars) -> Draft {
  @draft([], @sheet.scenarios.map(scenario => Stretch.start(scenario.chance.units)), spare)
}

// The draft with its next college picked or left out.
fn Search.decided(self, draft: Draft, is_picked: Bool) -> Draft {
  at = draft.picks.size
  whole = nat(per_college)
  var stretches = List<Stretch>()
  for scenario, stretch in draft.stretches {
    stretches.push(stretch.then(Stretch.of_college(@sheet.miss(scenario, at, is_picked)), whole))
  }

  fee: Dollars = if is_picked { @sheet.colleges[at].extra_fee() } else { 0 }
  @draft(draft.picks + [is_picked], stretches, draft.score.spare - fee)
}

fn Search.draft(
  self,
  take picks: List<Bool>,
  take stretches: List<Stretch>,
  spare: Dollars,
) -> Draft {
  Stretch { risk, drop } = @bounds.at_best(stretches, @sheet.colleges.size - picks.size, spare)
  excess_risk = risk.checked_sub(@max_risk) else Nat.zero()
  applications = picks.count(is_picked => is_picked)
  Draft { picks, stretches, score: Score { excess_risk, drop, risk, spare, applications } }
}
