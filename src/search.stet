// Finds the best list by branch and bound. It decides on one college at a time, down the lineup,
// and gives up on a draft as soon as it can't beat the best list so far.
part precedents, proofs/precedents, proofs/search

import big { Nat, power }
import ./allowance { Allowance }
import ./ladder { Ladder }
import ./lineup { Lineup, moved }
import ./meaning
import ./odds { nat }
import ./outlook { Outlook }
import ./results
import ./stretch { Stretch, describe }
import ./worksheet { Dollars, Percent, Worksheet, certain, per_college }

// `max_risk` is the most that the chance of no affordable offer may be. `max_colleges` is the cap
// on the length of the list.
pub data Limits { budget: Dollars, max_risk: Percent, max_colleges: Nat? = none }

// The most colleges that a list may have, of so many.
fn Limits.most_of(self, count: Size) -> Size {
  claim result == if @max_colleges is some(given) { min(given.value(), count) } else { count }

  cap = @max_colleges else return count
  if cap.to_u64() is some(most) and most < u64(count) { Size(most) } else { count }
}

pub type Advice =
  | apply_to(List<Bool>)
  | committed_cost_too_much(Dollars)
  | too_many_committed(Size)
  | too_risky(safest: List<Bool>)  // No list meets the limit, and this one comes closest.

// The list has every college that's required or has been applied to, and is within the budget and
// the cap.
pub spec fn fits(sheet: Worksheet, limits: Limits, picks: [Bool]) -> Bool {
  picks.size == sheet.colleges.size
    and meaning.keeps_committed(sheet, picks)
    and meaning.fees(sheet, picks, picks.size) <= limits.budget.units
    and is_within_cap(limits, picks.count_of(true))
}

pub spec fn is_within_cap(limits: Limits, count: Int) -> Bool {
  if limits.max_colleges is some(cap) { count <= cap.value() } else { true }
}

pub spec fn is_safe_enough(sheet: Worksheet, limits: Limits, picks: [Bool]) -> Bool {
  meaning.risk(sheet, picks) * certain <= limits.max_risk.units * meaning.whole(sheet)
}

// A higher expected worth decides, or without worths, a better expected place. Ties go to a lower
// risk, lower fees and fewer applications.
pub spec fn is_better(sheet: Worksheet, a: [Bool], b: [Bool]) -> Bool {
  if meaning.has_worths(sheet) {
    if meaning.expected_worth(sheet, a) != meaning.expected_worth(sheet, b) {
      return meaning.expected_worth(sheet, a) > meaning.expected_worth(sheet, b)
    }
  } else if meaning.expected_place(sheet, a) != meaning.expected_place(sheet, b) {
    return meaning.expected_place(sheet, a) < meaning.expected_place(sheet, b)
  }

  if meaning.risk(sheet, a) != meaning.risk(sheet, b) {
    return meaning.risk(sheet, a) < meaning.risk(sheet, b)
  }

  savings = meaning.fees(sheet, b, b.size) - meaning.fees(sheet, a, a.size)
  savings > 0 or (savings == 0 and a.count_of(true) < b.count_of(true))
}

pub fn advise(sheet: Worksheet, limits: Limits) -> Advice {
  // A suggested list is within the budget and the cap, has every committed college and meets the
  // limit on risk.
  claim if result is :apply_to(picks) {
    fits(sheet, limits, picks) and is_safe_enough(sheet, limits, picks)
  }

  // The student is never turned away while some list would do, and is never given a worse one.
  claim every rival: List<Bool> {
    if fits(sheet, limits, rival) and is_safe_enough(sheet, limits, rival) {
      result is :apply_to(picks) and not is_better(sheet, rival, picks)
    }
  }

  // The reason that's given for suggesting nothing is true.
  claim every rival: List<Bool> {
    if fits(sheet, limits, rival) {
      match result {
        :apply_to(_) => true
        :committed_cost_too_much(_) | :too_many_committed(_) => false
        :too_risky(safest) => meaning.risk(sheet, safest) <= meaning.risk(sheet, rival)
      }
    }
  }

  claim if result is :too_risky(safest) { fits(sheet, limits, safest) }

  // The committed colleges are blamed just when they're over the budget, and for their real total.
  claim (result is :committed_cost_too_much(_))
    == (meaning.committed_fees(sheet) > limits.budget.units)
  claim if result is :committed_cost_too_much(fees) { fees.units == meaning.committed_fees(sheet) }

  // Otherwise they're blamed just when they're over the cap, and for their real number.
  claim (result is :too_many_committed(_))
    == (meaning.committed_fees(sheet) <= limits.budget.units
      and not is_within_cap(limits, meaning.committed_count(sheet)))
  claim if result is :too_many_committed(count) { count == meaning.committed_count(sheet) }

  proof committed_come_first(sheet)
  fees = sheet.committed_fees()
  if fees > limits.budget { return :committed_cost_too_much(fees) }

  count = sheet.committed_count()
  most = limits.most_of(sheet.colleges.size)
  if count > most { return :too_many_committed(count) }

  lined_up = Lineup.of(sheet)
  left = Allowance { money: limits.budget - fees, slots: most - count }
  search = Search.new(lined_up, left, limits.max_risk)
  proof search_judges_alike(sheet, limits, lined_up, search)

  found = search.best_list(max_precedents)
  picks = lined_up.in_ranking(found.picks)
  if found.score.excess_risk.is_zero() { :apply_to(picks) } else { :too_risky(picks) }
}

// A cap that's at least the number of colleges changes no advice, even where lists tie.
pub proof fn ample_cap_changes_nothing(sheet: Worksheet, limits: Limits) {
  require is_within_cap(limits, sheet.colleges.size)

  spec uncapped = Limits { ..limits, max_colleges: none }
  claim if advise(sheet, limits) returns a and advise(sheet, uncapped) returns b { a == b }
}

// Lists are compared by each field in turn. Since the risk beyond the limit comes first, the winner
// meets the limit if any list does, and is otherwise the safest. Lower fees show as more money to
// `spare`.
data Score { excess_risk: Nat, drop: Nat, risk: Nat, spare: Dollars, applications: Size }

fn Score.beats(self, other: Score) -> Bool {
  claim result == @standing().beats(other.standing())

  if @excess_risk != other.excess_risk { return @excess_risk.compare(other.excess_risk) < 0 }
  if @drop != other.drop { return @drop.compare(other.drop) < 0 }
  if @risk != other.risk { return @risk.compare(other.risk) < 0 }
  if @spare != other.spare { return @spare > other.spare }
  @applications < other.applications
}

// A list on which only the first colleges have been decided. It has a stretch of those for each
// scenario, weighted by its chance, and what they leave of the allowance. No way of finishing it
// beats its score.
data Draft { picks: List<Bool>, stretches: List<Stretch>, left: Allowance, score: Score }

// `sheet` is in the lineup's order. `max_risk` is out of the same whole as a score's risk, times
// `certain`. `wholes[k]` is what the chances of k colleges are out of. Every draft needs one, so
// they're worked out beforehand.
type Search {
  sheet: Worksheet,
  compared_scenarios: List<Size>,
  allowance: Allowance,
  max_risk: Nat,
  wholes: List<Nat>,
  outlook: Outlook,
  ladder: Ladder,
}
  claim every count, whole in @wholes { whole.value() == power(per_college, count) }
  claim @outlook.is_for(@sheet)
  claim @ladder.is_for(@sheet)
  claim every s in 0..@sheet.scenarios.size {
    @compared_scenarios.has(s) or meaning.weight(@sheet, s) == 0
  }

fn Search.new(lined_up: Lineup, allowance: Allowance, max_risk: Percent) -> Search {
  claim result.sheet == lined_up.sheet and result.allowance == allowance
  claim result.max_risk.value() == max_risk.units * meaning.whole(lined_up.sheet)

  sheet = lined_up.sheet
  var wholes: List<Nat> = [nat(1)]
  for count in 0..sheet.colleges.size { wholes.push(wholes[count].mul(nat(per_college))) }

  whole = results.scenario_chances(sheet).whole.mul(wholes[sheet.colleges.size])
  Search {
    sheet,
    compared_scenarios: lineup.compared_scenarios(sheet),
    allowance,
    max_risk: nat(max_risk.units).mul(whole),
    wholes,
    outlook: Outlook.new(sheet, allowance),
    ladder: Ladder.of(sheet),
  }
}

// `capacity` is that of the search's Memory.
fn Search.best_list(self, capacity: Size) -> Draft {
  claim @is_finished(result) and @none_beats([], result.score)

  var best: Draft? = none, memory = Memory { capacity }
  _ = @explore(@first_draft(), edit best, edit memory)
  best else panic("the committed colleges alone make a list")
}

// Makes `best` the best of itself and every list that starts with the draft. Of lists that tie, the
// first to be found stays. Returns a score that no list with that start beats.
fn Search.explore(self, draft: Draft, edit best: Draft?, edit memory: Memory) -> Score {
  proved require @is_sound(draft) and if best is some(leader) { @is_finished(leader) }
  proved require memory.is_for(self)
  claim memory.is_for(self) and @none_beats(draft.picks, result)
  claim best is some(leader) and not result.standing().beats(leader.score.standing())
  claim best is some(leader) and @is_finished(leader) and @none_beats(draft.picks, leader.score)
  claim if old best is some(before) and best is some(after) {
    not before.score.standing().beats(after.score.standing())
  }

  if best is some(leader) and not draft.score.beats(leader.score) { return draft.score }

  if draft.picks.size == @sheet.colleges.size {
    best = draft
    return draft.score
  }

  footing = @footing(draft)
  if best is some(leader) and @rule_out(footing, leader.score, memory) is some(known) {
    return known
  }

  (first, second) = @branches(draft)
  var bound = @explore(first, edit best, edit memory)
  if second is some(other) {
    other_bound = @explore(other, edit best, edit memory)
    if other_bound.beats(bound) { bound = other_bound }
  }

  memory.add(Precedent { footing, bound })
  bound
}

// The one or two ways of deciding on the next college that are worth trying, in that order.
fn Search.branches(self, draft: Draft) -> (Draft, Draft?) {
  proved require @is_sound(draft) and draft.picks.size < @sheet.colleges.size
  claim @is_sound(result.0) and if result.1 is some(other) { @is_sound(other) }
  claim every score: Score {
    if @none_beats(result.0.picks, score)
        and (if result.1 is some(other) { @none_beats(other.picks, score) }) {
      @none_beats(draft.picks, score)
    }
  }

  college = @sheet.colleges[draft.picks.size]
  proof next_college_is_decided(self, draft.picks, draft.left)
  if college.is_committed() { return (@decided(draft, true), none) }
  if not draft.left.covers(college) { return (@decided(draft, false), none) }

  picked = @decided(draft, true)
  var left_out = @decided(draft, false)

  // A college that changes nothing is left out. The bounds can't tell the two drafts apart, so
  // trying both would double the work.
  if picked.stretches == left_out.stretches {
    proof useless_pick_never_wins(self, draft.picks, left_out.stretches)
    return (left_out, none)
  }

  left_out = @without_twins(left_out)

  // The sooner a good list is found, the more drafts it rules out. This order also settles which of
  // two equally good lists is suggested.
  if left_out.score.beats(picked.score) { (left_out, picked) } else { (picked, left_out) }
}

// Having left out a college, leaves out its twins too. A list that has one of them would do as well
// with that college, and otherwise the search would try every way of choosing among them.
fn Search.without_twins(self, take draft: Draft) -> Draft {
  proved require @is_sound(draft) and draft.picks.last() == false
  spec start = (old draft).picks[..(old draft).picks.size - 1]
  claim @is_sound(result)
  claim every score: Score {
    if @none_beats(start + [true], score) and @none_beats(result.picks, score) {
      @none_beats(start + [false], score)
    }
  }

  if not @has_twin_next(draft.picks.size - 1) { return draft }

  proof twin_never_wins(self, start)
  @without_twins(@decided(draft, false))
}

// The next college is optional, has the same worth and chances, and costs no less.
fn Search.has_twin_next(self, at: Size) -> Bool {
  claim if result { are_twins(@sheet, at) }

  next = @sheet.colleges.get(at + 1) else return false
  @sheet.gap(at) == 0
    and not next.is_committed()
    and next.fee >= @sheet.colleges[at].fee
    and @compared_scenarios.all(s => @sheet.miss(s, at, true) == @sheet.miss(s, at + 1, true))
}

fn Search.first_draft(self) -> Draft {
  claim @is_sound(result) and result.picks.is_empty()

  stretches = results.scenario_chances(@sheet).parts.map(weight => Stretch.start(weight))
  @draft([], stretches, @allowance)
}

// The draft with its next college picked or left out.
fn Search.decided(self, draft: Draft, is_picked: Bool) -> Draft {
  proved require @is_sound(draft) and draft.picks.size < @sheet.colleges.size
  proved require is_picked or not @sheet.colleges[draft.picks.size].is_committed()
  claim @is_sound(result) and result.picks == draft.picks + [is_picked]

  at = draft.picks.size
  picks = draft.picks + [is_picked]
  whole = nat(per_college)
  gap = @sheet.gap(at)
  var stretches = List<Stretch>()
  for scenario, stretch in draft.stretches {
    longer = stretch.then(Stretch.of_college(@sheet.miss(scenario, at, is_picked), gap), whole)
    prove longer.describes(@sheet, picks, scenario) by {
      meaning.same_range(@sheet, draft.picks, picks, scenario, 0, at)
    }

    stretches.push(longer)
  }

  left = if is_picked { draft.left.after(@sheet.colleges[at]) } else { draft.left }
  @draft(picks, stretches, left)
}

fn Search.draft(
  self,
  take picks: List<Bool>,
  take stretches: List<Stretch>,
  left: Allowance,
) -> Draft {
  proved require @can_start(picks, left) and describe(stretches, @sheet, picks)
  claim @is_sound(result) and result.picks == old picks

  proof rest_fits(self, picks, left)
  Stretch { risk, drop } = @outlook.at_best(@sheet, picks, stretches, left)
  excess_risk = risk.mul(nat(certain)).checked_sub(@max_risk) else Nat.zero()
  applications = picks.count(is_picked => is_picked)
  score = Score { excess_risk, drop, risk, spare: left.money, applications }
  prove applications == picks.count_of(true)

  Draft { picks, stretches, left, score }
}
