// Why a start whose running risks are no higher stays as safe, whatever is picked after it.
part of ladder

// The recurrence that the tables of ratios hold, for the colleges from `from` on.
spec fn ratio(sheet: Worksheet, harder: Int, easier: Int, from: Int) -> Int {
  decreases sheet.colleges.size - from
  claim 0 <= result <= certain

  if from >= sheet.colleges.size { return certain }
  rest = ratio(sheet, harder, easier, from + 1)
  if_harder = per_college - meaning.offer(sheet, harder, from)
  if_easier = per_college - meaning.offer(sheet, easier, from)
  if if_harder < if_easier { rest * if_harder / if_easier } else { rest }
}

spec fn are_ratios(ratios: [Ratio], sheet: Worksheet, harder: Int, easier: Int) -> Bool {
  every count in 0..ratios.size {
    ratios[count] == ratio(sheet, harder, easier, sheet.colleges.size - count)
  }
}

spec fn Ladder.on(self, rung: Int) -> Int { @scenarios.get(rung) else 0 }

pub spec fn Ladder.is_for(self, sheet: Worksheet) -> Bool {
  is_permutation(@scenarios, all_scenarios(sheet))
    and every rung, row in @ratios { are_ratios(row, sheet, @on(rung), @on(rung + 1)) }
}

// Over all the scenarios, and out of the same whole as a finished list's drop.
pub spec fn total_drop_so_far(sheet: Worksheet, start: [Bool]) -> Int {
  all_scenarios(sheet).sum(s => drop_so_far(sheet, start, s))
    * power(per_college, sheet.colleges.size - start.size)
}

pub spec fn Ladder.running_risk(self, sheet: Worksheet, start: [Bool], rung: Int) -> Int {
  decreases rung

  own = risk_so_far(sheet, start, @on(rung)) * power(certain, rung)
  if rung <= 0 { return own }
  own + @running_risk(sheet, start, rung - 1) * ratio(sheet, @on(rung - 1), @on(rung), start.size)
}

proof fn ratio_holds(
  sheet: Worksheet,
  picks: [Bool],
  harder: Int,
  easier: Int,
  from: Int,
  to: Int,
) {
  require from <= to <= sheet.colleges.size
  decreases to - from
  claim ratio(sheet, harder, easier, from) * all_miss(sheet, picks, easier, from, to)
    <= certain * all_miss(sheet, picks, harder, from, to)

  if from < to {
    ratio_holds(sheet, picks, harder, easier, from + 1, to)
    meaning.split(sheet, picks, harder, from, from + 1, to)
    meaning.split(sheet, picks, easier, from, from + 1, to)
    (own, rest) = (ratio(sheet, harder, easier, from), ratio(sheet, harder, easier, from + 1))
    if_harder = per_college - meaning.hit(sheet, picks, harder, from)
    if_easier = per_college - meaning.hit(sheet, picks, easier, from)
    later = all_miss(sheet, picks, easier, from + 1, to)
    meaning.scale_order(later, own * if_easier, rest * if_harder)
    meaning.scale_order(
      if_harder,
      rest * later,
      certain * all_miss(sheet, picks, harder, from + 1, to),
    )
  }
}

// One scenario's risk, if the start goes on as `rest` does up to `to`.
spec fn risk_at(sheet: Worksheet, start: [Bool], rest: [Bool], s: Int, to: Int) -> Int {
  risk_so_far(sheet, start, s) * all_miss(sheet, rest, s, start.size, to)
}

// What those later colleges add to the scenario's drop.
spec fn added_drop(sheet: Worksheet, start: [Bool], rest: [Bool], s: Int, to: Int) -> Int {
  risk_so_far(sheet, start, s) * passed(sheet, rest, s, start.size, to)
}

// None of the running risks of the start `a` is higher than that of `b`.
pub spec fn Ladder.is_as_safe(self, sheet: Worksheet, a: [Bool], b: [Bool]) -> Bool {
  a.size == b.size and every rung in 0..@scenarios.size {
    @running_risk(sheet, a, rung) <= @running_risk(sheet, b, rung)
  }
}

// The lead that `a` has on all the rungs up to this one is at least its lead in running risk, times
// the chance that the later colleges miss on this rung.
proof fn lead_carries(
  ladder: Ladder,
  sheet: Worksheet,
  a: [Bool],
  b: [Bool],
  rest: [Bool],
  to: Int,
  rung: Int,
) {
  require ladder.is_as_safe(sheet, a, b), a.size <= to <= sheet.colleges.size
  require 0 <= rung < ladder.scenarios.size
  decreases rung
  claim (ladder.running_risk(sheet, b, rung) - ladder.running_risk(sheet, a, rung))
      * all_miss(sheet, rest, ladder.on(rung), a.size, to)
    <= power(certain, rung) * lead(sheet, a, b, rest, ladder.scenarios[..rung + 1], to)

  s = ladder.on(rung)
  own = risk_so_far(sheet, b, s) - risk_so_far(sheet, a, s)
  later = all_miss(sheet, rest, s, a.size, to)
  prove lead(sheet, a, b, rest, ladder.scenarios[..rung + 1], to)
    == lead(sheet, a, b, rest, ladder.scenarios[..rung], to) + own * later
  if rung > 0 {
    harder = ladder.on(rung - 1)
    carried = ladder.running_risk(sheet, b, rung - 1) - ladder.running_risk(sheet, a, rung - 1)
    lead_carries(ladder, sheet, a, b, rest, to, rung - 1)
    ratio_holds(sheet, rest, harder, s, a.size, to)
    meaning.scale_order(
      carried,
      ratio(sheet, harder, s, a.size) * later,
      certain * all_miss(sheet, rest, harder, a.size, to),
    )
    prove ladder.running_risk(sheet, b, rung) - ladder.running_risk(sheet, a, rung)
      == own * power(certain, rung) + carried * ratio(sheet, harder, s, a.size)
  }
}

// How much less risk `a` has than `b` in these scenarios, if both go on as `rest` does up to `to`.
spec fn lead(
  sheet: Worksheet,
  a: [Bool],
  b: [Bool],
  rest: [Bool],
  scenarios: [Int],
  to: Int,
) -> Int {
  scenarios.sum(s => risk_at(sheet, b, rest, s, to))
    - scenarios.sum(s => risk_at(sheet, a, rest, s, to))
}

proof fn lead_lasts(ladder: Ladder, sheet: Worksheet, a: [Bool], b: [Bool], rest: [Bool], to: Int) {
  require ladder.is_for(sheet), ladder.is_as_safe(sheet, a, b), a.size <= to <= sheet.colleges.size
  claim lead(sheet, a, b, rest, all_scenarios(sheet), to) >= 0

  top = ladder.scenarios.size - 1
  if top >= 0 { lead_carries(ladder, sheet, a, b, rest, to, top) }

  // The ladder has every scenario once, so the lead at its top is the whole lead.
  permutation_sum(ladder.scenarios, all_scenarios(sheet), s => risk_at(sheet, a, rest, s, to))

  // The lead is a difference of two sums, and this is the other.
  permutation_sum(ladder.scenarios, all_scenarios(sheet), s => risk_at(sheet, b, rest, s, to))
}

// Passing one more college adds its gap times the risk.
proof fn drop_grows(sheet: Worksheet, start: [Bool], rest: [Bool], to: Int, count: Int) {
  require start.size < to, count >= 0
  decreases count
  claim range_list(0, count).sum(s => added_drop(sheet, start, rest, s, to))
    == per_college * range_list(0, count).sum(s => added_drop(sheet, start, rest, s, to - 1))
      + meaning.gap(sheet, to - 1) * range_list(0, count)
        .sum(s => risk_at(sheet, start, rest, s, to))

  if count > 0 {
    drop_grows(sheet, start, rest, to, count - 1)
    prove added_drop(sheet, start, rest, count - 1, to)
      == per_college * added_drop(sheet, start, rest, count - 1, to - 1)
        + meaning.gap(sheet, to - 1) * risk_at(sheet, start, rest, count - 1, to)
  }
}

proof fn adds_no_more_drop(
  ladder: Ladder,
  sheet: Worksheet,
  a: [Bool],
  b: [Bool],
  rest: [Bool],
  to: Int,
) {
  require ladder.is_for(sheet), ladder.is_as_safe(sheet, a, b), a.size <= to <= sheet.colleges.size
  decreases to
  claim all_scenarios(sheet).sum(s => added_drop(sheet, a, rest, s, to))
    <= all_scenarios(sheet).sum(s => added_drop(sheet, b, rest, s, to))

  if a.size < to {
    adds_no_more_drop(ladder, sheet, a, b, rest, to - 1)
    lead_lasts(ladder, sheet, a, b, rest, to)
    drop_grows(sheet, a, rest, to, sheet.scenarios.size)
    drop_grows(sheet, b, rest, to, sheet.scenarios.size)
  }
}

// `picks` is a finished list that begins with `start`, and goes on as `rest` does.
spec fn joins(sheet: Worksheet, picks: [Bool], start: [Bool], rest: [Bool]) -> Bool {
  picks.size == sheet.colleges.size
    and start.is_prefix_of(picks)
    and every at in start.size..picks.size { picks.get(at) == rest.get(at) }
}

proof fn joined(sheet: Worksheet, picks: [Bool], start: [Bool], rest: [Bool], count: Int) {
  require joins(sheet, picks, start, rest), count >= 0
  decreases count

  spec end = sheet.colleges.size
  claim range_list(0, count).sum(s => weight(sheet, s) * all_miss(sheet, picks, s, 0, end))
    == range_list(0, count).sum(s => risk_at(sheet, start, rest, s, end))
  claim range_list(0, count).sum(s => weight(sheet, s) * passed(sheet, picks, s, 0, end))
    == range_list(0, count).sum(s => drop_so_far(sheet, start, s)) * power(
      per_college,
      end - start.size,
    ) + range_list(0, count).sum(s => added_drop(sheet, start, rest, s, end))

  if count > 0 {
    joined(sheet, picks, start, rest, count - 1)
    meaning.split_at_start(sheet, start, picks, count - 1)
    meaning.same_range(sheet, picks, rest, count - 1, start.size, end)
  }
}

// Take a list that starts with `b`, and give it the start `a`, which is as safe. Its risk doesn't
// rise, and nor does what the later colleges add to its drop.
pub proof fn stays_as_safe(ladder: Ladder, sheet: Worksheet, a: [Bool], b: [Bool], picks: [Bool]) {
  require ladder.is_for(sheet), ladder.is_as_safe(sheet, a, b)
  require picks.size == sheet.colleges.size, b.is_prefix_of(picks)

  spec restarted = a + picks[a.size..]
  claim meaning.risk(sheet, restarted) <= meaning.risk(sheet, picks)
  claim meaning.drop(sheet, restarted) - total_drop_so_far(sheet, a)
    <= meaning.drop(sheet, picks) - total_drop_so_far(sheet, b)

  joined(sheet, restarted, a, picks, sheet.scenarios.size)
  joined(sheet, picks, b, picks, sheet.scenarios.size)
  lead_lasts(ladder, sheet, a, b, picks, sheet.colleges.size)
  adds_no_more_drop(ladder, sheet, a, b, picks, sheet.colleges.size)
}
