// The order in which the search decides on the colleges. Among those of equal worth, the ranking
// makes no difference to how good a list is, so the strongest can go first. Otherwise, with a
// certain college still to come, the search would try every choice of the weaker ones before it.
part proofs/lineup

import ./meaning
import ./results
import ./worksheet { Worksheet }

// Each entry of `swaps` is a position whose college changed places with the next, in the order that
// they did.
pub data Lineup { sheet: Worksheet, swaps: List<Size> }

// Without equal worths, this is the student's own order.
pub fn Lineup.of(sheet: Worksheet) -> Lineup {
  claim result.stands_for(sheet)

  compared = compared_scenarios(sheet)
  var lineup = Lineup { sheet, swaps: [] }
  for end in 1..sheet.colleges.size {
    for at in reverse 0..end {
      if lineup.sheet.gap(at) > 0 or lineup.key(at, compared) <= lineup.key(at + 1, compared) {
        break
      }

      spec before = lineup
      lineup.sheet.colleges.swap(at, at + 1)
      lineup.swaps.push(at)
      proof swap_changes_nothing(sheet, before, lineup, at)
    }
  }

  lineup
}

// The scenarios in which colleges' chances are compared, to line them up and to find twins. Those
// that the results rule out are left out, since differences there would only slow the search.
// Without statuses, even one with no chance is kept: it has a say in which of two equally good
// lists is suggested, so leaving it out would change the advice.
pub fn compared_scenarios(sheet: Worksheet) -> List<Size> {
  claim every s in 0..sheet.scenarios.size { result.has(s) or meaning.weight(sheet, s) == 0 }

  all: List<Size> = List.filled_by(sheet.scenarios.size, s => s)
  if not sheet.has_statuses() { return all }

  weights = results.scenario_chances(sheet).parts
  all.filter(s => not weights[s].is_zero())
}

// The committed colleges come first, and then those that are surest in some scenario. Colleges with
// the same chances end up side by side, with the cheapest first.
fn Lineup.key(self, at: Size, scenarios: [Size]) -> (Bool, List<Int>, List<Int>, Int) {
  college = @sheet.colleges[at]
  misses: List<Int> = scenarios.map(s => @sheet.miss(s, at, true))
  (not college.is_committed(), misses.sorted(), misses, college.fee.units)
}

// Puts picks that were made in the lineup's order back into the student's.
pub fn Lineup.in_ranking(self, picks: [Bool]) -> List<Bool> {
  claim result.size == picks.size and moved(result, @swaps) == picks

  var ranked = copy picks
  for done, at in reverse @swaps {
    invariant every start: List<Bool> {
      if moved(start, @swaps[..done]) == ranked { moved(start, @swaps) == picks }
    }

    ranked.swap(at, at + 1)
  }

  ranked
}

// Every list is just as good in the lineup as it is on the worksheet.
pub spec fn Lineup.stands_for(self, sheet: Worksheet) -> Bool {
  @sheet.colleges.size == sheet.colleges.size
    and meaning.committed_count(@sheet) == meaning.committed_count(sheet)
    and meaning.whole(@sheet) == meaning.whole(sheet)
    and every picks: List<Bool> {
      if picks.size == sheet.colleges.size { are_alike(sheet, picks, @sheet, moved(picks, @swaps)) }
    }
}

// The picks in the order that the swaps leave them.
pub spec fn moved(picks: [Bool], swaps: [Size]) -> [Bool] {
  decreases swaps.size
  claim result.size == picks.size

  at = swaps.last() else return picks
  before = moved(picks, swaps[..swaps.size - 1])
  if at + 1 < before.size { before.swapped(at, at + 1) } else { before }
}

// The two lists have the same risk, drop, fees and number of applications.
pub spec fn are_alike(sheet: Worksheet, a: [Bool], other: Worksheet, b: [Bool]) -> Bool {
  meaning.risk(sheet, a) == meaning.risk(other, b)
    and meaning.drop(sheet, a) == meaning.drop(other, b)
    and meaning.optional_fees(sheet, a, 0, a.size) == meaning.optional_fees(other, b, 0, b.size)
    and meaning.keeps_committed(sheet, a) == meaning.keeps_committed(other, b)
    and a.count_of(true) == b.count_of(true)
}
