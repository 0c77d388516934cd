// Why colleges of equal worth can change places.
part of lineup

proof fn swap_changes_nothing(sheet: Worksheet, before: Lineup, after: Lineup, at: Size) {
  require before.stands_for(sheet), is_swap(before.sheet, after.sheet, at)
  require after.swaps == before.swaps + [at]
  claim after.stands_for(sheet)

  prove every picks: List<Bool> {
    if picks.size == sheet.colleges.size {
      are_alike(before.sheet, moved(picks, before.swaps), after.sheet, moved(picks, after.swaps))
    }
  } by {
    swapped_list_is_alike(before.sheet, moved(picks, before.swaps), after.sheet, at)
  }
}

spec fn is_swap(sheet: Worksheet, other: Worksheet, at: Int) -> Bool {
  0 <= at < sheet.colleges.size - 1
    and meaning.gap(sheet, at) == 0
    and other.scenarios == sheet.scenarios
    and other.colleges == sheet.colleges.swapped(at, at + 1)
}

proof fn swapped_list_is_alike(sheet: Worksheet, picks: [Bool], other: Worksheet, at: Int) {
  require is_swap(sheet, other, at), picks.size == sheet.colleges.size
  claim are_alike(sheet, picks, other, picks.swapped(at, at + 1))

  swapped = picks.swapped(at, at + 1)
  prove every i in 0..picks.size { meaning.worth(sheet, i) == meaning.worth(other, i) }
  prove meaning.has_worths(sheet) and meaning.has_worths(other)
  prove every s in 0..sheet.scenarios.size {
    meaning.weight(sheet, s) == meaning.weight(other, s)
  } by {
    swap_keeps_weight(sheet, other, at, s, picks.size)
  }

  meaning.same_chances(sheet, picks, other, swapped, at)

  meaning.split_fees(sheet, picks, 0, at + 2, picks.size)
  meaning.split_fees(other, swapped, 0, at + 2, picks.size)
  meaning.same_fees(sheet, picks, other, swapped, 0, at)
  meaning.same_fees(sheet, picks, other, swapped, at + 2, picks.size)
}

proof fn swap_keeps_weight(sheet: Worksheet, other: Worksheet, at: Int, s: Int, to: Int) {
  require is_swap(sheet, other, at), 0 <= to <= sheet.colleges.size, to != at + 1
  decreases to
  claim meaning.weight_after(sheet, s, to) == meaning.weight_after(other, s, to)

  if to == at + 2 {
    swap_keeps_weight(sheet, other, at, s, at)
    prove meaning.likelihood(sheet, s, at) == meaning.likelihood(other, s, at + 1)
    prove meaning.likelihood(sheet, s, at + 1) == meaning.likelihood(other, s, at)
  } else if to > 0 {
    swap_keeps_weight(sheet, other, at, s, to - 1)
  }
}
