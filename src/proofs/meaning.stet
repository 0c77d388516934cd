// Why the drop follows from the destinations' chances.
part of meaning

// One scenario's places among the first `to` colleges, each multiplied by its chance.
spec fn college_places(sheet: Worksheet, picks: [Bool], s: Int, to: Int) -> Int {
  range_list(0, to).sum(at => (at + 1) * best_is(sheet, picks, s, at, to))
}

// One scenario's expected place, if the ranking ended after `to` colleges.
spec fn place_in(sheet: Worksheet, picks: [Bool], s: Int, to: Int) -> Int {
  college_places(sheet, picks, s, to) + (to + 1) * all_miss(sheet, picks, s, 0, to)
}

proof fn place_in_is_one_more_than_passed(sheet: Worksheet, picks: [Bool], s: Int, to: Int) {
  require to >= 0
  decreases to
  claim place_in(sheet, picks, s, to) == power(per_college, to) + passed(sheet, picks, s, 0, to)

  if to > 0 {
    last = to - 1
    place_in_is_one_more_than_passed(sheet, picks, s, last)
    sum_scaled(
      range_list(0, last),
      per_college,
      at => (at + 1) * best_is(sheet, picks, s, at, last),
      at => (at + 1) * best_is(sheet, picks, s, at, to),
    )
    prove college_places(sheet, picks, s, to)
      == per_college * college_places(sheet, picks, s, last)
        + to * best_is(sheet, picks, s, last, to)
  }
}

proof fn expected_place_by_scenario(sheet: Worksheet, picks: [Bool]) {
  claim expected_place(sheet, picks) == all_scenarios(sheet)
    .sum(s => weight(sheet, s) * place_in(sheet, picks, s, sheet.colleges.size))

  end = sheet.colleges.size
  prove every at in range_list(0, end) {
    (at + 1) * ends_at(sheet, picks, at)
      == all_scenarios(sheet).sum(s => share(sheet, picks, s, at))
  } by {
    sum_scaled(
      all_scenarios(sheet),
      at + 1,
      s => weight(sheet, s) * best_is(sheet, picks, s, at, end),
      s => share(sheet, picks, s, at),
    )
  }

  prove every s in all_scenarios(sheet) {
    weight(sheet, s) * college_places(sheet, picks, s, end)
      == range_list(0, end).sum(at => share(sheet, picks, s, at))
  } by {
    sum_scaled(
      range_list(0, end),
      weight(sheet, s),
      at => (at + 1) * best_is(sheet, picks, s, at, end),
      at => share(sheet, picks, s, at),
    )
  }

  sum_by_rows_or_columns(
    range_list(0, end),
    all_scenarios(sheet),
    (at, s) => share(sheet, picks, s, at),
    at => (at + 1) * ends_at(sheet, picks, at),
    s => weight(sheet, s) * college_places(sheet, picks, s, end),
  )
  sum_scaled(
    all_scenarios(sheet),
    end + 1,
    s => weight(sheet, s) * all_miss(sheet, picks, s, 0, end),
    s => (end + 1) * (weight(sheet, s) * all_miss(sheet, picks, s, 0, end)),
  )
}

// What one college adds to the expected place in one scenario.
spec fn share(sheet: Worksheet, picks: [Bool], s: Int, at: Int) -> Int {
  (at + 1) * weight(sheet, s) * best_is(sheet, picks, s, at, sheet.colleges.size)
}

proof fn drop_by_scenario(sheet: Worksheet, picks: [Bool], count: Int) {
  require 0 <= count <= sheet.scenarios.size
  decreases count
  claim range_list(0, count)
      .sum(s => weight(sheet, s) * place_in(sheet, picks, s, sheet.colleges.size))
    == sheet.scenarios[..count].sum(scenario => scenario.chance.units) * power(
      per_college, sheet.colleges.size,
    )
      + range_list(0, count)
        .sum(s => weight(sheet, s) * passed(sheet, picks, s, 0, sheet.colleges.size))

  if count > 0 {
    drop_by_scenario(sheet, picks, count - 1)
    place_in_is_one_more_than_passed(sheet, picks, count - 1, sheet.colleges.size)
  }
}
