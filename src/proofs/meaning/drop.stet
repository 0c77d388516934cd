// Why the drop follows from the destinations' chances.
part of meaning

pub spec fn follows_from_drop(sheet: Worksheet, picks: [Bool]) -> Bool {
  if has_worths(sheet) {
    expected_worth(sheet, picks) == worth(sheet, 0) * whole(sheet) - drop(sheet, picks)
  } else {
    expected_place(sheet, picks) == whole(sheet) + drop(sheet, picks)
  }
}

// The search compares drops, which orders lists just as their expected worths or places do.
pub proof fn drop_orders_lists(sheet: Worksheet, picks: [Bool]) {
  claim follows_from_drop(sheet, picks)

  expected_penalty_is_place_or_worth(sheet, picks)
  expected_penalty_by_scenario(sheet, picks)
  drop_by_scenario(sheet, picks, sheet.scenarios.size)
}

spec fn expected_penalty(sheet: Worksheet, picks: [Bool]) -> Int {
  range_list(0, sheet.colleges.size).sum(at => penalty(sheet, at) * ends_at(sheet, picks, at))
    + penalty(sheet, sheet.colleges.size) * risk(sheet, picks)
}

proof fn expected_penalty_is_place_or_worth(sheet: Worksheet, picks: [Bool]) {
  claim expected_penalty(sheet, picks)
    == if has_worths(sheet) { -expected_worth(sheet, picks) } else { expected_place(sheet, picks) }

  if has_worths(sheet) {
    sum_scaled(
      range_list(0, sheet.colleges.size),
      -1,
      at => worth(sheet, at) * ends_at(sheet, picks, at),
      at => penalty(sheet, at) * ends_at(sheet, picks, at),
    )
  } else {
    sum_same(
      range_list(0, sheet.colleges.size),
      at => (at + 1) * ends_at(sheet, picks, at),
      at => penalty(sheet, at) * ends_at(sheet, picks, at),
    )
  }
}

// One scenario's penalties among the first `to` colleges, each multiplied by its chance.
spec fn college_penalties(sheet: Worksheet, picks: [Bool], s: Int, to: Int) -> Int {
  range_list(0, to).sum(at => penalty(sheet, at) * best_is(sheet, picks, s, at, to))
}

// One scenario's expected penalty, if the ranking ended after `to` colleges.
spec fn penalty_in(sheet: Worksheet, picks: [Bool], s: Int, to: Int) -> Int {
  college_penalties(sheet, picks, s, to) + penalty(sheet, to) * all_miss(sheet, picks, s, 0, to)
}

proof fn penalty_in_follows_from_passed(sheet: Worksheet, picks: [Bool], s: Int, to: Int) {
  require to >= 0
  decreases to
  claim penalty_in(sheet, picks, s, to)
    == penalty(sheet, 0) * power(per_college, to) + passed(sheet, picks, s, 0, to)

  if to > 0 {
    last = to - 1
    penalty_in_follows_from_passed(sheet, picks, s, last)
    sum_scaled(
      range_list(0, last),
      per_college,
      at => penalty(sheet, at) * best_is(sheet, picks, s, at, last),
      at => penalty(sheet, at) * best_is(sheet, picks, s, at, to),
    )
    prove college_penalties(sheet, picks, s, to)
      == per_college * college_penalties(sheet, picks, s, last)
        + penalty(sheet, last) * best_is(sheet, picks, s, last, to)
  }
}

proof fn expected_penalty_by_scenario(sheet: Worksheet, picks: [Bool]) {
  claim expected_penalty(sheet, picks) == all_scenarios(sheet)
    .sum(s => weight(sheet, s) * penalty_in(sheet, picks, s, sheet.colleges.size))

  end = sheet.colleges.size
  prove every at in range_list(0, end) {
    penalty(sheet, at) * ends_at(sheet, picks, at)
      == all_scenarios(sheet).sum(s => penalty_term(sheet, picks, s, at))
  } by {
    sum_scaled(
      all_scenarios(sheet),
      penalty(sheet, at),
      s => weight(sheet, s) * best_is(sheet, picks, s, at, end),
      s => penalty_term(sheet, picks, s, at),
    )
  }

  prove every s in all_scenarios(sheet) {
    weight(sheet, s) * college_penalties(sheet, picks, s, end)
      == range_list(0, end).sum(at => penalty_term(sheet, picks, s, at))
  } by {
    sum_scaled(
      range_list(0, end),
      weight(sheet, s),
      at => penalty(sheet, at) * best_is(sheet, picks, s, at, end),
      at => penalty_term(sheet, picks, s, at),
    )
  }

  sum_by_rows_or_columns(
    range_list(0, end),
    all_scenarios(sheet),
    (at, s) => penalty_term(sheet, picks, s, at),
    at => penalty(sheet, at) * ends_at(sheet, picks, at),
    s => weight(sheet, s) * college_penalties(sheet, picks, s, end),
  )
  sum_scaled(
    all_scenarios(sheet),
    penalty(sheet, end),
    s => weight(sheet, s) * all_miss(sheet, picks, s, 0, end),
    s => penalty(sheet, end) * (weight(sheet, s) * all_miss(sheet, picks, s, 0, end)),
  )
}

// What one college adds to the expected penalty in one scenario.
spec fn penalty_term(sheet: Worksheet, picks: [Bool], s: Int, at: Int) -> Int {
  penalty(sheet, at) * weight(sheet, s) * best_is(sheet, picks, s, at, sheet.colleges.size)
}

proof fn drop_by_scenario(sheet: Worksheet, picks: [Bool], count: Int) {
  require 0 <= count <= sheet.scenarios.size
  decreases count
  claim range_list(0, count)
      .sum(s => weight(sheet, s) * penalty_in(sheet, picks, s, sheet.colleges.size))
    == penalty(sheet, 0) * range_list(0, count).sum(s => weight(sheet, s))
        * power(per_college, sheet.colleges.size)
      + range_list(0, count)
        .sum(s => weight(sheet, s) * passed(sheet, picks, s, 0, sheet.colleges.size))

  if count > 0 {
    drop_by_scenario(sheet, picks, count - 1)
    penalty_in_follows_from_passed(sheet, picks, count - 1, sheet.colleges.size)
  }
}
