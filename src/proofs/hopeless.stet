// Why a list's chances are the same with the extra college on the worksheet.
part of hopeless

// `a` is the list `b` without the extra college.
spec fn is_shortened(
  sheet: Worksheet,
  a: [Bool],
  longer: Worksheet,
  b: [Bool],
  extra: Int,
) -> Bool {
  is_added(sheet, longer, extra) and b.size == longer.colleges.size and a == b.without(extra)
}

// How many of the first `to` colleges are on the shorter worksheet too.
spec fn kept(to: Int, extra: Int) -> Int {
  if to > extra { to - 1 } else { to }
}

proof fn same_without(sheet: Worksheet, a: [Bool], longer: Worksheet, b: [Bool], extra: Int) {
  require is_shortened(sheet, a, longer, b, extra)
  claim have_same_chances(sheet, a, longer, b)
  claim fees(longer, b, b.size)
    == fees(sheet, a, a.size) + if b[extra] { longer.colleges[extra].fee.units } else { 0 }
  claim meaning.keeps_committed(longer, b) == meaning.keeps_committed(sheet, a)
  claim b.count_of(true) == a.count_of(true) + if b[extra] { 1 } else { 0 }

  same_weights(sheet, longer, extra)
  same_fees(sheet, a, longer, b, extra, b.size)
  same_worth(sheet, a, longer, b, extra, b.size)
  prove every s in all_scenarios(sheet) {
    weight(longer, s) * all_miss(longer, b, s, 0, b.size)
      == per_college * (weight(sheet, s) * all_miss(sheet, a, s, 0, a.size))
  } by {
    same_misses(sheet, a, longer, b, extra, s, b.size)
  }

  sum_scaled(
    all_scenarios(sheet),
    per_college,
    s => weight(sheet, s) * all_miss(sheet, a, s, 0, sheet.colleges.size),
    s => weight(longer, s) * all_miss(longer, b, s, 0, longer.colleges.size),
  )
}

// A college with no status tells nothing about the scenarios.
proof fn same_weights(sheet: Worksheet, longer: Worksheet, extra: Int) {
  require is_added(sheet, longer, extra)
  claim every s: Int { weight(longer, s) == weight(sheet, s) }
  claim meaning.total_weight(longer) == meaning.total_weight(sheet)

  prove every s: Int { weight(longer, s) == weight(sheet, s) } by {
    same_weight_after(sheet, longer, extra, s, longer.colleges.size)
  }
}

proof fn same_weight_after(sheet: Worksheet, longer: Worksheet, extra: Int, s: Int, to: Int) {
  require is_added(sheet, longer, extra), 0 <= to <= longer.colleges.size
  decreases to
  claim meaning.weight_after(longer, s, to) == meaning.weight_after(sheet, s, kept(to, extra))

  if to > 0 { same_weight_after(sheet, longer, extra, s, to - 1) }
}

proof fn same_fees(sheet: Worksheet, a: [Bool], longer: Worksheet, b: [Bool], extra: Int, to: Int) {
  require is_shortened(sheet, a, longer, b, extra), 0 <= to <= b.size
  decreases to
  claim fees(longer, b, to)
    == fees(sheet, a, kept(to, extra))
      + if to > extra and b[extra] { longer.colleges[extra].fee.units } else { 0 }

  if to > 0 { same_fees(sheet, a, longer, b, extra, to - 1) }
}

proof fn same_misses(
  sheet: Worksheet,
  a: [Bool],
  longer: Worksheet,
  b: [Bool],
  extra: Int,
  s: Int,
  to: Int,
) {
  require is_shortened(sheet, a, longer, b, extra), 0 <= to <= b.size
  decreases to
  claim weight(sheet, s) == 0
    or all_miss(longer, b, s, 0, to)
      == all_miss(sheet, a, s, 0, kept(to, extra)) * if to > extra { per_college } else { 1 }

  same_weights(sheet, longer, extra)
  if to > 0 { same_misses(sheet, a, longer, b, extra, s, to - 1) }
}

proof fn same_end(sheet: Worksheet, a: [Bool], longer: Worksheet, b: [Bool], extra: Int, at: Int) {
  require is_shortened(sheet, a, longer, b, extra), 0 <= at < b.size
  claim ends_at(longer, b, at)
    == if at == extra { 0 } else { per_college * ends_at(sheet, a, kept(at, extra)) }

  same_weights(sheet, longer, extra)
  factor = if at == extra { 0 } else { per_college }
  prove every s in all_scenarios(sheet) {
    weight(longer, s) * best_is(longer, b, s, at, b.size)
      == factor * (weight(sheet, s) * best_is(sheet, a, s, kept(at, extra), a.size))
  } by {
    same_misses(sheet, a, longer, b, extra, s, at)
  }

  sum_scaled(
    all_scenarios(sheet),
    factor,
    s => weight(sheet, s) * best_is(sheet, a, s, kept(at, extra), sheet.colleges.size),
    s => weight(longer, s) * best_is(longer, b, s, at, longer.colleges.size),
  )
}

proof fn same_worth(
  sheet: Worksheet,
  a: [Bool],
  longer: Worksheet,
  b: [Bool],
  extra: Int,
  to: Int,
) {
  require is_shortened(sheet, a, longer, b, extra), 0 <= to <= b.size
  decreases to
  claim range_list(0, to).sum(at => worth(longer, at) * ends_at(longer, b, at))
    == per_college
      * range_list(0, kept(to, extra)).sum(at => worth(sheet, at) * ends_at(sheet, a, at))

  if to > 0 {
    same_worth(sheet, a, longer, b, extra, to - 1)
    same_end(sheet, a, longer, b, extra, to - 1)
  }
}
