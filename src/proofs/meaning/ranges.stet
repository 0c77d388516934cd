// How the formulas for a range of the ranking follow from those for its parts, and what they don't
// depend on.
part of meaning

// A range's numbers follow from those of its two parts.
pub proof fn split(sheet: Worksheet, picks: [Bool], s: Int, from: Int, middle: Int, to: Int) {
  require from <= middle <= to
  decreases to - middle
  claim all_miss(sheet, picks, s, from, to)
    == all_miss(sheet, picks, s, from, middle) * all_miss(sheet, picks, s, middle, to)
  claim passed(sheet, picks, s, from, to)
    == passed(sheet, picks, s, from, middle) * power(per_college, to - middle)
      + all_miss(sheet, picks, s, from, middle) * passed(sheet, picks, s, middle, to)

  if middle < to { split(sheet, picks, s, from, middle, to - 1) }
}

// A list's risk and drop depend on its start only through that start's risk and drop so far.
pub proof fn split_at_start(sheet: Worksheet, start: [Bool], picks: [Bool], s: Int) {
  require start.is_prefix_of(picks), start.size <= sheet.colleges.size

  spec end = sheet.colleges.size
  claim weight(sheet, s) * all_miss(sheet, picks, s, 0, end)
    == risk_so_far(sheet, start, s) * all_miss(sheet, picks, s, start.size, end)
  claim weight(sheet, s) * passed(sheet, picks, s, 0, end)
    == drop_so_far(sheet, start, s) * power(per_college, end - start.size)
      + risk_so_far(sheet, start, s) * passed(sheet, picks, s, start.size, end)

  same_range(sheet, start, picks, s, 0, start.size)
  split(sheet, picks, s, 0, start.size, end)
}

pub proof fn split_fees(sheet: Worksheet, picks: [Bool], from: Int, middle: Int, to: Int) {
  require from <= middle <= to
  decreases to - middle
  claim optional_fees(sheet, picks, from, to)
    == optional_fees(sheet, picks, from, middle) + optional_fees(sheet, picks, middle, to)

  if middle < to { split_fees(sheet, picks, from, middle, to - 1) }
}

// The numbers for a range don't depend on what's picked outside it.
pub proof fn same_range(sheet: Worksheet, a: [Bool], b: [Bool], s: Int, from: Int, to: Int) {
  require every at in from..to { a.get(at) == b.get(at) }
  decreases to - from
  claim all_miss(sheet, a, s, from, to) == all_miss(sheet, b, s, from, to)
  claim passed(sheet, a, s, from, to) == passed(sheet, b, s, from, to)
  claim optional_fees(sheet, a, from, to) == optional_fees(sheet, b, from, to)
  claim optional_slots(sheet, a, from, to) == optional_slots(sheet, b, from, to)

  if from < to { same_range(sheet, a, b, s, from, to - 1) }
}

// Fees don't depend on what's outside a range.
pub proof fn same_fees(
  sheet: Worksheet,
  a: [Bool],
  other: Worksheet,
  b: [Bool],
  from: Int,
  to: Int,
) {
  require every at in from..to {
    a.get(at) == b.get(at) and optional_fee(sheet, at) == optional_fee(other, at)
  }

  decreases to - from
  claim optional_fees(sheet, a, from, to) == optional_fees(other, b, from, to)

  if from < to { same_fees(sheet, a, other, b, from, to - 1) }
}

// A list is made of the committed colleges and those that take a slot.
pub spec fn length_adds_up(sheet: Worksheet, picks: [Bool]) -> Bool {
  picks.size != sheet.colleges.size
    or not keeps_committed(sheet, picks)
    or picks.count_of(true) == committed_count(sheet) + optional_slots(sheet, picks, 0, picks.size)
}

pub proof fn count_picks(sheet: Worksheet, picks: [Bool]) {
  claim length_adds_up(sheet, picks)

  if keeps_committed(sheet, picks) { count_first_picks(sheet, picks, picks.size) }
}

proof fn count_first_picks(sheet: Worksheet, picks: [Bool], to: Int) {
  require keeps_committed(sheet, picks), 0 <= to <= picks.size
  decreases to
  claim picks[..to].count_of(true)
    == sheet.colleges[..to].count(college => is_committed(college))
      + optional_slots(sheet, picks, 0, to)

  if to > 0 { count_first_picks(sheet, picks, to - 1) }
}

// More results never make impossible ones possible.
pub proof fn stay_impossible(sheet: Worksheet, from: Int, to: Int) {
  require 0 <= from <= to, not are_possible(sheet, from)
  decreases to
  claim not are_possible(sheet, to)

  if from < to { stay_impossible(sheet, from, to - 1) }
}

// Multiplying two ranges' numbers by the same chance keeps their order.
pub proof fn scale_order(factor: Int, a: Int, b: Int) {
  require factor >= 0, a <= b
  claim factor * a <= factor * b
}
