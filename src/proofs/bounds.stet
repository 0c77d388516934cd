// Why no list does better than the bounds.
part of bounds

// What picking the college at `at` uses up.
spec fn amount_used(sheet: Worksheet, resource: Resource, at: Int) -> Int {
  match resource {
    :cents => meaning.optional_fee(sheet, at)
    :slots => meaning.optional_slot(sheet, at)
  }
}

// What the picks from `from` on use up.
pub spec fn spent(sheet: Worksheet, resource: Resource, picks: [Bool], from: Int) -> Int {
  match resource {
    :cents => meaning.optional_fees(sheet, picks, from, sheet.colleges.size)
    :slots => meaning.optional_slots(sheet, picks, from, sheet.colleges.size)
  }
}

// The recurrences that the tables hold, for the colleges from `from` on.
spec fn least_risk(sheet: Worksheet, scale: Scale, s: Int, from: Int, steps: Int) -> Int {
  decreases sheet.colleges.size - from
  claim result >= 0

  if from >= sheet.colleges.size { return 1 }
  price = amount_used(sheet, scale.resource, from) / scale.step
  left_out = per_college * least_risk(sheet, scale, s, from + 1, steps)
  if price > steps { return left_out }

  miss = per_college - meaning.offer(sheet, s, from)
  min(left_out, miss * least_risk(sheet, scale, s, from + 1, steps - price))
}

spec fn least_drop(sheet: Worksheet, scale: Scale, s: Int, from: Int, steps: Int) -> Int {
  decreases sheet.colleges.size - from

  if from >= sheet.colleges.size { return 0 }
  price = amount_used(sheet, scale.resource, from) / scale.step
  gap = meaning.gap(sheet, from) * power(per_college, sheet.colleges.size - from - 1)
  left_out = per_college * (gap + least_drop(sheet, scale, s, from + 1, steps))
  if price > steps { return left_out }

  miss = per_college - meaning.offer(sheet, s, from)
  min(left_out, miss * (gap + least_drop(sheet, scale, s, from + 1, steps - price)))
}

spec fn is_least(
  best: Stretch,
  sheet: Worksheet,
  scale: Scale,
  s: Int,
  from: Int,
  steps: Int,
) -> Bool {
  best.risk.value() == least_risk(sheet, scale, s, from, steps)
    and best.drop.value() == least_drop(sheet, scale, s, from, steps)
}

spec fn is_row(row: [Stretch], sheet: Worksheet, scale: Scale, from: Int, steps: Int) -> Bool {
  row.size == sheet.scenarios.size
    and every s, best in row { is_least(best, sheet, scale, s, from, steps) }
}

spec fn Tail.starts_at(self, sheet: Worksheet, scale: Scale, from: Int) -> Bool {
  @whole.value() == power(per_college, sheet.colleges.size - from)
    and every steps, row in @best { is_row(row, sheet, scale, from, steps) }
}

// Whatever is picked from `from` on, if it fits in so many steps, it does no better than the
// tables.
proof fn no_tail_does_better(
  sheet: Worksheet,
  picks: [Bool],
  scale: Scale,
  s: Int,
  from: Int,
  steps: Int,
) {
  require 0 <= from <= sheet.colleges.size
  require spent(sheet, scale.resource, picks, from) < (steps + 1) * scale.step
  decreases sheet.colleges.size - from
  claim least_risk(sheet, scale, s, from, steps)
    <= meaning.all_miss(sheet, picks, s, from, sheet.colleges.size)
  claim least_drop(sheet, scale, s, from, steps)
    <= meaning.passed(sheet, picks, s, from, sheet.colleges.size)

  end = sheet.colleges.size
  if from < end {
    meaning.split(sheet, picks, s, from, from + 1, end)
    meaning.split_fees(sheet, picks, from, from + 1, end)
    price = if picks.get(from) == true {
      amount_used(sheet, scale.resource, from) / scale.step
    } else {
      0
    }

    no_tail_does_better(sheet, picks, scale, s, from + 1, steps - price)

    miss = per_college - meaning.hit(sheet, picks, s, from)
    gap = meaning.gap(sheet, from) * power(per_college, end - from - 1)
    meaning.scale_order(
      miss,
      gap + least_drop(sheet, scale, s, from + 1, steps - price),
      gap + meaning.passed(sheet, picks, s, from + 1, end),
    )
  }
}

// One scenario's part of what `at_best` returns.
spec fn risk_bound(sheet: Worksheet, start: [Bool], scale: Scale, s: Int, steps: Int) -> Int {
  meaning.risk_so_far(sheet, start, s) * least_risk(sheet, scale, s, start.size, steps)
}

spec fn drop_bound(sheet: Worksheet, start: [Bool], scale: Scale, s: Int, steps: Int) -> Int {
  meaning.drop_so_far(sheet, start, s) * power(per_college, sheet.colleges.size - start.size)
    + meaning.risk_so_far(sheet, start, s) * least_drop(sheet, scale, s, start.size, steps)
}

proof fn no_scenario_does_better(
  sheet: Worksheet,
  start: [Bool],
  picks: [Bool],
  scale: Scale,
  s: Int,
  steps: Int,
) {
  require start.is_prefix_of(picks), start.size <= sheet.colleges.size
  require spent(sheet, scale.resource, picks, start.size) < (steps + 1) * scale.step
  claim risk_bound(sheet, start, scale, s, steps)
    <= meaning.weight(sheet, s) * meaning.all_miss(sheet, picks, s, 0, sheet.colleges.size)
  claim drop_bound(sheet, start, scale, s, steps)
    <= meaning.weight(sheet, s) * meaning.passed(sheet, picks, s, 0, sheet.colleges.size)

  meaning.split_at_start(sheet, start, picks, s)
  no_tail_does_better(sheet, picks, scale, s, start.size, steps)
}

proof fn no_list_does_better(
  sheet: Worksheet,
  start: [Bool],
  picks: [Bool],
  scale: Scale,
  steps: Int,
) {
  require start.is_prefix_of(picks), start.size <= sheet.colleges.size
  require spent(sheet, scale.resource, picks, start.size) < (steps + 1) * scale.step
  claim meaning.all_scenarios(sheet).sum(s => risk_bound(sheet, start, scale, s, steps))
    <= meaning.risk(sheet, picks)
  claim meaning.all_scenarios(sheet).sum(s => drop_bound(sheet, start, scale, s, steps))
    <= meaning.drop(sheet, picks)

  end = sheet.colleges.size
  prove every s in meaning.all_scenarios(sheet) {
    risk_bound(sheet, start, scale, s, steps)
        <= meaning.weight(sheet, s) * meaning.all_miss(sheet, picks, s, 0, end)
      and drop_bound(sheet, start, scale, s, steps)
        <= meaning.weight(sheet, s) * meaning.passed(sheet, picks, s, 0, end)
  } by {
    no_scenario_does_better(sheet, start, picks, scale, s, steps)
  }
}

proof fn finished_list_is_exact(sheet: Worksheet, picks: [Bool], scale: Scale, steps: Int) {
  require picks.size == sheet.colleges.size
  claim meaning.all_scenarios(sheet).sum(s => risk_bound(sheet, picks, scale, s, steps))
    == meaning.risk(sheet, picks)
  claim meaning.all_scenarios(sheet).sum(s => drop_bound(sheet, picks, scale, s, steps))
    == meaning.drop(sheet, picks)

  end = sheet.colleges.size
  sum_same(
    meaning.all_scenarios(sheet),
    s => risk_bound(sheet, picks, scale, s, steps),
    s => meaning.weight(sheet, s) * meaning.all_miss(sheet, picks, s, 0, end),
  )
  sum_same(
    meaning.all_scenarios(sheet),
    s => drop_bound(sheet, picks, scale, s, steps),
    s => meaning.weight(sheet, s) * meaning.passed(sheet, picks, s, 0, end),
  )
}
