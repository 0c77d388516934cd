// Why the two sets of formulas agree: each of meaning's numbers is the joint one times `scale`.
part of joint

spec fn factor(sheet: Worksheet, at: Int) -> Int {
  college = sheet.colleges.get(at) else return 1
  if college.status is none or college.status == :applied { 1 } else { per_college }
}

// per_college for each result among the first `to` colleges.
spec fn scale(sheet: Worksheet, to: Int) -> Int {
  decreases to
  claim result > 0

  if to <= 0 { 1 } else { scale(sheet, to - 1) * factor(sheet, to - 1) }
}

proof fn same_ratio(
  part: Int,
  whole: Int,
  other: Int,
  other_whole: Int,
  times: Int,
  other_times: Int,
) {
  require times > 0, other_times > 0
  require part * times == other * other_times, whole * times == other_whole * other_times
  claim part * other_whole == other * whole and (whole > 0) == (other_whole > 0)
}

proof fn college_scales(sheet: Worksheet, picks: [Bool], offers: Offers, s: Int, at: Int) {
  require 0 <= s < sheet.scenarios.size, 0 <= at < sheet.colleges.size

  spec likelihood = meaning.likelihood(sheet, s, at)
  spec counted = meaning.counted(sheet, picks, offers, s, at)
  claim any_way(sheet, s, at) * factor(sheet, at) == likelihood * per_college
  claim with_offer(sheet, picks, offers, s, at) * factor(sheet, at) == likelihood * counted
  claim without_offer(sheet, picks, offers, s, at) * factor(sheet, at)
    == likelihood * (per_college - counted)
}

// What's true of the colleges so far, and of the next one, is true of them together.
proof fn multiply(
  first: Int,
  joint: Int,
  times: Int,
  weight: Int,
  now: Int,
  next_joint: Int,
  next_times: Int,
  next_weight: Int,
  next_now: Int,
) {
  require first * joint * times == weight * now, next_joint * next_times == next_weight * next_now
  claim first * (joint * next_joint) * (times * next_times)
    == weight * next_weight * (now * next_now)
}

proof fn results_in_scales(sheet: Worksheet, s: Int, to: Int) {
  require 0 <= s < sheet.scenarios.size, 0 <= to <= sheet.colleges.size
  decreases to
  claim prior(sheet, s) * results_in(sheet, s, to) * scale(sheet, to)
    == meaning.weight_after(sheet, s, to) * power(per_college, to)

  if to > 0 {
    results_in_scales(sheet, s, to - 1)
    college_scales(sheet, [], :affordable, s, to - 1)
  }
}

proof fn results_scale(sheet: Worksheet) {
  claim results(sheet) * scale(sheet, sheet.colleges.size) == meaning.whole(sheet)

  end = sheet.colleges.size
  prove every s in all_scenarios(sheet) {
    scale(sheet, end) * scenario(sheet, s) == power(per_college, end) * meaning.weight(sheet, s)
  } by {
    results_in_scales(sheet, s, end)
  }

  sum_scaled(
    all_scenarios(sheet),
    scale(sheet, end),
    s => scenario(sheet, s),
    s => power(per_college, end) * meaning.weight(sheet, s),
  )
}

// The chance, in one scenario now, that the first `to` colleges decide as ending up at `at` needs.
spec fn ends_now(sheet: Worksheet, picks: [Bool], s: Int, at: Int, to: Int) -> Int {
  if at < to {
    meaning.best_is(sheet, picks, s, at, to)
  } else {
    meaning.all_miss(sheet, picks, s, 0, to)
  }
}

proof fn ends_in_scales(sheet: Worksheet, picks: [Bool], s: Int, at: Int, to: Int) {
  require 0 <= s < sheet.scenarios.size, 0 <= to <= sheet.colleges.size, at >= 0
  decreases to
  claim prior(sheet, s) * ends_in(sheet, picks, s, at, to) * scale(sheet, to)
    == meaning.weight_after(sheet, s, to) * ends_now(sheet, picks, s, at, to)

  if to > 0 {
    ends_in_scales(sheet, picks, s, at, to - 1)
    last = to - 1
    hit = meaning.hit(sheet, picks, s, last)
    now = if last < at { per_college - hit } else if last == at { hit } else { per_college }
    prove ends_now(sheet, picks, s, at, to) == ends_now(sheet, picks, s, at, last) * now
    multiply(
      prior(sheet, s),
      ends_in(sheet, picks, s, at, last),
      scale(sheet, last),
      meaning.weight_after(sheet, s, last),
      ends_now(sheet, picks, s, at, last),
      toward(sheet, picks, s, at, last),
      factor(sheet, last),
      meaning.likelihood(sheet, s, last),
      now,
    )
  }
}

proof fn ends_at_scales(sheet: Worksheet, picks: [Bool], at: Int) {
  require 0 <= at <= sheet.colleges.size
  claim ends_at(sheet, picks, at) * scale(sheet, sheet.colleges.size)
    == if at < sheet.colleges.size {
      meaning.ends_at(sheet, picks, at)
    } else {
      meaning.risk(sheet, picks)
    }

  end = sheet.colleges.size
  prove every s in all_scenarios(sheet) {
    scale(sheet, end) * (prior(sheet, s) * ends_in(sheet, picks, s, at, end))
      == meaning.weight(sheet, s) * ends_now(sheet, picks, s, at, end)
  } by {
    ends_in_scales(sheet, picks, s, at, end)
  }

  sum_scaled(
    all_scenarios(sheet),
    scale(sheet, end),
    s => prior(sheet, s) * ends_in(sheet, picks, s, at, end),
    s => meaning.weight(sheet, s) * ends_now(sheet, picks, s, at, end),
  )
}

proof fn gets_in_scales(
  sheet: Worksheet,
  picks: [Bool],
  offers: Offers,
  s: Int,
  count: Int,
  to: Int,
) {
  require 0 <= s < sheet.scenarios.size, 0 <= to <= sheet.colleges.size
  decreases to
  claim prior(sheet, s) * gets_in(sheet, picks, offers, s, count, to) * scale(sheet, to)
    == meaning.weight_after(sheet, s, to) * meaning.exactly(sheet, picks, offers, s, count, to)

  if to > 0 {
    gets_in_scales(sheet, picks, offers, s, count, to - 1)
    gets_in_scales(sheet, picks, offers, s, count - 1, to - 1)
    college_scales(sheet, picks, offers, s, to - 1)
  }
}

proof fn gets_scales(sheet: Worksheet, picks: [Bool], offers: Offers, count: Int) {
  claim gets(sheet, picks, offers, count) * scale(sheet, sheet.colleges.size)
    == meaning.gets(sheet, picks, offers, count)

  end = sheet.colleges.size
  prove every s in all_scenarios(sheet) {
    scale(sheet, end) * (prior(sheet, s) * gets_in(sheet, picks, offers, s, count, end))
      == meaning.weight(sheet, s) * meaning.exactly(sheet, picks, offers, s, count, end)
  } by {
    gets_in_scales(sheet, picks, offers, s, count, end)
  }

  sum_scaled(
    all_scenarios(sheet),
    scale(sheet, end),
    s => prior(sheet, s) * gets_in(sheet, picks, offers, s, count, end),
    s => meaning.weight(sheet, s) * meaning.exactly(sheet, picks, offers, s, count, end),
  )
}
