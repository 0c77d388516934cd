import random
import ./model { Estimate, Sketch, college }
import ./sample_files { Kind }
import ./worksheet { College, Prospect, Status, Worth }

fn one_scenario(colleges: [College]) -> Worksheet {
  Worksheet { scenarios: model.scenarios_of([100]), colleges }
}

fn required(take entry: College) -> College { College { ..entry, is_required: true } }

fn worth(worth: Worth, take entry: College) -> College { College { ..entry, worth } }

test "the limit on risk trades a reach for a safety" {
  sheet = one_scenario([college(50, [60]), college(50, [60]), college(50, [90])])

  expect advise(sheet, Limits { budget: 100, max_risk: 16 }) == :apply_to([true, true, false])
  expect advise(sheet, Limits { budget: 100, max_risk: 15.99 }) == :apply_to([true, false, true])
  expect advise(sheet, Limits { budget: 100, max_risk: 3.99 }) == :too_risky([true, false, true])
}

test "a college that reacts differently beats a likelier one that reacts alike" {
  sheet = Worksheet {
    scenarios: model.scenarios_of([60, 40]),
    colleges: [college(50, [100, 0]), college(50, [100, 0]), college(50, [30, 30])],
  }

  expect advise(sheet, Limits { budget: 100, max_risk: 100 }) == :apply_to([true, false, true])
}

test "a budget can be spent to the cent, and no further" {
  sheet = one_scenario([college(50.01, [50]), college(50, [50])])

  expect advise(sheet, Limits { budget: 100.01, max_risk: 100 }) == :apply_to([true, true])
  expect advise(sheet, Limits { budget: 100, max_risk: 100 }) == :apply_to([true, false])
  expect advise(sheet, Limits { budget: 0, max_risk: 100 }) == :apply_to([false, false])
  expect advise(sheet, Limits { budget: 0, max_risk: 99.99 }) == :too_risky([false, false])
}

test "a required college is kept even if it's hopeless" {
  sheet = one_scenario([college(50, [100]), required(college(60, [0]))])

  expect advise(sheet, Limits { budget: 60, max_risk: 100 }) == :apply_to([false, true])
  expect advise(sheet, Limits { budget: 59.99, max_risk: 100 }) == :committed_cost_too_much(60)
}

test "the amount that's too much is that of all the required colleges, and no others" {
  sheet =
    one_scenario([required(college(60.01, [10])), college(7, [50]), required(college(45, [90]))])

  expect advise(sheet, Limits { budget: 50, max_risk: 0 }) == :committed_cost_too_much(105.01)
}

test "a college with any status is kept, and its fee counts once" {
  sent = College {
    name: "Sent",
    fee: 60,
    is_required: each(false, true),
    status: each(Status.all),
    prospects: [Prospect { admit: 50, aid: 50 }],
  }

  sheet = one_scenario([college(50, [100]), sent])

  expect advise(sheet, Limits { budget: 110, max_risk: 100 }) == :apply_to([true, true])
  expect advise(sheet, Limits { budget: 109.99, max_risk: 100 }) == :apply_to([false, true])
  expect advise(sheet, Limits { budget: 59.99, max_risk: 100 }) == :committed_cost_too_much(60)
}

test "the limit on risk goes by the exact new chances" {
  // The denial leaves a third and two thirds, so the last college's risk is exactly 25%.
  denied = College { ..college(60, [60, 20]), status: :denied }
  sheet = Worksheet {
    scenarios: model.scenarios_of([50, 50]),
    colleges: [denied, college(50, [100, 50]), college(50, [85, 70])],
  }

  expect advise(sheet, Limits { budget: 110, max_risk: 25 }) == :apply_to([true, false, true])
  expect advise(sheet, Limits { budget: 110, max_risk: 24.99 }) == :too_risky([true, false, true])
}

test "a college that can't change the outcome is left out, even if it's free" {
  sheet = one_scenario([college(0, [0]), college(50, [100]), college(0, [90]), college(10, [90])])

  expect advise(sheet, Limits { budget: 500, max_risk: 0 })
    == :apply_to([false, true, false, false])
}

test "free colleges that make no affordable offer don't slow the search" {
  // Each of the last two is the better one in some scenario, so the bounds can't settle it early.
  sheet = Worksheet {
    scenarios: model.scenarios_of([50, 50]),
    colleges: List.filled(30, college(0, [0, 0])) + [college(50, [90, 20]), college(50, [70, 60])],
  }

  expect advise(sheet, Limits { budget: 50, max_risk: 100 })
    == :apply_to(List.filled(30, false) + [true, false])
}

fn any_chance(edit rng: random.Rng) -> Percent { Percent.units(rng.below(10_001)) }

// The first scenario is settled by a college that's sure in it, and the last never happens. So a
// college can't change the outcome if it never admits, or never gives aid, in the two between.
test "colleges that can't change the outcome change neither the advice nor the wait" (seed: u64) {
  var rng = random.new(seed)
  scenarios = model.scenarios_of([20, 40, 40, 0])
  sure = required(college(0, [100, 0, 0, 0]))
  useful = List.filled_by(4, _ => college(50, List.filled_by(4, _ => any_chance(edit rng))))
  useless = List.filled_by(40, _ => College {
    ..college(Dollars.units(rng.below(2)), []),
    prospects: List.filled_by(4, s => {
      var prospect = Prospect { admit: any_chance(edit rng), aid: any_chance(edit rng) }
      if s is 1 | 2 {
        if rng.below(2) == 0 { prospect.admit = 0 } else { prospect.aid = 0 }
      }

      prospect
    }),
  })

  limits = Limits { budget: 125, max_risk: any_chance(edit rng) }
  left_out = List.filled(useless.size, false)
  expected: Advice = match advise(Worksheet { scenarios, colleges: [sure] + useful }, limits) {
    :apply_to(picks) => :apply_to([true] + left_out + picks[1..])
    :too_risky(picks) => :too_risky([true] + left_out + picks[1..])
    :committed_cost_too_much(_) => panic("the required college is free")
    :too_many_committed(_) => panic("there's no cap")
  }

  expect advise(Worksheet { scenarios, colleges: [sure] + useless + useful }, limits) == expected
}

test "of two lists with the same expected place, the safer wins, and then the cheaper" {
  // Alone, each of these leaves the student at place 2 on average.
  (reach, safety) = (college(40, [50]), college(50, [100]))
  limits = Limits { budget: 50, max_risk: 100 }
  expect advise(one_scenario([reach, safety]), limits) == :apply_to([false, true])

  // The required college at the end takes all the risk away.
  sheet = one_scenario([reach, safety, required(college(0, [100]))])
  expect advise(sheet, limits) == :apply_to([true, false, true])
}

test "worths decide between a likely first choice and a certain second" {
  (second, picks) = each((90, [false, true]), (50, [true, false]))
  colleges = [worth(100, college(60, [51])), worth(Worth(second), college(60, [100]))]
  limits = Limits { budget: 60, max_risk: 100 }

  expect advise(one_scenario(colleges), limits) == :apply_to(picks)
  expect advise(one_scenario(colleges + [worth(1, college(0, [0]))]), limits)
    == :apply_to(picks + [false])
}

test "of two lists with the same expected worth, the safer wins, then the cheaper and the shorter" {
  limits = Limits { budget: 50, max_risk: 100 }
  safer = [worth(80, college(40, [50])), worth(40, college(50, [100]))]
  expect advise(one_scenario(safer), limits) == :apply_to([false, true])

  // Together, the first two are as likely as the third.
  half = worth(70, college(25, [50]))
  expect advise(one_scenario([half, half, worth(70, college(50, [75]))]), limits)
    == :apply_to([false, false, true])
  expect advise(
    one_scenario([half, College { ..half, fee: 24 }, worth(70, college(50, [75]))]),
    limits,
  ) == :apply_to([true, true, false])
}

test "free colleges above a certain one of equal worth don't slow the search" {
  var rng = random.new(each(0..4))
  free = List.filled_by(39, _ => college(0, List.filled_by(3, _ => any_chance(edit rng))))
  sheet = Worksheet {
    scenarios: model.scenarios_of([25, 50, 25]),
    colleges: (free + [college(63.5, [100, 100, 100])]).map(entry => worth(50, entry)),
  }

  expect advise(sheet, Limits { budget: 800, max_risk: 100 })
    == :apply_to(List.filled(39, false) + [true])
}

test "free colleges above an offer in hand of equal worth don't slow the search" {
  var rng = random.new(each(0..4))
  free = List.filled_by(39, _ => college(0, List.filled_by(3, _ => any_chance(edit rng))))
  in_hand = College { ..college(63.5, [10, 20, 30]), status: :affordable }
  sheet = Worksheet {
    scenarios: model.scenarios_of([25, 50, 25]),
    colleges: (free + [in_hand]).map(entry => worth(50, entry)),
  }

  expect advise(sheet, Limits { budget: 800, max_risk: 100 })
    == :apply_to(List.filled(39, false) + [true])
}

test "of colleges that are just alike, the cheapest and then the highest-ranked are picked" {
  // Each kind favors a different scenario, so the bounds can't settle it early.
  kinds = [worth(50, college(50, [30, 10])), worth(50, college(50, [10, 30]))]
  var colleges = List.filled_by(40, at => kinds[at % 2])
  colleges[39].fee = 49.99
  sheet = Worksheet { scenarios: model.scenarios_of([50, 50]), colleges }

  expect advise(sheet, Limits { budget: 800, max_risk: 100 })
    == :apply_to(List.filled(15, true) + List.filled(24, false) + [true])
}

test "colleges that only differ in a scenario that's ruled out don't slow the search" {
  // The denial leaves the last two scenarios, and each kind of college favors a different one.
  denied = College { ..college(50, [100, 50, 50]), status: :denied }
  others = List.filled_by(40, at => {
    college(50, [Percent.units(100 * at)] + if at % 2 == 0 { [30, 10] } else { [10, 30] })
  })

  sheet = Worksheet {
    scenarios: model.scenarios_of([50, 25, 25]),
    colleges: ([denied] + others).map(entry => worth(50, entry)),
  }

  expect advise(sheet, Limits { budget: 850, max_risk: 100 })
    == :apply_to(List.filled(17, true) + List.filled(24, false))
}

fn capped(cap: Size, budget: Dollars, max_risk: Percent = 100) -> Limits {
  Limits { budget, max_risk, max_colleges: nat(cap) }
}

test "free colleges count toward the cap, which the safest list keeps to as well" {
  sheet = one_scenario([college(0, [60]), college(0, [60]), college(0, [90])])

  expect advise(sheet, capped(3, 0)) == :apply_to([true, true, true])
  expect advise(sheet, capped(2, 0, max_risk: 16)) == :apply_to([true, true, false])
  expect advise(sheet, capped(2, 0, max_risk: 15.99)) == :apply_to([true, false, true])
  expect advise(sheet, capped(2, 0, max_risk: 3.99)) == :too_risky([true, false, true])
}

test "a college that's required or has a status counts once toward the cap" {
  sent = College {
    name: "Sent",
    fee: 60,
    is_required: each(false, true),
    status: each(Status.all),
    prospects: [Prospect { admit: 50, aid: 50 }],
  }

  sheet = one_scenario([college(0, [100]), sent, required(college(0, [10]))])

  expect advise(sheet, capped(3, 60)) == :apply_to([true, true, true])
  expect advise(sheet, capped(2, 60)) == :apply_to([false, true, true])
  expect advise(sheet, capped(1, 60)) == :too_many_committed(2)
  expect advise(sheet, capped(1, 59.99)) == :committed_cost_too_much(60)
}

// Checks the advice against every list that there is.
fn check_advice(sheet: Worksheet, limits: Limits, chances_of: fn([Bool]) -> List<Nat>) {
  lists = model.lists_within(sheet, limits.budget, limits.max_colleges)
  match advise(sheet, limits) {
    :committed_cost_too_much(_) | :too_many_committed(_) => { expect lists.is_empty() }
    :too_risky(safest) => {
      expect lists.has(safest)
      least_risk = chances_of(safest)[0]
      for rival in lists {
        chances = chances_of(rival)
        expect not model.is_within_limit(chances, limits.max_risk)
        expect chances[0].compare(least_risk) >= 0
      }
    }
    :apply_to(picks) => {
      expect lists.has(picks)
      expect model.is_within_limit(chances_of(picks), limits.max_risk)
      chosen = model.verdict(sheet, picks, chances_of(picks))
      for rival in lists {
        chances = chances_of(rival)
        if model.is_within_limit(chances, limits.max_risk) {
          expect not model.verdict(sheet, rival, chances).is_better_than(chosen)
        }
      }
    }
  }
}

type Steps = Int where 0 <= it <= 12
type Cap = Int where 1 <= it <= 6

// A generated worksheet with limits to try on it.
data Trial {
  seed: u64,
  cuts: [Estimate; 2],
  sketches: List<Sketch>,
  steps: Steps,
  risk: Estimate,
  cap: Cap,
}

fn Trial.sheet(self, kind: Kind, most_colleges: Size) -> Worksheet {
  var rng = random.new(@seed)
  sample_files.as_kind(edit rng, kind, model.sketched(@cuts, @sketches.first_items(most_colleges)))
}

fn Trial.limits(self, cap: Size? = none) -> Limits {
  Limits {
    budget: Dollars.units(@steps * 2_500),
    max_risk: @risk.percent(),
    max_colleges: cap.map(most => nat(most)),
  }
}

test "the advice matches the model" (seed: u64) {
  var rng = sample_files.each_rng(seed, 20)
  college_count = min(rng.below(7), 5)
  sheet = sample_files.round_sheet(edit rng, college_count, each(Kind.all))
  limits = Limits {
    budget: Dollars.units(rng.below(13) * 2_500),
    max_risk: sample_files.any_estimate(edit rng).percent(),
    max_colleges: each(none, nat(1 + rng.below(6))),
  }

  check_advice(sheet, limits, picks => model.destinations(sheet, picks))
}

test "a cap of at least the number of colleges changes no advice" (trial: Trial) {
  sheet = trial.sheet(each(Kind.all), most_colleges: 8)
  ample_cap = sheet.colleges.size + trial.cap % 3
  expect advise(sheet, trial.limits(ample_cap)) == advise(sheet, trial.limits())
}

test "with worths, a college that can't make an affordable offer changes no suggestion" (
  trial: Trial,
  extra: Sketch,
) {
  var rng = random.new(trial.seed)
  var all = copy trial.sketches.first_items(8)
  var hopeless = Sketch { ..extra, need: 0 }
  for s in 0..3 {
    if rng.below(2) == 0 { hopeless.admit[s] = :nil } else { hopeless.aid[s] = :nil }
  }

  at = rng.below(all.size + 1)
  all.insert(at, hopeless)
  var longer = sample_files.as_kind(edit rng, each(:worths, :both), model.sketched(trial.cuts, all))
  longer.colleges[at].status = none
  sheet = Worksheet { ..longer, colleges: longer.colleges[..at] + longer.colleges[at + 1..] }
  limits = trial.limits()

  // Both lists are judged on the longer worksheet, so that their chances have the same whole.
  judged = match (advise(sheet, limits), advise(longer, limits)) {
    (:apply_to(a), :apply_to(b)) => [a[..at] + [false] + a[at..], b].map(picks => {
      verdict = model.verdict(longer, picks, odds.destinations(longer, picks).parts)
      (verdict.worth, verdict.risk, verdict.cents)
    })
    (a, b) => {
      expect a is not :apply_to(_) and b is not :apply_to(_)
      return
    }
  }

  expect judged[0] == judged[1]
}

// Harder colleges are ranked higher, and every college likes a stronger application more.
fn realistic(edit rng: random.Rng, size: Size, fee_step: Int) -> Worksheet {
  var colleges = List<College>()
  for at in 0..size {
    typical = 500 + at * 7_000 / size + rng.below(1_500)
    prospects = List.filled_by(3, scenario => Prospect {
      admit: Percent.units(typical * (scenario + 1) / 3 + rng.below(1_000)),
      aid: Percent.units(4_000 + rng.below(6_001)),
    })

    fee = Dollars.units(rng.below(9_000) / fee_step * fee_step)
    colleges.push(College { name: "College", fee, is_required: rng.below(10) == 0, prospects })
  }

  Worksheet { scenarios: model.scenarios_of([25, 50, 25]), colleges }
}

// These are too long for the model, so each list's chances come from `odds`, which the model
// checks. Fees in odd cents make the bounds count money in coarse steps.
test "skipping drafts loses no better list" {
  var rng = random.new(each(0..12)), sheet = realistic(edit rng, 10, each(1, 500))
  limits = Limits {
    budget: Dollars.units(10_000 + rng.below(20_000)),
    max_risk: Percent.units(500 + rng.below(2_000)),
  }

  sheet = sample_files.as_kind(edit rng, each(Kind.all), sheet)
  check_advice(sheet, limits, picks => odds.destinations(sheet, picks).parts)
}

// Sometimes the budget is what runs out, sometimes the cap, and sometimes both.
test "with a cap, skipping drafts loses no better list" {
  var rng = random.new(each(0..24)), sheet = realistic(edit rng, 10, each(1, 500))
  limits = capped(
    2 + rng.below(6),
    Dollars.units(10_000 + rng.below(30_000)),
    Percent.units(1_000 + rng.below(3_000)),
  )

  sheet = sample_files.as_kind(edit rng, each(:plain, :worths), sheet)
  check_advice(sheet, limits, picks => odds.destinations(sheet, picks).parts)
}

test "lining up equal worths and skipping twins loses no better list" (
  trial: Trial,
  patterns: [Sketch; 3],
) {
  var rng = random.new(trial.seed)
  sketches = List.filled_by(7, _ => Sketch {
    ..patterns[rng.below(3)],
    fee: model.SmallFee(rng.below(5)),
    need: model.Eighth(rng.below(8)),
  })

  sheet = sample_files.as_kind(edit rng, each(:worths, :both), model.sketched(trial.cuts, sketches))
  for limits in [trial.limits(), trial.limits(trial.cap)] {
    check_advice(sheet, limits, picks => odds.destinations(sheet, picks).parts)
  }
}

// The list's risk, rounded up to the nearest limit that can be set.
fn limit_met_by(sheet: Worksheet, picks: [Bool]) -> Int {
  chances = odds.destinations(sheet, picks).parts
  List
    .filled_by(certain, units => units)
    .partition_point(units => not model.is_within_limit(chances, Percent.units(units)))
}

// The search is slowest where the limit on risk can't be met, or only just can.
test "any 40 colleges in tiers are searched quickly, at limits around their lowest risk" {
  var rng = random.new(each(0..20))
  var sheet = sample_files.tiers(edit rng, each([9, 28, 3], [30, 5, 5], [6, 30, 4], [14, 13, 13]))
  if rng.below(2) == 0 { sheet = sample_files.as_kind(edit rng, :worths, sheet) }
  choices = [capped(12, 100, 0), capped(12, 100_000, 0), Limits { budget: 700, max_risk: 0 }]
  limits = choices[rng.below(3)]

  :too_risky(safest) = advise(sheet, limits) else panic("no college is certain")
  lowest = limit_met_by(sheet, safest)
  for units in [lowest - 1, lowest, lowest + 1 + rng.below(lowest)] {
    advice = advise(sheet, Limits { ..limits, max_risk: Percent.units(min(units, certain)) })
    if units < lowest {
      expect advice == :too_risky(safest)
    } else {
      expect advice is :apply_to(picks) and limit_met_by(sheet, picks) <= units
    }
  }
}

// Copies of a few colleges make many ties, and tiers make many lists that nearly tie.
test "precedents change no advice, even where lists tie" (
  seed: u64,
  cuts: [Estimate; 2],
  patterns: [Sketch; 3],
  slots: Cap,
  steps: Steps,
) {
  var rng = random.new(seed)
  var sheet = if rng.below(2) == 0 {
    model.sketched(cuts, List.filled_by(10, _ => patterns[rng.below(3)]))
  } else {
    sample_files.tiers(edit rng, [4, 4, 2])
  }

  sheet = sample_files.as_kind(edit rng, each(Kind.all), sheet)
  lined_up = Lineup.of(sheet)
  left = Allowance { money: Dollars.units(steps * 5_000), slots }
  safest = Search.new(lined_up, left, 0)
  lowest = limit_met_by(safest.sheet, safest.best_list(0).picks)

  for units in [0, lowest, lowest + rng.below(lowest + 1)] {
    search = Search.new(lined_up, left, Percent.units(min(units, certain)))
    without_precedents = search.best_list(0)
    for capacity in [1, max_precedents] { expect search.best_list(capacity) == without_precedents }
  }
}
