import random
import ./model { Estimate, Sketch, college }
import ./sample_files
import ./worksheet { College, Status }

// Each chance in hundredths of a percent, for cases where that's exact.
fn Distribution.in_units(self) -> List<u64> {
  @parts.map(part => {
    division = part.mul(nat(10_000)).div_rem(@whole) else panic("the whole isn't 0")
    if not division.remainder.is_zero() { panic("the chance has more places") }
    division.quotient.to_u64() else panic("a chance is at most 1")
  })
}

test "ten colleges that react alike are no safer than one" {
  sheet = Worksheet {
    scenarios: model.scenarios_of([30, 70]),
    colleges: List.filled(10, college(50, [100, 0])),
  }

  expect destinations(sheet, [true; 10]).in_units() == [7_000, 3_000, 0, 0, 0, 0, 0, 0, 0, 0, 0]
}

test "an offer that can't be afforded passes the student on to the next choice" {
  var first = college(50, [50])
  first.prospects[0].aid = 40
  sheet = Worksheet { scenarios: model.scenarios_of([100]), colleges: [first, college(50, [75])] }

  expect destinations(sheet, [true, true]).in_units() == [2_000, 2_000, 6_000]
  expect destinations(sheet, [false, true]).in_units() == [2_500, 0, 7_500]
  expect destinations(sheet, [false, false]).in_units() == [10_000, 0, 0]
}

test "destinations match the model" (cuts: [Estimate; 2], sketches: List<Sketch>, skipped: u8) {
  sheet = model.sketched(cuts, sketches.first_items(5))
  picks = model.picks_of(Int(~skipped), sheet.colleges.size)
  found = destinations(sheet, picks)

  expect found.parts == model.destinations(sheet, picks)
  expect model.total(found.parts) == found.whole
}

test "offers are counted with and without those that can't be afforded" {
  var first = college(50, [100, 50])
  first.prospects[0].aid = 50
  sheet = Worksheet {
    scenarios: model.scenarios_of([40, 60]),
    colleges: [first, college(50, [100, 0])],
  }

  expect offer_counts(sheet, [true, true], :admitted).in_units() == [3_000, 3_000, 4_000]
  expect offer_counts(sheet, [true, true], :affordable).in_units() == [3_000, 5_000, 2_000]
}

test "offer counts match the model" (cuts: [Estimate; 2], sketches: List<Sketch>, skipped: u8) {
  sheet = model.sketched(cuts, sketches.first_items(5))
  picks = model.picks_of(Int(~skipped), sheet.colleges.size)

  expect offer_counts(sheet, picks, :admitted).parts
    == model.tally(sheet, picks, decisions => decisions.count(each => each != :no_offer))
  expect offer_counts(sheet, picks, :affordable).parts
    == model.tally(sheet, picks, decisions => decisions.count(each => each == :affordable))
}

test "colleges that react alike would look safer if they were taken as unrelated" {
  sheet = Worksheet {
    scenarios: model.scenarios_of([30, 70]),
    colleges: List.filled(4, college(50, [100, 0])),
  }

  expect if_unrelated(sheet, [true, true, true, true]).in_units() == [2_401, 7_599]
  expect if_unrelated(sheet, [true, false, true, false]).in_units() == [4_900, 5_100]
}

test "with one sure scenario, decisions really are unrelated" (
  sketches: List<Sketch>,
  skipped: u8,
) {
  sheet = model.sketched([:nil, :sure], sketches.first_items(8))
  picks = model.picks_of(Int(~skipped), sheet.colleges.size)
  real = destinations(sheet, picks)
  unrelated = if_unrelated(sheet, picks)

  expect real.parts[0].mul(unrelated.whole) == unrelated.parts[0].mul(real.whole)
}

test "what a status tells is certain, and it reweighs the scenarios" {
  (status, good, admitted, affordable) = each(
    (Status.applied, 5_000, 5_000, 3_000),
    (Status.denied, 2_500, 0, 0),
    (Status.admitted, 7_500, 10_000, 6_000),
    (Status.affordable, 8_750, 10_000, 10_000),
    (Status.unaffordable, 5_625, 10_000, 0),
  )

  prospects: List<Prospect> = [Prospect { admit: 75, aid: 70 }, Prospect { admit: 25, aid: 30 }]
  sheet = Worksheet {
    scenarios: model.scenarios_of([50, 50]),
    colleges: [College { ..college(50, []), status, prospects }],
  }

  expect results.scenario_chances(sheet).in_units()[0] == good
  expect offer_counts(sheet, [true], :admitted).in_units()[1] == admitted
  expect destinations(sheet, [true]).in_units()[1] == affordable
  expect if_unrelated(sheet, [true]).in_units()[1] == affordable
}

// `joint` has the chance of each outcome and the results together.
fn Distribution.follows_from(self, joint: [Nat]) -> Bool {
  @parts.map(part => part.mul(model.total(joint))) == joint.map(part => part.mul(@whole))
}

test "with statuses, each chance is that of the outcome and the results, over that of the results" (
  seed: u64,
  cuts: [Estimate; 2],
  sketches: List<Sketch>,
  skipped: u8,
) {
  var rng = random.new(seed)
  sheet = sample_files.as_kind(edit rng, :statuses, model.sketched(cuts, sketches.first_items(5)))
  picks = model.picks_of(Int(~skipped), sheet.colleges.size)
  admitted = model.tally(sheet, picks, decisions => decisions.count(one => one != :no_offer))
  affordable = model.tally(sheet, picks, decisions => decisions.count(one => one == :affordable))

  expect not model.total(admitted).is_zero()
  expect destinations(sheet, picks).follows_from(model.destinations(sheet, picks))
  expect offer_counts(sheet, picks, :admitted).follows_from(admitted)
  expect offer_counts(sheet, picks, :affordable).follows_from(affordable)
}
