// Worksheets for tests, and a slow model that's written from the spec. The model lists every way
// that the decisions can fall, and shares no arithmetic with the program.
import big { Nat }
import ./worksheet { College, Dollars, Percent, Prospect, Scenario, Status, Worksheet }

// Round chances make ties and certainties common.
pub type Estimate = nil | half | sure | exactly(Percent)

pub fn Estimate.percent(self) -> Percent {
  match self {
    :nil => 0
    :half => 50
    :sure => 100
    :exactly(percent) => percent
  }
}

pub type SmallFee = Int where 0 <= it <= 4
pub type Eighth = Int where 0 <= it <= 7

// A generated college, with estimates for three scenarios. One in eight is required.
pub data Sketch { fee: SmallFee, need: Eighth, admit: [Estimate; 3], aid: [Estimate; 3] }

// The two cuts split 100% among three scenarios.
pub fn sketched(cuts: [Estimate; 2], sketches: [Sketch]) -> Worksheet {
  low = min(cuts[0].percent(), cuts[1].percent())
  high = max(cuts[0].percent(), cuts[1].percent())
  var colleges = List<College>()
  for at, sketch in sketches {
    colleges.push(College {
      name: "College {at + 1}",
      fee: Dollars.units(sketch.fee * 2_500),
      is_required: sketch.need == 5,
      prospects: List.filled_by(3, s => {
        Prospect { admit: sketch.admit[s].percent(), aid: sketch.aid[s].percent() }
      }),
    })
  }

  Worksheet { scenarios: scenarios_of([low, high - low, 100 - high]), colleges }
}

pub fn scenarios_of(chances: [Percent]) -> List<Scenario> {
  List.filled_by(chances.size, at => Scenario { name: "s{at}", chance: chances[at] })
}

// An optional college that's always affordable, with an admission chance for each scenario.
pub fn college(fee: Dollars, admit: [Percent]) -> College {
  College {
    name: "College",
    fee,
    is_required: false,
    prospects: admit.map(chance => Prospect { admit: chance, aid: 100 }),
  }
}

// The list whose picks are the bits of a number.
pub fn picks_of(bits: Int, size: Size) -> List<Bool> {
  List.filled_by(size, at => ((bits >> at) & 1) == 1)
}

pub type Decision = no_offer | too_costly | affordable

data World { scenario: Size, decisions: List<Decision>, chance: Nat }

pub fn times(chance: Nat, factor: Int) -> Nat { chance.mul(Nat.from_u64(u64(factor))) }

pub fn agrees(status: Status?, decision: Decision) -> Bool {
  match status {
    none | some(:applied) => true
    some(:denied) => decision == :no_offer
    some(:admitted) => decision != :no_offer
    some(:affordable) => decision == :affordable
    some(:unaffordable) => decision == :too_costly
  }
}

// Each decision with its chance, out of 100,000,000.
pub fn ways_to_decide(prospect: Prospect) -> List<(Decision, Int)> {
  (admit, aid) = (prospect.admit.units, prospect.aid.units)
  [
    (:no_offer, (10_000 - admit) * 10_000),
    (:too_costly, admit * (10_000 - aid)),
    (:affordable, admit * aid),
  ]
}

// The worlds that agree with the results, each with the chance that the estimates give it. So they
// total the chance of the results. A college that isn't picked still tells its result, but its
// offer doesn't count.
fn worlds(sheet: Worksheet, picks: [Bool]) -> List<World> {
  var all = List<World>()
  for s, scenario in sheet.scenarios {
    var found: List<World> = [
      World { scenario: s, decisions: [], chance: Nat.from_u64(u64(scenario.chance.units)) },
    ]
    for at, entry in sheet.colleges {
      var ways = ways_to_decide(entry.prospects[s])
      ways.retain(((decision, _)) => agrees(entry.status, decision))
      if not picks[at] { ways = [(:no_offer, ways.sum(((_, chance)) => chance))] }

      found = found.flat_map(world => ways.map(((decision, chance)) => {
        World {
          ..world,
          decisions: world.decisions + [decision],
          chance: times(world.chance, chance),
        }
      }))
    }

    all.append(found)
  }

  all
}

// The chance of each outcome, from 0 to the number of colleges.
pub fn tally(sheet: Worksheet, picks: [Bool], outcome_of: fn([Decision]) -> Int) -> List<Nat> {
  var chances = List.filled(sheet.colleges.size + 1, Nat.zero())
  for world in worlds(sheet, picks) {
    outcome = outcome_of(world.decisions)
    chances[outcome] = chances[outcome].add(world.chance)
  }

  chances
}

// The chance of each scenario and the results together.
pub fn scenario_chances(sheet: Worksheet) -> List<Nat> {
  var chances = List.filled(sheet.scenarios.size, Nat.zero())
  for world in worlds(sheet, List.filled(sheet.colleges.size, false)) {
    chances[world.scenario] = chances[world.scenario].add(world.chance)
  }

  chances
}

pub fn destinations(sheet: Worksheet, picks: [Bool]) -> List<Nat> {
  tally(sheet, picks, decisions => if decisions.find(:affordable) is some(at) { at + 1 } else { 0 })
}

pub fn total(parts: [Nat]) -> Nat {
  var sum = Nat.zero()
  for part in parts { sum = sum.add(part) }
  sum
}

// What the spec judges a list by. `place` is the expected place in the student's ranking, where no
// affordable offer comes one below the last college. `worth` is the expected worth, and it's none
// if the colleges have no worths.
pub data Verdict { risk: Nat, worth: Nat?, place: Nat, cents: Int, applications: Int }

pub fn verdict(sheet: Worksheet, picks: [Bool], chances: [Nat]) -> Verdict {
  var place = times(chances[0], picks.size + 1), cents = 0, applications = 0
  var worth: Nat? = none
  for at, entry in sheet.colleges {
    place = place.add(times(chances[at + 1], at + 1))
    if entry.worth is some(given) {
      worth = times(chances[at + 1], given).add(worth else Nat.zero())
    }

    if picks[at] {
      cents += entry.fee.units
      applications += 1
    }
  }

  Verdict { risk: chances[0], worth, place, cents, applications }
}

pub fn Verdict.is_better_than(self, other: Verdict) -> Bool {
  order = if @worth is some(own) and other.worth is some(rival) {
    rival.compare(own)
  } else {
    @place.compare(other.place)
  }

  (order, @risk.compare(other.risk), @cents, @applications)
    < (0, 0, other.cents, other.applications)
}

pub fn is_within_limit(chances: [Nat], max_risk: Percent) -> Bool {
  times(chances[0], 10_000).compare(times(total(chances), max_risk.units)) <= 0
}

// Every list that has the required colleges and those with a status, and fits the budget and the
// cap.
pub fn lists_within(sheet: Worksheet, budget: Dollars, cap: Nat?) -> List<List<Bool>> {
  var lists = List<List<Bool>>()
  for bits in 0..(1 << sheet.colleges.size) {
    picks = picks_of(bits, sheet.colleges.size)
    var cents = 0, lacks_one = false
    for at, entry in sheet.colleges {
      is_needed = entry.is_required or entry.status is not none
      if picks[at] { cents += entry.fee.units } else if is_needed { lacks_one = true }
    }

    length = Nat.from_u64(u64(picks.count(is_picked => is_picked)))
    is_too_long = cap is some(most) and length.compare(most) > 0
    if cents <= budget.units and not lacks_one and not is_too_long { lists.push(picks) }
  }

  lists
}
