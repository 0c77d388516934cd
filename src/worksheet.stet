// What a counselor enters: the scenarios, and the colleges with their chances under each.
import ./meaning

pub type Percentage = Decimal(2)
pub type Percent = Percentage where 0 <= it <= 100

pub type Money = Decimal(2)
pub type Dollars = Money where 0 <= it

// The units of a Percent that's certain.
pub const certain = 10_000

// What one college decides is two Percents multiplied, so its chances are out of this.
pub const per_college = certain * certain

pub type CollegeChance = Int where 0 <= it <= per_college

// One way that the application may be received, by all the colleges alike.
pub data Scenario { name: Text, chance: Percent }

// A college's chances in one scenario. `aid` is the chance that an offer, once made, is affordable.
pub data Prospect { admit: Percent, aid: Percent }

pub fn Prospect.affordable_offer(self) -> CollegeChance { @admit.units * @aid.units }

// How good it would be to end up at a college, where no affordable offer is worth 0.
pub type Worth = Int where 1 <= it <= 100

// The difference between one worth and the next.
pub type Gap = Int where 0 <= it <= 100

// What has come of an application that's been sent. With `admitted`, the aid isn't known yet.
pub type Status = applied | denied | admitted | affordable | unaffordable

// `name` is ready to print. `prospects` has the estimates as they were entered, with an entry for
// each scenario, in the worksheet's order.
pub data College {
  name: Text,
  fee: Dollars,
  is_required: Bool,
  worth: Worth? = none,
  status: Status? = none,
  prospects: List<Prospect>,
}

// The college's chances in a scenario, where what's known is certain.
pub fn College.prospect_now(self, scenario: Size) -> Prospect {
  estimate = @prospects[scenario]
  match @status else :applied {
    :applied => estimate
    :denied => Prospect { ..estimate, admit: 0 }
    :admitted => Prospect { ..estimate, admit: 100 }
    :affordable => Prospect { admit: 100, aid: 100 }
    :unaffordable => Prospect { admit: 100, aid: 0 }
  }
}

// Either all the colleges have a worth or none does, and worths never rise down the ranking.
pub fn College.can_follow(self, above: College) -> Bool {
  match (@worth, above.worth) {
    (some(own), some(higher)) => own <= higher
    (none, none) => true
    else => false
  }
}

// The college is on every list, because it's required or has been applied to.
pub fn College.is_committed(self) -> Bool { @is_required or @status is not none }

// What picking this college adds to the fees, once those of all the committed ones are set aside.
pub fn College.extra_fee(self) -> Dollars {
  if @is_committed() { 0 } else { @fee }
}

// The same for the number of colleges on the list.
pub fn College.extra_slots(self) -> Size {
  if @is_committed() { 0 } else { 1 }
}

// The colleges are in the student's order, with the first choice first. A list of applications is
// written as `picks`, which has a Bool for each of them.
pub data Worksheet { scenarios: List<Scenario>, colleges: List<College> }
  where scenarios.sum(scenario => scenario.chance.units) == certain
    and (every college in colleges { college.prospects.size == scenarios.size })
    and every at in 1..colleges.size { colleges[at].can_follow(colleges[at - 1]) }

pub fn Worksheet.has_statuses(self) -> Bool { @colleges.any(college => college.status is not none) }

// The chance that the college at `at` gives no affordable offer, which is sure if it isn't picked.
pub fn Worksheet.miss(self, scenario: Size, at: Size, is_picked: Bool) -> CollegeChance {
  if not is_picked { return per_college }
  per_college - @colleges[at].prospect_now(scenario).affordable_offer()
}

// How much the student loses by ending up one step below the college at `at`, which after the last
// college is with no offer. Without worths, every step is the same.
pub fn Worksheet.gap(self, at: Size) -> Gap {
  claim result == meaning.gap(self, at)

  worth = @colleges[at].worth else return 1
  next = @colleges.get(at + 1) else return worth
  worth - (next.worth else panic("every college has a worth"))
}

pub fn Worksheet.fees(self, picks: [Bool]) -> Dollars {
  claim result.units == meaning.fees(self, picks, picks.size)

  var total: Dollars = 0
  for at, is_picked in picks {
    if is_picked { total += @colleges[at].fee }
  }

  total
}

pub fn Worksheet.committed_fees(self) -> Dollars {
  claim result.units == meaning.committed_fees(self)

  @fees(@colleges.map(college => college.is_committed()))
}

pub fn Worksheet.committed_count(self) -> Size {
  claim result == meaning.committed_count(self)

  @colleges.count(college => college.is_committed())
}
