// What the search remembers of the drafts that it has explored. Among similar colleges, a great
// many drafts are nearly alike, and the bounds can't tell them apart. But what came of one says
// what could come of another that's no safer, since the same picks can finish them both.
part of search

// Comparing a draft with more than this many takes longer than it saves. The number never changes
// what's found.
const max_precedents = 128

// All that matters about a draft, when it comes to finishing it. `risks` has its running risks up
// the ladder, and `drop` is its total so far, out of the same whole as a score's.
data Footing { picks: List<Bool>, slots: Size, spare: Dollars, risks: List<Nat>, drop: Nat }

// A draft that has been explored. No way of finishing it beats `bound`.
data Precedent { footing: Footing, bound: Score }

// Has the latest precedents, up to `capacity`, for each number of decided colleges and of slots.
type Memory { capacity: Size, latest: Map<(Size, Size), List<Precedent>> = Map() }

fn Search.footing(self, draft: Draft) -> Footing {
  remaining = @sheet.colleges.size - draft.picks.size
  var drop = Nat.zero()
  for stretch in draft.stretches { drop = drop.add(stretch.drop) }

  Footing {
    picks: draft.picks,
    slots: draft.slots,
    spare: draft.score.spare,
    risks: @ladder.running_risks(draft.stretches, remaining),
    drop: drop.mul(@budget_bounds.tails[remaining].whole),
  }
}

fn Footing.key(self) -> (Size, Size) { (@picks.size, @slots) }

fn Memory.add(edit self, take precedent: Precedent) {
  edit alike = @latest.get_or_insert(precedent.footing.key(), [])
  alike.push(precedent)
  if alike.size > @capacity { _ = alike.remove(0) }
}

// Returns a bound for the draft that doesn't beat the leader, if some precedent gives one.
fn Memory.rule_out(self, footing: Footing, leader: Score) -> Score? {
  alike = try @latest.get(footing.key())
  for precedent in reverse alike {
    if precedent.bound_for(footing) is some(bound) and not bound.beats(leader) { return bound }
  }

  none
}

// Returns none if the other draft has more money left, or may be the safer one. Otherwise, with the
// same picks to finish them, it ends up no safer, and adds no less to its drop.
fn Precedent.bound_for(self, other: Footing) -> Score? {
  if other.spare > @footing.spare { return none }
  for at, risk in other.risks {
    if risk.compare(@footing.risks[at]) < 0 { return none }
  }

  drop = @bound.drop.add(other.drop).checked_sub(@footing.drop)
    else panic("a bound includes the drop so far")
  Score { ..@bound, drop }
}
