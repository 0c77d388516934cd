// What the search remembers of the drafts that it has explored. Among similar colleges, a great
// many drafts are nearly alike, and the bounds can't tell them apart. But what came of one says
// what could come of another that's no safer, since the same picks can finish them both.
part of search

// Comparing a draft with more than this many takes longer than it saves. The number never changes
// what's found.
const max_precedents = 128

// All that matters about a draft, when it comes to finishing it. `risks` has its running risks up
// the ladder, and `drop` is its total so far, out of the same whole as a score's.
data Footing { picks: List<Bool>, left: Allowance, risks: List<Nat>, drop: Nat }

// A draft that has been explored. No way of finishing it beats `bound`.
data Precedent { footing: Footing, bound: Score }

// Has the latest precedents, up to `capacity`, for each number of decided colleges and of slots.
type Memory { capacity: Size, latest: Map<(Size, Size), List<Precedent>> = Map() }

fn Search.footing(self, draft: Draft) -> Footing {
  proved require @is_sound(draft)
  claim result.is_for(self) and result.picks == draft.picks

  remaining = @sheet.colleges.size - draft.picks.size
  var drop = Nat.zero()
  for scenario, stretch in draft.stretches {
    invariant drop.value()
      == range_list(0, scenario).sum(s => meaning.drop_so_far(@sheet, draft.picks, s))

    drop = drop.add(stretch.drop)
  }

  Footing {
    picks: draft.picks,
    left: draft.left,
    risks: @ladder.running_risks(@sheet, draft.picks, draft.stretches),
    drop: drop.mul(@wholes[remaining]),
  }
}

fn Footing.key(self) -> (Size, Size) { (@picks.size, @left.slots) }

fn Memory.add(edit self, take precedent: Precedent) {
  claim every search: Search {
    if (old self).is_for(search) and (old precedent).is_for(search) { @is_for(search) }
  }

  edit alike = @latest.get_or_insert(precedent.footing.key(), [])
  alike.push(precedent)
  if alike.size > @capacity { _ = alike.remove(0) }
}

// Returns a bound for the draft that doesn't beat the leader, if some precedent gives one.
fn Search.rule_out(self, footing: Footing, leader: Score, memory: Memory) -> Score? {
  proved require footing.is_for(self) and memory.is_for(self)
  claim if result is some(bound) {
    @none_beats(footing.picks, bound) and not bound.standing().beats(leader.standing())
  }

  alike = try memory.latest.get(footing.key())
  for precedent in reverse alike {
    if @bound_from(precedent, footing) is some(bound) and not bound.beats(leader) { return bound }
  }

  none
}

// Returns none if the other draft has more money left, or may be the safer one. Otherwise, with the
// same picks to finish them, it ends up no safer, and adds no less to its drop.
fn Search.bound_from(self, precedent: Precedent, other: Footing) -> Score? {
  proved require precedent.is_for(self) and other.is_for(self)
  proved require precedent.footing.key() == other.key()
  claim if result is some(bound) { @none_beats(other.picks, bound) }

  known = precedent.footing
  if other.left.money > known.left.money { return none }
  for rung, risk in other.risks {
    if risk.compare(known.risks[rung]) < 0 { return none }
  }

  drop = precedent.bound.drop.add(other.drop).checked_sub(known.drop)
    else panic("a bound includes the drop so far")
  bound = Score { ..precedent.bound, drop }
  prove every rival: List<Bool> {
    if @allows(rival) and other.picks.is_prefix_of(rival) {
      not @standing(rival).beats(bound.standing())
    }
  } by {
    bound_carries(self, precedent, other, bound, rival)
  }

  bound
}
