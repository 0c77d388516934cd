// Why a precedent's bound holds for a draft that's no safer.
part of search

spec fn Footing.is_for(self, search: Search) -> Bool {
  search.can_start(@picks, @left)
    and @drop.value() == ladder.total_drop_so_far(search.sheet, @picks)
    and @risks.size == search.ladder.scenarios.size
    and every rung, risk in @risks {
      risk.value() == search.ladder.running_risk(search.sheet, @picks, rung)
    }
}

spec fn Precedent.is_for(self, search: Search) -> Bool {
  @footing.is_for(search) and search.none_beats(@footing.picks, @bound)
}

spec fn Memory.is_for(self, search: Search) -> Bool {
  every key, alike in @latest {
    every precedent in alike { precedent.is_for(search) and precedent.footing.key() == key }
  }
}

// A list that starts as `other` does would be allowed with the precedent's start too, and then it
// couldn't beat the precedent's bound.
proof fn bound_carries(
  search: Search,
  precedent: Precedent,
  other: Footing,
  bound: Score,
  rival: [Bool],
) {
  spec known = precedent.footing

  require precedent.is_for(search), other.is_for(search)
  require search.ladder.is_as_safe(search.sheet, known.picks, other.picks)
  require other.left.slots == known.left.slots, other.left.money <= known.left.money
  require bound.standing() == Standing {
    ..precedent.bound.standing(),
    drop: precedent.bound.drop.value() + other.drop.value() - known.drop.value(),
  }

  require search.allows(rival), other.picks.is_prefix_of(rival)

  claim not search.standing(rival).beats(bound.standing())

  restart_fits(search, known.picks, other.picks, rival)
  ladder.stays_as_safe(search.ladder, search.sheet, known.picks, other.picks, rival)
}

// A list still fits with the start `a` in place of `b`, if that leaves as many slots and as much
// money.
proof fn restart_fits(search: Search, a: [Bool], b: [Bool], rival: [Bool]) {
  require search.allows(rival), b.is_prefix_of(rival)
  require a.size == b.size, meaning.keeps_committed(search.sheet, a)
  require search.slots_after(a) == search.slots_after(b),
    search.cents_after(a) >= search.cents_after(b)

  spec restarted = a + rival[a.size..]
  claim search.allows(restarted) and search.cents_after(restarted) >= search.cents_after(rival)
  claim restarted.count_of(true) == rival.count_of(true)

  (sheet, at, end) = (search.sheet, a.size, rival.size)
  meaning.same_range(sheet, a, restarted, 0, 0, at)
  meaning.same_range(sheet, b, rival, 0, 0, at)
  meaning.split_fees(sheet, rival, 0, at, end)
  meaning.count_picks(sheet, restarted)
  meaning.count_picks(sheet, rival)
}
