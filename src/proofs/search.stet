// Why the search finds the best list.
part of search

// A Score in plain numbers.
spec data Standing { excess_risk: Int, drop: Int, risk: Int, spare: Int, applications: Int }

spec fn Standing.beats(self, other: Standing) -> Bool {
  if @excess_risk != other.excess_risk { return @excess_risk < other.excess_risk }
  if @drop != other.drop { return @drop < other.drop }
  if @risk != other.risk { return @risk < other.risk }
  if @spare != other.spare { return @spare > other.spare }
  @applications < other.applications
}

spec fn Score.standing(self) -> Standing {
  Standing {
    excess_risk: @excess_risk.value(),
    drop: @drop.value(),
    risk: @risk.value(),
    spare: @spare.units,
    applications: @applications,
  }
}

// The standing that a finished list deserves.
spec fn Search.standing(self, picks: [Bool]) -> Standing {
  Standing {
    excess_risk: max(meaning.risk(@sheet, picks) * certain - @max_risk.value(), 0),
    drop: meaning.drop(@sheet, picks),
    risk: meaning.risk(@sheet, picks),
    spare: @cents_after(picks),
    applications: picks.count_of(true),
  }
}

spec fn Search.cents_after(self, picks: [Bool]) -> Int {
  @allowance.money.units - meaning.optional_fees(@sheet, picks, 0, picks.size)
}

spec fn Search.slots_after(self, picks: [Bool]) -> Int {
  @allowance.slots - meaning.optional_slots(@sheet, picks, 0, picks.size)
}

spec fn Search.allows(self, picks: [Bool]) -> Bool {
  picks.size == @sheet.colleges.size
    and meaning.keeps_committed(@sheet, picks)
    and @cents_after(picks) >= 0
    and @slots_after(picks) >= 0
}

spec fn Search.can_start(self, start: [Bool], left: Allowance) -> Bool {
  meaning.keeps_committed(@sheet, start)
    and left.money.units == @cents_after(start)
    and left.slots == @slots_after(start)
}

// No list that starts with these picks beats the score.
spec fn Search.none_beats(self, start: [Bool], score: Score) -> Bool {
  every rival: List<Bool> {
    if @allows(rival) and start.is_prefix_of(rival) { not @standing(rival).beats(score.standing()) }
  }
}

spec fn Search.is_sound(self, draft: Draft) -> Bool {
  @can_start(draft.picks, draft.left)
    and describe(draft.stretches, @sheet, draft.picks)
    and @none_beats(draft.picks, draft.score)
    and (draft.picks.size < @sheet.colleges.size or @is_finished(draft))
}

spec fn Search.is_finished(self, draft: Draft) -> Bool {
  @allows(draft.picks) and draft.score.standing() == @standing(draft.picks)
}

// A list's fees and length are those of the committed colleges, plus those of its optional picks.
proof fn committed_come_first(sheet: Worksheet) {
  claim every rival: List<Bool> {
    if rival.size == sheet.colleges.size and meaning.keeps_committed(sheet, rival) {
      meaning.fees(sheet, rival, rival.size)
        == meaning.committed_fees(sheet) + meaning.optional_fees(sheet, rival, 0, rival.size)
    }
  }

  claim every rival: List<Bool> { meaning.length_adds_up(sheet, rival) } by {
    meaning.count_picks(sheet, rival)
  }
}

// The search has the colleges in another order, and goes by its allowance and by drops. It still
// judges every list as the limits and the worksheet do.
proof fn search_judges_alike(sheet: Worksheet, limits: Limits, lined_up: Lineup, search: Search) {
  spec end = sheet.colleges.size
  spec most = if limits.max_colleges is some(cap) { min(cap.value(), end) } else { end }

  require lined_up.stands_for(sheet), search.sheet == lined_up.sheet
  require search.allowance.money.units == limits.budget.units - meaning.committed_fees(sheet)
  require search.allowance.slots == most - meaning.committed_count(sheet)
  require search.max_risk.value() == limits.max_risk.units * meaning.whole(sheet)

  claim every rival: List<Bool> {
    fits(sheet, limits, rival) == search.allows(moved(rival, lined_up.swaps))
  }

  claim every rival: List<Bool> {
    if rival.size == end {
      is_safe_enough(sheet, limits, rival)
        == (search.standing(moved(rival, lined_up.swaps)).excess_risk == 0)
    }
  }

  claim every rival: List<Bool> { meaning.follows_from_drop(sheet, rival) } by {
    meaning.drop_orders_lists(sheet, rival)
  }

  committed_come_first(sheet)
}

// The rest of a list uses no more than its start leaves.
proof fn rest_fits(search: Search, start: [Bool], left: Allowance) {
  require search.can_start(start, left)
  claim every rival: List<Bool> {
    if search.allows(rival) and start.is_prefix_of(rival) {
      outlook.is_within(search.sheet, rival, start.size, left)
    }
  }
}

// A list that starts with these picks either leaves out the next college, which then isn't
// committed, or has it, with the money and a slot for it.
proof fn next_college_is_decided(search: Search, start: [Bool], left: Allowance) {
  require search.can_start(start, left), start.size < search.sheet.colleges.size
  claim every rival: List<Bool> {
    if search.allows(rival) and start.is_prefix_of(rival) {
      ((start + [false]).is_prefix_of(rival)
          and not search.sheet.colleges[start.size].is_committed())
        or ((start + [true]).is_prefix_of(rival)
          and meaning.optional_fee(search.sheet, start.size) <= left.money.units
          and meaning.optional_slot(search.sheet, start.size) <= left.slots)
    }
  }
}

// If the next college changes nothing, a list that has it is no better than the same one without.
proof fn useless_pick_never_wins(search: Search, start: [Bool], stretches: [Stretch]) {
  require start.size < search.sheet.colleges.size,
    not search.sheet.colleges[start.size].is_committed()
  require describe(stretches, search.sheet, start + [true])
  require describe(stretches, search.sheet, start + [false])
  claim every rival: List<Bool> {
    if search.allows(rival) and (start + [true]).is_prefix_of(rival) {
      search.allows(without(rival, start.size))
        and (start + [false]).is_prefix_of(without(rival, start.size))
        and not search.standing(rival).beats(search.standing(without(rival, start.size)))
    }
  } by {
    no_worse_without(search, start, rival, without(rival, start.size), stretches)
  }
}

spec fn without(picks: [Bool], at: Int) -> [Bool] {
  if 0 <= at < picks.size { picks[..at] + [false] + picks[at + 1..] } else { picks }
}

proof fn no_worse_without(
  search: Search,
  start: [Bool],
  rival: [Bool],
  shorter: [Bool],
  stretches: [Stretch],
) {
  require search.allows(rival), (start + [true]).is_prefix_of(rival)
  require shorter == without(rival, start.size),
    not search.sheet.colleges[start.size].is_committed()
  require describe(stretches, search.sheet, start + [true])
  require describe(stretches, search.sheet, start + [false])
  claim search.allows(shorter) and (start + [false]).is_prefix_of(shorter)
  claim not search.standing(rival).beats(search.standing(shorter))

  sheet = search.sheet
  (at, end) = (start.size, rival.size)
  prove meaning.optional_fees(sheet, shorter, 0, end)
      <= meaning.optional_fees(sheet, rival, 0, end) by {
    // The two lists pay the same before this college, and after it.
    meaning.split_fees(sheet, rival, 0, at + 1, end)
  }

  prove every s in meaning.all_scenarios(sheet) {
    meaning.weight(sheet, s) * meaning.all_miss(sheet, rival, s, 0, end)
        == meaning.weight(sheet, s) * meaning.all_miss(sheet, shorter, s, 0, end)
      and meaning.weight(sheet, s) * meaning.passed(sheet, rival, s, 0, end)
        == meaning.weight(sheet, s) * meaning.passed(sheet, shorter, s, 0, end)
  } by {
    meaning.split_at_start(sheet, start + [true], rival, s)
    meaning.split_at_start(sheet, start + [false], shorter, s)
    meaning.same_range(sheet, rival, shorter, s, at + 1, end)
  }

  // So the two tie on both counts, and only their fees and applications can differ.
  prove meaning.risk(sheet, rival) == meaning.risk(sheet, shorter)
    and meaning.drop(sheet, rival) == meaning.drop(sheet, shorter)
}

// A list that has a college's twin in its place is no better than the one that has the college.
proof fn twin_never_wins(search: Search, start: [Bool]) {
  require are_twins(search.sheet, start.size)
  claim every rival: List<Bool> {
    if search.allows(rival) and (start + [false] + [true]).is_prefix_of(rival) {
      traded = rival.swapped(start.size, start.size + 1)
      search.allows(traded)
        and (start + [true]).is_prefix_of(traded)
        and not search.standing(rival).beats(search.standing(traded))
    }
  } by {
    no_worse_traded(search, rival, rival.swapped(start.size, start.size + 1), start.size)
  }
}

spec fn are_twins(sheet: Worksheet, at: Int) -> Bool {
  0 <= at < sheet.colleges.size - 1
    and meaning.gap(sheet, at) == 0
    and not sheet.colleges[at + 1].is_committed()
    and meaning.optional_fee(sheet, at) <= meaning.optional_fee(sheet, at + 1)
    and every s in 0..sheet.scenarios.size {
      meaning.weight(sheet, s) == 0
        or meaning.offer(sheet, s, at) == meaning.offer(sheet, s, at + 1)
    }
}

proof fn no_worse_traded(search: Search, rival: [Bool], traded: [Bool], at: Int) {
  require are_twins(search.sheet, at), search.allows(rival), not rival[at], rival[at + 1]
  require traded == rival.swapped(at, at + 1)
  claim search.allows(traded) and not search.standing(rival).beats(search.standing(traded))

  (sheet, end) = (search.sheet, rival.size)
  meaning.same_chances(sheet, rival, sheet, traded, at)
  meaning.split_fees(sheet, rival, 0, at + 2, end)
  meaning.split_fees(sheet, traded, 0, at + 2, end)
  meaning.count_picks(sheet, rival)
  meaning.count_picks(sheet, traded)
}
