// Why the search finds the best list.
part of search

// A Score in plain numbers.
spec data Standing { excess_risk: Int, drop: Int, risk: Int, spare: Int, applications: Int }

spec fn Standing.beats(self, other: Standing) -> Bool {
  if @excess_risk != other.excess_risk { return @excess_risk < other.excess_risk }
  if @drop != other.drop { return @drop < other.drop }
  if @risk != other.risk { return @risk < other.risk }
  if @spare != other.spare { return @spare > other.spare }
  @applications < other.applications
}

spec fn Score.standing(self) -> Standing {
  Standing {
    excess_risk: @excess_risk.value(),
    drop: @drop.value(),
    risk: @risk.value(),
    spare: @spare.units,
    applications: @applications,
  }
}

// The standing that a finished list deserves.
spec fn Search.standing(self, picks: [Bool]) -> Standing {
  Standing {
    excess_risk: max(meaning.risk(@sheet, picks) - @max_risk.value(), 0),
    drop: meaning.drop(@sheet, picks),
    risk: meaning.risk(@sheet, picks),
    spare: @left_after(picks),
    applications: picks.count_of(true),
  }
}

spec fn Search.left_after(self, picks: [Bool]) -> Int {
  @spare.units - meaning.optional_fees(@sheet, picks, 0, picks.size)
}

spec fn Search.allows(self, picks: [Bool]) -> Bool {
  picks.size == @sheet.colleges.size
    and meaning.keeps_required(@sheet, picks)
    and @left_after(picks) >= 0
}

spec fn Search.can_start(self, start: [Bool], left: Int) -> Bool {
  meaning.keeps_required(@sheet, start) and left == @left_after(start)
}

// No list that starts with these picks beats the score.
spec fn Search.none_beats(self, start: [Bool], score: Score) -> Bool {
  every rival: List<Bool> {
    if @allows(rival) and start.is_prefix_of(rival) { not @standing(rival).beats(score.standing()) }
  }
}

spec fn Search.is_sound(self, draft: Draft) -> Bool {
  @can_start(draft.picks, draft.score.spare.units)
    and describe(draft.stretches, @sheet, draft.picks)
    and @none_beats(draft.picks, draft.score)
    and (draft.picks.size < @sheet.colleges.size or @is_finished(draft))
}

spec fn Search.is_finished(self, draft: Draft) -> Bool {
  @allows(draft.picks) and draft.score.standing() == @standing(draft.picks)
}

proof fn fees_of_required(sheet: Worksheet, required: [Bool], to: Int) {
  require required.size == sheet.colleges.size, 0 <= to <= required.size
  require every at in 0..required.size { required[at] == sheet.colleges[at].is_required }
  decreases to
  claim meaning.fees(sheet, required, to)
    == sheet.colleges[..to].sum(college => if college.is_required { college.fee.units } else { 0 })

  if to > 0 { fees_of_required(sheet, required, to - 1) }
}

proof fn fees_are_required_and_optional(
  sheet: Worksheet,
  required: [Bool],
  picks: [Bool],
  to: Int,
) {
  require required.size == sheet.colleges.size
  require every at in 0..required.size { required[at] == sheet.colleges[at].is_required }
  require meaning.keeps_required(sheet, picks), 0 <= to <= picks.size
  decreases to
  claim meaning.fees(sheet, picks, to)
    == meaning.fees(sheet, required, to) + meaning.optional_fees(sheet, picks, 0, to)

  if to > 0 {
    fees_are_required_and_optional(sheet, required, picks, to - 1)
  }
}

// A list that starts with these picks either leaves out the next college, which then isn't
// required, or has it and can pay for it.
proof fn next_college_is_decided(search: Search, start: [Bool], left: Int) {
  require search.can_start(start, left), start.size < search.sheet.colleges.size
  claim every rival: List<Bool> {
    if search.allows(rival) and start.is_prefix_of(rival) {
      ((start + [false]).is_prefix_of(rival) and not search.sheet.colleges[start.size].is_required)
        or ((start + [true]).is_prefix_of(rival)
          and meaning.optional_fee(search.sheet, start.size) <= left)
    }
  }
}
