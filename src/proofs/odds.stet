// Why the chances of the numbers of offers, and the figure for unrelated decisions, agree with the
// risk.
part of odds

proof fn zero_offers_in(sheet: Worksheet, picks: [Bool], offers: Offers, s: Int, to: Int) {
  decreases to
  claim meaning.exactly(sheet, picks, offers, s, 0, to) <= meaning.all_miss(sheet, picks, s, 0, to)
  claim if offers == :affordable {
    meaning.exactly(sheet, picks, offers, s, 0, to) == meaning.all_miss(sheet, picks, s, 0, to)
  }

  if to > 0 { zero_offers_in(sheet, picks, offers, s, to - 1) }
}

proof fn zero_offers(sheet: Worksheet, picks: [Bool], offers: Offers) {
  claim meaning.gets(sheet, picks, offers, 0) <= meaning.risk(sheet, picks)
  claim if offers == :affordable {
    meaning.gets(sheet, picks, offers, 0) == meaning.risk(sheet, picks)
  }

  end = sheet.colleges.size
  prove every s in meaning.all_scenarios(sheet) {
    no_offers = meaning.weight(sheet, s) * meaning.exactly(sheet, picks, offers, s, 0, end)
    unplaced = meaning.weight(sheet, s) * meaning.all_miss(sheet, picks, s, 0, end)
    no_offers <= unplaced and (offers != :affordable or no_offers == unplaced)
  } by {
    zero_offers_in(sheet, picks, offers, s, end)
  }
}

proof fn too_many_offers_in(
  sheet: Worksheet,
  picks: [Bool],
  offers: Offers,
  s: Int,
  count: Int,
  to: Int,
) {
  require 0 <= to <= picks.size, count > picks[..to].count_of(true)
  decreases to
  claim meaning.exactly(sheet, picks, offers, s, count, to) == 0

  if to > 0 {
    too_many_offers_in(sheet, picks, offers, s, count, to - 1)
    if picks[to - 1] {
      too_many_offers_in(sheet, picks, offers, s, count - 1, to - 1)
    }
  }
}

proof fn too_many_offers(sheet: Worksheet, picks: [Bool], offers: Offers, count: Int) {
  require picks.size == sheet.colleges.size, count > picks.count_of(true)
  claim meaning.gets(sheet, picks, offers, count) == 0

  prove every s in meaning.all_scenarios(sheet) {
    meaning.exactly(sheet, picks, offers, s, count, sheet.colleges.size) == 0
  } by {
    too_many_offers_in(sheet, picks, offers, s, count, sheet.colleges.size)
  }
}

proof fn one_scenario_is_unrelated(sheet: Worksheet, picks: [Bool], to: Int) {
  require sheet.scenarios.size == 1, to >= 0
  decreases to
  claim meaning.unrelated_risk(sheet, picks, to)
    == power(meaning.total_weight(sheet), to) * meaning.all_miss(sheet, picks, 0, 0, to)
  claim power(meaning.overall_whole(sheet), to)
    == power(meaning.total_weight(sheet), to) * power(per_college, to)

  if to > 0 {
    one_scenario_is_unrelated(sheet, picks, to - 1)
    prove meaning.overall_hit(sheet, picks, to - 1)
      == meaning.total_weight(sheet) * meaning.hit(sheet, picks, 0, to - 1)
  }
}
