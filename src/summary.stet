// All that's printed about the scenarios and about one list of applications, with each chance
// already written out. The rules about the page are proved here, so that src/report.stet only has
// to lay it out.
import big { power }
import ./figures { shows, face_value }
import ./meaning
import ./odds { Distribution, Offers, nat }
import ./percentages { Precision }
import ./results
import ./worksheet { College, Dollars, Worksheet, certain }

// Each scenario's chance as it was entered, and given the results, in the worksheet's order.
pub data ScenarioColumns { before: List<Text>, now: List<Text> }

pub fn ScenarioColumns.of(sheet: Worksheet, precision: Precision) -> ScenarioColumns {
  spec whole = meaning.total_weight(sheet)
  claim result.before.size == sheet.scenarios.size and result.now.size == sheet.scenarios.size
  claim every s, text in result.before { shows(text, meaning.prior(sheet, s), certain, precision) }
  claim every s, text in result.now { shows(text, meaning.weight(sheet, s), whole, precision) }

  // Both columns total 100%.
  claim result.before.sum(text => face_value(text, certain)) == certain * certain
  claim result.now.sum(text => face_value(text, whole)) == certain * whole

  entered = Distribution.of(sheet.scenarios.map(scenario => nat(scenario.chance.units)))
  prove entered.whole.value() == certain
  ScenarioColumns {
    before: percentages.texts(entered, precision, is_risk_first: false),
    now: percentages.texts(results.scenario_chances(sheet), precision, is_risk_first: false),
  }
}

// `choice` is 1 for the student's first choice.
pub data Destination { choice: Size, college: College, chance: Text }

// The applications on a list that are still to be sent.
pub data Unsent { count: Size, fees: Dollars }

// Entry k of `admitted` and of `affordable` is the chance of exactly k such offers.
pub data Summary {
  fees: Dollars,
  unsent: Unsent,
  at_least_one: Text,
  if_unrelated: Text,
  destinations: List<Destination>,
  no_offer: Text,
  admitted: List<Text>,
  affordable: List<Text>,
}

pub fn Summary.of(sheet: Worksheet, picks: [Bool], precision: Precision) -> Summary {
  require picks.size == sheet.colleges.size
  spec whole = meaning.whole(sheet)
  spec risk = meaning.risk(sheet, picks)

  // The picks each have a row, and the fee at the top is the total of those in the rows.
  claim lists_picks(result.destinations, sheet, picks, precision)
  claim result.destinations.size == picks.count_of(true)
  claim result.fees.units == meaning.fees(sheet, picks, picks.size)
  claim result.fees.units == result.destinations.sum(row => row.college.fee.units)

  // What's still to send is the rows that have no status.
  claim result.unsent.count == result.destinations.count(row => row.college.status is none)
  claim result.unsent.fees.units == result.destinations.sum(row => if row.college.status is none {
    row.college.fee.units
  } else {
    0
  })

  // The destinations total 100%, though the colleges that weren't picked are left out.
  claim result.destinations.sum(row => face_value(row.chance, whole))
      + face_value(result.no_offer, whole)
    == certain * whole

  // The risk is never understated, and reads the same wherever it's printed.
  claim shows(result.no_offer, risk, whole, precision)
  claim face_value(result.no_offer, whole) == figures.cautious(risk, whole, precision)
  claim face_value(result.affordable[0], whole) == face_value(result.no_offer, whole)
  claim shows(result.at_least_one, whole - risk, whole, precision)
  claim face_value(result.at_least_one, whole) + face_value(result.no_offer, whole)
    == certain * whole

  claim counts_offers(result.admitted, sheet, picks, :admitted, precision)
  claim counts_offers(result.affordable, sheet, picks, :affordable, precision)

  spec unrelated_whole = power(meaning.overall_whole(sheet), picks.size)
  claim shows(
    result.if_unrelated,
    unrelated_whole - meaning.unrelated_risk(sheet, picks, picks.size),
    unrelated_whole,
    precision,
  )

  destinations = odds.destinations(sheet, picks)
  chances = percentages.texts(destinations, precision)

  // No chance is lost with the rows that are left out.
  prove every at in 0..picks.size { picks[at] or meaning.ends_at(sheet, picks, at) == 0 }

  rows = picked_rows(sheet, picks, chances)
  Summary {
    fees: sheet.fees(picks),
    unsent: Unsent.among(rows),
    at_least_one: percentages.text_of_rest(destinations, precision),
    if_unrelated: percentages.text_of_rest(odds.if_unrelated(sheet, picks), precision),
    destinations: rows,
    no_offer: chances[0],
    admitted: offer_column(sheet, picks, :admitted, precision),
    affordable: offer_column(sheet, picks, :affordable, precision),
  }
}

// There's a row for each pick and no other college, in the student's order, with its own chance.
pub spec fn lists_picks(
  rows: [Destination],
  sheet: Worksheet,
  picks: [Bool],
  precision: Precision,
) -> Bool {
  rows.map(row => row.choice - 1) == range_list(0, picks.size).filter(at => picks.get(at) == true)
    and every row in rows {
      sheet.colleges.get(row.choice - 1) == row.college
        and shows(
          row.chance,
          meaning.ends_at(sheet, picks, row.choice - 1),
          meaning.whole(sheet),
          precision,
        )
    }
}

// The column has the chance of each number of offers up to the number of picks, and totals 100%.
// The chance of none is never understated.
pub spec fn counts_offers(
  column: [Text],
  sheet: Worksheet,
  picks: [Bool],
  offers: Offers,
  precision: Precision,
) -> Bool {
  whole = meaning.whole(sheet)
  column.size == picks.count_of(true) + 1
    and (every count, text in column {
      shows(text, meaning.gets(sheet, picks, offers, count), whole, precision)
    })
    and column.sum(text => face_value(text, whole)) == certain * whole
    and face_value(column[0], whole)
      == figures.cautious(meaning.gets(sheet, picks, offers, 0), whole, precision)
}

// `chances` has the text for no offer, and then one for each college on the worksheet.
fn picked_rows(sheet: Worksheet, picks: [Bool], chances: [Text]) -> List<Destination> {
  spec whole = meaning.whole(sheet)
  proved require picks.size == sheet.colleges.size and chances.size == picks.size + 1
  proved require every at in 0..picks.size { picks[at] or face_value(chances[at + 1], whole) == 0 }
  claim result.map(row => row.choice - 1)
    == range_list(0, picks.size).filter(at => picks.get(at) == true)
  claim every row in result {
    sheet.colleges.get(row.choice - 1) == row.college and chances.get(row.choice) == row.chance
  }

  claim result.size == picks.count_of(true)
  claim result.sum(row => row.college.fee.units) == meaning.fees(sheet, picks, picks.size)
  claim result.sum(row => face_value(row.chance, whole)) + face_value(chances[0], whole)
    == chances.sum(text => face_value(text, whole))

  var rows = List<Destination>()
  for at, college in sheet.colleges {
    invariant rows.size == picks[..at].count_of(true)
    invariant rows.sum(row => row.college.fee.units) == meaning.fees(sheet, picks, at)
    invariant rows.sum(row => face_value(row.chance, whole)) + face_value(chances[0], whole)
      == chances[..at + 1].sum(text => face_value(text, whole))

    if picks[at] {
      rows.push(Destination { choice: at + 1, college, chance: chances[at + 1] })
    }
  }

  rows
}

fn Unsent.among(rows: [Destination]) -> Unsent {
  var unsent = Unsent { count: 0, fees: 0 }
  for row in rows {
    if row.college.status is none {
      unsent.count += 1
      unsent.fees += row.college.fee
    }
  }

  unsent
}

fn offer_column(
  sheet: Worksheet,
  picks: [Bool],
  offers: Offers,
  precision: Precision,
) -> List<Text> {
  require picks.size == sheet.colleges.size
  claim counts_offers(result, sheet, picks, offers, precision)
  claim if offers == :affordable {
    meaning.gets(sheet, picks, offers, 0) == meaning.risk(sheet, picks)
  }

  spec whole = meaning.whole(sheet)
  chances = percentages.texts(odds.offer_counts(sheet, picks, offers), precision)
  applications = picks.count(is_picked => is_picked)
  prove applications == picks.count_of(true)
  prove chances[applications + 1..].sum(text => face_value(text, whole)) == 0
  chances[..applications + 1]
}
