// The text that the command prints.
import big { Nat }
import unicode
import ./figures
import ./meaning
import ./odds
import ./percentages { Precision }
import ./search { Advice, Limits }
import ./summary { ScenarioColumns, Summary }
import ./worksheet { College, Dollars, Worksheet }

// How the results have changed each scenario's chance.
pub fn scenario_table(sheet: Worksheet, precision: Precision) -> Text {
  columns = ScenarioColumns.of(sheet, precision)
  var rows: List<List<Text>> = [["Scenario", "Before", "Now"]]
  for s, scenario in sheet.scenarios {
    rows.push([scenario.name, columns.before[s], columns.now[s]])
  }

  unicode.format_table(rows, [:left, alignment(precision), alignment(precision)])
}

// The chances if the student applies to every college on the worksheet.
pub fn whole_list(sheet: Worksheet, precision: Precision) -> Text {
  all = List.filled(sheet.colleges.size, true)
  list_section("Whole list", Summary.of(sheet, all, precision), sheet.has_statuses(), precision)
}

// The suggested list with its chances, or the reason that there's none.
pub fn suggestion(sheet: Worksheet, limits: Limits, advice: Advice, precision: Precision) -> Text {
  proved require match advice {
    :apply_to(picks) =>
      search.fits(sheet, limits, picks) and search.is_safe_enough(sheet, limits, picks)
    :committed_cost_too_much(fees) =>
      fees.units == meaning.committed_fees(sheet) and fees > limits.budget
    :too_many_committed(count) =>
      count == meaning.committed_count(sheet) and not search.is_within_cap(limits, count)
    :too_risky(safest) =>
      search.fits(sheet, limits, safest) and not search.is_safe_enough(sheet, limits, safest)
  }

  // A list is only laid out if its own rows and figures keep to the limits.
  claim before list_section(_, list, _, _) { keeps_limits(list, sheet, limits) }

  match advice {
    :apply_to(picks) => {
      list = suggested(sheet, limits, picks, precision)
      list_section("Suggested list", list, sheet.has_statuses(), precision)
    }
    :committed_cost_too_much(fees) => {
      """
        No list can meet the limits.
        The {committed_colleges(sheet)} cost ${fees}, and the budget is ${limits.budget}.

        """
    }
    :too_many_committed(count) => {
      cap = limits.max_colleges else panic("only a cap makes them too many")
      """
        No list can meet the limits.
        The {committed_colleges(sheet)} number {count}, and the cap is {cap_text(cap)}.

        """
    }
    :too_risky(safest) => {
      risk = lowest_risk(sheet, limits, safest, precision)
      and_cap = if limits.max_colleges is some(cap) { " and {cap_text(cap)}" } else { "" }
      has_required = sheet.colleges.any(college => college.is_required)
      condition = if has_required { ", and with every required college" } else { "" }
      """
        No list can meet the limits.
        Within ${limits.budget}{and_cap}{condition}, the chance of no affordable offer can't get down to {limits.max_risk}%.
        The lowest that it gets is {risk}, with {names(sheet, safest)}.

        """
    }
  }
}

fn committed_colleges(sheet: Worksheet) -> Text {
  if sheet.has_statuses() {
    "colleges that are required or already applied to"
  } else {
    "required colleges alone"
  }
}

fn cap_text(cap: Nat) -> Text {
  if cap.to_u64() == 1 { "1 college" } else { "{cap} colleges" }
}

// What the student would check: the fees add up to no more than the budget, there are no more rows
// than the cap, each college that's required or has been applied to has a row, and the figure for
// no affordable offer isn't above the limit.
spec fn keeps_limits(list: Summary, sheet: Worksheet, limits: Limits) -> Bool {
  whole = meaning.whole(sheet)
  list.destinations.sum(row => row.college.fee.units) <= limits.budget.units
    and not (limits.max_colleges is some(cap) and list.destinations.size > cap.value())
    and (every at, college in sheet.colleges {
      (not college.is_required and college.status is none)
        or any row in list.destinations { row.choice == at + 1 and row.college == college }
    })
    and figures.face_value(list.no_offer, whole) <= limits.max_risk.units * whole
}

fn suggested(sheet: Worksheet, limits: Limits, picks: [Bool], precision: Precision) -> Summary {
  proved require search.fits(sheet, limits, picks) and search.is_safe_enough(sheet, limits, picks)
  claim keeps_limits(result, sheet, limits)

  list = Summary.of(sheet, picks, precision)
  spec whole = meaning.whole(sheet)
  prove figures.face_value(list.no_offer, whole) <= limits.max_risk.units * whole
  prove every at in 0..picks.size {
    not picks[at] or list.destinations.map(row => row.choice - 1).has(at)
  }

  // Without these two steps, the proof needs the longer search.
  prove every at in 0..picks.size {
    not picks[at] or any row in list.destinations { row.choice == at + 1 }
  }

  prove every at, college in sheet.colleges {
    not picks[at]
      or any row in list.destinations { row.choice == at + 1 and row.college == college }
  }

  list
}

fn lowest_risk(sheet: Worksheet, limits: Limits, safest: [Bool], precision: Precision) -> Text {
  proved require safest.size == sheet.colleges.size
    and not search.is_safe_enough(sheet, limits, safest)
  spec whole = meaning.whole(sheet)
  claim figures.shows(result, meaning.risk(sheet, safest), whole, precision)

  // Rounding never makes it look as if the list met the limit after all.
  claim figures.face_value(result, whole) > limits.max_risk.units * whole

  percentages.texts(odds.destinations(sheet, safest), precision)[0]
}

fn names(sheet: Worksheet, picks: [Bool]) -> Text {
  var picked = List<Text>()
  for at, college in sheet.colleges {
    if picks[at] { picked.push(college.name) }
  }

  if picked.is_empty() { "no applications" } else { picked.join("; ") }
}

fn list_section(title: Str, list: Summary, has_statuses: Bool, precision: Precision) -> Text {
  var heading = count_line(title, list.destinations.size, list.fees)
  if has_statuses {
    heading += "\n" + count_line("Still to send", list.unsent.count, list.unsent.fees)
  }

  """
    {heading}
    Chance of at least one affordable offer: {list.at_least_one}
    If decisions were unrelated, it would be: {list.if_unrelated}

    {destination_table(list, precision)}
    {offer_table(list, precision)}
    """
}

fn count_line(title: Str, count: Size, fees: Dollars) -> Text {
  "{title}: {count.with_noun("college", "colleges")}, ${fees} in fees"
}

fn label(college: College) -> Text {
  if college.status is some(status) { return "{college.name} ({status.name})" }
  if college.is_required { "{college.name} (required)" } else { college.name }
}

fn destination_table(list: Summary, precision: Precision) -> Text {
  var rows: List<List<Text>> = [["Choice", "Best affordable offer", "Fee", "Chance"]]
  for row in list.destinations {
    rows.push(["{row.choice}", label(row.college), "${row.college.fee}", row.chance])
  }

  rows.push(["", "No affordable offer", "", list.no_offer])
  unicode.format_table(rows, [:right, :left, :right, alignment(precision)])
}

fn offer_table(list: Summary, precision: Precision) -> Text {
  var rows: List<List<Text>> = [["Number", "Offers", "Affordable offers"]]
  for count, admitted in list.admitted { rows.push(["{count}", admitted, list.affordable[count]]) }

  unicode.format_table(rows, [:right, alignment(precision), alignment(precision)])
}

// Exact chances differ in length, and their leading digits matter most.
table alignment(precision: Precision) -> unicode.Align {
  :two_places => :right
  :exact      => :left
}
