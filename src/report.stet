// The text that the command prints.
import printf
import unicode
import ./odds
import ./percentages { Precision }
import ./search { Advice, Limits }
import ./summary { Summary }
import ./worksheet { Worksheet }

// The chances if the student applies to every college on the worksheet.
pub fn whole_list(sheet: Worksheet, precision: Precision) -> Text {
  all = List.filled(sheet.colleges.size, true)
  list_section("Whole list", Summary.of(sheet, all, precision), precision)
}

// The suggested list with its chances, or the reason that there's none.
pub fn suggestion(sheet: Worksheet, limits: Limits, advice: Advice, precision: Precision) -> Text {
  match advice {
    :apply_to(picks) =>
      list_section("Suggested list", Summary.of(sheet, picks, precision), precision)
    :required_cost_too_much(fees) => """
      No list can meet the limits.
      The required colleges alone cost ${fees}, and the budget is ${limits.budget}.

      """
    :too_risky(safest) => {
      risk = percentages.texts(odds.destinations(sheet, safest), precision)[0]
      """
        No list can meet the limits.
        Within ${limits.budget}, the chance of no affordable offer can't get down to {limits.max_risk}%.
        The lowest that it gets is {risk}, with {names(sheet, safest)}.

        """
    }
  }
}

fn names(sheet: Worksheet, picks: [Bool]) -> Text {
  var picked = List<Text>()
  for at, college in sheet.colleges {
    if picks[at] { picked.push(printf.replace_control_chars(college.name)) }
  }

  if picked.is_empty() { "no applications" } else { picked.join("; ") }
}

fn list_section(title: Str, list: Summary, precision: Precision) -> Text {
  """
    {title}: {list.destinations.size.with_noun("college", "colleges")}, ${list.fees} in fees
    Chance of at least one affordable offer: {list.at_least_one}
    If decisions were unrelated, it would be: {list.if_unrelated}

    {destination_table(list, precision)}
    {offer_table(list, precision)}
    """
}

fn destination_table(list: Summary, precision: Precision) -> Text {
  var rows: List<List<Text>> = [["Choice", "Best affordable offer", "Fee", "Chance"]]
  for row in list.destinations {
    college = row.college
    name = if college.is_required { "{college.name} (required)" } else { college.name }
    rows.push(["{row.choice}", name, "${college.fee}", row.chance])
  }

  rows.push(["", "No affordable offer", "", list.no_offer])
  unicode.format_table(rows, [:right, :left, :right, alignment(precision)])
}

fn offer_table(list: Summary, precision: Precision) -> Text {
  var rows: List<List<Text>> = [["Number", "Offers", "Affordable offers"]]
  for count, admitted in list.admitted { rows.push(["{count}", admitted, list.affordable[count]]) }

  unicode.format_table(rows, [:right, alignment(precision), alignment(precision)])
}

// Exact chances differ in length, and their leading digits matter most.
table alignment(precision: Precision) -> unicode.Align {
  :two_places => :right
  :exact      => :left
}
