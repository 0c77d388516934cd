// The text that the command prints.
import printf
import unicode
import ./odds { Distribution }
import ./percentages { Precision }
import ./search { Advice, Limits }
import ./worksheet { Worksheet }

// The chances if the student applies to every college on the worksheet.
pub fn whole_list(sheet: Worksheet, precision: Precision) -> Text {
  list_section("Whole list", sheet, List.filled(sheet.colleges.size, true), precision)
}

// The suggested list with its chances, or the reason that there's none.
pub fn suggestion(sheet: Worksheet, limits: Limits, advice: Advice, precision: Precision) -> Text {
  match advice {
    :apply_to(picks) => list_section("Suggested list", sheet, picks, precision)
    :required_cost_too_much(fees) => """
      No list can meet the limits.
      The required colleges alone cost ${fees}, and the budget is ${limits.budget}.

      """
    :too_risky(safest) => {
      risk = percentages.texts(odds.destinations(sheet, safest), precision)[0]
      """
        No list can meet the limits.
        Within ${limits.budget}, the chance of no affordable offer can't get down to {limits.max_risk}%.
        The lowest that it gets is {risk}, with {names(sheet, safest)}.

        """
    }
  }
}

fn names(sheet: Worksheet, picks: [Bool]) -> Text {
  var picked = List<Text>()
  for at, college in sheet.colleges {
    if picks[at] { picked.push(printf.replace_control_chars(college.name)) }
  }

  if picked.is_empty() { "no applications" } else { picked.join("; ") }
}

fn list_section(title: Str, sheet: Worksheet, picks: [Bool], precision: Precision) -> Text {
  destinations = odds.destinations(sheet, picks)
  applications = picks.count(is_picked => is_picked).with_noun("college", "colleges")
  at_least_one = percentages.text_of_rest(destinations, precision)
  if_unrelated = percentages.text_of_rest(odds.if_unrelated(sheet, picks), precision)

  """
    {title}: {applications}, ${sheet.fees(picks)} in fees
    Chance of at least one affordable offer: {at_least_one}
    If decisions were unrelated, it would be: {if_unrelated}

    {destination_table(sheet, picks, destinations, precision)}
    {offer_table(sheet, picks, precision)}
    """
}

fn destination_table(
  sheet: Worksheet,
  picks: [Bool],
  destinations: Distribution,
  precision: Precision,
) -> Text {
  chances = percentages.texts(destinations, precision)
  var rows: List<List<Text>> = [["Choice", "Best affordable offer", "Fee", "Chance"]]
  for at, college in sheet.colleges {
    if not picks[at] { continue }
    name = if college.is_required { "{college.name} (required)" } else { college.name }
    rows.push(["{at + 1}", name, "${college.fee}", chances[at + 1]])
  }

  rows.push(["", "No affordable offer", "", chances[0]])
  unicode.format_table(rows, [:right, :left, :right, alignment(precision)])
}

fn offer_table(sheet: Worksheet, picks: [Bool], precision: Precision) -> Text {
  admitted = percentages.texts(odds.offer_counts(sheet, picks, :admitted), precision)
  affordable = percentages.texts(odds.offer_counts(sheet, picks, :affordable), precision)
  var rows: List<List<Text>> = [["Number", "Offers", "Affordable offers"]]
  for count in 0..=picks.count(is_picked => is_picked) {
    rows.push(["{count}", admitted[count], affordable[count]])
  }

  unicode.format_table(rows, [:right, alignment(precision), alignment(precision)])
}

// Exact chances differ in length, and their leading digits matter most.
table alignment(precision: Precision) -> unicode.Align {
  :two_places => :right
  :exact      => :left
}
