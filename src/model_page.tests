// What the command should print, worked out from the model alone. It's written from README.md and
// NOTES.md, and shares no code with the report or with the program's rounding.
import big { Nat, NatDivision }
import ./model { times }
import ./worksheet { Dollars, Percent, Worksheet }

// A page without its alignment: the cells of a table's row have " | " between them.
pub fn unaligned(page: Str) -> List<Text> {
  page.lines().map(line => {
    line.split_text("  ").filter(cell => not cell.is_empty()).map(cell => cell.trim()).join(" | ")
  })
}

fn has_statuses(sheet: Worksheet) -> Bool {
  not sheet.colleges.all(college => college.status is none)
}

// What comes before the whole list.
pub fn opening(sheet: Worksheet, is_exact: Bool) -> List<Text> {
  if not has_statuses(sheet) { return [] }

  // A first row with no chance keeps the others from being rounded up.
  chances = model.scenario_chances(sheet)
  now = column([Nat.zero()] + chances, model.total(chances), is_exact)[1..]
  var lines: List<Text> = ["Scenario | Before | Now"]
  for s, scenario in sheet.scenarios {
    units = scenario.chance.units
    before = if is_exact {
      exact(Nat.from_u64(u64(units)), Nat.from_u64(10_000))
    } else {
      "{two_places(units)}%"
    }

    lines.push("{scenario.name} | {before} | {now[s]}")
  }

  lines + [""]
}

fn size_and_fees(sheet: Worksheet, picked: [Int]) -> Text {
  cents = picked.sum(at => sheet.colleges[at].fee.units)
  noun = if picked.size == 1 { "college" } else { "colleges" }
  "{picked.size} {noun}, ${two_places(cents)} in fees"
}

pub fn section(title: Str, sheet: Worksheet, picks: [Bool], is_exact: Bool) -> List<Text> {
  picked = List.filled_by(picks.size, at => at).filter(at => picks[at])
  chances = model.destinations(sheet, picks)
  whole = model.total(chances)

  var lines: List<Text> = ["{title}: {size_and_fees(sheet, picked)}"]
  if has_statuses(sheet) {
    unsent = picked.filter(at => sheet.colleges[at].status is none)
    lines.push("Still to send: {size_and_fees(sheet, unsent)}")
  }

  lines += [
    "Chance of at least one affordable offer: {risk_and_rest(chances[0], whole, is_exact)[1]}",
    "If decisions were unrelated, it would be: {unrelated(sheet, picked, is_exact)}",
    "",
    "Choice | Best affordable offer | Fee | Chance",
  ]

  destinations = column([chances[0]] + picked.map(at => chances[at + 1]), whole, is_exact)
  for row, at in picked {
    college = sheet.colleges[at]
    name = college.name + match college.status {
      some(status) => " ({status.name})"
      none => if college.is_required { " (required)" } else { "" }
    }

    lines.push("{at + 1} | {name} | ${two_places(college.fee.units)} | {destinations[row + 1]}")
  }

  lines += ["No affordable offer | {destinations[0]}", "", "Number | Offers | Affordable offers"]
  admitted = model.tally(sheet, picks, decisions => decisions.count(one => one != :no_offer))
  affordable = model.tally(sheet, picks, decisions => decisions.count(one => one == :affordable))
  left = column(admitted[..picked.size + 1], whole, is_exact)
  right = column(affordable[..picked.size + 1], whole, is_exact)
  for count in 0..=picked.size { lines.push("{count} | {left[count]} | {right[count]}") }

  lines
}

// The exit code, and each text that may follow the whole list. There are several if lists tie.
pub fn advice(
  sheet: Worksheet,
  budget: Dollars,
  max_risk: Percent,
  cap: Nat?,
  is_exact: Bool,
) -> (Int, List<List<Text>>) {
  refusal = "No list can meet the limits."
  money = "${two_places(budget.units)}"
  most = cap.map(number => "{number} college{if "{number}" == "1" { "" } else { "s" }}")
  lists =
    model.lists_within(sheet, budget, cap).map(picks => (picks, model.destinations(sheet, picks)))
  if lists.is_empty() {
    needed = sheet.colleges.filter(college => college.is_required or college.status is not none)
    cents = needed.sum(college => college.fee.units)
    subject = if has_statuses(sheet) {
      "The colleges that are required or already applied to"
    } else {
      "The required colleges alone"
    }

    reason = if cents <= budget.units and most is some(words) {
      "{subject} number {needed.size}, and the cap is {words}."
    } else {
      "{subject} cost ${two_places(cents)}, and the budget is {money}."
    }

    return (1, [[refusal, reason]])
  }

  allowed = lists
    .filter(((_, chances)) => model.is_within_limit(chances, max_risk))
    .map(((picks, chances)) => (picks, model.verdict(sheet, picks, chances)))
  if not allowed.is_empty() {
    best = allowed.filter(((_, own)) => not allowed.any(((_, rival)) => rival.is_better_than(own)))
    return (0, best.map(((picks, _)) => section("Suggested list", sheet, picks, is_exact)))
  }

  safest = lists.filter(((_, own)) => lists.all(((_, rival)) => own[0].compare(rival[0]) <= 0))
  is_free_to_choose = sheet.colleges.all(college => not college.is_required)
  var terms = copy money
  if most is some(words) { terms += " and {words}" }
  if not is_free_to_choose { terms += ", and with every required college" }
  limit = "{two_places(max_risk.units)}%"
  (
    1,
    safest.map(((picks, chances)) => {
      risk = risk_and_rest(chances[0], model.total(chances), is_exact)[0]
      lines: List<Text> = [
        refusal,
        "Within {terms}, the chance of no affordable offer can't get down to {limit}.",
        "The lowest that it gets is {risk}, with {names(sheet, picks)}.",
      ]
      lines
    }),
  )
}

fn names(sheet: Worksheet, picks: [Bool]) -> Text {
  picked = List.filled_by(picks.size, at => at).filter(at => picks[at])
  if picked.is_empty() { return "no applications" }
  picked.map(at => sheet.colleges[at].name).join("; ")
}

// Multiplies the risks of applying to each college alone.
fn unrelated(sheet: Worksheet, picked: [Int], is_exact: Bool) -> Text {
  var risk = Nat.from_u64(1), whole = Nat.from_u64(1)
  for at in picked {
    alone = model.destinations(sheet, model.picks_of(1 << at, sheet.colleges.size))
    risk = risk.mul(alone[0])
    whole = whole.mul(model.total(alone))
  }

  risk_and_rest(risk, whole, is_exact)[1]
}

fn risk_and_rest(risk: Nat, whole: Nat, is_exact: Bool) -> List<Text> {
  column([risk, whole.checked_sub(risk) else panic("a risk is at most 1")], whole, is_exact)
}

// The first chance is the bad one.
fn column(parts: [Nat], whole: Nat, is_exact: Bool) -> List<Text> {
  expect model.total(parts) == whole
  if is_exact { return parts.map(part => exact(part, whole)) }

  divisions = parts.map(part => divided(times(part, 10_000), whole))
  var hundredths = divisions.map(((quotient, _)) => quotient)
  if not divisions[0].1.is_zero() { hundredths[0] += 1 }

  var by_loss = List.filled_by(parts.size - 1, at => at + 1)
  by_loss.sort_with((a, b) => divisions[a].1.compare(divisions[b].1) > 0)
  for at in by_loss.first_items(10_000 - hundredths.sum()) { hundredths[at] += 1 }

  List.filled_by(parts.size, at => match hundredths[at] {
    0 if not parts[at].is_zero() => "<0.01%"
    10_000 if parts[at] != whole => ">99.99%"
    else => "{two_places(hundredths[at])}%"
  })
}

// In lowest terms, the digits end just if the denominator has no factors but 2 and 5.
fn exact(part: Nat, whole: Nat) -> Text {
  percent = times(part, 100)
  var common = copy whole, left = copy percent
  while not left.is_zero() { (common, left) = (left, division(common, left).remainder) }

  denominator = division(whole, common).quotient
  var rest = copy denominator
  for factor in [Nat.from_u64(2), Nat.from_u64(5)] {
    while division(rest, factor).remainder.is_zero() { rest = division(rest, factor).quotient }
  }

  if rest == Nat.from_u64(1) { return long_division(part, whole) }
  "{division(percent, common).quotient}/{denominator}%"
}

fn long_division(part: Nat, whole: Nat) -> Text {
  (units, remainder) = divided(times(part, 100), whole)
  var digits = "", left = remainder
  while not left.is_zero() {
    (digit, rest) = divided(times(left, 10), whole)
    digits.add_int(digit)
    left = rest
  }

  if digits.is_empty() { "{units}%" } else { "{units}.{digits}%" }
}

fn division(number: Nat, divisor: Nat) -> NatDivision {
  number.div_rem(divisor) else panic("the divisor isn't 0")
}

fn divided(number: Nat, divisor: Nat) -> (Int, Nat) {
  NatDivision { quotient, remainder } = division(number, divisor)
  (Int(quotient.to_u64() else panic("the quotient is small")), remainder)
}

fn two_places(hundredths: Int) -> Text { "{hundredths / 100}.{(hundredths % 100).zero_pad(2)}" }
