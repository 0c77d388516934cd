// Makes up worksheets, and types them into CSV in the many ways that the reader has to accept.
import random { Rng }
import unicode
import ./model { Estimate, Sketch }
import ./worksheet { College, Dollars, Percent, Prospect, Scenario, Status, Worksheet, Worth }

// Some of these begin or end with another, and every word from the headings is among them.
const scenario_names: List<Text> = [
  "good", "good essay", "not good", "aid", "admit good", "so, so", "2",
  "scenario", "chance", "college", "rank", "fee", "required", "worth", "status", "admit",
]

const college_names: List<Text> = [
  "Oak",
  "Oak, North",
  `"The" College`,
  "École",
  "St. Mary's",
  "fee",
]

pub type ScenarioCount = Int where 1 <= it <= 7

// Runs the test `count` times for each generated seed, with different draws. A slow test may get as
// few as 200 inputs, and more choices of `each` make it slower, so this keeps up its number of
// draws.
pub fn each_rng(seed: u64, count: Size) -> Rng {
  random.new(seed *% u64(count) +% u64(each(0..count)))
}

fn one_of<T: Copy>(edit rng: Rng, choices: [T]) -> T { choices[rng.below(choices.size)] }

// Most are arbitrary, and the rest are round, or are at or next to an end of the range.
fn any_percent(edit rng: Rng) -> Percent {
  if rng.below(3) > 0 { return Percent.units(rng.below(10_001)) }
  Percent.units(one_of(edit rng, [0, 1, 50, 5_000, 9_999, 10_000]))
}

pub fn any_sheet(
  edit rng: Rng,
  college_count: Size,
  scenario_count: ScenarioCount,
  kind: Kind = :plain,
) -> Worksheet {
  var names = copy scenario_names
  rng.shuffle(edit names)
  cuts =
    [0] + List.filled_by(scenario_count - 1, _ => any_percent(edit rng).units).sorted() + [10_000]
  scenarios = List.filled_by(scenario_count, s => Scenario {
    name: names[s],
    chance: Percent.units(cuts[s + 1] - cuts[s]),
  })

  colleges = List.filled_by(college_count, at => College {
    name: "{one_of(edit rng, college_names)} {at}",
    fee: Dollars.units(one_of(edit rng, [0, 5_000, 7_550, rng.below(12_000)])),
    is_required: rng.below(6) == 0,
    prospects: List.filled_by(scenario_count, _ => Prospect {
      admit: any_percent(edit rng),
      aid: any_percent(edit rng),
    }),
  })

  as_kind(edit rng, kind, Worksheet { scenarios, colleges })
}

pub fn any_estimate(edit rng: Rng) -> Estimate {
  choices: List<Estimate> = [:nil, :half, :sure, :exactly(any_percent(edit rng))]
  one_of(edit rng, choices)
}

// A worksheet whose fees and chances are mostly round, so that lists often tie.
pub fn round_sheet(edit rng: Rng, college_count: Size, kind: Kind) -> Worksheet {
  sketches = List.filled_by(college_count, _ => Sketch {
    fee: model.SmallFee(rng.below(5)),
    need: model.Eighth(rng.below(8)),
    admit: [any_estimate(edit rng), any_estimate(edit rng), any_estimate(edit rng)],
    aid: [any_estimate(edit rng), any_estimate(edit rng), any_estimate(edit rng)],
  })

  cuts = [any_estimate(edit rng), any_estimate(edit rng)]
  as_kind(edit rng, kind, model.sketched(cuts, sketches))
}

// Reaches, matches and safeties, which all favor the same scenarios. Within a tier, the estimates
// are equal or differ a little. Some of the fees may be waived.
pub fn tiers(edit rng: Rng, sizes: [Int; 3]) -> Worksheet {
  lowest_admits = [[20, 10, 3], [60, 40, 15], [88, 80, 65]]
  spread = one_of(edit rng, [1, 30, 200])
  waived_quarters = one_of(edit rng, [0, 0, 3, 4, 4])
  var order = [0, 1, 2], colleges = List<College>()
  rng.shuffle(edit order)
  for tier, size in sizes {
    admits = order.map(s => 100 * (lowest_admits[tier][s] + rng.below(10)))
    aid = Percent.units(4_000 + 1_000 * rng.below(7))
    for _ in 0..size {
      colleges.push(College {
        name: "College",
        fee: if tier < 2 and rng.below(4) < waived_quarters { 0 } else { 50 },
        is_required: false,
        prospects: admits.map(admit => Prospect {
          admit: Percent.units(admit + rng.below(spread)),
          aid,
        }),
      })
    }
  }

  chances: [Percent; 3] = [25, 50, 25]
  Worksheet { scenarios: model.scenarios_of(order.map(s => chances[s])), colleges }
}

// Which of the optional columns a worksheet has.
pub table Kind | has_worths: Bool | has_statuses: Bool {
  plain        | false            | false
  worths       | true             | false
  statuses     | false            | true
  both         | true             | true
}

// The same colleges, with the worths and the statuses that the kind calls for.
pub fn as_kind(edit rng: Rng, kind: Kind, take sheet: Worksheet) -> Worksheet {
  if kind.has_worths { sheet = with_worths(edit rng, sheet) }
  if kind.has_statuses { sheet = with_statuses(edit rng, sheet) }
  sheet
}

// The same colleges with worths. Often they're all equal, or there are only a few different ones.
fn with_worths(edit rng: Rng, sheet: Worksheet) -> Worksheet {
  levels = List.filled_by(one_of(edit rng, [1, 2, 3, 100]), _ => {
    Worth(one_of(edit rng, [1, 50, 100, 1 + rng.below(100), 1 + rng.below(100)]))
  })

  worths = sheet.colleges.map(_ => one_of(edit rng, levels)).sorted().reversed()
  colleges = List.filled_by(worths.size, at => College { ..sheet.colleges[at], worth: worths[at] })
  Worksheet { ..sheet, colleges }
}

// The same colleges, of which a few, most or all have a status. The results are possible together,
// since they're drawn from one scenario that may happen.
fn with_statuses(edit rng: Rng, sheet: Worksheet) -> Worksheet {
  possible = List.filled_by(sheet.scenarios.size, s => s).filter(s => sheet.scenarios[s].chance > 0)
  scenario = one_of(edit rng, possible)
  quarters = 1 + rng.below(4)
  var colleges = copy sheet.colleges
  for edit college in colleges {
    if rng.below(4) >= quarters { continue }

    ways = model.ways_to_decide(college.prospects[scenario]).filter(((_, chance)) => chance > 0)
    (decision, _) = one_of(edit rng, ways)
    college.status = one_of(edit rng, Status.all.filter(status => model.agrees(status, decision)))
  }

  Worksheet { ..sheet, colleges }
}

pub fn typed(edit rng: Rng, sheet: Worksheet) -> Text {
  lines = cells_of(edit rng, sheet)
  as_csv(edit rng, lines)
}

// The cells of each line, ending with a line for each college. The rows and columns come in any
// order, and the ranks have gaps and differ in length.
pub fn cells_of(edit rng: Rng, sheet: Worksheet) -> List<List<Text>> {
  var headings: List<Text> = ["college", "rank", "fee", "required", "notes"]
  for scenario in sheet.scenarios { headings += ["admit {scenario.name}", "aid {scenario.name}"] }
  if sheet.colleges.any(college => college.worth is not none) { headings.push("worth") }
  if sheet.colleges.any(college => college.status is not none) or rng.below(4) == 0 {
    headings.push("status")
  }

  var rows = List<List<Text>>(), rank = 0
  for college in sheet.colleges {
    rank += 1 + rng.below(one_of(edit rng, [1, 10, 300]))
    rows.push(college_cells(edit rng, college, rank))
  }

  var order = List.filled_by(headings.size, at => at)
  rng.shuffle(edit order[1..])
  rng.shuffle(edit rows)

  var lines: List<List<Text>> = [[respelled(edit rng, "scenario"), respelled(edit rng, "chance")]]
  for scenario in sheet.scenarios {
    lines.push([scenario.name, percent(edit rng, scenario.chance)])
  }

  lines.grow_by(rng.below(3), [])
  lines.push(order.map(at => respelled(edit rng, headings[at])))
  for row in rows { lines.push(order.map(at => row[at])) }

  lines
}

pub fn as_csv(edit rng: Rng, lines: [List<Text>]) -> Text {
  line_end = one_of(edit rng, ["\n", "\r\n", "\r", ",,\n"])
  lines.map(line => line.map(cell => quoted(edit rng, cell)).join(",")).join(line_end)
    + one_of(edit rng, ["", line_end])
}

fn college_cells(edit rng: Rng, college: College, rank: Int) -> List<Text> {
  required = one_of(
    edit rng,
    if college.is_required { ["yes", "y", "true", "Yes"] } else { ["no", "n", "false", ""] },
  )
  var cells: List<Text> = [
    college.name,
    "{rank}",
    "{one_of(edit rng, ["", "$"])}{number(edit rng, college.fee.units)}",
    any_case(edit rng, required),
    one_of(edit rng, ["", "50", "visit in May,\nor June", `"`, "\"Oak\",\n, too"]),
  ]
  for prospect in college.prospects {
    cells += [percent(edit rng, prospect.admit), percent(edit rng, prospect.aid)]
  }

  if college.worth is some(worth) { cells.push("{worth}") }
  cells.push(if college.status is some(status) { any_case(edit rng, status.name) } else { "" })

  cells
}

fn percent(edit rng: Rng, chance: Percent) -> Text {
  "{number(edit rng, chance.units)}{one_of(edit rng, ["", "%"])}"
}

// With two decimal places, or with as few as it needs.
pub fn number(edit rng: Rng, hundredths: Int) -> Text {
  (units, fraction) = (hundredths / 100, hundredths % 100)
  if fraction % 10 != 0 or rng.below(2) == 0 { return "{units}.{fraction.zero_pad(2)}" }
  if fraction == 0 { "{units}" } else { "{units}.{fraction / 10}" }
}

pub fn any_case(edit rng: Rng, word: Str) -> Text {
  if rng.below(3) == 0 { word.upper_ascii() } else { word }
}

const invisible = "\u{200e}\u{200f}\u{61c}\u{200b}\u{2060}\u{feff}"
const spaces = " \t\u{a0}"

// The same name or heading, as it might be typed or pasted.
pub fn respelled(edit rng: Rng, name: Str) -> Text {
  if rng.below(2) == 0 { return any_case(edit rng, name) }

  var text = some_of(edit rng, invisible + spaces)
  for char in name.chars {
    if char == ' ' {
      text.push_char(one_of(edit rng, spaces.char_list()))
      text += some_of(edit rng, invisible + spaces)
    } else {
      text.push_char(one_of(edit rng, [unicode.lower_char(char), unicode.upper_char(char)]))
      text += some_of(edit rng, invisible)
    }
  }

  text + some_of(edit rng, invisible + spaces)
}

fn some_of(edit rng: Rng, chars: Str) -> Text {
  count = one_of(edit rng, [0, 0, 0, 1, 3])
  List.filled_by(count, _ => "{one_of(edit rng, chars.char_list())}").join("")
}

fn quoted(edit rng: Rng, cell: Str) -> Text {
  needs_quotes = cell.has(',') or cell.has('"') or cell.has('\n')
  text: Text = if needs_quotes or rng.below(8) == 0 {
    line_end = one_of(edit rng, ["\n", "\r\n", "\r"])
    `"` + cell.replace(`"`, `""`).replace("\n", line_end) + `"`
  } else {
    cell
  }

  if rng.below(8) == 0 { " {text} " } else { text }
}
