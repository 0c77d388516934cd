// Runs the command on made-up files, and compares what it prints with the model.
import random { Rng }
import server/scenarios { run_command, write_file }
import ../main { with_tool }
import ../model
import ../model_page
import ../odds { nat }
import ../sample_files { Kind, ScenarioCount }
import ../search { Limits }
import ../worksheet { College, Dollars, Percent, Status, Worksheet }

// Types the worksheet into a file, and compares all that's printed for it with the model's page.
// Returns that output.
fn check_page(edit rng: Rng, sheet: Worksheet, limits: Limits, is_exact: Bool) -> Text {
  write_file("in.csv", sample_files.typed(edit rng, sheet))
  budget = sample_files.number(edit rng, limits.budget.units)
  max_risk = sample_files.number(edit rng, limits.max_risk.units)
  exact = if is_exact { " --exact" } else { "" }
  cap = if limits.max_colleges is some(most) { " --max-colleges {most}" } else { "" }
  result = run_command("in.csv --budget {budget} --max-risk {max_risk}{cap}{exact}")

  all = model_page.section("Whole list", sheet, List.filled(sheet.colleges.size, true), is_exact)
  (exit_code, endings) =
    model_page.advice(sheet, limits.budget, limits.max_risk, limits.max_colleges, is_exact)
  printed = model_page.unaligned(result.stdout)
  ending = endings.first_where(lines => printed.last_items(lines.size) == lines) else endings[0]
  expect printed == model_page.opening(sheet, is_exact) + all + [""] + ending
  expect result.exit_code == exit_code and result.stderr.is_empty()

  result.stdout
}

// The budget is often exactly what some list costs, or a cent less.
fn any_limits(edit rng: Rng, sheet: Worksheet, has_cap: Bool) -> Limits {
  quarters = 1 + rng.below(4)
  cents = sheet.colleges.filter(_ => rng.below(4) < quarters).sum(college => college.fee.units)
  Limits {
    budget: Dollars.units(max(cents - rng.below(2), 0)),
    max_risk: Percent.units(min(rng.below(15_000), 10_000)),
    max_colleges: if has_cap { nat(1 + rng.below(sheet.colleges.size + 1)) } else { none },
  }
}

type CollegeCount = Int where 1 <= it <= 5

test "a file's text gives the model's page, digit for digit" (
  seed: u64,
  college_count: CollegeCount,
  scenario_count: ScenarioCount,
) with scenarios {
  var rng = sample_files.each_rng(seed, 5)
  sheet = sample_files.any_sheet(edit rng, college_count, scenario_count, each(Kind.all))
  limits = any_limits(edit rng, sheet, has_cap: each(false, true))

  with_tool(() => {
    for is_exact in [false, true] { _ = check_page(edit rng, sheet, limits, is_exact) }
  })
}

const words_of_plain_pages: List<Text> = [
  "Suggested list: 0 colleges",
  "Suggested list: 1 college,",
  "Suggested list: 2 colleges",
  "Suggested list: 3 colleges",
  "alone cost",
  "with no applications",
  "; ",
  "(required)",
  "<0.01%",
  ">99.99%",
]

const words_with_statuses: List<Text> = Status.all.map(status => "({status.name})")
  + ["already applied to", "The lowest", "Suggested", "Still to send: 0 colleges", "/"]

const words_with_a_cap: List<Text> = [
  "Suggested list: 3 colleges",
  "alone cost",
  "alone number",
  "and 1 college, the chance",
  "and 2 colleges, and with every required college",
]

// The test above would pass even if its inputs only ever led to one kind of page.
test "made-up files give every kind of page" with scenarios {
  (kind, has_cap, file_count, college_count, expected) = each<(Kind, Bool, Size, Size, List<Text>)>(
    (:plain, false, 400, 3, words_of_plain_pages),
    (:statuses, false, 200, 3, words_with_statuses),
    (:plain, true, 200, 4, words_with_a_cap),
    (:statuses, true, 100, 4, ["already applied to number"]),
  )

  with_tool(() => {
    var rng = random.new(1), pages = ""
    for _ in 0..file_count {
      sheet = sample_files.any_sheet(edit rng, college_count, 2, kind)
      limits = any_limits(edit rng, sheet, has_cap)
      for is_exact in [false, true] { pages += check_page(edit rng, sheet, limits, is_exact) }
    }

    for words in expected { expect pages.contains(words) }
  })
}

// This takes the reason at its word, and doesn't go by the model's wording.
test "a refusal that doesn't mention the required colleges holds without them" (
  seed: u64,
  college_count: CollegeCount,
  scenario_count: ScenarioCount,
) with scenarios {
  var rng = random.new(seed)
  sheet = sample_files.any_sheet(edit rng, college_count, scenario_count)
  limits = any_limits(edit rng, sheet, has_cap: false)
  all_optional = Worksheet {
    ..sheet,
    colleges: sheet.colleges.map(college => College { ..college, is_required: false }),
  }

  some_list_would_do = model.lists_within(all_optional, limits.budget, none)
    .any(picks => model.is_within_limit(model.destinations(sheet, picks), limits.max_risk))

  with_tool(() => {
    write_file("in.csv", sample_files.typed(edit rng, sheet))
    page = run_command("in.csv --budget {limits.budget} --max-risk {limits.max_risk}").stdout
    if page.cut_text("No list can meet the limits.").1 is some(reason) {
      expect reason.contains("required college") or not some_list_would_do
    }
  })
}
