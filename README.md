# college-list

This command helps a counselor decide where a student should apply. It works out the student's exact
chance of at least one affordable offer, and then suggests the best list within a fee budget.

Ten applications are less safe than they look if every college reacts alike to the same essay. So
you estimate each college's chances under a few *scenarios* for how the application is received,
such as strong, typical and weak. Within a scenario, each college decides by itself.

## Suggesting a list

The file sample.csv has eight colleges. From this folder, build the program, and ask for the best
list that costs at most $250 and has at most a 5% *risk*, which is the chance of no affordable
offer:

    stet build -o tmp/college-list
    tmp/college-list sample.csv --budget 250 --max-risk 5

It prints the chances for all eight colleges, and ends with its suggestion:

    Suggested list: 5 colleges, $235.00 in fees
    Chance of at least one affordable offer: 97.48%
    If decisions were unrelated, it would be: 99.15%

    Choice  Best affordable offer     Fee  Chance
         2  Birch College          $75.00  19.42%
         4  Dogwood College        $60.00  25.50%
         6  Fir State (required)   $55.00  31.98%
         7  Ginkgo College          $0.00   5.69%
         8  Hazel State            $45.00  14.89%
            No affordable offer             2.52%

    Number  Offers  Affordable offers
         0   0.68%              2.52%
         1   6.12%             17.95%
         2  17.43%             30.89%
         3  30.47%             28.08%
         4  33.16%             16.26%
         5  12.14%              4.30%

The first table gives the chance of ending up at each college. The second gives the chance of each
number of offers, counting all of them and then only the affordable ones. If no list can meet your
limits, the command says why.

| Option | What it does |
|-|-|
| `--budget DOLLARS` | Limits the total of the fees. Without a budget, no list is suggested. |
| `--max-risk PERCENT` | Limits the risk. If you leave it out, any risk is accepted. |
| `--max-colleges NUMBER` | Sets a *cap* on the number of colleges on the list. |
| `--exact` | Prints every digit of each chance. |

## Writing your own file

Save a spreadsheet as CSV in UTF-8, with a table of scenarios and then a table of colleges:

    scenario,chance
    good,50
    bad,50

    college,rank,fee,required,admit good,admit bad,aid good,aid bad
    Oak,1,62.50,,80,20,50,50
    State,2,40,yes,90,60,100,100

- The scenarios' chances have to total 100.
- `rank` is 1 for the student's first choice. `required` is yes, no or blank.
- Each scenario has an `admit` and an `aid` column. `aid` is the chance that the college is
  affordable once it has admitted the student, so it's 100 if no aid is needed.
- Chances are percentages with up to two decimal places, so 0.5 means half of one percent.

### Saying how much each college matters

Ordinarily, the best list is the one with the best expected place in the student's ranking. That
makes every step down count the same, so a 51% first choice beats a certain second. To say how good
it would be to end up at each college, add a `worth` column, with whole numbers from 1 to 100:

    college,rank,fee,required,worth,admit all,aid all
    Oak,1,60,,100,51,100
    Elm,2,60,,90,100,100

The best list is then the one with the highest expected worth. Here Oak alone gives 51 and Elm alone
gives 90, so `--budget 60` suggests Elm.

### Entering decisions as they come in

Once applications are out, add a `status` column. A blank means not sent, and capitals don't matter.

| Status | Use it when |
|-|-|
| `applied` | There's no decision yet. Use this for a deferral or a wait list too. |
| `denied` | The college said no. |
| `admitted` | It said yes, and the aid isn't known yet. |
| `affordable` | It said yes, and the aid is enough. |
| `unaffordable` | It said yes, and the aid isn't enough. |

Leave the estimates as they were, even for a college that has decided. They're what tells how much
its result says about the scenarios.

Say that the sample's student applies early to Dogwood and Elm, and both say no. In a copy of
sample.csv called early.csv, add `,status` to the colleges' headings, and `,denied` to those two
rows. Then run:

    tmp/college-list early.csv --budget 300 --max-risk 5

The page now begins with what the denials say about how the application is being received:

    Scenario  Before     Now
    strong    25.00%   1.86%
    typical   50.00%  33.54%
    weak      25.00%  64.60%

The two fees have taken $130 of the $300, and what's left can't buy a safe enough list:

    No list can meet the limits.
    Within $300.00, and with every required college, the chance of no affordable offer can't get down to 5.00%.
    The lowest that it gets is 6.77%, with Dogwood College; Elm University; Fir State; Ginkgo College; Hazel State.

With `--max-risk 7`, that list is suggested, and its second line says what's left to do:

    Suggested list: 5 colleges, $230.00 in fees
    Still to send: 3 colleges, $100.00 in fees

As more applications go out and more decisions come in, fill in their statuses and run it again.

## What is proved, and what is only tested

Stet's compiler proves the rules below for any colleges, results and limits. The proofs begin once
the file and the options have been read, and end before the page is laid out.

- **The suggested list keeps to your limits.** It has every college that's required or has a status.
  It's within the budget and the cap, and its exact risk is within the limit.
- **No better list is missed.** If any list keeps to the limits, one is suggested, and none that
  keeps to them is better.
- **The reason for suggesting nothing is true.** A list that's called the safest meets the other
  limits, and none that meets them is safer. The colleges that are required or have a status are
  blamed exactly when they alone are over the budget or the cap, and for their real total or number.
- **The chances are exact.** Those of each destination and each number of offers are what the
  formulas give for your estimates, given the results, and each set totals exactly one. The
  scenarios' new chances and the figure for unrelated decisions follow their formulas too. Results
  are found to be impossible exactly when they have no chance together.
- **The rows add up.** Each college on a list has one row, in the student's order, with its own fee
  and chance. The list's fees, and what's still to send, agree with those rows.
- **Rounding hides no risk.** A rounded chance is off by less than 0.01 of a percentage point, and
  one from `--exact` isn't off at all. Each column totals 100%. A risk is never rounded down, and
  never appears on the wrong side of your limit.
- **What shouldn't matter doesn't.** A cap that's at least the number of colleges changes no advice.
  With worths, adding a college that isn't required, has no status and can't make an affordable
  offer changes neither whether a list is suggested, nor its expected worth, risk or fees.

The rest is only tested:

- **Reading the file and the options.** Generated files of up to 40 colleges and 7 scenarios are
  typed in many ways and have to read back the same. Mistakes are tested on generated files and by
  example. The proofs can't tell if a row was lost, misread or listed twice.
- **Laying out the page.** That includes which list and which figure go where, the wording, the exit
  codes, which rows get the hundredths that rounding leaves over, and fractions in lowest terms.
  Generated files of up to 5 colleges have to print what a simple model does, digit for digit, and
  the pages in src/golden/ have to match exactly.
- **That the formulas are the right ones.** They're compared with that model, which lists every way
  that the decisions can fall.
- **Which list is picked when several tie on every count.** The search has to pick the same one
  whether or not it skips lists by remembering similar ones.
- **That the program finishes in good time, and doesn't crash.** It's tried on lists of 40 with
  equal worths, similar colleges, waived fees, offers in hand and caps.

A few things are checked on every run: each number's range, that the scenarios' chances total 100,
that worths never rise down the ranking, that the results are possible, and that reducing a fraction
leaves no remainder.

## Known limits

These slips in a file give no warning:

- **A decimal comma.** Type 12.5 and not 12,5. In a row that leaves off its last cells, the comma
  can shift the later ones into the wrong columns.
- **A stray quotation mark with more typed after it,** as in `" too`. That looks just like the start
  of a long note, and can hide the rows below it. A plain ditto mark is refused.
- **One college under two spellings.** "St. Mary's" and "St Mary's" are counted as two colleges.
- **A decision in the wrong column.** It's only noticed if the file has no `status` column, even an
  empty one, and the whole cell is one of the five words. So `rejected`, `denied in May` or `denied`
  with an invisible mark goes unnoticed.

The search is exact, so its time can grow exponentially. It's slowest when the limit on risk can't
be met, or only just can, and it slows down with more scenarios. These are times from trials on
generated lists, with and without worths and caps:

| Lists | Trials | Over a second | Longest |
|-|-:|-:|-|
| 40 in tiers of similar reaches, matches and safeties, often with waived fees | 12,000 | 6 | 1 s with three scenarios, and 3 s with five |
| 25 or 40 with widely varied estimates | 442 | 1 | 10 s, to choose 20 of 40 with seven scenarios |
| 60 with widely varied estimates | 158 | 3 | 21 s |
| 20 to 40 that favor different scenarios, of three or five | 180 | 4 | 3 s |

Of the lists in tiers, 99 in 100 took less than a third of a second. Those in
src/golden/matches.csv and src/golden/waived.csv take less than a tenth. These aren't limits, and a
longer list, or one with many scenarios, can take much longer.

## The fine print

### Choosing the list

- Without worths, no affordable offer counts as one place below the last college.
- With worths, it's worth 0. A list's expected worth is the sum of each college's worth times its
  chance of being the best affordable offer. The ranking still decides which offer the student
  takes, so worths don't change a list's chances.
- Ties go to the lower risk, then to lower fees, and then to fewer applications.
- The budget and the cap are for the whole season. A college with a status is on every list, and
  counts toward both, even after a denial. Free and required colleges count toward the cap too.
- The cap is a whole number, 1 or more. It needs a `--budget`, and so does `--max-risk`.
- No list will do if the colleges that are required or already applied to are over the budget, or
  else over the cap. Otherwise the reason is the risk, and the command names the safest list that
  meets the other limits.

### Results

- Each scenario's chance is multiplied by the chance of every result in it, and these are scaled to
  total 100%, with no rounding. `applied` tells nothing. Every figure and the advice use the new
  chances.
- What's known is certain, and offers in hand count among the offers. An `admitted` college keeps
  each scenario's chance of aid.
- Results that have no chance together are a mistake, such as a denial where `admit` is always 100.
  The complaint names the first college, down the ranking, at which they become impossible.

### The figures

- Chances are rounded so that each column totals 100%, with the chance of no offer always rounded
  up. In that total, `<0.01%` counts as 0, and `>99.99%` as 100.
- With `--exact`, a chance whose digits never end is a fraction in lowest terms, such as `100/3%`.
- The figure for unrelated decisions comes from multiplying each college's overall chance of making
  no affordable offer, given the results. With only one scenario, it's the same as the real chance.

### Rows and cells

- A row may leave off blank cells at its end.
- With a `worth` column, every college needs a worth. Worths may be equal, but a college can't be
  worth more than the one ranked just above it.
- With no `status` column, a status under an unknown or blank heading is a mistake, and the
  complaint gives the first such row's line.
- Don't type `"` as a ditto mark. In CSV it opens a cell that takes in the rows down to the next
  one. So a quoted cell whose text begins, after any spaces, with a comma or a line break is a
  mistake, in any column. Other notes of several lines are read, and so is a ditto mark as a
  spreadsheet saves it (`""""`).

### Names and headings

Colleges' names, scenarios' names and headings are all compared by one rule, so that what's pasted
matches what's typed:

- Case doesn't count, nor whether an accented letter is stored as one character or two.
- The invisible characters U+200E, U+200F, U+061C, U+200B, U+2060 and U+FEFF don't count.
- After that, any run of spaces, tabs and no-break spaces (U+00A0) counts as one space. White space
  at either end counts as nothing, and a name with nothing left is blank.

A blank name is a mistake, and so is one that's listed twice in its table. The rule is only for
comparing, and doesn't change how a name is printed. Every other difference counts, even an accent,
a full stop, another kind of space or another invisible character.

### Exit codes

The command exits with 1 if no list will do, with 2 for a mistake in the file or the options, and
with 3 if its output couldn't be written. If the program that's reading its output has gone, it ends
quietly with 141.

## Working on the program

A change has to pass `stet prove --thorough` and `stet test --thorough --scripts`. NOTES.md has the
rules to keep, and `stet prove --list-claims` lists exactly what's proved.

| For | See, in src/ |
|-|-|
| The command, and what a counselor enters | main.stet and worksheet.stet |
| Reading the file | input.stet, input/ and cells.stet |
| The chances | odds.stet and results.stet |
| The best list | search.stet, and the modules that it imports |
| The page | summary.stet, percentages.stet and report.stet |
| The formulas that the claims refer to | meaning.stet, joint.stet and figures.stet |
| The lemmas | proofs/ |
| Tests of the whole command | main.tests and command/ |
| The slow model, and made-up files | model.tests, model_page.tests and sample_files.tests |
