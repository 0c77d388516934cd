# college-list

Works out a student's exact chance of at least one affordable offer, allowing for colleges that
tend to react alike to the same application. It then picks the best list within a fee budget.

    stet build -o tmp/college-list
    tmp/college-list sample.csv
    tmp/college-list sample.csv --budget 250 --max-risk 5

The first run prints the chances for the whole list. The second goes on to suggest one:

    Suggested list: 5 colleges, $235.00 in fees
    Chance of at least one affordable offer: 97.48%
    If decisions were unrelated, it would be: 99.15%

    Choice  Best affordable offer     Fee  Chance
         2  Birch College          $75.00  19.42%
         4  Dogwood College        $60.00  25.50%
         6  Fir State (required)   $55.00  31.98%
         7  Ginkgo College          $0.00   5.69%
         8  Hazel State            $45.00  14.89%
            No affordable offer             2.52%

    Number  Offers  Affordable offers
         0   0.68%              2.52%
         1   6.12%             17.95%
         2  17.43%             30.89%
         3  30.47%             28.08%
         4  33.16%             16.26%
         5  12.14%              4.30%

- `--budget DOLLARS` is the most that the fees may total.
- `--max-risk PERCENT` is the highest chance of no affordable offer to accept. It's 100 if left out.
- `--exact` prints every digit. Otherwise chances are rounded so that each column totals 100%, with
  the chance of no offer always rounded up.

If the file says what each college is worth, the best list is the one with the highest expected
worth. If not, it's the one with the best expected place in the student's ranking, where no
affordable offer counts as one place below the last college. Ties go to the lower risk, then to
lower fees, and then to fewer applications.

If no list will do, the command says why, and exits with 1. When the risk is the reason, it names
the safest list that's within the budget and has the required colleges. It exits with 2 for a
mistake in the file or the options, and with 3 if its output couldn't be written. If the program
that's reading its output has gone, it ends quietly with 141.

## The file

It's CSV in UTF-8, as a spreadsheet saves it, with two tables:

    scenario,chance
    good,50
    bad,50

    college,rank,fee,required,admit good,admit bad,aid good,aid bad
    Oak,1,62.50,,80,20,50,50
    State,2,40,yes,90,60,100,100

- A scenario is one way that the application may be received. Their chances have to total 100.
  Within a scenario, each college decides by itself.
- `rank` is 1 for the student's first choice. `required` is yes, no or blank.
- Each scenario has an `admit` and an `aid` column. `aid` is the chance that the college is
  affordable once it has admitted the student, so it's 100 if no aid is needed.
- Chances are percentages with up to two decimal places, so 0.5 means half of one percent.
- A row may leave off blank cells at its end. Take care to type 12.5 and not 12,5: in such a row, a
  decimal comma can shift the later cells into the wrong columns, with no warning.
- Don't type `"` as a ditto mark. In CSV it opens a cell that takes in the rows down to the next
  one. So a quoted cell whose text begins, after any spaces, with a comma or a line break is a
  mistake, in any column. Other notes of several lines are read, and so is a ditto mark as a
  spreadsheet saves it (`""""`). The rule's limit is a mark with more typed after it, as in `" too`.
  That looks just like the start of a long note, and can still hide the rows below it.

### Worths

A ranking alone makes every step down count the same, so a 51% first choice beats a certain second.
To say how much each college matters, add a `worth` column:

    college,rank,fee,required,worth,admit all,aid all
    Oak,1,60,,100,51,100
    Elm,2,60,,90,100,100

- A worth is a whole number from 1 to 100, for how good it would be to end up there. No affordable
  offer is worth 0. With the column, every college needs one.
- Worths may be equal, but a college can't be worth more than the one ranked just above it.
- A list's expected worth is the sum of each college's worth times its chance of being the best
  affordable offer. Here Oak alone gives 51 and Elm alone gives 90, so `--budget 60` suggests Elm.
- The ranking still decides which offer the student takes, so worths don't change a list's chances.

## How long it takes

The search is exact, so its time can grow exponentially. Where the colleges all favor the same
scenarios, most lists of up to 40 took under a second in trials, though 60 can be slow. It's much
slower where they favor different scenarios, above all when no list can meet the limit on risk. Then
20 colleges took about 2 seconds at worst. Thirty took half a minute with only three scenarios, and
another search of 30 was still running after 100 seconds. Lists with worths were about as quick,
even when all the worths were equal.

## What's proved and what's tested

Proved, for every worksheet and all limits, whenever the calculation returns. The formulas that
define each chance are in src/meaning.stet, and src/figures.stet says how a percentage is read.

The advice:
- The suggested list is within the budget, has every required college and meets the limit on risk.
- If any list does all that, one is suggested, and no such list is better. The expected worth that
  decides this is the sum of each college's worth times the chance of ending up there. Without
  worths, it's the expected place: the sum of each place times that chance.
- With worths, adding a college that isn't required and can't make an affordable offer changes
  neither whether a list is suggested, nor that list's expected worth, risk or fees.
- The list that's named as the safest is the safest of those within the budget that have the
  required colleges.
- The required colleges are blamed just when their fees are over the budget, and the amount that's
  given is their total.

The chances:
- Those of each final destination, of none, and of each number of offers, affordable or not, are
  exactly what the formulas give. Each set totals exactly one.
- Zero affordable offers is the same chance as "No affordable offer", and zero offers is no
  likelier. There's no chance of more offers than applications.
- The figure for unrelated decisions is what multiplying the colleges' overall chances gives. With
  only one scenario, it's the same as the real chance.

The rows and percentages that go on the page:
- Each college on a list has one row, in the student's order, with its own fee and chance, and no
  other college has one. The list's fees are the total of its rows.
- With `--exact`, a percentage's digits are exactly its chance. Rounded, it's off by less than 0.01
  of a percentage point, and reads 0.00% or 100.00% only if it's impossible or certain.
- Each column totals exactly 100%, in both forms, without the rows that are left out. `<0.01%`
  counts as 0, and `>99.99%` as 100.
- The chance of no offer is never rounded down. "No affordable offer" and 0 affordable offers read
  as the same number, which totals 100% with the chance of at least one.
- A suggested list's rows and figures keep to the limits too. When the risk is too high, the lowest
  risk that's given reads as above the limit, even after rounding.

The proofs start at a worksheet and limits that have been read. They stop at those rows and
percentages, before src/report.stet puts them in tables and sentences. So these are only tested:
- Reading the file: generated worksheets of up to 40 colleges and 7 scenarios, with and without
  worths, are typed out in many ways, and have to read back the same. A stray comma in a college's
  full row mustn't change what's read, and ditto marks in any cells have to be refused. Other
  mistakes, and the options, are tested by example.
- The page as a whole, including which figure goes where, names, dollar amounts and exit codes, and
  which rows get the hundredths that rounding leaves over. Generated files of up to 5 colleges have
  to print what a model does, digit for digit, rounded and with `--exact`. The pages for one file of
  12 colleges are checked too, with their alignment. Generated names have to read the same in the
  tables, the safest list's sentence and the complaint about a name that's listed twice.
- That the formulas are the right ones: that model lists every way the decisions can fall.
- That the program finishes, and doesn't crash, and that neither equal worths nor colleges that
  can't change the outcome hold up the search.

Checked at run time: every number's range, that the scenarios' chances total 100, that worths never
rise down the ranking, and that an exact percentage's digits come to an end.
