# college-list

Works out a student's exact chance of at least one affordable offer, allowing for colleges that
tend to react alike to the same application. It then picks the best list within a fee budget.

    stet build -o tmp/college-list
    tmp/college-list sample.csv
    tmp/college-list sample.csv --budget 250 --max-risk 5

The first run prints the chances for the whole list. The second goes on to suggest one:

    Suggested list: 5 colleges, $235.00 in fees
    Chance of at least one affordable offer: 97.48%
    If decisions were unrelated, it would be: 99.15%

    Choice  Best affordable offer     Fee  Chance
         2  Birch College          $75.00  19.42%
         4  Dogwood College        $60.00  25.50%
         6  Fir State (required)   $55.00  31.98%
         7  Ginkgo College          $0.00   5.69%
         8  Hazel State            $45.00  14.89%
            No affordable offer             2.52%

    Number  Offers  Affordable offers
         0   0.68%              2.52%
         1   6.12%             17.95%
         2  17.43%             30.89%
         3  30.47%             28.08%
         4  33.16%             16.26%
         5  12.14%              4.30%

- `--budget DOLLARS` is the most that the fees may total.
- `--max-risk PERCENT` is the highest chance of no affordable offer to accept. It's 100 if left out.
- `--exact` prints every digit. Otherwise chances are rounded so that each column totals 100%, with
  the chance of no offer always rounded up.

The best list is the one with the best expected place in the student's ranking, where no affordable
offer counts as one place below the last college. Ties go to the lower risk, then to lower fees, and
then to fewer applications.

If no list will do, the command says why, and exits with 1. When the risk is the reason, it names
the safest list within the budget. It exits with 2 for a mistake in the file or the options, and
with 3 if its output couldn't be written.

## The file

It's CSV in UTF-8, as a spreadsheet saves it, with two tables:

    scenario,chance
    good,50
    bad,50

    college,rank,fee,required,admit good,admit bad,aid good,aid bad
    Oak,1,62.50,,80,20,50,50
    State,2,40,yes,90,60,100,100

- A scenario is one way that the application may be received. Their chances have to total 100.
  Within a scenario, each college decides by itself.
- `rank` is 1 for the student's first choice. `required` is yes, no or blank.
- Each scenario has an `admit` and an `aid` column. `aid` is the chance that the college is
  affordable once it has admitted the student, so it's 100 if no aid is needed.
- Chances are percentages with up to two decimal places, so 0.5 means half of one percent.

The search is exact, so its time can grow exponentially. Twenty colleges took under a second in
every trial, and so did most lists of 40. Sixty can be slow, and so can 30 that each favor a
different scenario: one such search was still running after 100 seconds.

## What's proved and what's tested

Proved, for every worksheet and all limits, whenever the calculation returns:
- The suggested list is within the budget, has every required college and meets the limit on risk.
- If any list does all that, one is suggested, and no such list is better. The list that's named as
  the safest is the safest of those within the budget that have the required colleges.
- The chance of each final destination, and of none, is exactly what the formulas in
  src/meaning.stet give. Those chances total exactly one, and so do those of each number of offers.
- Rounded chances total exactly 100%, and each is off by less than 0.01 of a percentage point. The
  chance of no offer is never rounded down.

Only tested:
- That the formulas, including the expected place, and the chance of each number of offers agree
  with a model that lists every way the decisions can fall.
- The figure for unrelated decisions.
- Reading the file and the options, writing the numbers out in tables, and the exit codes.
- That the program finishes, and doesn't crash.

Checked at run time: every number's range, and that the scenarios' chances total 100.
