# college-list

Works out a student's exact chance of at least one affordable offer, allowing for colleges that
tend to react alike to the same application. It then picks the best list within a fee budget.

    stet build -o tmp/college-list
    tmp/college-list sample.csv
    tmp/college-list sample.csv --budget 250 --max-risk 5

The first run prints the chances for the whole list. The second goes on to suggest one:

    Suggested list: 5 colleges, $235.00 in fees
    Chance of at least one affordable offer: 97.48%
    If decisions were unrelated, it would be: 99.15%

    Choice  Best affordable offer     Fee  Chance
         2  Birch College          $75.00  19.42%
         4  Dogwood College        $60.00  25.50%
         6  Fir State (required)   $55.00  31.98%
         7  Ginkgo College          $0.00   5.69%
         8  Hazel State            $45.00  14.89%
            No affordable offer             2.52%

    Number  Offers  Affordable offers
         0   0.68%              2.52%
         1   6.12%             17.95%
         2  17.43%             30.89%
         3  30.47%             28.08%
         4  33.16%             16.26%
         5  12.14%              4.30%

- `--budget DOLLARS` is the most that the fees may total.
- `--max-risk PERCENT` is the highest chance of no affordable offer to accept. It's 100 if left out.
- `--max-colleges NUMBER` is the most colleges that the list may have: a whole number, 1 or more.
  Like the budget, it's for the whole season, so it counts every college on the "Suggested list"
  line, even one that's free, required or already applied to. Like `--max-risk`, it needs a
  `--budget`. With `--budget 475 --max-risk 5`, the sample's student is told to apply to all eight.
  Adding `--max-colleges 4` gives Birch, Dogwood, Fir and Hazel, with a risk of 3.06%.
- `--exact` prints every digit. Otherwise chances are rounded so that each column totals 100%, with
  the chance of no offer always rounded up. If an exact chance's digits never end, it's printed as
  a fraction in lowest terms, such as `100/3%`.

If the file says what each college is worth, the best list is the one with the highest expected
worth. If not, it's the one with the best expected place in the student's ranking, where no
affordable offer counts as one place below the last college. Ties go to the lower risk, then to
lower fees, and then to fewer applications.

If no list will do, the command says why, and exits with 1. When the risk is the reason, it names
the safest list that's within the budget and the cap, and has the colleges that are required or
already applied to. The other reasons are that those colleges alone are over the budget, or else
over the cap. It exits with 2 for a mistake in the file or the options, and with 3 if its output
couldn't be written. If the program that's reading its output has gone, it ends quietly with 141.

## The file

It's CSV in UTF-8, as a spreadsheet saves it, with two tables:

    scenario,chance
    good,50
    bad,50

    college,rank,fee,required,admit good,admit bad,aid good,aid bad
    Oak,1,62.50,,80,20,50,50
    State,2,40,yes,90,60,100,100

- A scenario is one way that the application may be received. Their chances have to total 100.
  Within a scenario, each college decides by itself.
- `rank` is 1 for the student's first choice. `required` is yes, no or blank.
- Each scenario has an `admit` and an `aid` column. `aid` is the chance that the college is
  affordable once it has admitted the student, so it's 100 if no aid is needed.
- Chances are percentages with up to two decimal places, so 0.5 means half of one percent.
- A row may leave off blank cells at its end. Take care to type 12.5 and not 12,5: in such a row, a
  decimal comma can shift the later cells into the wrong columns, with no warning.
- Don't type `"` as a ditto mark. In CSV it opens a cell that takes in the rows down to the next
  one. So a quoted cell whose text begins, after any spaces, with a comma or a line break is a
  mistake, in any column. Other notes of several lines are read, and so is a ditto mark as a
  spreadsheet saves it (`""""`). The rule's limit is a mark with more typed after it, as in `" too`.
  That looks just like the start of a long note, and can still hide the rows below it.

### Names and headings

Colleges' names, scenarios' names and headings are all compared by one rule, so that what's pasted
matches what's typed:

- Case doesn't count, nor whether an accented letter is stored as one character or two.
- The invisible characters U+200E, U+200F, U+061C, U+200B, U+2060 and U+FEFF don't count.
- After that, any run of spaces, tabs and no-break spaces (U+00A0) counts as one space. White space
  at either end counts as nothing, and a name with nothing left is blank.

A blank name is a mistake, and so is one that's listed twice in its table. The rule is only for
comparing, and doesn't change how a name is printed. Its limit is that every other difference counts,
even an accent, a full stop, another kind of space or another invisible character. So "St. Mary's"
and "St Mary's" are counted as two colleges, with no warning.

### Worths

A ranking alone makes every step down count the same, so a 51% first choice beats a certain second.
To say how much each college matters, add a `worth` column:

    college,rank,fee,required,worth,admit all,aid all
    Oak,1,60,,100,51,100
    Elm,2,60,,90,100,100

- A worth is a whole number from 1 to 100, for how good it would be to end up there. No affordable
  offer is worth 0. With the column, every college needs one.
- Worths may be equal, but a college can't be worth more than the one ranked just above it.
- A list's expected worth is the sum of each college's worth times its chance of being the best
  affordable offer. Here Oak alone gives 51 and Elm alone gives 90, so `--budget 60` suggests Elm.
- The ranking still decides which offer the student takes, so worths don't change a list's chances.

### Statuses

Once applications are out, add a `status` column. A blank means not sent, and capitals don't matter.

| Status | Use it when |
|-|-|
| `applied` | There's no decision yet. Use this for a deferral or a wait list too. |
| `denied` | The college said no. |
| `admitted` | It said yes, and the aid isn't known yet. |
| `affordable` | It said yes, and the aid is enough. |
| `unaffordable` | It said yes, and the aid isn't enough. |

- Leave the estimates as they were, even for a college that has decided. They're what tells how
  much its result says about the scenarios.
- Each scenario's chance is multiplied by the chance of every result in it, and these are scaled to
  total 100%, with no rounding. `applied` tells nothing. Every figure and the advice use the new
  chances.
- What's known is certain, and offers in hand count among the offers. An `admitted` college keeps
  each scenario's chance of aid.
- A college with a status is on every list. The budget is for the whole season, so its fee counts.
  It counts toward `--max-colleges` too, even after a denial.
- Results that have no chance together are a mistake, such as a denial where `admit` is always 100.
  The complaint names the first college, down the ranking, at which they become impossible.
- With no `status` column, a status under an unknown or blank heading is a mistake, and the
  complaint gives the first such row's line. The rule's limits are that the whole cell has to be one
  of the five words, so `rejected`, `denied in May` or `denied` with an invisible mark goes
  unnoticed, and that once there's a `status` column, even an empty one, no other is checked.

## An early round

Say that the sample's student applies early to Dogwood and Elm, and both say no. In a copy of
sample.csv called early.csv, add `,status` to the colleges' headings, and `,denied` to those two
rows. Then run:

    tmp/college-list early.csv --budget 300 --max-risk 5

The page now begins with what the denials say about how the application is being received:

    Scenario  Before     Now
    strong    25.00%   1.86%
    typical   50.00%  33.54%
    weak      25.00%  64.60%

The two fees have taken $130 of the $300, and what's left can't buy a safe enough list:

    No list can meet the limits.
    Within $300.00, and with every required college, the chance of no affordable offer can't get down to 5.00%.
    The lowest that it gets is 6.77%, with Dogwood College; Elm University; Fir State; Ginkgo College; Hazel State.

With `--max-risk 7`, that list is suggested, and its second line says what's left to do:

    Suggested list: 5 colleges, $230.00 in fees
    Still to send: 3 colleges, $100.00 in fees
    Chance of at least one affordable offer: 93.23%
    If decisions were unrelated, it would be: 94.57%

    Choice  Best affordable offer        Fee  Chance
         4  Dogwood College (denied)  $60.00   0.00%
         5  Elm University (denied)   $70.00   0.00%
         6  Fir State (required)      $55.00  50.24%
         7  Ginkgo College             $0.00   9.60%
         8  Hazel State               $45.00  33.39%
            No affordable offer                6.77%

As more applications go out and more decisions come in, fill in their statuses and run it again.

## How long it takes

The search is exact, so its time can grow exponentially. It's slowest when the limit on risk can't
be met, or only just can, and it slows down with more scenarios. These are times from trials on
generated lists, with and without worths and caps:

| Lists | Trials | Over a second | Longest |
|-|-:|-:|-|
| 40 in tiers of similar reaches, matches and safeties, often with waived fees | 12,000 | 6 | 1 s with three scenarios, and 3 s with five |
| 25 or 40 with widely varied estimates | 442 | 1 | 10 s, to choose 20 of 40 with seven scenarios |
| 60 with widely varied estimates | 158 | 3 | 21 s |
| 20 to 40 that favor different scenarios, of three or five | 180 | 4 | 3 s |

Of the lists in tiers, 99 in 100 took less than a third of a second. Those in
src/golden/matches.csv and src/golden/waived.csv take less than a tenth. These aren't limits, and a
longer list, or one with many scenarios, can take much longer.

## What's proved and what's tested

These rules are proved for any worksheet and any limits, with or without statuses. The proofs say
that an answer is right, and not that it comes, or how soon. They begin once the file and the options
have been read, and end before the page is put together. The formulas for the chances are in
src/meaning.stet and src/joint.stet, and src/figures.stet says how a percentage is read.

The advice:
- The suggested list has every college that's required or has a status. Counting those, it's within
  the budget and the cap. Its exact risk, given the results, is within the limit.
- If any list does all that, one is suggested, and no such list is better. "Better" goes by expected
  worth, or without worths by expected place, and ties go as described above.
- With worths, adding a college that isn't required, has no status and can't make an affordable
  offer changes neither whether a list is suggested, nor that list's expected worth, risk or fees.
- A cap that's at least the number of colleges changes no advice, even where lists tie.
- When the risk can't be met, the list that's picked as the safest meets all the other limits, and
  no list that meets them is safer.
- The colleges that are required or have a status are given as the reason for having no list exactly
  when their fees are over the budget or, failing that, their number is over the cap. The total or
  the number that's found for them is right.

The chances:
- The chance of each final destination, including none, and of each number of offers, affordable or
  not, is exactly what the formulas give. Each set of chances totals exactly one.
- With results, each of those chances, and each scenario's new chance, is exactly the chance of that
  outcome and the results together, divided by the chance of the results.
- Results are found to be impossible exactly when they have no chance together, and at the first
  college in the ranking where that's so.
- Zero affordable offers has the same chance as "No affordable offer", and zero offers is no
  likelier. There's no chance of more offers than applications.
- The figure for unrelated decisions comes from multiplying each college's overall chance of making
  no affordable offer, given the results. With only one scenario, it's the same as the real chance.

The rows and percentages that are prepared for the page:
- Each college on a list has one row, in the student's order, with its own fee and chance, and no
  other college has one. The list's fees are the total of its rows. What's still to send is the
  number and the fees of its rows that have no status.
- Each scenario's `Before` and `Now` are its own chances, as entered and given the results.
- With `--exact`, a percentage is exactly its chance, and is a fraction only if its digits never
  end. Rounded, it's off by less than 0.01 of a percentage point, and reads 0.00% or 100.00% only if
  it's impossible or certain.
- Each column of chances totals exactly 100%, rounded or not. `<0.01%` counts as 0, and `>99.99%` as
  100.
- The chance of no offer is never rounded down. "No affordable offer" and 0 affordable offers read
  as the same number, which totals 100% with the chance of at least one.
- Rounding never puts a risk on the wrong side of the limit. A suggested list's risk reads as within
  it, and when no list is safe enough, the lowest risk reads as above it. A suggested list's rows
  keep to the other limits too.

These are only tested:
- Reading the file: generated worksheets of up to 40 colleges and 7 scenarios, with and without
  worths and statuses, are typed out in many ways, and have to read back the same. A stray comma in
  a college's full row mustn't change what's read, and ditto marks in any cells have to be refused.
  Impossible results have to be blamed on the college that a model names. Headings have to be found,
  and repeated names refused, in any spelling that their rule allows. With no `status` column, a
  status in any ignored cell has to be refused. A mistake has to get the same line with each kind of
  line ending. Other mistakes, and the options, are tested by example. The proofs take each row to
  be a different college, and can't tell if a row was lost or misread.
- Putting the page together: that it shows the list that was picked, which figure goes where, which
  lines need a status, names, dollar amounts, exit codes, which rows get the hundredths that
  rounding leaves over, and that a fraction is in lowest terms. Generated files of up to 5
  colleges have to print what a simple model of the command does, digit for digit, rounded and with
  `--exact`, with and without a cap. The pages for one file of 12 colleges, for six early rounds and
  for six caps are checked too, with their alignment. Generated names have to read the same in the
  tables, the safest list's sentence and the complaint about a name that's listed twice.
- That the formulas are the right ones: that model lists every way the decisions can fall, and keeps
  those that agree with the results.
- That the program finishes, and doesn't crash, and that the search isn't held up by equal worths,
  colleges that can't change the outcome, an offer in hand, a scenario that's ruled out, a cap with
  money to spare, many similar colleges or mostly waived fees.
- Which list is picked when several tie on every count. The search skips some lists by remembering
  similar ones, and has to pick the same list as it does with nothing remembered.

Checked at run time: every number's range, that the scenarios' chances total 100, that worths never
rise down the ranking, that the results are possible, and that reducing a fraction leaves no
remainder.
