# Notes

## Open questions about the spec
- **What makes a list the best?** The spec gives only a ranking. The best list is taken to be the
  one with the best expected place in that ranking, where no affordable offer counts as one place
  below the last college. So every step down the ranking costs the same, and a student can't say
  that the first choice is far ahead of the second. With two colleges, money for one and no
  `--max-risk`, a first choice at 51% beats a second that's certain. Adding a third that never
  admits reverses that advice, since no offer then counts as place 4. The alternative is for the
  student to give each college, and no offer, a value.
- **How long is a short list?** There's no limit, and a slow search prints nothing until it ends.
  README.md says which lists are slow. The alternatives are a limit on colleges or on time, or an
  answer that may not be the best.
- **Should a file that's valid CSV, but probably mistyped, be refused?** These are read with no
  warning. Refusing them would also refuse some files that are right.
  - In a row that leaves off its blank notes, `12,5` for 12.5 shifts the cells after it into the
    notes. The alternative is to require every cell of every row.
  - Chances typed as fractions, such as 0.8 for 80%, are read as 0.8%. The alternative is to require
    the `%` sign.
- **What is an aid chance?** It's taken to be the chance that the college turns out affordable,
  given that it admits the student. A college that's affordable without aid has 100.
- **Does "each number of offers" count offers that can't be afforded?** Both counts are shown.
- **Is anything linked within a scenario?** No. The scenario is all that the colleges share, and
  within one, each decides by itself.

## Rules that must always hold
1. The fees of the suggested list are never more than my budget.
2. Every college that I marked as required is on the suggested list.
3. The suggested list's chance of no affordable offer is never above my limit, however slightly.
4. I'm told that no list will do only when none will. Otherwise no list that would do is better
   than the one that I'm given.
5. The chances of each final destination, including none, total exactly one, on the page too.
6. The chances are exact for the estimates that I entered, and allow for decisions going the same
   way. Rounding never makes a list look safer than it is.
7. Ditto marks never lose a college without my being told. README.md gives the rule and its limit.

## Other rules that a user would notice
- A list that's exactly at the budget, or exactly at the limit on risk, is allowed.
- Any college that improves the expected place and fits is added, however small the gain. One that
  can't change the outcome is left out, even if it's free, unless it's required.
- With no limit on risk and nothing that fits the budget, the suggested list is empty.
- `--max-risk` without `--budget` is refused.
- Two colleges can't share a rank. Only the order of ranks counts, so ranks 1, 5 and 9 are printed
  as choices 1, 2 and 3. The order of the rows makes no difference.
- Two colleges, or two scenarios, can't share a name. Names and headings ignore case.
- A college's name reads the same in tables, sentences and complaints. The direction marks U+200E,
  U+200F and U+061C are left out, and any other control character is shown as U+FFFD.
- `college` is the first column of its table. The others may come in any order, and columns that
  the command doesn't know are ignored. A blank chance or fee is a mistake, and never a zero.
- A college's row may leave off blank cells at its end, but can't have more cells than the row of
  headings, even blank ones.
- In the rule on ditto marks, a tab or a no-break space counts as a space.
- A fee may start with `$`, and a chance may end with `%`. More than two decimal places are refused,
  even if they're zeros, and are never rounded. So thirds are entered as 33.33, 33.33 and 33.34.
- After the chance of no offer is rounded up, the hundredths that a column still lacks go to the
  rows that lose most by being rounded down, and to the higher row if two tie.
- A chance that's rounded to nothing but is possible reads `<0.01%`, and one that's rounded to 100%
  but isn't certain reads `>99.99%`. They count as 0 and 100 in a column's total.
- The whole list's chances are printed even when no list can be suggested.
