# Notes

## Open questions about the spec
- In names and headings, does "no-break space" take in the narrow one (U+202F) and the figure space
  (U+2007)? For now it's only U+00A0, so a name with one of those inside it is a different name.

## Rules that must always hold
1. The fees of the suggested list are never more than my budget.
2. Every college that I marked as required is on the suggested list.
3. The suggested list's chance of no affordable offer is never above my limit, however slightly.
4. I'm told that no list will do only when none will. Otherwise no list that would do is better
   than the one that I'm given.
5. The chances of each final destination, including none, total exactly one, on the page too.
6. The chances are exact for the estimates that I entered, and allow for decisions going the same
   way. Rounding never makes a list look safer than it is.
7. Ditto marks never lose a college without my being told. README.md gives the rule and its limit.
8. With worths, no list within my limits has a higher expected worth than the one that I'm given.
9. With worths, adding a college that isn't required, has no status and can't make an affordable
   offer never changes the suggested list's expected worth, risk or fees.
10. Every chance of an outcome is exactly what my estimates give for that outcome and my results
    together, divided by the chance of my results.
11. A college that's been applied to is on every suggested list, and its fee counts toward my
    budget.
12. The limit on risk and the choice of the best list go by the exact new chances, never by rounded
    ones.
13. A suggested list never has more colleges than my cap. Every college on it counts, even one
    that's free, required or has a status.
14. No list within my cap and my other limits is better than the one that I'm given.
15. Without a cap, the answers and the speed are as if there were no such option. A cap that's at
    least the number of colleges in the file changes no suggested list.
16. Names or headings that match by README.md's rule are always treated as the same.
17. A file with no `status` column is refused if an ignored column holds a status.
18. A quicker search changes no advice, even where lists tie, and lists that are quick stay quick.
    Forty colleges in tiers of similar ones take a few seconds at most, even with waived fees.

## Other rules that a user would notice
- A list that's exactly at the budget, or exactly at the limit on risk, is allowed.
- Any college that improves the expected place or worth and fits is added, however small the gain.
  One that can't change the outcome is left out, even if it's free, unless it's required or has a
  status.
- Among colleges of equal worth, the ranking decides which offer is taken, but not which list is
  best. So an optional college is left out if another of the same worth on the list is certain. Of
  colleges with the same worth, chances and fee, the higher-ranked are picked first. Chances in a
  scenario that the results rule out don't count in that.
- The search is exact, with no limit on colleges or time, and prints nothing until it ends.
- With no limit on risk and nothing that fits the budget, the suggested list is empty.
- When the risk is too high, the reason says "and with every required college" only if some college
  is marked as required. The safest list that it names has every college with a status, even one
  that has denied the student.
- A college that has denied the student, or is unaffordable, keeps its place in the ranking.
- If more colleges are required or already applied to than the cap allows, the reason reads like
  "The required colleges alone number 3, and the cap is 2 colleges." If their fees are over the
  budget too, only that reason is given.
- The cap has no upper limit, and `4.0` or `1,000` is refused. When the risk is too high, the reason
  gives the cap even if it's more than the file has colleges.
- `--max-risk` without `--budget` is refused. A repeated option takes its last value.
- Two colleges can't share a rank. Only the order of ranks counts, so ranks 1, 5 and 9 are printed
  as choices 1, 2 and 3. The order of the rows makes no difference.
- A row with nothing but a blank name is skipped, even if that name has invisible characters.
- A college's name reads the same in tables, sentences and complaints. The direction marks U+200E,
  U+200F and U+061C are left out, and any other control character is shown as U+FFFD. The table of
  scenarios shows their names in the same way.
- `college` is the first column of its table. The others may come in any order, and columns that
  the command doesn't know are ignored, but for rule 17. So is a second `college` column. A blank
  chance or fee is a mistake, and never a zero.
- Worths are checked even without `--budget`. If several colleges are worth more than the one ranked
  just above, the complaint is about the highest-ranked of them. Two `worth` columns are refused.
- Results are impossible if they only fit scenarios whose chance is 0. That's checked after every
  other mistake, and even without `--budget`. A scenario that the results rule out keeps its row.
- A college's row may leave off blank cells at its end, but can't have more cells than the row of
  headings, even blank ones. A status past the end of the headings gets that complaint too.
- A complaint gives the line on which its row begins. A line ends with a line feed, a carriage
  return or the pair, inside a quoted cell too. Outside quotes, a lone carriage return only ends a
  line if the file's first line ends with one.
- In the rule on ditto marks, a tab or a no-break space counts as a space.
- A fee may start with `$`, and a chance may end with `%`. More than two decimal places are refused,
  even if they're zeros, and are never rounded. So thirds are entered as 33.33, 33.33 and 33.34.
- After the chance of no offer is rounded up, the hundredths that a column still lacks go to the
  rows that lose most by being rounded down, and to the higher row if two tie. The scenarios' `Now`
  is rounded in the same way, with no row rounded up first.
- A chance that's rounded to nothing but is possible reads `<0.01%`, and one that's rounded to 100%
  but isn't certain reads `>99.99%`. They count as 0 and 100 in a column's total.
- Offers are counted twice: all of them, and just the affordable ones.
- The whole list's chances are printed even when no list can be suggested.
