# Notes

## Rules that must always hold
1. A suggested list has every college that I marked as required or have applied to.
2. A suggested list is never over my budget or my cap. Every college on it counts toward both, even
   one that's free, required or has a status.
3. A suggested list's chance of no affordable offer is never above my limit, however slightly.
4. I'm told that no list will do only when none will. Otherwise no list within my limits is better
   than the one that I'm given, by expected worth or, without worths, by expected place.
5. The chances of each final destination, including none, total exactly one, on the page too.
6. Every chance is exactly what my estimates give for that outcome and my results together, divided
   by the chance of my results, and allows for decisions going the same way. The limit on risk and
   the choice of list go by those exact chances. Rounding never makes a list look safer than it is.
7. With worths, adding a college that isn't required, has no status and can't make an affordable
   offer never changes the suggested list's expected worth, risk or fees.
8. A cap that's at least the number of colleges in the file changes no suggested list.
9. Forty colleges in tiers of similar ones take a few seconds at most, even with waived fees.
10. Ditto marks never lose a college without my being told. README.md gives the rule and its limit.
11. Names or headings that match by README.md's rule are always treated as the same.
12. A file with no `status` column is refused if an ignored column holds a status.

## Other rules that a user would notice

### The advice
- A list that's exactly at the budget, or exactly at the limit on risk, is allowed.
- Any college that improves the expected place or worth and fits is added, however small the gain.
  One that can't change the outcome is left out, even if it's free, unless it's required or has a
  status.
- Among colleges of equal worth, the ranking doesn't decide which list is best. So an optional
  college is left out if another of the same worth on the list is certain.
- Of colleges with the same worth, chances and fee, the higher-ranked are picked first. Once any
  college has a status, their chances in a scenario that can't happen don't count in that. Until
  then they do, even in a scenario whose chance is 0.
- A college that has denied the student, or is unaffordable, keeps its place in the ranking.
- With no limit on risk and nothing that fits the budget, the suggested list is empty.
- The search has no limit on colleges or time, and nothing is printed until it ends.

### When no list will do
- The whole list's chances are printed all the same.
- When the risk is too high, the reason says "and with every required college" only if some college
  is marked as required. It gives the cap even if that's more than the file has colleges. The safest
  list that it names has every college with a status, even one that has denied the student.
- If more colleges are required or already applied to than the cap allows, the reason reads like
  "The required colleges alone number 3, and the cap is 2 colleges."

### The options
- The cap has no upper limit, and `4.0` or `1,000` is refused.
- A repeated option takes its last value.

### The file
- `college` is the first column of its table. The others may come in any order, and columns that
  the command doesn't know are ignored, but for rule 12. So is a second `college` column. Two of any
  other column that it knows, such as `worth`, are refused.
- A college's row can't have more cells than the row of headings, even blank ones. A status past the
  end of the headings gets that complaint too.
- A row with nothing but a blank name is skipped, even if that name has invisible characters.
- Two colleges can't share a rank. Only the order of ranks counts, so ranks 1, 5 and 9 are printed
  as choices 1, 2 and 3. The order of the rows makes no difference.
- A fee may start with `$`, and a chance may end with `%`. More than two decimal places are refused,
  even if they're zeros, and are never rounded. So thirds are entered as 33.33, 33.33 and 33.34.
- A blank chance or fee is a mistake, and never a zero.
- Worths are checked even without `--budget`. If several colleges are worth more than the one ranked
  just above, the complaint is about the highest-ranked of them.
- Results are impossible if they only fit scenarios whose chance is 0. That's checked after every
  other mistake, and even without `--budget`.
- In the rule on ditto marks, a tab or a no-break space counts as a space.
- A complaint about a row's cells, or a ditto mark, gives the line on which that row begins. Text
  after a closing quote, a quote in an unquoted cell and a quote that's never closed are blamed on
  their own line.
- A line ends with a line feed, a carriage return or the pair, inside a quoted cell too. Outside
  quotes, a lone carriage return only ends a line if the file's first line ends with one.

### The page
- A college's name reads the same in tables, sentences and complaints. The direction marks U+200E,
  U+200F and U+061C are left out, and any other control character is shown as U+FFFD. The table of
  scenarios shows their names in the same way.
- A scenario that the results rule out keeps its row.
- After the chance of no offer is rounded up, the hundredths that a column still lacks go to the
  rows that lose most by being rounded down, and to the higher row if two tie. The scenarios' `Now`
  is rounded in the same way, with no row rounded up first.
- A chance that's rounded to nothing but is possible reads `<0.01%`, and one that's rounded to 100%
  but isn't certain reads `>99.99%`.
