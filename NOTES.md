# Notes

## Open questions about the spec
- **What makes a list the best?** The spec gives only a ranking. The best list is taken to be the
  one with the best expected place in that ranking, where no affordable offer counts as one place
  below the last college. So every step down the ranking costs the same, and a student can't say
  that the first choice is far ahead of the second.
- **What is an aid chance?** It's taken to be the chance that the college turns out affordable,
  given that it admits the student. A college that's affordable without aid has 100.
- **Does "each number of offers" count offers that can't be afforded?** Both counts are shown.
- **Is anything linked within a scenario?** No. The scenario is all that the colleges share, and
  within one, each decides by itself.

## Rules that must always hold
1. The fees of the suggested list are never more than my budget.
2. Every college that I marked as required is on the suggested list.
3. The suggested list's chance of no affordable offer is never above my limit, however slightly.
4. I'm told that no list will do only when none will. Otherwise no list that would do is better
   than the one that I'm given.
5. The chances of each final destination, including none, total exactly one, on the page too.
6. The chances are exact for the estimates that I entered, and allow for decisions going the same
   way. Rounding never makes a list look safer than it is.
