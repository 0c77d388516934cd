# Reviews

## 2027-01-07, at 9f5cd8a

Two bugs: a capped search that takes minutes, and a college that's counted twice. I found no wrong
calculation and no panic.

What I tried, with the built program:
- 2,500 random files of up to 7 colleges, with ties, chances of 0 and 100, worths, statuses and caps,
  against a separate model in fractions. The `--exact` chances of the lists, the advice and the exit
  codes all agreed.
- About 16,000 timed runs that choose 8 or 12 of 40, with and without waived fees, worths, certain
  colleges and money to spare.
- Odd files: ditto marks, quotes, line endings, encodings, invisible characters, the largest fee, a
  file that's cut short, doubled, linked or piped in, and a full disk. Odd and huge caps.

### Bug 1: choosing 12 of 40 takes minutes when most fees are waived and the budget is small

Thirty reaches and five matches are free, and five safeties cost $50 each. All favor the same
scenario.

    awk 'BEGIN {
      print "scenario,chance\nstrong,25\ntypical,50\nweak,25\n"
      print "college,rank,fee,required,admit strong,admit typical,admit weak,aid strong,aid typical,aid weak"
      for (i = 1; i <= 40; i++)
        print "C" i "," i "," (i <= 30 ? "0,,20,10,4,90,90,90" : i <= 35 ? "0,,60,40,20,60,60,60" : "50,,95,85,70,80,80,80")
    }' > waived.csv
    tmp/main waived.csv --budget 100 --max-risk 2 --max-colleges 12

**Right:** within seconds, no list will do, and the lowest risk is 3.00%, with five reaches, the
five matches and two safeties. The cap's ticket says that choosing 8 or 12 from an ordinary list of
40 should be quick, and gives waived fees as a reason for the cap. README.md's worst for it is 3 s.

**Seen:** that answer, after 276 s with nothing printed. It takes under 0.2 s without the cap, or
with `--budget 1000`, and 3 s with a cap of 8.

It doesn't depend on equal estimates. This gives each college its own, and the same run takes 281 s:

    awk -F, -v OFS=, '/^C[0-9]/ { d = $2 * 7 % 40 / 10; $5 += d; $6 += d / 2; $7 += d / 5 } { print }' waived.csv

Of 2,730 runs on generated lists of reaches, matches and safeties with many waived fees and a cap of
12, 172 took over a second, and I stopped 49 at 20 s. All that took over 4 s had a budget of $300 or
less and a limit on risk. Some of those had worths, and some ended by suggesting a list.

### Bug 2: a college that's listed twice is counted twice, if one name has a direction mark

    printf 'scenario,chance\nall,100\ncollege,rank,fee,required,admit all,aid all\nOak College,1,60,,50,100\nOak College\342\200\216,2,60,,50,100\n' > twice.csv
    tmp/main twice.csv --budget 120 --max-risk 30

The second name ends with an invisible U+200E, as a name that the owner once pasted did.

**Right:** exit 2, with `"Oak College" is listed twice`, as without the mark. NOTES.md says that two
colleges can't share a name, and that direction marks are left out of a name.

**Seen:** exit 0, and advice to apply to "Oak College" and "Oak College", for $120 and a risk of 25%.
The real risk is 50%, which is over the limit. Names that differ only by a zero-width space, or by a
no-break space in place of a space, pass too.

### Gaps for the owner to decide

README.md or NOTES.md names each of these. I tried them, and each could hurt a user.

- **A stray quotation mark can still hide a required college.** With a last column of notes, give Oak
  the note `" too` and the required Elm, below it, the note `"`. Elm vanishes from both lists, with
  exit 0. So it does with `"great fit` for Oak's note, or with `"""` as the ditto mark in both rows.
  The owner's rule was "Ditto marks never lose a college without my being told."
- **A decimal comma shifts a row that leaves off its notes.** Under
  `college,rank,fee,required,admit all,aid all,notes`, the row `Oak,1,60,,12,5,50` gives a chance of
  0.60%, where 6.25% was meant, with no warning.
- **A column with an unknown heading is ignored, even one that's full of statuses.** Head README.md's
  early round with `status` and a trailing U+200E, which looks right on screen. The denials are
  dropped, and the student is told to apply to Dogwood, which has said no, for a risk of 2.52%. In
  truth no list gets below 6.77%. The heading `statuses`, or a blank one, is ignored too.
- **Colleges that favor different scenarios are slow, with nothing printed meanwhile.** Thirty under
  three scenarios, with a limit on risk that can't be met, took 51 s.
