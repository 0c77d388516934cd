# Reviews

Bugs 1 to 3 below have since been fixed, and so has the gap about statuses under an unknown heading.
The owner has settled the other three gaps as they stand.

## 2027-01-07, at 9f5cd8a

Two bugs: a capped search that takes minutes, and a college that's counted twice. I found no wrong
calculation and no panic.

What I tried, with the built program:
- 2,500 random files of up to 7 colleges, with ties, chances of 0 and 100, worths, statuses and caps,
  against a separate model in fractions. The `--exact` chances of the lists, the advice and the exit
  codes all agreed.
- About 16,000 timed runs that choose 8 or 12 of 40, with and without waived fees, worths, certain
  colleges and money to spare.
- Odd files: ditto marks, quotes, line endings, encodings, invisible characters, the largest fee, a
  file that's cut short, doubled, linked or piped in, and a full disk. Odd and huge caps.

### Bug 1: choosing 12 of 40 takes minutes when most fees are waived and the budget is small

Thirty reaches and five matches are free, and five safeties cost $50 each. All favor the same
scenario.

    awk 'BEGIN {
      print "scenario,chance\nstrong,25\ntypical,50\nweak,25\n"
      print "college,rank,fee,required,admit strong,admit typical,admit weak,aid strong,aid typical,aid weak"
      for (i = 1; i <= 40; i++)
        print "C" i "," i "," (i <= 30 ? "0,,20,10,4,90,90,90" : i <= 35 ? "0,,60,40,20,60,60,60" : "50,,95,85,70,80,80,80")
    }' > waived.csv
    tmp/main waived.csv --budget 100 --max-risk 2 --max-colleges 12

**Right:** within seconds, no list will do, and the lowest risk is 3.00%, with five reaches, the
five matches and two safeties. The cap's ticket says that choosing 8 or 12 from an ordinary list of
40 should be quick, and gives waived fees as a reason for the cap. README.md's worst for it is 3 s.

**Seen:** that answer, after 276 s with nothing printed. It takes under 0.2 s without the cap, or
with `--budget 1000`, and 3 s with a cap of 8.

It doesn't depend on equal estimates. This gives each college its own, and the same run takes 281 s:

    awk -F, -v OFS=, '/^C[0-9]/ { d = $2 * 7 % 40 / 10; $5 += d; $6 += d / 2; $7 += d / 5 } { print }' waived.csv

Of 2,730 runs on generated lists of reaches, matches and safeties with many waived fees and a cap of
12, 172 took over a second, and I stopped 49 at 20 s. All that took over 4 s had a budget of $300 or
less and a limit on risk. Some of those had worths, and some ended by suggesting a list.

### Bug 2: a college that's listed twice is counted twice, if one name has a direction mark

    printf 'scenario,chance\nall,100\ncollege,rank,fee,required,admit all,aid all\nOak College,1,60,,50,100\nOak College\342\200\216,2,60,,50,100\n' > twice.csv
    tmp/main twice.csv --budget 120 --max-risk 30

The second name ends with an invisible U+200E, as a name that the owner once pasted did.

**Right:** exit 2, with `"Oak College" is listed twice`, as without the mark. NOTES.md says that two
colleges can't share a name, and that direction marks are left out of a name.

**Seen:** exit 0, and advice to apply to "Oak College" and "Oak College", for $120 and a risk of 25%.
The real risk is 50%, which is over the limit. Names that differ only by a zero-width space, or by a
no-break space in place of a space, pass too.

### Gaps for the owner to decide

README.md or NOTES.md names each of these. I tried them, and each could hurt a user.

- **A stray quotation mark can still hide a required college.** With a last column of notes, give Oak
  the note `" too` and the required Elm, below it, the note `"`. Elm vanishes from both lists, with
  exit 0. So it does with `"great fit` for Oak's note, or with `"""` as the ditto mark in both rows.
  The owner's rule was "Ditto marks never lose a college without my being told."
- **A decimal comma shifts a row that leaves off its notes.** Under
  `college,rank,fee,required,admit all,aid all,notes`, the row `Oak,1,60,,12,5,50` gives a chance of
  0.60%, where 6.25% was meant, with no warning.
- **A column with an unknown heading is ignored, even one that's full of statuses.** Head README.md's
  early round with `status` and a trailing U+200E, which looks right on screen. The denials are
  dropped, and the student is told to apply to Dogwood, which has said no, for a risk of 2.52%. In
  truth no list gets below 6.77%. The heading `statuses`, or a blank one, is ignored too.
- **Colleges that favor different scenarios are slow, with nothing printed meanwhile.** Thirty under
  three scenarios, with a limit on risk that can't be met, took 51 s.

## 2027-01-07, at 7c4ccd5

One more bug: a search that takes minutes with ordinary fees, with or without a cap. I found no
wrong calculation and no panic. The code hasn't changed since the review above, so its bugs and gaps
stand.

What I tried, with the built program:
- 1,500 random files of up to 30 colleges and 6 scenarios, with statuses, against a separate model
  in fractions. Every rounded percentage for the scenarios and the whole list agreed, and the 197
  files with impossible results were refused.
- Timed searches, mostly without a cap, on 11,000 lists of 25 to 40 colleges that all favor the same
  scenario. They had statuses, worths, certain colleges, odd fees, and limits on risk at and just
  above the lowest that the program names. Of the 9,000 with varied estimates, none took over 2 s.
  Of the 2,000 made of three tiers, 12 did, and I stopped 8 of those at 5 s (bug 3).
- Large files. With a budget, 300 colleges took 0.4 s, 50 scenarios took 0.4 s, and 1,000 colleges
  took 7 s and 1.3 GB.
- Odd numbers (`.5`, `1e1`, `-0`, `"62,50"`), ditto marks beside odd spaces and line breaks, mixed
  line endings, names that look like headings, a row of totals, and odd or repeated options.

### Bug 3: a list of 40 with many similar matches takes minutes under a tight limit on risk

Nine reaches, 28 matches and three safeties cost $60 each. The safeties nearly always admit, but
their aid is doubtful. All favor the same scenario.

    awk 'BEGIN {
      print "scenario,chance\nstrong,25\ntypical,50\nweak,25\n"
      print "college,rank,fee,required,admit strong,admit typical,admit weak,aid strong,aid typical,aid weak"
      for (i = 1; i <= 40; i++)
        print "C" i "," i ",60,," (i <= 9 ? "30,15,5,80,60,35" : i <= 37 ? "70,50,25,100,100,100" : "99,95,85,40,40,40")
    }' > tiers.csv
    tmp/main tiers.csv --budget 1000 --max-risk 0.1
    tmp/main tiers.csv --budget 750 --max-risk 1
    tmp/main tiers.csv --budget 100000 --max-colleges 12 --max-risk 1

**Right:** an answer within seconds. In the first run no list will do, and the lowest risk is 0.18%,
with 13 matches and the three safeties. The others suggest C1, C10 to C19 and C38, with a risk of
0.95%. The ticket on statuses says that ordinary lists of 40 should stay quick, and the cap's says
that choosing 12 of 40 should be, "even when money is no object". README.md warns of such times for
40 only where colleges favor different scenarios, or for bug 1.

**Seen:** those answers, after 177 s, 76 s and 63 s, with nothing printed meanwhile. The second and
third take 0.1 s with `--max-risk 1.5`. Unlike bug 1, this needs no cap, waived fee or small budget.

With a different worth for each college (101 less its rank), the second run takes 59 s. This gives
each college its own estimates, and the second and third runs then take 40 s and 34 s:

    awk -F, -v OFS=, '/^C[0-9]/ { d = $2 * 7 % 40 / 10; $5 -= d; $6 -= d / 2; $7 -= d / 5 } { print }' tiers.csv
