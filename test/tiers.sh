#!/bin/sh
# Runs the built program, $PROGRAM, on the owner's lists of 40 reaches, matches and safeties, with
# equal estimates in each tier and with slightly different ones, and with and without worths.
set -eu
. "$(dirname "$0")/helpers.sh"

# Writes a list of $1 reaches and $2 matches, with safeties after them. The tiers' fees and chances
# are $3, $4 and $5. Each college's chances of admission are moved by up to four times $spread.
write_list() {
  awk -v reaches="$1" -v matches="$2" -v reach="$3" -v middle="$4" -v safety="$5" \
      -v spread="$spread" -v worths="$worths" 'BEGIN {
    OFS = ","
    print "scenario,chance\nstrong,25\ntypical,50\nweak,25"
    print "college,rank,required,fee,admit strong,admit typical,admit weak",
      "aid strong,aid typical,aid weak", (worths == "none" ? "notes" : "worth")
    for (i = 1; i <= 40; i++) {
      tier = (i > reaches) + (i > reaches + matches)
      split(tier == 0 ? reach : tier == 1 ? middle : safety, cell, ",")
      d = spread * (i * 7 % 40) / 10
      print "C" i, i, "", cell[1], cell[2] + d, cell[3] + d / 2, cell[4] + d / 5,
        cell[5], cell[6], cell[7], (worths == "tier" ? 100 - 25 * tier : 101 - i)
    }
  }' > list.csv
}

# Checks that the options after $1 give that exit code in time.
check() {
  wanted=$1
  shift
  echo "worths $worths, spread $spread"
  expect_exit "$wanted" timeout 10 "$PROGRAM" list.csv "$@"
}

for worths in none rank tier; do
  for spread in 0 -1; do
    write_list 9 28 60,30,15,5,80,60,35 60,70,50,25,100,100,100 60,99,95,85,40,40,40
    check 1 --budget 1000 --max-risk 0.1
    check 0 --budget 750 --max-risk 1
    check 0 --budget 100000 --max-colleges 12 --max-risk 1
  done

  for spread in 0 1; do
    write_list 30 5 0,20,10,4,90,90,90 0,60,40,20,60,60,60 50,95,85,70,80,80,80
    check 1 --budget 100 --max-colleges 12 --max-risk 2
    write_list 6 30 0,20,10,4,90,90,90 0,60,40,20,60,60,60 50,95,85,70,80,80,80
    check 1 --budget 100 --max-colleges 12 --max-risk 0.1
  done
done
