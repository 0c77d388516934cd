#!/bin/sh
# Runs the built program, $PROGRAM, on 40 colleges under 5 scenarios. That makes about a trillion
# lists, so it only finishes in time if the search skips nearly all of them. It does so without
# worths, with different ones and with equal ones, and then with statuses for a few, half or all.
# Last, it chooses 8 or 12 of them, with and without money to spare.
set -eu
. "$(dirname "$0")/helpers.sh"

awk 'BEGIN {
  print "scenario,chance"
  for (s = 1; s <= 5; s++) print "s" s ",20"
  printf "college,rank,fee,required"
  for (s = 1; s <= 5; s++) printf ",admit s%d,aid s%d", s, s
  print ""
  for (i = 1; i <= 40; i++) {
    printf "C%d,%d,%d.%02d,%s", i, i, 30 + i * 37 % 60, i * 53 % 100, (i == 17 ? "yes" : "")
    for (s = 1; s <= 5; s++) {
      printf ",%d,%d", (5 + 1.75 * i + i * 7 % 15) * s / 5 + i * s % 10, 40 + i * (s + 12) % 61
    }
    print ""
  }
}' > ranked.csv

# Adds a column of worths, in which each run of $1 colleges is equal.
with_worths() {
  awk -F, -v run="$1" '
    /^college/ { $0 = $0 ",worth" }
    /^C[0-9]/ { $0 = $0 "," (100 - 2 * run * int(($2 - 1) / run)) }
    { print }' ranked.csv
}

# Checks that the arguments after $1 get a suggested list whose chances total 100%, and whose table
# meets the awk condition $1. It's added up as a reader would, in cents and hundredths of a percent.
expect_list() {
  condition=$1
  shift
  expect_exit 0 timeout 60 "$PROGRAM" "$@"
  sed -n '/^Suggested list/,/^Number/p' out | tr -d '.%$>' | sed 's/<001/0/' | awk '
    $2 ~ /^C[0-9]+$/ { colleges++; fees += $(NF - 1); total += $NF }
    /No affordable offer/ { risk = $NF + 0; total += $NF }
    /C17 \(required\)/ { has_required = 1 }
    /\((applied|denied|admitted|affordable|unaffordable)\)/ { sent++ }
    END { exit !(total == 10000 && '"$condition"') }' ||
    { echo "$*: expected a total of 100% and $condition, but got: $(cat out)"; exit 1; }
}

# Checks that the arguments after $1 get no list, and that the page has the words $1.
expect_no_list() {
  words=$1
  shift
  expect_exit 1 timeout 60 "$PROGRAM" "$@"
  expect_text out "$words"
}

check() {
  expect_list 'has_required && fees <= 80000 && risk <= 500' "$1" --budget 800 --max-risk 5
  expect_no_list 'No list can meet the limits' "$1" --budget 800 --max-risk 0.1
}

# Gives $2 colleges of the file $1 a status, from the list $3 in turn, and sets a budget that
# leaves $400 after their fees.
check_statuses() {
  awk -F, -v count="$2" -v list="$3" '
    BEGIN { kinds = split(list, statuses, " ") }
    /^college/ { $0 = $0 ",status" }
    /^C[0-9]/ && $2 * 7 % 40 < count { fees += $3; $0 = $0 "," statuses[1 + sent++ % kinds] }
    { print }
    END { print int(fees) + 400 > "budget" }' "$1" > statuses.csv
  budget=$(cat budget)

  expect_exit 0 timeout 60 "$PROGRAM" statuses.csv --budget "$budget" --exact
  expect_list "sent == $2 && fees <= 100 * $budget" statuses.csv --budget "$budget"
}

# Chooses at most $2 colleges from the file $1, for at most $3 dollars and a risk of $4 percent.
check_cap() {
  expect_list "1 <= colleges && colleges <= $2 && fees <= 100 * $3 && risk <= 100 * $4" \
    "$1" --max-colleges "$2" --budget "$3" --max-risk "$4"
}

check ranked.csv
for run in 1 10 40; do
  with_worths "$run" > worths.csv
  check worths.csv
done

with_worths 10 > worths.csv
for file in ranked.csv worths.csv; do
  for count in 3 20 40; do
    check_statuses "$file" "$count" denied
    check_statuses "$file" "$count" 'denied admitted applied unaffordable affordable'
  done
done

with_worths 40 > equal.csv
for file in ranked.csv worths.csv equal.csv; do
  for cap in 8 12; do
    for budget in 450 100000; do
      check_cap "$file" "$cap" "$budget" 100
      check_cap "$file" "$cap" "$budget" 10
      expect_no_list "and $cap colleges, and with every required college" \
        "$file" --max-colleges "$cap" --budget "$budget" --max-risk 0.1
    done
  done
done
