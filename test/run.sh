#!/bin/sh
# Tests the output and exit codes of the built program, $PROGRAM. It runs in an empty folder.
set -eu
. "$(dirname "$0")/helpers.sh"

cat > in.csv <<'END'
scenario,chance
good,50
bad,50

college,rank,fee,required,admit good,admit bad,aid good,aid bad
State,2,40,,90,60,100,100
Oak,1,62.50,,80,20,50,50
END

expect_exit 0 "$PROGRAM" in.csv
expect_text out 'Chance of at least one affordable offer: 79.00%'

expect_exit 0 "$PROGRAM" in.csv --budget 100 --max-risk 25
expect_text out 'Suggested list: 1 college, $40.00 in fees'

expect_exit 1 "$PROGRAM" in.csv --budget 100 --max-risk 24.99
expect_text out 'No list can meet the limits.'

expect_exit 2 "$PROGRAM" missing
expect_text err 'no such file or folder'

expect_exit 0 "$PROGRAM" --help
expect_text out usage

# Output that's lost outranks the news that no list will do.
if [ -w /dev/full ]; then
  expect_exit 3 sh -c '"$PROGRAM" in.csv --budget 0 --max-risk 0 > /dev/full'
  expect_text err 'the output is incomplete'
fi
