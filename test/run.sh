#!/bin/sh
# Runs the built program, $PROGRAM, on the example town.
set -eu
example=$(dirname "$0")/../example

"$PROGRAM" "$example/roads.csv" "$example/trips.csv" --close Causeway > report
grep -Eq '^all open +settled .* 7,410 +0 ' report
grep -Eq '^without Causeway +settled .* 7,200 +210 ' report

code=0
"$PROGRAM" "$example/roads.csv" "$example/trips.csv" --max-rounds 1 > report || code=$?
test "$code" = 1
grep -q 'NOT SETTLED' report

"$PROGRAM" --help | grep -q usage
