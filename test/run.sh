#!/bin/sh
# Runs the built program, $PROGRAM, on the example town.
set -eu
example=$(dirname "$0")/../example

"$PROGRAM" "$example/roads.csv" "$example/trips.csv" --close Causeway > report
grep -Eq '^all open +settled .* 7,410 +0 ' report
grep -Eq '^without Causeway +settled .* 7,200 +210 ' report

# README.md shows this whole report.
"$PROGRAM" "$example/roads.csv" "$example/trips.csv" --rows 3 \
  --close "Old Bridge" --close "Old Bridge,Causeway" > report
shown=$(sed -n '/^    scenario  /,/^#/p' "$example/../README.md" | sed -e '$d' -e 's/^    //')
echo "$shown" | diff - report

# README.md shows this plan.
"$PROGRAM" "$example/roads.csv" "$example/trips.csv" --plans "$example/plans.csv" > report
grep -Eq '^Pontoon +Market +Station +new +706 +[+]706$' report

code=0
"$PROGRAM" "$example/roads.csv" "$example/trips.csv" --max-rounds 1 > report || code=$?
test "$code" = 1
grep -q 'NOT SETTLED' report

# An input and both outputs can be pipes.
cat "$example/trips.csv" | {
  { "$PROGRAM" "$example/roads.csv" /dev/fd/5 --volumes /dev/fd/3 --journeys /dev/fd/4 3>&1 > report |
    cat > volumes; } 4>&1 | cat > journeys
} 5<&0
grep -q '^all open,yes,Causeway,Docks,Island,open,60,' volumes
grep -q '^all open,yes,Island,Market,routed,150,' journeys

# A link to a table that's about to be made doesn't let the other table replace it.
ln -s new link
code=0
"$PROGRAM" "$example/roads.csv" "$example/trips.csv" --volumes new --journeys link 2> error || code=$?
test "$code" = 3
grep -q '^scenario,settled,road,' new

# Links are followed to judge an output's folder, and a stream or a device needs none.
save_to() { "$PROGRAM" "$example/roads.csv" "$example/trips.csv" --journeys "$1" > report 2> error; }
mkdir folder
ln -s folder to_folder
ln -s folder/later to_new_file
ln -s missing to_nothing
for path in to_folder/j to_new_file folder/../j /dev/null /dev/stdout /dev/fd/1; do
  save_to "$path"
  test ! -s error
done

for path in to_folder to_nothing/j missing/./j missing/../j . ..; do
  code=0
  save_to "$path" || code=$?
  test "$code" = 2
  grep -qF "\"$path\"" error
done

"$PROGRAM" --help | grep -q usage
