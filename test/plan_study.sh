#!/bin/sh
# In the bridge study's city, a plan gives the very numbers that editing the roads file does.
set -eu
awk -f "$(dirname "$0")/make_bridge_study.awk"

# "Rebuilt" is as large as a plan gets: it closes every road, and adds each again.
cat > plans.csv << END
plan,action,road,from,to,minutes,capacity,one_way
Works,change,Bridge 4,,,,1500,
Works,close,Bridge 2,J6630,J6510,,,
Works,add,Pontoon,J6631,Pier,1,900,yes
Works,add,Ramp,Pier,J6511,1,900,
END
awk -F, 'NR > 1 { print "Rebuilt,close," $1 ",,,,,"; print "Rebuilt,add,New " $0 }' roads.csv >> plans.csv
"$PROGRAM" roads.csv trips.csv --plans plans.csv --volumes volumes --journeys journeys > report

sed -e '/^Bridge 4,/s/4400/1500/' -e '/^Bridge 2,/s/$/yes/' roads.csv > edited.csv
sed -n 's/^Works,add,//p' plans.csv >> edited.csv
"$PROGRAM" edited.csv trips.csv --volumes edited_volumes --journeys edited_journeys > edited_report

# Prints a scenario's rows of a table, without its name or the directions that it closes.
rows_of() { grep "^$1," "$2" | tr -d '"' | grep -v ',closed,0,$' | cut -d, -f2-; }

for table in volumes journeys; do
  rows_of Works "$table" > found
  rows_of "all open" "edited_$table" | cmp - found
  test -s found
  rows_of Rebuilt "$table" | sed 's/,New /,/' > found
  rows_of "all open" "$table" | cmp - found
done
