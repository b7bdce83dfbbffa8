#!/bin/sh
# Runs the built program on a congested city of 4,000 junctions, on real threads.
set -eu
here=$(dirname "$0")
awk -v side=64 -v districts=250 -v trips=300000 -f "$here/make_city.awk"
river="Bridge 0,Bridge 1,Bridge 2,Bridge 3,Bridge 4,Bridge 5,Bridge 6,Bridge 7"
cat > plans.csv << END
plan,action,road,from,to,minutes,capacity,one_way
Works,close,Bridge 3,28:32,28:33,,,
One lane,change,Bridge 4,,,1,900,
Works,add,Pontoon,29:32,Pier,1,900,yes
Works,add,Ramp,Pier,29:33,1,900,
END

# STET_CORES lets the program use more threads than this machine has cores.
for threads in 1 2 7; do
  STET_CORES=8 "$PROGRAM" roads.csv trips.csv --threads "$threads" --tolerance 0.001 \
    --close "Bridge 3" --close "$river" --plans plans.csv \
    --volumes "volumes$threads" --journeys "journeys$threads" > "report$threads"
  for output in report volumes journeys; do cmp "${output}1" "$output$threads"; done
done

awk -v tolerance=0.001 -v scenarios=5 -v closed=19 -f "$here/check_traffic.awk" \
  trips.csv volumes1 journeys1

# With no bridge, at least a tenth of the trips are cut off.
awk -F, '
  { gsub(/"/, "") }
  $1 ~ /Bridge 7/ { trips += $6; if ($5 == "unreachable") unreachable += $6 }
  END { if (unreachable < trips / 10) { print "trips cross with no bridge"; exit 1 } }
' journeys1

# The new road has traffic.
grep -Eq '^Pontoon +29:32 +Pier +[1-9][0-9,]* +[0-9]+% ' report1
