#!/bin/sh
# Runs the built program on a congested city of 4,000 junctions, on real threads.
set -eu
awk -v side=64 -v districts=250 -v trips=300000 -f "$(dirname "$0")/make_city.awk"
river="Bridge 0,Bridge 1,Bridge 2,Bridge 3,Bridge 4,Bridge 5,Bridge 6,Bridge 7"
cat > plans.csv << END
plan,action,road,from,to,minutes,capacity,one_way
Works,close,Bridge 3,28:32,28:33,,,
One lane,change,Bridge 4,,,1,900,
Works,add,Pontoon,29:32,Pier,1,900,yes
Works,add,Ramp,Pier,29:33,1,900,
END

# STET_CORES lets the program use more threads than this machine has cores.
for threads in 1 2 7; do
  STET_CORES=8 "$PROGRAM" roads.csv trips.csv --threads "$threads" --tolerance 0.001 \
    --close "Bridge 3" --close "$river" --plans plans.csv \
    --volumes "volumes$threads" --journeys "journeys$threads" > "report$threads"
  for output in report volumes journeys; do cmp "${output}1" "$output$threads"; done
done

# Works out from the saved tables alone that every trip is accounted for, that the vehicles balance
# at every junction, that closed roads are empty, and that the gap is below the tolerance.
awk -F, '
  function fail(message) { print message; failed = 1 }
  FNR == 1 { next }
  { gsub(/"/, "") }  # Some cells are quoted, but none holds a comma.
  FILENAME == "trips.csv" { wanted += $3; next }
  FILENAME == "volumes1" {
    if ($6 == "closed") { closed++; if ($7 != 0) fail("traffic on a closed road: " $0) }
    driven[$1] += $7 * $8; counted[$1] += $7 * ($8 < 60 ? $8 : 60)
    surplus[$1, $4] -= $7; surplus[$1, $5] += $7
    next
  }
  { listed[$1] += $6 }
  $5 == "unreachable" { unreachable[$1] += $6 }
  $5 == "routed" { needed[$1] += $6 * $7; surplus[$1, $3] += $6; surplus[$1, $4] -= $6 }
  END {
    for (place in surplus) if (surplus[place] != 0) fail("unbalanced: " place)
    for (name in driven) {
      scenarios++
      gap = (driven[name] - needed[name]) / counted[name]
      if (gap < 0 || gap >= 0.001) fail(name ": the gap is " gap)
      if (listed[name] != wanted) fail(name ": trips are missing")
      if (name ~ /Bridge 7/ && unreachable[name] < wanted / 10) fail("trips cross with no bridge")
    }
    if (scenarios != 5 || closed != 19) fail("the scenarios are wrong")
    exit failed
  }
' trips.csv volumes1 journeys1

# The new road has traffic.
grep -Eq '^Pontoon +29:32 +Pier +[1-9][0-9,]* +[0-9]+% ' report1
