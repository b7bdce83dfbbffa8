# Works out from a trips file and the saved tables alone that every trip is accounted for, that the
# trips' vehicles balance at every place, that closed roads are empty, and that each gap is below the
# tolerance. It also takes how many scenarios there should be, and how many closed directions in all.
#
#   awk -v tolerance=0.001 -v scenarios=2 -v closed=1 -f check_traffic.awk trips.csv volumes journeys

function fail(message) { if (failed++ < 10) print message }

BEGIN { FS = "," }
FNR == 1 { next }
{ gsub(/"/, "") }  # Some cells are quoted, but none holds a comma.

FILENAME == ARGV[1] { wanted += $3 }

FILENAME == ARGV[2] {
  trip_vehicles = NF == 9 ? $9 : $7
  if ($6 == "closed") {
    closed_found++
    if ($7 != 0 || trip_vehicles != 0) fail("traffic on a closed road: " $0)
  }
  driven[$1] += trip_vehicles * $8; counted[$1] += trip_vehicles * ($8 < 60 ? $8 : 60)
  surplus[$1, $4] -= trip_vehicles; surplus[$1, $5] += trip_vehicles
}

FILENAME == ARGV[3] {
  listed[$1] += $6
  if ($5 == "routed") { needed[$1] += $6 * $7; surplus[$1, $3] += $6; surplus[$1, $4] -= $6 }
}

END {
  for (place in surplus) if (surplus[place] != 0) fail("unbalanced: " place)
  for (name in driven) {
    scenarios_found++
    gap = (driven[name] - needed[name]) / counted[name]
    if (gap < 0 || gap >= tolerance) fail(name ": the gap is " gap)
    if (listed[name] != wanted) fail(name ": trips are missing")
  }
  if (scenarios_found != scenarios || closed_found != closed) fail("the scenarios are wrong")
  exit failed > 0
}
