#!/bin/sh
# Puts buses and lorries on the main roads of the bridge study's city.
set -eu
here=$(dirname "$0")
. "$here/timing.sh"

awk -f "$here/make_bridge_study.awk"
awk 'NR == 1 { print $0 ",fixed"; next } { print $0 "," (/^(Avenue|Bridge|Motorway)/ ? NR % 400 : "") }' \
  roads.csv > fixed.csv
cat > plans.csv << END
plan,action,road,from,to,minutes,capacity,one_way
Works,change,Bridge 4,,,,1500,
Works,close,Bridge 2,J6630,J6510,,,
Works,add,Pontoon,J6631,J6511,1,900,
END

for threads in 2 7; do
  STET_CORES=8 "$PROGRAM" fixed.csv trips.csv --threads "$threads" --plans plans.csv \
    --volumes "volumes$threads" --journeys "journeys$threads" > "report$threads"
  for output in report volumes journeys; do cmp "${output}2" "$output$threads"; done
done

awk -v tolerance=0.0001 -v scenarios=2 -v closed=1 -f "$here/check_traffic.awk" \
  trips.csv volumes2 journeys2

# Works out from the files alone that each open road has its own fixed vehicles and the curve's time
# for its total. The closed road has to have had some, or its being empty would show little.
awk -F, '
  function fail(message) { if (failed++ < 10) print message }
  FNR == 1 { next }
  { gsub(/"/, "") }
  FILENAME == "fixed.csv" { free[$1] = $4; capacity[$1] = $5; fixed[$1] = $7; next }
  FILENAME == "volumes2" && $6 == "closed" {
    if (!fixed[$3]) fail("no fixed vehicles to leave out: " $0)
    next
  }
  FILENAME == "volumes2" {
    if ($7 != $9 + fixed[$3]) fail("wrong total: " $0)
    room = $3 == "Pontoon" ? 900 : $1 == "Works" && $3 == "Bridge 4" ? 1500 : capacity[$3]
    curve = ($3 == "Pontoon" ? 1 : free[$3]) * (1 + 0.15 * ($7 / room) ^ 4)
    if (($8 / curve - 1) ^ 2 > 1e-24) fail("wrong time: " $0)
  }
  END { exit failed > 0 }
' fixed.csv volumes2

# A road that its fixed vehicles jam hopelessly leaves the work with the fast router. Dijkstra
# trees find the first routes, and may give the verdict. If they did every round, it would take some
# 40 times as long.
timed alone "$PROGRAM" fixed.csv trips.csv > report
echo "Busway,J100,J101,3,1,,1000000" >> fixed.csv
timed with_busway "$PROGRAM" fixed.csv trips.csv > report
grep -Eq '^all open +settled .* 700,278 +0 ' report
grep -Eq '^Busway +J100 +J101 +1,000,000 ' report
takes_at_most with_busway 6 alone
