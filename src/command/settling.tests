// When traffic is called settled, and what the planner is told if it isn't.
import server/scenarios { read_file, run_command }
import ../towns { Town, one_way_town }
import ./scenes { bridge_town, line_of, with_town }

const wide = "Wide,West,East,10,300"
const narrow = "Narrow,West,East,11,100"

// Without the Causeway, the island's trips have only the Ferry, and no other road is touched.
fn island_town(ferry_capacity: Int) -> Town {
  one_way_town(
    [
      "Main Street,West,East,10,150",
      "Link,North,West,1,10000",
      "Bypass,North,East,15,10000",
      "Causeway,Island,West,4,2000",
      "Ferry,Island,West,20,{ferry_capacity}",
    ],
    ["West,East,200", "North,East,100", "Island,West,2000"],
  )
}

test "traffic that hasn't settled says so, and exits with 1" with scenarios {
  with_town(bridge_town, () => {
    ran = run_command("roads trips --max-rounds 1 --close narrow")
    expect ran.exit_code == 1
    expect line_of(ran.stdout, "all open")
      == "all open NOT SETTLED: out of rounds 1 0.309 500 0 102.1"
    expect run_command("roads trips --max-rounds 1 --tolerance 0.30").exit_code == 1
    expect run_command("roads trips --max-rounds 1 --tolerance 0.31").exit_code == 0
  })
}

// With the highway open, nobody wants a bridge. With the wide one closed too, there's no choice.
test "one scenario that hasn't settled is marked everywhere, wherever it comes" with scenarios {
  town = Town {
    ..bridge_town,
    roads: bridge_town.roads.map(row => row.replace("10,100", "11,100"))
      + ["highway,west,east,1,9000"],
  }

  with_town(town, () => {
    (limit, reason) = each(("--max-rounds 1", "rounds"), ("--tolerance 1e-12", "precision"))
    closures = each("-c highway -c highway,wide", "-c highway,wide -c highway")
    ran = run_command("roads trips {limit} {closures} --volumes v --journeys j")
    expect ran.exit_code == 1

    marked = ran.stdout.lines().filter(line => line.contains("NOT SETTLED"))
    expect marked.size == 1 and marked[0].starts_with("without highway  ")
    expect marked[0].contains("NOT SETTLED: out of {reason}")
    for file in ["v", "j"] {
      rows = read_file(file) else panic("it's saved")
      expect rows.contains("\nwithout highway,no,")
      for row in rows.lines() {
        expect row.contains(",no,") == row.starts_with("without highway,")
      }
    }
  })
}

test "a closure that jams a ferry changes no other road" with scenarios {
  with_town(island_town(ferry_capacity: 100), () => {
    ran = run_command("roads trips --close Causeway")
    expect ran.exit_code == 0
    expect ran.stdout == """
      scenario          traffic  rounds  gap  routed  unreachable  hours driven
      all open          settled       2    0   2,300            0         227.5
      without Causeway  settled       2    0   2,300            0    16000740.8

      == all open ==

      Busiest roads
      road         from    to    vehicles  of capacity  minutes
      Main Street  West    East       200         133%     14.7
      Causeway     Island  West     2,000         100%      4.6
      Bypass       North   East       100           1%     15.0

      == without Causeway ==

      The average trip that can still be made goes from 5.9 to 417410.6 minutes.

      Roads that change most, in vehicles
      road      from    to    before   after  change
      Causeway  Island  West   2,000  closed  -2,000
      Ferry     Island  West       0   2,000  +2,000

      Journeys that change most, in minutes
      from    to    trips  before     after     change
      Island  West  2,000     4.6  480020.0  +480015.4

      """
  })
}

test "the gap counts a jammed ferry for an hour a vehicle" with scenarios {
  with_town(island_town(ferry_capacity: 100), () => {
    ran = run_command("roads trips --close Causeway --max-rounds 1")
    expect ran.exit_code == 1
    expect line_of(ran.stdout, "all open")
      == "all open NOT SETTLED: out of rounds 1 0.102 2,300 0 325.0"
    expect line_of(ran.stdout, "without")
      == "without Causeway NOT SETTLED: out of rounds 1 0.0153 2,300 0 16000838.3"
    expect ran.stdout.contains(
      "to 417412.3 minutes.\nSmall changes may be noise, which shrinks with the gap.\n\nRoads"
    )
  })
}

test "the gap counts a road that's just long for an hour a vehicle" with scenarios {
  town =
    one_way_town([wide, narrow, "Long Road,Far,West,600,100000"], ["West,East,400", "Far,West,100"])
  with_town(town, () => {
    ran = run_command("roads trips --tolerance 0.13")
    expect ran.exit_code == 0
    expect line_of(ran.stdout, "all open") == "all open settled 1 0.125 500 0 1098.3"
    expect line_of(ran.stdout, "Long Road") == "Long Road Far West 100 0% 600.0"
  })
}

test "a gap above 1 is given as 1" with scenarios {
  with_town(one_way_town([wide, narrow], ["West,East,1200"]), () => {
    ran = run_command("roads trips --max-rounds 1")
    expect ran.exit_code == 1
    expect line_of(ran.stdout, "all open")
      == "all open NOT SETTLED: out of rounds 1 1.00 1,200 0 7880.0"
  })
}

test "traffic isn't called settled at a tolerance that's finer than rounding" with scenarios {
  with_town(one_way_town([wide], ["West,East,400"]), () => {
    ran = run_command("roads trips --tolerance 1e-20 --close Wide")
    expect ran.exit_code == 1
    expect line_of(ran.stdout, "all open")
      == "all open NOT SETTLED: out of precision 1 0 400 0 98.3"

    // With no driving there's nothing to round.
    expect line_of(ran.stdout, "without") == "without Wide settled 1 0 0 400 0.0"
  })
}

test "traffic isn't called settled beside a jam whose rounding could hide the gap" with scenarios {
  with_town(island_town(ferry_capacity: 1), () => {
    ran = run_command("roads trips --close Causeway")
    expect ran.exit_code == 1
    expect line_of(ran.stdout, "all open") == "all open settled 2 0 2,300 0 227.5"
    expect line_of(ran.stdout, "without")
      == "without Causeway NOT SETTLED: out of precision 2 0 2,300 0 1600000000000740.8"
  })
}
