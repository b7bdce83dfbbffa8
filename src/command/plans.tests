// What a plan's scenario shows in the report and the saved tables.
import random
import server/scenarios { read_file, run_command, write_file }
import ../plain/plans as plain
import ../towns { Town }
import ./scenes { line_of, mill_town, with_town, write_plans }

test "a plan closes one direction or both, and follows the closures" with scenarios {
  with_town(mill_town, () => {
    write_file(
      "plans",
      """
        Road,Plan,Action,To,From
        Bridge,Eastbound shut,close,East,West
        Bridge,Both shut,close,,
        """,
    )
    ran = run_command("roads trips --plans plans --close Bridge")
    expect ran.exit_code == 0
    expect ran.stdout == """
      scenario        traffic  rounds  gap  routed  unreachable  hours driven
      all open        settled       1    0   1,800            0         127.5
      without Bridge  settled       1    0   1,800            0         332.1
      Eastbound shut  settled       1    0   1,800            0         252.7
      Both shut       settled       1    0   1,800            0         332.1

      == all open ==

      Busiest roads
      road    from  to    vehicles  of capacity  minutes
      Bridge  West  East     1,000         100%      4.6
      Bridge  East  West       600          60%      4.1
      Lane    East  Mill       200          40%      3.0

      == without Bridge ==

      The average trip that can still be made goes from 4.2 to 11.1 minutes.

      Roads that change most, in vehicles
      road    from  to    before   after  change
      Bridge  West  East   1,000  closed  -1,000
      Ring    West  East       0   1,000  +1,000
      Bridge  East  West     600  closed    -600
      Ring    East  West       0     600    +600

      Journeys that change most, in minutes
      from  to    trips  before  after  change
      East  West    600     4.1   12.0    +7.9
      West  East  1,000     4.6   12.1    +7.5

      == Eastbound shut ==

      The average trip that can still be made goes from 4.2 to 8.4 minutes.

      Roads that change most, in vehicles
      road    from  to    before   after  change
      Bridge  West  East   1,000  closed  -1,000
      Ring    West  East       0   1,000  +1,000

      Journeys that change most, in minutes
      from  to    trips  before  after  change
      West  East  1,000     4.6   12.1    +7.5

      == Both shut ==

      The average trip that can still be made goes from 4.2 to 11.1 minutes.

      Roads that change most, in vehicles
      road    from  to    before   after  change
      Bridge  West  East   1,000  closed  -1,000
      Ring    West  East       0   1,000  +1,000
      Bridge  East  West     600  closed    -600
      Ring    East  West       0     600    +600

      Journeys that change most, in minutes
      from  to    trips  before  after  change
      East  West    600     4.1   12.0    +7.9
      West  East  1,000     4.6   12.1    +7.5

      """
  })
}

test "a plan's changed directions are listed at its values, even when empty" with scenarios {
  with_town(mill_town, () => {
    write_plans([
      "One lane,change,Bridge,,,,625,",
      "Crawl,change,Bridge,West,East,20,,",
      "One lane,change,Lane,,,2,400,",
      "Crawl,change,Bridge,East,West,,500,",
    ])
    ran = run_command("roads trips --plans plans")
    expect ran.exit_code == 0
    expect ran.stdout == """
      scenario  traffic  rounds  gap  routed  unreachable  hours driven
      all open  settled       1    0   1,800            0         127.5
      One lane  settled       1    0   1,800            0         184.0
      Crawl     settled       1    0   1,800            0         264.4

      == all open ==

      Busiest roads
      road    from  to    vehicles  of capacity  minutes
      Bridge  West  East     1,000         100%      4.6
      Bridge  East  West       600          60%      4.1
      Lane    East  Mill       200          40%      3.0

      == One lane ==

      The average trip that can still be made goes from 4.2 to 6.1 minutes.

      Changed and new roads
      road    from  to    vehicles  of capacity  minutes
      Bridge  West  East     1,000         160%      7.9
      Bridge  East  West       600          96%      4.5
      Lane    East  Mill       200          50%      2.0

      Journeys that change most, in minutes
      from  to    trips  before  after  change
      West  East  1,000     4.6    7.9    +3.3
      East  Mill    200     3.0    2.0    -1.0
      East  West    600     4.1    4.5    +0.4

      == Crawl ==

      The average trip that can still be made goes from 4.2 to 8.8 minutes.

      Changed and new roads
      road    from  to    vehicles  of capacity  minutes
      Bridge  East  West       600         120%      5.2
      Bridge  West  East         0           0%     20.0

      Roads that change most, in vehicles
      road    from  to    before  after  change
      Bridge  West  East   1,000      0  -1,000
      Ring    West  East       0  1,000  +1,000

      Journeys that change most, in minutes
      from  to    trips  before  after  change
      West  East  1,000     4.6   12.1    +7.5
      East  West    600     4.1    5.2    +1.2

      """
  })
}

test "a new road exists only in its plan, and is marked as new" with scenarios {
  with_town(mill_town, () => {
    write_plans([
      "Works,close,Bridge,,,,,", "Works,add,Pontoon,West,Pier,6,1000,",
      "Works,add,Ramp,Pier,East,2,1250,yes", "Shortcut,add,Pontoon,East,Mill,2,200,yes",
    ])
    ran = run_command("roads trips --plans plans")
    expect ran.exit_code == 0
    expect ran.stdout == """
      scenario  traffic  rounds  gap  routed  unreachable  hours driven
      all open  settled       1    0   1,800            0         127.5
      Works     settled       1    0   1,800            0         280.6
      Shortcut  settled       1    0   1,800            0         125.1

      == all open ==

      Busiest roads
      road    from  to    vehicles  of capacity  minutes
      Bridge  West  East     1,000         100%      4.6
      Bridge  East  West       600          60%      4.1
      Lane    East  Mill       200          40%      3.0

      == Works ==

      The average trip that can still be made goes from 4.2 to 9.4 minutes.

      Changed and new roads
      road     from  to    vehicles  of capacity  minutes
      Pontoon  West  Pier     1,000         100%      6.9
      Ramp     Pier  East     1,000          80%      2.1
      Pontoon  Pier  West         0           0%      6.0

      Roads that change most, in vehicles
      road     from  to    before   after  change
      Bridge   West  East   1,000  closed  -1,000
      Pontoon  West  Pier     new   1,000  +1,000
      Ramp     Pier  East     new   1,000  +1,000
      Bridge   East  West     600  closed    -600
      Ring     East  West       0     600    +600

      Journeys that change most, in minutes
      from  to    trips  before  after  change
      East  West    600     4.1   12.0    +7.9
      West  East  1,000     4.6    9.0    +4.4

      == Shortcut ==

      The average trip that can still be made goes from 4.2 to 4.2 minutes.

      Changed and new roads
      road     from  to    vehicles  of capacity  minutes
      Pontoon  East  Mill       200         100%      2.3

      Roads that change most, in vehicles
      road     from  to    before  after  change
      Lane     East  Mill     200      0    -200
      Pontoon  East  Mill     new    200    +200

      Journeys that change most, in minutes
      from  to    trips  before  after  change
      East  Mill    200     3.0    2.3    -0.7

      """
  })
}

test "journeys that become possible are listed, and every list obeys --rows" with scenarios {
  town = Town {
    ..mill_town,
    trips: [
      "West,East,800", "Island,West,150", "East,Island,300", "Mill,West,40", "Island,Mill,60",
    ],
  }

  with_town(town, () => {
    write_plans([
      "Ferry,add,Ferry,Island,East,20,300,",
      "Ferry,close,Lane,East,Mill,,,",
      "Way out,add,Track,Island,West,8,210,yes",
    ])
    ran = run_command("roads trips --plans plans --rows 1")
    expect ran.exit_code == 0
    expect ran.stdout == """
      scenario  traffic  rounds  gap  routed  unreachable  hours driven
      all open  settled       1    0     800          550          56.6
      Ferry     settled       1    0   1,250          100         232.1
      Way out   settled       1    0   1,010          340          97.2

      == all open ==

      Busiest roads
      road    from  to    vehicles  of capacity  minutes
      Bridge  West  East       800          80%      4.2

      Unreachable journeys
      from  to      trips
      East  Island    300
      and 3 more

      == Ferry ==

      The average trip that can still be made goes from 4.2 to 4.2 minutes.

      Changed and new roads
      road   from  to      vehicles  of capacity  minutes
      Ferry  East  Island       300         100%     23.0
      and 1 more

      Roads that change most, in vehicles
      road   from  to      before  after  change
      Ferry  East  Island     new    300    +300
      and 2 more

      Journeys that become possible
      from  to      trips  minutes
      East  Island    300     23.0
      and 1 more

      Unreachable journeys
      from    to    trips
      Island  Mill     60
      and 1 more

      == Way out ==

      The average trip that can still be made goes from 4.2 to 4.3 minutes.

      Changed and new roads
      road   from    to    vehicles  of capacity  minutes
      Track  Island  West       210         100%      9.2

      Roads that change most, in vehicles
      road   from    to    before  after  change
      Track  Island  West     new    210    +210
      and 2 more

      Journeys that change most, in minutes
      from  to    trips  before  after  change
      West  East    800     4.2    4.3    +0.1

      Journeys that become possible
      from    to    trips  minutes
      Island  West    150      9.2
      and 1 more

      Unreachable journeys
      from  to      trips
      East  Island    300
      and 1 more

      """
  })
}

test "a plan can fail to settle, or route only trips that all open can't" with scenarios {
  with_town(Town { ..mill_town, trips: ["West,East,1000", "Mill,West,100"] }, () => {
    write_plans([
      "Narrow,change,Bridge,,,,500,",
      "Swap,close,Bridge,West,East,,,",
      "Swap,close,Ring,,,,,",
      "Swap,add,Lane back,Mill,East,3,500,yes",
    ])
    ran = run_command("roads trips --plans plans --max-rounds 1")
    expect ran.exit_code == 1
    expect ran.stdout == """
      scenario  traffic                     rounds    gap  routed  unreachable  hours driven
      all open  settled                          1      0   1,000          100          76.7
      Narrow    NOT SETTLED: out of rounds       1  0.117   1,000          100         226.7
      Swap      settled                          1      0     100        1,000          11.7

      == all open ==

      Busiest roads
      road    from  to    vehicles  of capacity  minutes
      Bridge  West  East     1,000         100%      4.6

      Unreachable journeys
      from  to    trips
      Mill  West    100

      == Narrow ==

      The average trip that can still be made goes from 4.6 to 12.0 minutes.
      Small changes may be noise, which shrinks with the gap.

      Changed and new roads
      road    from  to    vehicles  of capacity  minutes
      Bridge  West  East     1,000         200%     13.6
      Bridge  East  West         0           0%      4.0

      Journeys that change most, in minutes
      from  to    trips  before  after  change
      West  East  1,000     4.6   12.0    +7.4

      Unreachable journeys
      from  to    trips
      Mill  West    100

      == Swap ==

      No trip can be made in both.

      Changed and new roads
      road       from  to    vehicles  of capacity  minutes
      Lane back  Mill  East       100          20%      3.0

      Roads that change most, in vehicles
      road       from  to    before   after  change
      Bridge     West  East   1,000  closed  -1,000
      Bridge     East  West       0     100    +100
      Lane back  Mill  East     new     100    +100

      Journeys that become possible
      from  to    trips  minutes
      Mill  West    100      7.0

      Unreachable journeys
      from  to    trips
      West  East  1,000

      """
  })
}

test "a plan that routes nothing says so, and ties follow the saved tables" with scenarios {
  with_town(Town { ..mill_town, trips: ["Mill,West,100", "Mill,East,100"] }, () => {
    write_plans([
      "Back,add,Track,Mill,West,3,100,yes",
      "Idle,add,Spur,West,Hut,1,100,",
      "Idle,change,Lane,,,3,,",
      "Idle,change,Ring,East,West,,50,",
    ])

    (_, sections) = run_command("roads trips --plans plans").stdout.cut_text("+100\n\n")
    expect sections == """
      Journeys that become possible
      from  to    trips  minutes
      Mill  West    100     10.2
      Mill  East    100     14.2

      == Idle ==

      No trip can be made.

      Changed and new roads
      road  from  to    vehicles  of capacity  minutes
      Ring  East  West         0           0%     12.0
      Lane  East  Mill         0           0%      3.0
      Spur  West  Hut          0           0%      1.0
      Spur  Hut   West         0           0%      1.0

      Unreachable journeys
      from  to    trips
      Mill  West    100
      Mill  East    100

      """
  })
}

// Only Cape gets a road, and it still follows Island.
test "a plan's saved volumes end with its new roads, and its journeys keep their order"
    with scenarios {
  with_town(Town { ..mill_town, trips: ["Island,West,100", "Cape,West,200"] }, () => {
    write_plans([
      "Boats,add,Ferry,Cape,Pier,20,200,yes",
      "Walk,add,Ferry,Mill,Hut,1,10,yes",
      "Boats,close,Ring,East,West,,,",
      "Boats,add,Dock,Pier,West,0,100,",
      "Boats,change,Lane,,,2,,",
    ])

    expect run_command("roads trips --plans plans --volumes v --journeys j").exit_code == 0
    expect (read_file("v") else "").lines()[6..].join("\n") == """
      Boats,yes,Bridge,West,East,open,0,4
      Boats,yes,Bridge,East,West,open,0,4
      Boats,yes,Ring,West,East,open,0,12
      Boats,yes,Ring,East,West,closed,0,
      Boats,yes,Lane,East,Mill,open,0,2
      Boats,yes,Ferry,Cape,Pier,open,200,23
      Boats,yes,Dock,Pier,West,open,200,0
      Boats,yes,Dock,West,Pier,open,0,0
      Walk,yes,Bridge,West,East,open,0,4
      Walk,yes,Bridge,East,West,open,0,4
      Walk,yes,Ring,West,East,open,0,12
      Walk,yes,Ring,East,West,open,0,12
      Walk,yes,Lane,East,Mill,open,0,3
      Walk,yes,Ferry,Mill,Hut,open,0,1
      """
    expect read_file("j") == """
      scenario,settled,from,to,status,trips,minutes
      all open,yes,Island,West,unreachable,100,
      all open,yes,Cape,West,unreachable,200,
      Boats,yes,Island,West,unreachable,100,
      Boats,yes,Cape,West,routed,200,23
      Walk,yes,Island,West,unreachable,100,
      Walk,yes,Cape,West,unreachable,200,

      """
  })
}

// Returns each scenario's section of the report and its rows of both tables, and its summary.
fn results_by_scenario(options: Str) -> Map<Text, List<Text>> {
  ran = run_command("roads trips --close Ring --max-rounds 6 --volumes v --journeys j {options}")
  expect ran.stderr == ""
  var results = Map<Text, List<Text>>()
  for section in ran.stdout.split_text("\n== ").list()[1..] {
    (name, _) = section.cut_text(" ==")
    results[name] = [line_of(ran.stdout, name), section]
  }

  for file in ["v", "j"] {
    for row in (read_file(file) else panic("it's saved")).lines()[1..] {
      edit found = results.get(row.cut(',').0) else panic("the scenario is in the report")
      found.push(row)
    }
  }

  results
}

test "adding, removing or reordering plans changes no other scenario" (seed: u32) with scenarios {
  town = Town {
    ..mill_town,
    roads: mill_town.roads + ["r0,p0,West,2,300,", "r1,p1,East,3,400,"],
    trips: ["p0,p1,700", "West,p1,900", "West,East,3000", "p2,Mill,400"],
  }

  with_town(town, () => {
    var rng = random.new(seed)
    rows = plain.random_rows(town.city(), edit rng, 15)
    write_file("plans", plain.file_of(rows))
    together = results_by_scenario("--plans plans")

    var kept = Set.of(rows.map(row => row.plan)).keys()
    rng.shuffle(edit kept)
    kept.truncate(1 + rng.below(3))
    write_file("plans", plain.file_of(kept.flat_map(name => rows.filter(row => row.plan == name))))
    fewer = results_by_scenario("--plans plans")
    expect fewer.size == 2 + kept.size
    for results in [fewer, results_by_scenario("")] {
      for name, found in results { expect together.get(name) == found }
    }
  })
}
