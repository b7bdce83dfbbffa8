// Buses and lorries: first with every road open, and then under closures and plans.
import server/scenarios { read_file, run_command, write_file }
import ../towns { Town }
import ./scenes { bridge_town, refusal, with_town, write_plans }

const to_station: List<Text> = ["Market,Station,1200"]

test "a road shows its trips and its fixed vehicles, and only the trips drive hours"
    with scenarios {
  town = Town {
    columns: [:fixed],
    roads: ["Old Bridge,Market,Station,4,1500,300"],
    trips: to_station,
  }

  with_town(town, () => {
    ran = run_command("roads trips")
    expect ran.exit_code == 0 and ran.stderr == ""
    expect ran.stdout == """
      scenario  traffic  rounds  gap  routed  unreachable  hours driven
      all open  settled       1    0   1,200            0          92.0

      == all open ==

      Busiest roads
      road        from     to       vehicles  of capacity  minutes
      Old Bridge  Market   Station     1,500         100%      4.6
      Old Bridge  Station  Market        300          20%      4.0

      """
  })
}

test "the busiest roads include those that have only fixed vehicles" with scenarios {
  town = Town {
    columns: [:one_way, :fixed],
    roads: ["Old Bridge,Market,Station,4,500,,1000", "Bypass,Market,Station,8,2000,yes,"],
    trips: to_station,
  }

  with_town(town, () => {
    ran = run_command("roads trips")
    expect ran.exit_code == 0 and ran.stderr == ""
    expect ran.stdout == """
      scenario  traffic  rounds  gap  routed  unreachable  hours driven
      all open  settled       1    0   1,200            0         163.1

      == all open ==

      Busiest roads
      road        from     to       vehicles  of capacity  minutes
      Old Bridge  Market   Station     1,000         200%     13.6
      Old Bridge  Station  Market      1,000         200%     13.6
      Bypass      Market   Station     1,200          60%      8.2

      """
  })
}

test "fixed vehicles are neither routed nor unreachable" with scenarios {
  town = Town {
    columns: [:one_way, :fixed],
    roads: ["Depot Road,Depot,Market,2,1000000,yes,1000000"],
    trips: ["Market,Depot,40", "Market,Market,5"],
  }

  with_town(town, () => {
    ran = run_command("roads trips")
    expect ran.exit_code == 0 and ran.stderr == ""
    expect ran.stdout == """
      scenario  traffic  rounds  gap  routed  unreachable  hours driven
      all open  settled       1    0       5           40           0.0

      == all open ==

      Busiest roads
      road        from   to       vehicles  of capacity  minutes
      Depot Road  Depot  Market  1,000,000         100%      2.3

      Unreachable journeys
      from    to     trips
      Market  Depot     40

      """
  })
}

test "the gap covers only the trips, at the delays that all the vehicles cause" with scenarios {
  town = Town {
    columns: [:one_way, :fixed],
    roads: ["Old Bridge,Market,Station,4,900,yes,300", "Bypass,Market,Station,6,1000,yes,500"],
    trips: to_station,
  }

  with_town(town, () => {
    ran = run_command("roads trips --max-rounds 1")
    expect ran.exit_code == 1 and ran.stderr == ""
    expect ran.stdout == """
      scenario  traffic                     rounds    gap  routed  unreachable  hours driven
      all open  NOT SETTLED: out of rounds       1  0.298   1,200            0         172.6

      == all open ==

      Busiest roads
      road        from    to       vehicles  of capacity  minutes
      Old Bridge  Market  Station     1,500         167%      8.6
      Bypass      Market  Station       500          50%      6.1

      """
  })
}

test "the first routes avoid the fixed vehicles, even beside a road that they block"
    with scenarios {
  town = Town {
    columns: [:one_way, :fixed],
    roads: ["Bridge,A,B,4,500,yes,1000", "Bypass,A,B,8,2000,yes,", "Busway,A,B,1,1,yes,100"],
    trips: ["A,B,1200"],
  }

  with_town(town, () => {
    ran = run_command("roads trips --max-rounds 1")
    expect ran.exit_code == 0 and ran.stderr == ""
    expect ran.stdout == """
      scenario  traffic  rounds  gap  routed  unreachable  hours driven
      all open  settled       1    0   1,200            0         163.1

      == all open ==

      Busiest roads
      road    from  to  vehicles  of capacity     minutes
      Busway  A     B        100       10000%  15000001.0
      Bridge  A     B      1,000         200%        13.6
      Bypass  A     B      1,200          60%         8.2

      """
  })
}

test "a fixed column with no vehicles changes nothing but the volumes' last column" with scenarios {
  with_town(bridge_town, () => {
    lines = bridge_town.roads_file().lines()[..each(1, 4)].map(line => copy line)
    command = "roads trips --volumes v --journeys j"
    write_file("roads", lines.join("\n"))
    (ran, volumes, journeys) = (run_command(command), read_file("v") else "", read_file("j"))

    cell = each("", "0")
    write_file("roads", "{lines[0]}, FIXED\n" + lines[1..].map(row => "{row},{cell}\n").join(""))
    expect run_command(command) == ran and read_file("j") == journeys
    rows = volumes.lines()[1..].map(row => "{row},{row.split(',').get(6) else ""}\n")
    expect read_file("v") == "{volumes.lines()[0]},trip_vehicles\n{rows.join("")}"
  })
}

test "a bad number of fixed vehicles is refused by its line" with scenarios {
  (cell, rule) = each(("1000001", "from 0 to 1000000"), ("2.5", "a whole number"))
  town = Town {
    columns: [:fixed],
    roads: ["Old Bridge,Market,Station,4,1500,0", "Bypass,Market,Station,8,2000,{cell}"],
    trips: to_station,
  }

  with_town(town, () => {
    expect run_command("roads trips") == refusal("in the roads file, line 3: fixed: must be {rule}")
  })
}

test "a closure's trips join the fixed vehicles on another road" with scenarios {
  town = Town {
    columns: [:one_way, :fixed],
    roads: [
      "Old Bridge,Market,Station,4,1500,,",
      "Bus Lane,Market,Station,8,1000,yes,300",
      "Causeway,Station,Island,5,600,,60",
    ],
    trips: to_station,
  }

  with_town(town, () => {
    ran = run_command("roads trips --close 'Old Bridge'")
    expect ran.exit_code == 0 and ran.stderr == ""
    expect ran.stdout == """
      scenario            traffic  rounds  gap  routed  unreachable  hours driven
      all open            settled       1    0   1,200            0          84.9
      without Old Bridge  settled       1    0   1,200            0         281.5

      == all open ==

      Busiest roads
      road        from     to       vehicles  of capacity  minutes
      Old Bridge  Market   Station     1,200          80%      4.2
      Bus Lane    Market   Station       300          30%      8.0
      Causeway    Station  Island         60          10%      5.0
      Causeway    Island   Station        60          10%      5.0

      == without Old Bridge ==

      The average trip that can still be made goes from 4.2 to 14.1 minutes.

      Roads that change most, in vehicles
      road        from    to       before   after  change
      Old Bridge  Market  Station   1,200  closed  -1,200
      Bus Lane    Market  Station     300   1,500  +1,200

      Journeys that change most, in minutes
      from    to       trips  before  after  change
      Market  Station  1,200     4.2   14.1    +9.8

      """
  })
}

test "a plan's change keeps a road's fixed vehicles, and its new road has none" with scenarios {
  town = Town {
    columns: [:fixed],
    roads: ["Old Bridge,Market,Station,4,1500,300"],
    trips: to_station,
  }

  with_town(town, () => {
    write_plans([
      "One lane,change,Old Bridge,Market,Station,,750,",
      "Relief,add,Pontoon,Market,Station,2,1500,yes",
    ])

    ran = run_command("roads trips --plans plans")
    expect ran.exit_code == 0 and ran.stderr == ""
    expect ran.stdout == """
      scenario  traffic  rounds  gap  routed  unreachable  hours driven
      all open  settled       1    0   1,200            0          92.0
      One lane  settled       1    0   1,200            0         272.0
      Relief    settled       1    0   1,200            0          42.5

      == all open ==

      Busiest roads
      road        from     to       vehicles  of capacity  minutes
      Old Bridge  Market   Station     1,500         100%      4.6
      Old Bridge  Station  Market        300          20%      4.0

      == One lane ==

      The average trip that can still be made goes from 4.6 to 13.6 minutes.

      Changed and new roads
      road        from    to       vehicles  of capacity  minutes
      Old Bridge  Market  Station     1,500         200%     13.6

      Journeys that change most, in minutes
      from    to       trips  before  after  change
      Market  Station  1,200     4.6   13.6    +9.0

      == Relief ==

      The average trip that can still be made goes from 4.6 to 2.1 minutes.

      Changed and new roads
      road     from    to       vehicles  of capacity  minutes
      Pontoon  Market  Station     1,200          80%      2.1

      Roads that change most, in vehicles
      road        from    to       before  after  change
      Old Bridge  Market  Station   1,500    300  -1,200
      Pontoon     Market  Station     new  1,200  +1,200

      Journeys that change most, in minutes
      from    to       trips  before  after  change
      Market  Station  1,200     4.6    2.1    -2.5

      """
  })
}

test "a closed direction loses its fixed vehicles, and no other road gains them" with scenarios {
  town = Town {
    columns: [:one_way, :fixed],
    roads: ["Bridge,Market,Station,4,1500,,300", "Bypass,Market,Station,8,1200,,"],
    trips: to_station,
  }

  with_town(town, () => {
    write_plans(["Works,close,Bridge,Station,Market,,,"])
    expect run_command("roads trips --close Bridge --plans plans").stdout == """
      scenario        traffic  rounds  gap  routed  unreachable  hours driven
      all open        settled       1    0   1,200            0          92.0
      without Bridge  settled       1    0   1,200            0         184.0
      Works           settled       1    0   1,200            0          92.0

      == all open ==

      Busiest roads
      road    from     to       vehicles  of capacity  minutes
      Bridge  Market   Station     1,500         100%      4.6
      Bridge  Station  Market        300          20%      4.0

      == without Bridge ==

      The average trip that can still be made goes from 4.6 to 9.2 minutes.

      Fixed vehicles left out
      road    from     to       vehicles
      Bridge  Market   Station       300
      Bridge  Station  Market        300

      Roads that change most, in vehicles
      road    from     to       before   after  change
      Bridge  Market   Station   1,500  closed  -1,500
      Bypass  Market   Station       0   1,200  +1,200
      Bridge  Station  Market      300  closed    -300

      Journeys that change most, in minutes
      from    to       trips  before  after  change
      Market  Station  1,200     4.6    9.2    +4.6

      == Works ==

      The average trip that can still be made goes from 4.6 to 4.6 minutes.

      Fixed vehicles left out
      road    from     to      vehicles
      Bridge  Station  Market       300

      Roads that change most, in vehicles
      road    from     to      before   after  change
      Bridge  Station  Market     300  closed    -300

      """
  })
}

test "a plan that rebuilds a road says that its fixed vehicles are left out" with scenarios {
  town = Town {
    columns: [:one_way, :fixed],
    roads: ["Bridge,A,B,3,1500,,600", "Bypass,A,B,8,1000,,"],
    trips: ["A,B,1000"],
  }

  with_town(town, () => {
    write_plans(["Rebuild,close,Bridge,,,,,", "Rebuild,add,New Bridge,A,B,3,1500,"])
    ran = run_command("roads trips --close Bypass --plans plans")
    expect ran.exit_code == 0
    expect ran.stdout == """
      scenario        traffic  rounds  gap  routed  unreachable  hours driven
      all open        settled       1    0   1,000            0          59.7
      without Bypass  settled       1    0   1,000            0          59.7
      Rebuild         settled       1    0   1,000            0          51.5

      == all open ==

      Busiest roads
      road    from  to  vehicles  of capacity  minutes
      Bridge  A     B      1,600         107%      3.6
      Bridge  B     A        600          40%      3.0

      == without Bypass ==

      The average trip that can still be made goes from 3.6 to 3.6 minutes.

      == Rebuild ==

      The average trip that can still be made goes from 3.6 to 3.1 minutes.

      Fixed vehicles left out
      road    from  to  vehicles
      Bridge  A     B        600
      Bridge  B     A        600

      Changed and new roads
      road        from  to  vehicles  of capacity  minutes
      New Bridge  A     B      1,000          67%      3.1
      New Bridge  B     A          0           0%      3.0

      Roads that change most, in vehicles
      road        from  to  before   after  change
      Bridge      A     B    1,600  closed  -1,600
      New Bridge  A     B      new   1,000  +1,000
      Bridge      B     A      600  closed    -600

      Journeys that change most, in minutes
      from  to  trips  before  after  change
      A     B   1,000     3.6    3.1    -0.5

      """
  })
}

test "fixed vehicles that are left out are listed by direction, most first" with scenarios {
  town = Town {
    columns: [:one_way, :fixed],
    roads: [
      "Lane,B,C,2,500,,40", "Bridge,A,B,3,2400,,1200", "Bypass,A,B,8,1000,yes,",
      "Ring,A,B,9,2000,yes,",
    ],
    trips: ["A,B,1000"],
  }

  with_town(town, () => {
    write_plans(["Eastbound shut,close,Bridge,A,B,,,", "Lane shut,close,Lane,C,B,,,"])
    ran = run_command("roads trips --tolerance 0.1 --rows 3 -c Bypass,Bridge,Lane --plans plans")
    expect ran.exit_code == 0
    expect ran.stdout == """
      scenario                        traffic  rounds     gap  routed  unreachable  hours driven
      all open                        settled       1       0   1,000            0          55.3
      without Bypass + Bridge + Lane  settled       1       0   1,000            0         151.4
      Eastbound shut                  settled       1  0.0217   1,000            0         153.3
      Lane shut                       settled       1       0   1,000            0          55.3

      == all open ==

      Busiest roads
      road    from  to  vehicles  of capacity  minutes
      Bridge  A     B      2,200          92%      3.3
      Bridge  B     A      1,200          50%      3.0
      Lane    B     C         40           8%      2.0
      and 1 more

      == without Bypass + Bridge + Lane ==

      The average trip that can still be made goes from 3.3 to 9.1 minutes.

      Fixed vehicles left out
      road    from  to  vehicles
      Bridge  A     B      1,200
      Bridge  B     A      1,200
      Lane    B     C         40
      and 1 more

      Roads that change most, in vehicles
      road    from  to  before   after  change
      Bridge  A     B    2,200  closed  -2,200
      Bridge  B     A    1,200  closed  -1,200
      Ring    A     B        0   1,000  +1,000
      and 2 more

      Journeys that change most, in minutes
      from  to  trips  before  after  change
      A     B   1,000     3.3    9.1    +5.8

      == Eastbound shut ==

      The average trip that can still be made goes from 3.3 to 9.0 minutes.
      Small changes may be noise, which shrinks with the gap.

      Fixed vehicles left out
      road    from  to  vehicles
      Bridge  A     B      1,200

      Roads that change most, in vehicles
      road    from  to  before   after  change
      Bridge  A     B    2,200  closed  -2,200
      Bypass  A     B        0   1,000  +1,000

      Journeys that change most, in minutes
      from  to  trips  before  after  change
      A     B   1,000     3.3    9.0    +5.7

      == Lane shut ==

      The average trip that can still be made goes from 3.3 to 3.3 minutes.

      Fixed vehicles left out
      road  from  to  vehicles
      Lane  C     B         40

      Roads that change most, in vehicles
      road  from  to  before   after  change
      Lane  C     B       40  closed     -40

      """
  })
}

test "the saved volumes have each road's total, and last the trips' part" with scenarios {
  town = Town {
    columns: [:one_way, :fixed],
    roads: ["Bridge,Market,Station,10,1500,,300"],
    trips: to_station,
  }

  with_town(town, () => {
    write_plans([
      "Works,close,Bridge,Market,Station,,,",
      "Works,change,Bridge,Station,Market,,300,",
      "Works,add,Pontoon,Market,Station,20,1200,yes",
    ])

    expect run_command("roads trips --plans plans --volumes v --journeys j").exit_code == 0
    expect read_file("v") == """
      scenario,settled,road,from,to,status,vehicles,minutes,trip_vehicles
      all open,yes,Bridge,Market,Station,open,1500,11.5,1200
      all open,yes,Bridge,Station,Market,open,300,10.0024,0
      Works,yes,Bridge,Market,Station,closed,0,,0
      Works,yes,Bridge,Station,Market,open,300,11.5,0
      Works,yes,Pontoon,Market,Station,open,1200,23,1200

      """
    expect read_file("j") == """
      scenario,settled,from,to,status,trips,minutes
      all open,yes,Market,Station,routed,1200,11.5
      Works,yes,Market,Station,routed,1200,23

      """
  })
}
