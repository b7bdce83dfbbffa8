// How the report names its scenarios, accounts for their trips and warns of noise.
import server/scenarios { run_command }
import ../towns { Town, one_way_town }
import ./scenes { bridge_town, line_of, with_files, with_town, write_plans }

test "the summary accounts for every trip in every scenario" with scenarios {
  with_town(bridge_town, () => {
    ran = run_command("roads trips --close narrow --close wide,narrow")
    expect ran.exit_code == 0 and ran.stderr == ""
    expect line_of(ran.stdout, "all open").starts_with("all open settled 2 0")
    expect line_of(ran.stdout, "all open").ends_with(" 500 0 80.5")
    expect line_of(ran.stdout, "without narrow") == "without narrow settled 1 0 500 0 102.1"
    expect line_of(ran.stdout, "without wide") == "without wide + narrow settled 1 0 100 400 3.8"
  })
}

test "the same roads in another order have another name" with scenarios {
  with_town(bridge_town, () => {
    ran = run_command("roads trips -c wide,narrow -c narrow,wide")
    expect ran.exit_code == 0
    expect ran.stdout.contains("== without wide + narrow ==")
    expect ran.stdout.contains("== without narrow + wide ==")
  })
}

test "a trip from a place with no road is unreachable, unless it stays or a plan adds one"
    with scenarios {
  town = Town {
    columns: [:one_way],
    roads: ["Bridge,A,B,4,1000,"],
    trips: ["X1,B,30", "A,B,1000", "X2,X2,100", "X2,A,20", "X3,X1,7"],
  }

  with_town(town, () => {
    write_plans(["Track,add,Track,X2,A,6,100,yes"])
    ran = run_command("roads trips --plans plans")
    expect ran.exit_code == 0
    expect ran.stdout == """
      scenario  traffic  rounds  gap  routed  unreachable  hours driven
      all open  settled       1    0   1,100           57          76.7
      Track     settled       1    0   1,120           37          78.7

      == all open ==

      Busiest roads
      road    from  to  vehicles  of capacity  minutes
      Bridge  A     B      1,000         100%      4.6

      Unreachable journeys
      from  to  trips
      X1    B      30
      X2    A      20
      X3    X1      7

      == Track ==

      The average trip that can still be made goes from 4.2 to 4.2 minutes.

      Changed and new roads
      road   from  to  vehicles  of capacity  minutes
      Track  X2    A         20          20%      6.0

      Roads that change most, in vehicles
      road   from  to  before  after  change
      Track  X2    A      new     20     +20

      Journeys that become possible
      from  to  trips  minutes
      X2    A      20      6.0

      Unreachable journeys
      from  to  trips
      X1    B      30
      X3    X1      7

      """
  })
}

test "a spreadsheet's files are read, and a name in another case is another place" with scenarios {
  roads = "\u{feff}To, From,Road,CAPACITY,Minutes\r\n"
    + "East, West ,\"A1, north\",1000,4\r\nEast,West,Ring,2000,12\r\n"
  trips = "Trips,From,To\r\n1000,West,East\r\n600,East,West\r\n70,west,East\r\n"
  with_files(roads, trips, () => {
    ran = run_command(`roads trips --rows 9 --close '"A1, north"' --rows 1`)
    expect ran.exit_code == 0 and ran.stderr == ""
    expect ran.stdout == """
      scenario           traffic  rounds  gap  routed  unreachable  hours driven
      all open           settled       1    0   1,600           70         117.4
      without A1, north  settled       1    0   1,600           70         322.0

      == all open ==

      Busiest roads
      road       from  to    vehicles  of capacity  minutes
      A1, north  West  East     1,000         100%      4.6
      and 1 more

      Unreachable journeys
      from  to    trips
      west  East     70

      == without A1, north ==

      The average trip that can still be made goes from 4.4 to 12.1 minutes.

      Roads that change most, in vehicles
      road       from  to    before   after  change
      A1, north  West  East   1,000  closed  -1,000
      and 3 more

      Journeys that change most, in minutes
      from  to    trips  before  after  change
      East  West    600     4.1   12.0    +7.9
      and 1 more

      Unreachable journeys
      from  to    trips
      west  East     70

      """
  })
}

// Only all open has a gap, but it's one side of every comparison.
test "a scenario warns of noise if all open has a gap, even with no average" with scenarios {
  town = one_way_town(["Bridge,A,B,4,1000", "Bypass,A,B,4.4,2000"], ["A,B,1000"])
  with_town(town, () => {
    ran = run_command("roads trips --tolerance 0.1 --close Bridge --close Bridge,Bypass")
    expect ran.exit_code == 0
    expect ran.stdout == """
      scenario                 traffic  rounds     gap  routed  unreachable  hours driven
      all open                 settled       1  0.0434   1,000            0          76.7
      without Bridge           settled       1       0   1,000            0          74.0
      without Bridge + Bypass  settled       1       0       0        1,000           0.0

      == all open ==

      Busiest roads
      road    from  to  vehicles  of capacity  minutes
      Bridge  A     B      1,000         100%      4.6

      == without Bridge ==

      The average trip that can still be made goes from 4.4 to 4.4 minutes.
      Small changes may be noise, which shrinks with the gap.

      Roads that change most, in vehicles
      road    from  to  before   after  change
      Bridge  A     B    1,000  closed  -1,000
      Bypass  A     B        0   1,000  +1,000

      == without Bridge + Bypass ==

      No trip can be made.
      Small changes may be noise, which shrinks with the gap.

      Roads that change most, in vehicles
      road    from  to  before   after  change
      Bridge  A     B    1,000  closed  -1,000

      Unreachable journeys
      from  to  trips
      A     B   1,000

      """
  })
}
