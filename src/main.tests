// These tests run the real main on a simulated machine.
import server/scenarios { read_file, run_command, write_file }
import ./towns { Town, one_way_town }
import ./command/scenes {
  bridge_town, line_of, mill_town, plan_header, refusal, with_town, write_plans,
}

test "the summary accounts for every trip in every scenario" with scenarios {
  with_town(bridge_town, () => {
    ran = run_command("roads trips --close narrow --close wide,narrow")
    expect ran.exit_code == 0 and ran.stderr == ""
    expect line_of(ran.stdout, "all open").starts_with("all open settled 2 0")
    expect line_of(ran.stdout, "all open").ends_with(" 500 0 80.5")
    expect line_of(ran.stdout, "without narrow") == "without narrow settled 1 0 500 0 102.1"
    expect line_of(ran.stdout, "without wide") == "without wide + narrow settled 1 0 100 400 3.8"
  })
}

test "bad input is refused before anything is printed" with scenarios {
  with_town(bridge_town, () => {
    expect run_command("roads x") == refusal("\"x\": no such file or folder")
    expect run_command("roads roads")
      == refusal("in the trips file, the header has no column called trips")
    expect run_command("roads trips -c ferry")
      == refusal("--close: there's no road called \"ferry\"")
    for option in ["--tolerance 0", "--tolerance 1", "--tolerance NaN", "--max-rounds 0", "-j 0"] {
      ran = run_command("roads trips {option}")
      expect ran.exit_code == 2 and ran.stdout == ""
    }
  })
}

test "two scenarios with one name are refused before anything is saved" with scenarios {
  town = one_way_town(
    ["Wide,West,East,10,300", "Narrow,West,East,11,100", "Wide + Narrow,West,East,12,100"],
    ["West,East,400"],
  )
  with_town(town, () => {
    (closures, name) = each(
      ("-c Wide -c Wide", "Wide"),
      ("-c Wide -c Narrow -c ' Wide'", "Wide"),
      ("-c Wide,Wide -c Wide", "Wide"),
      ("-c Wide,Narrow -c 'Wide + Narrow'", "Wide + Narrow"),
    )

    expect run_command("roads trips {closures} --volumes v --journeys j")
      == refusal("--close: two scenarios would be called \"without {name}\"")
    expect read_file("v") is none and read_file("j") is none
  })
}

test "the same roads in another order have another name" with scenarios {
  with_town(bridge_town, () => {
    ran = run_command("roads trips -c wide,narrow -c narrow,wide")
    expect ran.exit_code == 0
    expect ran.stdout.contains("== without wide + narrow ==")
    expect ran.stdout.contains("== without narrow + wide ==")
  })
}

test "a bad plans file is refused before anything is saved" with scenarios {
  with_town(mill_town, () => {
    expect run_command("roads trips --plans x") == refusal("\"x\": no such file or folder")
    write_plans(["Works,close,Ring,East,West,,,", "Works,close,Lane,Mill,East,,,"])
    expect run_command("roads trips --plans plans --volumes v --journeys j")
      == refusal("in the plans file, line 3: Lane doesn't run from Mill to East")
    expect read_file("v") is none and read_file("j") is none
  })
}

test "a plan with another scenario's name is refused" with scenarios {
  with_town(mill_town, () => {
    name = each("without Ring", "all open")
    write_file("plans", "plan,action,road\n{name},close,Bridge\n")
    expect run_command("roads trips --plans plans --close Ring")
      == refusal("--plans: two scenarios would be called \"{name}\"")
  })
}

test "a row that touches a direction again is refused by its own line" with scenarios {
  with_town(mill_town, () => {
    write_plans([
      "Works,change,Bridge,,,,500,", "Other,close,Bridge,,,,,", "Works,close,Bridge,East,West,,,",
    ])
    expect run_command("roads trips --plans plans") == refusal(
      "in the plans file, line 4: this plan has already touched Bridge from East to West"
    )
  })
}

// Only all open has a gap, but it's one side of every comparison.
test "a scenario warns of noise if all open has a gap, even with no average" with scenarios {
  town = one_way_town(["Bridge,A,B,4,1000", "Bypass,A,B,4.4,2000"], ["A,B,1000"])
  with_town(town, () => {
    ran = run_command("roads trips --tolerance 0.1 --close Bridge --close Bridge,Bypass")
    expect ran.exit_code == 0
    expect ran.stdout == """
      scenario                 traffic  rounds     gap  routed  unreachable  hours driven
      all open                 settled       1  0.0434   1,000            0          76.7
      without Bridge           settled       1       0   1,000            0          74.0
      without Bridge + Bypass  settled       1       0       0        1,000           0.0

      == all open ==

      Busiest roads
      road    from  to  vehicles  of capacity  minutes
      Bridge  A     B      1,000         100%      4.6

      == without Bridge ==

      The average trip that can still be made goes from 4.4 to 4.4 minutes.
      Small changes may be noise, which shrinks with the gap.

      Roads that change most, in vehicles
      road    from  to  before   after  change
      Bridge  A     B    1,000  closed  -1,000
      Bypass  A     B        0   1,000  +1,000

      == without Bridge + Bypass ==

      No trip can be made.
      Small changes may be noise, which shrinks with the gap.

      Roads that change most, in vehicles
      road    from  to  before   after  change
      Bridge  A     B    1,000  closed  -1,000

      Unreachable journeys
      from  to  trips
      A     B   1,000

      """
  })
}

test "a second --plans, --volumes or --journeys is refused, even with the same file"
    with scenarios {
  with_town(mill_town, () => {
    write_file("a.csv", "plan,action,road\nFirst,close,Bridge\n")
    write_file("b.csv", "plan,action,road\nSecond,close,Ring\n")
    (options, name) = each(
      ("--plans a.csv --plans b.csv", "--plans"),
      ("--plans absent.csv --plans b.csv", "--plans"),
      ("--volumes v.csv --volumes j.csv", "--volumes"),
      ("--journeys j.csv --close Bridge --journeys j.csv", "--journeys"),
    )

    expect run_command("roads trips {options}") == refusal("{name} can only be given once")
    expect read_file("v.csv") is none and read_file("j.csv") is none
  })
}

type FileOption = plans | volumes | journeys
type Copies = Int where 1 <= it <= 2

// One use of an option. It's written with an = if it's joined.
data Use { option: FileOption, number: Copies, is_joined: Bool }
type Uses = List<Use> where it.size <= 4

fn Use.file(self) -> Text { "{@option.name}{@number}" }

fn Use.words(self) -> Text {
  "--{@option.name}{if @is_joined { "=" } else { " " }}{@file()}"
}

test "every file that's given is used, or the run is refused and saves nothing" (
  uses: Uses,
  operands_at: u8,
) with scenarios {
  with_town(bridge_town, () => {
    for file in ["plans1", "plans2"] { write_file(file, "plan,action,road\n{file},close,wide\n") }
    var words = uses.map(given => given.words())
    words.insert(Int(operands_at) % (words.size + 1), "roads trips")
    ran = run_command(words.join(" "))
    for given in uses {
      is_used = if given.option is :plans {
        ran.stdout.contains("== {given.file()} ==")
      } else {
        read_file(given.file()) is not none
      }

      expect is_used == (ran.exit_code == 0)
    }

    is_repeated = Set.of(uses.map(given => given.option)).size < uses.size
    expect ran.exit_code == if is_repeated { 2 } else { 0 }
  })
}

test "any option that the help shows with a path can only be given once" with scenarios {
  with_town(bridge_town, () => {
    write_file("x", plan_header)
    lines = run_command("--help").stdout.lines().map(line => copy line)
    with_path = lines.filter(line => line.contains(" PATH "))
    expect with_path.size >= 3
    for line in with_path {
      option = line.words().first_where(word => word.starts_with("--")) else panic("it has a name")
      expect not line.contains("repeat")
      expect run_command("roads trips {option} x {option} x")
        == refusal("{option} can only be given once")
    }
  })
}

test "the last use of an option that takes a number wins" with scenarios {
  with_town(bridge_town, () => {
    (first, last) = each(
      ("--tolerance 0.5", "--tolerance 0.001"),
      ("--max-rounds 9", "--max-rounds 1"),
      ("--rows 9", "--rows=1"),
      ("-j 2", "--threads 1"),
    )

    expect run_command("roads trips {first} {last}") == run_command("roads trips {last}")
  })
}

test "a road or an input that's named like an option isn't a use of it" with scenarios {
  with_town(bridge_town, () => {
    write_file("--plans", bridge_town.roads_file().replace("wide", "--plans"))
    write_file("plans", plan_header)
    expect run_command("--plans plans --close=--plans -- --plans trips").exit_code == 0
  })
}

test "a trip from a place with no road is unreachable, unless it stays or a plan adds one"
    with scenarios {
  town = Town {
    columns: [:one_way],
    roads: ["Bridge,A,B,4,1000,"],
    trips: ["X1,B,30", "A,B,1000", "X2,X2,100", "X2,A,20", "X3,X1,7"],
  }

  with_town(town, () => {
    write_plans(["Track,add,Track,X2,A,6,100,yes"])
    ran = run_command("roads trips --plans plans")
    expect ran.exit_code == 0
    expect ran.stdout == """
      scenario  traffic  rounds  gap  routed  unreachable  hours driven
      all open  settled       1    0   1,100           57          76.7
      Track     settled       1    0   1,120           37          78.7

      == all open ==

      Busiest roads
      road    from  to  vehicles  of capacity  minutes
      Bridge  A     B      1,000         100%      4.6

      Unreachable journeys
      from  to  trips
      X1    B      30
      X2    A      20
      X3    X1      7

      == Track ==

      The average trip that can still be made goes from 4.2 to 4.2 minutes.

      Changed and new roads
      road   from  to  vehicles  of capacity  minutes
      Track  X2    A         20          20%      6.0

      Roads that change most, in vehicles
      road   from  to  before  after  change
      Track  X2    A      new     20     +20

      Journeys that become possible
      from  to  trips  minutes
      X2    A      20      6.0

      Unreachable journeys
      from  to  trips
      X1    B      30
      X3    X1      7

      """
  })
}
