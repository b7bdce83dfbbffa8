// Which input files and command lines are refused. The refusals of outputs are in saving.tests.
import server/scenarios { read_file, run_command, write_file }
import ../towns { one_way_town }
import ./scenes { bridge_town, mill_town, plan_header, refusal, with_files, with_town, write_plans }

test "bad input is refused before anything is printed" with scenarios {
  with_town(bridge_town, () => {
    expect run_command("roads x") == refusal("\"x\": no such file or folder")
    expect run_command("roads roads")
      == refusal("in the trips file, the header has no column called trips")
    expect run_command("roads trips -c ferry")
      == refusal("--close: there's no road called \"ferry\"")
    for option in ["--tolerance 0", "--tolerance 1", "--tolerance NaN", "--max-rounds 0", "-j 0"] {
      ran = run_command("roads trips {option}")
      expect ran.exit_code == 2 and ran.stdout == ""
    }
  })
}

test "a misspelled column is refused by its name" with scenarios {
  roads = "road,from,to,minutes,capacity,oneway\nBridge,A,B,4,1000,yes\n"
  with_files(roads, "from,to,trips\nA,B,1000\n", () => {
    expect run_command("roads trips")
      == refusal("in the roads file, the header has an unknown column, \"oneway\"")
  })
}

test "a bad plans file is refused before anything is saved" with scenarios {
  with_town(mill_town, () => {
    expect run_command("roads trips --plans x") == refusal("\"x\": no such file or folder")
    write_plans(["Works,close,Ring,East,West,,,", "Works,close,Lane,Mill,East,,,"])
    expect run_command("roads trips --plans plans --volumes v --journeys j")
      == refusal("in the plans file, line 3: Lane doesn't run from Mill to East")
    expect read_file("v") is none and read_file("j") is none
  })
}

test "a row that touches a direction again is refused by its own line" with scenarios {
  with_town(mill_town, () => {
    write_plans([
      "Works,change,Bridge,,,,500,", "Other,close,Bridge,,,,,", "Works,close,Bridge,East,West,,,",
    ])
    expect run_command("roads trips --plans plans") == refusal(
      "in the plans file, line 4: this plan has already touched Bridge from East to West"
    )
  })
}

test "two scenarios with one name are refused before anything is saved" with scenarios {
  town = one_way_town(
    ["Wide,West,East,10,300", "Narrow,West,East,11,100", "Wide + Narrow,West,East,12,100"],
    ["West,East,400"],
  )
  with_town(town, () => {
    (closures, name) = each(
      ("-c Wide -c Wide", "Wide"),
      ("-c Wide -c Narrow -c ' Wide'", "Wide"),
      ("-c Wide,Wide -c Wide", "Wide"),
      ("-c Wide,Narrow -c 'Wide + Narrow'", "Wide + Narrow"),
    )

    expect run_command("roads trips {closures} --volumes v --journeys j")
      == refusal("--close: two scenarios would be called \"without {name}\"")
    expect read_file("v") is none and read_file("j") is none
  })
}

test "a plan with another scenario's name is refused" with scenarios {
  with_town(mill_town, () => {
    name = each("without Ring", "all open")
    write_file("plans", "plan,action,road\n{name},close,Bridge\n")
    expect run_command("roads trips --plans plans --close Ring")
      == refusal("--plans: two scenarios would be called \"{name}\"")
  })
}

test "a second --plans, --volumes or --journeys is refused, even with the same file"
    with scenarios {
  with_town(mill_town, () => {
    write_file("a.csv", "plan,action,road\nFirst,close,Bridge\n")
    write_file("b.csv", "plan,action,road\nSecond,close,Ring\n")
    (options, name) = each(
      ("--plans a.csv --plans b.csv", "--plans"),
      ("--plans absent.csv --plans b.csv", "--plans"),
      ("--volumes v.csv --volumes j.csv", "--volumes"),
      ("--journeys j.csv --close Bridge --journeys j.csv", "--journeys"),
    )

    expect run_command("roads trips {options}") == refusal("{name} can only be given once")
    expect read_file("v.csv") is none and read_file("j.csv") is none
  })
}

test "any option that the help shows with a path can only be given once" with scenarios {
  with_town(bridge_town, () => {
    write_file("x", plan_header)
    lines = run_command("--help").stdout.lines().map(line => copy line)
    with_path = lines.filter(line => line.contains(" PATH "))
    expect with_path.size >= 3
    for line in with_path {
      option = line.words().first_where(word => word.starts_with("--")) else panic("it has a name")
      expect not line.contains("repeat")
      expect run_command("roads trips {option} x {option} x")
        == refusal("{option} can only be given once")
    }
  })
}

type FileOption = plans | volumes | journeys
type Copies = Int where 1 <= it <= 2

// One use of an option. It's written with an = if it's joined.
data Use { option: FileOption, number: Copies, is_joined: Bool }
type Uses = List<Use> where it.size <= 4

fn Use.file(self) -> Text { "{@option.name}{@number}" }

fn Use.words(self) -> Text {
  "--{@option.name}{if @is_joined { "=" } else { " " }}{@file()}"
}

test "every file that's given is used, or the run is refused and saves nothing" (
  uses: Uses,
  operands_at: u8,
) with scenarios {
  with_town(bridge_town, () => {
    for file in ["plans1", "plans2"] { write_file(file, "plan,action,road\n{file},close,wide\n") }
    var words = uses.map(given => given.words())
    words.insert(Int(operands_at) % (words.size + 1), "roads trips")
    ran = run_command(words.join(" "))
    for given in uses {
      is_used = if given.option is :plans {
        ran.stdout.contains("== {given.file()} ==")
      } else {
        read_file(given.file()) is not none
      }

      expect is_used == (ran.exit_code == 0)
    }

    is_repeated = Set.of(uses.map(given => given.option)).size < uses.size
    expect ran.exit_code == if is_repeated { 2 } else { 0 }
  })
}

test "the last use of an option that takes a number wins" with scenarios {
  with_town(bridge_town, () => {
    (first, last) = each(
      ("--tolerance 0.5", "--tolerance 0.001"),
      ("--max-rounds 9", "--max-rounds 1"),
      ("--rows 9", "--rows=1"),
      ("-j 2", "--threads 1"),
    )

    expect run_command("roads trips {first} {last}") == run_command("roads trips {last}")
  })
}

test "a road or an input that's named like an option isn't a use of it" with scenarios {
  with_town(bridge_town, () => {
    write_file("--plans", bridge_town.roads_file().replace("wide", "--plans"))
    write_file("plans", plan_header)
    expect run_command("--plans plans --close=--plans -- --plans trips").exit_code == 0
  })
}

// Each command line has the next one's problem too.
test "of several problems, the one that's checked first is named" with scenarios {
  with_town(bridge_town, () => {
    (options, message) = each(
      ("--volumes a/v --plans x --plans x", "--plans can only be given once"),
      ("--journeys a/j --volumes a/v", "can't save \"a/v\": its folder doesn't exist"),
      ("--volumes roads --journeys a/j", "can't save \"a/j\": its folder doesn't exist"),
      ("--volumes roads", "--volumes and --journeys each need a file of their own"),
      ("", "\"absent\": no such file or folder"),
    )

    expect run_command("roads absent {options}") == refusal(message)
  })
}
