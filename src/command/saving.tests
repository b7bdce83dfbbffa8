// What the saved tables hold, where they may go, and what happens if output is lost.
import server/scenarios {
  check_all_or_nothing, main_host, read_file, run_command, start_command, write_file,
}
import ../towns { Town }
import ./scenes { bridge_town, mill_town, plan_header, refusal, with_town, write_plans }

test "the saved tables have every link and journey of every scenario" with scenarios {
  with_town(Town { ..bridge_town, roads: ["\"=a, b\",west,east,10,400"] }, () => {
    expect run_command("roads trips --volumes v --journeys j").exit_code == 0

    // The writer marks a name that a spreadsheet would run, and quotes the rest of its row.
    expect read_file("v") == """
      scenario,settled,road,from,to,status,vehicles,minutes
      all open,yes,"'=a, b","west","east","open","400","11.5"
      all open,yes,"'=a, b","east","west","open","0","10"

      """
    expect read_file("j") == """
      scenario,settled,from,to,status,trips,minutes
      all open,yes,west,east,routed,400,11.5
      all open,yes,island,east,unreachable,100,

      """
  })
}

test "the saved tables mark a closed road, and a scenario that didn't settle" with scenarios {
  with_town(bridge_town, () => {
    expect run_command("roads trips -c wide --max-rounds 1 --volumes v").exit_code == 1
    lines = (read_file("v") else "").lines().map(line => copy line)
    expect lines.size == 13 and lines.has("all open,no,narrow,west,east,open,0,10")
    expect lines.has("without wide,yes,wide,west,east,closed,0,")
    expect lines.has("without wide,yes,wide,east,west,closed,0,")
  })
}

test "the volumes can be printed before the report" with scenarios {
  town = Town { columns: [:fixed], roads: ["Bridge,A,B,10,1500,300"], trips: ["A,B,1200"] }

  with_town(town, () => {
    write_plans(["Works,close,Bridge,A,B,,,", "Works,add,=Pontoon,A,B,20,1200,yes"])
    ran = run_command("roads trips --plans plans --volumes /dev/stdout")
    expect ran.exit_code == 0 and ran.stderr == ""
    expect ran.stdout == """
      scenario,settled,road,from,to,status,vehicles,minutes,trip_vehicles
      all open,yes,Bridge,A,B,open,1500,11.5,1200
      all open,yes,Bridge,B,A,open,300,10.0024,0
      Works,yes,Bridge,A,B,closed,0,,0
      Works,yes,Bridge,B,A,open,300,10.0024,0
      Works,yes,"'=Pontoon","A","B","open","1200","23","1200"
      scenario  traffic  rounds  gap  routed  unreachable  hours driven
      all open  settled       1    0   1,200            0         230.0
      Works     settled       1    0   1,200            0         460.0

      == all open ==

      Busiest roads
      road    from  to  vehicles  of capacity  minutes
      Bridge  A     B      1,500         100%     11.5
      Bridge  B     A        300          20%     10.0

      == Works ==

      The average trip that can still be made goes from 11.5 to 23.0 minutes.

      Fixed vehicles left out
      road    from  to  vehicles
      Bridge  A     B        300

      Changed and new roads
      road      from  to  vehicles  of capacity  minutes
      =Pontoon  A     B      1,200         100%     23.0

      Roads that change most, in vehicles
      road      from  to  before   after  change
      Bridge    A     B    1,500  closed  -1,500
      =Pontoon  A     B      new   1,200  +1,200

      Journeys that change most, in minutes
      from  to  trips  before  after  change
      A     B   1,200    11.5   23.0   +11.5

      """
  })
}

test "the journeys can be printed before the report, with a row for each pair" with scenarios {
  town = Town {
    columns: [:one_way],
    roads: ["High Street,Town,Docks,10,400,", "Causeway,Island,Town,20,100,yes"],
    trips: [
      "Town,Docks,150", "Island,Town,100", "Docks,Nowhere,0", "Island,Island,100", "Town,Docks,250",
    ],
  }

  with_town(town, () => {
    ran = run_command("roads trips --close Causeway --journeys /dev/stdout")
    expect ran.exit_code == 0 and ran.stderr == ""
    expect ran.stdout == """
      scenario,settled,from,to,status,trips,minutes
      all open,yes,Town,Docks,routed,400,11.5
      all open,yes,Island,Town,routed,100,23
      all open,yes,Island,Island,routed,100,0
      without Causeway,yes,Town,Docks,routed,400,11.5
      without Causeway,yes,Island,Town,unreachable,100,
      without Causeway,yes,Island,Island,routed,100,0
      scenario          traffic  rounds  gap  routed  unreachable  hours driven
      all open          settled       1    0     600            0         115.0
      without Causeway  settled       1    0     500          100          76.7

      == all open ==

      Busiest roads
      road         from    to     vehicles  of capacity  minutes
      High Street  Town    Docks       400         100%     11.5
      Causeway     Island  Town        100         100%     23.0

      == without Causeway ==

      The average trip that can still be made goes from 9.2 to 9.2 minutes.

      Roads that change most, in vehicles
      road      from    to    before   after  change
      Causeway  Island  Town     100  closed    -100

      Unreachable journeys
      from    to    trips
      Island  Town    100

      """
  })
}

test "a table can go to standard output on a machine that has no such file" with scenarios {
  with_town(bridge_town, () => {
    ran = run_command("roads trips --volumes {each("/dev/stdout", "/dev/fd/1")}")
    expect ran.exit_code == 0 and ran.stdout.starts_with("scenario,settled,road,")
  })
}

test "an output never replaces an input or the other output" with scenarios {
  with_town(bridge_town, () => {
    outputs = each(
      "--volumes ./roads",
      "--journeys trips",
      "--journeys ./trips",
      "--volumes x --journeys ./x",
    )
    expect run_command("roads trips {outputs}")
      == refusal("--volumes and --journeys each need a file of their own")
    expect read_file("roads") == bridge_town.roads_file()
    expect read_file("trips") == bridge_town.trips_file()
  })
}

test "an output never replaces the plans file" with scenarios {
  with_town(mill_town, () => {
    write_file("plans", plan_header)
    expect run_command("roads trips --plans plans {each("--volumes plans", "--journeys ./plans")}")
      == refusal("--volumes and --journeys each need a file of their own")
    expect read_file("plans") == plan_header
  })
}

test "two outputs with one name are refused before either is saved" with scenarios {
  with_town(bridge_town, () => {
    before = each<Str?>(none, "last week's study")
    if before is some(text) { write_file("x", text) }
    expect run_command("roads trips --volumes x --journeys {each("x", "./x")}")
      == refusal("--volumes and --journeys each need a file of their own")
    expect read_file("x") == before
  })
}

test "an output with no folder, or that is one, is refused before anything is saved"
    with scenarios {
  with_town(bridge_town, () => {
    write_file("results/old.csv", "old")
    (path, problem) = each(
      ("missing/j.csv", "its folder doesn't exist"),
      ("roads/j.csv", "its folder isn't a folder"),
      ("results", "it's a folder"),
      ("new/", "it ends with a slash"),
    )

    outputs = each("--volumes v.csv --journeys {path}", "--volumes {path} --journeys {path}")
    expect run_command("roads trips {outputs}") == refusal("can't save \"{path}\": {problem}")
    expect read_file("v.csv") is none
  })
}

type Step = folder | file | absent
type Steps = List<Step> where 1 <= it.size <= 3

fn names_on_disk() -> (List<Text>, List<Text>) {
  main_host().edit_disk(disk => (disk.files.keys().sorted(), disk.folders.keys().sorted()))
}

test "on a sound disk, any output is saved, or is refused by name with nothing saved or made" (
  steps: Steps,
  has_last_slash: Bool,
  is_volumes: Bool,
) with scenarios {
  with_town(bridge_town, () => {
    for depth in 0..=3 { write_file("{"folder/".repeat(depth)}file", "old") }
    write_file("other", "old")
    before = names_on_disk()

    path = steps.map(step => step.name).join("/") + if has_last_slash { "/" } else { "" }
    (volumes, journeys) = if is_volumes { (path, "other") } else { ("other", path) }
    ran = run_command("roads trips --volumes {volumes} --journeys {journeys}")
    is_in_folder = steps[..steps.size - 1].all(step => step is :folder)
    if is_in_folder and steps.last() != :folder and not has_last_slash {
      expect ran.exit_code == 0 and (read_file(path) else "").starts_with("scenario,")
    } else {
      expect ran.exit_code == 2 and ran.stdout == "" and ran.stderr.contains(path)
      expect read_file("other") == "old" and names_on_disk() == before
    }
  })
}

test "a table that can't be saved exits with 3" with scenarios {
  with_town(bridge_town, () => {
    main_host().edit_disk(disk => { disk.free_bytes = 0 })
    expect run_command("roads trips --journeys j").exit_code == 3
  })
}

test "whatever fails, a saved table is the old one or the new one" with scenarios {
  with_town(bridge_town, () => {
    write_file("v", "old")
    check_all_or_nothing("roads trips --volumes v")
  })
}

test "a reader that goes away ends the tool with 141" with scenarios {
  with_town(bridge_town, () => {
    process = start_command("roads trips")
    process.close_output()
    expect process.wait_for_exit(1m) == 141
  })
}
