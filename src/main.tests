// These tests run the real main on a simulated machine.
import server/scenarios { CommandResult, run_command, start_command }

// The two bridges are equally long, so they share the traffic by their capacities, 3 to 1.
const roads = """
  road,from,to,minutes,capacity
  wide,west,east,10,300
  narrow,west,east,10,100
  pier,east,island,2,100
  """

const trips = "from,to,trips\nwest,east,400\nisland,east,100\n"

fn with_town(scene: fn()) {
  scenarios.run(main, autostart: false, files: [("roads", roads), ("trips", trips)], scene)
}

// Returns the words of the first line that starts with `start`, with one space between them.
fn line_of(output: Str, start: Str) -> Text {
  line = output.lines().first_where(line => line.starts_with(start)) else return "no such line"
  line.words().list().join(" ")
}

fn refusal(message: Str) -> CommandResult {
  CommandResult { exit_code: 2, stderr: "rush-hour: {message}\n" }
}

test "the summary accounts for every trip in every scenario" with scenarios {
  with_town(() => {
    ran = run_command("roads trips --close narrow --close wide,narrow")
    expect ran.exit_code == 0 and ran.stderr == ""
    expect line_of(ran.stdout, "all open").starts_with("all open settled 2 0")
    expect line_of(ran.stdout, "all open").ends_with(" 500 0 80.5")
    expect line_of(ran.stdout, "without narrow") == "without narrow settled 1 0 500 0 102.1"
    expect line_of(ran.stdout, "without wide") == "without wide + narrow settled 1 0 100 400 3.8"
  })
}

test "traffic that hasn't settled says so, and exits with 1" with scenarios {
  with_town(() => {
    ran = run_command("roads trips --max-rounds 1 --close narrow")
    expect ran.exit_code == 1
    expect line_of(ran.stdout, "all open")
      == "all open NOT SETTLED: out of rounds 1 0.310 500 0 102.1"
    expect run_command("roads trips --max-rounds 1 --tolerance 0.30").exit_code == 1
    expect run_command("roads trips --max-rounds 1 --tolerance 0.31").exit_code == 0
  })
}

test "bad input is refused before anything is printed" with scenarios {
  with_town(() => {
    expect run_command("roads x") == refusal("\"x\": no such file or folder")
    expect run_command("roads roads")
      == refusal("in the trips file, the header has no column called trips")
    expect run_command("roads trips -c ferry")
      == refusal("--close: there's no road called \"ferry\"")
    for option in ["--tolerance 0", "--tolerance 1", "--tolerance NaN", "--max-rounds 0", "-j 0"] {
      ran = run_command("roads trips {option}")
      expect ran.exit_code == 2 and ran.stdout == ""
    }
  })
}

test "a reader that goes away ends the tool with 141" with scenarios {
  with_town(() => {
    process = start_command("roads trips")
    process.close_output()
    expect process.wait_for_exit(1m) == 141
  })
}
