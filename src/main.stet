// rush-hour ROADS TRIPS [--close ROAD]... [--plans FILE]
//
// Assigns a city's trips to its roads, first with every road open and then with each closure
// and each plan.
import cli
import cores
import io
import parallel
import system
import ./assignment { Goal }
import ./city { City }
import ./input { InvalidInput }
import ./outputs { Outputs }
import ./plans
import ./report
import ./scenario { InvalidClosure, Outcome, Scenario, have_own_names, repeated_name }

const exit_not_settled: u8 = 1
const exit_bad_input: u8 = 2
const exit_output_lost: u8 = 3

type Tolerance = F64 where 0.0 < it < 1.0, "must be above 0 and below 1"
type Positive = Int where it >= 1, "must be at least 1"

// Spreads a city's trips over its congested roads, and shows what changes when roads close.
data Options {
  roads: cli.File,  // CSV of road,from,to,minutes,capacity and optionally one_way,fixed
  trips: cli.File,  // CSV of from,to,trips
  close: List<Text>,  // add a scenario that closes these roads, with commas between them
  plans: cli.File?,  // add a scenario for each plan in this CSV of plan,action,road and more
  tolerance: Tolerance = 0.0001,  // settled means that the gap plus its margin is below this
  max_rounds: Positive = 1000,  // give up on a scenario after this many rounds
  rows: Positive = 10,  // how many rows each list in the report shows
  volumes: cli.File?,  // save every road's traffic as CSV
  journeys: cli.File?,  // save every journey's time as CSV
  threads: Positive?,  // use at most this many threads, and not one for each core
}

Options is cli.Cli {
  roads as "ROADS", trips as "TRIPS", close as "-c --close NAMES", threads as "-j --threads N"
}

data Failure { exit_code: u8, message: Text }

fn bad_input(take message: Text) -> Failure { Failure { exit_code: exit_bad_input, message } }

fn output_lost(take message: Text) -> Failure { Failure { exit_code: exit_output_lost, message } }

// std/cli would keep the last file and drop the others. It can only refuse a repeat of every option
// or of none, and its help says that a list can be repeated. Once it has accepted the arguments,
// any before `--` that looks like an option is one.
fn refuse_repeated_files() {
  args = Env.args()
  before_dashes = args[..args.find_where(arg => arg == "--") else args.size]
  for option in ["--plans", "--volumes", "--journeys"] {
    if before_dashes.count(arg => arg.cut('=').0 == option) > 1 {
      fail bad_input("{option} can only be given once")
    }
  }
}

fn read_input<T>(read: fn() -> T fails io.Error | InvalidInput) -> T {
  read() catch e {
    fail bad_input(match e {
      io.Error(problem) => "{problem}"
      InvalidInput(problem) => "in the {problem.source.name} file, {problem.message}"
    })
  }
}

fn read_closure(city: City, list: Str) -> Scenario {
  Scenario.closing(city, list) catch e {
    fail bad_input(match e {
      :not_a_list(text) => "--close takes road names with commas between them, and not \"{text}\""
      :unknown_road(name) => "--close: there's no road called \"{name}\""
    })
  }
}

// Returns all open, then the closures, and then the plans.
fn read_scenarios(city: City, closures: [Text], plans_file: Path?) -> List<Scenario> {
  claim if succeeds { have_own_names(result) }

  var scenarios = [Scenario.all_open()] + closures.map(list => read_closure(city, list))
  refuse_repeated_name("--close", scenarios)
  if plans_file is some(file) {
    scenarios.append(read_input(() => plans.read(city, io.read_text(file))))
    refuse_repeated_name("--plans", scenarios)
  }

  scenarios
}

fn refuse_repeated_name(option: Str, scenarios: [Scenario]) {
  if repeated_name(scenarios) is some(name) {
    fail bad_input("{option}: two scenarios would be called \"{name}\"")
  }
}

fn assign_all(city: City, scenarios: [Scenario], goal: Goal, workers: Int) -> List<Outcome> {
  // No work is done for a run in which two scenarios have the same name.
  proved require have_own_names(scenarios)

  // Each outcome is the one that its scenario has alone, whatever the others are.
  claim result.size == scenarios.size
  claim every at, scenario in scenarios {
    identical(result[at], scenario.work_out(city, goal, workers))
  }

  parallel.map(scenarios, scenario => scenario.work_out(city, goal, workers))
}

// Returns whether every scenario settled.
fn run(options: Options) -> Bool {
  refuse_repeated_files()
  if options.threads is some(threads) { cores.at_most(threads) }
  (roads, trips, plans_file) = (options.roads.path(), options.trips.path(), options.plans?.path())
  outputs = Outputs.check(options.volumes, options.journeys, [roads, trips, plans_file]) catch e {
    fail bad_input(e.message)
  }

  city = read_input(() => input.read_city(io.read_text(roads), io.read_text(trips)))
  scenarios = read_scenarios(city, options.close, plans_file)
  goal = Goal { tolerance: options.tolerance, max_rounds: options.max_rounds }
  outcomes = assign_all(city, scenarios, goal, cores.count())

  // The files come first, because a reader that closes the pipe early ends the program.
  outputs.save(city, outcomes) catch e { fail output_lost(e.message) }
  io.with_stdout(print => print(report.write(city, outcomes, options.rows))) catch e {
    fail output_lost("the report is incomplete: {e}")
  }

  outcomes.all(outcome => outcome.assignment.verdict.ending is :settled)
}

pub fn main() -> u8 {
  // A run that's refused as bad input has worked out no traffic, and has saved nothing.
  claim if result == exit_bad_input { assign_all never called }
  claim if result == exit_bad_input { io.save_or_print never called }

  options = cli.read<Options>("rush-hour") catch e { return cli.report(e) }
  is_settled = run(options) catch e {
    return io.report(e.exit_code, "rush-hour: {system.unquoted_line(e.message)}")
  }

  if is_settled { 0 } else { exit_not_settled }
}
