// rush-hour ROADS TRIPS [--close ROAD]... [--plans FILE]
//
// Assigns a city's trips to its roads, first with every road open and then with each closure
// and each plan.
import cli
import cores
import io
import parallel
import system
import unix { FileInfo }
import ./assignment { Goal }
import ./city { City }
import ./export
import ./input { InvalidInput }
import ./plans
import ./report
import ./scenario { InvalidClosure, Outcome, Scenario, have_own_names, repeated_name }

const exit_not_settled: u8 = 1
const exit_bad_input: u8 = 2
const exit_output_lost: u8 = 3

const need_own_files = "--volumes and --journeys each need a file of their own"

type Tolerance = F64 where 0.0 < it < 1.0, "must be above 0 and below 1"
type Positive = Int where it >= 1, "must be at least 1"

// Spreads a city's trips over its congested roads, and shows what changes when roads close.
data Options {
  roads: cli.File,  // CSV of road,from,to,minutes,capacity and optionally one_way,fixed
  trips: cli.File,  // CSV of from,to,trips
  close: List<Text>,  // add a scenario that closes these roads, with commas between them
  plans: cli.File?,  // add a scenario for each plan in this CSV of plan,action,road and more
  tolerance: Tolerance = 0.0001,  // settled means that the gap plus its margin is below this
  max_rounds: Positive = 1000,  // give up on a scenario after this many rounds
  rows: Positive = 10,  // how many rows each list in the report shows
  volumes: cli.File?,  // save every road's traffic as CSV
  journeys: cli.File?,  // save every journey's time as CSV
  threads: Positive?,  // use at most this many threads, and not one for each core
}

Options is cli.Cli {
  roads as "ROADS", trips as "TRIPS", close as "-c --close NAMES", threads as "-j --threads N"
}

data Failure { exit_code: u8, message: Text }

fn bad_input(take message: Text) -> Failure { Failure { exit_code: exit_bad_input, message } }

fn output_lost(take message: Text) -> Failure { Failure { exit_code: exit_output_lost, message } }

// std/cli would keep the last file and drop the others. It can only refuse a repeat of every option
// or of none, and its help says that a list can be repeated. Once it has accepted the arguments,
// any before `--` that looks like an option is one.
fn refuse_repeated_files() {
  args = Env.args()
  before_dashes = args[..args.find_where(arg => arg == "--") else args.size]
  for option in ["--plans", "--volumes", "--journeys"] {
    if before_dashes.count(arg => arg.cut('=').0 == option) > 1 {
      fail bad_input("{option} can only be given once")
    }
  }
}

fn read_input<T>(read: fn() -> T fails io.Error | InvalidInput) -> T {
  read() catch e {
    fail bad_input(match e {
      io.Error(problem) => "{problem}"
      InvalidInput(problem) => "in the {problem.source.name} file, {problem.message}"
    })
  }
}

fn read_closure(city: City, list: Str) -> Scenario {
  Scenario.closing(city, list) catch e {
    fail bad_input(match e {
      :not_a_list(text) => "--close takes road names with commas between them, and not \"{text}\""
      :unknown_road(name) => "--close: there's no road called \"{name}\""
    })
  }
}

// Returns all open, then the closures, and then the plans.
fn read_scenarios(city: City, closures: [Text], plans_file: Path?) -> List<Scenario> {
  claim if succeeds { have_own_names(result) }

  var scenarios = [Scenario.all_open()] + closures.map(list => read_closure(city, list))
  refuse_repeated_name("--close", scenarios)
  if plans_file is some(file) {
    scenarios.append(read_input(() => plans.read(city, io.read_text(file))))
    refuse_repeated_name("--plans", scenarios)
  }

  scenarios
}

fn refuse_repeated_name(option: Str, scenarios: [Scenario]) {
  if repeated_name(scenarios) is some(name) {
    fail bad_input("{option}: two scenarios would be called \"{name}\"")
  }
}

// A file that doesn't exist yet is the same as no other.
fn is_same_file(first: Path?, second: Path?) -> Bool {
  (first, second) is (some(one), some(other)) and io.is_same_file(one, other)
}

// If a path can't be followed, saving to it will say why.
fn is_same_new_file(first: Path?, second: Path?) -> Bool {
  (some(one), some(other)) = (first, second) else return false
  (not io.exists(one) and io.is_within(one, other) and io.is_within(other, one)) catch _ { false }
}

// An output that named an input or the other output would replace it.
fn refuse_shared_files(inputs: [Path?], volumes: Path?, journeys: Path?) {
  is_shared = {
    [volumes, journeys].any(output => inputs.any(file => is_same_file(output, file)))
      or is_same_file(volumes, journeys)
      or is_same_new_file(volumes, journeys)
  } catch e {
    fail bad_input("{e}")
  }

  if is_shared { fail bad_input(need_own_files) }
}

fn refuse_bad_folder(output: Path, as_typed: Str) {
  if folder_problem(output) is some(problem) {
    fail bad_input("can't save \"{as_typed}\": {problem}")
  }
}

// Anything else that's wrong with an output is left for the save to find.
fn folder_problem(output: Path) -> Str? {
  // `io.save_or_print` prints these, whether or not the system has them.
  if output.display() is "/dev/stdout" | "/dev/fd/1" { return none }
  if (io.stat(output) catch _ { return none }) is some(found) {
    return if found.kind is :folder { "it's a folder" } else { none }
  }

  // The limits in package.stet cover only the output itself, so `io.stat` can't see its folder.
  match FileInfo.open_parent(output, :read) {
    :failed(:missing) => "its folder doesn't exist"
    :failed(:not_folder) => "its folder isn't a folder"
    else => if output.display().ends_with("/") { "it ends with a slash" } else { none }
  }
}

fn save_tables(volumes: Path?, journeys: Path?, city: City, outcomes: [Outcome]) {
  {
    if volumes is some(file) {
      io.save_or_print(file, add => export.write_volumes(city, outcomes, add))
    }

    // A link to a new file can only be told to be the same once that file exists.
    if is_same_file(journeys, volumes) { fail output_lost(need_own_files) }
    if journeys is some(file) {
      io.save_or_print(file, add => export.write_journeys(city, outcomes, add))
    }
  } catch io.Error(problem) {
    fail output_lost("{problem}")
  }
}

fn assign_all(city: City, scenarios: [Scenario], goal: Goal, workers: Int) -> List<Outcome> {
  // No work is done for a run in which two scenarios have the same name.
  proved require have_own_names(scenarios)

  // Each outcome is the one that its scenario has alone, whatever the others are.
  claim result.size == scenarios.size
  claim every at, scenario in scenarios {
    identical(result[at], scenario.work_out(city, goal, workers))
  }

  parallel.map(scenarios, scenario => scenario.work_out(city, goal, workers))
}

// Returns whether every scenario settled.
fn run(options: Options) -> Bool {
  refuse_repeated_files()
  if options.volumes is some(file) { refuse_bad_folder(file.path(), file.text()) }
  if options.journeys is some(file) { refuse_bad_folder(file.path(), file.text()) }
  if options.threads is some(threads) { cores.at_most(threads) }
  (roads, trips, plans_file) = (options.roads.path(), options.trips.path(), options.plans?.path())
  (volumes, journeys) = (options.volumes?.path(), options.journeys?.path())
  refuse_shared_files([roads, trips, plans_file], volumes, journeys)

  city = read_input(() => input.read_city(io.read_text(roads), io.read_text(trips)))
  scenarios = read_scenarios(city, options.close, plans_file)
  goal = Goal { tolerance: options.tolerance, max_rounds: options.max_rounds }
  outcomes = assign_all(city, scenarios, goal, cores.count())

  // The files come first, because a reader that closes the pipe early ends the program.
  save_tables(volumes, journeys, city, outcomes)
  io.with_stdout(print => print(report.write(city, outcomes, options.rows))) catch e {
    fail output_lost("the report is incomplete: {e}")
  }

  outcomes.all(outcome => outcome.assignment.verdict.ending is :settled)
}

pub fn main() -> u8 {
  // A run that's refused as bad input has worked out no traffic, and has saved nothing.
  claim if result == exit_bad_input { assign_all never called }
  claim if result == exit_bad_input { io.save_or_print never called }

  options = cli.read<Options>("rush-hour") catch e { return cli.report(e) }
  is_settled = run(options) catch e {
    return io.report(e.exit_code, "rush-hour: {system.unquoted_line(e.message)}")
  }

  if is_settled { 0 } else { exit_not_settled }
}
