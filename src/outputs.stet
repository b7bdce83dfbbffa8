// Where the two tables may be saved, and saving them there.
import cli
import io
import unix { FileInfo }
import ./city { City }
import ./export
import ./scenario { Outcome }

const need_own_files = "--volumes and --journeys each need a file of their own"

// The fields are private, so no table is saved to a path that hasn't been checked.
pub type Outputs { volumes: Path?, journeys: Path? }

pub data InvalidOutput { message: Text }
pub data SaveFailed { message: Text }

// Refuses a bad folder for the volumes, then one for the journeys, and then a file that's shared.
pub fn Outputs.check(volumes: cli.File?, journeys: cli.File?, inputs: [Path?]) -> Outputs {
  if volumes is some(file) { refuse_bad_folder(file) }
  if journeys is some(file) { refuse_bad_folder(file) }

  outputs = Outputs { volumes: volumes?.path(), journeys: journeys?.path() }
  is_shared = outputs.share_a_file(inputs) catch e { fail InvalidOutput { message: "{e}" } }
  if is_shared { fail InvalidOutput { message: need_own_files } }
  outputs
}

pub fn Outputs.save(self, city: City, outcomes: [Outcome]) {
  {
    if @volumes is some(file) {
      io.save_or_print(file, add => export.write_volumes(city, outcomes, add))
    }

    // A link to a new file can only be told to be the same once that file exists.
    if is_same_file(@journeys, @volumes) { fail SaveFailed { message: need_own_files } }
    if @journeys is some(file) {
      io.save_or_print(file, add => export.write_journeys(city, outcomes, add))
    }
  } catch io.Error(problem) {
    fail SaveFailed { message: "{problem}" }
  }
}

fn refuse_bad_folder(output: cli.File) {
  if folder_problem(output.path()) is some(problem) {
    fail InvalidOutput { message: "can't save \"{output.text()}\": {problem}" }
  }
}

// Anything else that's wrong with an output is left for the save to find.
fn folder_problem(output: Path) -> Str? {
  // `io.save_or_print` prints these, whether or not the system has them.
  if output.display() is "/dev/stdout" | "/dev/fd/1" { return none }
  if (io.stat(output) catch _ { return none }) is some(found) {
    return if found.kind is :folder { "it's a folder" } else { none }
  }

  // The limits in package.stet cover only the output itself, so `io.stat` can't see its folder.
  match FileInfo.open_parent(output, :read) {
    :failed(:missing) => "its folder doesn't exist"
    :failed(:not_folder) => "its folder isn't a folder"
    else => if output.display().ends_with("/") { "it ends with a slash" } else { none }
  }
}

// An output that named an input or the other output would replace it.
fn Outputs.share_a_file(self, inputs: [Path?]) -> Bool {
  [@volumes, @journeys].any(output => inputs.any(file => is_same_file(output, file)))
    or is_same_file(@volumes, @journeys)
    or is_same_new_file(@volumes, @journeys)
}

// A file that doesn't exist yet is the same as no other.
fn is_same_file(first: Path?, second: Path?) -> Bool {
  (first, second) is (some(one), some(other)) and io.is_same_file(one, other)
}

// If a path can't be followed, saving to it will say why.
fn is_same_new_file(first: Path?, second: Path?) -> Bool {
  (some(one), some(other)) = (first, second) else return false
  (not io.exists(one) and io.is_within(one, other) and io.is_within(other, one)) catch _ { false }
}
