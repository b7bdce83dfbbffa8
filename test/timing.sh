# Functions that the scripts share, to compare two runs' speed. They go by processor time, which a
# busy machine changes least.

# timed NAME COMMAND...
# Runs the command, and keeps its time in the file NAME.times.
timed() {
  times_file=$1.times
  shift
  times > "$times_file"
  "$@"
  times >> "$times_file"
}

# takes_at_most NAME FACTOR OTHER [SECONDS]
# Fails if the run NAME took longer than FACTOR times the run OTHER, plus any SECONDS.
takes_at_most() {
  # Each `times` prints two lines, and the second begins with the time of the commands so far.
  awk -F '[ms ]' -v name="$1" -v factor="$2" -v other="$3" -v seconds="${4:-0}" '
    FNR == 2 { start = 60 * $1 + $2 }
    FNR == 4 { used[++runs] = 60 * $1 + $2 - start }
    END {
      if (used[1] > factor * used[2] + seconds) {
        print name " took " used[1] " s, and " other " took " used[2] " s"
        exit 1
      }
    }
  ' "$1.times" "$3.times"
}
