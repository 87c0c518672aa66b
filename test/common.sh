# What the scripts here share. It isn't a test itself, so it has no line that names a shell.
set -eu

name=$(basename "$0")  # What's being tried, for messages. A script sets it for each of its cases.
patience=120           # The seconds that a run may take. After that, its exit code is 124.
report=out             # Where a run's output goes. Its errors go to the file `error`.

# `complain` lets the script go on to its other cases, and then it has to end with `exit $failed`.
failed=0
complain() { echo "$name: $*" >&2; failed=1; }
fail() { complain "$@"; exit 1; }

# Runs the built program, which has to exit with $1, and passes it the other arguments. Sets its CPU
# times, which don't depend on the machine's load: `user_ms` and `system_ms`.
run() {
  local code=0 user system TIMEFORMAT='%3U %3S'
  { time timeout "$patience" "$PROGRAM" "${@:2}" > "$report" 2> error; } 2> seconds || code=$?
  [ $code = "$1" ] || fail "expected exit code $1, but got $code. $(tail -5 error)"
  read -r user system < <(tr -dc '0-9 \n' < seconds)
  user_ms=$((10#$user))
  system_ms=$((10#$system))
}

# Checks that the report, or else the file $2, has a line that matches $1.
expect_line() {
  local file=${2-$report}
  grep -qE -- "$1" "$file" || fail "expected '$1', but it ends: $(tail -5 "$file")"
}

# A loop between two workers, and an exit to a third. $1 describes the network.
dataflow() {
  cat <<END
worker a
worker b
worker c
operator refine on a
operator check on b
operator total on c
connect refine to check
loop check to refine
exit check to total
network $1
END
}

# A fourth worker, with an operator that isn't connected.
fourth_worker() { printf 'worker d\noperator source on d\n'; }

# A link that works for $2 ticks in every 30, and is then broken by the statement $1. The last of
# those spells begins by tick $3. With `delay 5`, `down b` after 8 ticks or `cut a and b` after 12
# lets a question and its answer through, and loses what's then sent again.
flapping() {
  seq 0 30 "$3" |
    awk -v broken="$1" -v good="$2" '{ print broken, "from", $1 + good, "until", $1 + 30 }'
}
