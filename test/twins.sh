#!/bin/bash
# Runs pairs of scenarios that do the same work, and so should cost about the same. It compares CPU
# times, including the system's time for handing out memory, so the machine's speed and load don't
# matter.
set -eu

max_ratio=5  # It should be near 1, and is 50 or more where a cost grows with a square.
slack_ms=500

# Runs the file $1, which has to exit with $2, and leaves its report in $1.out. Prints its time in
# milliseconds.
cost() {
  TIMEFORMAT='%3U %3S'
  code=0
  { time timeout 120 "$PROGRAM" "$1" > "$1.out"; } 2> seconds || code=$?
  [ $code = "$2" ] || { echo "$name: $1 exited with $code" >&2; exit 1; }
  read -r user system < <(tr -dc '0-9 \n' < seconds)
  echo $((10#$user + 10#$system))
}

failed=0

# Compares the file `hard`, which has to exit with $1, with the file `easy`.
compare() {
  easy=$(cost easy 0)
  hard=$(cost hard "$1")
  if ((hard > max_ratio * easy + slack_ms)); then
    echo "$name took $hard ms, and its twin took $easy ms"
    failed=1
  fi
}

# A worker that's down has heard nothing, so to it every input is a holdup of all that follows.
two_workers() { printf 'worker a\nworker b\noperator x on a\noperator y on b\n'; }
many_lines() { seq 100000 | sed 's/.*/batch 1 into x at &/'; }
long_loop() { two_workers; echo 'loop x to x'; many_lines; echo 'batch 1 into x loops 10000'; }

other_batch() { long_loop; echo 'batch 2 into y'; }
later_batches() {
  printf 'worker a\nworker b\nrunning x on a\noperator y on b\nbatch 0 into y\n'
  many_lines
  seq 2 10000 | sed 's/.*/batch & into x/'
}

# In these, what's open on b does wait for all that work, by way of many timestamps on a.
one_exit() { long_loop; echo 'exit x to y'; }
two_exits() { one_exit; printf 'operator z on b\nexit x to z\n'; }
two_loops() {
  long_loop | sed 's/loops 10000/& records 0/'
  printf 'operator w on a\nconnect x to w\nloop w to w\nbatch 1 into w records 0\n'
  printf 'operator z on b\nexit w to y\nexit w to z\n'
}

# Each stage adds a holdup to those of the one before.
many_stages() {
  two_workers
  seq 20000 | sed 's/.*/operator x& on a\nbatch 1 into x& records 0/'
  seq 2 20000 | awk '{ print "connect x" $1 - 1, "to x" $1 }'
  echo 'connect x20000 to y'
}
tapped_stages() {
  many_stages
  echo 'operator z on b'
  seq 19999 | sed 's/.*/connect x& to y\nconnect x& to z/'
}

# Takes a shape, and how many holdups its report has with `down b`.
expect_cheap_report() {
  name="$1 with a worker down"
  "$1" > easy
  { cat easy; echo 'down b'; } > hard
  compare 1
  holdups=$(grep -c '^  [^ ].*: ' hard.out)
  [ "$holdups" = "$2" ] || { echo "$name has $holdups holdups"; failed=1; }
}

expect_cheap_report other_batch 1
expect_cheap_report later_batches 1
expect_cheap_report one_exit 100001
expect_cheap_report two_exits 200002
expect_cheap_report two_loops 200004
expect_cheap_report many_stages 20000
expect_cheap_report tapped_stages 39999

# Prints the awk list $2 for each i from 1 to $1.
for_each() { awk "BEGIN { for (i = 1; i <= $1; i++) print $2 }"; }

# Each of these takes a number of stages, and the statement that joins one to the next.
pipeline() {
  for_each "$1" '"operator x" i " on a"'
  for_each $(($1 - 1)) "\"$2 x\" i \" to x\" i + 1"
}
own_loops() { pipeline "$1" "$2"; for_each "$1" '"loop x" i " to x" i'; }
paired_loops() {
  for_each "$1" '"operator x" i " on a\noperator y" i " on a"'
  for_each "$1" '"connect x" i " to y" i "\nloop y" i " to x" i'
  for_each $(($1 - 1)) "\"$2 y\" i \" to x\" i + 1"
}

# With `exit`, these can't have their loops, so each stage has its own instead.
loops_back() {
  [ "$2" = connect ] || { own_loops "$@"; return; }
  pipeline "$@"
  echo 'loop x1 to x1'
  for_each $(($1 - 1)) '"loop x" i + 1 " to x" i'
}
loops_to_start() {
  [ "$2" = connect ] || { own_loops "$@"; return; }
  pipeline "$@"
  for_each "$1" '"loop x" i " to x1"'
}

# Takes a shape, and how many stages and batches it has.
expect_cheap_pipeline() {
  name="$1 with $2 stages"
  { echo 'worker a'; "$1" "$2" exit; for_each "$3" '"batch " i " into x1"'; } > easy
  { echo 'worker a'; "$1" "$2" connect; for_each "$3" '"batch " i " into x1"'; } > hard
  compare 0
  [ "$(tail -2 easy.out)" = "$(tail -2 hard.out)" ] || { echo "$name ends differently"; failed=1; }
}

for size in '1500 50' '10000 10'; do
  expect_cheap_pipeline own_loops $size
  cmp -s easy.out hard.out || { echo "$name has a different report from its twin"; failed=1; }
done

for shape in paired_loops loops_back loops_to_start; do expect_cheap_pipeline $shape 3000 10; done

exit $failed
