#!/bin/bash
# Runs pairs of scenarios that do the same work, and so should cost about the same. It compares CPU
# times, including the system's time for handing out memory, so the machine's speed and load don't
# matter.
. "$(dirname "$0")/common.sh"

max_ratio=5  # It should be near 1, and is 50 or more where a cost grows with a square.
slack_ms=500

# Compares the file `hard`, which has to exit with $1, with the file `easy`. Leaves their reports in
# hard.out and easy.out.
compare() {
  report=easy.out run 0 easy
  local easy_ms=$((user_ms + system_ms))
  report=hard.out run "$1" hard
  local hard_ms=$((user_ms + system_ms))
  if ((hard_ms > max_ratio * easy_ms + slack_ms)); then
    complain "it took $hard_ms ms, and its twin took $easy_ms ms"
  fi
}

# A worker that's down has heard nothing, so to it every input is a holdup of all that follows.
two_workers() { printf 'worker a\nworker b\noperator x on a\noperator y on b\n'; }
many_lines() { seq 100000 | sed 's/.*/batch 1 into x at &/'; }
long_loop() { two_workers; echo 'loop x to x'; many_lines; echo 'batch 1 into x loops 10000'; }

other_batch() { long_loop; echo 'batch 2 into y'; }
later_batches() {
  printf 'worker a\nworker b\nrunning x on a\noperator y on b\nbatch 0 into y\n'
  many_lines
  seq 2 10000 | sed 's/.*/batch & into x/'
}

# In these, what's open on b does wait for all that work, by way of many timestamps on a.
one_exit() { long_loop; echo 'exit x to y'; }
two_exits() { one_exit; printf 'operator z on b\nexit x to z\n'; }
two_loops() {
  long_loop | sed 's/loops 10000/& records 0/'
  printf 'operator w on a\nconnect x to w\nloop w to w\nbatch 1 into w records 0\n'
  printf 'operator z on b\nexit w to y\nexit w to z\n'
}

# Each stage adds a holdup to those of the one before.
many_stages() {
  two_workers
  seq 20000 | sed 's/.*/operator x& on a\nbatch 1 into x& records 0/'
  seq 2 20000 | awk '{ print "connect x" $1 - 1, "to x" $1 }'
  echo 'connect x20000 to y'
}
tapped_stages() {
  many_stages
  echo 'operator z on b'
  seq 19999 | sed 's/.*/connect x& to y\nconnect x& to z/'
}

# Takes a shape, and how many holdups its report has with `down b`.
expect_cheap_report() {
  name="$1 with a worker down"
  "$1" > easy
  { cat easy; echo 'down b'; } > hard
  compare 1
  holdups=$(grep -c '^  [^ ].*: ' hard.out)
  [ "$holdups" = "$2" ] || complain "it has $holdups holdups"
}

expect_cheap_report other_batch 1
expect_cheap_report later_batches 1
expect_cheap_report one_exit 100001
expect_cheap_report two_exits 200002
expect_cheap_report two_loops 200004
expect_cheap_report many_stages 20000
expect_cheap_report tapped_stages 39999

# Prints the awk list $2 for each i from 1 to $1.
for_each() { awk "BEGIN { for (i = 1; i <= $1; i++) print $2 }"; }

# Each of these takes a number of stages, and the statement that joins one to the next.
pipeline() {
  for_each "$1" '"operator x" i " on a"'
  for_each $(($1 - 1)) "\"$2 x\" i \" to x\" i + 1"
}
own_loops() { pipeline "$1" "$2"; for_each "$1" '"loop x" i " to x" i'; }
paired_loops() {
  for_each "$1" '"operator x" i " on a\noperator y" i " on a"'
  for_each "$1" '"connect x" i " to y" i "\nloop y" i " to x" i'
  for_each $(($1 - 1)) "\"$2 y\" i \" to x\" i + 1"
}

# These take just a number of stages. They're all on one cycle, so no `exit` could join them.
loops_back() {
  pipeline "$1" connect
  echo 'loop x1 to x1'
  for_each $(($1 - 1)) '"loop x" i + 1 " to x" i'
}
loops_to_start() { pipeline "$1" connect; for_each "$1" '"loop x" i " to x1"'; }

# Takes a number of batches, and then a shape with its arguments.
with_batches() { echo 'worker a'; "${@:2}"; for_each "$1" '"batch " i " into x1"'; }

# Takes a number of batches, a shape with its arguments, and a twin that has the same timestamps.
expect_cheap_pipeline() {
  name=$2
  with_batches "$1" $2 > hard
  with_batches "$1" $3 > easy
  compare 0
  [ "$(tail -2 easy.out)" = "$(tail -2 hard.out)" ] || complain 'it ends differently'
}

expect_same_report() { cmp -s easy.out hard.out || complain "its twin's report is different"; }

expect_cheap_pipeline 50 'own_loops 1500 connect' 'own_loops 1500 exit'
expect_same_report
expect_cheap_pipeline 10 'own_loops 10000 connect' 'own_loops 10000 exit'
expect_same_report

expect_cheap_pipeline 10 'paired_loops 3000 connect' 'paired_loops 3000 exit'
expect_cheap_pipeline 10 'loops_back 3000' 'own_loops 3000 exit'
expect_cheap_pipeline 10 'loops_to_start 3000' 'own_loops 3000 exit'

exit $failed
