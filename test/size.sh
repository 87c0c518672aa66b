#!/bin/bash
# Tries each way in which a scenario can have many timestamps. Exactly 1,000,000 have to run, and any
# more have to be refused quickly. It goes by CPU time, so the machine's load doesn't matter.
. "$(dirname "$0")/common.sh"

limit=1000000
billion=1000000000
max_refusal_ms=5000

operators() { seq "$1" | sed 's/.*/operator x& on a/'; }
batches() { seq "$1" | sed 's/.*/batch & into x1/'; }

# Prints a line for each pair of operators i and j, up to $1, that meet the awk condition $3.
join() {
  awk -v n="$1" -v kind="$2" "BEGIN {
    for (i = 1; i <= n; i++) for (j = 1; j <= n; j++) if ($3) print kind, \"x\" i, \"to x\" j
  }"
}

# Each shape takes a size. A batch that meets a loop has `loops` + 2 timestamps there.
one_loop() { operators 1; echo 'loop x1 to x1'; echo "batch 1 into x1 loops $1"; }
many_batches() { operators 1; batches "$1"; }
long_chain() { operators 1000; join 1000 connect 'j == i + 1'; batches "$1"; }
many_loops() { operators 1; echo 'loop x1 to x1'; batches "$1" | sed "s/$/ loops $billion/"; }
running_batches() { echo 'running x1 on a'; batches "$1"; }
window_batches() { echo 'running x1 on a last 100'; batches "$1"; }

# These have far more connections between their timestamps than they have timestamps.
many_exits() {
  operators 20000
  echo 'loop x1 to x1'
  seq 2 20000 | sed 's/.*/exit x1 to x&/'
  echo "batch 1 into x1 loops $1"
}
dense_loops() { operators 500; join 500 loop 1; echo "batch 1 into x1 loops $1"; }
dense_batches() { operators 700; join 700 connect 'i < j'; batches "$1"; }
long_ring() { operators 3000; join 3000 loop 'j == i % n + 1'; batches "$1"; }

# Writes a shape at some size, with any further lines, to the file `scenario`.
write_scenario() {
  name="$1 $2"
  { echo 'worker a'; "$1" "$2"; printf '%b' "${3-}"; } > scenario
}

expect_refused() {
  write_scenario "$@"
  patience=20 run 2 scenario --until 0
  expect_line 'has more than 1,000,000 timestamps' error
  [ ! -s out ] || fail 'it printed a report'
  ((user_ms <= max_refusal_ms)) || fail "it took $user_ms ms to refuse"
}

# The shape has exactly as many timestamps as the limit allows.
expect_at_limit() {
  expect_refused "$1" "$2" 'operator extra on a\nbatch 0 into extra\n'
  write_scenario "$1" "$2"
  run 1 scenario --until 0
  tail -2 out > ending
  expect_line ' of 1,000,000 timestamps closed' ending
}

expect_at_limit one_loop $((limit - 2))
expect_at_limit many_batches $limit
expect_at_limit long_chain $((limit / 1000))
expect_at_limit running_batches $limit
expect_at_limit window_batches $limit

expect_refused one_loop $billion
expect_refused many_batches $((2 * limit))
expect_refused long_chain 100000
expect_refused many_loops 100000
expect_refused many_exits $billion
expect_refused dense_loops $billion
expect_refused dense_batches 100000
expect_refused long_ring 100000
