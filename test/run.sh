#!/bin/bash
# Runs the built program on large scenarios from standard input, and with a full disk.
. "$(dirname "$0")/common.sh"

patience=40  # Each of these takes a few seconds at most.

lossy_dataflow() { dataflow 'loss 20 repeat 20 jitter 3'; }

# Many records.
{ lossy_dataflow; echo 'batch 1 into refine records 50000 loops 2'; } | run 0
expect_line ' total +1 +0 +50000$'

# A long loop.
{ lossy_dataflow; echo 'batch 1 into refine loops 50000'; } | run 0
expect_line '^100,005 of 100,005 timestamps closed'

# Many batches, with a worker that's down for most of them.
{
  lossy_dataflow
  seq 10000 | sed 's/.*/batch & into refine at & loops 1/'
  echo 'down b from 100 until 9000'
} | run 0
expect_line '^70,000 of 70,000 timestamps closed'

# The same, with a worker that never comes back.
{
  lossy_dataflow
  seq 10000 | sed 's/.*/batch & into refine at & loops 1/'
  echo 'down b'
} | run 1
expect_line '^10,000 of 70,000 timestamps closed'
expect_line 'check \[batch 10000, loop 0\]: in transit from a to b \(down\)'

# A link that keeps failing.
{
  lossy_dataflow
  seq 20000 | sed 's/.*/batch & into refine at &0 loops 1\ncut a and b from &3 until &6/'
} | run 0
expect_line '^140,000 of 140,000 timestamps closed'

# A worker that has a lot to catch up on.
{
  lossy_dataflow
  echo 'batch 1 into refine records 300000 loops 2'
  echo 'down b until 300000'
} | run 0
expect_line ' total +1 +0 +300000$'

# A worker that dies with many of its updates lost, while the others carry on.
{
  lossy_dataflow
  fourth_worker
  echo 'down d from 1'
  seq 100000 | sed 's/.*/batch & into source/'
  echo 'batch 0 into refine records 100000 loops 2'
} | run 1
expect_line ' total +0 +0 +100000$'

# Sends $3 records over a link that works for $2 ticks in every 30, and is then broken by the
# statement $1. That may take 60 messages for each record.
expect_no_flood() {
  {
    printf 'worker a\nworker b\noperator x on a\noperator y on b\nconnect x to y\nnetwork delay 5\n'
    echo "batch 1 into x records $3"
    flapping "$1" "$2" $(($3 * 3 / 2 - 1))
  } | run 0
  expect_line " y +1 +0 +$3\$"
  sent=$(awk '/^Messages:/ { print $2 }' out)
  [ "$sent" -le $(($3 * 60)) ] || fail "'$1' with $3 records sent $sent messages"
}

for records in 50000 200000; do
  expect_no_flood 'down b' 8 $records
  expect_no_flood 'cut a and b' 12 $records
done

# Half of these arrive after a gap, so each answer has a great many numbers in it.
expect_no_flood 'down b' 15 800000

# Output that can't be written.
if [ -w /dev/full ]; then
  lossy_dataflow | report=/dev/full run 3
  expect_line '^progress: the output is incomplete' error
fi
