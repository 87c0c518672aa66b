#!/bin/sh
# Runs the built program, $PROGRAM, on large scenarios and with a full disk.
set -eu

# Runs the scenario on standard input, and checks the exit code. The report is left in the file out.
# Each of these takes a few seconds at most, and the exit code is 124 for one that's far too slow.
run() {
  code=0
  timeout 40 "$PROGRAM" > out || code=$?
  [ "$code" = "$1" ] || { echo "expected exit code $1, but got $code"; exit 1; }
}

expect_line() {
  grep -qE -- "$1" out || { echo "expected '$1', but the report ends: $(tail -5 out)"; exit 1; }
}

dataflow() {
  cat <<END
worker a
worker b
worker c
operator refine on a
operator check on b
operator total on c
connect refine to check
loop check to refine
exit check to total
network loss 20 repeat 20 jitter 3
END
}

# Many records.
{ dataflow; echo 'batch 1 into refine records 50000 loops 2'; } | run 0
expect_line ' total +1 +0 +50000$'

# A long loop.
{ dataflow; echo 'batch 1 into refine loops 50000'; } | run 0
expect_line '^100,005 of 100,005 timestamps closed'

# Many batches, with a worker that's down for most of them.
{
  dataflow
  seq 10000 | sed 's/.*/batch & into refine at & loops 1/'
  echo 'down b from 100 until 9000'
} | run 0
expect_line '^70,000 of 70,000 timestamps closed'

# The same, with a worker that never comes back.
{
  dataflow
  seq 10000 | sed 's/.*/batch & into refine at & loops 1/'
  echo 'down b'
} | run 1
expect_line '^10,000 of 70,000 timestamps closed'
expect_line 'check \[batch 10000, loop 0\]: in transit from a to b \(down\)'

# A link that keeps failing.
{
  dataflow
  seq 20000 | sed 's/.*/batch & into refine at &0 loops 1\ncut a and b from &3 until &6/'
} | run 0
expect_line '^140,000 of 140,000 timestamps closed'

# A worker that has a lot to catch up on.
{ dataflow; echo 'batch 1 into refine records 300000 loops 2'; echo 'down b until 300000'; } | run 0
expect_line ' total +1 +0 +300000$'

# A worker that dies with many of its updates lost, while the others carry on.
{
  dataflow
  printf 'worker d\noperator source on d\ndown d from 1\n'
  seq 100000 | sed 's/.*/batch & into source/'
  echo 'batch 0 into refine records 100000 loops 2'
} | run 1
expect_line ' total +0 +0 +100000$'

# Sends $3 records over a link that works for $2 ticks in every 30, and is then broken by the
# statement $1. That may take 60 messages for each record.
expect_no_flood() {
  {
    printf 'worker a\nworker b\noperator x on a\noperator y on b\nconnect x to y\nnetwork delay 5\n'
    echo "batch 1 into x records $3"
    seq 0 30 $(($3 * 3 / 2 - 1)) | awk "{ print \"$1 from\", \$1 + $2, \"until\", \$1 + 30 }"
  } | run 0
  expect_line " y +1 +0 +$3\$"
  sent=$(awk '/^Messages:/ { print $2 }' out)
  [ "$sent" -le $(($3 * 60)) ] || { echo "'$1' with $3 records sent $sent messages"; exit 1; }
}

for records in 50000 200000; do
  expect_no_flood 'down b' 8 $records
  expect_no_flood 'cut a and b' 12 $records
done

# Half of these arrive after a gap, so each answer has a great many numbers in it.
expect_no_flood 'down b' 15 800000

# Output that can't be written.
if [ -w /dev/full ]; then
  code=0
  dataflow | "$PROGRAM" > /dev/full 2> out || code=$?
  [ "$code" = 3 ] || { echo "expected exit code 3, but got $code"; exit 1; }
  expect_line '^progress: the output is incomplete'
fi
