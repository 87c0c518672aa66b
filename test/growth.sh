#!/bin/bash
# A run's time and output have to grow in step with its length, whatever goes wrong in it. This tries
# each kind of work with each kind of fault, at two sizes. It compares CPU times, so the machine's
# speed and load don't matter.
set -eu

small=5000
large=$((16 * small))
max_ratio=64  # It should be near 16, and would be 256 if time grew with the square.
max_output_ratio=20  # Numbers get a digit longer.

links='loss 50 repeat 20 jitter 3'

dataflow() {
  cat <<END
worker a
worker b
worker c
worker d
operator refine on a
operator check on b
operator total on c
operator source on d
connect refine to check
loop check to refine
exit check to total
network $links
END
}

# Each kind of work, and each kind of fault, takes a size.
records() { echo "batch 0 into refine records $1 loops 1"; }
loops() { echo "batch 0 into refine loops $(($1 / 4))"; }
batches() { seq "$1" | sed 's/.*/batch & into refine at & loops 1/'; }

# The batches go through a total in the loop, and then two running totals. The lowest comes last.
totals() {
  cat <<END
total barrier on b
running sofar on c
running again on b
operator publish on a
connect check to barrier
loop barrier to refine
exit barrier to sofar
connect sofar to again
connect again to publish
batch 0 into refine at $(($1 * 10))
END
  batches $(($1 / 4))
}

# The same, but each running total only covers its last few batches.
windows() { totals "$1" | sed 's/^running sofar.*/& last 100/; s/^running again.*/& last 3/'; }

# These all close at one tick, from the highest batch down.
backwards() {
  printf 'running day on a last 1\nconnect day to total\n'
  seq "$1" -1 1 | sed 's/.*/batch & into day records 0/'
}

no_outage() { :; }
long_outage() { echo "down b until $1"; }
many_outages() { seq $(($1 / 8)) | sed 's/.*/down b from &0 until &2\ncut a and c from &3 until &6/'; }
death() { seq "$1" | sed 's/.*/batch & into source/'; echo 'down d from 1'; }

# With `delay 5`, these let a question and its answer through, and lose what's then sent again.
flapping_worker() {
  seq 0 30 $((4 * $1)) | awk '{ print "down b from", $1 + 8, "until", $1 + 30 }'
}
flapping_link() {
  seq 0 30 $((4 * $1)) | awk '{ print "cut a and b from", $1 + 12, "until", $1 + 30 }'
}

# With totals, these leave every batch open: for its own records, the lowest batch's, or its result.
# With windows, the lowest only holds up those that cover it.
stuck_records() { echo 'down b'; }
stuck_lowest() { printf 'connect source to refine\nbatch 0 into source\ndown d\n'; }
stuck_results() {
  printf 'operator feed on a\nrunning dead on d\nconnect feed to dead\nconnect dead to publish\n'
  seq $(($1 / 4)) | sed 's/.*/batch & into feed records 0/'
  echo 'down d'
}

# The CPU time for some work with some fault, in milliseconds.
cost() {
  { dataflow; "$1" "$3"; "$2" "$3"; } > scenario
  TIMEFORMAT=%3U
  { time "$PROGRAM" scenario > out; } 2> seconds || true
  grep -q 'The run settled' out || { echo "$1 with $2 didn't settle at size $3" >&2; exit 1; }
  echo $((10#$(tr -dc 0-9 < seconds)))
}

code=0
compare() {
  short=$(cost "$1" "$2" $small)
  short_bytes=$(wc -c < out)
  long=$(cost "$1" "$2" $large)
  long_bytes=$(wc -c < out)

  # The extra 10 ms allow for the clock's precision.
  if ((long > max_ratio * (short + 10) || long_bytes > max_output_ratio * short_bytes)); then
    echo "$1 with $2: $short ms and $short_bytes bytes at size $small,"
    echo "but $long ms and $long_bytes bytes at size $large"
    code=1
  fi
}

for work in records loops batches totals; do
  for fault in no_outage long_outage many_outages death; do compare $work $fault; done
done

for fault in stuck_records stuck_lowest stuck_results; do compare totals $fault; done
for fault in many_outages stuck_records stuck_lowest; do compare windows $fault; done
compare backwards no_outage

links='delay 5'
for fault in flapping_worker flapping_link; do compare records $fault; done

exit $code
