#!/bin/bash
# A run's time has to grow in step with its length, whatever goes wrong in it. This tries each kind
# of work with each kind of fault, at two sizes. It compares CPU times, so the machine's speed and
# load don't matter.
set -eu

small=5000
large=$((16 * small))
max_ratio=64  # It should be near 16, and would be 256 if time grew with the square.

dataflow() {
  cat <<END
worker a
worker b
worker c
worker d
operator refine on a
operator check on b
operator total on c
operator source on d
connect refine to check
loop check to refine
exit check to total
network loss 50 repeat 20 jitter 3
END
}

# Each kind of work, and each kind of fault, takes a size.
records() { echo "batch 0 into refine records $1 loops 1"; }
loops() { echo "batch 0 into refine loops $(($1 / 4))"; }
batches() { seq "$1" | sed 's/.*/batch & into refine at & loops 1/'; }

no_outage() { :; }
long_outage() { echo "down b until $1"; }
many_outages() { seq $(($1 / 8)) | sed 's/.*/down b from &0 until &2\ncut a and c from &3 until &6/'; }
death() { seq "$1" | sed 's/.*/batch & into source/'; echo 'down d from 1'; }

# The CPU time for some work with some fault, in milliseconds.
cost() {
  { dataflow; "$1" "$3"; "$2" "$3"; } > scenario
  TIMEFORMAT=%3U
  { time "$PROGRAM" scenario > out; } 2> seconds || true
  grep -q 'The run settled' out || { echo "$1 with $2 didn't settle at size $3" >&2; exit 1; }
  echo $((10#$(tr -dc 0-9 < seconds)))
}

code=0
for work in records loops batches; do
  for fault in no_outage long_outage many_outages death; do
    short=$(cost $work $fault $small)
    long=$(cost $work $fault $large)

    # The extra 10 ms allow for the clock's precision.
    if ((long > max_ratio * (short + 10))); then
      echo "$work with $fault: $short ms at size $small, but $long ms at size $large"
      code=1
    fi
  done
done

exit $code
