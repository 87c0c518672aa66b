#!/bin/bash
# A run's time and output have to grow in step with its length, whatever goes wrong in it. This tries
# each kind of work with each kind of fault, at two sizes. It compares CPU times, so the machine's
# speed and load don't matter.
. "$(dirname "$0")/common.sh"

small=5000
large=$((16 * small))
max_ratio=64  # It should be near 16, and would be 256 if time grew with the square.
max_output_ratio=20  # Numbers get a digit longer.

lossy='loss 50 repeat 20 jitter 3'

# Each kind of work, and each kind of fault, takes a size.
records() { echo "batch 0 into refine records $1 loops 1"; }
loops() { echo "batch 0 into refine loops $(($1 / 4))"; }
batches() { seq "$1" | sed 's/.*/batch & into refine at & loops 1/'; }

# The batches go through a total in the loop, and then two running totals. The lowest comes last.
totals() {
  cat <<END
total barrier on b
running sofar on c
running again on b
operator publish on a
connect check to barrier
loop barrier to refine
exit barrier to sofar
connect sofar to again
connect again to publish
batch 0 into refine at $(($1 * 10))
END
  batches $(($1 / 4))
}

# The same, but each running total only covers its last few batches.
windows() { totals "$1" | sed 's/^running sofar.*/& last 100/; s/^running again.*/& last 3/'; }

# These all close at one tick, from the highest batch down.
backwards() {
  printf 'running day on a last 1\nconnect day to total\n'
  seq "$1" -1 1 | sed 's/.*/batch & into day records 0/'
}

no_outage() { :; }
long_outage() { echo "down b until $1"; }
many_outages() { seq $(($1 / 8)) | sed 's/.*/down b from &0 until &2\ncut a and c from &3 until &6/'; }
death() { seq "$1" | sed 's/.*/batch & into source/'; echo 'down d from 1'; }
flapping_worker() { flapping 'down b' 8 $((4 * $1)); }
flapping_link() { flapping 'cut a and b' 12 $((4 * $1)); }

# With totals, these leave every batch open: for its own records, the lowest batch's, or its result.
# With windows, the lowest only holds up those that cover it.
stuck_records() { echo 'down b'; }
stuck_lowest() { printf 'connect source to refine\nbatch 0 into source\ndown d\n'; }
stuck_results() {
  printf 'operator feed on a\nrunning dead on d\nconnect feed to dead\nconnect dead to publish\n'
  seq $(($1 / 4)) | sed 's/.*/batch & into feed records 0/'
  echo 'down d'
}

# Takes some work, a fault, a network, the exit code that they lead to, and a size.
run_at_size() {
  name="$1 with $2 at size $5"
  { dataflow "$3"; fourth_worker; "$1" "$5"; "$2" "$5"; } > scenario
  run "$4" scenario
  expect_line 'The run settled'
}

# Takes the same, without the size.
compare() {
  run_at_size "$@" $small
  local short_ms=$user_ms short_bytes=$(wc -c < out)
  run_at_size "$@" $large
  local long_ms=$user_ms long_bytes=$(wc -c < out)

  # The extra 10 ms allow for the clock's precision.
  if ((long_ms > max_ratio * (short_ms + 10) || long_bytes > max_output_ratio * short_bytes)); then
    complain "$long_ms ms and $long_bytes bytes, but $short_ms and $short_bytes at size $small"
  fi
}

for work in records loops batches totals; do
  for fault in no_outage long_outage many_outages; do compare $work $fault "$lossy" 0; done
  compare $work death "$lossy" 1
done

for fault in stuck_records stuck_lowest stuck_results; do compare totals $fault "$lossy" 1; done

compare windows many_outages "$lossy" 0
for fault in stuck_records stuck_lowest; do compare windows $fault "$lossy" 1; done
compare backwards no_outage "$lossy" 0

for fault in flapping_worker flapping_link; do compare records $fault 'delay 5' 0; done

exit $failed
