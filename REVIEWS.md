# Reviews

## 2027-01-07, at 41f51c1

No wrong figure, closing tick or holdup was found, and no panic. There are two bugs, both of cost.

### What was tried
- 109,000 random scenarios, with up to six workers, nine operators, twelve batches, `last 1` to
  `last 100`, faults and `--until`. A separate model read each trace and report. It checked the figures,
  that each timestamp closes at the first tick that its worker could know, when and in what order
  results are sent, that each holdup is earliest work, and the exit code. All agreed.
- Bad and edge values of `last`, the highest batch numbers, the longest delays, keywords and wide
  characters as names, CRLF and a byte order mark, a scenario given twice, a report fed back in, and a
  full disk.
- Large runs: long chains, wide fans, many workers, many lines for one batch, heavy loss and jitter,
  relays, and workers that keep going down. Times were taken with other runs on the machine.

### Bugs

**1. A worker that keeps going down makes a run's time grow with the square of its length.** Here `b`
is up for 8 ticks in every 30:

    { printf 'worker a\nworker b\noperator x on a\noperator y on b\nconnect x to y\nnetwork delay 5\n'
      echo 'batch 1 into x records 200000'
      seq 0 9999 | awk '{ print "down b from", $1 * 30 + 8, "until", $1 * 30 + 30 }'; } | tmp/main

It should take seconds. README.md says that time grows in step with records and outages, and
test/growth.sh adds "whatever goes wrong". With `down b from 8 until 300000` in place of those outages,
the run takes 0.6 s and sends 1.1 million messages.

It took 230 s and sent 1,956,389,785 messages, of which all but 0.04% were lost. Both timestamps did
close. With an eighth, a quarter and a half of the records and outages, it took 2.4 s, 11 s and 52 s.
With `b` up for 15 ticks in 30, it hadn't finished after 200 s. Smaller runs flood the link in the same
way with `b` up for 10 ticks in 100, or for 3 in 10 at the default delay, but not for 20 in 30.

**2. With a worker down, a small report can take gigabytes.** It needs a batch that has many lines and
many timestamps, and the worker needn't have any part in that batch:

    { printf 'worker a\nworker b\noperator x on a\noperator y on b\nloop x to x\nbatch 2 into y\n'
      seq 100000 | sed 's/.*/batch 1 into x at &/'
      printf 'batch 1 into x loops 10000\ndown b\n'; } | tmp/main

It should cost about what it does without `down b`, which is 0.4 s and 55 MB. There are two workers, one
connection and 1% of the timestamps that are allowed, and the report has one open timestamp with one
holdup. So it's none of the cases in which README.md warns of memory.

It took 37 s and 7.7 GB. With `loops 1000` it took 0.8 GB, and with `loops 2000`, 1.6 GB. The reports
had the right number of timestamps closed.

### For the owner to decide
README.md or NOTES.md already names these gaps, and each could hurt a user:
- **The limit on timestamps doesn't bound time or memory.** One record through 200 workers took 43 s.
  A loop with 100 exits and `loops 999000` took 32 s and 3.4 GB. Nothing warns of either.
- **A dead worker can hold a result for good though no record is left.** An input with `records 0`
  that's due there does it, and so does one that it handled but couldn't report.
- **Records aren't relayed.** With `cut a and b`, a record from `a` to `b` waits for good, though `c`
  can reach both.

Neither names these:
- **An empty scenario exits with 0,** as "0 of 0 timestamps closed". So a script sees success if the
  command that should have piped the scenario in has failed.
- **`loss 99` is slow.** One record that loops 20 times between two of three workers took 22 s.
- **Idle operators cost time.** A chain of 1,000 with 1,000 batches took 2.4 s when the batches were one
  tick apart, and 22 s when they were 1,000 apart.
