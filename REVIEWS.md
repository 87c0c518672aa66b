# Reviews

## 2027-01-07, at 41f51c1

No wrong figure, closing tick or holdup was found, and no panic. There are two bugs, both of cost.

### What was tried
- 109,000 random scenarios, with up to six workers, nine operators, twelve batches, `last 1` to
  `last 100`, faults and `--until`. A separate model read each trace and report. It checked the figures,
  that each timestamp closes at the first tick that its worker could know, when and in what order
  results are sent, that each holdup is earliest work, and the exit code. All agreed.
- Bad and edge values of `last`, the highest batch numbers, the longest delays, keywords and wide
  characters as names, CRLF and a byte order mark, a scenario given twice, a report fed back in, and a
  full disk.
- Large runs: long chains, wide fans, many workers, many lines for one batch, heavy loss and jitter,
  relays, and workers that keep going down. Times were taken with other runs on the machine.

### Bugs

**1. A worker that keeps going down makes a run's time grow with the square of its length.** Here `b`
is up for 8 ticks in every 30:

    { printf 'worker a\nworker b\noperator x on a\noperator y on b\nconnect x to y\nnetwork delay 5\n'
      echo 'batch 1 into x records 200000'
      seq 0 9999 | awk '{ print "down b from", $1 * 30 + 8, "until", $1 * 30 + 30 }'; } | tmp/main

It should take seconds. README.md says that time grows in step with records and outages, and
test/growth.sh adds "whatever goes wrong". With `down b from 8 until 300000` in place of those outages,
the run takes 0.6 s and sends 1.1 million messages.

It took 230 s and sent 1,956,389,785 messages, of which all but 0.04% were lost. Both timestamps did
close. With an eighth, a quarter and a half of the records and outages, it took 2.4 s, 11 s and 52 s.
With `b` up for 15 ticks in 30, it hadn't finished after 200 s. Smaller runs flood the link in the same
way with `b` up for 10 ticks in 100, or for 3 in 10 at the default delay, but not for 20 in 30.

**2. With a worker down, a small report can take gigabytes.** It needs a batch that has many lines and
many timestamps, and the worker needn't have any part in that batch:

    { printf 'worker a\nworker b\noperator x on a\noperator y on b\nloop x to x\nbatch 2 into y\n'
      seq 100000 | sed 's/.*/batch 1 into x at &/'
      printf 'batch 1 into x loops 10000\ndown b\n'; } | tmp/main

It should cost about what it does without `down b`, which is 0.4 s and 55 MB. There are two workers, one
connection and 1% of the timestamps that are allowed, and the report has one open timestamp with one
holdup. So it's none of the cases in which README.md warns of memory.

It took 37 s and 7.7 GB. With `loops 1000` it took 0.8 GB, and with `loops 2000`, 1.6 GB. The reports
had the right number of timestamps closed.

### For the owner to decide
README.md or NOTES.md already names these gaps, and each could hurt a user:
- **The limit on timestamps doesn't bound time or memory.** One record through 200 workers took 43 s.
  A loop with 100 exits and `loops 999000` took 32 s and 3.4 GB. Nothing warns of either.
- **A dead worker can hold a result for good though no record is left.** An input with `records 0`
  that's due there does it, and so does one that it handled but couldn't report.
- **Records aren't relayed.** With `cut a and b`, a record from `a` to `b` waits for good, though `c`
  can reach both.

Neither names these:
- **An empty scenario exits with 0,** as "0 of 0 timestamps closed". So a script sees success if the
  command that should have piped the scenario in has failed.
- **`loss 99` is slow.** One record that loops 20 times between two of three workers took 22 s.
- **Idle operators cost time.** A chain of 1,000 with 1,000 batches took 2.4 s when the batches were one
  tick apart, and 22 s when they were 1,000 apart.

## 2027-01-07, second review, at df3e918

This looked where the review above didn't. The code hasn't changed since, so its two bugs are still
open. Again, no wrong answer or panic was found. There's one new bug of cost, and a new way into bug 1.

### What was tried
- 119,000 random scenarios, with up to eight workers, 20 outages, and delays and `takes` in the
  millions. Each was run several ways, and the runs agreed. Those ways were with and without `--trace`,
  stopped at a random tick and at the last one, with its outages split, repeated and shuffled, with its
  batch numbers raised by 10^15, and, for the figures, on a perfect network.
- In the same traces, no worker acted while it was down, no operator got through records faster than
  `takes` allows, no update came early or was applied twice, and each reached every worker that was
  still in touch. Those without `last` printed exactly what they did at d6b5752, before it was added.
- The options' edge values and forms, closed standard streams, a folder, a link, a pipe as the file,
  UTF-16, odd forms of numbers, joined emoji and Persian as names, and a scenario of 4.5 GB. README.md's
  three sample reports and the given cases match.
- Large runs: many loops in one dataflow, chains and cycles of 400,000 totals, catching up after an
  outage with loss, repeats or 40 workers, links that keep being cut, and refusing a scenario with nine
  million connections (3.4 s). Times were taken with other runs on the machine.

### Bugs

**3. In a pipeline whose stages each have a loop, time and memory grow with the square of its length.**
No record needs to go round any of them:

    { echo 'worker a'
      seq 10000 | sed 's/.*/operator x& on a\nloop x& to x&/'
      seq 2 10000 | awk '{ print "connect x" $1 - 1, "to x" $1 }'
      seq 10 | sed 's/.*/batch & into x1/'; } | tmp/main

It should cost about what it does with `exit` in place of `connect`, which is 1 s and 140 MB for the
same timestamps and records. There's one worker, ten records, two connections for each operator and a
fifth of the timestamps that are allowed. README.md only warns of connections near the limit.

It took 99 s and 9.8 GB. With 50 batches, 750 stages took 3 s and 0.3 GB, 1,500 took 12 s and 1.2 GB,
and 3,000 took 49 s and 4.5 GB. That last report was the same, byte for byte, as the one with `exit`.
It takes a long pipeline to hurt: 100 stages with 1,000 batches took 1.3 s.

**Bug 1 also happens when a link keeps being cut, with no worker ever down.** A fix should cover both:

    { printf 'worker a\nworker b\noperator x on a\noperator y on b\nconnect x to y\nnetwork delay 5\n'
      echo 'batch 1 into x records 200000'
      seq 0 9999 | awk '{ print "cut a and b from", $1 * 30 + 12, "until", $1 * 30 + 30 }'; } | tmp/main

It should take seconds, as one `cut a and b from 12 until 300000` takes 0.3 s and 1.1 million messages.
It took 182 s and sent 2,045,250,235. Smaller runs flood the link when it's whole for 15 or 18 ticks in
30, but not for 3, 8 or 22. A worker that was up and down for random spells of 1 to 30 ticks didn't
flood it.

### For the owner to decide
Each of these follows from a rule in README.md or NOTES.md, but could hurt a user:
- **A running total repeats its lowest batch's holdups for every later batch.** With 4,000 lines for
  batch 0 and 4,000 later batches, a scenario of 160 KB printed 890 MB at `--until 0`, and took 1.7 GB
  of memory. With 9,000 of each, it printed 4.5 GB and took 8.6 GB.
- **Nested loops double the records at each count.** With `connect p to q`, `loop p to p` and
  `loop q to p`, one record with `loops 24` took 11 s and 6.1 GB, for 52 timestamps. An `exit` can't be
  used to leave the inner loop, since it would be part of a cycle.
- **An `exit` from an operator that has no `loop` of its own takes a copy on every pass.** With
  `connect p to q`, `loop q to p` and `exit p to out`, one record with `loops 3` is counted 4 times at
  `out`, with no warning.
- **A `#` inside a word starts a comment.** After `worker node#1`, the line
  `down node#1 from 100 until 110` is accepted, and takes `node` down from tick 0 for good.

Neither names these:
- **A file whose lines end in a lone CR is read as one line.** If it begins with a comment, as
  examples/outage.flow does, it exits with 0, as "0 of 0 timestamps closed". That example should exit
  with 1.
- **With `--until`, "lost" includes messages that are still in flight** and will only be lost later.
  With `delay 10` and `down b from 5`, messages to `b` are shown as lost at tick 1.

## Since these reviews
Bugs 1 to 3 have been fixed, and so have the `#` inside a word and the lone CR.
