# progress

Progress tracking for a distributed dataflow with loops. You describe operators, connections and
input batches. Simulated workers run them over unreliable links, and the command shows when each
operator may close each timestamp (a batch and a loop count), and what's holding up the others.

## Running it

    stet build
    tmp/main examples/outage.flow

In that example a worker dies in the middle of batch 1, and the rest of the dataflow carries on:

    closed at  operator  batch  loop  records
            3  read          1  0           3
            5  archive       1  0           3
           11  backfill      2  0           1
           13  total         2  0           1

    score [batch 1, loop 0] is open on south (down), held up by
      2 records for score [batch 1, loop 0]: queued on south (down)
    total [batch 1, loop 0] is open on west, held up by
      2 records for score [batch 1, loop 0]: queued on south (down)

    4 of 6 timestamps closed. The run settled at tick 16.
    Messages: 88 sent, 14 lost, 0 repeated. Repeated updates ignored: 0.

`records` is the operator's final result: how many it handled at that timestamp. A loop count such
as `3+` stands for 3 and every later one. The other example has a loop and lossy links:

    tmp/main examples/refine.flow --until 40   # stop partway
    tmp/main examples/refine.flow --seed 7     # other faults
    tmp/main examples/refine.flow --trace      # show each numbered update

With no file, it reads standard input. It exits with 0 if every timestamp closed, 1 if some are
still open, 2 for a bad scenario or option, and 3 if the output couldn't be written.

## Scenarios

One statement goes on each line, and `#` starts a comment. Declare a name before you use it. The
parts in brackets are optional, may come in any order, and are shown with their defaults.

| Statement | Meaning |
|-|-|
| `worker NAME` | A worker, with a link to every other. |
| `operator NAME on WORKER [takes 1]` | An operator, which takes this many ticks for each record. |
| `connect A to B` | A sends B a copy of every record. |
| `loop A to B` | A sends B each record that has loops left to do, and adds 1 to its loop count. |
| `exit A to B` | A sends B each record that it didn't send round a loop, with its count reset to 0. |
| `batch N into A [at 0] [records 1] [loops 0]` | Records arrive at that tick, and each needs that many loops. A batch may have several lines. |
| `network [loss 0] [repeat 0] [delay 1] [jitter 0]` | Links lose and repeat these percentages of messages. Each takes `delay` ticks, plus up to `jitter` more. |
| `down WORKER [from 0] [until TICK]` | The worker stops. Without `until`, it never comes back. |
| `cut WORKER and WORKER [from 0] [until TICK]` | The link between them loses everything. |

Every cycle needs a `loop`, and no `exit` may be part of a cycle.

A run is kept in memory, including every update and a count on each worker for every timestamp that
it lists. With three workers, half a million records that loop twice took 7 s and 0.4 GB, and one
record that loops a million times took 11 s and 1.4 GB.

## How it works

Each worker keeps its own count of the outstanding work at every operator and timestamp. When it
handles a record, it tells the others in one numbered update: one fewer here, and so many more
there. They apply each update once, in whatever order it comes. An operator closes a timestamp when
the counts are zero there and everywhere that leads to it. Workers ask each other what has arrived,
and resend or relay what hasn't.

A worker's rules are in src/worker.stet and src/tracker.stet, and src/plan.stet works out what
leads to what.

## What's proved

These hold for any number of workers, and whichever updates a worker has heard, in any order.

- **Nothing counts twice.** A worker's counts are the sum of the updates that it has applied, no
  numbered update is applied twice, and a repeat changes nothing (src/tracker.stet).
- **Closed is final.** Once a worker's tracker has closed a timestamp, no work is outstanding there,
  and no update that's still to come adds any (src/guarantees.stet).
- **Only what could be affected is held back.** A worker's tracker has closed every timestamp that
  can't be reached from outstanding work, or from finished work that it hasn't yet heard about
  (src/guarantees.stet).

The last two assume that workers report truthfully: each update is made once, starts work only
where the plan allows, and finishes only work that exists. They also take the plan's word for what
can reach what.

## What's only tested, or checked at run time

Random dataflows with random faults are compared with a plain model, and watched by a referee that
sees every worker. That tests:

- the two assumptions above: that workers report truthfully, and that the plan has exactly the paths
  that the connections allow;
- that every record is handled once, and that every timestamp closes if everything recovers;
- that resending and relaying get each update to every worker that's still in touch;
- that each open timestamp is given a true reason.

The parser, the simulated network and the wording of the report are tested by examples. Every
delivery of a record is also checked at run time, and one at a closed timestamp would stop the
program.
