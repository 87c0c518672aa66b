# progress

A team that processes streams needs to know when a result is final, even though records may go round
a loop several times and machines may fail. This command lets you try that out. You describe a
dataflow and what goes wrong in it, and it simulates the workers that run it. It then shows when each
result became final, and what is holding up the others.

It uses these words:

- A **worker** is a simulated machine, and an **operator** is a step of the dataflow that runs on one.
- A **tick** is one step of simulated time, which starts at 0. By default, an operator takes one tick
  to handle a record, and a message takes one to get to another worker.
- A **timestamp** is the batch number and the loop count that a record carries.
- An operator **closes** a timestamp once its worker knows that it has handled every record with that
  timestamp, and that no more can come. Its result for that timestamp is then final. Until then, the
  timestamp is **open**.

## Running it

The file examples/outage.flow is a scenario in which a worker dies in the middle of batch 1:

    # south goes down for good while it has records of batch 1.
    worker north
    worker south
    worker west

    operator read on north
    operator backfill on north
    operator score on south takes 4
    operator archive on west
    operator total on west

    connect read to score
    connect read to archive
    connect score to total
    connect backfill to total

    batch 1 into read records 3
    batch 2 into backfill at 10

    down south from 8

Build the command and run it from the top of the project:

    stet build
    tmp/main examples/outage.flow

It prints this report:

    closed at  operator  batch  loop  records
            3  read          1  0           3
            5  archive       1  0           3
           11  backfill      2  0           1
           13  total         2  0           1

    score [batch 1, loop 0] is open on south (down), held up by
      2 records for score [batch 1, loop 0]: queued on south (down)
    total [batch 1, loop 0] is open on west, held up by
      2 records for score [batch 1, loop 0]: queued on south (down)

    4 of 6 timestamps closed. The run settled at tick 16.
    Messages: 88 sent, 14 lost, 0 repeated. Repeated updates ignored: 0.

The table has a row for each timestamp that closed. It gives the tick at which that happened, and
`records` is how many the operator handled there. Where there's a loop, a count such as `3+` stands
for 3 and every higher one.

Below the table, each open timestamp is shown with the earliest work that holds it up. Here `south`
went down with two records left, so `score` and `total` can't close batch 1. Everything else closed,
including batch 2 at `total`. The run has settled, which means that nothing more can happen.

There are three options, which you can try on an example that has a loop and lossy links:

    tmp/main examples/refine.flow --until 40   # Stop after tick 40.
    tmp/main examples/refine.flow --seed 7     # Lose, repeat and delay other messages.
    tmp/main examples/refine.flow --trace      # First show each update and each closing.

With no file, the command reads standard input. It exits with 0 if every timestamp closed, 1 if some
are still open, 2 for a bad scenario or option, and 3 if the output couldn't be written.

## Writing a scenario

One statement goes on each line, which may end in LF, CRLF or a lone CR. A `#` starts a comment where
a word would begin, and elsewhere it's part of its word, as in `node#1`. Declare a name before you
use it. The parts in brackets are optional, may come in any order, and are shown with their defaults.

| Statement | Meaning |
|-|-|
| `worker NAME` | This declares a worker, which has a link to every other. |
| `operator NAME on WORKER [takes 1]` | The operator takes this many ticks for each record. |
| `total NAME on WORKER [takes 1]` | The operator sends one result for each timestamp at which it had records. See Totals. |
| `running NAME on WORKER [takes 1] [last N]` | The operator keeps a total so far, and sends one result for each batch. With `last`, it counts just the last N batches, where N is from 1 to 100. |
| `connect A to B` | A sends B a copy of every record. |
| `loop A to B` | A sends B each record that has loops left to do, and adds 1 to its loop count. |
| `exit A to B` | A sends B each record that it didn't send round a loop, with its count reset to 0. |
| `batch N into A [at 0] [records 1] [loops 0]` | Records arrive at that tick, and each needs that many loops. A batch may have several lines. |
| `network [loss 0] [repeat 0] [delay 1] [jitter 0]` | Links lose and repeat these percentages of messages. Each takes `delay` ticks, plus up to `jitter` more. |
| `down WORKER [from 0] [until TICK]` | The worker stops. Without `until`, it never comes back. |
| `cut WORKER and WORKER [from 0] [until TICK]` | The link between them loses everything. |

Every cycle needs a `loop`, and no `exit` may be part of a cycle. Connections may only lead from a
`loop` to a running total by way of an `exit`.

A record needs `takes` ticks in which its worker is up, counting the one at which it's begun, and is
finished at the first tick after those at which the worker is up. So `down` pauses it, and it keeps
the ticks that it has had. With `down a from 10 until 50`, a record that's begun at 0 finishes at 50
if it takes 10, and at 51 if it takes 11. A tick that several outages cover is lost once. A cut link
pauses nothing, and inputs and messages keep their own times.

## Totals

A total gathers records into one result. It's connected, fed, timed and paused like any operator, and
lists the same timestamps. The file examples/totals.flow has both kinds:

    # Each batch is counted by itself, and added to a total so far. Batch 2 comes in before batch 1.
    worker north
    worker south

    operator read on north
    total count on south
    running sofar on south
    operator publish on north

    connect read to count
    connect read to sofar
    connect count to publish
    connect sofar to publish

    batch 1 into read at 10 records 2
    batch 2 into read records 3

`count` finishes batch 2 at once, but `sofar` waits for batch 1. `publish` gets one result from each
for each batch:

    closed at  operator  batch  loop  records
            3  read          2  0           3
            5  count         2  0           3
           12  read          1  0           2
           14  count         1  0           2
           14  sofar         1  0           2
           14  sofar         2  0           5
           17  publish       1  0           2
           18  publish       2  0           2

    8 of 8 timestamps closed. The run settled at tick 21.
    Messages: 69 sent, 0 lost, 0 repeated. Repeated updates ignored: 0.

A **total** passes no record on. At the tick when it closes a timestamp at which it handled any
records, it sends one new record, its result, with that batch and loop count. The result needs as many
loops as the most that any of those records needed, and takes connections as any record does. A total
may be inside a loop. A timestamp at which it gets no records sends nothing and holds nothing back,
even if its worker is down.

A **running total** differs in these ways, unless `last` changes them as below:

- It closes a batch only once it has closed every lower one that it lists, though it handles records
  as they come. A batch that can't reach it doesn't hold it up.
- Its `records` is how many it handled for that batch and all lower ones.
- It sends a result for every batch that it lists, lowest first if several are due at the same tick.
  If it handled none of that batch's records, the result needs no loops.
- It only has loop count 0.

A total owes a result from its first record at a timestamp, and a running total from the start. That
holds up all that the result could reach, and where it's the earliest work, it's shown as one of
these:

    result of count [batch 1, loop 0]: yet to be sent on south (down)
    result of count [batch 1, loop 0]: handled, but not yet reported from south to north

Sending a result is one numbered update, and from then on it's an ordinary record. While several
batches are open at a running total, each is shown just the holdups of the lowest.

### The last few batches

With `last N`, a running total's figure for batch B covers the batches numbered from B - N + 1 to B.
A batch that it doesn't list takes up its place and adds nothing. This is examples/window.flow:

    # A figure for the last three batches. Batch 1 comes in late, and there's no batch 3.
    worker north

    running recent on north last 3

    batch 1 into recent at 30 records 1
    batch 2 into recent records 2
    batch 4 into recent at 10 records 4
    batch 5 into recent at 20 records 8

Batch 4 covers 2, 3 and 4, and batch 5 covers 3, 4 and 5. Only batch 2 has to wait for batch 1:

    closed at  operator  batch  loop  records
           14  recent        4  0           6
           28  recent        5  0          12
           31  recent        1  0           1
           31  recent        2  0           3

    4 of 4 timestamps closed. The run settled at tick 31.
    Messages: 0 sent, 0 lost, 0 repeated. Repeated updates ignored: 0.

A batch closes once all the records that it covers have been handled and no more can come, even if a
lower batch is still open. Its `records` is how many those were. Until then, it's shown just the
holdups of the lowest batch whose records it's waiting for. There's still one result for each listed
batch, lowest first within a tick, and the loops that it needs come from its own batch's records alone.

## Limits

These can surprise you when you read a report:

- A scenario with no batches has nothing to close, so it exits with 0. So does an empty one.
- With `--until`, "lost" includes the messages that are still in flight and will be lost.
- Only the earliest work is shown as a holdup, which can hide a dead worker further along.
- An `exit` from an operator that has no `loop` of its own takes a copy of a record on every pass.
- Nested loops multiply records, since a copy goes round each of them.

These limit how big a scenario can be:

- A scenario may have up to 1,000,000 timestamps, counted as in the report's "N of M timestamps
  closed". One with more is refused with exit code 2, whatever the options, though a bad line or an
  invalid dataflow is reported first. A large `loops` that meets no loop adds no timestamps.
- A run at that limit usually takes a few seconds and about 1 GB, or 15 s and 3 GB with `last 100`.
- The file has no size limit, and is read whole. The run is kept in memory too, so very many records,
  workers or connections can exhaust that. With very many records, use `--until` to stop early.
- Very high `loss`, many idle operators or hundreds of workers make a run slow.
- Many stuck batches at a running total can make a report huge, since each repeats the holdups of the
  lowest.

## What's proved

`stet prove` proves these rules of the workers and the simulation that really run. They hold for any
scenario, whichever messages are lost, repeated or reordered, and whichever workers are down.

Outstanding work is an input that has yet to arrive, a record that has yet to be handled, or a result
that's owed. Once a result is sent, it's a record. An update is a numbered message in which a worker
tells the others how that work has changed, and each worker keeps its own counts of it.

- **Closed is final.** Once an operator has closed a timestamp, no record for it is waiting or in
  transit anywhere, and none is ever queued there. Its closing tick, and how many records were handled
  there, never change (src/worker.stet, src/cluster.stet, src/simulation.stet).
- **A figure with `last` is exact.** It counts each record that was handled for the batches that it
  covers once, and no other. Once its batch has closed, no record for any of those is waiting or in
  transit anywhere, or ever will be (src/figures.stet). Without `last`, adding up a running total's
  batches is only tested.
- **Nothing counts twice.** A worker's counts are the sum of the updates that it has applied. It
  applies each update that it makes or receives exactly once, and a repeat changes no count
  (src/tracker.stet, src/worker.stet).
- **Only what could be affected is held back.** A timestamp is only open if outstanding work could
  reach it, or finished work that its worker hasn't yet heard about (src/simulation.stet). At a running
  total and after it, that includes work that could reach a lower batch that it covers. That the worker
  does get to hear is only tested.
- **No record is lost or copied between operators.** Each connection that's taken gets as many records
  as were handled. At each timestamp, all the updates so far add up to exactly the records that are
  queued there or in transit, which their sender keeps until they arrive (src/worker.stet,
  src/cluster.stet). That every `batch` line's records get in, that each record takes the right
  connections once each, and that it does arrive, is only tested.
- **A result is sent once, and never early.** None is sent twice, or before its timestamp has closed
  and all the records that it counts have been handled (src/results.stet). A total has a result exactly
  where it has handled a record, and a running total for every batch that it lists. Once the timestamp
  has closed, the worker sends the result the next time that it does its work (src/worker.stet). That
  this is at the same tick and lowest batch first, how many loops the result needs, and that a total
  passes nothing else on, is only tested.

Those rules rest on these, which are proved too:

- A worker uses each number once, finishes only work that it holds, and queues or sends exactly the
  records that its update announces. It queues a repeated shipment of records once. It announces each
  timestamp that it closes once, and no other (src/worker.stet).
- A record only goes to a timestamp that waits for it, and never to a count such as `3+`. Work only
  holds up what the connections lead to, its own total's result, or a batch of the same running total
  that covers it (src/plan.stet).
- The network only delivers messages that were sent (src/network.stet).

The proofs don't cover reading the scenario, whether every timestamp that it should have is listed, or
printing the report, with its figures and holdups. They don't say at which tick anything happens, that
a run ends, what it costs, or that it never panics.

## What's only tested

`stet test --scripts` runs the tests. Many of them run random dataflows with random faults, compare
each run with a plain model, and have a referee watch every worker. Those dataflows have up to four
workers and eight operators, and records that need up to six loops. Half of them have up to seven
batches, and running totals with `last 1` to `last 4`. They test these rules:

- Exactly the invalid dataflows are refused, and no connection is left out of a valid one.
- A valid scenario is refused as too big exactly when it has more timestamps than the limit, which is
  set low for this test.
- Each record takes the right connections, so each result is right.
- Whenever a run stops, the table has the final figure for each closed timestamp.
- A run ends. If everything recovers, every timestamp closes and every result is sent.
- Each result is sent at the tick when its timestamp closes, lowest batch first.
- Resending and relaying get each update to every worker that's still in touch.
- Inputs arrive on time, and a worker that's down does nothing.
- Each record is finished as soon as its worker has been up for `takes` ticks, and no sooner.
- The ticks and the counts of messages are the same as in a run that skips no ticks.
- Each open timestamp is shown exactly the earliest work that holds it up. At a running total, that's
  the work of the lowest batch that it's waiting for.

Other random inputs test these:

- Messages grow in step with records and outages, whatever their rhythm, and all that was lost arrives
  within six round trips of the last outage. These runs have 1,500 records and no `loss`.
- A plan's size is in step with its timestamps and their connections, for hundreds of operators.
- Every word outside a comment is read as it's written, and an error gives the right line, with any
  white space and any mix of line ends.

Examples test the rest of the parser, the network's faults and delays, the wording of the report, and
the three reports on this page.

The scripts in test/ try large scenarios. They test that a run's time and output grow in step with its
records, loops, batches and outages. They test the real limit on timestamps, and that a scenario far
over it is refused quickly. They also test that a short report costs little more with a worker down,
and that a pipeline of loops costs about the same with `connect` as with `exit`.

A few things are checked on every run instead: each input has an operator and each operator a worker,
a running total only has loop count 0, and no timestamp waits for itself. A failure there would be a
bug, and stops the program.

## How it works

Each worker keeps its own count of the outstanding work at every operator and timestamp. When it
handles a record, it tells the others in one numbered update that there's one fewer here, and so many
more there. They apply each update once, in whatever order it comes. An operator closes a timestamp
when the counts are zero there and everywhere that leads to it. Workers ask each other what has
arrived, and resend or relay what hasn't. If that keeps being lost, they try just the oldest messages
until some get through.

To read the code, start with these:

- src/place.stet says where work can be outstanding, and src/plan.stet holds what waits for what.
  src/unroller.stet works that out, and src/numbering.stet puts it in order.
- src/worker.stet has a worker's rules, and src/tracker.stet has its counts.
- src/simulation.stet runs the workers. src/report.stet prints the outcome, with the help of
  src/figures.stet and src/holdups.stet.
- src/command/ has the tests of the whole command, with a file for each subject.

NOTES.md lists the rules that must always hold, and the finer points that this page leaves out.
