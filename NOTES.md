# Notes

## Rules that must always hold
1. **Closed is final.** No record reaches an operator at a timestamp that it has already closed.
2. **Nothing counts twice.** A repeated progress message never changes a count twice.
3. **A worker that's down holds back only what it must:** the results that its outstanding work could
   still affect.
4. **Every record is handled once,** however often the links lose, repeat or reorder it. If every
   worker and link comes back, every timestamp closes with the same result as on a perfect network.
5. **Every open timestamp has a reason,** and the reason that's shown is work that could reach it. At a
   running total and after it, that includes work that could reach a lower batch that it covers.
6. **An outage pauses work.** No record is finished before its worker has been up for `takes` ticks
   since it was begun, and an outage never takes away ticks that it has had.
7. **The limit is exact.** A valid scenario is refused as too big exactly when it has more than
   1,000,000 timestamps.
8. **A result is sent once, and never early.** Each is sent at most once, and never before every
   record that it counts has been handled, whatever the links and workers do. If they all come back,
   it is sent.
9. **Results are records too.** Rules 1 to 7 hold for them, and one that's owed is outstanding work.
10. **A figure is exact.** It counts each record of the batches that it covers exactly once, and no
    other record.
11. **No link is flooded.** Time and messages grow in step with records and outages, whatever the
    outages' rhythm. Without `loss`, all that was lost still arrives within a few round trips of the
    last outage. The limit on messages comes first, so timestamps may still close later than they
    would with unlimited resending.
12. **Every line is read as it's written.** Nothing in a scenario is ignored except white space and
    comments.

## Other rules that a user would notice
- **Listed timestamps.** A batch's loop counts are listed one by one up to the highest `loops` on its
  lines. Every worker knows from the start which operators each batch will come into, so a timestamp
  that none of its batch's inputs could reach is closed from the start, and isn't listed.
- **Loop counts.** A record has just one. Loops that follow one another each get its full `loops` if
  there's an `exit` between them, and nested loops share the count.
- **Outstanding work.** A record keeps its batch number, so batches only hold each other up at a running
  total and after it. Work that's finished but not reported still holds up what it could affect, even if
  all its copies have arrived. A record in a loop holds up every higher count, even if it's about to
  leave, and an input holds things up until it arrives, even with `records 0`.
- **Holdups.** The earliest work is taken on each path to an open timestamp, as far as the waiting
  worker knows. What lies after a running total inherits the holdups that its batch is given. A paused
  record is shown as queued.
- **Running totals.** A batch waits for the records of the lower ones that it covers, and not for their
  results to be heard of. So a result that's owed, or sent but not reported, holds up other batches only
  at a later running total. One that a `loop` leads to is refused even if no batch could reach it.
- **Sending results.** A worker sends those that are due at a tick after its inputs and records of that
  tick, in the order that their timestamps closed, even if no connection takes them. But with `last N`,
  one whose turn comes while its total still owes a lower batch goes after the others, since they could
  yet close that batch. Such results go lowest batch first.
- **Traces.** The update for a total's first record at a timestamp has `+1 result of …`, and those for
  its later records don't. A running total's never do, since it owes its results from the start.
- **A worker that's down** closes nothing, misses the messages that arrive meanwhile, and resumes with
  what it had. An input that's due there waits, and nobody takes over its operators.
- **A cut link** loses the messages that are sent or would arrive during the cut, and not one that's in
  flight for the whole of it. Only updates are relayed round it. A record waits for its own link, even
  if a third worker can reach both ends.
- **Sending again.** A worker asks a peer what has arrived once in each round trip,
  `2 * (delay + jitter)` ticks, until all is confirmed. It goes on asking through an outage, and those
  questions count as sent and lost. It sends again all that an answer shows to be missing, as long as it
  has the tries. Each message earns it 16, and 16 more once that and all before it have arrived. With
  `loss`, it earns more in proportion. When they're used up, it sends just the oldest 64 shipments and
  64 updates for each answer. So catching up then takes one more round trip for each 16-fold of the
  backlog over 64.
- **Settling.** A run settles when nothing more can happen, and after every outage has begun and any
  that ends has ended.
- **Refusing a big scenario,** once it has been read, takes a few seconds at most, and no more memory
  than a scenario at the limit, however far over it is.
- **White space** is a space, a tab or a form feed. Any other space, such as a no-break one, is part of
  its word, so a `#` after it starts no comment.
- **Ranges.** `loss` is at most 99, `takes` and `delay` are at least 1, and ticks and amounts in a
  scenario are at most a billion.
