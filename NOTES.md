# Notes

## Open questions about the spec
- **Does "catching up within a few round trips" mean the messages, or the closing ticks too?** It's
  taken to mean that all that was lost has arrived (rule 11). A timestamp can still close much later
  than if each answer had the whole backlog sent again. That takes many outages that lose what's
  resent, a good spell just long enough for one resend, and then more time in which the receiver could
  have worked on it. For instance, send 50,000 records with `delay 5`, cut the link from 12 until 30
  in each of the first 2,000 spells of 30 ticks, and then from 60016 until 120000. The run settles at
  158,295, and would at 120,040 with 90 million messages. A sender can't tell that spell from the
  others, so it could only be sure to use it by flooding the link. The limit on messages was put first.

## Rules that must always hold
1. **Closed is final.** No record reaches an operator at a timestamp that it has already closed.
2. **Nothing counts twice.** A repeated progress message never changes a count twice.
3. **A worker that's down holds back only what it must:** the results that its outstanding work could
   still affect.
4. **Every record is handled once,** however often the links lose, repeat or reorder it. If every
   worker and link comes back, every timestamp closes with the same result as on a perfect network.
5. **Every open timestamp has a reason,** and the reason that's shown is work that could reach it. At a
   running total and after it, that includes work that could reach a lower batch that it covers.
6. **An outage pauses work.** No record is finished before its worker has been up for `takes` ticks
   since it was begun, and an outage never takes away ticks that it has had.
7. **The limit is exact.** A valid scenario is refused as too big exactly when it has more than
   1,000,000 timestamps.
8. **A result is sent once, and never early.** Each is sent at most once, and never before every
   record that it counts has been handled, whatever the links and workers do. If they all come back,
   it is sent.
9. **Results are records too.** Rules 1 to 7 hold for them, and one that's owed is outstanding work.
10. **A figure is exact.** It counts each record of the batches that it covers exactly once, and no
    other record.
11. **No link is flooded.** Time and messages grow in step with records and outages, whatever the
    outages' rhythm. Without `loss`, all that was lost still arrives within a few round trips of the
    last outage.
12. **Every line is read as it's written.** Nothing in a scenario is ignored except white space and
    comments.

## Other rules that a user would notice
- Batches don't hold each other up, except at a running total and after it. A record keeps its batch
  number, so batch 2 may close before batch 1.
- A running total's batch waits for the records of the lower ones that it covers, and not for their
  results to be heard of. So a result that's owed, or sent but not reported, holds up other batches
  only at a later running total.
- With `last N`, a batch doesn't wait for the ones that it covers to close, since they may be waiting
  for lower ones that it doesn't cover (rule 3). So with `last 2`, a stuck batch 1 holds up 1 and 2,
  and batch 3 closes and sends its result.
- A worker sends the results that are due at a tick after its inputs and records of that tick, in the
  order that their timestamps closed. But with `last N`, one whose turn comes while its total still
  owes a lower batch goes after the others, since they could yet close that batch. Such results go
  lowest batch first.
- A result is sent, as a numbered update, even if no connection takes it.
- In `--trace`, the update for a total's first record at a timestamp has `+1 result of …`, and those
  for its later records don't. A running total's never do, since it owes its results from the start.
- A running total that a `loop` leads to is refused even if no batch could reach it.
- A worker that's down misses the messages that arrive meanwhile, and resumes with what it had.
  Nobody takes over its operators.
- Work that's finished but not reported is still outstanding, since nobody else can tell. It holds up
  what it could affect, even if all its copies have arrived.
- A record in a loop holds up all the later counts, even if it's about to leave, and an input holds
  things up until it arrives, even with `records 0`. Real workers don't know those numbers in advance.
- Only updates are relayed round a cut link. A record waits for its own link, even if a third worker
  can reach both ends.
- Every worker knows from the start which operators each batch will come into. A timestamp that none
  of its batch's inputs could reach is closed from the start, and isn't listed.
- A batch's loop counts are listed one by one up to the highest `loops` on its lines.
- A record has one loop count. Loops that follow one another each get its full `loops` if there's an
  `exit` between them, and nested loops share the count.
- An operator on a worker that's down closes nothing until the worker is back. An input that's due
  there waits.
- A paused record is shown as queued.
- A cut link loses the messages that are sent or would arrive during the cut, and not one that's in
  flight for the whole of it.
- A worker asks a peer what has arrived once in each round trip, `2 * (delay + jitter)` ticks, until
  all is confirmed. It goes on asking through an outage, and those questions count as sent and lost.
- A worker sends again all that an answer shows to be missing, as long as it has the tries. Each
  message earns it 16, and 16 more once that and all before it have arrived. With `loss`, it earns more
  in proportion. When they're used up, it sends just the oldest 64 shipments and 64 updates for each
  answer. So catching up then takes one more round trip for each 16-fold of the backlog over 64.
- Only the earliest work on each path to an open timestamp is shown as holding it up. While
  several batches are open at a running total, as far as the waiting worker knows, each is given just
  the holdups of the lowest, and what lies after it inherits those. With `last N`, that's the lowest
  batch that it covers whose own records may not all have been handled, and just what holds those up.
- A run settles when nothing more can happen, and after every outage has begun and any that ends has
  ended.
- Once a scenario has been read, refusing it as too big takes a few seconds at most, and no more
  memory than a scenario at the limit, however far over it is.
- White space is a space, a tab or a form feed. Any other space, such as a no-break one, is part of its
  word, so a `#` after it starts no comment.
- `loss` is at most 99, `takes` and `delay` are at least 1, and ticks and amounts in a scenario are at
  most a billion.
