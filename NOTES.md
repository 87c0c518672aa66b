# Notes

## Open questions about the spec
- **Can one batch hold up a later one?** Here it can't. A record keeps its batch number, so stalled
  work in batch 1 can't affect batch 2, and batch 2 may close first. Operators that carry state
  from one batch to the next would need batches to close in order.
- **Does a worker lose its memory when it goes down?** Here it doesn't. It stops, misses the messages
  that arrive meanwhile, and resumes with what it had. No other worker takes over its operators.
- **Is work that's finished but not reported still outstanding?** Here it is. If a worker goes down
  before any other has heard that it handled a record, nobody can tell that it did, so that record
  goes on holding up what it could affect.

## Rules that must always hold
1. **Closed is final.** No record reaches an operator at a timestamp that it has already closed.
2. **Nothing counts twice.** A repeated progress message never changes a count twice.
3. **A worker that's down holds back only what it must:** the results that its outstanding work could
   still affect.
4. **Every record is handled once,** however often the links lose, repeat or reorder it. If every
   worker and link comes back, every timestamp closes with the same result as on a perfect network.
5. **Every open timestamp has a reason,** and the reason that's shown is work that could reach it.

## Other rules that a user would notice
- Every worker knows from the start which operators each batch will come into. A timestamp that none
  of its batch's inputs could reach is closed from the start, and isn't listed.
- Workers don't look at how many loops a record has left. Work in a loop holds up all its later
  counts, even if the record is about to leave.
- A batch's loop counts are listed one by one up to the highest `loops` on its lines.
- A record has one loop count. Loops that follow one another each get its full `loops` if there's an
  `exit` between them, and nested loops share the count.
- An operator on a worker that's down closes nothing until the worker is back. An input that's due
  there waits, and a record that it was handling finishes on time or as soon as it's back.
- Updates are relayed round a cut link, but records aren't.
- Only the earliest work on each path to an open timestamp is shown as holding it up.
- A run settles when nothing more can happen, and after every outage has begun and any that ends has
  ended.
- `loss` is at most 99, `takes` and `delay` are at least 1, and ticks and amounts in a scenario are at
  most a billion.
