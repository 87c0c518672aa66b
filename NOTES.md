# Notes

## Open questions about the spec
- **Can one batch hold up a later one?** Here it can't. A record keeps its batch number, so stalled
  work in batch 1 can't affect batch 2, and batch 2 may close first. Operators that carry state
  from one batch to the next would need batches to close in order.
- **Does a worker lose its memory when it goes down?** Here it doesn't. It stops, misses the messages
  that arrive meanwhile, and resumes with what it had. No other worker takes over its operators.
- **Is work that's finished but not reported still outstanding?** Here it is. If a worker goes down
  before any other has heard that it handled a record, nobody can tell that it did, so that record
  goes on holding up what it could affect.

## Rules that must always hold
1. **Closed is final.** No record reaches an operator at a timestamp that it has already closed.
2. **Nothing counts twice.** A repeated progress message never changes a count twice.
3. **A worker that's down holds back only what it must:** the results that its outstanding work could
   still affect.
4. **Every record is handled once,** however often the links lose, repeat or reorder it. If every
   worker and link comes back, every timestamp closes with the same result as on a perfect network.
5. **Every open timestamp has a reason,** and the reason that's shown is work that could reach it.
