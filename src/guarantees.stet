// What a worker's partial view says about the whole cluster. Nothing here runs.
//
// A history is every update that any worker has made. It may go on past the present, since a worker
// can't tell an update that's still on its way from one that has yet to be made.
import ./order { Order, Point }
import ./sums { has_no_repeats, sum_splits }
import ./tracker { Tracker, Update, change_at, count_after, started_at }

// What the workers have to do: make each update once, start work only at the successors of the
// point where they finished some, and never finish more work at a point than was started there.
pub spec fn is_lawful(order: Order, history: [Frozen<Update>]) -> Bool {
  has_no_repeats(history)
    and (every update in history { flows_forward(order, update) })
    and every point in 0..order.predecessors.size { count_after(order, history, point) >= 0 }
}

pub spec fn flows_forward(order: Order, update: Update) -> Bool {
  update.finished < order.successors.size
    and every work in update.started { order.successors[update.finished].has(work.point) }
}

// The view has applied some of a lawful history: any of its updates, in any order.
pub spec fn is_view_of(view: Tracker, history: [Frozen<Update>]) -> Bool {
  is_lawful(view.order, history) and every update in view.journal { history.has(update) }
}

pub spec fn unheard(view: Tracker, history: [Frozen<Update>]) -> [Frozen<Update>] {
  history.filter(update => not view.journal.has(update))
}

// **Closed is final.** No work is outstanding at a point that a worker has closed, and no update
// that it has yet to hear starts or finishes any there.
pub proof fn closed_is_final(view: Tracker, history: [Frozen<Update>], point: Point) {
  require is_view_of(view, history), point < view.is_closed.size, view.is_closed[point]
  decreases point
  claim count_after(view.order, history, point) == 0
  claim every update in unheard(view, history) {
    update.finished != point and started_at(update.started, point) == 0
  }

  spec rest = unheard(view, history)
  prove every earlier in view.order.predecessors[point] {
    every update in rest { update.finished != earlier }
  } by {
    closed_is_final(view, history, earlier)
  }

  // So the unheard updates can only lower this count, which is already zero.
  prove every update in rest { started_at(update.started, point) == 0 } by {
    starts_nothing(view.order, update, point)
  }

  view_lags_by_unheard(view, history, point)

  // The true count can't be negative, so they don't lower it either.
  prove rest.sum(update => change_at(update, point)) >= 0
}

// **Only what could be affected is held back.** Mark each point where work is outstanding, or where
// this worker hasn't heard that some was finished, and mark all that those lead to. Then the worker
// has closed every other point, whichever workers are down.
pub proof fn unaffected_is_closed(
  view: Tracker,
  history: [Frozen<Update>],
  is_marked: [Bool],
  point: Point,
) {
  require is_view_of(view, history), is_marked.size == view.is_closed.size
  require every other in 0..is_marked.size {
    if count_after(view.order, history, other) > 0 { is_marked[other] }
  }

  require every update in unheard(view, history) { is_marked[update.finished] }
  require every other in 0..is_marked.size {
    every later in view.order.successors[other] { not is_marked[other] or is_marked[later] }
  }

  require point < is_marked.size, not is_marked[point]
  decreases point
  claim view.is_closed[point]

  prove every earlier in view.order.predecessors[point] { view.is_closed[earlier] } by {
    unaffected_is_closed(view, history, is_marked, earlier)
  }

  prove every update in unheard(view, history) { change_at(update, point) == 0 } by {
    starts_nothing(view.order, update, point)
  }

  view_lags_by_unheard(view, history, point)
}

proof fn starts_nothing(order: Order, update: Update, point: Point) {
  require flows_forward(order, update), point < order.predecessors.size
  require not order.predecessors[point].has(update.finished)
  claim started_at(update.started, point) == 0
}

proof fn view_lags_by_unheard(view: Tracker, history: [Frozen<Update>], point: Point) {
  require is_view_of(view, history), point < view.counts.size
  claim count_after(view.order, history, point)
    == view.counts[point] + unheard(view, history).sum(update => change_at(update, point))

  sum_splits(history, view.journal, update => change_at(update, point))
}
