// The figure that a running total with `last` publishes for a batch.
import ./cluster { closed_has_no_work, outstanding }
import ./order { Point }
import ./place { is_covered }
import ./simulation { Simulation }
import ./sums { sum_splits }

// **A figure is exact.** It counts each record that was handled for the batches that it covers
// once, and no other.
pub fn of_window(run: Simulation, window: Point) -> Int {
  proved require run.plan.places.get(window) is some(:window(_))
  claim result == range_list(0, run.handled.size).sum(point => counted(run, point, window))

  covered = run.plan.order.predecessors[window]
  prove every point in covered { range_list(0, run.handled.size)[point] == point }
  proof sum_splits(
    range_list(0, run.handled.size),
    covered.map(point => Int(point)),
    point => counted(run, point, window),
  )
  covered.sum(point => Int(run.handled[point]))
}

spec fn counted(run: Simulation, point: Int, window: Int) -> Int {
  if is_covered(run.plan.scenario, run.plan.places, point, window) { run.handled[point] } else { 0 }
}

// **A figure is final.** Once a window has closed, so has the point of each batch that it covers,
// and no record for one is waiting or in transit anywhere. Closed is final, so none comes later.
pub proof fn closed_window_is_complete(run: Simulation, window: Point, point: Point) {
  require is_covered(run.plan.scenario, run.plan.places, point, window),
    run.closed_at[window] is not none
  claim run.closed_at[point] is not none and outstanding(run.workers, point) == 0

  spec owner = run.workers[run.plan.owner(window)]
  prove owner.has_closed(window)
  prove owner.has_closed(point)
  closed_has_no_work(run.plan, run.workers, owner.id)
}
