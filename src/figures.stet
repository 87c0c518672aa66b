// Works out how many records each timestamp counts.
import ./cluster { closed_has_no_work, outstanding }
import ./order { Point }
import ./place { Stamp, is_covered }
import ./simulation { Simulation }
import ./sums { sum_splits }

// An operator's timestamp, the point that closes it, and how many records it counts so far.
pub data Figure { point: Point, stamp: Stamp, records: Size }

pub fn of_run(run: Simulation) -> List<Figure> {
  var figures = List<Figure>()

  // For each operator, the records of the batches that have been passed. Without `last`, the plan
  // joins a running total's batches lowest first, so that's the order of their points.
  var so_far = List.filled(run.plan.scenario.operators.size, Size(0))
  for point, handled in run.handled {
    stamp = run.plan.closes(point) else continue
    records = match run.plan.scenario.coverage(stamp.operator) {
      none => handled
      some(:last(_)) => Size(of_window(run, point))
      some(:all_lower) => {
        so_far[stamp.operator] += handled
        so_far[stamp.operator]
      }
    }

    figures.push(Figure { point, stamp, records })
  }

  figures
}

// **A figure with `last` is exact.** It counts each record that was handled for the batches that it
// covers once, and no other.
fn of_window(run: Simulation, window: Point) -> Int {
  proved require run.plan.places.get(window) is some(:window(_))
  claim result == range_list(0, run.handled.size).sum(point => counted(run, point, window))

  covered = run.plan.order.predecessors[window]

  // A window only follows the batches that it covers.
  prove every point in covered { counted(run, point, window) == run.handled[point] }

  // And it follows all of them.
  prove every point in 0..run.handled.size {
    covered.has(point) or counted(run, point, window) == 0
  }

  proof sum_of_some(run.handled, covered, point => counted(run, point, window))
  covered.sum(point => Int(run.handled[point]))
}

spec fn counted(run: Simulation, point: Int, window: Int) -> Int {
  if is_covered(run.plan.scenario, run.plan.places, point, window) { run.handled[point] } else { 0 }
}

// Summing over all the points gives the total for those that are chosen, if the others add nothing.
proof fn sum_of_some(handled: [Size], chosen: [Point], amount: fn(Int) -> Int) {
  require chosen.all_distinct(point => point)
  require every point in chosen { point < handled.size and amount(point) == handled[point] }
  require every point in 0..handled.size { chosen.has(point) or amount(point) == 0 }
  require handled.size <= Size.largest()
  claim range_list(0, handled.size).sum(amount) == chosen.sum(point => Int(handled[point]))

  prove every point in chosen { range_list(0, handled.size)[point] == point }

  sum_splits(range_list(0, handled.size), chosen.map(point => Int(point)), amount)
}

// **A figure with `last` is final.** Once a window has closed, so has the point of each batch that
// it covers, and no record for one is waiting or in transit anywhere. Closed is final, so none
// comes later.
pub proof fn closed_window_is_complete(run: Simulation, window: Point, point: Point) {
  require is_covered(run.plan.scenario, run.plan.places, point, window),
    run.closed_at[window] is not none
  claim run.closed_at[point] is not none and outstanding(run.workers, point) == 0

  spec owner = run.workers[run.plan.owner(window)]
  prove owner.has_closed(window)
  prove owner.has_closed(point)
  closed_has_no_work(run.plan, run.workers, owner.id)
}
