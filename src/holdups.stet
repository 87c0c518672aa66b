// Finds what's keeping each open timestamp from closing.
//
// A worker's own counts say which work it's waiting for. The simulation, which sees every worker,
// adds where that work really is.
import ./order { Point }
import ./plan { Plan }
import ./simulation { Simulation }
import ./tracker { Tracker }

pub type Whereabouts =
  | not_arrived       // It's an input that's still to come.
  | queued            // It's with its operator.
  | in_transit(Size)  // This worker sent it, and it hasn't arrived.
  | unsent            // It's a result that its total still owes.
  | unreported        // It's finished, but the waiting worker hasn't heard.

pub data Holdup { point: Point, count: Size, whereabouts: Whereabouts }

// Returns the holdups of each timestamp that its operator hasn't closed, by the point that closes
// it.
pub fn find(run: Simulation) -> Map<Point, List<Holdup>> {
  outstanding = outstanding_work(run)
  var found = Map<Point, List<Holdup>>()
  for id, worker in run.workers {
    for point, causes in earliest_causes(run.plan, worker.tracker) {
      if run.plan.closes(point) is not none and run.plan.owner(point) == id {
        found[point] = causes.flat_map(cause => {
          explain(cause, worker.tracker.counts[cause], outstanding.get(cause) else [])
        })
      }
    }
  }

  found
}

// For each open point, the open points at or before it whose predecessors are all closed. Later
// counts would mislead, since updates that add to them may be missing.
fn earliest_causes(plan: Plan, view: Tracker) -> Map<Point, List<Point>> {
  var causes = Map<Point, List<Point>>()
  for point, predecessors in view.order.predecessors {
    if view.is_closed[point] { continue }

    // Adding each batch's own causes to those of the lower ones would make the report quadratic.
    if plan.lowest_awaited(point, view.is_closed) is some(lower) {
      causes[point] = causes[lower]
      continue
    }

    var inherited = Set<Point>()
    for earlier in predecessors {
      if not view.is_closed[earlier] { inherited.extend(causes[earlier]) }
    }

    causes[point] = if inherited.is_empty() { [point] } else { inherited.keys().sorted() }
  }

  causes
}

// The worker has heard of all the work that was started at an earliest cause. So whatever it counts
// beyond the outstanding work there must have been finished.
fn explain(point: Point, counted: Int, outstanding: [Holdup]) -> List<Holdup> {
  finished = Size(counted - outstanding.sum(holdup => holdup.count))
  var holdups = copy outstanding
  if finished > 0 {
    holdups.push(Holdup { point, count: finished, whereabouts: :unreported })
  }

  holdups
}

fn outstanding_work(run: Simulation) -> Map<Point, List<Holdup>> {
  var counts = Map<(Point, Whereabouts), Size>()
  for point, place in run.plan.places {
    if place is :input(_) and run.handled[point] == 0 { counts[(point, :not_arrived)] = 1 }
  }

  for id, worker in run.workers {
    for records in worker.backlog.queued() {
      counts.get_or_insert((records.point, :queued), 0) += records.count
    }

    for point, _ in worker.backlog.owed { counts[(point, :unsent)] = 1 }

    for receiver in run.workers {
      for records in worker.in_transit_to(receiver) {
        counts.get_or_insert((records.point, :in_transit(id)), 0) += records.count
      }
    }
  }

  var by_point = Map<Point, List<Holdup>>()
  for (point, whereabouts), count in counts {
    by_point.get_or_insert(point, []).push(Holdup { point, count, whereabouts })
  }

  by_point
}
