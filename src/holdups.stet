// Finds what's keeping each open timestamp from closing.
//
// A worker's own counts say which work it's waiting for. The simulation, which sees every worker,
// adds where that work really is.
import ./order { Point }
import ./plan { Plan }
import ./simulation { Simulation }
import ./tracker { Tracker }

pub type Whereabouts =
  | not_arrived       // It's an input that's still to come.
  | queued            // It's with its operator.
  | in_transit(Size)  // This worker sent it, and it hasn't arrived.
  | unsent            // It's a result that its total still owes.
  | unreported        // It's finished, but the waiting worker hasn't heard.

pub data Holdup { point: Point, count: Size, whereabouts: Whereabouts }

// Returns the holdups of each timestamp that its operator hasn't closed, by the point that closes
// it.
pub fn find(run: Simulation) -> Map<Point, List<Holdup>> {
  outstanding = outstanding_work(run)
  var found = Map<Point, List<Holdup>>()
  for id, worker in run.workers {
    for point, causes in earliest_causes(run.plan, worker.tracker, id) {
      if is_shown(run.plan, id, point) {
        found[point] = causes.flat_map(cause => {
          explain(cause, worker.tracker.counts[cause], outstanding.get(cause) else [])
        })
      }
    }
  }

  found
}

// Whether the report gives this worker's view of the point.
fn is_shown(plan: Plan, worker: Size, point: Point) -> Bool {
  plan.closes(point) is not none and plan.owner(point) == worker
}

// For each open point that's shown, and some others, the open points at or before it whose
// predecessors are all closed. Counts further on would mislead, since updates that add to them may
// be missing.
fn earliest_causes(plan: Plan, view: Tracker, worker: Size) -> Map<Point, List<Point>> {
  var causes = Map<Point, List<Point>>()
  for Recipe { point, own, inherited } in reverse recipes(plan, view, worker) {
    var all = Set.of(own)
    for earlier in inherited { all.extend(causes[earlier]) }
    causes[point] = all.keys().sorted()
  }

  causes
}

// A point's list of causes has some of its own, and all those in some earlier points' lists.
data Recipe {
  point: Point,
  own: List<Point> = [],
  inherited: List<Point> = [],  // Highest first.
}

fn Recipe.inherits(self, point: Point) -> Bool {
  @inherited.get(@inherited.partition_point(earlier => earlier > point)) == point
}

// Decides which points get a list, from the highest down. To a worker that has been down, a great
// many can be open with a great many causes each, though few are shown. So a point that isn't shown
// only gets a list if several others need its causes, and they can't all get them from one.
fn recipes(plan: Plan, view: Tracker, worker: Size) -> List<Recipe> {
  var found = List<Recipe>()

  // For each point, the positions in `found` of the lists that need its causes.
  var needed_by = List.filled(plan.places.size, List<Size>())
  for point in reverse 0..plan.places.size {
    if view.is_closed[point] { continue }
    var users = replace(edit needed_by[point], [])
    users.sort()
    users.dedup()

    var list = found.size
    if not is_shown(plan, worker, point) {
      nearest = users.last() else continue
      if users.all(user => user == nearest or found[user].inherits(found[nearest].point)) {
        list = nearest
      }
    }

    if list == found.size {
      for user in users { found[user].inherited.push(point) }
      found.push(Recipe { point })
    }

    sources = inherits_from(plan, view, point)
    if sources.is_empty() { found[list].own.push(point) }
    for earlier in sources { needed_by[earlier].push(list) }
  }

  found
}

// The open points just before this one whose causes are its causes too.
fn inherits_from(plan: Plan, view: Tracker, point: Point) -> List<Point> {
  // Adding each batch's own causes to those of the lower ones would make the report quadratic.
  if plan.lowest_awaited(point, view.is_closed) is some(lower) { return [lower] }
  view.order.predecessors[point].filter(earlier => not view.is_closed[earlier])
}

// The worker has heard of all the work that was started at an earliest cause. So whatever it counts
// beyond the outstanding work there must have been finished.
fn explain(point: Point, counted: Int, outstanding: [Holdup]) -> List<Holdup> {
  finished = Size(counted - outstanding.sum(holdup => holdup.count))
  var holdups = copy outstanding
  if finished > 0 {
    holdups.push(Holdup { point, count: finished, whereabouts: :unreported })
  }

  holdups
}

fn outstanding_work(run: Simulation) -> Map<Point, List<Holdup>> {
  var counts = Map<(Point, Whereabouts), Size>()
  for point, place in run.plan.places {
    if place is :input(_) and run.handled[point] == 0 { counts[(point, :not_arrived)] = 1 }
  }

  for id, worker in run.workers {
    for records in worker.backlog.queued() {
      counts.get_or_insert((records.point, :queued), 0) += records.count
    }

    for point, _ in worker.backlog.owed { counts[(point, :unsent)] = 1 }

    for receiver in run.workers {
      for records in worker.in_transit_to(receiver) {
        counts.get_or_insert((records.point, :in_transit(id)), 0) += records.count
      }
    }
  }

  var by_point = Map<Point, List<Holdup>>()
  for (point, whereabouts), count in counts {
    by_point.get_or_insert(point, []).push(Holdup { point, count, whereabouts })
  }

  by_point
}
