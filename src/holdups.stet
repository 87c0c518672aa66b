// Finds what's keeping each open timestamp from closing.
//
// A worker's own counts say which work it's waiting for. The simulation, which sees every worker,
// adds where that work really is.
import ./order { Point }
import ./plan { Plan }
import ./simulation { Simulation }
import ./tracker { Tracker }

pub type Whereabouts =
  | not_arrived       // It's an input that's still to come.
  | queued            // It's with its operator.
  | in_transit(Size)  // This worker sent it, and it hasn't arrived.
  | unsent            // It's a result that its total still owes.
  | unreported        // It's finished, but the waiting worker hasn't heard.

pub data Holdup { point: Point, count: Size, whereabouts: Whereabouts }

// Returns the holdups of each timestamp that its operator hasn't closed, by the point that closes
// it.
pub fn find(run: Simulation) -> Map<Point, List<Holdup>> {
  outstanding = outstanding_work(run)
  var found = Map<Point, List<Holdup>>()
  for id, worker in run.workers {
    for point, causes in earliest_causes(run.plan, worker.tracker, id) {
      if is_shown(run.plan, id, point) {
        found[point] = causes.flat_map(cause => {
          explain(cause, worker.tracker.counts[cause], outstanding.get(cause) else [])
        })
      }
    }
  }

  found
}

// Whether the report gives this worker's view of the point.
fn is_shown(plan: Plan, worker: Size, point: Point) -> Bool {
  plan.closes(point) is not none and plan.owner(point) == worker
}

// For each open point that's shown, and some others, the open points at or before it whose
// predecessors are all closed. Counts further on would mislead, since updates that add to them may
// be missing.
fn earliest_causes(plan: Plan, view: Tracker, worker: Size) -> Map<Point, List<Point>> {
  var causes = Map<Point, List<Point>>()
  for Recipe { point, own, inherited } in reverse choose_recipes(plan, view, worker) {
    var all = Set.of(own)
    for earlier in inherited { all.extend(causes[earlier]) }
    causes[point] = all.keys().sorted()
  }

  causes
}

// How to make a point's list of causes: some of its own, and all those in some earlier points'
// lists.
data Recipe {
  point: Point,
  own: List<Point> = [],
  inherited: List<Point> = [],  // Highest first.
}

fn Recipe.inherits(self, point: Point) -> Bool {
  @inherited.get(@inherited.partition_point(earlier => earlier > point)) == point
}

// Decides which points get a recipe, from the highest down. To a worker that has been down, a great
// many can be open with a great many causes each, though few are shown. So a point that isn't shown
// only gets its own if no other recipe can pass its causes on to all that need them.
fn choose_recipes(plan: Plan, view: Tracker, worker: Size) -> List<Recipe> {
  var recipes = List<Recipe>()

  // For each point, its heirs: the positions of the recipes that need its causes.
  var heirs_of = List.filled(plan.places.size, List<Size>())
  for point in reverse 0..plan.places.size {
    if view.is_closed[point] { continue }
    var heirs = replace(edit heirs_of[point], [])
    heirs.sort()
    heirs.dedup()

    // The recipe that collects this point's causes.
    collector = if is_shown(plan, worker, point) {
      add_recipe(point, heirs, edit recipes)
    } else if heirs.is_empty() {
      continue
    } else {
      heir_that_serves_all(heirs, recipes) else add_recipe(point, heirs, edit recipes)
    }

    sources = inherits_from(plan, view, point)
    if sources.is_empty() { recipes[collector].own.push(point) }
    for earlier in sources { heirs_of[earlier].push(collector) }
  }

  recipes
}

// Gives the point a recipe of its own, which its heirs inherit, and returns its position.
fn add_recipe(point: Point, heirs: [Size], edit recipes: List<Recipe>) -> Size {
  for heir in heirs { recipes[heir].inherited.push(point) }
  recipes.push(Recipe { point })
  recipes.size - 1
}

// The heir that all the others already inherit, if there is one. A recipe only inherits those that
// were added after it, so that can only be the last.
fn heir_that_serves_all(heirs: [Size], recipes: [Recipe]) -> Size? {
  last = try heirs.last()
  serves_all = heirs.all(heir => heir == last or recipes[heir].inherits(recipes[last].point))
  if serves_all { last } else { none }
}

// The open points just before this one whose causes are its causes too.
fn inherits_from(plan: Plan, view: Tracker, point: Point) -> List<Point> {
  // Adding each batch's own causes to those of the lower ones would make the report quadratic.
  if plan.lowest_awaited(point, view.is_closed) is some(lower) { return [lower] }
  view.order.predecessors[point].filter(earlier => not view.is_closed[earlier])
}

// The worker has heard of all the work that was started at an earliest cause. So whatever it counts
// beyond the outstanding work there must have been finished.
fn explain(point: Point, counted: Int, outstanding: [Holdup]) -> List<Holdup> {
  finished = Size(counted - outstanding.sum(holdup => holdup.count))
  var holdups = copy outstanding
  if finished > 0 {
    holdups.push(Holdup { point, count: finished, whereabouts: :unreported })
  }

  holdups
}

fn outstanding_work(run: Simulation) -> Map<Point, List<Holdup>> {
  var counts = Map<(Point, Whereabouts), Size>()
  for point, place in run.plan.places {
    if place is :input(_) and run.handled[point] == 0 { counts[(point, :not_arrived)] = 1 }
  }

  for id, worker in run.workers {
    for records in worker.backlog.queued() {
      counts.get_or_insert((records.point, :queued), 0) += records.count
    }

    for point, _ in worker.backlog.owed { counts[(point, :unsent)] = 1 }

    for receiver in run.workers {
      for records in worker.in_transit_to(receiver) {
        counts.get_or_insert((records.point, :in_transit(id)), 0) += records.count
      }
    }
  }

  var by_point = Map<Point, List<Holdup>>()
  for (point, whereabouts), count in counts {
    by_point.get_or_insert(point, []).push(Holdup { point, count, whereabouts })
  }

  by_point
}
