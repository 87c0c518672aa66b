// The results whose timestamps have closed, and the order in which a worker sends them.
//
// They go in the order that they closed, but a running total's have to go lowest batch first within
// a tick. With `last`, a lower batch may close later in the tick, even as other results are sent.
// So a result that would overtake one is set aside until the rest have gone. Sending a result never
// closes a lower batch than its own, so those that were set aside can then go in order of batch.
import ./order { Point }
import ./plan { Plan }

pub type Due {
  in_turn: Deque<Point>,
  set_aside: Heap<(Size, Point)>,  // Each with its batch.
  // For each of the worker's totals that has a window, its results from the lowest batch up. Those
  // that have been sent are dropped once they get to the front.
  windowed: Map<Size, Deque<Point>>,
}

pub fn Due.new(worker: Size, plan: Plan) -> Due {
  claim result.is_empty()

  var results = List<(Size, Point)>()
  for point, place in plan.places {
    :result(stamp) = place else continue
    if plan.scenario.has_window(stamp.operator) and plan.owner(point) == worker {
      results.push((stamp.batch, point))
    }
  }

  results.sort()
  var windowed = Map<Size, Deque<Point>>()
  for (_, point) in results {
    windowed.get_or_insert(plan.operator(point), Deque()).push_back(point)
  }

  Due { in_turn: Deque(), set_aside: Heap(), windowed }
}

pub spec fn Due.has(self, point: Point) -> Bool {
  @in_turn.items().has(point) or any entry in @set_aside.items() { entry.1 == point }
}

pub spec fn Due.is_empty(self) -> Bool { @in_turn.is_empty() and @set_aside.is_empty() }

pub fn Due.push(edit self, point: Point) {
  claim every other: Point { @has(other) == ((old self).has(other) or other == point) }

  @in_turn.push_back(point)
}

// Takes out the next to send. `owed` has all of the worker's results that have yet to be sent.
pub fn Due.pop(edit self, plan: Plan, owed: Map<Point, Size>) -> Point? {
  claim if result is some(point) { (old self).has(point) } else { @is_empty() }
  claim every other: Point { result == other or @has(other) == (old self).has(other) }

  while @in_turn.pop_front() is some(point) {
    invariant every other: Point { @has(other) == (old self).has(other) }

    :result(stamp) = plan.places[point] else panic("only results are due")
    edit results = @windowed.get(stamp.operator) else return point
    if first_owed(edit results, owed) == point { return point }
    @set_aside.push((stamp.batch, point), (one, other) => one < other)
  }

  (_, point) = try @set_aside.pop((one, other) => one < other)
  point
}

// Drops the results at the front that have been sent, and returns the next.
fn first_owed(edit results: Deque<Point>, owed: Map<Point, Size>) -> Point? {
  while results.first() is some(first) and not owed.has(first) { _ = results.pop_front() }
  results.first()
}
