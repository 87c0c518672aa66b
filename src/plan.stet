// The plan that every worker starts with: an order of points, the place that each stands for, and
// where records go from it.
part plan/lemmas

import ./batch_order { BatchOrder }
import ./numbering
import ./order { Order, Point }
import ./place {
  Place, Stamp, can_be_at, closing_place, comes_before, has_result, have_timestamps, is_covered,
  is_hop, is_owed_at_first, leads_to, positions, toward_result,
}
import ./scenario { Kind, Scenario, max_timestamps }
import ./timestamps
import ./unroller { Route, Unroller, are_joined }
import ./validity

pub type Plan {
  pub readonly scenario: Scenario,
  pub readonly order: Frozen<Order>,
  pub readonly places: List<Place>,  // What each point stands for.
  routes: List<List<Route>>,
}
  claim @places.size == @order.predecessors.size and @routes.size == @places.size
  // Every input has a worker to take it in.
  claim @scenario.is_staffed() and every place in @places {
    if place is :input(input) { input < @scenario.inputs.size }
  }
  // Only inputs have no predecessors, and trackers begin with the work that workers begin with.
  claim every point, place in @places {
    @order.predecessors[point].is_empty() == (place is :input(_))
      and @order.begins_with_work[point]
        == (place is :input(_) or is_owed_at_first(@scenario, place))
  }
  claim @places.all_distinct(place => place)
  // Each timestamp at which a total can get records is followed by its result, by way of any
  // window, and there's no other.
  claim every point, place in @places {
    if toward_result(@scenario, place) is some(next) {
      any later in @order.successors[point] { @places[later] == next }
    }
  }
  claim have_timestamps(@scenario, @places)
  // A window directly follows each batch that it covers, once.
  claim follow_all_covered(@scenario, @places, @order)
  claim every earlier in @order.predecessors { earlier.all_distinct(point => point) }
  // Without `last`, a running total's timestamp leads to those of all its higher batches.
  claim every lower in 0..@places.size {
    every higher in 0..@places.size {
      if comes_before(@scenario, @places, lower, higher) {
        any next in @order.successors[lower] {
          next == higher or comes_before(@scenario, @places, next, higher)
        }
      }
    }
  }
  // A running total's result can be sent with no loops.
  claim every place in @places {
    if is_owed_at_first(@scenario, place) { can_be_at(@scenario, place, 0) }
  }
  // One point only holds up another if the scenario's connections lead there.
  claim every point, place in @places {
    every earlier in @order.predecessors[point] { leads_to(@scenario, @places[earlier], place) }
  }
  claim every point, routes in @routes {
    every route in routes {
      @order.successors[point].has(route.to)
        and @places[route.to] is :stamp(to)
        and is_hop(@scenario, @places[point], route.kind, to)
    }
  }

// Whether each window directly follows all the timestamps that it covers.
spec fn follow_all_covered(scenario: Scenario, places: [Place], order: Order) -> Bool {
  opaque

  every window, earlier in order.predecessors {
    every point in 0..places.size {
      if is_covered(scenario, places, point, window) { earlier.has(point) }
    }
  }
}

// Whether a record that needs this many loops can be at this point.
pub spec fn Plan.can_hold(self, point: Int, loops: Int) -> Bool {
  @places.get(point) is some(place) and can_be_at(@scenario, place, loops)
}

// How many records one unit of work at this point is: all of an input's, or else one.
pub spec fn Plan.records_in_unit(self, point: Int) -> Int {
  if @places.get(point) is some(:input(index)) { @scenario.inputs[index].records } else { 1 }
}

// A valid scenario that has more timestamps than the limit.
pub data TooBig { limit: Size }

pub fn Plan.new(scenario: Scenario, limit: Size = max_timestamps) -> Plan {
  require scenario.is_staffed()
  claim if succeeds { result.scenario == scenario }

  validity.check(scenario)
  if timestamps.are_more_than(limit, scenario) { fail TooBig { limit } }

  unroller = Unroller.new(scenario)
  reached = unroller.reached()
  batches = BatchOrder.new(scenario, reached)
  places = numbering.in_order(unroller, reached, batches)
  points = positions(places)
  order = unroller.order(places, points, batches)
  proof only_inputs_come_first(unroller, reached, places, order)
  prove every point, place in places {
    if place is :input(_) { order.predecessors[point].first() is none }
  } by {
    if order.predecessors[point].first() is some(earlier) {
      prove leads_to(scenario, places[earlier], place)
        or batches.next_batch(places[earlier]) == place
    }
  }

  prove every place in reached {
    if toward_result(scenario, place) is some(next) { reached.has(next) }
  } by {
    prove every later in unroller.waiting_in_batch(place) { reached.has(later) }
  }

  proof results_are_joined(scenario, reached, places, batches, order)
  proof batches_are_joined(scenario, reached, places, batches, order)
  proof windows_are_joined(scenario, reached, places, batches, order)
  routes = unroller.routes(places, points, order)
  Plan { scenario, order: Frozen.of(order), places, routes }
}

// The operator that does the work at a point.
pub fn Plan.operator(self, point: Point) -> Size {
  match @places[point] {
    :input(input) => @scenario.inputs[input].operator
    :stamp(stamp) | :window(stamp) | :result(stamp) | :junction(stamp) => stamp.operator
  }
}

pub fn Plan.owner(self, point: Point) -> Size {
  claim @is_owner(result, point)

  @scenario.operators[@operator(point)].worker
}

pub spec fn Plan.is_owner(self, worker: Int, point: Int) -> Bool {
  operator = match @places.get(point) {
    some(:input(input)) if input < @scenario.inputs.size => @scenario.inputs[input].operator
    some(:stamp(stamp)) | some(:window(stamp)) | some(:result(stamp)) => stamp.operator
    some(:junction(stamp)) => stamp.operator
    else => return false
  }

  @scenario.operators.get(operator) is some(found) and found.worker == worker
}

// The timestamp that closes when this point does.
pub fn Plan.closes(self, point: Point) -> Stamp? {
  :stamp(stamp) | :window(stamp) = @places[point] else return none
  if @places[point] == closing_place(@scenario, stamp) { stamp } else { none }
}

// The point for the result, if this one closes a timestamp at which a total can get records.
pub fn Plan.result_of(self, point: Point) -> Point? {
  claim if result is some(later) { @order.successors[point].has(later) }
  claim every later: Point { (result == later) == @is_result_of(later, point) }

  stamp = try @closes(point)
  if not has_result(@scenario, stamp) { return none }
  @order.successors[point].first_where(later => @places[later] == :result(stamp))
}

pub spec fn Plan.is_result_of(self, later: Int, point: Int) -> Bool {
  @places.get(later) is some(:result(stamp))
    and @places.get(point) == closing_place(@scenario, stamp)
}

// The point for the result whose loops come from the records that are handled here.
pub fn Plan.own_result(self, point: Point) -> Point? {
  claim every later: Point {
    (result == later) == (@places[point] is :stamp(stamp) and @places.get(later) == :result(stamp))
  }

  // Either the result comes next, or a window is in between.
  claim if result is some(later) {
    any closing in 0..@places.size {
      @is_result_of(later, closing)
        and @order.successors[closing].has(later)
        and (closing == point
          or @order.predecessors[closing].has(point) and @places[closing] is :window(_))
    }
  }

  :stamp(stamp) = @places[point] else return none
  if not @scenario.has_window(stamp.operator) { return @result_of(point) }
  @result_of(try @order.successors[point].first_where(later => @places[later] == :window(stamp)))
}

// The lowest batch that's still open, of those that a running total's point directly waits for.
pub fn Plan.lowest_awaited(self, point: Point, is_closed: [Bool]) -> Point? {
  stamp = try @closes(point)
  if not @scenario.is_running(stamp.operator) { return none }
  open = @order.predecessors[point].filter_map(earlier => {
    :stamp(other) = @places[earlier] else return none
    if other.operator != stamp.operator or is_closed[earlier] { return none }
    (other.batch, earlier)
  })

  (try open.min()).1
}

// Where copies of a record go from this point, if it needs to go round `loops` times.
pub fn Plan.destinations(self, point: Point, loops: Size) -> List<Point> {
  claim every to in result { @order.successors[point].has(to) }
  claim if @can_hold(point, loops) {
    every to in result { @can_hold(to, loops) }
  }

  goes_round = @places[point] is :stamp(stamp) | :result(stamp)
    and stamp.loop_count < loops
    and @routes[point].any(route => route.kind == :feedback)
  @routes[point].filter(route => is_taken(route.kind, goes_round)).map(route => route.to)
}

table is_taken(kind: Kind, goes_round: Bool) -> Bool {
  :plain    | _     => true
  :feedback | true  => true
  :exit     | false => true
  _         | _     => false
}
