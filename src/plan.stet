// The plan that every worker starts with: an order of points, the place that each stands for, and
// where records go from it.
import graph { Graph }
import ./batch_order { BatchOrder }
import ./hops { Hops }
import ./junctions { Junctions }
import ./numbering
import ./order { Order, Point }
import ./place {
  Place, Stamp, can_be_at, closing_place, comes_before, has_result, have_timestamps, is_covered,
  is_hop, is_listed, is_owed_at_first, leads_to, toward_result,
}
import ./scenario { Kind, Scenario, max_timestamps }
import ./timestamps
import ./validity

pub type Plan {
  pub readonly scenario: Scenario,
  pub readonly order: Frozen<Order>,
  pub readonly places: List<Place>,  // What each point stands for.
  routes: List<List<Route>>,
}
  claim @places.size == @order.predecessors.size and @routes.size == @places.size
  // Every input has a worker to take it in.
  claim @scenario.is_staffed() and every place in @places {
    if place is :input(input) { input < @scenario.inputs.size }
  }
  // Only inputs have no predecessors, and trackers begin with the work that workers begin with.
  claim every point, place in @places {
    @order.predecessors[point].is_empty() == (place is :input(_))
      and @order.begins_with_work[point]
        == (place is :input(_) or is_owed_at_first(@scenario, place))
  }
  claim @places.all_distinct(place => place)
  // Each timestamp at which a total can get records is followed by its result, by way of any
  // window, and there's no other.
  claim every point, place in @places {
    if toward_result(@scenario, place) is some(next) {
      any later in @order.successors[point] { @places[later] == next }
    }
  }
  claim have_timestamps(@scenario, @places)
  // A window directly follows each batch that it covers, once.
  claim follow_all_covered(@scenario, @places, @order)
  claim every earlier in @order.predecessors { earlier.all_distinct(point => point) }
  // Without `last`, a running total's timestamp leads to those of all its higher batches.
  claim every lower in 0..@places.size {
    every higher in 0..@places.size {
      if comes_before(@scenario, @places, lower, higher) {
        any next in @order.successors[lower] {
          next == higher or comes_before(@scenario, @places, next, higher)
        }
      }
    }
  }
  // A running total's result can be sent with no loops.
  claim every place in @places {
    if is_owed_at_first(@scenario, place) { can_be_at(@scenario, place, 0) }
  }
  // One point only holds up another if the scenario's connections lead there.
  claim every point, place in @places {
    every earlier in @order.predecessors[point] { leads_to(@scenario, @places[earlier], place) }
  }
  claim every point, routes in @routes {
    every route in routes {
      @order.successors[point].has(route.to)
        and @places[route.to] is :stamp(to)
        and is_hop(@scenario, @places[point], route.kind, to)
    }
  }

data Route { kind: Kind, to: Point }

// Whether each window directly follows all the timestamps that it covers.
spec fn follow_all_covered(scenario: Scenario, places: [Place], order: Order) -> Bool {
  opaque

  every window, earlier in order.predecessors {
    every point in 0..places.size {
      if is_covered(scenario, places, point, window) { earlier.has(point) }
    }
  }
}

// Whether a record that needs this many loops can be at this point.
pub spec fn Plan.can_hold(self, point: Int, loops: Int) -> Bool {
  @places.get(point) is some(place) and can_be_at(@scenario, place, loops)
}

// How many records one unit of work at this point is: all of an input's, or else one.
pub spec fn Plan.records_in_unit(self, point: Int) -> Int {
  if @places.get(point) is some(:input(index)) { @scenario.inputs[index].records } else { 1 }
}

// A valid scenario that has more timestamps than the limit.
pub data TooBig { limit: Size }

pub fn Plan.new(scenario: Scenario, limit: Size = max_timestamps) -> Plan {
  require scenario.is_staffed()
  claim if succeeds { result.scenario == scenario }

  validity.check(scenario)
  if timestamps.are_more_than(limit, scenario) { fail TooBig { limit } }

  unroller = Unroller.new(scenario)
  reached = unroller.reached()
  batches = BatchOrder.new(scenario, reached)
  places = unroller.in_order(reached, batches)
  points = positions(places)
  order = unroller.order(places, points, batches)
  proof only_inputs_come_first(unroller, reached, places, order)
  prove every point, place in places {
    if place is :input(_) { order.predecessors[point].first() is none }
  } by {
    if order.predecessors[point].first() is some(earlier) {
      prove leads_to(scenario, places[earlier], place) or batches.after(places[earlier]) == place
    }
  }

  prove every place in reached {
    if toward_result(scenario, place) is some(next) { reached.has(next) }
  } by {
    prove every later in unroller.successors(place) { reached.has(later) }
  }

  proof results_are_joined(scenario, reached, places, batches, order)
  proof batches_are_joined(scenario, reached, places, batches, order)
  proof windows_are_joined(scenario, reached, places, batches, order)
  routes = unroller.routes(places, points, order)
  Plan { scenario, order: Frozen.of(order), places, routes }
}

// The operator that does the work at a point.
pub fn Plan.operator(self, point: Point) -> Size {
  match @places[point] {
    :input(input) => @scenario.inputs[input].operator
    :stamp(stamp) | :window(stamp) | :result(stamp) | :junction(stamp) => stamp.operator
  }
}

pub fn Plan.owner(self, point: Point) -> Size {
  claim @is_owner(result, point)

  @scenario.operators[@operator(point)].worker
}

pub spec fn Plan.is_owner(self, worker: Int, point: Int) -> Bool {
  operator = match @places.get(point) {
    some(:input(input)) if input < @scenario.inputs.size => @scenario.inputs[input].operator
    some(:stamp(stamp)) | some(:window(stamp)) | some(:result(stamp)) => stamp.operator
    some(:junction(stamp)) => stamp.operator
    else => return false
  }

  @scenario.operators.get(operator) is some(found) and found.worker == worker
}

// The timestamp that closes when this point does.
pub fn Plan.closes(self, point: Point) -> Stamp? {
  :stamp(stamp) | :window(stamp) = @places[point] else return none
  if @places[point] == closing_place(@scenario, stamp) { stamp } else { none }
}

// The point for the result, if this one closes a timestamp at which a total can get records.
pub fn Plan.result_of(self, point: Point) -> Point? {
  claim if result is some(later) { @order.successors[point].has(later) }
  claim every later: Point { (result == later) == @is_result_of(later, point) }

  stamp = try @closes(point)
  if not has_result(@scenario, stamp) { return none }
  @order.successors[point].first_where(later => @places[later] == :result(stamp))
}

pub spec fn Plan.is_result_of(self, later: Int, point: Int) -> Bool {
  @places.get(later) is some(:result(stamp))
    and @places.get(point) == closing_place(@scenario, stamp)
}

// The point for the result whose loops come from the records that are handled here.
pub fn Plan.own_result(self, point: Point) -> Point? {
  claim every later: Point {
    (result == later) == (@places[point] is :stamp(stamp) and @places.get(later) == :result(stamp))
  }

  // Either the result comes next, or a window is in between.
  claim if result is some(later) {
    any closing in 0..@places.size {
      @is_result_of(later, closing)
        and @order.successors[closing].has(later)
        and (closing == point
          or @order.predecessors[closing].has(point) and @places[closing] is :window(_))
    }
  }

  :stamp(stamp) = @places[point] else return none
  if not @scenario.has_window(stamp.operator) { return @result_of(point) }
  @result_of(try @order.successors[point].first_where(later => @places[later] == :window(stamp)))
}

// The lowest batch that's still open, of those that a running total's point directly waits for.
pub fn Plan.lowest_awaited(self, point: Point, is_closed: [Bool]) -> Point? {
  stamp = try @closes(point)
  if not @scenario.is_running(stamp.operator) { return none }
  open = @order.predecessors[point].filter_map(earlier => {
    :stamp(other) = @places[earlier] else return none
    if other.operator != stamp.operator or is_closed[earlier] { return none }
    (other.batch, earlier)
  })

  (try open.min()).1
}

// Where copies of a record go from this point, if it needs to go round `loops` times.
pub fn Plan.destinations(self, point: Point, loops: Size) -> List<Point> {
  claim every to in result { @order.successors[point].has(to) }
  claim if @can_hold(point, loops) {
    every to in result { @can_hold(to, loops) }
  }

  goes_round = @places[point] is :stamp(stamp) | :result(stamp)
    and stamp.loop_count < loops
    and @routes[point].any(route => route.kind == :feedback)
  @routes[point].filter(route => is_taken(route.kind, goes_round)).map(route => route.to)
}

table is_taken(kind: Kind, goes_round: Bool) -> Bool {
  :plain    | _     => true
  :feedback | true  => true
  :exit     | false => true
  _         | _     => false
}

fn positions(places: [Place]) -> Map<Place, Size> {
  claim every place, position in result { places.get(position) == place }

  var found = Map<Place, Size>()
  for position, place in places { found[place] = position }
  found
}

type Unroller { scenario: read Scenario, hops: Hops, junctions: Junctions }
  claim @hops.scenario == @scenario and @junctions.scenario == @scenario

fn Unroller.new(scenario: Scenario) -> Unroller {
  claim result.scenario == scenario

  Unroller { scenario, hops: Hops.new(scenario), junctions: Junctions.new(scenario) }
}

// Every place that an input could lead to.
fn Unroller.reached(self) -> List<Place> {
  claim result.all_distinct(place => place)
  claim every place in result {
    (place is :input(input) and input < @scenario.inputs.size)
      or any earlier in result { @successors(earlier).has(place) }
  }

  claim every place in result {
    every later in @successors(place) { result.has(later) }
  }

  claim have_timestamps(@scenario, result)

  inputs = List.filled_by(@scenario.inputs.size, input => Place.input(input))
  places = graph.reachable(inputs, place => @successors(place)).keys()
  proof results_have_timestamps(@scenario, places)
  places
}

// The same places, each before those that it holds up.
fn Unroller.in_order(self, places: [Place], batches: BatchOrder) -> List<Place> {
  proved require places.all_distinct(place => place)
  claim result.all_distinct(place => place)
  claim (every place in result { places.has(place) })
    and every place in places { result.has(place) }

  found = positions(places)
  flow = Graph.of(places, (edit edges, place) => {
    for later in @held_up_by(place, batches) { edges.add(found[later]) }

    // A tracker closes the highest point first, and windows should close lowest batch first.
    if batches.window_before(place) is some(lower) { edges.add(found[lower]) }
  })

  past = Graph.of(places, (edit edges, place) => {
    :stamp(stamp) = place else return
    for next in @hops.of_tail(stamp) { edges.add(found[:stamp(next)]) }
  })

  direct = flow.filter_edges((_, edge) => places[edge.target] is not :junction(_))
  inputs = List.filled_by(@scenario.inputs.size, input => found[:input(input)])

  // This keeps the search's order, and fits the junctions in.
  // allow(slow-guard): it looks through the points once.
  backwards = flow.postorder(numbering.search(direct, past, inputs))
  var turns = List.filled(places.size, 0)
  for turn, position in backwards { turns[position] = turn }

  var sorted = List.filled_by(places.size, position => position)
  sorted.sort_by_int(position => -turns[position])
  sorted.map(position => places[position])
}

fn Unroller.order(self, places: [Place], points: Map<Place, Size>, batches: BatchOrder) -> Order {
  proved require every place, point in points { places.get(point) == place }
  proved require places.all_distinct(place => place)
  claim result.predecessors.size == places.size
  claim every earlier in result.predecessors { earlier.all_distinct(point => point) }
  claim every point, place in places {
    every earlier in result.predecessors[point] {
      leads_to(@scenario, places[earlier], place) or batches.after(places[earlier]) == place
    }
  }

  claim are_joined(@scenario, places, batches, result)
  claim @has_all_edges(places, result)

  claim every point, place in places {
    result.begins_with_work[point]
      == (is_owed_at_first(@scenario, place) or result.predecessors[point].is_empty())
  }

  Order.of_successors(
    places.map(place => points_of(@held_up_by(place, batches), points)),
    places.map(place => is_owed_at_first(@scenario, place)),
    places.map(place => place is :junction(_)),
  )
}

// Whether the order joins each of these places to its successors.
spec fn Unroller.has_all_edges(self, places: [Place], order: Order) -> Bool {
  opaque

  order.successors.size == places.size and every point, place in places {
    @successors(place) returns _ and every later, next in places {
      if @successors(place).has(next) { order.successors[point].has(later) }
    }
  }
}

// The places that wait for this one to close, with no other in between.
fn Unroller.held_up_by(self, place: Place, batches: BatchOrder) -> List<Place> {
  claim every later: Place {
    result.has(later) == (@successors(place).has(later) or batches.joins(@scenario, place, later))
  }

  claim every later in result {
    leads_to(@scenario, place, later) or batches.after(place) == later
  }

  claim @successors(place) returns _

  var later = @successors(place)
  if batches.after(place) is some(next) { later.push(next) }
  for stamp in batches.covering(@scenario, place) { later.push(:window(stamp)) }
  later
}

fn points_of(places: [Place], points: Map<Place, Size>) -> List<Point> {
  claim every place in places { points.get(place) is some(point) and result.has(point) }
  claim every point in result {
    any place in places { points.get(place) == point }
  }

  places.map(place => points[place])
}

// For each of the places, the points that its records can go to. The order is only for the claims.
fn Unroller.routes(
  self,
  places: [Place],
  points: Map<Place, Size>,
  order: Order,
) -> List<List<Route>> {
  proved require every place, point in points { places.get(point) == place }
  proved require @has_all_edges(places, order)
  claim result.size == places.size
  claim every point, routes in result {
    every route in routes {
      order.successors[point].has(route.to)
        and places[route.to] is :stamp(to)
        and is_hop(@scenario, places[point], route.kind, to)
    }
  }

  places.map(place => {
    @hops.of_records(place).map(hop => Route { kind: hop.kind, to: points[:stamp(hop.to)] })
  })
}

// No record ever gets to a tail, so it has no successors. A place that leads to one is
// joined to its ring's junction too, which leads to all that lies past it.
fn Unroller.successors(self, place: Place) -> List<Place> {
  claim every later in result { leads_to(@scenario, place, later) }
  claim every later in result {
    toward_result(@scenario, place) == later
      or later is :junction(_)
      or (later is :stamp(to) and (to.is_tail or is_listed(@scenario, to.batch, 0)))
  }

  claim if toward_result(@scenario, place) is some(next) { result.has(next) }
  claim every hop in @hops.of_records(place) { result.has(:stamp(hop.to)) }

  if toward_result(@scenario, place) is some(next) { return [next] }
  if place is :junction(leader) { return @junctions.waiting_for(leader, @hops) }

  var later = List<Place>()
  for hop in @hops.of_records(place) {
    later.push(:stamp(hop.to))
    if hop.to.is_tail { later.push(@junctions.of_tail(hop.to)) }
  }

  later
}

// The lemmas from here on give the plan's claims, one at a time. Together in `Plan.new`, they'd be
// too much for one search.
proof fn results_have_timestamps(scenario: Scenario, places: [Place]) {
  require every place in places {
    if place is :window(_) | :result(_) {
      any earlier in places { toward_result(scenario, earlier) == place }
    }
  }

  claim have_timestamps(scenario, places)
}

// Whether the order has every edge that leads toward a result or to a higher batch.
spec fn are_joined(scenario: Scenario, places: [Place], batches: BatchOrder, order: Order) -> Bool {
  opaque

  every later, points in order.predecessors {
    every earlier, place in places {
      if places.get(later) is some(next)
          and (toward_result(scenario, place) == next or batches.joins(scenario, place, next)) {
        points.has(earlier)
      }
    }
  }
}

proof fn windows_are_joined(
  scenario: Scenario,
  reached: [Place],
  places: [Place],
  batches: BatchOrder,
  order: Order,
) {
  require have_timestamps(scenario, reached), batches.is_for(scenario, reached)
  require are_the_same(reached, places)
  require are_joined(scenario, places, batches, order)
  claim have_timestamps(scenario, places) and follow_all_covered(scenario, places, order)
}

proof fn only_inputs_come_first(
  unroller: Unroller,
  reached: [Place],
  places: [Place],
  order: Order,
) {
  require every place in reached {
    place is :input(_) or any earlier in reached { unroller.successors(earlier).has(place) }
  }

  require are_the_same(reached, places), unroller.has_all_edges(places, order)
  claim every point, place in places {
    place is :input(_) or not order.predecessors[point].is_empty()
  }

  prove every point, place in places {
    place is :input(_) or any earlier in 0..places.size { order.successors[earlier].has(point) }
  }
}

proof fn results_are_joined(
  scenario: Scenario,
  reached: [Place],
  places: [Place],
  batches: BatchOrder,
  order: Order,
) {
  require every place in reached {
    if toward_result(scenario, place) is some(next) { reached.has(next) }
  }

  require are_the_same(reached, places), order.predecessors.size == places.size
  require are_joined(scenario, places, batches, order)
  claim every point, place in places {
    if toward_result(scenario, place) is some(next) {
      any later in order.successors[point] { places[later] == next }
    }
  }
}

proof fn batches_are_joined(
  scenario: Scenario,
  reached: [Place],
  places: [Place],
  batches: BatchOrder,
  order: Order,
) {
  require every lower in reached {
    every higher in reached { batches.leads_toward(scenario, reached, lower, higher) }
  }

  require are_the_same(reached, places), order.predecessors.size == places.size
  require are_joined(scenario, places, batches, order)
  claim every lower in 0..places.size {
    every higher in 0..places.size {
      if comes_before(scenario, places, lower, higher) {
        any next in order.successors[lower] {
          next == higher or comes_before(scenario, places, next, higher)
        }
      }
    }
  } by {
    if comes_before(scenario, places, lower, higher) {
      prove batches.leads_toward(scenario, reached, places[lower], places[higher])
      if batches.after(places[lower]) is some(place) and places.find(place) is some(next) {
        prove order.predecessors[next].has(lower) and order.successors[lower].has(next)
        prove next == higher or comes_before(scenario, places, next, higher)
      }
    }
  }
}

spec fn are_the_same(reached: [Place], places: [Place]) -> Bool {
  (every place in places { reached.has(place) }) and every place in reached { places.has(place) }
}
