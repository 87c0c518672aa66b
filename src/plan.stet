// Unrolls a dataflow's loops into an order of points, one for each input and for each timestamp
// that could reach each operator. Every worker starts with the same plan.
//
// A loop has no bound, so each batch's loop counts are listed one by one only as far as the highest
// that its inputs ask for, and all the later ones share a point. That only limits the detail. Work
// at the last listed count still holds up everything that it could reach by going round again.
import graph { Graph }
import ./order { Order, Point }
import ./scenario { Connection, Kind, Scenario }

// An operator at a timestamp. With `and_later`, it stands for every higher loop count too.
pub data Stamp { operator: Size, batch: Size, loop_count: Size, and_later: Bool = false }

pub type Place = input(Size) | stamp(Stamp)

pub type Plan {
  pub readonly scenario: Scenario,
  pub readonly order: Frozen<Order>,
  pub readonly places: List<Place>,  // What each point stands for.
  routes: List<List<Route>>,
}
  claim @places.size == @order.predecessors.size and @routes.size == @places.size
  // A tracker takes each point that has no predecessors for an input.
  claim every point, place in @places {
    @order.predecessors[point].is_empty() == (place is :input(_))
  }
  claim every point, routes in @routes {
    every route in routes {
      @order.successors[point].has(route.to)
        and @places[route.to] is :stamp(to)
        and keeps_count(@scenario, @places[point], route.kind, to)
    }
  }

data Route { kind: Kind, to: Point }

// Whether one of the batch's inputs needs at least this many loops.
pub spec fn is_listed(scenario: Scenario, batch: Int, loop_count: Int) -> Bool {
  any input in scenario.inputs { input.batch == batch and loop_count <= input.loops }
}

// A record that goes this way stays in its batch, and gets its exact loop count if that's listed.
spec fn keeps_count(scenario: Scenario, from: Place, kind: Kind, to: Stamp) -> Bool {
  match from {
    :input(index) => scenario.inputs.get(index) is some(input)
      and to.batch == input.batch
      and to.loop_count == 0
      and not to.and_later
    :stamp(stamp) => {
      count = match kind {
        :plain => stamp.loop_count
        :feedback => stamp.loop_count + 1
        :exit => 0
      }

      to.batch == stamp.batch
        and (not is_listed(scenario, stamp.batch, count)
          or (to.loop_count == count and not to.and_later))
    }
  }
}

// Whether a record that needs this many loops can be at this point. It's never at a shared point
// such as `3+`, which has no way out.
pub spec fn Plan.can_hold(self, point: Int, loops: Int) -> Bool {
  place = @places.get(point) else return false
  match place {
    :input(index) => @scenario.inputs.get(index) is some(input) and loops == input.loops
    :stamp(stamp) =>
      not stamp.and_later and stamp.loop_count <= loops and is_listed(@scenario, stamp.batch, loops)
  }
}

// Dataflows in which a record could come back to a timestamp, which could then never close.
pub type BadDataflow = uncounted_cycle(List<Text>) | exit_on_cycle(from: Text, to: Text)

pub fn BadDataflow.message(self) -> Text {
  match self {
    :uncounted_cycle(names) => "the cycle through {names.join(", ")} has no loop connection"
    :exit_on_cycle(from, to) => "the exit from {from} to {to} leads back to {from}"
  }
}

pub fn Plan.new(scenario: Scenario) -> Plan {
  claim if succeeds { result.scenario == scenario }

  check_cycles(scenario)
  unroller = Unroller.new(scenario)
  places = unroller.places_in_order()
  points = positions(places)
  order = unroller.order(places, points)
  prove every point, place in places {
    place is :input(_) or any earlier in 0..places.size { order.predecessors[point].has(earlier) }
  }

  prove every point, place in places {
    every earlier in order.predecessors[point] {
      unroller.successors(places[earlier]).has(place) and place is :stamp(_)
    }
  }

  routes = places.map(place => {
    unroller.hops(place).map(hop => Route { kind: hop.kind, to: points[:stamp(hop.to)] })
  })

  Plan { scenario, order: Frozen.of(order), places, routes }
}

// The operator that does the work at a point.
pub fn Plan.operator(self, point: Point) -> Size {
  match @places[point] {
    :input(input) => @scenario.inputs[input].operator
    :stamp(stamp) => stamp.operator
  }
}

pub fn Plan.owner(self, point: Point) -> Size { @scenario.operators[@operator(point)].worker }

// Where copies of a record go from this point, if it needs to go round `loops` times.
pub fn Plan.destinations(self, point: Point, loops: Size) -> List<Point> {
  claim every to in result { @order.successors[point].has(to) }
  claim if @can_hold(point, loops) {
    every to in result { @can_hold(to, loops) }
  }

  goes_round = @places[point] is :stamp(stamp)
    and stamp.loop_count < loops
    and @routes[point].any(route => route.kind == :feedback)
  @routes[point].filter(route => is_taken(route.kind, goes_round)).map(route => route.to)
}

table is_taken(kind: Kind, goes_round: Bool) -> Bool {
  :plain    | _     => true
  :feedback | true  => true
  :exit     | false => true
  _         | _     => false
}

fn check_cycles(scenario: Scenario) {
  plain = scenario.connections.filter(connection => connection.kind == :plain)
  _ = operator_graph(scenario, plain).reverse_toposort() catch cycle {
    fail BadDataflow.uncounted_cycle(cycle.nodes.map(node => scenario.operators[node].name))
  }

  components = operator_graph(scenario, scenario.connections).strongly_connected_components()
  for Connection { from, to, kind } in scenario.connections {
    if kind == :exit and components.root_of(from) == components.root_of(to) {
      fail BadDataflow.exit_on_cycle(scenario.operators[from].name, scenario.operators[to].name)
    }
  }
}

fn operator_graph(scenario: Scenario, connections: [Connection]) -> Graph {
  edges = connections.map(connection => (Int(connection.from), Int(connection.to)))
  Graph.from_edges(scenario.operators.size, edges) else panic("connections join known operators")
}

fn positions(places: [Place]) -> Map<Place, Size> {
  claim every place, position in result { places.get(position) == place }

  var found = Map<Place, Size>()
  for position, place in places { found[place] = position }
  found
}

data Hop { kind: Kind, to: Stamp }

type Unroller {
  scenario: read Scenario,
  outgoing: List<List<Connection>>,  // For each operator.
  last_count: Map<Size, Size>,       // For each batch, the last loop count with its own point.
}
  claim every input in @scenario.inputs {
    @last_count.get(input.batch) is some(last) and input.loops <= last
  }

fn Unroller.new(scenario: Scenario) -> Unroller {
  claim result.scenario == scenario

  var outgoing = List.filled(scenario.operators.size, List<Connection>())
  for connection in scenario.connections { outgoing[connection.from].push(connection) }

  var last_count = Map<Size, Size>()
  for input in scenario.inputs {
    edit last = last_count.get_or_insert(input.batch, 0)
    last = max(last, input.loops)
  }

  Unroller { scenario, outgoing, last_count }
}

// Every place that an input could lead to, each before its successors.
fn Unroller.places_in_order(self) -> List<Place> {
  claim result.all_distinct(place => place)
  claim every place in result {
    place is :input(_) or any earlier in result { @successors(earlier).has(place) }
  }

  inputs = List.filled_by(@scenario.inputs.size, input => Place.input(input))
  places = graph.reachable(inputs, place => @successors(place)).keys()
  found = positions(places)
  flow = Graph.of(places, (edit edges, place) => {
    for later in @successors(place) { edges.add(found[later]) }
  })

  backwards = flow.reverse_toposort() catch _ { panic("every cycle raises the loop count") }
  proof pigeonhole(range_list(0, places.size), position => u32.wrap(position), backwards)
  backwards.reversed().map(position => places[position])
}

fn Unroller.order(self, places: [Place], points: Map<Place, Size>) -> Order {
  proved require every place, point in points { places.get(point) == place }
  proved require places.all_distinct(place => place)
  claim result.predecessors.size == places.size
  claim every earlier in 0..places.size {
    every later in 0..places.size {
      result.predecessors[later].has(earlier) == @successors(places[earlier]).has(places[later])
    }
  }

  Order.of_successors(places.map(place => points_of(@successors(place), points)))
}

fn points_of(places: [Place], points: Map<Place, Size>) -> List<Point> {
  claim every place in places { points.get(place) is some(point) and result.has(point) }
  claim every point in result {
    any place in places { points.get(place) == point }
  }

  places.map(place => points[place])
}

// The ways that a record can leave a place.
fn Unroller.hops(self, place: Place) -> List<Hop> {
  claim every hop in result { keeps_count(@scenario, place, hop.kind, hop.to) }

  match place {
    :input(index) => {
      input = @scenario.inputs[index]
      first = Stamp { operator: input.operator, batch: input.batch, loop_count: 0 }
      [Hop { kind: :plain, to: first }]
    }
    :stamp(stamp) if stamp.and_later => []
    :stamp(stamp) => @outgoing[stamp.operator].map(connection => {
      Hop { kind: connection.kind, to: @after(stamp, connection) }
    })
  }
}

fn Unroller.after(self, stamp: Stamp, connection: Connection) -> Stamp {
  loop_count = match connection.kind {
    :plain => stamp.loop_count
    :feedback => stamp.loop_count + 1
    :exit => 0
  }

  last = @last_count[stamp.batch]
  Stamp {
    operator: connection.to,
    batch: stamp.batch,
    loop_count: min(loop_count, last + 1),
    and_later: loop_count > last,
  }
}

// The shared points for later loop counts would form cycles. No record ever gets to one, so they're
// given no successors, and a place that leads to one is joined to all that lies past it instead.
fn Unroller.successors(self, place: Place) -> List<Place> {
  claim every later in result { later is :stamp(_) }
  claim every hop in @hops(place) { result.has(:stamp(hop.to)) }

  next = @hops(place).map(hop => hop.to)
  onward = graph.reachable(next, stamp => {
    if not stamp.and_later { return [] }
    @outgoing[stamp.operator].map(connection => @after(stamp, connection))
  })

  onward.map(stamp => Place.stamp(stamp))
}
