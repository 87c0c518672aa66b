// Unrolls a dataflow's loops into an order of points, one for each input and for each timestamp
// that could reach each operator. Every worker starts with the same plan.
//
// A loop has no bound, so each batch's loop counts are listed one by one only as far as the highest
// that its inputs ask for, and all the later ones share a point. That only limits the detail. Work
// at the last listed count still holds up everything that it could reach by going round again.
import graph { Graph }
import ./order { Order, Point }
import ./scenario { Connection, Kind, Scenario }

// An operator at a timestamp. With `and_later`, it stands for every higher loop count too.
pub data Stamp { operator: Size, batch: Size, loop_count: Size, and_later: Bool = false }

pub type Place = input(Size) | stamp(Stamp)

pub type Plan {
  pub readonly scenario: Scenario,
  pub readonly order: Frozen<Order>,
  pub readonly places: List<Place>,  // What each point stands for.
  routes: List<List<Route>>,
}

data Route { kind: Kind, to: Point }

// Dataflows in which a record could come back to a timestamp, which could then never close.
pub type BadDataflow = uncounted_cycle(List<Text>) | exit_on_cycle(from: Text, to: Text)

pub fn BadDataflow.message(self) -> Text {
  match self {
    :uncounted_cycle(names) => "the cycle through {names.join(", ")} has no loop connection"
    :exit_on_cycle(from, to) => "the exit from {from} to {to} leads back to {from}"
  }
}

pub fn Plan.new(scenario: Scenario) -> Plan {
  check_cycles(scenario)
  unroller = Unroller.new(scenario)
  places = unroller.places_in_order()
  points = positions(places)

  var predecessors = List.filled(places.size, List<Point>())
  for point, place in places {
    for later in unroller.successors(place) { predecessors[points[later]].push(point) }
  }

  var order = Order.new()
  for earlier in predecessors { order.add(earlier) }
  routes = places.map(place => {
    unroller.hops(place).map(hop => Route { kind: hop.kind, to: points[:stamp(hop.to)] })
  })

  Plan { scenario, order: Frozen.of(order), places, routes }
}

// The operator that does the work at a point.
pub fn Plan.operator(self, point: Point) -> Size {
  match @places[point] {
    :input(input) => @scenario.inputs[input].operator
    :stamp(stamp) => stamp.operator
  }
}

pub fn Plan.owner(self, point: Point) -> Size { @scenario.operators[@operator(point)].worker }

// Where copies of a record go from this point, if it needs to go round `loops` times.
pub fn Plan.destinations(self, point: Point, loops: Size) -> List<Point> {
  goes_round = @places[point] is :stamp(stamp)
    and stamp.loop_count < loops
    and @routes[point].any(route => route.kind == :feedback)
  @routes[point].filter(route => is_taken(route.kind, goes_round)).map(route => route.to)
}

table is_taken(kind: Kind, goes_round: Bool) -> Bool {
  :plain    | _     => true
  :feedback | true  => true
  :exit     | false => true
  _         | _     => false
}

fn check_cycles(scenario: Scenario) {
  plain = scenario.connections.filter(connection => connection.kind == :plain)
  _ = operator_graph(scenario, plain).reverse_toposort() catch cycle {
    fail BadDataflow.uncounted_cycle(cycle.nodes.map(node => scenario.operators[node].name))
  }

  components = operator_graph(scenario, scenario.connections).strongly_connected_components()
  for Connection { from, to, kind } in scenario.connections {
    if kind == :exit and components.root_of(from) == components.root_of(to) {
      fail BadDataflow.exit_on_cycle(scenario.operators[from].name, scenario.operators[to].name)
    }
  }
}

fn operator_graph(scenario: Scenario, connections: [Connection]) -> Graph {
  edges = connections.map(connection => (Int(connection.from), Int(connection.to)))
  Graph.from_edges(scenario.operators.size, edges) else panic("connections join known operators")
}

fn positions(places: [Place]) -> Map<Place, Size> {
  var found = Map<Place, Size>()
  for position, place in places { found[place] = position }
  found
}

data Hop { kind: Kind, to: Stamp }

type Unroller {
  scenario: read Scenario,
  outgoing: List<List<Connection>>,  // For each operator.
  last_count: Map<Size, Size>,       // For each batch, the last loop count with its own point.
}

fn Unroller.new(scenario: Scenario) -> Unroller {
  var outgoing = List.filled(scenario.operators.size, List<Connection>())
  for connection in scenario.connections { outgoing[connection.from].push(connection) }

  var last_count = Map<Size, Size>()
  for input in scenario.inputs {
    edit last = last_count.get_or_insert(input.batch, 0)
    last = max(last, input.loops)
  }

  Unroller { scenario, outgoing, last_count }
}

// Every place that an input could lead to, each before its successors.
fn Unroller.places_in_order(self) -> List<Place> {
  inputs = List.filled_by(@scenario.inputs.size, input => Place.input(input))
  places = graph.reachable(inputs, place => @successors(place)).keys()
  found = positions(places)
  flow = Graph.of(places, (edit edges, place) => {
    for later in @successors(place) { edges.add(found[later]) }
  })

  backwards = flow.reverse_toposort() catch _ { panic("every cycle raises the loop count") }
  backwards.reversed().map(position => places[position])
}

// The ways that a record can leave a place.
fn Unroller.hops(self, place: Place) -> List<Hop> {
  match place {
    :input(index) => {
      input = @scenario.inputs[index]
      first = Stamp { operator: input.operator, batch: input.batch, loop_count: 0 }
      [Hop { kind: :plain, to: first }]
    }
    :stamp(stamp) if stamp.and_later => []
    :stamp(stamp) => @outgoing[stamp.operator].map(connection => {
      Hop { kind: connection.kind, to: @after(stamp, connection) }
    })
  }
}

fn Unroller.after(self, stamp: Stamp, connection: Connection) -> Stamp {
  loop_count = match connection.kind {
    :plain => stamp.loop_count
    :feedback => stamp.loop_count + 1
    :exit => 0
  }

  last = @last_count[stamp.batch]
  Stamp {
    operator: connection.to,
    batch: stamp.batch,
    loop_count: min(loop_count, last + 1),
    and_later: loop_count > last,
  }
}

// The shared points for later loop counts would form cycles. No record ever gets to one, so they're
// given no successors, and a place that leads to one is joined to all that lies past it instead.
fn Unroller.successors(self, place: Place) -> List<Place> {
  next = @hops(place).map(hop => hop.to)
  onward = graph.reachable(next, stamp => {
    if not stamp.and_later { return [] }
    @outgoing[stamp.operator].map(connection => @after(stamp, connection))
  })

  onward.map(stamp => Place.stamp(stamp))
}
