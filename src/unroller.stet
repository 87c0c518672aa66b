// Unrolls a dataflow's loops: finds the places that its batches could reach, and which of those
// wait for which.
//
// A timestamp waits for each place that has a hop to it. Some waits have no hop: a result waits for
// its timestamp, what lies past a tail waits for a junction, and a running total's batch waits for
// the lower ones that it covers.
import graph
import ./batch_order { BatchOrder }
import ./hops { Hops }
import ./junctions { Junctions }
import ./order { Order, Point }
import ./place {
  Place, have_timestamps, is_hop, is_listed, is_owed_at_first, leads_to, toward_result,
}
import ./scenario { Kind, Scenario }

// A way that records can go from a point.
pub data Route { kind: Kind, to: Point }

pub type Unroller {
  pub readonly scenario: read Scenario,
  pub readonly hops: Hops,
  junctions: Junctions,
}
  claim @hops.scenario == @scenario and @junctions.scenario == @scenario

pub fn Unroller.new(scenario: Scenario) -> Unroller {
  claim result.scenario == scenario

  Unroller { scenario, hops: Hops.new(scenario), junctions: Junctions.new(scenario) }
}

// Every place that an input could lead to.
pub fn Unroller.reached(self) -> List<Place> {
  claim result.all_distinct(place => place)
  claim every place in result {
    (place is :input(input) and input < @scenario.inputs.size)
      or any earlier in result { @waiting_in_batch(earlier).has(place) }
  }

  claim every place in result {
    every later in @waiting_in_batch(place) { result.has(later) }
  }

  claim have_timestamps(@scenario, result)

  inputs = List.filled_by(@scenario.inputs.size, input => Place.input(input))
  places = graph.reachable(inputs, place => @waiting_in_batch(place)).keys()
  proof results_have_timestamps(@scenario, places)
  places
}

// The places of the same batch that wait for this one to close, with no other in between.
pub fn Unroller.waiting_in_batch(self, place: Place) -> List<Place> {
  claim every later in result { leads_to(@scenario, place, later) }
  claim every later in result {
    toward_result(@scenario, place) == later
      or later is :junction(_)
      or (later is :stamp(to) and (to.is_tail or is_listed(@scenario, to.batch, 0)))
  }

  claim if toward_result(@scenario, place) is some(next) { result.has(next) }
  claim every hop in @hops.of_records(place) { result.has(:stamp(hop.to)) }

  if toward_result(@scenario, place) is some(next) { return [next] }
  if place is :junction(leader) { return @junctions.waiting_for(leader, @hops) }

  var later = List<Place>()
  for hop in @hops.of_records(place) {
    later.push(:stamp(hop.to))
    if hop.to.is_tail { later.push(@junctions.of_tail(hop.to)) }
  }

  later
}

// Those, and the places of a running total's higher batches that wait for it.
pub fn Unroller.waiting_in_any_batch(self, place: Place, batches: BatchOrder) -> List<Place> {
  claim every later: Place {
    result.has(later)
      == (@waiting_in_batch(place).has(later) or batches.joins(@scenario, place, later))
  }

  claim every later in result {
    leads_to(@scenario, place, later) or batches.next_batch(place) == later
  }

  claim @waiting_in_batch(place) returns _

  var later = @waiting_in_batch(place)
  if batches.next_batch(place) is some(next) { later.push(next) }
  for stamp in batches.covering(@scenario, place) { later.push(:window(stamp)) }
  later
}

// Joins each of the places to those that wait for it.
pub fn Unroller.order(
  self,
  places: [Place],
  points: Map<Place, Size>,
  batches: BatchOrder,
) -> Order {
  proved require every place, point in points { places.get(point) == place }
  proved require places.all_distinct(place => place)
  claim result.predecessors.size == places.size
  claim every earlier in result.predecessors { earlier.all_distinct(point => point) }
  claim every point, place in places {
    every earlier in result.predecessors[point] {
      leads_to(@scenario, places[earlier], place) or batches.next_batch(places[earlier]) == place
    }
  }

  claim are_joined(@scenario, places, batches, result)
  claim @has_all_edges(places, result)

  claim every point, place in places {
    result.begins_with_work[point]
      == (is_owed_at_first(@scenario, place) or result.predecessors[point].is_empty())
  }

  Order.of_successors(
    places.map(place => points_of(@waiting_in_any_batch(place, batches), points)),
    places.map(place => is_owed_at_first(@scenario, place)),
    places.map(place => place is :junction(_)),
  )
}

fn points_of(places: [Place], points: Map<Place, Size>) -> List<Point> {
  claim every place in places { points.get(place) is some(point) and result.has(point) }
  claim every point in result {
    any place in places { points.get(place) == point }
  }

  places.map(place => points[place])
}

// For each of the places, the points that its records can go to. The order is only for the claims.
pub fn Unroller.routes(
  self,
  places: [Place],
  points: Map<Place, Size>,
  order: Order,
) -> List<List<Route>> {
  proved require every place, point in points { places.get(point) == place }
  proved require @has_all_edges(places, order)
  claim result.size == places.size
  claim every point, routes in result {
    every route in routes {
      order.successors[point].has(route.to)
        and places[route.to] is :stamp(to)
        and is_hop(@scenario, places[point], route.kind, to)
    }
  }

  places.map(place => {
    @hops.of_records(place).map(hop => Route { kind: hop.kind, to: points[:stamp(hop.to)] })
  })
}

// Whether the order joins each of these places to those that wait for it in its batch.
pub spec fn Unroller.has_all_edges(self, places: [Place], order: Order) -> Bool {
  opaque

  order.successors.size == places.size and every point, place in places {
    @waiting_in_batch(place) returns _ and every later, next in places {
      if @waiting_in_batch(place).has(next) { order.successors[point].has(later) }
    }
  }
}

// Whether the order has every edge that leads toward a result or to a higher batch.
pub spec fn are_joined(
  scenario: Scenario,
  places: [Place],
  batches: BatchOrder,
  order: Order,
) -> Bool {
  opaque

  every later, points in order.predecessors {
    every earlier, place in places {
      if places.get(later) is some(next)
          and (toward_result(scenario, place) == next or batches.joins(scenario, place, next)) {
        points.has(earlier)
      }
    }
  }
}

proof fn results_have_timestamps(scenario: Scenario, places: [Place]) {
  require every place in places {
    if place is :window(_) | :result(_) {
      any earlier in places { toward_result(scenario, earlier) == place }
    }
  }

  claim have_timestamps(scenario, places)
}
