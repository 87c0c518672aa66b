part of plan

// These give the plan's claims, one at a time. Together in `Plan.new`, they'd be too much for one
// search. Nothing here runs.

spec fn are_the_same(reached: [Place], places: [Place]) -> Bool {
  (every place in places { reached.has(place) }) and every place in reached { places.has(place) }
}

proof fn only_inputs_come_first(
  unroller: Unroller,
  reached: [Place],
  places: [Place],
  order: Order,
) {
  require every place in reached {
    place is :input(_) or any earlier in reached { unroller.waiting_in_batch(earlier).has(place) }
  }

  require are_the_same(reached, places), unroller.has_all_edges(places, order)
  claim every point, place in places {
    place is :input(_) or not order.predecessors[point].is_empty()
  }

  prove every point, place in places {
    place is :input(_) or any earlier in 0..places.size { order.successors[earlier].has(point) }
  }
}

proof fn results_are_joined(
  scenario: Scenario,
  reached: [Place],
  places: [Place],
  batches: BatchOrder,
  order: Order,
) {
  require every place in reached {
    if toward_result(scenario, place) is some(next) { reached.has(next) }
  }

  require are_the_same(reached, places), order.predecessors.size == places.size
  require are_joined(scenario, places, batches, order)
  claim every point, place in places {
    if toward_result(scenario, place) is some(next) {
      any later in order.successors[point] { places[later] == next }
    }
  }
}

proof fn batches_are_joined(
  scenario: Scenario,
  reached: [Place],
  places: [Place],
  batches: BatchOrder,
  order: Order,
) {
  require every lower in reached {
    every higher in reached { batches.leads_toward(scenario, reached, lower, higher) }
  }

  require are_the_same(reached, places), order.predecessors.size == places.size
  require are_joined(scenario, places, batches, order)
  claim every lower in 0..places.size {
    every higher in 0..places.size {
      if comes_before(scenario, places, lower, higher) {
        any next in order.successors[lower] {
          next == higher or comes_before(scenario, places, next, higher)
        }
      }
    }
  } by {
    if comes_before(scenario, places, lower, higher) {
      prove batches.leads_toward(scenario, reached, places[lower], places[higher])
      if batches.next_batch(places[lower]) is some(place) and places.find(place) is some(next) {
        prove order.predecessors[next].has(lower) and order.successors[lower].has(next)
        prove next == higher or comes_before(scenario, places, next, higher)
      }
    }
  }
}

proof fn windows_are_joined(
  scenario: Scenario,
  reached: [Place],
  places: [Place],
  batches: BatchOrder,
  order: Order,
) {
  require have_timestamps(scenario, reached), batches.knows_every_window(scenario, reached)
  require are_the_same(reached, places)
  require are_joined(scenario, places, batches, order)
  claim have_timestamps(scenario, places) and follow_all_covered(scenario, places, order)
}
