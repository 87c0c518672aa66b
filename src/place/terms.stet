part of place

// The terms that claims use to say which places lead to which. Nothing here runs.

// Whether one of the batch's inputs needs at least this many loops.
pub spec fn is_listed(scenario: Scenario, batch: Int, loop_count: Int) -> Bool {
  any input in scenario.inputs { input.batch == batch and loop_count <= input.loops }
}

// Whether the timestamp is a tail exactly when its loop count isn't listed.
pub spec fn is_well_formed(scenario: Scenario, stamp: Stamp) -> Bool {
  stamp.is_tail == not is_listed(scenario, stamp.batch, stamp.loop_count)
}

// Whether a record that needs this many loops can be at this place. It's never at a tail, which has
// no way out.
pub spec fn can_be_at(scenario: Scenario, place: Place, loops: Int) -> Bool {
  match place {
    :input(index) => scenario.inputs.get(index) is some(input) and loops == input.loops
    :window(_) | :junction(_) => false
    :stamp(stamp) | :result(stamp) =>
      not stamp.is_tail and stamp.loop_count <= loops and is_listed(scenario, stamp.batch, loops)
  }
}

// Whether a connection of this kind leads straight from a place to a timestamp. An input leads to
// its operator's first loop count.
pub spec fn is_hop(scenario: Scenario, from: Place, kind: Kind, to: Stamp) -> Bool {
  match from {
    :input(index) => scenario.inputs.get(index) is some(input)
      and to == Stamp { operator: input.operator, batch: input.batch, loop_count: 0 }
    :window(_) => false
    :stamp(stamp) | :result(stamp) | :junction(stamp) => {
      count = match kind {
        :plain => stamp.loop_count
        :feedback => stamp.loop_count + 1
        :exit => 0
      }

      scenario.connections.has(Connection { from: stamp.operator, to: to.operator, kind })
        and to.batch == stamp.batch
        and to.is_tail == not is_listed(scenario, stamp.batch, count)
        and if to.is_tail { to.loop_count <= count } else { to.loop_count == count }
    }
  }
}

pub spec fn is_next(scenario: Scenario, from: Place, to: Stamp) -> Bool {
  is_hop(scenario, from, :plain, to)
    or is_hop(scenario, from, :feedback, to)
    or is_hop(scenario, from, :exit, to)
}

// Whether connections lead from a place to a timestamp, by way of at most `stops` others.
pub spec fn leads_within(scenario: Scenario, from: Place, to: Stamp, stops: Int) -> Bool {
  decreases stops

  is_next(scenario, from, to)
    or (stops > 0 and any via: Stamp {
      leads_within(scenario, from, via, stops - 1) and is_next(scenario, :stamp(via), to)
    })
}

// Whether the scenario's connections lead from one place to another, or it's a total's timestamp
// and its result, or a running total's timestamp and a batch that covers it. A junction is
// reached and left as its timestamp is.
pub spec fn leads_to(scenario: Scenario, from: Place, to: Place) -> Bool {
  match to {
    :input(_) => false
    :stamp(stamp) => (from is :stamp(lower) and is_lower_batch(scenario, lower, stamp))
      or from == :junction(stamp)
      or any stops: Size { leads_within(scenario, from, stamp, stops) }
    :junction(stamp) => any stops: Size { leads_within(scenario, from, stamp, stops) }
    :window(stamp) => from is :stamp(covered) and is_in_window(scenario, covered, stamp)
    :result(stamp) => from == closing_place(scenario, stamp)
  }
}

// With `last N`, the figure for batch B covers the batches from B - N + 1 to B.
pub spec fn is_in_window(scenario: Scenario, covered: Stamp, stamp: Stamp) -> Bool {
  scenario.coverage(stamp.operator) is some(:last(size))
    and covered.operator == stamp.operator
    and stamp.batch - size + 1 <= covered.batch <= stamp.batch
}

// The same, for the points of a timestamp and a window.
pub spec fn is_covered(scenario: Scenario, places: [Place], point: Int, window: Int) -> Bool {
  places.get(point) is some(:stamp(covered))
    and places.get(window) is some(:window(stamp))
    and is_in_window(scenario, covered, stamp)
}

// Without `last`, a running total's figure covers every lower batch.
pub spec fn is_lower_batch(scenario: Scenario, lower: Stamp, higher: Stamp) -> Bool {
  scenario.coverage(lower.operator) == :all_lower
    and higher.operator == lower.operator
    and lower.batch < higher.batch
}

// The same, for two points.
pub spec fn comes_before(scenario: Scenario, places: [Place], lower: Int, higher: Int) -> Bool {
  places.get(lower) is some(:stamp(one))
    and places.get(higher) is some(:stamp(other))
    and is_lower_batch(scenario, one, other)
}

// Whether each window and result belongs to a listed timestamp of the right kind of total.
pub spec fn have_timestamps(scenario: Scenario, places: [Place]) -> Bool {
  opaque

  every place in places {
    if place is :window(stamp) | :result(stamp) {
      has_result(scenario, stamp)
        and places.has(:stamp(stamp))
        and places.has(closing_place(scenario, stamp))
        and (place is :result(_) or scenario.has_window(stamp.operator))
    }
  }
}
