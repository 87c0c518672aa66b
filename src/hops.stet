// Follows the scenario's connections, one at a time, from timestamp to timestamp.
import ./place { Place, Stamp, has_result, is_hop, is_listed, is_next, is_well_formed }
import ./scenario { Connection, Kind, Scenario }

pub data Hop { kind: Kind, to: Stamp }

pub type Hops {
  pub readonly scenario: read Scenario,
  outgoing: List<List<Connection>>,  // For each operator.
  last_count: Map<Size, Size>,       // For each batch, the last loop count before its tail.
}
  claim every input in @scenario.inputs {
    @last_count.get(input.batch) is some(last) and input.loops <= last
  }
  claim every batch, last in @last_count { is_listed(@scenario, batch, last) }
  claim every operator, connections in @outgoing {
    every connection in connections {
      connection.from == operator and @scenario.connections.has(connection)
    }
  }

pub fn Hops.new(scenario: Scenario) -> Hops {
  claim result.scenario == scenario

  var outgoing = List.filled(scenario.operators.size, List<Connection>())
  for connection in scenario.connections { outgoing[connection.from].push(connection) }

  var last_count = Map<Size, Size>()
  for input in scenario.inputs {
    edit last = last_count.get_or_insert(input.batch, 0)
    last = max(last, input.loops)
  }

  Hops { scenario, outgoing, last_count }
}

// The ways that a record can leave a place.
pub fn Hops.of_records(self, place: Place) -> List<Hop> {
  claim every hop in result { is_hop(@scenario, place, hop.kind, hop.to) }
  claim every hop in result { is_well_formed(@scenario, hop.to) }

  match place {
    :input(index) => {
      input = @scenario.inputs[index]
      first = Stamp { operator: input.operator, batch: input.batch, loop_count: 0 }
      [Hop { kind: :plain, to: first }]
    }
    :window(_) | :junction(_) => []
    :stamp(stamp) if stamp.is_tail or has_result(@scenario, stamp) => []
    :stamp(stamp) | :result(stamp) => @outgoing[stamp.operator].map(connection => {
      Hop { kind: connection.kind, to: @far_end(stamp, connection) }
    })
  }
}

// Where the connections lead from a tail, though no record takes them. For any other timestamp,
// it's empty.
pub fn Hops.of_tail(self, stamp: Stamp) -> List<Stamp> {
  claim every next in result { is_next(@scenario, :stamp(stamp), next) }
  claim every next in result { is_well_formed(@scenario, next) }

  if not stamp.is_tail { return [] }
  @outgoing[stamp.operator].map(connection => @far_end(stamp, connection))
}

// The timestamp at the other end of a connection.
fn Hops.far_end(self, stamp: Stamp, connection: Connection) -> Stamp {
  claim if connection.from == stamp.operator and @scenario.connections.has(connection) {
    is_hop(@scenario, :stamp(stamp), connection.kind, result)
  }

  claim is_well_formed(@scenario, result)

  loop_count = match connection.kind {
    :plain => stamp.loop_count
    :feedback => stamp.loop_count + 1
    :exit => 0
  }

  last = @last_count[stamp.batch]
  Stamp {
    operator: connection.to,
    batch: stamp.batch,
    loop_count: min(loop_count, last + 1),
    is_tail: loop_count > last,
  }
}
