// Groups the operators into rings. Those in a ring all lead to each other, and an operator that's
// on no cycle is a ring by itself.
import graph
import ./scenario { Connection, Scenario }

// For each operator, the one that stands for its ring.
pub fn leaders(scenario: Scenario) -> List<Size> {
  claim result.size == scenario.operators.size
  claim every operator, leader in result {
    any stops: Size { feeds_within(scenario, operator, leader, stops) }
  }

  var sources = List.filled(scenario.operators.size, List<Size>())
  for Connection { from, to, kind } in scenario.connections {
    if kind != :exit { sources[to].push(from) }
  }

  rings = scenario.operator_graph([:plain, :feedback]).strongly_connected_components()
  var found = List.filled_by(scenario.operators.size, operator => Size(operator))
  for leader in 0..found.size {
    if found[leader] != leader { continue }

    // The rings come with no proof, so this finds each member's way to the leader.
    members = graph.reachable([Size(leader)], to => {
      sources[to].filter(from => rings.labels[from] == rings.labels[leader])
    })

    for member in members.keys() { found[member] = leader }
  }

  found
}

// Whether at most `stops` connections lead from one operator to the other, with no exit among them.
pub spec fn feeds_within(scenario: Scenario, from: Size, to: Size, stops: Int) -> Bool {
  decreases stops

  from == to
    or (stops > 0 and any connection in scenario.connections {
      connection.from == from
        and connection.kind != :exit
        and feeds_within(scenario, connection.to, to, stops - 1)
    })
}
