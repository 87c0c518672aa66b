// Groups the operators into rings. Those in a ring all lead to each other, and an operator that's
// on no cycle is a ring by itself.
import graph
import ./scenario { Connection, Scenario }

// Only the proofs use this, and it limits no scenario. Their terms for "leads to" count the stops
// on the way. A search finds each way in a list, and no list is longer than this, so it's always
// enough. Two such ways joined still have few enough stops to fit in a Size.
pub const max_stops = 1 << 48

// For each operator, the one that stands for its ring.
pub fn leaders(scenario: Scenario) -> List<Size> {
  claim result.size == scenario.operators.size
  claim every operator, leader in result { feeds_within(scenario, operator, leader, max_stops) }

  rings = Rings.new(scenario)
  var found = List.filled_by(scenario.operators.size, operator => Size(operator))
  for leader in 0..found.size {
    invariant every operator, other in found { feeds_within(scenario, operator, other, max_stops) }

    if found[leader] != leader { continue }
    for member in rings.members(leader) { found[member] = leader }
  }

  found
}

type Rings {
  scenario: read Scenario,
  sources: List<List<Size>>,  // For each operator, those in its own ring that feed it.
}
  claim every to, earlier in @sources {
    every from in earlier { feeds(@scenario, from, to) }
  }

fn Rings.new(scenario: Scenario) -> Rings {
  claim result.scenario == scenario

  labels = scenario.operator_graph([:plain, :feedback]).strongly_connected_components().labels
  var sources = List.filled(scenario.operators.size, List<Size>())
  for Connection { from, to, kind } in scenario.connections {
    if kind != :exit and labels[from] == labels[to] { sources[to].push(from) }
  }

  Rings { scenario, sources }
}

// The library's components come with no proof, so this finds each member's way to the leader.
fn Rings.members(self, leader: Size) -> List<Size> {
  claim every member in result { feeds_within(@scenario, member, leader, max_stops) }

  found = graph.reachable([leader], to => @sources_of(to)).keys()
  prove every at, member in found { feeds_within(@scenario, member, leader, max_stops) } by {
    search_feeds(@scenario, leader, found, at, max_stops)
  }

  found
}

fn Rings.sources_of(self, to: Size) -> List<Size> {
  claim every from in result { feeds(@scenario, from, to) }

  copy @sources[to]
}

// Whether a connection other than an exit leads from one operator to the other.
pub spec fn feeds(scenario: Scenario, from: Size, to: Size) -> Bool {
  scenario.connections.has(Connection { from, to, kind: :plain })
    or scenario.connections.has(Connection { from, to, kind: :feedback })
}

// The same, for a way that has at most `stops` connections.
pub spec fn feeds_within(scenario: Scenario, from: Size, to: Size, stops: Int) -> Bool {
  decreases stops

  from == to
    or (stops > 0 and any via: Size {
      feeds(scenario, from, via) and feeds_within(scenario, via, to, stops - 1)
    })
}

proof fn search_feeds(scenario: Scenario, leader: Size, found: [Size], at: Int, stops: Int) {
  require every position, operator in found {
    operator == leader or any earlier in 0..position { feeds(scenario, operator, found[earlier]) }
  }

  require 0 <= at < found.size, at <= stops
  decreases at
  claim feeds_within(scenario, found[at], leader, stops)

  prove every earlier in 0..at { feeds_within(scenario, found[earlier], leader, stops - 1) } by {
    search_feeds(scenario, leader, found, earlier, stops - 1)
  }
}
