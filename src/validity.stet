// Refuses the dataflows whose timestamps couldn't be put in order.
import ./scenario { Connection, Kind, Scenario }

pub type BadDataflow =
  // With these, a record could come back to a timestamp, which could then never close.
  | uncounted_cycle(List<Text>)
  | exit_on_cycle(from: Text, to: Text)
  // A running total only has loop count 0.
  | running_after_loop(Text)

pub fn BadDataflow.message(self) -> Text {
  match self {
    :uncounted_cycle(names) => "the cycle through {names.join(", ")} has no loop connection"
    :exit_on_cycle(from, to) => "the exit from {from} to {to} leads back to {from}"
    :running_after_loop(name) => "a loop leads to the running total {name} with no exit on the way"
  }
}

// Fails with the first fault that it finds.
pub fn check(scenario: Scenario) {
  check_cycles(scenario)
  check_running_totals(scenario)
}

fn check_cycles(scenario: Scenario) {
  _ = scenario.operator_graph([:plain]).reverse_toposort() catch cycle {
    fail BadDataflow.uncounted_cycle(cycle.nodes.map(node => scenario.operators[node].name))
  }

  components = scenario.operator_graph(Kind.all).strongly_connected_components()
  for Connection { from, to, kind } in scenario.connections {
    if kind == :exit and components.root_of(from) == components.root_of(to) {
      fail BadDataflow.exit_on_cycle(scenario.operators[from].name, scenario.operators[to].name)
    }
  }
}

fn check_running_totals(scenario: Scenario) {
  loops = scenario.connections.filter(connection => connection.kind == :feedback)

  // allow(slow-guard): it looks through the loops once.
  is_after_loop =
    scenario.operator_graph([:plain]).reached(loops.map(connection => Int(connection.to)))
  for index, operator in scenario.operators {
    if operator.role is :running(_) and is_after_loop[index] {
      fail BadDataflow.running_after_loop(operator.name)
    }
  }
}
