// Counts the timestamps that a scenario's plan would list, without listing them. It takes one loop
// count of one batch at a time and stops at the limit, so its time and memory don't grow with
// how far over the limit a scenario is.
import graph { Graph }
import ./scenario { Kind, Scenario }

pub fn are_more_than(limit: Size, scenario: Scenario) -> Bool {
  var batches = Map<Size, Batch>()
  for input in scenario.inputs {
    edit batch = batches.get_or_insert(input.batch, Batch {})
    batch.starts.push(u32(input.operator))
    batch.last_count = max(batch.last_count, input.loops)
    if batches.size > limit { return true }  // Each has at least one timestamp.
  }

  var counter = Counter.new(scenario, limit)
  for _, batch in batches {
    counter.add_batch(batch)
    if counter.is_over() { return true }
  }

  false
}

// The operators that a batch comes into, and the last loop count that has its own timestamps.
data Batch { starts: List<u32> = [], last_count: Size = 0 }

type Counter {
  limit: Size,
  total: Int = 0,
  search: Search,

  // The operators, joined by some kinds of connection.
  all: Graph,
  plain: Graph,
  loops: Graph,
  exits: Graph,
  all_but_exits: Graph,
}

fn Counter.new(scenario: Scenario, limit: Size) -> Counter {
  Counter {
    limit,
    search: Search { is_found: List.filled(scenario.operators.size, false) },
    all: scenario.operator_graph(Kind.all),
    plain: scenario.operator_graph([:plain]),
    loops: scenario.operator_graph([:feedback]),
    exits: scenario.operator_graph([:exit]),
    all_but_exits: scenario.operator_graph([:plain, :feedback]),
  }
}

fn Counter.is_over(self) -> Bool { @total > @limit }

fn Counter.add_batch(edit self, batch: Batch) {
  // Count 0 begins at the inputs, and past each exit that the batch can get to at any count.
  reached = @search.reach(@all, batch.starts)
  var entries = batch.starts + @search.step(@exits, reached)
  for _ in 0..=batch.last_count {
    operators = @search.reach(@plain, entries)
    @total += operators.size
    entries = @search.step(@loops, operators)
    if entries.is_empty() or @is_over() { return }
  }

  // Each operator that a higher count could reach has a tail.
  @total += @search.reach(@all_but_exits, entries).size
}

// There may be a million searches, so they share their flags, which are all false between them.
// Each then only takes time for the operators that it finds.
type Search { is_found: List<Bool> }

// The operators that are one connection on from the starts, once each.
fn Search.step(edit self, connections: Graph, starts: [u32]) -> List<u32> {
  var found = List<u32>()
  for start in starts { @add_new(connections.successors(start), edit found) }
  for operator in found { @is_found[operator] = false }
  found
}

// The operators at the starts and all that the connections lead to, once each.
fn Search.reach(edit self, connections: Graph, starts: [u32]) -> List<u32> {
  var found = List<u32>(), next = 0
  @add_new(starts, edit found)
  while next < found.size {
    @add_new(connections.successors(found[next]), edit found)
    next += 1
  }

  for operator in found { @is_found[operator] = false }
  found
}

fn Search.add_new(edit self, operators: [u32], edit found: List<u32>) {
  for operator in operators {
    if @is_found[operator] { continue }
    @is_found[operator] = true
    found.push(operator)
  }
}
