import graph
import random
import ./model
import ./samples { below, mixes, plan_of, random_connection, random_scenario }
import ./scenario { Connection, Input, Operator }
import ./validity { BadDataflow }

const operators = "worker w\noperator a on w\noperator b on w\noperator c on w\n"

fn Plan.point(self, operator: Size, loop_count: Size) -> Point {
  @places.find(:stamp(Stamp { operator, batch: 1, loop_count })) else panic("no such point")
}

test "a record goes round until its loops are done, and only then takes the exit" {
  plan = plan_of(operators + "connect a to b\nloop b to a\nexit b to c\nbatch 1 into a loops 2")
  expect plan.destinations(plan.point(0, 1), 2) == [plan.point(1, 1)]
  expect plan.destinations(plan.point(1, 1), 2) == [plan.point(0, 2)]
  expect plan.destinations(plan.point(1, 1), 1) == [plan.point(2, 0)]
  expect plan.destinations(plan.point(1, 2), 2) == [plan.point(2, 0)]
}

test "an operator with no loop connection passes every record to its exit" {
  plan = plan_of(operators + "connect a to b\nloop b to a\nexit a to c\nbatch 1 into a loops 2")
  expect plan.destinations(plan.point(0, 1), 2) == [plan.point(1, 1), plan.point(2, 0)]
}

test "a record mustn't be able to come back to the same timestamp" {
  expect plan_of(operators + "connect a to b\nconnect b to a") fails BadDataflow.uncounted_cycle([
    "a", "b",
  ])
  expect plan_of(operators + "connect c to c") fails BadDataflow.uncounted_cycle(["c"])
  expect plan_of(operators + "exit a to b\nloop b to a") fails BadDataflow.exit_on_cycle("a", "b")
}

test "a running total can only follow a loop by way of an exit" {
  dataflow = operators + "running sum on w\nloop a to b\nconnect b to c\n"
  expect plan_of(dataflow + "connect c to sum") fails BadDataflow.running_after_loop("sum")
  expect plan_of(dataflow + "loop a to sum") fails BadDataflow.running_after_loop("sum")
  expect plan_of(dataflow + "loop sum to sum") fails BadDataflow.running_after_loop("sum")
  expect plan_of(dataflow + "exit c to sum\nconnect a to sum") succeeds
  expect plan_of(dataflow + "loop sum to a") succeeds
}

test "exactly the valid dataflows get a plan" (seed: u32) {
  var rng = random.new(seed)
  var scenario = random_scenario(edit rng, each(mixes))
  scenario.connections.push_unique(random_connection(edit rng, scenario.operators.size))
  if model.is_valid(scenario) {
    expect Plan.new(scenario) succeeds
  } else {
    expect Plan.new(scenario) fails
    expect Plan.new(scenario, limit: 0) fails BadDataflow
  }
}

test "a scenario is too big exactly when it has more timestamps than the limit" (seed: u32) {
  var rng = random.new(seed)
  scenario = random_scenario(edit rng, each(mixes))
  count = model.timestamp_count(scenario)
  expect Plan.new(scenario, limit: count).places.count(place => place is :stamp(_)) == count
  for limit in 0..count { expect Plan.new(scenario, limit) fails TooBig { limit } }
}

test "a point leads to exactly the timestamps and results that its work could reach" (seed: u32) {
  var rng = random.new(seed)
  scenario = random_scenario(edit rng, each(mixes))
  plan = Plan.new(scenario)
  for point, place in plan.places {
    if place is :junction(_) or (place is :stamp(stamp) and stamp.is_tail) { continue }
    points = graph.reachable([point], each => copy plan.order.successors[each])
    places =
      points.map(each => plan.places[each]).filter(each => each is not :input(_) | :junction(_))
    spots = model.reach(scenario, [model.spot_of(scenario, place)])
    expect places.all(each => spots.any(spot => model.covers(each, spot)))
    for spot in spots {
      // No record gets to a tail, so it has no result.
      is_left_out =
        spot.stage == :result and spot.loop_count > model.highest_loops(scenario, spot.batch)
      expect places.count(each => model.covers(each, spot)) == if is_left_out { 0 } else { 1 }
    }
  }
}

// Hundreds of operators in a row. Each is joined to the next, and to a few others near it or far
// away, so that there are many loops and much that lies past each. One batch comes into several.
fn long_dataflow(edit rng: random.Rng) -> Scenario {
  size = below(edit rng, 200) + 100
  row = List.filled_by(size, at => Operator { name: "op{at}", worker: 0, ticks_per_record: 1 })
  var connections = List<Connection>()
  var first: Size = 0  // No loop goes back past an exit.
  (exit_chance, spread) = (rng.float() / 10, below(edit rng, size) + 1)
  for from in 0..size - 1 {
    back = Size(max(from - below(edit rng, spread), first))
    ahead = Size(min(from + below(edit rng, spread) + 1, size - 1))
    if rng.chance(0.7) {
      connections.push(Connection { from, to: back, kind: :feedback })
    }

    if rng.chance(0.3) {
      connections.push_unique(Connection { from, to: ahead, kind: :plain })
    }

    is_exit = rng.chance(exit_chance)
    kind: Kind = if is_exit { :exit } else if rng.chance(0.2) { :feedback } else { :plain }
    connections.push_unique(Connection { from, to: from + 1, kind })
    if is_exit { first = from + 1 }
  }

  loops = below(edit rng, 3)
  inputs = List.filled_by(10, at => {
    Input { batch: 1, operator: at * size / 10, tick: 0, records: 1, loops }
  })

  Scenario { workers: ["w"], operators: row, connections, inputs }
}

// Every worker's time and memory depend on this.
test "a plan has a few edges at most for each timestamp and each connection from it" (seed: u32) {
  var rng = random.new(seed)
  scenario = long_dataflow(edit rng)
  plan = Plan.new(scenario)
  var ways_out = List.filled(scenario.operators.size, 0)
  for connection in scenario.connections { ways_out[connection.from] += 1 }
  size = plan.places.sum(place => if place is :stamp(at) { 1 + ways_out[at.operator] } else { 0 })
  expect plan.order.successors.sum(later => later.size) <= scenario.inputs.size + 2 * size
}
