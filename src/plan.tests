import random
import ./model
import ./samples { plan_of, random_connection, random_scenario }

const operators = "worker w\noperator a on w\noperator b on w\noperator c on w\n"

fn Plan.point(self, operator: Size, loop_count: Size) -> Point {
  @places.find(:stamp(Stamp { operator, batch: 1, loop_count })) else panic("no such point")
}

test "a record goes round until its loops are done, and only then takes the exit" {
  plan = plan_of(operators + "connect a to b\nloop b to a\nexit b to c\nbatch 1 into a loops 2")
  expect plan.destinations(plan.point(0, 1), 2) == [plan.point(1, 1)]
  expect plan.destinations(plan.point(1, 1), 2) == [plan.point(0, 2)]
  expect plan.destinations(plan.point(1, 1), 1) == [plan.point(2, 0)]
  expect plan.destinations(plan.point(1, 2), 2) == [plan.point(2, 0)]
}

test "an operator with no loop connection passes every record to its exit" {
  plan = plan_of(operators + "connect a to b\nloop b to a\nexit a to c\nbatch 1 into a loops 2")
  expect plan.destinations(plan.point(0, 1), 2) == [plan.point(1, 1), plan.point(2, 0)]
}

test "a record mustn't be able to come back to the same timestamp" {
  expect plan_of(operators + "connect a to b\nconnect b to a") fails BadDataflow.uncounted_cycle([
    "a", "b",
  ])
  expect plan_of(operators + "connect c to c") fails BadDataflow.uncounted_cycle(["c"])
  expect plan_of(operators + "exit a to b\nloop b to a") fails BadDataflow.exit_on_cycle("a", "b")
}

test "a running total can only follow a loop by way of an exit" {
  dataflow = operators + "running sum on w\nloop a to b\nconnect b to c\n"
  expect plan_of(dataflow + "connect c to sum") fails BadDataflow.running_after_loop("sum")
  expect plan_of(dataflow + "loop a to sum") fails BadDataflow.running_after_loop("sum")
  expect plan_of(dataflow + "loop sum to sum") fails BadDataflow.running_after_loop("sum")
  expect plan_of(dataflow + "exit c to sum\nconnect a to sum") succeeds
  expect plan_of(dataflow + "loop sum to a") succeeds
}

test "exactly the valid dataflows get a plan" (seed: u32) {
  var rng = random.new(seed)
  var scenario = random_scenario(edit rng, has_windows: each(false, true))
  scenario.connections.push_unique(random_connection(edit rng, scenario.operators.size))
  if model.is_valid(scenario) {
    expect Plan.new(scenario) succeeds
  } else {
    expect Plan.new(scenario) fails
    expect Plan.new(scenario, limit: 0) fails BadDataflow
  }
}

test "a scenario is too big exactly when it has more timestamps than the limit" (seed: u32) {
  var rng = random.new(seed)
  scenario = random_scenario(edit rng, has_windows: each(false, true))
  count = model.timestamp_count(scenario)
  expect Plan.new(scenario, limit: count).places.count(place => place is :stamp(_)) == count
  for limit in 0..count { expect Plan.new(scenario, limit) fails TooBig { limit } }
}

test "a point leads to exactly the timestamps and results that its work could reach" (seed: u32) {
  var rng = random.new(seed)
  scenario = random_scenario(edit rng, has_windows: each(false, true))
  plan = Plan.new(scenario)
  for point, place in plan.places {
    if place is :stamp(stamp) and stamp.and_later { continue }
    points = graph.reachable([point], each => copy plan.order.successors[each])
    places = points.map(each => plan.places[each]).filter(each => each is not :input(_))
    spots = model.reach(scenario, [model.spot_of(scenario, place)])
    expect places.all(each => spots.any(spot => model.covers(each, spot)))
    for spot in spots {
      // No record gets to a count such as `3+`, so it has no result.
      is_left_out =
        spot.stage == :result and spot.loop_count > model.highest_loops(scenario, spot.batch)
      expect places.count(each => model.covers(each, spot)) == if is_left_out { 0 } else { 1 }
    }
  }
}
