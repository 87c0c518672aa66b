// Scenarios that several modules' tests share.
import random
import ./parser
import ./plan { Plan }
import ./scenario { Broken, Connection, Input, Kind, Links, Operator, Outage, Role, Scenario }
import ./model

pub fn plan_of(text: Str) -> Plan { Plan.new(parser.parse(text)) }

// Copies multiply each time round a loop that forks, so this limits how many records a run handles.
const max_handled = 400

// What a random scenario is drawn from.
pub data Mix {
  most_workers: Size,
  fewest_operators: Size,
  most_operators: Size,
  no_totals_chance: F64,  // That all of a scenario's operators are ordinary.
  last_chance: F64,       // That an operator is a running total with `last`.
  fewest_inputs: Size,
  most_inputs: Size,
  batches: Size,
  input_ticks: List<Size>,
  empty_chance: F64,  // That an input has no records.
  most_loops: Size,
}

// Many operators and long loops.
const without_windows = Mix {
  most_workers: 4,
  fewest_operators: 1,
  most_operators: 8,
  no_totals_chance: 1.0 / 3.0,
  last_chance: 0.0,
  fewest_inputs: 1,
  most_inputs: 6,
  batches: 3,
  input_ticks: List.filled_by(20, tick => Size(tick)),
  empty_chance: 0.25,
  most_loops: 6,
}

// More batches than a window covers, with gaps, and many that are empty and come at the same tick,
// so that they close together in any order.
const with_windows = Mix {
  most_workers: 3,
  fewest_operators: 2,
  most_operators: 6,
  no_totals_chance: 0.0,
  last_chance: 0.4,
  fewest_inputs: 3,
  most_inputs: 8,
  batches: 7,
  input_ticks: [0, 10, 20],
  empty_chance: 0.4,
  most_loops: 2,
}

pub const mixes: List<Mix> = [without_windows, with_windows]

// Operators that are joined in any valid way that isn't too much work. It has perfect links and no
// outages.
pub fn random_scenario(edit rng: random.Rng, mix: Mix) -> Scenario {
  workers = List.filled_by(between(edit rng, 1, mix.most_workers), worker => "w{worker}")
  roles = [Role.ordinary, :total, :running(:all_lower)]
  role_count = if rng.chance(mix.no_totals_chance) { 1 } else { roles.size }
  operator_count = between(edit rng, mix.fewest_operators, mix.most_operators)
  operators = List.filled_by(operator_count, operator => Operator {
    name: "op{operator}",
    worker: below(edit rng, workers.size),
    ticks_per_record: between(edit rng, 1, 3),
    role: if rng.chance(mix.last_chance) {
      :running(:last(between(edit rng, 1, 4)))
    } else {
      roles[below(edit rng, role_count)]
    },
  })

  // Inputs often come into the same operator, so that several batches take the same path.
  entrance = below(edit rng, operators.size)
  inputs = List.filled_by(between(edit rng, mix.fewest_inputs, mix.most_inputs), _ => Input {
    batch: below(edit rng, mix.batches),
    operator: if rng.chance(0.5) { entrance } else { below(edit rng, operators.size) },
    tick: mix.input_ticks[below(edit rng, mix.input_ticks.size)],
    records: if rng.chance(mix.empty_chance) { 0 } else { between(edit rng, 1, 3) },
    loops: between(edit rng, 0, mix.most_loops),
  })

  connected(Scenario { workers, operators, inputs }, entrance, edit rng)
}

fn connected(take scenario: Scenario, entrance: Size, edit rng: random.Rng) -> Scenario {
  for _ in 0..below(edit rng, 4 * scenario.operators.size + 1) {
    var connection = random_connection(edit rng, scenario.operators.size)

    // Carrying on from the entrance, and then from the last connection, makes for long paths.
    if rng.chance(0.5) {
      connection.from = scenario.connections.last()?.to else entrance
    }

    if scenario.connections.has(connection) { continue }
    scenario.connections.push(connection)
    if not model.is_valid(scenario) or model.results(scenario).values().sum() > max_handled {
      _ = scenario.connections.pop()
    }
  }

  scenario
}

pub fn random_connection(edit rng: random.Rng, operator_count: Size) -> Connection {
  Connection {
    from: below(edit rng, operator_count),
    to: below(edit rng, operator_count),
    kind: Kind.all[below(edit rng, Kind.all.size)],
  }
}

// A random scenario with bad links and some outages. Unless `all_recover`, half of those never end.
pub fn faulty_scenario(edit rng: random.Rng, mix: Mix, all_recover: Bool) -> Scenario {
  var scenario = random_scenario(edit rng, mix)
  scenario.links = Links {
    loss_percent: below(edit rng, 60),
    repeat_percent: below(edit rng, 60),
    delay: below(edit rng, 3) + 1,
    jitter: below(edit rng, 8),
  }

  for _ in 0..below(edit rng, 4) {
    one = below(edit rng, scenario.workers.size)
    other = below(edit rng, scenario.workers.size)
    broken: Broken = if one == other or rng.chance(0.4) { :worker(one) } else { :link(one, other) }
    from = below(edit rng, 40)
    until: Size? = if all_recover or rng.chance(0.5) {
      from + below(edit rng, 60) + 1
    } else {
      none
    }

    scenario.outages.push(Outage { broken, from, until })
  }

  scenario
}

// Slow operators, with many short outages that often overlap, touch or hit the same record.
pub fn interrupted_scenario(edit rng: random.Rng, mix: Mix) -> Scenario {
  var scenario = faulty_scenario(edit rng, mix, all_recover: false)
  for edit operator in scenario.operators { operator.ticks_per_record = below(edit rng, 12) + 1 }
  for _ in 0..below(edit rng, 20) {
    worker = below(edit rng, scenario.workers.size)
    from = below(edit rng, 80)
    until = from + below(edit rng, 8) + 1
    scenario.outages.push(Outage { broken: :worker(worker), from, until })
  }

  scenario
}

// Records go from one worker to another, and perhaps a third listens. The link or one of its ends
// fails again and again, to a rhythm of up to three beats. Its good spells are about as long as it
// takes to ask what's missing and send it, so that they often end partway through that.
pub fn flapping_scenario(edit rng: random.Rng, records: Size, outages: Size) -> Scenario {
  var scenario = parser.parse("""
    worker a
    worker b
    operator x on a
    operator y on b
    connect x to y
    batch 1 into x records {records}
    """)
  if rng.chance(0.3) { scenario.workers.push("c") }
  scenario.links = Links { delay: below(edit rng, 3) + 1, jitter: below(edit rng, 4) / 3 }
  round_trip = Size(2 * scenario.links.longest_delay())
  broken = [Broken.worker(1), :link(0, 1), :worker(0)][below(edit rng, 5) / 2]
  beats = List.filled_by(below(edit rng, 3) + 1, _ => {
    (below(edit rng, 2 * round_trip) + 1, below(edit rng, 2 * round_trip) + 1)
  })

  var tick: Size = 0
  for at in 0..outages {
    (good, bad) = beats[at % beats.size]
    scenario.outages.push(Outage { broken, from: tick + good, until: tick + good + bad })
    tick += good + bad
  }

  scenario
}

pub fn below(edit rng: random.Rng, limit: Size) -> Size { Size(rng.below(limit)) }

fn between(edit rng: random.Rng, low: Size, high: Size) -> Size { Size(rng.between(low, high)) }

// A shape that the samples seldom had would go untested, and nothing else would say so.
test "the samples often have each of the shapes that are easy to get wrong" {
  var rng = random.new(1), seen = Map<Text, Int>()
  for _ in 0..200 {
    scenario = random_scenario(edit rng, without_windows)
    spots = model.results(scenario).keys()
    used = scenario.connections.filter(connection => {
      spots.any(spot => spot.operator == connection.from)
    })

    exits = used.filter(connection => connection.kind == :exit)
    plain = used.filter(connection => connection.kind == :plain)
    if exits.any(one => exits.any(other => one.to == other.from)) { seen.increment("two exits") }
    if exits.any(exit => exit.to < exit.from) { seen.increment("a backward exit") }
    if plain.any(each => each.to < each.from) { seen.increment("a backward connection") }
    if spots.any(spot => spot.loop_count > 2) { seen.increment("more than two loops") }

    sent = spots.filter(spot => spot.stage == :result)
    if sent.any(spot => spot.loop_count > 0) { seen.increment("a total in a loop") }
    if used.any(each => [each.from, each.to].all(end => sent.any(spot => spot.operator == end))) {
      seen.increment("a total of totals")
    }

    running = model.running_spots(scenario)
    if running.any(lower => running.any(higher => {
      model.is_lower(lower, higher) and used.any(each => each.from == higher.operator)
    })) {
      seen.increment("a running total that passes on several batches")
    }
  }

  expect seen.size == 7 and seen.all((_, count) => count >= 20)
}

test "the samples with windows often have each of the shapes that are easy to get wrong" {
  var rng = random.new(1), seen = Map<Text, Int>()
  for _ in 0..200 {
    scenario = random_scenario(edit rng, with_windows)
    running = model.running_spots(scenario)
    for from in [true, false] {
      if scenario.connections.any(connection => {
        scenario.has_window(connection.to)
          and running.any(spot => spot.operator == connection.from)
          and scenario.has_window(connection.from) == from
      }) {
        seen.increment(if from { "a window of windows" } else { "a window of a total so far" })
      }
    }

    if running.any(low => running.any(middle => running.any(high => {
      model.is_counted(scenario, low, middle)
        and model.is_counted(scenario, middle, high)
        and not model.is_counted(scenario, low, high)
    }))) {
      seen.increment("a window that covers a batch, but not all that that one covers")
    }
  }

  expect seen.size == 3 and seen.all((_, count) => count >= 20)
}
