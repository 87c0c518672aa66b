// Scenarios that several modules' tests share.
import random
import ./parser
import ./plan { Plan }
import ./scenario { Broken, Connection, Input, Kind, Links, Operator, Outage, Role, Scenario }
import ./model

pub fn plan_of(text: Str) -> Plan { Plan.new(parser.parse(text)) }

// Copies multiply each time round a loop that forks, so this limits how many records a run handles.
const max_handled = 400

// Up to four workers and eight operators, joined in any valid way that isn't too much work. It has
// perfect links and no outages. Without windows, a third of them have only ordinary operators.
pub fn random_scenario(edit rng: random.Rng, has_windows: Bool) -> Scenario {
  if has_windows { return windowed_scenario(edit rng) }
  workers = List.filled_by(below(edit rng, 4) + 1, worker => "w{worker}")
  role_count = if rng.below(3) == 0 { 1 } else { Role.all.size }
  operators = List.filled_by(below(edit rng, 8) + 1, operator => Operator {
    name: "op{operator}",
    worker: below(edit rng, workers.size),
    ticks_per_record: below(edit rng, 3) + 1,
    role: Role.all[below(edit rng, role_count)],
  })

  // Inputs often come into the same operator, so that several batches take the same path.
  entrance = below(edit rng, operators.size)
  inputs = List.filled_by(below(edit rng, 6) + 1, _ => Input {
    batch: below(edit rng, 3),
    operator: if rng.chance(0.5) { entrance } else { below(edit rng, operators.size) },
    tick: below(edit rng, 20),
    records: below(edit rng, 4),
    loops: below(edit rng, 7),
  })

  connected(Scenario { workers, operators, inputs }, entrance, edit rng)
}

// Many of its operators are running totals with `last`. It has more batches than they cover, with
// gaps, and many that are empty and come at the same tick, so that they close together in any
// order.
fn windowed_scenario(edit rng: random.Rng) -> Scenario {
  workers = List.filled_by(below(edit rng, 3) + 1, worker => "w{worker}")
  operators = List.filled_by(below(edit rng, 5) + 2, operator => {
    has_last = rng.chance(0.4)
    Operator {
      name: "op{operator}",
      worker: below(edit rng, workers.size),
      ticks_per_record: below(edit rng, 3) + 1,
      role: if has_last { :running } else { Role.all[below(edit rng, Role.all.size)] },
      window: if has_last { below(edit rng, 4) + 1 } else { none },
    }
  })

  entrance = below(edit rng, operators.size)
  inputs = List.filled_by(below(edit rng, 6) + 3, _ => Input {
    batch: below(edit rng, 7),
    operator: if rng.chance(0.5) { entrance } else { below(edit rng, operators.size) },
    tick: 10 * below(edit rng, 3),
    records: if rng.chance(0.4) { 0 } else { below(edit rng, 3) + 1 },
    loops: below(edit rng, 3),
  })

  connected(Scenario { workers, operators, inputs }, entrance, edit rng)
}

fn connected(take scenario: Scenario, entrance: Size, edit rng: random.Rng) -> Scenario {
  for _ in 0..below(edit rng, 4 * scenario.operators.size + 1) {
    var connection = random_connection(edit rng, scenario.operators.size)

    // Carrying on from the entrance, and then from the last connection, makes for long paths.
    if rng.chance(0.5) {
      connection.from = scenario.connections.last()?.to else entrance
    }

    if scenario.connections.has(connection) { continue }
    scenario.connections.push(connection)
    if not model.is_valid(scenario) or model.results(scenario).values().sum() > max_handled {
      _ = scenario.connections.pop()
    }
  }

  scenario
}

pub fn random_connection(edit rng: random.Rng, operator_count: Size) -> Connection {
  Connection {
    from: below(edit rng, operator_count),
    to: below(edit rng, operator_count),
    kind: Kind.all[below(edit rng, Kind.all.size)],
  }
}

// The same, with bad links and some outages. Unless `all_recover`, half of those never end.
pub fn faulty_scenario(edit rng: random.Rng, has_windows: Bool, all_recover: Bool) -> Scenario {
  var scenario = random_scenario(edit rng, has_windows)
  scenario.links = Links {
    loss_percent: below(edit rng, 60),
    repeat_percent: below(edit rng, 60),
    delay: below(edit rng, 3) + 1,
    jitter: below(edit rng, 8),
  }

  for _ in 0..below(edit rng, 4) {
    one = below(edit rng, scenario.workers.size)
    other = below(edit rng, scenario.workers.size)
    broken: Broken = if one == other or rng.chance(0.4) { :worker(one) } else { :link(one, other) }
    from = below(edit rng, 40)
    until: Size? = if all_recover or rng.chance(0.5) {
      from + below(edit rng, 60) + 1
    } else {
      none
    }

    scenario.outages.push(Outage { broken, from, until })
  }

  scenario
}

// Slow operators, with many short outages that often overlap, touch or hit the same record.
pub fn interrupted_scenario(edit rng: random.Rng, has_windows: Bool) -> Scenario {
  var scenario = faulty_scenario(edit rng, has_windows, all_recover: false)
  for edit operator in scenario.operators { operator.ticks_per_record = below(edit rng, 12) + 1 }
  for _ in 0..below(edit rng, 20) {
    worker = below(edit rng, scenario.workers.size)
    from = below(edit rng, 80)
    until = from + below(edit rng, 8) + 1
    scenario.outages.push(Outage { broken: :worker(worker), from, until })
  }

  scenario
}

// Records go from one worker to another, and perhaps a third listens. The link or one of its ends
// fails again and again, to a rhythm of up to three beats. Its good spells are about as long as it
// takes to ask what's missing and send it, so that they often end partway through that.
pub fn flapping_scenario(edit rng: random.Rng, records: Size, outages: Size) -> Scenario {
  var scenario = parser.parse("""
    worker a
    worker b
    operator x on a
    operator y on b
    connect x to y
    batch 1 into x records {records}
    """)
  if rng.chance(0.3) { scenario.workers.push("c") }
  scenario.links = Links { delay: below(edit rng, 3) + 1, jitter: below(edit rng, 4) / 3 }
  round_trip = Size(2 * scenario.links.longest_delay())
  broken = [Broken.worker(1), :link(0, 1), :worker(0)][below(edit rng, 5) / 2]
  beats = List.filled_by(below(edit rng, 3) + 1, _ => {
    (below(edit rng, 2 * round_trip) + 1, below(edit rng, 2 * round_trip) + 1)
  })

  var tick: Size = 0
  for at in 0..outages {
    (good, bad) = beats[at % beats.size]
    scenario.outages.push(Outage { broken, from: tick + good, until: tick + good + bad })
    tick += good + bad
  }

  scenario
}

pub fn below(edit rng: random.Rng, limit: Size) -> Size { Size(rng.below(limit)) }

// A shape that the samples seldom had would go untested, and nothing else would say so.
test "the samples often have each of the shapes that are easy to get wrong" {
  var rng = random.new(1), seen = Map<Text, Int>()
  for _ in 0..200 {
    scenario = random_scenario(edit rng, has_windows: false)
    spots = model.results(scenario).keys()
    used = scenario.connections.filter(connection => {
      spots.any(spot => spot.operator == connection.from)
    })

    exits = used.filter(connection => connection.kind == :exit)
    plain = used.filter(connection => connection.kind == :plain)
    if exits.any(one => exits.any(other => one.to == other.from)) { seen.increment("two exits") }
    if exits.any(exit => exit.to < exit.from) { seen.increment("a backward exit") }
    if plain.any(each => each.to < each.from) { seen.increment("a backward connection") }
    if spots.any(spot => spot.loop_count > 2) { seen.increment("more than two loops") }

    sent = spots.filter(spot => spot.stage == :result)
    if sent.any(spot => spot.loop_count > 0) { seen.increment("a total in a loop") }
    if used.any(each => [each.from, each.to].all(end => sent.any(spot => spot.operator == end))) {
      seen.increment("a total of totals")
    }

    running = model.running_spots(scenario)
    if running.any(lower => running.any(higher => {
      model.is_lower(lower, higher) and used.any(each => each.from == higher.operator)
    })) {
      seen.increment("a running total that passes on several batches")
    }
  }

  expect seen.size == 7 and seen.all((_, count) => count >= 20)
}

test "the samples with windows often have each of the shapes that are easy to get wrong" {
  var rng = random.new(1), seen = Map<Text, Int>()
  for _ in 0..200 {
    scenario = random_scenario(edit rng, has_windows: true)
    running = model.running_spots(scenario)
    for from in [true, false] {
      if scenario.connections.any(connection => {
        scenario.has_window(connection.to)
          and running.any(spot => spot.operator == connection.from)
          and scenario.has_window(connection.from) == from
      }) {
        seen.increment(if from { "a window of windows" } else { "a window of a total so far" })
      }
    }

    if running.any(low => running.any(middle => running.any(high => {
      model.is_counted(scenario, low, middle)
        and model.is_counted(scenario, middle, high)
        and not model.is_counted(scenario, low, high)
    }))) {
      seen.increment("a window that covers a batch, but not all that that one covers")
    }
  }

  expect seen.size == 3 and seen.all((_, count) => count >= 20)
}
