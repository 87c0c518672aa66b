// Scenarios that several modules' tests share.
import random
import ./parser
import ./plan { Plan }
import ./scenario { Broken, Connection, Input, Kind, Links, Operator, Outage, Scenario }

pub fn plan_of(text: Str) -> Plan { Plan.new(parser.parse(text)) }

// Up to four workers and six operators. Plain connections and exits only lead forward, and a loop
// never leads back across an exit, so the dataflow is valid. It has perfect links and no outages.
pub fn random_scenario(edit rng: random.Rng) -> Scenario {
  workers = List.filled_by(below(edit rng, 4) + 1, worker => "w{worker}")
  operators = List.filled_by(below(edit rng, 6) + 1, operator => Operator {
    name: "op{operator}",
    worker: below(edit rng, workers.size),
    ticks_per_record: below(edit rng, 3) + 1,
  })

  boundary = below(edit rng, operators.size + 1)
  var connections = List<Connection>()
  for _ in 0..below(edit rng, 9) {
    from = below(edit rng, operators.size)
    to = below(edit rng, operators.size)
    if to < boundary <= from { continue }
    kind: Kind = if from >= to or rng.chance(0.1) {
      :feedback
    } else if from < boundary <= to and rng.chance(0.7) {
      :exit
    } else {
      :plain
    }

    connections.push_unique(Connection { from, to, kind })
  }

  inputs = List.filled_by(below(edit rng, 4) + 1, _ => Input {
    batch: below(edit rng, 3),
    operator: below(edit rng, operators.size),
    tick: below(edit rng, 20),
    records: below(edit rng, 4),
    loops: below(edit rng, 3),
  })

  Scenario { workers, operators, connections, inputs }
}

// The same, with bad links and some outages. Unless `all_recover`, half of those never end.
pub fn faulty_scenario(edit rng: random.Rng, all_recover: Bool) -> Scenario {
  var scenario = random_scenario(edit rng)
  scenario.links = Links {
    loss_percent: below(edit rng, 60),
    repeat_percent: below(edit rng, 60),
    delay: below(edit rng, 3) + 1,
    jitter: below(edit rng, 8),
  }

  for _ in 0..below(edit rng, 4) {
    one = below(edit rng, scenario.workers.size)
    other = below(edit rng, scenario.workers.size)
    broken: Broken = if one == other or rng.chance(0.4) { :worker(one) } else { :link(one, other) }
    from = below(edit rng, 40)
    until: Size? = if all_recover or rng.chance(0.5) {
      from + below(edit rng, 60) + 1
    } else {
      none
    }

    scenario.outages.push(Outage { broken, from, until })
  }

  scenario
}

pub fn below(edit rng: random.Rng, limit: Size) -> Size { Size(rng.below(limit)) }
