// Scenarios that several modules' tests share.
import random
import ./parser
import ./plan { Plan }
import ./scenario { Connection, Input, Kind, Operator, Scenario }

pub fn plan_of(text: Str) -> Plan { Plan.new(parser.parse(text)) }

// Up to four workers and six operators. Plain connections and exits only lead forward, and a loop
// never leads back across an exit, so the dataflow is valid. It has perfect links and no outages.
pub fn random_scenario(edit rng: random.Rng) -> Scenario {
  workers = List.filled_by(below(edit rng, 4) + 1, worker => "w{worker}")
  operators = List.filled_by(below(edit rng, 6) + 1, operator => Operator {
    name: "op{operator}",
    worker: below(edit rng, workers.size),
    ticks_per_record: below(edit rng, 3) + 1,
  })

  boundary = below(edit rng, operators.size + 1)
  var connections = List<Connection>()
  for _ in 0..below(edit rng, 9) {
    from = below(edit rng, operators.size)
    to = below(edit rng, operators.size)
    if to < boundary <= from { continue }
    kind: Kind = if from >= to or rng.chance(0.1) {
      :feedback
    } else if from < boundary <= to and rng.chance(0.7) {
      :exit
    } else {
      :plain
    }

    connections.push_unique(Connection { from, to, kind })
  }

  inputs = List.filled_by(below(edit rng, 4) + 1, _ => Input {
    batch: below(edit rng, 3),
    operator: below(edit rng, operators.size),
    tick: below(edit rng, 20),
    records: below(edit rng, 4),
    loops: below(edit rng, 3),
  })

  Scenario { workers, operators, connections, inputs }
}

pub fn below(edit rng: random.Rng, limit: Size) -> Size { Size(rng.below(limit)) }
