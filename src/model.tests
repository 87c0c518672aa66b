// A slow, plain model of a dataflow, which shares no code with the plan or the workers.
import ./place { Place, Stamp }
import ./scenario { Connection, Input, Scenario }

// An operator, a batch and a loop count, and a stage of the work there.
pub data Spot { operator: Int, batch: Int, loop_count: Int, stage: Stage = :records }

// Only a running total with `last` has a window, which waits for the records that it covers.
pub type Stage = records | window | result

// This stands in for no bound. It's above a sample's most loops plus its number of operators.
const horizon = 16

// Every cycle needs a loop connection, and no exit may be part of a cycle. Connections may only
// lead from a loop to a running total by way of an exit.
pub fn is_valid(scenario: Scenario) -> Bool {
  plain = scenario.connections.filter(connection => connection.kind == :plain)
  no_exits = scenario.connections.filter(connection => connection.kind != :exit)
  scenario.connections.all(connection => match connection.kind {
    :plain => not leads_to(plain, connection.to, connection.from)
    :feedback => every index, operator in scenario.operators {
      operator.role is not :running(_) or not leads_to(no_exits, connection.to, index)
    }
    :exit => not leads_to(scenario.connections, connection.to, connection.from)
  })
}

fn leads_to(connections: [Connection], from: Size, to: Size) -> Bool {
  var reached: List<Size> = [from]
  for _ in connections {
    for connection in connections {
      if reached.has(connection.from) { reached.push_unique(connection.to) }
    }
  }

  reached.has(to)
}

pub fn spot_of(scenario: Scenario, place: Place) -> Spot {
  match place {
    :input(index) => {
      input = scenario.inputs[index]
      Spot { operator: input.operator, batch: input.batch, loop_count: 0 }
    }
    :stamp(stamp) | :window(stamp) | :result(stamp) => Spot {
      operator: stamp.operator,
      batch: stamp.batch,
      loop_count: stamp.loop_count,
      stage: stage_of(place),
    }
    :junction(_) => panic("the model has no junctions")
  }
}

fn stage_of(place: Place) -> Stage {
  match place {
    :input(_) | :stamp(_) => :records
    :window(_) => :window
    :result(_) => :result
    :junction(_) => panic("the model has no junctions")
  }
}

// The spot that has to be complete for this timestamp to close.
pub fn closing_spot(scenario: Scenario, spot: Spot) -> Spot {
  has_last = scenario.operators[spot.operator].role is :running(:last(_))
  Spot { ..spot, stage: if has_last { :window } else { :records } }
}

// Whether the records that are handled here go into a result, and no further.
fn is_gathered(scenario: Scenario, spot: Spot) -> Bool {
  scenario.operators[spot.operator].role != :ordinary and spot.stage != :result
}

// The timestamps that the running totals list.
pub fn running_spots(scenario: Scenario) -> List<Spot> {
  var spots = List<Spot>()
  for index, operator in scenario.operators {
    for input in scenario.inputs {
      if operator.role is :running(_) and leads_to(scenario.connections, input.operator, index) {
        spots.push_unique(Spot { operator: index, batch: input.batch, loop_count: 0 })
      }
    }
  }

  spots
}

// Whether the first of two timestamps is the same operator's, for a lower batch.
pub fn is_lower(one: Spot, other: Spot) -> Bool {
  one.operator == other.operator and one.batch < other.batch
}

// Whether the figure for a running total's timestamp covers the other's records.
pub fn is_counted(scenario: Scenario, other: Spot, figure: Spot) -> Bool {
  first = if scenario.operators[figure.operator].role is :running(:last(size)) {
    figure.batch - size + 1
  } else {
    0
  }

  other.operator == figure.operator and first <= other.batch <= figure.batch
}

// Everywhere that work at these spots could affect, if its records went round any number of times.
// The spots in `barred` can only be reached from a running total's lower batch, and each window in
// `only_from` just from the batch that it gives.
pub fn reach(
  scenario: Scenario,
  starts: [Spot],
  barred: [Spot] = [],
  only_from: Map<Spot, Int> = Map(),
) -> Set<Spot> {
  running = running_spots(scenario)
  var reached = Set<Spot>(), pending = starts.filter(spot => not barred.has(spot))
  while pending.pop() is some(spot) {
    if spot.loop_count > horizon or reached.has(spot) { continue }
    reached.add(spot)
    if is_gathered(scenario, spot) {
      if spot == closing_spot(scenario, spot) { pending.push(Spot { ..spot, stage: :result }) }
      for figure in running {
        closing = closing_spot(scenario, figure)
        if only_from.get(closing) is some(batch) and batch != spot.batch { continue }
        if spot.stage == :records and is_counted(scenario, spot, figure) { pending.push(closing) }
      }

      continue
    }

    for connection in scenario.connections {
      if connection.from != spot.operator { continue }
      var next = Spot { ..spot, operator: connection.to, stage: :records }
      if connection.kind == :feedback { next.loop_count += 1 }
      if connection.kind == :exit { next.loop_count = 0 }
      if not barred.has(next) { pending.push(next) }
    }
  }

  reached
}

pub fn covers(place: Place, spot: Spot) -> Bool {
  :stamp(stamp) | :window(stamp) | :result(stamp) = place else return false
  spot.stage == stage_of(place)
    and stamp.operator == spot.operator
    and stamp.batch == spot.batch
    and (stamp.loop_count == spot.loop_count
      or (stamp.is_tail and stamp.loop_count < spot.loop_count))
}

pub fn highest_loops(scenario: Scenario, batch: Int) -> Int {
  loops = scenario.inputs.filter(input => input.batch == batch).map(input => input.loops)
  loops.max() else panic("a batch has an input")
}

// How many timestamps a report lists. A batch's loop counts above its highest `loops` make one
// tail.
pub fn timestamp_count(scenario: Scenario) -> Size {
  var listed = Set<Spot>()
  starts = List.filled_by(scenario.inputs.size, input => spot_of(scenario, :input(input)))
  for spot in reach(scenario, starts) {
    if spot.stage != :records { continue }
    highest = highest_loops(scenario, spot.batch)
    listed.add(Spot { ..spot, loop_count: min(spot.loop_count, highest + 1) })
  }

  listed.size
}

// The records that have been handled at each spot, and the loops that each owed result needs.
data Tally { handled: Map<Spot, Int> = Map(), owed: Map<Spot, Int> = Map() }

// How many records each operator handles at each timestamp, if nothing goes wrong. Each result
// that's sent counts as one at its own spot.
pub fn results(scenario: Scenario) -> Map<Spot, Int> {
  var tally = Tally {}
  for spot in running_spots(scenario) { tally.owed[Spot { ..spot, stage: :result }] = 0 }
  for input in scenario.inputs {
    first = Spot { operator: input.operator, batch: input.batch, loop_count: 0 }
    for _ in 0..input.records { follow(scenario, first, input.loops, edit tally) }
  }

  while not tally.owed.is_empty() {
    spot = first_due(scenario, tally.owed.keys())
    loops = tally.owed.swap_remove(spot) else panic("it's owed")
    follow(scenario, spot, loops, edit tally)
  }

  tally.handled
}

// What the table's `records` is for a timestamp, given the records that each has had.
pub fn figure(scenario: Scenario, handled: Map<Spot, Int>, spot: Spot) -> Int {
  if scenario.operators[spot.operator].role is not :running(_) { return handled.get(spot) else 0 }
  var total = 0
  for other, count in handled {
    if other.stage == :records and is_counted(scenario, other, spot) { total += count }
  }

  total
}

// One of these results that none of the others could add to.
fn first_due(scenario: Scenario, owed: [Spot]) -> Spot {
  due = owed.first_where(spot => not reach(scenario, owed.filter(other => other != spot)).has(spot))
  due else panic("results never wait for each other")
}

fn follow(scenario: Scenario, spot: Spot, loops: Int, edit tally: Tally) {
  tally.handled.increment(spot)
  if is_gathered(scenario, spot) {
    edit most = tally.owed.get_or_insert(Spot { ..spot, stage: :result }, loops)
    most = max(most, loops)
    return
  }

  outgoing = scenario.connections.filter(connection => connection.from == spot.operator)
  goes_round = spot.loop_count < loops and outgoing.any(connection => connection.kind == :feedback)
  for connection in outgoing {
    next = Spot { ..spot, operator: connection.to, stage: :records }
    match connection.kind {
      :plain => follow(scenario, next, loops, edit tally)
      :feedback => if goes_round {
        follow(scenario, Spot { ..next, loop_count: spot.loop_count + 1 }, loops, edit tally)
      }
      :exit => if not goes_round {
        follow(scenario, Spot { ..next, loop_count: 0 }, loops, edit tally)
      }
    }
  }
}

pub fn is_down(scenario: Scenario, worker: Size, tick: Int) -> Bool {
  scenario.outages.any(outage => {
    outage.broken == :worker(worker) and outage.from <= tick < (outage.until else Size.largest())
  })
}

// An input comes in when it's due, or as soon after that as its worker is up.
pub fn arrives_at(scenario: Scenario, input: Input, tick: Int) -> Bool {
  worker = scenario.operators[input.operator].worker
  tick >= input.tick and every earlier in input.tick..tick { is_down(scenario, worker, earlier) }
}
