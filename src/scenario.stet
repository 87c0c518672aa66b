// What the user describes: a dataflow, its input batches, and what goes wrong in the run.
import graph { Graph }

// Ticks and amounts have a limit so that a run's sums of them can't overflow.
pub const max_amount = 1_000_000_000

// Over all operators and batches. Every one is kept in memory from the first tick.
pub const max_timestamps = 1_000_000

// How many batch numbers `last` may cover.
pub const max_window = 100
pub type WindowSize = Int where 1 <= it <= max_window

// Workers and operators are known by their positions in the scenario's lists.
pub data Scenario {
  workers: List<Text> = [],
  operators: List<Operator> = [],
  connections: List<Connection> = [],
  inputs: List<Input> = [],
  links: Links = Links {},
  outages: List<Outage> = [],
}

// Whether each input has an operator, and each operator a worker.
pub fn Scenario.is_staffed(self) -> Bool {
  @inputs.all(input => input.operator < @operators.size)
    and @operators.all(operator => operator.worker < @workers.size)
}

// Whether the operator is a total of either kind.
pub fn Scenario.is_total(self, operator: Size) -> Bool {
  @operators.get(operator)?.role is some(:total) | some(:running(_))
}

// The batches that each figure covers, if the operator is a running total.
pub fn Scenario.coverage(self, operator: Size) -> Coverage? {
  if @operators.get(operator)?.role is some(:running(coverage)) { coverage } else { none }
}

pub fn Scenario.is_running(self, operator: Size) -> Bool { @coverage(operator) is not none }

pub fn Scenario.has_window(self, operator: Size) -> Bool { @coverage(operator) is some(:last(_)) }

// The operators, joined by the connections of these kinds.
pub fn Scenario.operator_graph(self, kinds: [Kind]) -> Graph {
  edges = @connections
    .filter(connection => kinds.has(connection.kind))
    .map(connection => (Int(connection.from), Int(connection.to)))
  Graph.from_edges(@operators.size, edges) else panic("connections join known operators")
}

pub data Operator { name: Text, worker: Size, ticks_per_record: Size, role: Role = :ordinary }

// What an operator does with the records that it handles.
pub type Role =
  | ordinary           // passes each one on
  | total              // sends one result when it closes a timestamp at which it had any
  | running(Coverage)  // sends one result for each batch, once all that it covers are handled

// The batches that a running total's figure covers.
pub type Coverage =
  | all_lower         // its own and every lower one
  | last(WindowSize)  // this many batch numbers, ending with its own

// What a connection does to a record's loop count.
pub type Kind =
  | plain     // keeps it
  | feedback  // adds one
  | exit      // resets it to 0

pub data Connection { from: Size, to: Size, kind: Kind }

// Some of a batch's records, which each need to go round a loop `loops` times.
pub data Input { batch: Size, operator: Size, tick: Size, records: Size, loops: Size }

// How every link between two workers behaves.
pub data Links {
  loss_percent: Size = 0,
  repeat_percent: Size = 0,
  delay: Size = 1,
  jitter: Size = 0,  // The most that's added to a message's delay.
}

pub fn Links.longest_delay(self) -> Int { @delay + @jitter }

pub type Broken = worker(Size) | link(Size, Size)

// It lasts from the tick `from` to just before `until`, or else for good.
pub data Outage { broken: Broken, from: Size, until: Size? }
