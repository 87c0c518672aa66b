// Reads a scenario from text. README.md describes the format.
import ./scenario {
  Broken, Connection, Coverage, Input, Kind, Links, Operator, Outage, Role, Scenario, WindowSize,
  max_amount, max_window,
}

pub data BadLine { number: Size, message: Text }

data Mistake { message: Text }

type Parser {
  scenario: Scenario = Scenario {},
  workers: Map<Text, Size> = Map(),
  operators: Map<Text, Size> = Map(),
  connections: Set<Connection> = Set(),
  has_network: Bool = false,
}

pub fn parse(text: Str) -> Scenario {
  var parser = Parser {}, number: Size = 0

  // `lines` only knows LF and CRLF, and a lone CR ends a line too.
  for piece in text.lines() {
    for line in piece.split('\r') {
      number += 1
      parser.read(words_before_comment(line)) catch e {
        fail BadLine { number, message: e.message }
      }
    }
  }

  parser.scenario
}

// A `#` only starts a comment where a word would begin. Elsewhere it's part of its word.
fn words_before_comment(line: Str) -> List<Str> {
  var words = List<Str>()
  for word in line.words() {
    if word.starts_with("#") { break }
    words.push(word)
  }

  words
}

fn Parser.read(edit self, words: [Str]) {
  match words {
    [] => {}
    ["worker", name] => @add_worker(name)
    ["operator", name, "on", worker, ..] =>
      @add_operator(:ordinary, name, worker, Options.read(words[4..], ["takes"]))
    ["total", name, "on", worker, ..] =>
      @add_operator(:total, name, worker, Options.read(words[4..], ["takes"]))
    ["running", name, "on", worker, ..] => @add_running_total(name, worker, words[4..])
    ["connect", from, "to", to] => @add_connection(from, to, :plain)
    ["loop", from, "to", to] => @add_connection(from, to, :feedback)
    ["exit", from, "to", to] => @add_connection(from, to, :exit)
    ["batch", batch, "into", operator, ..] => @add_input(batch, operator, words[4..])
    ["network", ..] => @set_links(words[1..])
    ["down", worker, ..] => @add_outage(:worker(@worker(worker)), words[2..])
    ["cut", one, "and", other, ..] => @add_cut(one, other, words[4..])
    else => fail Mistake { message: "expected {usage(words[0])}" }
  }
}

table usage(keyword: Str) -> Str {
  "worker"   => "worker NAME"
  "operator" => "operator NAME on WORKER [takes TICKS]"
  "total"    => "total NAME on WORKER [takes TICKS]"
  "running"  => "running NAME on WORKER [takes TICKS] [last N]"
  "connect"  => "connect OPERATOR to OPERATOR"
  "loop"     => "loop OPERATOR to OPERATOR"
  "exit"     => "exit OPERATOR to OPERATOR"
  "batch"    => "batch NUMBER into OPERATOR [at TICK] [records N] [loops N]"
  "down"     => "down WORKER [from TICK] [until TICK]"
  "cut"      => "cut WORKER and WORKER [from TICK] [until TICK]"
  else       => "worker, operator, total, running, connect, loop, exit, batch, network, down or cut"
}

fn Parser.worker(self, name: Str) -> Size {
  @workers.get(name) else fail Mistake { message: "no earlier line declares the worker {name}" }
}

fn Parser.operator(self, name: Str) -> Size {
  @operators.get(name) else fail Mistake { message: "no earlier line declares the operator {name}" }
}

fn declare(edit names: Map<Text, Size>, name: Str) {
  if name.chars.any(c => c.is_unsafe_to_print()) {
    fail Mistake { message: "a name can't have a control character in it" }
  }

  if names.has(name) { fail Mistake { message: "{name} is already declared" } }
  names[name] = names.size
}

fn Parser.add_worker(edit self, name: Str) {
  declare(edit @workers, name)
  @scenario.workers.push(name)
}

fn Parser.add_operator(edit self, role: Role, name: Str, worker: Str, options: Options) {
  ticks_per_record = options.number("takes", low: 1) else 1
  declare(edit @operators, name)
  @scenario.operators.push(Operator { name, worker: @worker(worker), ticks_per_record, role })
}

fn Parser.add_running_total(edit self, name: Str, worker: Str, words: [Str]) {
  options = Options.read(words, ["takes", "last"])
  last = options.number("last", low: 1, high: max_window)
  coverage: Coverage = if last is some(size) { :last(WindowSize(size)) } else { :all_lower }
  @add_operator(:running(coverage), name, worker, options)
}

fn Parser.add_connection(edit self, from: Str, to: Str, kind: Kind) {
  connection = Connection { from: @operator(from), to: @operator(to), kind }
  if @connections.has(connection) {
    fail Mistake { message: "this connection is already declared" }
  }

  @connections.add(connection)
  @scenario.connections.push(connection)
}

fn Parser.add_input(edit self, batch: Str, operator: Str, words: [Str]) {
  options = Options.read(words, ["at", "records", "loops"])
  @scenario.inputs.push(Input {
    batch: read_number("batch", batch, 0, Size.largest()),
    operator: @operator(operator),
    tick: options.number("at") else 0,
    records: options.number("records") else 1,
    loops: options.number("loops") else 0,
  })
}

fn Parser.set_links(edit self, words: [Str]) {
  if @has_network { fail Mistake { message: "the network is already described" } }
  @has_network = true
  options = Options.read(words, ["loss", "repeat", "delay", "jitter"])
  @scenario.links = Links {
    // A run has to end, and workers would retry for ever on a link that lost everything.
    loss_percent: options.number("loss", high: 99) else 0,
    repeat_percent: options.number("repeat", high: 100) else 0,
    delay: options.number("delay", low: 1) else 1,
    jitter: options.number("jitter") else 0,
  }
}

fn Parser.add_cut(edit self, one: Str, other: Str, words: [Str]) {
  if one == other {
    fail Mistake { message: "a link joins two different workers" }
  }

  @add_outage(:link(@worker(one), @worker(other)), words)
}

fn Parser.add_outage(edit self, broken: Broken, words: [Str]) {
  options = Options.read(words, ["from", "until"])
  from = options.number("from") else 0
  until = options.number("until")
  if until is some(end) and end <= from { fail Mistake { message: "until has to be after from" } }
  @scenario.outages.push(Outage { broken, from, until })
}

// The pairs of a name and a number that end a line, in any order.
type Options { values: Map<Text, Text> }

fn Options.read(words: [Str], names: [Str]) -> Options {
  var values = Map<Text, Text>()
  for pair in words.chunks(2) {
    name = pair[0]
    if not names.has(name) {
      fail Mistake { message: "{name} isn't one of: {names.join(", ")}" }
    }

    if values.has(name) { fail Mistake { message: "{name} is given twice" } }
    values[name] = pair.get(1) else fail Mistake { message: "{name} needs a number" }
  }

  Options { values }
}

fn Options.number(self, name: Str, low: Size = 0, high: Size = max_amount) -> Size? {
  read_number(name, try @values.get(name), low, high)
}

fn read_number(name: Str, word: Str, low: Size, high: Size) -> Size {
  if word.parse_digits(10) is some(number) and low <= number <= high { return Size(number) }
  fail Mistake { message: "{name} needs a number from {low} to {high.with_commas()}, not {word}" }
}
