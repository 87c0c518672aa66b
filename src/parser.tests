import random
import ./samples { below }

const header = "worker a\nworker b\noperator x on a\noperator y on b takes 3\n"

test "every kind of line is read" {
  rest = """
    connect x to y  # a comment

    loop y to y
    exit x to y
    batch 7 into x
    batch 8 into y loops 2 at 5 records 0
    network loss 10 repeat 20 delay 2 jitter 4
    down b
    cut a and b from 3 until 9
    """
  expect parse(header + rest) == Scenario {
    workers: ["a", "b"],
    operators: [
      Operator { name: "x", worker: 0, ticks_per_record: 1 },
      Operator { name: "y", worker: 1, ticks_per_record: 3 },
    ],
    connections: [
      Connection { from: 0, to: 1, kind: :plain },
      Connection { from: 1, to: 1, kind: :feedback },
      Connection { from: 0, to: 1, kind: :exit },
    ],
    inputs: [
      Input { batch: 7, operator: 0, tick: 0, records: 1, loops: 0 },
      Input { batch: 8, operator: 1, tick: 5, records: 0, loops: 2 },
    ],
    links: Links { loss_percent: 10, repeat_percent: 20, delay: 2, jitter: 4 },
    outages: [
      Outage { broken: :worker(1), from: 0, until: none },
      Outage { broken: :link(0, 1), from: 3, until: 9 },
    ],
  }
}

test "the words for totals are still names" {
  scenario = parse("""
    worker total
    worker running
    total running on total takes 2
    running total on running
    connect total to running
    """)
  expect scenario.operators == [
    Operator { name: "running", worker: 0, ticks_per_record: 2, role: :total },
    Operator { name: "total", worker: 1, ticks_per_record: 1, role: :running(:all_lower) },
  ]
  expect scenario.connections == [Connection { from: 1, to: 0, kind: :plain }]
}

test "a running total's options come in either order, and last is still a name" {
  scenario = parse("""
    worker last
    running last on last last 1 takes 2
    running other on last takes 3 last 100
    """)
  expect scenario.operators == [
    Operator { name: "last", worker: 0, ticks_per_record: 2, role: :running(:last(1)) },
    Operator { name: "other", worker: 0, ticks_per_record: 3, role: :running(:last(100)) },
  ]
}

fn complaint(lines: Str) -> Text {
  _ = parse(header + lines) catch e { return "{e.number}: {e.message}" }
  "none"
}

test complaint {
  "go"                       => "5: expected worker, operator, total, running, connect, loop, exit, batch, network, down or cut"
  "connect x y"              => "5: expected connect OPERATOR to OPERATOR"
  "total z"                  => "5: expected total NAME on WORKER [takes TICKS]"
  "running z on"             => "5: expected running NAME on WORKER [takes TICKS] [last N]"
  "running z on a last 0"    => "5: last needs a number from 1 to 100, not 0"
  "running z on a last 101"  => "5: last needs a number from 1 to 100, not 101"
  "running z on a last 1.5"  => "5: last needs a number from 1 to 100, not 1.5"
  "running z on a last"      => "5: last needs a number"
  "operator z on a last 3"   => "5: last isn't one of: takes"
  "total z on a last 3"      => "5: last isn't one of: takes"
  "total x on a"             => "5: x is already declared"
  "worker a"                 => "5: a is already declared"
  "worker \u{1b}"            => "5: a name can't have a control character in it"
  "operator x on b"          => "5: x is already declared"
  "operator z on c"          => "5: no earlier line declares the worker c"
  "operator z on a takes 0"  => "5: takes needs a number from 1 to 1,000,000,000, not 0"
  "loop x to z"              => "5: no earlier line declares the operator z"
  "loop x to y\nloop x to y" => "6: this connection is already declared"
  "batch 1 into x at"        => "5: at needs a number"
  "batch 1 into x at -1"     => "5: at needs a number from 0 to 1,000,000,000, not -1"
  "batch 1 into x at 1 at 2" => "5: at is given twice"
  "batch 1 into x laps 2"    => "5: laps isn't one of: at, records, loops"
  "network loss 100"         => "5: loss needs a number from 0 to 99, not 100"
  "network\nnetwork"         => "6: the network is already described"
  "down a from 4 until 4"    => "5: until has to be after from"
  "cut a and a"              => "5: a link joins two different workers"
}

// Up to `most` of these pieces, joined.
fn some_of(edit rng: random.Rng, pieces: [Str], most: Size) -> Text {
  List.filled_by(below(edit rng, most + 1), _ => pieces[below(edit rng, pieces.size)]).join("")
}

const blanks: List<Str> = [" ", "\t", "\u{c}"]

// What a word may have in it. Only ASCII white space ends one.
const marks: List<Str> = ["#", "#", "a", "1", "é", "\u{a0}", ";", "//", "\\", "\"", "'"]

fn gap(edit rng: random.Rng) -> Text {
  blanks[below(edit rng, blanks.size)] + some_of(edit rng, blanks, 2)
}

// The words as someone might type them: with any white space around them, and perhaps a comment.
fn typed(edit rng: random.Rng, words: [Str]) -> Text {
  var line = if rng.chance(0.3) { gap(edit rng) } else { "" }
  for at, word in words {
    line.add(word)
    if at < words.size - 1 or rng.chance(0.6) { line.add(gap(edit rng)) } else { return line }
  }

  if rng.chance(0.6) {
    line.add("#" + some_of(edit rng, ["#", " ", "worker", "z"], 5))
  }

  line
}

// Some lines that each declare a worker or say nothing, and the workers that they declare.
fn worker_lines(edit rng: random.Rng) -> (List<Text>, List<Text>) {
  var lines = List<Text>(), names = List<Text>()
  for _ in 0..below(edit rng, 8) {
    name = "w" + some_of(edit rng, marks, 3)
    if rng.chance(0.5) and not names.has(name) {
      lines.push(typed(edit rng, ["worker", name]))
      names.push(name)
    } else {
      lines.push(typed(edit rng, []))
    }
  }

  (lines, names)
}

// The lines with any mix of line ends. The last may have none.
fn file_of(edit rng: random.Rng, lines: [Text]) -> Text {
  var text = if rng.chance(0.3) { "\u{feff}" } else { "" }
  for at, line in lines {
    text.add(line)
    if at == lines.size - 1 and rng.chance(0.5) { break }

    // An LF just after a CR would join it as one line end.
    ends: List<Str> = if text.ends_with("\r") { ["\r", "\r\n"] } else { ["\r", "\r\n", "\n"] }
    text.add(ends[below(edit rng, ends.size)])
  }

  text
}

test "every word outside a comment is read as it's written" (seed: u32) {
  var rng = random.new(seed)
  (lines, names) = worker_lines(edit rng)
  expect parse(file_of(edit rng, lines)) == Scenario { workers: names }
}

test "nothing that's stuck to a number is ignored, and the error gives its line" (seed: u32) {
  var rng = random.new(seed)
  (before, _) = worker_lines(edit rng)
  word = "3" + each(marks.filter(mark => mark != "1")) + some_of(edit rng, ["#", "4"], 2)
  lines = before + [typed(edit rng, ["network", "delay", word]), typed(edit rng, [])]
  expect parse(file_of(edit rng, lines)) fails BadLine {
    number: before.size + 1,
    message: "delay needs a number from 1 to 1,000,000,000, not {word}",
  }
}
