import ./samples { plan_of }

// One record arrives at x on worker 0, and goes on to y on worker 1. Worker 2 only listens.
fn three_workers() -> List<Worker> {
  plan = Frozen.of(plan_of("""
    worker a
    worker b
    worker c
    operator x on a
    operator y on b takes 5
    connect x to y
    batch 1 into x
    """))
  List.filled_by(3, id => Worker.new(id, plan))
}

fn never_down(tick: Int) -> Time { Time { tick, uptime: tick } }

fn Worker.run(edit self, ticks: [Int]) -> Output {
  var output = Output {}
  for tick in ticks { @step(never_down(tick), edit output) }
  output
}

// Hands a worker those of the messages that are addressed to it.
fn Worker.deliver(edit self, sent: [Envelope]) -> Output {
  var output = Output {}
  for envelope in sent {
    if envelope.to == @id { @receive(envelope, edit output) }
  }

  output
}

fn Output.closings(self) -> Int { @events.count(event => event is :closed(_)) }

test "an operator closes a timestamp once it has handled the last record" {
  var workers = three_workers()
  first = workers[0].run([0, 1])
  expect first.closings() == 1
  expect workers[1].deliver(first.sent).closings() == 0
  expect workers[1].run([2, 6]).closings() == 0
  expect workers[1].backlog.next_tick(never_down(6)) == 7
  expect workers[1].run([7]).closings() == 1
}

test "a record that overtakes its updates doesn't close its timestamp" {
  var workers = three_workers()
  sent = workers[0].run([0, 1]).sent
  _ = workers[1].deliver(sent.filter(envelope => envelope.message is :shipment(_)))
  expect workers[1].run([2, 7]).closings() == 0
  expect workers[1].deliver(sent).closings() == 1
}

test "repeated messages bring one record and change each count once" {
  var workers = three_workers()
  sent = workers[0].run([0, 1]).sent
  heard = workers[1].deliver(sent + sent.reversed())
  expect heard.events.count(event => event is :ignored(_)) == 2
  expect workers[1].tracker.counts == workers[0].tracker.counts
  expect workers[1].run([2, 7]).closings() == 1
  expect workers[1].backlog.next_tick(never_down(7)) is none
}

// The asker's next question gets to the peer, which answers. Returns what the asker then sends.
fn ask(edit workers: List<Worker>, asker: Size, peer: Size) -> List<Envelope> {
  tick = workers[asker].next_question_tick(peer) else panic("there's nothing to ask")
  questions = workers[asker].run([tick]).sent
  answers = workers[peer].deliver(questions).sent
  workers[asker].deliver(answers).sent
}

test "what's lost is sent again, until the peer confirms it" {
  var workers = three_workers()
  _ = workers[0].run([0, 1])
  expect ask(edit workers, 0, 1).size == 1  // The rest is too recent to count as lost.
  again = ask(edit workers, 0, 1)
  expect again.size == 3
  _ = workers[1].deliver(again)
  expect workers[1].run([5, 10]).closings() == 1

  expect ask(edit workers, 0, 1).is_empty()
  _ = workers[0].run([11])
  expect workers[0].next_question_tick(1) is none
}

test "a third worker passes on the updates of one that has gone quiet" {
  var workers = three_workers()
  sent = workers[0].run([0, 1]).sent
  _ = workers[1].deliver(sent.filter(envelope => envelope.message is :shipment(_)))
  expect workers[1].run([2, 7]).closings() == 0

  _ = workers[2].deliver(sent)
  _ = workers[2].run([2])
  relayed = ask(edit workers, 2, 1)
  expect workers[1].deliver(relayed).closings() == 1
}
