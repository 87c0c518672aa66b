// The rules that each worker follows. A worker knows the plan, its own state and the messages that
// reach it, and nothing else.
//
// Each time that it finishes a unit of work, it sends the resulting records to their operators'
// workers, and a numbered update to every worker. Any message may be lost, so it then keeps asking
// each peer what has arrived, and sends what's missing. That includes other workers' updates, so
// an update that reached anyone still spreads after its origin has gone down.
import ./backlog { Backlog }
import ./numbers { Numbers }
import ./order { Point }
import ./plan { Plan }
import ./shipments { Inbox, Outbox, Records, Shipment }
import ./tracker { Tracker, Update, Work }

pub type Message = shipment(Shipment) | update(Frozen<Update>) | question(Marks) | answer(Answer)

// How long a worker's journal was at some moment, and how many shipments it had sent to one peer.
// Only what came before these is sent again, since the rest may still be on its way.
pub data Marks { updates: Size, shipments: Size }

// The question's marks, and the numbers of all the updates and shipments that have arrived.
pub data Answer { marks: Marks, updates: List<Numbers>, shipments: Numbers }

pub data Envelope { from: Size, to: Size, message: Message }

pub type Event =
  | made(Frozen<Update>)
  | applied(Frozen<Update>)
  | ignored(Frozen<Update>)  // It was a repeat.
  | closed(Point)

// What a worker has sent and done, in order.
pub data Output { sent: List<Envelope> = [], events: List<Event> = [] }

pub type Worker {
  id: Size,
  plan: Frozen<Plan>,
  pub readonly tracker: Tracker,
  next_update: Size,
  pub readonly backlog: Backlog,
  peers: List<Peer>,  // For each worker. Its own entry isn't used.
}

data Peer {
  inbox: Inbox = Inbox.new(),
  outbox: Outbox = Outbox.new(),
  confirmed_updates: Size = 0,  // It's known to have this much of the journal.
  question: Question? = none,
}

// A question that's waiting to be asked.
data Question { tick: Int, marks: Marks }

pub fn Worker.new(id: Size, plan: Frozen<Plan>) -> Worker {
  worker_count = plan.scenario.workers.size
  Worker {
    id,
    plan,
    tracker: Tracker.new(plan.order, worker_count),
    next_update: 0,
    backlog: Backlog.new(id, plan),
    peers: List.filled(worker_count, Peer {}),
  }
}

pub fn Worker.receive(edit self, from: Size, message: Message, edit output: Output) {
  match message {
    :shipment(shipment) => if @peers[from].inbox.accept(shipment) { @enqueue(shipment.records) }
    // allow(slow-guard): it only looks through one operator's connections.
    :update(update) => if @tracker.apply(update) is some(closed) {
      output.events.push(:applied(update))
      for point in closed { @announce(point, edit output) }
    } else {
      output.events.push(:ignored(update))
    }
    :question(marks) => {
      answer = Answer { marks, updates: @tracker.heard, shipments: @peers[from].inbox.numbers }
      @send(from, :answer(answer), edit output)
    }
    :answer(answer) => @send_missing(from, answer, edit output)
  }
}

fn Worker.send_missing(edit self, to: Size, answer: Answer, edit output: Output) {
  @peers[to].outbox.confirm(answer.shipments)
  for shipment in @peers[to].outbox.unconfirmed {
    if shipment.number < answer.marks.shipments { @send(to, :shipment(shipment), edit output) }
  }

  for at in @peers[to].confirmed_updates..@tracker.journal.size {
    update = @tracker.journal[at]
    if answer.updates[update.origin].has(update.number) {
      if at == @peers[to].confirmed_updates { @peers[to].confirmed_updates += 1 }
    } else if at < answer.marks.updates {
      @send(to, :update(update), edit output)
    }
  }
}

// Does all that's due by this tick.
pub fn Worker.step(edit self, now: Int, edit output: Output) {
  while @backlog.pop_done(:inputs, now) is some(records) { @finish(records, edit output) }
  for operator in @backlog.operators() {
    if @backlog.pop_done(:operator(operator), now) is some(record) { @finish(record, edit output) }
  }

  @backlog.start_idle(now)
  for peer in 0..@peers.size {
    if peer != @id { @follow_up(peer, now, edit output) }
  }
}

// Asks a peer once in each round trip, for as long as there's anything that it hasn't confirmed.
fn Worker.follow_up(edit self, to: Size, now: Int, edit output: Output) {
  edit peer = @peers[to]
  if peer.outbox.unconfirmed.is_empty() and peer.confirmed_updates == @tracker.journal.size {
    peer.question = none
    return
  }

  if peer.question is some(question) {
    if question.tick > now { return }
    output.sent.push(Envelope { from: @id, to, message: :question(question.marks) })
  }

  links = @plan.scenario.links
  peer.question = Question {
    tick: now + 2 * (links.delay + links.jitter),
    marks: Marks { updates: @tracker.journal.size, shipments: peer.outbox.next_number },
  }
}

// When the next question to a peer is due, if there's anything to ask about.
pub fn Worker.next_question_tick(self, peer: Size) -> Int? { @peers[peer].question?.tick }

// The records that this worker has sent and the other hasn't had. This is for reports, since a real
// worker couldn't look inside another.
pub fn Worker.in_transit_to(self, receiver: Worker) -> List<Records> {
  @peers[receiver.id].outbox.unconfirmed
    .filter(shipment => not receiver.peers[@id].inbox.numbers.has(shipment.number))
    .map(shipment => shipment.records)
}

// Every record gets to its operator through here.
fn Worker.enqueue(edit self, records: Records) {
  require not @tracker.is_closed[records.point]

  @backlog.push(records)
}

// Finishes one unit of work, which is a record or a whole input, and passes its records on.
fn Worker.finish(edit self, records: Records, edit output: Output) {
  require @plan.owner(records.point) == @id

  destinations = @plan.destinations(records.point, records.loops)
  update = Frozen.of(Update {
    origin: @id,
    number: @next_update,
    finished: records.point,
    started: destinations.map(point => Work { point, count: records.count }),
  })

  @next_update += 1
  if records.count > 0 {
    for point in destinations { @ship(Records { ..records, point }, edit output) }
  }

  for peer in 0..@peers.size {
    if peer != @id { @send(peer, :update(update), edit output) }
  }

  // allow(slow-guard): it only looks through one operator's connections.
  closed = @tracker.apply(update) else panic("a worker never reuses a number")
  output.events.push(:made(update))
  for point in closed { @announce(point, edit output) }
}

fn Worker.ship(edit self, records: Records, edit output: Output) {
  to = @plan.owner(records.point)
  if to == @id { return @enqueue(records) }
  shipment = @peers[to].outbox.add(records)
  @send(to, :shipment(shipment), edit output)
}

fn Worker.send(self, to: Size, take message: Message, edit output: Output) {
  output.sent.push(Envelope { from: @id, to, message })
}

// A worker tracks every point, but only speaks for its own operators.
fn Worker.announce(self, point: Point, edit output: Output) {
  if @plan.places[point] is :stamp(_) and @plan.owner(point) == @id {
    output.events.push(:closed(point))
  }
}
