// The rules that each worker follows. A worker knows the plan, its own state and the messages that
// reach it, and nothing else.
//
// Each time that it finishes a unit of work, it sends the resulting records to their operators'
// workers, and a numbered update to every worker. Any message may be lost, so it then keeps asking
// each peer what has arrived, and sends what's missing, as far as its allowance goes. That includes
// other workers' updates, so an update that reached anyone still spreads after its origin has gone
// down.
//
// A total passes no record on. Its first at a timestamp starts one unit of work, the result, which
// the worker finishes once it has closed that timestamp. A running total's are there from the
// start.
part worker/terms

import ./allowance { Allowance }
import ./backlog { Backlog, Source, Time, held_at_first, may_queue }
import ./guarantees { flows_forward }
import ./numbers { Numbers }
import ./order { Point }
import ./plan { Plan }
import ./scenario { Links }
import ./shipments { Inbox, Outbox, Records, Shipment, total_at }
import ./tracker { Tracker, Update, Work, change_at, started_at }

pub type Message = shipment(Shipment) | update(Frozen<Update>) | question(Marks) | answer(Answer)

// How long a worker's journal was at some moment, and how many shipments it had sent to one peer.
// Only what came before these is sent again, since the rest may still be on its way.
pub data Marks { updates: Size, shipments: Size }

// The question's marks, and the numbers of all the updates and shipments that have arrived.
pub data Answer { marks: Marks, updates: List<Numbers>, shipments: Numbers }

fn Answer.has(self, update: Update) -> Bool { @updates[update.origin].has(update.number) }

pub data Envelope { from: Size, to: Size, message: Message }

pub type Event =
  | made(Frozen<Update>)
  | applied(Frozen<Update>)
  | ignored(Frozen<Update>)  // It was a repeat.
  | closed(Point)

// What a worker has sent and done, in order.
pub data Output { sent: List<Envelope> = [], events: List<Event> = [] }

pub type Worker {
  pub readonly id: Size,
  pub readonly plan: Frozen<Plan>,
  pub readonly tracker: Tracker,
  next_update: Size,
  pub readonly made: ProofOnly<List<Frozen<Update>>>,  // Its own updates, oldest first.
  pub readonly backlog: Backlog,
  pub readonly peers: List<Peer>,  // For each worker. Its own entry isn't used.
}
  claim @tracker.order == @plan.order and @tracker.heard.size == @peers.size
  claim @id < @peers.size and @backlog.plan == @plan and @backlog.worker == @id
  // It uses each number once, and only starts work where the plan allows.
  claim @made.size == @next_update
  claim every number, update in @made {
    update.origin == @id and update.number == number and flows_forward(@plan.order, update)
  }
  // Wherever it passes records on, it passes on as many as it had.
  claim every update in @made {
    every work in update.started { work.count == @plan.records_in_unit(update.finished) }
  }
  claim every update in @tracker.journal { update.origin != @id or update.number < @next_update }
  claim every update in @made { @tracker.journal.has(update) }
  // It only ships records that the other worker can queue.
  claim every to, peer in @peers {
    every shipment in peer.outbox.sent { may_queue(@plan, to, shipment.records) }
  }
  // **Its updates are true.** With its shipments, they account for exactly the work that it holds.
  claim every point: Point {
    @backlog.held_at(point)
      == held_at_first(@plan, @id, point)
        + @made.sum(update => change_at(update, point))
        + gained_at(@peers, point)
  }
  claim every update in @made { @plan.is_owner(@id, update.finished) }
  // **It sends each result once, and only after closing its timestamp.**
  claim every point in 0..@plan.places.size {
    every later in 0..@plan.places.size {
      if @plan.is_result_of(later, point) and @plan.is_owner(@id, point) {
        @keeps_result(point, later)
      }
    }
  }

pub data Peer {
  inbox: Inbox = Inbox.new(),
  outbox: Outbox = Outbox.new(),
  confirmed_updates: Size = 0,             // It's known to have this much of the journal.
  allowance: Allowance = Allowance.new(),  // For sending it updates again.
  question: Question? = none,
}

// A question that's waiting to be asked.
pub data Question { tick: Int, marks: Marks }

pub fn Worker.new(id: Size, plan: Frozen<Plan>) -> Worker {
  require id < plan.scenario.workers.size
  claim result.id == id and result.plan == plan and result.peers.size == plan.scenario.workers.size
  claim result.made.is_empty() and result.tracker.journal.is_empty()
  claim not result.tracker.is_closed.has(true)
  claim every peer in result.peers {
    peer.outbox.sent.is_empty() and peer.inbox.accepted.is_empty()
  }

  worker_count = plan.scenario.workers.size
  Worker {
    id,
    plan,
    tracker: Tracker.new(plan.order, worker_count),
    next_update: 0,
    made: proof_only([]),
    backlog: Backlog.new(id, plan),
    peers: List.filled(worker_count, Peer {}),
  }
}

pub fn Worker.receive(edit self, envelope: Envelope, edit output: Output) {
  proved require @can_receive(envelope)
  claim @has_acted(old self, envelope, old output, output)

  // An update is never passed over, and a shipment's records are queued the first time only.
  claim if envelope.message is :update(update) { @tracker.heard[update.origin].has(update.number) }
  claim if envelope.message is :shipment(Shipment { number, records }) {
    is_repeat = (old @peers)[envelope.from].inbox.numbers.has(number)
    @peers[envelope.from].inbox.numbers.has(number)
      and @backlog.held_at(records.point)
        == (old @backlog).held_at(records.point) + if is_repeat { 0 } else { records.count }
  }

  from = envelope.from
  match envelope.message {
    :shipment(shipment) => if @peers[from].inbox.accept(shipment) {
      enqueue(shipment.records, @tracker, edit @backlog)
    }
    // allow(slow-guard): it only looks through one operator's connections.
    :update(update) => if @tracker.apply(update) is some(closed) {
      @backlog.release(closed)
      output.events.push(:applied(update))
      @announce(closed, edit output)
    } else {
      output.events.push(:ignored(update))
    }
    :question(marks) => {
      answer = Answer { marks, updates: @tracker.heard, shipments: @peers[from].inbox.numbers }
      @send(from, :answer(answer), edit output)
    }
    :answer(answer) => @send_missing(from, answer, edit output)
  }
}

fn Worker.send_missing(edit self, to: Size, answer: Answer, edit output: Output) {
  claim @has_acted(
    old self,
    Envelope { from: to, to: @id, message: :answer(answer) },
    old output,
    output,
  )

  links = @plan.scenario.links
  for shipment in @peers[to].outbox.resend(answer.shipments, answer.marks.shipments, links) {
    @send(to, :shipment(shipment), edit output)
  }

  for update in @peers[to].missing_updates(@tracker.journal, answer, links) {
    @send(to, :update(update), edit output)
  }
}

// Notes how much of the journal the peer has, and returns the updates to send it again.
fn Peer.missing_updates(
  edit self,
  journal: [Frozen<Update>],
  answer: Answer,
  links: Links,
) -> List<Frozen<Update>> {
  claim every update in result { journal.has(update) }

  while journal.get(@confirmed_updates) is some(update) and answer.has(update) {
    @confirmed_updates += 1
  }

  overdue = journal[@confirmed_updates..max(@confirmed_updates, answer.marks.updates)]
  resend = @allowance.resend(
    overdue,
    journal.size,
    @confirmed_updates,
    links,
    update => not answer.has(update),
  )
  resend.missing
}

// Does all that's due by this tick.
pub fn Worker.step(edit self, now: Time, edit output: Output) {
  // This depends on the other workers too, so cluster.stet proves it.
  proved require every later: Worker {
    not later.follows(self, none) or later.holds_only_open_work()
  }

  claim @has_acted(old self, none, old output, output)
  claim @backlog.due.is_empty()

  while @finish(:inputs, now, edit output) {}

  for operator in @backlog.operators() {
    invariant @has_acted(old self, none, old output, output)

    _ = @finish(:operator(operator), now, edit output)
  }

  // Sending one result may close another total's timestamp.
  while @finish(:results, now, edit output) {}

  @backlog.start_idle(now)
  for peer in 0..@peers.size {
    if peer != @id { @follow_up(peer, now.tick, edit output) }
  }
}

// Asks a peer once in each round trip, for as long as there's anything that it hasn't confirmed.
fn Worker.follow_up(edit self, to: Size, now: Int, edit output: Output) {
  claim @has_acted(old self, none, old output, output)

  edit peer = @peers[to]
  if peer.outbox.unconfirmed.is_empty() and peer.confirmed_updates == @tracker.journal.size {
    peer.question = none
    return
  }

  if peer.question is some(question) {
    if question.tick > now { return }
    output.sent.push(Envelope { from: @id, to, message: :question(question.marks) })
  }

  peer.question = Question {
    tick: now + round_trip(@plan),
    marks: Marks { updates: @tracker.journal.size, shipments: peer.outbox.next_number },
  }
}

fn round_trip(plan: Plan) -> Int { 2 * plan.scenario.links.longest_delay() }

// For a simulation that skips a wait in which the peer can't be reached. Passes over the questions
// that would be lost, and returns how many. The last one whose round trip is over by `end` is left
// to be asked, since that sets the marks for the next.
pub fn Worker.skip_questions(edit self, peer: Size, end: Int) -> Int {
  claim @follows(old self, none) and @tracker == old @tracker and @made == old @made

  edit question = @peers[peer].question else return 0
  count = max((end - question.tick) / round_trip(@plan) - 1, 0)
  question.tick += count * round_trip(@plan)
  count
}

// When the next question to a peer is due, if there's anything to ask about.
pub fn Worker.next_question_tick(self, peer: Size) -> Int? { @peers[peer].question?.tick }

// The records that this worker has sent and the other hasn't had. This is for reports, since a real
// worker couldn't look inside another.
pub fn Worker.in_transit_to(self, receiver: Worker) -> List<Records> {
  @peers[receiver.id].outbox.unconfirmed
    .filter(shipment => not receiver.peers[@id].inbox.numbers.has(shipment.number))
    .map(shipment => shipment.records)
}

// **No record reaches a closed timestamp.** Every record gets to its operator through here, and
// each caller has to prove that it's in time.
fn enqueue(records: Records, tracker: Tracker, edit backlog: Backlog) {
  proved require may_queue(backlog.plan, backlog.worker, records)

  // The first of these shows that the rule doesn't just hold because a late record would panic. It
  // isn't run, so the second still catches one in a test or an unproved build.
  proved require tracker.is_closed.get(records.point) != true
  require not tracker.is_closed[records.point]

  backlog.push(records)
}

// Finishes one unit of work from the source, and passes its records on or counts them toward a
// result. Returns false if none is done yet.
fn Worker.finish(edit self, source: Source, now: Time, edit output: Output) -> Bool {
  proved require @holds_only_open_work()
  claim @has_acted(old self, none, old output, output)
  claim @made.size == old @made.size + if result { 1 } else { 0 }
  claim if source == :results and not result { @backlog.due.is_empty() }

  // It finishes work that it held, and queues or ships exactly the records that its update says.
  claim if result and @made.last() is some(update) {
    (old @backlog).held_at(update.finished) > 0 and every point: Point {
      @backlog.held_at(point) + output.shipped_to(point)
        == (old @backlog).held_at(point) + (old output).shipped_to(point) + change_at(update, point)
    }
  }

  records = @backlog.pop_done(source, now) else return false
  proof result_waits_for_records(old self, records.point)
  destinations = @plan.destinations(records.point, records.loops)
  var started = destinations.map(point => Work { point, count: records.count })
  ship(started, records.loops, @tracker, edit @backlog, edit @peers, edit output)
  if @plan.own_result(records.point) is some(point) and @backlog.owe(point, records.loops) {
    started.push(Work { point, count: 1 })
  }

  update = Frozen.of(Update { origin: @id, number: @next_update, finished: records.point, started })
  @next_update += 1
  @made = proof_only(@made + [update])

  // allow(slow-guard): it only looks through one operator's connections.
  applied = @tracker.apply(update)
  prove applied is not none  // So the panic below can't happen.
  closed = applied else panic("a worker never reuses a number")
  @backlog.release(closed)
  @broadcast(update, edit output)
  output.events.push(:made(update))
  @announce(closed, edit output)
  true
}

// Queues the new records that are for this worker's operators, and sends the rest to their workers.
fn ship(
  started: [Work],
  loops: Size,
  tracker: Tracker,
  edit backlog: Backlog,
  edit peers: List<Peer>,
  edit output: Output,
) {
  proved require every work in started {
    backlog.plan.places.get(work.point) is some(:stamp(_))
      and backlog.plan.can_hold(work.point, loops)
      and tracker.is_closed.get(work.point) != true
  }

  // It only adds shipments, and keeps each one that it sends.
  claim every to, peer in peers {
    every shipment in peer.outbox.sent {
      (old peers)[to].outbox.sent.has(shipment) or may_queue(backlog.plan, to, shipment.records)
    }
  }

  claim peers.size == old peers.size
    and every id, peer in peers { peer.follows((old peers)[id], none) }
  claim every envelope in output.sent {
    (any earlier in old output.sent { identical(earlier, envelope) })
      or (envelope.from == backlog.worker
        and envelope.message is :shipment(shipment)
        and peers.get(envelope.to) is some(peer)
        and peer.outbox.sent.has(shipment))
  }

  claim output.events == old output.events
  claim identical(backlog.owed, old backlog.owed) and identical(backlog.due, old backlog.due)

  // Each record is queued or sent, and not both.
  claim every point: Point {
    backlog.held_at(point) - gained_at(peers, point)
      == (old backlog).held_at(point) - gained_at(old peers, point) + started_at(started, point)
  }

  claim every point: Point {
    output.shipped_to(point) + gained_at(peers, point)
      == (old output).shipped_to(point) + gained_at(old peers, point)
  }

  for work in started {
    if work.count == 0 { continue }
    records = Records { point: work.point, loops, count: work.count }
    to = backlog.plan.owner(work.point)
    if to == backlog.worker {
      enqueue(records, tracker, edit backlog)
    } else {
      shipment = peers[to].outbox.add(records)
      output.sent.push(Envelope { from: backlog.worker, to, message: :shipment(shipment) })
    }
  }
}

fn Worker.broadcast(self, update: Frozen<Update>, edit output: Output) {
  claim if @knows(update) and @stands_by_all(old output) { @stands_by_all(output) }
  claim output.events == old output.events
  claim every point: Point { output.shipped_to(point) == (old output).shipped_to(point) }

  for peer in 0..@peers.size {
    if peer != @id { @send(peer, :update(update), edit output) }
  }
}

fn Worker.send(self, to: Size, take message: Message, edit output: Output) {
  output.sent.push(Envelope { from: @id, to, message })
}

fn Worker.announce(self, closed: [Point], edit output: Output) {
  proved require closed.all_distinct(point => point)
  claim identical(output.sent, old output.sent)
  claim every point: Point {
    finishes(output.events, point) == finishes(old output.events, point)
      and closings(output.events, point)
        == closings(old output.events, point)
          + if speaks_for(@plan, @id, point) and closed.has(point) { 1 } else { 0 }
  }

  for point in closed {
    if @plan.places[point] is :stamp(_) | :window(_) and @plan.owner(point) == @id {
      output.events.push(:closed(point))
    }
  }
}
