// The rules that each worker follows. A worker knows the plan, its own state and the messages that
// reach it, and nothing else.
//
// Each time that it finishes a unit of work, it sends the resulting records to their operators'
// workers, and a numbered update to every worker.
import ./numbers { Numbers }
import ./order { Point }
import ./plan { Plan }
import ./tracker { Tracker, Update, Work }

// Records that are alike: they're at the same point, and need to go round `loops` times in all.
pub data Records { point: Point, loops: Size, count: Size }

// Records on their way to another worker. Each sender numbers them for each receiver.
pub data Shipment { number: Size, records: Records }

pub type Message = shipment(Shipment) | update(Frozen<Update>)

pub data Envelope { from: Size, to: Size, message: Message }

pub type Event =
  | made(Frozen<Update>)
  | applied(Frozen<Update>)
  | ignored(Frozen<Update>)  // It was a repeat.
  | closed(Point)

// What a worker has sent and done, in order.
pub data Output { sent: List<Envelope> = [], events: List<Event> = [] }

pub type Worker {
  id: Size,
  plan: Frozen<Plan>,
  pub readonly tracker: Tracker,
  next_update: Size,
  arrivals: Deque<Arrival>,  // The inputs that have yet to arrive here, soonest first.
  queues: Map<Size, Queue>,  // For each operator that runs here.
  peers: List<Peer>,         // For each worker. Its own entry isn't used.
}

data Arrival { tick: Int, input: Size, point: Point }

// An operator handles one record at a time, which stays first in the queue until it's done.
data Queue { waiting: Deque<Records> = Deque(), done_at: Int? = none }

data Peer { next_shipment: Size = 0, received: Numbers = Numbers.new() }

pub fn Worker.new(id: Size, plan: Frozen<Plan>) -> Worker {
  var arrivals = List<Arrival>()
  for point, place in plan.places {
    if place is :input(input) and plan.owner(point) == id {
      arrivals.push(Arrival { tick: plan.scenario.inputs[input].tick, input, point })
    }
  }

  arrivals.sort_by(arrival => (arrival.tick, arrival.input))

  var queues = Map<Size, Queue>()
  for index, operator in plan.scenario.operators {
    if operator.worker == id { queues[index] = Queue {} }
  }

  worker_count = plan.scenario.workers.size
  Worker {
    id,
    plan,
    tracker: Tracker.new(plan.order, worker_count),
    next_update: 0,
    arrivals: Deque.of(arrivals),
    queues,
    peers: List.filled(worker_count, Peer {}),
  }
}

pub fn Worker.receive(edit self, from: Size, message: Message, edit output: Output) {
  match message {
    :shipment(shipment) => if @peers[from].received.add(shipment.number) {
      @enqueue(shipment.records)
    }
    :update(update) => if @tracker.apply(update) is some(closed) {
      output.events.push(:applied(update))
      for point in closed { @announce(point, edit output) }
    } else {
      output.events.push(:ignored(update))
    }
  }
}

// Does all that's due by this tick.
pub fn Worker.step(edit self, now: Int, edit output: Output) {
  while @arrivals.first() is some(arrival) and arrival.tick <= now {
    _ = @arrivals.pop_front()
    input = @plan.scenario.inputs[arrival.input]
    @finish(Records { point: arrival.point, loops: input.loops, count: input.records }, edit output)
  }

  for operator in @queues.keys() {
    if @queues[operator].pop_done(now) is some(record) { @finish(record, edit output) }
  }

  for operator, edit queue in @queues {
    if queue.done_at is none and not queue.waiting.is_empty() {
      queue.done_at = now + @plan.scenario.operators[operator].ticks_per_record
    }
  }
}

// The first tick at which an input arrives or an operator finishes a record.
pub fn Worker.next_work_tick(self) -> Int? {
  var ticks = @queues.filter_map((_, queue) => queue.done_at)
  if @arrivals.first() is some(arrival) { ticks.push(arrival.tick) }
  ticks.min()
}

fn Queue.pop_done(edit self, now: Int) -> Records? {
  if (try @done_at) > now { return none }
  @done_at = none
  record = Records { ..@waiting[0], count: 1 }
  @waiting[0].count -= 1
  if @waiting[0].count == 0 { _ = @waiting.pop_front() }
  record
}

// Every record gets to its operator through here.
fn Worker.enqueue(edit self, records: Records) {
  require not @tracker.is_closed[records.point]

  @queues[@plan.operator(records.point)].waiting.push_back(records)
}

// Finishes one unit of work, which is a record or a whole input, and passes its records on.
fn Worker.finish(edit self, records: Records, edit output: Output) {
  require @plan.owner(records.point) == @id

  destinations = @plan.destinations(records.point, records.loops)
  update = Frozen.of(Update {
    origin: @id,
    number: @next_update,
    finished: records.point,
    started: destinations.map(point => Work { point, count: records.count }),
  })

  @next_update += 1
  if records.count > 0 {
    for point in destinations { @ship(Records { ..records, point }, edit output) }
  }

  for peer in 0..@peers.size {
    if peer != @id {
      output.sent.push(Envelope { from: @id, to: peer, message: :update(update) })
    }
  }

  closed = @tracker.apply(update) else panic("a worker never reuses a number")
  output.events.push(:made(update))
  for point in closed { @announce(point, edit output) }
}

fn Worker.ship(edit self, records: Records, edit output: Output) {
  to = @plan.owner(records.point)
  if to == @id { return @enqueue(records) }
  shipment = Shipment { number: @peers[to].next_shipment, records }
  @peers[to].next_shipment += 1
  output.sent.push(Envelope { from: @id, to, message: :shipment(shipment) })
}

// A worker tracks every point, but only speaks for its own operators.
fn Worker.announce(self, point: Point, edit output: Output) {
  if @plan.places[point] is :stamp(_) and @plan.owner(point) == @id {
    output.events.push(:closed(point))
  }
}
