// Runs the workers on the simulated network, skipping the ticks at which nothing can happen.
import ./cluster {
  agree, agreement_lasts, closed_gets_no_more, counts_are_true, genuine_can_be_received,
  held_work_stays_open, history, history_is_lawful, is_genuine, outstanding, stays_genuine,
}
import ./guarantees { unaffected_is_closed }
import ./network { Network }
import ./order { Point }
import ./place { leads_to }
import ./plan { Plan }
import ./tracker { count_after }
import ./worker { Envelope, Event, Output, Worker, closings, finishes }

pub type Simulation {
  pub readonly plan: Frozen<Plan>,
  pub readonly network: Network,
  pub readonly workers: List<Worker>,
  pub readonly now: Int,
  // None once nothing more can happen, because all the work is done or what's left is stuck.
  pub readonly next_tick: Int?,
  pub readonly closed_at: List<Int?>,  // For each point, when its operator closed it.
  pub readonly handled: List<Size>,    // For each point, how many units were finished there.
  pub readonly repeats_ignored: Size,
}
  claim agree(@plan, @workers)
  claim every envelope in @network.messages() { is_genuine(@workers, envelope) }
  // The results are what the workers have really closed and finished.
  claim @closed_at.size == @plan.places.size and @handled.size == @plan.places.size
  claim every point, tick in @closed_at {
    (tick is not none) == any worker in @workers { worker.has_closed(point) }
  }
  claim every point, count in @handled {
    count == @workers.sum(worker => worker.finished_at(point))
  }
  // **Closed is final.** Once a timestamp has closed, neither its tick nor its result ever changes.
  claim every method { keeps_results(old self, self) }

spec fn keeps_results(was: Simulation, run: Simulation) -> Bool {
  run.plan == was.plan and every point, tick in was.closed_at {
    tick is none or (run.closed_at[point] == tick and run.handled[point] == was.handled[point])
  }
}

pub data Happening { tick: Int, worker: Size, event: Event }

pub fn Simulation.new(plan: Frozen<Plan>, seed: u64) -> Simulation {
  Simulation {
    plan,
    network: Network.new(plan.scenario.links, plan.scenario.outages, seed),
    workers: List.filled_by(plan.scenario.workers.size, id => Worker.new(id, plan)),
    now: 0,
    next_tick: 0,
    closed_at: List.filled(plan.places.size, none),
    handled: List.filled(plan.places.size, 0),
    repeats_ignored: 0,
  }
}

// Runs until nothing more can happen, or to the end of the tick `until`.
pub fn Simulation.run<E>(edit self, until: Int?, observe: fn(Happening) fails E) {
  while @next_tick is some(tick) {
    if until is some(last) and tick > last {
      @now = last
      return
    }

    @now = tick
    while @network.receive(tick) is some(envelope) {
      for event in @take_turn(envelope.to, envelope) {
        observe(Happening { tick, worker: envelope.to, event })
      }
    }

    for worker in 0..@workers.size {
      for event in @take_turn(worker, none) { observe(Happening { tick, worker, event }) }
    }

    @skip_ahead(until)
  }
}

// Whether every operator has closed every timestamp that could reach it.
pub fn Simulation.is_finished(self) -> Bool {
  every point, place in @plan.places {
    place is not :stamp(_) | :window(_) or @closed_at[point] is not none
  }
}

// Has a worker take in a message, or with none, do what's due if it's up. Returns what it did.
fn Simulation.take_turn(edit self, id: Size, heard: Envelope?) -> List<Event> {
  require id < @workers.size
  proved require if heard is some(envelope) { envelope.to == id and is_genuine(@workers, envelope) }

  spec before = @workers
  var output = Output {}
  if heard is some(envelope) {
    proof genuine_can_be_received(@plan, @workers, envelope)
    @workers[id].receive(envelope, edit output)
  } else {
    time = @network.time_on(id, @now) else return []
    proof held_work_stays_open(@plan, @workers, id)
    @workers[id].step(time, edit output)
  }

  proof agreement_lasts(@plan, before, id, @workers[id], heard)
  prove every envelope in @network.messages() { is_genuine(@workers, envelope) } by {
    stays_genuine(before, id, @workers[id], heard, envelope)
  }

  prove every point, tick in @closed_at {
    if tick is not none {
      @workers[id].finished_at(point) == before[id].finished_at(point)
    }
  } by {
    closed_gets_no_more(@plan, before, id, @workers[id], heard, point)
  }

  Output { sent, events } = take output
  @network.send_all(sent, @now)
  record(events, @now, edit @closed_at, edit @handled)
  @repeats_ignored += events.count(event => event is :ignored(_))
  events
}

fn record(events: [Event], now: Int, edit closed_at: List<Int?>, edit handled: List<Size>) {
  claim closed_at.size == old closed_at.size and handled.size == old handled.size
  claim every point, tick in closed_at {
    tick == if closings(events, point) > 0 { now } else { (old closed_at)[point] }
  }

  claim every point, count in handled { count == (old handled)[point] + finishes(events, point) }

  for event in events {
    match event {
      :made(update) => handled[update.finished] += 1
      :closed(point) => closed_at[point] = now
      :applied(_) | :ignored(_) => {}
    }
  }
}

// Sets the next tick. Until then, workers go on asking the peers that they can't reach. Most of
// those questions are only counted, but each has to keep to its time, or the first that gets
// through would depend on what else happened in the run.
fn Simulation.skip_ahead(edit self, until: Int?) {
  @next_tick = @find_next_tick()
  var next = @next_tick else return
  end = if until is some(last) { min(next, last + 1) } else { next }
  for id in 0..@workers.size {
    if not @network.is_up(id, @now) { continue }
    for peer in 0..@workers.size {
      if @workers[id].next_question_tick(peer) is none { continue }
      if @network.can_deliver(id, peer, @now) { continue }
      @skip_questions(id, peer, end)
      if @workers[id].next_question_tick(peer) is some(tick) { next = min(next, tick) }
    }
  }

  @next_tick = next
}

fn Simulation.skip_questions(edit self, id: Size, peer: Size, end: Int) {
  @network.count_hopeless(@workers[id].skip_questions(peer, end))

  prove every envelope in @network.messages() { is_genuine(@workers, envelope) }
}

// The next tick at which there's anything to do, besides asking peers that can't be reached.
fn Simulation.find_next_tick(self) -> Int? {
  var ticks = List<Int>()
  if @network.next_tick(@now) is some(tick) { ticks.push(tick) }
  for id, worker in @workers {
    time = @network.time_on(id, @now) else continue
    if worker.backlog.next_tick(time) is some(tick) { ticks.push(tick) }

    // A worker never gives up on a peer. Questions that can't get through mustn't keep the run
    // going.
    for peer in 0..@workers.size {
      if worker.next_question_tick(peer) is some(tick) and @network.can_deliver(id, peer, @now) {
        ticks.push(tick)
      }
    }
  }

  ticks.min()
}

// **Only what could be affected is held back.** Mark each point where work is outstanding, or where
// this worker hasn't heard that some was finished, and mark all that the connections lead to from
// those. Then the results show each of its other timestamps as closed, whichever workers are down.
pub proof fn only_affected_is_open(run: Simulation, id: Size, is_marked: [Bool], point: Point) {
  require id < run.workers.size, point < is_marked.size, is_marked.size == run.plan.places.size
  require every other, marked in is_marked { marked or outstanding(run.workers, other) == 0 }
  require every update in history(run.workers) {
    run.workers[id].tracker.journal.has(update) or is_marked.get(update.finished) == true
  }

  require every from, place in run.plan.places {
    every to, later in run.plan.places {
      if is_marked[from] and leads_to(run.plan.scenario, place, later) { is_marked[to] }
    }
  }

  require run.plan.places[point] is :stamp(_) | :window(_),
    run.plan.is_owner(id, point),
    not is_marked[point]
  claim run.closed_at[point] is not none

  history_is_lawful(run.plan, run.workers)
  prove every other in 0..is_marked.size {
    count_after(run.plan.order, history(run.workers), other) == outstanding(run.workers, other)
  } by {
    counts_are_true(run.plan, run.workers, other)
  }

  unaffected_is_closed(run.workers[id].tracker, history(run.workers), is_marked, point)
}
