// Runs the workers on the simulated network, skipping the ticks at which nothing can happen.
import ./network { Network }
import ./plan { Plan }
import ./worker { Event, Output, Worker }

pub type Simulation {
  pub readonly plan: Frozen<Plan>,
  pub readonly network: Network,
  pub readonly workers: List<Worker>,
  pub readonly now: Int,
  // None once nothing more can happen, because all the work is done or what's left is stuck.
  pub readonly next_tick: Int?,
  pub readonly closed_at: List<Int?>,  // For each point, when its operator closed it.
  pub readonly handled: List<Size>,    // For each point, how many units were finished there.
  pub readonly repeats_ignored: Size,
}

pub data Happening { tick: Int, worker: Size, event: Event }

pub fn Simulation.new(plan: Frozen<Plan>, seed: u64) -> Simulation {
  Simulation {
    plan,
    network: Network.new(plan.scenario.links, plan.scenario.outages, seed),
    workers: List.filled_by(plan.scenario.workers.size, id => Worker.new(id, plan)),
    now: 0,
    next_tick: 0,
    closed_at: List.filled(plan.places.size, none),
    handled: List.filled(plan.places.size, 0),
    repeats_ignored: 0,
  }
}

// Runs until nothing more can happen, or to the end of the tick `until`.
pub fn Simulation.run<E>(edit self, until: Int?, observe: fn(Happening) fails E) {
  while @next_tick is some(tick) {
    if until is some(last) and tick > last {
      @now = last
      return
    }

    @now = tick
    while @network.receive(tick) is some(envelope) {
      var output = Output {}
      @workers[envelope.to].receive(envelope, edit output)
      @pass_on(envelope.to, output, observe)
    }

    for id in 0..@workers.size {
      if not @network.is_up(id, tick) { continue }
      var output = Output {}
      @workers[id].step(tick, edit output)
      @pass_on(id, output, observe)
    }

    @next_tick = @find_next_tick()
  }
}

// Whether every operator has closed every timestamp that could reach it.
pub fn Simulation.is_finished(self) -> Bool {
  every point, place in @plan.places { place is :input(_) or @closed_at[point] is not none }
}

fn Simulation.pass_on<E>(
  edit self,
  worker: Size,
  take output: Output,
  observe: fn(Happening) fails E,
) {
  Output { sent, events } = take output
  for envelope in take sent { @network.send(envelope, @now) }
  for event in take events {
    match event {
      :made(update) => @handled[update.finished] += 1
      :applied(_) => {}
      :ignored(_) => @repeats_ignored += 1
      :closed(point) => @closed_at[point] = @now
    }

    observe(Happening { tick: @now, worker, event })
  }
}

fn Simulation.find_next_tick(self) -> Int? {
  var ticks = List<Int>()
  if @network.next_tick(@now) is some(tick) { ticks.push(tick) }
  for id, worker in @workers {
    if not @network.is_up(id, @now) { continue }
    if worker.backlog.next_tick() is some(tick) { ticks.push(tick) }

    // A worker never gives up on a peer. Questions that can't get through mustn't keep the run
    // going.
    for peer in 0..@workers.size {
      if worker.next_question_tick(peer) is some(tick) and @network.can_deliver(id, peer, @now) {
        ticks.push(tick)
      }
    }
  }

  ticks.min()
}
