// A slow model of the simulation, for its tests.
import ./backlog { Time }
import ./network { Network }
import ./plan { Plan }
import ./simulation { Happening }
import ./worker { Envelope, Output, Worker }

// A run with no shortcuts, in which every worker that's up has a turn at every tick.
pub type SlowRun {
  pub readonly network: Network,
  pub readonly workers: List<Worker>,
  uptimes: List<Int>,
  next_tick: Int = 0,
  pub readonly happenings: List<Happening> = [],
}

pub fn SlowRun.new(plan: Frozen<Plan>, seed: u64) -> SlowRun {
  SlowRun {
    network: Network.new(plan.scenario.links, plan.scenario.outages, seed),
    workers: List.filled_by(plan.scenario.workers.size, id => Worker.new(id, plan)),
    uptimes: List.filled(plan.scenario.workers.size, 0),
  }
}

pub fn SlowRun.run(edit self, until: Int) {
  for tick in @next_tick..=until {
    while @network.receive(tick) is some(envelope) { @take_turn(envelope.to, envelope, tick) }
    for id in 0..@workers.size {
      if @network.is_up(id, tick) { @take_turn(id, none, tick) }
    }
  }

  @next_tick = until + 1
}

fn SlowRun.take_turn(edit self, id: Size, heard: Envelope?, tick: Int) {
  var output = Output {}
  if heard is some(envelope) {
    @workers[id].receive(envelope, edit output)
  } else {
    @workers[id].step(Time { tick, uptime: @uptimes[id] }, edit output)
    @uptimes[id] += 1
  }

  @network.send_all(output.sent, tick)
  for event in output.events { @happenings.push(Happening { tick, worker: id, event }) }
}

// Whether the operator finished a record at the last tick that was run.
pub fn SlowRun.has_just_finished(self, plan: Plan, operator: Size) -> Bool {
  latest = @happenings[@happenings.partition_point(each => each.tick < @next_tick - 1)..]
  latest.any(each => {
    each.event is :made(update)
      and plan.places[update.finished] is :stamp(stamp)
      and stamp.operator == operator
  })
}
