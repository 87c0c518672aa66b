// The rules in NOTES.md, tried on random dataflows with random faults.
import graph
import random
import ./backlog { Time }
import ./holdups { Holdup }
import ./model { Spot }
import ./order { Point }
import ./parser
import ./report
import ./samples { below, faulty_scenario, plan_of }
import ./scenario { Broken, Links, Outage, Scenario }
import ./tracker { Update }

// Sees every worker at once, and works out the true counts from what they do.
type Referee {
  plan: Frozen<Plan>,
  outstanding: List<Int>,
  history: List<Frozen<Update>> = [],
  heard: Set<(Size, Size, Size)> = Set(),  // A worker, and an update's origin and number.
  closed: Set<Point> = Set(),
  due: Map<Point, Int> = Map(),  // For each result that's to be sent, when its timestamp closed.
  // For each operator, its last result's tick and batch.
  last_result: Map<Size, (Int, Size)> = Map(),
  last_finish: Map<Size, Int> = Map(),  // For each operator, when it last finished a record.
}

fn Referee.watch(edit self, happening: Happening) {
  expect not model.is_down(@plan.scenario, happening.worker, happening.tick)
  match happening.event {
    :made(update) => {
      @check_timing(update.finished, happening.tick)
      @hear(happening.worker, update)
      @history.push(update)
      @outstanding[update.finished] -= 1
      expect @outstanding[update.finished] >= 0
      for work in update.started {
        expect not @closed.has(work.point)
        @outstanding[work.point] += work.count
      }
    }
    :applied(update) => @hear(happening.worker, update)
    :ignored(update) => expect @heard.has((happening.worker, update.origin, update.number))
    :closed(point) => {
      expect not @closed.has(point) and not @could_affect(@reach(@busy_points()), point)
      @closed.add(point)
      if @result_for(point) is some(result) and @outstanding[result] > 0 {
        @due[result] = happening.tick
      }
    }
  }
}

fn Referee.check_timing(edit self, finished: Point, tick: Int) {
  scenario = @plan.scenario
  match @plan.places[finished] {
    :input(input) => expect model.arrives_at(scenario, scenario.inputs[input], tick)
    :stamp(stamp) => if @last_finish.put(stamp.operator, tick) is some(last) {
      expect tick - last >= scenario.operators[stamp.operator].ticks_per_record
    }
    :window(_) | :junction(_) => panic("no work is ever at a window or a junction")
    // A timestamp closes once, so its result can't be sent early or twice.
    :result(stamp) => {
      expect @due.swap_remove(finished) == tick
      expect not scenario.is_running(stamp.operator)
        or @due.all((point, _) => { not model.is_lower(@spot(point), @spot(finished)) })

      // A lower batch might only have become due after this one was sent.
      if scenario.is_running(stamp.operator)
          and @last_result.put(stamp.operator, (tick, stamp.batch)) is some(last) {
        expect last < (tick, stamp.batch)
      }
    }
  }
}

fn Referee.result_for(self, point: Point) -> Point? {
  :stamp(stamp) | :window(stamp) = @plan.places[point] else return none
  if @is_closing(point) { @plan.places.find(:result(stamp)) } else { none }
}

// Whether a timestamp closes when this point does.
fn Referee.is_closing(self, point: Point) -> Bool {
  @plan.places[point] is not :input(_) | :junction(_)
    and @spot(point) == model.closing_spot(@plan.scenario, @spot(point))
}

fn Referee.hear(edit self, worker: Size, update: Update) {
  expect not @heard.has((worker, update.origin, update.number))
  @heard.add((worker, update.origin, update.number))
}

fn Referee.busy_points(self) -> List<Point> {
  List.filled_by(@outstanding.size, point => Point(point)).filter(point => @outstanding[point] > 0)
}

fn Referee.spot(self, point: Point) -> Spot { model.spot_of(@plan.scenario, @plan.places[point]) }

fn Referee.reach(
  self,
  points: [Point],
  barred: [Spot] = [],
  only_from: Map<Spot, Int> = Map(),
) -> Set<Spot> {
  model.reach(@plan.scenario, points.map(point => @spot(point)), barred, only_from)
}

fn Referee.could_affect(self, reach: Set<Spot>, point: Point) -> Bool {
  reach.any(spot => model.covers(@plan.places[point], spot))
}

fn refereed_run(
  seed: u32,
  has_windows: Bool,
  all_recover: Bool,
  until: Int? = none,
) -> (Simulation, Referee) {
  var rng = random.new(seed)
  referee_plan(
    Frozen.of(Plan.new(faulty_scenario(edit rng, has_windows, all_recover))),
    seed,
    until,
  )
}

// Every run checks that closing is final, that no update is applied twice, and when work is done.
fn referee_plan(plan: Frozen<Plan>, seed: u32, until: Int? = none) -> (Simulation, Referee) {
  var simulation = Simulation.new(plan, seed)
  var referee = Referee {
    plan,
    outstanding: plan.places.map(place => match place {
      :input(_) => 1
      :stamp(_) | :window(_) | :junction(_) => 0
      :result(stamp) => if plan.scenario.operators[stamp.operator].role == :running { 1 } else { 0 }
    }),
  }

  simulation.run(until, happening => referee.watch(happening))
  expect referee.due.is_empty()
  (simulation, referee)
}

test "if everything recovers, every timestamp closes with the right result" (seed: u32) {
  (simulation, _) = refereed_run(seed, has_windows: each(false, true), all_recover: true)
  scenario = simulation.plan.scenario
  var results = Map<Spot, Int>()
  for point, place in simulation.plan.places {
    if place is :input(_) | :junction(_) { continue }
    expect place is :result(_) or simulation.closed_at[point] is not none
    handled = simulation.handled[point]
    if handled > 0 { results[model.spot_of(scenario, place)] = handled }
  }

  expect results == model.results(scenario)
  for worker in simulation.workers { expect worker.tracker.counts.all(count => count == 0) }
}

test "whenever a run stops, the table has each closed timestamp's final figure" (
  seed: u32,
  until: u8,
) {
  (simulation, referee) =
    refereed_run(seed, has_windows: each(false, true), all_recover: false, until: Int(until))
  scenario = simulation.plan.scenario
  handled = model.results(scenario)
  var expected = List<Text>()
  for point, place in simulation.plan.places {
    :stamp(stamp) | :window(stamp) = place else continue
    if referee.is_closing(point) and simulation.closed_at[point] is some(tick) {
      figure = model.figure(scenario, handled, Spot { ..referee.spot(point), stage: :records })
      count = "{stamp.loop_count}{if stamp.and_later { "+" } else { "" }}"
      expected.push("{tick} op{stamp.operator} {stamp.batch} {count} {figure}")
    }
  }

  summary = report.summary(simulation)
  rows = summary.lines()
    .filter(line => line.words().get(1)?.starts_with("op") == true and line.starts_with(" "))
  expect rows.map(row => row.words().list().join(" ")).sorted() == expected.sorted()
}

// The workers that are up and that this one can still hear from, directly or through others.
fn Simulation.in_touch(self, worker: Size) -> Set<Size> {
  everyone = List.filled_by(@workers.size, id => Size(id))
  graph.reachable([worker], one => everyone.filter(other => @network.can_deliver(one, other, @now)))
}

test "a lasting outage holds back exactly what its stuck work could affect" (seed: u32) {
  (simulation, referee) = refereed_run(seed, has_windows: each(false, true), all_recover: false)
  plan = simulation.plan
  is_up =
    List.filled_by(simulation.workers.size, id => simulation.network.is_up(id, simulation.now))

  // Work is only left over at a worker that's down, or that a sender can't get through to, unless
  // it's a result whose timestamp is open.
  for point in referee.busy_points() {
    if plan.places[point] is :result(_) {
      expect not referee.closed.any(closed => referee.result_for(closed) == point)
      continue
    }

    owner = plan.owner(point)
    expect not is_up[owner] or plan.order.predecessors[point].any(earlier => {
      plan.places[earlier] is not :junction(_)
        and not simulation.network.can_deliver(owner, plan.owner(earlier), simulation.now)
    })
  }

  for id in 0..is_up.size {
    if not is_up[id] { continue }
    in_touch = simulation.in_touch(id)
    unreported = referee.history.filter(update => {
      not in_touch.any(other => referee.heard.has((other, update.origin, update.number)))
    })

    reach = referee.reach(referee.busy_points() + unreported.map(update => update.finished))
    for point, place in plan.places {
      if place is :stamp(_) | :window(_) and plan.owner(point) == id {
        expect (simulation.closed_at[point] is none) == referee.could_affect(reach, point)
      }
    }
  }
}

// How much of the work that was finished at a point this worker has yet to hear of.
fn Referee.unheard(self, worker: Size, point: Point) -> Int {
  @history.count(update => {
    update.finished == point and not @heard.has((worker, update.origin, update.number))
  })
}

// The points with work that this worker is waiting for, and that no other such work could reach.
fn Referee.earliest_work(self, worker: Size) -> List<Point> {
  awaited = List
    .filled_by(@outstanding.size, point => Point(point))
    .filter(point => @outstanding[point] + @unheard(worker, point) > 0)
  awaited.filter(point => not @could_affect(@reach(awaited.filter(other => other != point)), point))
}

// The running totals' timestamps that wait for a lower batch, which this work keeps open.
fn Referee.behind_lower_batches(self, work: [Point]) -> List<Spot> {
  reach = @reach(work)
  open = model.running_spots(@plan.scenario).filter(spot => reach.has(spot))
  open.filter(
    spot => spot == model.closing_spot(@plan.scenario, spot)
      and open.any(other => model.is_lower(other, spot))
  )
}

// For each window that this work keeps open, the lowest batch that it's waiting for.
fn Referee.lowest_in_windows(self, work: [Point]) -> Map<Spot, Int> {
  scenario = @plan.scenario
  reach = @reach(work)
  var lowest = Map<Spot, Int>()
  for window in reach {
    if window.stage != :window { continue }
    awaited =
      reach.filter(spot => spot.stage == :records and model.is_counted(scenario, spot, window))
    lowest[window] =
      awaited.map(spot => spot.batch).min() else panic("a window has no work of its own")
  }

  lowest
}

fn Referee.check_whereabouts(self, reason: Holdup) {
  place = @plan.places[reason.point]
  match reason.whereabouts {
    :not_arrived => expect place is :input(_)
    :queued => expect place is :stamp(_)
    :in_transit(sender) => {
      sent = @history.filter(update => update.origin == sender).flat_map(update => update.started)
      expect sender != @plan.owner(reason.point)
      expect reason.count <= sent.filter(work => work.point == reason.point).sum(work => work.count)
    }
    :unsent => expect place is :result(_)
    :unreported => {}
  }
}

test "whenever a run stops, each open timestamp has a true reason" (seed: u32, until: u8) {
  (simulation, referee) =
    refereed_run(seed, has_windows: each(false, true), all_recover: false, until: Int(until))
  found = holdups.find(simulation)
  for point in 0..simulation.plan.places.size {
    expect found.has(point) == (referee.is_closing(point) and simulation.closed_at[point] is none)
  }

  earliest = List.filled_by(simulation.workers.size, worker => referee.earliest_work(worker))
  for point, reasons in found {
    expect not reasons.is_empty()
    waiter = simulation.plan.owner(point)
    behind = referee.behind_lower_batches(earliest[waiter])
    lowest = referee.lowest_in_windows(earliest[waiter])
    expect Set.of(reasons.map(reason => reason.point)) == Set.of(earliest[waiter].filter(work => {
      referee.could_affect(referee.reach([work], barred: behind, only_from: lowest), point)
    }))

    for reason in reasons {
      expect reason.count > 0 and referee.could_affect(referee.reach([reason.point]), point)
      referee.check_whereabouts(reason)

      unheard = referee.unheard(waiter, reason.point)
      here = reasons.filter(other => other.point == reason.point)
      expect here.sum(other => other.count) == referee.outstanding[reason.point] + unheard
      expect here.sum(other => if other.whereabouts == :unreported { other.count } else { 0 })
        == unheard
    }
  }
}

// A run with no shortcuts, in which every worker that's up has a turn at every tick.
type SlowRun {
  network: Network,
  workers: List<Worker>,
  uptimes: List<Int>,
  next_tick: Int = 0,
  happenings: List<Happening> = [],
}

fn SlowRun.new(plan: Frozen<Plan>, seed: u64) -> SlowRun {
  SlowRun {
    network: Network.new(plan.scenario.links, plan.scenario.outages, seed),
    workers: List.filled_by(plan.scenario.workers.size, id => Worker.new(id, plan)),
    uptimes: List.filled(plan.scenario.workers.size, 0),
  }
}

fn SlowRun.run(edit self, until: Int) {
  for tick in @next_tick..=until {
    while @network.receive(tick) is some(envelope) { @take_turn(envelope.to, envelope, tick) }
    for id in 0..@workers.size {
      if @network.is_up(id, tick) { @take_turn(id, none, tick) }
    }
  }

  @next_tick = until + 1
}

fn SlowRun.take_turn(edit self, id: Size, heard: Envelope?, tick: Int) {
  var output = Output {}
  if heard is some(envelope) {
    @workers[id].receive(envelope, edit output)
  } else {
    @workers[id].step(Time { tick, uptime: @uptimes[id] }, edit output)
    @uptimes[id] += 1
  }

  @network.send_all(output.sent, tick)
  for event in output.events { @happenings.push(Happening { tick, worker: id, event }) }
}

test "skipping ticks changes nothing that a run shows" (seed: u32, pause: u8, is_steady: Bool) {
  var rng = random.new(seed)
  var scenario = faulty_scenario(edit rng, has_windows: each(false, true), all_recover: false)
  if is_steady { scenario.links = Links { delay: scenario.links.delay } }
  plan = Frozen.of(Plan.new(scenario))
  var simulation = Simulation.new(plan, seed), slow = SlowRun.new(plan, seed)
  var happenings = List<Happening>()
  stops: List<Int?> = [Int(pause), none]
  for until in stops {
    simulation.run(until, happening => happenings.push(happening))
    slow.run(simulation.now)
    expect happenings == slow.happenings
    expect simulation.network.traffic == slow.network.traffic
  }

  // Nothing more would have happened after it settled.
  slow.run(simulation.now + 200)
  expect happenings == slow.happenings
}

// Slow operators, with many short outages that often overlap, touch or hit the same record.
fn interrupted_scenario(edit rng: random.Rng, has_windows: Bool) -> Scenario {
  var scenario = faulty_scenario(edit rng, has_windows, all_recover: false)
  for edit operator in scenario.operators { operator.ticks_per_record = below(edit rng, 12) + 1 }
  for _ in 0..below(edit rng, 20) {
    worker = below(edit rng, scenario.workers.size)
    from = below(edit rng, 80)
    until = from + below(edit rng, 8) + 1
    scenario.outages.push(Outage { broken: :worker(worker), from, until })
  }

  scenario
}

// Whether the operator finished a record at the last tick that was run.
fn SlowRun.has_just_finished(self, plan: Plan, operator: Size) -> Bool {
  latest = @happenings[@happenings.partition_point(each => each.tick < @next_tick - 1)..]
  latest.any(each => {
    each.event is :made(update)
      and plan.places[update.finished] is :stamp(stamp)
      and stamp.operator == operator
  })
}

test "a record is finished as soon as its worker has been up for all its ticks" (seed: u32) {
  var rng = random.new(seed)
  scenario = interrupted_scenario(edit rng, has_windows: each(false, true))
  plan = Frozen.of(Plan.new(scenario))
  var slow = SlowRun.new(plan, seed)
  var ticks_had = List.filled(scenario.operators.size, 0)  // By each operator's first record.
  last = 150
  for tick in 0..=last {
    slow.run(tick)
    for index, operator in scenario.operators {
      is_up = not model.is_down(scenario, operator.worker, tick)
      is_due = is_up and ticks_had[index] == operator.ticks_per_record
      expect slow.has_just_finished(plan, index) == is_due
      if is_due { ticks_had[index] = 0 }

      queued = slow.workers[operator.worker].backlog.queued()
      if is_up and queued.any(records => plan.operator(records.point) == index) {
        ticks_had[index] += 1
      }
    }
  }

  var simulation = Simulation.new(plan, seed), happenings = List<Happening>()
  simulation.run(last, happening => happenings.push(happening))
  expect happenings == slow.happenings
}

// Records go from one worker to another, and perhaps a third listens. The link or one of its ends
// fails again and again, to a rhythm of up to three beats. Its good spells are about as long as it
// takes to ask what's missing and send it, so that they often end partway through that.
fn flapping_scenario(edit rng: random.Rng, records: Size, outages: Size) -> Scenario {
  var scenario = parser.parse("""
    worker a
    worker b
    operator x on a
    operator y on b
    connect x to y
    batch 1 into x records {records}
    """)
  if rng.chance(0.3) { scenario.workers.push("c") }
  scenario.links = Links { delay: below(edit rng, 3) + 1, jitter: below(edit rng, 4) / 3 }
  round_trip = Size(2 * scenario.links.longest_delay())
  broken = [Broken.worker(1), :link(0, 1), :worker(0)][below(edit rng, 5) / 2]
  beats = List.filled_by(below(edit rng, 3) + 1, _ => {
    (below(edit rng, 2 * round_trip) + 1, below(edit rng, 2 * round_trip) + 1)
  })

  var tick: Size = 0
  for at in 0..outages {
    (good, bad) = beats[at % beats.size]
    scenario.outages.push(Outage { broken, from: tick + good, until: tick + good + bad })
    tick += good + bad
  }

  scenario
}

test "messages grow in step with records and outages, whatever their rhythm" (seed: u32) {
  var rng = random.new(seed)
  (records, outages) = (1500, 600)
  scenario = flapping_scenario(edit rng, Size(records), Size(outages))
  var simulation = Simulation.new(Frozen.of(Plan.new(scenario)), seed)
  simulation.run(none, _ => {})
  expect simulation.is_finished() and simulation.handled.sum() == 1 + 2 * records

  // Sending the whole backlog after each outage would take a million or more.
  expect simulation.network.traffic.sent <= 100 * records + 200 * outages
}

test "all that was lost arrives within a few round trips of the last outage" (seed: u32) {
  var rng = random.new(seed)
  scenario = flapping_scenario(edit rng, records: 1500, outages: 600)
  end = scenario.outages.last()?.until else panic("the last outage ends")
  var simulation = Simulation.new(Frozen.of(Plan.new(scenario)), seed)
  simulation.run(end, _ => {})
  before = copy simulation.workers

  // It takes up to three to ask what's missing and send it all at once.
  simulation.run(end + 6 * 2 * scenario.links.longest_delay(), _ => {})
  for sender in before {
    for receiver in simulation.workers {
      expect sender.in_transit_to(receiver).is_empty()
      expect sender.tracker.journal.all(update => {
        receiver.tracker.heard[update.origin].has(update.number)
      })
    }
  }
}

test "a run skips a long wait, and can stop and resume" {
  plan = plan_of("worker a\nworker b\noperator x on a\nbatch 1 into x at 999999999\ndown b")
  var simulation = Simulation.new(Frozen.of(plan), 1)
  simulation.run(50, _ => {})
  expect simulation.now == 50 and simulation.next_tick == 999_999_999
  simulation.run(none, _ => {})
  expect simulation.closed_at == [none, 1_000_000_000] and simulation.next_tick is none
}

test "a run skips a long outage, and counts the questions that were lost in it" {
  plan = plan_of("worker a\nworker b\noperator x on a\nbatch 1 into x\ndown b until 1000000000")
  var simulation = Simulation.new(Frozen.of(plan), 1)

  // It loses two updates, and a question at each even tick after 0.
  simulation.run(1000, _ => {})
  expect simulation.network.traffic.lost == 2 + 500
  simulation.run(none, _ => {})
  expect simulation.network.traffic.lost == 2 + 499_999_999
  expect simulation.workers[1].tracker.journal.size == 2
}

test "a run ends even if workers take turns to ask one that's down" {
  plan = plan_of("""
    worker a
    worker b
    worker dead
    operator x on a
    batch 1 into x
    down dead
    """)
  var simulation = Simulation.new(Frozen.of(plan), 1)
  simulation.run(1000, _ => {})
  expect simulation.next_tick is none

  // A long search first found it with this scenario and seed.
  searched = plan_of("""
    worker w0
    worker w1
    worker w2
    worker w3
    operator op0 on w1 takes 3
    operator op1 on w0 takes 3
    operator op2 on w2 takes 3
    operator op3 on w0 takes 3
    operator op4 on w0 takes 3
    loop op0 to op0
    loop op4 to op1
    connect op0 to op3
    loop op3 to op1
    loop op2 to op0
    loop op4 to op2
    batch 1 into op1 at 10 records 3 loops 2
    batch 1 into op1 at 19 loops 2
    batch 0 into op4 at 13 records 3
    batch 1 into op1 at 11 records 2 loops 1
    network repeat 30
    down w2 from 1
    """)
  (found, _) = referee_plan(Frozen.of(searched), 2593355247)
  expect found.next_tick is none
}
