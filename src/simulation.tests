// The rules in NOTES.md, tried on random dataflows with random faults.
import graph
import random
import ./holdups
import ./model { Spot }
import ./referee { Referee, watched_run }
import ./report
import ./samples { Mix, faulty_scenario, flapping_scenario, interrupted_scenario, mixes, plan_of }
import ./scenario { Links }
import ./slow_run { SlowRun }

fn refereed_run(
  seed: u32,
  mix: Mix,
  all_recover: Bool,
  until: Int? = none,
) -> (Simulation, Referee) {
  var rng = random.new(seed)
  watched_run(Frozen.of(Plan.new(faulty_scenario(edit rng, mix, all_recover))), seed, until)
}

// The workers that are up and that this one can still hear from, directly or through others.
fn Simulation.in_touch(self, worker: Size) -> Set<Size> {
  everyone = List.filled_by(@workers.size, id => Size(id))
  graph.reachable([worker], one => everyone.filter(other => @network.can_deliver(one, other, @now)))
}

test "if everything recovers, every timestamp closes with the right result" (seed: u32) {
  (simulation, _) = refereed_run(seed, each(mixes), all_recover: true)
  scenario = simulation.plan.scenario
  var results = Map<Spot, Int>()
  for point, place in simulation.plan.places {
    if place is :input(_) | :junction(_) { continue }
    expect place is :result(_) or simulation.closed_at[point] is not none
    handled = simulation.handled[point]
    if handled > 0 { results[model.spot_of(scenario, place)] = handled }
  }

  expect results == model.results(scenario)
  for worker in simulation.workers { expect worker.tracker.counts.all(count => count == 0) }
}

test "whenever a run stops, the table has each closed timestamp's final figure" (
  seed: u32,
  until: u8,
) {
  (simulation, referee) = refereed_run(seed, each(mixes), all_recover: false, until: Int(until))
  scenario = simulation.plan.scenario
  handled = model.results(scenario)
  var expected = List<Text>()
  for point, place in simulation.plan.places {
    :stamp(stamp) | :window(stamp) = place else continue
    if referee.is_closing(point) and simulation.closed_at[point] is some(tick) {
      figure = model.figure(scenario, handled, Spot { ..referee.spot(point), stage: :records })
      count = "{stamp.loop_count}{if stamp.is_tail { "+" } else { "" }}"
      expected.push("{tick} op{stamp.operator} {stamp.batch} {count} {figure}")
    }
  }

  summary = report.summary(simulation)
  rows = summary.lines()
    .filter(line => line.words().get(1)?.starts_with("op") == true and line.starts_with(" "))
  expect rows.map(row => row.words().list().join(" ")).sorted() == expected.sorted()
}

test "a lasting outage holds back exactly what its stuck work could affect" (seed: u32) {
  (simulation, referee) = refereed_run(seed, each(mixes), all_recover: false)
  plan = simulation.plan
  is_up =
    List.filled_by(simulation.workers.size, id => simulation.network.is_up(id, simulation.now))

  // Work is only left over at a worker that's down, or that a sender can't get through to, unless
  // it's a result whose timestamp is open.
  for point in referee.busy_points() {
    if plan.places[point] is :result(_) {
      expect not referee.closed.any(closed => referee.result_for(closed) == point)
      continue
    }

    owner = plan.owner(point)
    expect not is_up[owner] or plan.order.predecessors[point].any(earlier => {
      plan.places[earlier] is not :junction(_)
        and not simulation.network.can_deliver(owner, plan.owner(earlier), simulation.now)
    })
  }

  for id in 0..is_up.size {
    if not is_up[id] { continue }
    in_touch = simulation.in_touch(id)
    unreported = referee.history.filter(update => {
      not in_touch.any(other => referee.heard.has((other, update.origin, update.number)))
    })

    reach = referee.reach(referee.busy_points() + unreported.map(update => update.finished))
    for point, place in plan.places {
      if place is :stamp(_) | :window(_) and plan.owner(point) == id {
        expect (simulation.closed_at[point] is none) == referee.could_affect(reach, point)
      }
    }
  }
}

test "whenever a run stops, each open timestamp has a true reason" (seed: u32, until: u8) {
  (simulation, referee) = refereed_run(seed, each(mixes), all_recover: false, until: Int(until))
  found = holdups.find(simulation)
  for point in 0..simulation.plan.places.size {
    expect found.has(point) == (referee.is_closing(point) and simulation.closed_at[point] is none)
  }

  earliest = List.filled_by(simulation.workers.size, worker => referee.earliest_work(worker))
  for point, reasons in found {
    expect not reasons.is_empty()
    waiter = simulation.plan.owner(point)
    behind = referee.behind_lower_batches(earliest[waiter])
    lowest = referee.lowest_in_windows(earliest[waiter])
    expect Set.of(reasons.map(reason => reason.point)) == Set.of(earliest[waiter].filter(work => {
      referee.could_affect(referee.reach([work], barred: behind, only_from: lowest), point)
    }))

    for reason in reasons {
      expect reason.count > 0 and referee.could_affect(referee.reach([reason.point]), point)
      referee.check_whereabouts(reason)

      unheard = referee.unheard(waiter, reason.point)
      here = reasons.filter(other => other.point == reason.point)
      expect here.sum(other => other.count) == referee.outstanding[reason.point] + unheard
      expect here.sum(other => if other.whereabouts == :unreported { other.count } else { 0 })
        == unheard
    }
  }
}

test "skipping ticks changes nothing that a run shows" (seed: u32, pause: u8, is_steady: Bool) {
  var rng = random.new(seed)
  var scenario = faulty_scenario(edit rng, each(mixes), all_recover: false)
  if is_steady { scenario.links = Links { delay: scenario.links.delay } }
  plan = Frozen.of(Plan.new(scenario))
  var simulation = Simulation.new(plan, seed), slow = SlowRun.new(plan, seed)
  var happenings = List<Happening>()
  stops: List<Int?> = [Int(pause), none]
  for until in stops {
    simulation.run(until, happening => happenings.push(happening))
    slow.run(simulation.now)
    expect happenings == slow.happenings
    expect simulation.network.traffic == slow.network.traffic
  }

  // Nothing more would have happened after it settled.
  slow.run(simulation.now + 200)
  expect happenings == slow.happenings
}

test "a record is finished as soon as its worker has been up for all its ticks" (seed: u32) {
  var rng = random.new(seed)
  scenario = interrupted_scenario(edit rng, each(mixes))
  plan = Frozen.of(Plan.new(scenario))
  var slow = SlowRun.new(plan, seed)
  var ticks_had = List.filled(scenario.operators.size, 0)  // By each operator's first record.
  last = 150
  for tick in 0..=last {
    slow.run(tick)
    for index, operator in scenario.operators {
      is_up = not model.is_down(scenario, operator.worker, tick)
      is_due = is_up and ticks_had[index] == operator.ticks_per_record
      expect slow.has_just_finished(plan, index) == is_due
      if is_due { ticks_had[index] = 0 }

      queued = slow.workers[operator.worker].backlog.queued()
      if is_up and queued.any(records => plan.operator(records.point) == index) {
        ticks_had[index] += 1
      }
    }
  }

  var simulation = Simulation.new(plan, seed), happenings = List<Happening>()
  simulation.run(last, happening => happenings.push(happening))
  expect happenings == slow.happenings
}

test "messages grow in step with records and outages, whatever their rhythm" (seed: u32) {
  var rng = random.new(seed)
  (records, outages) = (1500, 600)
  scenario = flapping_scenario(edit rng, Size(records), Size(outages))
  var simulation = Simulation.new(Frozen.of(Plan.new(scenario)), seed)
  simulation.run(none, _ => {})
  expect simulation.is_finished() and simulation.handled.sum() == 1 + 2 * records

  // Sending the whole backlog after each outage would take a million or more.
  expect simulation.network.traffic.sent <= 100 * records + 200 * outages
}

test "all that was lost arrives within a few round trips of the last outage" (seed: u32) {
  var rng = random.new(seed)
  scenario = flapping_scenario(edit rng, records: 1500, outages: 600)
  end = scenario.outages.last()?.until else panic("the last outage ends")
  var simulation = Simulation.new(Frozen.of(Plan.new(scenario)), seed)
  simulation.run(end, _ => {})
  before = copy simulation.workers

  // It takes up to three to ask what's missing and send it all at once.
  simulation.run(end + 6 * 2 * scenario.links.longest_delay(), _ => {})
  for sender in before {
    for receiver in simulation.workers {
      expect sender.in_transit_to(receiver).is_empty()
      expect sender.tracker.journal.all(update => {
        receiver.tracker.heard[update.origin].has(update.number)
      })
    }
  }
}

test "a run skips a long wait, and can stop and resume" {
  plan = plan_of("worker a\nworker b\noperator x on a\nbatch 1 into x at 999999999\ndown b")
  var simulation = Simulation.new(Frozen.of(plan), 1)
  simulation.run(50, _ => {})
  expect simulation.now == 50 and simulation.next_tick == 999_999_999
  simulation.run(none, _ => {})
  expect simulation.closed_at == [none, 1_000_000_000] and simulation.next_tick is none
}

test "a run skips a long outage, and counts the questions that were lost in it" {
  plan = plan_of("worker a\nworker b\noperator x on a\nbatch 1 into x\ndown b until 1000000000")
  var simulation = Simulation.new(Frozen.of(plan), 1)

  // It loses two updates, and a question at each even tick after 0.
  simulation.run(1000, _ => {})
  expect simulation.network.traffic.lost == 2 + 500
  simulation.run(none, _ => {})
  expect simulation.network.traffic.lost == 2 + 499_999_999
  expect simulation.workers[1].tracker.journal.size == 2
}

test "a run ends even if workers take turns to ask one that's down" {
  plan = plan_of("""
    worker a
    worker b
    worker dead
    operator x on a
    batch 1 into x
    down dead
    """)
  var simulation = Simulation.new(Frozen.of(plan), 1)
  simulation.run(1000, _ => {})
  expect simulation.next_tick is none

  // A long search first found it with this scenario and seed.
  searched = plan_of("""
    worker w0
    worker w1
    worker w2
    worker w3
    operator op0 on w1 takes 3
    operator op1 on w0 takes 3
    operator op2 on w2 takes 3
    operator op3 on w0 takes 3
    operator op4 on w0 takes 3
    loop op0 to op0
    loop op4 to op1
    connect op0 to op3
    loop op3 to op1
    loop op2 to op0
    loop op4 to op2
    batch 1 into op1 at 10 records 3 loops 2
    batch 1 into op1 at 19 loops 2
    batch 0 into op4 at 13 records 3
    batch 1 into op1 at 11 records 2 loops 1
    network repeat 30
    down w2 from 1
    """)
  (found, _) = watched_run(Frozen.of(searched), 2593355247)
  expect found.next_tick is none
}
