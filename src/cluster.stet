// What follows when workers have only heard what the others really said. Nothing here runs.
//
// Their updates then form the lawful history that guarantees.stet asks for, and its counts are the
// work that's really in their queues and on the links between them.
import ./backlog { held_at_first }
import ./guarantees { closed_is_final, is_view_of, unheard }
import ./order { Point }
import ./plan { Plan }
import ./shipments {
  accepted_or_in_transit, are_in_step, in_transit, total_at, unaccepted_is_in_transit,
}
import ./sums { has_no_repeats, sums_add }
import ./tracker { Update, change_at, count_after }
import ./worker { Envelope, Worker, gained_at }

// They share a plan, each update that one has applied was made by its origin, and the two ends of
// each link are in step.
pub spec fn agree(plan: Frozen<Plan>, workers: [Worker]) -> Bool {
  workers.size == plan.scenario.workers.size
    and (every id, worker in workers {
      worker.id == id and worker.plan == plan and worker.peers.size == workers.size
    })
    and (every worker in workers {
      every update in worker.tracker.journal { workers[update.origin].made.has(update) }
    })
    and every from in 0..workers.size {
      every to in 0..workers.size {
        are_in_step(workers[from].peers[to].outbox, workers[to].peers[from].inbox)
      }
    }
}

// Whether the worker that a message is from really said it.
pub spec fn is_genuine(workers: [Worker], envelope: Envelope) -> Bool {
  workers.get(envelope.from) is some(sender) and sender.stands_by(envelope)
}

// The workers still agree after one of them has acted, by itself or on any genuine message.
pub proof fn agreement_lasts(
  plan: Frozen<Plan>,
  workers: [Worker],
  id: Size,
  worker: Worker,
  heard: Envelope?,
) {
  require agree(plan, workers), id < workers.size, worker.follows(workers[id], heard)
  require if heard is some(envelope) { envelope.to == id and is_genuine(workers, envelope) }
  claim agree(plan, workers.with_item_at(id, worker))

  spec after = workers.with_item_at(id, worker)
  prove every other, peer in worker.peers {
    are_in_step(peer.outbox, workers[other].peers[id].inbox)
      and are_in_step(workers[other].peers[id].outbox, peer.inbox)
  }

  prove are_in_step(worker.peers[id].outbox, worker.peers[id].inbox)
  prove every update in worker.tracker.journal { after[update.origin].made.has(update) }
}

// A message stays genuine however late it's delivered, and however often.
pub proof fn stays_genuine(
  workers: [Worker],
  id: Size,
  worker: Worker,
  heard: Envelope?,
  envelope: Envelope,
) {
  require id < workers.size, worker.follows(workers[id], heard), is_genuine(workers, envelope)
  claim is_genuine(workers.with_item_at(id, worker), envelope)
}

// Every update that has been made so far.
pub spec fn history(workers: [Worker]) -> [Frozen<Update>] {
  workers.flat_map(worker => worker.made)
}

// The work that really exists at a point: inputs still to come, records queued or in transit, and
// results that are owed.
pub spec fn outstanding(workers: [Worker], point: Int) -> Int {
  claim every worker in workers { worker.backlog.held_at(point) <= result }
  claim result >= 0

  workers.sum(worker => worker.backlog.held_at(point))
    + workers.sum(from => workers.sum(to => between(from, to, point)))
}

spec fn between(from: Worker, to: Worker, point: Int) -> Int {
  claim result >= 0

  sender = from.peers.get(to.id) else return 0
  receiver = to.peers.get(from.id) else return 0
  total_at(in_transit(sender.outbox, receiver.inbox), point)
}

// **No record is lost or copied.** The updates add up to exactly the work that's outstanding.
pub proof fn counts_are_true(plan: Frozen<Plan>, workers: [Worker], point: Point) {
  require agree(plan, workers), point < plan.places.size
  claim count_after(plan.order, history(workers), point) == outstanding(workers, point)

  updates_account_for_backlogs(plan, workers, point)
  one_worker_has_each_first_unit(plan, workers, point)
  gains_cancel(plan, workers, point)
}

// Each worker's tracker has what guarantees.stet asks for.
pub proof fn history_is_lawful(plan: Frozen<Plan>, workers: [Worker]) {
  require agree(plan, workers)
  claim every worker in workers { is_view_of(worker.tracker, history(workers)) }

  each_update_is_made_once(workers)
  prove every point in 0..plan.places.size {
    count_after(plan.order, history(workers), point) >= 0
  } by {
    counts_are_true(plan, workers, point)
  }
}

// Once any worker has closed a point, there's no work for it anywhere.
pub proof fn closed_has_no_work(plan: Frozen<Plan>, workers: [Worker], id: Size) {
  require agree(plan, workers), id < workers.size
  claim every point, is_closed in workers[id].tracker.is_closed {
    not is_closed or outstanding(workers, point) == 0
  }

  history_is_lawful(plan, workers)
  prove every point, is_closed in workers[id].tracker.is_closed {
    if is_closed { outstanding(workers, point) == 0 }
  } by {
    closed_is_final(workers[id].tracker, history(workers), point)
    counts_are_true(plan, workers, point)
  }
}

pub proof fn genuine_can_be_received(plan: Frozen<Plan>, workers: [Worker], envelope: Envelope) {
  require agree(plan, workers), is_genuine(workers, envelope)
  claim workers[envelope.to].can_receive(envelope)

  if envelope.message is :shipment(shipment) {
    closed_has_no_work(plan, workers, envelope.to)
    spec (from, to) = (workers[envelope.from], workers[envelope.to])
    spec point = shipment.records.point
    prove between(from, to, point)
      <= workers.sum(other => between(from, other, point))
      <= outstanding(workers, point)
    unaccepted_is_in_transit(from.peers[to.id].outbox, to.peers[from.id].inbox, shipment)
  }

  if envelope.message is :update(update) {
    spec view = workers[envelope.to].tracker
    history_is_lawful(plan, workers)
    prove history(workers).has(update)
    if view.is_closed[update.finished] { closed_is_final(view, history(workers), update.finished) }
  }
}

// However much a worker does by itself, it closes no point where it holds work.
pub proof fn held_work_stays_open(plan: Frozen<Plan>, workers: [Worker], id: Size) {
  require agree(plan, workers), id < workers.size
  claim every later: Worker {
    if later.follows(workers[id], none) { later.holds_only_open_work() }
  } by {
    agreement_lasts(plan, workers, id, later, none)
    closed_has_no_work(plan, workers.with_item_at(id, later), id)
  }
}

// No worker finishes any more work at a timestamp that its operator has closed.
pub proof fn closed_gets_no_more(
  plan: Frozen<Plan>,
  workers: [Worker],
  id: Size,
  worker: Worker,
  heard: Envelope?,
  point: Point,
) {
  require agree(plan, workers), id < workers.size, worker.follows(workers[id], heard)
  require agree(plan, workers.with_item_at(id, worker))
  require any closer in workers { closer.has_closed(point) }
  claim worker.finished_at(point) == workers[id].finished_at(point)

  if workers.first_where(closer => closer.has_closed(point)) is some(closer) {
    spec after = workers.with_item_at(id, worker)
    spec since = worker.made[workers[id].made.size..]
    history_is_lawful(plan, after)
    each_update_is_made_once(after)
    prove is_view_of(after[id].tracker, history(after))
    closed_is_final(closer.tracker, history(after), point)
    prove every update in since {
      after[id].made.has(update) and not closer.tracker.journal.has(update)
    }

    prove every update in since { unheard(closer.tracker, history(after)).has(update) }
    prove every update in since { update.finished != point }
    prove worker.made == workers[id].made + since
  }
}

proof fn each_update_is_made_once(workers: [Worker]) {
  require every id, worker in workers { worker.id == id }
  decreases workers.size
  claim has_no_repeats(history(workers))
  claim every update in history(workers) {
    workers.get(update.origin) is some(origin) and origin.made.has(update)
  }

  claim every worker in workers {
    every update in worker.made { history(workers).has(update) }
  }

  if workers.last() is some(last) {
    spec others = workers[..workers.size - 1]
    each_update_is_made_once(others)
  }
}

// This adds up the claim that each worker makes of its own backlog.
proof fn updates_account_for_backlogs(plan: Frozen<Plan>, workers: [Worker], point: Point) {
  require every worker in workers { worker.plan == plan }
  decreases workers.size
  claim workers.sum(worker => worker.backlog.held_at(point))
    == workers.sum(worker => held_at_first(plan, worker.id, point))
      + history(workers).sum(update => change_at(update, point))
      + workers.sum(worker => gained_at(worker.peers, point))

  if workers.last() is some(last) {
    spec others = workers[..workers.size - 1]
    updates_account_for_backlogs(plan, others, point)
  }
}

proof fn one_worker_has_each_first_unit(plan: Frozen<Plan>, workers: [Worker], point: Point) {
  require agree(plan, workers), point < plan.places.size
  claim workers.sum(worker => held_at_first(plan, worker.id, point))
    == if plan.order.begins_with_work[point] { 1 } else { 0 }

  if plan.order.begins_with_work[point] {
    spec owner = plan.scenario.operators[plan.operator(point)].worker
    sum_differs_at(workers, owner, worker => held_at_first(plan, worker.id, point), _ => 0)
  }
}

spec fn sent(from: Worker, to: Worker, point: Int) -> Int {
  if from.peers.get(to.id) is some(peer) { total_at(peer.outbox.sent, point) } else { 0 }
}

spec fn accepted(from: Worker, to: Worker, point: Int) -> Int {
  if to.peers.get(from.id) is some(peer) { total_at(peer.inbox.accepted, point) } else { 0 }
}

spec fn net_accepted(workers: [Worker], worker: Worker, point: Int) -> Int {
  workers.sum(from => accepted(from, worker, point))
    - workers.sum(to => accepted(worker, to, point))
}

// What one worker has shipped, another has gained, unless it's still in transit.
proof fn gains_cancel(plan: Frozen<Plan>, workers: [Worker], point: Point) {
  require agree(plan, workers)
  claim workers.sum(worker => gained_at(worker.peers, point))
      + workers.sum(from => workers.sum(to => between(from, to, point)))
    == 0

  prove every worker in workers {
    gained_at(worker.peers, point) + workers.sum(to => between(worker, to, point))
      == net_accepted(workers, worker, point)
  } by {
    gain_by_worker(workers, worker, point)
    prove every to in workers {
      sent(worker, to, point) == accepted(worker, to, point) + between(worker, to, point)
    } by {
      accepted_or_in_transit(worker.peers[to.id].outbox, to.peers[worker.id].inbox, point)
    }
  }

  sums_add(
    workers,
    worker => gained_at(worker.peers, point),
    from => workers.sum(to => between(from, to, point)),
    worker => net_accepted(workers, worker, point),
  )
  sums_add(
    workers,
    worker => net_accepted(workers, worker, point),
    from => workers.sum(to => accepted(from, to, point)),
    to => workers.sum(from => accepted(from, to, point)),
  )
  sum_by_rows_or_columns(
    workers,
    workers,
    (from, to) => accepted(from, to, point),
    from => workers.sum(to => accepted(from, to, point)),
    to => workers.sum(from => accepted(from, to, point)),
  )
}

proof fn gain_by_worker(workers: [Worker], worker: Worker, point: Point) {
  require workers.size <= worker.peers.size, every id, other in workers { other.id == id }
  decreases workers.size
  claim gained_at(worker.peers[..workers.size], point)
    == workers.sum(from => accepted(from, worker, point))
      - workers.sum(to => sent(worker, to, point))

  if not workers.is_empty() { gain_by_worker(workers[..workers.size - 1], worker, point) }
}
