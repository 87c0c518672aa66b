part of worker

// The terms that a worker's claims use. Nothing here runs.

// How many records it has shipped to a point.
spec fn Output.shipped_to(self, point: Int) -> Int {
  @sent.sum(envelope => if envelope.message is :shipment(shipment) {
    shipment.records.count_at(point)
  } else {
    0
  })
}

// How many more records for a point have come from these peers than have gone to them.
pub spec fn gained_at(peers: [Peer], point: Int) -> Int {
  peers.sum(peer => total_at(peer.inbox.accepted, point) - total_at(peer.outbox.sent, point))
}

// Whether this is a timestamp or a window of one of its own operators, and its tracker has closed
// it.
pub spec fn Worker.has_closed(self, point: Int) -> Bool {
  speaks_for(@plan, @id, point) and @tracker.is_closed.get(point) == true
}

// A worker tracks every point, but only speaks for its own operators.
spec fn speaks_for(plan: Plan, worker: Int, point: Int) -> Bool {
  plan.places.get(point) is some(:stamp(_)) | some(:window(_)) and plan.is_owner(worker, point)
}

// How many units of work it has finished at a point.
pub spec fn Worker.finished_at(self, point: Int) -> Int {
  @made.count(update => update.finished == point)
}

// Whether a total has a result to send for this timestamp, or has sent it.
pub spec fn Worker.has_result_for(self, point: Point) -> Bool {
  @plan.places.get(point) is some(:stamp(stamp)) | some(:window(stamp))
    and (@plan.scenario.is_running(stamp.operator) or @finished_at(point) > 0)
}

// The timestamp's result, if there is one, is either owed or has been sent once. It's due or sent
// exactly when the timestamp has closed.
pub spec fn Worker.keeps_result(self, point: Point, later: Point) -> Bool {
  sent = @finished_at(later)
  is_owed = @backlog.owed.has(later)
  sent + (if is_owed { 1 } else { 0 }) == (if @has_result_for(point) { 1 } else { 0 })
    and if @tracker.is_closed.get(point) == true {
      not is_owed or @backlog.is_due(later)
    } else {
      sent == 0 and not @backlog.is_due(later)
    }
}

// The events that were added tell of exactly the timestamps that have closed and the work that has
// been finished, once each.
pub spec fn is_reported(was: Worker, worker: Worker, before: Output, after: Output) -> Bool {
  every point: Point {
    closings(after.events, point) - closings(before.events, point)
        == (if worker.has_closed(point) { 1 } else { 0 })
          - (if was.has_closed(point) { 1 } else { 0 })
      and finishes(after.events, point) - finishes(before.events, point)
        == worker.finished_at(point) - was.finished_at(point)
  }
}

pub spec fn closings(events: [Event], point: Int) -> Int {
  events.count(event => event is :closed(closed) and closed == point)
}

pub spec fn finishes(events: [Event], point: Int) -> Int {
  events.count(event => event is :made(update) and update.finished == point)
}

pub spec fn Worker.knows(self, update: Frozen<Update>) -> Bool {
  @made.has(update) or @tracker.journal.has(update)
}

// Whether the message is from this worker, and its state bears out what the message says.
pub spec fn Worker.stands_by(self, envelope: Envelope) -> Bool {
  envelope.from == @id and @peers.get(envelope.to) is some(peer) and match envelope.message {
    :shipment(shipment) => peer.outbox.sent.has(shipment)
    :update(update) => @knows(update)
    :question(_) => true
    :answer(answer) => every number: Size {
      not answer.shipments.has(number) or peer.inbox.numbers.has(number)
    }
  }
}

pub spec fn Worker.stands_by_all(self, output: Output) -> Bool {
  every envelope in output.sent { @stands_by(envelope) }
}

// Whether this can be a later state of `was`, which has had no message since then but `heard`. It
// has forgotten nothing, and made up nothing about another worker.
pub spec fn Worker.follows(self, was: Worker, heard: Envelope?) -> Bool {
  @id == was.id
    and @plan == was.plan
    and @peers.size == was.peers.size
    and was.made.is_prefix_of(@made)
    and (every update in was.tracker.journal { @tracker.journal.has(update) })
    and (every update in @tracker.journal {
      was.tracker.journal.has(update)
        or @made.has(update)
        or (heard?.message is some(:update(told)) and told == update)
    })
    and every id, peer in @peers {
      peer.follows(
        was.peers[id],
        if heard is some(envelope) and envelope.from == id { envelope.message } else { none },
      )
    }
}

spec fn Peer.follows(self, was: Peer, heard: Message?) -> Bool {
  (every shipment in was.outbox.sent { @outbox.sent.has(shipment) })
    and (every shipment in was.inbox.accepted { @inbox.accepted.has(shipment) })
    and (every shipment in @inbox.accepted {
      was.inbox.accepted.has(shipment) or (heard is some(:shipment(told)) and told == shipment)
    })
    and every shipment in @outbox.sent {
      not @outbox.has_dropped(shipment)
        or was.outbox.has_dropped(shipment)
        or (heard is some(:answer(answer)) and answer.shipments.has(shipment.number))
    }
}

// What each of a worker's rules guarantees, given the worker and its output beforehand.
pub spec fn Worker.has_acted(
  self,
  was: Worker,
  heard: Envelope?,
  before: Output,
  after: Output,
) -> Bool {
  @follows(was, heard)
    and (not was.stands_by_all(before) or @stands_by_all(after))
    and is_reported(was, self, before, after)
}

proof fn follows_in_turn(first: Worker, second: Worker, third: Worker) {
  require second.follows(first, none), third.follows(second, none)

  about second.follows(first, none), third.follows(second, none)
  claim third.follows(first, none)

  prove every id, peer in third.peers { peer.follows(first.peers[id], none) }
}

// Whether the message makes sense here. Unless it's a repeat, it has to be about an open point.
pub spec fn Worker.can_receive(self, envelope: Envelope) -> Bool {
  peer = @peers.get(envelope.from) else return false
  match envelope.message {
    :shipment(Shipment { number, records }) => may_queue(@plan, @id, records)
      and (peer.inbox.numbers.has(number) or not @tracker.is_closed[records.point])
    :update(update) => @tracker.can_apply(update) and (update.origin != @id or @made.has(update))
    :question(_) | :answer(_) => true
  }
}

pub spec fn Worker.holds_only_open_work(self) -> Bool {
  every point, is_closed in @tracker.is_closed { not is_closed or @backlog.held_at(point) == 0 }
}

// A record only starts a result that directly follows its point. Any other is behind a window that
// the record keeps open, and so is still owed.
proof fn result_waits_for_records(worker: Worker, point: Point) {
  require worker.plan.is_owner(worker.id, point), not worker.tracker.is_closed[point]
  claim if worker.plan.own_result(point) is some(later) {
    worker.plan.is_result_of(later, point) or worker.backlog.owed.has(later)
  }
}
