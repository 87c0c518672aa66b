// The two ends of the link that takes one worker's records to another. The sender numbers its
// shipments and keeps each until it's confirmed, and the receiver accepts each number once.
import ./allowance { Allowance }
import ./numbers { Numbers }
import ./order { Point }
import ./scenario { Links }
import ./sums { sum_splits }

// Records that are alike: they're at the same point, and need to go round `loops` times in all.
pub data Records { point: Point, loops: Size, count: Size }

pub spec fn Records.count_at(self, point: Int) -> Int {
  if @point == point { @count } else { 0 }
}

pub data Shipment { number: Size, records: Records }

pub spec fn total_at(shipments: [Shipment], point: Int) -> Int {
  shipments.sum(shipment => shipment.records.count_at(point))
}

pub type Outbox {
  pub readonly next_number: Size = 0,
  pub readonly unconfirmed: List<Shipment> = [],
  pub readonly sent: ProofOnly<List<Shipment>> = proof_only([]),
  allowance: Allowance = Allowance.new(),
}
  // No number is used twice.
  claim @sent.size == @next_number and every number, shipment in @sent { shipment.number == number }
  claim every shipment in @unconfirmed { @sent.has(shipment) }
  claim @unconfirmed.all_distinct(shipment => shipment.number)

pub fn Outbox.new() -> Outbox { Outbox {} }

// Whether it has sent this shipment, and won't send it again.
pub spec fn Outbox.has_dropped(self, shipment: Shipment) -> Bool {
  @sent.has(shipment) and not @unconfirmed.has(shipment)
}

pub fn Outbox.add(edit self, records: Records) -> Shipment {
  claim result.records == records
  claim @sent == old @sent + [result] and @unconfirmed == old @unconfirmed + [result]

  shipment = Shipment { number: @next_number, records }
  @next_number += 1
  @unconfirmed.push(shipment)
  @sent = proof_only(@sent + [shipment])
  shipment
}

pub fn Outbox.confirm(edit self, arrived: Numbers) {
  claim @sent == old @sent
  claim every shipment in @sent {
    @has_dropped(shipment) == ((old self).has_dropped(shipment) or arrived.has(shipment.number))
  }

  @unconfirmed.retain(shipment => not arrived.has(shipment.number))
}

// Takes in the numbers that have arrived, and returns the shipments to send again. Those from the
// number `mark` on may still be on their way.
pub fn Outbox.resend(edit self, arrived: Numbers, mark: Size, links: Links) -> List<Shipment> {
  claim @sent == old @sent and every shipment in result { @sent.has(shipment) }
  claim every shipment in @sent {
    if @has_dropped(shipment) {
      (old self).has_dropped(shipment) or arrived.has(shipment.number)
    }
  }

  rest = @unconfirmed[@unconfirmed.partition_point(each => each.number < arrived.first_missing)..]
  overdue = rest[..rest.partition_point(shipment => shipment.number < mark)]
  resend = @allowance.resend(overdue, @next_number, arrived.first_missing, links, shipment => {
    not arrived.has(shipment.number)
  })

  // This looks at every shipment, so it waits until the allowance has paid for that.
  if resend.checked == overdue.size { @confirm(arrived) }
  resend.missing
}

pub type Inbox {
  pub readonly numbers: Numbers = Numbers.new(),
  pub readonly accepted: ProofOnly<List<Shipment>> = proof_only([]),
}
  // No number is accepted twice.
  claim @accepted.all_distinct(shipment => shipment.number)
  claim every number: Size {
    @numbers.has(number) == @accepted.any(shipment => shipment.number == number)
  }

pub fn Inbox.new() -> Inbox { Inbox {} }

// Returns false for a repeat.
pub fn Inbox.accept(edit self, shipment: Shipment) -> Bool {
  claim result == not (old @numbers).has(shipment.number)
  claim @accepted == if result { old @accepted + [shipment] } else { old @accepted }

  if not @numbers.add(shipment.number) { return false }
  @accepted = proof_only(@accepted + [shipment])
  true
}

// The receiver has only accepted what was sent, and the sender has only dropped what was accepted.
pub spec fn are_in_step(outbox: Outbox, inbox: Inbox) -> Bool {
  (every shipment in inbox.accepted { outbox.sent.has(shipment) })
    and every shipment in outbox.sent {
      inbox.accepted.has(shipment) or not outbox.has_dropped(shipment)
    }
}

// The shipments that the sender still has, and that the receiver would accept.
pub spec fn in_transit(outbox: Outbox, inbox: Inbox) -> [Shipment] {
  outbox.unconfirmed.filter(shipment => not inbox.numbers.has(shipment.number))
}

pub proof fn unaccepted_is_in_transit(outbox: Outbox, inbox: Inbox, shipment: Shipment) {
  require are_in_step(outbox, inbox), outbox.sent.has(shipment)
  claim inbox.numbers.has(shipment.number)
    or total_at(in_transit(outbox, inbox), shipment.records.point) >= shipment.records.count

  if not inbox.numbers.has(shipment.number) { prove in_transit(outbox, inbox).has(shipment) }
}

pub proof fn accepted_or_in_transit(outbox: Outbox, inbox: Inbox, point: Int) {
  require are_in_step(outbox, inbox)
  claim total_at(outbox.sent, point)
    == total_at(inbox.accepted, point) + total_at(in_transit(outbox, inbox), point)

  prove every shipment in outbox.sent {
    inbox.accepted.has(shipment) == inbox.numbers.has(shipment.number)
  }

  spec rest = outbox.sent.filter(shipment => not inbox.accepted.has(shipment))
  spec moving = in_transit(outbox, inbox)
  sum_splits(outbox.sent, inbox.accepted, shipment => shipment.records.count_at(point))
  prove every shipment in rest { moving.has(shipment) }
  sum_splits(rest, moving, shipment => shipment.records.count_at(point))
}

test "a shipment is accepted once, and kept until it's confirmed" {
  var outbox = Outbox.new(), inbox = Inbox.new()
  records = Records { point: 1, loops: 0, count: 2 }
  lost = outbox.add(records)
  repeated = outbox.add(records)
  expect inbox.accept(repeated)
  expect not inbox.accept(repeated)

  outbox.confirm(inbox.numbers)
  expect outbox.unconfirmed == [lost]
  expect inbox.accept(lost)
}
