// The simulated links between workers, and the outages of both. A seed decides every fault.
import random
import ./backlog { Time }
import ./outages { Outages }
import ./scenario { Links, Outage }
import ./worker { Envelope }

pub data Traffic { sent: Int = 0, lost: Int = 0, repeated: Int = 0 }

pub type Network {
  links: Links,
  outages: Outages,
  rng: random.Rng,
  in_flight: Heap<Packet>,
  next_serial: Size,
  pub readonly traffic: Traffic,
}

// The serial keeps packets that arrive at the same tick in the order that they were sent.
data Packet { tick: Int, serial: Size, envelope: Envelope }

fn arrives_before(a: Packet, b: Packet) -> Bool { (a.tick, a.serial) < (b.tick, b.serial) }

// The messages that are on their way.
pub spec fn Network.messages(self) -> [Envelope] {
  @in_flight.items().map(packet => packet.envelope)
}

pub spec fn Network.carries(self, envelope: Envelope) -> Bool {
  any other in @messages() { identical(other, envelope) }
}

pub fn Network.new(links: Links, outages: [Outage], seed: u64) -> Network {
  claim result.messages().is_empty()

  Network {
    links,
    outages: Outages.new(outages),
    rng: random.new(seed),
    in_flight: Heap(),
    next_serial: 0,
    traffic: Traffic {},
  }
}

pub fn Network.is_up(self, worker: Size, now: Int) -> Bool {
  not @outages.is_broken(:worker(worker), now)
}

// What a worker's clocks show, or none if it's down.
pub fn Network.time_on(self, worker: Size, now: Int) -> Time? {
  Time { tick: now, uptime: try @outages.uptime(worker, now) }
}

pub fn Network.is_cut(self, one: Size, other: Size, now: Int) -> Bool {
  @outages.is_broken(:link(one, other), now)
}

// Whether a message that arrived now would get through. It doesn't matter if its sender is down.
pub fn Network.can_deliver(self, from: Size, to: Size, now: Int) -> Bool {
  @is_up(to, now) and not @is_cut(from, to, now)
}

pub fn Network.send_all(edit self, take envelopes: List<Envelope>, now: Int) {
  // It never makes up or alters a message.
  claim every other in @messages() {
    (old self).carries(other) or any envelope in envelopes { identical(other, envelope) }
  }

  for envelope in take envelopes { @send(envelope, now) }
}

fn Network.send(edit self, take envelope: Envelope, now: Int) {
  claim every other in @messages() { identical(other, envelope) or (old self).carries(other) }

  @traffic.sent += 1
  if @is_hopeless(envelope, now) or @rng.below(100) < @links.loss_percent {
    @traffic.lost += 1
    return
  }

  if @rng.below(100) < @links.repeat_percent {
    @traffic.repeated += 1
    @launch(envelope, now)
  }

  @launch(envelope, now)
}

// Whether an outage is sure to lose this message. Then it draws no random numbers, so it makes no
// difference to later faults whether it's really sent or only counted.
fn Network.is_hopeless(self, envelope: Envelope, now: Int) -> Bool {
  @is_cut(envelope.from, envelope.to, now)
    or @outages.stays_broken(:worker(envelope.to), now, now + @links.longest_delay())
}

// Counts hopeless messages as sent and lost.
pub fn Network.count_hopeless(edit self, count: Int) {
  claim identical(@messages(), (old self).messages())

  @traffic.sent += count
  @traffic.lost += count
}

fn Network.launch(edit self, take envelope: Envelope, now: Int) {
  claim every other in @messages() { identical(other, envelope) or (old self).carries(other) }

  tick = now + @links.delay + @rng.between(0, @links.jitter)

  // This is decided now, or questions to a dead worker could keep something in flight for ever.
  if not @can_deliver(envelope.from, envelope.to, tick) {
    @traffic.lost += 1
    return
  }

  @in_flight.push(Packet { tick, serial: @next_serial, envelope }, arrives_before)
  @next_serial += 1
}

// The next message that has arrived by this tick.
pub fn Network.receive(edit self, now: Int) -> Envelope? {
  claim if result is some(envelope) { (old self).carries(envelope) }
  claim every envelope in @messages() { (old self).carries(envelope) }

  if (try @in_flight.peek()).tick > now { return none }
  (try @in_flight.pop(arrives_before)).envelope
}

// The first tick after this one at which a message arrives, or an outage begins or ends.
pub fn Network.next_tick(self, now: Int) -> Int? {
  var ticks = List<Int>()
  if @in_flight.peek() is some(first) { ticks.push(first.tick) }
  if @outages.next_change(now) is some(tick) { ticks.push(tick) }
  ticks.min()
}
