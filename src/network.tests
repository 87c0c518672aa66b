import ./scenario { Broken }
import ./worker { Marks }

fn numbered(number: Size) -> Envelope {
  Envelope { from: 0, to: 1, message: :question(Marks { updates: number, shipments: 0 }) }
}

// Sends one message at each of the first `count` ticks, and lists those that arrive.
fn arrivals(edit network: Network, count: Size) -> List<Int> {
  var numbers = List<Int>()
  for now in 0..count + 20 {
    while network.receive(now) is some(envelope) {
      if envelope.message is :question(marks) { numbers.push(marks.updates) }
    }

    if now < count { network.send(numbered(now), now) }
  }

  numbers
}

test "a perfect link delivers each message once and in order" {
  var network = Network.new(Links {}, [], 1)
  expect arrivals(edit network, 4) == [0, 1, 2, 3]
  expect network.next_tick(24) is none
}

test "a bad link loses, repeats and reorders messages" {
  var network = Network.new(Links { loss_percent: 30, repeat_percent: 50, jitter: 5 }, [], 1)
  numbers = arrivals(edit network, 1000)
  traffic = network.traffic
  expect 250 < traffic.lost < 350 and 300 < traffic.repeated < 400
  expect numbers.size == traffic.sent - traffic.lost + traffic.repeated
  expect not numbers.is_sorted()
}

test "a message takes the delay, plus anything up to the jitter" {
  var network = Network.new(Links { delay: 3, jitter: 2 }, [], 1), ticks = List<Int>()
  for number in 0..100 { network.send(numbered(number), 10) }
  for now in 0..30 {
    while network.receive(now) is not none { ticks.push_unique(now) }
  }

  expect ticks == [13, 14, 15]
}

test "a worker misses what arrives while it's down" {
  var network = Network.new(Links {}, [Outage { broken: :worker(1), from: 2, until: 4 }], 1)
  expect [0, 2, 4].map(now => network.next_tick(now)) == [2, 4, none]
  expect arrivals(edit network, 5) == [0, 3, 4]
}

test "a cut link loses what's sent or arrives during the cut, in either direction" {
  broken = each(Broken.link(0, 1), Broken.link(1, 0))
  var network = Network.new(Links {}, [Outage { broken, from: 2, until: 4 }], 1)
  expect arrivals(edit network, 5) == [0, 4]
}
