// Two inputs, 0 and 1. Work flows 0 -> 2 -> 3 -> 4, and 1 -> 4.
fn new_tracker() -> Tracker {
  var order = Order.new()
  order.add([])
  order.add([])
  order.add([0])
  order.add([2])
  order.add([1, 3])
  Tracker.new(Frozen.of(order), 2)
}

fn update(origin: Size, number: Size, finished: Point, started: [Point]) -> Frozen<Update> {
  work = started.map(point => Work { point, count: 1 })
  Frozen.of(Update { origin, number, finished, started: work })
}

test "a point closes when no work is left at it or before it" {
  var tracker = new_tracker()
  expect tracker.apply(update(0, 0, 0, [2])) == [0]
  expect tracker.apply(update(0, 1, 2, [])) == [2, 3]
  expect tracker.apply(update(1, 0, 1, [4])) == [1]
  expect tracker.apply(update(1, 1, 4, [])) == [4]
}

test "a repeated update changes nothing" {
  var tracker = new_tracker()
  _ = tracker.apply(update(0, 0, 0, [2, 2]))
  expect tracker.apply(update(1, 0, 2, [])) == []
  expect tracker.apply(update(1, 0, 2, [])) is none
  expect tracker.apply(update(0, 0, 0, [2, 2])) is none
  expect tracker.counts == [0, 1, 1, 0, 0]
}

test "an update that overtakes its cause closes nothing early" {
  var tracker = new_tracker()
  expect tracker.apply(update(1, 0, 3, [])) == []
  expect tracker.counts[3] == -1
  expect tracker.apply(update(0, 1, 2, [3])) == []
  expect tracker.counts[3] == 0
  expect tracker.apply(update(0, 0, 0, [2, 2])) == [0]
  expect tracker.apply(update(0, 2, 2, [])) == [2, 3]
}

test "a gap in a worker's numbers holds up only what the missing update could affect" {
  var tracker = new_tracker()
  expect tracker.apply(update(0, 1, 0, [])) == [0, 2, 3]
  expect not tracker.is_closed[4]
}

test "points close highest first, as if a junction's ends were joined directly" {
  var order = Order.new()
  order.add([])
  order.add([0], is_junction: true)
  order.add([1])
  order.add([0])
  order.add([1])
  var tracker = Tracker.new(Frozen.of(order), 1)
  expect tracker.apply(update(0, 0, 0, [])) == [0, 1, 4, 3, 2]
}
