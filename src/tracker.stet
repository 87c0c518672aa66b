// One worker's view of the outstanding work in the whole dataflow, and which points it may close.
//
// Updates may arrive in any order, so a count can be too high, too low or even negative. Closing is
// still safe, because an update takes away the finished work and adds the new work in one step.
import ./numbering { is_tried_first }
import ./numbers { Numbers }
import ./order { Order, Point }

// Some units of work at one point. A unit is a record, an input that has yet to arrive, or a result
// that has yet to be sent.
pub data Work { point: Point, count: Size }

// A numbered change to the counts: worker `origin` finished one unit of work, and that started
// these.
pub data Update { origin: Size, number: Size, finished: Point, started: List<Work> }

pub type Tracker {
  pub readonly order: Frozen<Order>,
  pub readonly journal: List<Frozen<Update>>,  // The updates that were applied, oldest first.
  pub readonly heard: List<Numbers>,           // Their numbers, for each origin.
  pub readonly counts: List<Int>,
  pub readonly is_closed: List<Bool>,
  // For each point, how many of its first predecessors are known to be closed. This saves checking
  // them again, which would be slow after a long loop, where there's one for each loop count.
  checked: List<Size>,
}
  claim @counts.size == @order.predecessors.size
  claim @is_closed.size == @counts.size and @checked.size == @counts.size
  // **Nothing counts twice.** The counts add up the journal, which has no numbered update twice.
  claim every point in 0..@counts.size { @counts[point] == count_after(@order, @journal, point) }
  claim every j in 0..@journal.size {
    every i in 0..j {
      @journal[i].origin != @journal[j].origin or @journal[i].number != @journal[j].number
    }
  }
  claim every update in @journal {
    update.origin < @heard.size and @heard[update.origin].has(update.number)
  }
  // An update is only taken for a repeat if one with its number was applied.
  claim every origin, numbers in @heard {
    every number: Size {
      not numbers.has(number)
        or any update in @journal { update.origin == origin and update.number == number }
    }
  }
  // A point is closed exactly when its count is zero and all of its predecessors are closed.
  claim every point in 0..@counts.size {
    @is_closed[point] == may_close(@order, @counts, @is_closed, point)
  }
  claim are_checked(@order, @is_closed, @checked)

// How much an update changes the count at a point.
pub spec fn change_at(update: Update, point: Int) -> Int {
  started_at(update.started, point) - if update.finished == point { 1 } else { 0 }
}

pub spec fn started_at(started: [Work], point: Int) -> Int {
  started.sum(work => if work.point == point { work.count } else { 0 })
}

// The work that's outstanding at a point after these updates.
pub spec fn count_after(order: Order, updates: [Frozen<Update>], point: Int) -> Int {
  require 0 <= point < order.predecessors.size

  at_first = if order.begins_with_work[point] { 1 } else { 0 }
  at_first + updates.sum(update => change_at(update, point))
}

pub spec fn may_close(order: Order, counts: [Int], is_closed: [Bool], point: Int) -> Bool {
  require 0 <= point < counts.size, counts.size == is_closed.size == order.predecessors.size

  counts[point] == 0 and every earlier in order.predecessors[point] { is_closed[earlier] }
}

spec fn are_checked(order: Order, is_closed: [Bool], checked: [Size]) -> Bool {
  require checked.size == is_closed.size == order.predecessors.size

  every point in 0..checked.size {
    checked[point] <= order.predecessors[point].size
      and every at in 0..checked[point] { is_closed[order.predecessors[point][at]] }
  }
}

pub fn Tracker.new(order: Frozen<Order>, worker_count: Size) -> Tracker {
  claim result.order == order and result.journal.is_empty() and result.heard.size == worker_count
  claim every numbers in result.heard {
    every number: Size { not numbers.has(number) }
  }

  size = order.point_count()
  Tracker {
    order,
    journal: [],
    heard: List.filled(worker_count, Numbers.new()),
    counts: List.filled_by(size, point => if order.begins_with_work[point] { 1 } else { 0 }),
    is_closed: List.filled(size, false),
    checked: List.filled(size, 0),
  }
}

// Whether the update only starts work directly after the work that it finished.
fn starts_only_successors(order: Order, update: Update) -> Bool {
  update.finished < order.successors.size
    and update.started.all(work => order.successors[update.finished].has(work.point))
}

// Whether the update makes sense here. Unless it's a repeat, it has to be about an open point.
pub fn Tracker.can_apply(self, update: Update) -> Bool {
  update.origin < @heard.size
    and starts_only_successors(@order, update)
    and (@heard[update.origin].has(update.number) or not @is_closed[update.finished])
}

// Applies an update, and returns the points that this closed, each after its predecessors. Returns
// none for an update that was applied before.
pub fn Tracker.apply(edit self, update: Frozen<Update>) -> List<Point>? {
  // Claims say nothing of a call that panics, so each caller has to prove that this never does.
  // That proof isn't run, so the plain `require` still catches a bad update in a test or an
  // unproved build.
  proved require @can_apply(update)
  require @can_apply(update)

  // A repeat changes nothing, and any other update is applied.
  claim (result is none) == (old @heard)[update.origin].has(update.number)
  claim if result is none { identical(self, old self) } else { @journal == old @journal + [update] }
  claim @order == old @order and @heard.size == old @heard.size
  claim every origin in 0..@heard.size {
    every number: Size {
      @heard[origin].has(number)
        == ((old @heard)[origin].has(number)
          or (origin == update.origin and number == update.number))
    }
  }

  // Nothing reopens, and the caller is told of exactly the points that have just closed.
  claim if result is some(closed) { newly_closed(old @is_closed, @is_closed, closed) }

  if @heard[update.origin].has(update.number) { return none }
  _ = @heard[update.origin].add(update.number)
  @journal.push(update)
  @counts[update.finished] -= 1
  add_work(edit @counts, update.started)
  close_from(update.finished, @order, @counts, edit @is_closed, edit @checked)
}

pub spec fn newly_closed(before: [Bool], after: [Bool], closed: [Point]) -> Bool {
  before.size == after.size
    and closed.all_distinct(point => point)
    and (every point in closed { point < before.size and not before[point] })
    and every point in 0..after.size { after[point] == (before[point] or closed.has(point)) }
}

fn add_work(edit counts: List<Int>, started: [Work]) {
  claim counts.size == old counts.size
  claim every point in 0..counts.size {
    counts[point] == (old counts)[point] + started_at(started, point)
  }

  for work in started { counts[work.point] += work.count }
}

// A point closes once its count is zero and all of its predecessors are closed.
fn close_from(
  start: Point,
  order: Order,
  counts: [Int],
  edit is_closed: List<Bool>,
  edit checked: List<Size>,
) -> List<Point> {
  proved require start < counts.size
  proved require counts.size == is_closed.size == checked.size == order.predecessors.size
  proved require are_checked(order, is_closed, checked)
  proved require every point in 0..counts.size {
    is_closed[point] == may_close(order, counts, is_closed, point)
      or (point == start and not is_closed[point])
  }

  claim is_closed.size == counts.size and checked.size == counts.size
  claim are_checked(order, is_closed, checked)
  claim every point in 0..counts.size {
    is_closed[point] == may_close(order, counts, is_closed, point)
  }

  claim newly_closed(old is_closed, is_closed, result)

  var closed = List<Point>(), candidates = Heap<Point>()
  candidates.push(start, (one, other) => is_tried_first(order, one, other))
  while candidates.pop((one, other) => is_tried_first(order, one, other)) is some(point) {
    invariant are_checked(order, is_closed, checked)
    invariant every other in 0..counts.size {
      is_closed[other] == may_close(order, counts, is_closed, other)
        or (candidates.items().has(other) and not is_closed[other])
    }

    if is_closed[point] or counts[point] != 0 { continue }
    checked[point] = first_open(order.predecessors[point], checked[point], is_closed)
    if checked[point] < order.predecessors[point].size { continue }
    is_closed[point] = true
    closed.push(point)
    spec waiting = candidates.items()
    for at, later in order.successors[point] {
      invariant every other: Point {
        candidates.items().has(other)
          == (waiting.has(other) or order.successors[point][..at].has(other))
      }

      candidates.push(later, (one, other) => is_tried_first(order, one, other))
    }
  }

  closed
}

// The position of the first open point at or after `from`, or the end of the list.
fn first_open(points: [Point], from: Size, is_closed: [Bool]) -> Size {
  var at = from
  while at < points.size and is_closed[points[at]] { at += 1 }
  at
}
