// One worker's view of the outstanding work in the whole dataflow, and which points it may close.
//
// Updates may arrive in any order, so a count can be too high, too low or even negative. Closing is
// still safe, because an update takes away the finished work and adds the new work in one step.
import ./numbers { Numbers }
import ./order { Order, Point }

// Some units of work at one point. A unit is a record, or an input that has yet to arrive.
pub data Work { point: Point, count: Size }

// A numbered change to the counts: worker `origin` finished one unit of work, and that started
// these.
pub data Update { origin: Size, number: Size, finished: Point, started: List<Work> }

pub type Tracker {
  pub readonly order: Frozen<Order>,
  pub readonly journal: List<Frozen<Update>>,  // The updates that were applied, oldest first.
  pub readonly heard: List<Numbers>,           // Their numbers, for each origin.
  pub readonly counts: List<Int>,
  pub readonly is_closed: List<Bool>,
  // For each point, how many of its first predecessors are known to be closed. This saves checking
  // them again, which would be slow after a long loop, where there's one for each loop count.
  checked: List<Size>,
}

pub fn Tracker.new(order: Frozen<Order>, worker_count: Size) -> Tracker {
  size = order.point_count()
  Tracker {
    order,
    journal: [],
    heard: List.filled(worker_count, Numbers.new()),
    counts: List.filled_by(size, point => if order.is_input(point) { 1 } else { 0 }),
    is_closed: List.filled(size, false),
    checked: List.filled(size, 0),
  }
}

// Whether the update only starts work directly after the work that it finished.
pub fn follows(order: Order, update: Update) -> Bool {
  update.finished < order.successors.size
    and update.started.all(work => order.successors[update.finished].has(work.point))
}

// Applies an update, and returns the points that this closed, each after its predecessors. Returns
// none for an update that was applied before.
pub fn Tracker.apply(edit self, update: Frozen<Update>) -> List<Point>? {
  require update.origin < @heard.size and follows(@order, update)
  require @heard[update.origin].has(update.number) or not @is_closed[update.finished]

  if @heard[update.origin].has(update.number) { return none }
  _ = @heard[update.origin].add(update.number)
  @journal.push(update)
  @counts[update.finished] -= 1
  for work in update.started { @counts[work.point] += work.count }
  close_from(update.finished, @order, @counts, edit @is_closed, edit @checked)
}

// A point closes once its count is zero and all of its predecessors are closed.
fn close_from(
  start: Point,
  order: Order,
  counts: [Int],
  edit is_closed: List<Bool>,
  edit checked: List<Size>,
) -> List<Point> {
  var closed = List<Point>(), candidates: List<Point> = [start]
  while candidates.pop() is some(point) {
    if is_closed[point] or counts[point] != 0 { continue }
    checked[point] = first_open(order.predecessors[point], checked[point], is_closed)
    if checked[point] < order.predecessors[point].size { continue }
    is_closed[point] = true
    closed.push(point)
    candidates.extend(order.successors[point])
  }

  closed
}

// The position of the first open point at or after `from`, or the end of the list.
fn first_open(points: [Point], from: Size, is_closed: [Bool]) -> Size {
  var at = from
  while at < points.size and is_closed[points[at]] { at += 1 }
  at
}
