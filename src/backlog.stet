// The work that one worker holds: its inputs that have yet to arrive, its operators' queues, and
// the results that its totals owe.
import ./due { Due }
import ./order { Point }
import ./place { is_owed_at_first }
import ./plan { Plan }
import ./shipments { Records }

pub type Backlog {
  pub readonly worker: Size,
  pub readonly plan: Frozen<Plan>,
  arrivals: Deque<Arrival>,             // Soonest first.
  queues: Map<Size, Queue>,             // For each operator that runs here.
  pub readonly owed: Map<Point, Size>,  // For each result, how many loops it needs so far.
  pub readonly due: Due,                // The results whose timestamps have closed.
}
  claim every arrival in @arrivals { arrival.is_for(@plan, @worker) }
  claim every _, queue in @queues {
    every records in queue.waiting { may_queue(@plan, @worker, records) }
  }
  claim every point, loops in @owed { may_owe(@plan, @worker, point, loops) }

// A worker's two clocks. Inputs and messages go by the tick. Work on a record goes by the uptime,
// which is how many of the earlier ticks the worker was up for, so an outage pauses it.
pub data Time { tick: Int, uptime: Int }

data Arrival { tick: Int, input: Size, point: Point }

// An operator handles one record at a time, which stays first in the queue until it's done.
data Queue { waiting: Deque<Records> = Deque(), done_at_uptime: Int? = none }

// Where a unit of work comes from: the next input, an operator's queue, or the next result that's
// due.
pub type Source = inputs | operator(Size) | results

spec fn Arrival.is_for(self, plan: Plan, worker: Int) -> Bool {
  plan.places.get(@point) == :input(@input) and plan.is_owner(worker, @point)
}

// Whether the records are for one of this worker's operators, at a timestamp that they can have.
pub spec fn may_queue(plan: Plan, worker: Int, records: Records) -> Bool {
  records.count > 0
    and plan.places.get(records.point) is some(:stamp(_))
    and plan.is_owner(worker, records.point)
    and plan.can_hold(records.point, records.loops)
}

// Whether this is a result of one of this worker's totals, and could need that many loops.
pub spec fn may_owe(plan: Plan, worker: Int, point: Int, loops: Int) -> Bool {
  plan.places.get(point) is some(:result(_))
    and plan.is_owner(worker, point)
    and plan.can_hold(point, loops)
}

// The units of work that it holds at a point.
pub spec fn Backlog.held_at(self, point: Int) -> Int {
  claim result >= 0

  @arrivals.items().count(arrival => arrival.point == point)
    + @queues.entry_list().sum(entry => entry.value.held_at(point))
    + if @owes(point) { 1 } else { 0 }
}

pub spec fn Backlog.owes(self, point: Int) -> Bool {
  Point.of(point) is some(known) and @owed.has(known)
}

pub spec fn Backlog.is_due(self, point: Point) -> Bool { @due.has(point) }

spec fn Queue.held_at(self, point: Int) -> Int {
  claim result >= 0

  @waiting.items().sum(records => records.count_at(point))
}

// A worker starts with one unit of work for each of its inputs and its running totals' results.
pub spec fn held_at_first(plan: Plan, worker: Int, point: Int) -> Int {
  if plan.order.begins_with_work.get(point) == true and plan.is_owner(worker, point) {
    1
  } else {
    0
  }
}

pub fn Backlog.new(worker: Size, plan: Frozen<Plan>) -> Backlog {
  claim result.worker == worker and result.plan == plan and result.due.is_empty()
  claim every point: Point { result.owed.has(point) == owes_at_first(plan, worker, point) }
  claim every point: Point { result.held_at(point) == held_at_first(plan, worker, point) }

  var queues = Map<Size, Queue>()
  for index, operator in plan.scenario.operators {
    invariant every _, queue in queues { queue.waiting.is_empty() }

    if operator.worker == worker { queues[index] = Queue {} }
  }

  arrivals = Deque.of(arrivals_at(worker, plan))
  Backlog {
    worker,
    plan,
    arrivals,
    queues,
    owed: owed_at_first(worker, plan),
    due: Due.new(worker, plan),
  }
}

fn arrivals_at(worker: Size, plan: Plan) -> List<Arrival> {
  claim every arrival in result { arrival.is_for(plan, worker) }
  claim every point: Point {
    result.count(arrival => arrival.point == point)
      == if plan.is_owner(worker, point) and plan.places[point] is :input(_) { 1 } else { 0 }
  }

  var arrivals = List<Arrival>()
  for point, place in plan.places {
    // Each of its inputs so far is there once.
    invariant every other: Point {
      is_added = other < point and plan.is_owner(worker, other) and plan.places[other] is :input(_)
      arrivals.count(arrival => arrival.point == other) == if is_added { 1 } else { 0 }
    }

    if place is :input(input) and plan.owner(point) == worker {
      arrivals.push(Arrival { tick: plan.scenario.inputs[input].tick, input, point })
    }
  }

  arrivals.sort_by(arrival => (arrival.tick, arrival.input))
  arrivals
}

// Its running totals' results, which need no loops until they count a record.
fn owed_at_first(worker: Size, plan: Plan) -> Map<Point, Size> {
  claim every _, loops in result { loops == 0 }
  claim every point: Point { result.has(point) == owes_at_first(plan, worker, point) }

  var owed = Map<Point, Size>()
  for point, place in plan.places {
    invariant every other: Point {
      owed.has(other) == (other < point and owes_at_first(plan, worker, other))
    }

    if is_owed_at_first(plan.scenario, place) and plan.owner(point) == worker { owed[point] = 0 }
  }

  owed
}

spec fn owes_at_first(plan: Plan, worker: Int, point: Int) -> Bool {
  plan.is_owner(worker, point) and is_owed_at_first(plan.scenario, plan.places[point])
}

pub fn Backlog.operators(self) -> List<Size> { @queues.keys() }

pub fn Backlog.push(edit self, records: Records) {
  proved require may_queue(@plan, @worker, records)
  claim every point: Point {
    @held_at(point) == (old self).held_at(point) + records.count_at(point)
  }

  @queues[@plan.operator(records.point)].waiting.push_back(records)
}

// Counts a record that needed this many loops toward a result. Returns whether that's newly owed.
pub fn Backlog.owe(edit self, point: Point, loops: Size) -> Bool {
  proved require may_owe(@plan, @worker, point, loops)
  claim result == not (old @owed).has(point)
  claim every other: Point {
    @owed.has(other) == ((old @owed).has(other) or other == point)
  }

  claim every other: Point {
    @held_at(other) == (old self).held_at(other) + if result and other == point { 1 } else { 0 }
  }

  so_far = @owed.get(point)
  @owed[point] = max(so_far else 0, loops)
  so_far is none
}

// Makes the results due that it owes for these points, which have just closed.
pub fn Backlog.release(edit self, closed: [Point]) {
  claim every point: Point { @held_at(point) == (old self).held_at(point) }
  claim every later: Point {
    @is_due(later)
      == ((old self).is_due(later)
        or (@owed.has(later) and any point in closed { @plan.is_result_of(later, point) }))
  }

  for point in closed {
    if @plan.result_of(point) is some(due) and @owed.has(due) { @due.push(due) }
  }
}

// Takes out one unit of work that's done by this tick: a record, a whole input or a result.
pub fn Backlog.pop_done(edit self, source: Source, now: Time) -> Records? {
  claim if result is some(records) {
    @plan.is_owner(@worker, records.point)
      and @plan.can_hold(records.point, records.loops)
      and records.count == @plan.records_in_unit(records.point)
  }

  claim every point: Point {
    @held_at(point) == (old self).held_at(point) - if result?.point == point { 1 } else { 0 }
  }

  // A result only leaves when it's due, and takes no other with it.
  claim if source == :results and result is none { @due.is_empty() }
  claim every point: Point {
    if result?.point == point and @plan.places.get(point) is some(:result(_)) {
      (old self).is_due(point) and (old @owed).has(point) and not @owed.has(point)
    } else {
      @owed.has(point) == (old @owed).has(point) and @is_due(point) == (old self).is_due(point)
    }
  }

  match source {
    :inputs => {
      if (try @arrivals.first()).tick > now.tick { return none }
      arrival = try @arrivals.pop_front()
      input = @plan.scenario.inputs[arrival.input]
      Records { point: arrival.point, loops: input.loops, count: input.records }
    }
    :operator(operator) => @queues[operator].pop_done(now)
    :results => {
      point = try @due.pop(@plan, @owed)
      loops = @owed.swap_remove(point) else panic("a result is owed until it's sent")
      Records { point, loops, count: 1 }
    }
  }
}

fn Queue.pop_done(edit self, now: Time) -> Records? {
  claim every point: Point {
    @held_at(point) == (old self).held_at(point) - if result?.point == point { 1 } else { 0 }
  }

  if (try @done_at_uptime) > now.uptime { return none }
  @done_at_uptime = none
  first = @waiting.pop_front() else panic("a busy operator has a record")
  if first.count != 1 {
    @waiting.push_front(Records { ..first, count: first.count - 1 })
  }

  Records { ..first, count: 1 }
}

// Has each idle operator begin its next record.
pub fn Backlog.start_idle(edit self, now: Time) {
  claim every point: Point { @held_at(point) == (old self).held_at(point) }

  for operator, edit queue in @queues {
    if queue.done_at_uptime is none and not queue.waiting.is_empty() {
      queue.done_at_uptime = now.uptime + @plan.scenario.operators[operator].ticks_per_record
    }
  }
}

// The first tick at which an input arrives or an operator finishes a record, if the worker stays
// up.
pub fn Backlog.next_tick(self, now: Time) -> Int? {
  var ticks = @queues.filter_map((_, queue) => now.tick + (try queue.done_at_uptime) - now.uptime)
  if @arrivals.first() is some(arrival) { ticks.push(arrival.tick) }
  ticks.min()
}

pub fn Backlog.queued(self) -> List<Records> {
  var found = List<Records>()
  for _, queue in @queues {
    for records in queue.waiting { found.push(records) }
  }

  found
}
