// Watches a run for the simulation's tests, and judges it by the model.
import ./holdups { Holdup }
import ./model { Spot }
import ./order { Point }
import ./plan { Plan }
import ./simulation { Happening, Simulation }
import ./tracker { Update }

// Sees every worker at once, and works out the true counts from what they do.
pub type Referee {
  plan: Frozen<Plan>,
  pub readonly outstanding: List<Int>,
  pub readonly history: List<Frozen<Update>> = [],
  // A worker, and an update's origin and number.
  pub readonly heard: Set<(Size, Size, Size)> = Set(),
  pub readonly closed: Set<Point> = Set(),
  due: Map<Point, Int> = Map(),  // For each result that's to be sent, when its timestamp closed.
  // For each operator, its last result's tick and batch.
  last_result: Map<Size, (Int, Size)> = Map(),
  last_finish: Map<Size, Int> = Map(),  // For each operator, when it last finished a record.
}

// Every run checks that closing is final, that no update is applied twice, and when work is done.
pub fn watched_run(plan: Frozen<Plan>, seed: u32, until: Int? = none) -> (Simulation, Referee) {
  var simulation = Simulation.new(plan, seed)
  var referee = Referee {
    plan,
    outstanding: plan.places.map(place => match place {
      :input(_) => 1
      :stamp(_) | :window(_) | :junction(_) => 0
      :result(stamp) => if plan.scenario.operators[stamp.operator].role is :running(_) {
        1
      } else {
        0
      }
    }),
  }

  simulation.run(until, happening => referee.watch(happening))
  expect referee.due.is_empty()
  (simulation, referee)
}

fn Referee.watch(edit self, happening: Happening) {
  expect not model.is_down(@plan.scenario, happening.worker, happening.tick)
  match happening.event {
    :made(update) => {
      @check_timing(update.finished, happening.tick)
      @hear(happening.worker, update)
      @history.push(update)
      @outstanding[update.finished] -= 1
      expect @outstanding[update.finished] >= 0
      for work in update.started {
        expect not @closed.has(work.point)
        @outstanding[work.point] += work.count
      }
    }
    :applied(update) => @hear(happening.worker, update)
    :ignored(update) => expect @heard.has((happening.worker, update.origin, update.number))
    :closed(point) => {
      expect not @closed.has(point) and not @could_affect(@reach(@busy_points()), point)
      @closed.add(point)
      if @result_for(point) is some(result) and @outstanding[result] > 0 {
        @due[result] = happening.tick
      }
    }
  }
}

fn Referee.check_timing(edit self, finished: Point, tick: Int) {
  scenario = @plan.scenario
  match @plan.places[finished] {
    :input(input) => expect model.arrives_at(scenario, scenario.inputs[input], tick)
    :stamp(stamp) => if @last_finish.put(stamp.operator, tick) is some(last) {
      expect tick - last >= scenario.operators[stamp.operator].ticks_per_record
    }
    :window(_) | :junction(_) => panic("no work is ever at a window or a junction")
    // A timestamp closes once, so its result can't be sent early or twice.
    :result(stamp) => {
      expect @due.swap_remove(finished) == tick
      expect not scenario.is_running(stamp.operator)
        or @due.all((point, _) => { not model.is_lower(@spot(point), @spot(finished)) })

      // A lower batch might only have become due after this one was sent.
      if scenario.is_running(stamp.operator)
          and @last_result.put(stamp.operator, (tick, stamp.batch)) is some(last) {
        expect last < (tick, stamp.batch)
      }
    }
  }
}

pub fn Referee.result_for(self, point: Point) -> Point? {
  :stamp(stamp) | :window(stamp) = @plan.places[point] else return none
  if @is_closing(point) { @plan.places.find(:result(stamp)) } else { none }
}

// Whether a timestamp closes when this point does.
pub fn Referee.is_closing(self, point: Point) -> Bool {
  @plan.places[point] is not :input(_) | :junction(_)
    and @spot(point) == model.closing_spot(@plan.scenario, @spot(point))
}

fn Referee.hear(edit self, worker: Size, update: Update) {
  expect not @heard.has((worker, update.origin, update.number))
  @heard.add((worker, update.origin, update.number))
}

pub fn Referee.busy_points(self) -> List<Point> {
  List.filled_by(@outstanding.size, point => Point(point)).filter(point => @outstanding[point] > 0)
}

pub fn Referee.spot(self, point: Point) -> Spot {
  model.spot_of(@plan.scenario, @plan.places[point])
}

pub fn Referee.reach(
  self,
  points: [Point],
  barred: [Spot] = [],
  only_from: Map<Spot, Int> = Map(),
) -> Set<Spot> {
  model.reach(@plan.scenario, points.map(point => @spot(point)), barred, only_from)
}

pub fn Referee.could_affect(self, reach: Set<Spot>, point: Point) -> Bool {
  reach.any(spot => model.covers(@plan.places[point], spot))
}

// How much of the work that was finished at a point this worker has yet to hear of.
pub fn Referee.unheard(self, worker: Size, point: Point) -> Int {
  @history.count(update => {
    update.finished == point and not @heard.has((worker, update.origin, update.number))
  })
}

// The points with work that this worker is waiting for, and that no other such work could reach.
pub fn Referee.earliest_work(self, worker: Size) -> List<Point> {
  awaited = List
    .filled_by(@outstanding.size, point => Point(point))
    .filter(point => @outstanding[point] + @unheard(worker, point) > 0)
  awaited.filter(point => not @could_affect(@reach(awaited.filter(other => other != point)), point))
}

// The running totals' timestamps that wait for a lower batch, which this work keeps open.
pub fn Referee.behind_lower_batches(self, work: [Point]) -> List<Spot> {
  reach = @reach(work)
  open = model.running_spots(@plan.scenario).filter(spot => reach.has(spot))
  open.filter(
    spot => spot == model.closing_spot(@plan.scenario, spot)
      and open.any(other => model.is_lower(other, spot))
  )
}

// For each window that this work keeps open, the lowest batch that it's waiting for.
pub fn Referee.lowest_in_windows(self, work: [Point]) -> Map<Spot, Int> {
  scenario = @plan.scenario
  reach = @reach(work)
  var lowest = Map<Spot, Int>()
  for window in reach {
    if window.stage != :window { continue }
    awaited =
      reach.filter(spot => spot.stage == :records and model.is_counted(scenario, spot, window))
    lowest[window] =
      awaited.map(spot => spot.batch).min() else panic("a window has no work of its own")
  }

  lowest
}

pub fn Referee.check_whereabouts(self, reason: Holdup) {
  place = @plan.places[reason.point]
  match reason.whereabouts {
    :not_arrived => expect place is :input(_)
    :queued => expect place is :stamp(_)
    :in_transit(sender) => {
      sent = @history.filter(update => update.origin == sender).flat_map(update => update.started)
      expect sender != @plan.owner(reason.point)
      expect reason.count <= sent.filter(work => work.point == reason.point).sum(work => work.count)
    }
    :unsent => expect place is :result(_)
    :unreported => {}
  }
}
