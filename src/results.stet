// What a whole run guarantees about its totals' results. Nothing here runs.
import ./cluster { closed_has_no_work, outstanding }
import ./order { Point }
import ./place { closing_place, comes_before, is_covered, is_in_window, is_lower_batch }
import ./plan { Plan }
import ./simulation { Simulation }
import ./tracker { Tracker }

// **Each result is sent at most once,** whatever the links and workers do.
pub proof fn result_is_sent_once(run: Simulation, sent: Point) {
  require run.plan.places.get(sent) is some(:result(_))
  claim run.handled[sent] <= 1

  spec owner = run.workers[run.plan.owner(sent)]
  only_its_owner_finishes(run, owner.id, sent)
  if run.plan.places[sent] is :result(stamp)
      and run.plan.places.find(closing_place(run.plan.scenario, stamp)) is some(own) {
    prove owner.keeps_result(own, sent)
  }
}

// Whether a result counts the records at a point: those of its own timestamp, and for a running
// total, those of each lower batch that it covers.
spec fn counts(plan: Plan, sent: Point, point: Point) -> Bool {
  plan.places.get(sent) is some(:result(own))
    and plan.places.get(point) is some(:stamp(stamp))
    and (stamp == own
      or is_lower_batch(plan.scenario, stamp, own)
      or is_in_window(plan.scenario, stamp, own))
}

// **No result is sent early.** By then, the point of every timestamp that it counts has closed, and
// no record for one is waiting or in transit anywhere. Closed is final, so none comes later.
pub proof fn result_is_never_early(run: Simulation, sent: Point, point: Point) {
  require counts(run.plan, sent, point), run.handled[sent] > 0
  claim run.closed_at[point] is not none and outstanding(run.workers, point) == 0

  spec owner = run.workers[run.plan.owner(sent)]
  only_its_owner_finishes(run, owner.id, sent)
  if run.plan.places[sent] is :result(stamp)
      and run.plan.places.find(closing_place(run.plan.scenario, stamp)) is some(own) {
    prove owner.keeps_result(own, sent)
    if run.plan.scenario.has_window(stamp.operator) {
      prove is_covered(run.plan.scenario, run.plan.places, point, own)
    } else if point != own {
      batches_close_in_order(run.plan, owner.tracker, point, own)
    }
  }

  prove owner.has_closed(point)
  closed_has_no_work(run.plan, run.workers, owner.id)
}

// A running total's timestamp only closes after those of its lower batches, in any worker's view.
proof fn batches_close_in_order(plan: Plan, view: Tracker, lower: Point, higher: Point) {
  require view.order == plan.order,
    comes_before(plan.scenario, plan.places, lower, higher),
    view.is_closed[higher]
  decreases plan.places.size - lower
  claim view.is_closed[lower]

  spec later = plan.order.successors[lower]
  spec on_the_way =
    later.filter(next => next == higher or comes_before(plan.scenario, plan.places, next, higher))
  if on_the_way.first() is some(next) {
    if next != higher { batches_close_in_order(plan, view, next, higher) }

    // A closed point's predecessors are all closed.
    prove view.order.predecessors[next].has(lower) and view.is_closed[next]
  }
}

proof fn only_its_owner_finishes(run: Simulation, owner: Size, point: Point) {
  require owner < run.workers.size, run.plan.is_owner(owner, point)
  claim run.handled[point] == run.workers[owner].finished_at(point)

  sum_differs_at(run.workers, owner, worker => worker.finished_at(point), _ => 0)
}
