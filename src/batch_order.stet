// Lines up each running total's timestamps, so that one only closes after those of lower batches.
import ./plan { Place, Stamp }
import ./scenario { Scenario }

// Joining each timestamp just to the next keeps the plan's size in step with the number of batches.
pub type BatchOrder { next: Map<Stamp, Stamp> }

pub fn BatchOrder.new(scenario: Scenario, places: [Place]) -> BatchOrder {
  var stamps = List<Stamp>()
  for place in places {
    if place is :stamp(stamp) and scenario.is_running(stamp.operator) { stamps.push(stamp) }
  }

  stamps.sort_by(stamp => (stamp.operator, stamp.batch))

  var next = Map<Stamp, Stamp>()
  for at in 1..stamps.size {
    if stamps[at - 1].operator == stamps[at].operator { next[stamps[at - 1]] = stamps[at] }
  }

  BatchOrder { next }
}

// If this is a running total's timestamp, the one for the next batch that it lists.
pub fn BatchOrder.after(self, place: Place) -> Place? {
  :stamp(stamp) = place else return none
  :stamp(try @next.get(stamp))
}
