// Lines up each running total's timestamps, so that one only closes after the records of the lower
// batches that it covers.
import ./place { Place, Stamp, is_in_window, is_lower_batch }
import ./scenario { Scenario }

pub type BatchOrder {
  // Joining each timestamp just to the next keeps the plan's size in step with the number of
  // batches.
  next: Map<Stamp, Stamp>,
  // With `last`, such a chain would hold up batches that don't cover its start. So those totals'
  // timestamps are kept here instead, by operator and then by batch.
  windowed: List<Stamp>,
}
  claim every j in 0..@windowed.size {
    every i in 0..j {
      (@windowed[i].operator, @windowed[i].batch) < (@windowed[j].operator, @windowed[j].batch)
    }
  }

pub fn BatchOrder.new(scenario: Scenario, places: [Place]) -> BatchOrder {
  proved require places.all_distinct(place => place)
  claim every place in places {
    if place is :stamp(stamp) and scenario.is_running(stamp.operator) { is_first_count(stamp) }
  }

  claim every place: Place {
    if result.next_batch(place) is some(next) {
      place is :stamp(lower) and next is :stamp(higher) and is_lower_batch(scenario, lower, higher)
    }
  }

  claim every lower in places {
    every higher in places { result.leads_toward(scenario, places, lower, higher) }
  }

  claim result.knows_every_window(scenario, places)

  stamps = running_stamps(scenario, places)
  var next = Map<Stamp, Stamp>()
  for at in 1..stamps.size {
    invariant every done in 1..at {
      if is_lower_batch(scenario, stamps[done - 1], stamps[done]) {
        next.get(stamps[done - 1]) == stamps[done]
      }
    }

    if scenario.coverage(stamps[at].operator) != :all_lower { continue }
    if stamps[at - 1].operator == stamps[at].operator { next[stamps[at - 1]] = stamps[at] }
  }

  order = BatchOrder { next, windowed: stamps.filter(stamp => scenario.has_window(stamp.operator)) }

  // The timestamps are sorted, so the one just after the lower can't be past the higher.
  prove every lower in places {
    every higher in places { order.leads_toward(scenario, places, lower, higher) }
  }

  order
}

// Whether `windowed` has each timestamp of these places that has a window, and none but at loop
// count 0. If so, `covering` leaves out no window.
pub spec fn BatchOrder.knows_every_window(self, scenario: Scenario, places: [Place]) -> Bool {
  opaque

  (every stamp in @windowed { is_first_count(stamp) }) and every place in places {
    if place is :stamp(stamp) and scenario.has_window(stamp.operator) { @windowed.has(stamp) }
  }
}

// Whether `later` is a higher batch that waits for this place, with no other in between.
pub spec fn BatchOrder.joins(self, scenario: Scenario, place: Place, later: Place) -> Bool {
  :window(higher) = later else return @next_batch(place) == later
  @windowed.has(higher)
    and place is :stamp(lower)
    and lower.batch < higher.batch
    and is_in_window(scenario, lower, higher)
}

// If these are a running total's timestamps, the one after the lower doesn't pass over the higher.
pub spec fn BatchOrder.leads_toward(
  self,
  scenario: Scenario,
  places: [Place],
  lower: Place,
  higher: Place,
) -> Bool {
  if lower is :stamp(one) and higher is :stamp(other) and is_lower_batch(scenario, one, other) {
    @next_batch(lower) is some(:stamp(next))
      and places.has(:stamp(next))
      and (next == other or is_lower_batch(scenario, next, other))
  } else {
    true
  }
}

// The running totals' timestamps, by operator and then by batch.
fn running_stamps(scenario: Scenario, places: [Place]) -> List<Stamp> {
  proved require places.all_distinct(place => place)
  claim every stamp in result {
    places.has(:stamp(stamp)) and scenario.is_running(stamp.operator) and is_first_count(stamp)
  }

  claim every place in places {
    if place is :stamp(stamp) and scenario.is_running(stamp.operator) { result.has(stamp) }
  }

  claim every j in 0..result.size {
    every i in 0..j {
      (result[i].operator, result[i].batch) < (result[j].operator, result[j].batch)
    }
  }

  var stamps = List<Stamp>()
  for at, place in places {
    invariant stamps.all_distinct(stamp => stamp)
    invariant every stamp in stamps {
      places[..at].has(:stamp(stamp))
        and scenario.is_running(stamp.operator)
        and is_first_count(stamp)
    }

    if place is :stamp(stamp) and scenario.is_running(stamp.operator) {
      if not is_first_count(stamp) { panic("no loop leads to a running total") }
      stamps.push(stamp)
    }
  }

  stamps.sort_by(stamp => (stamp.operator, stamp.batch))
  stamps
}

fn is_first_count(stamp: Stamp) -> Bool { stamp.loop_count == 0 and not stamp.is_tail }

// If this is the timestamp of a running total without `last`, the one for the next batch that it
// lists.
pub fn BatchOrder.next_batch(self, place: Place) -> Place? {
  :stamp(stamp) = place else return none
  :stamp(try @next.get(stamp))
}

// The timestamps of the higher batches whose windows cover this place's records.
pub fn BatchOrder.covering(self, scenario: Scenario, place: Place) -> [Stamp] {
  claim every higher: Stamp {
    result.has(higher) == @joins(scenario, place, :window(higher))
  }

  :stamp(stamp) = place else return []
  some(:last(size)) = scenario.coverage(stamp.operator) else return []
  @windowed[
    @count_up_to(stamp.operator, stamp.batch)..@count_up_to(stamp.operator, stamp.batch + size - 1)
  ]
}

// If this is a window, the one for the batch before it.
pub fn BatchOrder.window_before(self, place: Place) -> Place? {
  :window(stamp) = place else return none
  lower = try @windowed.get(@count_up_to(stamp.operator, stamp.batch - 1) - 1)
  if lower.operator == stamp.operator { :window(lower) } else { none }
}

// How many of the timestamps that have windows are at or before this operator's batch.
fn BatchOrder.count_up_to(self, operator: Int, batch: Int) -> Int {
  claim 0 <= result <= @windowed.size
  claim every at, stamp in @windowed {
    (at < result)
      == (stamp.operator < operator or (stamp.operator == operator and stamp.batch <= batch))
  }

  @windowed.partition_point(stamp => (Int(stamp.operator), Int(stamp.batch)) <= (operator, batch))
}
