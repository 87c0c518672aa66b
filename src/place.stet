// What the points of a plan stand for. There's one for each input, and for each timestamp that
// could reach each operator.
//
// A total's timestamp is followed by a point for its result, and its connections leave from there.
// A running total's timestamp is also followed by the one for its next batch.
//
// With `last`, a batch may close while one that it covers is still waiting for a lower one. So
// there a timestamp's point only stands for its own records. Another, its window, follows the
// points of all the batches that it covers, and leads to the result. The timestamp closes when the
// window does.
part place/terms

import ./scenario { Connection, Kind, Scenario }

// An operator at a timestamp.
//
// A loop has no bound, so each batch's loop counts are listed one by one only as far as the highest
// that its inputs ask for. Then comes a tail, such as `3+`, which stands for all the rest. No
// record gets there, but work at a listed count still holds up all that it could reach by going
// round again.
pub data Stamp { operator: Size, batch: Size, loop_count: Size, is_tail: Bool = false }

pub type Place =
  | input(Size)      // one of the scenario's inputs
  | stamp(Stamp)     // the records at a timestamp
  | window(Stamp)    // those of all the batches that a timestamp covers with `last`
  | result(Stamp)    // what a total sends for a timestamp
  | junction(Stamp)  // the tails of a ring of operators, named by its leader's

// Whether this is a total's timestamp at which it can get records.
pub fn has_result(scenario: Scenario, stamp: Stamp) -> Bool {
  scenario.is_total(stamp.operator) and not stamp.is_tail
}

// Whether this is a running total's result, which is owed from the start.
pub fn is_owed_at_first(scenario: Scenario, place: Place) -> Bool {
  place is :result(stamp) and scenario.is_running(stamp.operator)
}

// The timestamp closes when this place does.
pub fn closing_place(scenario: Scenario, stamp: Stamp) -> Place {
  if scenario.has_window(stamp.operator) { :window(stamp) } else { :stamp(stamp) }
}

// The next place on the way from a total's timestamp to its result.
pub fn toward_result(scenario: Scenario, place: Place) -> Place? {
  :stamp(stamp) | :window(stamp) = place else return none
  if not has_result(scenario, stamp) { return none }
  if place == closing_place(scenario, stamp) { return :result(stamp) }
  if place is :stamp(_) { :window(stamp) } else { none }
}

// Where each place is in the list.
pub fn positions(places: [Place]) -> Map<Place, Size> {
  claim every place, position in result { places.get(position) == place }

  var found = Map<Place, Size>()
  for position, place in places { found[place] = position }
  found
}
