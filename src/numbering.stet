// Decides the order of a plan's points, and which closes first when several can. Users can see it:
// it's the order of a timestamp's holdups, and of the closings within a tick, and so of the results
// that those send.
//
// Junctions only keep the plan small, so they mustn't show in that order. It has to be as if each
// point were joined straight to all that lies past the tails that it leads to. That takes three
// steps:
//
// 1. `search` orders the points in a graph without junctions, where tails are joined as their
//    operators are.
// 2. `in_order` fits the junctions in between, by a graph that has them.
// 3. `is_tried_first` has a tracker close a junction as soon as it can, so that what waits for it
//    gets its turn no later than it would have without.
import graph { Graph }
import ./batch_order { BatchOrder }
import ./order { Order, Point }
import ./place { Place, positions }
import ./unroller { Unroller }

// The same places, each before those that wait for it.
pub fn in_order(unroller: Unroller, places: [Place], batches: BatchOrder) -> List<Place> {
  proved require places.all_distinct(place => place)
  claim result.all_distinct(place => place)
  claim (every place in result { places.has(place) })
    and every place in places { result.has(place) }

  found = positions(places)
  with_junctions = Graph.of(places, (edit edges, place) => {
    for later in unroller.waiting_in_any_batch(place, batches) { edges.add(found[later]) }

    // The highest point is tried first, and windows should close lowest batch first.
    if batches.window_before(place) is some(lower) { edges.add(found[lower]) }
  })

  without_junctions = Graph.filled_by(places.size, (edit edges, position) => {
    if places[position] is :stamp(stamp) and stamp.is_tail {
      for next in unroller.hops.of_tail(stamp) { edges.add(found[:stamp(next)]) }
    } else {
      for next in with_junctions.successors(Size(position)) {
        if places[next] is not :junction(_) { edges.add(next) }
      }
    }
  })

  is_tail = places.map(place => place is :stamp(stamp) and stamp.is_tail)
  inputs = List.filled_by(unroller.scenario.inputs.size, input => found[:input(input)])

  // allow(slow-guard): it looks through the points once.
  backwards = with_junctions.postorder(search(without_junctions, is_tail, inputs))
  var turns = List.filled(places.size, 0)
  for turn, position in backwards { turns[position] = turn }

  var sorted = List.filled_by(places.size, position => position)
  sorted.sort_by_int(position => -turns[position])
  sorted.map(position => places[position])
}

// Of the points that can close, junctions go first, and then the highest.
pub fn is_tried_first(order: Order, one: Point, other: Point) -> Bool {
  (order.is_junction[one], one) > (order.is_junction[other], other)
}

// A point that's being searched from.
type Visit {
  point: u32,
  edges: [u32],                   // Those that are still to be tried.
  to_pass: Deque<u32> = Deque(),  // The tails whose edges come after those.
}

// The points that the starts lead to, in the order that a depth-first search is done with them.
// From each point, it tries that point's own edges and then all that lies past its tails, nearest
// first. A tail has no search of its own, since the tails may form cycles.
fn search(flow: Graph, is_tail: [Bool], starts: [Int]) -> List<Int> {
  var done = List<Int>(), visits = List<Visit>()
  var is_seen = List.filled(flow.node_count, false), is_done = List.filled(flow.node_count, false)

  // For each tail, the last point that searched past it. Once that's done, nothing new is left
  // there. Searching again would take time for the square of a pipeline's length.
  var passed_by = List.filled<u32?>(flow.node_count, none)
  for start in starts {
    visits.push(Visit { point: u32(start), edges: flow.successors(Size(start)) })
    while edit visits.last() is some(visit) {
      if visit.edges.first() is some(next) {
        visit.edges = visit.edges[1..]
        if is_tail[next] { visit.to_pass.push_back(next) }
        if is_seen[next] { continue }
        is_seen[next] = true
        visits.push(Visit {
          point: next,
          edges: if is_tail[next] { [] } else { flow.successors(next) },
        })
      } else if visit.to_pass.pop_front() is some(tail) {
        if passed_by[tail] is some(other) and (other == visit.point or is_done[other]) { continue }

        passed_by[tail] = visit.point
        visit.edges = flow.successors(tail)
      } else {
        is_done[visit.point] = true
        done.push(visit.point)
        _ = visits.pop()
      }
    }
  }

  done
}
