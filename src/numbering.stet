// Decides the order of a plan's points. Users can see it: it's the order of a timestamp's holdups,
// and of the closings within a tick, and so of the results that those send.
//
// It comes from a depth-first search. From each point, that tries its own edges and then all that
// lies past the tails, nearest first. Junctions make no difference to it.
import graph { Graph }

// A point that's being searched from.
type Visit {
  point: u32,
  edges: [u32],                   // Those that are still to be tried.
  to_pass: Deque<u32> = Deque(),  // The tails whose edges come after those.
}

// The points that the starts lead to, in the order that the search is done with them. `past` has
// the edges that lead on from each tail, and may have cycles among those.
pub fn search(flow: Graph, past: Graph, starts: [Int]) -> List<Int> {
  var done = List<Int>(), visits = List<Visit>()
  var is_seen = List.filled(flow.node_count, false), is_done = List.filled(flow.node_count, false)

  // For each tail, the last point that searched past it. Once that's done, nothing new is
  // left there. Searching again would take time for the square of a pipeline's length.
  var passed_by = List.filled<u32?>(flow.node_count, none)
  for start in starts {
    visits.push(Visit { point: u32(start), edges: flow.successors(Size(start)) })
    while edit visits.last() is some(visit) {
      if visit.edges.first() is some(next) {
        visit.edges = visit.edges[1..]
        if not past.successors(next).is_empty() { visit.to_pass.push_back(next) }
        if is_seen[next] { continue }
        is_seen[next] = true
        visits.push(Visit { point: next, edges: flow.successors(next) })
      } else if visit.to_pass.pop_front() is some(tail) {
        if passed_by[tail] is some(other) and (other == visit.point or is_done[other]) { continue }

        passed_by[tail] = visit.point
        visit.edges = past.successors(tail)
      } else {
        is_done[visit.point] = true
        done.push(visit.point)
        _ = visits.pop()
      }
    }
  }

  done
}
