import random
import ./samples { below }

// The same search, with an edge from each point to all that lies past its tails. `past` has the
// tails' edges, and `flow` the others.
fn plain_search(flow: Graph, past: Graph, starts: [Int]) -> List<Int> {
  joined = Graph.filled_by(flow.node_count, (edit edges, point) => {
    for later in past.reachable(flow.successors(Size(point)).map(next => Int(next))) {
      edges.add(later)
    }
  })

  joined.postorder(starts).map(point => Int(point))
}

test "passing each tail once gives the order that passing it every time would" (seed: u32) {
  var rng = random.new(seed)

  // The points are in layers. Edges lead to a later layer, except between the tails of one.
  (layers, width) = (below(edit rng, 8) + 2, below(edit rng, 5) + 1)
  size = layers * width
  is_tail = List.filled_by(size, point => point >= width and rng.chance(0.5))
  var flow = List<(Int, Int)>(), past = List<(Int, Int)>()
  for _ in 0..5 * size {
    (from, to) = (rng.below(size), rng.below(size))
    if is_tail[from] {
      if to / width > from / width or (is_tail[to] and to / width == from / width) {
        past.push((from, to))
      }
    } else if to / width > from / width {
      flow.push((from, to))
    }
  }

  [some(direct), some(onward), some(both)] =
    [flow, past, flow + past].map(edges => Graph.from_edges(size, edges)) else panic("they exist")
  starts = List.filled_by(width, start => start)
  expect search(both, is_tail, starts) == plain_search(direct, onward, starts)
}
