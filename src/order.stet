// The order in which work flows, as a graph with no cycles.
//
// A point is a place where work can be outstanding, such as one operator at one timestamp.
// Finishing work at a point can only start work at its successors. A point with no predecessors is
// an input, and begins with one unit of work. Other points may too.
//
// A junction is a point that never has work. It stands for an edge from each of its predecessors to
// each of its successors.

pub type Point = Size

pub type Order {
  pub readonly predecessors: List<List<Point>> = [],
  pub readonly successors: List<List<Point>> = [],
  pub readonly begins_with_work: List<Bool> = [],
  pub readonly is_junction: List<Bool> = [],
}
  claim @successors.size == @predecessors.size and @begins_with_work.size == @predecessors.size
  claim every point, earlier in @predecessors { @begins_with_work[point] or not earlier.is_empty() }
  // Work only flows to points with higher numbers, and both lists have the same edges.
  claim every point in 0..@predecessors.size {
    every earlier in @predecessors[point] { earlier < point and @successors[earlier].has(point) }
  }
  claim every point in 0..@successors.size {
    every later in @successors[point] {
      later < @predecessors.size and @predecessors[later].has(point)
    }
  }

pub fn Order.new() -> Order { Order {} }

// The order that has exactly these edges, once each. Each has to lead to a point with a higher
// number.
pub fn Order.of_successors(
  take successors: List<List<Point>>,
  has_work: [Bool],
  is_junction: [Bool],
) -> Order {
  require has_work.size == successors.size, is_junction.size == successors.size
  claim result.predecessors.size == successors.size
  claim every point, earlier in result.predecessors {
    result.begins_with_work[point] == (has_work[point] or earlier.is_empty())
  }

  claim every earlier in result.predecessors { earlier.all_distinct(point => point) }
  claim every earlier in 0..successors.size {
    every later in 0..successors.size {
      result.predecessors[later].has(earlier) == successors[earlier].has(later)
    }
  }

  // Each list is freed once it has been used, since a window gives a point up to 100 edges.
  spec edges = successors
  var predecessors = List.filled(successors.size, List<Point>())
  for point, points in take successors {
    invariant every later in 0..edges.size {
      every earlier in 0..edges.size {
        predecessors[later].has(earlier) == (earlier < point and edges[earlier].has(later))
      }
    }

    invariant every earlier in predecessors { is_rising_to(earlier, point - 1) }

    spec before = predecessors
    for at, later in points {
      invariant every earlier in predecessors { is_rising_to(earlier, point) }
      invariant every other in 0..edges.size {
        every earlier in 0..edges.size {
          predecessors[other].has(earlier)
            == (before[other].has(earlier) or (earlier == point and points[..at].has(other)))
        }
      }

      if predecessors[later].last() != point { predecessors[later].push(point) }
    }
  }

  var order = Order.new()
  spec listed = predecessors
  for point, earlier in take predecessors {
    invariant order.predecessors == listed[..point]

    order.add(earlier, has_work[point], is_junction[point])
  }

  order
}

spec fn is_rising_to(points: [Point], highest: Int) -> Bool {
  every j in 0..points.size {
    points[j] <= highest and every i in 0..j { points[i] < points[j] }
  }
}

pub fn Order.point_count(self) -> Size { @predecessors.size }

// Adds a point, which is numbered after all the others.
pub fn Order.add(
  edit self,
  predecessors: [Point],
  has_work: Bool = false,
  is_junction: Bool = false,
) {
  require every earlier in predecessors { earlier < @predecessors.size }
  claim @predecessors == old @predecessors + [predecessors]
  claim @begins_with_work == old @begins_with_work + [has_work or predecessors.is_empty()]

  point = @predecessors.size
  for earlier in predecessors { @successors[earlier].push(point) }
  @predecessors.push(predecessors)
  @successors.push([])
  @begins_with_work.push(has_work or predecessors.is_empty())
  @is_junction.push(is_junction)
}

test "each edge is listed at both of its ends" {
  var order = Order.new()
  order.add([])
  order.add([0])
  order.add([0, 1], has_work: true)
  expect order.successors == [[1, 2], [2], []]
  expect order.begins_with_work == [true, false, true]
}
