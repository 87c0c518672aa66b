// Puts a run into words.
import unicode
import ./order { Point }
import ./plan { Stamp }
import ./simulation { Simulation }

// An operator's timestamp.
data Row { point: Point, stamp: Stamp }

pub fn summary(run: Simulation) -> Text {
  var closed = List<(Int, Row)>(), open = List<Row>()
  for row in rows(run) {
    if run.closed_at[row.point] is some(tick) { closed.push((tick, row)) } else { open.push(row) }
  }

  closed.sort_by(((tick, _)) => tick)
  timestamps = (closed.size + open.size).with_noun("timestamp", "timestamps")
  ending = if run.next_tick is none { "The run settled" } else { "The run was stopped" }
  traffic = run.network.traffic
  closings(run, closed)
    + "{closed.size.with_commas()} of {timestamps} closed. {ending} at tick {run.now}.\n"
    + "Messages: {traffic.sent} sent, {traffic.lost} lost, {traffic.repeated} repeated. "
    + "Repeated updates ignored: {run.repeats_ignored}.\n"
}

fn rows(run: Simulation) -> List<Row> {
  var found = List<Row>()
  for point, place in run.plan.places {
    if place is :stamp(stamp) { found.push(Row { point, stamp }) }
  }

  found.sort_by(row => (row.stamp.batch, row.stamp.loop_count, row.stamp.operator))
  found
}

fn closings(run: Simulation, closed: [(Int, Row)]) -> Text {
  if closed.is_empty() { return "" }
  var cells: List<List<Text>> = [["closed at", "operator", "batch", "loop", "records"]]
  for (tick, Row { point, stamp }) in closed {
    name = run.plan.scenario.operators[stamp.operator].name
    cells.push(["{tick}", name, "{stamp.batch}", loop_text(stamp), "{run.handled[point]}"])
  }

  unicode.format_table(cells, [:right, :left, :right, :left, :right]) + "\n"
}

fn loop_text(stamp: Stamp) -> Text {
  if stamp.and_later { "{stamp.loop_count}+" } else { "{stamp.loop_count}" }
}
