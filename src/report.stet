// Puts a run into words.
import unicode
import ./figures { Figure }
import ./holdups { Holdup }
import ./order { Point }
import ./place { Stamp }
import ./plan { Plan }
import ./simulation { Happening, Simulation }
import ./tracker { Update }

pub fn summary(run: Simulation) -> Text {
  var rows = figures.of_run(run)
  rows.sort_by(row => (row.stamp.batch, row.stamp.loop_count, row.stamp.operator))

  var closed = List<(Int, Figure)>(), open = List<Figure>()
  for row in take rows {
    if run.closed_at[row.point] is some(tick) { closed.push((tick, row)) } else { open.push(row) }
  }

  closed.sort_by(((tick, _)) => tick)
  timestamps = (closed.size + open.size).with_noun("timestamp", "timestamps")
  ending = if run.next_tick is none { "The run settled" } else { "The run was stopped" }
  traffic = run.network.traffic
  closings(run, closed)
    + still_open(run, open)
    + "{closed.size.with_commas()} of {timestamps} closed. {ending} at tick {run.now}.\n"
    + "Messages: {traffic.sent} sent, {traffic.lost} lost, {traffic.repeated} repeated. "
    + "Repeated updates ignored: {run.repeats_ignored}.\n"
}

pub fn trace_line(plan: Plan, happening: Happening) -> Text {
  action = match happening.event {
    :made(update) => "makes {update_name(plan, update)}: {changes_text(plan, update)}"
    :applied(update) => "applies {update_name(plan, update)}"
    :ignored(update) => "ignores a repeat of {update_name(plan, update)}"
    :closed(point) if plan.closes(point) is none => return ""  // Only its own records are complete.
    :closed(point) => "closes {place_text(plan, point)}"
  }

  "tick {happening.tick}: {plan.scenario.workers[happening.worker]} {action}\n"
}

fn update_name(plan: Plan, update: Update) -> Text {
  "{plan.scenario.workers[update.origin]}#{update.number}"
}

fn changes_text(plan: Plan, update: Update) -> Text {
  var text = "-1 {place_text(plan, update.finished)}"
  for work in update.started { text.add(", +{work.count} {place_text(plan, work.point)}") }
  text
}

fn closings(run: Simulation, closed: [(Int, Figure)]) -> Text {
  if closed.is_empty() { return "" }
  var cells: List<List<Text>> = [["closed at", "operator", "batch", "loop", "records"]]
  for (tick, Figure { stamp, records, .. }) in closed {
    name = run.plan.scenario.operators[stamp.operator].name
    cells.push(["{tick}", name, "{stamp.batch}", loop_text(stamp), "{records}"])
  }

  unicode.format_table(cells, [:right, :left, :right, :left, :right]) + "\n"
}

fn still_open(run: Simulation, open: [Figure]) -> Text {
  if open.is_empty() { return "" }
  found = holdups.find(run)
  var text = ""
  for row in open {
    waiter = run.plan.owner(row.point)
    text.add(
      "{place_text(run.plan, row.point)} is open on {worker_text(run, waiter)}, held up by\n"
    )
    for holdup in found[row.point] { text.add("  {holdup_text(run, holdup, waiter)}\n") }
  }

  text + "\n"
}

fn holdup_text(run: Simulation, holdup: Holdup, waiter: Size) -> Text {
  owner = run.plan.owner(holdup.point)
  place = place_text(run.plan, holdup.point)
  work = match run.plan.places[holdup.point] {
    :input(_) | :result(_) => place
    :window(_) | :junction(_) => panic("no work is ever at a window or a junction")
    :stamp(_) => "{holdup.count.with_noun("record", "records")} for {place}"
  }

  whereabouts = match holdup.whereabouts {
    :not_arrived => "yet to arrive on {worker_text(run, owner)}"
    :queued => "queued on {worker_text(run, owner)}"
    :in_transit(sender) => "in transit {link_text(run, sender, owner)}"
    :unsent => "yet to be sent on {worker_text(run, owner)}"
    :unreported => "handled, but not yet reported {link_text(run, owner, waiter)}"
  }

  "{work}: {whereabouts}"
}

fn link_text(run: Simulation, from: Size, to: Size) -> Text {
  cut = if run.network.is_cut(from, to, run.now) { " (link cut)" } else { "" }
  "from {worker_text(run, from)} to {worker_text(run, to)}{cut}"
}

fn worker_text(run: Simulation, worker: Size) -> Text {
  name = run.plan.scenario.workers[worker]
  if run.network.is_up(worker, run.now) { name } else { "{name} (down)" }
}

fn place_text(plan: Plan, point: Point) -> Text {
  name = plan.scenario.operators[plan.operator(point)].name
  match plan.places[point] {
    :input(index) => {
      input = plan.scenario.inputs[index]
      "input to {name} [batch {input.batch}, due at {input.tick}]"
    }
    :stamp(stamp) | :window(stamp) => "{name} [batch {stamp.batch}, loop {loop_text(stamp)}]"
    :result(stamp) => "result of {name} [batch {stamp.batch}, loop {loop_text(stamp)}]"
    :junction(_) => panic("a junction is never shown")
  }
}

fn loop_text(stamp: Stamp) -> Text {
  if stamp.is_tail { "{stamp.loop_count}+" } else { "{stamp.loop_count}" }
}
