// When each worker and link is broken. This is asked for every message, so it mustn't take a look
// at every outage.
import ./scenario { Broken, Outage }

pub type Outages {
  spans: Map<Broken, List<Span>>,  // Earliest first, with a gap between each and the next.
  changes: List<Size>,             // Each tick at which an outage begins or ends, in order.
}

data Span {
  from: Int,
  until: Int,
  lost_before: Int,  // The total length of the earlier spans.
}

const for_good = Int.max_value()

pub fn Outages.new(outages: [Outage]) -> Outages {
  var spans = Map<Broken, List<Span>>(), changes = List<Size>()
  for outage in outages.sorted_by(outage => outage.from) {
    until = outage.until else for_good
    add_span(edit spans.get_or_insert(either_way(outage.broken), []), outage.from, until)
    changes.push(outage.from)
    if outage.until is some(end) { changes.push(end) }
  }

  changes.sort()
  Outages { spans, changes }
}

fn add_span(edit spans: List<Span>, from: Int, until: Int) {
  if edit spans.last() is some(last) and from <= last.until {
    last.until = max(last.until, until)
  } else {
    spans.push(Span { from, until, lost_before: spans.last()?.lost_by_end() else 0 })
  }
}

fn Span.lost_by_end(self) -> Int { @lost_before + (@until - @from) }

// A link is the same link from both of its ends.
fn either_way(broken: Broken) -> Broken {
  if broken is :link(one, other) { :link(min(one, other), max(one, other)) } else { broken }
}

pub fn Outages.is_broken(self, broken: Broken, now: Int) -> Bool { @stays_broken(broken, now, now) }

// Whether it's broken at every tick from `now` to `last`.
pub fn Outages.stays_broken(self, broken: Broken, now: Int, last: Int) -> Bool {
  @latest_span(broken, now) is some(span) and last < span.until
}

// How many of the ticks before this one the worker was up for, or none if it's down now.
pub fn Outages.uptime(self, worker: Size, now: Int) -> Int? {
  span = @latest_span(:worker(worker), now) else return now
  if now < span.until { none } else { now - span.lost_by_end() }
}

// The last span that has begun by this tick.
fn Outages.latest_span(self, broken: Broken, now: Int) -> Span? {
  spans = try @spans.get(either_way(broken))
  spans[..spans.partition_point(span => span.from <= now)].last()
}

// The first tick after this one at which an outage begins or ends.
pub fn Outages.next_change(self, now: Int) -> Int? {
  @changes.get(@changes.partition_point(tick => tick <= now))
}
