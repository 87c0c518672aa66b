// When each worker and link is broken. This is asked for every message, so it mustn't take a look
// at every outage.
import ./scenario { Broken, Outage }

pub type Outages {
  spans: Map<Broken, List<Span>>,  // Earliest first, with a gap between each and the next.
  changes: List<Size>,             // Each tick at which an outage begins or ends, in order.
}

data Span { from: Int, until: Int }

const for_good = Int.max_value()

pub fn Outages.new(outages: [Outage]) -> Outages {
  var spans = Map<Broken, List<Span>>(), changes = List<Size>()
  for outage in outages.sorted_by(outage => outage.from) {
    span = Span { from: outage.from, until: outage.until else for_good }
    add_span(edit spans.get_or_insert(either_way(outage.broken), []), span)
    changes.push(outage.from)
    if outage.until is some(end) { changes.push(end) }
  }

  changes.sort()
  Outages { spans, changes }
}

fn add_span(edit spans: List<Span>, span: Span) {
  if edit spans.last() is some(last) and span.from <= last.until {
    last.until = max(last.until, span.until)
  } else {
    spans.push(span)
  }
}

// A link is the same link from both of its ends.
fn either_way(broken: Broken) -> Broken {
  if broken is :link(one, other) { :link(min(one, other), max(one, other)) } else { broken }
}

pub fn Outages.is_broken(self, broken: Broken, now: Int) -> Bool { @stays_broken(broken, now, now) }

// Whether it's broken at every tick from `now` to `last`.
pub fn Outages.stays_broken(self, broken: Broken, now: Int, last: Int) -> Bool {
  spans = @spans.get(either_way(broken)) else return false
  begun = spans[..spans.partition_point(span => span.from <= now)]
  begun.last() is some(span) and last < span.until
}

// The first tick after this one at which an outage begins or ends.
pub fn Outages.next_change(self, now: Int) -> Int? {
  @changes.get(@changes.partition_point(tick => tick <= now))
}
