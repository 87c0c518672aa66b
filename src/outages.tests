import random
import ./samples { below }

const parts: List<Broken> = [:worker(0), :worker(1), :link(0, 1), :link(1, 0), :link(0, 2)]

// They come in any order, and often overlap or touch.
fn random_outages(seed: u32) -> List<Outage> {
  var rng = random.new(seed)
  List.filled_by(below(edit rng, 12), _ => {
    from = below(edit rng, 20)
    until: Size? = if rng.chance(0.1) { none } else { from + below(edit rng, 8) + 1 }
    Outage { broken: parts[below(edit rng, parts.size)], from, until }
  })
}

fn breaks(outage: Outage, broken: Broken, tick: Int) -> Bool {
  is_same =
    outage.broken == broken or (broken is :link(one, other) and outage.broken == :link(other, one))
  is_same and outage.from <= tick < (outage.until else Size.largest())
}

test "something is broken exactly when one of its outages says so" (seed: u32) {
  listed = random_outages(seed)
  outages = Outages.new(listed)
  for broken in parts {
    for tick in 0..30 {
      expect outages.is_broken(broken, tick) == listed.any(outage => breaks(outage, broken, tick))
    }
  }
}

test "something stays broken only if its outages leave no gap" (seed: u32) {
  outages = Outages.new(random_outages(seed))
  for broken in parts {
    for now in 0..30 {
      expect outages.stays_broken(broken, now, now + 5)
        == every tick in now..now + 6 { outages.is_broken(broken, tick) }
    }
  }
}

test "a worker's uptime counts the earlier ticks that none of its outages covers" (seed: u32) {
  listed = random_outages(seed)
  outages = Outages.new(listed)
  for worker in 0..3 {
    var uptime = 0
    for tick in 0..30 {
      if listed.any(outage => breaks(outage, :worker(worker), tick)) {
        expect outages.uptime(worker, tick) is none
      } else {
        expect outages.uptime(worker, tick) == uptime
        uptime += 1
      }
    }
  }
}

test "the next change is the soonest beginning or end of an outage" (seed: u32) {
  listed = random_outages(seed)
  outages = Outages.new(listed)
  ticks = listed.map(outage => outage.from) + listed.filter_map(outage => outage.until)
  for now in 0..30 {
    expect outages.next_change(now) == ticks.filter(tick => tick > now).min()
  }
}
