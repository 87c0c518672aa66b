// Passes a wait on through the tails, such as `3+`.
//
// Work that could reach a tail could reach all that lies past it. But tails can't be joined as
// their operators are, since a loop would make that a cycle. Nor can the work be joined straight to
// all of it, since a pipeline of loops would then have edges for the square of its length.
//
// So nothing waits for a tail. Each batch has a junction for each ring of operators, and whatever
// leads to one of the ring's tails leads to its junction too. All that lies past them waits for
// that.
import graph
import ./hops { Hops }
import ./place { Place, Stamp, is_listed, is_next, is_well_formed, leads_to, leads_within }
import ./rings { feeds, feeds_within, max_stops }
import ./scenario { Scenario }

pub type Junctions {
  pub readonly scenario: read Scenario,
  leaders: List<Size>,  // For each operator, the one that stands for its ring.
}
  claim every operator, leader in @leaders { feeds_within(@scenario, operator, leader, max_stops) }

pub fn Junctions.new(scenario: Scenario) -> Junctions {
  claim result.scenario == scenario

  Junctions { scenario, leaders: rings.leaders(scenario) }
}

// The junction of a tail's ring.
pub fn Junctions.of_tail(self, tail: Stamp) -> Place {
  proved require tail.is_tail, is_well_formed(@scenario, tail)
  claim result is :junction(_)
  claim every from: Place {
    every stops in 0..=max_stops {
      if leads_within(@scenario, from, tail, stops) { leads_to(@scenario, from, result) }
    }
  } by {
    tail_leads_on(@scenario, from, tail, stops, @leaders[tail.operator], max_stops)
  }

  :junction(Stamp { ..tail, operator: @leaders[tail.operator] })
}

// What waits for the junction that's named by this leader's tail: its ring's own tails, the
// junctions of the rings that come next, and where its exits lead.
pub fn Junctions.waiting_for(self, leader: Stamp, hops: Hops) -> List<Place> {
  proved require hops.scenario == @scenario
  require leader.is_tail
  claim every later in result { leads_to(@scenario, :junction(leader), later) }
  claim every later in result {
    later is :junction(_)
      or (later is :stamp(to) and (to.is_tail or is_listed(@scenario, to.batch, 0)))
  }

  onward = graph
    .reachable(hops.of_tail(leader), stamp => {
      if @is_in_ring(stamp, leader) { hops.of_tail(stamp) } else { [] }
    })
    .keys()
  var later: List<Place> = [:stamp(leader)]
  for at, stamp in onward {
    proof search_leads_to(@scenario, :junction(leader), onward, at, at)
    is_next_ring = stamp.is_tail and not @is_in_ring(stamp, leader)
    later.push(if is_next_ring { @of_tail(stamp) } else { :stamp(stamp) })
  }

  later
}

fn Junctions.is_in_ring(self, stamp: Stamp, leader: Stamp) -> Bool {
  @leaders[stamp.operator] == leader.operator
}

proof fn search_leads_to(scenario: Scenario, from: Place, found: [Stamp], at: Int, stops: Int) {
  require every position, stamp in found {
    is_next(scenario, from, stamp)
      or any earlier in 0..position { is_next(scenario, :stamp(found[earlier]), stamp) }
  }

  require 0 <= at < found.size, at <= stops
  decreases at
  claim leads_within(scenario, from, found[at], stops)

  prove every earlier in 0..at { leads_within(scenario, from, found[earlier], stops - 1) } by {
    search_leads_to(scenario, from, found, earlier, stops - 1)
  }
}

// What leads to a tail leads to that of each operator that it feeds.
proof fn tail_leads_on(
  scenario: Scenario,
  from: Place,
  stamp: Stamp,
  before: Int,
  to: Size,
  stops: Int,
) {
  require stamp.is_tail,
    is_well_formed(scenario, stamp),
    leads_within(scenario, from, stamp, before)
  require feeds_within(scenario, stamp.operator, to, stops),
    0 <= before,
    0 <= stops,
    before + stops <= Size.largest()
  decreases stops
  claim leads_to(scenario, from, :junction(Stamp { ..stamp, operator: to }))

  prove every via: Size {
    if stops > 0
        and feeds(scenario, stamp.operator, via)
        and feeds_within(scenario, via, to, stops - 1) {
      leads_to(scenario, from, :junction(Stamp { ..stamp, operator: to }))
    }
  } by {
    spec next = Stamp { ..stamp, operator: via }
    tail_leads_on(scenario, from, next, before + 1, to, stops - 1)
  }
}
