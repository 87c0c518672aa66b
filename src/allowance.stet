// Limits how much a worker sends again, so that a link that keeps failing isn't flooded.
//
// An answer only shows that the link was working a moment ago. If each one had the whole backlog
// sent again, an outage that always came just after could lose it any number of times. So tries
// have to be earned. Each message earns enough for several outages, however long. Once those are
// used up, only the oldest messages are tried, and each that gets through earns many more. So a
// link that stays up is cleared in a few round trips.
import ./scenario { Links }

const tries_per_message = 16
const tries_per_arrival = 16
const free_tries = 64  // For each answer, however many have been lost.

// Passing over a message that has arrived takes time too, so it costs a part of a try.
const parts_per_try = 16

// A worker has one for its shipments to each peer, and one for its updates.
pub type Allowance { spent: Int = 0 }  // In parts of a try.

pub fn Allowance.new() -> Allowance { Allowance {} }

// The messages to send again, and how many of the overdue ones were checked to find them.
pub data Resend<T> { missing: List<T>, checked: Size }

// Picks the overdue messages to send again, oldest first. The worker has had `messages` for this
// peer in all, and the first `arrived` of them have all got there.
pub fn Allowance.resend<T: Copy + Equal>(
  edit self,
  overdue: [T],
  messages: Size,
  arrived: Size,
  links: Links,
  is_missing: fn(T) -> Bool,
) -> Resend<T> {
  claim result.checked <= overdue.size and every message in result.missing { overdue.has(message) }

  @spend(tries_earned(messages, arrived, links), overdue, is_missing)
}

fn tries_earned(messages: Size, arrived: Size, links: Links) -> Int {
  // A link that loses 9 messages in 10 needs ten times as many.
  (tries_per_message * messages + tries_per_arrival * arrived) * 100 / (100 - links.loss_percent)
}

// Pays to check these messages and to send again those that are missing, as far as it can.
fn Allowance.spend<T: Copy + Equal>(
  edit self,
  earned: Int,
  overdue: [T],
  is_missing: fn(T) -> Bool,
) -> Resend<T> {
  claim result.checked <= overdue.size and every message in result.missing { overdue.has(message) }

  left = max(earned * parts_per_try - @spent, 0)
  var missing = List<T>(), checked: Size = 0, cost = 0
  while checked < overdue.size and cost < max(left, free_tries * parts_per_try) {
    if is_missing(overdue[checked]) {
      missing.push(overdue[checked])
      cost += parts_per_try
    } else {
      cost += 1
    }

    checked += 1
  }

  @spent += min(cost, left)
  Resend { missing, checked }
}

test "once the tries that were earned are used up, only the free ones are left" {
  var allowance = Allowance.new()
  lost = List.filled(1000, true)
  resends =
    [2500, 2500, 2500, 2500, 2700].map(earned => allowance.spend(earned, lost, is_lost => is_lost))
  expect resends.map(resend => resend.checked) == [1000, 1000, 500, 64, 200]
  expect resends.all(resend => resend.missing.size == resend.checked)
}

test "passing over what has arrived is cheap, but not free" {
  var allowance = Allowance.new()
  resend = allowance.spend(100, List.filled(5000, false), is_lost => is_lost)
  expect resend.checked == 1600 and resend.missing.is_empty()
}

test tries_earned {
  10, 0, Links {}                   => 160
  10, 5, Links {}                   => 240
  10, 0, Links { loss_percent: 99 } => 16_000
}
