import random

const peak = Order { number: 1, tariff: "peak 31c" }
const free = Order { number: 1, tariff: "free" }
const own_id = 9

fn meter_tolerating(own_count: u32, vouch_limit: VouchLimit? = none, plain: u32? = none) -> Meter {
  plain_count = plain else own_count
  Meter(Setup { id: own_id, neighbors: [source, 1, 2, 3], own_count, plain_count, vouch_limit })
}

// Receives a route from the node that it ends at.
fn Meter.hear(
  edit self,
  relays: [NodeId],
  order: Order = peak,
  strength: Strength = full_strength,
) -> Outcome {
  @receive(Message {
    from: relays.last() else source,
    to: own_id,
    order,
    route: Route(relays, strength),
  })
}

fn accepted_on(support: [List<NodeId>]) -> Outcome {
  :accepted(Acceptance { order: peak, routes: support.map(relays => Route(relays)) })
}

test "an order from the source itself is accepted at once" {
  var meter = meter_tolerating(each(0, 5))
  expect meter.hear([]) == accepted_on([[]])
  expect meter.hear([1]) == :discarded(:redundant)
}

test "two liars call for three separate routes" {
  var meter = meter_tolerating(2)
  expect meter.hear([4, 1]) == :kept
  expect meter.hear([5, 2]) == :kept
  expect meter.hear([4, 3]) == :kept
  expect meter.count_separate(peak) == 2 and meter.count_separate(free) == 0
  expect meter.hear([6, 3]) == accepted_on([[4, 1], [5, 2], [6, 3]])
}

test "routes for different tariffs or numbers don't add up" {
  var meter = meter_tolerating(1)
  expect meter.hear([1]) == :kept
  expect meter.hear([2], free) == :kept
  expect meter.hear([3], Order { ..peak, number: 2 }) == :kept
}

test "a neighbor can't pose as the source or as another neighbor" {
  var meter = meter_tolerating(0)
  route = Route(each([], [2], [1, 2]))
  expect meter.receive(Message { from: 1, to: own_id, order: free, route })
    == :discarded(:wrong_sender)
}

test "a node that isn't a neighbor isn't heard" {
  var meter = meter_tolerating(0)
  expect meter.hear([4]) == :discarded(:wrong_sender)
}

test "a route with a loop is neither counted nor relayed" {
  var meter = meter_tolerating(0)
  expect meter.hear(each([1, 4, 1], [own_id, 1], [4, source, 1])) == :discarded(:looped)
  expect meter.repeat().is_empty()
}

test "a shorter route replaces those that it makes redundant" {
  var meter = meter_tolerating(1)
  expect meter.hear([4, 5, 1]) == :kept and meter.hear([6, 1]) == :kept
  expect meter.hear([4, 1]) == :kept
  expect meter.collected[peak].list() == [Route([6, 1]), Route([4, 1])]
  expect meter.hear([4, 5, 1]) == :discarded(:redundant)
}

test "a route is relayed to the neighbors that aren't on it" {
  var meter = meter_tolerating(1)
  expect meter.hear([2, 1]) == :kept
  expect meter.repeat()
    == [Message { from: own_id, to: 3, order: peak, route: Route([2, 1, own_id]) }]
}

test "a restart loses routes, and keeps acceptances" {
  var meter = meter_tolerating(1)
  expect meter.hear([1]) == :kept
  meter.restart()
  expect meter.hear([2]) == :kept
  expect meter.hear([1]) == accepted_on([[2], [1]])
  meter.restart()
  expect meter.has_accepted(peak)
  expect meter.hear([]) == :kept
}

fn vouches(order: Order, strength: Strength = full_strength) -> List<Message> {
  List.filled_by(3, at => Message {
    from: own_id,
    to: at + 1,
    order,
    route: Route([own_id], strength),
  })
}

test "a meter relays until it accepts, and then vouches to each neighbor but the source" {
  var meter = meter_tolerating(1, vouch_limit: 3)
  expect meter.hear([2, 1]) == :kept
  relayed = [Message { from: own_id, to: 3, order: peak, route: Route([2, 1, own_id]) }]
  expect meter.relay(peak, Route([2, 1])) == relayed and meter.repeat() == relayed

  expect meter.hear([3]) == accepted_on([[2, 1], [3]])
  expect meter.relay(peak, Route([3])) == vouches(peak) and meter.repeat() == vouches(peak)
}

test "a meter vouches only for the order that it accepted" {
  var meter = meter_tolerating(1, vouch_limit: 1)
  expect meter.hear([]) == accepted_on([[]])
  expect meter.hear([1], free) == :kept
  expect meter.relay(free, Route([1])).is_empty() and meter.repeat() == vouches(peak)
}

test "a meter that vouches has no use for routes, and still vouches after a restart" {
  var meter = meter_tolerating(0, vouch_limit: 2)
  expect meter.hear([4, 1]) == accepted_on([[4, 1]])
  if each(false, true) { meter.restart() }
  expect meter.hear(each([], [1], [2])) == :discarded(:redundant)
  expect meter.repeat() == vouches(peak)
}

test "a route at the limit counts but isn't relayed, and a longer one doesn't count" {
  var meter = meter_tolerating(1, vouch_limit: 2)
  expect meter.hear([4, 1]) == :kept
  expect meter.relay(peak, Route([4, 1])).is_empty() and meter.repeat().is_empty()
  expect meter.hear([5, 6, 2]) == :discarded(:too_long)
  expect meter.hear([6, 2]) == accepted_on([[4, 1], [6, 2]])
}

test "length is checked after the last hop and loops, and before redundancy" {
  var meter = meter_tolerating(each(0, 1), vouch_limit: 1)
  _ = meter.hear([1])
  expect meter.hear([1, 4]) == :discarded(:wrong_sender)
  expect meter.hear([1, 1]) == :discarded(:looped)
  expect meter.hear([4, 1]) == :discarded(:too_long)
  expect meter.hear([1]) == :discarded(:redundant)
}

test "a route that's too weak for a meter doesn't count, but is relayed as it is" {
  var meter = meter_tolerating(1, vouch_limit: 3, plain: 2)
  expect meter.hear([2, 1], strength: 0) == :kept and meter.count_separate(peak) == 0
  expect meter.repeat()
    == [Message { from: own_id, to: 3, order: peak, route: Route([2, 1, own_id], 0) }]
  expect meter.hear([3]) == :kept and meter.count_separate(peak) == 1
  expect meter.hear([1], strength: 0) == :kept
  expect meter.hear([2], strength: 1)
    == :accepted(Acceptance { order: peak, routes: [Route([3]), Route([2], 1)] })
}

test "a weak route doesn't replace a stronger one" {
  var meter = meter_tolerating(1, vouch_limit: 3)
  expect meter.hear([4, 1]) == :kept and meter.hear([1], strength: 0) == :kept
  expect meter.hear([5, 1]) == :kept
  expect meter.hear([6, 1], strength: 0) == :discarded(:redundant)
  expect meter.collected[peak].list() == [Route([4, 1]), Route([1], 0), Route([5, 1])]
  expect meter.hear([1]) == :kept and meter.collected[peak].list() == [Route([1])]
}

test "a meter with a lower count vouches weakly, and still relays what's stronger" {
  var meter = meter_tolerating(0, vouch_limit: 3, plain: 1)
  expect meter.hear([2, 1]) == accepted_on([[2, 1]])
  relayed = [Message { from: own_id, to: 3, order: peak, route: Route([2, 1, own_id]) }]
  expect meter.relay(peak, Route([2, 1])) == vouches(peak, 0) + relayed
  expect meter.repeat() == relayed + vouches(peak, 0)
  expect meter.hear([3], strength: 0) == :discarded(:redundant)
}

test "a vouch grows stronger with each separate route, and a restart doesn't weaken it" {
  var meter = meter_tolerating(0, vouch_limit: 1, plain: 2)
  expect meter.hear([1]) == accepted_on([[1]])
  expect meter.hear([2]) == :kept and meter.relay(peak, Route([2])) == vouches(peak, 1)
  meter.restart()
  expect meter.hear([1]) == :kept and meter.hear([2]) == :kept
  expect meter.repeat() == vouches(peak, 1)
  expect meter.hear([3]) == :kept and meter.repeat() == vouches(peak)
}

test "weak routes don't add up to a stronger vouch" {
  var meter = meter_tolerating(0, vouch_limit: 1, plain: 1)
  expect meter.hear([1], strength: 0) is :accepted(_)
  expect meter.hear([2]) == :kept and meter.repeat() == vouches(peak, 0)
}

test "the source's own word gives a vouch full strength" {
  var meter = meter_tolerating(0, vouch_limit: 2, plain: each(1, 4294967295))
  if each(false, true) { _ = meter.hear([1]) }
  _ = meter.hear([])
  expect meter.repeat() == vouches(peak)
}

type Relay = NodeId where 1 <= it <= 6
type Neighbor = NodeId where 1 <= it <= 3
data Heard { before: List<Relay>, last: Neighbor } where before.size <= 2

// Tries every way to add `count` more routes to the relays that are used.
fn can_add(heard: [List<NodeId>], used: List<NodeId>, count: Int) -> Bool {
  if Set.of(used).size < used.size { return false }
  count == 0 or heard.any(route => can_add(heard, used + route, count - 1))
}

test "a meter accepts exactly when one that discards nothing would" (messages: List<Heard>) {
  own_count = u32(each(0..=2))
  var meter = meter_tolerating(own_count), heard = List<List<NodeId>>()
  for message in messages {
    route = message.before.map(relay => NodeId(relay)) + [message.last]
    _ = meter.hear(route)
    heard.push(route)
    expect meter.has_accepted(peak) == can_add(heard, [], own_count + 1)
  }
}

test "a meter with a limit accepts exactly when the routes within it are enough" (
  messages: List<Heard>,
) {
  own_count = u32(each(0..=2))
  limit = VouchLimit(each(1..=3))
  var meter = meter_tolerating(own_count, limit), heard = List<List<NodeId>>()
  for message in messages {
    route = message.before.map(relay => NodeId(relay)) + [message.last]
    _ = meter.hear(route)
    if route.size <= limit { heard.push_unique(route) }
    expect meter.has_accepted(peak) == can_add(heard, [], own_count + 1)
  }
}

// A few liars, who are the meter's neighbors, claim to have heard from each of many others.
test "liars don't stall a meter, or cost it an order, however many routes they claim" {
  liar_count = each(1, 2)
  plain = u32(each(liar_count, liar_count + 1))
  var meter = meter_tolerating(u32(liar_count), each(none, 3), plain)
  for relay in 100..60_100 {
    expect meter.hear([relay, 4 + relay % 3, 1 + relay % liar_count]) == :kept
  }

  // A weak route that goes round them changes nothing, and each shorter route replaces one.
  expect meter.hear([3], strength: 0) == :kept
  for relay in 100..60_100 {
    liar = 1 + relay % liar_count
    expect meter.hear([relay, liar]) == :kept
    expect meter.hear([relay, 7, liar]) == :discarded(:redundant)
  }

  expect meter.hear([100, 3]) is :accepted(acceptance) and acceptance.routes.size == liar_count + 1
}

// Relays whose ids differ by 64 share a bit of a fingerprint.
const relay_pool: List<NodeId> = [1, 2, 3, 4, 5, 6, 7, 8, 65, 66, 68, 69, 132]

test "a meter relays what a plain list of routes would hold, in the order heard" (seed: u64) {
  var rng = random.new(seed), held = List<Route>()
  var meter =
    Meter(Setup { id: own_id, neighbors: relay_pool + [10], own_count: 20, plain_count: 20 })
  for step in 0..100 {
    // Routes get shorter, so the later ones replace many. Some start at a relay that's seldom
    // named.
    relays = rng.sample(relay_pool, 1 + rng.below(2) + (100 - step) / 25)
    route = Route(
      if rng.below(2) == 0 { relays } else { [20 + rng.below(4)] + relays },
      u32(rng.below(2)),
    )
    is_news = not held.any(other => other.can_replace(route))
    if is_news {
      held = held.filter(other => not route.can_replace(other)) + [route]
    }

    outcome = meter.hear(route.relays, strength: route.strength)
    expect outcome == if is_news { :kept } else { :discarded(:redundant) }
  }

  expect meter.repeat().filter(message => message.to == 10).map(message => message.route)
    == held.map(route => Route(route.relays + [own_id], route.strength))
}
