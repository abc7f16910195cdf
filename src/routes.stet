// Routes, and how they compare: which have loops, which are redundant and which are separate.

part proofs/routes

// Names the source or a meter.
pub type NodeId = Size

pub const source: NodeId = 0

// How many liars couldn't have fooled the meter that vouches at the start of a route.
pub type Strength = u32

// That of the source's own word, and of a vouch that's good enough for every meter.
pub const full_strength: Strength = u32.max_value()

// The relays that an order passed, in order. The source and the receiver aren't listed, so the
// route of an order that's heard directly is empty.
pub type Route {
  pub readonly relays: List<NodeId>,
  pub readonly strength: Strength,
  pub readonly fingerprint: u64,  // Settles most comparisons without a look at the relays.
}
  claim @fingerprint == fingerprint_of(@relays)
  claim @relays.size > 0 or @strength == full_strength

// Relays whose ids differ by 64 share a bit.
fn bit_of(relay: NodeId) -> u64 { u64(1) << (relay % 64) }

spec fn fingerprint_of(relays: [NodeId]) -> u64 {
  claim every relay in relays { (result & bit_of(relay)) != 0 }

  last = relays.last() else return 0
  fingerprint_of(relays[..relays.size - 1]) | bit_of(last)
}

// A quick test of two fingerprints. If it's false, the first route has a relay that the second
// lacks. If it's true, only the relays can tell.
pub fn may_be_subset(few: u64, many: u64) -> Bool { (few & ~many) == 0 }

pub fn Route.new(take relays: List<NodeId>, strength: Strength = full_strength) -> Route {
  proved require relays.size > 0 or strength == full_strength
  claim result.relays == relays and result.strength == strength

  var fingerprint: u64 = 0
  for relay in relays { fingerprint |= bit_of(relay) }

  Route { relays, strength, fingerprint }
}

pub fn Route.is_direct(self) -> Bool { @relays.is_empty() }

// The node that the receiver should have heard the order from.
pub fn Route.last_hop(self) -> NodeId { @relays.last() else source }

// No node comes twice on the whole way from the source to the receiver.
pub spec fn is_loop_free(route: [NodeId], receiver: NodeId) -> Bool {
  receiver != source
    and not route.has(source)
    and not route.has(receiver)
    and route.all_distinct(relay => relay)
}

pub spec fn shares_no_relay(route: Route, other: Route) -> Bool {
  every relay in route.relays { not other.relays.has(relay) }
}

// No relay is on two of the routes.
pub spec fn are_separate(routes: [Route]) -> Bool {
  every i in 0..routes.size {
    every j in 0..i { shares_no_relay(routes[i], routes[j]) }
  }
}

pub spec fn Route.passes_any(self, nodes: [NodeId]) -> Bool {
  any relay in @relays { nodes.has(relay) }
}

pub fn has_loop(route: [NodeId], receiver: NodeId) -> Bool {
  claim result == not is_loop_free(route, receiver)

  for at, relay in route {
    if relay == source or relay == receiver or route[..at].has(relay) { return true }
  }

  receiver == source
}

// Whether `other` uses every relay of this route, and is no stronger. If so, `other` is redundant
// beside it, since whatever is separate from `other` is separate from this one too.
pub fn Route.can_replace(self, other: Route) -> Bool {
  claim result
    == (@strength >= other.strength and every relay in @relays { other.relays.has(relay) })
  claim if result { may_be_subset(@fingerprint, other.fingerprint) }

  proof fewer_relays_set_fewer_bits(@relays, other.relays)
  may_be_subset(@fingerprint, other.fingerprint)
    and @strength >= other.strength
    and @relays.all(relay => other.relays.has(relay))
}

pub fn Route.is_separate_from(self, other: Route) -> Bool {
  claim result == shares_no_relay(self, other)

  @relays.all(relay => (other.fingerprint & bit_of(relay)) == 0 or not other.relays.has(relay))
}

// The routes that share no relay with `chosen`.
pub fn separate_from(routes: [Route], chosen: Route) -> List<Route> {
  claim every route: Route {
    result.has(route) == (routes.has(route) and shares_no_relay(chosen, route))
  }

  routes.filter(route => chosen.is_separate_from(route))
}

// The routes that count toward ruling out `goal` liars.
pub fn strong_enough(take routes: List<Route>, goal: Strength) -> List<Route> {
  claim result == counting(old routes, goal)

  routes.retain(route => route.strength >= goal)
  routes
}

pub spec fn counting(routes: [Route], goal: Int) -> [Route] {
  routes.filter(route => route.strength >= goal)
}

// Some routes that are separate. It takes each one that fits, so there may be a larger set.
fn pick_greedily(routes: [Route]) -> List<Route> {
  claim are_separate(result) and every route in result { routes.has(route) }

  var picked = List<Route>()
  for route in routes {
    if picked.all(other => route.is_separate_from(other)) { picked.push(route) }
  }

  picked
}

// The routes that don't pass this relay.
fn avoiding(routes: [Route], relay: NodeId) -> List<Route> {
  claim every route: Route {
    result.has(route) == (routes.has(route) and not route.relays.has(relay))
  }

  routes.filter(route => not route.relays.has(relay))
}

// Whether `relay` is on each of the routes that `other` is on.
fn blocks_as_much(relay: NodeId, other: NodeId, routes: [Route]) -> Bool {
  routes.all(route => route.relays.has(relay) or not route.relays.has(other))
}

// Whichever `limit` relays are chosen, some route has none of them.
spec fn evades_any(routes: [Route], limit: Int) -> Bool {
  every blockers: List<NodeId> {
    if every route in routes { route.passes_any(blockers) } { blockers.size > limit }
  }
}

// Looks for at most `limit` relays such that every route has one.
pub fn find_blockers(routes: [Route], limit: Size) -> List<NodeId>? {
  claim if result is some(found) {
    found.size <= limit and every route in routes { route.passes_any(found) }
  }

  claim if result is none { evades_any(routes, limit) }

  shortest_first = routes.sorted_by(route => route.relays.size)
  shortest = shortest_first.first() else return []

  // Routes that are separate need a blocker each.
  separate = pick_greedily(shortest_first)
  if separate.size > limit {
    proof separate_routes_evade(routes, separate, limit)
    return none
  }

  // One of the shortest route's relays has to be a blocker, and the busiest is the likeliest.
  relays = shortest.relays.sorted_by(relay => -routes.count(route => route.relays.has(relay)))
  for at, relay in relays {
    invariant every tried in relays[..at] { evades_with(routes, tried, limit) }

    if relays[..at].first_where(tried => blocks_as_much(tried, relay, routes)) is some(better) {
      proof worse_blocker_fails(routes, better, relay, limit)
      continue
    }

    rest = avoiding(routes, relay)
    if find_blockers(rest, limit - 1) is some(others) { return others + [relay] }
    proof rest_evades(routes, rest, relay, limit)
  }

  none
}

// No `count` of the routes are separate. The direct route is left out, since it's separate from
// itself, and could be picked many times.
pub spec fn has_too_few(routes: [Route], count: Int) -> Bool {
  every picked: List<Route> {
    if is_pick(picked, routes) { picked.size < count }
  }
}

pub spec fn is_pick(picked: [Route], routes: [Route]) -> Bool {
  are_separate(picked) and every route in picked { routes.has(route) and route.relays.size > 0 }
}

// Some `count` of the routes are separate.
pub spec fn has_separate(routes: [Route], count: Int) -> Bool {
  count == 0 or any picked: List<Route> {
    picked.size == count and are_separate(picked) and every route in picked { routes.has(route) }
  }
}

pub spec fn is_most_separate(count: Int, routes: [Route]) -> Bool {
  has_separate(routes, count) and has_too_few(routes, count + 1)
}

// Finds `count` of the routes that share no relay, if there are that many. It has to backtrack,
// since one short route may cross two that are separate from each other.
pub fn find_separate(routes: [Route], count: Size) -> List<Route>? {
  claim if result is some(found) {
    found.size == count and are_separate(found) and every route in found { routes.has(route) }
  }

  claim if result is none { has_too_few(routes, count) }

  // If fewer than `count` liars are on all the routes, no combination of them is tried.
  claim evades_any(routes, count - 1) or separate_from never called

  if count == 0 { return [] }

  // Liars can claim so many routes that trying their combinations would stall a meter.
  if find_blockers(routes, count - 1) is some(blockers) {
    proof too_few_if_blocked(routes, blockers, count)
    return none
  }

  for at, route in routes {
    // Each set of routes is tried when the loop reaches the last of them.
    invariant has_too_few(routes[..at], count)

    candidates = separate_from(routes[..at], route)
    if find_separate(candidates, count - 1) is some(others) { return others + [route] }
    proof still_too_few(routes[..at], route, candidates, count)
  }

  none
}
