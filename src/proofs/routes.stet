// Lemmas about routes.
part of routes

proof fn fewer_relays_set_fewer_bits(few: [NodeId], many: [NodeId]) {
  claim if every relay in few { many.has(relay) } {
    (fingerprint_of(few) & ~fingerprint_of(many)) == 0
  }

  if few.size > 0 { fewer_relays_set_fewer_bits(few[..few.size - 1], many) }
}

spec fn Route.first_among(self, nodes: [NodeId]) -> NodeId {
  claim if @passes_any(nodes) { @relays.has(result) and nodes.has(result) }

  @relays.first_where(relay => nodes.has(relay)) else source
}

// It takes as many nodes as there are separate routes to have one on each. This is why a few liars
// can't be on all the routes of an acceptance.
pub proof fn each_route_takes_a_blocker(routes: [Route], blockers: [NodeId]) {
  claim if are_separate(routes) and every route in routes { route.passes_any(blockers) } {
    routes.size <= blockers.size
  }

  if are_separate(routes) and every route in routes { route.passes_any(blockers) } {
    pigeonhole(routes, route => route.first_among(blockers), blockers)
  }
}

proof fn too_few_if_blocked(routes: [Route], blockers: [NodeId], count: Int) {
  require blockers.size < count, every route in routes { route.passes_any(blockers) }
  claim has_too_few(routes, count)

  prove every picked: List<Route> {
    if is_pick(picked, routes) { picked.size < count }
  } by {
    each_route_takes_a_blocker(picked, blockers)
  }
}

// A pick either leaves out the route at `at`, or takes the rest from the candidates.
proof fn still_too_few(routes: [Route], at: Int, candidates: [Route], count: Int) {
  require 0 <= at < routes.size
  require has_too_few(routes[..at], count), has_too_few(candidates, count - 1)
  require every route in routes[..at] {
    if shares_no_relay(routes[at], route) { candidates.has(route) }
  }

  claim has_too_few(routes[..at + 1], count)

  prove every picked: List<Route> {
    if is_pick(picked, routes[..at + 1]) { picked.size < count }
  } by {
    if picked.find(routes[at]) is some(place) {
      rest_is_separate(picked, place)
      prove is_pick(picked.without(place), candidates)
    } else {
      prove is_pick(picked, routes[..at])
    }
  }
}

proof fn rest_is_separate(picked: [Route], place: Int) {
  require are_separate(picked), 0 <= place < picked.size
  claim are_separate(picked.without(place))
  claim every route in picked.without(place) { shares_no_relay(picked[place], route) }
}
