// Lemmas about routes.
part of routes

proof fn fewer_relays_set_fewer_bits(few: [NodeId], many: [NodeId]) {
  claim if every relay in few { many.has(relay) } {
    may_be_subset(fingerprint_of(few), fingerprint_of(many))
  }

  if few.size > 0 { fewer_relays_set_fewer_bits(few[..few.size - 1], many) }
}

spec fn Route.first_among(self, nodes: [NodeId]) -> NodeId {
  claim if @passes_any(nodes) { @relays.has(result) and nodes.has(result) }

  @relays.first_where(relay => nodes.has(relay)) else source
}

// It takes as many nodes as there are separate routes to have one on each. This is why a few liars
// can't be on all the routes of an acceptance.
pub proof fn each_route_takes_a_blocker(routes: [Route], blockers: [NodeId]) {
  claim if are_separate(routes) and every route in routes { route.passes_any(blockers) } {
    routes.size <= blockers.size
  }

  if are_separate(routes) and every route in routes { route.passes_any(blockers) } {
    pigeonhole(routes, route => route.first_among(blockers), blockers)
  }
}

pub proof fn too_few_if_blocked(routes: [Route], blockers: [NodeId], count: Int) {
  require blockers.size < count, every route in routes { route.passes_any(blockers) }
  claim has_too_few(routes, count)

  prove every picked: List<Route> {
    if is_pick(picked, routes) { picked.size < count }
  } by {
    each_route_takes_a_blocker(picked, blockers)
  }
}

proof fn separate_routes_evade(routes: [Route], separate: [Route], limit: Int) {
  require are_separate(separate), separate.size > limit
  require every route in separate { routes.has(route) }
  claim evades_any(routes, limit)

  prove every blockers: List<NodeId> {
    if every route in routes { route.passes_any(blockers) } { blockers.size > limit }
  } by {
    each_route_takes_a_blocker(separate, blockers)
  }
}

// Like `evades_any`, where this relay has to be among those that are chosen.
spec fn evades_with(routes: [Route], relay: NodeId, limit: Int) -> Bool {
  every blockers: List<NodeId> {
    if blockers.has(relay) and every route in routes { route.passes_any(blockers) } {
      blockers.size > limit
    }
  }
}

proof fn rest_evades(routes: [Route], rest: [Route], relay: NodeId, limit: Int) {
  require evades_any(rest, limit - 1)
  require every route in rest { routes.has(route) and not route.relays.has(relay) }
  claim evades_with(routes, relay, limit)

  prove every blockers: List<NodeId> {
    if blockers.has(relay) and every route in routes { route.passes_any(blockers) } {
      blockers.size > limit
    }
  } by {
    if blockers.find(relay) is some(place)
        and every route in routes { route.passes_any(blockers) } {
      prove every route in rest { route.passes_any(blockers.without(place)) }
    }
  }
}

proof fn worse_blocker_fails(routes: [Route], better: NodeId, relay: NodeId, limit: Int) {
  require evades_with(routes, better, limit), blocks_as_much(better, relay, routes)
  claim evades_with(routes, relay, limit)

  prove every blockers: List<NodeId> {
    if blockers.has(relay) and every route in routes { route.passes_any(blockers) } {
      blockers.size > limit
    }
  } by {
    if blockers.find(relay) is some(place)
        and every route in routes { route.passes_any(blockers) } {
      swapped = blockers.without(place) + [better]
      prove every route in routes { route.passes_any(swapped) }
    }
  }
}

pub proof fn fewer_are_too_few(few: [Route], many: [Route], count: Int) {
  require count > 0, every route in few { many.has(route) }
  claim if many.size == 0 or has_too_few(many, count) { has_too_few(few, count) }
}

// A pick either leaves out the added route, or takes the rest from the candidates.
pub proof fn still_too_few(routes: [Route], added: Route, candidates: [Route], count: Int) {
  require every route in routes {
    if shares_no_relay(added, route) { candidates.has(route) }
  }

  claim if has_too_few(routes, count) and has_too_few(candidates, count - 1) {
    has_too_few(routes + [added], count)
  }

  if has_too_few(routes, count) and has_too_few(candidates, count - 1) {
    prove every picked: List<Route> {
      if is_pick(picked, routes + [added]) { picked.size < count }
    } by {
      if picked.find(added) is some(place) {
        rest_is_separate(picked, place)
        prove is_pick(picked.without(place), candidates)
      }
    }
  }
}

proof fn rest_is_separate(picked: [Route], place: Int) {
  require are_separate(picked), 0 <= place < picked.size
  claim are_separate(picked.without(place))
  claim every route in picked.without(place) { shares_no_relay(picked[place], route) }
}

spec fn Route.uses_only_relays_of(self, other: Route) -> Bool {
  every relay in @relays { other.relays.has(relay) }
}

spec fn Route.replacement_in(self, kept: [Route]) -> Route {
  claim if any other in kept { other.uses_only_relays_of(self) } {
    kept.has(result) and result.uses_only_relays_of(self)
  }

  kept.first_where(other => other.uses_only_relays_of(self)) else self
}

// Routes that are separate have replacements that are separate too.
pub proof fn replacements_are_a_pick(routes: List<Route>, kept: [Route]) {
  require are_separate(routes), every other in kept { other.relays.size > 0 }
  require every route in routes {
    any other in kept {
      every relay in other.relays { route.relays.has(relay) }
    }
  }

  claim not has_too_few(kept, routes.size)
  claim every route in routes { route.relays.size > 0 }

  picked = routes.map(route => route.replacement_in(kept))
  prove every at, route in routes {
    kept.has(picked[at]) and picked[at].uses_only_relays_of(route)
  }

  prove every at, route in routes { route.relays.has(picked[at].relays[0]) }
  prove is_pick(picked, kept)
}
