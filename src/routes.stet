// Routes, and how they compare: which have loops, which are redundant and which are separate.

// Names the source or a meter.
pub type NodeId = Size

pub const source: NodeId = 0

// The relays that an order passed, in order. The source and the receiver aren't listed, so the
// route of an order that's heard directly is empty.
pub type Route = List<NodeId>

// No node comes twice on the whole way from the source to the receiver.
pub spec fn is_loop_free(route: [NodeId], receiver: NodeId) -> Bool {
  receiver != source
    and not route.has(source)
    and not route.has(receiver)
    and route.all_distinct(relay => relay)
}

// No relay is on two of the routes.
pub spec fn are_separate(routes: [Route]) -> Bool {
  every i in 0..routes.size {
    every j in 0..i {
      every relay in routes[i] { not routes[j].has(relay) }
    }
  }
}

pub fn has_loop(route: [NodeId], receiver: NodeId) -> Bool {
  claim result == not is_loop_free(route, receiver)

  for at, relay in route {
    if relay == source or relay == receiver or route[..at].has(relay) { return true }
  }

  receiver == source
}

// Whether `other` uses every relay of `route`. If so, `other` is redundant beside it, since
// whatever is separate from `other` is separate from `route` too.
pub fn can_replace(route: [NodeId], other: [NodeId]) -> Bool {
  claim result == every relay in route { other.has(relay) }

  route.all(relay => other.has(relay))
}

// The routes that share no relay with `chosen`.
pub fn separate_from(routes: [Route], chosen: [NodeId]) -> List<Route> {
  routes.filter(route => not chosen.any(relay => route.has(relay)))
}

// Finds `count` of the routes that share no relay, if there are that many. It has to backtrack,
// since one short route may cross two that are separate from each other.
pub fn find_separate(routes: [Route], count: Size) -> List<Route>? {
  claim if result is some(found) {
    found.size == count and are_separate(found) and every route in found { routes.has(route) }
  }

  if count == 0 { return [] }
  for at, route in routes {
    others = find_separate(separate_from(routes[..at], route), count - 1) else continue
    return others + [route]
  }

  none
}
