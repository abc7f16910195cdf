// The routes that a meter holds for one order. A liar can claim any number of them, and none may be
// dropped for that. So they're indexed, and a new route is compared with just a few of the others.
import ./routes { NodeId, Route, Strength, counting, has_too_few, may_be_subset, shares_no_relay }

// It's quicker to look at this many than to use the index.
const few_slots = 32

pub type Evidence {
  slots: List<Route?> = [],  // In the order heard. One that's replaced leaves a gap.
  gap_count: Size = 0,
  has_direct_route: Bool = false,  // It has no relay to be indexed by.
  by_first_relay: Map<NodeId, List<Card>> = Map(),
  later_relays: Set<NodeId> = Set(),   // Each relay that some route has after its first.
  last_search: BlockerSearch? = none,  // It's forgotten when a route gets round its blockers.
}
  claim @has_direct_route == any slot in @slots { slot is some(route) and route.is_direct() }
  claim every at, slot in @slots {
    if slot is some(route) and route.relays.first() is some(first) {
      @by_first_relay.get(first) is some(cards)
        and cards.has(Card { at, fingerprint: route.fingerprint })
    }
  }
  claim every slot in @slots {
    if slot is some(route) {
      every relay in route.relays { relay == route.relays.first() or @later_relays.has(relay) }
    }
  }
  claim if @last_search is some(search) and search.blockers is some(blockers) {
    blockers.size <= search.goal and every slot in @slots {
      if slot is some(route) and route.strength >= search.goal { route.passes_any(blockers) }
    }
  }

// Points to a slot. The fingerprint saves a look at most of the routes.
data Card { at: Size, fingerprint: u64 }

// A search for at most `goal` relays, such that each route that's this strong has one.
data BlockerSearch { goal: Strength, blockers: List<NodeId>? }

pub spec fn Evidence.routes(self) -> [Route] {
  claim every route: Route { result.has(route) == @slots.has(some(route)) }

  @slots.filter_map(slot => slot)
}

pub fn Evidence.new() -> Evidence {
  claim result.routes().size == 0

  Evidence {}
}

// A copy of the routes, in the order heard.
pub fn Evidence.list(self) -> List<Route> {
  claim result == @routes()

  @slots.filter_map(slot => slot)
}

// The routes in the order heard, without copying them.
pub fn Evidence.iter(self) -> HeldRoutes {
  claim result.remaining() == @routes()

  HeldRoutes { slots: @slots }
}

pub type HeldRoutes { slots: [Route?] }

pub spec fn HeldRoutes.remaining(self) -> [Route] { @slots.filter_map(slot => slot) }

pub HeldRoutes is Iterator {
  fn next(edit self) -> read Route? {
    claim (old self).remaining() == if result is some(route) { [route] + @remaining() } else { [] }

    at = try @slots.find_where(slot => slot is not none)
    rest = @slots[at..]
    @slots = rest[1..]
    rest[0]
  }
}

// The routes that share no relay with `chosen`, in the order heard.
pub fn Evidence.separate_from(self, chosen: Route) -> List<Route> {
  claim every route: Route {
    result.has(route) == (@routes().has(route) and shares_no_relay(chosen, route))
  }

  var found = List<Route>()
  for slot in @slots {
    if slot is some(route) and chosen.is_separate_from(route) { found.push(route) }
  }

  found
}

// Whether a route that's held can replace this one. Such a route is direct, or has its
// first relay somewhere on this one.
pub fn Evidence.can_replace(self, route: Route) -> Bool {
  claim result == any held in @routes() { held.can_replace(route) }

  if @slots.size <= few_slots {
    return @slots.any(slot => slot is some(held) and held.can_replace(route))
  }

  @has_direct_route or route.relays.any(relay => @can_replace_from(relay, route))
}

fn Evidence.can_replace_from(self, first: NodeId, route: Route) -> Bool {
  claim if result {
    any held in @routes() { held.can_replace(route) }
  }

  claim every held in @routes() {
    if held.relays.first() == first and held.can_replace(route) { result }
  }

  @by_first_relay.get(first) is some(cards)
    and cards.any(
      card => may_be_subset(card.fingerprint, route.fingerprint)
        and @slots[card.at] is some(held)
        and held.can_replace(route)
    )
}

// Holds the route, in place of those that it can replace.
pub fn Evidence.add(edit self, route: Route) {
  claim every other: Route {
    @routes().has(other)
      == (other == route or ((old self).routes().has(other) and not route.can_replace(other)))
  }

  // The direct route replaces every other.
  if route.is_direct() { self = Evidence() } else { @drop_replaced(route) }
  @push(route)
}

fn Evidence.drop_replaced(edit self, route: Route) {
  proved require not route.is_direct()
  claim every other: Route {
    @routes().has(other) == ((old self).routes().has(other) and not route.can_replace(other))
  }

  replaced = @find_replaced(route)
  for done, at in replaced {
    invariant @slots.size == (old @slots).size and every place, slot in @slots {
      slot == if replaced[..done].has(place) { none } else { (old @slots)[place] }
    }

    @slots[at] = none
    @gap_count += 1
  }

  prove every other: Route {
    @slots.has(some(other)) == ((old @slots).has(some(other)) and not route.can_replace(other))
  }

  if @gap_count > @slots.size / 2 { @close_gaps() }
}

// The slots of the routes that this one can replace. Each of those has its first relay, and a relay
// that a liar made up is seldom anywhere but at the start.
fn Evidence.find_replaced(self, route: Route) -> List<Size> {
  proved require not route.is_direct()
  claim every at: Size {
    result.has(at) == (at < @slots.size and @slots[at] is some(held) and route.can_replace(held))
  }

  first = route.relays[0]
  var found = List<Size>()
  if @later_relays.has(first) {
    for at, slot in @slots {
      if slot is some(held) and route.can_replace(held) { found.push(at) }
    }
  } else if @by_first_relay.get(first) is some(cards) {
    for done, card in cards {
      invariant every at in found {
        at < @slots.size and @slots[at] is some(held) and route.can_replace(held)
      }

      invariant every at, slot in @slots {
        if slot is some(held)
            and route.can_replace(held)
            and cards[..done].has(Card { at, fingerprint: held.fingerprint }) {
          found.has(at)
        }
      }

      if may_be_subset(route.fingerprint, card.fingerprint)
          and @slots[card.at] is some(held)
          and route.can_replace(held) {
        found.push(card.at)
      }
    }
  }

  found
}

fn Evidence.close_gaps(edit self) {
  claim every route: Route { @routes().has(route) == (old self).routes().has(route) }

  held = @list()
  self = Evidence { last_search: @last_search }
  for route in take held { @push(route) }
}

fn Evidence.push(edit self, take route: Route) {
  claim @slots == old @slots + [some(old route)]

  if route.relays.first() is some(first) {
    card = Card { at: @slots.size, fingerprint: route.fingerprint }
    @by_first_relay.get_or_insert(first, []).push(card)
  } else {
    @has_direct_route = true
  }

  for at in 1..route.relays.size { @later_relays.add(route.relays[at]) }
  if @last_search is some(search)
      and search.blockers is some(blockers)
      and route.strength >= search.goal
      and not route.relays.any(relay => blockers.has(relay)) {
    @last_search = none
  }

  @slots.push(route)
}

// Searches for `goal` liars that could be on all of the routes that count. Once there are none, no
// new route changes that. While there are, they're searched for again only if a route avoids them.
pub fn Evidence.update_blockers(edit self, goal: Strength) {
  claim identical(@slots, old @slots)

  if @last_search?.goal == goal { return }
  blockers = routes.find_blockers(routes.strong_enough(@list(), goal), goal)
  @last_search = BlockerSearch { goal, blockers }
}

// Whether `update_blockers` has found such liars, and no route has got round them since.
pub fn Evidence.has_blockers(self, goal: Strength) -> Bool {
  claim if result { has_too_few(counting(@routes(), goal), goal + 1) }

  if @last_search?.goal != goal { return false }
  some(blockers) = @last_search?.blockers else return false
  proof routes.too_few_if_blocked(counting(@routes(), goal), blockers, goal + 1)
  true
}
