// Lemmas about the routes that a meter holds.
part of meter

spec fn all_but(kept: [Route], left_out: Route) -> [Route] {
  kept.filter(route => route != left_out)
}

// Routes that can't rule out some liars can't once a few are dropped. With one added, they still
// can't rule out one more liar.
proof fn still_falls_short(before: [Route], kept: [Route], added: Route, goal: Int) {
  require goal >= 0, every route in kept { route == added or before.has(route) }
  claim if before.size == 0 or falls_short(before, goal) {
    falls_short(all_but(kept, added), goal)
      and (added.relays.size == 0 or falls_short(kept, goal + 1))
  }

  few = counting(all_but(kept, added), goal)
  routes.fewer_are_too_few(few, counting(before, goal), goal + 1)
  routes.still_too_few(few, added, few, goal + 2)
  routes.fewer_are_too_few(counting(kept, goal + 1), few + [added], goal + 2)
}

// Discarding costs nothing: where some routes would be enough, so are their replacements.
pub proof fn replacements_are_enough(meter: Meter, order: Order, support: List<Route>) {
  require is_enough(support, meter.setup)
  require every route in support { meter.has_no_use_for(order, route.relays, route.strength) }
  claim meter.has_accepted(order)

  if meter.collected.get(order) is some(kept) and not meter.has_accepted(order) {
    routes.replacements_are_a_pick(support, counting(kept.routes(), meter.setup.own_count))
  }
}
