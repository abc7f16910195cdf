// Why forgeries fail, and why real orders have reached all that they can once a network settles.
part of network

// One of the routes names no liar. So it starts at the source, or at a vouch that's too strong to
// be for a forgery.
proof fn only_real_orders_rule_out_liars(network: Network, order: Order, support: [Route]) {
  require network.liars.size <= network.plain_count, rules_out(support, network.liars.size)
  require every route in support {
    network.starts_truly(order, route) or route.passes_any(network.liars)
  }

  claim network.issued.has(order)

  routes.each_route_takes_a_blocker(support, network.liars)
}

// Each honest node that's up has repeated all that it has, and none of that is news.
pub spec fn Network.is_settled(self, down: [NodeId]) -> Bool {
  @has_no_news(down)
    and every id in 0..@meters.size { down.has(id) or @liars.has(id) or @has_repeated(id) }
}

// The last relay vouches, or holds a replacement for the path so far, which is no longer than the
// path. It has offered that to the receiver.
proof fn order_follows_path(
  network: Network,
  down: [NodeId],
  order: Order,
  relays: [NodeId],
  strength: Strength,
  receiver: NodeId,
) {
  require network.is_settled(down), network.issued.has(order)
  require network.is_sound_path(order, relays, strength, receiver, down),
    is_loop_free(relays, receiver)
  require is_within_limit(relays.size, network.vouch_limit)
  claim network.meters[receiver].has_no_use_for(order, relays, strength)
  decreases relays.size

  if relays.last() is some(last) {
    sender = network.meters[last]
    if sender.vouches.get(order) is some(own) and own >= strength {
      prove offers(network.in_flight, receiver, order, [last], own)
      prove network.meters[receiver].has_no_use_for(order, [last], own)
      return
    }

    before = relays[..relays.size - 1]
    order_follows_path(network, down, order, before, strength, last)
    if sender.collected.get(order) is some(kept)
        and kept.routes().first_where(
          route => route.strength >= strength and route.relays.all(relay => before.has(relay))
        ) is some(held) {
      prove sender.passes_on(network.in_flight, order, held.relays, held.strength)
      prove is_loop_free(held.relays, last)
      pigeonhole(held.relays, relay => relay, before)
      prove is_loop_free(held.relays + [last], receiver)
      prove network.meters[receiver].has_no_use_for(order, held.relays + [last], held.strength)
    }
  }
}

pub proof fn settling_reaches_all(network: Network, down: [NodeId]) {
  require network.is_settled(down)
  claim network.has_reached_all(down)

  prove every id in 0..network.meters.size {
    every order: Order, paths: List<Route> {
      if network.issued.has(order)
          and is_enough(paths, network.meters[id].setup)
          and every path in paths {
            network.is_sound_path(order, path.relays, path.strength, id, down)
          } {
        network.meters[id].has_accepted(order)
      }
    }
  } by {
    prove every path in paths {
      network.meters[id].has_no_use_for(order, path.relays, path.strength)
    } by {
      order_follows_path(network, down, order, path.relays, path.strength, id)
    }

    meter.replacements_are_enough(network.meters[id], order, paths)
  }
}
