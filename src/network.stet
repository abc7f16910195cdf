// A whole network, and each thing that can happen to it. The caller chooses what happens and in
// what order, including all that the liars say, so the claims here cover every run and every lie.
import ./meter {
  Message, Meter, Order, Outcome, Setup, VouchLimit, is_admissible, is_enough, is_within_limit,
  offers, rules_out,
}
import ./routes { NodeId, Route, Strength, full_strength, is_loop_free, source }

part proofs/network

pub type Network {
  // Indexed by id. The source's entry only lists its neighbors, since any route to it is a loop.
  pub readonly meters: List<Meter>,
  pub readonly plain_count: u32,  // The liars that it tolerates. A meter's own count may be lower.
  pub readonly vouch_limit: VouchLimit?,
  pub readonly liars: List<NodeId>,
  pub readonly issued: List<Order> = [],
  pub readonly in_flight: List<Message> = [],
}
  // No meter accepts an order that the source didn't issue, unless the liars outnumber its count.
  claim every id, meter in @meters {
    if @is_safe(id) {
      every acceptance in meter.accepted { @issued.has(acceptance.order) }
    }
  }

  // A meter that they do fool can't help them, since they outnumber its vouch's strength too.
  claim if @liars.size <= @plain_count {
    every meter in @meters {
      every order: Order {
        if meter.vouches.get(order) is some(strength) and strength >= @liars.size {
          @issued.has(order)
        }
      }
    }
  }

  // That's because only a liar can make up where a route starts, and the route then names a liar
  // from the moment that an honest meter keeps it. An honest meter's own vouch names no liar, so
  // it's always for an order that the meter has accepted.
  claim every meter in @meters {
    every order: Order, route: Route {
      if meter.holds(order, route) { @starts_truly(order, route) or route.passes_any(@liars) }
    }
  }
  claim every message in @in_flight {
    @liars.has(message.from)
      or @starts_truly(message.order, message.route)
      or message.route.passes_any(@liars)
  }

  // What an honest node sends ends at that node, and is within the limit.
  claim every message in @in_flight {
    @liars.has(message.from)
      or (message.route.last_hop() == message.from
        and is_within_limit(message.route.relays.size, @vouch_limit))
  }
  claim not @liars.has(source)
  claim every id, meter in @meters {
    meter.setup.id == id
      and meter.setup.plain_count == @plain_count
      and meter.setup.vouch_limit == @vouch_limit
  }
  claim every at, order in @issued { order.number == at + 1 }

  // Nothing that happens, not even a restart, undoes an acceptance or changes who the meters are.
  claim every method { @carries_on_from(old self) }

  // Only a delivery or a restart changes what a meter holds.
  claim every method except [deliver, restart] { identical(@meters, old @meters) }

// The liars outnumber neither the plain count nor this meter's.
pub spec fn Network.is_safe(self, id: Int) -> Bool {
  0 <= id < @meters.size
    and @liars.size <= @plain_count
    and @liars.size <= @meters[id].setup.own_count
}

// The route's voucher has accepted the order, and vouches as strongly as the route says. If it has
// no voucher, the source has issued it.
pub spec fn Network.starts_truly(self, order: Order, route: Route) -> Bool {
  if @vouch_limit is not none and route.relays.first() is some(voucher) {
    voucher < @meters.size
      and @meters[voucher].has_accepted(order)
      and @meters[voucher].vouches_for(order, route.strength)
  } else {
    @issued.has(order)
  }
}

pub spec fn Network.carries_on_from(self, earlier: Network) -> Bool {
  @plain_count == earlier.plain_count
    and @vouch_limit == earlier.vouch_limit
    and @liars == earlier.liars
    and @meters.size == earlier.meters.size
    and every id, meter in earlier.meters {
      @meters[id].setup == meter.setup and meter.accepted.is_prefix_of(@meters[id].accepted)
    }
}

// How many of the messages in flight are from this node.
pub spec fn Network.sent_by(self, id: NodeId) -> Int {
  @in_flight.count(message => message.from == id)
}

// The meter has accepted nothing more, and has no more messages in flight than it had.
pub spec fn Network.is_idle_since(self, earlier: Network, id: NodeId) -> Bool {
  @meters.get(id)?.accepted == earlier.meters.get(id)?.accepted
    and @sent_by(id) <= earlier.sent_by(id)
}

// All that this node has to tell its neighbors is in flight.
pub spec fn Network.has_repeated(self, id: NodeId) -> Bool {
  if id >= @meters.size { return false }
  if id != source { return @meters[id].passes_on_all(@in_flight) }
  every order in @issued {
    every to in @meters[source].setup.neighbors { offers(@in_flight, to, order, [], full_strength) }
  }
}

// No message in flight would tell a meter that's up anything new.
pub spec fn Network.has_no_news(self, down: [NodeId]) -> Bool {
  every message in @in_flight {
    if message.to < @meters.size
        and not down.has(message.to)
        and is_admissible(message, @meters[message.to].setup) {
      @meters[message.to].has_no_use_for(
        message.order, message.route.relays, message.route.strength,
      )
    }
  }
}

// The nodes are each other's neighbors, and both are honest and up.
pub spec fn Network.is_sound_link(self, from: NodeId, to: NodeId, down: [NodeId]) -> Bool {
  from < @meters.size
    and to < @meters.size
    and @meters[from].setup.neighbors.has(to)
    and @meters[to].setup.neighbors.has(from)
    and not @liars.has(from)
    and not @liars.has(to)
    and not down.has(from)
    and not down.has(to)
}

// Sound links lead through these relays to the receiver. They start at the source, or at the first
// relay if that vouches for the order with this strength.
pub spec fn Network.is_sound_path(
  self,
  order: Order,
  relays: [NodeId],
  strength: Strength,
  receiver: NodeId,
  down: [NodeId],
) -> Bool {
  @is_sound_link(relays.last() else source, receiver, down) and every at, relay in relays {
    @is_sound_link(if at == 0 { source } else { relays[at - 1] }, relay, down)
      or (at == 0 and relay < @meters.size and @meters[relay].vouches_for(order, strength))
  }
}

// Each real order has been accepted by each meter that has enough sound paths within the limit.
pub spec fn Network.has_reached_all(self, down: [NodeId]) -> Bool {
  every id in 0..@meters.size {
    every order: Order, paths: List<Route> {
      if @issued.has(order)
          and is_enough(paths, @meters[id].setup)
          and every path in paths { @is_sound_path(order, path.relays, path.strength, id, down) } {
        @meters[id].has_accepted(order)
      }
    }
  }
}

// `neighbors` has a list for each node, starting with the source.
pub fn Network.new(
  neighbors: [List<NodeId>],
  plain_count: u32,
  take liars: List<NodeId>,
  vouch_limit: VouchLimit? = none,
  own_counts: Map<NodeId, u32> = Map(),
) -> Network {
  require not liars.has(source)
  claim result.plain_count == plain_count and result.liars == liars and result.issued.size == 0
  claim result.vouch_limit == vouch_limit
  claim result.meters.size == neighbors.size and result.in_flight.size == 0
  claim every id, meter in result.meters {
    meter.setup.neighbors == neighbors[id]
      and meter.setup.own_count == (own_counts.get(id) else plain_count)
      and meter.accepted.size == 0
  }

  meters = List.filled_by(neighbors.size, id => Meter(Setup {
    id,
    neighbors: neighbors[id],
    own_count: own_counts.get(id) else plain_count,
    plain_count,
    vouch_limit,
  }))

  Network { meters, plain_count, vouch_limit, liars }
}

fn Network.announcements(self, order: Order) -> List<Message> {
  @meters[source].setup.neighbors.map(to => Message { from: source, to, order, route: Route([]) })
}

// The source numbers a new order, and sends it to its neighbors.
pub fn Network.issue(edit self, tariff: Str) -> Order {
  claim @issued == old @issued + [result] and result.tariff == tariff

  order = Order { number: @issued.size + 1, tariff }
  messages = @announcements(order)
  @issued.push(order)
  @in_flight.append(messages)
  order
}

// The message at this position arrives, and the last in flight takes its place. It's inline for
// speed, since most messages are just discarded.
pub inline fn Network.deliver(edit self, at: Size) -> Outcome {
  spec arriving = (old @in_flight)[at]
  claim if result is :accepted(acceptance) and @is_safe(arriving.to) {
    @issued.has(acceptance.order)
  }

  // Nobody gains a route but the receiver, and it gains just this one, if it's admissible.
  claim every id, meter in old @meters {
    every order: Order, route: Route {
      if @meters[id].holds(order, route) and not meter.holds(order, route) {
        id == arriving.to
          and order == arriving.order
          and route == arriving.route
          and is_admissible(arriving, meter.setup)
      }
    }
  }

  // The receiver keeps an admissible route unless it has no use for it, and nobody loses one.
  claim if is_admissible(arriving, @meters[arriving.to].setup) {
    @meters[arriving.to].has_no_use_for(
      arriving.order, arriving.route.relays, arriving.route.strength,
    )
  }

  claim every id, meter in old @meters {
    every order: Order, relays: List<NodeId>, strength: Strength {
      if meter.holds_replacement(order, relays, strength) {
        @meters[id].holds_replacement(order, relays, strength)
      }
    }
  }

  // A message that isn't news changes no meter, and sets off no other.
  claim if not is_admissible(arriving, @meters[arriving.to].setup)
      or (old @meters)[arriving.to].has_no_use_for(
        arriving.order, arriving.route.relays, arriving.route.strength,
      ) {
    result is :discarded(_)
      and identical(@meters, old @meters)
      and every message in @in_flight { (old @in_flight).has(message) }
  }

  // Nobody but the receiver sends anything.
  claim every id: NodeId { id == arriving.to or @sent_by(id) <= (old self).sent_by(id) }

  // The result tells of every acceptance that there is.
  claim every id, meter in old @meters {
    @meters[id].accepted
      == if id == arriving.to and result is :accepted(acceptance) {
        meter.accepted + [acceptance]
      } else {
        meter.accepted
      }
  }

  message = @in_flight.swap_remove(at)
  edit receiver = @meters[message.to]
  outcome = receiver.receive(message)
  prove every support: List<Route> {
    if @liars.size <= @plain_count
        and rules_out(support, @liars.size)
        and every route in support { receiver.holds(message.order, route) } {
      @issued.has(message.order)
    }
  } by {
    only_real_orders_rule_out_liars(old self, message.order, support)
  }

  prove if outcome is :accepted(acceptance) and (old self).is_safe(message.to) {
    rules_out(acceptance.routes, @liars.size)
  }

  if outcome is not :discarded(_) and not @liars.has(message.to) {
    prove if @vouch_limit is not none and message.route.relays.size == 0 {
      receiver.vouches_for(message.order, full_strength)
    }

    onward = receiver.relay(message.order, message.route)

    // The prover can find this by itself, but only by a long search.
    prove every sent in onward {
      if sent.route.relays == [message.to] and @vouch_limit is not none {
        receiver.vouches_for(message.order, sent.route.strength)
      } else {
        sent.route.relays == message.route.relays + [message.to]
          and sent.route.strength == message.route.strength
      }
    }

    @in_flight.append(onward)
  }

  outcome
}

// The message at this position is lost, and the last in flight takes its place.
pub fn Network.lose(edit self, at: Size) { _ = @in_flight.swap_remove(at) }

// The source or an honest meter sends everything again.
pub fn Network.repeat(edit self, id: NodeId) {
  claim if id < @meters.size { @has_repeated(id) }
  claim every other: NodeId { other == id or @sent_by(other) == (old self).sent_by(other) }

  messages = if id == source {
    @issued.flat_map(order => @announcements(order))
  } else {
    @meters[id].repeat()
  }

  @in_flight.append(messages)
}

pub fn Network.restart(edit self, id: NodeId) {
  claim id < @meters.size and @meters[id].collected.size == 0
  claim @meters[id].accepted == (old @meters)[id].accepted
  claim every other, meter in old @meters { other == id or identical(@meters[other], meter) }

  @meters[id].restart()
}

// A liar can send anything to anyone, but it can't hide that it's the sender.
pub fn Network.send_lie(edit self, take message: Message) {
  require @liars.has(message.from)

  @in_flight.push(message)
}
