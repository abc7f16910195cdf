// The rules that each meter follows. A meter knows nothing of the network but its own neighbors.
import ./evidence { Evidence }
import ./routes {
  NodeId, Route, Strength, are_separate, counting, full_strength, has_separate, has_too_few,
  is_loop_free, is_most_separate, source,
}
import ./vouches { Vouches }

part proofs/meter

// Evidence is collected for each order as a whole, so an altered copy is another order.
pub data Order { number: Size, tariff: Text }

// The radio tells a receiver who `from` really is. The order and the route may be lies.
pub data Message { from: NodeId, to: NodeId, order: Order, route: Route }

pub data Acceptance { order: Order, routes: List<Route> }

// The most relays that a route may have, counting the meter that vouches.
pub type VouchLimit = u32 where it >= 1

// What a meter is given when it's installed.
pub data Setup {
  id: NodeId,
  neighbors: List<NodeId>,
  own_count: u32,                   // The liars that this meter allows for.
  plain_count: u32,                 // No meter of the network allows for more.
  vouch_limit: VouchLimit? = none,  // Without one, the meter doesn't vouch, and any length will do.
}

pub type Discard = wrong_sender | looped | too_long | redundant

pub type Outcome =
  | discarded(Discard)
  | kept
  | accepted(Acceptance)  // The route was kept, and completed the evidence.

pub type Meter {
  pub readonly setup: Setup,
  pub readonly collected: Map<Order, Evidence> = Map(),
  pub readonly accepted: List<Acceptance> = [],
  pub readonly vouches: Vouches = Vouches(),
}
  claim every _, kept in @collected {
    every route in kept.routes() { may_count(route.relays, @setup) }
  }
  claim every acceptance in @accepted { is_enough(acceptance.routes, @setup) }
  claim @accepted.all_distinct(acceptance => acceptance.order)

  // With vouching, it vouches for just the orders that it has accepted.
  claim every order: Order {
    (@vouches.get(order) is not none)
      == (@setup.vouch_limit is not none and @accepted.any(acceptance => acceptance.order == order))
  }

  // A vouch is always strong enough for a meter with the same count.
  claim every order: Order {
    if @vouches.get(order) is some(strength) and strength != full_strength {
      @setup.own_count <= strength < @setup.plain_count
    }
  }

  // A meter never holds enough routes for an order without having accepted it, or enough for a
  // stronger vouch than it gives.
  claim every order, kept in @collected {
    @accepted.any(acceptance => acceptance.order == order)
      or falls_short(kept.routes(), @setup.own_count)
  }
  claim every order, kept in @collected {
    if @vouches.get(order) is some(strength) and strength != full_strength {
      falls_short(kept.routes(), strength + 1)
    }
  }

// The order was heard directly, or by one more separate route than there may be liars, and that
// many couldn't have fooled any of the vouchers.
pub spec fn is_enough(support: [Route], setup: Setup) -> Bool {
  is_direct = support.size == 1 and support[0].relays.size == 0
  (is_direct or (support.size == setup.own_count + 1 and are_separate(support)))
    and every route in support {
      may_count(route.relays, setup) and route.strength >= setup.own_count
    }
}

// `strength` liars can't be on all of the routes, and couldn't have fooled any of their vouchers.
pub spec fn rules_out(support: [Route], strength: Int) -> Bool {
  is_direct = support.size == 1 and support[0].relays.size == 0
  (is_direct or (support.size > strength and are_separate(support)))
    and every route in support { route.strength >= strength }
}

pub spec fn may_count(relays: [NodeId], setup: Setup) -> Bool {
  is_loop_free(relays, setup.id) and is_within_limit(relays.size, setup.vouch_limit)
}

pub spec fn is_within_limit(relay_count: Int, limit: VouchLimit?) -> Bool {
  if limit is some(most) { relay_count <= most } else { true }
}

pub spec fn falls_short(kept: [Route], goal: Int) -> Bool {
  has_too_few(counting(kept, goal), goal + 1) and every route in kept { route.relays.size > 0 }
}

pub spec fn Meter.holds(self, order: Order, route: Route) -> Bool {
  @collected.get(order) is some(kept) and kept.routes().has(route)
}

// The route has no loop, isn't too long, and ends at the neighbor that sent it.
pub spec fn is_admissible(message: Message, setup: Setup) -> Bool {
  (message.route.relays.last() else source) == message.from
    and setup.neighbors.has(message.from)
    and may_count(message.route.relays, setup)
}

// The meter holds a route that has no relays but these, and is at least this strong.
pub spec fn Meter.holds_replacement(
  self,
  order: Order,
  relays: [NodeId],
  strength: Strength,
) -> Bool {
  @collected.get(order) is some(kept) and has_replacement(kept.routes(), relays, strength)
}

pub spec fn has_replacement(kept: [Route], relays: [NodeId], strength: Strength) -> Bool {
  any other in kept {
    other.strength >= strength and every relay in other.relays { relays.has(relay) }
  }
}

// Such a route would tell the meter nothing new.
pub spec fn Meter.has_no_use_for(self, order: Order, relays: [NodeId], strength: Strength) -> Bool {
  @vouches_for(order, strength) or @holds_replacement(order, relays, strength)
}

// The message is the meter's vouch, if that's strong enough. Or else it's a route that the meter
// holds, with the meter added at its end, and is within the limit.
pub spec fn Meter.has_grounds_for(self, message: Message) -> Bool {
  if @vouches_for(message.order, message.route.strength) {
    return message.route.relays == [@setup.id]
  }

  is_within_limit(message.route.relays.size, @setup.vouch_limit) and any route: Route {
    @holds(message.order, route)
      and message.route.relays == route.relays + [@setup.id]
      and message.route.strength == route.strength
  }
}

// One of the messages takes the order to this node by such a route.
pub spec fn offers(
  messages: [Message],
  to: NodeId,
  order: Order,
  relays: [NodeId],
  strength: Strength,
) -> Bool {
  any message in messages {
    message.to == to
      and message.order == order
      and message.route.relays == relays
      and message.route.strength == strength
      and message.from == (relays.last() else source)
  }
}

// If there's room for one more relay, the messages take the route on to each neighbor for which it
// wouldn't be a loop.
pub spec fn Meter.passes_on(
  self,
  messages: [Message],
  order: Order,
  relays: [NodeId],
  strength: Strength,
) -> Bool {
  not is_within_limit(relays.size + 1, @setup.vouch_limit) or every to in @setup.neighbors {
    to == source or relays.has(to) or offers(messages, to, order, relays + [@setup.id], strength)
  }
}

// The messages have each of the meter's vouches, and each route that no vouch stands in for.
pub spec fn Meter.passes_on_all(self, messages: [Message]) -> Bool {
  (every order: Order {
    if @vouches.get(order) is some(strength) { @passes_on(messages, order, [], strength) }
  })
    and every order, kept in @collected {
      every route in kept.routes() {
        @vouches_for(order, route.strength)
          or @passes_on(messages, order, route.relays, route.strength)
      }
    }
}

pub fn Meter.new(take setup: Setup) -> Meter { Meter { setup } }

pub fn Meter.has_accepted(self, order: Order) -> Bool {
  @accepted.any(acceptance => acceptance.order == order)
}

// Whether the meter has a vouch for the order that's at least this strong.
pub fn Meter.vouches_for(self, order: Order, strength: Strength) -> Bool {
  claim result == (@vouches.get(order) is some(own) and own >= strength)

  stands_in_for(@vouches.get(order), strength)
}

// A vouch, if there is one, takes the place of the routes that are no stronger.
fn stands_in_for(vouch: Strength?, strength: Strength) -> Bool {
  vouch is some(own) and own >= strength
}

// The most routes for this order that count for the meter, and share no relay.
pub fn Meter.count_separate(self, order: Order) -> Size {
  claim if @collected.get(order) is some(kept) {
    is_most_separate(result, counting(kept.routes(), @setup.own_count))
  } else {
    result == 0
  }

  // A meter that's in doubt has fewer than it needs, and none only if no route counts for it.
  claim if not @has_accepted(order) { result <= @setup.own_count }
  claim every route: Route {
    if @holds(order, route) and route.strength >= @setup.own_count and not @has_accepted(order) {
      result > 0
    }
  } by {
    if @collected.get(order) is some(kept) and @holds(order, route) and not @has_accepted(order) {
      prove routes.is_pick([route], counting(kept.routes(), @setup.own_count))
    }
  }

  held = @collected.get(order) else return 0
  kept = routes.strong_enough(held.list(), @setup.own_count)
  var count = 0
  while routes.find_separate(kept, count + 1) is not none {
    invariant has_separate(kept, count)

    count += 1
  }

  count
}

// The last hop is the only part of a route that a meter can verify.
fn Meter.is_last_hop_true(self, message: Message) -> Bool {
  @setup.neighbors.has(message.from) and message.route.last_hop() == message.from
}

fn Meter.is_too_long(self, relay_count: Int) -> Bool {
  @setup.vouch_limit is some(limit) and relay_count > limit
}

fn Meter.is_redundant(self, order: Order, route: Route) -> Bool {
  @vouches_for(order, route.strength)
    or (@collected.get(order) is some(kept) and kept.can_replace(route))
}

// Why the meter would discard this message, or none if it would keep the route.
pub fn Meter.reason_to_discard(self, message: Message) -> Discard? {
  if not @is_last_hop_true(message) { return :wrong_sender }
  if routes.has_loop(message.route.relays, @setup.id) { return :looped }
  if @is_too_long(message.route.relays.size) { return :too_long }
  if @is_redundant(message.order, message.route) { return :redundant }
  none
}

// If the route is kept, the caller should send what `relay` returns for it.
pub fn Meter.receive(edit self, message: Message) -> Outcome {
  claim @setup == old @setup

  // The only route that's gained is the message's, and only if it's admissible.
  claim every order: Order, route: Route {
    if @holds(order, route) and not (old self).holds(order, route) {
      order == message.order and route == message.route and is_admissible(message, @setup)
    }
  }

  // An order is accepted only on routes that were collected for that very order.
  claim if result is :accepted(acceptance) {
    @accepted == old @accepted + [acceptance]
      and acceptance.order == message.order
      and every route in acceptance.routes { @holds(message.order, route) }
  } else {
    @accepted == old @accepted
  }

  // A vouch never weakens. It's gained or strengthened only on routes that bear it out.
  claim every order: Order, strength: Strength {
    if (old self).vouches_for(order, strength) { @vouches_for(order, strength) }
  }

  claim every order: Order {
    if @vouches.get(order) is some(strength) and (old self).vouches.get(order) != strength {
      order == message.order and any support: List<Route> {
        rules_out(support, min(strength, @setup.plain_count))
          and every route in support { @holds(order, route) }
      }
    }
  }

  claim if result is :kept | :accepted(_) { @holds(message.order, message.route) }

  // An admissible route is dropped only in favor of one whose relays are all on it, or of the
  // meter's own vouch, and only if that's as strong.
  claim every order: Order, relays: List<NodeId>, strength: Strength {
    if (old self).holds_replacement(order, relays, strength) {
      @holds_replacement(order, relays, strength)
    }
  }

  claim if is_admissible(message, @setup) {
    @has_no_use_for(message.order, message.route.relays, message.route.strength)
  }

  // Any other message changes nothing.
  claim if not is_admissible(message, @setup)
      or (old self).has_no_use_for(message.order, message.route.relays, message.route.strength) {
    result is :discarded(_) and identical(self, old self)
  }

  if @reason_to_discard(message) is some(reason) { return :discarded(reason) }

  goal = @next_goal(message.order)
  edit kept = @collected.get_or_insert(message.order, Evidence())
  support = collect(edit kept, message.route, goal) else return :kept
  prove rules_out(support, min(strength_of(support, @setup), @setup.plain_count))
  if @setup.vouch_limit is not none { @vouches.put(message.order, strength_of(support, @setup)) }
  accept_once(edit @accepted, message.order, support)
}

// How many liars the meter has to rule out next: to accept the order, or then to strengthen its
// vouch. One more route can't strengthen it by more than one, unless it's the direct route.
// It's none if there's nothing left to gain.
fn Meter.next_goal(self, order: Order) -> Strength? {
  if not @has_accepted(order) { return @setup.own_count }
  strength = try @vouches.get(order)
  if strength == full_strength { none } else { strength + 1 }
}

// Keeps the route. If there's a goal, and this route meets it, returns the routes that do so.
fn collect(edit kept: Evidence, route: Route, goal: Strength?) -> List<Route>? {
  claim kept.routes().has(route)
  claim every other in kept.routes() { other == route or (old kept).routes().has(other) }
  claim every relays: List<NodeId>, strength: Strength {
    if has_replacement((old kept).routes(), relays, strength) {
      has_replacement(kept.routes(), relays, strength)
    }
  }

  claim if result is some(support) {
    every other in support { kept.routes().has(other) }
  }

  // One route that isn't direct takes the evidence one step further at most.
  claim if goal is some(sought)
      and ((old kept).routes().size == 0 or falls_short((old kept).routes(), sought)) {
    (result is not none or falls_short(kept.routes(), sought))
      and (route.is_direct() or falls_short(kept.routes(), sought + 1))
  }

  spec before = kept.routes()
  kept.add(route)

  sought = try goal
  proof still_falls_short(before, kept.routes(), route, sought)
  kept.update_blockers(sought)
  find_support(kept, route, sought)
}

// Finds enough routes to rule out `goal` liars. They have to include the new route, or they
// would have been found without it.
fn find_support(kept: Evidence, new_route: Route, goal: Strength) -> List<Route>? {
  claim if result is some(support) {
    every route in support {
      route.strength >= goal and (route == new_route or kept.routes().has(route))
    }
  }

  claim if result is some(support) {
    if new_route.is_direct() {
      support == [new_route]
    } else {
      support.size == goal + 1 and are_separate(support)
    }
  }

  claim if result is none and falls_short(all_but(kept.routes(), new_route), goal) {
    falls_short(kept.routes(), goal)
  }

  if new_route.is_direct() { return [new_route] }
  spec earlier = counting(all_but(kept.routes(), new_route), goal)
  proof routes.fewer_are_too_few(
    counting(kept.routes(), goal),
    if new_route.strength < goal { earlier } else { earlier + [new_route] },
    goal + 1,
  )
  if new_route.strength < goal or kept.has_blockers(goal) { return none }
  candidates = routes.strong_enough(kept.separate_from(new_route), goal)
  proof routes.still_too_few(earlier, new_route, candidates, goal + 1)
  others = try routes.find_separate(candidates, goal)
  others + [new_route]
}

// How strongly a meter vouches on these separate routes. No meter asks for more than the plain
// count, so a vouch that rules that out is as good as the source's word.
fn strength_of(support: [Route], setup: Setup) -> Strength {
  is_direct = support is [route] and route.is_direct()
  if is_direct or support.size > setup.plain_count { full_strength } else { u32(support.size - 1) }
}

// Support for an order that's already accepted only strengthens the vouch.
fn accept_once(
  edit accepted: List<Acceptance>,
  order: Order,
  take support: List<Route>,
) -> Outcome {
  if accepted.any(acceptance => acceptance.order == order) { return :kept }
  acceptance = Acceptance { order, routes: support }
  accepted.push(acceptance)
  :accepted(acceptance)
}

// What the meter sends on keeping a route. Without vouching, it relays whether or not it has
// accepted the order, since others may be better connected, or worse. With it, a vouch stands in
// only for the routes that are no stronger, since some meters need the rest.
pub fn Meter.relay(self, order: Order, route: Route) -> List<Message> {
  claim every message in result {
    message.from == @setup.id
      and message.order == order
      and message.route.relays
        == if @vouches_for(order, message.route.strength) {
          [@setup.id]
        } else {
          route.relays + [@setup.id]
        }
      and (message.route.strength == route.strength
        or message.route.strength == @vouches.get(order))
      and (@has_grounds_for(message) or not @holds(order, route))
  }

  claim if @vouches.get(order) is some(strength) { @passes_on(result, order, [], strength) }
  claim @vouches_for(order, route.strength)
    or @passes_on(result, order, route.relays, route.strength)

  own = @vouches.get(order) else return @pass_on(order, route.relays, route.strength)
  vouch = @vouch(order, own)
  if stands_in_for(own, route.strength) { return vouch }
  vouch + @pass_on(order, route.relays, route.strength)
}

// A vouch is a route whose only relay is this meter.
fn Meter.vouch(self, order: Order, strength: Strength) -> List<Message> {
  @pass_on(order, [], strength)
}

// Adds the meter to a route, and sends that to each neighbor for which it wouldn't be a loop.
fn Meter.pass_on(self, order: Order, relays: [NodeId], strength: Strength) -> List<Message> {
  claim every message in result {
    message.from == @setup.id
      and message.order == order
      and message.route.relays == relays + [@setup.id]
      and message.route.strength == strength
      and is_within_limit(message.route.relays.size, @setup.vouch_limit)
  }

  claim @passes_on(result, order, relays, strength)

  if @is_too_long(relays.size + 1) { return [] }
  onward = Route(relays + [@setup.id], strength)
  @setup.neighbors
    .filter(neighbor => neighbor != source and not relays.has(neighbor))
    .map(to => Message { from: @setup.id, to, order, route: onward })
}

// Sends every route and vouch again, for the neighbors that missed one or have restarted.
pub fn Meter.repeat(self) -> List<Message> {
  claim every message in result { message.from == @setup.id and @has_grounds_for(message) }
  claim @passes_on_all(result)

  var messages = List<Message>()
  for order, kept in @collected {
    own = @vouches.get(order)
    if stands_in_for(own, full_strength) { continue }
    spec earlier = messages
    for route in kept.iter() {
      invariant earlier.is_prefix_of(messages)
      invariant every left in _rest.remaining() { @holds(order, left) }
      invariant every held in kept.routes() {
        _rest.remaining().has(held)
          or @vouches_for(order, held.strength)
          or @passes_on(messages, order, held.relays, held.strength)
      }

      if stands_in_for(own, route.strength) { continue }
      messages.append(@pass_on(order, route.relays, route.strength))
    }
  }

  for at, vouch in @vouches.list {
    invariant every done in @vouches.list[..at] {
      @passes_on(messages, done.order, [], done.strength)
    }

    messages.append(@vouch(vouch.order, vouch.strength))
  }

  messages
}

pub fn Meter.restart(edit self) {
  claim @setup == old @setup and @accepted == old @accepted and @collected.size == 0
  claim identical(@vouches, old @vouches)

  @collected.clear()
}
