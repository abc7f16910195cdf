// Puts a finished simulation into words.
import ./meter { Meter, Order }
import ./network { Network }
import ./paths
import ./routes { NodeId, Route, counting, is_most_separate, source }
import ./simulation { Entry, Event, Simulation, Traffic, acceptances_by, is_forgery_at, issued_in }

part proofs/report

const tick_width = 5

pub fn describe(simulation: Simulation, names: [Text]) -> Text {
  is_vouching = simulation.network.vouch_limit is not none
  var text = ""
  for entry in simulation.history { text += describe_entry(entry, is_vouching, names) }
  if not text.is_empty() { text += "\n" }

  text += describe_summary(simulation, names)
  text + "Settled at tick {simulation.tick}.\n{describe_traffic(simulation.traffic, is_vouching)}\n"
}

// The warning about too many liars, if there are, and what became of each order.
pub fn describe_summary(simulation: Simulation, names: [Text]) -> Text {
  network = simulation.network
  honest = simulation.honest_meters()
  var text = warn_of_liars(network, honest, names)
  held_back = find_held_back(network, honest)
  for verdict in judge_orders(simulation) {
    text += describe_verdict(verdict, network, honest, held_back, names)
  }

  text
}

// All of the summary's lines about one order: how many honest meters accepted it, which did so too
// soon, how near the rest came, and which of those the limit held back.
fn describe_verdict(
  verdict: Verdict,
  network: Network,
  honest: [Meter],
  held_back: [NodeId],
  names: [Text],
) -> Text {
  kind = if verdict.is_real { "Real" } else { "Forged" }
  var text = "{kind} {describe_order(verdict.order)}: "
    + "accepted by {verdict.believers} of {describe_count(honest.size, "honest meter")}.\n"
  text += list_meters("Fooled before it was issued", verdict.fooled_early, names)

  doubters = group_doubters(verdict.order, honest)
  for shortfall in reverse doubters.by_shortfall.keys().sorted() {
    label = "With only {shortfall.held} of {shortfall.needed} separate routes"
    text += list_meters(label, doubters.by_shortfall[shortfall], names)
  }

  // With vouching, most of an estate has no route for a forgery.
  if verdict.is_real or network.vouch_limit is none {
    text += list_meters("With no route", doubters.without_route, names)
  }

  if verdict.is_real {
    missed = held_back.filter(id => not network.meters[id].has_accepted(verdict.order))
    text += list_meters("Held back by the limit", missed, names)
  }

  text
}

// A line that names these meters, or nothing if there are none.
fn list_meters(label: Str, ids: [NodeId], names: [Text]) -> Text {
  if ids.is_empty() { "" } else { "  {label}: {ids.map(id => names[id]).join(", ")}\n" }
}

fn warn_of_liars(network: Network, honest: [Meter], names: [Text]) -> Text {
  liars = describe_count(network.liars.size, "liar")
  if network.liars.size > network.plain_count {
    return "This network has {liars}, but its meters tolerate only {network.plain_count}.\n"
  }

  at_risk = honest
    .filter(meter => network.liars.size > meter.setup.own_count)
    .map(meter => names[meter.setup.id])
  if at_risk.is_empty() { return "" }
  "This network has {liars}, but these meters tolerate fewer: {at_risk.join(", ")}.\n"
}

// The honest meters that have missed a real order, although they need no other link.
fn find_held_back(network: Network, honest: [Meter]) -> List<NodeId> {
  if network.vouch_limit is none { return [] }
  doubters = honest.filter(meter => network.issued.any(order => not meter.has_accepted(order)))
  paths.well_linked(network, doubters.map(meter => meter.setup.id))
}

fn describe_entry(entry: Entry, is_vouching: Bool, names: [Text]) -> Text {
  tick = "{entry.tick}".pad_start(tick_width)
  var text = "{tick}  {describe_event(entry.event, names)}\n"
  if entry.event is :accepted(meter, acceptance, _) {
    indent = " ".repeat(tick.size + 4)
    for route in acceptance.routes {
      text += "{indent}{describe_route(route, meter, is_vouching, names)}\n"
    }
  }

  text
}

fn describe_event(event: Event, names: [Text]) -> Text {
  match event {
    :issued(order) => "{names[source]} issues {describe_order(order)}"
    :accepted(meter, acceptance, is_forged) => {
      mark = if is_forged { " - FORGED" } else { "" }
      "{names[meter]} accepts {describe_order(acceptance.order)}{mark}"
    }
    :went_down(meter) => "{names[meter]} goes down, and forgets its routes"
    :came_back(meter) => "{names[meter]} is back"
  }
}

fn describe_count(count: Size, noun: Str) -> Text {
  if count == 1 { "1 {noun}" } else { "{count} {noun}s" }
}

fn describe_order(order: Order) -> Text { "order {order.number} \"{order.tariff}\"" }

fn describe_route(route: Route, receiver: NodeId, is_vouching: Bool, names: [Text]) -> Text {
  onward = (route.relays + [receiver]).map(id => names[id])
  if is_vouching and not route.is_direct() {
    "{onward[0]} vouches > {onward[1..].join(" > ")}"
  } else {
    "{names[source]} > {onward.join(" > ")}"
  }
}

// What the summary says of the meters that accepted an order.
data Verdict { order: Order, is_real: Bool, believers: Size, fooled_early: List<NodeId> }

spec fn Verdict.shows_harm(self) -> Bool {
  (not @is_real and @believers > 0) or @fooled_early.size > 0
}

spec fn is_marked(history: [Entry], id: NodeId, order: Order) -> Bool {
  any entry in history {
    entry.event is :accepted(meter, acceptance, true) and meter == id and acceptance.order == order
  }
}

fn judge_orders(simulation: Simulation) -> List<Verdict> {
  // The summary shows harm exactly when the exit code is 1.
  claim simulation.has_accepted_forgery() == any verdict in result { verdict.shows_harm() }

  // A real order lists just the meters whose acceptance of it is marked, and a forged one none.
  claim every verdict in result {
    every id: NodeId {
      verdict.fooled_early.has(id)
        == (simulation.network.issued.has(verdict.order)
          and is_marked(simulation.history, id, verdict.order))
    }
  }

  honest = simulation.honest_meters()
  forgeries = forged_acceptances(simulation.history)
  orders = known_orders(simulation.network, honest).keys()
  proof marked_orders_are_known(simulation, honest, orders)
  verdicts = orders.map(order => judge(order, simulation, honest, forgeries))
  proof marks_show_as_harm(simulation.history, orders, verdicts)
  verdicts
}

fn judge(
  order: Order,
  simulation: Simulation,
  honest: [Meter],
  forgeries: Set<(NodeId, Order)>,
) -> Verdict {
  proved require simulation.are_the_honest_meters(honest)
  proved require every id: NodeId {
    forgeries.has((id, order)) == is_marked(simulation.history, id, order)
  }

  claim result.order == order
  claim every id: NodeId {
    result.fooled_early.has(id)
      == (simulation.network.issued.has(order) and is_marked(simulation.history, id, order))
  }

  claim result.shows_harm() == any id: NodeId { is_marked(simulation.history, id, order) }

  proof marks_are_on_honest_meters(simulation, honest)
  proof forgeries_are_marked(simulation, honest, order)
  is_real = simulation.network.issued.has(order)
  fooled = honest.map(meter => meter.setup.id).filter(id => forgeries.has((id, order)))
  Verdict {
    order,
    is_real,
    believers: honest.count(meter => meter.has_accepted(order)),
    fooled_early: if is_real { fooled } else { [] },
  }
}

// The real orders, and then the forged ones that an honest meter knows of.
fn known_orders(network: Network, honest: [Meter]) -> Set<Order> {
  claim every order in network.issued { result.has(order) }
  claim every meter in honest {
    every acceptance in meter.accepted { result.has(acceptance.order) }
  }

  var orders = Set.of(network.issued)
  for meter in honest {
    orders.extend(meter.collected.keys())
    for acceptance in meter.accepted { orders.add(acceptance.order) }
  }

  orders
}

// The meter and the order of each acceptance that's marked as forged.
fn forged_acceptances(history: [Entry]) -> Set<(NodeId, Order)> {
  claim every id: NodeId, order: Order { result.has((id, order)) == is_marked(history, id, order) }

  var forgeries = Set<(NodeId, Order)>()
  for entry in history {
    if entry.event is :accepted(id, acceptance, true) { forgeries.add((id, acceptance.order)) }
  }

  forgeries
}

// The separate routes that a meter holds for an order, and how many it needs.
data Shortfall { held: Size, needed: Size }

Shortfall is Ordered

// The meters that haven't accepted an order.
data Doubters {
  by_shortfall: Map<Shortfall, List<NodeId>> = Map(),
  without_route: List<NodeId> = [],
}

fn group_doubters(order: Order, meters: [Meter]) -> Doubters {
  claim every shortfall, ids in result.by_shortfall {
    every id in ids {
      shortfall.held > 0 and any meter in meters {
        meter.setup.id == id
          and doubts_with(meter, order, shortfall.held)
          and shortfall.needed == meter.setup.own_count + 1
      }
    }
  }

  claim every id in result.without_route {
    any meter in meters { meter.setup.id == id and doubts_with(meter, order, 0) }
  }

  claim every meter in meters {
    meter.has_accepted(order)
      or result.without_route.has(meter.setup.id)
      or any _, ids in result.by_shortfall { ids.has(meter.setup.id) }
  }

  var doubters = Doubters {}
  for meter in meters {
    if meter.has_accepted(order) { continue }
    held = meter.count_separate(order)
    if held == 0 {
      doubters.without_route.push(meter.setup.id)
    } else {
      shortfall = Shortfall { held, needed: Int(meter.setup.own_count) + 1 }
      doubters.by_shortfall.get_or_insert(shortfall, []).push(meter.setup.id)
    }
  }

  doubters
}

spec fn doubts_with(meter: Meter, order: Order, count: Int) -> Bool {
  not meter.has_accepted(order)
    and count <= meter.setup.own_count
    and if meter.collected.get(order) is some(kept) {
      is_most_separate(count, counting(kept.routes(), meter.setup.own_count))
    } else {
      count == 0
    }
}

fn describe_traffic(traffic: Traffic, is_vouching: Bool) -> Text {
  too_long = if is_vouching { "{traffic.too_long} too long, " } else { "" }
  "Messages: {traffic.kept} kept, {traffic.redundant} redundant, {traffic.looped} with a loop, "
    + "{traffic.wrong_sender} with a false last hop, {too_long}{traffic.lost} lost."
}
