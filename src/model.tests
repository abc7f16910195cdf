// A slow, plain model of what a run has to report, for any number of liars. It follows every path
// and discards no route, and it uses none of the program's code, not even the parser.
import random

data Order { number: Int, tariff: Text }
type Role = honest | silent | alters(Text) | invents(Order)
data Restart { id: Int, tick: Int, ticks: Int }

// Node 0 is the source. The first order is issued at tick 0.
pub data Plan {
  neighbors: List<List<Int>>,
  roles: List<Role>,
  max_liars: Int,
  loss: Int,
  restarts: List<Restart>,
  second_order_tick: Int,
}

const real_orders: List<Order> = [
  Order { number: 1, tariff: "peak" },
  Order { number: 2, tariff: "night" },
]

// Liars often tell the same lie, and some of their lies are real orders, or will be.
const lies: List<Role> = [
  :silent,
  :alters("free"),
  :alters("free"),
  :alters("night"),
  :invents(Order { number: 1, tariff: "free" }),
  :invents(Order { number: 2, tariff: "night" }),
]

pub fn random_plan(seed: u64) -> Plan {
  var rng = random.new(seed)
  size = 3 + rng.below(6)
  link_percent = 10 + rng.below(60)
  liar_percent = rng.below(60)
  var neighbors = List.filled(size, List<Int>()), roles: List<Role> = [:honest]
  var restarts = List<Restart>()
  for id in 1..size {
    parent = rng.below(id)
    for other in 0..id {
      if other != parent and rng.below(100) >= link_percent { continue }
      neighbors[id].push(other)
      neighbors[other].push(id)
    }

    roles.push(if rng.below(100) < liar_percent { lies[rng.below(lies.size)] } else { :honest })
    for _ in 0..rng.below(3) {
      restarts.push(Restart { id, tick: rng.below(40), ticks: rng.below(30) })
    }
  }

  max_liars = rng.below(4)
  Plan {
    neighbors,
    roles,
    max_liars,
    loss: rng.below(60),
    restarts,
    second_order_tick: rng.below(40),
  }
}

pub fn Plan.scenario(self) -> Text {
  var text = "source m0\ntolerate {@max_liars}\nloss {@loss}\n"
  for id, neighbors in @neighbors {
    for other in neighbors.filter(node => node < id) { text += "link m{id} m{other}\n" }
  }

  for id, role in @roles {
    match role {
      :honest => {}
      :silent => text += "liar m{id} silent\n"
      :alters(tariff) => text += "liar m{id} alters {tariff}\n"
      :invents(order) => text += "liar m{id} invents {order.number} {order.tariff}\n"
    }
  }

  for restart in @restarts {
    text += "at {restart.tick} restart m{restart.id} for {restart.ticks}\n"
  }

  text + "at 0 order peak\nat {@second_order_tick} order night\n"
}

fn Order.label(self) -> Text { "order {@number} \"{@tariff}\"" }

// A meter comes to hear an order by way of these relays, which are sorted.
data Hearing { id: Int, order: Order, relays: List<Int> }

fn Plan.spread(self, from: Int, order: Order, relays: [Int], edit heard: Set<Hearing>) {
  for id in @neighbors[from] {
    if id == 0 or relays.has(id) { continue }
    if not heard.add(Hearing { id, order, relays: copy relays }) { continue }
    onward = (relays + [id]).sorted()
    match @roles[id] {
      :honest | :invents(_) => @spread(id, order, onward, edit heard)
      :alters(tariff) => @spread(id, Order { ..order, tariff }, onward, edit heard)
      :silent => {}
    }
  }
}

// All that honest meters hear. An inventor's longer false routes add nothing to its shortest.
fn Plan.hearings(self) -> List<Hearing> {
  var heard = Set<Hearing>()
  for order in real_orders { @spread(0, order, [], edit heard) }
  for id, role in @roles {
    if role is :invents(order) { @spread(id, order, [id], edit heard) }
  }

  heard.keys().filter(hearing => @roles[hearing.id] == :honest)
}

fn most_separate(routes: [List<Int>]) -> Int {
  var most = 0
  for at, route in routes {
    apart = routes[..at].filter(other => not other.any(relay => route.has(relay)))
    most = max(most, 1 + most_separate(apart))
  }

  most
}

// How many separate routes the meter is left with, or none if it accepts the order.
fn Plan.shortfall(self, heard: [Hearing], id: Int, order: Order) -> Int? {
  routes = heard.filter(one => one.id == id and one.order == order).map(one => one.relays)
  count = most_separate(routes)
  if routes.has([]) or count > @max_liars { none } else { count }
}

fn Plan.summary_of(self, heard: [Hearing], order: Order) -> Text {
  honest = List.filled_by(@roles.size, id => id).filter(id => id != 0 and @roles[id] == :honest)
  believers = honest.count(id => @shortfall(heard, id, order) is none)
  kind = if real_orders.has(order) { "Real" } else { "Forged" }
  noun = if honest.size == 1 { "meter" } else { "meters" }
  var text = "{kind} {order.label()}: accepted by {believers} of {honest.size} honest {noun}.\n"
  for count in reverse 0..@max_liars + 1 {
    names = honest.filter(id => @shortfall(heard, id, order) == count).map(id => "m{id}")
    if names.is_empty() { continue }
    held = if count == 0 { "no route" } else { "only {count} of {@max_liars + 1} separate routes" }
    text += "  With {held}: {names.join(", ")}\n"
  }

  text
}

pub fn Plan.check_summary(self, report: Str) {
  heard = @hearings()
  (_, some(summary)) = report.cut_text("\n\n") else panic("a blank line ends the timeline")
  (orders, some(_)) = summary.cut_text("Settled at tick ") else panic("a run settles")

  var start = ""
  liar_count = @roles.count(role => role != :honest)
  if liar_count > @max_liars {
    noun = if liar_count == 1 { "liar" } else { "liars" }
    start = "This network has {liar_count} {noun}, but its meters tolerate only {@max_liars}.\n"
  }

  for order in real_orders { start += @summary_of(heard, order) }

  // The forged orders come last, in any sequence.
  forged = Set.of(heard.map(one => one.order)).keys().filter(order => not real_orders.has(order))
  parts = orders.split_text("Forged ").list()
  expect parts[0] == start
  expect parts[1..].map(part => "Forged {part}").sorted()
    == forged.map(order => @summary_of(heard, order)).sorted()
}
