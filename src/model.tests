// A slow, plain model of what a run has to report, for any number of liars. It follows every path
// and discards no route, and it uses none of the program's code, not even the parser.
import random

data Order { number: Int, tariff: Text }
type Role = honest | silent | alters(Text) | invents(Order)
data Restart { id: Int, tick: Int, ticks: Int }

// Node 0 is the source. The first order is issued at tick 0.
pub data Plan {
  neighbors: List<List<Int>>,
  roles: List<Role>,
  plain_count: Int,
  loss: Int,
  restarts: List<Restart>,
  second_order_tick: Int,
  vouch_limit: Int? = none,
  own_counts: Map<Int, Int> = Map(),
}

const real_orders: List<Order> = [
  Order { number: 1, tariff: "peak" },
  Order { number: 2, tariff: "night" },
]

// Liars often tell the same lie, and some of their lies are real orders, or will be.
const lies: List<Role> = [
  :silent,
  :alters("free"),
  :alters("free"),
  :alters("night"),
  :invents(Order { number: 1, tariff: "free" }),
  :invents(Order { number: 2, tariff: "night" }),
  :invents(Order { number: 2, tariff: "night" }),
]

pub fn random_plan(seed: u64) -> Plan {
  var rng = random.new(seed)
  size = 3 + rng.below(6)
  link_percent = 10 + rng.below(60)
  liar_percent = 10 + rng.below(60)
  var neighbors = List.filled(size, List<Int>()), roles: List<Role> = [:honest]
  var restarts = List<Restart>()
  for id in 1..size {
    parent = rng.below(id)
    for other in 0..id {
      if other != parent and rng.below(100) >= link_percent { continue }
      neighbors[id].push(other)
      neighbors[other].push(id)
    }

    roles.push(if rng.below(100) < liar_percent { lies[rng.below(lies.size)] } else { :honest })
    for _ in 0..rng.below(3) {
      restarts.push(Restart { id, tick: rng.below(40), ticks: rng.below(30) })
    }
  }

  plain_count = rng.below(4)
  Plan {
    neighbors,
    roles,
    plain_count,
    loss: rng.below(60),
    restarts,
    second_order_tick: rng.below(40),
  }
}

const limits: List<Int> = [1, 1, 2, 2, 3, 4294967295]

// A limit matters most on a long ring, so half of these are rings with a few shortcuts and liars.
pub fn random_vouching_plan(seed: u64) -> Plan {
  var plan = random_plan(seed), rng = random.new(~seed)
  plan.vouch_limit = limits[rng.below(limits.size)]
  if rng.below(2) == 0 { return plan }

  size = 8 + rng.below(5)
  plan.plain_count = 1
  plan.neighbors = List.filled_by(size, id => [(id + size - 1) % size, (id + 1) % size])
  for _ in 0..rng.below(5) {
    (id, other) = (rng.below(size), rng.below(size))
    if id == other { continue }
    plan.neighbors[id].push_unique(other)
    plan.neighbors[other].push_unique(id)
  }

  plan.roles = List.filled(size, Role.honest)
  for _ in 0..rng.below(3) {
    plan.roles[1 + rng.below(size - 1)] = lies[rng.below(lies.size)]
  }

  plan
}

// Half of these have vouching.
pub fn random_plan_with_own_counts(seed: u64) -> Plan {
  var rng = random.new(seed ^ 0x5555)
  var plan = if rng.below(2) == 0 { random_plan(seed) } else { random_vouching_plan(seed) }
  plan.plain_count = max(plan.plain_count, 1)
  percent = 20 + rng.below(70)
  for id in reverse 1..plan.roles.size {
    if rng.below(100) >= percent { continue }
    plan.own_counts[id] = if rng.below(2) == 0 { 0 } else { rng.below(plan.plain_count + 1) }
  }

  plan
}

pub fn Plan.count_of(self, id: Int) -> Int { @own_counts.get(id) else @plain_count }

pub fn Plan.honest_meters(self) -> List<Int> {
  List.filled_by(@roles.size, id => id).filter(id => id != 0 and @roles[id] == :honest)
}

pub fn Plan.liar_count(self) -> Int { @roles.count(role => role != :honest) }

pub fn Plan.scenario(self) -> Text {
  var text = "source m0\ntolerate {@plain_count}\nloss {@loss}\n"
  if @vouch_limit is some(limit) { text += "vouch {limit}\n" }
  for id, neighbors in @neighbors {
    for other in neighbors.filter(node => node < id) { text += "link m{id} m{other}\n" }
  }

  for id, role in @roles {
    match role {
      :honest => {}
      :silent => text += "liar m{id} silent\n"
      :alters(tariff) => text += "liar m{id} alters {tariff}\n"
      :invents(order) => text += "liar m{id} invents {order.number} {order.tariff}\n"
    }
  }

  for id, count in @own_counts { text += "tolerate {count} at m{id}\n" }
  for restart in @restarts {
    text += "at {restart.tick} restart m{restart.id} for {restart.ticks}\n"
  }

  text + "at 0 order peak\nat {@second_order_tick} order night\n"
}

fn Order.label(self) -> Text { "order {@number} \"{@tariff}\"" }

// A meter comes to hear an order by way of these relays, which are sorted. Here full strength is
// the plain count.
data Hearing { id: Int, order: Order, relays: List<Int>, strength: Int }

fn Plan.spread(
  self,
  from: Int,
  order: Order,
  relays: [Int],
  strength: Int,
  edit heard: Set<Hearing>,
) {
  if @vouch_limit is some(limit) and relays.size > limit { return }
  for id in @neighbors[from] {
    if id == 0 or relays.has(id) { continue }
    if not heard.add(Hearing { id, order, relays: copy relays, strength }) { continue }
    @send(id, order, (relays + [id]).sorted(), strength, edit heard)
  }
}

fn Plan.send(self, id: Int, order: Order, relays: [Int], strength: Int, edit heard: Set<Hearing>) {
  match @roles[id] {
    :honest | :invents(_) => @spread(id, order, relays, strength, edit heard)
    :alters(tariff) => @spread(id, Order { ..order, tariff }, relays, strength, edit heard)
    :silent => {}
  }
}

// All that honest meters hear. An inventor's longer false routes add nothing to its shortest.
fn Plan.hearings(self) -> List<Hearing> {
  var heard = Set<Hearing>()
  for order in real_orders { @spread(0, order, [], @plain_count, edit heard) }
  for id, role in @roles {
    if role is :invents(order) { @spread(id, order, [id], @plain_count, edit heard) }
  }

  // Here a voucher goes on relaying too, since those routes add nothing to its vouch.
  var known = 0
  while @vouch_limit is not none and known < heard.size {
    known = heard.size
    so_far = heard.keys()
    for (id, order) in @acceptances(so_far) {
      for strength in @count_of(id)..=@plain_count {
        if shortfall_at(so_far, id, order, strength) is none {
          @send(id, order, [id], strength, edit heard)
        }
      }
    }
  }

  heard.keys().filter(hearing => @roles[hearing.id] == :honest)
}

fn most_separate(routes: [List<Int>]) -> Int {
  var most = 0
  for at, route in routes {
    apart = routes[..at].filter(other => not other.any(relay => route.has(relay)))
    most = max(most, 1 + most_separate(apart))
  }

  most
}

// How many separate routes the meter is left with, or none if it accepts the order.
fn Plan.shortfall(self, heard: [Hearing], id: Int, order: Order) -> Int? {
  shortfall_at(heard, id, order, @count_of(id))
}

// The same, if the meter's count were this one.
fn shortfall_at(heard: [Hearing], id: Int, order: Order, own_count: Int) -> Int? {
  routes = heard
    .filter(one => one.id == id and one.order == order and one.strength >= own_count)
    .map(one => one.relays)
  count = most_separate(Set.of(routes).keys())
  if routes.has([]) or count > own_count { none } else { count }
}

// The meters that missed the order, and would have had it with no limit and no help from liars.
fn Plan.held_back(self, heard: [Hearing], order: Order) -> List<Int> {
  if @vouch_limit is none or not real_orders.has(order) { return [] }
  roles = @roles.map(role => if role == :honest { role } else { Role.silent })
  by_honest_paths = Plan { ..self, roles, vouch_limit: none }.hearings()
  List
    .filled_by(@roles.size, id => id)
    .filter(
      id => @shortfall(heard, id, order) is not none
        and @shortfall(by_honest_paths, id, order) is none
    )
}

// `check_timeline` checks the timeline's marks, which this takes as given.
fn Plan.summary_of(self, heard: [Hearing], timeline: Str, order: Order) -> Text {
  honest = @honest_meters()
  believers = honest.count(id => @shortfall(heard, id, order) is none)
  kind = if real_orders.has(order) { "Real" } else { "Forged" }
  noun = if honest.size == 1 { "meter" } else { "meters" }
  var text = "{kind} {order.label()}: accepted by {believers} of {honest.size} honest {noun}.\n"
  fooled = honest.filter(id => timeline.contains("  m{id} accepts {order.label()} - FORGED\n"))
  if kind == "Real" and not fooled.is_empty() {
    text += "  Fooled before it was issued: {fooled.map(id => "m{id}").join(", ")}\n"
  }

  for count in reverse 1..@plain_count + 1 {
    doubters = honest.filter(id => @shortfall(heard, id, order) == count)
    for needed in reverse 1..@plain_count + 2 {
      names = doubters.filter(id => @count_of(id) + 1 == needed).map(id => "m{id}")
      if names.is_empty() { continue }
      text += "  With only {count} of {needed} separate routes: {names.join(", ")}\n"
    }
  }

  unreached = honest.filter(id => @shortfall(heard, id, order) == 0).map(id => "m{id}")
  if not unreached.is_empty() and (kind == "Real" or @vouch_limit is none) {
    text += "  With no route: {unreached.join(", ")}\n"
  }

  held_back = @held_back(heard, order).map(id => "m{id}")
  if not held_back.is_empty() { text += "  Held back by the limit: {held_back.join(", ")}\n" }
  text
}

pub fn Plan.check_summary(self, report: Str) {
  heard = @hearings()
  (timeline, some(summary)) = report.cut_text("\n\n") else panic("a blank line ends the timeline")
  (orders, some(_)) = summary.cut_text("Settled at tick ") else panic("a run settles")

  var start = ""
  liar_count = @liar_count()
  noun = if liar_count == 1 { "liar" } else { "liars" }
  at_risk = @honest_meters().filter(id => @count_of(id) < liar_count).map(id => "m{id}")
  if liar_count > @plain_count {
    start = "This network has {liar_count} {noun}, but its meters tolerate only {@plain_count}.\n"
  } else if not at_risk.is_empty() {
    start = "This network has {liar_count} {noun}, but these meters tolerate fewer: "
      + "{at_risk.join(", ")}.\n"
  }

  for order in real_orders { start += @summary_of(heard, timeline, order) }

  // The forged orders come last, in any sequence.
  forged = Set.of(heard.map(one => one.order)).keys().filter(order => not real_orders.has(order))
  parts = orders.split_text("Forged ").list()
  expect parts[0] == start
  expect parts[1..].map(part => "Forged {part}").sorted()
    == forged.map(order => @summary_of(heard, timeline, order)).sorted()
}

// The timeline's lines that the scenario fixes, which are all but the acceptances.
fn Plan.scripted_lines(self) -> List<Text> {
  var lines = List<Text>(), under_way = List.filled(@roles.size, 0)
  for tick in 0..100 {
    start = "{tick}".pad_start(5)
    for restart in @restarts {
      edit count = under_way[restart.id]
      if tick == restart.tick {
        if count == 0 {
          lines.push("{start}  m{restart.id} goes down, and forgets its routes")
        }

        count += 1
      }

      if tick == restart.tick + restart.ticks {
        count -= 1
        if count == 0 { lines.push("{start}  m{restart.id} is back") }
      }
    }

    if tick == 0 { lines.push("{start}  m0 issues {real_orders[0].label()}") }
    if tick == @second_order_tick { lines.push("{start}  m0 issues {real_orders[1].label()}") }
  }

  lines
}

fn number_in(word: Str) -> Int {
  word.trim_prefix("m").to_int() else panic("not a number: {word}")
}

fn order_in(number: Str, tariff: Str) -> Order {
  Order { number: number_in(number), tariff: tariff.trim_chars("\"") }
}

// The routes that are printed below an acceptance are enough, and the meter could have heard them.
fn Plan.check_routes(
  self,
  heard: [Hearing],
  id: Int,
  order: Order,
  lines: [Str],
  accepted: Set<(Int, Order)>,
) {
  var visited = Set.of([0, id])
  for line in lines {
    (voucher, rest) = line.trim().cut_text(" vouches")
    whole_way = if rest is some(onward) { "m0 > {voucher}{onward}" } else { "{line.trim()}" }
    nodes = whole_way.split_text(" > ").map(number_in)
    expect nodes[0] == 0 and nodes.last() == id and @neighbors[id].has(nodes[nodes.size - 2])

    relays = nodes[1..nodes.size - 1]
    expect (rest is not none) == (@vouch_limit is not none and relays.size > 0)
    if @vouch_limit is some(limit) and relays.first() is some(first) {
      expect relays.size <= limit
      expect accepted.has((first, order)) or relays.any(relay => @roles[relay] != :honest)
    }

    for relay in relays { expect visited.add(relay) }
    expect heard.any(
      one => one.id == id
        and one.order == order
        and one.strength >= @count_of(id)
        and one.relays.all(relay => relays.has(relay))
    )
  }

  is_direct = lines.size == 1 and visited.size == 2
  expect is_direct or lines.size == @count_of(id) + 1
}

// Returns the exit code that the timeline calls for.
pub fn Plan.check_timeline(self, report: Str) -> Int {
  heard = @hearings()
  lines = report.cut_text("\n\n").0.lines()
  var scripted = List<Text>(), issued = Set<Order>(), down = Set<Text>()
  var accepted = Set<(Int, Order)>(), last_tick = 0, exit_code = 0
  for at, line in lines {
    if line.contains(" > ") { continue }
    words = line.words().list()
    expect number_in(words[0]) >= last_tick
    last_tick = number_in(words[0])
    if words[2] != "accepts" { scripted.push(line) }

    match words[1..] {
      ["m0", "issues", "order", number, tariff] => _ = issued.add(order_in(number, tariff))
      [name, "goes", "down,", ..] => _ = down.add(name)
      [name, "is", "back"] => _ = down.swap_remove(name)
      [name, "accepts", "order", number, tariff, ..] => {
        (id, order) = (number_in(name), order_in(number, tariff))
        expect not down.has(name) and accepted.add((id, order))
        expect words[6..].join(" ") == if issued.has(order) { "" } else { "- FORGED" }
        if not issued.has(order) { exit_code = 1 }

        below = lines[at + 1..]
        count = below.find_where(next => not next.contains(" > ")) else below.size
        @check_routes(heard, id, order, below[..count], accepted)
      }
      else => panic("not a line of a timeline: {line}")
    }
  }

  expect scripted == @scripted_lines()
  expect accepted == @acceptances(heard)
  exit_code
}

fn Plan.acceptances(self, heard: [Hearing]) -> Set<(Int, Order)> {
  Set.of(
    heard
      .map(one => (one.id, one.order))
      .filter(((id, order)) => @shortfall(heard, id, order) is none)
  )
}

test "random plans have fooled meters, and doubters with each count of routes" {
  var fooled = 0, counts = Set<Int>()
  for seed in 0..100 {
    plan = random_plan(u64(seed))
    heard = plan.hearings()
    if plan.acceptances(heard).any(((_, order)) => not real_orders.has(order)) { fooled += 1 }
    for one in heard { counts.add(plan.shortfall(heard, one.id, one.order) else 0) }
  }

  expect fooled >= 10 and counts.has_all(Set.of([1, 2, 3]))
}

test "random plans with vouching have meters that are fooled, held back and helped by vouches" {
  var fooled = 0, held_back = 0, helped = 0
  for seed in 0..100 {
    plan = random_vouching_plan(u64(seed))
    heard = plan.hearings()
    accepted = plan.acceptances(heard)
    if accepted.any(((_, order)) => not real_orders.has(order)) { fooled += 1 }
    if not plan.held_back(heard, real_orders[0]).is_empty() { held_back += 1 }

    var without_vouches = Set<Hearing>()
    plan.spread(0, real_orders[0], [], plan.plain_count, edit without_vouches)
    if accepted.any(
      ((id, order)) => order == real_orders[0]
        and plan.shortfall(without_vouches.keys(), id, order) is not none
    ) {
      helped += 1
    }
  }

  expect fooled >= 5 and held_back >= 5 and helped >= 5
}

test "random plans with own counts have weak vouches that help, and that would do harm" {
  var helped = 0, refused = 0
  for seed in 0..300 {
    plan = random_plan_with_own_counts(u64(seed))
    heard = plan.hearings()
    accepted = plan.acceptances(heard)
    strong = heard.filter(one => one.strength == plan.plain_count)
    if plan.acceptances(strong) != accepted { helped += 1 }

    trusted = heard.map(one => Hearing { ..one, strength: plan.plain_count })
    if plan.acceptances(trusted).any(
      ((id, order)) => not real_orders.has(order) and plan.count_of(id) >= plan.liar_count()
    ) {
      refused += 1
    }
  }

  expect helped >= 5 and refused >= 5
}
