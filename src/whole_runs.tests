// Plays random networks, and judges each run by its map alone, with none of the meters' code.
import random
import ./max_flow { count_separate_paths }
import ./meter { Order }
import ./model
import ./routes { NodeId, Route }
import ./scenario { Scenario }
import ./simulation { Simulation }

const lies: List<Text> = ["silent", "alters free", "alters free", "invents 1 free"]

// Has loss, restarts, two orders, and no more liars than it tolerates.
fn random_scenario(seed: u64) -> Scenario {
  var rng = random.new(seed)
  meter_count = 2 + rng.below(9)
  plain_count = rng.below(min(4, meter_count))
  link_percent = 10 + rng.below(50)
  var text = "source m0\ntolerate {plain_count}\nloss {rng.below(60)}\n"
  for id in 1..=meter_count {
    text += "link m{id} m{rng.below(id)}\n"
    for other in 0..id {
      if rng.below(100) < link_percent { text += "link m{id} m{other}\n" }
    }

    if rng.below(3) == 0 {
      text += "at {rng.below(40)} restart m{id} for {rng.below(20)}\n"
    }
  }

  for id in rng.sample(List.filled_by(meter_count, at => at + 1), rng.below(plain_count + 1)) {
    text += "liar m{id} {lies[rng.below(lies.size)]}\n"
  }

  scenario.parse("{text}at 0 order peak\nat {rng.below(30)} order night\n")
}

fn is_real_path(map: Scenario, route: Route, receiver: NodeId) -> Bool {
  var previous: NodeId = 0
  for node in route.relays + [receiver] {
    if not map.neighbors[previous].has(node) { return false }
    previous = node
  }

  true
}

fn check_acceptances(map: Scenario, finished: Simulation) {
  var seen = Set<(NodeId, Order)>()
  for entry in finished.history {
    :accepted(id, acceptance, is_forged) = entry.event else continue
    order = acceptance.order
    expect not is_forged and (order.number, order.tariff[..]) is (1, "peak") | (2, "night")
    expect seen.add((id, order))
    expect acceptance.routes == [Route([])] or acceptance.routes.size == map.plain_count + 1

    var visited = Set.of([0, id])
    for route in acceptance.routes {
      expect is_real_path(map, route, id)
      for relay in route.relays { expect visited.add(relay) }
    }
  }
}

fn check_reach(map: Scenario, finished: Simulation) {
  // An inventor relays real orders faithfully.
  blockers = map.liars.filter(liar => liar.lie is not :invents(_)).map(liar => liar.id)
  for id in 1..map.names.size {
    if map.liars.any(liar => liar.id == id) { continue }
    is_in_reach = map.neighbors[0].has(id)
      or count_separate_paths(map.neighbors, id, blockers) > map.plain_count
    shown = finished.history.count(entry => entry.event is :accepted(meter, _, _) and meter == id)
    expect shown == if is_in_reach { 2 } else { 0 }
  }
}

test "just the real orders are accepted, by just the meters that have enough paths" (seed: u64) {
  for offset in 0..5 {
    map = random_scenario(seed +% u64(offset))
    finished = simulation.run(map, seed)
    check_acceptances(map, finished)
    check_reach(map, finished)
  }
}

fn orders_accepted(finished: Simulation, id: NodeId) -> Set<Order> {
  Set.of(finished.network.meters[id].accepted.map(acceptance => acceptance.order))
}

test "lower counts cost no meter an order, and change nothing for those with the plain count" (
  seed: u64,
) {
  for offset in 0..5 {
    plan = model.random_plan_with_own_counts(seed +% u64(offset))
    map = scenario.parse(plan.scenario())
    lowered = simulation.run(map, seed)
    plain = simulation.run(Scenario { ..map, own_counts: Map() }, seed)
    for id in plan.honest_meters() {
      (gained, had) = (orders_accepted(lowered, id), orders_accepted(plain, id))
      expect if plan.count_of(id) == plan.plain_count { gained == had } else { gained.has_all(had) }
    }
  }
}
