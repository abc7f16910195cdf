// Plays a scenario on a radio that delays, reorders and loses messages. A seed fixes the whole run.
import random
import ./liar { Liar }
import ./meter { Acceptance, Message, Meter, Order, Outcome, Setup, is_admissible, is_enough }
import ./network { Network }
import ./routes { NodeId, source }
import ./scenario { Action, Cue, LossPercent, Scenario, ends_each_restart, restarts_under_way }

const ticks_between_repeats = 10
const arrival_chance_per_tick = 0.5

pub type Event =
  | issued(Order)
  | accepted(meter: NodeId, Acceptance, is_forged: Bool)
  | went_down(meter: NodeId)
  | came_back(meter: NodeId)

pub data Entry { tick: Int, event: Event }

// How many messages met each fate.
pub data Traffic {
  lost: Int = 0,
  wrong_sender: Int = 0,
  looped: Int = 0,
  too_long: Int = 0,
  redundant: Int = 0,
  kept: Int = 0,
}

fn Traffic.count(edit self, outcome: Outcome) {
  match outcome {
    :discarded(:wrong_sender) => @wrong_sender += 1
    :discarded(:looped) => @looped += 1
    :discarded(:too_long) => @too_long += 1
    :discarded(:redundant) => @redundant += 1
    :kept | :accepted(_) => @kept += 1
  }
}

pub type Simulation {
  pub readonly network: Network,
  pub readonly history: List<Entry> = [],
  pub readonly traffic: Traffic = Traffic {},
  pub readonly tick: Int = 0,
  liars: List<Liar>,
  outages: List<NodeId> = [],  // The meters that are down, once for each restart under way.
  loss_percent: LossPercent,
  rng: random.Rng,
}
  claim @network.liars == @liars.map(liar => liar.id)
  claim every entry in @history { is_genuine_if_safe(entry.event, @network) }

  // The history has each order that was issued, and marks an acceptance that came before its order.
  claim issued_in(@history) == @network.issued
  claim marks_forgeries(@history)

  // The history has each acceptance of an honest meter, once and in order, and no others.
  claim every id, meter in @network.meters {
    acceptances_by(id, @history) == if @network.liars.has(id) { [] } else { meter.accepted }
  }
  claim every entry in @history {
    if entry.event is :accepted(id, _, _) { id < @network.meters.size }
  }
  claim every method { @network.carries_on_from((old self).network) }
  claim every method except [perform] {
    @network.issued == (old self).network.issued and @outages == old @outages
  }

  // A meter that's down has forgotten its routes, and it neither accepts nor sends anything.
  claim every id in @outages {
    id < @network.meters.size and @network.meters[id].collected.size == 0
  }
  claim every method {
    every id in old @outages {
      id == source or @network.is_idle_since((old self).network, id)
    }
  }

  // A meter that's been down since tick 0 has sent nothing. No message arrives within tick 0.
  claim @tick >= 0
  claim @tick == 0 or @is_silent_if_down_from_start()

// A meter that's down has messages in flight only if it went down after tick 0.
pub spec fn Simulation.is_silent_if_down_from_start(self) -> Bool {
  every id in @outages {
    id == source
      or @network.sent_by(id) == 0
      or any entry in @history { entry.event == :went_down(id) and entry.tick != 0 }
  }
}

pub spec fn acceptances_by(id: Int, history: [Entry]) -> [Acceptance] {
  history.flat_map(entry => if entry.event is :accepted(meter, acceptance, _) and meter == id {
    [acceptance]
  } else {
    []
  })
}

pub spec fn issued_in(history: [Entry]) -> [Order] {
  history.flat_map(entry => if entry.event is :issued(order) { [order] } else { [] })
}

// The entry at this position is the acceptance of an order that hadn't been issued by then.
pub spec fn is_forgery_at(history: [Entry], at: Int) -> Bool {
  0 <= at < history.size
    and history[at].event is :accepted(_, acceptance, _)
    and not issued_in(history[..at]).has(acceptance.order)
}

pub spec fn marks_forgeries(history: [Entry]) -> Bool {
  every at, entry in history {
    if entry.event is :accepted(_, _, is_forged) { is_forged == is_forgery_at(history, at) }
  }
}

pub spec fn is_genuine_if_safe(event: Event, network: Network) -> Bool {
  if event is :accepted(id, acceptance, is_forged) and network.is_safe(id) {
    not is_forged and network.issued.has(acceptance.order)
  } else {
    true
  }
}

spec fn count_of(scenario: Scenario, id: NodeId) -> u32 {
  scenario.own_counts.get(id) else scenario.plain_count
}

pub spec fn is_built_from(network: Network, scenario: Scenario) -> Bool {
  network.plain_count == scenario.plain_count
    and network.vouch_limit == scenario.vouch_limit
    and network.liars == scenario.liars.map(liar => liar.id)
    and network.meters.size == scenario.neighbors.size
    and every id, meter in network.meters {
      meter.setup.neighbors == scenario.neighbors[id]
        and meter.setup.own_count == count_of(scenario, id)
    }
}

pub spec fn tariffs_in(script: [Cue]) -> [Text] {
  script.flat_map(cue => if cue.action is :issue(tariff) { [tariff] } else { [] })
}

// Runs until the script has ended and no meter has anything left to learn.
pub fn run(scenario: Scenario, seed: u64) -> Simulation {
  // A meter is fooled only if the liars outnumber its own count, whoever else they fool.
  claim if scenario.liars.size <= scenario.plain_count {
    every entry in result.history {
      if entry.event is :accepted(id, acceptance, is_forged)
          and scenario.liars.size <= count_of(scenario, id) {
        not is_forged and result.network.issued.has(acceptance.order)
      }
    }
  }

  claim every order in result.network.issued {
    any cue in scenario.script { cue.action == :issue(order.tariff) }
  }

  // No meter accepts an order twice, however often it restarts, or on too few routes.
  claim every id in 0..scenario.neighbors.size {
    acceptances_by(id, result.history).all_distinct(acceptance => acceptance.order)
  }

  claim every id, neighbors in scenario.neighbors {
    every acceptance in acceptances_by(id, result.history) {
      is_enough(acceptance.routes, Setup {
        id,
        neighbors,
        own_count: count_of(scenario, id),
        plain_count: scenario.plain_count,
        vouch_limit: scenario.vouch_limit,
      })
    }
  }

  // The scenario's own network is played, and each of its orders is issued.
  claim is_built_from(result.network, scenario)
  claim result.network.issued.map(order => order.tariff) == tariffs_in(scenario.script)

  // By the end, each real order has reached each meter that has enough honest paths, from the
  // source or from meters that vouch for it, and within any limit.
  claim if ends_each_restart(scenario.script) { result.network.has_reached_all([]) }

  liar_ids = scenario.liars.map(liar => liar.id)
  var simulation = Simulation {
    network: Network(
      scenario.neighbors, scenario.plain_count, liar_ids, scenario.vouch_limit, scenario.own_counts,
    ),
    liars: scenario.liars,
    loss_percent: scenario.loss_percent,
    rng: random.new(seed),
  }

  simulation.give_head_start(scenario)
  for at, cue in scenario.script {
    invariant is_built_from(simulation.network, scenario)
    invariant simulation.network.issued.map(order => order.tariff)
      == tariffs_in(scenario.script[..at])
    invariant every id: NodeId {
      simulation.outages.count_of(id) == restarts_under_way(scenario.script[..at], id)
    }

    // Within tick 0, nothing is sent by a meter that will be down when that tick's events are over.
    invariant simulation.tick > 0
      or (at <= scenario.opening().size and every id: NodeId {
        id == source or not scenario.starts_down(id) or simulation.network.sent_by(id) == 0
      })

    simulation.run_until(cue.tick)
    simulation.perform(cue.action)
  }

  prove if ends_each_restart(scenario.script) and simulation.outages.first() is some(id) {
    simulation.outages.count_of(id) == 0
  }

  prove if ends_each_restart(scenario.script) { simulation.outages == [] }
  simulation.run_until_settled()
  simulation
}

pub fn Simulation.has_accepted_forgery(self) -> Bool {
  claim result == any at in 0..@history.size { is_forgery_at(@history, at) }
  claim if every id in 0..@network.meters.size { @network.liars.has(id) or @network.is_safe(id) } {
    not result
  }

  @history.any(entry => entry.event is :accepted(_, _, true))
}

// The list has each honest meter, with all that it has accepted, and no liar.
pub spec fn Simulation.are_the_honest_meters(self, meters: [Meter]) -> Bool {
  (every meter in meters {
    not @network.liars.has(meter.setup.id)
      and meter.setup.id < @network.meters.size
      and meter.accepted == @network.meters[meter.setup.id].accepted
  })
    and every id in 1..@network.meters.size {
      @network.liars.has(id) or any meter in meters { meter.setup.id == id }
    }
}

pub fn Simulation.honest_meters(self) -> List<Meter> {
  claim @are_the_honest_meters(result)

  @network.meters[1..].filter(meter => not @network.liars.has(meter.setup.id))
}

// Inventors send before the events of tick 0, except for those whom the events leave down.
fn Simulation.give_head_start(edit self, scenario: Scenario) {
  proved require @outages.is_empty()
  claim every id: NodeId {
    if scenario.starts_down(id) { @network.sent_by(id) == (old self).network.sent_by(id) }
  }

  for id in 0..@network.meters.size {
    if find_liar(@liars, id) is some(liar) and not scenario.starts_down(id) {
      @send_inventions(liar)
    }
  }
}

fn Simulation.perform(edit self, action: Action) {
  claim every id: NodeId {
    id == source or @network.sent_by(id) == (old self).network.sent_by(id)
  }

  claim if action is :issue(tariff) {
    @network.issued.map(order => order.tariff)
      == (old self).network.issued.map(order => order.tariff) + [tariff]
  } else {
    @network.issued == (old self).network.issued
  }

  // A meter is down for as long as more of its restarts have begun than have ended.
  claim every id: NodeId {
    @outages.count_of(id)
      == (old @outages).count_of(id)
        + Int(action == :begin_outage(id))
        - Int(action == :end_outage(id))
  }

  match action {
    :issue(tariff) => {
      order = @network.issue(tariff)
      @history.push(Entry { tick: @tick, event: :issued(order) })
    }
    :begin_outage(id) => {
      if not @outages.has(id) { @history.push(Entry { tick: @tick, event: :went_down(id) }) }
      @outages.push(id)
      @network.restart(id)
    }
    :end_outage(id) => {
      _ = @outages.remove(@outages.find(id) else panic("an outage begins before it ends"))
      if not @outages.has(id) { @history.push(Entry { tick: @tick, event: :came_back(id) }) }
    }
  }
}

// Once the network has settled, its repeats are skipped. But the last round before the tick is
// played, since it may still be in flight then, and be news after what happens.
fn Simulation.run_until(edit self, tick: Size) {
  proved require tick == 0 or @is_silent_if_down_from_start()
  claim if tick <= old @tick { identical(self, old self) } else { @tick >= tick }

  before_last_round = tick - tick % ticks_between_repeats - 1
  while @tick < tick {
    is_settled = @play_tick()
    if is_settled and @tick < before_last_round { @skip_repeats_until(before_last_round) }
  }
}

fn Simulation.skip_repeats_until(edit self, tick: Int) {
  proved require tick >= @tick and @is_silent_if_down_from_start()
  claim @tick == tick

  while @tick < tick and not @network.in_flight.is_empty() {
    @tick += 1
    @carry_messages()
  }

  @tick = tick
}

// The clock stops when the network settles. What's still in flight is carried just to be counted.
fn Simulation.run_until_settled(edit self) {
  proved require @is_silent_if_down_from_start()
  claim @network.has_reached_all(@outages)

  while not @play_tick() {}

  spec settled = @network
  while not @network.in_flight.is_empty() {
    // No meter changes, so there's no new voucher from which an order would have to spread.
    invariant @network.has_no_news(@outages) and identical(@network.meters, settled.meters)

    @carry_messages()
  }
}

// Returns whether the network has settled: every node has just repeated all that it has, and none
// of that is news.
fn Simulation.play_tick(edit self) -> Bool {
  proved require @is_silent_if_down_from_start()
  claim if result {
    @network.has_reached_all(@outages) and @network.has_no_news(@outages)
  }

  @tick += 1
  @carry_messages()
  if @tick % ticks_between_repeats != 0 { return false }

  @repeat_all()
  if @network.in_flight.any(message => @is_news(message)) { return false }
  proof network.settling_reaches_all(@network, @outages)
  true
}

fn Simulation.repeat_all(edit self) {
  claim every id in 0..@network.meters.size {
    @outages.has(id) or @network.liars.has(id) or @network.has_repeated(id)
  }

  spec before = @network
  for id in 0..@network.meters.size {
    // The prover can find these by itself, but only by a long search.
    invariant every down in @outages { down == source or @network.is_idle_since(before, down) }
    invariant every done in 0..id {
      @outages.has(done) or @network.liars.has(done) or @network.has_repeated(done)
    }

    if @outages.has(id) { continue }
    if find_liar(@liars, id) is some(liar) {
      @send_lies(liar.tamper(@network.meters[id].repeat()))
      @send_inventions(liar)
    } else {
      @network.repeat(id)
    }
  }
}

fn Simulation.is_news(self, message: Message) -> Bool {
  claim if not @outages.has(message.to)
      and is_admissible(message, @network.meters[message.to].setup) {
    result
      or @network.meters[message.to].has_no_use_for(
        message.order, message.route.relays, message.route.strength,
      )
  }

  not @outages.has(message.to) and @network.meters[message.to].reason_to_discard(message) is none
}

// Goes backward, so that a message that's relayed in this tick waits for the next.
fn Simulation.carry_messages(edit self) {
  proved require @tick > 0

  // Once the network has settled, nobody accepts or vouches for anything more.
  claim if (old self).network.has_no_news(@outages) {
    @network.has_no_news(@outages) and identical(@network.meters, (old self).network.meters)
  }

  for at in reverse 0..@network.in_flight.size {
    if not @rng.chance(arrival_chance_per_tick) { continue }
    is_lost = @outages.has(@network.in_flight[at].to) or @rng.below(100) < @loss_percent
    if is_lost { @lose(at) } else { @deliver(at) }
  }
}

fn Simulation.lose(edit self, at: Size) {
  @network.lose(at)
  @traffic.lost += 1
}

fn Simulation.deliver(edit self, at: Size) {
  proved require at < @network.in_flight.size and not @outages.has(@network.in_flight[at].to)
  claim if (old self).network.has_no_news(@outages) {
    @network.has_no_news(@outages) and identical(@network.meters, (old self).network.meters)
  }

  message = @network.in_flight[at]
  outcome = @network.deliver(at)
  @traffic.count(outcome)
  if outcome is :discarded(_) { return }
  if find_liar(@liars, message.to) is some(liar) {
    @send_lies(liar.tamper(@network.meters[liar.id].relay(message.order, message.route)))
  } else if outcome is :accepted(acceptance) {
    is_forged = not @network.issued.has(acceptance.order)
    @history.push(Entry { tick: @tick, event: :accepted(message.to, acceptance, is_forged) })
  }
}

fn find_liar(liars: [Liar], id: NodeId) -> Liar? { liars.first_where(liar => liar.id == id) }

fn Simulation.send_inventions(edit self, liar: Liar) {
  proved require not @outages.has(liar.id)
  claim every id: NodeId {
    id == liar.id or @network.sent_by(id) == (old self).network.sent_by(id)
  }

  @send_lies(liar.inventions(@network.meters[liar.id].setup.neighbors, @network.meters.size))
}

fn Simulation.send_lies(edit self, take messages: List<Message>) {
  proved require every message in messages { not @outages.has(message.from) }

  // allow(slow-guard): there are few liars.
  for message in take messages { @network.send_lie(message) }
}
