const square = """
  source depot
  tolerate 1
  link depot ash birch
  link cedar ash birch

  """
const one_link = "source depot\ntolerate 0\nlink depot ash\n"
const ash = 1
const cedar = 3

fn play(script: Str, seed: u64) -> Simulation { run(scenario.parse(square + script), seed) }

fn Simulation.acceptance_ticks(self, id: NodeId) -> List<Int> {
  @history
    .filter(entry => entry.event is :accepted(meter, _, _) and meter == id)
    .map(entry => entry.tick)
}

test "an order gets through the worst radio" (seed: u64) {
  expect play("loss 99\nat 0 order peak", seed).acceptance_ticks(cedar).size == 1
}

test "a meter that was down catches up" (seed: u64) {
  ticks = play("at 0 order peak\nat 1 restart cedar for 500", seed).acceptance_ticks(cedar)
  expect ticks is [tick] and tick > 501
}

test "a meter is down until the last of its overlapping restarts ends" (seed: u64) {
  script = "at 0 restart cedar for 50\nat 1 order peak\nat 20 restart cedar for 200"
  expect play(script, seed).acceptance_ticks(cedar) is [tick] and tick > 220
}

test "a restarted meter doesn't accept an order again" (seed: u64) {
  ticks = play("at 0 order peak\nat 500 restart cedar for 0", seed).acceptance_ticks(cedar)
  expect ticks is [tick] and tick < 500
}

test "a long quiet wait costs nothing, and the same tariff can be ordered again" {
  expect play("at 0 order peak\nat 4294967295 order peak", 1).acceptance_ticks(cedar).size == 2
}

test "a liar on one of only two paths blocks an order, and passes none of its own" (seed: u64) {
  lie = each("silent", "alters free")
  expect play("liar ash {lie}\nat 0 order peak", seed).acceptance_ticks(cedar).is_empty()
}

test "an invented order fools a meter only if too many liars tell it" (seed: u64) {
  one = "liar ash invents 1 free\n"
  expect play(one, seed).acceptance_ticks(cedar).is_empty()
  expect play("{one}liar birch invents 1 cheap", seed).acceptance_ticks(cedar).is_empty()
  expect play("{one}liar birch invents 1 free", seed).acceptance_ticks(cedar).size == 1
}

test "an order that's accepted before it's issued is a forgery" {
  script = "liar ash invents 1 peak\nliar birch invents 1 peak\nat 500 order peak"
  expect play(script, 1).has_accepted_forgery()
}

test "a meter needs one more route than its own count, with or without vouching" (seed: u64) {
  script = "{each("", "vouch 2")}\nlink elm cedar\nat 0 order peak\n"
  expect play(script, seed).acceptance_ticks(4).is_empty()
  expect play("{script}tolerate 0 at elm", seed).acceptance_ticks(4).size == 1
}

test "a fooled meter with a lower count doesn't help a liar to fool the rest" (seed: u64) {
  // Fir hears the forgery from the liar, and from elm, which the liar has fooled.
  finished = play(
    """
      {each("", "vouch 1", "vouch 3")}
      link ash elm fir
      link elm fir
      tolerate 0 at elm
      liar ash {each("alters free", "invents 1 free")}
      at 0 order peak
      """,
    seed,
  )
  fooled = finished.honest_meters()
    .filter(meter => meter.has_accepted(Order { number: 1, tariff: "free" }))
  expect fooled.map(meter => meter.setup.id) == [4] and finished.has_accepted_forgery()
}

test "a real order passes through meters with a lower count, to those that need two paths" (
  seed: u64,
) {
  script = "vouch 2\nlink elm ash oak\nlink fir birch oak\ntolerate 0 at elm fir\nat 0 order peak"
  expect play("loss 30\n{script}", seed).acceptance_ticks(5).size == 1
}

test "a meter with a lower count vouches fully if it has the routes" (seed: u64) {
  script = "vouch 1\nlink elm ash cedar\ntolerate 0 at ash cedar\nat 0 order peak"
  expect play("loss 30\n{script}", seed).acceptance_ticks(4).size == 1
}

test "weak vouches take an order down a spur that's longer than the limit" (seed: u64) {
  script = "vouch 1\nlink elm cedar fir\nlink oak fir\ntolerate 0 at elm fir oak\nat 0 order peak"
  expect play("loss 30\n{script}", seed).acceptance_ticks(6).size == 1
}

test "a route from before a restart doesn't count after it" (seed: u64) {
  // Ash is gone before birch is back, so only its memory of ash's route can convince cedar early.
  script = "at 0 restart birch for 300\nat 0 order peak\nat 100 restart ash for 900\n"
  expect play(script, seed).acceptance_ticks(cedar) is [early] and 300 < early < 1000

  restarted = play("{script}at 200 restart cedar for 0", seed)
  expect restarted.acceptance_ticks(cedar) is [late] and late > 1000
}

test "a liar that's down tells no lies" (seed: u64) {
  // An inventor also relays the real order.
  (lie, count) = each(("invents 1 free", 2), ("alters free", 1))
  liars = "liar ash {lie}\nliar birch {lie}\n"
  script = "at 0 restart ash for 1000\nat 0 order peak"
  ticks = play(liars + script, seed).acceptance_ticks(cedar)
  expect ticks.size == count and ticks.all(tick => tick > 1000)
}

type Start = Int where 0 <= it <= 3
type Length = Int where 0 <= it <= 25
type Restarts = List<(Start, Length)> where it.size <= 4

test "an inventor first sends at once, or else in the first round that it's up for" (
  restarts: Restarts,
  seed: u64,
) {
  var text = "{one_link}link ash birch\nliar birch invents 1 free\n"
  [delay] = run(scenario.parse(text), seed).acceptance_ticks(ash) else panic("ash is fooled")
  for (start, length) in restarts { text += "at {start} restart birch for {length}\n" }
  ticks = run(scenario.parse(text), seed).acceptance_ticks(ash)

  // A round of repeats comes before the events of its tick.
  var round = 10
  while restarts.any(((start, length)) => start < round <= start + length) { round += 10 }
  if restarts.any(((start, length)) => start == 0 and length > 0) {
    // The radio uses none of its luck until then, so the same run just begins later.
    expect ticks == [round + delay]
  } else if delay <= 10 or round == 10 {
    expect ticks == [delay]
  }
}

test "an inventor that was down from the start relays real orders as soon as it's back" {
  script = "link ash birch\nliar ash invents 9 free\nat 0 restart ash for 10\nat 0 order peak"
  finished = run(scenario.parse(one_link + script), 1)
  expect finished.acceptance_ticks(2) is [real, invented] and real < 20 < invented
}

test "a message for a meter that's down is lost" {
  finished = play("at 0 restart ash for 5000\nat 0 restart birch for 5000\nat 0 order peak", 1)
  expect finished.traffic.lost >= 4
  expect play("at 0 order peak", 1).traffic.lost == 0
}

test "the radio loses the stated share of messages" {
  percent = each(0, 20, 90)
  var script = "loss {percent}\n"
  for tick in 0..100 { script += "at {tick} order peak\n" }
  traffic = play(script, 1).traffic
  sent = traffic.lost + traffic.kept + traffic.redundant

  // Among this many messages, chance alone moves the share by less than one point or so.
  expect sent > 3000 and (traffic.lost * 100 - percent * sent).abs() < 2 * sent
}

test "a message takes two ticks on average, and one at least" {
  delays = List.filled_by(2000, seed => play("at 0 order peak", u64(seed)).acceptance_ticks(1)[0])
  expect delays.min() == 1 and 3800 < delays.sum() < 4200
}

test "a repeat that's sent as a meter comes back reaches it" {
  // Only the first message is lost, since the next is sent at tick 10 and takes a tick at least.
  finished = run(scenario.parse("{one_link}at 0 restart ash for 10\nat 0 order peak"), 1)
  expect finished.acceptance_ticks(ash) is [tick] and tick < 20
  expect finished.traffic.lost == 1
}

test "a forgery that's in flight as a meter comes back isn't missed" {
  lone_inventor = scenario.parse("""
    source depot
    tolerate 0
    link ash depot birch
    liar ash invents 1 peak
    at 0 restart birch for 10
    at 20 order peak
    """)
  expect run(lone_inventor, 1).has_accepted_forgery()
}

// The chance that a meter which is down until `back` has heard its neighbor by `tick`, if every
// tick is played. The neighbor sends at `first`, and in each later round of repeats.
fn chance_of_hearing(first: Int, back: Int, tick: Int) -> F64 {
  var missed = 1.0
  for sent in first..tick {
    if sent != first and sent % 10 != 0 { continue }
    var heard = 0.0, in_flight = 1.0
    for arrival in sent + 1..=tick {
      in_flight /= 2.0
      if arrival > back { heard += in_flight }
    }

    missed *= 1.0 - heard
  }

  1.0 - missed
}

test "skipping quiet ticks doesn't change when an order arrives" {
  issued = each(0, 7, 10)
  back = each(0, 100) + each(1..=21)
  map = scenario.parse("{one_link}at 0 restart ash for {back}\nat {issued} order peak")
  ticks = List.filled_by(400, seed => run(map, u64(seed)).acceptance_ticks(ash)[0])
  for tick in back..back + 15 {
    // Among this many runs, chance alone moves the share by 0.025 or so.
    share = F64(ticks.count(accepted => accepted <= tick)) / F64(ticks.size)
    expect (share - chance_of_hearing(issued, back, tick)).abs() < 0.1
  }
}
