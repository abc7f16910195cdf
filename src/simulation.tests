const square = """
  source depot
  tolerate 1
  link depot ash birch
  link cedar ash birch

  """
const cedar = 3

fn play(script: Str, seed: u64) -> Simulation { run(scenario.parse(square + script), seed) }

fn Simulation.acceptance_ticks(self, id: NodeId) -> List<Int> {
  @history
    .filter(entry => entry.event is :accepted(meter, _, _) and meter == id)
    .map(entry => entry.tick)
}

test "an order gets through the worst radio" (seed: u64) {
  expect play("loss 99\nat 0 order peak", seed).acceptance_ticks(cedar).size == 1
}

test "a meter that was down catches up" (seed: u64) {
  ticks = play("at 0 order peak\nat 1 restart cedar for 500", seed).acceptance_ticks(cedar)
  expect ticks is [tick] and tick > 501
}

test "a meter is down until the last of its overlapping restarts ends" (seed: u64) {
  script = "at 0 restart cedar for 50\nat 1 order peak\nat 20 restart cedar for 200"
  expect play(script, seed).acceptance_ticks(cedar) is [tick] and tick > 220
}

test "a restarted meter doesn't accept an order again" (seed: u64) {
  ticks = play("at 0 order peak\nat 500 restart cedar for 0", seed).acceptance_ticks(cedar)
  expect ticks is [tick] and tick < 500
}

test "a long quiet wait costs nothing, and the same tariff can be ordered again" {
  expect play("at 0 order peak\nat 4294967295 order peak", 1).acceptance_ticks(cedar).size == 2
}

test "a liar on one of only two paths blocks an order, and passes none of its own" (seed: u64) {
  lie = each("silent", "alters free")
  expect play("liar ash {lie}\nat 0 order peak", seed).acceptance_ticks(cedar).is_empty()
}

test "an invented order fools a meter only if too many liars tell it" (seed: u64) {
  one = "liar ash invents 1 free\n"
  expect play(one, seed).acceptance_ticks(cedar).is_empty()
  expect play("{one}liar birch invents 1 cheap", seed).acceptance_ticks(cedar).is_empty()
  expect play("{one}liar birch invents 1 free", seed).acceptance_ticks(cedar).size == 1
}

test "an order that's accepted before it's issued is a forgery" {
  script = "liar ash invents 1 peak\nliar birch invents 1 peak\nat 500 order peak"
  expect play(script, 1).has_accepted_forgery()
}
