import random
import ./max_flow { count_separate_paths }

// Meter 5's shortest path is 0-1-4-5, which crosses both of its separate ones, 0-1-3-6-5 and
// 0-2-7-4-5. Meters 8 and 9 have two neighbors each, but all of their paths pass 5.
const map: List<List<NodeId>> = [
  [1, 2],
  [0, 3, 4],
  [0, 7],
  [1, 6],
  [1, 5, 7],
  [4, 6, 8, 9],
  [3, 5],
  [2, 4],
  [5, 9],
  [5, 8],
]

test "paths are separate only if they share no meter" {
  expect well_linked(Network(map, 0, []), [5, 8, 9]) == [5, 8, 9]
  expect well_linked(Network(map, 1, []), [5, 8, 9]) == [5]
  expect well_linked(Network(map, each(2, 4294967295), []), [5, 8, 9]).is_empty()
}

test "a path through a liar doesn't count" {
  expect well_linked(Network(map, 1, [3]), [4, 5]) == [4]
  expect well_linked(Network(map, 0, [5]), [6, 8]) == [6]
}

test "each meter goes by its own count" {
  expect well_linked(Network(map, 2, [], own_counts: Map.of_pairs([(5, 1), (8, 0), (9, 1)])), [
    4, 5, 8, 9,
  ]) == [5, 8]
}

// Links join meters whose ids are near, so there are narrow places with many meters behind them.
fn random_network(edit rng: random.Rng) -> Network {
  size = 2 + rng.below(60)
  reach = 2 + rng.below(each(4, 60))
  var neighbors = List.filled(size, List<NodeId>()), own_counts = Map<NodeId, u32>()
  for _ in 0..size * (1 + rng.below(5)) {
    id = rng.below(size)
    other = (id + rng.below(reach + 1)) % size
    if id == other { continue }
    neighbors[id].push_unique(other)
    neighbors[other].push_unique(id)
  }

  plain_count = rng.below(5)
  meters = List.filled_by(size - 1, at => NodeId(at + 1))
  for id in rng.sample(meters, rng.below(size)) { own_counts[id] = u32(rng.below(plain_count + 1)) }
  Network(
    neighbors,
    u32(plain_count),
    rng.sample(meters, rng.below(1 + size / 8)),
    own_counts: own_counts,
  )
}

test "each meter is judged as if it were the only one asked about" (seed: u64) {
  var rng = random.new(seed)
  network = random_network(edit rng)
  honest = List
    .filled_by(network.meters.size - 1, at => NodeId(at + 1))
    .filter(id => not network.liars.has(id))
  asked = rng.sample(honest, each(honest.size, honest.size / 3))
  links = network.meters.map(meter => meter.setup.neighbors)
  expect well_linked(network, asked) == asked.filter(
    id => count_separate_paths(links, id, network.liars) > network.meters[id].setup.own_count
  )
}
