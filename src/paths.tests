// Meter 5's shortest path is 0-1-4-5, which crosses both of its separate ones, 0-1-3-6-5 and
// 0-2-7-4-5. Meters 8 and 9 have two neighbors each, but all of their paths pass 5.
const map: List<List<NodeId>> = [
  [1, 2],
  [0, 3, 4],
  [0, 7],
  [1, 6],
  [1, 5, 7],
  [4, 6, 8, 9],
  [3, 5],
  [2, 4],
  [5, 9],
  [5, 8],
]

test "paths are separate only if they share no meter" {
  expect well_linked(Network(map, 0, []), [5, 8, 9]) == [5, 8, 9]
  expect well_linked(Network(map, 1, []), [5, 8, 9]) == [5]
  expect well_linked(Network(map, each(2, 4294967295), []), [5, 8, 9]).is_empty()
}

test "a path through a liar doesn't count" {
  expect well_linked(Network(map, 1, [3]), [4, 5]) == [4]
  expect well_linked(Network(map, 0, [5]), [6, 8]) == [6]
}

test "each meter goes by its own count" {
  expect well_linked(Network(map, 2, [], own_counts: Map.of_pairs([(5, 1), (8, 0), (9, 1)])), [
    4, 5, 8, 9,
  ]) == [5, 8]
}
