// A slow, plain count of separate paths, for tests. It uses none of the program's code.
import graph

// The most paths from node 0 to `target` that share no relay and avoid the given ones. It's a
// maximum flow, in which each node is an edge of capacity 1 from 2 * id to 2 * id + 1.
pub fn count_separate_paths(neighbors: [List<Size>], target: Size, avoided: [Size]) -> Int {
  var edges = List<(Int, Int)>()
  for id, others in neighbors {
    if not avoided.has(id) { edges.push((2 * id, 2 * id + 1)) }
    for other in others { edges.push((2 * id + 1, 2 * other)) }
  }

  flows = graph.Network.from_edges(2 * neighbors.size, edges) else panic("links join known nodes")
  flows.max_flow(1, 2 * target, List.filled(edges.size, u32(1))).total
}
