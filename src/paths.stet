// Judges a network by its links alone, as a planner would. No meter could know this.
import graph
import ./network { Network }
import ./routes { NodeId, source }

// Those of the meters that have one more separate path to the source than their own count, of
// any length, through honest meters alone.
pub fn well_linked(network: Network, meters: [NodeId]) -> List<NodeId> {
  // The count of paths is a maximum flow, where each edge carries one. A liar has no way through.
  var edges = List<(Int, Int)>()
  for id, meter in network.meters {
    if not network.liars.has(id) { edges.push((way_in(id), way_out(id))) }
    for neighbor in meter.setup.neighbors { edges.push((way_out(id), way_in(neighbor))) }
  }

  map = graph.Network.from_edges(2 * network.meters.size, edges) else panic("too many links")
  capacities = List.filled(edges.size, u32(1))
  meters.filter(
    id => map.max_flow(way_out(source), way_in(id), capacities).total
      > network.meters[id].setup.max_liars
  )
}

// Each node is split in two, joined by one edge, so that just one path can pass it.
fn way_in(id: NodeId) -> Size { 2 * id }

fn way_out(id: NodeId) -> Size { 2 * id + 1 }
