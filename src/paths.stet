// Judges a network by its links alone, as a planner would. No meter could know this.
import graph
import ./network { Network }
import ./routes { NodeId, source }

// Those of the meters that have one more separate path to the source than their own count, of
// any length, through honest meters alone.
pub fn well_linked(network: Network, meters: [NodeId]) -> List<NodeId> {
  links = graph.Graph.of(network.meters, (edit edges, meter) => {
    if not network.liars.has(meter.setup.id) { edges.add_all(meter.setup.neighbors) }
  })

  // allow(slow-guard): there's one start.
  depth_first = links.postorder([source]).reversed()

  // Each meter should be near the one before it, and none may need more paths than an earlier one.
  asked = Set.of(meters)
  in_turn = depth_first
    .map(id => NodeId(id))
    .filter(id => asked.has(id))
    .sorted_by(id => -Int(network.meters[id].setup.own_count))

  var flow = Flow(links), found = Set<NodeId>()
  for id in in_turn {
    if flow.brings(way_in(id), Int(network.meters[id].setup.own_count) + 1) { found.add(id) }
  }

  meters.filter(id => found.has(id))
}

// Each node is split in two, joined by one edge, so that just one path can pass it.
fn way_in(id: NodeId) -> Size { 2 * id }

fn way_out(id: NodeId) -> Size { 2 * id + 1 }

// The count of paths is a maximum flow, where each edge carries one. A flow of its own for each
// meter would cross the whole estate, so one flow moves from meter to meter, and most searches end
// nearby. An edge that carries a path is turned round, which lets a later search undo it.
type Flow { places: List<Place>, search_count: Size = 0 }

data Place {
  comes_from: List<Size> = [],  // Where the edges that lead here start.
  paths: Size = 0,              // The paths that end here. They may be led on to another place.
  is_supply: Bool = false,      // Paths may start here, as they do at the source.
  most_paths: Size? = none,     // It's behind a narrow place that lets only this many through.
  last_search: Size = 0,        // The latest search that came here,
  leads_to: Size = 0,           // and the next place on the way to that search's goal.
}

fn Flow.new(links: graph.Graph) -> Flow {
  var places = List.filled(2 * links.node_count, Place {})
  for id in 0..links.node_count {
    places[way_out(id)].comes_from.push(way_in(id))
    for neighbor in links.successors(id) { places[way_in(neighbor)].comes_from.push(way_out(id)) }
  }

  places[way_out(source)].is_supply = true
  Flow { places }
}

// Whether this many paths can reach the goal. If so, nothing narrower cuts it off from the source,
// so it can supply any later goal that needs no more.
fn Flow.brings(edit self, goal: Size, needed: Size) -> Bool {
  if @places[goal].most_paths is some(most) and most < needed { return false }
  while @places[goal].paths < needed {
    start = @find_start(goal) else return false
    @lead(start, goal)
  }

  @places[goal].is_supply = true
  true
}

// Searches backward for the nearest place that has a path to give. If there's none, the goal's
// paths fill every edge into the places that were searched, so none of those can have more.
fn Flow.find_start(edit self, goal: Size) -> Size? {
  @search_count += 1
  @places[goal].last_search = @search_count
  var searched: List<Size> = [goal], done = 0
  while searched.get(done) is some(to) {
    done += 1
    for at in 0..@places[to].comes_from.size {
      from = @places[to].comes_from[at]
      edit place = @places[from]
      if place.last_search == @search_count { continue }
      place.last_search = @search_count
      place.leads_to = to
      if place.is_supply or place.paths > 0 { return from }
      searched.push(from)
    }
  }

  most = @places[goal].paths
  for at in searched {
    @places[at].most_paths = min(most, @places[at].most_paths else most)
  }

  none
}

// Leads a path along the way that the latest search found.
fn Flow.lead(edit self, start: Size, goal: Size) {
  if not @places[start].is_supply { @places[start].paths -= 1 }
  @places[goal].paths += 1

  var from = start
  while from != goal {
    to = @places[from].leads_to
    edit edges = @places[to].comes_from
    _ = edges.swap_remove(edges.find(from) else panic("the search came by this edge"))
    @places[from].comes_from.push(to)
    from = to
  }
}
