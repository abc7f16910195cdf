import random

// With few relays, generated routes often overlap.
type Relay = NodeId where 1 <= it <= 7
type ShortRoute = List<Relay> where it.size <= 3
type FewRoutes = List<ShortRoute> where it.size <= 8

fn routes_of(lists: [List<NodeId>]) -> List<Route> { lists.map(relays => Route(relays)) }

fn can_replace(relays: [NodeId], other: [NodeId]) -> Bool {
  Route(relays).can_replace(Route(other))
}

expect not has_loop([], 3) and not has_loop([1, 2], 3)

test "a route loops if it repeats a relay, the source or the receiver" {
  expect has_loop([1, 2, 1], 3)
  expect has_loop([1, source, 2], 3)
  expect has_loop([3, 2], 3)
  expect has_loop([1], source)
}

test "a route replaces one that has all of its relays, in any order" {
  expect can_replace([1, 2], [2, 3, 1]) and can_replace([1], [1]) and can_replace([], [1])
  expect not can_replace([1, 2], [2]) and not can_replace([1], [2, 3])
}

test "relays that share a bit of the fingerprint are told apart" {
  expect not can_replace([1], [65])
  expect Route([1]).is_separate_from(Route([65]))
}

test "the search isn't trapped by a short route that crosses the others" {
  routes = routes_of([[1, 2], [1, 3, 4], [5, 6, 2]])
  expect find_separate(routes, 2) == copy routes[1..]
  expect find_separate(routes, 3) is none
}

test "routes that cross in pairs aren't separate, though no relay is on them all" {
  expect find_separate(routes_of([[1, 2], [2, 3], [3, 1]]), 2) is none
}

// Tries every subset of the routes.
fn most_separate_by_brute_force(routes: [Route]) -> Int {
  var most = 0
  for subset in 0..1 << routes.size {
    var uses = Map<NodeId, Int>(), size = 0
    for at, route in routes {
      if (subset >> at) % 2 == 0 { continue }
      size += 1
      for relay in Set.of(route.relays) { uses.increment(relay) }
    }

    if uses.values().all(times => times == 1) { most = max(most, size) }
  }

  most
}

test "the search finds separate routes whenever there are enough" (drawn: FewRoutes) {
  routes = drawn.map(route => Route(route.map(relay => NodeId(relay))))
  most = most_separate_by_brute_force(routes)
  for count in 0..=routes.size + 1 {
    expect (find_separate(routes, count) is not none) == (count <= most)
  }
}

test "ten liars with forty routes each don't stall the search" {
  routes = List.filled_by(400, at => Route([11 + at, 1 + at % 10]))
  expect find_separate(routes, 11) is none
  expect find_separate(routes, 10) is not none
}

test "liars don't stall the search by naming one innocent relay on half of their routes" {
  routes = List.filled_by(400, at => Route([if at < 200 { 11 } else { at }, 1 + at % 10]))
  expect find_separate(routes, 11) is none
  expect find_separate(routes, 10) is not none
}

test "liars don't stall the search, whichever relays they name" (seed: u64) {
  var rng = random.new(seed), routes = List<Route>()
  innocents = List.filled_by(2 + rng.below(10), at => NodeId(9 + at))
  padding = 1 + rng.below(4)
  for at in 0..160 {
    named = rng.sample(innocents, rng.below(3))
    made_up = List.filled_by(padding, place => NodeId(100 + at * padding + place))
    var relays = named + made_up + [1 + at % 8]
    rng.shuffle(edit relays)
    routes.push(Route(relays))
  }

  expect find_separate(routes, 9) is none
}

test "long stretches of relays that no other route has don't stall the search" {
  // Four groups of three routes that cross in pairs.
  routes = List.filled_by(12, at => {
    stretch = List.filled_by(30, place => NodeId(100 + 30 * at + place))
    Route(stretch + [1 + at, 1 + at / 3 * 3 + (at + 1) % 3])
  })

  expect find_separate(routes, 8) is none
  expect find_separate(routes, 4) is not none
}
