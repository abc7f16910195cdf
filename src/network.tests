// source - 1 - 3, source - 2 - 3, and 4 hangs from 3.
const kite: List<List<NodeId>> = [[1, 2], [0, 3], [0, 3], [1, 2, 4], [3]]
const forgery = Order { number: 1, tariff: "free" }

fn Network.deliver_all(edit self) {
  while not @in_flight.is_empty() { _ = @deliver(0) }
}

fn Network.believers(self, order: Order) -> List<NodeId> {
  @meters.filter(meter => meter.has_accepted(order)).map(meter => meter.setup.id)
}

test "an order spreads as far as there are separate routes" {
  var network = Network(kite, 1, [])
  order = network.issue("peak")
  network.deliver_all()
  expect network.believers(order) == [1, 2, 3]
}

test "repeats make up for a loss and a restart" {
  var network = Network(kite, 1, [])
  order = network.issue("peak")
  network.lose(1)
  network.deliver_all()
  expect network.believers(order) == [1]

  network.restart(3)
  network.repeat(source)
  network.deliver_all()
  expect network.believers(order) == [1, 2]

  network.repeat(1)
  network.deliver_all()
  expect network.believers(order) == [1, 2, 3]
}

type AnyNode = NodeId where it <= 5

test "one liar fools nobody, whatever routes it claims" (claimed: List<List<AnyNode>>) {
  var network = Network(kite, 1, [1], each(none, 1, 3))
  for drawn in claimed {
    relays = drawn.map(relay => NodeId(relay))
    network.send_lie(Message { from: 1, to: 3, order: forgery, route: Route(relays) })
    network.send_lie(Message { from: 1, to: 3, order: forgery, route: Route(relays + [1]) })
  }

  network.deliver_all()
  expect network.believers(forgery).is_empty()
}

test "one liar too many is enough to pass a forgery" {
  var network = Network(kite, 1, [1, 2])
  for liar in 1..=2 {
    network.send_lie(Message { from: liar, to: 3, order: forgery, route: Route([liar]) })
  }

  network.deliver_all()
  expect network.believers(forgery) == [3]
}

test "a fooled meter vouches for the forgery" {
  var network = Network(kite, 1, [1, 2], vouch_limit: 1)
  for liar in 1..=2 {
    network.send_lie(Message { from: liar, to: 3, order: forgery, route: Route([liar]) })
  }

  network.deliver_all()
  expect network.believers(forgery) == [3]
    and network.meters[4].collected[forgery].list() == [Route([3])]
}

test "a restart takes one meter's routes, and nobody's acceptances" {
  var network = Network(kite, 1, [])
  order = network.issue("peak")
  network.deliver_all()
  network.restart(3)
  expect network.meters.map(meter => meter.count_separate(order)) == [0, 1, 1, 0, 1]
  expect network.believers(order) == [1, 2, 3]
}
