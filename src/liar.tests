const real = Message {
  from: 2,
  to: 3,
  order: Order { number: 4, tariff: "peak" },
  route: Route([1, 2]),
}

const free = Order { number: 4, tariff: "free" }

test "each kind of liar relays in its own way" {
  expect Liar { id: 2, lie: :silent }.tamper([real]).is_empty()
  expect Liar { id: 2, lie: :alters("free") }.tamper([real]) == [Message { ..real, order: free }]
  expect Liar { id: 2, lie: :invents(free) }.tamper([real]) == [real]
}

test "only an inventor sends an order of its own, by many false routes" {
  expect Liar { id: 2, lie: :alters("free") }.inventions([1], 3).is_empty()
  sent = Liar { id: 2, lie: :invents(free) }.inventions([1], 3)
  expect sent.all(message => message.from == 2 and message.to == 1 and message.order == free)
  expect sent.map(message => message.route.relays) == [[], [2], [2, 2], [1], [1, 2]]
}
