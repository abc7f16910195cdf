const peak = Order { number: 1, tariff: "peak" }
const free = Order { number: 1, tariff: "free" }

test "a vouch that grows stronger keeps its place" {
  var vouches = Vouches()
  vouches.put(peak, 0)
  expect vouches.get(peak) == 0 and vouches.get(free) is none
  vouches.put(free, 1)
  vouches.put(peak, 2)
  expect vouches.list == [Vouch { order: peak, strength: 2 }, Vouch { order: free, strength: 1 }]
}
