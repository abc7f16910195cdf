fn evidence_of(lists: [List<NodeId>]) -> Evidence {
  var evidence = Evidence()
  for relays in lists { evidence.add(Route(relays)) }
  evidence
}

test "a route replaces others wherever they have its first relay" {
  expect evidence_of([[1, 2, 3], [4, 3], [1, 3]]).list() == [Route([4, 3]), Route([1, 3])]
  expect evidence_of([[2, 1, 3], [4, 3], [1, 3]]).list() == [Route([4, 3]), Route([1, 3])]
  expect evidence_of([[1, 2], [3], []]).list() == [Route([])]
}

test "the direct route can replace any, however many others are held" {
  var evidence = evidence_of([[]])
  for relay in 0..each(0, 2 * few_slots) { evidence.add(Route([100 + relay, 2])) }
  expect evidence.can_replace(Route(each([], [1], [3, 1])))
}

test "the gaps that replaced routes leave don't pile up" {
  var evidence = evidence_of([[1]])
  for relay in 100..200 { evidence.add(Route([relay, 2])) }
  evidence.add(Route([2]))
  expect evidence.slots == [some(Route([1])), some(Route([2]))]
}

fn Evidence.finds_blockers(edit self, goal: Strength) -> Bool {
  @update_blockers(goal)
  @has_blockers(goal)
}

test "other blockers are found when a route gets round the first" {
  var evidence = evidence_of([[1, 2]])
  expect evidence.finds_blockers(1)
  evidence.add(Route([3, each(1, 2)]))
  expect evidence.finds_blockers(1)
  evidence.add(Route([4], 1))
  expect not evidence.finds_blockers(1) and evidence.finds_blockers(2)
}

test "blockers hold only for their own goal, and until a route gets round them" {
  var evidence = evidence_of([[1], [2]])
  expect evidence.finds_blockers(2) and not evidence.has_blockers(1)
  evidence.add(Route([3]))
  expect not evidence.has_blockers(2)
}
