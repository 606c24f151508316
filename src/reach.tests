import ./network_file

// The ids are 0 to 4, and D flows back to B.
const ring = """
  source A
  junction B
  junction C
  junction D
  drain E
  flow A > B > C > D > E
  flow D > B
  """

fn reached(direction: Direction, blocked: [Id], starts: [Id]) -> (List<Id>, List<Id>) {
  reach = spread(network_file.parse(ring), direction, Set.of(blocked), starts)
  (reach.items.keys(), reach.stops.keys())
}

test "the search follows its direction, and ends on a ring" {
  expect reached(:downstream, [], [2]) == ([2, 3, 4, 1], [])
  expect reached(:upstream, [], [2]) == ([2, 1, 0, 3], [])
}

test "a blocked item stops the search, but not another way round" {
  expect reached(:downstream, [2], [0]) == ([0, 1], [2])
  expect reached(:either_way, [2], [0]) == ([0, 1, 3, 4], [2])
}

test "nothing spreads from a start that's blocked" {
  expect reached(:either_way, [1], [1]) == ([], [1])
}
