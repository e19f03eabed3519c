fn Plan.pairs(self) -> List<(Int, Int)> { @runs.map(run => (Int(run.node), Int(run.count))) }

test "channels are spread in proportion to each node's room" {
  expect spread(60, [100, 0, 50, 150]).pairs() == [(0, 20), (2, 10), (3, 30)]
  expect spread(4, [9, 9, 9]).pairs() == [(0, 2), (1, 1), (2, 1)]
  expect spread(1, [9, 9, 9]).pairs() == [(0, 1)]
}

test "channels that only just fit fill every node" {
  expect spread(11, [3, 7, 1]).pairs() == [(0, 3), (1, 7), (2, 1)]
}
