fn Plan.pairs(self) -> List<(Int, Int)> { @runs.map(run => (Int(run.node), Int(run.count))) }

test "channels are spread in proportion to each node's room" {
  expect spread(60, [100, 0, 50, 150]).pairs() == [(0, 20), (2, 10), (3, 30)]
  expect spread(4, [9, 9, 9]).pairs() == [(0, 2), (1, 1), (2, 1)]
  expect spread(1, [9, 9, 9]).pairs() == [(0, 1)]
}

test "rounding doesn't fill many small nodes and leave a large one empty" {
  rooms = List.filled(10, Room(1)) + [990]
  expect spread(10, rooms).pairs() == [(0, 1), (10, 9)]
}

test "channels that only just fit fill every node" {
  expect spread(11, [3, 7, 1]).pairs() == [(0, 3), (1, 7), (2, 1)]
}

test "a failed node's channels go to the node with the most room" {
  expect spread(9, [9, 9, 9]).repaired([0, 4, 9]).pairs() == [(2, 3), (1, 3), (2, 3)]
}

test "the last channels are dropped to make room for earlier ones, even from a working node" {
  expect spread(9, [3, 3, 3]).repaired([0, 3, 4]).pairs() == [(2, 3), (1, 3), (2, 1)]
  expect spread(9, [3, 3, 3]).repaired([0, 0, 0]).pairs() == []
}

test "a plan is extended at its end, in proportion to the rooms that are left" {
  expect spread(4, [2, 2]).extended(4, [2, 0, 6]).pairs() == [(0, 2), (1, 2), (0, 1), (2, 3)]
  expect spread(4, [2, 2]).extended(2, [0, 1, 1]).pairs() == [(0, 2), (1, 3), (2, 1)]
}

type SmallRoom = Int where 0 <= it <= 6

fn Plan.node_by_position(self) -> List<Size> {
  @runs.flat_map(run => List.filled(run.count, run.node))
}

test "a repair keeps all that fits, and moves nothing off a node that still has room for it" (
  before: [SmallRoom; 4],
  changes: List<[SmallRoom; 4]>,
) {
  var plan = spread(before.sum(), before.map(room => Room(room)))
  for rooms in changes {
    was = plan.node_by_position()
    plan = plan.repaired(rooms.map(room => Room(room)))
    now = plan.node_by_position()
    expect now.size == min(was.size, rooms.sum())
    for position, node in now {
      had_room = was.count(each => each == was[position]) <= rooms[was[position]]
      expect node == was[position] or not had_room
    }
  }
}

// ## Plans that skip channels

// Each character is a channel's node, or a dot if it's dropped.
fn plan_of(picture: Str) -> Plan {
  var runs = List<Run>(), skipped = 0
  for byte in picture.bytes {
    if byte == '.' {
      skipped += 1
    } else {
      append(edit runs, Run { node: Int(byte - '0'), count: 1, skipped })
      skipped = 0
    }
  }

  Plan.of_runs(runs, 3)
}

fn Plan.picture(self) -> Text {
  @runs.map(run => ".".repeat(run.skipped) + "{run.node}".repeat(run.count)).join("")
}

test "a repair keeps what the plan skips, drops from the end, and goes no further than the plan" {
  plan = plan_of(".00..11.0")
  expect plan.repaired([0, 3, 99]).picture() == "222221122"
  expect plan.repaired([0, 3, 3]).picture() == "211221"
  expect plan.repaired([0, 2, 1]).picture() == "112"
  expect plan.repaired([3, 0, 0]).picture() == "000"
  expect plan.repaired([1, 0, 1]).picture() == "20"
  expect plan.repaired([0, 0, 0]).picture() == ""
}

test "the channels that a plan skips come back first, in order" {
  plan = plan_of(".00..11")
  expect plan.first_dropped(2).map(span => span.text()) == ["0", "3"]
  expect plan.extended(2, [0, 0, 9]).picture() == "2002.11"
  expect plan.first_dropped(5).map(span => span.text()) == ["0", "3-4", "7-8"]
  expect plan.extended(5, [2, 2, 1]).pairs() == [(0, 4), (1, 4), (2, 1)]
}
