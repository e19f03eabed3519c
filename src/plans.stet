// Divides a group's channels among the nodes.
//
// A plan only counts channels. It deals them out in the order of their ranks, so its first run is
// the channels that matter most, and those past its end are dropped.
//
// `rooms` is how many of the group's channels each node can take, by the node's position.
import bytes { Bytes }
import ./channels { channel_count }

pub type ChannelCount = Int where 0 <= it <= channel_count

// The next `count` channels go to `node`.
pub data Run { node: Size, count: Int where 1 <= it <= channel_count }

pub type Plan { pub readonly runs: List<Run> = [] }
  claim @runs.sum(run => run.count) <= channel_count

pub Plan is Bytes

// How many channels have a node.
pub fn Plan.size(self) -> ChannelCount { @runs.sum(run => run.count) }

// How many channels go to this node.
pub fn Plan.share(self, node: Int) -> ChannelCount {
  claim result == share_in(@runs, node)

  proof sum_le(@runs, run => if run.node == node { run.count } else { 0 }, run => run.count)
  @runs.sum(run => if run.node == node { run.count } else { 0 })
}

// Whether all of its nodes are among the first `node_count`.
pub fn Plan.is_within(self, node_count: Size) -> Bool { @runs.all(run => run.node < node_count) }

pub spec fn share_in(runs: [Run], node: Int) -> Int {
  runs.sum(run => if run.node == node { run.count } else { 0 })
}

// Gives each node a share of the channels in proportion to its room.
pub fn spread(count: ChannelCount, rooms: [ChannelCount]) -> Plan {
  require count <= rooms.sum()
  claim result.size() == count
  claim every node, room in rooms { result.share(node) <= room }
  claim result.is_within(rooms.size)

  var runs = List<Run>(), left: Int = count, room_left: Int = rooms.sum()
  for node, room in rooms {
    invariant room_left == rooms[node..].sum() and 0 <= left <= room_left
    invariant runs.sum(run => run.count) == count - left
    invariant every run in runs { run.node < node }
    invariant every other, limit in rooms {
      share_in(runs, other) <= if other < node { limit } else { 0 }
    }

    if left > 0 and room > 0 {
      share = (left * room).ceil_div(room_left)
      runs.push(Run { node, count: share })
      left -= share
    }

    room_left -= room
  }

  Plan { runs }
}
