// Divides a group's channels among the nodes.
//
// A plan only counts channels. It deals them out in the order of their ranks, so its first run is
// the channels that matter most, and those past its end are dropped. So are those that a run skips,
// which only happens once ranks have changed after a loss.
//
// `rooms` is how many of the group's channels each node can take, by the node's position.
import bytes { Bytes }
import ./channels { channel_count }
import ./nodes { Room }
import ./spans { Span }

pub type ChannelCount = Int where 0 <= it <= channel_count

// The next `skipped` channels are dropped, and the `count` after those go to `node`.
pub data Run { node: Size, count: Int where 1 <= it <= channel_count, skipped: ChannelCount = 0 }

pub type Plan {
  pub readonly runs: List<Run>,
  shares: List<ChannelCount>,  // The total for each node that there was when the plan was made.
}
  claim @runs.sum(run => run.count) <= channel_count
  claim every run in @runs { run.node < @shares.size }

  // allow(slow-guard): there are at most 256 nodes
  claim every node, share in @shares { share == share_in(@runs, node) }

pub Plan is Bytes

fn Plan.of_runs(take runs: List<Run>, node_count: Size) -> Plan {
  proved require size_of(runs) <= channel_count and every run in runs { run.node < node_count }
  claim result.runs == old runs and result.is_within(node_count)

  shares = List.filled_by(node_count, node => {
    ChannelCount(runs.sum(run => if run.node == node { run.count } else { 0 }))
  })

  Plan { runs, shares }
}

// How many channels have a node.
pub fn Plan.size(self) -> ChannelCount { @runs.sum(run => run.count) }

// How many channels go to this node. One that's newer than the plan gets none.
pub fn Plan.share(self, node: Int) -> ChannelCount {
  claim result == share_in(@runs, node)

  @shares.get(node) else 0
}

// Whether it was made for no more than the first `node_count` nodes.
pub fn Plan.is_within(self, node_count: Size) -> Bool { @shares.size <= node_count }

pub spec fn size_of(runs: [Run]) -> Int { runs.sum(run => run.count) }

// The position that follows the last channel that has a node.
pub spec fn end_of(runs: [Run]) -> Int { runs.sum(run => run.skipped + run.count) }

pub spec fn share_in(runs: [Run], node: Int) -> Int {
  runs.sum(run => if run.node == node { run.count } else { 0 })
}

// The node of the channel at this position in the order of ranks, or none if it's dropped.
pub spec fn node_at(runs: [Run], position: Int) -> Size? {
  claim if result is not none { 0 <= position < end_of(runs) }
  claim if end_of(runs) == size_of(runs) and 0 <= position < size_of(runs) { result is not none }
  claim if result is some(node) {
    any run in runs { run.node == node }
  }

  last = try runs.last()
  earlier = runs[..runs.size - 1]
  first = end_of(earlier) + last.skipped
  if 0 <= position - first < last.count { last.node } else { node_at(earlier, position) }
}

// Whether the channel at this position is one of the first `count` that are dropped.
pub spec fn is_next_back(runs: [Run], count: Int, position: Int) -> Bool {
  claim if result { position >= 0 and node_at(runs, position) is none }

  if position >= end_of(runs) { return position - size_of(runs) < count }
  last = runs.last() else return false
  position < end_of(runs) - last.count and is_next_back(runs[..runs.size - 1], count, position)
}

// Whether all of its channels are on nodes that work.
pub spec fn Plan.is_intact(self, working: [Bool]) -> Bool {
  every run in @runs { run.node < working.size and working[run.node] }
}

// Whether it keeps just the first of the channels that `was` has, and leaves in place those that
// are on working nodes.
pub spec fn Plan.carries_on(self, was: Plan, working: [Bool]) -> Bool {
  size_of(@runs) <= size_of(was.runs) and every position in 0..end_of(@runs) {
    match node_at(was.runs, position) {
      some(node) if node < working.size and working[node] => node_at(@runs, position) == node
      some(_) => node_at(@runs, position) is not none
      none => node_at(@runs, position) is none
    }
  }
}

// Whether it gives nodes to the first of the channels that `was` dropped, and changes no other.
pub spec fn Plan.extends(self, was: Plan) -> Bool {
  added = size_of(@runs) - size_of(was.runs)
  added >= 0 and every position: Int {
    if is_next_back(was.runs, added, position) {
      node_at(@runs, position) is not none
    } else {
      node_at(@runs, position) == node_at(was.runs, position)
    }
  }
}

// Gives each node a share of the channels in proportion to its room.
pub fn spread(count: ChannelCount, rooms: [Room]) -> Plan {
  require count <= rooms.sum()
  claim size_of(result.runs) == count and end_of(result.runs) == count
  claim every run in result.runs { run.node < rooms.size and rooms[run.node] > 0 }
  claim every node, room in rooms { result.share(node) <= room }
  claim result.is_within(rooms.size)
  claim if count > 0 {
    every node, room in rooms {
      is_proportional(result.share(node), count, room, rooms.sum())
    }
  }

  // What one node gains by rounding is taken off the next, so that the errors don't add up.
  total: Int = rooms.sum()
  if total == 0 { return Plan.of_runs([], rooms.size) }
  var runs = List<Run>(), excess = 0
  for node, room in rooms {
    invariant 0 <= excess < total and size_of(runs) * total == count * rooms[..node].sum() + excess
    invariant every other, limit in rooms {
      share_in(runs, other) <= if other < node { limit } else { 0 }
    }

    invariant every other in 0..node {
      is_proportional(share_in(runs, other), count, rooms[other], total)
    }

    share = rounded_share(count, room, total, edit excess)
    if share > 0 { runs.push(Run { node, count: share }) }
  }

  Plan.of_runs(runs, rooms.size)
}

// The earlier shares were rounded up by `excess / total` of a channel, in all.
fn rounded_share(count: ChannelCount, room: Room, total: Int, edit excess: Int) -> Int {
  proved require 0 <= excess < total and count <= total
  claim 0 <= result <= room and is_proportional(result, count, room, total)
  claim 0 <= excess < total and result * total == count * room + excess - old excess

  due = count * room - excess
  share = max(due, 0).ceil_div(total)
  excess = share * total - due
  share
}

// Whether `share` is less than one channel away from `count * room / total`.
pub spec fn is_proportional(share: Int, count: Int, room: Int, total: Int) -> Bool {
  (share - 1) * total < count * room < (share + 1) * total
}

// The positions of the first `count` channels that are dropped.
pub fn Plan.first_dropped(self, count: ChannelCount) -> List<Span> {
  var spans = List<Span>(), first = 0, left: Int = count
  for run in @runs {
    taken = min(run.skipped, left)
    if taken > 0 { spans.push(Span { first, end: first + taken }) }
    left -= taken
    first += run.skipped + run.count
  }

  if left > 0 { spans.push(Span { first, end: first + left }) }
  spans
}

// Gives nodes to the first `count` dropped channels, in proportion to the rooms that are left.
pub fn Plan.extended(self, count: ChannelCount, rooms: [Room]) -> Plan {
  require @is_within(rooms.size) and @size() + count <= channel_count
  proved require 0 < count <= rooms.sum()
  claim result.extends(self) and size_of(result.runs) == size_of(@runs) + count
  claim result.is_within(rooms.size)
  claim every run in result.runs {
    (run.node < rooms.size and rooms[run.node] > 0) or any was in @runs { was.node == run.node }
  }

  claim every node, room in rooms {
    added = result.share(node) - @share(node)
    0 <= added <= room and is_proportional(added, count, room, rooms.sum())
  }

  var owed = spread(count, rooms).shares, runs = List<Run>(), left: Int = count
  for run in @runs {
    filled = min(run.skipped, left)
    deal(filled, edit runs, edit owed)
    left -= filled
    if filled > 0 {
      append(edit runs, Run { ..run, skipped: run.skipped - filled })
    } else {
      runs.push(run)
    }
  }

  deal(left, edit runs, edit owed)
  Plan.of_runs(runs, rooms.size)
}

// Adds runs for `count` channels, giving each node in turn what it's owed.
fn deal(count: ChannelCount, edit runs: List<Run>, edit owed: List<ChannelCount>) {
  var left: Int = count
  while left > 0 {
    node = owed.find_where(share => share > 0) else panic("each restored channel has a node")
    dealt = min(left, owed[node])
    append(edit runs, Run { node, count: dealt })
    owed[node] -= dealt
    left -= dealt
  }
}

// Runs on the same node are joined, so that channels that came back one by one are shown together.
fn append(edit runs: List<Run>, run: Run) {
  claim size_of(runs) == size_of(old runs) + run.count
  claim end_of(runs) == end_of(old runs) + run.skipped + run.count
  claim every node: Int {
    share_in(runs, node) == share_in(old runs, node) + if node == run.node { run.count } else { 0 }
  }

  claim every position: Int {
    node_at(runs, position) == node_at(old runs + [run], position)
  }

  claim every each in runs { each.node == run.node or (old runs).has(each) }

  if edit runs.last() is some(last) and last.node == run.node and run.skipped == 0 {
    last.count += run.count
  } else {
    runs.push(run)
  }
}

// ## After a change of ranks

// This plan is for channels in the order `was`. Returns one for the order `now`, in which each
// channel has the same node, or is still dropped.
pub fn Plan.reordered(self, was: [Size], now: [Size]) -> Plan {
  homes = @nodes_by_channel(was)
  var runs = List<Run>(), skipped = 0
  for channel in now {
    if homes[channel] is some(node) {
      append(edit runs, Run { node, count: 1, skipped })
      skipped = 0
    } else {
      skipped += 1
    }
  }

  Plan.of_runs(runs, @shares.size)
}

fn Plan.nodes_by_channel(self, order: [Size]) -> List<Size?> {
  var homes: List<Size?> = List.filled(channel_count, none), end = 0
  for run in @runs {
    first = end + run.skipped
    end = first + run.count
    for position in first..end { homes[order[position]] = run.node }
  }

  homes
}

// ## After a failure

// What's kept of a run: the channels that stay on its node, and then those that need another.
data Remnant { node: Size, skipped: ChannelCount, staying: ChannelCount, moving: ChannelCount }

// Keeps as many channels as the rooms can take. A channel only moves if its node has no room for
// it, so a scan carries on undisturbed on the nodes that still work.
pub fn Plan.repaired(self, rooms: [Room]) -> Plan {
  require @is_within(rooms.size)
  claim size_of(result.runs) == min(size_of(@runs), rooms.sum())
  claim every run in result.runs { run.node < rooms.size and rooms[run.node] > 0 }
  claim every node, room in rooms { result.share(node) <= room }
  claim result.is_within(rooms.size)
  claim every position in 0..end_of(result.runs) {
    match node_at(@runs, position) {
      some(node) if has_room(@runs, node, rooms) => node_at(result.runs, position) == node
      some(_) => node_at(result.runs, position) is not none
      none => node_at(result.runs, position) is none
    }
  }

  // The channels that stay get their room first, or one that moves could push them out.
  kept: Int = min(@size(), rooms.sum())
  var free = copy rooms, remnants = List<Remnant>(), left = kept
  for at, run in @runs {
    invariant free.size == rooms.size and every remnant in remnants { remnant.node < rooms.size }
    invariant left == max(kept - size_of(@runs[..at]), 0)
    invariant total_in(remnants) == kept - left
    invariant every node, room in rooms { free[node] >= room - share_in(@runs[..at], node) }
    invariant every remnant in remnants {
      remnant.moving == 0 or not has_room(@runs, remnant.node, rooms)
    }

    invariant every position in 0..total_in(remnants) {
      origin_at(remnants, position) == node_at(@runs, position)
    }

    prove share_in(@runs[..at], run.node) + run.count <= share_in(@runs, run.node)
    proof run_covers(@runs, at)

    count = min(run.count, left)
    staying = min(count, free[run.node])
    skipped = if count > 0 { run.skipped } else { 0 }
    remnants.push(Remnant { node: run.node, skipped, staying, moving: count - staying })
    free[run.node] -= staying
    left -= count
  }

  var runs = List<Run>()
  for at, remnant in remnants {
    invariant size_of(runs) == total_in(remnants[..at])
    invariant every node, room in rooms {
      share_in(runs, node) + staying_on(remnants[at..], node) + free[node] == room
    }

    invariant every position in 0..size_of(runs) {
      if origin_at(remnants[..at], position) is some(node) and has_room(@runs, node, rooms) {
        node_at(runs, position) == node
      }
    }

    if remnant.staying > 0 {
      runs.push(Run { node: remnant.node, count: remnant.staying, skipped: remnant.skipped })
    }

    skipped = if remnant.staying > 0 { 0 } else { remnant.skipped }
    move(skipped, remnant.moving, edit runs, edit free)
  }

  Plan.of_runs(runs, rooms.size)
}

// Adds runs for the `count` channels that follow `skipped` dropped ones. The node with the most
// room goes first, so there are few runs.
fn move(skipped: ChannelCount, count: ChannelCount, edit runs: List<Run>, edit free: List<Room>) {
  claim size_of(runs) == size_of(old runs) + count
  claim free.size == old free.size
  claim every node in 0..free.size {
    share_in(runs, node) + free[node] == share_in(old runs, node) + (old free)[node]
  }

  claim every run in runs { run.node < free.size or (old runs).has(run) }
  claim every position in 0..size_of(old runs) {
    node_at(runs, position) == node_at(old runs, position)
  }

  var left: Int = count
  while left > 0 {
    invariant size_of(runs) + left == size_of(old runs) + count

    node = free.find_max_by(room => room) else panic("a plan keeps only the channels that fit")
    moved = min(left, free[node])
    runs.push(Run { node, count: moved, skipped: if left == count { skipped } else { 0 } })
    free[node] -= moved
    left -= moved
  }
}

spec fn total_in(remnants: [Remnant]) -> Int { remnants.sum(each => each.staying + each.moving) }

spec fn staying_on(remnants: [Remnant], node: Int) -> Int {
  remnants.sum(each => if each.node == node { each.staying } else { 0 })
}

// Whether a node still has room for all that these runs send to it.
spec fn has_room(runs: [Run], node: Int, rooms: [Room]) -> Bool {
  0 <= node < rooms.size and share_in(runs, node) <= rooms[node]
}

// The node that the channel at this position was on before the repair.
spec fn origin_at(remnants: [Remnant], position: Int) -> Size? {
  last = try remnants.last()
  earlier = remnants[..remnants.size - 1]
  if position >= total_in(earlier) { last.node } else { origin_at(earlier, position) }
}

// A run takes the positions that follow those of the runs before it.
pub proof fn run_covers(runs: [Run], at: Int) {
  require 0 <= at < runs.size
  claim every position: Int {
    offset = position - end_of(runs[..at]) - runs[at].skipped
    if -runs[at].skipped <= offset < runs[at].count {
      if offset < 0 {
        node_at(runs, position) is none
      } else {
        node_at(runs, position) == runs[at].node
      }
    }
  }

  if at < runs.size - 1 { run_covers(runs[..runs.size - 1], at) }
}

// Runs that fit take all of the room just when every node is full.
pub proof fn fills_rooms(runs: [Run], rooms: [Room]) {
  spec fits = (every run in runs { run.node < rooms.size })
    and every node, room in rooms { share_in(runs, node) <= room }
  spec is_full = every node, room in rooms { share_in(runs, node) == room }
  claim if fits {
    size_of(runs) <= rooms.sum() and (size_of(runs) == rooms.sum()) == is_full
  }

  if fits { fills_first_rooms(runs, rooms, rooms.size) }
}

spec fn share_below(runs: [Run], end: Int) -> Int {
  runs.sum(run => if run.node < end { run.count } else { 0 })
}

proof fn fills_first_rooms(runs: [Run], rooms: [Room], end: Int) {
  require 0 <= end <= rooms.size and every node, room in rooms { share_in(runs, node) <= room }
  claim share_below(runs, end) <= rooms[..end].sum()
  claim (share_below(runs, end) == rooms[..end].sum())
    == every node in 0..end { share_in(runs, node) == rooms[node] }

  if end > 0 { fills_first_rooms(runs, rooms, end - 1) }
}
