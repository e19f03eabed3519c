// Divides a group's channels among the nodes.
//
// A plan only counts channels. It deals them out in the order of their ranks, so its first run is
// the channels that matter most, and those past its end are dropped. So are those that a run skips,
// which only happens once ranks have changed after a loss. A proposal skips none, unless an earlier
// version saved it.
//
// `rooms` is how many of the group's channels each node can take, by the node's position.
import bytes { Bytes }
import ./channels { channel_count }
import ./nodes { Room }
import ./spans { Span }

pub type ChannelCount = Int where 0 <= it <= channel_count

// The next `skipped` channels are dropped, and the `count` after those go to `node`.
pub data Run { node: Size, count: Int where 1 <= it <= channel_count, skipped: ChannelCount = 0 }

pub type Plan {
  pub readonly runs: List<Run>,
  shares: List<ChannelCount>,  // The total for each node that there was when the plan was made.
}
  claim @runs.sum(run => run.count) <= channel_count
  claim every run in @runs { run.node < @shares.size }

  // allow(slow-guard): there are at most 256 nodes
  claim every node, share in @shares { share == share_in(@runs, node) }

pub Plan is Bytes

fn Plan.of_runs(take runs: List<Run>, node_count: Size) -> Plan {
  proved require size_of(runs) <= channel_count and every run in runs { run.node < node_count }
  claim result.runs == old runs and result.shares.size == node_count

  shares = List.filled_by(node_count, node => {
    ChannelCount(runs.sum(run => if run.node == node { run.count } else { 0 }))
  })

  Plan { runs, shares }
}

// How many channels have a node.
pub fn Plan.size(self) -> ChannelCount { @runs.sum(run => run.count) }

// How many channels come no later than the last that has a node. A proposal keeps them if it can.
pub fn Plan.extent(self) -> ChannelCount {
  claim result == end_of(@runs)

  @runs.sum(run => run.skipped + run.count)
}

// Whether it drops a channel that comes ahead of one that it keeps.
pub fn Plan.skips_any(self) -> Bool {
  claim result == (end_of(@runs) != size_of(@runs))

  @runs.any(run => run.skipped > 0)
}

// How many channels go to this node. One that's newer than the plan gets none.
pub fn Plan.share(self, node: Int) -> ChannelCount {
  claim result == share_in(@runs, node)

  @shares.get(node) else 0
}

// Whether it was made for no more than the first `node_count` nodes.
pub fn Plan.is_within(self, node_count: Size) -> Bool { @shares.size <= node_count }

pub spec fn size_of(runs: [Run]) -> Int { runs.sum(run => run.count) }

// The position that follows the last channel that has a node.
pub spec fn end_of(runs: [Run]) -> Int { runs.sum(run => run.skipped + run.count) }

pub spec fn share_in(runs: [Run], node: Int) -> Int {
  runs.sum(run => if run.node == node { run.count } else { 0 })
}

// The node of the channel at this position in the order of ranks, or none if it's dropped.
pub spec fn node_at(runs: [Run], position: Int) -> Size? {
  claim if result is not none { 0 <= position < end_of(runs) }
  claim if end_of(runs) == size_of(runs) and 0 <= position < size_of(runs) { result is not none }
  claim if result is some(node) {
    any run in runs { run.node == node }
  }

  last = try runs.last()
  earlier = runs[..runs.size - 1]
  first = end_of(earlier) + last.skipped
  if 0 <= position - first < last.count { last.node } else { node_at(earlier, position) }
}

// Whether the channel at this position is one of the first `count` that are dropped.
pub spec fn is_next_back(runs: [Run], count: Int, position: Int) -> Bool {
  claim if result { position >= 0 and node_at(runs, position) is none }

  if position >= end_of(runs) { return position - size_of(runs) < count }
  last = runs.last() else return false
  position < end_of(runs) - last.count and is_next_back(runs[..runs.size - 1], count, position)
}

// Whether all of its channels are on nodes that work.
pub spec fn Plan.is_intact(self, working: [Bool]) -> Bool {
  every run in @runs { run.node < working.size and working[run.node] }
}

// Whether it goes no further than `was` does, and leaves in place the channels that it keeps which
// are on working nodes.
pub spec fn Plan.carries_on(self, was: Plan, working: [Bool]) -> Bool {
  end_of(@runs) <= end_of(was.runs) and every position in 0..end_of(@runs) {
    if node_at(was.runs, position) is some(node) and node < working.size and working[node] {
      node_at(@runs, position) == node
    }
  }
}

// Whether it has no channel that `was` dropped.
pub spec fn Plan.is_part_of(self, was: Plan) -> Bool {
  size_of(@runs) <= size_of(was.runs) and every position in 0..end_of(@runs) {
    node_at(@runs, position) is none or node_at(was.runs, position) is not none
  }
}

// Whether it gives nodes to the first of the channels that `was` dropped, and changes no other.
pub spec fn Plan.extends(self, was: Plan) -> Bool {
  added = size_of(@runs) - size_of(was.runs)
  added >= 0 and every position in 0..max(end_of(@runs), end_of(was.runs) + added) {
    if is_next_back(was.runs, added, position) {
      node_at(@runs, position) is not none
    } else {
      node_at(@runs, position) == node_at(was.runs, position)
    }
  }
}

// Gives each node a share of the channels in proportion to its room.
pub fn spread(count: ChannelCount, rooms: [Room]) -> Plan {
  require count <= rooms.sum()
  claim size_of(result.runs) == count and end_of(result.runs) == count
  claim every run in result.runs { run.node < rooms.size and rooms[run.node] > 0 }
  claim every node, room in rooms { result.share(node) <= room }
  claim result.shares.size == rooms.size
  claim if count > 0 {
    every node, room in rooms {
      is_proportional(result.share(node), count, room, rooms.sum())
    }
  }

  // What one node gains by rounding is taken off the next, so that the errors don't add up.
  total: Int = rooms.sum()
  if total == 0 { return Plan.of_runs([], rooms.size) }
  var runs = List<Run>(), excess = 0
  for node, room in rooms {
    invariant 0 <= excess < total and size_of(runs) * total == count * rooms[..node].sum() + excess
    invariant end_of(runs) == size_of(runs)
    invariant every other, limit in rooms {
      share_in(runs, other) <= if other < node { limit } else { 0 }
    }

    invariant every other in 0..node {
      is_proportional(share_in(runs, other), count, rooms[other], total)
    }

    share = rounded_share(count, room, total, edit excess)
    if share > 0 { runs.push(Run { node, count: share }) }
  }

  Plan.of_runs(runs, rooms.size)
}

// The earlier shares were rounded up by `excess / total` of a channel, in all.
fn rounded_share(count: ChannelCount, room: Room, total: Int, edit excess: Int) -> Int {
  proved require 0 <= excess < total and count <= total
  claim 0 <= result <= room and is_proportional(result, count, room, total)
  claim 0 <= excess < total and result * total == count * room + excess - old excess

  due = count * room - excess
  share = max(due, 0).ceil_div(total)
  excess = share * total - due
  share
}

// Whether `share` is less than one channel away from `count * room / total`.
pub spec fn is_proportional(share: Int, count: Int, room: Int, total: Int) -> Bool {
  (share - 1) * total < count * room < (share + 1) * total
}

// The positions of the first `count` channels that are dropped.
pub fn Plan.first_dropped(self, count: ChannelCount) -> List<Span> {
  claim every position: Int {
    (any span in result { span.holds(position) }) == is_next_back(@runs, count, position)
  }

  var spans = List<Span>(), first = 0, left: Int = count
  for at, run in @runs {
    invariant first == end_of(@runs[..at])
    invariant left == max(count - (first - size_of(@runs[..at])), 0)
    invariant every position: Int {
      (any span in spans { span.holds(position) })
        == (position < first and is_next_back(@runs[..at], count, position))
    }

    taken = min(run.skipped, left)
    if taken > 0 { spans.push(Span { first, end: first + taken }) }
    left -= taken
    first += run.skipped + run.count
  }

  if left > 0 { spans.push(Span { first, end: first + left }) }
  spans
}

// Gives nodes to the first `count` dropped channels, in proportion to the rooms that are left.
pub fn Plan.extended(self, count: ChannelCount, rooms: [Room]) -> Plan {
  require @is_within(rooms.size) and @size() + count <= channel_count
  proved require 0 < count <= rooms.sum()
  claim result.extends(self) and size_of(result.runs) == size_of(@runs) + count
  claim end_of(result.runs) == max(end_of(@runs), size_of(result.runs))
  claim result.is_within(rooms.size)
  claim every run in result.runs {
    (run.node < rooms.size and rooms[run.node] > 0) or any was in @runs { was.node == run.node }
  }

  claim every node, room in rooms {
    added = result.share(node) - @share(node)
    0 <= added <= room and is_proportional(added, count, room, rooms.sum())
  }

  more = spread(count, rooms)
  proof shares_add_up(more)
  var owed = copy more.shares, runs = List<Run>(), left: Int = count
  for at, run in @runs {
    invariant owed.size == more.shares.size and owed.sum() == left
    invariant end_of(runs) == end_of(@runs[..at])
    invariant left == max(count - (end_of(runs) - size_of(@runs[..at])), 0)
    invariant size_of(runs) == size_of(@runs[..at]) + count - left
    invariant every node, share in more.shares {
      owed[node] <= share
        and share_in(runs, node) + owed[node] == share_in(@runs[..at], node) + share
    }

    invariant every each in runs {
      (each.node < owed.size and more.shares[each.node] > 0)
        or any was in @runs { was.node == each.node }
    }

    invariant every position in 0..end_of(runs) {
      if is_next_back(@runs[..at], count, position) {
        node_at(runs, position) is not none
      } else {
        node_at(runs, position) == node_at(@runs[..at], position)
      }
    }

    filled = min(run.skipped, left)
    deal(filled, edit runs, edit owed)
    left -= filled
    if filled > 0 {
      append(edit runs, Run { ..run, skipped: run.skipped - filled })
    } else {
      runs.push(run)
    }
  }

  deal(left, edit runs, edit owed)
  prove every share in owed { share == 0 }
  prove every node in 0..rooms.size {
    share_in(runs, node) == share_in(@runs, node) + more.share(node)
  }

  Plan.of_runs(runs, rooms.size)
}

// Adds runs for `count` channels, giving each node in turn what it's owed.
fn deal(count: ChannelCount, edit runs: List<Run>, edit owed: List<ChannelCount>) {
  claim size_of(runs) == size_of(old runs) + count and end_of(runs) == end_of(old runs) + count
  claim owed.size == old owed.size and owed.sum() == (old owed).sum() - count
  claim every node, share in old owed {
    owed[node] <= share and share_in(runs, node) + owed[node] == share_in(old runs, node) + share
  }

  claim every run in runs {
    (run.node < owed.size and (old owed)[run.node] > 0)
      or any was in old runs { was.node == run.node }
  }

  claim every position in 0..end_of(runs) {
    if position < end_of(old runs) {
      node_at(runs, position) == node_at(old runs, position)
    } else {
      node_at(runs, position) is not none
    }
  }

  var left: Int = count
  while left > 0 {
    invariant size_of(runs) + left == size_of(old runs) + count
    invariant end_of(runs) + left == end_of(old runs) + count
    invariant owed.sum() == (old owed).sum() - count + left
    invariant every position in 0..end_of(runs) {
      if position < end_of(old runs) {
        node_at(runs, position) == node_at(old runs, position)
      } else {
        node_at(runs, position) is not none
      }
    }

    node = owed.find_where(share => share > 0) else panic("each restored channel has a node")
    dealt = min(left, owed[node])
    append(edit runs, Run { node, count: dealt })
    owed[node] -= dealt
    left -= dealt
  }
}

// Runs on the same node are joined, so that channels that came back one by one are shown together.
fn append(edit runs: List<Run>, run: Run) {
  claim size_of(runs) == size_of(old runs) + run.count
  claim end_of(runs) == end_of(old runs) + run.skipped + run.count
  claim every node: Int {
    share_in(runs, node) == share_in(old runs, node) + if node == run.node { run.count } else { 0 }
  }

  claim every position: Int {
    if 0 <= position - end_of(old runs) - run.skipped < run.count {
      node_at(runs, position) == run.node
    } else {
      node_at(runs, position) == node_at(old runs, position)
    }
  }

  claim every each in runs { each.node == run.node or (old runs).has(each) }

  if edit runs.last() is some(last) and last.node == run.node and run.skipped == 0 {
    last.count += run.count
  } else {
    runs.push(run)
  }
}

// ## After a change of ranks

// This plan is for channels in the order `was`. Returns one for the order `now`, in which each
// channel has the same node, or is still dropped.
pub fn Plan.reordered(self, was: [Size], now: [Size]) -> Plan {
  proved require is_permutation(was, now) and was.all_distinct(channel => channel)
  claim every node: Int { share_in(result.runs, node) == share_in(@runs, node) }
  claim size_of(result.runs) == size_of(@runs) and end_of(result.runs) <= now.size
  claim every node_count: Size { result.is_within(node_count) == @is_within(node_count) }
  claim every from, channel in was {
    every to, other in now {
      other != channel or node_at(result.runs, to) == node_at(@runs, from)
    }
  }

  homes = @nodes_by_channel(was)
  var runs = List<Run>(), skipped = 0
  for at, channel in now {
    invariant skipped >= 0 and end_of(runs) + skipped == at

    if homes[channel] is some(node) {
      append(edit runs, Run { node, count: 1, skipped })
      skipped = 0
    } else {
      skipped += 1
    }
  }

  prove every node: Int { share_in(runs, node) == share_in(@runs, node) } by {
    share_is_count(@runs, was, homes, node)
    share_is_count(runs, now, homes, node)
  }

  prove every run in runs { run.node < @shares.size }
  proof fills_rooms(runs, @shares.map(share => Room(share)))
  proof shares_add_up(self)
  Plan.of_runs(runs, @shares.size)
}

fn Plan.nodes_by_channel(self, order: [Size]) -> List<Size?> {
  proved require order.all_distinct(channel => channel)
  claim end_of(@runs) <= order.size
  claim every position, channel in order { home_in(result, channel) == node_at(@runs, position) }

  var homes: List<Size?> = List.filled(channel_count, none), end = 0
  for at, run in @runs {
    invariant end == end_of(@runs[..at]) and end <= order.size

    first = end + run.skipped
    end = first + run.count
    for position in first..end {
      invariant position == first or position <= order.size
      invariant every other, channel in order {
        if first <= other < position {
          home_in(homes, channel) == run.node
        } else {
          home_in(homes, channel) == node_at(@runs[..at], other)
        }
      }

      homes[order[position]] = run.node
    }
  }

  homes
}

spec fn home_in(homes: [Size?], channel: Int) -> Size? {
  if 0 <= channel < homes.size { homes[channel] } else { none }
}

// A node's share is the number of channels that are on it, whatever their order.
proof fn share_is_count(runs: [Run], order: [Size], homes: [Size?], node: Int) {
  require end_of(runs) <= order.size
  require every position, channel in order { home_in(homes, channel) == node_at(runs, position) }
  claim share_in(runs, node)
    == order.count(channel => home_in(homes, channel) is some(on) and on == node)

  if runs.last() is some(last) {
    earlier = runs[..runs.size - 1]
    first = end_of(earlier) + last.skipped
    share_is_count(earlier, order[..first], homes, node)
    prove every channel in order[first..end_of(runs)] { home_in(homes, channel) == last.node }
    prove every channel in order[end_of(runs)..] { home_in(homes, channel) is none }
  }
}

// ## After a failure

// What's kept of a run: the channels that it skipped, those that stay on its node, and then those
// that need another.
data Remnant { node: Size, returning: ChannelCount, staying: ChannelCount, moving: ChannelCount }

// Keeps the first channels, even those that it skips, up to its last or as far as the rooms can
// take. A channel only moves if its node has no room for it, so a scan carries on undisturbed on
// the nodes that still work.
pub fn Plan.repaired(self, rooms: [Room]) -> Plan {
  require @is_within(rooms.size)
  claim size_of(result.runs) == min(end_of(@runs), rooms.sum())
  claim end_of(result.runs) == size_of(result.runs)
  claim every run in result.runs { run.node < rooms.size and rooms[run.node] > 0 }
  claim every node, room in rooms { result.share(node) <= room }
  claim result.is_within(rooms.size)
  claim every position in 0..end_of(result.runs) {
    if node_at(@runs, position) is some(node) and has_room(@runs, node, rooms) {
      node_at(result.runs, position) == node
    }
  }

  // The channels that stay get their room first, or one that moves could push them out.
  kept: Int = min(@extent(), rooms.sum())
  var free = copy rooms, remnants = List<Remnant>(), left = kept
  for at, run in @runs {
    invariant free.size == rooms.size and every remnant in remnants { remnant.node < rooms.size }
    invariant left == max(kept - end_of(@runs[..at]), 0)
    invariant total_in(remnants) == kept - left
    invariant every node, room in rooms { free[node] >= room - share_in(@runs[..at], node) }
    invariant every remnant in remnants {
      remnant.moving == 0 or not has_room(@runs, remnant.node, rooms)
    }

    invariant every position in 0..total_in(remnants) {
      origin_at(remnants, position) == node_at(@runs, position)
    }

    prove share_in(@runs[..at], run.node) + run.count <= share_in(@runs, run.node)
    proof run_covers(@runs, at)

    returning = min(run.skipped, left)
    count = min(run.count, left - returning)
    staying = min(count, free[run.node])
    remnants.push(Remnant { node: run.node, returning, staying, moving: count - staying })
    free[run.node] -= staying
    left -= returning + count
  }

  var runs = List<Run>()
  for at, remnant in remnants {
    invariant size_of(runs) == total_in(remnants[..at]) and end_of(runs) == size_of(runs)
    invariant every node, room in rooms {
      share_in(runs, node) + staying_on(remnants[at..], node) + free[node] == room
    }

    invariant every position in 0..end_of(runs) {
      if origin_at(remnants[..at], position) is some(node) and has_room(@runs, node, rooms) {
        node_at(runs, position) == node
      }
    }

    place(remnant.returning, edit runs, edit free)
    if remnant.staying > 0 {
      runs.push(Run { node: remnant.node, count: remnant.staying })
    }

    place(remnant.moving, edit runs, edit free)
  }

  Plan.of_runs(runs, rooms.size)
}

// Adds runs for the next `count` channels. The node with the most room goes first, so there are few
// runs.
fn place(count: ChannelCount, edit runs: List<Run>, edit free: List<Room>) {
  claim size_of(runs) == size_of(old runs) + count and end_of(runs) == end_of(old runs) + count
  claim free.size == old free.size
  claim every node in 0..free.size {
    share_in(runs, node) + free[node] == share_in(old runs, node) + (old free)[node]
  }

  claim every run in runs { run.node < free.size or (old runs).has(run) }
  claim every position in 0..end_of(old runs) {
    node_at(runs, position) == node_at(old runs, position)
  }

  var left: Int = count
  while left > 0 {
    invariant size_of(runs) + left == size_of(old runs) + count
    invariant end_of(runs) + left == end_of(old runs) + count

    node = free.find_max_by(room => room) else panic("a plan keeps only the channels that fit")
    placed = min(left, free[node])
    runs.push(Run { node, count: placed })
    free[node] -= placed
    left -= placed
  }
}

spec fn total_in(remnants: [Remnant]) -> Int {
  remnants.sum(each => each.returning + each.staying + each.moving)
}

spec fn staying_on(remnants: [Remnant], node: Int) -> Int {
  remnants.sum(each => if each.node == node { each.staying } else { 0 })
}

// Whether a node still has room for all that these runs send to it.
spec fn has_room(runs: [Run], node: Int, rooms: [Room]) -> Bool {
  0 <= node < rooms.size and share_in(runs, node) <= rooms[node]
}

// The node that the channel at this position was on before the repair.
spec fn origin_at(remnants: [Remnant], position: Int) -> Size? {
  last = try remnants.last()
  earlier = remnants[..remnants.size - 1]
  if position < total_in(earlier) { return origin_at(earlier, position) }
  if position < total_in(earlier) + last.returning { none } else { last.node }
}

// A run takes the positions that follow those of the runs before it.
pub proof fn run_covers(runs: [Run], at: Int) {
  require 0 <= at < runs.size
  claim every position: Int {
    offset = position - end_of(runs[..at]) - runs[at].skipped
    if -runs[at].skipped <= offset < runs[at].count {
      if offset < 0 {
        node_at(runs, position) is none
      } else {
        node_at(runs, position) == runs[at].node
      }
    }
  }

  if at < runs.size - 1 { run_covers(runs[..runs.size - 1], at) }
}

// Plan.extends is true of every position, and not only of those that it looks at.
pub proof fn extension_at(was: Plan, now: Plan, position: Int) {
  require now.extends(was)
  claim if is_next_back(was.runs, size_of(now.runs) - size_of(was.runs), position) {
    node_at(now.runs, position) is not none
  } else {
    node_at(now.runs, position) == node_at(was.runs, position)
  }
}

pub proof fn earlier_is_back_first(runs: [Run], count: Int, earlier: Int, later: Int) {
  claim if is_next_back(runs, count, later)
      and 0 <= earlier < later
      and node_at(runs, earlier) is none {
    is_next_back(runs, count, earlier)
  }

  if runs.last() is some(last) {
    rest = runs[..runs.size - 1]
    earlier_is_back_first(rest, count, earlier, min(later, end_of(runs) - last.count))
  }
}

// If the runs skip nothing in all, then none of them does.
pub proof fn skips_add_up(runs: [Run]) {
  claim size_of(runs) <= end_of(runs)
  claim if end_of(runs) == size_of(runs) {
    every run in runs { run.skipped == 0 }
  }

  claim if end_of(runs) == size_of(runs) {
    every at in 0..=runs.size { end_of(runs[..at]) == size_of(runs[..at]) }
  }
}

// Runs that fit take all of the room just when every node is full.
pub proof fn fills_rooms(runs: [Run], rooms: [Room]) {
  spec fits = (every run in runs { run.node < rooms.size })
    and every node, room in rooms { share_in(runs, node) <= room }
  spec is_full = every node, room in rooms { share_in(runs, node) == room }
  claim if fits {
    size_of(runs) <= rooms.sum() and (size_of(runs) == rooms.sum()) == is_full
  }

  if fits { fills_first_rooms(runs, rooms, rooms.size) }
}

proof fn shares_add_up(plan: Plan) {
  claim size_of(plan.runs) == plan.shares.sum()

  fills_rooms(plan.runs, plan.shares.map(share => Room(share)))
}

spec fn share_below(runs: [Run], end: Int) -> Int {
  runs.sum(run => if run.node < end { run.count } else { 0 })
}

proof fn fills_first_rooms(runs: [Run], rooms: [Room], end: Int) {
  require 0 <= end <= rooms.size and every node, room in rooms { share_in(runs, node) <= room }
  claim share_below(runs, end) <= rooms[..end].sum()
  claim (share_below(runs, end) == rooms[..end].sum())
    == every node in 0..end { share_in(runs, node) == rooms[node] }

  if end > 0 { fills_first_rooms(runs, rooms, end - 1) }
}
