// Shares the room among the proposals: scans first, and then the oldest group.
//
// A command about a node ends with renew_proposals, which works every proposal out again. Any other
// ends with settle, which changes a proposal only for the sake of one that can do better. Both use
// serve_in_turn to find the first in line that can, and improve_proposal to give it the room.
part of telescope

// A node has failed, or else one has been added, has recovered or has new limits.
type NodeChange = failure | new_room

// Works out every proposal again, each in its turn.
fn Telescope.renew_proposals(edit self, change: NodeChange) {
  claim observe_alike(@groups, old @groups) and @nodes == old @nodes
  claim succeeds and @answers_failures() and @is_settled()
  claim terminates

  // After a failure, a group isn't served until it has had its turn. But new room goes first to the
  // proposals that drop channels, so then the whole line is served before any other moves into it.
  turns = @turns()
  var spare = @spare(), served = 0
  if change is :new_room {
    served = turns.size
    @serve_in_turn(turns, edit spare)
  }

  for done, at in turns {
    invariant @has_spare(spare)  // It's slow to add up, so that's done once for each proposal.
    invariant every i, group in @groups {
      turns[done..].has(i) or group.answers_failures(@working())
    }

    invariant observe_alike(@groups, old @groups) and @nodes == old @nodes
    invariant every i, group in @groups { turns.has(i) or not group.has_proposal() }
    invariant done <= served <= turns.size
    invariant every ahead in turns[..served] { @has_served(@groups[ahead]) }

    @apply_at(at, :propose, spare)
    spare = @spare()

    // The new proposal may have given up room, which is offered before the next has its turn. If
    // it's a scan's, it may also need some from the groups behind it.
    served = max(served, done + 1)
    @serve_in_turn(turns[..served], edit spare)
  }

  @move_scans_aside(turns)
}

// Gives a node new limits, or has it work again. No proposal takes any more room yet. Each in turn
// keeps what it held so far as that still fits, so those at the end of the line give way first.
fn Telescope.replace_node(edit self, at: Size, node: Node) {
  proved require at < @nodes.size
  proved require every resource: Resource {
    total_planned(@groups, at, resource) <= node.limit(resource)
  }

  claim observe_alike(@groups, old @groups) and @nodes == (old @nodes).with_item_at(at, node)
  claim terminates

  before = copy @groups
  @groups = before.map(group => group.without_proposal())
  prove every other in 0..@nodes.size {
    every resource: Resource {
      total_held(@groups, other, resource) == total_planned(before, other, resource)
    }
  }

  prove every other in 0..@nodes.size {
    every resource: Resource {
      total_planned(before, other, resource) <= total_held(before, other, resource)
    }
  }

  @nodes[at] = node
  var spare = @spare()
  for turn in @turns() {
    invariant @has_spare(spare) and observe_alike(@groups, before)

    @propose_in(turn, lesser(before[turn].reserved_room(@nodes), spare), edit spare)
  }
}

// Works out one proposal again, in what its group's plan holds and this much more.
fn Telescope.propose_in(edit self, at: Size, room: [Amount], edit spare: List<Amount>) {
  proved require @has_spare(spare) and at < @groups.size and room.size == spare.size
  proved require every node, amount in room {
    amount.is_working == spare[node].is_working and every resource: Resource {
      amount.of(resource) <= spare[node].of(resource) + @groups[at].reserved_on(node, resource)
    }
  }

  claim @nodes == old @nodes and @groups.size == old @groups.size and @has_spare(spare)
  claim every i, group in old @groups { i == at or identical(@groups[i], group) }
  spec was = (old @groups)[at]
  claim @groups[at].observes_as(was) and @groups[at].answers_failures(@working())
  claim not @groups[at].passes_over()
  claim every node, amount in spare {
    every resource: Resource {
      amount.of(resource) + @groups[at].held_on(node, resource)
        == (old spare)[node].of(resource) + was.held_on(node, resource)
    }
  }

  claim if was.answers_failures(@working())
      and was.allocation is some(before)
      and before.reserved_size(@working()) <= total_room(room, before.each) {
    @groups[at].proposed_loss() <= was.proposed_loss()
  }

  prove working_in(room) == @working()
  var group = copy @groups[at]
  group.propose_in(room)
  @groups[at] = group
  spare = @spare()
}

// Gives the waiting proposals all of the room that they may have. Even a command that frees nothing
// ends with this, for the sake of older data (src/older_data.stet).
fn Telescope.settle(edit self) {
  claim observe_alike(@groups, old @groups) and @nodes == old @nodes
  claim succeeds and @is_settled()
  claim if (old self).is_settled() { identical(self, old self) }
  claim every i, was in old @groups { @groups[i].only_improves_if_scanning(was, @working()) }
  claim terminates

  sizes = @proposed_sizes()
  var spare = @spare()
  @serve_in_turn(@turns(), edit spare)
  @move_scans_aside(@grown_since(sizes))
}

// Improves the first of these proposals that could keep more or better channels, until none could.
fn Telescope.serve_in_turn(edit self, turns: [Size], edit spare: List<Amount>) {
  proved require @has_spare(spare) and every at in turns { at < @groups.size }
  claim observe_alike(@groups, old @groups) and @nodes == old @nodes
  claim succeeds and @has_spare(spare)
  claim every at in turns { @has_served(@groups[at]) }
  claim if (old self).is_settled() { identical(self, old self) }
  claim every i, was in old @groups { @groups[i].only_improves_if_scanning(was, @working()) }
  claim terminates

  while @first_to_gain(turns, spare) is some(at) {
    // Each pass mends a proposal or saves a channel, and none costs a scan one, so this ends.
    decreases (urgent_loss(@groups, @working()), proposed_loss(@groups))

    @improve_proposal(at, edit spare)
  }
}

// Gives one proposal more or better channels, from the spare room or else from the groups that give
// way to it.
fn Telescope.improve_proposal(edit self, at: Size, edit spare: List<Amount>) {
  proved require @has_spare(spare) and at < @groups.size and not @has_served(@groups[at])
  claim observe_alike(@groups, old @groups) and @nodes == old @nodes
  claim succeeds and @has_spare(spare)
  claim every i, was in old @groups { @groups[i].only_improves_if_scanning(was, @working()) }
  claim terminates

  claim urgent_loss(@groups, @working()) < urgent_loss(old @groups, @working())
    or (urgent_loss(@groups, @working()) == urgent_loss(old @groups, @working())
      and proposed_loss(@groups) < proposed_loss(old @groups))

  spec before = @groups
  spec working = @working()

  // The spare room is used up first, and only a scan has more to gain after that.
  if not @groups[at].could_gain(spare) { @make_room(at, edit spare) }
  spec between = @groups
  prove identical(between[at], before[at])
  @apply_at(at, :propose, spare)
  prove every i, was in before { i == at or @groups[i].is_same_or_gave_way(was, working) }
  prove every i, was in before { @groups[i].urgent_loss(working) <= was.urgent_loss(working) }
  proof urgent_loss_falls(@groups, before, working, at)
  spare = @spare()
}

// Proposals that are no longer needed give up their room first. Then the groups that are scanning
// choose before those that aren't, and the oldest before the others.
fn Telescope.turns(self) -> List<Size> {
  claim every at in result { at < @groups.size }
  claim every at, group in @groups {
    result.has(at) or (not group.has_proposal() and group.answers_failures(@working()))
  }

  List
    .filled_by(@groups.size, at => Size(at))
    .filter(at => @is_degraded(at) or @groups[at].has_proposal())
    .sorted_by(at => (@is_degraded(at), @groups[at].stage() is not :scanning, at))
}

fn Telescope.is_degraded(self, at: Size) -> Bool {
  @groups[at].is_degraded(node => @nodes[node].is_working)
}

// The first of these groups whose proposal could keep more or better channels than it does.
fn Telescope.first_to_gain(self, turns: [Size], spare: [Amount]) -> Size? {
  proved require @has_spare(spare) and every at in turns { at < @groups.size }
  claim match result {
    some(at) => turns.has(at) and not @has_served(@groups[at])
    none => every at in turns { @has_served(@groups[at]) }
  }

  reach = @reach(spare)
  for done, at in turns {
    invariant every ahead in turns[..done] { @has_served(@groups[ahead]) }

    group = @groups[at]
    if group.could_gain(if group.stage() is :scanning { reach } else { spare }) { return at }
  }

  none
}

// What a scan could add on each node, if it took all that it may.
fn Telescope.reach(self, spare: [Amount]) -> List<Amount> {
  proved require @has_spare(spare)
  claim result.size == spare.size and every node, amount in result {
    amount.is_working == spare[node].is_working and every resource: Resource {
      amount.of(resource) == spare[node].of(resource) + total_takeable(@groups, node, resource)
    }
  }

  List.filled_by(spare.size, node => {
    Amount(
      spare[node].is_working,
      resource => spare[node].of(resource) + Int(total_takeable(@groups, node, resource)),
    )
  })
}

spec fn Telescope.has_reach(self, reach: [Amount]) -> Bool {
  reach.size == @nodes.size and every node, amount in reach {
    amount.is_working == @nodes[node].is_working and every resource: Resource {
      firm = total_held(@groups, node, resource) - total_takeable(@groups, node, resource)
      amount.of(resource) == @nodes[node].limit(resource) - firm
    }
  }
}

// ## Taking room for a scan

// Frees room for the channels that the scan at `at` drops, by cutting back the proposals of groups
// that aren't scanning, the newest first.
fn Telescope.make_room(edit self, at: Size, edit spare: List<Amount>) {
  proved require @has_spare(spare) and at < @groups.size
  proved require @leaves_no_room_for(@groups[at]) and not @leaves_nothing_to_take_for(@groups[at])
  claim @nodes == old @nodes and @groups.size == old @groups.size and @has_spare(spare)
  claim every i, was in old @groups { @groups[i].is_same_or_gave_way(was, @working()) }
  claim not @leaves_no_room_for(@groups[at])
  claim terminates

  allocation = @groups[at].allocation else panic("a group with a proposal is configured")
  each = allocation.each

  // Some node has room for a channel, once the other groups give way.
  prove any node, amount in spare {
    amount.is_working and every resource: Resource {
      each.cost(resource) <= amount.of(resource) + total_takeable(@groups, node, resource)
    }
  }

  reach = @reach(spare)
  prove total_room(reach, each) > 0
  needs = scan_room.to_take(@groups, spare, reach, @groups[at].shortfall(), each)
  prove any need in needs { need.room(each) > 0 }
  @free(needs, edit spare)
  proof spare_room_is_room(self, @groups[at], spare)
}

// Cuts back the proposals of groups that aren't scanning, until this much is spare. Each keeps what
// still fits beside the older ones, so the newest loses first, and none loses more than it has to.
fn Telescope.free(edit self, needs: [Amount], edit spare: List<Amount>) {
  proved require @has_spare(spare) and needs.size == spare.size
  proved require every node, need in needs {
    every resource: Resource {
      need.of(resource) <= spare[node].of(resource) + total_takeable(@groups, node, resource)
    }
  }

  claim @nodes == old @nodes and @groups.size == old @groups.size and @has_spare(spare)
  claim every i, was in old @groups { @groups[i].is_same_or_gave_way(was, @working()) }
  claim every node, need in needs {
    every resource: Resource { need.of(resource) <= spare[node].of(resource) }
  }

  claim terminates

  var left = without(@reach(spare), needs)
  for at in 0..@groups.size {
    invariant @nodes == old @nodes and @groups.size == old @groups.size and @has_spare(spare)
    invariant every i, was in old @groups { @groups[i].is_same_or_gave_way(was, @working()) }
    invariant every i in at..@groups.size { identical(@groups[i], (old @groups)[i]) }
    invariant left.size == spare.size and every node, amount in left {
      amount.is_working == spare[node].is_working and every resource: Resource {
        amount.of(resource) + needs[node].of(resource)
          == spare[node].of(resource) + total_takeable((old @groups)[at..], node, resource)
      }
    }

    spec was = (old @groups)[at]
    prove every node in 0..spare.size {
      every resource: Resource {
        total_takeable((old @groups)[at..], node, resource)
          == was.takeable_on(node, resource)
            + total_takeable((old @groups)[at + 1..], node, resource)
      }
    }

    if @groups[at].stage() is :scanning { continue }
    reserved = @groups[at].reserved_room(@nodes)
    prove every node, amount in reserved {
      every resource: Resource { amount.of(resource) == was.takeable_on(node, resource) }
    }

    kept = lesser(reserved, left)
    if kept != reserved { @propose_in(at, kept, edit spare) }
    left = without(left, @groups[at].reserved_room(@nodes))
  }
}

// ## Moving aside

// Moves scans' proposals into the spare room, wherever that saves channels for a group that isn't
// scanning. Another group's command may move a scan only if it then keeps more, so the only ones
// that move are those at the positions in `movable`, and any that grow along the way.
fn Telescope.move_scans_aside(edit self, movable: [Size]) {
  proved require @is_settled()
  claim observe_alike(@groups, old @groups) and @nodes == old @nodes
  claim succeeds and @is_settled()
  claim every i, was in old @groups {
    @groups[i].only_improves_if_scanning(was, @working())
      or (movable.has(i) and @groups[i].keeps_as_many_as(was, @working()))
  }

  claim if movable.is_empty() { identical(self, old self) }
  claim terminates

  if movable.is_empty() { return }
  sizes = @proposed_sizes()

  // A proposal that gains may leave room of its own, so this goes on until none does.
  loop {
    invariant observe_alike(@groups, old @groups) and @nodes == old @nodes and @is_settled()
    invariant every i, was in old @groups {
      @groups[i].only_improves_if_scanning(was, @working())
        or (movable.has(i) and @groups[i].keeps_as_many_as(was, @working()))
    }

    decreases (@shortfall().scanning, @shortfall().ready)

    before = @shortfall()
    for at in 0..@groups.size {
      size = @groups[at].proposed_size()
      if @groups[at].stage() is :scanning and size > 0 and (movable.has(at) or size > sizes[at]) {
        @move_aside(at)
      }
    }

    if @shortfall() >= before { return }
  }
}

// The scan keeps as many channels as before.
fn Telescope.move_aside(edit self, at: Size) {
  proved require at < @groups.size and @is_settled()
  claim observe_alike(@groups, old @groups) and @nodes == old @nodes
  claim succeeds and @is_settled()
  claim every i, was in old @groups {
    @groups[i].only_improves_if_scanning(was, @working())
      or (i == at and @groups[i].keeps_as_many_as(was, @working()))
  }

  claim terminates

  if @shortfall().ready == 0 { return }
  allocation = @groups[at].allocation else panic("a group with a proposal is configured")
  var spare = @spare()
  reserved = @groups[at].reserved_room(@nodes)
  left = scan_room.to_move_into(@groups, spare, reserved, allocation.each) else return
  prove working_in(spare) == @working()
  @propose_in(at, left, edit spare)
  @serve_in_turn(@turns(), edit spare)
}

fn Telescope.proposed_sizes(self) -> List<ChannelCount> {
  @groups.map(group => group.proposed_size())
}

// The positions of the groups whose proposals keep more channels than `sizes` says.
fn Telescope.grown_since(self, sizes: [ChannelCount]) -> List<Size> {
  proved require sizes.size == @groups.size
  claim every at in result {
    at < @groups.size and @groups[at].proposed_size() > sizes[at]
  }

  List.filled_by(@groups.size, at => Size(at)).filter(at => @groups[at].proposed_size() > sizes[at])
}

// How many channels the proposals drop for lack of room. A comparison goes by the scans first.
data Shortfall is Ordered { scanning: Size, ready: Size }

fn Telescope.shortfall(self) -> Shortfall {
  Shortfall {
    scanning: @groups.sum(group => if group.stage() is :scanning { group.shortfall() } else { 0 }),
    ready: @groups.sum(group => if group.stage() is :scanning { 0 } else { group.shortfall() }),
  }
}

// ## For the proofs

spec fn proposed_loss(all: [Group]) -> Int { all.sum(group => group.proposed_loss()) }

spec fn urgent_loss(all: [Group], working: [Bool]) -> Int {
  all.sum(group => group.urgent_loss(working))
}

proof fn spare_room_is_room(telescope: Telescope, group: Group, spare: [Amount]) {
  require telescope.has_spare(spare) and group.proposed_loss() > 0
  claim if group.allocation is some(allocation) and telescope.leaves_no_room_for(group) {
    every amount in spare { not (amount.is_working and amount.has_room(allocation.each)) }
  }
}

proof fn urgent_loss_falls(now: [Group], was: [Group], working: [Bool], at: Int) {
  require now.size == was.size
  require every i, group in now { group.urgent_loss(working) <= was[i].urgent_loss(working) }
  claim 0 <= urgent_loss(now, working) <= urgent_loss(was, working)
  claim if 0 <= at < now.size and now[at].urgent_loss(working) < was[at].urgent_loss(working) {
    urgent_loss(now, working) < urgent_loss(was, working)
  }

  if now.size > 0 {
    urgent_loss_falls(now[..now.size - 1], was[..was.size - 1], working, at)
  }
}
