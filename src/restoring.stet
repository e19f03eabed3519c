// Brings back the channels that a group has dropped, while its scan goes on.
part of telescope

// For each group, what a restore with no count would return, or none if it would be refused.
pub fn Telescope.restorable(self) -> List<RestoreCount?> {
  claim result.size == @groups.size and every i, group in @groups {
    match result[i] {
      some(count) => count == @restorable_size(group)
      none => @restorable_size(group) <= 0
    }
  }

  spare = @spare()
  reach = @reach(spare)
  List.filled_by(@groups.size, at => @to_restore(at, none, spare, reach) catch _ { return none })
}

// Returns how many channels came back.
pub fn Telescope.restore(
  edit self,
  operator: Str,
  name: Name,
  asked: RestoreCount?,
) -> RestoreCount {
  // **Isolation.** Only the named group's plan changes, only for its owner, and only by growing.
  claim @nodes == old @nodes and @groups.size == old @groups.size
  claim every i, was in old @groups {
    (was.name == name and was.owner == operator and @groups[i].adds_to(was))
      or (@groups[i].observes_as(was) and @groups[i].only_improves_if_scanning(was, @working()))
  }

  // The result is what the plan gained, and a count is met exactly.
  spec named = (old @groups).find_where(group => group.name == name)
  claim if succeeds and named is some(i) {
    planned_in(@groups[i]) == planned_in((old @groups)[i]) + result
      and (asked is none or asked == result)
  }

  // The owner is refused only for what isn't restorable, and with no count gets all that is.
  claim if (old self).is_settled() and named is some(i) {
    most = (old self).restorable_size((old @groups)[i])
    succeeds == ((old @groups)[i].owner == operator and (asked else 1) <= most)
      and if succeeds and asked is none { result == most }
  }

  // A group that isn't scanning takes from nobody.
  claim if (old self).is_settled()
      and named is some(i)
      and (old @groups)[i].stage() is not :scanning {
    every j, was in old @groups { j == i or identical(@groups[j], was) }
  }

  at = @find_own_group(operator, name)
  @catch_up()
  spare = @spare()
  count = @to_restore(at, asked, spare, @reach(spare))
  room = @room_to_restore(at, count, spare)
  @restore_at(at, count, room)

  // A proposal that was cut back may have given up more than was needed, or fit somewhere else.
  @settle()
  count
}

// A scan may use all that's in `reach`, and a ready group only what's spare.
fn Telescope.to_restore(
  self,
  at: Size,
  asked: RestoreCount?,
  spare: [Amount],
  reach: [Amount],
) -> RestoreCount {
  proved require @has_spare(spare) and @has_reach(reach) and at < @groups.size
  spec most = @restorable_size(@groups[at])
  claim succeeds == ((asked else 1) <= most)
  claim if succeeds {
    result == if asked is some(count) { Int(count) } else { most }
  }

  group = @groups[at]
  usable = if group.stage() is :scanning { reach } else { spare }
  proof usable_room_is_room(self, group, usable)
  group.to_restore(asked, usable)
}

// Returns the room that `count` more channels should go in. That's the spare room if it's enough.
// If not, this frees just what more is needed.
fn Telescope.room_to_restore(
  edit self,
  at: Size,
  count: RestoreCount,
  take spare: List<Amount>,
) -> List<Amount> {
  proved require @has_spare(spare) and at < @groups.size and count <= @restorable_size(@groups[at])
  claim @nodes == old @nodes and @groups.size == old @groups.size
  claim every i, was in old @groups { @groups[i].is_same_or_gave_way(was, @working()) }
  claim identical(@groups[at], (old @groups)[at])
  claim @groups[at].stage() is :scanning or identical(self, old self)
  claim @groups[at].allocation is some(now) and count <= total_room(result, now.each)
  claim @is_spare(result)

  allocation = @groups[at].allocation else panic("a group with dropped channels is configured")
  each = allocation.each
  if count <= total_room(spare, each) { return spare }

  // Only a scan can restore more than is spare.
  prove allocation.is_scanning by {
    if not allocation.is_scanning { usable_room_is_room(self, @groups[at], spare) }
  }

  reach = @reach(spare)
  proof usable_room_is_room(self, @groups[at], reach)
  needs = scan_room.to_take(@groups, spare, reach, count, each)
  prove total_room(needs, each) == count
  @free(needs, edit spare)
  prove every node, need in needs { need.room(each) <= spare[node].room(each) }
  prove count <= total_room(spare, each)

  // That may have freed more than enough, so the groups that gave way can have some of the rest.
  scan_room.to_restore_into(@groups, spare, needs, count, each)
}

fn Telescope.restore_at(edit self, at: Size, count: RestoreCount, room: [Amount]) {
  spec was = (old @groups)[at]
  proved require at < @groups.size and @is_spare(room)
  proved require @groups[at].allocation is some(now)
    and now.proposal is none
    and count <= @groups[at].dropped_size()
    and count <= total_room(room, now.each)
  claim @nodes == old @nodes and @groups.size == old @groups.size
  claim every i, group in old @groups { i == at or identical(@groups[i], group) }
  claim @groups[at].adds_to(was) and planned_in(@groups[at]) == planned_in(was) + count
  claim if was.answers_failures(@working()) { @groups[at].answers_failures(@working()) }

  // Nothing comes free, so no proposal has anything to gain.
  claim if (old self).is_settled() { @is_settled() }

  var group = copy @groups[at]
  group.restore(count, room)
  @groups[at] = group
  prove every node in 0..@nodes.size {
    every resource: Resource {
      total_held(@groups, node, resource) >= total_held(old @groups, node, resource)
    }
  }

  prove every node in 0..@nodes.size {
    every resource: Resource {
      total_takeable(@groups, node, resource) == total_takeable(old @groups, node, resource)
    }
  }
}

// ## The terms that the claims use

// Whether no group holds any of this room.
spec fn Telescope.is_spare(self, room: [Amount]) -> Bool {
  room.size == @nodes.size and every node, amount in room {
    amount.is_working == @nodes[node].is_working and every resource: Resource {
      amount.of(resource) <= @nodes[node].limit(resource) - total_held(@groups, node, resource)
    }
  }
}

spec fn planned_in(group: Group) -> Int {
  allocation = group.allocation else return 0
  size_of(allocation.plan.runs)
}

// How many of the group's dropped channels there's room for. While it has a proposal, that's none.
spec fn Telescope.restorable_size(self, group: Group) -> Int {
  allocation = group.allocation else return 0
  if allocation.proposal is not none { return 0 }
  chosen = group.channels.bands.sum(band => band.channels.size())
  min(chosen - size_of(allocation.plan.runs), @room_to_add(allocation))
}

spec fn Telescope.room_to_add(self, allocation: Allocation) -> Int {
  range_list(0, @nodes.size).sum(at => @room_to_add_on(at, allocation))
}

// How many more channels a node could carry. A scan may take the room that only the proposals of
// groups that aren't scanning hold.
spec fn Telescope.room_to_add_on(self, at: Int, allocation: Allocation) -> Int {
  node = @nodes.get(at) else return 0
  if not node.is_working { return 0 }
  min(@room_by(:processing, at, allocation), @room_by(:network, at, allocation))
}

// The same, going by just one of its limits.
spec fn Telescope.room_by(self, resource: Resource, at: Int, allocation: Allocation) -> Int {
  node = @nodes.get(at) else return 0
  taken = if allocation.is_scanning { total_takeable(@groups, at, resource) } else { 0 }
  (node.limit(resource) - total_held(@groups, at, resource) + taken)
    / allocation.each.cost(resource)
}

proof fn usable_room_is_room(telescope: Telescope, group: Group, usable: [Amount]) {
  require if group.stage() is :scanning {
    telescope.has_reach(usable)
  } else {
    telescope.has_spare(usable)
  }

  claim if group.allocation is some(allocation) {
    total_room(usable, allocation.each) == telescope.room_to_add(allocation)
  }

  if group.allocation is some(allocation) {
    prove every at, amount in usable {
      amount.room(allocation.each) == telescope.room_to_add_on(at, allocation)
    }
  }
}
