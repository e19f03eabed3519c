// Brings back the channels that a group has dropped, while its scan goes on.
part of telescope

// For each group, what a restore with no count would return, or none if it would be refused.
pub fn Telescope.restorable(self) -> List<Span?> {
  spare = @spare()
  reach = @reach(spare)
  @groups.map(group => group.restorable(spare, reach))
}

// Returns the positions of the channels that came back, in the order of ranks.
pub fn Telescope.restore(edit self, operator: Str, name: Name, asked: RestoreCount?) -> Span {
  // **Isolation.** Only the named group's plan changes, only for its owner, and only by growing.
  claim @nodes == old @nodes and @groups.size == old @groups.size
  claim every i, was in old @groups {
    (was.name == name and was.owner == operator and @groups[i].adds_to(was))
      or (@groups[i].observes_as(was) and @groups[i].may_replace(was, @working()))
  }

  at = @find_own_group(operator, name)

  // If an earlier version saved room that was never offered, the proposals get it first.
  @offer_room()
  spare = @spare()
  positions = @groups[at].to_restore(asked, spare, @reach(spare))
  @restore_at(at, positions.size(), spare)

  // A proposal that was cut back may have given up more than was needed, or fit somewhere else.
  @offer_room()
  positions
}

// Uses the spare room, and takes whatever more is needed from the groups that aren't scanning.
fn Telescope.restore_at(edit self, at: Size, count: RestoreCount, take spare: List<Budget>) {
  spec was = (old @groups)[at]
  proved require @has_spare(spare) and at < @groups.size
  proved require @groups[at].allocation is some(now)
    and now.proposal is none
    and count <= total_room(if now.is_scanning { @reach(spare) } else { spare }, now.each)
  claim @nodes == old @nodes and @groups.size == old @groups.size
  claim every i, group in old @groups { i == at or @groups[i].yields_from(group, @working()) }
  claim @groups[at].adds_to(was) and @groups[at].planned_size() == was.planned_size() + count
  claim if was.answers_failures(@working()) { @groups[at].answers_failures(@working()) }

  var group = copy @groups[at]
  allocation = group.allocation else panic("a group with dropped channels is configured")
  each = allocation.each
  if count <= total_room(spare, each) {
    group.restore(count, spare)
  } else {
    needs = room_to_take(@groups, spare, count, each)
    spec reach = @reach(spare)
    prove total_room(needs, each) == count
      or every node, budget in reach { budget.room(each) <= needs[node].room(each) }
    proof nodes.more_room_in_all(reach, needs, each)
    @free(needs, edit spare)
    group.restore(count, needs)
  }

  @groups[at] = group
}
