// Brings back the channels that a group has dropped, while its scan goes on.
part of telescope

// For each group, what a restore with no count would return, or none if it would be refused.
pub fn Telescope.restorable(self) -> List<Span?> {
  spare = @spare()
  reach = @reach(spare)
  @groups.map(group => group.restorable(spare, reach))
}

// Returns the positions of the channels that came back, in the order of ranks.
pub fn Telescope.restore(edit self, operator: Str, name: Name, asked: RestoreCount?) -> Span {
  at = @find_own_group(operator, name)

  // If an earlier version saved room that was never offered, the proposals get it first.
  @offer_room()
  spare = @spare()
  positions = @groups[at].to_restore(asked, spare, @reach(spare))
  @restore_at(at, positions.size(), spare)

  // A proposal that was cut back may have given up more than was needed, or fit somewhere else.
  @offer_room()
  positions
}

// Uses the spare room, and takes whatever more is needed from the groups that aren't scanning.
fn Telescope.restore_at(edit self, at: Size, count: RestoreCount, take spare: List<Budget>) {
  var group = copy @groups[at]
  allocation = group.allocation else panic("a group with dropped channels is configured")
  each = allocation.each
  if count <= total_room(spare, each) {
    group.restore(count, spare)
  } else {
    needs = room_to_take(@groups, spare, count, each)
    @free(needs, edit spare)
    group.restore(count, needs)
  }

  @groups[at] = group
}
