// Brings back the channels that a group has dropped, while its scan goes on.
part of telescope

// Returns the positions of the channels that came back, in the order of ranks.
pub fn Telescope.restore(edit self, operator: Str, name: Name, asked: RestoreCount?) -> Span {
  at = @find_own_group(operator, name)

  // If an earlier version saved room that was never offered, the proposals get it first.
  @offer_room()
  spare = @spare()
  usable = if @groups[at].stage() is :scanning { @reach(spare) } else { copy spare }
  count = @groups[at].count_to_restore(asked, usable)
  first = @groups[at].planned_size()
  @restore_at(at, count, spare)

  // A proposal that was cut back may have given up more than was needed, or fit somewhere else.
  @offer_room()
  Span { first, end: first + count }
}

// Uses the spare room, and takes whatever more is needed from the groups that aren't scanning.
fn Telescope.restore_at(edit self, at: Size, count: RestoreCount, take spare: List<Budget>) {
  var group = copy @groups[at]
  allocation = group.allocation else panic("a group with dropped channels is configured")
  each = allocation.each
  if count <= total_room(spare, each) {
    group.restore(count, spare)
  } else {
    needs = room_to_take(@groups, spare, count, each)
    @free(needs, edit spare)
    group.restore(count, needs)
  }

  @groups[at] = group
}
