// Brings back the channels that a group has dropped, while its scan goes on.
part of telescope

// Returns the positions of the channels that came back, in the order of ranks.
pub fn Telescope.restore(edit self, operator: Str, name: Name, asked: RestoreCount?) -> Span {
  at = @find_own_group(operator, name)

  // If an earlier version saved room that was never offered, the proposals get it first.
  @offer_room()
  spare = @spare()
  count = @groups[at].count_to_restore(asked, spare)
  first = @groups[at].planned_size()
  var group = copy @groups[at]
  group.restore(count, spare)
  @groups[at] = group
  Span { first, end: first + count }
}
