// Chooses which room a scan uses, when there's more than it needs. Nothing here changes a group.
//
// Another group gives up whole channels, so one of them may make room for many of the scan's. The
// scan therefore starts from all that it may use, and leaves the groups that aren't scanning as
// much as it can do without. `all` is every group, and `each` is the load of a channel of the scan.
import ./groups { Group }
import ./load { ChannelLoad }
import ./nodes { Amount, combined, is_within, lesser, total_room }

// What a scan should add on each node to have `missing` more channels, or as many as `reach` has
// room for. It's all of the spare room, and then only what the other groups' proposals can't keep.
pub fn to_take(
  all: [Group],
  spare: [Amount],
  reach: [Amount],
  missing: Int,
  each: ChannelLoad,
) -> List<Amount> {
  proved require missing >= 0 and is_within(spare, reach)
  claim is_within(result, reach)
  claim total_room(result, each) == min(missing, total_room(reach, each))

  just_enough(leave_reserved(all, reach, missing, each), spare, missing, each)
}

// Where `count` restored channels should go, once what to_take chose is spare. Freeing that may
// have freed more than enough, so the groups that gave way can have some of the rest.
pub fn to_restore_into(
  all: [Group],
  spare: [Amount],
  taken: [Amount],
  count: Int,
  each: ChannelLoad,
) -> List<Amount> {
  proved require count >= 0 and taken.size == spare.size
  claim is_within(result, spare)
  claim total_room(result, each) == min(count, total_room(spare, each))

  just_enough(leave_wanted(all, spare, count, each), taken, count, each)
}

// Where a scan's proposal should move to from the room that it has `reserved`, so that the other
// proposals can keep more. It's none if they could use nothing that the scan can do without.
pub fn to_move_into(
  all: [Group],
  spare: [Amount],
  reserved: [Amount],
  each: ChannelLoad,
) -> List<Amount>? {
  proved require reserved.size == spare.size
    and every node, amount in reserved { amount.is_working == spare[node].is_working }
  claim if result is some(left) {
    is_within(left, combined(reserved, spare))
      and total_room(left, each) >= total_room(reserved, each)
  }

  room = combined(reserved, spare)
  prove every node, amount in reserved { amount.room(each) <= room[node].room(each) }
  left = leave_wanted(all, room, Int(total_room(reserved, each)), each)
  if left == room { none } else { left }
}

// ## Leaving room to the others
//
// What these leave the scan carries `count` of its channels, or as many as `room` does.

// Leaves the proposals what they've reserved. The oldest comes first, so the newest loses first.
fn leave_reserved(all: [Group], room: [Amount], count: Int, each: ChannelLoad) -> List<Amount> {
  claim is_within(result, room)
  claim total_room(result, each) >= min(count, total_room(room, each))

  var left = copy room, surplus = max(Int(total_room(room, each)) - count, 0)
  for group in all {
    allocation = group.allocation else continue
    if allocation.is_scanning { continue }
    for node in reverse 0..left.size {
      reserved = allocation.reserved_count(node)
      _ = leave(edit left[node], reserved, allocation.each, each, edit surplus)
    }
  }

  left
}

// Leaves the proposals room for the channels that they drop, with the oldest group's first.
fn leave_wanted(all: [Group], room: [Amount], count: Int, each: ChannelLoad) -> List<Amount> {
  claim is_within(result, room)
  claim total_room(result, each) >= min(count, total_room(room, each))

  var left = copy room, surplus = max(Int(total_room(room, each)) - count, 0)
  spec least = total_room(room, each) - surplus
  for group in all {
    allocation = group.allocation else continue
    if allocation.is_scanning or group.shortfall() == 0 { continue }

    // Room that's no use to the scan goes first.
    var wanted: Int = group.shortfall(), nothing = 0
    for node in 0..left.size {
      invariant nothing == 0 and total_room(left, each) - surplus >= least

      wanted -= leave(edit left[node], wanted, allocation.each, each, edit nothing)
    }

    for node in 0..left.size {
      invariant total_room(left, each) - surplus >= least

      wanted -= leave(edit left[node], wanted, allocation.each, each, edit surplus)
    }
  }

  left
}

// Takes room for up to `wanted` of another group's channels out of one node's amount, and returns
// for how many. The scan can do without room for `surplus` of its own.
fn leave(
  edit amount: Amount,
  wanted: Int,
  theirs: ChannelLoad,
  each: ChannelLoad,
  edit surplus: Int,
) -> Int {
  proved require wanted >= 0 and surplus >= 0
  claim 0 <= result <= wanted and amount.is_within(old amount)
  claim 0 <= surplus <= old surplus
    and amount.room(each) - surplus == (old amount).room(each) - old surplus

  room = amount.room(each)
  count = min(wanted, amount.less(max(room - surplus, 0), each).room(theirs))
  amount = amount.less(count, theirs)
  surplus -= room - amount.room(each)
  count
}

// ## Taking no more than is needed

// The part of `room` that `count` channels take, if they fill what's also in `preferred` first.
fn just_enough(room: [Amount], preferred: [Amount], count: Int, each: ChannelLoad) -> List<Amount> {
  proved require count >= 0 and preferred.size == room.size
  claim is_within(result, room)
  claim total_room(result, each) == min(count, total_room(room, each))

  var counts = List.filled(room.size, Size(0)), left = count
  fill(lesser(room, preferred), each, edit counts, edit left)
  fill(room, each, edit counts, edit left)
  needs = List.filled_by(room.size, node => {
    Amount(room[node].is_working, resource => counts[node] * each.cost(resource))
  })

  prove every node, need in needs { need.room(each) == counts[node] }
  prove total_room(needs, each) == counts.sum()
  needs
}

// Adds channels to each node's count in turn, until it's full or there are none left.
fn fill(room: [Amount], each: ChannelLoad, edit counts: List<Size>, edit left: Int) {
  proved require counts.size == room.size and left >= 0
  proved require every node, count in counts { room[node].carries(count, each) }
  claim counts.size == room.size and left >= 0
  claim every node, count in counts { room[node].carries(count, each) }
  claim counts.sum() + left == (old counts).sum() + old left
  claim left == 0 or every node, count in counts { count == room[node].room(each) }

  for node, amount in room {
    more = min(left, amount.room(each) - counts[node])
    counts[node] += more
    left -= more
  }
}
