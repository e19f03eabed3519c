// Chooses which room a scan uses, when there's more than it needs.
//
// Another group gives up whole channels, so one of them may make room for many of the scan's. The
// scan therefore starts from all that it may use, and leaves the groups that aren't scanning as
// much as it can do without. What's left carries `count` of its channels, or as many as it did at
// first.
import ./groups { Group }
import ./load { ChannelLoad }
import ./nodes { Budget, is_within, total_room }

// Leaves the proposals what they hold. The oldest group comes first, so the newest loses first.
pub fn leave_held(all: [Group], room: [Budget], count: Int, each: ChannelLoad) -> List<Budget> {
  claim is_within(result, room)
  claim total_room(result, each) >= min(count, total_room(room, each))

  var left = copy room, surplus = max(Int(total_room(room, each)) - count, 0)
  for group in all {
    allocation = group.allocation else continue
    for node in reverse 0..left.size {
      _ = leave(edit left[node], allocation.tentative_on(node), allocation.each, each, edit surplus)
    }
  }

  left
}

// Leaves the proposals room for the channels that they drop, with the oldest group's first.
pub fn leave_wanted(all: [Group], room: [Budget], count: Int, each: ChannelLoad) -> List<Budget> {
  claim is_within(result, room)
  claim total_room(result, each) >= min(count, total_room(room, each))

  var left = copy room, surplus = max(Int(total_room(room, each)) - count, 0)
  spec least = total_room(room, each) - surplus
  for group in all {
    allocation = group.allocation else continue
    if allocation.is_scanning or group.shortfall() == 0 { continue }

    // Room that's no use to the scan goes first.
    var wanted: Int = group.shortfall(), nothing = 0
    for node in 0..left.size {
      invariant nothing == 0 and total_room(left, each) - surplus >= least

      wanted -= leave(edit left[node], wanted, allocation.each, each, edit nothing)
    }

    for node in 0..left.size {
      invariant total_room(left, each) - surplus >= least

      wanted -= leave(edit left[node], wanted, allocation.each, each, edit surplus)
    }
  }

  left
}

// Takes room for up to `wanted` of another group's channels out of a node's budget, and returns for
// how many. The scan can do without room for `surplus` of its own.
fn leave(
  edit budget: Budget,
  wanted: Int,
  theirs: ChannelLoad,
  each: ChannelLoad,
  edit surplus: Int,
) -> Int {
  proved require wanted >= 0 and surplus >= 0
  claim 0 <= result <= wanted and budget.is_within(old budget)
  claim 0 <= surplus <= old surplus
    and budget.room(each) - surplus == (old budget).room(each) - old surplus

  room = budget.room(each)
  count = min(wanted, budget.less(max(room - surplus, 0), each).room(theirs))
  budget = budget.less(count, theirs)
  surplus -= room - budget.room(each)
  count
}
