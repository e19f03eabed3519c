// The room that groups hold on the nodes.
//
// What a group *holds* on a node is what's *planned* there, and what its proposal has *reserved*
// beyond that. Reserved room is *takeable* by a scan, unless the group is scanning too.
part of groups

// A proposal holds its room, so that no other group can take it while the operator decides.
fn Allocation.held_count(self, node: Int) -> ChannelCount {
  claim result >= @plan.share(node)

  proposal = @proposal else return @plan.share(node)
  max(@plan.share(node), proposal.share(node))
}

// How many of those only its proposal holds.
pub fn Allocation.reserved_count(self, node: Int) -> ChannelCount {
  @held_count(node) - @plan.share(node)
}

pub fn Group.held_on(self, node: Int, resource: Resource) -> Size {
  allocation = @allocation else return 0
  allocation.held_count(node) * allocation.each.cost(resource)
}

pub fn Group.planned_on(self, node: Int, resource: Resource) -> Size {
  allocation = @allocation else return 0
  allocation.plan.share(node) * allocation.each.cost(resource)
}

pub fn Group.reserved_on(self, node: Int, resource: Resource) -> Size {
  claim result == @held_on(node, resource) - @planned_on(node, resource)

  allocation = @allocation else return 0
  allocation.reserved_count(node) * allocation.each.cost(resource)
}

pub fn Group.takeable_on(self, node: Int, resource: Resource) -> Size {
  allocation = @allocation else return 0
  if allocation.is_scanning { return 0 }
  allocation.reserved_count(node) * allocation.each.cost(resource)
}

// The rule that scans come first is stated with takeable_on, so this pins it down.
pub proof fn only_proposals_are_takeable(group: Group, node: Int, resource: Resource) {
  spec firm = group.held_on(node, resource) - group.takeable_on(node, resource)
  claim if group.allocation is some(allocation) and not allocation.is_scanning {
    firm == share_in(allocation.plan.runs, node) * allocation.each.cost(resource)
  } else {
    firm == group.held_on(node, resource)
  }
}

pub fn total_held(all: [Group], node: Int, resource: Resource) -> i128 {
  all.sum(group => i128(group.held_on(node, resource)))
}

pub fn total_planned(all: [Group], node: Int, resource: Resource) -> i128 {
  all.sum(group => i128(group.planned_on(node, resource)))
}

pub fn total_takeable(all: [Group], node: Int, resource: Resource) -> i128 {
  all.sum(group => i128(group.takeable_on(node, resource)))
}

pub fn Group.reserved_room(self, nodes: [Node]) -> List<Amount> {
  claim result.size == nodes.size and every node, amount in result {
    amount.is_working == nodes[node].is_working
      and every resource: Resource { amount.of(resource) == @reserved_on(node, resource) }
  }

  claim if @allocation is some(now) {
    total_room(result, now.each) == now.reserved_size(nodes.map(node => node.is_working))
  }

  room = List.filled_by(nodes.size, node => {
    Amount(nodes[node].is_working, resource => @reserved_on(node, resource))
  })

  prove if @allocation is some(now) {
    every node, amount in room {
      amount.room(now.each) == if amount.is_working { now.reserved_count(node) } else { 0 }
    }
  }

  room
}

// How many channels its proposal has reserved room for, on the nodes that work.
pub spec fn Allocation.reserved_size(self, working: [Bool]) -> Int {
  range_list(0, working.size).sum(node => {
    if working.get(node) == true { @reserved_count(node) } else { 0 }
  })
}

// ## What fits

// Whether all of its nodes are among the first `node_count`.
pub fn Group.is_within(self, node_count: Size) -> Bool {
  allocation = @allocation else return true
  allocation.plan.is_within(node_count)
    and if allocation.proposal is some(proposal) { proposal.is_within(node_count) } else { true }
}

pub spec fn Group.fits(self, budgets: [Amount]) -> Bool {
  @is_within(budgets.size) and every node, budget in budgets {
    every resource: Resource { @held_on(node, resource) <= budget.of(resource) }
  }
}

// Whether its proposal drops nothing, or else leaves no working node with room for another channel.
pub spec fn Group.exhausts(self, budgets: [Amount]) -> Bool {
  allocation = @allocation else return true
  proposal = allocation.proposal else return true
  @proposed_loss() == 0 or every node, budget in budgets {
    not (budget.is_working and budget.allows(share_in(proposal.runs, node) + 1, allocation.each))
  }
}

// Whether its proposal would keep more or better channels, if it were worked out again.
pub fn Group.could_gain(self, spare: [Amount]) -> Bool { @passes_over() or @could_keep_more(spare) }

// Whether its proposal drops a channel that would fit, in the spare room or in what its plan holds.
fn Group.could_keep_more(self, spare: [Amount]) -> Bool {
  claim result
    == (@allocation is some(now)
      and now.proposal is some(offer)
      and size_of(offer.runs) < end_of(now.plan.runs)
      and any node, amount in spare {
        amount.is_working and amount.allows(offer.share(node) + 1 - now.held_count(node), now.each)
      })

  allocation = @allocation else return false
  proposal = allocation.proposal else return false
  for node, amount in spare {
    has_room =
      proposal.share(node) < allocation.plan.share(node) or amount.has_room(allocation.each)
    if amount.is_working and has_room { return proposal.size() < allocation.plan.extent() }
  }

  false
}

// A proposal fits in its planned and reserved room, so any that carries as many will do for it.
proof fn proposal_still_fits(now: Allocation, room: [Amount], budgets: [Amount]) {
  require budgets.size == room.size and every node, amount in room {
    planned = if amount.is_working { now.plan.share(node) } else { 0 }
    budgets[node].room(now.each) == planned + amount.room(now.each)
  }

  spec working = working_in(room)
  claim if now.proposal is some(last)
      and last.is_intact(working)
      and now.reserved_size(working) <= total_room(room, now.each) {
    size_of(last.runs) <= total_room(budgets, now.each)
  }

  if now.proposal is some(last) and last.is_intact(working) {
    held = range_list(0, room.size)
      .map(node => Room(if room[node].is_working { now.held_count(node) } else { 0 }))
    prove every node, count in held { share_in(last.runs, node) <= count }
    plans.fills_rooms(last.runs, held)
    prove held.sum() + total_room(room, now.each)
      == total_room(budgets, now.each) + now.reserved_size(working)
  }
}
