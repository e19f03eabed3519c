// The whole telescope, and the rules that span its parts.
part older_data, restoring, sharing

import bytes { Bytes }
import ./coverage
import ./groups {
  Action, Allocation, DishCount, disturbs_one_at_most, Group, is_undisturbed, observe_alike,
  respects_scans, RestoreCount, scans_only_improve, starts_scans_when_ready, total_held,
  total_planned, total_takeable,
}
import ./scan_room
import ./load { ChannelLoad, Resource }
import ./names { Name }
import ./nodes {
  Amount, Capacity, combined, is_within, lesser, max_nodes, Node, total_room, without, working_in,
}
import ./plans { ChannelCount, end_of, share_in, size_of }
import ./refusal { Refusal }

const max_groups = 64

pub type Telescope {
  pub readonly dish_count: DishCount = 64,  // The dishes are numbered from 0.
  pub readonly nodes: List<Node> = [],
  pub readonly groups: List<Group> = [],  // The oldest is first.
}
  claim @nodes.size <= max_nodes and @groups.size <= max_groups

  // No dish is in two groups.
  // allow(slow-guard): there are at most 64 groups and 256 dishes
  claim every i, group in @groups {
    every j, other in @groups {
      i == j or every dish in group.dishes { not other.dishes.has(dish) }
    }
  }

  claim every group in @groups {
    every dish in group.dishes { dish < @dish_count }
  }

  // **Limits.** No node is given more than it can take.
  // allow(slow-guard): there are at most 64 groups and 256 nodes
  claim every at, node in @nodes {
    every resource in Resource.all { total_held(@groups, at, resource) <= node.limit(resource) }
  }
  claim every group in @groups { group.is_within(@nodes.size) }

  // **Proposals.** A group has one exactly when some of its channels are on a failed node.
  claim every pub method {
    if succeeds and (old self).answers_failures() { @answers_failures() }
  }

  // After every change, each proposal keeps all of the channels that it has a right to.
  claim every pub method {
    if succeeds { @is_settled() }
  }

  claim every pub method { disturbs_one_at_most(old self, self) }
  claim every pub method { respects_scans(old self, self) }
  claim every pub method { starts_scans_when_ready(old self, self) }

pub Telescope is Bytes

pub fn Telescope.new() -> Telescope {
  claim result.answers_failures()

  Telescope {}
}

pub spec fn Telescope.working(self) -> [Bool] { @nodes.map(node => node.is_working) }

pub spec fn Telescope.answers_failures(self) -> Bool {
  every group in @groups { group.answers_failures(@working()) }
}

// Whether no proposal could keep more or better channels, in the room that it may have.
pub spec fn Telescope.is_settled(self) -> Bool {
  every group in @groups { @has_served(group) }
}

spec fn Telescope.has_served(self, group: Group) -> Bool {
  not group.passes_over() and @leaves_no_room_for(group) and @leaves_nothing_to_take_for(group)
}

// Whether no proposal leaves out a chosen channel while it keeps one of a lower rank.
pub spec fn Telescope.proposes_the_best(self) -> Bool {
  every group in @groups {
    if group.allocation is some(allocation) and allocation.proposal is some(proposal) {
      coverage.keeps_the_best(group.channels, proposal)
    }
  }
}

pub proof fn settled_proposals_keep_the_best(telescope: Telescope) {
  claim if telescope.is_settled() { telescope.proposes_the_best() }

  prove every group in telescope.groups {
    if not group.passes_over()
        and group.allocation is some(now)
        and now.proposal is some(proposal) {
      coverage.keeps_the_best(group.channels, proposal)
    }
  } by {
    if group.allocation is some(now) and now.proposal is some(proposal) {
      coverage.skipping_none_keeps_the_best(group.channels, proposal)
    }
  }
}

// Whether no proposal drops a channel that a working node has room for.
pub spec fn Telescope.drops_fewest(self) -> Bool {
  every group in @groups { @leaves_no_room_for(group) }
}

// If the group's proposal drops any channel, then one more would overload whichever node took it.
pub spec fn Telescope.leaves_no_room_for(self, group: Group) -> Bool {
  allocation = group.allocation else return true
  proposal = allocation.proposal else return true
  size_of(proposal.runs) >= end_of(allocation.plan.runs) or every at, node in @nodes {
    count = share_in(proposal.runs, at) + 1
    not node.is_working or any resource: Resource {
      others = total_held(@groups, at, resource) - group.held_on(at, resource)
      others + count * allocation.each.cost(resource) > node.limit(resource)
    }
  }
}

// Whether no scan's proposal drops a channel for the sake of one whose group isn't scanning.
pub spec fn Telescope.puts_scans_first(self) -> Bool {
  every group in @groups { @leaves_nothing_to_take_for(group) }
}

// If a scan's proposal drops any channel, then one more would overload whichever node took it, even
// if the groups that aren't scanning held only their plans.
spec fn Telescope.leaves_nothing_to_take_for(self, group: Group) -> Bool {
  allocation = group.allocation else return true
  proposal = allocation.proposal else return true
  not allocation.is_scanning or group.proposed_loss() == 0 or every at, node in @nodes {
    count = share_in(proposal.runs, at) + 1
    not node.is_working or any resource: Resource {
      firm = total_held(@groups, at, resource) - total_takeable(@groups, at, resource)
      others = firm - group.held_on(at, resource)
      others + count * allocation.each.cost(resource) > node.limit(resource)
    }
  }
}

// ## Equipment

pub fn Telescope.set_dish_count(edit self, count: DishCount) {
  claim observe_alike(@groups, old @groups)
  claim if (old self).is_settled() { identical(@groups, old @groups) }
  claim scans_only_improve(old self, self)

  for group in @groups {
    for dish in group.dishes {
      if dish >= count { fail Refusal.dish_taken(dish, group.name) }
    }
  }

  @dish_count = count
  @settle()
}

// What no group holds of each node.
fn Telescope.spare(self) -> List<Amount> {
  claim @has_spare(result)

  List.filled_by(@nodes.size, at => {
    node = @nodes[at]
    Amount(
      node.is_working,
      resource => node.limit(resource) - Int(total_held(@groups, at, resource)),
    )
  })
}

spec fn Telescope.has_spare(self, spare: [Amount]) -> Bool {
  spare.size == @nodes.size and every node, amount in spare {
    amount.is_working == @nodes[node].is_working and every resource: Resource {
      amount.of(resource) == @nodes[node].limit(resource) - total_held(@groups, node, resource)
    }
  }
}

// What the group at `at` may use of each node.
fn Telescope.budgets_for(self, at: Size, spare: [Amount]) -> List<Amount> {
  require at < @groups.size
  proved require @has_spare(spare)
  claim result.size == @nodes.size
  claim every node, budget in result { budget.is_working == @nodes[node].is_working }
  claim working_in(result) == @working()
  claim every node, budget in result {
    every resource: Resource {
      others = total_held(@groups, node, resource) - @groups[at].held_on(node, resource)
      budget.of(resource) == @nodes[node].limit(resource) - others
    }
  }

  List.filled_by(@nodes.size, node => {
    Amount(
      @nodes[node].is_working,
      resource => spare[node].of(resource) + @groups[at].held_on(node, resource),
    )
  })
}

// Adds a node, or changes the limits of the one with that name.
pub fn Telescope.set_node(edit self, name: Name, processing: Capacity, network: Capacity) {
  claim observe_alike(@groups, old @groups)

  // New limits are refused only if the plans hold more than that, and are otherwise recorded.
  claim if (old @nodes).find_where(node => node.name == name) is some(at) {
    succeeds
        == ((old @groups).sum(group => real_processing(group, at)) <= processing
          and (old @groups).sum(group => real_network(group, at)) <= network)
      and if succeeds {
        @nodes[at] == Node { ..(old @nodes)[at], processing, network }
      }
  }

  if @nodes.find_where(node => node.name == name) is some(at) {
    proof plans_hold_their_load(@groups, at)
    node = Node { ..@nodes[at], processing, network }
    if Resource.all.any(resource => node.limit(resource) < total_planned(@groups, at, resource)) {
      fail Refusal.node_in_use
    }

    @replace_node(at, node)
  } else {
    if @nodes.size == max_nodes { fail Refusal.full("nodes") }
    prove every group in @groups {
      every resource: Resource { group.held_on(@nodes.size, resource) == 0 }
    }

    @nodes.push(Node { name, processing, network })
  }

  @renew_proposals(:new_room)
}

// Records that a node has failed, or that it works again.
pub fn Telescope.report(edit self, name: Name, is_working: Bool) {
  // A report about a node that exists is never refused, and is recorded.
  claim succeeds == any node in old @nodes { node.name == name }
  claim if succeeds {
    any node in @nodes { node.name == name and node.is_working == is_working }
  }

  claim observe_alike(@groups, old @groups)

  at = @nodes.find_where(node => node.name == name) else fail Refusal.no_such_node
  if is_working {
    @replace_node(at, Node { ..@nodes[at], is_working })
    @renew_proposals(:new_room)
  } else {
    @nodes[at].is_working = false
    @renew_proposals(:failure)
  }
}

// ## Groups

pub fn Telescope.group(self, name: Name) -> read Group {
  @groups.first_where(group => group.name == name) else fail Refusal.no_such_group
}

// Returns the position of a group, if this operator may change it.
fn Telescope.find_own_group(self, operator: Str, name: Name) -> Size {
  at = @groups.find_where(group => group.name == name) else fail Refusal.no_such_group
  if @groups[at].owner != operator { fail Refusal.not_yours(@groups[at].owner) }
  at
}

pub fn Telescope.create_group(edit self, operator: Str, name: Name) {
  claim every group in old @groups { is_undisturbed(group, self) }
  claim every group in @groups {
    (group.owner == operator and group.stage() is :idle) or is_undisturbed(group, old self)
  }

  claim scans_only_improve(old self, self)

  if @groups.any(group => group.name == name) { fail Refusal.name_taken }
  if @groups.size == max_groups { fail Refusal.full("groups") }
  @groups.push(Group(name, operator))
  @settle()
}

pub fn Telescope.remove_group(edit self, operator: Str, name: Name) {
  claim every group in old @groups {
    (group.name == name and group.owner == operator and group.stage() is not :scanning)
      or is_undisturbed(group, self)
  }

  claim every group in @groups { is_undisturbed(group, old self) }
  claim scans_only_improve(old self, self)

  at = @find_own_group(operator, name)
  @groups[at].check_not_scanning()
  _ = @groups.remove(at)
  @settle()
}

pub fn Telescope.act(edit self, operator: Str, name: Name, action: Action) {
  // **Isolation.** Apart from proposals, only the named group changes, and only for its owner.
  claim @nodes == old @nodes and @groups.size == old @groups.size
  claim every i, group in old @groups {
    (group.name == name and group.owner == operator)
      or (@groups[i].observes_as(group) and @groups[i].only_improves_if_scanning(group, @working()))
  }

  claim every i, group in old @groups {
    @groups[i].owner == group.owner
      and (group.stage() is not :scanning
        or action is :stop_scan | :accept(_) | :change_ranks(_)
        or @groups[i].observes_as(group))
  }

  claim every i, was in old @groups {
    if action is :change_ranks(_) {
      @groups[i].reranks(was)
    } else {
      was.stage() is not :scanning or @groups[i].follows_scan(was)
    }
  }

  claim if succeeds
      and action is :change_ranks(changes)
      and (old @groups).find_where(group => group.name == name) is some(i) {
    @groups[i].channels.has_ranks((old @groups)[i].channels, changes)
  }

  claim if (old self).answers_failures() and action is not :change_ranks(_) {
    every i, now in @groups {
      (action is :configure | :accept(_) and now.name == name and now.owner == operator)
        or now.regains_nothing((old @groups)[i])
    }
  }

  claim if (old self).answers_failures() and action is :accept(_) {
    every i, now in @groups { now.goes_no_further_than((old @groups)[i]) }
  }

  // The owner can accept a proposal just when the count is right.
  claim if action is :accept(keeping)
      and (old self).is_settled()
      and (old @groups).first_where(group => group.name == name) is some(was) {
    succeeds == (was.owner == operator and was.offers(keeping))
  }

  at = @find_own_group(operator, name)
  saved = copy @groups[at]
  @catch_up()
  prove every was in old @groups { is_undisturbed(was, self) }
  if action is :accept(_) { check_not_outdated(saved, @groups[at]) }

  @apply_at(at, action, @spare())
  @settle()

  // A scan's proposal that has shrunk may have kept room that's of more use to another group.
  if action is :propose or @groups[at].proposed_size() < saved.proposed_size() {
    @move_scans_aside([at])
  }

  prove every i, was in old @groups { i == at or @groups[i].observes_as(was) }
}

fn Telescope.apply_at(edit self, at: Size, action: Action, spare: [Amount]) {
  require at < @groups.size
  proved require @has_spare(spare)

  // An accept never drops a channel that there's room for, or keeps room that a scan needs.
  proved require if action is :accept(_) { @is_settled() }

  claim @nodes == old @nodes and @groups.size == old @groups.size
  claim every i, group in old @groups { i == at or identical(@groups[i], group) }
  claim if action is :propose { succeeds and @groups[at].observes_as((old @groups)[at]) }
  claim if succeeds and (action is :propose or (old @groups)[at].answers_failures(@working())) {
    @groups[at].answers_failures(@working())
  }

  spec was = (old @groups)[at]
  claim if action is :change_ranks(changes) {
    @groups[at].reranks(was)
      and if succeeds { @groups[at].channels.has_ranks(was.channels, changes) }
  }

  claim if was.stage() is :scanning and action is not :change_ranks(_) {
    @groups[at].follows_scan(was)
      and (action is :stop_scan | :accept(_) or @groups[at].observes_as(was))
  }

  claim if action is :stop_scan { @groups[at].allocation?.plan == was.allocation?.plan }
  claim if @groups[at].stage() is :scanning and action is not :change_ranks(_) {
    @groups[at].may_scan_after(was, @working())
  }

  claim if action is not :configure | :change_ranks(_) | :accept(_) {
    @groups[at].regains_nothing(was)
  }

  claim if action is :accept(_) and was.answers_failures(@working()) {
    @groups[at].goes_no_further_than(was)
  }

  claim if action is :accept(keeping) { succeeds == was.offers(keeping) }
  claim if action is :propose {
    @leaves_no_room_for(@groups[at]) and not @groups[at].passes_over()
  }

  claim if action is :propose and was.answers_failures(@working()) {
    @groups[at].proposed_loss() <= was.proposed_loss()
  }

  claim if action is :propose
      and was.answers_failures(@working())
      and not (old self).leaves_no_room_for(was) {
    @groups[at].proposed_loss() < was.proposed_loss()
      and proposed_loss(@groups) < proposed_loss(old @groups)
  }

  claim @groups[at].name == was.name and @groups[at].owner == was.owner

  var group = copy @groups[at]
  budgets = @budgets_for(at, spare)
  group.apply(action, budgets)
  @check_dishes_are_free(at, group)

  @groups[at] = group

  // Each total moves by just this group's change, which its budgets allowed.
  prove every node in 0..@nodes.size {
    every resource: Resource {
      change = @groups[at].held_on(node, resource) - was.held_on(node, resource)
      total_held(@groups, node, resource) == total_held(old @groups, node, resource) + change
    }
  }
}

// Fails unless the dishes of `changed`, which is to replace the group at `at`, exist and are in no
// other group.
fn Telescope.check_dishes_are_free(self, at: Size, changed: Group) {
  claim succeeds == every dish in changed.dishes {
    dish < @dish_count and every i, other in @groups { i == at or not other.dishes.has(dish) }
  }

  for dish in changed.dishes {
    if dish >= @dish_count { fail Refusal.no_such_dish(dish) }
    for i, other in @groups {
      if i != at and other.dishes.has(dish) { fail Refusal.dish_taken(dish, other.name) }
    }
  }
}

// ## Overload

// Telescope's claim trusts the code's own accounts. This one starts again from each group's plan,
// dishes and averaging time.
pub proof fn no_node_is_overloaded(telescope: Telescope, at: Size) {
  require at < telescope.nodes.size
  claim telescope.groups.sum(group => real_processing(group, at)) <= telescope.nodes[at].processing
  claim telescope.groups.sum(group => real_network(group, at)) <= telescope.nodes[at].network

  sum_le(
    telescope.groups,
    group => real_processing(group, at),
    group => group.held_on(at, :processing),
  )
  sum_le(telescope.groups, group => real_network(group, at), group => group.held_on(at, :network))
}

proof fn plans_hold_their_load(all: [Group], at: Int) {
  claim total_planned(all, at, :processing) == all.sum(group => real_processing(group, at))
  claim total_planned(all, at, :network) == all.sum(group => real_network(group, at))

  sum_same(all, group => real_processing(group, at), group => group.planned_on(at, :processing))
  sum_same(all, group => real_network(group, at), group => group.planned_on(at, :network))
}

spec fn pairs_in(group: Group) -> Int { group.dishes.size * (group.dishes.size - 1) / 2 }

spec fn real_processing(group: Group, node: Int) -> Int {
  allocation = group.allocation else return 0
  share_in(allocation.plan.runs, node) * pairs_in(group)
}

spec fn real_network(group: Group, node: Int) -> Int {
  allocation = group.allocation else return 0
  ms = group.averaging else return 0
  share_in(allocation.plan.runs, node) * (pairs_in(group) * 32_000).ceil_div(ms)
}
