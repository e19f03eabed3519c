// One group of dishes, and what can be done to it.
part changes, holding

import bytes { Bytes }
import ./channels { Band, channel_count, Selection }
import ./coverage
import ./load { AveragingMs, ChannelLoad, Resource }
import ./names { Name }
import ./nodes { Amount, Node, Room, total_room, working_in }
import ./plans { ChannelCount, end_of, Plan, share_in, size_of }
import ./refusal { Refusal }
import ./telescope { Telescope }

pub const max_dishes = 256

pub type Dish = Int where 0 <= it < max_dishes
pub type DishCount = Int where 0 <= it <= max_dishes
pub type RestoreCount = Int where 1 <= it <= channel_count

// What an operator can do to a group of theirs.
pub type Action =
  | claim_dishes(Set<Dish>)
  | release_dishes(Set<Dish>)
  | choose_channels(Selection)
  | change_ranks(List<Band>)
  | set_averaging(AveragingMs)
  | configure
  | deconfigure
  | start_scan
  | stop_scan
  | propose
  | accept(keeping: ChannelCount)

pub type Stage = idle | ready | scanning

// What a configured group has been given.
pub data Allocation {
  each: ChannelLoad,
  plan: Plan,
  proposal: Plan? = none,  // What would replace the plan, while one of its nodes has failed.
  is_scanning: Bool = false,
}

pub type Group {
  pub readonly name: Name,
  pub readonly owner: Text,
  pub readonly dishes: Set<Dish> = Set(),
  pub readonly channels: Selection = Selection.empty(),
  pub readonly averaging: AveragingMs? = none,
  pub readonly allocation: Allocation? = none,
} where dishes.size <= max_dishes
  // A configured group is charged for the dishes and the averaging time that it has now.
  claim if @allocation is some(allocation) {
    @dishes.size >= 2
      and @averaging is some(ms)
      and allocation.each == load.per_channel(@dishes.size, ms)
  }

  // Neither its plan nor its proposal goes past the last chosen channel.
  claim if @allocation is some(allocation) {
    chosen = @channels.bands.sum(band => band.channels.end - band.channels.first)
    end_of(allocation.plan.runs) <= chosen
      and if allocation.proposal is some(proposal) { end_of(proposal.runs) <= chosen } else { true }
  }

pub Group is Bytes

pub fn Group.new(name: Name, owner: Str) -> Group { Group { name, owner } }

pub fn Group.stage(self) -> Stage {
  allocation = @allocation else return :idle
  if allocation.is_scanning { :scanning } else { :ready }
}

pub fn Group.has_proposal(self) -> Bool {
  @allocation is some(allocation) and allocation.proposal is not none
}

// Returns none until the group has a pair of dishes and an averaging time.
pub fn Group.channel_load(self) -> ChannelLoad? {
  if @dishes.size < 2 { return none }
  load.per_channel(@dishes.size, try @averaging)
}

// How many channels its plan has, or 0 if it has none.
pub fn Group.planned_size(self) -> ChannelCount {
  allocation = @allocation else return 0
  allocation.plan.size()
}

// How many of its chosen channels its plan leaves out.
pub fn Group.dropped_size(self) -> Int {
  if @allocation is none { 0 } else { @channels.size() - @planned_size() }
}

// How many channels its proposal keeps, or 0 if it has none.
pub fn Group.proposed_size(self) -> ChannelCount {
  allocation = @allocation else return 0
  proposal = allocation.proposal else return 0
  proposal.size()
}

// How many channels its proposal drops for lack of room, or 0 if it has none.
pub fn Group.shortfall(self) -> ChannelCount {
  allocation = @allocation else return 0
  proposal = allocation.proposal else return 0
  allocation.plan.extent() - proposal.size()
}

// Whether its proposal drops a channel that comes ahead of one that it keeps. Only one that an
// earlier version saved can (src/older_data.stet).
pub fn Group.passes_over(self) -> Bool {
  allocation = @allocation else return false
  allocation.proposal is some(proposal) and proposal.skips_any()
}

// Whether any of its channels is on a node that has failed.
pub fn Group.is_degraded(self, is_working: fn(Size) -> Bool) -> Bool {
  @allocation is some(allocation) and allocation.plan.runs.any(run => not is_working(run.node))
}

// ## Actions

// The group's budget on a node is what it may use there, which is whatever the other groups leave.
pub fn Group.apply(edit self, action: Action, budgets: [Amount]) {
  proved require @fits(budgets)
  claim @name == old @name and @owner == old @owner
  claim @fits(budgets)
  claim if action is :propose { succeeds and @exhausts(budgets) and not @passes_over() }
  claim if action is :propose and (old self).answers_failures(working_in(budgets)) {
    @proposed_loss() <= old @proposed_loss()
  }

  claim if action is :propose
      and (old self).answers_failures(working_in(budgets))
      and not (old self).exhausts(budgets) {
    @proposed_loss() < old @proposed_loss()
  }

  claim if action is :propose or (old self).answers_failures(working_in(budgets)) {
    @answers_failures(working_in(budgets))
  }

  // A scan starts only when it's asked for, from the plan that was configured, on working nodes.
  claim if @stage() is :scanning and old @stage() is not :scanning {
    action is :start_scan
      and old @stage() is :ready
      and @allocation?.plan == old @allocation?.plan
      and @allocation is some(allocation)
      and every run in allocation.plan.runs { budgets[run.node].is_working }
  }

  // New ranks move no channel, and go to just the channels that were named.
  claim if action is :change_ranks(changes) {
    @reranks(old self)
      and if succeeds {
        @channels.has_ranks(old @channels, changes)
      } else {
        identical(self, old self)
      }
  }

  // A proposal changes nothing by itself, and a scan goes on as it is until it's stopped, one is
  // accepted or its ranks change.
  claim if action is :propose
      or (old @stage() is :scanning and action is not :stop_scan | :accept(_) | :change_ranks(_)) {
    @observes_as(old self)
  }

  claim if old @stage() is :scanning and action is not :change_ranks(_) { @follows_scan(old self) }
  claim if action is :stop_scan { @allocation?.plan == old @allocation?.plan }
  claim if @stage() is :scanning and action is not :change_ranks(_) {
    @may_scan_after(old self, working_in(budgets))
  }

  claim if action is not :configure | :change_ranks(_) | :accept(_) { @regains_nothing(old self) }
  claim if action is :accept(_) and (old self).answers_failures(working_in(budgets)) {
    @goes_no_further_than(old self)
  }

  // A scan that's legal starts, and a proposal is accepted by its own count and no other.
  claim if action is :accept(keeping) { succeeds == (old self).offers(keeping) }
  claim if action is :start_scan and old @allocation is some(was) {
    succeeds == (not was.is_scanning and was.plan.is_intact(working_in(budgets)))
  }

  claim if action is :start_scan and succeeds { @stage() is :scanning }

  match action {
    :claim_dishes(dishes) => {
      @check_idle()
      @dishes.add_all(dishes)
    }
    :release_dishes(dishes) => {
      @check_idle()
      for dish in dishes {
        if not @dishes.has(dish) { fail Refusal.dish_not_held(dish) }
      }

      @dishes.retain(dish => not dishes.has(dish))
    }
    :choose_channels(channels) => {
      @check_idle()
      @channels = channels
    }
    :change_ranks(changes) => @change_ranks(changes, budgets)
    :set_averaging(averaging) => {
      @check_idle()
      @averaging = averaging
    }
    :configure => {
      @check_not_scanning()
      @configure(budgets)
    }
    :deconfigure => {
      @check_not_scanning()
      @allocation = none
    }
    :start_scan => {
      if @stage() is :ready and @is_degraded(node => budgets[node].is_working) {
        fail Refusal.degraded
      }

      edit allocation = @allocation else fail Refusal.wrong_stage("configure the group first")
      if allocation.is_scanning { fail Refusal.wrong_stage("the group is already scanning") }
      allocation.is_scanning = true
    }
    :stop_scan => {
      if edit @allocation is some(allocation) and allocation.is_scanning {
        allocation.is_scanning = false
      } else {
        fail Refusal.wrong_stage("the group is not scanning")
      }
    }
    :propose => @propose(budgets)
    :accept(keeping) => @accept(keeping)
  }
}

pub fn Group.check_not_scanning(self) {
  if @stage() is :scanning { fail Refusal.wrong_stage("stop the scan first") }
}

fn Group.check_idle(self) {
  @check_not_scanning()
  if @allocation is not none { fail Refusal.wrong_stage("deconfigure the group first") }
}

fn Group.change_ranks(edit self, changes: [Band], budgets: [Amount]) {
  proved require @fits(budgets)
  claim @fits(budgets) and @reranks(old self)
  claim if succeeds {
    @channels.has_ranks(old @channels, changes)
  } else {
    identical(self, old self)
  }

  claim if (old self).answers_failures(working_in(budgets)) {
    @answers_failures(working_in(budgets))
  }

  // It takes no more room.
  claim every node in 0..budgets.size {
    every resource: Resource { @held_on(node, resource) <= old @held_on(node, resource) }
  }

  reranked = @channels.reranked(changes)
  if reranked == @channels { return }

  // A proposal now has other channels to keep. It stays in the room that it holds, and waits its
  // turn for any more.
  held = List.filled_by(budgets.size, node => {
    Amount(budgets[node].is_working, resource => @held_on(node, resource))
  })

  if edit @allocation is some(allocation) {
    allocation.proposal = none
    allocation.plan = coverage.replanned(@channels, allocation.plan, reranked)
  }

  @channels = reranked
  @propose(held)
}

// Places every chosen channel afresh.
fn Group.configure(edit self, budgets: [Amount]) {
  claim if succeeds {
    @fits(budgets)
      and @answers_failures(working_in(budgets))
      and @allocation is some(allocation)
      and allocation.plan.size() == @channels.size()
  }

  claim if succeeds and @allocation is some(now) {
    total = budgets.sum(budget => budget.room(now.each))
    every node, budget in budgets {
      plans.is_proportional(now.plan.share(node), @channels.size(), budget.room(now.each), total)
    }
  }

  // A group that has all of its settings is refused only if its channels don't fit.
  claim succeeds
    == (@channel_load() is some(cost)
      and 0 < @channels.size() <= budgets.sum(budget => budget.room(cost)))

  claim if fails { identical(self, old self) }

  if @dishes.size < 2 { fail Refusal.incomplete("at least two dishes") }
  wanted = @channels.size()
  if wanted == 0 { fail Refusal.incomplete("channels") }
  each = @channel_load() else fail Refusal.incomplete("an averaging time")
  rooms = budgets.map(budget => budget.room(each))
  fitting: Int = rooms.sum()
  if fitting < wanted { fail Refusal.no_room(fitting, wanted) }
  @allocation = Allocation { each, plan: plans.spread(wanted, rooms) }
}

// Makes a new proposal if the group needs one, and withdraws any that it had.
fn Group.propose(edit self, budgets: [Amount]) {
  proved require @fits(budgets)
  claim @fits(budgets) and @observes_as(old self)
  claim @answers_failures(working_in(budgets)) and @exhausts(budgets) and not @passes_over()
  claim if (old self).answers_failures(working_in(budgets)) {
    @proposed_loss() <= old @proposed_loss()
  }

  claim if (old self).answers_failures(working_in(budgets)) and not (old self).exhausts(budgets) {
    @proposed_loss() < old @proposed_loss()
  }

  // A proposal keeps all that there's room for, and puts nothing on a node that has failed.
  claim if @allocation is some(allocation) and allocation.proposal is some(proposal) {
    size_of(proposal.runs)
        == min(end_of(allocation.plan.runs), budgets.sum(budget => budget.room(allocation.each)))
      and every node, budget in budgets { budget.is_working or proposal.share(node) == 0 }
  }

  is_needed = @is_degraded(node => budgets[node].is_working)
  edit allocation = @allocation else return
  each = allocation.each
  rooms = budgets.map(budget => budget.room(each))

  // The last proposal still fits on the working nodes, so if it left room, the new one keeps more.
  prove if allocation.proposal is some(last) {
    every node, room in rooms { not budgets[node].is_working or last.share(node) <= room }
  }

  // It has nothing on the others, unless one has just failed.
  prove if allocation.proposal is some(last) and last.is_intact(working_in(budgets)) {
    every node, room in rooms { share_in(last.runs, node) <= room }
  }

  proof plans.fills_rooms((allocation.proposal else allocation.plan).runs, rooms)
  allocation.proposal = if is_needed { allocation.plan.repaired(rooms) } else { none }
  proof plans.fills_rooms((allocation.proposal else allocation.plan).runs, rooms)
}

// A proposal's size says just which channels it keeps, until its owner changes their ranks. So by
// giving it, operators can't accept a loss that they haven't been shown. seen.stet covers the rest.
fn Group.accept(edit self, keeping: ChannelCount) {
  claim if succeeds and keeping > 0 {
    @allocation is some(now)
      and old @allocation is some(was)
      and was.proposal == now.plan
      and now.plan.size() == keeping
      and now.is_scanning == was.is_scanning
  }

  edit allocation = @allocation else fail Refusal.no_proposal
  proposal = allocation.proposal else fail Refusal.no_proposal
  if proposal.size() != keeping { fail Refusal.stale_proposal(proposal.size()) }
  allocation.plan = proposal
  allocation.proposal = none
  if keeping == 0 { @allocation = none }
}

// ## Giving up room

pub fn Group.without_proposal(self) -> Group {
  claim result.observes_as(self) and not result.has_proposal()
  claim every node: Int {
    every resource: Resource {
      result.held_on(node, resource) == @planned_on(node, resource)
    }
  }

  Group { ..self, allocation: @allocation.map(now => Allocation { ..now, proposal: none }) }
}

// Works out its proposal again, in what its plan holds and this much more.
pub fn Group.propose_in(edit self, room: [Amount]) {
  proved require @is_within(room.size)
  claim @observes_as(old self) and @is_within(room.size)
  claim @answers_failures(working_in(room)) and not @passes_over()
  claim every node, amount in room {
    every resource: Resource {
      @held_on(node, resource) <= @planned_on(node, resource) + amount.of(resource)
    }
  }

  // If the room carries as many channels as were reserved, the new proposal keeps no fewer.
  claim if (old self).answers_failures(working_in(room))
      and old @allocation is some(was)
      and was.reserved_size(working_in(room)) <= total_room(room, was.each) {
    @proposed_loss() <= old @proposed_loss()
  }

  budgets = List.filled_by(room.size, node => {
    Amount(room[node].is_working, resource => @planned_on(node, resource) + room[node].of(resource))
  })

  prove working_in(budgets) == working_in(room)
  if @allocation is some(now) {
    proof proposal_still_fits(now, room, budgets)
  }

  // The old proposal may not fit these budgets, but the plan does.
  if edit @allocation is some(allocation) { allocation.proposal = none }
  @propose(budgets)
}

// ## Restoring

// How many channels a restore brings back. With no count, that's as many as fit in what the group
// may add on each node.
pub fn Group.to_restore(self, asked: RestoreCount?, usable: [Amount]) -> RestoreCount {
  claim succeeds
    == (@allocation is some(now)
      and now.proposal is none
      and (asked else 1) <= min(@dropped_size(), total_room(usable, now.each)))

  claim if succeeds and @allocation is some(now) {
    most = min(@dropped_size(), total_room(usable, now.each))
    result == if asked is some(count) { Int(count) } else { most }
  }

  allocation = @allocation else fail Refusal.wrong_stage("configure the group first")
  if @has_proposal() { fail Refusal.degraded }
  dropped = @dropped_size()
  least = asked else 1
  if dropped < least { fail Refusal.not_dropped(dropped) }
  wanted = if asked is some(count) { Int(count) } else { dropped }
  fitting = Int(total_room(usable, allocation.each))
  if fitting < least { fail Refusal.no_room(fitting, wanted) }
  min(wanted, fitting)
}

// Adds the best `count` of its dropped channels to its plan, within `room` on each node.
pub fn Group.restore(edit self, count: RestoreCount, room: [Amount]) {
  proved require @allocation is some(was)
    and was.proposal is none
    and count <= @dropped_size()
    and count <= total_room(room, was.each)
  claim @adds_to(old self) and not @has_proposal() and @is_within(room.size)
  claim @planned_size() == old @planned_size() + count
  claim if (old self).answers_failures(working_in(room)) { @answers_failures(working_in(room)) }
  claim every node, amount in room {
    every resource: Resource {
      0 <= @held_on(node, resource) - old @held_on(node, resource) <= amount.of(resource)
    }
  }

  claim if @allocation is some(now) and old @allocation is some(was) {
    every node, amount in room {
      added = now.plan.share(node) - was.plan.share(node)
      added <= amount.room(now.each)
        and plans.is_proportional(added, count, amount.room(now.each), total_room(room, now.each))
    }
  }

  edit allocation = @allocation else panic("a group with dropped channels is configured")
  rooms = room.map(amount => amount.room(allocation.each))
  allocation.plan = allocation.plan.extended(count, rooms)
}

// ## The terms that the claims use

// Whether it has a proposal exactly when it has lost channels. That has to be *sound*: it uses only
// working nodes, and moves no channel that's already on one.
pub spec fn Group.answers_failures(self, working: [Bool]) -> Bool {
  allocation = @allocation else return true
  proposal = allocation.proposal else return allocation.plan.is_intact(working)
  not allocation.plan.is_intact(working)
    and proposal.is_intact(working)
    and proposal.carries_on(allocation.plan, working)
}

// Whether it has a proposal that keeps just this many channels.
pub spec fn Group.offers(self, keeping: Int) -> Bool {
  allocation = @allocation else return false
  allocation.proposal is some(proposal) and size_of(proposal.runs) == keeping
}

// How many channels its proposal drops for lack of room.
pub spec fn Group.proposed_loss(self) -> Int {
  allocation = @allocation else return 0
  proposal = allocation.proposal else return 0
  max(end_of(allocation.plan.runs) - size_of(proposal.runs), 0)
}

// How far it is from having a sound proposal that, if it's scanning, drops nothing.
pub spec fn Group.urgent_loss(self, working: [Bool]) -> Int {
  claim result >= 0

  allocation = @allocation else return 0
  if not @answers_failures(working) { return end_of(allocation.plan.runs) + 2 }
  loss = if allocation.is_scanning { @proposed_loss() } else { 0 }
  if @passes_over() { loss + 1 } else { loss }
}

// **The count is right.** Whatever plan or proposal a group has, the channels that are listed on
// nodes are as many as it's said to keep.
pub proof fn counts_are_right(group: Group, plan: Plan) {
  require group.allocation is some(now) and (plan == now.plan or now.proposal == plan)
  claim coverage.accepted(coverage.blocks(group.channels, plan)) == plan.size()
}
