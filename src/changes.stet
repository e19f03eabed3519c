// How a group, and the whole telescope, may differ after one command. Only claims use these, so
// none of them ever runs. In each method, `self` is the group now and `was` is the same one before.
part of groups

// ## A group whose plan stays

pub spec fn Group.has_settings_of(self, other: Group) -> Bool {
  @name == other.name
    and @owner == other.owner
    and identical(@dishes, other.dishes)
    and identical(@channels, other.channels)
    and @averaging == other.averaging
}

// Whether the two are alike in everything but their proposals.
pub spec fn Group.observes_as(self, other: Group) -> Bool {
  @has_settings_of(other)
    and @stage() == other.stage()
    and @allocation?.plan == other.allocation?.plan
}

pub spec fn observe_alike(now: [Group], was: [Group]) -> Bool {
  now.size == was.size and every i, group in now { group.observes_as(was[i]) }
}

// Whether it's just as it was, or else alike but with a proposal that keeps more channels. One that
// an earlier version saved may instead keep just as many, and better ones.
pub spec fn Group.is_same_or_improved(self, was: Group) -> Bool {
  identical(self, was)
    or (@observes_as(was)
      and (@proposed_loss() < was.proposed_loss()
        or (was.passes_over() and not @passes_over() and @proposed_loss() == was.proposed_loss())))
}

// What another group's command may do to it: a sound proposal stays sound, and a scan's is the same
// or improved. A command about a node may also move a scan's proposal or cut it back, so those
// don't claim this.
pub spec fn Group.only_improves_if_scanning(self, was: Group, working: [Bool]) -> Bool {
  not was.answers_failures(working)
    or (@answers_failures(working) and (was.stage() is not :scanning or @is_same_or_improved(was)))
}

// What moving aside may do to a scan: its proposal is sound, and keeps no fewer channels on
// whichever nodes.
pub spec fn Group.keeps_as_many_as(self, was: Group, working: [Bool]) -> Bool {
  @answers_failures(working) and @proposed_loss() <= was.proposed_loss()
}

// What a scan that takes room may do to it: nothing, unless it isn't scanning, when its proposal
// may be worked out again in less.
pub spec fn Group.is_same_or_gave_way(self, was: Group, working: [Bool]) -> Bool {
  identical(self, was)
    or (@observes_as(was)
      and was.stage() is not :scanning
      and @answers_failures(working)
      and not @passes_over())
}

// ## A group that its owner changes

// Whether it has the settings of `was`, and either its plan or what was proposed for it.
pub spec fn Group.follows_scan(self, was: Group) -> Bool {
  before = was.allocation else return false
  @has_settings_of(was) and match @allocation {
    some(now) => now.plan == before.plan or before.proposal == now.plan
    none => before.proposal is some(proposal) and size_of(proposal.runs) == 0
  }
}

// Whether it's `was` with more channels, and every other one where it was.
pub spec fn Group.adds_to(self, was: Group) -> Bool {
  before = was.allocation else return false
  now = @allocation else return false
  @has_settings_of(was)
    and now.is_scanning == before.is_scanning
    and now.plan.extends(before.plan)
    and size_of(now.plan.runs) > size_of(before.plan.runs)
}

// Whether it's `was` apart from its ranks and its proposal. It has the same stage and the same
// channels, and each of those has the same node or is still dropped.
pub spec fn Group.reranks(self, was: Group) -> Bool {
  @name == was.name
    and @owner == was.owner
    and identical(@dishes, was.dishes)
    and @averaging == was.averaging
    and @stage() == was.stage()
    and @channels.has_channels_of(was.channels)
    and if @allocation is some(now) and was.allocation is some(before) {
      coverage.places_alike(@channels, now.plan, was.channels, before.plan)
    } else {
      true
    }
}

// Whether it has no plan, or else the settings of `was` and no channel that `was` had dropped.
pub spec fn Group.regains_nothing(self, was: Group) -> Bool {
  now = @allocation else return true
  before = was.allocation else return false
  @has_settings_of(was) and now.plan.is_part_of(before.plan)
}

// Whether it has no plan, or else the settings of `was` and no channel that comes after the last
// one in the plan of `was`.
pub spec fn Group.goes_no_further_than(self, was: Group) -> Bool {
  now = @allocation else return true
  before = was.allocation else return false
  @has_settings_of(was) and end_of(now.plan.runs) <= end_of(before.plan.runs)
}

// Whether `was` is this group, either already scanning, or ready with this plan on working nodes.
pub spec fn Group.may_scan_after(self, was: Group, working: [Bool]) -> Bool {
  before = was.allocation else return false
  @has_settings_of(was)
    and (before.is_scanning
      or (@allocation?.plan == before.plan and before.plan.is_intact(working)))
}

// ## The whole telescope

// Whether the group is still there as it was, apart from its proposal.
pub spec fn is_undisturbed(group: Group, after: Telescope) -> Bool {
  any now in after.groups { now.observes_as(group) }
}

pub spec fn disturbs_one_at_most(before: Telescope, after: Telescope) -> Bool {
  every i, group in before.groups {
    every j, other in before.groups {
      i == j or is_undisturbed(group, after) or is_undisturbed(other, after)
    }
  }
}

// Whether every group that was scanning is still there, with its plan, the one that was proposed,
// or one that only adds channels. Or else only its ranks have changed.
pub spec fn respects_scans(before: Telescope, after: Telescope) -> Bool {
  every was in before.groups {
    was.stage() is not :scanning or any now in after.groups {
      now.follows_scan(was) or now.adds_to(was) or now.reranks(was)
    }
  }
}

// Whether every scan is just as it was, unless its proposal now keeps more channels, or better ones
// in place of those that an earlier version saved.
pub spec fn scans_only_improve(before: Telescope, after: Telescope) -> Bool {
  not before.answers_failures() or every was in before.groups {
    was.stage() is not :scanning or any now in after.groups { now.is_same_or_improved(was) }
  }
}

// Whether every new scan is of a group that was ready, with all of its channels on working nodes.
pub spec fn starts_scans_when_ready(before: Telescope, after: Telescope) -> Bool {
  every now in after.groups {
    now.stage() is not :scanning or any was in before.groups {
      now.may_scan_after(was, before.working()) or now.reranks(was)
    }
  }
}
