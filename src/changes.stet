// How the telescope may differ after one command. These are the terms of the claims on console.run,
// and of the store's rules.
import ./groups { Group }
import ./telescope { Telescope }

// Whether the group is still there as it was, apart from its proposal.
pub spec fn is_undisturbed(group: Group, after: Telescope) -> Bool {
  any now in after.groups { now.observes_as(group) }
}

pub spec fn disturbs_one_at_most(before: Telescope, after: Telescope) -> Bool {
  every i, group in before.groups {
    every j, other in before.groups {
      i == j or is_undisturbed(group, after) or is_undisturbed(other, after)
    }
  }
}

// Whether every group that was scanning is still there, with its plan, the one that was proposed,
// or one that only adds channels. Or else only its ranks have changed.
pub spec fn respects_scans(before: Telescope, after: Telescope) -> Bool {
  every was in before.groups {
    was.stage() is not :scanning or any now in after.groups {
      now.follows_scan(was) or now.adds_to(was) or now.reranks(was)
    }
  }
}

// Whether every scan is just as it was, unless its proposal now keeps more channels.
pub spec fn scans_only_gain(before: Telescope, after: Telescope) -> Bool {
  not before.answers_failures() or every was in before.groups {
    was.stage() is not :scanning or any now in after.groups { now.keeps_up_with(was) }
  }
}

// Whether every new scan is of a group that was ready, with all of its channels on working nodes.
pub spec fn starts_scans_when_ready(before: Telescope, after: Telescope) -> Bool {
  every now in after.groups {
    now.stage() is not :scanning or any was in before.groups {
      now.may_scan_after(was, before.working()) or now.reranks(was)
    }
  }
}
