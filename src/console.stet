// Carries out requests, and words their replies. Nothing here waits or uses a port.
import ./coverage
import ./groups {
  Dish, disturbs_one_at_most, Group, is_undisturbed, respects_scans, RestoreCount,
  starts_scans_when_ready, total_held,
}
import ./load
import ./nodes { Node }
import ./plans { Plan }
import ./protocol { Command, Query }
import ./refusal { Refusal }
import ./seen { Seen }
import ./spans { Span }
import ./telescope { settled_proposals_keep_the_best, Telescope }

pub fn run(edit telescope: Telescope, operator: Str, command: Command) -> Text {
  spec before = old telescope
  spec is_for_ranks = command is :act(_, :change_ranks(_))
  spec is_for_node = command is :set_node(_, _, _) | :report(_, _)

  // **Isolation.** Apart from its proposal, a group changes only by a command that names it and
  // comes from its owner.
  claim every group in before.groups {
    (names(command, group) and group.owner == operator) or is_undisturbed(group, telescope)
  }

  // Another group's command changes a scan's proposal only to keep more channels, or better ones if
  // an earlier version saved it.
  claim if before.answers_failures() and not is_for_node {
    every was in before.groups {
      was.stage() is not :scanning
        or (names(command, was) and was.owner == operator)
        or any now in telescope.groups { now.is_same_or_improved(was) }
    }
  }

  // Nobody is given a group by someone else's command.
  claim every group in telescope.groups { group.owner == operator or is_undisturbed(group, before) }

  // Even its owner can disturb a scan only by stopping it, accepting a proposal, restoring or
  // changing ranks.
  claim every group in before.groups {
    group.stage() is not :scanning
      or command is :act(_, :stop_scan | :accept(_) | :change_ranks(_)) | :restore(_, _)
      or is_undisturbed(group, telescope)
  }

  // A restore only adds channels, and new ranks move, drop and bring back none. Every other command
  // leaves a scan its plan or its proposal.
  claim every was in before.groups {
    if command is :restore(_, _) {
      any now in telescope.groups { now.observes_as(was) or now.adds_to(was) }
    } else if is_for_ranks {
      any now in telescope.groups { now.reranks(was) }
    } else {
      was.stage() is not :scanning or any now in telescope.groups { now.follows_scan(was) }
    }
  }

  // A dropped channel returns only if its owner restores it, configures the group again or accepts
  // a proposal.
  claim if before.answers_failures() {
    every now in telescope.groups {
      now.stage() is :idle
        or (command is :restore(_, _) | :act(_, :configure | :accept(_))
          and names(command, now)
          and now.owner == operator)
        or any was in before.groups {
          if is_for_ranks { now.reranks(was) } else { now.regains_nothing(was) }
        }
    }
  } by {
    prove if command is not :act(_, _) | :restore(_, _) {
      every now in telescope.groups { now.stage() is :idle or is_undisturbed(now, before) }
    }

    prove if command is :restore(_, _) {
      every now in telescope.groups {
        (names(command, now) and now.owner == operator) or is_undisturbed(now, before)
      }
    }
  }

  // An accept brings back only channels that come ahead of one in the plan.
  claim if before.answers_failures() and command is :act(_, :accept(_)) {
    every i, now in telescope.groups { now.goes_no_further_than(before.groups[i]) }
  }

  // The channels that were named have their new ranks, and the others keep theirs.
  claim if succeeds
      and command is :act(name, :change_ranks(changes))
      and before.groups.find_where(group => group.name == name) is some(at) {
    telescope.groups[at].channels.has_ranks(before.groups[at].channels, changes)
  }

  claim disturbs_one_at_most(before, telescope)
  claim respects_scans(before, telescope) and starts_scans_when_ready(before, telescope)
  claim if succeeds and before.answers_failures() { telescope.answers_failures() }

  // No proposal leaves out a chosen channel while it keeps one of a lower rank.
  claim if succeeds { telescope.is_settled() and telescope.proposes_the_best() } by {
    settled_proposals_keep_the_best(telescope)
  }

  // is_settled covers both of these. They're claimed by name so that neither is lost if it changes.
  // No room is left spare while a proposal drops a channel that it could carry, and no scan drops
  // one for the sake of a proposal of a group that isn't scanning.
  claim if succeeds { telescope.drops_fewest() }
  claim if succeeds { telescope.puts_scans_first() }

  match command {
    :create(name) => {
      telescope.create_group(operator, name)
      reply([], summary(telescope.group(name)))
    }
    :act(name, action) => {
      telescope.act(operator, name, action)
      group = telescope.group(name)
      reply(choices(telescope, group), summary(group))
    }
    :restore(name, count) => {
      was = copy telescope.group(name)
      restored = telescope.restore(operator, name, count)
      group = telescope.group(name)
      line = "restored {first_dropped_text(was, restored)}"
      reply([line] + choices(telescope, group), summary(group))
    }
    :remove(name) => {
      telescope.remove_group(operator, name)
      reply([], "{name} removed")
    }
    :set_dish_count(count) => {
      telescope.set_dish_count(count)
      reply([], "array {count}")
    }
    :set_node(name, processing, network) => {
      telescope.set_node(name, processing, network)
      reply(all_choices(telescope), "node {name}")
    }
    :report(name, is_working) => {
      telescope.report(name, is_working)
      reply(all_choices(telescope), "node {name} {health(is_working)}")
    }
  }
}

spec fn names(command: Command, group: Group) -> Bool {
  match command {
    :act(name, _) | :restore(name, _) | :remove(name) => name == group.name
    else => false
  }
}

// Refuses an accept from a session that may take the proposal's count to mean other channels.
pub fn check_seen(telescope: Telescope, operator: Str, command: Command, seen: Seen) {
  :act(name, :accept(_)) = command else return
  group = telescope.group(name)
  if group.owner == operator and proposal_line(group) is some(line) and seen.is_stale(line) {
    fail Refusal.unseen_proposal
  }
}

pub fn answer(telescope: Telescope, query: Query) -> Text {
  match query {
    :help => reply(protocol.manual.map(((form, use)) => "{form.pad_end(36)}{use}"), "help")
    :show(name) => {
      group = telescope.group(name)
      reply(
        settings(group) + placement(group, telescope.nodes) + choices(telescope, group),
        summary(group),
      )
    }
    :groups => {
      lines = telescope.groups.map(group => "{summary(group)} owner {group.owner}")
      reply(lines, "groups {lines.size}")
    }
    :dishes => {
      free = List
        .filled_by(telescope.dish_count, dish => Dish(dish))
        .filter(dish => not telescope.groups.any(group => group.dishes.has(dish)))
      reply([], "free {dishes_text(free)}")
    }
    :nodes => {
      lines = List.filled_by(telescope.nodes.size, at => node_line(telescope, at))
      reply(lines, "nodes {lines.size}")
    }
  }
}

// What an operator could accept or restore. Each line is under the name of its group.
pub data Pending { proposals: Map<Text, Text> = Map(), restorable: Map<Text, Text> = Map() }

pub fn pending_for(telescope: Telescope, operator: Str) -> Pending {
  var proposals = Map<Text, Text>()
  for group in telescope.groups {
    if group.owner == operator and proposal_line(group) is some(line) {
      proposals[group.name] = line
    }
  }

  Pending { proposals, restorable: restorable_lines(telescope, group => group.owner == operator) }
}

// What to send a session to bring it up to date, given what it was last told.
pub fn notices(told: Pending, pending: Pending) -> Text {
  updates(told.proposals, pending.proposals, name => "settled {name}")
    + updates(told.restorable, pending.restorable, name => "restorable {name} none")
}

fn updates(told: Map<Text, Text>, lines: Map<Text, Text>, gone: fn(Str) -> Text) -> Text {
  var text = ""
  for name, _ in told {
    if not lines.has(name) { text.add("NOTICE {gone(name)}\n") }
  }

  for name, line in lines {
    if told.get(name) != line { text.add("NOTICE {line}\n") }
  }

  text
}

fn node_line(telescope: Telescope, at: Size) -> Text {
  node = telescope.nodes[at]
  processing = "{total_held(telescope.groups, at, :processing)}/{node.processing}"
  network = "{total_held(telescope.groups, at, :network)}/{node.network}"
  "{node.name} {health(node.is_working)} processing {processing} network {network}"
}

fn health(is_working: Bool) -> Str {
  if is_working { "working" } else { "failed" }
}

fn summary(group: Group) -> Text {
  dishes = dishes_text(group.dishes.keys())
  var text = "{group.name} {group.stage().name} dishes {dishes} channels {group.channels.size()}"
  if group.dropped_size() > 0 { text.add(" dropped {group.dropped_size()}") }
  if group.has_proposal() { text.add(" degraded") }
  text
}

// What the group's owner could accept or restore.
fn choices(telescope: Telescope, group: Group) -> List<Text> {
  proposal_lines([group]) + restorable_lines(telescope, other => other.name == group.name).values()
}

fn all_choices(telescope: Telescope) -> List<Text> {
  proposal_lines(telescope.groups) + restorable_lines(telescope, _ => true).values()
}

fn proposal_lines(all: [Group]) -> List<Text> { all.filter_map(group => proposal_line(group)) }

fn proposal_line(group: Group) -> Text? {
  allocation = try group.allocation
  proposal = try allocation.proposal
  dropped = coverage.blocks(group.channels, proposal).filter(block => block.node is none)
  listed = spans.describe(dropped.map(block => block.channels))
  "proposal {group.name} keep {proposal.size()} of {group.channels.size()} drop {listed}"
}

// The lines of the wanted groups that have one, by name, with the oldest first.
fn restorable_lines(telescope: Telescope, is_wanted: fn(Group) -> Bool) -> Map<Text, Text> {
  var lines = Map<Text, Text>()

  // It's slow to add up the room, and every session asks after every change.
  if not telescope.groups.any(group => is_wanted(group) and group.dropped_size() > 0) {
    return lines
  }

  for at, restorable in telescope.restorable() {
    group = telescope.groups[at]
    if is_wanted(group) and restorable is some(count) {
      counts = "{count} of {group.dropped_size()}"
      listed = first_dropped_text(group, count)
      lines[group.name] = "restorable {group.name} {counts} channels {listed}"
    }
  }

  lines
}

fn settings(group: Group) -> List<Text> {
  var lines: List<Text> = ["owner {group.owner}", "pairs {load.pair_count(group.dishes.size)}"]
  if group.averaging is some(ms) { lines.push("averaging {ms}ms") }
  if group.channel_load() is some(each) {
    lines.push("load per channel processing {each.processing} network {each.network}")
  }

  for band in group.channels.bands { lines.push("band {band.channels.text()} rank {band.rank}") }
  lines
}

fn placement(group: Group, nodes: [Node]) -> List<Text> {
  allocation = group.allocation else return []
  lines = plan_lines("plan", group, allocation.plan, nodes)
  proposal = allocation.proposal else return lines
  lines + plan_lines("proposed", group, proposal, nodes)
}

fn plan_lines(label: Str, group: Group, plan: Plan, nodes: [Node]) -> List<Text> {
  coverage.blocks(group.channels, plan).map(block => {
    place = match block.node {
      some(at) if nodes[at].is_working => "on {nodes[at].name}"
      some(at) => "lost on {nodes[at].name}"
      none => "dropped"
    }

    "{label} {block.channels.text()} rank {block.rank} {place}"
  })
}

fn first_dropped_text(group: Group, count: RestoreCount) -> Text {
  allocation = group.allocation else panic("a group with dropped channels is configured")
  spans.describe(coverage.first_dropped(group.channels, allocation.plan, count))
}

fn dishes_text(dishes: [Dish]) -> Text {
  spans.describe(dishes.map(dish => Span { first: dish, end: dish + 1 }))
}

// The details are indented, so a client can tell them from the line that ends the reply.
fn reply(details: [Text], outcome: Str) -> Text {
  var text = ""
  for line in details { text.add("  {line}\n") }
  text + "OK {outcome}\n"
}
