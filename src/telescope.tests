// Runs random commands, and checks the rules in NOTES.md channel by channel. It goes only by what
// the console prints, and does its own arithmetic.
import ./helpers { add_group, after, send }
import ./protocol

const channels_chosen = 8  // Every group that's set up here has this many.

type Team = a | b | c
type Host = x | y | z
type Small = Int where 0 <= it <= 9
type Verb = configure | deconfigure | scan | stop | propose | restore

type Step =
  | plain(Team, Verb)
  | set_up(Team, first_dish: Small, ranks: [Small; 3], seconds: Small)
  | accept(Team)
  | restore(Team, count: Small)
  | rank(Team, one: Ranking, other: Ranking?)
  | break_down(Host)
  | recover(Host)
  | resize(Host, processing: Small, network: Small)

data Ranking { first: Small, more: Int where 0 <= it <= 3, rank: Int where 1 <= it <= 4 }
data Place { channel: Int, rank: Int, node: Text?, is_lost: Bool }
data Cost { processing: Int, network: Int }

data View {
  text: Text,  // All that `show` says, apart from the next line.
  restorable: Text?,
  dishes: List<Int>,
  cost: Cost,
  plan: List<Place>,
  proposed: List<Place>,
}

// ## Reading the console, and working out the room

fn number(word: Str) -> Int { word.to_int() else panic("not a number: {word}") }

fn numbers(ranges: Str) -> List<Int> {
  var all = List<Int>()
  for range in ranges.split(',') {
    if range == "none" { continue }
    (first, last) = range.cut('-')
    for each in number(first)..=number(last else first) { all.push(each) }
  }

  all
}

fn places(text: Str, label: Str) -> List<Place> {
  var all = List<Place>()
  for line in text.lines() {
    words = line.words().list()
    if words[0] != label { continue }
    node: Text? = if line.contains(" on ") { words[words.size - 1] } else { none }
    for channel in numbers(words[1]) {
      all.push(Place { channel, rank: number(words[3]), node, is_lost: line.contains(" lost ") })
    }
  }

  all
}

fn word_after(text: Str, label: Str) -> Text {
  words = text.words().list()
  words[(words.find(label) else panic("no {label}")) + 1]
}

fn view(edit telescope: Telescope, team: Team) -> View {
  shown = send(edit telescope, "show {team.name}")
  text = shown.lines().filter(line => not line.starts_with("  restorable")).join("\n")
  restorable =
    shown.lines().first_where(line => line.starts_with("  restorable")).map(line => "{line}")
  dishes = numbers(word_after(text, "dishes"))
  pairs = dishes.sum(one => dishes.count(other => other > one))
  ms = number(word_after(text, "averaging").trim_suffix("ms"))
  cost = Cost { processing: pairs, network: (pairs * 32_000 + ms - 1) / ms }
  (plan, proposed) = (places(text, "plan"), places(text, "proposed"))
  View { text, restorable, dishes, cost, plan, proposed }
}

fn views(edit telescope: Telescope) -> List<View> {
  var all = List<View>()
  for team in Team.all { all.push(view(edit telescope, team)) }
  all
}

fn on(list: [Place], node: Str) -> Int { list.count(place => place.node == node) }

fn kept(list: [Place]) -> Int { list.count(place => place.node is not none) }

// How many channels a proposal should keep if it has room: all up to the last that the plan has.
fn wanted(group: View) -> Int {
  order = group.plan.sorted_by(place => (place.rank, place.channel))
  order.find_last_where(place => place.node is not none).map(last => last + 1) else 0
}

fn is_scanning(group: View) -> Bool { group.text.contains(" scanning ") }

fn room_for(team: Team, all: [View], nodes: Str) -> Int {
  rooms_for(team, all, nodes).values().sum()
}

// What no group holds of each working node.
fn spare_room(all: [View], nodes: Str) -> Map<Text, Cost> {
  expect no_node_is_over_a_limit(all, nodes)
  Map.of(unheld(all, nodes).filter(node => node.is_working), node => (node.name, node.free))
}

fn no_node_is_over_a_limit(all: [View], nodes: Str) -> Bool {
  unheld(all, nodes).all(node => node.free.processing >= 0 and node.free.network >= 0)
}

data Unheld { name: Text, is_working: Bool, free: Cost }

fn unheld(all: [View], nodes: Str) -> List<Unheld> {
  var listed = List<Unheld>()
  for line in nodes.lines() {
    [name, health, "processing", processing, "network", network] =
      line.words().list()[..] else continue
    var free = Cost {
      processing: number(processing.cut('/').1 else ""),
      network: number(network.cut('/').1 else ""),
    }

    for group in all {
      free.processing -= held_on(group, name) * group.cost.processing
      free.network -= held_on(group, name) * group.cost.network
    }

    listed.push(Unheld { name, is_working: health == "working", free })
  }

  listed
}

fn held_on(group: View, node: Str) -> Int { max(on(group.plan, node), on(group.proposed, node)) }

fn Cost.room_for(self, each: Cost) -> Int {
  min(@processing / each.processing, @network / each.network)
}

// How many of one group's channels each working node could take, beside all that the others hold.
fn rooms_for(team: Team, all: [View], nodes: Str) -> Map<Text, Int> {
  group = all[Int(team)]
  var rooms = Map<Text, Int>()
  for name, free in spare_room(all, nodes) {
    if group.cost.processing > 0 {
      rooms[name] = held_on(group, name) + free.room_for(group.cost)
    }
  }

  rooms
}

// The groups, with no proposals for those that aren't scanning, apart from the oldest `spared`.
fn withdrawn(all: [View], spared: Int) -> List<View> {
  List.filled_by(all.size, at => {
    if at < spared or is_scanning(all[at]) { all[at] } else { View { ..all[at], proposed: [] } }
  })
}

// ## Who gets the room

// After a node fails, a group with nothing on it has lost room only if a scan couldn't have kept as
// much from the spare room and the proposals of newer groups. This knows that of a lone scan.
fn check_who_lost(failed: Str, before: [View], now: [View], nodes: Str) {
  [scan] = Team.all.filter(team => is_scanning(now[Int(team)]))[..] else return
  for at, was in before {
    is_hit = on(was.plan, failed) + on(was.proposed, failed) > 0
    if not is_hit and kept(now[at].proposed) < kept(was.proposed) {
      expect room_for(scan, withdrawn(before, at + 1), nodes) < kept(now[Int(scan)].proposed)
    }
  }
}

// Whether its proposal drops any channel for lack of room.
fn is_short(group: View) -> Bool {
  not group.proposed.is_empty() and kept(group.proposed) < wanted(group)
}

// Scans first, and then the oldest.
fn in_turn(all: [View]) -> List<Team> {
  Team.all.sorted_by(team => not is_scanning(all[Int(team)]))
}

// The first proposal in line that dropped channels gets all that it can use of the room that a node
// adds. One that dropped none gets only what's no use to those that still do, unless it's a scan
// that moved there to make way for a group that's ahead of them.
fn check_who_gained(node: Str, before: [View], now: [View], nodes: Str) {
  waiting = in_turn(now).filter(team => is_short(before[Int(team)]))
  if waiting.first() is some(team) and not now[Int(team)].proposed.is_empty() {
    group = now[Int(team)]
    expect kept(group.proposed) >= min(wanted(group), room_for(team, before, nodes))
  }

  // A group that a scan took room from has had to wait in line too.
  if waiting.any(team => is_scanning(now[Int(team)])) and not now.all(is_scanning) { return }
  line = nodes.lines().first_where(each => each.starts_with("  {node} ")) else panic("no {node}")
  for ahead, team in waiting {
    unmoved = List.filled_by(now.size, at => {
      has_moved_in = has_moved_onto(node, before[at], now[at])
      has_made_way = is_scanning(now[at])
        and waiting[..ahead].any(other => took_over(Int(other), at, before, now))
      if has_moved_in and not is_short(before[at]) and not has_made_way {
        before[at]
      } else {
        now[at]
      }
    })

    if is_short(now[Int(team)]) and rooms_for(team, unmoved, line).get(node) is some(room) {
      expect room == on(now[Int(team)].proposed, node)
    }
  }
}

// Whether one group's proposal has more on a node where another's has less.
fn took_over(one: Int, other: Int, before: [View], now: [View]) -> Bool {
  now[one].proposed.filter_map(place => copy place.node).any(node => {
    has_moved_onto(node, before[one], now[one]) and has_moved_onto(node, now[other], before[other])
  })
}

fn has_moved_onto(node: Str, was: View, group: View) -> Bool {
  on(group.proposed, node) > on(was.proposed, node)
}

// A node's limits are refused just if the plans don't fit them. Otherwise each proposal loses only
// what won't fit there beside those that are ahead of it in line, or what a scan then takes.
fn check_limits(line: Str, reply: Str, before: [View], now: [View], nodes: Str) {
  [_, node, processing, network] = line.words().list()[..] else panic("no limits in {line}")
  var left = Cost {
    processing: number(processing) - before.sum(was => on(was.plan, node) * was.cost.processing),
    network: number(network) - before.sum(was => on(was.plan, node) * was.cost.network),
  }

  expect reply.starts_with("ERR node-in-use") == (left.processing < 0 or left.network < 0)
  if reply.starts_with("ERR") { return }
  var has_scan_waited = false, has_any_lost = false
  for team in in_turn(before).filter(team => not before[Int(team)].proposed.is_empty()) {
    was = before[Int(team)]
    held = max(on(was.proposed, node) - on(was.plan, node), 0)
    fitting = min(held, left.room_for(was.cost))
    left.processing -= fitting * was.cost.processing
    left.network -= fitting * was.cost.network
    expect kept(now[Int(team)].proposed) >= kept(was.proposed) - (held - fitting)
      or (has_scan_waited and not is_scanning(was))
    if fitting < held { has_any_lost = true }
    if is_scanning(was) and (fitting < held or is_short(was)) { has_scan_waited = true }
  }

  if not has_any_lost { check_who_gained(node, before, now, nodes) }
}

// No group that isn't scanning drops a channel that it could keep, if the channels that a scan has
// just placed were moved into the spare room.
fn check_scan_left_room(was: View, scan: View, now: [View], nodes: Str) {
  spare = spare_room(now, nodes)
  for node, free in spare {
    elsewhere = spare.values().sum(each => each.room_for(scan.cost)) - free.room_for(scan.cost)
    moved = min(held_on(scan, node) - on(was.plan, node), elsewhere)
    freed = Cost {
      processing: free.processing + moved * scan.cost.processing,
      network: free.network + moved * scan.cost.network,
    }

    for other in now.filter(group => is_short(group) and not is_scanning(group)) {
      expect freed.room_for(other.cost) == 0
    }
  }
}

// ## Restoring and ranks

// The group's dropped channels, with the first to come back first.
fn dropped_channels(group: View) -> List<Int> {
  group.plan
    .filter(place => place.node is none)
    .sorted_by(place => (place.rank, place.channel))
    .map(place => place.channel)
}

// How many channels a group with no proposal has room to add.
fn room_to_add(team: Team, all: [View], nodes: Str) -> Int {
  group = all[Int(team)]
  spared = if is_scanning(group) { 0 } else { all.size }
  room_for(team, withdrawn(all, spared), nodes) - kept(group.plan)
}

fn check_restorable(team: Team, all: [View], nodes: Str) {
  group = all[Int(team)]
  dropped = dropped_channels(group)
  count = if group.proposed.is_empty() {
    min(dropped.size, room_to_add(team, all, nodes))
  } else {
    0
  }

  expect (group.restorable is none) == (count == 0)
  line = group.restorable else return
  expect line.starts_with("  restorable {team.name} {count} of {dropped.size} channels ")
  expect numbers(word_after(line, "channels")) == dropped[..count].sorted()
}

// How a restore's refusal should begin, if it has one.
fn refusal_of_restore(team: Team, asked: Int?, all: [View], nodes: Str) -> Text? {
  group = all[Int(team)]
  if group.plan.is_empty() { return "ERR wrong-stage" }
  if not group.proposed.is_empty() { return "ERR degraded" }
  dropped = dropped_channels(group).size
  if dropped == 0 or dropped < (asked else 0) { return "ERR not-dropped" }
  room = room_to_add(team, all, nodes)
  if room == 0 or room < (asked else 0) {
    return "ERR no-room only {room} of the {asked else dropped} channels fit"
  }

  none
}

fn check_restore(team: Team, asked: Int?, reply: Str, before: [View], now: [View], nodes: Str) {
  if refusal_of_restore(team, asked, before, nodes) is some(refusal) {
    expect reply.starts_with(refusal)
    return
  }

  (was, group) = (before[Int(team)], now[Int(team)])
  restored = numbers(word_after(reply, "restored"))
  match asked {
    some(count) => expect restored == dropped_channels(was)[..count].sorted()
    none => {
      expect restored == numbers(word_after(was.restorable else "", "channels"))
      expect group.restorable is none
    }
  }

  expect is_scanning(group) == is_scanning(was) and group.proposed.is_empty()
  for at, place in group.plan {
    if restored.has(place.channel) {
      expect place.node is not none and not place.is_lost
    } else {
      expect place == was.plan[at]
    }
  }

  // The spare room is shared in proportion, or else all used, unless it's left to another proposal.
  spare = room_for(team, before, nodes) - kept(was.plan)
  for node, room in rooms_for(team, before, nodes) {
    (added, left) = (on(group.plan, node) - on(was.plan, node), room - on(was.plan, node))
    if restored.size <= spare {
      expect (added * spare - restored.size * left).abs() < spare
    } else {
      expect added >= left
        or Team.all.any(other => has_moved_onto(node, before[Int(other)], now[Int(other)]))
    }
  }

  // A group loses room only if the spare room and the proposals of newer groups weren't enough.
  for at, other in before {
    if at != Int(team) and now[at].text != other.text {
      expect is_scanning(was) and not is_scanning(other) and restored.size > spare
      expect kept(now[at].proposed) >= kept(other.proposed)
        or room_for(team, withdrawn(before, at + 1), nodes) < kept(group.plan)
    }
  }
}

// Each channel that a line of `rank` names, and its new rank.
fn ranks_in(line: Str) -> List<(Int, Int)> {
  line.words().list()[2..].flat_map(band => {
    (range, rank) = band.cut(':')
    numbers(range).map(channel => (channel, number(rank else "1")))
  })
}

fn homes(list: [Place]) -> Map<Int, Text?> {
  Map.of(list, place => (place.channel, copy place.node))
}

fn check_rank(line: Str, reply: Str, was: View, group: View) {
  var ranks = Map.of(places(was.text, "band"), place => (place.channel, place.rank))
  named = ranks_in(line)
  if Map.of_pairs(named).size < named.size {
    expect reply.starts_with("ERR overlap")
    return
  }

  if named.map(each => each.0).filter(channel => not ranks.has(channel)).min() is some(missing) {
    expect reply == "ERR not-chosen channel {missing} is not in this group"
    return
  }

  // The last line gives the stage, and how many channels are chosen and dropped.
  expect reply.lines().last() == was.text.lines().last()
  for (channel, rank) in named { ranks[channel] = rank }
  expect Map.of(places(group.text, "band"), place => (place.channel, place.rank)) == ranks
  expect group.text.count("  band ")
    == ranks.count((channel, rank) => ranks.get(channel - 1) != rank)
  expect homes(group.plan) == homes(was.plan)
  expect group.proposed.is_empty() == was.proposed.is_empty()
}

// Each dropped channel, paired with each kept one that should have gone before it.
fn passed_over(list: [Place]) -> Set<(Int, Int)> {
  var pairs = Set<(Int, Int)>()
  for dropped in list.filter(place => place.node is none) {
    for other in list.filter(place => place.node is not none) {
      if (other.rank, other.channel) > (dropped.rank, dropped.channel) {
        pairs.add((dropped.channel, other.channel))
      }
    }
  }

  pairs
}

// All that `show` says of a group, apart from its proposal and what's restorable.
fn without_proposal(group: View) -> List<Text> {
  group.text.lines().filter(line => not line.starts_with("  propos")).map(line => "{line}")
}

// ## The rules that every command keeps
//
// A failure shows just the `expect` that broke, so each of these is a function with the rule's
// name.

// A line, its reply, and what the console showed of the groups and the nodes before and after it.
data Exchange {
  line: Text,
  reply: Text,
  before: List<View>,
  now: List<View>,
  nodes_before: Text,
  nodes: Text,
}

fn Exchange.verb(self) -> Str { @line.words().list()[0] }

fn Exchange.subject(self) -> Str { @line.words().list()[1] }

fn Exchange.is_refused(self) -> Bool { @reply.starts_with("ERR") }

fn Exchange.is_about_a_node(self) -> Bool { @verb() is "node" | "fail" | "recover" }

// Whether the line names this group, and has one of these verbs.
fn Exchange.asks(self, team: Team, verbs: [Str]) -> Bool {
  @subject() == team.name and verbs.has(@verb())
}

fn no_dish_is_in_two_groups(all: [View]) -> Bool {
  dishes = all.flat_map(group => copy group.dishes)
  Set.of(dishes).size == dishes.size
}

fn lists_each_chosen_channel_once(group: View) -> Bool {
  chosen = places(group.text, "band").map(place => (place.channel, place.rank)).sorted()
  [group.plan, group.proposed].all(list => {
    list.is_empty() or list.map(place => (place.channel, place.rank)).sorted() == chosen
  })
}

fn proposes_the_best_channels(group: View) -> Bool { passed_over(group.proposed).is_empty() }

fn has_a_proposal_just_if_channels_are_lost(group: View) -> Bool {
  group.plan.any(place => place.is_lost) == not group.proposed.is_empty()
}

fn proposes_only_working_nodes(group: View) -> Bool {
  not group.proposed.any(place => place.is_lost)
}

fn proposes_to_move_only_lost_channels(group: View) -> Bool {
  every at, place in group.proposed {
    was = group.plan[at]
    place.node is none or was.node is none or was.is_lost or place.node == was.node
  }
}

fn Exchange.proposes_all_that_fits(self, team: Team) -> Bool {
  group = @now[Int(team)]
  if group.proposed.is_empty() { return true }
  room = room_for(team, if is_scanning(group) { withdrawn(@now, 0) } else { @now }, @nodes)
  kept(group.proposed) == min(wanted(group), room)
}

fn Exchange.brings_channels_back_only_if_asked(self, team: Team) -> Bool {
  if @asks(team, ["restore", "configure", "accept"]) { return true }
  (was, group) = (@before[Int(team)], @now[Int(team)])
  stay_dropped = Set.of(dropped_channels(group)).has_all(Set.of(dropped_channels(was)))
  (stay_dropped or group.plan.is_empty()) and kept(group.plan) <= kept(was.plan)
}

// Only a change of ranks leaves a channel dropped while a worse one is kept.
fn Exchange.drops_the_worst_first(self, team: Team) -> Bool {
  @asks(team, ["rank"])
    or passed_over(@before[Int(team)].plan).has_all(passed_over(@now[Int(team)].plan))
}

fn Exchange.refusal_changes_nothing(self, team: Team) -> Bool {
  not @is_refused() or @now[Int(team)] == @before[Int(team)]
}

fn Exchange.node_leaves_plans_and_scans_alone(self, team: Team) -> Bool {
  if not @is_about_a_node() { return true }
  (was, group) = (@before[Int(team)], @now[Int(team)])
  group.plan.map(place => place.node) == was.plan.map(place => place.node)
    and is_scanning(group) == is_scanning(was)
}

fn Exchange.others_change_only_its_proposal(self, team: Team) -> Bool {
  if @is_about_a_node() or @subject() == team.name { return true }
  without_proposal(@now[Int(team)]) == without_proposal(@before[Int(team)])
}

// Another group's command changes a proposal only to keep more, unless it gives way to a scan.
fn Exchange.others_take_room_only_for_a_scan(self, team: Team) -> Bool {
  if @is_about_a_node() or @subject() == team.name { return true }
  (was, group) = (@before[Int(team)], @now[Int(team)])
  group.text == was.text
    or kept(group.proposed) > kept(was.proposed)
    or (not is_scanning(group) and Team.all.any(other => @is_scan_that_gained(other)))
}

fn Exchange.is_scan_that_gained(self, team: Team) -> Bool {
  (was, group) = (@before[Int(team)], @now[Int(team)])
  is_scanning(group)
    and (kept(group.proposed) > kept(was.proposed) or kept(group.plan) > kept(was.plan))
}

fn Exchange.starts_on_working_nodes(self, team: Team) -> Bool {
  if @is_refused() or not @asks(team, ["scan", "configure"]) { return true }
  plan = @now[Int(team)].plan
  kept(plan) > 0 and not plan.any(place => place.is_lost)
}

fn Exchange.configures_every_channel(self, team: Team) -> Bool {
  @is_refused() or not @asks(team, ["configure"]) or kept(@now[Int(team)].plan) == channels_chosen
}

fn Exchange.says_no_room_only_if_so(self, team: Team) -> Bool {
  if @subject() != team.name or not @reply.starts_with("ERR no-room") { return true }
  room_for(team, @now, @nodes) < channels_chosen
}

fn Exchange.accepts_what_was_proposed(self, team: Team) -> Bool {
  (was, group) = (@before[Int(team)], @now[Int(team)])
  if not @asks(team, ["accept"]) or was.proposed.is_empty() { return true }
  lead = group.restorable.map(restorable => "{restorable}\n") else ""
  @reply.starts_with("{lead}OK")
    and kept(group.plan) == kept(was.proposed)
    and (group.plan.is_empty() or group.plan == was.proposed)
}

// This leaves out new ranks that give a proposal more or fewer channels to keep.
fn Exchange.ranks_leave_the_room_as_it_was(self, team: Team) -> Bool {
  (was, group) = (@before[Int(team)], @now[Int(team)])
  if not @asks(team, ["rank"]) { return true }
  if not was.proposed.is_empty() and wanted(group) != wanted(was) { return true }
  kept(group.proposed) == kept(was.proposed)
    and @nodes == @nodes_before
    and Team.all.all(other => other == team or @now[Int(other)] == @before[Int(other)])
}

// Whether this group is a scan that has just had its proposal or its restored channels put on
// nodes.
fn Exchange.has_placed_scan(self, team: Team) -> Bool {
  (was, group) = (@before[Int(team)], @now[Int(team)])
  has_placed = @is_about_a_node()
    or @asks(team, ["restore", "propose"])
    or (kept(group.proposed) != kept(was.proposed) and not group.proposed.is_empty())
  is_scanning(group) and has_placed and not @is_refused()
}

fn check_group(exchange: Exchange, team: Team) {
  (was, group) = (exchange.before[Int(team)], exchange.now[Int(team)])
  expect lists_each_chosen_channel_once(group)
  expect has_a_proposal_just_if_channels_are_lost(group)
  expect proposes_the_best_channels(group)
  expect proposes_only_working_nodes(group)
  expect proposes_to_move_only_lost_channels(group)
  expect exchange.proposes_all_that_fits(team)
  expect exchange.brings_channels_back_only_if_asked(team)
  expect exchange.drops_the_worst_first(team)
  expect exchange.refusal_changes_nothing(team)
  expect exchange.node_leaves_plans_and_scans_alone(team)
  expect exchange.others_change_only_its_proposal(team)
  expect exchange.others_take_room_only_for_a_scan(team)
  expect exchange.starts_on_working_nodes(team)
  expect exchange.configures_every_channel(team)
  expect exchange.says_no_room_only_if_so(team)
  expect exchange.accepts_what_was_proposed(team)
  expect exchange.ranks_leave_the_room_as_it_was(team)
  check_restorable(team, exchange.now, exchange.nodes)
  if exchange.has_placed_scan(team) {
    check_scan_left_room(was, group, exchange.now, exchange.nodes)
  }
}

// The rules that are about just one verb.
fn check_verb(exchange: Exchange) {
  Exchange { line, reply, before, now, nodes, .. } = exchange
  match (exchange.verb(), Team.from_name(exchange.subject())) {
    ("fail", _) => check_who_lost(exchange.subject(), before, now, nodes)
    ("recover", _) => check_who_gained(exchange.subject(), before, now, nodes)
    ("node", _) => check_limits(line, reply, before, now, nodes)
    ("restore", some(team)) =>
      check_restore(team, line.words().get(2).map(word => number(word)), reply, before, now, nodes)
    ("rank", some(team)) => check_rank(line, reply, before[Int(team)], now[Int(team)])
    else => {}
  }
}

// ## Running commands

fn run_and_check(edit telescope: Telescope, line: Str) {
  (before, nodes_before) = (views(edit telescope), send(edit telescope, "nodes"))
  reply = send(edit telescope, line)
  (now, nodes) = (views(edit telescope), send(edit telescope, "nodes"))
  exchange = Exchange { line, reply, before, now, nodes_before, nodes }

  expect no_dish_is_in_two_groups(exchange.now)
  expect no_node_is_over_a_limit(exchange.now, exchange.nodes)
  check_verb(exchange)
  for team in Team.all { check_group(exchange, team) }
}

fn lines_for(step: Step, all: [View]) -> List<Text> {
  match step {
    :plain(team, verb) => ["{verb.name} {team.name}"]
    :set_up(team, first, ranks, seconds) => [
      "stop {team.name}",
      "deconfigure {team.name}",
      "release {team.name} {word_after(all[Int(team)].text, "dishes")}",
      "claim {team.name} {2 * first}-{2 * first + 1 + first % 2}",
      "channels {team.name} 0-2:{ranks[0] + 1} 3-6:{ranks[1] + 1} 9:{ranks[2] + 1}",
      "average {team.name} {seconds + 1}s",
      "configure {team.name}",
      "scan {team.name}",
    ]
    :accept(team) => ["accept {team.name} {kept(all[Int(team)].proposed)}"]
    :restore(team, count) => ["restore {team.name} {count + 1}"]
    :rank(team, one, other) => {
      bands = [some(one), other].filter_map(band => {
        band.map(it => "{it.first}-{it.first + it.more}:{it.rank}")
      })

      ["rank {team.name} {bands.join(" ")}"]
    }
    :break_down(host) => ["fail {host.name}"]
    :recover(host) => ["recover {host.name}"]
    :resize(host, processing, network) => [
      "node {host.name} {3 * processing + 1} {100 * network + 1}",
    ]
  }
}

fn run_lines(edit telescope: Telescope, lines: [Text]) {
  for line in lines { run_and_check(edit telescope, line) }
}

fn run_steps(edit telescope: Telescope, steps: [Step]) {
  for step in steps {
    run_lines(edit telescope, lines_for(step, views(edit telescope)))
  }
}

test "the rules hold after any commands" (steps: List<Step>) {
  set_time_limit(120s)
  var telescope = after(["node x 9 900", "node y 30 200", "node z 12 400"])
  for team in Team.all {
    for line in ["create {team.name}", "average {team.name} 1s"] { _ = send(edit telescope, line) }
  }

  busy: List<Step> = [:set_up(:a, 0, [2, 0, 1], 0), :set_up(:b, 2, [0, 1, 1], 1)]
  run_steps(edit telescope, busy + steps)
}

test "no line makes the console panic" (words: List<Text>) {
  var telescope = after(["node x 9 900", "create a"])
  for (form, _) in protocol.manual {
    _ = send(edit telescope, "{form.cut(' ').0} a {words.join(" ")}")
  }
}

// Sets a group up with eight channels, and configures it on the nodes that there are so far.
fn add_team(edit telescope: Telescope, team: Team, dishes: Str, ms: Int, should_scan: Bool) {
  add_group(edit telescope, team.name, dishes, "0-3:2 4-7:1", "{ms}ms")
  expect send(edit telescope, "configure {team.name}").starts_with("OK")
  if should_scan {
    expect send(edit telescope, "scan {team.name}").starts_with("OK")
  }
}

// Three groups whose channels cost 1, 3 and 1, on nodes with little to spare.
fn crowded(spare: [Small; 3], stopped: [Bool; 3]) -> Telescope {
  var telescope = Telescope()
  for at, host in Host.all {
    expect send(edit telescope, "node {host.name} {15 + spare[at]} 9999").starts_with("OK")
  }

  for at, dishes in ["0-1", "2-4", "5-6"] {
    add_team(edit telescope, Team.all[at], dishes, 1_000, not stopped[at])
  }

  telescope
}

// The commands above seldom leave several proposals waiting for the same room.
test "the rules hold while proposals compete for room" (
  spare: [Small; 3],
  stopped: [Bool; 3],
  flips: List<Host>,
) {
  set_time_limit(120s)
  var telescope = crowded(spare, stopped), has_failed = [false; 3]
  for host in flips {
    verb = if has_failed[Int(host)] { "recover" } else { "fail" }
    has_failed[Int(host)] = not has_failed[Int(host)]
    run_and_check(edit telescope, "{verb} {host.name}")
  }
}

test "the rules hold when a group accepts after another has acted" (
  spare: [Small; 3],
  stopped: [Bool; 3],
  failed: Host,
  other: Team,
  verb: Verb,
  accepting: Team,
) {
  set_time_limit(120s)
  var telescope = crowded(spare, stopped)
  run_steps(edit telescope, [Step.break_down(failed), :plain(other, verb), :accept(accepting)])
}

// Each group fills a node of its own. It has this many dishes, and this averaging time in ms.
fn on_own_nodes(settings: [(Int, Int)], scanning: [Bool; 3]) -> Telescope {
  var telescope = Telescope()
  for at, team in Team.all {
    (dishes, ms) = settings[at]
    first = settings[..at].sum(earlier => earlier.0)
    node = "node {Host.all[at].name} {4 * dishes * (dishes - 1)} 9999"
    expect send(edit telescope, node).starts_with("OK")
    add_team(edit telescope, team, "{first}-{first + dishes - 1}", ms, scanning[at])
  }

  telescope
}

// Two more nodes are empty. The groups' channels differ in both of their costs, so room that suits
// one may be no use to another.
fn apart(spare: [(Small, Small); 2], scanning: [Bool; 3]) -> Telescope {
  var telescope = on_own_nodes([(2, 1_000), (3, 4_000), (2, 2_000)], scanning)
  for at, (processing, network) in spare {
    line = "node spare{at} {2 * processing + 3} {40 * network + 70}"
    expect send(edit telescope, line).starts_with("OK")
  }

  telescope
}

test "the rules hold when a scan fails after the others' proposals have taken the spare room" (
  spare: [(Small, Small); 2],
  last: Team,
  also_scanning: Team,
  steps: List<Step>,
) {
  set_time_limit(120s)
  var scanning = [false; 3]
  for team in [last, also_scanning] { scanning[Int(team)] = true }
  var telescope = apart(spare, scanning)
  failures = Host.all.sorted_by(host => Int(host) == Int(last)).map(host => Step.break_down(host))
  run_steps(edit telescope, failures + steps)
}

test "the rules hold when a group restores channels while the others' proposals hold room" (
  spare: [(Small, Small); 2],
  restoring: Team,
  scanning: [Bool; 3],
  count: Small,
  steps: List<Step>,
) {
  set_time_limit(120s)
  var telescope = apart([(0, 0), (0, 0)], scanning)
  run_steps(edit telescope, [:break_down(Host.all[Int(restoring)]), :accept(restoring)])
  for at, (processing, network) in spare {
    run_and_check(edit telescope, "node more{at} {2 * processing + 1} {40 * network + 30}")
  }

  failures = Host.all.map(host => Step.break_down(host))
  restores: List<Step> = [:restore(restoring, count % 4), :plain(restoring, :restore)]
  run_steps(edit telescope, failures + restores + steps)
}

test "the rules hold when ranks change around losses, proposals and restores" (
  spare: [Small; 3],
  stopped: [Bool; 3],
  team: Team,
  rankings: [Ranking; 5],
  count: Small,
) {
  set_time_limit(120s)
  var telescope = crowded(spare, stopped)
  steps: List<Step> = [:break_down(:x), :accept(team), :break_down(:y), :accept(team), :recover(:x)]
  for at, step in steps {
    ranking = Ranking { ..rankings[at], first: rankings[at].first % 5 }
    run_steps(edit telescope, [step, :rank(team, ranking, none), :restore(team, count % 3)])
  }
}

// A channel takes 1 of a node's processing and 320 of its network, or 10 and 40, or 3 and 96.
table Kind | dishes: Int | ms: Int {
  fast     | 2           | 100
  wide     | 5           | 8_000
  middling | 3           | 1_000
}

fn unequal(kinds: [Kind; 3], scanning: [Bool; 3]) -> Telescope {
  on_own_nodes(kinds.map(kind => (kind.dishes, kind.ms)), scanning)
}

// A node may have room for many channels of one kind, and for few or none of another.
data Limits { processing: Small, network: Small }

fn node_line(name: Str, limits: Limits) -> Text {
  "node {name} {(limits.processing + 1).pow(2)} {40 * (limits.network + 1).pow(2)}"
}

test "the rules hold when nodes are added or recover while unequal proposals wait" (
  kinds: [Kind; 3],
  scanning: [Bool; 3],
  first: Limits,
  added: [Limits; 2],
  was_failed: Bool,
) {
  set_time_limit(120s)
  var telescope = unequal(kinds, scanning)
  var lines: List<Text> = [node_line("first", first), "fail x", "fail y", "fail z"]
  if was_failed {
    lines = [node_line("added0", added[0]), "fail added0"] + lines + ["recover added0"]
  }

  lines += [node_line("added0", added[0]), node_line("added1", added[1]), "recover x"]
  run_lines(edit telescope, lines)
}

test "the rules hold when the limits change on a node that unequal proposals hold" (
  kinds: [Kind; 3],
  scanning: [Bool; 3],
  other: Limits,
  corrections: [Limits; 2],
  accepting: Team,
) {
  set_time_limit(120s)
  var telescope = unequal(kinds, scanning)
  run_lines(edit telescope, ["node typo 999 99999", node_line("other", other)])
  run_lines(edit telescope, ["fail x", "fail y", "fail z"])
  for limits in corrections {
    run_and_check(edit telescope, node_line("typo", limits))
    run_steps(edit telescope, [:accept(accepting)])
  }
}

test "the rules hold when scans take room from unequal proposals" (
  kinds: [Kind; 3],
  is_b_scanning: Bool,
  spare: [Limits; 3],
  verb: Verb,
) {
  set_time_limit(120s)
  var telescope = unequal(kinds, [true, is_b_scanning, false])
  var lines = List.filled_by(3, at => node_line("spare{at}", spare[at]))
  run_lines(edit telescope, lines + ["fail z", "fail y", "fail x", "{verb.name} b", "propose a"])
}

test "the rules hold when a scan restores from unequal proposals" (
  kinds: [Kind; 3],
  spare: [Limits; 3],
  count: Small,
) {
  set_time_limit(120s)
  var telescope = unequal(kinds, [true, false, false])
  cost = view(edit telescope, :a).cost
  loss: List<Text> = ["node one {cost.processing} {cost.network}", "fail x", "accept a 1"]
  added = List.filled_by(3, at => node_line("spare{at}", spare[at]))
  run_lines(edit telescope, loss + added)
  run_lines(edit telescope, ["fail y", "fail z", "restore a {count + 1}", "restore a"])
}
