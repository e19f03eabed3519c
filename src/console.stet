// Carries out requests, and words their replies. Nothing here waits or uses a port.
import ./coverage
import ./groups { Dish, Group }
import ./load
import ./nodes { Node }
import ./plans { Plan }
import ./protocol { Command, Query }
import ./spans { Span }
import ./telescope { network_used, processing_used, Telescope }

pub fn run(edit telescope: Telescope, operator: Str, command: Command) -> Text {
  match command {
    :create(name) => {
      telescope.create_group(operator, name)
      reply([], summary(telescope.group(name)))
    }
    :act(name, action) => {
      telescope.act(operator, name, action)
      reply([], summary(telescope.group(name)))
    }
    :remove(name) => {
      telescope.remove_group(operator, name)
      reply([], "{name} removed")
    }
    :set_dish_count(count) => {
      telescope.set_dish_count(count)
      reply([], "array {count}")
    }
    :set_node(node) => {
      telescope.set_node(node)
      reply([], "node {node.name}")
    }
  }
}

pub fn answer(telescope: Telescope, query: Query) -> Text {
  match query {
    :help => reply(protocol.manual.map(((form, use)) => "{form.pad_end(36)}{use}"), "help")
    :show(name) => {
      group = telescope.group(name)
      reply(settings(group) + placement(group, telescope.nodes), summary(group))
    }
    :groups => {
      lines = telescope.groups.map(group => "{summary(group)} owner {group.owner}")
      reply(lines, "groups {lines.size}")
    }
    :dishes => {
      free = List
        .filled_by(telescope.dish_count, dish => Dish(dish))
        .filter(dish => not telescope.groups.any(group => group.dishes.has(dish)))
      reply([], "free {dishes_text(free)}")
    }
    :nodes => {
      lines = List.filled_by(telescope.nodes.size, at => node_line(telescope, at))
      reply(lines, "nodes {lines.size}")
    }
  }
}

fn node_line(telescope: Telescope, at: Size) -> Text {
  node = telescope.nodes[at]
  processing = "{processing_used(telescope.groups, at)}/{node.processing}"
  network = "{network_used(telescope.groups, at)}/{node.network}"
  "{node.name} processing {processing} network {network}"
}

fn summary(group: Group) -> Text {
  dishes = dishes_text(group.dishes.keys())
  "{group.name} {group.stage().name} dishes {dishes} channels {group.channels.size()}"
}

fn settings(group: Group) -> List<Text> {
  var lines: List<Text> = ["owner {group.owner}", "pairs {load.pair_count(group.dishes.size)}"]
  if group.averaging is some(ms) { lines.push("averaging {ms}ms") }
  if group.channel_load() is some(each) {
    lines.push("load per channel processing {each.processing} network {each.network}")
  }

  for band in group.channels.bands { lines.push("band {band.channels.text()} rank {band.rank}") }
  lines
}

fn placement(group: Group, nodes: [Node]) -> List<Text> {
  allocation = group.allocation else return []
  plan_lines("plan", group, allocation.plan, nodes)
}

fn plan_lines(label: Str, group: Group, plan: Plan, nodes: [Node]) -> List<Text> {
  coverage.blocks(group.channels, plan).map(block => {
    place = if block.node is some(at) { "on {nodes[at].name}" } else { "dropped" }
    "{label} {block.channels.text()} rank {block.rank} {place}"
  })
}

fn dishes_text(dishes: [Dish]) -> Text {
  spans.describe(dishes.map(dish => Span { first: dish, end: dish + 1 }))
}

// The details are indented, so a client can tell them from the line that ends the reply.
fn reply(details: [Text], outcome: Str) -> Text {
  var text = ""
  for line in details { text.add("  {line}\n") }
  text + "OK {outcome}\n"
}
