// Carries out requests, and words their replies. Nothing here waits or uses a port.
import ./protocol { Command, Query }
import ./telescope { Telescope }

pub fn run(edit telescope: Telescope, command: Command) -> Text {
  match command {
    :set_node(node) => {
      telescope.set_node(node)
      reply([], "node {node.name}")
    }
  }
}

pub fn answer(telescope: Telescope, query: Query) -> Text {
  match query {
    :help => reply(protocol.manual.map(((form, use)) => "{form.pad_end(36)}{use}"), "help")
    :nodes => {
      lines = telescope.nodes.map(node => {
        "{node.name} processing {node.processing} network {node.network}"
      })

      reply(lines, "nodes {lines.size}")
    }
  }
}

// The details are indented, so a client can tell them from the line that ends the reply.
fn reply(details: [Text], summary: Str) -> Text {
  var text = ""
  for line in details { text.add("  {line}\n") }
  text + "OK {summary}\n"
}
