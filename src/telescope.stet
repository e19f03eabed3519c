// The whole telescope, and the rules that span its parts.
import bytes { Bytes }
import ./nodes { max_nodes, Node }
import ./refusal { Refusal }

pub type Telescope { pub readonly nodes: List<Node> = [] }
  claim @nodes.size <= max_nodes

pub Telescope is Bytes

pub fn Telescope.new() -> Telescope { Telescope {} }

// Adds a node, or changes the limits of the one with that name.
pub fn Telescope.set_node(edit self, take node: Node) {
  if @nodes.find_where(each => each.name == node.name) is some(at) {
    @nodes[at] = node
  } else {
    if @nodes.size == max_nodes { fail Refusal.full("nodes") }
    @nodes.push(node)
  }
}
