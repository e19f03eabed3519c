// A compute node.
import ./names { Name }

pub const max_nodes = 256
pub const max_capacity = 1_000_000_000_000

pub type Capacity = Int where 1 <= it <= max_capacity

pub data Node {
  name: Name,
  processing: Capacity,  // How many pairs of dishes it can correlate, added up over its channels.
  network: Capacity,     // How many bytes it can send in a second.
}
