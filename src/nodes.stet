// A compute node, and how many channels fit on it.
import ./load { ChannelLoad, Resource }
import ./names { Name }

pub const max_nodes = 256
pub const max_capacity = 1_000_000_000_000

pub type Capacity = Int where 1 <= it <= max_capacity

// How many channels a node can take, which may be more than any group has.
pub type Room = Int where 0 <= it <= max_capacity

pub data Node {
  name: Name,
  processing: Capacity,  // How many pairs of dishes it can correlate, added up over its channels.
  network: Capacity,     // How many bytes it can send in a second.
  is_working: Bool = true,
}

pub fn Node.limit(self, resource: Resource) -> Capacity {
  match resource {
    :processing => @processing
    :network => @network
  }
}

// An amount of room on one node, such as what's spare there, or what a group holds or needs. A list
// of these has one for each node. Room on a node that has failed carries no channels.
pub data Amount {
  processing: Int where 0 <= it <= max_capacity,
  network: Int where 0 <= it <= max_capacity,
  is_working: Bool,
}

pub fn Amount.new(is_working: Bool, of: fn(Resource) -> Int) -> Amount {
  Amount { processing: of(:processing), network: of(:network), is_working }
}

pub fn Amount.of(self, resource: Resource) -> Size {
  match resource {
    :processing => @processing
    :network => @network
  }
}

pub spec fn Amount.allows(self, count: Int, each: ChannelLoad) -> Bool {
  count * each.processing <= @processing and count * each.network <= @network
}

pub spec fn Amount.carries(self, count: Int, each: ChannelLoad) -> Bool {
  count == 0 or (@is_working and @allows(count, each))
}

pub fn Amount.has_room(self, each: ChannelLoad) -> Bool {
  each.processing <= @processing and each.network <= @network
}

pub fn Amount.room(self, each: ChannelLoad) -> Room {
  claim if @is_working {
    every count: Size { @allows(count, each) == (count <= result) }
  } else {
    result == 0
  }

  if not @is_working { return 0 }
  min(@processing / each.processing, @network / each.network)
}

// What's left once it carries `count` more channels.
pub fn Amount.less(self, count: Int, each: ChannelLoad) -> Amount {
  Amount(@is_working, resource => @of(resource) - count * each.cost(resource))
}

pub spec fn Amount.is_within(self, other: Amount) -> Bool {
  @processing <= other.processing and @network <= other.network and @is_working == other.is_working
}

pub spec fn is_within(room: [Amount], others: [Amount]) -> Bool {
  room.size == others.size and every node, amount in room { amount.is_within(others[node]) }
}

// How many channels all of the nodes can take.
pub fn total_room(room: [Amount], each: ChannelLoad) -> i128 {
  room.sum(amount => i128(amount.room(each)))
}

// The room of the two together, node by node.
pub fn combined(one: [Amount], other: [Amount]) -> List<Amount> {
  require one.size == other.size

  List.filled_by(one.size, node => {
    is_working = one[node].is_working and other[node].is_working
    Amount(is_working, resource => one[node].of(resource) + other[node].of(resource))
  })
}

// What's left of some room once a part of it is taken, node by node.
pub fn without(room: [Amount], part: [Amount]) -> List<Amount> {
  require room.size == part.size

  List.filled_by(room.size, node => {
    Amount(room[node].is_working, resource => room[node].of(resource) - part[node].of(resource))
  })
}

// The room that's in both, node by node.
pub fn lesser(one: [Amount], other: [Amount]) -> List<Amount> {
  require one.size == other.size

  List.filled_by(one.size, node => {
    is_working = one[node].is_working and other[node].is_working
    Amount(is_working, resource => min(one[node].of(resource), other[node].of(resource)))
  })
}

pub spec fn working_in(room: [Amount]) -> [Bool] { room.map(amount => amount.is_working) }
