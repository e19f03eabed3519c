// What one frequency channel costs a compute node.
import ./groups { DishCount, max_dishes }

pub const max_averaging_ms = 3_600_000

// At the end of each averaging time, a pair sends four polarization products, each of which is a
// complex number of 8 bytes.
const bytes_per_pair = 32
const max_pairs = max_dishes * (max_dishes - 1) / 2

pub type AveragingMs = Int where 1 <= it <= max_averaging_ms

// The two things that a node has a limit on.
pub type Resource = processing | network

// The units are those of a Node.
pub data ChannelLoad {
  processing: Int where 1 <= it <= max_pairs,
  network: Int where 1 <= it <= max_pairs * bytes_per_pair * 1_000,
}

pub fn ChannelLoad.cost(self, resource: Resource) -> Size {
  match resource {
    :processing => @processing
    :network => @network
  }
}

pub fn pair_count(dishes: DishCount) -> Int {
  claim 2 * result == dishes * (dishes - 1)

  dishes * (dishes - 1) / 2
}

pub fn per_channel(dishes: DishCount, averaging: AveragingMs) -> ChannelLoad {
  require dishes >= 2
  claim 2 * result.processing == dishes * (dishes - 1)

  // The traffic is never underestimated, and is over by less than a byte a second.
  claim (result.network - 1) * averaging < result.processing * 32_000 <= result.network * averaging

  pairs = pair_count(dishes)
  ChannelLoad { processing: pairs, network: (pairs * bytes_per_pair * 1_000).ceil_div(averaging) }
}

expect per_channel(2, 1_000) == ChannelLoad { processing: 1, network: 32 }
expect per_channel(64, 8_000) == ChannelLoad { processing: 2_016, network: 8_064 }
expect per_channel(2, max_averaging_ms).network == 1
expect per_channel(256, 1).network == 1_044_480_000
