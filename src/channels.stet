// The frequency channels that an operator chose, and how they're ranked.
import bytes { Bytes }
import ./refusal { Refusal }
import ./spans { Span }

pub const channel_count = 65_536
pub const max_bands = 256
pub const lowest_rank = 999

pub type Rank = Int where 1 <= it <= lowest_rank  // Rank 1 matters most.

pub data Band { channels: Span, rank: Rank }

pub type Selection { pub readonly bands: List<Band> = [] }
  claim @bands.size <= max_bands

  // The bands that matter most come first, and no channel is in two of them.
  // allow(slow-guard): there are at most 256 bands
  claim every j in 0..@bands.size {
    every i in 0..j {
      @bands[i].rank <= @bands[j].rank and not @bands[i].channels.overlaps(@bands[j].channels)
    }
  }

pub Selection is Bytes

pub fn Selection.empty() -> Selection { Selection {} }

pub fn Selection.of_bands(chosen: [Band]) -> Selection {
  claim if succeeds { is_permutation(result.bands, chosen) }

  if chosen.size > max_bands { fail Refusal.bad_value("at most {max_bands} bands") }
  Selection { bands: in_order(chosen) }
}

// Puts bands in order of rank, and fails if two overlap. Among equals, the lower channels come
// first.
pub fn in_order(given: [Band]) -> List<Band> {
  bands = given.sorted_by(band => (band.rank, band.channels.first))
  for j in 0..bands.size {
    for i in 0..j {
      if bands[i].channels.overlaps(bands[j].channels) {
        fail Refusal.chosen_twice(max(bands[i].channels.first, bands[j].channels.first))
      }
    }
  }

  bands
}

// How many channels were chosen.
pub fn Selection.size(self) -> Size { @bands.sum(band => band.channels.size()) }

// Every chosen channel, in the order that a plan deals them out.
pub fn Selection.channels(self) -> List<Size> {
  claim result.size == size_of(@bands) and result.all_distinct(channel => channel)
  claim every channel: Size {
    result.count_of(channel) == if rank_of(@bands, channel) is none { 0 } else { 1 }
  }

  claim every position, channel in result { position_of(@bands, channel) == position }
  claim every channel: Int {
    if position_of(@bands, channel) is some(position) { result[position] == channel }
  }

  var listed = List<Size>()
  for at, band in @bands {
    invariant listed.size == size_of(@bands[..at])
    invariant every position, channel in listed { position_of(@bands[..at], channel) == position }
    invariant every channel: Int {
      if position_of(@bands[..at], channel) is some(position) { listed[position] == channel }
    }

    for channel in band.channels.first..band.channels.end { listed.push(channel) }
  }

  listed
}

// ## Changing ranks

// The same channels, with new ranks for those that `changes` names.
pub fn Selection.reranked(self, changes: [Band]) -> Selection {
  claim if succeeds { result.has_ranks(self, changes) }

  var ranks = ranks_by_channel(@bands)
  for channel, named in ranks_by_channel(changes) {
    invariant every other, rank in ranks {
      if other < channel and rank_of(changes, other) is not none {
        rank == rank_of(changes, other) and rank_of(@bands, other) is not none
      } else {
        rank == rank_of(@bands, other)
      }
    }

    if named is not none {
      if ranks[channel] is none { fail Refusal.not_chosen(channel) }
      ranks[channel] = named
    }
  }

  Selection.of_bands(bands_of(ranks))
}

fn ranks_by_channel(bands: [Band]) -> List<Rank?> {
  claim result.size == channel_count
  claim every channel: Int { rank_in(result, channel) == rank_of(bands, channel) }

  var ranks: List<Rank?> = List.filled(channel_count, none)
  for band in bands {
    for channel in band.channels.first..band.channels.end { ranks[channel] = band.rank }
  }

  ranks
}

// Neighboring channels of the same rank make one band.
fn bands_of(ranks: [Rank?]) -> List<Band> {
  claim every band in result {
    every channel in band.channels.first..band.channels.end { rank_in(ranks, channel) == band.rank }
  }

  claim every channel, rank in ranks { rank is none or rank_of(result, channel) is not none }

  var bands = List<Band>()
  for channel, entry in ranks {
    rank = entry else continue
    if edit bands.last() is some(last) and last.channels.end == channel and last.rank == rank {
      last.channels.end = channel + 1
    } else {
      bands.push(Band { channels: Span { first: channel, end: channel + 1 }, rank })
    }
  }

  bands
}

// ## The terms that the claims use

// Whether it has just the channels of `was`, with new ranks for those that `changes` names.
pub spec fn Selection.has_ranks(self, was: Selection, changes: [Band]) -> Bool {
  every channel: Int {
    if rank_of(changes, channel) is some(rank) {
      rank_of(@bands, channel) == rank and rank_of(was.bands, channel) is not none
    } else {
      rank_of(@bands, channel) == rank_of(was.bands, channel)
    }
  }
}

pub spec fn Selection.has_channels_of(self, was: Selection) -> Bool {
  every channel: Int {
    (rank_of(@bands, channel) is none) == (rank_of(was.bands, channel) is none)
  }
}

pub spec fn Selection.outranks(self, channel: Int, other: Int) -> Bool {
  rank_of(@bands, channel) is some(rank) and rank_of(@bands, other) is some(worse) and rank < worse
}

// It's none if the channel is in no band.
pub spec fn rank_of(bands: [Band], channel: Int) -> Rank? {
  claim match result {
    some(rank) => any band in bands { band.channels.holds(channel) and band.rank == rank }
    none => every band in bands { not band.channels.holds(channel) }
  }

  last = try bands.last()
  if last.channels.holds(channel) { last.rank } else { rank_of(bands[..bands.size - 1], channel) }
}

// How many channels are ahead of this one in the order of ranks.
pub spec fn position_of(bands: [Band], channel: Int) -> Int? {
  claim (result is none) == (rank_of(bands, channel) is none)
  claim if result is some(position) { 0 <= position < size_of(bands) }

  last = try bands.last()
  earlier = bands[..bands.size - 1]
  if not last.channels.holds(channel) { return position_of(earlier, channel) }
  size_of(earlier) + channel - last.channels.first
}

// A band takes the positions that follow those of the bands before it.
pub proof fn band_covers(selection: Selection, at: Int) {
  require 0 <= at < selection.bands.size

  spec band = selection.bands[at]
  claim every channel: Int {
    if band.channels.holds(channel) {
      rank_of(selection.bands, channel) == band.rank
        and position_of(selection.bands, channel)
          == size_of(selection.bands[..at]) + channel - band.channels.first
    }
  }

  covers_in(selection.bands, at)
}

pub proof fn best_come_first(selection: Selection, channel: Int, other: Int) {
  claim if selection.outranks(channel, other) {
    position_of(selection.bands, channel) is some(earlier)
      and position_of(selection.bands, other) is some(later)
      and earlier < later
  }

  bands = selection.bands
  if bands.find_where(band => band.channels.holds(channel)) is some(i)
      and bands.find_where(band => band.channels.holds(other)) is some(j) {
    band_covers(selection, i)
    band_covers(selection, j)
  }
}

proof fn covers_in(bands: [Band], at: Int) {
  require 0 <= at < bands.size
  require every later in at + 1..bands.size {
    not bands[at].channels.overlaps(bands[later].channels)
  }

  claim every channel: Int {
    if bands[at].channels.holds(channel) {
      rank_of(bands, channel) == bands[at].rank
        and position_of(bands, channel) == size_of(bands[..at]) + channel - bands[at].channels.first
    }
  }

  if at < bands.size - 1 { covers_in(bands[..bands.size - 1], at) }
}

spec fn size_of(bands: [Band]) -> Int { bands.sum(band => band.channels.size()) }

spec fn rank_in(ranks: [Rank?], channel: Int) -> Rank? {
  if 0 <= channel < ranks.size { ranks[channel] } else { none }
}
