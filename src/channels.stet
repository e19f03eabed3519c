// The frequency channels that an operator chose, and how they're ranked.
import bytes { Bytes }
import ./refusal { Refusal }
import ./spans { Span }

pub const channel_count = 65_536
pub const max_bands = 256
pub const lowest_rank = 999

pub type Rank = Int where 1 <= it <= lowest_rank  // Rank 1 matters most.

pub data Band { channels: Span, rank: Rank }

pub type Selection { pub readonly bands: List<Band> = [] }
  claim @bands.size <= max_bands

  // The bands that matter most come first, and no channel is in two of them.
  // allow(slow-guard): there are at most 256 bands
  claim every j in 0..@bands.size {
    every i in 0..j {
      @bands[i].rank <= @bands[j].rank and not @bands[i].channels.overlaps(@bands[j].channels)
    }
  }

pub Selection is Bytes

pub fn Selection.empty() -> Selection { Selection {} }

pub fn Selection.of_bands(chosen: [Band]) -> Selection {
  claim if succeeds { is_permutation(result.bands, chosen) }

  if chosen.size > max_bands { fail Refusal.bad_value("at most {max_bands} bands") }
  Selection { bands: in_order(chosen) }
}

// Puts bands in order of rank, and fails if two overlap. Among equals, the lower channels come
// first.
pub fn in_order(given: [Band]) -> List<Band> {
  bands = given.sorted_by(band => (band.rank, band.channels.first))
  for j in 0..bands.size {
    for i in 0..j {
      if bands[i].channels.overlaps(bands[j].channels) {
        fail Refusal.chosen_twice(max(bands[i].channels.first, bands[j].channels.first))
      }
    }
  }

  bands
}

// How many channels were chosen.
pub fn Selection.size(self) -> Size { @bands.sum(band => band.channels.size()) }

// Every chosen channel, in the order that a plan deals them out.
pub fn Selection.channels(self) -> List<Size> {
  var listed = List<Size>()
  for band in @bands {
    for channel in band.channels.first..band.channels.end { listed.push(channel) }
  }

  listed
}

// ## Changing ranks

// The same channels, with new ranks for those that `changes` names.
pub fn Selection.reranked(self, changes: [Band]) -> Selection {
  var ranks = ranks_by_channel(@bands)
  for channel, named in ranks_by_channel(changes) {
    if named is not none {
      if ranks[channel] is none { fail Refusal.not_chosen(channel) }
      ranks[channel] = named
    }
  }

  Selection.of_bands(bands_of(ranks))
}

fn ranks_by_channel(bands: [Band]) -> List<Rank?> {
  var ranks: List<Rank?> = List.filled(channel_count, none)
  for band in bands {
    for channel in band.channels.first..band.channels.end { ranks[channel] = band.rank }
  }

  ranks
}

// Neighboring channels of the same rank make one band.
fn bands_of(ranks: [Rank?]) -> List<Band> {
  var bands = List<Band>()
  for channel, entry in ranks {
    rank = entry else continue
    if edit bands.last() is some(last) and last.channels.end == channel and last.rank == rank {
      last.channels.end = channel + 1
    } else {
      bands.push(Band { channels: Span { first: channel, end: channel + 1 }, rank })
    }
  }

  bands
}
