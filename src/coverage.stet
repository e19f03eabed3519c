// Says where each chosen channel goes under a plan. Whatever an operator is shown comes from here.
import ./channels { Band, position_of, Rank, rank_of, Selection }
import ./plans { ChannelCount, end_of, is_next_back, node_at, Plan, share_in, size_of }
import ./spans { Span }

// Neighboring channels of one rank, and their node. They're dropped if it's none.
pub data Block { channels: Span, rank: Rank, node: Size? }

// Returns the blocks in order of rank.
pub fn blocks(selection: Selection, plan: Plan) -> List<Block> {
  spec bands = selection.bands
  spec chosen = bands.sum(band => band.channels.size())
  spec skips_none = end_of(plan.runs) == size_of(plan.runs)

  // **One node each.** A chosen channel is listed exactly once, under its own rank. No other is.
  claim every channel: Int {
    times_listed(result, channel) == if is_chosen(bands, channel) { 1 } else { 0 }
  }

  claim every block in result { has_its_rank(block, bands) }

  // **Lowest first.** No channel is dropped while one of a lower rank is kept, unless the plan
  // skips some because ranks have changed since they were dropped.
  claim if skips_none { drops_lowest(result) }

  // No node is sent more than its share, and only the channels that the plan leaves out are
  // dropped.
  claim every node: Int { sent_to(result, node) <= share_in(plan.runs, node) }
  claim if skips_none or end_of(plan.runs) <= chosen {
    accepted(result) == min(size_of(plan.runs), chosen)
  }

  // Each channel goes to the node that the plan has for its position in the order of ranks.
  claim every block in result { follows_plan(block, selection, plan) }

  // This walks the bands and the runs together, and ends a block where either of them ends.
  runs = plan.runs
  proof plans.skips_add_up(runs)
  var listed = List<Block>(), band_at = 0, band_used = 0, run_at = 0, run_used = 0
  while band_at < selection.bands.size {
    invariant 0 <= band_used < if band_at < bands.size { bands[band_at].channels.size() } else { 1 }
    invariant 0
      <= run_used
      < if run_at < runs.size { runs[run_at].skipped + runs[run_at].count } else { 1 }
    invariant every channel: Int {
      is_done = is_chosen(bands[..band_at], channel)
        or (band_at < bands.size and 0 <= channel - bands[band_at].channels.first < band_used)
      times_listed(listed, channel) == if is_done { 1 } else { 0 }
    }

    // The ranks only get lower, and with no skips, nothing is dropped until the runs are used up.
    invariant every block in listed { band_at == bands.size or block.rank <= bands[band_at].rank }
    invariant every block in listed {
      block.node is not none or run_at == runs.size or not skips_none
    }

    invariant if skips_none { drops_lowest(listed) }
    invariant every node: Int {
      is_current = run_at < runs.size and runs[run_at].node == node
      sent_to(listed, node)
        == share_in(runs[..run_at], node)
          + if is_current { max(run_used - runs[run_at].skipped, 0) } else { 0 }
    }

    invariant accepted(listed)
      == size_of(runs[..run_at])
        + if run_at < runs.size { max(run_used - runs[run_at].skipped, 0) } else { 0 }
    invariant {
      passed = bands[..band_at].sum(band => band.channels.size()) + band_used
      walked = end_of(runs[..run_at]) + run_used
      if run_at < runs.size { walked == passed } else { walked <= passed }
    }

    proof channels.band_covers(selection, band_at)
    band = selection.bands[band_at]
    first = band.channels.first + band_used
    var count = band.channels.end - first, node: Size? = none
    if runs.get(run_at) is some(run) {
      proof plans.run_covers(runs, run_at)
      if run_used < run.skipped {
        count = min(count, run.skipped - run_used)
      } else {
        node = run.node
        count = min(count, run.skipped + run.count - run_used)
      }

      run_used += count
      if run_used == run.skipped + run.count {
        run_at += 1
        run_used = 0
      }
    }

    listed.push(Block { channels: Span { first, end: first + count }, rank: band.rank, node })
    band_used += count
    if band_used == band.channels.size() {
      band_at += 1
      band_used = 0
    }
  }

  listed
}

// The channels that a restore of `count` brings back.
pub fn first_dropped(selection: Selection, plan: Plan, count: ChannelCount) -> List<Span> {
  claim every channel: Int {
    (any span in result { span.holds(channel) })
      == (position_of(selection.bands, channel) is some(position)
        and is_next_back(plan.runs, count, position))
  }

  plan.first_dropped(count).flat_map(positions => channels_at(selection, positions))
}

// The channels at these positions in the order of ranks.
fn channels_at(selection: Selection, positions: Span) -> List<Span> {
  claim every channel: Int {
    (any span in result { span.holds(channel) }) == is_at(selection.bands, channel, positions)
  }

  var listed = List<Span>(), ahead = 0
  for at, band in selection.bands {
    invariant ahead == selection.bands[..at].sum(each => each.channels.size())
    invariant every channel: Int {
      (any span in listed { span.holds(channel) })
        == is_at(selection.bands[..at], channel, positions)
    }

    from = max(positions.first - ahead, 0)
    to = min(positions.end - ahead, band.channels.size())
    if from < to {
      listed.push(Span { first: band.channels.first + from, end: band.channels.first + to })
    }

    ahead += band.channels.size()
  }

  listed
}

// The plan that gives each channel the same node under the ranks of `now` as under those of `was`.
pub fn replanned(was: Selection, plan: Plan, now: Selection) -> Plan {
  proved require now.has_channels_of(was)
  claim places_alike(now, result, was, plan)
  claim every node: Int { share_in(result.runs, node) == share_in(plan.runs, node) }
  claim every node_count: Size { result.is_within(node_count) == plan.is_within(node_count) }
  claim end_of(result.runs) <= now.bands.sum(band => band.channels.size())

  plan.reordered(was.channels(), now.channels())
}

// Plan.carries_on is about positions. This says what it means for each channel that's listed.
pub proof fn kept_channels_stay(
  selection: Selection,
  was: Plan,
  now: Plan,
  working: [Bool],
  channel: Int,
) {
  require now.carries_on(was, working)
  claim every before in blocks(selection, was) {
    every after in blocks(selection, now) {
      if before.channels.holds(channel)
          and after.channels.holds(channel)
          and after.node is some(to) {
        if before.node is some(from) { to == from or working.get(from) != true } else { true }
      }
    }
  }
}

// Plan.extends is about positions too. No channel moves, and those that are listed as restored are
// just the ones that were dropped and now have a node.
pub proof fn restored_channels_are_listed(
  selection: Selection,
  was: Plan,
  now: Plan,
  count: ChannelCount,
  channel: Int,
) {
  require now.extends(was)
  require size_of(now.runs) == size_of(was.runs) + count
  claim every before in blocks(selection, was) {
    every after in blocks(selection, now) {
      if before.channels.holds(channel) and after.channels.holds(channel) {
        is_listed = any span in first_dropped(selection, was, count) { span.holds(channel) }
        if is_listed {
          before.node is none and after.node is not none
        } else {
          after.node == before.node
        }
      }
    }
  }

  if position_of(selection.bands, channel) is some(position) {
    plans.extension_at(was, now, position)
  }
}

// **Lowest first.** A plan that skips no channel leaves out none while it keeps one of a lower
// rank.
pub proof fn skipping_none_keeps_the_best(selection: Selection, plan: Plan) {
  claim if end_of(plan.runs) == size_of(plan.runs) { keeps_the_best(selection, plan) }

  prove every dropped: Int {
    every kept: Int {
      if selection.outranks(dropped, kept) {
        position_of(selection.bands, dropped) is some(earlier)
          and position_of(selection.bands, kept) is some(later)
          and earlier < later
      }
    }
  } by {
    channels.best_come_first(selection, dropped, kept)
  }
}

// **Best first.** A restore never brings a channel back while it leaves one of a better rank
// dropped.
pub proof fn restores_bring_back_the_best(
  selection: Selection,
  was: Plan,
  now: Plan,
  restored: Int,
  left: Int,
) {
  require now.extends(was)
  claim if node_of(selection, was, restored) is none
      and node_of(selection, now, restored) is not none
      and node_of(selection, now, left) is none {
    not selection.outranks(left, restored)
  }

  channels.best_come_first(selection, left, restored)
  if position_of(selection.bands, left) is some(earlier)
      and position_of(selection.bands, restored) is some(later) {
    plans.earlier_is_back_first(was.runs, size_of(now.runs) - size_of(was.runs), earlier, later)
  }
}

// ## The terms that the claims use

spec fn is_chosen(bands: [Band], channel: Int) -> Bool {
  any band in bands { band.channels.holds(channel) }
}

// The node that a channel goes to, or none if it's dropped or wasn't chosen.
pub spec fn node_of(selection: Selection, plan: Plan, channel: Int) -> Size? {
  node_at(plan.runs, try position_of(selection.bands, channel))
}

// Whether the plan leaves out no chosen channel while it keeps one of a lower rank.
pub spec fn keeps_the_best(selection: Selection, plan: Plan) -> Bool {
  every dropped: Int {
    every kept: Int {
      if node_of(selection, plan, dropped) is none and node_of(selection, plan, kept) is not none {
        not selection.outranks(dropped, kept)
      }
    }
  }
}

// Whether each channel has the same node under both, or is dropped under both.
pub spec fn places_alike(
  selection: Selection,
  plan: Plan,
  other: Selection,
  other_plan: Plan,
) -> Bool {
  size_of(plan.runs) == size_of(other_plan.runs) and every channel: Int {
    node_of(selection, plan, channel) == node_of(other, other_plan, channel)
  }
}

spec fn is_at(bands: [Band], channel: Int, positions: Span) -> Bool {
  position_of(bands, channel) is some(position) and positions.holds(position)
}

spec fn times_listed(listed: [Block], channel: Int) -> Int {
  listed.count(block => block.channels.holds(channel))
}

spec fn has_its_rank(block: Block, bands: [Band]) -> Bool {
  any band in bands {
    band.rank == block.rank
      and band.channels.holds(block.channels.first)
      and band.channels.holds(block.channels.end - 1)
  }
}

spec fn follows_plan(block: Block, selection: Selection, plan: Plan) -> Bool {
  every channel: Int {
    if block.channels.holds(channel) {
      block.node == node_of(selection, plan, channel)
        and rank_of(selection.bands, channel) == block.rank
    }
  }
}

spec fn drops_lowest(listed: [Block]) -> Bool {
  every dropped in listed {
    every kept in listed {
      if dropped.node is none and kept.node is not none { kept.rank <= dropped.rank }
    }
  }
}

spec fn sent_to(listed: [Block], node: Int) -> Int {
  listed.sum(block => if block.node is some(to) and to == node { block.channels.size() } else { 0 })
}

pub spec fn accepted(listed: [Block]) -> Int {
  listed.sum(block => if block.node is none { 0 } else { block.channels.size() })
}
