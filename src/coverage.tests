fn band(first: Size, last: Size, rank: Rank) -> Band {
  Band { channels: Span { first, end: last + 1 }, rank }
}

fn listing(bands: [Band], plan: Plan) -> List<Text> {
  blocks(Selection.of_bands(bands), plan).map(block => {
    "{block.channels.text()} {block.node.map(node => "on {node}") else "dropped"}"
  })
}

test "a block ends where a band or a node's share does" {
  expect listing([band(0, 9, 2), band(20, 23, 1)], plans.spread(14, [7, 7]))
    == ["20-23 on 0", "0-2 on 0", "3-9 on 1"]
}

test "among channels of the same rank, the highest numbers are dropped first" {
  expect listing([band(50, 59, 1), band(0, 9, 1), band(20, 29, 5)], plans.spread(12, [12]))
    == ["0-9 on 0", "50-51 on 0", "52-59 dropped", "20-29 dropped"]
}
