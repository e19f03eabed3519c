// Tests the commands that take a group from its creation to a scan, and through a failure.
import ./helpers {
  add_group, after, scanning_on_three_nodes, scanning_on_two_nodes, send, send_all, shown,
}

test "a badly written line is told what was expected" {
  var telescope = Telescope()
  for (line, error) in [
    ("nod", "unknown-command try help"),
    ("claim a 1,,2", "bad-value expected dishes such as 0-15,20, all under 256"),
    ("channels a", "usage channels GROUP BAND..."),
    ("channels a 0-65536", "bad-value expected a band such as 0-99:1, with channels under 65536"),
    ("channels a 1:0", "bad-value expected a number from 1 to 999"),
    ("channels a 0-9:2 20 9-12:1", "overlap channel 9 is in two bands"),
    ("average a 8", "bad-value expected a time such as 8s or 500ms"),
    ("average a 0ms", "bad-value expected a number from 1 to 3600000"),
    ("average a 3601s", "bad-value expected a number from 1 to 3600"),
    ("node a 1", "usage node NODE PROCESSING NETWORK"),
    ("node A 1 1", "bad-value expected a name of up to 32 of a-z, 0-9, - and _"),
    ("node a 0 1", "bad-value expected a number from 1 to 1000000000000"),
    ("node a 1 99999999999999999999", "bad-value expected a number from 1 to 1000000000000"),
  ] {
    expect send(edit telescope, line) == "ERR {error}"
  }
}

// ## Nodes and dishes

test "a node can be added, and its limits changed" {
  var telescope = after(["node a 1 2", "node b 3 4", "node a 5 6"])
  expect send(edit telescope, "nodes")
    == "  a working processing 0/5 network 0/6\n  b working processing 0/3 network 0/4\nOK nodes 2"
}

test "there's room for 256 nodes" {
  var telescope = Telescope()
  for i in 0..256 {
    expect send(edit telescope, "node n{i} 1 1") == "OK node n{i}"
  }

  expect send(edit telescope, "node more 1 1") == "ERR full there is no room for more nodes"
  expect send(edit telescope, "node n0 2 2") == "OK node n0"
}

test "the array can grow, but can't lose a dish that's claimed" {
  var telescope = after(["array 197", "create a", "claim a 100"])
  expect send(edit telescope, "array 100") == "ERR dish-taken dish 100 is in group a"
  expect send(edit telescope, "array 101") == "OK array 101"
}

test "the array can have from 0 to 256 dishes" {
  var telescope = Telescope()
  expect send(edit telescope, "array 257") == "ERR bad-value expected a number from 0 to 256"
  send_all(edit telescope, ["array 256", "create a"])
  expect send(edit telescope, "claim a 255") == "OK a idle dishes 255 channels 0"
  send_all(edit telescope, ["release a 255"])
  expect send(edit telescope, "array 0") == "OK array 0"
  expect send(edit telescope, "dishes") == "OK free none"
  expect send(edit telescope, "claim a 0") == "ERR no-such-dish the array has no dish 0"
}

// ## Setting a group up

test "a dish is in one group at a time, and a claim is all or nothing" {
  var telescope = after(["create a", "create b"])
  expect send(edit telescope, "claim a 5,0-3,2") == "OK a idle dishes 0-3,5 channels 0"
  expect send(edit telescope, "claim b 4-6") == "ERR dish-taken dish 5 is in group a"
  expect send(edit telescope, "claim b 63-64") == "ERR no-such-dish the array has no dish 64"
  expect send(edit telescope, "dishes") == "OK free 4,6-63"
  expect send(edit telescope, "release a 4-5") == "ERR dish-not-held dish 4 is not in this group"
  expect send(edit telescope, "release a 5") == "OK a idle dishes 0-3 channels 0"
  expect send(edit telescope, "claim b 4-6") == "OK b idle dishes 4-6 channels 0"
  expect send(edit telescope, "remove a") == "OK a removed"
  expect send(edit telescope, "dishes") == "OK free 0-3,7-63"
}

test "anyone can see a group, but only its owner can change it" {
  var telescope = after(["create a"])
  expect send(edit telescope, "groups", "bo")
    == "  a idle dishes none channels 0 owner ann\nOK groups 1"
  expect send(edit telescope, "create a", "bo") == "ERR name-taken a group already has that name"
  expect send(edit telescope, each("claim a 1", "remove a"), "bo")
    == "ERR not-yours that group belongs to ann"
  expect send(edit telescope, "show b") == "ERR no-such-group no group has that name"
}

test "a group's name can have 32 letters" {
  var telescope = Telescope()
  name = "a".repeat(32)
  expect send(edit telescope, "create {name}") == "OK {name} idle dishes none channels 0"
  expect send(edit telescope, "create {name}a")
    == "ERR bad-value expected a name of up to 32 of a-z, 0-9, - and _"
}

test "a new group has nothing to propose, deconfigure or accept" {
  var telescope = after(["create a"])
  for line in ["propose a", "deconfigure a"] {
    expect send(edit telescope, line) == "OK a idle dishes none channels 0"
  }

  expect send(edit telescope, "accept a 0")
    == "ERR no-proposal none of the group's nodes has failed"
  expect send(edit telescope, "accept a 65537") == "ERR bad-value expected a number from 0 to 65536"
}

test "there's room for 64 groups" {
  var telescope = Telescope()
  for i in 0..64 { expect send(edit telescope, "create g{i}").starts_with("OK") }
  expect send(edit telescope, "create more") == "ERR full there is no room for more groups"
}

test "a group shows its bands by rank, and the load from its pairs of dishes" {
  var telescope = after(["create a", "claim a 0-3", "average a 7s", "channels a 5"])
  expect send(edit telescope, "channels a 0-9:2 30 20-29:1") == "OK a idle dishes 0-3 channels 21"
  expect send(edit telescope, "show a") == """
      owner ann
      pairs 6
      averaging 7000ms
      load per channel processing 6 network 28
      band 20-29 rank 1
      band 30 rank 1
      band 0-9 rank 2
    OK a idle dishes 0-3 channels 21
    """
}

test "a group can have 256 bands" {
  var telescope = after(["create a"])
  line = "channels a " + List.filled_by(256, i => "{i}").join(" ")
  expect send(edit telescope, line) == "OK a idle dishes none channels 256"
  expect send(edit telescope, "{line} 256") == "ERR bad-value expected at most 256 bands"
}

// ## Configuring and scanning

test "configuring is limited by processing on one node, and by network on another" {
  var telescope = after(["node slow 4 9999", "node narrow 9999 223"])
  add_group(edit telescope, "a", "0-1", "0-10")
  expect send(edit telescope, "configure a") == "ERR no-room only 10 of the 11 channels fit"
  _ = send(edit telescope, "channels a 0-9")
  expect send(edit telescope, "configure a") == "OK a ready dishes 0-1 channels 10"
  expect shown(edit telescope, "a", "plan") == ["0-3 rank 1 on slow", "4-9 rank 1 on narrow"]
  expect send(edit telescope, "nodes") == """
      slow working processing 4/4 network 128/9999
      narrow working processing 6/9999 network 192/223
    OK nodes 2
    """
}

test "shares are in proportion to room, even where a node has room for more channels than exist" {
  var telescope = after(["node small 1000 999999999", "node big 999000 999999999"])
  add_group(edit telescope, "a", "0-1", "0-59999")
  expect send(edit telescope, "configure a").starts_with("OK a ready")
  expect shown(edit telescope, "a", "plan") == ["0-59 rank 1 on small", "60-59999 rank 1 on big"]
}

test "the largest nodes share the most channels, and take over from one that fails" {
  var telescope = Telescope()
  for i in 0..256 {
    send_all(edit telescope, ["node n{i} 1000000000000 1000000000000"])
  }

  add_group(edit telescope, "a", "0-1", "0-65535", "3600s")
  send_all(edit telescope, ["configure a"])
  expect shown(edit telescope, "a", "plan")
    == List.filled_by(256, i => "{i * 256}-{i * 256 + 255} rank 1 on n{i}")
  expect send(edit telescope, "fail n0").starts_with("  proposal a keep 65536 of 65536 drop none")
}

test "a group gets only what the others leave, until they give it back" {
  var telescope = after(["node n 10 9999"])
  add_group(edit telescope, "a", "0-1", "0-5")
  add_group(edit telescope, "b", "2-3", "0-5")
  for _ in 0..2 {
    expect send(edit telescope, "configure a").starts_with("OK a ready")
  }

  expect send(edit telescope, "configure b") == "ERR no-room only 4 of the 6 channels fit"
  expect send(edit telescope, each("deconfigure a", "remove a")).starts_with("OK")
  expect send(edit telescope, "configure b").starts_with("OK b ready")
}

test "a group can't be configured until it has all of its settings" {
  var telescope = after(["node n 10 9999", "create a", "claim a 0"])
  for (missing, remedy) in [
    ("at least two dishes", "claim a 1"),
    ("channels", "channels a 7"),
    ("an averaging time", "average a 1s"),
  ] {
    expect send(edit telescope, "configure a") == "ERR incomplete the group needs {missing}"
    _ = send(edit telescope, remedy)
  }

  expect send(edit telescope, "configure a").starts_with("OK a ready")
}

test "a configured group's settings are fixed, and its node can't shrink under it" {
  var telescope = after(["node n 10 9999"])
  add_group(edit telescope, "a", "0-1", "0-5")
  _ = send(edit telescope, "configure a")
  for line in ["claim a 2", "release a 1", "channels a 0", "average a 1ms"] {
    expect send(edit telescope, line) == "ERR wrong-stage deconfigure the group first"
  }

  for line in ["node n 5 192", "node n 6 191"] {
    expect send(edit telescope, line) == "ERR node-in-use its groups already use more than that"
  }

  expect send(edit telescope, "node n 6 192") == "OK node n"
}

test "a scan is legal once a group is configured, and nothing else is until it stops" {
  var telescope = after(["node n 10 9999"])
  add_group(edit telescope, "a", "0-1", "0-5")
  expect send(edit telescope, "scan a") == "ERR wrong-stage configure the group first"
  _ = send(edit telescope, "configure a")
  expect send(edit telescope, "stop a") == "ERR wrong-stage the group is not scanning"
  expect send(edit telescope, "scan a") == "OK a scanning dishes 0-1 channels 6"
  expect send(edit telescope, "scan a") == "ERR wrong-stage the group is already scanning"
  for line in [
    "claim a 2", "release a 1", "channels a 0", "average a 2s", "configure a", "deconfigure a",
    "remove a",
  ] {
    expect send(edit telescope, line) == "ERR wrong-stage stop the scan first"
  }

  expect send(edit telescope, "stop a", "bo") == "ERR not-yours that group belongs to ann"
  expect send(edit telescope, "stop a") == "OK a ready dishes 0-1 channels 6"
}

// ## Failures

test "a failure prompts a proposal that drops the lowest rank, and the scan goes on" {
  var telescope = scanning_on_three_nodes()
  expect send(edit telescope, "fail x", "bo")
    == "  proposal a keep 10 of 12 drop 2-3\nOK node x failed"
  expect shown(edit telescope, "a", "plan")
    == ["100-103 rank 1 lost on x", "50-53 rank 2 on y", "0-3 rank 3 on z"]
  proposed = shown(edit telescope, "a", "proposed")
  expect proposed == [
    "100-102 rank 1 on z",
    "103 rank 1 on y",
    "50-53 rank 2 on y",
    "0-1 rank 3 on z",
    "2-3 rank 3 dropped",
  ]
  expect send(edit telescope, "accept a 10", "bo").starts_with("ERR not-yours")
  expect send(edit telescope, "accept a 10") == "OK a scanning dishes 0-1 channels 12 dropped 2"
  expect shown(edit telescope, "a", "plan") == proposed
  expect send(edit telescope, "accept a 10").starts_with("ERR no-proposal")

  for line in ["recover x", "stop a"] { _ = send(edit telescope, line) }
  expect send(edit telescope, "configure a") == "OK a ready dishes 0-1 channels 12"
}

test "a proposal that a second failure has replaced can't be accepted" {
  var telescope = scanning_on_three_nodes()
  for line in ["fail x", "fail y"] { _ = send(edit telescope, line) }
  expect send(edit telescope, "accept a 10")
    == "ERR stale-proposal the proposal now keeps 5 channels"
  expect send(edit telescope, "fail z")
    .starts_with("  proposal a keep 0 of 12 drop 0-3,50-53,100-103")
  expect send(edit telescope, "accept a 0") == "OK a idle dishes 0-1 channels 12"
}

test "a new scan waits for the proposal, which a recovery withdraws" {
  var telescope = scanning_on_three_nodes()
  _ = send(edit telescope, "fail x")
  expect send(edit telescope, "stop a").ends_with("OK a ready dishes 0-1 channels 12 degraded")
  _ = send(edit telescope, "node x 6 9999")
  expect send(edit telescope, "scan a").starts_with("ERR degraded")
  expect send(edit telescope, "recover w") == "ERR no-such-node no node has that name"
  expect send(edit telescope, "recover x") == "OK node x working"
  expect send(edit telescope, "scan a") == "OK a scanning dishes 0-1 channels 12"
}

test "a ready group can be configured again in place of accepting, once all of its channels fit" {
  var telescope = scanning_on_two_nodes()
  send_all(edit telescope, ["stop a", "fail y"])
  expect send(edit telescope, "configure a") == "ERR no-room only 4 of the 8 channels fit"
  expect shown(edit telescope, "a", "plan") == ["4-7 rank 1 on x", "0-3 rank 2 lost on y"]
  expect shown(edit telescope, "a", "proposal") == ["a keep 4 of 8 drop 0-3"]

  send_all(edit telescope, ["node z 4 9999"])
  expect send(edit telescope, "configure a") == "OK a ready dishes 0-1 channels 8"
  expect shown(edit telescope, "a", "plan") == ["4-7 rank 1 on x", "0-3 rank 2 on z"]
  expect send(edit telescope, "nodes").contains("  y failed processing 0/4 network 0/9999\n")
  expect send(edit telescope, "scan a") == "OK a scanning dishes 0-1 channels 8"
}

test "accepting a proposal that keeps nothing gives the nodes back, and leaves nothing to restore" {
  var telescope = scanning_on_two_nodes()
  send_all(edit telescope, ["fail x", "fail y"])
  expect send(edit telescope, "nodes").count(" failed processing 4/4 ") == 2
  expect send(edit telescope, "accept a 0") == "OK a idle dishes 0-1 channels 8"
  expect send(edit telescope, "nodes").count(" failed processing 0/4 ") == 2
  for node in ["x", "y"] {
    expect send(edit telescope, "recover {node}") == "OK node {node} working"
  }

  expect send(edit telescope, "restore a") == "ERR wrong-stage configure the group first"
  expect send(edit telescope, "configure a") == "OK a ready dishes 0-1 channels 8"
}
