// Tests who gets the room when groups compete for it.
import ./helpers {
  add_group, after, after_a_loss, offers, scanning_on_three_nodes, scanning_on_two_nodes, send,
  send_all, shown,
}

// ## The order of turns

test "a scanning group gets the spare room first, and another gets it when it's given up" {
  var telescope = after(["node x 8 9999"])
  add_group(edit telescope, "a", "0-1", "0-3")
  add_group(edit telescope, "b", "2-3", "0-3")
  for line in ["configure a", "configure b", "scan b", "node y 5 9999"] {
    _ = send(edit telescope, line)
  }

  expect send(edit telescope, "fail x") == """
      proposal a keep 1 of 4 drop 1-3
      proposal b keep 4 of 4 drop none
    OK node x failed
    """

  for line in ["stop b", "remove b"] { _ = send(edit telescope, line) }
  expect offers(telescope) == ["a keep 4 of 4 drop none"]
  expect send(edit telescope, "propose a").starts_with("  proposal a keep 4 of 4 drop none")
}

test "the older of two groups chooses first, whichever was configured or began to scan first" {
  var telescope = after(["node x 8 9999"])
  add_group(edit telescope, "older", "0-1", "0-3")
  add_group(edit telescope, "newer", "2-3", "0-3")
  send_all(edit telescope, ["configure newer", "configure older", "node y 5 9999"])
  if each(true, false) { send_all(edit telescope, ["scan newer", "scan older"]) }
  expect send(edit telescope, "fail x") == """
      proposal older keep 4 of 4 drop none
      proposal newer keep 1 of 4 drop 1-3
    OK node x failed
    """
}

// Groups a and c have lost node x, and only a is scanning. Group b, which is scanning too, has lost
// v and w, and its proposal holds all of y, which is the one node that works.
fn waiting_for_room() -> Telescope {
  var telescope = after(["node x 8 9999"])
  for (name, dishes) in [("a", "0-1"), ("b", "2-3"), ("c", "4-5")] {
    add_group(edit telescope, name, dishes, "0-3")
  }

  send_all(edit telescope, ["configure a", "configure c", "scan a"])
  send_all(edit telescope, ["node v 2 9999", "node w 2 9999", "configure b", "node y 4 9999"])
  send_all(edit telescope, ["scan b", "fail v", "fail w", "fail x"])
  telescope
}

test "a failure doesn't take the room of a scan's proposal, even for an older scan" {
  var telescope = waiting_for_room()
  expect send(edit telescope, "fail x") == """
      proposal a keep 0 of 4 drop 0-3
      proposal b keep 4 of 4 drop none
      proposal c keep 0 of 4 drop 0-3
    OK node x failed
    """
}

test "room that a proposal gives up goes to the first group in line, though its turn has passed" {
  var telescope = waiting_for_room()
  expect send(edit telescope, "recover v") == """
      proposal a keep 2 of 4 drop 2-3
      proposal b keep 4 of 4 drop none
      proposal c keep 0 of 4 drop 0-3
    OK node v working
    """
}

test "a group that's being set up can't take the room of another's proposal" {
  var telescope = scanning_on_three_nodes()
  _ = send(edit telescope, "fail x")
  add_group(edit telescope, "b", "2-3", "0")
  expect send(edit telescope, "configure b") == "ERR no-room only 0 of the 1 channels fit"
  expect send(edit telescope, "node w 3 9999").starts_with("  proposal a keep 12 of 12 drop none")
}

// ## Room that comes free

// Group a scans on x, and b is ready on y. Both nodes are full.
fn scanning_beside_ready() -> Telescope {
  var telescope = after(["node x 4 9999"])
  add_group(edit telescope, "a", "0-1", "0-3")
  add_group(edit telescope, "b", "2-3", "0-1:2 2-3:1")
  send_all(edit telescope, ["configure a", "scan a", "node y 4 9999", "configure b"])
  telescope
}

test "room that a group frees goes to a waiting scan before a new group can take it" {
  var telescope = scanning_beside_ready()
  send_all(edit telescope, ["fail x"])
  expect offers(telescope) == ["a keep 0 of 4 drop 0-3"]
  (line, outcome) =
    each(("remove b", "OK b removed"), ("deconfigure b", "OK b idle dishes 2-3 channels 4"))
  expect send(edit telescope, line) == outcome
  expect offers(telescope) == ["a keep 4 of 4 drop none"]

  add_group(edit telescope, "c", "4-5", "0-3")
  expect send(edit telescope, "configure c") == "ERR no-room only 0 of the 4 channels fit"
  expect send(edit telescope, "accept a 0").starts_with("ERR stale-proposal")
  expect send(edit telescope, "accept a 4") == "OK a scanning dishes 0-1 channels 4"
}

test "room that's freed by configuring again goes to a waiting scan" {
  var telescope = after(["node x 4 9999"])
  add_group(edit telescope, "a", "0-1", "0-3")
  add_group(edit telescope, "b", "2-3", "0-3")

  // Only b's channels are slow enough for z's network.
  send_all(edit telescope, ["configure a", "scan a", "node y 4 9999", "average b 8s"])
  send_all(edit telescope, ["configure b", "node z 4 16", "fail x"])
  expect offers(telescope) == ["a keep 0 of 4 drop 0-3"]
  expect send(edit telescope, "configure b") == "OK b ready dishes 2-3 channels 4"
  expect offers(telescope) == ["a keep 2 of 4 drop 2-3"]
}

test "freed room goes to the scans first, and then to the oldest group" {
  var telescope = after(["node x 12 9999"])
  for (name, dishes) in [("a", "0-1"), ("b", "2-3"), ("c", "4-5")] {
    add_group(edit telescope, name, dishes, "0-3")
    send_all(edit telescope, ["configure {name}"])
  }

  add_group(edit telescope, "d", "6-7", "0-5")
  send_all(edit telescope, ["scan c", "node y 6 9999", "configure d", "fail x", "remove d"])
  expect offers(telescope)
    == ["a keep 2 of 4 drop 2-3", "b keep 0 of 4 drop 0-3", "c keep 4 of 4 drop none"]
}

// ## Room that a node adds

// Groups a and b scan on x, which is full. A channel of a's takes 32 of a node's network, and one
// of b's takes 320.
fn slow_and_fast_scans() -> Telescope {
  var telescope = after(["node x 8 99999"])
  add_group(edit telescope, "a", "0-1", "0-3")
  add_group(edit telescope, "b", "2-3", "0-3", "100ms")
  send_all(edit telescope, ["configure a", "scan a", "configure b", "scan b"])
  telescope
}

test "a node that's added or recovers goes first to the proposal that drops channels" {
  var telescope = slow_and_fast_scans()
  send_all(edit telescope, ["node y 4 128"])
  line = each("node z 5 9999", "recover z")
  if line == "recover z" { send_all(edit telescope, ["node z 5 9999", "fail z"]) }
  send_all(edit telescope, ["fail x"])
  expect offers(telescope) == ["a keep 4 of 4 drop none", "b keep 0 of 4 drop 0-3"]
  expect send(edit telescope, line)
    .starts_with("  proposal a keep 4 of 4 drop none\n  proposal b keep 4 of 4 drop none\nOK ")
}

test "a recovered node's spare room goes to a proposal that drops channels, even a ready group's" {
  var telescope = after(["node u 4 9999"])
  add_group(edit telescope, "a", "0-1", "0-3")
  add_group(edit telescope, "b", "2-3", "0-3", "100ms")
  send_all(edit telescope, ["configure b", "node x 6 9999", "node v 6 9999"])

  // Only a's channels are slow enough for y's network.
  send_all(edit telescope, ["configure a", "scan a", "node y 4 128", "fail x", "fail v", "fail u"])
  expect offers(telescope) == ["a keep 4 of 4 drop none", "b keep 0 of 4 drop 0-3"]
  send_all(edit telescope, ["recover x"])
  expect offers(telescope) == ["a keep 4 of 4 drop none", "b keep 4 of 4 drop none"]
  expect shown(edit telescope, "a", "proposed") == ["0-1 rank 1 on x", "2-3 rank 1 on y"]
}

test "a proposal that drops nothing may move to a new node, and another gets the room it leaves" {
  var telescope = slow_and_fast_scans()
  send_all(edit telescope, ["node y 4 9999", "fail x", "node z 5 160"])
  expect offers(telescope) == ["a keep 4 of 4 drop none", "b keep 4 of 4 drop none"]
}

// ## Lowering a node's limits

// Groups a and b have lost x. Their proposals hold 8 of z, whose limit was meant to be 6.
fn after_a_typo(scanning: [Str]) -> Telescope {
  var telescope = after(["node x 8 9999"])
  for (name, dishes) in [("a", "0-1"), ("b", "2-3")] {
    add_group(edit telescope, name, dishes, "0-3")
    send_all(edit telescope, ["configure {name}"])
    if scanning.has(name) { send_all(edit telescope, ["scan {name}"]) }
  }

  send_all(edit telescope, ["fail x", "node z 60 9999"])
  expect offers(telescope) == ["a keep 4 of 4 drop none", "b keep 4 of 4 drop none"]
  telescope
}

test "a limit can be lowered under proposals, but not under a plan" {
  var telescope = after_a_typo(["a", "b"])
  expect send(edit telescope, "node z 6 9999")
    == "  proposal a keep 4 of 4 drop none\n  proposal b keep 2 of 4 drop 2-3\nOK node z"
  expect send(edit telescope, "accept b 4").starts_with("ERR stale-proposal")
  send_all(edit telescope, ["accept a 4"])
  expect send(edit telescope, each("node z 3 9999", "node z 6 127")).starts_with("ERR node-in-use")
  expect send(edit telescope, "node z 4 9999") == "  proposal b keep 0 of 4 drop 0-3\nOK node z"
}

test "a group that isn't scanning gives way to a lower limit first, even if it's older" {
  var telescope = after_a_typo(["b"])
  send_all(edit telescope, [each("node z 6 9999", "node z 99 192")])
  expect offers(telescope) == ["a keep 2 of 4 drop 2-3", "b keep 4 of 4 drop none"]
}

test "a proposal loses nothing to a lower limit, if an older one has to give up enough anyway" {
  var telescope = after(["node x 8 9999"])
  add_group(edit telescope, "costly", "0-2", "0-1")
  add_group(edit telescope, "cheap", "3-4", "0-1")
  send_all(edit telescope, ["configure costly", "configure cheap", "fail x", "node z 60 9999"])
  send_all(edit telescope, ["node z 5 9999"])
  expect offers(telescope) == ["costly keep 1 of 2 drop 1", "cheap keep 2 of 2 drop none"]
}

test "a proposal that gives way to a lower limit moves to what's left on the other nodes" {
  var telescope = after_a_typo(["a", "b"])
  send_all(edit telescope, ["node w 1 9999", "node z 6 9999"])
  expect offers(telescope) == ["a keep 4 of 4 drop none", "b keep 3 of 4 drop 3"]
}

test "a node that a plan uses can be given less, once it's failed and the plan has moved off it" {
  var telescope = scanning_on_two_nodes()
  send_all(edit telescope, ["fail y"])
  expect send(edit telescope, "node y 2 9999").starts_with("ERR node-in-use")
  send_all(edit telescope, ["accept a 4", "node y 2 9999", "recover y"])
  expect send(edit telescope, "restore a")
    == "  restored 0-1\nOK a scanning dishes 0-1 channels 8 dropped 2"
}

// ## What a scan takes

test "a scan takes the room of a ready group's proposal, which gets it back after a recovery" {
  var telescope = scanning_beside_ready()
  send_all(edit telescope, ["node z 6 9999", "fail y"])
  expect offers(telescope) == ["b keep 4 of 4 drop none"]
  expect send(edit telescope, "fail x") == """
      proposal a keep 4 of 4 drop none
      proposal b keep 2 of 4 drop 0-1
    OK node x failed
    """
  expect send(edit telescope, "accept b 4").starts_with("ERR stale-proposal")
  send_all(edit telescope, ["recover x"])
  expect offers(telescope) == ["b keep 4 of 4 drop none"]
}

test "a scan takes nothing from another scan's proposal, until that scan stops" {
  var telescope = scanning_beside_ready()
  send_all(edit telescope, ["scan b", "node z 6 9999", "fail y", "fail x"])
  expect offers(telescope) == ["a keep 2 of 4 drop 2-3", "b keep 4 of 4 drop none"]
  expect send(edit telescope, "stop b")
    == "  proposal b keep 2 of 4 drop 0-1\nOK b ready dishes 2-3 channels 4 degraded"
  expect offers(telescope) == ["a keep 4 of 4 drop none", "b keep 2 of 4 drop 0-1"]
}

test "a scan takes nothing that another group's plan holds" {
  var telescope = scanning_beside_ready()
  send_all(edit telescope, ["node z 6 9999", "fail y", "accept b 4", "fail x"])
  expect offers(telescope) == ["a keep 2 of 4 drop 2-3"]
  expect send(edit telescope, "show b").ends_with("OK b ready dishes 2-3 channels 4")
  expect shown(edit telescope, "b", "plan") == ["2-3 rank 1 on z", "0-1 rank 2 on z"]
}

test "a scan takes from the newest group first, and from the next only if it has to" {
  var telescope = scanning_beside_ready()
  add_group(edit telescope, "c", "4-5", "0-3")
  (room, of_b, of_c) = each(
    (10, "4 of 4 drop none", "2 of 4 drop 2-3"),
    (8, "4 of 4 drop none", "0 of 4 drop 0-3"),
    (7, "3 of 4 drop 1", "0 of 4 drop 0-3"),
  )
  send_all(edit telescope, ["node y 8 9999", "configure c", "node z {room} 9999", "fail y"])
  send_all(edit telescope, ["fail x"])
  expect offers(telescope) == ["a keep 4 of 4 drop none", "b keep {of_b}", "c keep {of_c}"]
}

test "a scan takes nothing while the spare room is enough" {
  var telescope = scanning_beside_ready()
  send_all(edit telescope, ["node z 8 9999", "fail y"])
  before = send(edit telescope, "show b")
  send_all(edit telescope, ["fail x"])
  expect offers(telescope) == ["a keep 4 of 4 drop none", "b keep 4 of 4 drop none"]
  expect send(edit telescope, "show b") == before
}

test "a scan uses spare room that only it can, before it takes any" {
  var telescope = scanning_beside_ready()

  // Only a's channels are slow enough for w's network.
  send_all(edit telescope, ["stop a", "deconfigure a", "average a 8s", "configure a", "scan a"])
  send_all(edit telescope, ["node z 4 9999", "node w 3 16", "fail y", "fail x"])
  expect offers(telescope) == ["a keep 4 of 4 drop none", "b keep 3 of 4 drop 1"]
}

// Group a scans on x with one channel that costs 3. The others, which cost 1, are ready on y.
fn costly_scan(bands_of_b: Str, bands_of_c: Str) -> Telescope {
  var telescope = after(["node x 3 9999"])
  add_group(edit telescope, "a", "0-2", "0")
  add_group(edit telescope, "b", "3-4", bands_of_b)
  add_group(edit telescope, "c", "5-6", bands_of_c)
  send_all(edit telescope, ["configure a", "scan a", "node y 9 9999", "configure b", "configure c"])
  telescope
}

test "a scan puts together room from two groups, when neither holds enough for a channel" {
  var telescope = costly_scan("0-1", "0-1")
  send_all(edit telescope, ["node z 4 9999", "fail y", "fail x"])
  expect offers(telescope)
    == ["a keep 1 of 1 drop none", "b keep 1 of 2 drop 1", "c keep 0 of 2 drop 0-1"]
}

test "a group keeps room that's no use to the scan, even from an older one that lost its own" {
  var telescope = costly_scan("0-2", "0-1")
  send_all(edit telescope, ["node z 3 9999", "node w 2 9999", "fail y", "fail x"])
  expect offers(telescope)
    == ["a keep 1 of 1 drop none", "b keep 0 of 3 drop 0-2", "c keep 2 of 2 drop none"]
}

test "a scan of 32 dishes keeps every channel after two of eight nodes fail" {
  var telescope = Telescope()
  for (name, dishes, first_node) in [("live", "0-31", 0), ("next", "32-63", 4)] {
    for node in first_node..first_node + 4 {
      send_all(edit telescope, ["node n{node} 600000 100000000"])
    }

    add_group(edit telescope, name, dishes, "0-4095", "8s")
    send_all(edit telescope, ["configure {name}"])
    if name == "live" { send_all(edit telescope, ["scan live"]) }
  }

  send_all(edit telescope, ["fail n4", "fail n0"])
  expect offers(telescope)
    == ["live keep 4096 of 4096 drop none", "next keep 3158 of 4096 drop 3158-4095"]
}

test "a group that isn't scanning takes from nobody, even if it's older" {
  var telescope = scanning_beside_ready()
  send_all(edit telescope, ["stop a", "node z 6 9999", "fail y", "fail x"])
  expect offers(telescope) == ["a keep 2 of 4 drop 2-3", "b keep 4 of 4 drop none"]
}

// ## What a restore takes

// As after_a_loss, with room for six on z. Group b is on v, which is about to fail.
fn after_a_loss_beside_ready() -> Telescope {
  var telescope = after_a_loss()
  add_group(edit telescope, "b", "2-3", "0-3")
  send_all(edit telescope, ["node v 4 9999", "configure b", "node z 6 9999"])
  telescope
}

test "a scan's restore takes from a ready group's proposal, once the spare room is used up" {
  var telescope = after_a_loss_beside_ready()
  expect send(edit telescope, "fail v") == """
      proposal b keep 4 of 4 drop none
      restorable a 4 of 4 channels 0-3
    OK node v failed
    """
  before = send(edit telescope, "show b")
  expect send(edit telescope, "restore a 2").starts_with("  restored 0-1\n")
  expect send(edit telescope, "show b") == before
  expect send(edit telescope, "restore a") == "  restored 2-3\nOK a scanning dishes 0-1 channels 8"
  expect offers(telescope) == ["b keep 2 of 4 drop 2-3"]
}

test "a restore takes nothing from a scan's proposal, and a ready group's takes from nobody" {
  var telescope = after_a_loss_beside_ready()
  send_all(edit telescope, [each("scan b", "stop a"), "fail v"])
  before = send(edit telescope, "show b")
  expect send(edit telescope, "restore a 3") == "ERR no-room only 2 of the 3 channels fit"
  expect send(edit telescope, "restore a").starts_with("  restored 0-1\n")
  expect send(edit telescope, "show b") == before
}

test "a scan's restore uses all of the spare room, though a proposal is on an earlier node" {
  var telescope = after_a_loss_beside_ready()
  send_all(edit telescope, ["node z 4 9999", "node w 3 9999", "fail v"])
  expect shown(edit telescope, "b", "proposed") == ["0-3 rank 1 on z"]
  send_all(edit telescope, ["restore a"])
  expect shown(edit telescope, "a", "plan")
    == ["4-7 rank 1 on x", "0 rank 2 on z", "1-3 rank 2 on w"]
  expect offers(telescope) == ["b keep 3 of 4 drop 3"]
}

test "a scan's restore takes from the newest group first, and only what it needs" {
  var telescope = after_a_loss_beside_ready()
  add_group(edit telescope, "c", "4-5", "0-1")
  send_all(edit telescope, ["node z 1 1", "node v 6 9999", "configure c", "node z 7 9999"])
  (count, of_b, of_c) = each(
    (1, "4 of 4 drop none", "2 of 2 drop none"),
    (2, "4 of 4 drop none", "1 of 2 drop 1"),
    (3, "4 of 4 drop none", "0 of 2 drop 0-1"),
    (4, "3 of 4 drop 3", "0 of 2 drop 0-1"),
  )
  send_all(edit telescope, ["fail v", "restore a {count}"])
  expect offers(telescope) == ["b keep {of_b}", "c keep {of_c}"]
}

test "a proposal that a restore cuts back moves to room that the scan can't use" {
  var telescope = after_a_loss_beside_ready()

  // Only b's channels are slow enough for w's network.
  send_all(edit telescope, ["deconfigure b", "average b 8s", "node z 1 1", "configure b"])
  send_all(edit telescope, ["node z 4 9999", "node w 3 16", "fail v", "restore a"])
  expect shown(edit telescope, "a", "plan") == ["4-7 rank 1 on x", "0-3 rank 2 on z"]
  expect shown(edit telescope, "b", "proposed") == ["0-2 rank 1 on w", "3 rank 1 dropped"]
}

test "what's restorable follows which groups are scanning" {
  var telescope = after_a_loss_beside_ready()
  send_all(edit telescope, ["scan b"])
  expect send(edit telescope, "fail v").contains("\n  restorable a 2 of 4 channels 0-1\n")
  expect send(edit telescope, "stop b")
    == "  proposal b keep 4 of 4 drop none\nOK b ready dishes 2-3 channels 4 degraded"
  expect send(edit telescope, "show a", "bo").ends_with(
    "\n  restorable a 4 of 4 channels 0-3\nOK a scanning dishes 0-1 channels 8 dropped 4"
  )
  expect send(edit telescope, "stop a")
    == "  restorable a 2 of 4 channels 0-1\nOK a ready dishes 0-1 channels 8 dropped 4"
  expect send(edit telescope, "restore a")
    == "  restored 0-1\nOK a ready dishes 0-1 channels 8 dropped 2"
  expect offers(telescope) == ["b keep 4 of 4 drop none"]
  send_all(edit telescope, ["deconfigure a"])
  expect send(edit telescope, "restore a").starts_with("ERR wrong-stage")
}

test "two groups are shown the same room, which is held for neither" {
  var telescope = after(["node x 2 9999", "node y 6 9999"])
  add_group(edit telescope, "older", "0-1", "0-3")
  add_group(edit telescope, "newer", "2-3", "0-3")
  send_all(edit telescope, ["configure newer", "configure older", "scan newer", "fail y"])
  send_all(edit telescope, ["accept newer 1", "accept older 1"])
  expect send(edit telescope, "node z 2 9999") == """
      restorable older 2 of 3 channels 1-2
      restorable newer 2 of 3 channels 1-2
    OK node z
    """
  expect send(edit telescope, "nodes").contains("z working processing 0/2 network 0/9999")

  add_group(edit telescope, "third", "4-5", "0")
  expect send(edit telescope, "configure third") == "OK third ready dishes 4-5 channels 1"
  send_all(edit telescope, ["restore older"])
  expect shown(edit telescope, "newer", "restorable") == []
}

// ## What new ranks take

test "a proposal stays in its room when ranks change, though another node now has more" {
  var telescope = scanning_on_two_nodes()
  add_group(edit telescope, "b", "2-3", "0-8")
  send_all(edit telescope, ["node w 9 9999", "configure b", "node z 4 9999", "fail y", "remove b"])
  nodes = send(edit telescope, "nodes")
  send_all(edit telescope, ["rank a 4-7:3"])
  expect shown(edit telescope, "a", "proposed") == ["0-3 rank 2 on z", "4-7 rank 3 on x"]
  expect send(edit telescope, "nodes") == nodes
}

test "a dropped channel that's ranked ahead gets room as a lost one does, and gives it back" {
  var telescope = after_a_loss_beside_ready()
  send_all(edit telescope, ["node z 8 9999", "fail x", "fail v"])
  (line, of_a, of_b) = each(
    ("propose a", "6 of 8 drop 2-3", "2 of 4 drop 2-3"),
    ("stop a", "4 of 8 drop 2-3,6-7", "4 of 4 drop none"),
  )
  send_all(edit telescope, [line, "rank a 0-1:1"])
  expect offers(telescope) == ["a keep {of_a}", "b keep {of_b}"]
  send_all(edit telescope, ["rank a 0-1:2"])
  expect offers(telescope) == ["a keep 4 of 8 drop 0-3", "b keep 4 of 4 drop none"]
}

// ## Taking no more than is needed

// Group a's channels are fast, and b's take much processing. Node p has room for few of a's and
// many of b's, and q for ten of a's or one of b's. Group b is ready, and its proposal fills both.
fn add_wide_group(edit telescope: Telescope, channels: Str, network_of_p: Int) {
  add_group(edit telescope, "b", "2-6", channels, "8s")
  send_all(edit telescope, ["node y 9999 99999", "configure b"])
  (p, q) = ("node p 9999 {network_of_p}", "node q 10 99999")
  send_all(edit telescope, if each(true, false) { [p, q] } else { [q, p] })
  send_all(edit telescope, ["fail y"])
}

fn fast_scan(nodes: [Str], channels: Str) -> Telescope {
  var telescope = after(nodes)
  add_group(edit telescope, "a", "0-1", channels, "10ms")
  send_all(edit telescope, ["configure a", "scan a"])
  telescope
}

test "a restore uses all of the room that one channel leaves, before it takes hundreds more" {
  var telescope = fast_scan(["node w 1 3200", "node x 10 32000"], "0-10")
  send_all(edit telescope, ["fail x", "accept a 1"])
  add_wide_group(edit telescope, "0-720", 28_800)
  expect send(edit telescope, "restore a").starts_with("  restored 1-10\n")
  expect shown(edit telescope, "a", "plan") == ["0 rank 1 on w", "1-10 rank 1 on q"]
  expect offers(telescope) == ["b keep 720 of 721 drop 720"]
}

test "a scan's proposal uses all of the room that one channel leaves, and takes only the rest" {
  var telescope = fast_scan(["node x 12 38400"], "0-11")
  add_wide_group(edit telescope, "0-880", 35_200)
  expect send(edit telescope, "fail x") == """
      proposal a keep 12 of 12 drop none
      proposal b keep 720 of 881 drop 720-880
    OK node x failed
    """
  expect shown(edit telescope, "a", "proposed") == ["0-9 rank 1 on q", "10-11 rank 1 on p"]
}

test "room that a scan doesn't need stays with its group, though an older one is waiting" {
  var telescope = fast_scan(["node x 10 32000"], "0-9")
  add_group(edit telescope, "older", "7-11", "0-99", "8s")
  send_all(edit telescope, ["node v 1000 4000", "configure older"])
  add_wide_group(edit telescope, "0-720", 28_800)
  send_all(edit telescope, ["fail v", "fail x"])
  expect offers(telescope)
    == ["a keep 10 of 10 drop none", "older keep 0 of 100 drop 0-99", "b keep 720 of 721 drop 720"]
}

test "a scan leaves the spare room to a group that it takes from, if it can do without it" {
  var telescope = fast_scan(["node w 1 3200", "node x 5 16000"], "0-5")
  is_restoring = each(true, false)
  if is_restoring { send_all(edit telescope, ["fail x", "accept a 1"]) }
  add_group(edit telescope, "b", "2-6", "0", "8s")
  send_all(edit telescope, ["node y 10 40", "configure b"])

  // Node r has room for one channel of either group.
  send_all(edit telescope, ["node q 10 99999", "node r 10 3200", "fail y"])
  expect shown(edit telescope, "b", "proposed") == ["0 rank 1 on q"]
  send_all(edit telescope, [if is_restoring { "restore a" } else { "fail x" }])
  expect shown(edit telescope, "b", "proposed") == ["0 rank 1 on r"]
}

// Group a scans with one channel. The proposals of b and c, with two channels each, fill z. If
// there's an older group, it's waiting for room. Each group has this many dishes.
fn taking_beside(older: Int?, a: Int, b: Int, c: Int) -> Telescope {
  var telescope = Telescope()
  for at, (name, dishes) in [("older", older), ("a", some(a)), ("b", some(b)), ("c", some(c))] {
    count = dishes else continue
    size = if name == "a" { 1 } else { 2 }
    add_group(edit telescope, name, "{5 * at}-{5 * at + count - 1}", "0-{size - 1}")
    send_all(edit telescope, ["node {name} {size * load.pair_count(count)} 9999"])
    send_all(edit telescope, ["configure {name}"])
  }

  room = 2 * (load.pair_count(b) + load.pair_count(c))
  send_all(edit telescope, ["scan a", "node z {room} 9999", "fail b", "fail c"])
  if older is not none { send_all(edit telescope, ["fail older"]) }
  send_all(edit telescope, ["fail a"])
  telescope
}

test "a scan takes nothing from the newest group, if the next has to give up enough anyway" {
  expect offers(taking_beside(2, 3, 3, 2)) == [
    "older keep 0 of 2 drop 0-1",
    "a keep 1 of 1 drop none",
    "b keep 1 of 2 drop 1",
    "c keep 2 of 2 drop none",
  ]
}

test "what a scan costs each group is the same, whether or not an older one is waiting for room" {
  (older, a, b, c) = (each(2..=3), each(2..=5), each(2..=5), each(2..=5))
  expect offers(taking_beside(older, a, b, c))[1..] == offers(taking_beside(none, a, b, c))
}

// ## Moving aside

test "a scan moves off the room that it took, once another scan's taking leaves enough spare" {
  var telescope = fast_scan(["node x 10 32000"], "0-4")
  add_group(edit telescope, "second", "7-8", "0-4", "10ms")
  send_all(edit telescope, ["configure second", "scan second"])
  add_wide_group(edit telescope, "0-720", 28_800)
  send_all(edit telescope, ["fail x"])
  expect offers(telescope)[2] == "b keep 720 of 721 drop 720"
}

test "a scan moves aside for a group that isn't scanning, and not for another scan" {
  var telescope = after(["node x 8 99999"])
  add_group(edit telescope, "a", "0-1", "0-3")
  add_group(edit telescope, "b", "2-3", "0-3")
  send_all(edit telescope, ["configure a", "scan a", "average b 100ms", "configure b"])
  (is_b_scanning, node_of_a, of_b, place_of_b) =
    each((false, "z", "4 of 4 drop none", "on y"), (true, "y", "0 of 4 drop 0-3", "dropped"))
  if is_b_scanning { send_all(edit telescope, ["scan b"]) }

  // Only a's channels are slow enough for z's network.
  send_all(edit telescope, ["node y 4 9999", "node z 4 128"])
  expect send(edit telescope, "fail x")
    == "  proposal a keep 4 of 4 drop none\n  proposal b keep {of_b}\nOK node x failed"
  expect shown(edit telescope, "a", "proposed") == ["0-3 rank 1 on {node_of_a}"]
  expect shown(edit telescope, "b", "proposed") == ["0-3 rank 1 {place_of_b}"]
  send_all(edit telescope, ["propose a"])
  expect shown(edit telescope, "a", "proposed") == ["0-3 rank 1 on {node_of_a}"]
}

test "a scan moves aside for a ready group when it's asked to, but not by another group's command" {
  var telescope = slow_and_fast_scans()

  // Only a's channels are slow enough for z's network.
  send_all(edit telescope, ["node y 4 9999", "node z 4 128", "fail x", "stop b", "propose b"])
  expect offers(telescope) == ["a keep 4 of 4 drop none", "b keep 0 of 4 drop 0-3"]
  send_all(edit telescope, [each("propose a", "fail x", "recover z")])
  expect offers(telescope) == ["a keep 4 of 4 drop none", "b keep 4 of 4 drop none"]
}

test "a scan moves onto a new node, if the groups that are waiting keep more that way" {
  var telescope = after(["node x 999 99999"])
  for (name, dishes, time) in [("a", "0-1", "100ms"), ("b", "2-6", "8s"), ("c", "7-9", "1s")] {
    add_group(edit telescope, name, dishes, "0-7", time)
    send_all(edit telescope, ["configure {name}"])
  }

  // If a stayed where it is, w would carry two of b's channels and one of c's. With the faster
  // network, the room that they then leave lets a move a second time.
  (network, of_c) = each((640, "3 of 8 drop 3-7"), (1_000, "4 of 8 drop 4-7"))
  send_all(edit telescope, ["scan a", "node y 81 640", "node z 9 1960", "fail x"])
  send_all(edit telescope, ["node w 25 {network}"])
  expect offers(telescope)
    == ["a keep 8 of 8 drop none", "b keep 8 of 8 drop none", "c keep {of_c}"]
}
