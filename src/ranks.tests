// Tests `rank`, and how proposals and restores go by the new ranks.
import ./helpers {
  after, after_a_loss, large_scan, scanning_on_two_nodes, send, send_all, shown, two_large_scans,
}
import ./spans
import ./telescope { Telescope }

test "a new rank may cover part of a band or several, and neighbors of one rank are joined" {
  var telescope = after(["create a", "channels a 0-3:2 4-7:3 8-9:3 20-21:4 22:4 65535:9"])
  expect send(edit telescope, "rank a 2-5 65535:4") == "OK a idle dishes none channels 14"
  expect shown(edit telescope, "a", "band")
    == ["2-5 rank 1", "0-1 rank 2", "6-9 rank 3", "20-22 rank 4", "65535 rank 4"]
}

test "a change of ranks may leave 256 bands, and no more" {
  var telescope = after(["create c"])
  expect send(edit telescope, "rank c 0") == "ERR not-chosen channel 0 is not in this group"
  odd = List.filled_by(127, i => "{2 * i + 1}:2").join(" ")
  send_all(edit telescope, ["channels c 0-999", "rank c {odd}"])
  expect shown(edit telescope, "c", "band").size == 255
  expect send(edit telescope, "rank c 500:2") == "ERR bad-value expected at most 256 bands"
  expect send(edit telescope, "rank c 500:2 1000").starts_with("ERR not-chosen channel 1000 ")
  send_all(edit telescope, ["rank c 999:2"])
  expect shown(edit telescope, "c", "band").size == 256
  send_all(edit telescope, ["rank c 0-999:7"])
  expect shown(edit telescope, "c", "band") == ["0-999 rank 7"]
}

test "a change of ranks may name more bands than it leaves" {
  var telescope = after(["create c", "channels c 0-999"])
  send_all(edit telescope, ["rank c " + List.filled_by(300, i => "{i}:2").join(" ")])
  expect shown(edit telescope, "c", "band") == ["300-999 rank 1", "0-299 rank 2"]
}

test "new ranks are checked as they're written, then for their group, and then for their channels" {
  var telescope = after(["create a", "channels a 0-7"])
  for (line, operator, error) in [
    ("rank b 9:0", "bo", "bad-value expected a number from 1 to 999"),
    ("rank b 9 9", "bo", "overlap channel 9 is in two bands"),
    ("rank b 9", "bo", "no-such-group no group has that name"),
    ("rank a 9", "bo", "not-yours that group belongs to ann"),
    ("rank a 20:1 6-9:2", "ann", "not-chosen channel 8 is not in this group"),
  ] {
    expect send(edit telescope, line, operator) == "ERR {error}"
  }
}

test "help lists rank" {
  var telescope = Telescope()
  expect send(edit telescope, "help").contains("\n  rank GROUP BAND... ")
}

test "a scan's ranks can change, and no channel moves" {
  var telescope = scanning_on_two_nodes()
  nodes = send(edit telescope, "nodes")
  expect send(edit telescope, "rank a 0-1:1 6-7:3") == "OK a scanning dishes 0-1 channels 8"
  expect shown(edit telescope, "a", "plan")
    == ["0-1 rank 1 on y", "4-5 rank 1 on x", "2-3 rank 2 on y", "6-7 rank 3 on x"]
  expect send(edit telescope, "nodes") == nodes
}

test "a failure and a restore go by the new ranks" {
  var telescope = scanning_on_two_nodes()
  send_all(edit telescope, ["rank a 0-1:1 6-7:3"])
  expect send(edit telescope, "fail y") == "  proposal a keep 4 of 8 drop 2-3,6-7\nOK node y failed"
  send_all(edit telescope, ["accept a 4"])
  expect shown(edit telescope, "a", "plan")
    == ["0-1 rank 1 on x", "4-5 rank 1 on x", "2-3 rank 2 dropped", "6-7 rank 3 dropped"]
  expect send(edit telescope, "node z 3 9999") == "  restorable a 3 of 4 channels 2-3,6\nOK node z"
}

test "a scan's bands are joined and split, and giving the same ranks again changes nothing" {
  var telescope = scanning_on_two_nodes()
  send_all(edit telescope, ["rank a 2-5"])
  expect shown(edit telescope, "a", "band") == ["2-7 rank 1", "0-1 rank 2"]
  expect shown(edit telescope, "a", "plan")
    == ["2-3 rank 1 on y", "4-7 rank 1 on x", "0-1 rank 2 on y"]
  before = send(edit telescope, "show a")
  send_all(edit telescope, ["rank a 2-5"])
  expect send(edit telescope, "show a") == before
  send_all(edit telescope, ["rank a 2-3:2"])
  expect shown(edit telescope, "a", "band") == ["4-7 rank 1", "0-3 rank 2"]
  expect shown(edit telescope, "a", "plan") == ["4-7 rank 1 on x", "0-3 rank 2 on y"]
}

test "a refused change of ranks leaves a scan as it was" {
  var telescope = scanning_on_two_nodes()
  before = send(edit telescope, "show a")
  for (line, operator, error) in [
    ("rank a 20:3 6-9:2", "ann", "not-chosen channel 8 is not in this group"),
    ("rank a 0-3:1 3-4:2", "ann", "overlap channel 3 is in two bands"),
    ("rank a 0:1000", "ann", "bad-value expected a number from 1 to 999"),
    ("rank a", "ann", "usage rank GROUP BAND..."),
    ("rank a 0:1", "bob", "not-yours that group belongs to ann"),
    ("channels a 0-7", "ann", "wrong-stage stop the scan first"),
  ] {
    expect send(edit telescope, line, operator) == "ERR {error}"
  }

  expect send(edit telescope, "show a") == before
}

test "a ready or idle group stays so when its ranks change, and is configured by the new ones" {
  var telescope = scanning_on_two_nodes()
  send_all(edit telescope, ["stop a"])
  expect send(edit telescope, "rank a 7:5") == "OK a ready dishes 0-1 channels 8"
  expect shown(edit telescope, "a", "plan").last() == "7 rank 5 on x"
  send_all(edit telescope, ["deconfigure a"])
  expect send(edit telescope, "rank a 0") == "OK a idle dishes 0-1 channels 8"
  send_all(edit telescope, ["configure a"])
  expect send(edit telescope, "fail y").starts_with("  proposal a keep 4 of 8 drop 1-3,7\n")
}

test "a waiting proposal drops by the new ranks, and the plan stands if the node recovers" {
  var telescope = scanning_on_two_nodes()
  send_all(edit telescope, ["fail y"])
  expect send(edit telescope, "rank a 0-1:1 6-7:3")
    == "  proposal a keep 4 of 8 drop 2-3,6-7\nOK a scanning dishes 0-1 channels 8 degraded"
  expect shown(edit telescope, "a", "proposed")
    == ["0-1 rank 1 on x", "4-5 rank 1 on x", "2-3 rank 2 dropped", "6-7 rank 3 dropped"]
  send_all(edit telescope, ["recover y"])
  expect shown(edit telescope, "a", "plan")
    == ["0-1 rank 1 on y", "4-5 rank 1 on x", "2-3 rank 2 on y", "6-7 rank 3 on x"]
}

test "a dropped channel stays dropped whatever its new rank, and is restored by that rank" {
  var telescope = after_a_loss()
  send_all(edit telescope, ["node z 2 9999"])
  expect send(edit telescope, "rank a 3:1 1:3 6-7:4")
    == "  restorable a 2 of 4 channels 0,3\nOK a scanning dishes 0-1 channels 8 dropped 4"
  expect shown(edit telescope, "a", "plan") == [
    "3 rank 1 dropped",
    "4-5 rank 1 on x",
    "0 rank 2 dropped",
    "2 rank 2 dropped",
    "1 rank 3 dropped",
    "6-7 rank 4 on x",
  ]
  expect send(edit telescope, "restore a 1")
    .starts_with("  restored 3\n  restorable a 1 of 3 channels 0\n")
  expect shown(edit telescope, "a", "plan")[..2] == ["3 rank 1 on z", "4-5 rank 1 on x"]
}

test "a later failure drops kept channels for the sake of better ones that were dropped" {
  var telescope = after_a_loss()
  send_all(edit telescope, ["rank a 0-3:1 4:3 5-7:2", "node z 3 9999"])
  expect send(edit telescope, "fail x").starts_with("  proposal a keep 3 of 8 drop 3-7\n")
  send_all(edit telescope, ["accept a 3"])
  expect shown(edit telescope, "a", "plan")
    == ["0-2 rank 1 on z", "3 rank 1 dropped", "5-7 rank 2 dropped", "4 rank 3 dropped"]
  expect send(edit telescope, "recover x").starts_with("  restorable a 4 of 5 channels 3,5-7\n")
}

// The node of each of a group's channels, by number.
fn nodes_by_channel(edit telescope: Telescope, name: Str) -> List<Text> {
  var nodes = List<Text>()
  for line in shown(edit telescope, name, "plan") {
    span = spans.parse(line.cut(' ').0, 65_536) else panic("no channels in {line}")
    nodes.grow_to(span.end, "")
    for channel in span.first..span.end { nodes[channel] = line.cut_last(' ').1 else "" }
  }

  nodes
}

test "3,000 spoiled channels are ranked last during a scan, and are then the first to go" {
  var telescope = two_large_scans()
  (nodes, other) = (nodes_by_channel(edit telescope, "hi"), send(edit telescope, "show psr"))
  expect send(edit telescope, "rank hi 24000-26999:4")
    == "OK hi scanning dishes 0-47 channels 32768"
  expect nodes.size == 32_768 and nodes_by_channel(edit telescope, "hi") == nodes
  expect send(edit telescope, "show psr") == other
  expect send(edit telescope, "fail n2")
    .starts_with("  proposal hi keep 30646 of 32768 drop 24878-26999\n")
}

// ## Proposals that bring channels back

test "a failure proposes the best of all the chosen channels, even those that were dropped" {
  var telescope = after_a_loss()
  send_all(edit telescope, ["rank a 0-3:1 4-7:9", "node z 2 9999"])
  expect send(edit telescope, "fail x") == "  proposal a keep 2 of 8 drop 2-7\nOK node x failed"
  expect send(edit telescope, "node z 6 9999") == "  proposal a keep 6 of 8 drop 6-7\nOK node z"
  expect send(edit telescope, "recover x")
    == "  restorable a 4 of 4 channels 0-3\nOK node x working"
  expect shown(edit telescope, "a", "plan") == ["0-3 rank 1 dropped", "4-7 rank 9 on x"]
  send_all(edit telescope, ["fail x"])
  expect send(edit telescope, "accept a 6") == "OK a scanning dishes 0-1 channels 8 dropped 2"
  expect shown(edit telescope, "a", "plan")
    == ["0-3 rank 1 on z", "4-5 rank 9 on z", "6-7 rank 9 dropped"]
}

test "new ranks add a dropped channel to a proposal just while it's ahead of one in the plan" {
  var telescope = after_a_loss()
  send_all(edit telescope, ["node z 8 9999"])
  expect send(edit telescope, "fail x").starts_with("  proposal a keep 4 of 8 drop 0-3\n")
  expect send(edit telescope, "rank a 0-1:1").starts_with("  proposal a keep 6 of 8 drop 2-3\n")
  expect send(edit telescope, "rank a 0-1:2").starts_with("  proposal a keep 4 of 8 drop 0-3\n")
  expect send(edit telescope, "nodes").contains("  z working processing 4/8 ")
}

test "1,744 dropped channels that are ranked first return with the next proposal" {
  var telescope = large_scan()
  send_all(edit telescope, ["fail n2", "accept hi 31024", "rank hi 8000-9999:1 24000-26999:4"])
  before = nodes_by_channel(edit telescope, "hi")
  expect send(edit telescope, "fail n3")
    .starts_with("  proposal hi keep 26592 of 32768 drop 4824-7999,24000-26999\n")
  send_all(edit telescope, ["accept hi 26592"])
  for channel, node in nodes_by_channel(edit telescope, "hi") {
    expect node == before[channel] or node == "dropped" or before[channel] is "n3" | "dropped"
  }
}
