// Tests `restore`. What it takes from other groups is in src/sharing.tests.
import ./helpers { add_group, after, after_a_loss, send, send_all, shown, two_large_scans }

test "dropped channels come back when they're asked for, and the scan goes on" {
  var telescope = after_a_loss()
  expect shown(edit telescope, "a", "restorable") == []
  expect send(edit telescope, "restore a") == "ERR no-room only 0 of the 4 channels fit"
  expect send(edit telescope, "recover y")
    == "  restorable a 4 of 4 channels 0-3\nOK node y working"
  expect shown(edit telescope, "a", "plan") == ["4-7 rank 1 on x", "0-3 rank 2 dropped"]
  expect send(edit telescope, "restore a") == "  restored 0-3\nOK a scanning dishes 0-1 channels 8"
  expect shown(edit telescope, "a", "plan") == ["4-7 rank 1 on x", "0-3 rank 2 on y"]
  expect send(edit telescope, each("restore a", "restore a 1"))
    == "ERR not-dropped the group has dropped 0 of its channels"
}

test "a restore with a count brings back just that many, or is refused" {
  var telescope = after_a_loss()
  expect send(edit telescope, "node z 3 9999") == "  restorable a 3 of 4 channels 0-2\nOK node z"
  for (line, error) in [
    ("restore a 4", "no-room only 3 of the 4 channels fit"),
    ("restore a 5", "not-dropped the group has dropped 4 of its channels"),
    ("restore a 65536", "not-dropped the group has dropped 4 of its channels"),
    ("restore a 0", "bad-value expected a number from 1 to 65536"),
    ("restore a 65537", "bad-value expected a number from 1 to 65536"),
    ("restore a 1 2", "usage restore GROUP [COUNT]"),
    ("restore b", "no-such-group no group has that name"),
  ] {
    expect send(edit telescope, line) == "ERR {error}"
  }

  expect send(edit telescope, "restore a", "bo") == "ERR not-yours that group belongs to ann"
  expect send(edit telescope, "restore a 1") == """
      restored 0
      restorable a 2 of 3 channels 1-2
    OK a scanning dishes 0-1 channels 8 dropped 3
    """
  expect send(edit telescope, "restore a").starts_with("  restored 1-2\n")
  expect shown(edit telescope, "a", "plan")
    == ["4-7 rank 1 on x", "0-2 rank 2 on z", "3 rank 2 dropped"]
  expect send(edit telescope, "restore a 1") == "ERR no-room only 0 of the 1 channels fit"
}

test "restored channels are spread in proportion to the spare room, under both limits" {
  var telescope = after_a_loss()
  expect send(edit telescope, "node z 99 64") == "  restorable a 2 of 4 channels 0-1\nOK node z"
  send_all(edit telescope, ["node w 6 9999", "restore a"])
  expect shown(edit telescope, "a", "plan")
    == ["4-7 rank 1 on x", "0 rank 2 on z", "1-3 rank 2 on w"]
}

test "the best rank comes back first, and the lowest numbers within a rank" {
  var telescope = after(["node x 1 9999", "node y 9 9999"])
  add_group(edit telescope, "a", "0-1", "0-1:3 30-32:2 20-21:2 40-42:1")
  send_all(edit telescope, ["configure a", "fail y", "accept a 1", "recover y"])
  for (count, listed) in [(1, "41"), (4, "20-21,30,42"), (3, "0,31-32")] {
    expect send(edit telescope, "restore a {count}").starts_with("  restored {listed}\n")
  }

  expect send(edit telescope, "restore a") == "  restored 1\nOK a ready dishes 0-1 channels 10"
}

test "a restore waits for the proposal, and a later failure treats its channels like any others" {
  var telescope = after_a_loss()
  send_all(edit telescope, ["node z 6 9999"])
  expect send(edit telescope, "fail x") == "  proposal a keep 4 of 8 drop 0-3\nOK node x failed"
  expect send(edit telescope, each("restore a", "restore a 5")).starts_with("ERR degraded")
  expect send(edit telescope, "accept a 4")
    == "  restorable a 2 of 4 channels 0-1\nOK a scanning dishes 0-1 channels 8 dropped 4"
  expect send(edit telescope, "restore a").starts_with("  restored 0-1\n")
  send_all(edit telescope, ["node w 5 9999"])
  expect send(edit telescope, "fail z") == "  proposal a keep 5 of 8 drop 1-3\nOK node z failed"
}

test "an idle group has nothing to restore" {
  var telescope = after_a_loss()
  send_all(edit telescope, ["recover y", "stop a", "deconfigure a"])
  expect send(edit telescope, each("restore a", "restore a 9"))
    == "ERR wrong-stage configure the group first"
}

test "help lists restore" {
  var telescope = Telescope()
  expect send(edit telescope, "help").contains("\n  restore GROUP [COUNT] ")
}

test "2,122 channels come back to a recovered node, and no other channel moves" {
  var telescope = two_large_scans()
  send_all(edit telescope, ["fail n2", "accept hi 30646"])
  expect send(edit telescope, "recover n2")
    == "  restorable hi 2122 of 2122 channels 7878-9999\nOK node n2 working"

  (plan, other) = (shown(edit telescope, "hi", "plan"), send(edit telescope, "show psr"))
  expect plan.last() == "7878-9999 rank 3 dropped"
  expect send(edit telescope, "restore hi")
    == "  restored 7878-9999\nOK hi scanning dishes 0-47 channels 32768"
  expect shown(edit telescope, "hi", "plan") == plan[..plan.size - 1] + ["7878-9999 rank 3 on n2"]
  expect send(edit telescope, "show psr") == other
}
