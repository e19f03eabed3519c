// These tests run the real main on a simulated network, disk and clock.
import tasks
import server/scenarios {
  close, kill, power_loss, run_command, set_disk_fault, start, wait, write_bytes,
}
import ./helpers { set_up_lines }

with scenarios

fn with_server(scenario: fn()) {
  operators = "OPERATORS=ann:ann-0123456789abcdef,bo:bo-0123456789abcdef"
  scenarios.run(main, settings: [operators, "--listen", "127.0.0.1:8090"], scenario)
}

// Sends a line on the named connection, which stays open, and returns what comes back.
fn send(connection: Str, line: Str) -> Text {
  write_bytes(connection, "{line}\n", 10s).bytes().utf8_lossy().trim_end()
}

fn sign_in(connection: Str, operator: Str) {
  expect send(connection, "login {operator}-0123456789abcdef") == "OK hello {operator}"
}

fn add_group(connection: Str, name: Str, dishes: Str, bands: Str) {
  for line in set_up_lines(name, dishes, bands) { expect send(connection, line).starts_with("OK") }
}

test "without a valid token, the connection is closed and nothing is run" {
  with_server(() => {
    for (line, error) in [
      ("nodes", "ERR usage login TOKEN\n"),
      ("login eve-0123456789abcdef", "ERR denied no operator has that token\n"),
    ] {
      reply = write_bytes(line, "{line}\nnode n1 1 1\n", 1s)
      expect reply.bytes() == error and reply.is_closed()
    }

    sign_in("ann", "ann")
    expect send("ann", "nodes") == "OK nodes 0"
  })
}

test "an operator may stay silent for hours" {
  with_server(() => {
    sign_in("ann", "ann")
    wait(12h)
    expect send("ann", "nodes") == "OK nodes 0"
  })
}

test "nodes survive a power failure" {
  with_server(() => {
    sign_in("before", "ann")
    expect send("before", "node n1 100 2000") == "OK node n1"
    power_loss()
    start([])
    sign_in("after", "ann")
    expect send("after", "nodes") == "  n1 working processing 0/100 network 0/2000\nOK nodes 1"
  })
}

test "a change that can't be saved is reported, and isn't seen" {
  with_server(() => {
    sign_in("ann", "ann")
    set_disk_fault(:full)
    expect send("ann", "node n1 1 1") == "ERR not-saved nothing was changed, so try again later"
    expect send("ann", "nodes") == "OK nodes 0"
  })
}

test "a typing mistake leaves the session open, and quit or an endless line ends it" {
  with_server(() => {
    sign_in("ann", "ann")
    expect send("ann", "\r\nnodez\r") == "ERR unknown-command try help"
    reply = write_bytes("ann", "quit\nnodes\n", 1s)
    expect reply.bytes() == "OK goodbye\n" and reply.is_closed()
    expect send("bo", "x".repeat(9_000)) == "ERR too-long a line can have 8192 bytes"
  })
}

test "a second login, a line that isn't UTF-8 and a misused quit leave the session open" {
  with_server(() => {
    sign_in("ann", "ann")
    expect send("ann", "login ann-0123456789abcdef") == "ERR unknown-command try help"
    expect write_bytes("ann", [0xff, '\n'], 1s).bytes() == "ERR unknown-command try help\n"
    expect send("ann", "quit now") == "ERR usage quit"
    expect send("ann", "groups") == "OK groups 0"
  })
}

test "a line that's left unfinished for a minute ends the session, and isn't run" {
  with_server(() => {
    sign_in("ann", "ann")
    early = write_bytes("ann", "create b", 59s)
    expect early.bytes() == "" and not early.is_closed()
    late = write_bytes("ann", "", 3s)
    expect late.bytes() == "" and late.is_closed()
    sign_in("later", "ann")
    expect send("later", "groups") == "OK groups 0"
  })
}

test "an operator's groups go with their name when it's given a new token" {
  with_server(() => {
    sign_in("before", "ann")
    for line in ["create a", "claim a 0-1"] { expect send("before", line).starts_with("OK") }
    start(["OPERATORS=ann:new-0123456789abcdef"])
    expect send("old", "login ann-0123456789abcdef") == "ERR denied no operator has that token"
    expect send("new", "login new-0123456789abcdef") == "OK hello ann"
    expect send("new", "remove a") == "OK a removed"
    expect send("new", "dishes") == "OK free 0-63"
  })
}

test "the server doesn't start without operators" {
  scenarios.run(main, autostart: false, () => {
    result = run_command("--listen 127.0.0.1:8090")
    expect result.exit_code == 2 and result.stderr.contains("OPERATORS")
  })
}

test "a second server can't use the data of a running one, which goes on answering" {
  with_server(() => {
    sign_in("ann", "ann")
    expect run_command("--listen 127.0.0.1:8091").exit_code == 3
    expect send("ann", "create a") == "OK a idle dishes none channels 0"
  })
}

test "when two operators claim the same dish at once, one gets it" {
  with_server(() => {
    operators = ["ann", "bo"]
    for name in operators {
      sign_in(name, name)
      _ = send(name, "create {name}")
    }

    replies = simulate(only: [], () => tasks.map(operators, name => send(name, "claim {name} 7")))
    expect replies.count(reply => reply.starts_with("OK")) == 1
    expect replies.count(reply => reply.starts_with("ERR dish-taken")) == 1
  })
}

test "when two groups are configured at once with room for one, one gets it" {
  with_server(() => {
    operators = ["ann", "bo"]
    for name in operators { sign_in(name, name) }
    _ = send("ann", "node n 10 9999")
    add_group("ann", "ann", "0-1", "0-5")
    add_group("bo", "bo", "2-3", "0-5")
    replies = simulate(only: [], () => tasks.map(operators, name => send(name, "configure {name}")))
    expect replies.count(reply => reply.starts_with("OK")) == 1
    expect replies.has("ERR no-room only 4 of the 6 channels fit")
  })
}

test "a scan outlasts its session, and a power failure" {
  with_server(() => {
    sign_in("first", "ann")
    add_group("first", "a", "0-1", "0-5")
    for line in ["node n 10 9999", "configure a", "scan a"] { _ = send("first", line) }
    before = send("first", "show a")
    expect before.ends_with("OK a scanning dishes 0-1 channels 6")
    close("first")
    sign_in("second", "ann")
    expect send("second", "show a") == before

    power_loss()
    start([])
    sign_in("third", "ann")
    expect send("third", "show a") == before
    expect send("third", "stop a") == "OK a ready dishes 0-1 channels 6"
  })
}

fn receive(connection: Str) -> Text { write_bytes(connection, "", 1s).bytes().utf8_lossy() }

// Ann scans channels 0-7 on two nodes that each have room for five, and Bo is signed in.
fn start_scanning() {
  for name in ["ann", "bo"] { sign_in(name, name) }
  add_group("ann", "a", "0-1", "0-7")
  for line in ["node x 5 9999", "node y 5 9999", "configure a", "scan a"] {
    expect send("ann", line).starts_with("OK")
  }
}

test "the owner's sessions are told of a proposal without asking, and again when it's settled" {
  with_server(() => {
    start_scanning()
    expect send("bo", "fail x") == "  proposal a keep 5 of 8 drop 5-7\nOK node x failed"
    expect receive("ann") == "NOTICE proposal a keep 5 of 8 drop 5-7\n"
    expect send("later", "login ann-0123456789abcdef")
      == "OK hello ann\nNOTICE proposal a keep 5 of 8 drop 5-7"

    _ = send("bo", "create b")
    expect receive("ann") == ""
    _ = send("later", "accept a 5")
    expect receive("ann") == "NOTICE settled a\n"
    expect receive("bo") == ""
  })
}

test "a notice doesn't lose the line that's being typed" {
  with_server(() => {
    start_scanning()
    _ = write_bytes("ann", "dis", 1s)
    _ = send("bo", "fail x")
    expect send("ann", "hes") == "NOTICE proposal a keep 5 of 8 drop 5-7\nOK free 2-63"
  })
}

test "an accept that races a second failure never takes a loss that wasn't seen" {
  with_server(() => {
    start_scanning()
    _ = send("bo", "fail x")
    (reply, _) = simulate(
      only: [],
      () => tasks.all(() => send("ann", "accept a 5"), () => send("bo", "fail y")),
    )
    expect send("bo", "show a").ends_with(
      if reply.contains("ERR stale-proposal") {
        "OK a scanning dishes 0-1 channels 8 degraded"
      } else {
        "OK a scanning dishes 0-1 channels 8 dropped 3 degraded"
      }
    )
  })
}

// This runs many times, each with a different crash, power loss or disk fault.
test "whatever fails, a report and its proposal are saved together, and a confirmed one is kept" {
  with_server(() => {
    start_scanning()
    reply = simulate(() => send("bo", "fail x"))

    // A save may outlast its connection, so the node and the proposal are read from one reply.
    sign_in("reader", "bo")
    shown = send("reader", "show a")
    was_saved = shown.contains("lost on x")
    expect shown.contains("proposal a keep 5") == was_saved
    expect was_saved or not reply.ends_with("OK node x failed")
    expect not (was_saved and reply.starts_with("ERR not-saved"))
  })
}

// Ann's group a scans on x, and Bo's group b is ready on y. Both nodes are full.
fn start_scanning_beside_ready() {
  for name in ["ann", "bo"] { sign_in(name, name) }
  add_group("ann", "a", "0-1", "0-3")
  for line in ["node x 4 9999", "configure a", "scan a", "node y 4 9999"] {
    expect send("ann", line).starts_with("OK")
  }

  add_group("bo", "b", "2-3", "0-1:2 2-3:1")
  expect send("bo", "configure b").starts_with("OK")
}

test "a scan's owner is told when another group frees room for it" {
  with_server(() => {
    start_scanning_beside_ready()
    _ = send("bo", "fail x")
    expect receive("ann") == "NOTICE proposal a keep 0 of 4 drop 0-3\n"
    expect send("bo", "remove b") == "OK b removed"
    expect receive("ann") == "NOTICE proposal a keep 4 of 4 drop none\n"
  })
}

test "a proposal that grew is saved with the command that freed the room" {
  with_server(() => {
    start_scanning_beside_ready()
    _ = send("bo", "fail x")
    expect send("bo", "deconfigure b").starts_with("OK")
    kill()
    start([])
    sign_in("reader", "bo")
    expect send("reader", "show a").contains("proposal a keep 4 of 4 drop none")
  })
}

test "a new group that races the freeing of room never gets it before a waiting scan" {
  with_server(() => {
    start_scanning_beside_ready()
    sign_in("other", "bo")
    add_group("other", "c", "4-5", "0-3")
    _ = send("bo", "fail x")
    (removed, configured) = simulate(
      only: [],
      () => tasks.all(() => send("bo", "remove b"), () => send("other", "configure c")),
    )
    expect removed == "OK b removed" and configured.starts_with("ERR no-room")
    expect send("bo", "show a").contains("proposal a keep 4 of 4 drop none")
  })
}

test "both owners are told when a scan takes room from a proposal, and when it gives it back" {
  with_server(() => {
    start_scanning_beside_ready()
    for line in ["node z 6 9999", "fail y"] { _ = send("ann", line) }
    expect receive("bo") == "NOTICE proposal b keep 4 of 4 drop none\n"
    expect send("ann", "fail x").ends_with("NOTICE proposal a keep 4 of 4 drop none")
    expect receive("bo") == "NOTICE proposal b keep 2 of 4 drop 0-1\n"
    expect send("ann", "recover x")
      == "  proposal b keep 4 of 4 drop none\nOK node x working\nNOTICE settled a"
    expect receive("bo") == "NOTICE proposal b keep 4 of 4 drop none\n"
  })
}

test "both owners are told when a group stops scanning and loses room to a scan" {
  with_server(() => {
    start_scanning_beside_ready()
    for line in ["scan b", "node z 6 9999", "fail y", "fail x"] { _ = send("bo", line) }
    expect receive("ann") == "NOTICE proposal a keep 2 of 4 drop 2-3\n"
    expect send("bo", "stop b").ends_with("NOTICE proposal b keep 2 of 4 drop 0-1")
    expect receive("ann") == "NOTICE proposal a keep 4 of 4 drop none\n"
  })
}

test "there's no notice about a group that a scan took nothing from" {
  with_server(() => {
    start_scanning_beside_ready()
    add_group("bo", "c", "4-5", "0-3")
    (room, notices) = each((10, "NOTICE proposal c keep 2 of 4 drop 2-3\n"), (12, ""))
    for line in ["node y 8 9999", "configure c", "node z {room} 9999", "fail y"] {
      _ = send("bo", line)
    }

    _ = send("ann", "fail x")
    expect receive("bo") == notices
  })
}

test "an accept that races a scan's failure either keeps its room, or is refused" {
  with_server(() => {
    start_scanning_beside_ready()
    for line in ["node z 6 9999", "fail y"] { _ = send("bo", line) }
    (accepted, failed) = simulate(
      only: [],
      () => tasks.all(() => send("bo", "accept b 4"), () => send("ann", "fail x")),
    )
    if accepted.contains("ERR stale-proposal") {
      expect failed.contains("proposal a keep 4 of 4")
    } else {
      expect accepted.starts_with("OK b ready") and failed.contains("proposal a keep 2 of 4")
    }
  })
}

// ## Restoring

// Ann's group a scans with 4-7 on x, which is full. It dropped 0-3 when y failed.
fn start_after_a_loss() {
  start_on_two_full_nodes()
  for line in ["fail y", "accept a 4"] { expect not send("ann", line).contains("ERR") }
}

test "the owner is told when channels could come back, and a restore survives a kill" {
  with_server(() => {
    start_after_a_loss()
    expect send("ann", "recover y") == """
        restorable a 4 of 4 channels 0-3
      OK node y working
      NOTICE restorable a 4 of 4 channels 0-3
      """
    expect send("ann", "restore a")
      == "  restored 0-3\nOK a scanning dishes 0-1 channels 8\nNOTICE restorable a none"

    kill()
    start([])
    sign_in("after", "ann")
    expect send("after", "show a").contains("plan 4-7 rank 1 on x\n  plan 0-3 rank 2 on y\n")
    expect send("after", "restore a").starts_with("ERR not-dropped")
  })
}

test "only the owner's sessions are told when another group changes what's restorable" {
  with_server(() => {
    start_after_a_loss()
    _ = send("ann", "recover y")
    add_group("bo", "b", "2-3", "0-2")
    expect receive("ann") == ""
    expect send("bo", "configure b") == "OK b ready dishes 2-3 channels 3"
    expect receive("ann") == "NOTICE restorable a 1 of 4 channels 0\n"
    expect send("later", "login ann-0123456789abcdef")
      == "OK hello ann\nNOTICE restorable a 1 of 4 channels 0"

    expect send("bo", "remove b") == "OK b removed"
    for session in ["ann", "later"] {
      expect receive(session) == "NOTICE restorable a 4 of 4 channels 0-3\n"
    }

    expect send("ann", "show a").ends_with("OK a scanning dishes 0-1 channels 8 dropped 4")
  })
}

test "a group has no restorable line while it has a proposal" {
  with_server(() => {
    start_after_a_loss()
    _ = send("ann", "node z 6 9999")
    _ = send("bo", "fail x")
    expect receive("ann") == "NOTICE proposal a keep 4 of 8 drop 0-3\nNOTICE restorable a none\n"
    expect send("ann", "accept a 4")
      .ends_with("\nNOTICE settled a\nNOTICE restorable a 2 of 4 channels 0-1")
  })
}

test "the owner is told when the line goes, whatever the reason" {
  with_server(() => {
    start_after_a_loss()
    for line in ["recover y", "stop a"] { _ = send("ann", line) }
    expect send("ann", each("remove a", "deconfigure a", "configure a", "fail y", "node y 4 31"))
      .ends_with("\nNOTICE restorable a none")
  })
}

// Bo's group b is on v, which is about to fail, and z has room for six.
fn start_after_a_loss_beside_ready() {
  start_after_a_loss()
  add_group("bo", "b", "2-3", "0-3")
  for line in ["node v 4 9999", "configure b", "node z 6 9999"] {
    expect not send("bo", line).contains("ERR")
  }
}

test "a proposal's owner is told just when a restore takes from it" {
  with_server(() => {
    start_after_a_loss_beside_ready()
    _ = send("bo", "fail v")
    expect send("ann", "restore a 2").contains("  restored 0-1\n")
    expect receive("bo") == ""
    expect send("ann", "restore a").starts_with("  restored 2-3\n")
    expect receive("bo") == "NOTICE proposal b keep 2 of 4 drop 2-3\n"
  })
}

test "a scan's owner is told of more that's restorable when another scan stops" {
  with_server(() => {
    start_after_a_loss_beside_ready()
    for line in ["scan b", "fail v"] { _ = send("bo", line) }
    expect receive("ann").ends_with("NOTICE restorable a 2 of 4 channels 0-1\n")
    _ = send("bo", "stop b")
    expect receive("ann") == "NOTICE restorable a 4 of 4 channels 0-3\n"
  })
}

test "when two groups restore into the same room at once, one gets it" {
  with_server(() => {
    start_after_a_loss()
    add_group("bo", "b", "2-3", "0-4")
    for line in ["node v 1 9999", "recover y", "configure b", "fail y", "accept b 1", "recover y"] {
      expect not send("bo", line).contains("ERR")
    }

    expect receive("ann").ends_with("NOTICE restorable a 4 of 4 channels 0-3\n")
    (of_a, of_b) = simulate(
      only: [],
      () => tasks.all(() => send("ann", "restore a"), () => send("bo", "restore b")),
    )
    expect [of_a, of_b].count(reply => reply.contains("  restored ")) == 1
    expect [of_a, of_b].count(reply => reply.contains("ERR no-room only 0 of the 4")) == 1
  })
}

test "an accept that races a scan's restore either keeps its room, or is refused" {
  with_server(() => {
    start_after_a_loss_beside_ready()
    _ = send("bo", "fail v")
    (accepted, restored) = simulate(
      only: [],
      () => tasks.all(() => send("bo", "accept b 4"), () => send("ann", "restore a")),
    )
    if accepted.contains("ERR stale-proposal") {
      expect restored.contains("  restored 0-3\n")
    } else {
      expect accepted.starts_with("OK b ready") and restored.contains("  restored 0-1\n")
    }
  })
}

test "whatever fails, a restore is saved with the room that it takes, and a confirmed one is kept" {
  with_server(() => {
    start_after_a_loss_beside_ready()
    _ = send("bo", "fail v")
    _ = receive("ann")
    reply = simulate(() => send("ann", "restore a"))

    // A save may outlast its connection, so both groups are read from one reply.
    _ = send("reader", "login bo-0123456789abcdef")
    listed = send("reader", "fail v")
    was_saved = not listed.contains("  restorable a 4 of 4 channels 0-3\n")
    expect listed.contains("  proposal b keep {if was_saved { 2 } else { 4 }} of 4")
    expect was_saved or not reply.contains("OK a scanning")
    expect not (was_saved and reply.starts_with("ERR not-saved"))
  })
}

// ## Changing ranks

// Ann's group a scans with 4-7 on x and 0-3 on y, which are both full.
fn start_on_two_full_nodes() {
  for name in ["ann", "bo"] { sign_in(name, name) }
  add_group("ann", "a", "0-1", "0-3:2 4-7:1")
  for line in ["node x 4 9999", "node y 4 9999", "configure a", "scan a"] {
    expect send("ann", line).starts_with("OK")
  }
}

test "new ranks survive a kill" {
  with_server(() => {
    start_on_two_full_nodes()
    expect send("ann", "rank a 0-1:1 6-7:3") == "OK a scanning dishes 0-1 channels 8"
    before = send("ann", "show a")
    expect before.contains("  plan 0-1 rank 1 on y\n")
    kill()
    start([])
    sign_in("after", "ann")
    expect send("after", "show a") == before
  })
}

test "the owner's sessions are told when new ranks change what would be dropped or restored" {
  with_server(() => {
    start_on_two_full_nodes()
    sign_in("other", "ann")
    _ = send("ann", "fail y")
    expect receive("other") == "NOTICE proposal a keep 4 of 8 drop 0-3\n"
    _ = send("ann", "rank a 7:3")
    expect receive("other") == "NOTICE proposal a keep 4 of 8 drop 1-3,7\n"
    _ = send("ann", "rank a 7:4")
    expect receive("other") == ""

    for line in ["accept a 4", "node z 1 9999"] { _ = send("ann", line) }
    expect receive("other").ends_with("NOTICE restorable a 1 of 4 channels 1\n")
    _ = send("ann", "rank a 7:1")
    expect receive("other") == "NOTICE restorable a 1 of 4 channels 7\n"
    expect receive("bo") == ""
  })
}

test "when new ranks race a failure, the proposal goes by them whichever is first" {
  with_server(() => {
    start_on_two_full_nodes()
    _ = simulate(
      only: [],
      () => tasks.all(() => send("ann", "rank a 0-1:1 6-7:3"), () => send("bo", "fail y")),
    )
    expect send("bo", "show a").contains("  proposal a keep 4 of 8 drop 2-3,6-7\n")
  })
}

test "when two sessions change ranks at once, both changes are kept" {
  with_server(() => {
    start_on_two_full_nodes()
    sign_in("other", "ann")
    _ = simulate(
      only: [],
      () => tasks.all(() => send("ann", "rank a 0-1:1"), () => send("other", "rank a 6-7:3")),
    )
    shown = send("bo", "show a")
    expect shown.contains("  plan 0-1 rank 1 on y\n") and shown.contains("  plan 6-7 rank 3 on x\n")
  })
}

test "whatever fails, new ranks are saved with their plan, and confirmed ones are kept" {
  with_server(() => {
    start_after_a_loss()
    reply = simulate(() => send("ann", "rank a 4-7:3"))
    sign_in("reader", "bo")
    shown = send("reader", "show a")
    was_saved = shown.contains("  band 4-7 rank 3\n")
    expect shown.contains("  plan 0-3 rank 2 dropped\n")
    expect shown.contains("  plan 4-7 rank {if was_saved { 3 } else { 1 }} on x\n")
    expect was_saved or not reply.starts_with("OK")
    expect not (was_saved and reply.starts_with("ERR not-saved"))
  })
}

// ## Accepting what was seen

const look_again =
  "ERR stale-proposal the proposal's channels have changed, so look again with show"

// Ann's first session has been shown that 0-3 would be dropped, and she has a second one.
fn start_with_two_sessions() {
  start_on_two_full_nodes()
  sign_in("other", "ann")
  expect send("ann", "fail y").starts_with("  proposal a keep 4 of 8 drop 0-3\n")
}

test "a session can't accept other channels than it was shown, until it looks again" {
  with_server(() => {
    start_with_two_sessions()
    expect send("other", "rank a 0-3:1 4-7:2").contains("  proposal a keep 4 of 8 drop 4-7\n")
    expect receive("ann") == "NOTICE proposal a keep 4 of 8 drop 4-7\n"
    for _ in 0..2 { expect send("ann", "accept a 4") == look_again }

    accepting = each("ann", "other")
    if accepting == "ann" { _ = send("ann", "show a") }
    expect send(accepting, "accept a 4")
      == "OK a scanning dishes 0-1 channels 8 dropped 4\nNOTICE settled a"
    expect send("bo", "show a").contains("  plan 4-7 rank 2 dropped\n")
  })
}

type Desk = ann | other
type Few = Int where 1 <= it <= 3

type Move = rank(pair: Few, rank: Few) | resize(Few) | report(is_working: Bool) | ask(Question)
type Question = show | propose | groups

fn Move.line(self) -> Text {
  match self {
    :rank(pair, rank) => "rank a {2 * pair}-{2 * pair + 1}:{rank}"
    :resize(processing) => "node z {processing} 9999"
    :report(is_working) => if is_working { "recover y" } else { "fail y" }
    :ask(:groups) => "groups"
    :ask(question) => "{question.name} a"
  }
}

fn count_in(proposal: Str) -> Text { "{proposal.words().list()[3]}" }

// Keeps the proposals that a session may believe in: the last that a reply listed, and those in the
// notices since then.
fn read_into(edit beliefs: List<Text>, received: Str) {
  for line in received.lines() {
    if line.starts_with("  proposal ") or line == "NOTICE settled a" { beliefs.clear() }
    if line.contains(" proposal a keep ") { beliefs.push(line.trim().trim_prefix("NOTICE ")) }
  }
}

// Whether two of these proposals have the same count, and different channels.
fn is_unsure(beliefs: [Text]) -> Bool {
  Set.of(beliefs).size > Set.of(beliefs.map(line => count_in(line))).size
}

test "an accept is refused just if its session may believe in other channels" (
  moves: [(Desk, Move); 12],
  last: Desk,
) {
  with_server(() => {
    start_with_two_sessions()
    var beliefs = List.filled(2, List<Text>())
    read_into(edit beliefs[0], send("ann", "show a"))
    for (desk, move) in moves {
      read_into(edit beliefs[Int(desk)], send(desk.name, move.line()))
      for at, each in Desk.all {
        read_into(edit beliefs[at], receive(each.name))
        if is_unsure(beliefs[at]) and beliefs[at].last() is some(latest) {
          expect send(each.name, "accept a {count_in(latest)}") == look_again
        }
      }
    }

    believed = beliefs[Int(last)]
    if not is_unsure(believed) and believed.last() is some(latest) {
      expect send(last.name, "accept a {count_in(latest)}").starts_with("OK a ")
    }
  })
}

test "an accept that races new ranks never takes a loss that wasn't seen" {
  with_server(() => {
    start_with_two_sessions()
    (reply, _) = simulate(
      only: [],
      () => tasks.all(() => send("ann", "accept a 4"), () => send("other", "rank a 0-3:1 4-7:2")),
    )
    expect reply.contains(look_again) or send("bo", "show a").contains("0-3 rank 1 dropped")
  })
}

test "a session has to look again, whatever the proposal went through in between" {
  with_server(() => {
    start_with_two_sessions()
    (first, second, third, count) = each(
      ("rank a 0-3:1 4-7:2", "rank a 0-3:2 4-7:1", "nodes", 4),
      ("node z 2 9999", "rank a 0-3:1 4-7:2", "fail z", 4),
      ("rank a 0-3:1 4-7:2", "node z 2 9999", "nodes", 6),
    )
    for line in [first, second, third] { expect not send("other", line).contains("ERR") }
    expect send("ann", "accept a {count}").ends_with(look_again)
    expect send("bo", "accept a {count}").starts_with("ERR not-yours")
  })
}

test "a notice is enough for a new session, a new count, or a proposal after one was settled" {
  with_server(() => {
    start_with_two_sessions()
    (session, first, second, count) = each(
      ("later", "rank a 0-3:1 4-7:2", "nodes", 4),
      ("ann", "rank a 0-3:3", "node z 2 9999", 6),
      ("ann", "rank a 0-3:1 4-7:2", "recover y", 4),
    )
    for line in [first, second, "fail y"] { expect not send("other", line).contains("ERR") }
    if session == "later" { _ = send("later", "login ann-0123456789abcdef") }
    expect send(session, "accept a {count}").contains("OK a scanning")
  })
}
