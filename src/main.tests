// These tests run the real main on a simulated network, disk and clock.
import tasks
import server/scenarios { power_loss, set_disk_fault, start, wait, write_bytes }

with scenarios

fn with_server(scenario: fn()) {
  operators = "OPERATORS=ann:ann-0123456789abcdef,bo:bo-0123456789abcdef"
  scenarios.run(main, settings: [operators, "--listen", "127.0.0.1:8090"], scenario)
}

// Sends a line on the named connection, which stays open, and returns what comes back.
fn send(connection: Str, line: Str) -> Text {
  write_bytes(connection, "{line}\n", 10s).bytes().utf8_lossy().trim_end()
}

fn sign_in(connection: Str, operator: Str) {
  expect send(connection, "login {operator}-0123456789abcdef") == "OK hello {operator}"
}

test "without a valid token, the connection is closed and nothing is run" {
  with_server(() => {
    for (line, error) in [
      ("nodes", "ERR usage login TOKEN\n"),
      ("login eve-0123456789abcdef", "ERR denied no operator has that token\n"),
    ] {
      reply = write_bytes(line, "{line}\nnode n1 1 1\n", 1s)
      expect reply.bytes() == error and reply.is_closed()
    }

    sign_in("ann", "ann")
    expect send("ann", "nodes") == "OK nodes 0"
  })
}

test "an operator may stay silent for hours" {
  with_server(() => {
    sign_in("ann", "ann")
    wait(12h)
    expect send("ann", "nodes") == "OK nodes 0"
  })
}

test "nodes survive a power failure" {
  with_server(() => {
    sign_in("before", "ann")
    expect send("before", "node n1 100 2000") == "OK node n1"
    power_loss()
    start([])
    sign_in("after", "ann")
    expect send("after", "nodes") == "  n1 processing 0/100 network 0/2000\nOK nodes 1"
  })
}

test "a change that can't be saved is reported, and isn't seen" {
  with_server(() => {
    sign_in("ann", "ann")
    set_disk_fault(:full)
    expect send("ann", "node n1 1 1") == "ERR not-saved nothing was changed, so try again later"
    expect send("ann", "nodes") == "OK nodes 0"
  })
}

test "a typing mistake leaves the session open, and quit or an endless line ends it" {
  with_server(() => {
    sign_in("ann", "ann")
    expect send("ann", "\r\nnodez\r") == "ERR unknown-command try help"
    reply = write_bytes("ann", "quit\nnodes\n", 1s)
    expect reply.bytes() == "OK goodbye\n" and reply.is_closed()
    expect send("bo", "x".repeat(9_000)) == "ERR too-long a line can have 8192 bytes"
  })
}

test "when two operators claim the same dish at once, one gets it" {
  with_server(() => {
    operators = ["ann", "bo"]
    for name in operators {
      sign_in(name, name)
      _ = send(name, "create {name}")
    }

    replies = simulate(only: [], () => tasks.map(operators, name => send(name, "claim {name} 7")))
    expect replies.count(reply => reply.starts_with("OK")) == 1
    expect replies.count(reply => reply.starts_with("ERR dish-taken")) == 1
  })
}
