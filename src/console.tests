// Handles a line as talk.stet does, but without a disk.
fn send(edit telescope: Telescope, line: Str) -> Text {
  var draft = copy telescope
  text = {
    match protocol.parse(line) {
      :quit => "OK goodbye"
      :query(query) => answer(draft, query)
      :command(command) => run(edit draft, command)
    }
  } catch refusal {
    return "ERR {refusal.explanation()}"
  }

  telescope = draft
  text.trim_end()
}

fn after(lines: [Str]) -> Telescope {
  var telescope = Telescope()
  for line in lines { expect not send(edit telescope, line).starts_with("ERR") }
  telescope
}

test "a node can be added, and its limits changed" {
  var telescope = after(["node a 1 2", "node b 3 4", "node a 5 6"])
  expect send(edit telescope, "nodes")
    == "  a processing 5 network 6\n  b processing 3 network 4\nOK nodes 2"
}

test "there's room for 256 nodes" {
  var telescope = Telescope()
  for i in 0..256 {
    expect send(edit telescope, "node n{i} 1 1") == "OK node n{i}"
  }

  expect send(edit telescope, "node more 1 1") == "ERR full there is no room for more nodes"
  expect send(edit telescope, "node n0 2 2") == "OK node n0"
}

test "a badly written line is told what was expected" {
  var telescope = Telescope()
  for (line, error) in [
    ("nod", "unknown-command try help"),
    ("node a 1", "usage node NODE PROCESSING NETWORK"),
    ("node A 1 1", "bad-value expected a name of up to 32 of a-z, 0-9, - and _"),
    ("node a 0 1", "bad-value expected a limit from 1 to 1000000000000"),
    ("node a 1 99999999999999999999", "bad-value expected a limit from 1 to 1000000000000"),
  ] {
    expect send(edit telescope, line) == "ERR {error}"
  }
}
