import ./console
import ./protocol
import ./telescope { Telescope }

// Handles a line as talk.stet does, but without a disk.
pub fn send(edit telescope: Telescope, line: Str, operator: Str = "ann") -> Text {
  var draft = copy telescope
  text = {
    match protocol.parse(line) {
      :quit => "OK goodbye"
      :query(query) => console.answer(draft, query)
      :command(command) => console.run(edit draft, operator, command)
    }
  } catch refusal {
    return "ERR {refusal.explanation()}"
  }

  telescope = draft
  text.trim_end()
}

// Sends lines that all have to succeed.
pub fn send_all(edit telescope: Telescope, lines: [Str]) {
  for line in lines { expect not send(edit telescope, line).starts_with("ERR") }
}

pub fn after(lines: [Str]) -> Telescope {
  var telescope = Telescope()
  send_all(edit telescope, lines)
  telescope
}

// The lines that create a group and give it all of its settings. With two dishes and 1s, each of
// its channels takes 1 of a node's processing and 32 of its network.
pub fn set_up_lines(name: Str, dishes: Str, bands: Str, averaging: Str = "1s") -> List<Text> {
  [
    "create {name}",
    "claim {name} {dishes}",
    "average {name} {averaging}",
    "channels {name} {bands}",
  ]
}

pub fn add_group(
  edit telescope: Telescope,
  name: Str,
  dishes: Str,
  bands: Str,
  averaging: Str = "1s",
) {
  for line in set_up_lines(name, dishes, bands, averaging) {
    expect send(edit telescope, line).starts_with("OK")
  }
}

// The lines that `show` gives under a label, without it.
pub fn shown(edit telescope: Telescope, name: Str, label: Str) -> List<Text> {
  send(edit telescope, "show {name}")
    .lines()
    .filter_map(line => line.strip_prefix("  {label} ").map(rest => "{rest}"))
}

// Ann's waiting proposals, with the oldest group's first.
pub fn offers(telescope: Telescope) -> List<Text> {
  lines = console.pending_for(telescope, "ann").proposals.values()
  lines.map(line => "{line.trim_prefix("proposal ")}")
}

// ## Starting points

// Group a scans with 4-7 on x and 0-3 on y, which are both full.
pub fn scanning_on_two_nodes() -> Telescope {
  var telescope = after(["node x 4 9999", "node y 4 9999"])
  add_group(edit telescope, "a", "0-1", "0-3:2 4-7:1")
  send_all(edit telescope, ["configure a", "scan a"])
  telescope
}

// Group a scans with 4-7 on x, which is full. It dropped 0-3 when y failed.
pub fn after_a_loss() -> Telescope {
  var telescope = scanning_on_two_nodes()
  send_all(edit telescope, ["fail y", "accept a 4"])
  telescope
}

// Group a scans with its top channels, 100-103, on x, and the rest on y and z.
pub fn scanning_on_three_nodes() -> Telescope {
  var telescope = after(["node x 5 9999", "node y 5 9999", "node z 5 9999"])
  add_group(edit telescope, "a", "0-1", "0-3:3 50-53:2 100-103:1")
  for line in ["configure a", "scan a"] { expect send(edit telescope, line).starts_with("OK") }
  telescope
}

// Group hi scans 32,768 channels from 48 dishes, on the eight nodes n0 to n7.
pub fn large_scan() -> Telescope {
  var telescope = Telescope()
  for node in 0..8 { send_all(edit telescope, ["node n{node} 5000000 40000000"]) }
  add_group(edit telescope, "hi", "0-47", "0-9999:3 10000-19999:1 20000-32767:2", "8s")
  send_all(edit telescope, ["configure hi", "scan hi"])
  telescope
}

// As large_scan, with group psr scanning on the other 16 dishes.
pub fn two_large_scans() -> Telescope {
  var telescope = large_scan()
  add_group(edit telescope, "psr", "48-63", "0-4095", "100ms")
  send_all(edit telescope, ["configure psr", "scan psr"])
  telescope
}
