// These use the views of src/telescope.tests.
import codec
import ./helpers { add_group, after, send, send_all }

// Group a scans on x, which has failed, and b is ready on y. Group c is ready to be configured.
fn waiting_beside_ready() -> Telescope {
  var telescope = after(["node x 4 9999"])
  for (name, dishes) in [("a", "0-1"), ("b", "2-3"), ("c", "4-5")] {
    add_group(edit telescope, name, dishes, "0-3")
  }

  send_all(edit telescope, ["configure a", "scan a", "node y 4 9999", "configure b", "fail x"])
  telescope
}

test "room that was saved without being offered can't be given up, or taken by a new group" {
  var telescope = waiting_beside_ready()
  telescope.apply_at(1, :deconfigure, telescope.spare())
  expect kept(view(edit telescope, :a).proposed) == 0
  expect send(edit telescope, "accept a 0")
    == "ERR more-room more channels fit now, so propose again"
  expect send(edit telescope, "configure c").starts_with("ERR no-room")

  expect not send(edit telescope, each("propose a", "create d", "remove c", "array 9"))
    .starts_with("ERR")
  expect send(edit telescope, "accept a 4") == "OK a scanning dishes 0-1 channels 4"
}

test "room that was saved in a ready group's proposal can't be accepted while a scan needs it" {
  var telescope = waiting_beside_ready()
  telescope.nodes[1].is_working = false
  telescope.nodes.push(Node { name: "z", processing: 6, network: 9_999 })
  for at in [Size(1), 0] { telescope.apply_at(at, :propose, telescope.spare()) }
  expect views(edit telescope).map(group => kept(group.proposed)) == [2, 4, 0]
  expect send(edit telescope, "accept a 2").starts_with("ERR more-room")
  expect send(edit telescope, "accept b 4")
    == "ERR stale-proposal the proposal now keeps 2 channels"

  expect not send(edit telescope, each("propose a", "propose b", "accept b 2")).starts_with("ERR")
  expect send(edit telescope, "accept a 4") == "OK a scanning dishes 0-1 channels 4"
}

test "room that was saved without being offered goes to a scan's proposal before a restore" {
  var telescope = waiting_beside_ready()
  send_all(edit telescope, ["node w 5 9999", "node v 3 9999", "configure c", "scan c"])
  send_all(edit telescope, ["fail v", "accept c 1"])

  // The scan's proposal is put back to what it was before w was added, and w gains room for one.
  telescope.nodes[2].is_working = false
  telescope.apply_at(0, :propose, telescope.spare())
  telescope.nodes[2] = Node { name: "w", processing: 6, network: 9_999 }
  expect view(edit telescope, :c).restorable == "  restorable c 3 of 3 channels 1-3"
  expect send(edit telescope, "restore c 2") == "ERR no-room only 1 of the 2 channels fit"
  expect send(edit telescope, "restore c").starts_with("  restored 1\n")
  expect kept(view(edit telescope, :a).proposed) == 4
}

// These are the bytes of a scan whose proposal leaves out 0-3, of rank 1, and keeps some of 4-7, of
// rank 9. The one working node has room for two channels in the first, and for six in the second.
const saved_with_room_for_two: List<Text> = [
  "83c543066414c11840a106df30855888849d93b3b9a8f94161849436e462d97052b582e9b909f743000002a10399cb",
  "45e4ccff0402020182e9b909f7420400a10399cb45e4ccff040400829b51ddd401182019e80381d355a202bc329d93",
  "0182241fc09004000982241fc090080443616e6e620001a304df309b51aa89ddd441780400190f2741790400190f27",
  "417a0201190f27",
]

const saved_with_room_for_six: List<Text> = [
  "83c543066414c11840a106df30855888849d93b3b9a8f94161849436e462d97052b582e9b909f743000004a10399cb",
  "45e4ccff0404020182e9b909f7420400a10399cb45e4ccff040400829b51ddd401182019e80381d355a202bc329d93",
  "0182241fc09004000982241fc090080443616e6e620001a304df309b51aa89ddd441780400190f2741790400190f27",
  "417a0601190f27",
]

fn loaded(hex: [Text]) -> Telescope {
  saved = codec.from_hex(hex.join("")) else panic("it isn't hex")
  bytes.try_decode<Telescope>(saved) else panic("it doesn't load")
}

test "a saved proposal that passes over better channels is mended before it can be accepted" {
  (hex, was, refusal, now) = each(
    (saved_with_room_for_two, "2 of 8 drop 0-3,6-7", "stale-proposal", "2 of 8 drop 2-7"),
    (saved_with_room_for_six, "4 of 8 drop 0-3", "more-room", "6 of 8 drop 6-7"),
  )
  var telescope = loaded(hex)
  expect send(edit telescope, "show a").contains("  proposal a keep {was}\n")
  for proposal in [was, now] {
    reply = send(edit telescope, "accept a {proposal.cut(' ').0}")
    expect reply.starts_with("ERR {refusal} ") and reply.contains("propose again")
  }

  line = each("propose a", "create b", "array 9", "rank a 4:9", "stop a", "fail y", "node y 5 9999")
  expect not send(edit telescope, line).starts_with("ERR")
  expect send(edit telescope, "show a").contains("  proposal a keep {now}\n")
  expect send(edit telescope, "accept a {now.cut(' ').0}").starts_with("OK")
}
