import ./console
import ./protocol
import ./telescope { Telescope }

// Handles a line as talk.stet does, but without a disk.
pub fn send(edit telescope: Telescope, line: Str, operator: Str = "ann") -> Text {
  var draft = copy telescope
  text = {
    match protocol.parse(line) {
      :quit => "OK goodbye"
      :query(query) => console.answer(draft, query)
      :command(command) => console.run(edit draft, operator, command)
    }
  } catch refusal {
    return "ERR {refusal.explanation()}"
  }

  telescope = draft
  text.trim_end()
}

pub fn after(lines: [Str]) -> Telescope {
  var telescope = Telescope()
  for line in lines { expect not send(edit telescope, line).starts_with("ERR") }
  telescope
}
