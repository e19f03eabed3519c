// Handles one connection. A command gets its reply once it's on disk, and a query sees only what's
// on disk.
import error
import net
import server/listener
import server/rules
import ./console
import ./protocol
import ./refusal { Refusal }
import ./state { database }

const max_line_size = 8_192

pub const options: listener.Options = listener.Options {
  files_per_connection: 0,
  request_read_timeout: 60s,
  shutdown_timeout: 4s,
}

pub fn handle_connection(edit connection: listener.Connection) {
  loop {
    connection.mark_idle()  // A shutdown doesn't wait for a connection that is between requests.
    line = connection.read_line(max_line_size)
    if line.trim().is_empty() { continue }
    reply = respond(line) else return connection.send("OK goodbye\n")
    connection.send(reply)
  }
}

// Returns none if the operator asked to quit.
fn respond(line: [u8]) -> Text? {
  {
    match protocol.parse(line) {
      :quit => none
      :query(query) => console.answer(database.state().telescope, query)
      :command(command) =>
        database.change(rules.no_caller(), (state, _) => console.run(edit state.telescope, command))
    }
  } catch e {
    match e {
      Refusal(refusal) => "ERR {refusal.explanation()}\n"
      error.Error(failure) => {
        Log.line("can't save a change: {failure}")
        if failure.had_no_effect() {
          "ERR not-saved nothing was changed, so try again later\n"
        } else {
          "ERR unsure the change may or may not have been saved\n"
        }
      }
    }
  }
}

// The listener calls this whenever a connection ends, unless handle_connection returned normally.
pub fn send_goodbye(socket: net.Conn, reason: listener.EndReason) {
  match reason {
    :full => _ = Net.write(socket, "ERR full there is no room for more sessions\n")
    :too_long => _ = Net.write(socket, "ERR too-long a line can have {max_line_size} bytes\n")
    :draining | :idle | :stopped(_) | :closed | :aborted => {}
  }
}
