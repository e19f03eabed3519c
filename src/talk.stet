// Handles one connection. A command gets its reply once it's on disk, and a query sees only what's
// on disk.
import error
import net
import server/auth_throttle
import server/config
import server/listener
import server/rules
import ./console
import ./protocol
import ./refusal { Refusal }
import ./seen { Seen }
import ./state { database }

const max_line_size = 8_192

pub const options: listener.Options = listener.Options {
  files_per_connection: 0,
  memory_per_connection: 256 << 10,  // enough for a long notice about each group
  request_read_timeout: 60s,
  shutdown_timeout: 4s,
}

pub fn handle_connection(edit connection: listener.Connection, operators: config.Tokens) {
  // Every line is carried out in the name that this connection signed in with.
  claim before respond(name, _, _) { last sign_in returned some(signed_in) and name == signed_in }

  operator = sign_in(edit connection, operators) else return
  connection.send("OK hello {operator}\n")

  // A scan may leave its operator with nothing to type for hours. TCP keepalive drops a dead peer.
  connection.idle_timeout = forever
  var told = console.Pending {}, seen = Seen()
  loop {
    // A session that falls behind skips to the latest lines, so it needs no outbox.
    pending = console.pending_for(database.state().telescope, operator)
    if pending != told { connection.send(console.notices(told, pending)) }
    seen.note_notices(pending.proposals)
    told = pending
    news = database.watch(state => console.pending_for(state.telescope, operator) != told) catch _ {
      fail listener.EndReason.aborted
    }

    connection.mark_idle()  // A shutdown doesn't wait for a connection that is between requests.
    line = connection.read_line_or(max_line_size, news.key, () => news.is_due()) else continue
    if line.trim().is_empty() { continue }
    reply = respond(operator, seen, line) else return connection.send("OK goodbye\n")
    seen.note_reply(reply)
    connection.send(reply)
  }
}

// Reads the first line, and returns the name of the operator whose token it gives. If it returns
// none, the client has been told why, and nothing more that it sent may be run.
fn sign_in(edit connection: listener.Connection, operators: config.Tokens) -> Text? {
  claim if succeeds and result is some(name) {
    last auth_throttle.verify_token_text returned :valid(verified) and name == verified
  }

  connection.mark_idle()
  line = connection.read_line(max_line_size).utf8_lossy()
  ["login", token] = line.words().list()[..] else {
    connection.send("ERR usage login TOKEN\n")
    return none
  }

  match auth_throttle.verify_token_text(connection.socket, token, operators) {
    :valid(operator) => return operator
    :invalid => connection.send("ERR denied no operator has that token\n")
    :try_later => connection.send("ERR denied too many tries, so try again later\n")
  }

  none
}

// Returns none if the operator asked to quit.
fn respond(operator: Str, seen: Seen, line: [u8]) -> Text? {
  claim before console.run(_, name, _) { name == operator }
  claim before console.run(_, _, _) { console.check_seen returned _ }

  {
    match protocol.parse(line) {
      :quit => none
      :query(query) => console.answer(database.state().telescope, query)
      :command(command) => database.change(rules.no_caller(), (state, _) => {
        // This is part of the change, since another session's may have only just been saved.
        console.check_seen(state.telescope, operator, command, seen)
        console.run(edit state.telescope, operator, command)
      })
    }
  } catch e {
    match e {
      Refusal(refusal) => "ERR {refusal.explanation()}\n"
      error.Error(failure) => {
        Log.line("can't save a change: {failure}")
        if failure.had_no_effect() {
          "ERR not-saved nothing was changed, so try again later\n"
        } else {
          "ERR unsure the change may or may not have been saved\n"
        }
      }
    }
  }
}

// The listener calls this whenever a connection ends, unless handle_connection returned normally.
pub fn send_goodbye(socket: net.Conn, reason: listener.EndReason) {
  match reason {
    :full => _ = Net.write(socket, "ERR full there is no room for more sessions\n")
    :too_long => _ = Net.write(socket, "ERR too-long a line can have {max_line_size} bytes\n")
    :draining | :idle | :stopped(_) | :closed | :aborted => {}
  }
}
