// OPERATORS=NAME:TOKEN,... subarrays --listen HOST:PORT [--data DIR]
//
// A console that sets up groups of radio dishes. README.md lists its commands.
import cli
import net
import system
import tasks
import server/config
import server/listener
import server/saved_state
import ./state { database }
import ./talk

// Nothing is saved but by a session's command.
claim never uses saved_state.Database.change except [talk.respond]
claim never uses talk.respond except [talk.handle_connection]

data Options is cli.Cli {
  listen: net.Address,  // where operators connect
  data: cli.File?,      // the folder that holds the groups and nodes (data by default)
}

fn serve(address: net.Address, operators: config.Tokens) {
  has_listened = listener.serve(
    address.host,
    address.port,
    talk.options,
    port => Console.line("listening on {address.line_with_port(port)}"),
    connection => talk.handle_connection(edit connection, operators),
    talk.send_goodbye,
  )
  if not has_listened { tasks.quit(1) }
}

// The exit code is 2 for a bad setting, 3 if the data is in use, 4 if it's damaged, and 1 for any
// other failure.
fn main() {
  system.private_file_modes()  // so that this machine's other users can't read what it saves
  options = cli.read<Options>("subarrays")
  operators = config.tokens_from_env("OPERATORS")
  folder: Path = options.data?.path() else "data"
  with saved_state.Store = database.open_in(folder) {
    database.upkeep().run(() => serve(options.listen, operators))
  }
}
