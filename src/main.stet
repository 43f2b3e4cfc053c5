// TOKENS=ROLE:TOKEN,… frames --listen HOST:PORT --data DIR
//
// Collects the stop-motion frames that exposure sheets call for. README.md has the protocol.
import cli
import net
import system
import tasks
import server/config
import server/listener
import server/saved_state
import ./pieces
import ./roles
import ./state { database }
import ./talk

data Options is cli.Cli {
  listen: net.Address,  // where clients connect
  data: cli.File,       // the folder that holds the sheets and pictures
}

fn main() {
  system.private_file_modes()  // so that this machine's other users can't read what it saves
  options = cli.read<Options>("frames")
  tokens = roles.read_tokens()
  data = options.data.path()
  with saved_state.Store = database.open_in(data) {
    folder = pieces.open("{data}/pieces")
    database.upkeep().run(() => serve(options.listen, folder, tokens))
  }
}

fn serve(address: net.Address, folder: pieces.Folder, tokens: config.Tokens) {
  has_listened = listener.serve(
    address.host,
    address.port,
    talk.options,
    port => Console.line("listening on {address.line_with_port(port)}"),
    connection => talk.handle_connection(edit connection, folder, tokens),
    talk.send_goodbye,
  )
  if not has_listened { tasks.quit(1) }
}
