// TOKENS=ROLE:TOKEN,… frames --listen HOST:PORT --data DIR
//
// Collects the stop-motion frames that exposure sheets call for. README.md has the protocol.
import cli
import net
import system
import tasks
import server/config
import server/listener
import server/saved_state
import server/store
import ./arrivals
import ./names { Digest, Name }
import ./pieces
import ./protocol
import ./prune
import ./roles
import ./saving
import ./state { database }
import ./talk

// A withdrawal is one change, which names each pass in about 210 bytes. There may be a million.
const max_change_bytes = 256 << 20

data Options is cli.Cli {
  listen: net.Address,  // where clients connect
  data: cli.File,       // the folder that holds the sheets and pictures
}

// **Arrived means saved, and lost means found bad.** What's recorded of a piece is what has just
// been found in its file, or written there. A prune's marks change neither, as `mark` claims.
claim before store.Table<(Name, Digest), state.Received>.put(_, key, row) inside arrivals.save,
    arrivals.recover,
    arrivals.load,
    arrivals.find_missing,
    prune.run {
  state.State.mark_for(digest: key.1) called
    or if row.is_lost {
      pieces.Folder.load(digest: key.1) returned none
        or pieces.Folder.is_missing(digest: key.1) returned true
    } else {
      pieces.Folder.save(digest: key.1) returned some(_)
        or pieces.Folder.load(digest: key.1) returned some(_)
    }
}

// `insert` is the other way to add a row, and both of these claim to leave `received` alone.
claim never uses store.Table.insert except [state.State.offer, state.State.publish_if_whole]

// And this is the other way to change one.
claim never uses store.Table.update

// **Room to read.** Nothing goes until it's pruned, so no sheet, offer or piece may take the memory
// that a `GET` needs, and a withdrawal is refused with them. A loss, a pin and a prune have to be
// saved regardless, and are let off. This goes by what led to each write, and not by the table in
// saving.stet, so that it checks that table.
claim before saved_state.Database.change(_, _, _) inside talk.receive_sheet,
    talk.receive_offer,
    talk.receive_withdrawal,
    arrivals.save,
    arrivals.recover,
    arrivals.load,
    arrivals.find_missing,
    talk.serve_request,
    prune.finish_all {
  (last config.has_memory_for_growth(spare) returned true and spare >= 2 * pieces.max_piece_size)
    // A loss, which is found by a GET or as the server starts.
    or last pieces.Folder.load returned none
    or pieces.Folder.is_missing called
    // A pin or a prune that a client has asked for.
    or last protocol.parse_request returned some(:pin(_, _, _) | :prune(_, _, _))
    // The rest of a prune that was cut short. No request asks for that, so it's known by the call
    // with which `finish_all` begins, and which nothing else makes.
    or state.State.pruned_shots called
}

claim never uses state.State.pruned_shots except [prune.finish_all]
claim never uses saved_state.Database.change except [saving.change]

// Nothing gets round the checks of `save` and `load`, and only `remove` removes a piece's file.
claim never uses files except [
  pieces.open,
  pieces.Folder.save,
  pieces.Folder.load,
  pieces.Folder.is_missing,
  pieces.Folder.size_of,
  pieces.Folder.remove,
  pieces.Folder.sync,
  saved_state.Database.open_in,
  saved_state.Database.attend,
  saved_state.Store,
]

// **Nothing is pruned or withdrawn unasked,** and a file is removed in just one place.
claim never uses state.State.prune except [talk.receive_prune]
claim never uses state.State.withdraw except [talk.receive_withdrawal]
claim never uses pieces.Folder.remove except [prune.remove_unclaimed]

fn main() {
  system.private_file_modes()  // so that this machine's other users can't read what it saves
  options = cli.read<Options>("frames")
  tokens = roles.read_tokens()
  data = options.data.path()
  with saved_state.Store = database.open_in(data, saved_state.Options { max_change_bytes }) {
    folder = pieces.open("{data}/pieces")
    database.upkeep().run(() => {
      prune.finish_all(folder)
      arrivals.find_missing(folder)
      serve(options.listen, folder, tokens)
    })
  }
}

fn serve(address: net.Address, folder: pieces.Folder, tokens: config.Tokens) {
  has_listened = listener.serve(
    address.host,
    address.port,
    talk.options,
    port => Console.line("listening on {address.line_with_port(port)}"),
    connection => talk.handle_connection(edit connection, folder, tokens),
    talk.send_goodbye,
  )
  if not has_listened { tasks.quit(1) }
}
