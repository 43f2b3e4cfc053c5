// The exchange in which the server does the asking, and the stage answers with pieces.
import codec
import server/listener
import server/rules
import server/slots
import ./names { Digest, Name }
import ./pieces
import ./protocol
import ./refusal { Refusal }
import ./state { database }

// Two pulls of one shot would both ask for the same piece.
const one_per_shot = slots.Limit { name: "pull", max_per_key: 1 }

// Requests pieces until the stage has nothing more that the shot's sheet needs.
pub fn run(edit connection: listener.Connection, folder: pieces.Folder, shot: Name) {
  slots.try_run(one_per_shot, shot, () => request_all(edit connection, folder, shot))
    else fail Refusal.busy
}

fn request_all(edit connection: listener.Connection, folder: pieces.Folder, shot: Name) {
  // A piece that the stage skips or damages waits for the next pull, so that this one can end.
  var passed_over = Set<Digest>(), position: Size = 0
  loop {
    if listener.is_draining() { fail listener.EndReason.draining }

    // Choosing each piece afresh is what makes a pull follow a sheet that changes.
    want = database.state().next_want(shot, position, passed_over) else return
    position = want.position
    digest = want.digest
    connection.send("WANT {want.take_id} {want.pass} {want.index + 1} {codec.hex(digest)}\n")

    bytes = read_piece(edit connection) else {
      passed_over.add(digest)
      continue
    }

    if folder.save(digest, bytes) is some(saved) {
      database.change(rules.no_caller(), (draft, _) => draft.keep_piece(shot, saved))
    } else {
      passed_over.add(digest)
      connection.send("DAMAGED {codec.hex(digest)}\n")
    }
  }
}

// Returns none if the stage skips the piece.
fn read_piece(edit connection: listener.Connection) -> List<u8>? {
  line = connection.read_line(protocol.max_line_size)
  match protocol.parse_answer(line) else fail Refusal.syntax {
    :piece(size) => connection.read_exact(size)
    :skip => none
  }
}
