// The exchange in which the server does the asking, and the stage answers with pieces.
import codec
import server/listener
import server/saved_state
import server/slots
import ./arrivals
import ./names { Digest, Name }
import ./pieces
import ./protocol
import ./refusal { Refusal }
import ./state { State, Want, database }

// Two pulls of one shot would both ask for the same piece.
const one_per_shot = slots.Limit { name: "pull", max_per_key: 1 }

// Requests pieces until the stage has nothing more that the shot's sheet needs.
pub fn run(edit connection: listener.Connection, folder: pieces.Folder, shot: Name) {
  claim if succeeds { request_all returned _ }

  slots.try_run(one_per_shot, shot, () => request_all(edit connection, folder, shot))
    else fail Refusal.busy
}

fn request_all(edit connection: listener.Connection, folder: pieces.Folder, shot: Name) {
  // A pull keeps to its own shot.
  claim before State.next_want(_, name, _, _) { name == shot }
  claim before State.keep_piece(_, name, _) { name == shot }
  claim never uses State.lose_pieces

  // **Only what's used.** Each request is for a piece that was chosen since the one before it, and
  // since any file was looked at.
  claim before send_want(_, asked) {
    last State.next_want returned some(chosen)
      and chosen == asked
      and State.next_want.calls.size == send_want.calls.size + arrivals.recover.calls.size + 1
  }

  // **Asked again only if it's bad.** A lost piece is requested only if the latest look says so.
  claim before send_want(_, asked) {
    if asked.is_lost {
      last arrivals.recover(_, _, looked_at) returned false and looked_at == asked.digest
    }
  }

  // Each choice is made from the saved state as it is then, and never from an earlier snapshot.
  claim before State.next_want(used, _, _, _) {
    last saved_state.Database<State>.state returned latest
      and identical(used, latest.value)
      and saved_state.Database.state.calls.size == State.next_want.calls.size + 1
  }

  // **Only once.** A piece that's saved is recorded before the next is chosen.
  claim before State.next_want(_, _, _, _) {
    after pieces.Folder.save(_, _, _) returned some(on_disk) {
      any arrivals.record(_, kept) returned _ { kept.digest == on_disk.digest }
    }
  }

  // Memory stays reserved until the next `send`, so a pull that went without would keep GETs
  // waiting.
  claim before State.next_want(_, _, _, _) {
    listener.Connection.send.calls.size
      >= send_want.calls.size + listener.Connection.reserve_memory.calls.size
  }

  claim if succeeds { last State.next_want returned none }

  // A piece that the stage skips or damages waits for the next pull, so that this one can end.
  var passed_over = Set<Digest>(), position: Size = 0
  var found_bad: Digest? = none  // the lost piece whose file was looked at just now, if any
  loop {
    invariant if found_bad is some(bad) {
      last arrivals.recover(_, _, looked_at) returned false and looked_at == bad
    }

    if listener.is_draining() { fail listener.EndReason.draining }

    // Choosing each piece afresh is what makes a pull follow a sheet that changes.
    want = database.state().next_want(shot, position, passed_over) else return
    position = want.position
    digest = want.digest

    // The sheet may change while the file is read, so this chooses again, whatever it finds.
    if want.is_lost and found_bad != digest {
      connection.reserve_memory(pieces.max_piece_size)
      found_bad = if arrivals.recover(folder, shot, digest) { none } else { digest }
      connection.send("")  // This releases the memory, so that those waiting for it get a turn.
      continue
    }

    found_bad = none
    send_want(edit connection, want)

    bytes = read_piece(edit connection) else {
      passed_over.add(digest)
      continue
    }

    if not arrivals.save(folder, shot, digest, bytes) {
      passed_over.add(digest)
      connection.send("DAMAGED {codec.hex(digest)}\n")
    }
  }
}

fn send_want(edit connection: listener.Connection, want: Want) {
  connection.send("WANT {want.take_id} {want.pass} {want.index + 1} {codec.hex(want.digest)}\n")
}

// Returns none if the stage skips the piece.
fn read_piece(edit connection: listener.Connection) -> List<u8>? {
  line = connection.read_line(protocol.max_line_size)
  match protocol.parse_answer(line) else fail Refusal.syntax {
    :piece(size) => connection.read_exact(size)
    :skip => none
  }
}
