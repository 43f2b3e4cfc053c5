// Keeps each shot's record of its pieces in step with what the server finds in their files.
import codec
import sha256
import server/listener
import server/saved_state
import server/slots
import ./batches
import ./names { Digest, Name }
import ./pieces
import ./refusal { Refusal }
import ./saving
import ./state { State, database }

// Any number of tasks can be using pieces' files, each with one share of this lock, unless a prune
// has taken every share.
const files_lock = "files"
const all_shares = 1 << 40

// Records which pieces have no file. Call this before serving anyone, since it doesn't take turns.
pub fn find_missing(folder: pieces.Folder) {
  var count = 0
  batches.for_each<(Name, Digest)>(
    (last, limit) => database.state().pieces_after(last, limit),
    batch => count += find_missing_among(folder, batch),
  )

  if count > 0 { Log.line("pieces whose files are missing: {count}") }
}

// Returns how many of these pieces have no file, once that's been recorded.
fn find_missing_among(folder: pieces.Folder, batch: [(Name, Digest)]) -> Size {
  var missing = List<(Name, Digest)>()
  for (shot, digest) in batch {
    invariant every key in missing { pieces.Folder.is_missing(digest: key.1) returned true }

    is_missing = folder.is_missing(digest) catch e {
      Log.line("can't use a piece's file: {e}")
      continue
    }

    if is_missing { missing.push((shot, digest)) }
  }

  if not missing.is_empty() { record_losses(missing) }
  missing.size
}

// Saves a piece that the stage has sent. Returns false if the bytes don't match the digest.
pub fn save(folder: pieces.Folder, shot: Name, digest: Digest, bytes: [u8]) -> Bool {
  claim if succeeds { result == (sha256.sha256(bytes) == digest) }

  in_turn(shot, digest, () => {
    saved = folder.save(digest, bytes) else return false
    record(shot, saved)
    true
  })
}

// Looks at a lost piece's file again. Returns whether it's sound, and so the piece is back, unless
// it has been dropped.
pub fn recover(folder: pieces.Folder, shot: Name, digest: Digest) -> Bool {
  claim if succeeds and not result { pieces.Folder.load(digest: digest) returned none }
  claim never uses State.keep_piece except [State.bring_back]

  in_turn(shot, digest, () => {
    (_, saved) = folder.load(digest) else return false
    record_return(shot, saved)
    true
  })
}

// Returns a piece's bytes, or none if its file is bad. It may find the piece lost, or back.
pub fn load(folder: pieces.Folder, shot: Name, digest: Digest) -> List<u8>? {
  claim if succeeds and result is some(loaded) { sha256.sha256(loaded) == digest }

  // It keeps to the shot and the piece that were named.
  claim before State.keep_piece(_, name, kept) { name == shot and kept.digest == digest }
  claim before State.lose_pieces(_, lost) { lost == [(shot, digest)] }

  // It can't undo a prune.
  claim never uses State.keep_piece except [State.bring_back]

  // There's usually nothing to record, and then readers needn't take turns.
  if database.state().is_piece_in_hand(shot, digest) and folder.load(digest) is some((bytes, _)) {
    return bytes
  }

  in_turn(shot, digest, () => load_and_record(folder, shot, digest))
}

fn load_and_record(folder: pieces.Folder, shot: Name, digest: Digest) -> List<u8>? {
  claim if succeeds {
    match result {
      some(loaded) => sha256.sha256(loaded) == digest
      none => record_losses returned _
    }
  }

  // It's been dropped.
  if not database.state().is_piece_on_record(shot, digest) { fail Refusal.unknown }
  (bytes, saved) = folder.load(digest) else {
    record_losses([(shot, digest)])
    return none
  }

  // If this fails, the piece stays lost until the next look, but it can still be sent.
  record_return(shot, saved) catch e { Log.line("can't record that a piece is back: {e}") }
  bytes
}

// Using a file and recording the outcome both wait. Without turns, an old finding could be recorded
// after a newer one, and leave a mended piece lost, or a lost one counted.
fn in_turn<R, E>(shot: Name, digest: Digest, work: fn() -> R fails E) -> R
    fails E | listener.EndReason {
  slots.run_when_free("{shot} {codec.hex(digest)}", () => 1, forever, () => with_shares(1, work))
    else fail listener.EndReason.aborted
}

// Runs `work` while no shot is between using a file and recording the outcome. Otherwise a file
// could be removed just as a shot was about to count on it.
pub fn with_files_to_itself<R, E>(work: fn() -> R fails E) -> R fails E | listener.EndReason {
  with_shares(all_shares, work)
}

fn with_shares<R, E>(shares: Size, work: fn() -> R fails E) -> R fails E | listener.EndReason {
  slots.run_when_free_by_size(files_lock, shares, all_shares, forever, work)
    else fail listener.EndReason.aborted
}

fn record(shot: Name, saved: pieces.Saved) {
  claim before State.keep_piece(_, name, kept) { name == shot and kept.digest == saved.digest }
  claim if succeeds {
    saved_state.Database.change returned _ and State.keep_piece returned _
  }

  saving.change(:piece, draft => draft.keep_piece(shot, saved))
}

fn record_return(shot: Name, saved: pieces.Saved) {
  claim before State.bring_back(_, name, kept) { name == shot and kept.digest == saved.digest }

  saving.change(:piece, draft => draft.bring_back(shot, saved))
}

fn record_losses(lost: [(Name, Digest)]) {
  claim if succeeds {
    (saved_state.Database.change returned _ and State.lose_pieces returned _)
      or saving.is_memory_full returned true
  }

  saving.change(:loss, draft => draft.lose_pieces(lost)) catch e {
    // Going on is safe only while nothing can be published.
    if not saving.is_memory_full() { fail e }
    Log.line("can't record that a piece is lost: {e}")
  }
}
