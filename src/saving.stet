// Every write to the saved state is made here, and this says which are saved when memory is full.
// The state is all in memory, and only a prune or a withdrawal makes it smaller.
import error
import server/config
import server/rules
import ./pieces
import ./state { State, database }

pub table Write | is_saved_when_full: Bool {
  sheet         | false
  offer         | false
  withdrawal    | false
  piece         | false  // one that has arrived, or is back

  // A loss has to be known once there's room again. Each adds 3 bytes to a row, which is too little
  // to use up what's kept spare.
  loss          | true

  // A pin adds a row, but a full memory is just when a prune is likeliest to follow.
  pin           | true

  // This is how room is made. It includes the marking before and the sweeping after.
  prune         | true
}

// The store's own limit can leave too little memory to send a piece.
pub fn is_memory_full() -> Bool { not config.has_memory_for_growth(2 * pieces.max_piece_size) }

// Makes one change, and returns its result once it's on disk.
pub inline fn change<R: Copy + Owned, E: Copy + Owned>(
  write: Write,
  make_edit: pure fn(edit State) -> R fails E,
) -> R {
  if write.is_saved_when_full {
    return database.change(rules.no_caller(), (draft, tx) => {
      tx.allow_when_full()
      make_edit(edit draft)
    })
  }

  if is_memory_full() {
    fail error.new(507, "memory is full, so nothing was saved. Raise STET_MEMORY")
  }

  database.change(rules.no_caller(), (draft, _) => make_edit(edit draft))
}
