// The saved state is all in memory, and only a prune or a withdrawal makes it smaller.
import error
import server/config
import ./pieces

// The store's own limit can leave too little memory to send a piece.
pub fn is_full() -> Bool { not config.has_memory_for_growth(2 * pieces.max_piece_size) }

// Call this before each write that may add data.
pub fn check_room_to_save() {
  if is_full() {
    fail error.new(507, "memory is full, so nothing was saved. Raise STET_MEMORY")
  }
}
