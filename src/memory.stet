// The saved state is all in memory, and only grows.
import error
import server/config
import ./pieces

// Call this before each write. The store's own limit can leave too little memory to send a piece.
pub fn check_room_to_save() {
  if not config.has_memory_for_growth(2 * pieces.max_piece_size) {
    fail error.new(507, "memory is full, so nothing was saved. Raise STET_MEMORY")
  }
}
