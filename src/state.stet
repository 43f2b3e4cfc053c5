// The saved state, and the rules that every change to it has to follow.
import server/saved_state
import server/store
import ./names { Digest, Name, TakeId }
import ./refusal { Refusal }

pub const max_pieces_per_picture = 64

// One take under one lighting setup.
pub data Exposure { shot: Name, take_id: TakeId, pass: Name }

pub Exposure is Ordered

// A picture's bytes are those of its pieces, in order.
pub data Picture { pieces: List<Digest> } where 1 <= pieces.size <= max_pieces_per_picture

pub type State {
  // What the stage has offered, whether or not a sheet uses it.
  pictures: store.Table<Exposure, Frozen<Picture>> = store.Table(),
}

pub State is store.Tables

pub const database = saved_state.Database<State>.new()

pub State is saved_state.Stored {
  fn rules(before: State, after: State, edit tx: saved_state.Tx) {
    // Otherwise one pass could be shot again under an old take's number.
    pictures_are_fixed = after.pictures.all_old_rows(before.pictures, _ => false)
    tx.guard_rule("an offered picture is never changed or removed", pictures_are_fixed)
  }
}

// Records that the stage has this picture. Offering it again changes nothing.
pub fn State.offer(edit self, exposure: Exposure, picture: Picture) {
  if @pictures.get(exposure) is some(offered) {
    if offered.pieces != picture.pieces { fail Refusal.conflict }
    return
  }

  @pictures.insert(exposure, Frozen.of(picture))
}
