// The saved state, and the rules that every change to it has to follow.
import server/saved_state
import server/store
import ./names { Digest, Name, TakeId }
import ./refusal { Refusal }
import ./sheets { Sheet }

pub const max_pieces_per_picture = 64

// One take under one lighting setup.
pub data Exposure { shot: Name, take_id: TakeId, pass: Name }

pub Exposure is Ordered

// A picture's bytes are those of its pieces, in order.
pub data Picture { pieces: List<Digest> } where 1 <= pieces.size <= max_pieces_per_picture

// The counters are kept apart from the sheet, which is large and seldom changes.
pub data Shot {
  revision: Size = 0,  // the current revision, or 0 if there's no sheet yet
}

pub type State {
  shots: store.Table<Name, Shot> = store.Table(),

  // Each shot's current sheet.
  sheets: store.Table<Name, Frozen<Sheet>> = store.Table(),

  // What the stage has offered, whether or not a sheet uses it.
  pictures: store.Table<Exposure, Frozen<Picture>> = store.Table(),
}

pub State is store.Tables

pub const database = saved_state.Database<State>.new()

pub State is saved_state.Stored {
  fn rules(before: State, after: State, edit tx: saved_state.Tx) {
    // Otherwise one pass could be shot again under an old take's number.
    pictures_are_fixed = after.pictures.all_old_rows(before.pictures, _ => false)
    tx.guard_rule("an offered picture is never changed or removed", pictures_are_fixed)
  }
}

// A shot exists from the first time that it's named.
pub fn State.shot(self, name: Name) -> Shot { @shots.get(name) else Shot {} }

pub fn State.sheet(self, name: Name) -> Frozen<Sheet>? { @sheets.get(name) }

// Makes this the shot's current sheet. Sending the current revision again changes nothing, so an
// animator who got no reply can safely retry.
pub fn State.revise(edit self, name: Name, revision: Size, sheet: Frozen<Sheet>) {
  // **Revisions.** A sheet is only ever replaced by the revision that directly follows it.
  claim if revision == old @shot(name).revision + 1 {
    succeeds and @shot(name).revision == revision and @sheets.row(name) == some(sheet)
  } else {
    identical(self, old self)
  }

  shot = @shot(name)
  if revision == shot.revision and @sheet(name) is some(current) and current.text == sheet.text {
    return
  }

  if revision != shot.revision + 1 { fail Refusal.stale }
  @sheets.put(name, sheet)
  @shots.put(name, Shot { ..shot, revision })
}

// Records that the stage has this picture. Offering it again changes nothing.
pub fn State.offer(edit self, exposure: Exposure, picture: Picture) {
  if @pictures.get(exposure) is some(offered) {
    if offered.pieces != picture.pieces { fail Refusal.conflict }
    return
  }

  @pictures.insert(exposure, Frozen.of(picture))
}
