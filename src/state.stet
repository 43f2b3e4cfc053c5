// The saved state, and the rules that every change to it has to follow.
import server/saved_state
import server/store
import ./names { Digest, Name, TakeId }
import ./pieces
import ./refusal { Refusal }
import ./sheets { Sheet }

pub const max_pieces_per_picture = 64

// One take under one lighting setup.
pub data Exposure { shot: Name, take_id: TakeId, pass: Name }

pub Exposure is Ordered

// A picture's bytes are those of its pieces, in order.
pub data Picture { pieces: List<Digest> } where 1 <= pieces.size <= max_pieces_per_picture

data Received {}

// The counters are kept apart from the sheet, which is large and seldom changes.
pub data Shot {
  revision: Size = 0,  // the current revision, or 0 if there's no sheet yet
}

pub type State {
  shots: store.Table<Name, Shot> = store.Table(),

  // Each shot's current sheet.
  sheets: store.Table<Name, Frozen<Sheet>> = store.Table(),

  // What the stage has offered, whether or not a sheet uses it.
  pictures: store.Table<Exposure, Frozen<Picture>> = store.Table(),

  // The pieces that have arrived for each shot. A row is added only after its file is saved.
  received: store.Table<(Name, Digest), Received> = store.Table(),
}

pub State is store.Tables

pub const database = saved_state.Database<State>.new()

pub State is saved_state.Stored {
  fn rules(before: State, after: State, edit tx: saved_state.Tx) {
    // Otherwise one pass could be shot again under an old take's number.
    pictures_are_fixed = after.pictures.all_old_rows(before.pictures, _ => false)
    tx.guard_rule("an offered picture is never changed or removed", pictures_are_fixed)

    pieces_are_kept = after.received.all_old_rows(before.received, _ => false)
    tx.guard_rule("a piece that has arrived is never forgotten", pieces_are_kept)
  }
}

// A shot exists from the first time that it's named.
pub fn State.shot(self, name: Name) -> Shot { @shots.get(name) else Shot {} }

pub fn State.sheet(self, name: Name) -> Frozen<Sheet>? { @sheets.get(name) }

// Makes this the shot's current sheet. Sending the current revision again changes nothing, so an
// animator who got no reply can safely retry.
pub fn State.revise(edit self, name: Name, revision: Size, sheet: Frozen<Sheet>) {
  // **Revisions.** A sheet is only ever replaced by the revision that directly follows it.
  claim if revision == old @shot(name).revision + 1 {
    succeeds and @shot(name).revision == revision and @sheets.row(name) == some(sheet)
  } else {
    identical(self, old self)
  }

  shot = @shot(name)
  if revision == shot.revision and @sheet(name) is some(current) and current.text == sheet.text {
    return
  }

  if revision != shot.revision + 1 { fail Refusal.stale }
  @sheets.put(name, sheet)
  @shots.put(name, Shot { ..shot, revision })
}

// Records that the stage has this picture. Offering it again changes nothing.
pub fn State.offer(edit self, exposure: Exposure, picture: Picture) {
  if @pictures.get(exposure) is some(offered) {
    if offered.pieces != picture.pieces { fail Refusal.conflict }
    return
  }

  @pictures.insert(exposure, Frozen.of(picture))
}

// A piece is kept even if the sheet dropped it while it was on its way, since a later revision may
// bring it back.
pub fn State.keep_piece(edit self, name: Name, saved: pieces.Saved) {
  claim @has_piece(name, saved.digest)

  @received.put((name, saved.digest), Received {})
}

pub fn State.has_piece(self, name: Name, digest: Digest) -> Bool { @received.has((name, digest)) }

// ## What to ask the stage for

// A piece to request. `position` is that of a frame which needs it, and `index` is the piece's own
// in its picture. Both count from 0.
pub data Want { position: Size, take_id: TakeId, pass: Name, index: Size, digest: Digest }

// Returns a piece that the shot's sheet needs, looking first at the frames from `start` on.
pub fn State.next_want(self, name: Name, start: Size, passed_over: Set<Digest>) -> Want? {
  sheet = try @sheet(name)
  position = try sheet.find_frame(start, take_id => {
    sheet.passes.any(
      pass => @first_wanted(Exposure { shot: name, take_id, pass }, passed_over) is not none
    )
  })

  take_id = sheet.frames[position]
  for pass in sheet.passes {
    if @first_wanted(Exposure { shot: name, take_id, pass }, passed_over) is some((index, digest)) {
      return Want { position, take_id, pass, index, digest }
    }
  }

  panic("the frame that was found needs a piece")
}

fn State.first_wanted(self, exposure: Exposure, passed_over: Set<Digest>) -> (Size, Digest)? {
  picture = try @pictures.get(exposure)
  index = try picture.pieces.find_where(digest => {
    not @has_piece(exposure.shot, digest) and not passed_over.has(digest)
  })

  (index, picture.pieces[index])
}
