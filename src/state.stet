// The saved state, and the rules that every change to it has to follow.
//
// A piece is *on record* for a shot from when it arrives until a prune drops it. It's *in hand*
// while it's on record and isn't lost. A sheet is *whole* when all of its pieces are in hand.
//
// A function whose name ends in `_spec` defines, for the claims, what the one without that ending
// works out. They're kept apart so that one slip can't change both.
part history, marking, pins, planning, retention, sweeping, withdrawals

import system
import server/saved_state
import server/store
import ./key_order
import ./names { Digest, Name, TakeId }
import ./pieces
import ./refusal { Refusal }
import ./sheets { Sheet }

pub const max_pieces_per_picture = 64

// This bounds the time that it takes to check a whole shot, during which other clients wait.
const max_pieces_per_shot = 1_000_000

// One take under one lighting setup.
pub data Exposure { shot: Name, take_id: TakeId, pass: Name }

pub Exposure is Ordered

// A picture's bytes are those of its pieces, in order.
pub data Picture { pieces: List<Digest> } where 1 <= pieces.size <= max_pieces_per_picture

// A piece is lost from when its file is found missing or changed, until it's found sound again.
// Meanwhile it's on record, but not in hand. retention.stet explains `dropped_by`.
pub data Received { is_lost: Bool = false, dropped_by: Size? = none }

// The counters are kept apart from the sheet, which is large and seldom changes. retention.stet
// explains the last two.
pub data Shot {
  revision: Size = 0,   // the current revision, or 0 if there's no sheet yet
  published: Size = 0,  // the latest revision to be published, or 0
  offered_pieces: Size = 0,
  first_gap: Size = 0,      // the position of the frame that was last found incomplete, as a hint
  prunes: Size = 0,         // how many times it has been pruned
  retired_below: Size = 0,  // what `published` was at the latest prune
}

pub fn Shot.has_moved_from(self, revision: Size, published: Size) -> Bool {
  @revision != revision or @published != published
}

pub type State {
  shots: store.Table<Name, Shot> = store.Table(),

  // Each shot's current sheet.
  sheets: store.Table<Name, Frozen<Sheet>> = store.Table(),

  // What the stage has offered, whether or not a sheet uses it.
  pictures: store.Table<Exposure, Frozen<Picture>> = store.Table(),

  // The pieces that have arrived for each shot. A row is added only after its file is saved, and a
  // dropped one stays until it's swept.
  received: store.Table<(Name, Digest), Received> = store.Table(),

  // The sheet of each revision that has been published. A retired one stays until it's swept.
  publications: store.Table<(Name, Size), Frozen<Sheet>> = store.Table(),

  pins: store.Table<(Name, Size), Pin> = store.Table(),
}

pub State is store.Tables

pub const database = saved_state.Database<State>.new()

pub State is saved_state.Stored {
  fn rules(before: State, after: State, edit tx: saved_state.Tx) {
    // Otherwise one pass could be shot again under an old take's number.
    kept_pictures_are_fixed = tx.keeps_rule(
      "an offered picture is never changed, and goes only with all of an unpublished take",
      only_withdrawn_pictures_go(before, after),
    )
    proved require kept_pictures_are_fixed

    kept_pieces_are_kept = tx.keeps_rule(
      "a piece is never forgotten except by a prune, or lost before it has arrived",
      pieces_are_kept(before, after),
    )
    proved require kept_pieces_are_kept

    publications_are_sound = after.publications.all_changes(
      before.publications,
      ((name, revision), earlier, later) => {
        sheet = later else return before.is_retired(name, revision)
        earlier is none
          and after.shot(name).revision == revision
          and after.sheet(name) == later
          and after.find_gap(name, sheet, 0) is none
      },
    )
    kept_publications_are_sound = tx.keeps_rule(
      "only a whole, current sheet is published, and it never changes",
      publications_are_sound,
    )
    proved require kept_publications_are_sound

    kept_retiring_is_sound = tx.keeps_rule(
      "only a prune retires a publication, for good, and never the latest or a pinned one",
      retiring_is_sound(before, after),
    )
    proved require kept_retiring_is_sound

    kept_published_is_true = tx.keeps_rule(
      "a shot's `published` moves to each new publication, and at no other time",
      published_follows_publications(before, after),
    )
    proved require kept_published_is_true

    kept_revisions_in_order = tx.keeps_rule(
      "a sheet changes only with its revision, which goes up by one",
      revisions_are_in_order(before, after),
    )
    proved require kept_revisions_in_order

    if not tx.skips_proof {
      proved require if before.is_valid() { after.is_valid() }
      proved require if before.is_valid() { after.keeps_publications_of(before) }
      proved require if before.is_valid() { after.keeps_pieces_of(before) }
    }
  }
}

fn published_follows_publications(before: State, after: State) -> Bool {
  after.publications.all_changes(before.publications, ((name, revision), _, later) => {
    later is none or after.shot(name).published == revision
  })
    and after.shots.all_changes(before.shots, (name, _, _) => {
      published = after.shot(name).published
      published == before.shot(name).published
        or (after.publications.has((name, published))
          and not before.publications.has((name, published)))
    })
}

fn revisions_are_in_order(before: State, after: State) -> Bool {
  after.sheets.all_changes(before.sheets, (name, _, _) => is_revised(before, after, name))
    and after.shots.all_changes(before.shots, (name, _, _) => {
      after.shot(name).revision == before.shot(name).revision or is_revised(before, after, name)
    })
}

fn is_revised(before: State, after: State, name: Name) -> Bool {
  after.sheets.has(name) and after.shot(name).revision == before.shot(name).revision + 1
}

// What's true of every state that the server saves. Nothing checks this as it runs.
spec fn State.is_valid(self) -> Bool {
  every name: Name {
    @is_up_to_date(name)
      and @has_publications_on_record(name)
      and @knows_latest_publication(name)
      and @counts_prunes(name)
  }
}

spec fn State.has_publications_on_record(self, name: Name) -> Bool {
  every revision: Size {
    if @fetchable_spec(name, revision) is some(sheet) { @is_sheet_on_record(name, sheet) }
  }
}

// Whether every piece of every pass of every frame is on record. Some may be lost.
spec fn State.is_sheet_on_record(self, name: Name, sheet: Sheet) -> Bool {
  every take_id in sheet.frames {
    every pass in sheet.passes {
      @pictures.row(Exposure { shot: name, take_id, pass }) is some(picture)
        and every digest in picture.pieces { @is_piece_on_record_spec(name, digest) }
    }
  }
}

// Whether `published` is the latest revision that can be fetched, or 0 if there's none.
spec fn State.knows_latest_publication(self, name: Name) -> Bool {
  shot = @shot(name)
  shot.published <= shot.revision
    and (shot.published == 0 or @fetchable_spec(name, shot.published) is not none)
    and (shot.revision == 0) == (@sheets.row(name) is none)
    and every revision: Size {
      if @publications.row((name, revision)) is not none { 1 <= revision <= shot.published }
    }
}

pub proof fn new_state_is_valid() { claim State {}.is_valid() }

// A shot exists from the first time that it's named.
pub fn State.shot(self, name: Name) -> Shot { @shots.get(name) else Shot {} }

pub fn State.sheet(self, name: Name) -> Frozen<Sheet>? { @sheets.get(name) }

// Makes this the shot's current sheet. Sending the current revision again changes nothing, so an
// animator who got no reply can safely retry.
pub fn State.revise(edit self, name: Name, revision: Size, sheet: Frozen<Sheet>) {
  // **Revisions.** A sheet is only ever replaced by the revision that directly follows it.
  claim if revision == old @shot(name).revision + 1 {
    succeeds
      and @shot(name).revision == revision
      and @sheets.row(name) == some(sheet)
      and @is_up_to_date(name)
  } else {
    identical(self, old self)
  }

  // An animator is told that it worked only if that revision is now current, with their text.
  claim succeeds
    == (@shot(name).revision == revision
      and @sheets.row(name) is some(kept)
      and kept.text == sheet.text)
  claim identical(@pictures, old @pictures) and identical(@received, old @received)
  claim @shot(name).offered_pieces == old @shot(name).offered_pieces
  claim @differs_only_in_shot(old self, name)
  claim @shot(name).prunes == old @shot(name).prunes

  shot = @shot(name)
  if revision == shot.revision and @sheet(name) is some(current) and current.text == sheet.text {
    return
  }

  if revision != shot.revision + 1 { fail Refusal.stale }
  @sheets.put(name, sheet)
  @shots.put(name, Shot { ..shot, revision, first_gap: 0 })
  @publish_if_whole(name)
}

// Records that the stage has this picture. Offering it again changes nothing.
pub fn State.offer(edit self, exposure: Exposure, picture: Picture) {
  // **Offers.** One is refused only if it conflicts, or would take the shot past a million pieces.
  claim match (old @pictures).row(exposure) {
    some(earlier) => succeeds == (earlier.pieces == picture.pieces)
    none => succeeds == (old @shot(exposure.shot).offered_pieces + picture.pieces.size <= 1_000_000)
  }

  claim if fails or (old @pictures).row(exposure) is not none {
    identical(self, old self)
  } else {
    @pictures.differs_only_at(old @pictures, exposure)
      and @shot(exposure.shot).offered_pieces
        == old @shot(exposure.shot).offered_pieces + picture.pieces.size
  }

  claim if succeeds {
    @pictures.row(exposure) is some(kept) and kept.pieces == picture.pieces
  }

  claim if succeeds and (old @pictures).row(exposure) is none { @is_up_to_date(exposure.shot) }
  claim identical(@received, old @received) and @has_same_sheets(old self)
  claim @differs_only_in_shot(old self, exposure.shot)
  claim @shot(exposure.shot).prunes == old @shot(exposure.shot).prunes

  if @pictures.get(exposure) is some(offered) {
    if offered.pieces != picture.pieces { fail Refusal.conflict }
    return
  }

  shot = @shot(exposure.shot)
  offered_pieces = shot.offered_pieces + picture.pieces.size
  if offered_pieces > max_pieces_per_shot { fail Refusal.full }
  @shots.put(exposure.shot, Shot { ..shot, offered_pieces })
  @pictures.insert(exposure, Frozen.of(picture))
  @publish_if_whole(exposure.shot)  // Its pieces may have arrived as part of other pictures.
}

// Returns the picture that's on offer for this take and pass.
pub fn State.offered(self, exposure: Exposure) -> Frozen<Picture>? {
  claim identical(result, @pictures.row(exposure))

  @pictures.get(exposure)
}

// A piece is kept even if the sheet dropped it while it was on its way, since a later revision may
// bring it back.
pub fn State.keep_piece(edit self, name: Name, saved: pieces.Saved) {
  claim @is_piece_in_hand_spec(name, saved.digest)
  claim @received.differs_only_at(old @received, (name, saved.digest))
  claim identical(@pictures, old @pictures) and @has_same_sheets(old self)
  claim @is_up_to_date(name)
  claim @shot(name).offered_pieces == old @shot(name).offered_pieces
  claim @differs_only_in_shot(old self, name)
  claim @shot(name).prunes == old @shot(name).prunes

  @received.put((name, saved.digest), Received {})
  @publish_if_whole(name)
}

// Records that a lost piece's file is sound again, unless the piece has been dropped meanwhile.
pub fn State.bring_back(edit self, name: Name, saved: pieces.Saved) {
  claim if (old self).is_piece_on_record_spec(name, saved.digest) {
    @is_piece_in_hand_spec(name, saved.digest)
  } else {
    identical(self, old self)
  }

  if @is_piece_on_record(name, saved.digest) { @keep_piece(name, saved) }
}

pub fn State.lose_pieces(edit self, lost: [(Name, Digest)]) {
  claim every key in lost { not @is_piece_in_hand_spec(key.0, key.1) }
  claim @has_only_lost(old self, lost)

  for done, (name, digest) in lost {
    invariant every key in lost[..done] { not @is_piece_in_hand_spec(key.0, key.1) }
    invariant @has_only_lost(old self, lost)

    if @is_piece_in_hand(name, digest) { @received.put((name, digest), Received { is_lost: true }) }
  }
}

// Whether all that's different is that some of these pieces were in hand, and are now lost. So no
// sheet or publication has changed, and nor has anything that a WAIT watches.
spec fn State.has_only_lost(self, earlier: State, lost: [(Name, Digest)]) -> Bool {
  identical(self, State { ..earlier, received: @received }) and every key: (Name, Digest) {
    identical(@received.row(key), earlier.received.row(key))
      or (lost.has(key)
        and earlier.is_piece_in_hand_spec(key.0, key.1)
        and @received.row(key) == some(Received { is_lost: true }))
  }
}

pub fn State.is_piece_in_hand(self, name: Name, digest: Digest) -> Bool {
  claim result == @is_piece_in_hand_spec(name, digest)

  @record_of(name, digest) is some(row) and not row.is_lost
}

spec fn State.is_piece_in_hand_spec(self, name: Name, digest: Digest) -> Bool {
  @is_piece_on_record_spec(name, digest) and @received.row((name, digest))?.is_lost == false
}

// Returns the next of the pieces that have a row, for any shot.
pub fn State.pieces_after(self, last: (Name, Digest)?, limit: Size) -> List<(Name, Digest)> {
  @received.all().after(last).limit(limit).keys()
}

// Whether every shot has the sheet and the revision that it had in `earlier`.
spec fn State.has_same_sheets(self, earlier: State) -> Bool {
  identical(@sheets, earlier.sheets)
    and every name: Name { @shot(name).revision == earlier.shot(name).revision }
}

// Whether every other shot has just the rows that it had in `earlier`.
spec fn State.differs_only_in_shot(self, earlier: State, name: Name) -> Bool {
  (every other: Name {
    other == name
      or (identical(@shots.row(other), earlier.shots.row(other))
        and identical(@sheets.row(other), earlier.sheets.row(other)))
  })
    and (every exposure: Exposure {
      exposure.shot == name or identical(@pictures.row(exposure), earlier.pictures.row(exposure))
    })
    and (every key: (Name, Digest) {
      key.0 == name or identical(@received.row(key), earlier.received.row(key))
    })
    and (every key: (Name, Size) {
      key.0 == name
        or (identical(@publications.row(key), earlier.publications.row(key))
          and identical(@pins.row(key), earlier.pins.row(key)))
    })
}

// ## What to ask the stage for

// A piece to request. `position` is that of a frame which needs it, and `index` is the piece's own
// in its picture. Both count from 0.
pub data Want {
  position: Size,
  take_id: TakeId,
  pass: Name,
  index: Size,
  digest: Digest,
  is_lost: Bool,
}

// Returns a piece that the shot's sheet needs, looking first at the frames from `start` on.
pub fn State.next_want(self, name: Name, start: Size, passed_over: Set<Digest>) -> Want? {
  // **Only what's used.** The piece is part of a picture that the current sheet shows.
  claim if result is some(want) {
    @sheets.row(name) is some(current)
      and current.frames.has(want.take_id)
      and current.passes.has(want.pass)
      and @pictures.row(Exposure { shot: name, take_id: want.take_id, pass: want.pass })
        is some(picture)
      and picture.pieces.get(want.index) == some(want.digest)
  }

  // **Only once.** It hasn't arrived before, under any name or revision, unless it's now lost or
  // has been dropped.
  claim if result is some(want) {
    not passed_over.has(want.digest)
      and not @is_piece_in_hand_spec(name, want.digest)
      and want.is_lost == @is_piece_on_record_spec(name, want.digest)
  }

  // **Nothing is missed.** There's an answer as long as the sheet needs anything that's on offer.
  claim if result is none and @sheets.row(name) is some(current) {
    every shown in current.frames {
      every pass in current.passes {
        @is_settled(Exposure { shot: name, take_id: shown, pass }, passed_over)
      }
    }
  }

  sheet = try @sheet(name)
  position = try sheet.find_frame(start, take_id => {
    sheet.passes.any(
      pass => @first_wanted(Exposure { shot: name, take_id, pass }, passed_over) is not none
    )
  })

  take_id = sheet.frames[position]
  for pass in sheet.passes {
    if @first_wanted(Exposure { shot: name, take_id, pass }, passed_over) is some((index, digest)) {
      is_lost = @is_piece_on_record(name, digest)
      return Want { position, take_id, pass, index, digest, is_lost }
    }
  }

  panic("the frame that was found needs a piece")
}

fn State.first_wanted(self, exposure: Exposure, passed_over: Set<Digest>) -> (Size, Digest)? {
  claim (result is none) == @is_settled(exposure, passed_over)

  picture = try @pictures.get(exposure)
  index = try picture.pieces.find_where(digest => {
    not @is_piece_in_hand(exposure.shot, digest) and not passed_over.has(digest)
  })

  (index, picture.pieces[index])
}

// Whether there's nothing to ask the stage for in this exposure.
spec fn State.is_settled(self, exposure: Exposure, passed_over: Set<Digest>) -> Bool {
  picture = @pictures.row(exposure) else return true
  every digest in picture.pieces {
    @is_piece_in_hand_spec(exposure.shot, digest) or passed_over.has(digest)
  }
}

// ## Publishing

// Whether every piece of every pass of every frame is in hand.
spec fn State.is_whole(self, name: Name, sheet: Sheet) -> Bool {
  every take_id in sheet.frames { @is_take_in_hand(name, take_id, sheet.passes) }
}

spec fn State.is_take_in_hand(self, name: Name, take_id: TakeId, passes: [Name]) -> Bool {
  every pass in passes {
    @pictures.row(Exposure { shot: name, take_id, pass }) is some(picture)
      and every digest in picture.pieces { @is_piece_in_hand_spec(name, digest) }
  }
}

// Whether the shot's current sheet has been published, if it's whole.
spec fn State.is_up_to_date(self, name: Name) -> Bool {
  sheet = @sheets.row(name) else return true
  not @is_whole(name, sheet) or @publications.row((name, @shot(name).revision)) is not none
}

// Publishing is part of the change that completes a shot, so a crash can't come between the two.
fn State.publish_if_whole(edit self, name: Name) {
  claim @is_up_to_date(name)
  claim identical(@received, old @received)

  shot = @shot(name)
  sheet = @sheet(name) else return
  if @publications.has((name, shot.revision)) { return }

  if @find_gap(name, sheet, shot.first_gap) is some(first_gap) {
    if first_gap != shot.first_gap { @shots.put(name, Shot { ..shot, first_gap }) }
  } else {
    @publications.insert((name, shot.revision), sheet)
    @shots.put(name, Shot { ..shot, published: shot.revision })
  }
}

// Returns the position of a frame that lacks all or part of a picture.
fn State.find_gap(self, name: Name, sheet: Sheet, start: Size) -> Size? {
  claim (result is none) == @is_whole(name, sheet)

  sheet.find_frame(start, take_id => {
    not sheet.passes.all(pass => @is_picture_in_hand(Exposure { shot: name, take_id, pass }))
  })
}

fn State.is_picture_in_hand(self, exposure: Exposure) -> Bool {
  picture = @pictures.get(exposure) else return false
  picture.pieces.all(digest => @is_piece_in_hand(exposure.shot, digest))
}

// All that a FETCH reads. It can still be sent whole after its revision has been retired and its
// takes withdrawn. The table shares its rows with the saved one, so a slow client holds just those
// that have changed since.
pub type Sequences {
  shot: Name,
  pub readonly sheet: Frozen<Sheet>,
  pictures: store.Table<Exposure, Frozen<Picture>>,
}

pub fn State.sequences(self, name: Name, revision: Size) -> Sequences? {
  // **One moment.** It has the publication's sheet, and the pictures that were on offer with it.
  claim match result {
    some(found) => found.shot == name
      and identical(some(found.sheet), @fetchable_spec(name, revision))
      and identical(found.pictures, @pictures)
    none => @fetchable_spec(name, revision) is none
  }

  Sequences { shot: name, sheet: try @fetchable(name, revision), pictures: copy @pictures }
}

pub data Frame { number: Size, take_id: TakeId, picture: Frozen<Picture> }

// Returns one frame of one pass.
pub fn Sequences.frame(self, pass: Name, position: Size) -> Frame {
  require position < @sheet.frames.size

  // **Order.** It's the sheet's frame at that position, and frames are numbered from 1.
  claim result.number == position + 1 and result.take_id == @sheet.frames[position]

  // **Same take.** Whatever the pass, the picture is from the take that the sheet gives the frame.
  claim @pictures.row(Exposure { shot: @shot, take_id: @sheet.frames[position], pass })
    == some(result.picture)

  take_id = @sheet.frames[position]
  picture = @pictures.get(Exposure { shot: @shot, take_id, pass })
    else panic("a published shot has all of its pictures")
  Frame { number: position + 1, take_id, picture }
}

// **A publication can always be fetched.** This is only here to be proved.
pub fn publication_can_be_listed(state: State, name: Name, revision: Size) {
  proved require state.is_valid()
  claim never panics

  sequences = state.sequences(name, revision) else return
  for pass in sequences.sheet.passes {
    for position in 0..sequences.sheet.frames.size { _ = sequences.frame(pass, position) }
  }
}

// ## Progress

pub type Progress = unoffered | partial(arrived: u8, total: u8)

// A sheet can lack 160,000 pictures, so each is named by positions in its `frames` and `passes`.
pub data Lack { frame: u16, pass: u8, progress: Progress }

// Lists the pictures that the shot's sheet is waiting for, in the order that it first shows them.
pub fn State.lacks(self, name: Name) -> List<Lack> {
  // Nothing is listed if the sheet is whole, and something is if it isn't.
  claim if @sheets.row(name) is some(current) { result.is_empty() == @is_whole(name, current) }

  sheet = @sheet(name) else return []
  var lacks = List<Lack>(), seen = Set<TakeId>()
  for position, take_id in sheet.frames {
    // A frame is skipped only if its take has already been looked at.
    invariant every shown in sheet.frames[..position] { seen.has(shown) }
    invariant if lacks.is_empty() {
      every shown in seen { @is_take_in_hand(name, shown, sheet.passes) }
    }

    if not seen.add(take_id) { continue }
    frame = u16(position)
    spec was_empty = lacks.is_empty()
    for at, pass in sheet.passes {
      invariant if lacks.is_empty() {
        was_empty and @is_take_in_hand(name, take_id, sheet.passes[..at])
      }

      picture = @pictures.get(Exposure { shot: name, take_id, pass }) else {
        lacks.push(Lack { frame, pass: u8(at), progress: :unoffered })
        continue
      }

      arrived = picture.pieces.count(digest => @is_piece_in_hand(name, digest))
      total = picture.pieces.size
      if arrived < total {
        lacks.push(Lack { frame, pass: u8(at), progress: :partial(u8(arrived), u8(total)) })
      }
    }
  }

  lacks
}
