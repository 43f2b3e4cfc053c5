// Taking an offer back. A take goes with all of its passes, so that they can't be mixed with those
// of another shoot.
part of state

// Removes the offers of every pass of a take, and returns how many there were. Its pieces stay.
pub fn State.withdraw(edit self, name: Name, take_id: TakeId) -> Size {
  spec is_found = (old self).first_offer(name, take_id) is not none
  claim fails == (is_found and (old self).is_take_published_spec(name, take_id))
  claim if fails or not is_found { identical(self, old self) }

  // **All of it, and nothing else.**
  claim if succeeds { @first_offer(name, take_id) is none }
  claim @has_only_withdrawn(old self, name, take_id)
  claim identical(self, State { ..old self, shots: @shots, pictures: @pictures })
  claim @shot(name) == Shot { ..old @shot(name), offered_pieces: @shot(name).offered_pieces }
  claim @differs_only_in_shot(old self, name)

  // The reply and the shot's quota count just what went.
  claim if succeeds { @pictures.sum_change(old @pictures, _ => 1) == some(-result) }
  claim @pictures.sum_change(old @pictures, piece_count)
    == some(@shot(name).offered_pieces - old @shot(name).offered_pieces)

  if @first_offer(name, take_id) is none { return 0 }
  if @is_take_published(name, take_id) { fail Refusal.published }

  var passes: Size = 0, freed: Size = 0
  while @first_offer(name, take_id) is some((exposure, picture)) {
    @pictures.remove(exposure)
    passes += 1
    freed += picture.pieces.size
  }

  shot = @shot(name)
  @shots.put(name, Shot { ..shot, offered_pieces: shot.offered_pieces - freed })
  passes
}

spec fn piece_count(picture: Frozen<Picture>) -> Int { picture.pieces.size }

spec fn State.is_take_published_spec(self, name: Name, take_id: TakeId) -> Bool {
  any revision: Size {
    @fetchable_spec(name, revision) is some(sheet) and sheet.frames.has(take_id)
  }
}

// Whether the offers are as they were, but that some of this take's have gone.
spec fn State.has_only_withdrawn(self, earlier: State, name: Name, take_id: TakeId) -> Bool {
  every exposure: Exposure {
    identical(@pictures.row(exposure), earlier.pictures.row(exposure))
      or (exposure.shot == name and exposure.take_id == take_id and @pictures.row(exposure) is none)
  }
}

// Returns the first of the take's passes that's on offer.
fn State.first_offer(self, name: Name, take_id: TakeId) -> (Exposure, Frozen<Picture>)? {
  claim if result is some((exposure, picture)) {
    exposure.shot == name
      and exposure.take_id == take_id
      and @pictures.row(exposure) == some(picture)
  }

  // No pass is missed. A proof knows nothing of the order of keys that are records.
  tested claim result?.0
    == @pictures.all().keys().filter(key => key.shot == name and key.take_id == take_id).first()

  for row in @pictures.all().from(Exposure { shot: name, take_id, pass: names.least_name }) {
    exposure = row.key()
    if exposure.shot != name or exposure.take_id != take_id { break }
    return (exposure, row.value())
  }

  none
}

// Whether a revision that can be fetched shows the take.
fn State.is_take_published(self, name: Name, take_id: TakeId) -> Bool {
  claim result == @is_take_published_spec(name, take_id)

  for row in @publications.all().under(name) {
    invariant every revision: Size {
      _rest.rows_left().has((name, revision))
        or not (@fetchable_spec(name, revision) is some(sheet) and sheet.frames.has(take_id))
    }

    if row.value().frames.has(take_id) and not @is_retired(name, row.key().1) { return true }
  }

  false
}

fn only_withdrawn_pictures_go(before: State, after: State) -> Bool {
  after.pictures.all_changes(before.pictures, (exposure, earlier, later) => {
    if later is not none { return earlier is none }
    (name, take_id) = (exposure.shot, exposure.take_id)

    // The publications are searched just once for a take, however many passes it has.
    is_first = before.first_offer(name, take_id)?.0 == exposure
    after.first_offer(name, take_id) is none
      and not (is_first and before.is_take_published(name, take_id))
  })
}
