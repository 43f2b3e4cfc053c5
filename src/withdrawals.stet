// Taking an offer back. A take goes with all of its passes, so that they can't be mixed with those
// of another shoot.
part of state

// Removes the offers of every pass of a take, and returns how many there were. Its pieces stay.
pub fn State.withdraw(edit self, name: Name, take_id: TakeId) -> Size {
  if @first_offer(name, take_id) is none { return 0 }
  if @has_published(name, take_id) { fail Refusal.published }

  var passes: Size = 0, freed: Size = 0
  while @first_offer(name, take_id) is some((exposure, picture)) {
    @pictures.remove(exposure)
    passes += 1
    freed += picture.pieces.size
  }

  shot = @shot(name)
  @shots.put(name, Shot { ..shot, offered_pieces: shot.offered_pieces - freed })
  passes
}

// Returns the first of the take's passes that's on offer.
fn State.first_offer(self, name: Name, take_id: TakeId) -> (Exposure, Frozen<Picture>)? {
  for row in @pictures.all().from(Exposure { shot: name, take_id, pass: names.least_name }) {
    exposure = row.key()
    if exposure.shot != name or exposure.take_id != take_id { break }
    return (exposure, row.value())
  }

  none
}

// Whether a revision that can be fetched shows the take.
fn State.has_published(self, name: Name, take_id: TakeId) -> Bool {
  for row in @publications.all().under(name) {
    if row.value().frames.has(take_id) and not @is_retired(name, row.key().1) { return true }
  }

  false
}

fn only_withdrawn_pictures_go(before: State, after: State) -> Bool {
  after.pictures.all_changes(before.pictures, (exposure, earlier, later) => {
    if later is not none { return earlier is none }
    (name, take_id) = (exposure.shot, exposure.take_id)

    // The publications are searched just once for a take, however many passes it has.
    is_first = before.first_offer(name, take_id)?.0 == exposure
    after.first_offer(name, take_id) is none
      and not (is_first and before.has_published(name, take_id))
  })
}
