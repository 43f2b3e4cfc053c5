// How a prune hides rows, and what has to outlast one.
//
// A prune has to happen all at once, and when memory is too full for a large change. So the change
// in which it happens removes no rows. It edits the shot's row, and that hides the others. A shot's
// prunes are numbered from 1, `Shot.prunes` is the number of the latest, and that change adds one.
//
// - A piece is dropped once the shot has had the prune that its `Received.dropped_by` names. Until
//   then that mark means nothing, so marks can be written ahead in batches, and taken off again.
// - A publication is retired if it's below `Shot.retired_below`, which each prune moves up to the
//   latest publication, unless it has a pin that's in force.
// - A pin is in force until the shot has had the prune that its `Pin.cleared_for` names. Unpinning
//   names the next one. Removing the row instead could retire the revision with no new prune.
//
// planning.stet finds what should go, marking.stet marks it and makes the change, and sweeping.stet
// removes the hidden rows afterwards. prune.stet takes those steps in order.
part of state

// ## Which rows are hidden

fn State.next_prune(self, name: Name) -> Size { @shot(name).prunes + 1 }

fn State.has_had_prune(self, name: Name, number: Size?) -> Bool {
  number is some(awaited) and awaited <= @shot(name).prunes
}

pub fn State.is_piece_on_record(self, name: Name, digest: Digest) -> Bool {
  claim result == @is_piece_on_record_spec(name, digest)

  @record_of(name, digest) is not none
}

pub spec fn State.is_piece_on_record_spec(self, name: Name, digest: Digest) -> Bool {
  row = @received.row((name, digest)) else return false
  not (row.dropped_by is some(number) and number <= @shot(name).prunes)
}

fn State.record_of(self, name: Name, digest: Digest) -> Received? {
  row = try @received.get((name, digest))
  if @has_had_prune(name, row.dropped_by) { none } else { row }
}

fn State.is_retired(self, name: Name, revision: Size) -> Bool {
  if revision >= @shot(name).retired_below { return false }
  pin = @pins.get((name, revision)) else return true
  @has_had_prune(name, pin.cleared_for)
}

// The sheet of a revision that has been published, and hasn't been retired.
fn State.fetchable(self, name: Name, revision: Size) -> Frozen<Sheet>? {
  claim identical(result, @fetchable_spec(name, revision))

  if @is_retired(name, revision) { none } else { @publications.get((name, revision)) }
}

spec fn State.fetchable_spec(self, name: Name, revision: Size) -> Frozen<Sheet>? {
  shot = @shot(name)
  has_pin_in_force = @pins.row((name, revision)) is some(pin)
    and not (pin.cleared_for is some(number) and number <= shot.prunes)
  if revision >= shot.retired_below or has_pin_in_force {
    @publications.row((name, revision))
  } else {
    none
  }
}

// ## What every change has to keep

fn pieces_are_kept(before: State, after: State) -> Bool {
  after.received.all_changes(before.received, ((name, digest), _, later) => {
    was_on_record = before.is_piece_on_record(name, digest)
    row = later else return not was_on_record
    not before.has_had_prune(name, row.dropped_by) and (was_on_record or not row.is_lost)
  })
}

fn retiring_is_sound(before: State, after: State) -> Bool {
  after.shots.all_changes(before.shots, (name, _, _) => {
    (earlier, later) = (before.shot(name), after.shot(name))
    (later.prunes == earlier.prunes and later.retired_below == earlier.retired_below)
      or (later.prunes == earlier.prunes + 1 and later.retired_below == earlier.published)
  })
    and after.pins.all_changes(before.pins, ((name, revision), _, _) => {
      if before.fetchable(name, revision) is none {
        not after.publications.has((name, revision)) and not after.pins.has((name, revision))
      } else {
        not after.is_retired(name, revision)
      }
    })
}

// Whether the next prune will retire every publication that isn't the latest or pinned.
spec fn State.counts_prunes(self, name: Name) -> Bool {
  @shot(name).retired_below <= @shot(name).published and every revision: Size {
    if @pins.row((name, revision)) is some(pin) and pin.cleared_for is some(number) {
      number <= @shot(name).prunes + 1
    }
  }
}

// A publication stays as it was, unless a prune retires it, which the latest and the pinned ones
// never are. One that's retired never comes back.
spec fn State.keeps_publications_of(self, earlier: State) -> Bool {
  every name: Name {
    every revision: Size {
      if earlier.fetchable_spec(name, revision) is none {
        @fetchable_spec(name, revision) is none or revision > earlier.shot(name).published
      } else {
        @fetchable_spec(name, revision) == earlier.fetchable_spec(name, revision)
          or (@fetchable_spec(name, revision) is none
            and @shot(name).prunes > earlier.shot(name).prunes
            and revision != earlier.shot(name).published
            and not earlier.is_pinned_spec(name, revision))
      }
    }
  }
}

// Only a prune takes a piece from a shot, and never one that its current sheet uses. `is_valid`
// says that the publications have all of theirs.
spec fn State.keeps_pieces_of(self, earlier: State) -> Bool {
  every name: Name {
    every digest: Digest {
      if earlier.is_piece_on_record_spec(name, digest)
          and not @is_piece_on_record_spec(name, digest) {
        @shot(name).prunes > earlier.shot(name).prunes
          and not (@sheets.row(name) is some(current) and @sheet_uses(name, current, digest))
      }
    }
  }
}

spec fn State.sheet_uses(self, name: Name, sheet: Sheet, digest: Digest) -> Bool {
  any take_id in sheet.frames { @take_uses(name, take_id, sheet.passes, digest) }
}

spec fn State.take_uses(self, name: Name, take_id: TakeId, passes: [Name], digest: Digest) -> Bool {
  any pass in passes {
    @pictures.row(Exposure { shot: name, take_id, pass }) is some(picture)
      and picture.pieces.has(digest)
  }
}
