// Marks the pieces that a prune will drop, and makes the change in which it happens.
part of state

// Returns how many publications were retired, and how many pieces dropped. This doesn't trust the
// marks that it finds, but it has few rows to write if they were made from a recent plan.
pub fn State.prune(edit self, name: Name, revision: Size) -> (Size, Size) {
  claim succeeds == ((old @sheets).row(name) is not none and revision == old @shot(name).revision)
  claim if fails { identical(self, old self) }

  // **Retired.** Just the latest and the pinned publications remain.
  claim if succeeds and (old self).is_valid() {
    every number: Size {
      (@fetchable_spec(name, number) is not none)
        == ((old self).fetchable_spec(name, number) is not none
          and (number == old @shot(name).published or (old self).is_pinned_spec(name, number)))
    }
  }

  // **Dropped.** Just the pieces that are needed remain, and each is lost only if it was before.
  claim if succeeds {
    every digest: Digest {
      @is_piece_on_record_spec(name, digest)
          == ((old self).is_piece_on_record_spec(name, digest) and (old self).needs(name, digest))
        and @is_piece_in_hand_spec(name, digest)
          == ((old self).is_piece_in_hand_spec(name, digest) and (old self).needs(name, digest))
    }
  }

  claim identical(self, State { ..old self, shots: @shots, received: @received })
  claim @has_same_sheets(old self) and @shot(name).published == old @shot(name).published
  claim @differs_only_in_shot(old self, name)

  plan = @plan_prune(name, revision)
  var dropped: Size = 0
  for done, span in plan.spans {
    invariant @has_only_marked(old self, name)
    invariant every digest: Digest {
      if any earlier in plan.spans[..done] { earlier.has(digest) } {
        @is_marked_if(not (old self).needs(name, digest), name, digest)
      }
    }

    unused = @unused_pieces(name, span)
    @mark(name, unused, @mismarked(name, span, unused, none, system.no_limit))
    dropped += unused.size
  }

  shot = @shot(name)
  @shots.put(name, Shot { ..shot, prunes: shot.prunes + 1, retired_below: shot.published })
  (plan.retired, dropped)
}

fn State.mark_for(self, name: Name, unused: Set<Digest>, digest: Digest) -> Size? {
  if unused.has(digest) { @next_prune(name) } else { none }
}

// Whether the piece is marked for the next prune if it's unused, and has no mark if it isn't.
spec fn State.is_marked_if(self, is_unused: Bool, name: Name, digest: Digest) -> Bool {
  if @is_piece_on_record_spec(name, digest) and @received.row((name, digest)) is some(row) {
    match row.dropped_by {
      some(number) => is_unused and number == @shot(name).prunes + 1
      none => not is_unused
    }
  } else {
    true
  }
}

// Returns the span's next pieces after `last` that are unused but not marked, or marked but in use.
pub fn State.mismarked(
  self,
  name: Name,
  span: Span,
  unused: Set<Digest>,
  last: Digest?,
  limit: Size,
) -> List<Digest> {
  claim every piece in result { span.has(piece) }
  claim if last is none and result.size < limit {
    every piece: Digest {
      result.has(piece) or not span.has(piece) or @is_marked_if(unused.has(piece), name, piece)
    }
  }

  var found = List<Digest>()
  for row in @received.all().under(name).after(last.map(digest => (name, digest))) {
    invariant if last is none {
      every piece: Digest {
        found.has(piece)
          or not span.has(piece)
          or @is_marked_if(unused.has(piece), name, piece)
          or _rest.rows_left().has((name, piece))
      }
    }

    if found.size == limit { break }
    (_, digest) = row.key()
    if not span.has(digest) { continue }
    mark = row.value().dropped_by
    if not @has_had_prune(name, mark) and mark != @mark_for(name, unused, digest) {
      found.push(digest)
    }
  }

  found
}

// Marks those of these pieces that are unused for the shot's next prune, and unmarks the others.
pub fn State.mark(edit self, name: Name, unused: Set<Digest>, digests: [Digest]) {
  claim every piece in digests { @is_marked_if(unused.has(piece), name, piece) }
  claim every piece: Digest {
    digests.has(piece) or @received.row((name, piece)) == (old @received).row((name, piece))
  }

  claim @has_only_marked(old self, name)

  for done, digest in digests {
    invariant every piece in digests[..done] { @is_marked_if(unused.has(piece), name, piece) }
    invariant @has_only_marked(old self, name)

    row = @record_of(name, digest) else continue
    @received.put((name, digest), Received { ..row, dropped_by: @mark_for(name, unused, digest) })
  }
}

// Whether all that's different is the marks on some of the shot's pieces, which drop none as yet.
spec fn State.has_only_marked(self, earlier: State, name: Name) -> Bool {
  identical(self, State { ..earlier, received: @received }) and every key: (Name, Digest) {
    identical(@received.row(key), earlier.received.row(key))
      or (key.0 == name
        and earlier.is_piece_on_record_spec(name, key.1)
        and @is_piece_on_record_spec(name, key.1)
        and @is_piece_in_hand_spec(name, key.1) == earlier.is_piece_in_hand_spec(name, key.1))
  }
}
