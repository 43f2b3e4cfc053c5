// Finds and removes the rows that prunes have hidden, and says whose files can go.
part of state

pub fn State.pruned_shots(self) -> List<Name> {
  var names = List<Name>()
  for row in @shots.all() {
    if row.value().prunes > 0 { names.push(row.key()) }
  }

  names
}

// Returns the next retired revisions after `last` whose sheets still take up memory.
pub fn State.retired_revisions(self, name: Name, last: Size?, limit: Size) -> List<Size> {
  var revisions = List<Size>()
  for row in @publications.all().under(name).after(last.map(revision => (name, revision))) {
    if revisions.size == limit { break }
    (_, revision) = row.key()
    if @is_retired(name, revision) { revisions.push(revision) }
  }

  revisions
}

pub fn State.forget_retired(edit self, name: Name, revisions: [Size]) {
  claim @has_only_forgotten(old self, name)

  for revision in revisions {
    if not @is_retired(name, revision) { continue }
    @publications.remove((name, revision))
    @pins.remove((name, revision))
  }
}

// Whether all that's different is that some of the shot's retired publications have no rows.
spec fn State.has_only_forgotten(self, earlier: State, name: Name) -> Bool {
  identical(self, State { ..earlier, publications: @publications, pins: @pins })
    and every key: (Name, Size) {
      (identical(@publications.row(key), earlier.publications.row(key))
          and identical(@pins.row(key), earlier.pins.row(key)))
        or (key.0 == name
          and earlier.is_retired(name, key.1)
          and @publications.row(key) is none
          and @pins.row(key) is none)
    }
}

// Returns the next pieces after `last` that have been dropped, and are yet to be swept.
pub fn State.dropped_pieces(self, name: Name, last: Digest?, limit: Size) -> List<Digest> {
  @pieces_where(name, last, limit, (_, row) => @has_had_prune(name, row.dropped_by))
}

// For a dry run, returns what `dropped_pieces` would of this span, after a prune of `unused`.
pub fn State.pieces_to_sweep_after_dropping(
  self,
  name: Name,
  span: Span,
  unused: Set<Digest>,
  last: Digest?,
  limit: Size,
) -> List<Digest> {
  @pieces_where(name, last, limit, (digest, row) => {
    span.has(digest) and (@has_had_prune(name, row.dropped_by) or unused.has(digest))
  })
}

fn State.pieces_where(
  self,
  name: Name,
  last: Digest?,
  limit: Size,
  test: pure fn(Digest, Received) -> Bool,
) -> List<Digest> {
  var found = List<Digest>()
  for row in @received.all().under(name).after(last.map(digest => (name, digest))) {
    if found.size == limit { break }
    (_, digest) = row.key()
    if test(digest, row.value()) { found.push(digest) }
  }

  found
}

// Returns those of these pieces that no shot but `except` has, even as a lost one. It reads the
// rows between the least and the greatest, since an index by digest would triple the memory they
// take.
pub fn State.unclaimed(self, digests: [Digest], except: Name?) -> Set<Digest> {
  claim every piece in result {
    digests.has(piece) and every other: Name {
      other == except or @shots.row(other) is none or not @is_piece_on_record_spec(other, piece)
    }
  }

  claim every piece in digests { result.has(piece) or @is_claimed(piece, except) }

  var unclaimed = Set.of(digests)
  least = digests.min() else return unclaimed
  greatest = digests.max() else return unclaimed
  for shot in @shots.all() {
    invariant every piece in unclaimed {
      digests.has(piece) and every other: Name {
        other == except
          or @shots.row(other) is none
          or not @is_piece_on_record_spec(other, piece)
          or _rest.rows_left().has(other)
      }
    }

    invariant every piece in digests { unclaimed.has(piece) or @is_claimed(piece, except) }

    name = shot.key()
    spec before = unclaimed
    prove every piece in digests {
      key_order.starts_by((name, least), (name, piece))
        and key_order.ends_past((name, greatest), (name, piece))
    } by {
      key_order.walks_start_in_time(name, least, piece)
      key_order.walks_end_in_time(name, piece, greatest)
    }

    if name == except { continue }
    for row in @received.all().from((name, least)).through((name, greatest)) {
      invariant every piece in unclaimed {
        before.has(piece)
          and (not @is_piece_on_record_spec(name, piece) or _rest.rows_left().has((name, piece)))
      }

      invariant every piece in digests { unclaimed.has(piece) or @is_claimed(piece, except) }

      (_, digest) = row.key()
      if unclaimed.has(digest) and @is_piece_on_record(name, digest) {
        unclaimed.swap_remove(digest)
      }
    }
  }

  unclaimed
}

spec fn State.is_claimed(self, digest: Digest, except: Name?) -> Bool {
  any other: Name { other != except and @is_piece_on_record_spec(other, digest) }
}

pub fn State.forget_dropped(edit self, name: Name, digests: [Digest]) {
  claim identical(self, State { ..old self, received: @received })
  claim every key: (Name, Digest) {
    identical(@received.row(key), (old @received).row(key))
      or (key.0 == name
        and not (old self).is_piece_on_record_spec(name, key.1)
        and @received.row(key) is none)
  }

  for digest in digests {
    if not @is_piece_on_record(name, digest) { @received.remove((name, digest)) }
  }
}
