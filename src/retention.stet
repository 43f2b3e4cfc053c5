// What a shot keeps of its old work. A prune removes no rows. It puts them out of sight, by
// counting itself in its shot's row, and they're swept away afterwards.
part of state

// ## What every change has to keep

// The sheet of a revision that has been published, and hasn't been retired.
spec fn State.fetchable_spec(self, name: Name, revision: Size) -> Frozen<Sheet>? {
  shot = @shot(name)
  has_pin_in_force = @pins.row((name, revision)) is some(pin)
    and not (pin.cleared_for is some(number) and number <= shot.prunes)
  if revision >= shot.retired_below or has_pin_in_force {
    @publications.row((name, revision))
  } else {
    none
  }
}

spec fn State.is_pinned_spec(self, name: Name, revision: Size) -> Bool {
  @pins.row((name, revision)) == some(Pin { cleared_for: none })
}

// Whether the next prune will retire every publication that isn't the latest or pinned.
spec fn State.counts_prunes(self, name: Name) -> Bool {
  @shot(name).retired_below <= @shot(name).published and every revision: Size {
    if @pins.row((name, revision)) is some(pin) and pin.cleared_for is some(number) {
      number <= @shot(name).prunes + 1
    }
  }
}

// A publication stays as it was, unless a prune retires it, which the latest and the pinned ones
// never are. One that's retired never comes back.
spec fn State.keeps_publications_of(self, earlier: State) -> Bool {
  every name: Name {
    every revision: Size {
      if earlier.fetchable_spec(name, revision) is none {
        @fetchable_spec(name, revision) is none or revision > earlier.shot(name).published
      } else {
        @fetchable_spec(name, revision) == earlier.fetchable_spec(name, revision)
          or (@fetchable_spec(name, revision) is none
            and @shot(name).prunes > earlier.shot(name).prunes
            and revision != earlier.shot(name).published
            and not earlier.is_pinned_spec(name, revision))
      }
    }
  }
}

// Only a prune takes a piece from a shot, and never one that its current sheet uses. `is_valid`
// says that the publications have all of theirs.
spec fn State.keeps_pieces_of(self, earlier: State) -> Bool {
  every name: Name {
    every digest: Digest {
      if earlier.is_piece_on_record_spec(name, digest)
          and not @is_piece_on_record_spec(name, digest) {
        @shot(name).prunes > earlier.shot(name).prunes
          and not (@sheets.row(name) is some(current) and @sheet_uses(name, current, digest))
      }
    }
  }
}

spec fn State.sheet_uses(self, name: Name, sheet: Sheet, digest: Digest) -> Bool {
  any take_id in sheet.frames { @take_uses(name, take_id, sheet.passes, digest) }
}

spec fn State.take_uses(self, name: Name, take_id: TakeId, passes: [Name], digest: Digest) -> Bool {
  any pass in passes {
    @pictures.row(Exposure { shot: name, take_id, pass }) is some(picture)
      and picture.pieces.has(digest)
  }
}

// Whether the current sheet uses the piece, or the latest publication does, or a pinned one.
spec fn State.needs(self, name: Name, digest: Digest) -> Bool {
  (@sheets.row(name) is some(current) and @sheet_uses(name, current, digest))
    or any revision: Size { @kept_sheet_uses(name, revision, digest) }
}

spec fn State.kept_sheet_uses(self, name: Name, revision: Size, digest: Digest) -> Bool {
  (revision >= @shot(name).published or @is_pinned_spec(name, revision))
    and @publications.row((name, revision)) is some(sheet)
    and @sheet_uses(name, sheet, digest)
}

// ## Pins

// Marks a publication to be kept, or clears the mark.
pub fn State.set_pin(edit self, name: Name, revision: Size, is_pinned: Bool) {
  claim succeeds == ((old self).fetchable_spec(name, revision) is not none)
  claim if succeeds {
    @is_pinned_spec(name, revision) == is_pinned
  } else {
    identical(self, old self)
  }

  claim identical(self, State { ..old self, pins: @pins })
  claim identical(@pins, old @pins) or @pins.differs_only_at(old @pins, (name, revision))

  if @fetchable(name, revision) is none { fail Refusal.unknown }
  if is_pinned == @is_pinned(name, revision) { return }
  cleared_for: Size? = if is_pinned { none } else { @shot(name).prunes + 1 }
  @pins.put((name, revision), Pin { cleared_for })
}

fn State.is_pinned(self, name: Name, revision: Size) -> Bool {
  @pins.get((name, revision)) is some(pin) and pin.cleared_for is none
}

fn State.has_had_prune(self, name: Name, number: Size?) -> Bool {
  number is some(awaited) and awaited <= @shot(name).prunes
}

fn State.is_retired(self, name: Name, revision: Size) -> Bool {
  if revision >= @shot(name).retired_below { return false }
  pin = @pins.get((name, revision)) else return true
  @has_had_prune(name, pin.cleared_for)
}

pub data Listed { revision: Size, frame_count: u16, is_pinned: Bool }

pub fn State.publication_count(self, name: Name) -> Size { @publications.count_under(name) }

// Lists the revisions that can be fetched, oldest first.
pub fn State.history(self, name: Name) -> List<Listed> {
  var history = List<Listed>()
  history.reserve(@publication_count(name))
  for row in @publications.all().under(name) {
    (_, revision) = row.key()
    if @is_retired(name, revision) { continue }
    frame_count = u16(row.value().frames.size)
    history.push(Listed { revision, frame_count, is_pinned: @is_pinned(name, revision) })
  }

  history
}

// ## Pruning

// A set of this many digests takes less memory than a GET does.
const pieces_per_span = 125_000

// The digests whose first byte is at least `from`, and less than `to`.
pub data Span { from: Int, to: Int }

pub const every_digest: Span = Span { from: 0, to: 256 }

fn Span.has(self, digest: Digest) -> Bool { @from <= digest[0] < @to }

// How many publications a prune would retire, and the spans in which to go through the pieces.
pub data Plan { retired: Size, spans: List<Span> }

pub fn State.plan_prune(self, name: Name, revision: Size) -> Plan {
  claim succeeds == (@sheets.row(name) is not none and revision == @shot(name).revision)
  claim if succeeds { cover(result.spans, 256) }

  if not @sheets.has(name) { fail Refusal.unknown }
  if revision != @shot(name).revision { fail Refusal.stale }
  Plan { retired: @count_to_retire(name), spans: spans_for(@received.count_under(name)) }
}

// Digests are spread evenly, so a span's share of the pieces goes by its width.
fn spans_for(piece_count: Size) -> List<Span> {
  claim cover(result, 256)

  width = max(256 * pieces_per_span / max(piece_count, 1), 1)
  var spans = List<Span>(), from = 0
  while from < 256 {
    spans.push(Span { from, to: from + width })
    from += width
  }

  spans
}

// Whether each first byte below `end` is in one of the spans.
spec fn cover(spans: [Span], end: Int) -> Bool {
  every digest: Digest {
    digest[0] >= end or any span in spans { span.has(digest) }
  }
}

// Returns how many publications were retired, and how many pieces dropped. This doesn't trust the
// marks that it finds, but it has few rows to write if they were made from a recent plan.
pub fn State.prune(edit self, name: Name, revision: Size) -> (Size, Size) {
  claim succeeds == ((old @sheets).row(name) is not none and revision == old @shot(name).revision)
  claim if fails { identical(self, old self) }

  // **Retired.** Just the latest and the pinned publications remain.
  claim if succeeds and (old self).is_valid() {
    every number: Size {
      (@fetchable_spec(name, number) is not none)
        == ((old self).fetchable_spec(name, number) is not none
          and (number == old @shot(name).published or (old self).is_pinned_spec(name, number)))
    }
  }

  // **Dropped.** Just the pieces that are needed remain, and each is lost only if it was before.
  claim if succeeds {
    every digest: Digest {
      @is_piece_on_record_spec(name, digest)
          == ((old self).is_piece_on_record_spec(name, digest) and (old self).needs(name, digest))
        and @is_piece_in_hand_spec(name, digest)
          == ((old self).is_piece_in_hand_spec(name, digest) and (old self).needs(name, digest))
    }
  }

  claim identical(self, State { ..old self, shots: @shots, received: @received })
  claim @has_same_sheets(old self) and @shot(name).published == old @shot(name).published
  claim @differs_only_in_shot(old self, name)

  plan = @plan_prune(name, revision)
  var dropped: Size = 0
  for done, span in plan.spans {
    invariant @has_only_marked(old self, name)
    invariant every digest: Digest {
      if any earlier in plan.spans[..done] { earlier.has(digest) } {
        @is_marked_if(not (old self).needs(name, digest), name, digest)
      }
    }

    unused = @unused_pieces(name, span)
    @mark(name, unused, @mismarked(name, span, unused, none, system.no_limit))
    dropped += unused.size
  }

  shot = @shot(name)
  @shots.put(name, Shot { ..shot, prunes: shot.prunes + 1, retired_below: shot.published })
  (plan.retired, dropped)
}

// Whether a prune would leave this publication.
fn State.is_kept(self, name: Name, revision: Size) -> Bool {
  revision >= @shot(name).published or @is_pinned(name, revision)
}

fn State.count_to_retire(self, name: Name) -> Size {
  var count: Size = 0
  for row in @publications.all().under(name) {
    (_, revision) = row.key()
    if not @is_kept(name, revision) and not @is_retired(name, revision) { count += 1 }
  }

  count
}

// Returns the pieces in this span that a prune would drop.
pub fn State.unused_pieces(self, name: Name, span: Span) -> Set<Digest> {
  claim every digest: Digest {
    result.has(digest)
      == (span.has(digest) and @is_piece_on_record_spec(name, digest) and not @needs(name, digest))
  }

  current = @sheet(name) else panic("a shot that's being pruned has a sheet")
  var unused = @pieces_on_record(name, span)

  // Revisions mostly show the same takes, so each is looked up once for as long as the passes stay.
  var seen = Set<TakeId>(), passes = copy current.passes
  @spare(name, current, edit unused, edit seen)
  for row in @publications.all().under(name) {
    invariant every digest: Digest {
      unused.has(digest)
        == (span.has(digest)
          and @is_piece_on_record_spec(name, digest)
          and not @sheet_uses(name, current, digest)
          and every revision: Size {
            _rest.rows_left().has((name, revision)) or not @kept_sheet_uses(name, revision, digest)
          })
    }

    if not @is_kept(name, row.key().1) { continue }
    sheet = row.value()
    if sheet.passes != passes {
      seen.clear()
      passes = sheet.passes
    }

    @spare(name, sheet, edit unused, edit seen)
  }

  unused
}

fn State.pieces_on_record(self, name: Name, span: Span) -> Set<Digest> {
  claim every digest: Digest {
    result.has(digest) == (span.has(digest) and @is_piece_on_record_spec(name, digest))
  }

  var found = Set<Digest>()
  for row in @received.all().under(name) {
    invariant every digest: Digest {
      found.has(digest)
        == (span.has(digest)
          and @is_piece_on_record_spec(name, digest)
          and not _rest.rows_left().has((name, digest)))
    }

    (_, piece) = row.key()
    if span.has(piece) and not @has_had_prune(name, row.value().dropped_by) { found.add(piece) }
  }

  found
}

spec fn State.takes_use_none_of(
  self,
  name: Name,
  takes: Set<TakeId>,
  passes: [Name],
  unused: Set<Digest>,
) -> Bool {
  every take_id in takes {
    every digest in unused { not @take_uses(name, take_id, passes, digest) }
  }
}

// Takes the pieces that the sheet uses out of `unused`. That's been done for the takes in `seen`.
fn State.spare(self, name: Name, sheet: Sheet, edit unused: Set<Digest>, edit seen: Set<TakeId>) {
  proved require @takes_use_none_of(name, seen, sheet.passes, unused)
  claim @takes_use_none_of(name, seen, sheet.passes, unused)
  claim every digest: Digest {
    unused.has(digest) == ((old unused).has(digest) and not @sheet_uses(name, sheet, digest))
  }

  for take_id in sheet.frames {
    invariant @takes_use_none_of(name, seen, sheet.passes, unused)

    if seen.add(take_id) { @spare_take(name, take_id, sheet.passes, edit unused) }
  }
}

fn State.spare_take(self, name: Name, take_id: TakeId, passes: [Name], edit unused: Set<Digest>) {
  claim every digest: Digest {
    unused.has(digest)
      == ((old unused).has(digest) and not @take_uses(name, take_id, passes, digest))
  }

  for pass in passes {
    picture = @pictures.get(Exposure { shot: name, take_id, pass }) else continue
    spec before = unused
    for at, piece in picture.pieces {
      invariant every digest: Digest {
        unused.has(digest) == (before.has(digest) and not picture.pieces[..at].has(digest))
      }

      unused.swap_remove(piece)
    }
  }
}

fn State.mark_for(self, name: Name, unused: Set<Digest>, digest: Digest) -> Size? {
  if unused.has(digest) { @shot(name).prunes + 1 } else { none }
}

// Whether the piece is marked for the next prune if it's unused, and has no mark if it isn't.
spec fn State.is_marked_if(self, is_unused: Bool, name: Name, digest: Digest) -> Bool {
  if @is_piece_on_record_spec(name, digest) and @received.row((name, digest)) is some(row) {
    match row.dropped_by {
      some(number) => is_unused and number == @shot(name).prunes + 1
      none => not is_unused
    }
  } else {
    true
  }
}

// Returns the span's next pieces after `last` that are unused but not marked, or marked but in use.
pub fn State.mismarked(
  self,
  name: Name,
  span: Span,
  unused: Set<Digest>,
  last: Digest?,
  limit: Size,
) -> List<Digest> {
  claim every piece in result { span.has(piece) }
  claim if last is none and result.size < limit {
    every piece: Digest {
      result.has(piece) or not span.has(piece) or @is_marked_if(unused.has(piece), name, piece)
    }
  }

  var found = List<Digest>()
  for row in @received.all().under(name).after(last.map(digest => (name, digest))) {
    invariant if last is none {
      every piece: Digest {
        found.has(piece)
          or not span.has(piece)
          or @is_marked_if(unused.has(piece), name, piece)
          or _rest.rows_left().has((name, piece))
      }
    }

    if found.size == limit { break }
    (_, digest) = row.key()
    if not span.has(digest) { continue }
    mark = row.value().dropped_by
    if not @has_had_prune(name, mark) and mark != @mark_for(name, unused, digest) {
      found.push(digest)
    }
  }

  found
}

// Marks those of these pieces that are unused for the shot's next prune, and unmarks the others.
pub fn State.mark(edit self, name: Name, unused: Set<Digest>, digests: [Digest]) {
  claim every piece in digests { @is_marked_if(unused.has(piece), name, piece) }
  claim every piece: Digest {
    digests.has(piece) or @received.row((name, piece)) == (old @received).row((name, piece))
  }

  claim @has_only_marked(old self, name)

  for done, digest in digests {
    invariant every piece in digests[..done] { @is_marked_if(unused.has(piece), name, piece) }
    invariant @has_only_marked(old self, name)

    row = @record_of(name, digest) else continue
    @received.put((name, digest), Received { ..row, dropped_by: @mark_for(name, unused, digest) })
  }
}

// Whether all that's different is the marks on some of the shot's pieces, which drop none as yet.
spec fn State.has_only_marked(self, earlier: State, name: Name) -> Bool {
  identical(self, State { ..earlier, received: @received }) and every key: (Name, Digest) {
    identical(@received.row(key), earlier.received.row(key))
      or (key.0 == name
        and earlier.is_piece_on_record_spec(name, key.1)
        and @is_piece_on_record_spec(name, key.1)
        and @is_piece_in_hand_spec(name, key.1) == earlier.is_piece_in_hand_spec(name, key.1))
  }
}

// ## Sweeping

pub fn State.pruned_shots(self) -> List<Name> {
  var names = List<Name>()
  for row in @shots.all() {
    if row.value().prunes > 0 { names.push(row.key()) }
  }

  names
}

// Returns some of the shot's retired revisions whose sheets still take up memory.
pub fn State.retired_revisions(self, name: Name, limit: Size) -> List<Size> {
  var revisions = List<Size>()
  for row in @publications.all().under(name) {
    if revisions.size == limit { break }
    (_, revision) = row.key()
    if @is_retired(name, revision) { revisions.push(revision) }
  }

  revisions
}

pub fn State.forget_retired(edit self, name: Name, revisions: [Size]) {
  claim @has_only_forgotten(old self, name)

  for revision in revisions {
    if not @is_retired(name, revision) { continue }
    @publications.remove((name, revision))
    @pins.remove((name, revision))
  }
}

// Whether all that's different is that some of the shot's retired publications have no rows.
spec fn State.has_only_forgotten(self, earlier: State, name: Name) -> Bool {
  identical(self, State { ..earlier, publications: @publications, pins: @pins })
    and every key: (Name, Size) {
      (identical(@publications.row(key), earlier.publications.row(key))
          and identical(@pins.row(key), earlier.pins.row(key)))
        or (key.0 == name
          and earlier.is_retired(name, key.1)
          and @publications.row(key) is none
          and @pins.row(key) is none)
    }
}

// Returns the span's next pieces after `last` that are yet to be swept, as if those in `unused` had
// been dropped too.
pub fn State.dropped_pieces(
  self,
  name: Name,
  span: Span,
  unused: Set<Digest>,
  last: Digest?,
  limit: Size,
) -> List<Digest> {
  var found = List<Digest>()
  for row in @received.all().under(name).after(last.map(digest => (name, digest))) {
    if found.size == limit { break }
    (_, digest) = row.key()
    if not span.has(digest) { continue }
    if @has_had_prune(name, row.value().dropped_by) or unused.has(digest) { found.push(digest) }
  }

  found
}

// Returns those of these pieces that no shot but `except` has, even as a lost one. It reads the
// rows between the least and the greatest, since an index by digest would triple the memory they
// take.
pub fn State.unclaimed(self, digests: [Digest], except: Name?) -> Set<Digest> {
  claim every piece in result {
    digests.has(piece) and every other: Name {
      other == except or @shots.row(other) is none or not @is_piece_on_record_spec(other, piece)
    }
  }

  claim every piece in digests { result.has(piece) or @is_claimed(piece, except) }

  var unclaimed = Set.of(digests)
  least = digests.min() else return unclaimed
  greatest = digests.max() else return unclaimed
  for shot in @shots.all() {
    invariant every piece in unclaimed {
      digests.has(piece) and every other: Name {
        other == except
          or @shots.row(other) is none
          or not @is_piece_on_record_spec(other, piece)
          or _rest.rows_left().has(other)
      }
    }

    invariant every piece in digests { unclaimed.has(piece) or @is_claimed(piece, except) }

    name = shot.key()
    spec before = unclaimed
    prove every piece in digests {
      starts_by((name, least), (name, piece)) and ends_past((name, greatest), (name, piece))
    } by {
      walks_start_in_time(name, least, piece)
      walks_end_in_time(name, piece, greatest)
    }

    if name == except { continue }
    for row in @received.all().from((name, least)).through((name, greatest)) {
      invariant every piece in unclaimed {
        before.has(piece)
          and (not @is_piece_on_record_spec(name, piece) or _rest.rows_left().has((name, piece)))
      }

      invariant every piece in digests { unclaimed.has(piece) or @is_claimed(piece, except) }

      (_, digest) = row.key()
      if unclaimed.has(digest) and @is_piece_on_record(name, digest) {
        unclaimed.swap_remove(digest)
      }
    }
  }

  unclaimed
}

spec fn State.is_claimed(self, digest: Digest, except: Name?) -> Bool {
  any other: Name { other != except and @is_piece_on_record_spec(other, digest) }
}

// Whether a walk `from` the first key reaches the second.
spec fn starts_by(start: (Name, Digest), key: (Name, Digest)) -> Bool {
  bound: store.Prefix<(Name, Digest)> = start
  not bound.follows(key)
}

// Whether a walk `through` the first key reaches the second.
spec fn ends_past(end: (Name, Digest), key: (Name, Digest)) -> Bool {
  bound: store.Prefix<(Name, Digest)> = end
  bound.follows(key) or bound.covers(key)
}

proof fn walks_start_in_time(name: Name, lower: Digest, upper: Digest) {
  require lower <= upper
  claim starts_by((name, lower), (name, upper))
}

proof fn walks_end_in_time(name: Name, lower: Digest, upper: Digest) {
  require lower <= upper
  claim ends_past((name, upper), (name, lower))

  if lower != upper { walks_skip_lesser_digests(name, lower, upper) }
}

proof fn walks_skip_lesser_digests(name: Name, lower: Digest, upper: Digest) {
  require lower < upper
  claim not starts_by((name, upper), (name, lower))
}

pub fn State.forget_dropped(edit self, name: Name, digests: [Digest]) {
  claim identical(self, State { ..old self, received: @received })
  claim every key: (Name, Digest) {
    identical(@received.row(key), (old @received).row(key))
      or (key.0 == name
        and not (old self).is_piece_on_record_spec(name, key.1)
        and @received.row(key) is none)
  }

  for digest in digests {
    if not @is_piece_on_record(name, digest) { @received.remove((name, digest)) }
  }
}
