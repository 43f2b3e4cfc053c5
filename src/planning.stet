// Finds what a prune would retire and drop, and changes nothing.
part of state

// A set of this many digests takes less memory than a GET does.
const pieces_per_span = 125_000

// The digests whose first byte is at least `from`, and less than `to`.
pub data Span { from: Int, to: Int }

fn Span.has(self, digest: Digest) -> Bool { @from <= digest[0] < @to }

// How many publications a prune would retire, and the spans in which to go through the pieces.
pub data Plan { retired: Size, spans: List<Span> }

pub fn State.plan_prune(self, name: Name, revision: Size) -> Plan {
  claim succeeds == (@sheets.row(name) is not none and revision == @shot(name).revision)
  claim if succeeds { cover_every_digest(result.spans) }

  if not @sheets.has(name) { fail Refusal.unknown }
  if revision != @shot(name).revision { fail Refusal.stale }
  Plan { retired: @count_to_retire(name), spans: spans_for(@received.count_under(name)) }
}

// Digests are spread evenly, so a span's share of the pieces goes by its width.
fn spans_for(piece_count: Size) -> List<Span> {
  claim cover_every_digest(result)

  width = max(256 * pieces_per_span / max(piece_count, 1), 1)
  var spans = List<Span>(), from = 0
  while from < 256 {
    invariant every digest: Digest {
      digest[0] >= from or any span in spans { span.has(digest) }
    }

    spans.push(Span { from, to: from + width })
    from += width
  }

  spans
}

spec fn cover_every_digest(spans: [Span]) -> Bool {
  every digest: Digest {
    any span in spans { span.has(digest) }
  }
}

// Whether a prune would leave this publication.
fn State.is_kept(self, name: Name, revision: Size) -> Bool {
  revision >= @shot(name).published or @is_pinned(name, revision)
}

fn State.count_to_retire(self, name: Name) -> Size {
  var count: Size = 0
  for row in @publications.all().under(name) {
    (_, revision) = row.key()
    if not @is_kept(name, revision) and not @is_retired(name, revision) { count += 1 }
  }

  count
}

// Whether the current sheet uses the piece, or the latest publication does, or a pinned one.
spec fn State.needs(self, name: Name, digest: Digest) -> Bool {
  (@sheets.row(name) is some(current) and @sheet_uses(name, current, digest))
    or any revision: Size { @kept_sheet_uses(name, revision, digest) }
}

spec fn State.kept_sheet_uses(self, name: Name, revision: Size, digest: Digest) -> Bool {
  (revision >= @shot(name).published or @is_pinned_spec(name, revision))
    and @publications.row((name, revision)) is some(sheet)
    and @sheet_uses(name, sheet, digest)
}

// Returns the pieces in this span that a prune would drop.
pub fn State.unused_pieces(self, name: Name, span: Span) -> Set<Digest> {
  claim every digest: Digest {
    result.has(digest)
      == (span.has(digest) and @is_piece_on_record_spec(name, digest) and not @needs(name, digest))
  }

  current = @sheet(name) else panic("a shot that's being pruned has a sheet")
  var unused = @pieces_on_record(name, span)

  // Revisions mostly show the same takes, so each is looked up once for as long as the passes stay.
  var seen = Set<TakeId>(), passes = copy current.passes
  @spare(name, current, edit unused, edit seen)
  for row in @publications.all().under(name) {
    invariant every digest: Digest {
      unused.has(digest)
        == (span.has(digest)
          and @is_piece_on_record_spec(name, digest)
          and not @sheet_uses(name, current, digest)
          and every revision: Size {
            _rest.rows_left().has((name, revision)) or not @kept_sheet_uses(name, revision, digest)
          })
    }

    if not @is_kept(name, row.key().1) { continue }
    sheet = row.value()
    if sheet.passes != passes {
      seen.clear()
      passes = sheet.passes
    }

    @spare(name, sheet, edit unused, edit seen)
  }

  unused
}

fn State.pieces_on_record(self, name: Name, span: Span) -> Set<Digest> {
  claim every digest: Digest {
    result.has(digest) == (span.has(digest) and @is_piece_on_record_spec(name, digest))
  }

  var found = Set<Digest>()
  for row in @received.all().under(name) {
    invariant every digest: Digest {
      found.has(digest)
        == (span.has(digest)
          and @is_piece_on_record_spec(name, digest)
          and not _rest.rows_left().has((name, digest)))
    }

    (_, piece) = row.key()
    if span.has(piece) and not @has_had_prune(name, row.value().dropped_by) { found.add(piece) }
  }

  found
}

spec fn State.takes_use_none_of(
  self,
  name: Name,
  takes: Set<TakeId>,
  passes: [Name],
  unused: Set<Digest>,
) -> Bool {
  every take_id in takes {
    every digest in unused { not @take_uses(name, take_id, passes, digest) }
  }
}

// Takes the pieces that the sheet uses out of `unused`. That's been done for the takes in `seen`.
fn State.spare(self, name: Name, sheet: Sheet, edit unused: Set<Digest>, edit seen: Set<TakeId>) {
  proved require @takes_use_none_of(name, seen, sheet.passes, unused)
  claim @takes_use_none_of(name, seen, sheet.passes, unused)
  claim every digest: Digest {
    unused.has(digest) == ((old unused).has(digest) and not @sheet_uses(name, sheet, digest))
  }

  for take_id in sheet.frames {
    invariant @takes_use_none_of(name, seen, sheet.passes, unused)

    if seen.add(take_id) { @spare_take(name, take_id, sheet.passes, edit unused) }
  }
}

fn State.spare_take(self, name: Name, take_id: TakeId, passes: [Name], edit unused: Set<Digest>) {
  claim every digest: Digest {
    unused.has(digest)
      == ((old unused).has(digest) and not @take_uses(name, take_id, passes, digest))
  }

  for pass in passes {
    picture = @pictures.get(Exposure { shot: name, take_id, pass }) else continue
    spec before = unused
    for at, piece in picture.pieces {
      invariant every digest: Digest {
        unused.has(digest) == (before.has(digest) and not picture.pieces[..at].has(digest))
      }

      unused.swap_remove(piece)
    }
  }
}
