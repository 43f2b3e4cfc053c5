// What a shot keeps of its old work. A prune removes no rows. It puts them out of sight, by
// counting itself in its shot's row, and they're swept away afterwards.
part of state

// Marks a publication to be kept, or clears the mark.
pub fn State.set_pin(edit self, name: Name, revision: Size, is_pinned: Bool) {
  if @publication(name, revision) is none { fail Refusal.unknown }
  if is_pinned == @is_pinned(name, revision) { return }
  cleared_for: Size? = if is_pinned { none } else { @shot(name).prunes + 1 }
  @pins.put((name, revision), Pin { cleared_for })
}

fn State.is_pinned(self, name: Name, revision: Size) -> Bool {
  @pins.get((name, revision)) is some(pin) and pin.cleared_for is none
}

fn State.has_had_prune(self, name: Name, number: Size?) -> Bool {
  number is some(awaited) and awaited <= @shot(name).prunes
}

fn State.is_retired(self, name: Name, revision: Size) -> Bool {
  if revision >= @shot(name).retired_below { return false }
  pin = @pins.get((name, revision)) else return true
  @has_had_prune(name, pin.cleared_for)
}

pub data Listed { revision: Size, frame_count: u16, is_pinned: Bool }

pub fn State.publication_count(self, name: Name) -> Size { @publications.count_under(name) }

// Lists the revisions that can be fetched, oldest first.
pub fn State.history(self, name: Name) -> List<Listed> {
  var history = List<Listed>()
  history.reserve(@publication_count(name))
  for row in @publications.all().under(name) {
    (_, revision) = row.key()
    if @is_retired(name, revision) { continue }
    frame_count = u16(row.value().frames.size)
    history.push(Listed { revision, frame_count, is_pinned: @is_pinned(name, revision) })
  }

  history
}

// ## Pruning

// How many publications a prune would retire, and which pieces it would drop.
pub data Plan { retired: Size, unused: Set<Digest> }

pub fn State.plan_prune(self, name: Name, revision: Size) -> Plan {
  sheet = @sheet(name) else fail Refusal.unknown
  if revision != @shot(name).revision { fail Refusal.stale }
  Plan { retired: @count_to_retire(name), unused: @unused_pieces(name, sheet) }
}

// Returns how many publications were retired, and how many pieces dropped. This doesn't trust the
// marks that it finds, but it has few rows to write if they were made from a recent plan.
pub fn State.prune(edit self, name: Name, revision: Size) -> (Size, Size) {
  plan = @plan_prune(name, revision)
  @mark(name, plan.unused, @mismarked(name, plan.unused, none, system.no_limit))
  shot = @shot(name)
  @shots.put(name, Shot { ..shot, prunes: shot.prunes + 1, retired_below: shot.published })
  (plan.retired, plan.unused.size)
}

// Whether a prune would leave this publication.
fn State.is_kept(self, name: Name, revision: Size) -> Bool {
  revision >= @shot(name).published or @is_pinned(name, revision)
}

fn State.count_to_retire(self, name: Name) -> Size {
  var count: Size = 0
  for row in @publications.all().under(name) {
    (_, revision) = row.key()
    if not @is_kept(name, revision) and not @is_retired(name, revision) { count += 1 }
  }

  count
}

fn State.unused_pieces(self, name: Name, current: Sheet) -> Set<Digest> {
  var unused = Set<Digest>()
  unused.reserve(@received.count_under(name))
  for row in @received.all().under(name) {
    if not @has_had_prune(name, row.value().dropped_by) { unused.add(row.key().1) }
  }

  // Revisions mostly show the same takes, so each is looked up once for as long as the passes stay.
  var seen = Set<TakeId>(), passes = copy current.passes
  @spare(name, current, edit unused, edit seen)
  for row in @publications.all().under(name) {
    if not @is_kept(name, row.key().1) { continue }
    sheet = row.value()
    if sheet.passes != passes {
      seen.clear()
      passes = sheet.passes
    }

    @spare(name, sheet, edit unused, edit seen)
  }

  unused
}

// Takes the pieces that the sheet uses out of `unused`. That's been done for the takes in `seen`.
fn State.spare(self, name: Name, sheet: Sheet, edit unused: Set<Digest>, edit seen: Set<TakeId>) {
  for take_id in sheet.frames {
    if not seen.add(take_id) { continue }
    for pass in sheet.passes {
      picture = @pictures.get(Exposure { shot: name, take_id, pass }) else continue
      for digest in picture.pieces { unused.swap_remove(digest) }
    }
  }
}

fn State.mark_for(self, name: Name, unused: Set<Digest>, digest: Digest) -> Size? {
  if unused.has(digest) { @shot(name).prunes + 1 } else { none }
}

// Returns the next pieces after `last` that are unused but not marked, or marked but in use.
pub fn State.mismarked(
  self,
  name: Name,
  unused: Set<Digest>,
  last: Digest?,
  limit: Size,
) -> List<Digest> {
  var found = List<Digest>()
  for row in @received.all().under(name).after(last.map(digest => (name, digest))) {
    if found.size == limit { break }
    (digest, mark) = (row.key().1, row.value().dropped_by)
    if not @has_had_prune(name, mark) and mark != @mark_for(name, unused, digest) {
      found.push(digest)
    }
  }

  found
}

// Marks those of these pieces that are unused for the shot's next prune, and unmarks the others.
pub fn State.mark(edit self, name: Name, unused: Set<Digest>, digests: [Digest]) {
  for digest in digests {
    row = @arrival(name, digest) else continue
    @received.put((name, digest), Received { ..row, dropped_by: @mark_for(name, unused, digest) })
  }
}

// ## Sweeping

pub fn State.pruned_shots(self) -> List<Name> {
  var names = List<Name>()
  for row in @shots.all() {
    if row.value().prunes > 0 { names.push(row.key()) }
  }

  names
}

// Returns some of the shot's retired revisions whose sheets still take up memory.
pub fn State.retired_revisions(self, name: Name, limit: Size) -> List<Size> {
  var revisions = List<Size>()
  for row in @publications.all().under(name) {
    if revisions.size == limit { break }
    (_, revision) = row.key()
    if @is_retired(name, revision) { revisions.push(revision) }
  }

  revisions
}

pub fn State.forget_retired(edit self, name: Name, revisions: [Size]) {
  for revision in revisions {
    if not @is_retired(name, revision) { continue }
    @publications.remove((name, revision))
    @pins.remove((name, revision))
  }
}

// Returns the next of the shot's pieces after `last` that are yet to be swept, as if those in
// `unused` had been dropped too.
pub fn State.dropped_pieces(
  self,
  name: Name,
  unused: Set<Digest>,
  last: Digest?,
  limit: Size,
) -> List<Digest> {
  var found = List<Digest>()
  for row in @received.all().under(name).after(last.map(digest => (name, digest))) {
    if found.size == limit { break }
    (digest, mark) = (row.key().1, row.value().dropped_by)
    if @has_had_prune(name, mark) or unused.has(digest) { found.push(digest) }
  }

  found
}

// Returns those of these pieces that no shot but `except` has, even as a lost one. It reads the
// rows between the least and the greatest, since an index by digest would triple the memory they
// take.
pub fn State.unclaimed(self, digests: [Digest], except: Name?) -> Set<Digest> {
  var unclaimed = Set.of(digests)
  least = digests.min() else return unclaimed
  greatest = digests.max() else return unclaimed
  for shot in @shots.all() {
    name = shot.key()
    if name == except { continue }
    for row in @received.all().from((name, least)).through((name, greatest)) {
      (_, digest) = row.key()
      if unclaimed.has(digest) and @has_received(name, digest) { unclaimed.swap_remove(digest) }
    }
  }

  unclaimed
}

pub fn State.forget_dropped(edit self, name: Name, digests: [Digest]) {
  for digest in digests {
    if not @has_received(name, digest) { @received.remove((name, digest)) }
  }
}
