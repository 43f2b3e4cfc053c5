// What a shot keeps of its old work. A prune removes no rows. It puts them out of sight, by
// counting itself in its shot's row, and they're swept away afterwards.
part of state

// Marks a publication to be kept, or clears the mark.
pub fn State.set_pin(edit self, name: Name, revision: Size, is_pinned: Bool) {
  if @publication(name, revision) is none { fail Refusal.unknown }
  if is_pinned == @is_pinned(name, revision) { return }
  cleared_for: Size? = if is_pinned { none } else { @shot(name).prunes + 1 }
  @pins.put((name, revision), Pin { cleared_for })
}

fn State.is_pinned(self, name: Name, revision: Size) -> Bool {
  @pins.get((name, revision)) is some(pin) and pin.cleared_for is none
}

fn State.has_had_prune(self, name: Name, number: Size?) -> Bool {
  number is some(awaited) and awaited <= @shot(name).prunes
}

fn State.is_retired(self, name: Name, revision: Size) -> Bool {
  if revision >= @shot(name).retired_below { return false }
  pin = @pins.get((name, revision)) else return true
  @has_had_prune(name, pin.cleared_for)
}

pub data Listed { revision: Size, frame_count: u16, is_pinned: Bool }

pub fn State.publication_count(self, name: Name) -> Size { @publications.count_under(name) }

// Lists the revisions that can be fetched, oldest first.
pub fn State.history(self, name: Name) -> List<Listed> {
  var history = List<Listed>()
  for row in @publications.all().under(name) {
    (_, revision) = row.key()
    if @is_retired(name, revision) { continue }
    frame_count = u16(row.value().frames.size)
    history.push(Listed { revision, frame_count, is_pinned: @is_pinned(name, revision) })
  }

  history
}

// ## Pruning

// Retires every publication but the latest and the pinned ones, and returns how many that is.
pub fn State.prune(edit self, name: Name, revision: Size) -> Size {
  @check_current(name, revision)
  retired = @count_to_retire(name)
  shot = @shot(name)
  @shots.put(name, Shot { ..shot, prunes: shot.prunes + 1, retired_below: shot.published })
  retired
}

fn State.check_current(self, name: Name, revision: Size) {
  if not @sheets.has(name) { fail Refusal.unknown }
  if revision != @shot(name).revision { fail Refusal.stale }
}

fn State.is_kept(self, name: Name, revision: Size) -> Bool {
  revision >= @shot(name).published or @is_pinned(name, revision)
}

fn State.count_to_retire(self, name: Name) -> Size {
  var count: Size = 0
  for row in @publications.all().under(name) {
    (_, revision) = row.key()
    if not @is_kept(name, revision) and not @is_retired(name, revision) { count += 1 }
  }

  count
}

// ## Sweeping

pub fn State.pruned_shots(self) -> List<Name> {
  var names = List<Name>()
  for row in @shots.all() {
    if row.value().prunes > 0 { names.push(row.key()) }
  }

  names
}

// Returns some of the shot's retired revisions whose sheets still take up memory.
pub fn State.retired_revisions(self, name: Name, limit: Size) -> List<Size> {
  var revisions = List<Size>()
  for row in @publications.all().under(name) {
    if revisions.size == limit { break }
    (_, revision) = row.key()
    if @is_retired(name, revision) { revisions.push(revision) }
  }

  revisions
}

pub fn State.forget_retired(edit self, name: Name, revisions: [Size]) {
  for revision in revisions {
    if not @is_retired(name, revision) { continue }
    @publications.remove((name, revision))
    @pins.remove((name, revision))
  }
}
