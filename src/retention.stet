// What a shot keeps of its old work.
part of state

// Marks a publication to be kept, or clears the mark.
pub fn State.set_pin(edit self, name: Name, revision: Size, is_pinned: Bool) {
  if @publication(name, revision) is none { fail Refusal.unknown }
  if is_pinned { @pins.put((name, revision), Pin {}) } else { @pins.remove((name, revision)) }
}

fn State.is_pinned(self, name: Name, revision: Size) -> Bool { @pins.has((name, revision)) }

pub data Listed { revision: Size, frame_count: u16, is_pinned: Bool }

pub fn State.publication_count(self, name: Name) -> Size { @publications.count_under(name) }

// Lists the revisions that can be fetched, oldest first.
pub fn State.history(self, name: Name) -> List<Listed> {
  var history = List<Listed>()
  for row in @publications.all().under(name) {
    (_, revision) = row.key()
    frame_count = u16(row.value().frames.size)
    history.push(Listed { revision, frame_count, is_pinned: @is_pinned(name, revision) })
  }

  history
}
