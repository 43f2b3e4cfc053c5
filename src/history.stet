// What HISTORY lists.
part of state

pub data Listed { revision: Size, frame_count: u16, is_pinned: Bool }

pub fn State.publication_count(self, name: Name) -> Size { @publications.count_under(name) }

// Lists the revisions that can be fetched, oldest first.
pub fn State.history(self, name: Name) -> List<Listed> {
  var history = List<Listed>()
  history.reserve(@publication_count(name))
  for row in @publications.all().under(name) {
    (_, revision) = row.key()
    if @is_retired(name, revision) { continue }
    frame_count = u16(row.value().frames.size)
    history.push(Listed { revision, frame_count, is_pinned: @is_pinned(name, revision) })
  }

  history
}
