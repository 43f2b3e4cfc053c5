// Goes through a table a few rows at a time, so that the work fits in the memory that's left when
// it's full.

const rows_per_batch = 1_000

// Calls `work` on each batch, until `find_next` returns an empty one. `find_next` is given the last
// key so far and a limit, and returns the keys that come next. The table may change between
// batches.
pub inline fn for_each<K: Copy + Owned, E>(
  find_next: fn(K?, Size) -> List<K>,
  work: fn([K]) fails E,
) fails E {
  var last: K? = none
  loop {
    batch = find_next(last, rows_per_batch)
    if batch.is_empty() { return }
    last = batch.last()
    work(batch)
  }
}
