// Lemmas that a walk over a range of one shot's pieces misses none in that range.
import server/store
import ./names { Digest, Name }

// Whether a walk `from` the first key reaches the second.
pub spec fn starts_by(start: (Name, Digest), key: (Name, Digest)) -> Bool {
  bound: store.Prefix<(Name, Digest)> = start
  not bound.follows(key)
}

// Whether a walk `through` the first key reaches the second.
pub spec fn ends_past(end: (Name, Digest), key: (Name, Digest)) -> Bool {
  bound: store.Prefix<(Name, Digest)> = end
  bound.follows(key) or bound.covers(key)
}

pub proof fn walks_start_in_time(name: Name, lower: Digest, upper: Digest) {
  require lower <= upper
  claim starts_by((name, lower), (name, upper))
}

pub proof fn walks_end_in_time(name: Name, lower: Digest, upper: Digest) {
  require lower <= upper
  claim ends_past((name, upper), (name, lower))

  if lower != upper { walks_skip_lesser_digests(name, lower, upper) }
}

proof fn walks_skip_lesser_digests(name: Name, lower: Digest, upper: Digest) {
  require lower < upper
  claim not starts_by((name, upper), (name, lower))
}
