// A compositor's marks on the publications that have to be kept.
part of state

// retention.stet explains `cleared_for`.
data Pin { cleared_for: Size? = none }

// Marks a publication to be kept, or clears the mark.
pub fn State.set_pin(edit self, name: Name, revision: Size, is_pinned: Bool) {
  claim succeeds == ((old self).fetchable_spec(name, revision) is not none)
  claim if succeeds {
    @is_pinned_spec(name, revision) == is_pinned
  } else {
    identical(self, old self)
  }

  claim identical(self, State { ..old self, pins: @pins })
  claim identical(@pins, old @pins) or @pins.differs_only_at(old @pins, (name, revision))

  if @fetchable(name, revision) is none { fail Refusal.unknown }
  if is_pinned == @is_pinned(name, revision) { return }
  cleared_for: Size? = if is_pinned { none } else { @next_prune(name) }
  @pins.put((name, revision), Pin { cleared_for })
}

fn State.is_pinned(self, name: Name, revision: Size) -> Bool {
  @pins.get((name, revision)) is some(pin) and pin.cleared_for is none
}

spec fn State.is_pinned_spec(self, name: Name, revision: Size) -> Bool {
  @pins.row((name, revision)) == some(Pin { cleared_for: none })
}
