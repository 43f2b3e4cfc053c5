const exposure: Exposure = Exposure {
  shot: "sc1",
  take_id: TakeId { pose: "a", number: 1 },
  pass: "key",
}

const digest: Digest = [7; 32]

fn sheet_of(cue: Str) -> Frozen<Sheet> { Frozen.of(sheets.parse("passes key\n{cue}\n")) }

// Returns whether the rules allow this edit, which the server's own code would never make.
// Revision 1 is published, and revision 2 is waiting for a take.
fn is_allowed(make_edit: fn(edit State) fails sheets.BadSheet) -> Bool {
  var before = State {}
  before.offer(exposure, Picture { pieces: [digest] })
  before.received.put(("sc1", digest), Received {})
  before.revise("sc1", 1, sheet_of("hold a/1 1"))
  before.revise("sc1", 2, sheet_of("hold a/2 1"))

  var after = copy before, tx = saved_state.fake_tx("", Moment.epoch())
  make_edit(edit after)
  saved_state.run_rules(before, after, edit tx)
  tx.broken_rule is none
}

expect is_allowed(_ => {})

expect not is_allowed(state => state.pictures.put(exposure, Frozen.of(Picture {
  pieces: [digest, digest],
})))

expect not is_allowed(state => state.received.remove(("sc1", digest)))
expect not is_allowed(state => state.publications.remove(("sc1", 1)))
expect not is_allowed(state => state.publications.put(("sc1", 1), sheet_of("hold a/1 2")))
expect not is_allowed(state => state.publications.put(("sc1", 2), sheet_of("hold a/2 1")))
expect not is_allowed(state => state.publications.put(("sc1", 2), sheet_of("hold a/1 2")))

test "a shot can be offered its quota of pieces, and no more" {
  var state = State {}
  state.shots.put("sc1", Shot { offered_pieces: 999_999 })
  expect state.offer(exposure, Picture { pieces: [digest, digest] }) fails Refusal.full
  for _ in 0..2 { state.offer(exposure, Picture { pieces: [digest] }) }
  expect state.shot("sc1").offered_pieces == 1_000_000
}
