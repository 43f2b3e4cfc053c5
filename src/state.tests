const exposure: Exposure = Exposure {
  shot: "sc1",
  take_id: TakeId { pose: "a", number: 1 },
  pass: "key",
}

const digest: Digest = [7; 32]

fn sheet_of(cue: Str) -> Frozen<Sheet> { Frozen.of(sheets.parse("passes key\n{cue}\n")) }

// Returns the name of the first rule that this edit breaks, or "" if it breaks none. The server's
// own code would never make it. Revision 1 is published, and revision 2 is waiting for a take.
fn rule_broken_by(make_edit: fn(edit State) fails sheets.BadSheet | Refusal) -> Text {
  var before = State {}
  before.offer(exposure, Picture { pieces: [digest] })
  before.received.put(("sc1", digest), Received {})
  before.revise("sc1", 1, sheet_of("hold a/1 1"))
  before.revise("sc1", 2, sheet_of("hold a/2 1"))

  var after = copy before, tx = saved_state.fake_tx("", Moment.epoch())
  make_edit(edit after)
  saved_state.run_rules(before, after, edit tx)
  broken = tx.broken_rule else return ""
  "{broken}"
}

expect rule_broken_by(_ => {}) == ""

test "a published picture or a piece can't be taken back" {
  longer = Frozen.of(Picture { pieces: [digest, digest] })
  expect rule_broken_by(state => state.pictures.put(exposure, longer)).contains("offered picture")
  expect rule_broken_by(state => state.pictures.remove(exposure)).contains("offered picture")
  expect rule_broken_by(state => state.received.remove(("sc1", digest))).contains("never forgotten")
}

test "a picture goes only with its whole take, and not while a publication shows any of it" {
  var before = State {}
  for number in [1, 2] {
    for pass in ["fill", "key", "rim"] {
      before.offer(
        Exposure { shot: "sc1", take_id: TakeId { pose: "a", number }, pass },
        Picture { pieces: [digest] },
      )
    }
  }

  before.received.put(("sc1", digest), Received {})
  before.revise("sc1", 1, sheet_of("hold a/1 1"))

  var after = copy before, removed = 0
  take_id = TakeId { pose: "a", number: each(1, 2) }
  for pass in ["fill", "key", "rim"] {
    if each(false, true) { continue }
    after.pictures.remove(Exposure { shot: "sc1", take_id, pass })
    removed += 1
  }

  expect only_withdrawn_pictures_go(before, after)
    == (removed == 0 or (removed == 3 and take_id.number == 2))
}

test "a withdrawal finds every pass of its take, whatever lies beside them" (passes: List<Name>) {
  var state = State {}, others = List<Exposure>()
  take_id = exposure.take_id
  neighbor: Name = each("sc", "sc10")
  for pass in passes {
    others.push(Exposure { shot: neighbor, take_id, pass })
    for number in [0, 2, 256] {
      others.push(Exposure { shot: "sc1", take_id: TakeId { pose: "a", number }, pass })
    }

    state.offer(Exposure { shot: "sc1", take_id, pass }, Picture { pieces: [digest, digest] })
  }

  for other in others { state.offer(other, Picture { pieces: [digest] }) }
  expect state.withdraw("sc1", take_id) == Set.of(passes).size
  expect Set.of(state.pictures.all().keys()) == Set.of(others)
  expect state.shot("sc1").offered_pieces
    == state.pictures.all().keys().count(key => key.shot == "sc1")
}

test "a piece can be lost, but only if it has arrived" {
  lost = Received { is_lost: true }
  expect rule_broken_by(state => state.received.put(("sc1", digest), lost)) == ""
  expect rule_broken_by(state => state.received.put(("sc2", digest), lost))
    .contains("before it has")
}

test "a sheet that uses a lost piece can't be published" {
  is_lost = each(false, true)
  broken = rule_broken_by(state => {
    state.revise("sc1", 3, sheet_of("hold a/1 2"))
    state.received.put(("sc1", digest), Received { is_lost })
  })

  expect broken.contains("only a whole, current sheet is published") == is_lost
}

test "a publication can't be changed, or made from a sheet that isn't whole and current" {
  rule = "only a whole, current sheet is published"
  expect rule_broken_by(state => state.publications.remove(("sc1", 1))).contains(rule)
  (revision, cue) = each((1, "hold a/1 2"), (2, "hold a/2 1"), (2, "hold a/1 2"))
  expect rule_broken_by(state => state.publications.put(("sc1", revision), sheet_of(cue)))
    .contains(rule)
}

test "`published` can't go ahead of the publications, or fall behind them" {
  rule = "moves to each new publication"
  shot = Shot { revision: 2, published: each(0, 2) }
  expect rule_broken_by(state => state.shots.put("sc1", shot)).contains(rule)

  unannounced = rule_broken_by(state => {
    state.sheets.put("sc1", sheet_of("hold a/1 2"))
    state.publications.put(("sc1", 3), sheet_of("hold a/1 2"))
    state.shots.put("sc1", Shot { revision: 3, published: 1 })
  })

  expect unannounced.contains(rule)
}

test "a sheet can't change under its old number, and a revision can't go back or skip" {
  rule = "a sheet changes only with its revision"
  expect rule_broken_by(state => state.sheets.put("sc1", sheet_of("hold a/2 2"))).contains(rule)
  expect rule_broken_by(state => state.sheets.remove("sc1")).contains(rule)
  expect rule_broken_by(state => state.shots.put("sc2", Shot { revision: 1 })).contains(rule)
  shot = Shot { revision: each(1, 4), published: 1 }
  expect rule_broken_by(state => state.shots.put("sc1", shot)).contains(rule)
}

test "a shot can be offered its quota of pieces, and no more" {
  var state = State {}
  state.shots.put("sc1", Shot { offered_pieces: 999_999 })
  expect state.offer(exposure, Picture { pieces: [digest, digest] }) fails Refusal.full
  for _ in 0..2 { state.offer(exposure, Picture { pieces: [digest] }) }
  expect state.shot("sc1").offered_pieces == 1_000_000
}

test "a publication can't be retired but by a prune, or if it's the latest" {
  rule = "only a prune retires"
  (prunes, retired_below) = each((0, 1), (1, 2), (2, 1))
  shot = Shot { revision: 2, published: 1, prunes, retired_below }
  expect rule_broken_by(state => state.shots.put("sc1", shot)).contains(rule)
  expect rule_broken_by(state => _ = state.prune("sc1", 2)) == ""
  expect rule_broken_by(state => state.pins.put(("sc1", 2), Pin {})).contains(rule)
}

test "a piece can be marked for the next prune, but not for one that has happened" {
  marked = Received { dropped_by: 1 }
  expect rule_broken_by(state => state.received.put(("sc1", digest), marked)) == ""
  dropped = Received { dropped_by: 0 }
  expect rule_broken_by(state => state.received.put(("sc1", digest), dropped))
    .contains("never forgotten")
}

test "a prune goes by what's in use, whatever marks it finds" {
  var state = State {}
  other: Digest = [8; 32]
  state.offer(exposure, Picture { pieces: [digest] })
  state.received.put(("sc1", digest), Received { dropped_by: 1 })
  state.received.put(("sc1", other), Received {})
  state.revise("sc1", 1, sheet_of("hold a/1 1"))
  expect state.prune("sc1", 1) == (0, 1)
  expect state.is_piece_in_hand("sc1", digest) and not state.is_piece_on_record("sc1", other)
}

test "however many pieces a shot has, each is in just one span, and none is crowded" {
  count = each(0, 1, 125_000, 125_001, 333_333, 1_000_000)
  spans = spans_for(count)
  for byte in 0..256 { expect spans.count(span => span.has([u8(byte); 32])) == 1 }
  expect spans.all(span => count * (min(span.to, 256) - span.from) / 256 <= 125_000)
}

test "a prune of more pieces than one span holds drops and counts them all" {
  var state = State {}
  state.offer(exposure, Picture { pieces: [digest] })
  state.received.put(("sc1", digest), Received {})
  state.revise("sc1", 1, sheet_of("hold a/1 1"))
  for number in 0..130_000 {
    var other: Digest = [0; 32]
    for at, byte in u32(number).le_bytes() { other[at] = byte }
    state.received.put(("sc1", other), Received {})
  }

  expect state.prune("sc1", 1) == (0, 130_000)
  expect state.dropped_pieces("sc1", none, 200_000).size == 130_000
  expect state.is_piece_in_hand("sc1", digest)
}
