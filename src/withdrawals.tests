// Scenes of withdrawing a take. Each begins with the shot `walk` having been offered a/1, with A as
// its key pass and B as its rim. Each picture is one piece.
import tasks
import server/scenarios { power_loss, write_bytes }
import ./helpers {
  a, b, c, digests, fetch, get, offer, prune, race, receive, restart, revise, say, send, send_piece,
  sign_in, status, want, with_server, withdraw,
}

with scenarios

fn with_offered_take(scenario: fn()) {
  with_server(() => {
    expect offer("walk", "a/1 key", a) == "OK" and offer("walk", "a/1 rim", b) == "OK"
    scenario()
  })
}

// Sends revision 1, which holds a/1, and pulls as far as the request for B.
fn pull_the_key_pass() {
  expect revise("walk", 1, "passes key rim, hold a/1 2") == "OK 2"
  expect send("stage", "PULL walk") == want(a)
  expect send_piece("stage", a) == want(b, "a/1 rim")
}

// ## Withdrawing

test "a withdrawn take can be offered afresh, even after a restart" {
  with_offered_take(() => {
    expect offer("walk", "a/1 key", c) == "ERR conflict"
    expect withdraw("walk", "a/1") == "OK 2"
    rows = scenarios.stored_rows()
    expect withdraw("walk", "a/1") == "OK 0"
    expect withdraw("none", "a/1") == "OK 0"
    expect scenarios.stored_rows() == rows
    restart(power_loss)
    expect offer("walk", "a/1 key", c) == "OK"
    expect offer("walk", "a/1 key", a) == "ERR conflict"
  })
}

test "a withdrawn take is unoffered, and a new offer is asked only for what hasn't arrived" {
  with_offered_take(() => {
    pull_the_key_pass()
    expect say("stage", "SKIP") == "OK 1 0"
    expect withdraw("walk", "a/1") == "OK 2"
    expect status("walk") == "OK 1 0 2\na/1 key unoffered\na/1 rim unoffered"
    expect send("stage", "PULL walk") == "OK 1 0"
    expect offer("walk", "a/1 key", a) == "OK" and offer("walk", "a/1 rim", c) == "OK"
    expect send("stage", "PULL walk") == want(c, "a/1 rim")
    expect send_piece("stage", c) == "OK 1 1"
    expect fetch("walk", 1) == """
      OK 2 key rim
      key 0001 a/1 {digests(a)}
      key 0002 a/1 {digests(a)}
      rim 0001 a/1 {digests(c)}
      rim 0002 a/1 {digests(c)}
      """
  })
}

test "a withdrawn take's pieces stay until a prune" {
  with_offered_take(() => {
    pull_the_key_pass()
    expect say("stage", "SKIP") == "OK 1 0"
    expect send("ann", "PRUNE walk 1 DRY") == "OK 0 0 0"
    expect withdraw("walk", "a/1") == "OK 2"
    expect get("walk", a) == "OK 10\n{a}"
    expect prune("walk", 1) == "OK 0 1 10"
    expect get("walk", a) == "ERR unknown"
  })
}

test "a pull keeps the piece that's on its way, and asks for no more of a withdrawn take" {
  with_offered_take(() => {
    expect revise("walk", 1, "passes key rim, hold a/1 2") == "OK 2"
    expect send("stage", "PULL walk") == want(a)
    expect withdraw("walk", "a/1") == "OK 2"
    expect send_piece("stage", a) == "OK 1 0"
    expect get("walk", a) == "OK 10\n{a}"
  })
}

test "only the stage may withdraw, and only the take that it names goes" {
  with_offered_take(() => {
    others: List<(Text, Text)> = [
      ("walk", "a/0 key"),
      ("walk", "a/2 -"),
      ("walk", "a/10 key"),
      ("walk", "a-/1 key"),
      ("run", "a/1 key"),
      ("walk-", "a/1 key"),
    ]
    for (shot, other) in others { expect offer(shot, other, a) == "OK" }
    for role in ["ann", "comp"] { expect send(role, "WITHDRAW walk a/1") == "ERR denied" }
    expect say("stranger", "WITHDRAW walk a/1") == "ERR denied"
    expect send("stage-2", "WITHDRAW walk a") == "ERR syntax"
    expect send("stage-3", "WITHDRAW walk a/1 key") == "ERR syntax"
    expect withdraw("walk", "a/1") == "OK 2"
    for (shot, other) in others { expect offer(shot, other, c) == "ERR conflict" }
  })
}

test "every pass goes, however its name sorts" {
  with_offered_take(() => {
    passes: List<Text> = ["-", "--", "0", "Z", "_", "z".repeat(64)]
    for pass in passes { expect offer("walk", "a/1 {pass}", a) == "OK" }
    expect withdraw("walk", "a/1") == "OK 8"
    for pass in passes { expect offer("walk", "a/1 {pass}", c) == "OK" }
  })
}

test "a withdrawal leaves the sheet, and doesn't wake a WAIT" {
  with_offered_take(() => {
    expect revise("walk", 1, "passes key rim, hold a/1 2") == "OK 2"
    expect send("comp", "WAIT walk 1 0") == ""
    expect withdraw("walk", "a/1") == "OK 2"
    expect receive("comp") == ""
    expect send("ann", "SHOW walk") == "OK 1\npasses key rim\nhold a/1 2\nEND"
  })
}

// ## Publications

// Publishes this revision with just b/1, which has the same pictures as a/1.
fn move_on(revision: Int) {
  expect offer("walk", "b/1 key", a) == "OK" and offer("walk", "b/1 rim", b) == "OK"
  expect revise("walk", revision, "passes key rim, hold b/1 1") == "OK 1"
}

test "a take can't be withdrawn until every publication that shows it is retired" {
  with_offered_take(() => {
    pull_the_key_pass()
    expect send_piece("stage", b) == "OK 1 1"
    expect offer("walk", "a/1 matte", c) == "OK"  // No sheet uses this pass, but it stays too.
    listing = fetch("walk", 1)
    expect withdraw("walk", "a/1") == "ERR published"
    move_on(2)
    expect say("camera", "WITHDRAW walk a/1") == "ERR published"
    expect send("comp", "PIN walk 1") == "OK"
    expect prune("walk", 2) == "OK 0 0 0"
    expect withdraw("walk", "a/1") == "ERR published"
    expect send("comp", "UNPIN walk 1") == "OK"
    expect withdraw("walk", "a/1") == "ERR published"
    expect fetch("walk", 1) == listing
    expect prune("walk", 2) == "OK 1 0 0"
    expect withdraw("walk", "a/1") == "OK 3"
  })
}

test "a FETCH that has begun is sent whole, though its take is withdrawn and offered afresh" {
  with_offered_take(() => {
    pull_the_key_pass()
    expect send_piece("stage", b) == "OK 1 1"
    expect revise("walk", 2, "passes key rim, hold a/1 2000") == "OK 2000"
    listing = fetch("walk", 2)
    move_on(3)
    begun = write_bytes("comp", "FETCH walk 2\n", 0s).bytes().utf8_lossy()
    scenarios.wait(1s)  // The reply is too long to be sent while nobody reads it.
    expect prune("walk", 3) == "OK 2 0 0"
    expect withdraw("walk", "a/1") == "OK 2"
    if each(false, true) {
      expect offer("walk", "a/1 key", c) == "OK" and offer("walk", "a/1 rim", c) == "OK"
    }

    expect begun.size < listing.size and begun + receive("comp") == "{listing}\n"
  })
}

// ## Races and failures

// Runs `other` a little before or after a withdrawal of a/1 begins.
fn race_withdrawal(other: concurrent fn() -> Text) -> (Text, Text) {
  race(each(-45ms, -25ms, -5ms, 0ms, 5ms), () => say("camera", "WITHDRAW walk a/1"), other)
}

test "if a withdrawal races the last piece, the take is either published or withdrawn" {
  with_offered_take(() => {
    pull_the_key_pass()
    replies = race_withdrawal(() => send_piece("stage", b))
    if replies == ("OK 2", "OK 1 0") {
      expect fetch("walk", 1) == "ERR unknown"
    } else {
      expect replies == ("ERR published", "OK 1 1")
      expect fetch("walk", 1).ends_with("rim 0002 a/1 {digests(b)}")
    }

    expect get("walk", b) == "OK 200\n{b}"
  })
}

test "if a withdrawal races an offer of another pass, that goes with the take or begins a new one" {
  with_offered_take(() => {
    sign_in("camera-2")
    replies = race_withdrawal(() => say("camera-2", "OFFER walk a/1 matte {digests(c)}"))
    expect (replies, withdraw("walk", "a/1")) is (("OK 3", "OK"), "OK 0") | (("OK 2", "OK"), "OK 1")
  })
}

test "when stages withdraw a take at once, its passes are counted once" {
  with_offered_take(() => {
    replies = simulate(only: [], () => {
      tasks.map_index(3, i => send("camera-{i}", "WITHDRAW walk a/1"))
    })

    expect replies.sorted() == ["OK 0", "OK 0", "OK 2"]
  })
}

test "whatever fails, a take is withdrawn with all of its passes or with none" {
  with_offered_take(() => {
    expect revise("walk", 1, "passes key rim, hold a/1 2") == "OK 2"
    reply = simulate(() => withdraw("walk", "a/1"))
    scenarios.wait(10s)
    restart(power_loss)
    seen = status("walk")
    if seen == "OK 1 0 2\na/1 key unoffered\na/1 rim unoffered" {
      expect withdraw("walk", "a/1") == "OK 0"
    } else {
      expect seen == "OK 1 0 2\na/1 key 0/1\na/1 rim 0/1" and not reply.starts_with("OK")
      expect withdraw("walk", "a/1") == "OK 2"
    }
  })
}
