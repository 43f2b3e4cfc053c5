// Scenes of withdrawing a take. Each begins with the shot `walk` having been offered a/1, with A as
// its key pass and B as its rim. Each picture is one piece.
import tasks
import server/scenarios { start, write_bytes }
import ./helpers { digests, say, send, send_piece, with_server }

with scenarios

const a = "A".repeat(10)
const b = "B".repeat(200)
const c = "C".repeat(3_000)

fn offer(exposure: Str, picture: Str) -> Text {
  send("camera", "OFFER {exposure} {digests(picture)}")
}

fn withdraw(shot_and_take: Str) -> Text { send("camera", "WITHDRAW {shot_and_take}") }

fn revise(revision: Int, cues: Str) -> Text {
  send("ann", "SHEET walk {revision}\npasses key rim\n{cues}\nEND")
}

fn get(piece: Str) -> Text { send("comp", "GET walk {digests(piece)}") }

fn want(exposure: Str, piece: Str) -> Text { "WANT {exposure} 1 {digests(piece)}" }

fn receive(connection: Str) -> Text { write_bytes(connection, "", 1s).bytes().utf8_lossy() }

fn with_walk(scenario: fn()) {
  with_server(() => {
    expect offer("walk a/1 key", a) == "OK" and offer("walk a/1 rim", b) == "OK"
    scenario()
  })
}

// Sends revision 1, which holds a/1, and pulls as far as the request for B.
fn pull_the_key_pass() {
  expect revise(1, "hold a/1 2") == "OK 2"
  expect send("stage", "PULL walk") == want("a/1 key", a)
  expect send_piece("stage", a) == want("a/1 rim", b)
}

fn restart() {
  scenarios.power_loss()
  start([])
  for connection in ["ann", "camera", "stage", "comp"] {
    _ = receive(connection)  // `close` needs one that has been opened.
    scenarios.close(connection)
  }
}

// ## Withdrawing

test "a withdrawn take can be offered afresh, even after a restart" {
  with_walk(() => {
    expect offer("walk a/1 key", c) == "ERR conflict"
    expect withdraw("walk a/1") == "OK 2"
    rows = scenarios.stored_rows()
    expect withdraw("walk a/1") == "OK 0"
    expect withdraw("none a/1") == "OK 0"
    expect scenarios.stored_rows() == rows
    restart()
    expect offer("walk a/1 key", c) == "OK"
    expect offer("walk a/1 key", a) == "ERR conflict"
  })
}

test "a withdrawn take is unoffered, and a new offer is asked only for what hasn't arrived" {
  with_walk(() => {
    pull_the_key_pass()
    expect say("stage", "SKIP") == "OK 1 0"
    expect withdraw("walk a/1") == "OK 2"
    expect send("comp", "STATUS walk") == "OK 1 0 2\na/1 key unoffered\na/1 rim unoffered"
    expect send("stage", "PULL walk") == "OK 1 0"
    expect offer("walk a/1 key", a) == "OK" and offer("walk a/1 rim", c) == "OK"
    expect send("stage", "PULL walk") == want("a/1 rim", c)
    expect send_piece("stage", c) == "OK 1 1"
    expect send("comp", "FETCH walk 1") == """
      OK 2 key rim
      key 0001 a/1 {digests(a)}
      key 0002 a/1 {digests(a)}
      rim 0001 a/1 {digests(c)}
      rim 0002 a/1 {digests(c)}
      """
  })
}

test "a withdrawn take's pieces stay until a prune" {
  with_walk(() => {
    pull_the_key_pass()
    expect say("stage", "SKIP") == "OK 1 0"
    expect send("ann", "PRUNE walk 1 DRY") == "OK 0 0 0"
    expect withdraw("walk a/1") == "OK 2"
    expect get(a) == "OK 10\n{a}"
    expect send("ann", "PRUNE walk 1") == "OK 0 1 10"
    expect get(a) == "ERR unknown"
  })
}

test "a pull keeps the piece that's on its way, and asks for no more of a withdrawn take" {
  with_walk(() => {
    expect revise(1, "hold a/1 2") == "OK 2"
    expect send("stage", "PULL walk") == want("a/1 key", a)
    expect withdraw("walk a/1") == "OK 2"
    expect send_piece("stage", a) == "OK 1 0"
    expect get(a) == "OK 10\n{a}"
  })
}

test "only the stage may withdraw, and only the take that it names goes" {
  with_walk(() => {
    others: List<Text> = [
      "walk a/0 key", "walk a/2 -", "walk a/10 key", "walk a-/1 key", "run a/1 key",
      "walk- a/1 key",
    ]
    for other in others { expect offer(other, a) == "OK" }
    for role in ["ann", "comp"] { expect send(role, "WITHDRAW walk a/1") == "ERR denied" }
    expect say("stranger", "WITHDRAW walk a/1") == "ERR denied"
    expect send("stage-2", "WITHDRAW walk a") == "ERR syntax"
    expect send("stage-3", "WITHDRAW walk a/1 key") == "ERR syntax"
    expect withdraw("walk a/1") == "OK 2"
    for other in others { expect offer(other, c) == "ERR conflict" }
  })
}

test "every pass goes, however its name sorts" {
  with_walk(() => {
    passes: List<Text> = ["-", "--", "0", "Z", "_", "z".repeat(64)]
    for pass in passes { expect offer("walk a/1 {pass}", a) == "OK" }
    expect withdraw("walk a/1") == "OK 8"
    for pass in passes { expect offer("walk a/1 {pass}", c) == "OK" }
  })
}

test "a withdrawal leaves the sheet, and doesn't wake a WAIT" {
  with_walk(() => {
    expect revise(1, "hold a/1 2") == "OK 2"
    expect send("comp", "WAIT walk 1 0") == ""
    expect withdraw("walk a/1") == "OK 2"
    expect receive("comp") == ""
    expect send("ann", "SHOW walk") == "OK 1\npasses key rim\nhold a/1 2\nEND"
  })
}

// ## Publications

// Publishes this revision with just b/1, which has the same pictures as a/1.
fn move_on(revision: Int) {
  expect offer("walk b/1 key", a) == "OK" and offer("walk b/1 rim", b) == "OK"
  expect revise(revision, "hold b/1 1") == "OK 1"
}

test "a take can't be withdrawn until every publication that shows it is retired" {
  with_walk(() => {
    pull_the_key_pass()
    expect send_piece("stage", b) == "OK 1 1"
    expect offer("walk a/1 matte", c) == "OK"  // No sheet uses this pass, but it stays too.
    listing = send("comp", "FETCH walk 1")
    expect withdraw("walk a/1") == "ERR published"
    move_on(2)
    expect say("camera", "WITHDRAW walk a/1") == "ERR published"
    expect send("comp", "PIN walk 1") == "OK"
    expect send("ann", "PRUNE walk 2") == "OK 0 0 0"
    expect withdraw("walk a/1") == "ERR published"
    expect send("comp", "UNPIN walk 1") == "OK"
    expect withdraw("walk a/1") == "ERR published"
    expect send("comp", "FETCH walk 1") == listing
    expect send("ann", "PRUNE walk 2") == "OK 1 0 0"
    expect withdraw("walk a/1") == "OK 3"
  })
}

test "a FETCH that has begun is sent whole, though its take is withdrawn and offered afresh" {
  with_walk(() => {
    pull_the_key_pass()
    expect send_piece("stage", b) == "OK 1 1"
    expect revise(2, "hold a/1 2000") == "OK 2000"
    listing = send("comp", "FETCH walk 2")
    move_on(3)
    begun = write_bytes("comp", "FETCH walk 2\n", 0s).bytes().utf8_lossy()
    scenarios.wait(1s)  // The reply is too long to be sent while nobody reads it.
    expect send("ann", "PRUNE walk 3") == "OK 2 0 0"
    expect withdraw("walk a/1") == "OK 2"
    if each(false, true) {
      expect offer("walk a/1 key", c) == "OK" and offer("walk a/1 rim", c) == "OK"
    }

    expect begun.size < listing.size and begun + receive("comp") == "{listing}\n"
  })
}

// ## Races and failures

// Runs `other` a little before or after a withdrawal of a/1 begins, with a disk that's slow enough
// for them to overlap. Returns both replies.
fn race_withdrawal(other: concurrent fn() -> Text) -> (Text, Text) {
  scenarios.set_disk_fault(:slow(10ms))
  lead = each(-45ms, -25ms, -5ms, 0ms, 5ms)
  simulate(only: [], () => {
    tasks.all(
      () => {
        _ = tasks.sleep(max(-lead, 0s))
        say("camera", "WITHDRAW walk a/1")
      },
      () => {
        _ = tasks.sleep(max(lead, 0s))
        other()
      },
    )
  })
}

test "if a withdrawal races the last piece, the take is either published or withdrawn" {
  with_walk(() => {
    pull_the_key_pass()
    replies = race_withdrawal(() => send_piece("stage", b))
    if replies == ("OK 2", "OK 1 0") {
      expect send("comp", "FETCH walk 1") == "ERR unknown"
    } else {
      expect replies == ("ERR published", "OK 1 1")
      expect send("comp", "FETCH walk 1").ends_with("rim 0002 a/1 {digests(b)}")
    }

    expect get(b) == "OK 200\n{b}"
  })
}

test "if a withdrawal races an offer of another pass, that goes with the take or begins a new one" {
  with_walk(() => {
    helpers.sign_in("camera-2")
    replies = race_withdrawal(() => say("camera-2", "OFFER walk a/1 matte {digests(c)}"))
    expect (replies, withdraw("walk a/1")) is (("OK 3", "OK"), "OK 0") | (("OK 2", "OK"), "OK 1")
  })
}

test "when stages withdraw a take at once, its passes are counted once" {
  with_walk(() => {
    replies = simulate(only: [], () => {
      tasks.map_index(3, i => send("camera-{i}", "WITHDRAW walk a/1"))
    })

    expect replies.sorted() == ["OK 0", "OK 0", "OK 2"]
  })
}

test "whatever fails, a take is withdrawn with all of its passes or with none" {
  with_walk(() => {
    expect revise(1, "hold a/1 2") == "OK 2"
    reply = simulate(() => withdraw("walk a/1"))
    scenarios.wait(10s)
    restart()
    status = send("comp", "STATUS walk")
    if status == "OK 1 0 2\na/1 key unoffered\na/1 rim unoffered" {
      expect withdraw("walk a/1") == "OK 0"
    } else {
      expect status == "OK 1 0 2\na/1 key 0/1\na/1 rim 0/1" and not reply.starts_with("OK")
      expect withdraw("walk a/1") == "OK 2"
    }
  })
}
