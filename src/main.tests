// These tests run the real main on a simulated network, disk and clock. In them a picture is a
// text, and each of its words is a piece.
import codec
import sha256
import tasks
import server/scenarios { power_loss, start, write_bytes }

with scenarios

fn with_server(scenario: fn()) {
  scenarios.run(main, settings: ["--listen", "127.0.0.1:8090", "--data", "data"], scenario)
}

// Sends a request on the named connection, which stays open. Returns the reply, which is empty if
// there wasn't one.
fn send(connection: Str, request: Str) -> Text {
  write_bytes(connection, "{request}\n", 10s).bytes().utf8_lossy().trim_end()
}

// Returns whether the request gets this reply, and the connection is then closed.
fn ends_with_reply(connection: Str, request: Str, expected: Str) -> Bool {
  reply = write_bytes(connection, "{request}\n", 10s)
  reply.bytes() == "{expected}\n" and reply.is_closed()
}

fn digests(picture: Str) -> Text {
  picture.words().map(piece => codec.hex(sha256.sha256(piece))).join(" ")
}

fn offer(connection: Str, exposure: Str, picture: Str) -> Text {
  send(connection, "OFFER sc1 {exposure} {digests(picture)}")
}

// The sheet's lines are separated by commas.
fn revise(connection: Str, revision: Int, sheet: Str) -> Text {
  send(connection, "SHEET sc1 {revision}\n{sheet.replace(", ", "\n")}\nEND")
}

// ## Sheets

test "revisions go up by one, and a retry is harmless" {
  with_server(() => {
    expect send("ann", "SHOW sc1") == "ERR unknown"
    expect revise("ann", 0, "passes key, hold a/1 2") == "ERR stale"
    expect revise("ann", 2, "passes key, hold a/1 2") == "ERR stale"
    for _ in 0..2 { expect revise("ann", 1, "passes key, hold a/1 2") == "OK 2" }
    expect revise("ann", 1, "passes key, hold a/1 3") == "ERR stale"
    expect revise("ann", 2, "passes key, hold a/1 3  # slower") == "OK 3"
    expect revise("ann", 1, "passes key, hold a/1 2") == "ERR stale"
    expect revise("ann", 3, "passes key, hold a/1 1, repeat 1 2 1") == "ERR sheet 3 range"
    expect send("ann", "SHOW sc1") == "OK 2\npasses key\nhold a/1 3  # slower\nEND"
  })
}

test "when animators revise a sheet at once, one succeeds and the others are told" {
  with_server(() => {
    replies = simulate(only: [], () => {
      tasks.map_index(3, i => revise("animator-{i}", 1, "passes key, hold a/{i} 1"))
    })

    expect replies.sorted() == ["ERR stale", "ERR stale", "OK 1"]
    winner = replies.find("OK 1") else panic("one succeeded")
    expect send("ann", "SHOW sc1") == "OK 1\npasses key\nhold a/{winner} 1\nEND"
  })
}

test "a sheet that's cut off isn't saved" {
  with_server(() => {
    expect send("ann", "SHEET sc1 1\npasses key\nhold a/1 2") == ""
    scenarios.close("ann")
    expect send("bo", "SHOW sc1") == "ERR unknown"
  })
}

// ## Offers

test "one pass of a take can't be shot again under the same number, even after a power cut" {
  with_server(() => {
    expect offer("stage", "a/1 key", "first try") == "OK"
    power_loss()
    start([])
    expect offer("stage-2", "a/1 key", "second try") == "ERR conflict"
    expect offer("stage-2", "a/1 key", "try first") == "ERR conflict"
    expect offer("stage-2", "a/1 key", "first try") == "OK"
    expect offer("stage-2", "a/2 key", "second try") == "OK"
  })
}

test "a malformed request closes the connection, and the lines after it aren't run" {
  with_server(() => {
    bad = each(
      "HELLO",
      "OFFER sc1 a/1 key",
      "OFFER sc1 a/1 key 00",
      "OFFER ../sc1 a/1 key {digests("x")}",
      "OFFER sc1 a/1 key {digests("x ".repeat(65))}",
      "x".repeat(9000),
    )
    expect ends_with_reply("stage", "{bad}\nOFFER sc1 a/1 key {digests("x")}", "ERR syntax")
    expect offer("stage-2", "a/1 key", "y ".repeat(64)) == "OK"
  })
}
