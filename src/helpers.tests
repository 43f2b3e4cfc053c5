// Runs the real main on a simulated network, disk and clock, and talks to it. In these tests a
// picture is a text, and each of its words is a piece.
import codec
import sha256
import tasks
import server/scenarios { write_bytes }
import ./main

const tokens = "TOKENS=animator:animator-secret-token,stage:stage-secret-token,compositor:compositor-secret-token"

pub fn with_server(scenario: fn()) {
  scenarios.run(
    main.main,
    settings: [tokens, "--listen", "127.0.0.1:8090", "--data", "data"],
    scenario,
  )
}

// Calls `stop`, which has to end the server, and starts it again. The usual connections can then be
// used afresh.
pub fn restart(stop: fn()) {
  stop()
  scenarios.start([])
  for connection in ["ann", "camera", "stage", "comp"] { hang_up(connection) }
}

// ## Connections

// Sends a line on the named connection, which stays open. Returns the reply, which is empty if
// there wasn't one.
pub fn say(connection: Str, line: Str) -> Text {
  write_bytes(connection, "{line}\n", 10s).bytes().utf8_lossy().trim_end()
}

// A connection's role follows from its name.
pub fn sign_in(connection: Str) {
  role = match connection.cut('-').0 {
    "stage" | "camera" => "stage"
    "comp" => "compositor"
    else => "animator"
  }

  _ = say(connection, "AUTH {role}-secret-token")
}

// Like `say`, after signing in.
pub fn send(connection: Str, request: Str) -> Text {
  sign_in(connection)
  say(connection, request)
}

// Returns what the server has sent since the last reply was read.
pub fn receive(connection: Str) -> Text { write_bytes(connection, "", 1s).bytes().utf8_lossy() }

// Returns whether the request gets this reply, and the connection is then closed.
pub fn ends_with_reply(connection: Str, request: Str, expected: Str) -> Bool {
  reply = write_bytes(connection, "{request}\n", 10s)
  reply.bytes() == "{expected}\n" and reply.is_closed()
}

pub fn hang_up(connection: Str) {
  _ = write_bytes(connection, "", 1ms)  // `close` needs one that has been opened.
  scenarios.close(connection)
}

// Begins `second` that long after `first`, or before it if `lead` is negative, with a disk that's
// slow enough for them to overlap. Returns both replies.
pub fn race(
  lead: Duration,
  first: concurrent fn() -> Text,
  second: concurrent fn() -> Text,
) -> (Text, Text) {
  scenarios.set_disk_fault(:slow(10ms))
  simulate(only: [], () => {
    tasks.all(
      () => {
        _ = tasks.sleep(max(-lead, 0s))
        first()
      },
      () => {
        _ = tasks.sleep(max(lead, 0s))
        second()
      },
    )
  })
}

// ## Requests, each of which returns its reply

// The sheet's lines are separated by commas.
pub fn revise(shot: Str, revision: Int, sheet: Str, connection: Str = "ann") -> Text {
  send(connection, "SHEET {shot} {revision}\n{sheet.replace(", ", "\n")}\nEND")
}

// An exposure is a take and a pass, such as "a/1 key".
pub fn offer(shot: Str, exposure: Str, picture: Str, connection: Str = "camera") -> Text {
  send(connection, "OFFER {shot} {exposure} {digests(picture)}")
}

pub fn withdraw(shot: Str, take_id: Str) -> Text { send("camera", "WITHDRAW {shot} {take_id}") }

pub fn prune(shot: Str, revision: Int) -> Text { send("ann", "PRUNE {shot} {revision}") }

pub fn status(shot: Str) -> Text { send("comp", "STATUS {shot}") }

pub fn history(shot: Str) -> Text { send("comp", "HISTORY {shot}") }

pub fn fetch(shot: Str, revision: Int) -> Text { send("comp", "FETCH {shot} {revision}") }

pub fn get(shot: Str, piece: Str) -> Text { send("comp", "GET {shot} {digests(piece)}") }

pub fn send_piece(connection: Str, piece: Str) -> Text {
  write_bytes(connection, "PIECE {piece.size}\n{piece}", 10s).bytes().utf8_lossy().trim_end()
}

// ## Pieces

// Each has a size of its own, so a count of bytes tells which were counted.
pub const a = "A".repeat(10)
pub const b = "B".repeat(200)
pub const c = "C".repeat(3_000)

pub fn digests(picture: Str) -> Text {
  picture.words().map(piece => codec.hex(sha256.sha256(piece))).join(" ")
}

// Unless a test says otherwise, a piece that begins with A is the whole of a/1's key, and so on.
fn usual_exposure(piece: Str) -> Text { "{piece[..1].lower_ascii()}/1 key" }

// The line that asks for a picture's first piece.
pub fn want(piece: Str, exposure: Str? = none) -> Text {
  "WANT {exposure else usual_exposure(piece)} 1 {digests(piece)}"
}

pub fn offer_pieces(shot: Str, pieces: [Text]) {
  for piece in pieces { expect offer(shot, usual_exposure(piece), piece) == "OK" }
}

// Pulls the shot, which has to ask for just these pieces. Returns the last reply.
pub fn pull_pieces(shot: Str, pieces: [Text]) -> Text {
  var line = send("stage", "PULL {shot}")
  for piece in pieces {
    expect line == want(piece)
    line = send_piece("stage", piece)
  }

  line
}

pub fn file_of(piece: Str) -> Text { "data/pieces/{digests(piece)}" }

// Removes pieces/ and all that's in it, behind the server's back.
pub fn remove_pieces_folder() {
  scenarios.main_host().edit_disk(disk => {
    disk.files.retain((path, _) => not path.starts_with("data/pieces/"))
    _ = disk.folders.swap_remove("data/pieces")
  })
}

// ## The usual shot

pub const usual_sheet = "passes key, hold a/1 2, hold b/1 1"

// Publishes the usual sheet as revision 1, with the pieces "A" and "B".
pub fn publish_usual_shot(shot: Str) {
  expect revise(shot, 1, usual_sheet) == "OK 3"
  offer_pieces(shot, ["A", "B"])
  expect pull_pieces(shot, ["A", "B"]) == "OK 1 1"
}

pub fn with_usual_shot(scenario: fn()) {
  with_server(() => {
    publish_usual_shot("walk")
    scenario()
  })
}
