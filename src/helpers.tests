// Runs the real main on a simulated network, disk and clock, and talks to it. In these tests a
// picture is a text, and each of its words is a piece.
import codec
import sha256
import server/scenarios { write_bytes }
import ./main

const tokens = "TOKENS=animator:animator-secret-token,stage:stage-secret-token,compositor:compositor-secret-token"

pub fn with_server(scenario: fn()) {
  scenarios.run(
    main.main,
    settings: [tokens, "--listen", "127.0.0.1:8090", "--data", "data"],
    scenario,
  )
}

// Sends a line on the named connection, which stays open. Returns the reply, which is empty if
// there wasn't one.
pub fn say(connection: Str, line: Str) -> Text {
  write_bytes(connection, "{line}\n", 10s).bytes().utf8_lossy().trim_end()
}

// A connection's role follows from its name.
pub fn sign_in(connection: Str) {
  role = match connection.cut('-').0 {
    "stage" | "camera" => "stage"
    "comp" => "compositor"
    else => "animator"
  }

  _ = say(connection, "AUTH {role}-secret-token")
}

// Like `say`, after signing in.
pub fn send(connection: Str, request: Str) -> Text {
  sign_in(connection)
  say(connection, request)
}

pub fn digests(picture: Str) -> Text {
  picture.words().map(piece => codec.hex(sha256.sha256(piece))).join(" ")
}

// Removes pieces/ and all that's in it, behind the server's back.
pub fn remove_pieces_folder() {
  scenarios.main_host().edit_disk(disk => {
    disk.files.retain((path, _) => not path.starts_with("data/pieces/"))
    _ = disk.folders.swap_remove("data/pieces")
  })
}

pub fn send_piece(connection: Str, piece: Str) -> Text {
  write_bytes(connection, "PIECE {piece.size}\n{piece}", 10s).bytes().utf8_lossy().trim_end()
}
