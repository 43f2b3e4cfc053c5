// Scenes of the whole server. model.tests has the random ones.
import tasks
import server/scenarios { checkpoint, close, power_loss, send_sigterm, start, wait, write_bytes }
import ./helpers {
  digests, ends_with_reply, fetch, file_of, get, offer, receive, restart, revise, say, send,
  send_piece, sign_in, status, with_server,
}

with scenarios

// Offers takes whose pictures have two pieces each, such as "a/1-key-top a/1-key-bottom".
fn shoot(takes: Str, passes: Str) {
  for take_id in takes.words() {
    for pass in passes.words() {
      expect offer("sc1", "{take_id} {pass}", picture_of(take_id, pass)) == "OK"
    }
  }
}

fn picture_of(take_id: Str, pass: Str) -> Text { "{take_id}-{pass}-top {take_id}-{pass}-bottom" }

// Returns the piece of one of those pictures that a line asks for, or none if it isn't a WANT.
fn wanted_piece(line: Str) -> Text? {
  ["WANT", take_id, pass, number, _] = line.words().list() else return none
  "{take_id}-{pass}-{if number == "1" { "top" } else { "bottom" }}"
}

// Answers `line` and every WANT after it. Returns the pieces that were sent, and then the last
// reply.
fn answer_all(connection: Str, line: Str) -> List<Text> {
  var transcript = List<Text>(), latest = copy line
  while wanted_piece(latest) is some(piece) {
    latest = send_piece(connection, piece)
    transcript.push(piece)
  }

  transcript.push(latest)
  transcript
}

fn pull_all(connection: Str) -> Text {
  answer_all(connection, send(connection, "PULL sc1")).join(", ")
}

// Returns the lines that FETCH should send for these takes, given pictures from `shoot`.
fn listing(takes: Str, passes: Str) -> Text {
  var lines: List<Text> = ["OK {takes.words().count()} {passes}"]
  for pass in passes.words() {
    for at, take_id in takes.words().list() {
      lines.push("{pass} {(at + 1).zero_pad(4)} {take_id} {digests(picture_of(take_id, pass))}")
    }
  }

  lines.join("\n")
}

// ## Sheets

test "revisions go up by one, and a retry is harmless" {
  with_server(() => {
    expect send("ann", "SHOW sc1") == "ERR unknown"
    expect revise("sc1", 0, "passes key, hold a/1 2") == "ERR stale"
    expect revise("sc1", 2, "passes key, hold a/1 2") == "ERR stale"
    for _ in 0..2 { expect revise("sc1", 1, "passes key, hold a/1 2") == "OK 2" }
    expect revise("sc1", 1, "passes key, hold a/1 3") == "ERR stale"
    expect revise("sc1", 2, "passes key, hold a/1 3  # slower") == "OK 3"
    expect revise("sc1", 1, "passes key, hold a/1 2") == "ERR stale"
    expect revise("sc1", 3, "passes key, hold a/1 1, repeat 1 2 1") == "ERR sheet 3 range"
    expect send("ann", "SHOW sc1") == "OK 2\npasses key\nhold a/1 3  # slower\nEND"
  })
}

test "a sheet's line ends don't make it a different sheet, but a take's zeros do" {
  with_server(() => {
    expect send("ann", "SHEET walk 1\r\npasses key\r\nhold a/01 2\r\nEND\r") == "OK 2"
    expect revise("walk", 1, "passes key, hold a/01 2") == "OK 2"
    expect revise("walk", 1, "passes key, hold a/1 2") == "ERR stale"
  })
}

test "when animators revise a sheet at once, one succeeds and the others are told" {
  with_server(() => {
    replies = simulate(only: [], () => {
      tasks.map_index(3, i => revise("sc1", 1, "passes key, hold a/{i} 1", "animator-{i}"))
    })

    expect replies.sorted() == ["ERR stale", "ERR stale", "OK 1"]
    winner = replies.find("OK 1") else panic("one succeeded")
    expect send("ann", "SHOW sc1") == "OK 1\npasses key\nhold a/{winner} 1\nEND"
  })
}

test "a sheet that's cut off isn't saved" {
  with_server(() => {
    expect send("ann", "SHEET sc1 1\npasses key\nhold a/1 2") == ""
    close("ann")
    expect send("bo", "SHOW sc1") == "ERR unknown"
  })
}

test "a sheet that isn't UTF-8 closes the connection, and isn't saved" {
  with_server(() => {
    expect send("ann", "SHEET sc1 1\npasses key\nhold a/1 2") == ""
    reply = write_bytes("ann", concat(["# caf", [0xe9], "\nEND\n"]), 10s)
    expect reply.bytes() == "ERR syntax\n" and reply.is_closed()
    expect send("bo", "SHOW sc1") == "ERR unknown"
  })
}

// ## Offers

test "when cameras offer different pictures for one exposure at once, the one told OK is kept" {
  with_server(() => {
    replies = simulate(only: [], () => {
      tasks.map_index(3, i => offer("sc1", "a/1 key", "try-{i}", "camera-{i}"))
    })

    expect replies.sorted() == ["ERR conflict", "ERR conflict", "OK"]
    winner = replies.find("OK") else panic("one succeeded")
    expect revise("sc1", 1, "passes key, hold a/1 1") == "OK 1"
    expect send("stage", "PULL sc1") == "WANT a/1 key 1 {digests("try-{winner}")}"
  })
}

test "one pass of a take can't be shot again under the same number, even after a power cut" {
  with_server(() => {
    expect offer("sc1", "a/1 key", "first try", "stage") == "OK"
    restart(power_loss)
    expect offer("sc1", "a/1 key", "second try", "stage-2") == "ERR conflict"
    expect offer("sc1", "a/1 key", "try first", "stage-2") == "ERR conflict"
    expect offer("sc1", "a/1 key", "first try", "stage-2") == "OK"
    expect offer("sc1", "a/2 key", "second try", "stage-2") == "OK"
  })
}

test "OFFERED tells the stage what one take and pass is on offer as, and saves nothing" {
  with_server(() => {
    expect offer("sc1", "a/1 key", "top bottom", "stage") == "OK"
    rows = scenarios.stored_rows()
    expect say("stage", "OFFERED sc1 a/01 key") == "OK {digests("top bottom")}"
    for other in ["sc1 a/1 rim", "sc1 a/10 key", "sc1 b/1 key", "sc10 a/1 key"] {
      expect say("stage", "OFFERED {other}") == "OK"
    }

    expect scenarios.stored_rows() == rows
    for role in ["ann", "comp"] { expect send(role, "OFFERED sc1 a/1 key") == "ERR denied" }
    expect ends_with_reply("stranger", "OFFERED sc1 a/1 key", "ERR denied")
    expect ends_with_reply(
      "stage",
      "OFFERED sc1 {each("a/1", "a key", "a/1 key 00")}",
      "ERR syntax",
    )
  })
}

test "a take's zeros and a digest's case don't make it a different offer" {
  with_server(() => {
    digest = digests("A")
    expect revise("walk", 1, "passes key, hold a/01 2") == "OK 2"
    expect send("stage", "OFFER walk a/1 key {digest.upper_ascii()}") == "OK"
    expect send("stage", "OFFER walk a/001 key {digest}") == "OK"
    expect send("stage", "OFFERED walk a/1 key") == "OK {digest}"
    expect send("stage", "PULL walk") == "WANT a/1 key 1 {digest}"
  })
}

test "a malformed request closes the connection, and the lines after it aren't run" {
  with_server(() => {
    bad = each(
      "HELLO",
      "OFFER sc1 a/1 key",
      "OFFER sc1 a/1 key 00",
      "OFFER ../sc1 a/1 key {digests("x")}",
      "OFFER sc1 a/1 key {digests("x ".repeat(65))}",
      "x".repeat(9000),
    )
    sign_in("stage")
    expect ends_with_reply("stage", "{bad}\nOFFER sc1 a/1 key {digests("x")}", "ERR syntax")
    expect offer("sc1", "a/1 key", "y ".repeat(64), "stage-2") == "OK"
  })
}

// ## Pulling

test "only the takes and passes on the sheet are requested, and each once however it's held" {
  with_server(() => {
    shoot("a/1 a/2 b/1 c/1", "key rim")
    expect pull_all("stage") == "OK 0 0"
    expect revise("sc1", 1, "passes key, hold b/1 3, hold a/1 2, repeat 1 5 2, replace a/1 a/2")
      == "OK 15"
    expect pull_all("stage") == "b/1-key-top, b/1-key-bottom, a/2-key-top, a/2-key-bottom, OK 1 1"
    expect pull_all("stage") == "OK 1 1"
  })
}

test "a picture that's offered under two names is requested once" {
  with_server(() => {
    for pose in ["a", "b"] {
      expect offer("sc1", "{pose}/1 matte", "black black", "stage") == "OK"
    }

    expect revise("sc1", 1, "passes matte, hold a/1 1, hold b/1 1") == "OK 2"
    expect send("stage", "PULL sc1") == "WANT a/1 matte 1 {digests("black")}"
    expect send_piece("stage", "black") == "OK 1 1"
  })
}

test "when the sheet changes mid-upload, only the difference is requested" {
  with_server(() => {
    shoot("a/1 b/1 c/1", "key")
    expect revise("sc1", 1, "passes key, hold a/1 1, hold b/1 1") == "OK 2"
    _ = send("stage", "PULL sc1")
    _ = send_piece("stage", "a/1-key-top")
    want = send_piece("stage", "a/1-key-bottom")

    // The new pose goes before the frame that the pull has reached.
    expect revise("sc1", 2, "passes key, hold c/1 1, hold a/1 2") == "OK 3"
    expect answer_all("stage", want) == ["b/1-key-top", "c/1-key-top", "c/1-key-bottom", "OK 2 2"]

    // The piece that was on its way when its pose was cut isn't needed again.
    expect revise("sc1", 3, "passes key, hold b/1 1, hold c/1 1") == "OK 2"
    expect pull_all("stage") == "b/1-key-bottom, OK 3 3"
  })
}

test "a damaged or skipped piece doesn't hold up the others, and the next pull asks again" {
  with_server(() => {
    shoot("a/1 b/1", "key")
    expect revise("sc1", 1, "passes key, hold a/1 1, hold b/1 1") == "OK 2"
    _ = send("stage", "PULL sc1")
    expect send_piece("stage", "a/1-key-tip")
      == "DAMAGED {digests("a/1-key-top")}\nWANT a/1 key 2 {digests("a/1-key-bottom")}"
    expect answer_all("stage", say("stage", "SKIP")) == ["b/1-key-top", "b/1-key-bottom", "OK 1 0"]
    expect pull_all("stage") == "a/1-key-top, a/1-key-bottom, OK 1 1"
  })
}

test "a pull that's cut off carries on from the piece that didn't arrive" {
  with_server(() => {
    shoot("a/1", "key")
    expect revise("sc1", 1, "passes key, hold a/1 1") == "OK 1"
    _ = send("stage", "PULL sc1")
    _ = send_piece("stage", "a/1-key-top")
    expect say("stage", "PIECE 14\na/1") == ""
    match each("close", "silence", "power") {
      "close" => close("stage")
      "silence" => wait(31s)
      else => restart(power_loss)
    }

    expect pull_all("stage-2") == "a/1-key-bottom, OK 1 1"
  })
}

test "a pull that's cut off while its piece is being saved keeps the shot until that's done" {
  with_server(() => {
    shoot("a/1", "key")
    expect revise("sc1", 1, "passes key, hold a/1 1") == "OK 1"
    _ = send("stage", "PULL sc1")
    scenarios.set_disk_fault(:slow(700ms))
    _ = write_bytes("stage", "PIECE 11\na/1-key-top", 100ms)
    close("stage")
    expect pull_all("stage-2") == "ERR busy"
    wait(10s)
    expect pull_all("stage-2") == "a/1-key-bottom, OK 1 1"
  })
}

test "a stage that never answers loses its shot after 30 seconds" {
  with_server(() => {
    shoot("a/1", "key")
    expect revise("sc1", 1, "passes key, hold a/1 1") == "OK 1"
    _ = send("stage", "PULL sc1")
    wait(25s)
    expect pull_all("stage-2") == "ERR busy"
    wait(6s)
    expect pull_all("stage-2") == "a/1-key-top, a/1-key-bottom, OK 1 1"
  })
}

test "a shutdown saves the piece that's on its way, and asks for no more" {
  with_server(() => {
    shoot("a/1", "key")
    expect revise("sc1", 1, "passes key, hold a/1 1") == "OK 1"
    _ = send("stage", "PULL sc1")
    (_, reply) = tasks.all(send_sigterm, () => {
      wait(500ms)
      send_piece("stage", "a/1-key-top")
    })

    expect reply == ""
    start([])
    expect pull_all("stage-2") == "a/1-key-bottom, OK 1 1"
  })
}

test "when stages pull a shot at once, only one is asked for pieces" {
  with_server(() => {
    shoot("a/1", "key")
    expect revise("sc1", 1, "passes key, hold a/1 1") == "OK 1"
    replies = simulate(only: [], () => tasks.map_index(3, i => send("stage-{i}", "PULL sc1")))
    expect replies.sorted() == ["ERR busy", "ERR busy", "WANT a/1 key 1 {digests("a/1-key-top")}"]
    expect send("stage-3", "PULL sc2") == "OK 0 0"
  })
}

test "when shots are sent the same piece at once, each that got it undamaged has it" {
  with_server(() => {
    black = digests("black")
    for i in 0..3 {
      expect offer("sc{i}", "a/1 matte", "black") == "OK"
      expect revise("sc{i}", 1, "passes matte, hold a/1 1") == "OK 1"
      expect send("stage-{i}", "PULL sc{i}") == "WANT a/1 matte 1 {black}"
    }

    replies = simulate(only: [], () => {
      tasks.map_index(3, i => send_piece("stage-{i}", if i == 2 { "blank" } else { "black" }))
    })

    expect replies == ["OK 1 1", "OK 1 1", "DAMAGED {black}\nOK 1 0"]
    for i in 0..2 { expect get("sc{i}", "black") == "OK 5\nblack" }
    expect get("sc2", "black") == "ERR unknown"
  })
}

test "an answer that isn't a piece of an allowed size ends the pull" {
  with_server(() => {
    shoot("a/1", "key")
    expect revise("sc1", 1, "passes key, hold a/1 1") == "OK 1"
    _ = send("stage", "PULL sc1")
    expect ends_with_reply("stage", each("PIECE 0", "PIECE 8388609", "PULL sc1"), "ERR syntax")
    expect pull_all("stage-2") == "a/1-key-top, a/1-key-bottom, OK 1 1"
  })
}

// ## Publishing

test "a shot is published with its last piece, and not before" {
  with_server(() => {
    shoot("a/1 b/1", "key rim")
    expect revise("sc1", 1, "passes rim key, hold b/1 2, hold a/1 1, repeat 2 3 1") == "OK 5"
    var line = send("stage", "PULL sc1")
    while wanted_piece(line) is some(piece) {
      expect fetch("sc1", 1) == "ERR unknown"
      expect get("sc1", piece) == "ERR unknown"
      line = send_piece("stage", piece)
      expect get("sc1", piece) == "OK {piece.size}\n{piece}"
    }

    expect line == "OK 1 1"
    expect fetch("sc1", 1) == listing("b/1 b/1 a/1 b/1 a/1", "rim key")
  })
}

test "a take's missing pass is never borrowed from another take" {
  with_server(() => {
    shoot("a/1", "key rim")
    expect revise("sc1", 1, "passes key rim, hold a/1 1") == "OK 1"
    expect pull_all("stage").ends_with("OK 1 1")

    shoot("a/2", "key")
    expect revise("sc1", 2, "passes key rim, hold a/2 1") == "OK 1"
    expect pull_all("stage") == "a/2-key-top, a/2-key-bottom, OK 2 1"
    expect fetch("sc1", 2) == "ERR unknown"

    shoot("a/2", "rim")
    expect pull_all("stage") == "a/2-rim-top, a/2-rim-bottom, OK 2 2"
    expect fetch("sc1", 2) == listing("a/2", "key rim")
    expect fetch("sc1", 1) == listing("a/1", "key rim")
  })
}

test "a revision or an offer that needs no new pieces is published at once" {
  with_server(() => {
    shoot("a/1", "key")
    expect revise("sc1", 1, "passes key, hold a/1 1") == "OK 1"
    _ = pull_all("stage")
    expect revise("sc1", 2, "passes key, hold a/1 3") == "OK 3"
    expect fetch("sc1", 2) == listing("a/1 a/1 a/1", "key")

    expect revise("sc1", 3, "passes key, hold b/1 1") == "OK 1"
    expect offer("sc1", "b/1 key", "a/1-key-top", "stage") == "OK"
    expect fetch("sc1", 3) == "OK 1 key\nkey 0001 b/1 {digests("a/1-key-top")}"
  })
}

test "if a revision races the last piece, each publication follows its own revision" {
  with_server(() => {
    shoot("a/1 b/1", "key")
    expect revise("sc1", 1, "passes key, hold a/1 2") == "OK 2"
    _ = send("stage", "PULL sc1")
    _ = send_piece("stage", "a/1-key-top")
    (line, _) = simulate(
      only: [],
      () => tasks.all(
        () => send_piece("stage", "a/1-key-bottom"),
        () => revise("sc1", 2, "passes key, hold b/1 1, hold a/1 2"),
      ),
    )

    // Revision 1 is published only if the piece won.
    first = fetch("sc1", 1)
    expect first == listing("a/1 a/1", "key") or first == "ERR unknown"
    expect fetch("sc1", 2) == "ERR unknown"
    rest = if line == "OK 1 1" { pull_all("stage") } else { answer_all("stage", line).join(", ") }
    expect rest == "b/1-key-top, b/1-key-bottom, OK 2 2"
    expect fetch("sc1", 2) == listing("b/1 a/1 a/1", "key")
  })
}

test "a piece whose file has rotted, grown or gone isn't sent, until the file is put back" {
  with_server(() => {
    shoot("a/1", "key")
    expect revise("sc1", 1, "passes key, hold a/1 1") == "OK 1"
    _ = pull_all("stage")
    file = file_of("a/1-key-top")
    match each("rotted", "emptied", "grown", "gone") {
      "rotted" => scenarios.write_file(file, "a/1-key-tip")
      "emptied" => scenarios.write_file(file, "")
      "grown" => scenarios.write_file(file, List.filled(pieces.max_piece_size + 1, u8(0)))
      else => scenarios.remove_file(file)
    }

    expect get("sc1", "a/1-key-top") == "ERR damaged"
    scenarios.write_file(file, "a/1-key-top")
    expect get("sc1", "a/1-key-top") == "OK 11\na/1-key-top"
  })
}

// ## Progress

test "STATUS lists each picture that the sheet is waiting for, once" {
  with_server(() => {
    expect send("ann", "STATUS sc1") == "OK 0 0 0"
    shoot("a/1 c/1", "key rim")
    shoot("b/1", "rim")
    expect revise("sc1", 1, "passes key rim, hold a/1 2, hold b/1 2, repeat 1 4 1") == "OK 8"
    _ = send("stage", "PULL sc1")
    for piece in ["a/1-key-top", "a/1-key-bottom", "a/1-rim-top"] { _ = send_piece("stage", piece) }
    expect send("ann", "STATUS sc1") == "OK 1 0 3\na/1 rim 1/2\nb/1 key unoffered\nb/1 rim 0/2"
  })
}

test "WAIT is answered by a revision or a publication, however long that takes" {
  with_server(() => {
    expect send("comp", "WAIT sc1 0 0") == ""
    wait(1h, jumps: 10)
    expect revise("sc1", 1, "passes key, hold a/1 1") == "OK 1"
    expect receive("comp") == "OK 1 0\n"

    expect send("comp", "WAIT sc1 1 0") == ""
    shoot("a/1", "key")
    expect receive("comp") == ""
    _ = pull_all("stage")
    expect receive("comp") == "OK 1 1\n"

    // A client that has missed something hears at once.
    expect send("comp", "WAIT sc1 1 0") == "OK 1 1"
  })
}

test "a revision that races a WAIT isn't missed" {
  with_server(() => {
    replies = simulate(only: [], () => {
      tasks.all(
        () => send("comp", "WAIT sc1 0 0"),
        () => revise("sc1", 1, "passes key, hold a/1 1"),
      )
    })

    expect replies == ("OK 1 0", "OK 1")
  })
}

test "the next request ends a WAIT, and a shutdown doesn't wait for one" {
  with_server(() => {
    expect send("comp", "WAIT sc1 0 0") == ""
    expect say("comp", "SHOW sc1") == "OK 0 0\nERR unknown"

    expect send("comp", "WAIT sc1 0 0") == ""
    since = checkpoint()
    send_sigterm()
    expect since.exit_codes() == [0]
    expect checkpoint().at - since.at < 1000
  })
}

// ## Roles

test "a client has to sign in, and only the right role may write" {
  with_server(() => {
    sheet = "SHEET sc1 1\npasses key\nhold a/1 1\nEND"
    picture = "OFFER sc1 a/1 key {digests("x")}"
    reads = ["SHOW sc1", "STATUS sc1", "WAIT sc1 1 1", "FETCH sc1 1", "GET sc1 {digests("x")}"]
    for at, request in reads { expect ends_with_reply("reader-{at}", request, "ERR denied") }

    for at, request in [sheet, picture, "PULL sc1"] {
      expect ends_with_reply("stranger-{at}", request, "ERR denied")
      for name in ["comp-{at}", if at == 0 { "stage" } else { "ann-{at}" }] {
        sign_in(name)
        expect ends_with_reply(name, request, "ERR denied")
      }
    }

    expect ends_with_reply("guesser", "AUTH stage-secret-tokem\n{picture}", "ERR denied")
    expect say("honest", "AUTH compositor-secret-token\nSTATUS sc1") == "OK compositor\nOK 0 0 0"
    expect offer("sc1", "a/1 key", "y") == "OK"
  })
}

test "a silent client is closed after 30 seconds, unless it has signed in" {
  with_server(() => {
    sign_in("comp")
    expect not write_bytes("stranger", "", 29s).is_closed()
    reply = write_bytes("stranger", "", 2s)
    expect reply.bytes().is_empty() and reply.is_closed()
    expect say("comp", "STATUS walk") == "OK 0 0 0"
  })
}

test "signing in again gives up the earlier role" {
  with_server(() => {
    sign_in("ann")
    expect say("ann", "AUTH compositor-secret-token") == "OK compositor"
    expect ends_with_reply("ann", "SHEET sc1 1\npasses key\nhold a/1 1\nEND", "ERR denied")
  })
}

test "a token is never logged or saved, even if it's mistyped or in a bad request" {
  with_server(() => {
    since = checkpoint()
    expect revise("sc1", 1, "passes key, hold a/1 1  # on ones") == "OK 1"
    expect ends_with_reply("typo", "AUTH stage-secret-tokem", "ERR denied")
    expect ends_with_reply("extra", "AUTH stage-secret-token please", "ERR syntax")
    expect since.places_reached("secret-toke").is_empty()
    expect scenarios.count_writes_containing("secret-toke") == 0
    expect scenarios.count_writes_containing("on ones") > 0  // The search does find what's saved.
  })
}

test "the server doesn't start with a token whose role is unknown" {
  with_server(() => {
    send_sigterm()
    since = checkpoint()
    start(["TOKENS=director:director-secret-token"])
    expect since.exit_codes() == [2]
  })
}

// ## Failures

// This runs many times, each with a different crash, power cut or disk fault inside `simulate`.
test "whatever fails, a shot is whole or unpublished, and a confirmed piece isn't requested again" {
  with_server(() => {
    shoot("a/1", "key")
    expect revise("sc1", 1, "passes key, hold a/1 2") == "OK 2"
    want = send("stage", "PULL sc1")
    transcript = simulate(() => answer_all("stage", want))
    close("stage")
    wait(10s)  // A pull that was cut off keeps the shot until a slow disk has saved its piece.

    fetched = fetch("sc1", 1)
    rest = pull_all("stage-2")
    expect fetched == if rest == "OK 1 1" { listing("a/1 a/1", "key") } else { "ERR unknown" }

    // The server confirms a piece by going on to the next one, or by ending the pull.
    if transcript.has("a/1-key-bottom") { expect not rest.contains("a/1-key-top") }
    if transcript.has("OK 1 1") { expect rest == "OK 1 1" }

    restart(power_loss)
    expect send("comp-2", "FETCH sc1 1") == listing("a/1 a/1", "key")
    for piece in picture_of("a/1", "key").words() {
      expect send("comp-2", "GET sc1 {digests(piece)}") == "OK {piece.size}\n{piece}"
    }
  })
}

test "whatever fails, a revision and its publication are saved together or not at all" {
  with_server(() => {
    shoot("a/1", "key")
    expect revise("sc1", 1, "passes key, hold a/1 1") == "OK 1"
    _ = pull_all("stage")
    reply = simulate(() => revise("sc1", 2, "passes key, hold a/1 2"))

    seen = status("sc1")
    expect seen == "OK 2 2 0" or (seen == "OK 1 1 0" and reply != "OK 2")
    expect revise("sc1", 2, "passes key, hold a/1 2", "ann-2") == "OK 2"
    expect fetch("sc1", 2) == listing("a/1 a/1", "key")
  })
}

test "whatever fails, an offer and the publication that it completes are saved together" {
  with_server(() => {
    shoot("a/1", "key")
    expect revise("sc1", 1, "passes key, hold a/1 1, hold b/1 1") == "OK 2"
    expect pull_all("stage").ends_with("OK 1 0")
    reply = simulate(() => offer("sc1", "b/1 key", "a/1-key-top"))

    seen = status("sc1")
    expect seen == "OK 1 1 0" or (seen == "OK 1 0 1\nb/1 key unoffered" and reply != "OK")
    expect offer("sc1", "b/1 key", "a/1-key-top", "camera-2") == "OK"
    expect status("sc1") == "OK 1 1 0"
  })
}

test "a full disk ends a pull, and the next one carries on" {
  with_server(() => {
    shoot("a/1", "key")
    expect revise("sc1", 1, "passes key, hold a/1 1") == "OK 1"
    _ = send("stage", "PULL sc1")
    _ = send_piece("stage", "a/1-key-top")
    scenarios.set_disk_fault(:full)
    expect send_piece("stage", "a/1-key-bottom") == "ERR down"
    expect status("sc1") == "OK 1 0 1\na/1 key 1/2"
    scenarios.set_disk_fault(:ok)
    expect pull_all("stage-2") == "a/1-key-bottom, OK 1 1"
  })
}
