// Scenes of pinning and pruning. Each begins with three published revisions of the shot `walk`: 1
// shows a/1 and b/1, 2 shows b/1, and 3 shows c/1. Each picture is one piece.
import tasks
import server/scenarios { power_loss, write_bytes }
import ./helpers {
  a, b, c, digests, fetch, file_of, get, history, offer, offer_pieces, prune, pull_pieces, race,
  receive, restart, revise, say, send, send_piece, sign_in, status, usual_sheet, want, with_server,
}

with scenarios

fn with_three_publications(scenario: fn()) {
  with_server(() => {
    offer_pieces("walk", [a, b, c])
    expect revise("walk", 1, usual_sheet) == "OK 3"
    expect pull_pieces("walk", [a, b]) == "OK 1 1"
    expect revise("walk", 2, "passes key, hold b/1 4") == "OK 4"
    expect revise("walk", 3, "passes key, hold c/1 5") == "OK 5"
    expect pull_pieces("walk", [c]) == "OK 3 3"
    scenario()
  })
}

// ## Pins

test "a pin is one mark, whoever set it, and it survives a restart" {
  with_three_publications(() => {
    expect history("walk") == "OK 3\n1 3\n2 4\n3 5"
    for compositor in ["comp", "comp-2"] { expect send(compositor, "PIN walk 2") == "OK" }
    restart(power_loss)
    for role in ["ann", "stage", "comp"] {
      expect send(role, "HISTORY walk") == "OK 3\n1 3\n2 4 pinned\n3 5"
    }

    for _ in 0..2 {
      expect send("comp-3", "UNPIN walk 2") == "OK"
      expect history("walk") == "OK 3\n1 3\n2 4\n3 5"
    }
  })
}

test "only a revision that can be fetched is listed, pinned or unpinned" {
  with_three_publications(() => {
    expect revise("walk", 4, "passes key, hold d/1 1") == "OK 1"
    for request in ["PIN walk 0", "PIN walk 4", "UNPIN walk 4", "PIN none 1", "UNPIN none 1"] {
      expect send("comp", request) == "ERR unknown"
    }

    expect history("walk") == "OK 3\n1 3\n2 4\n3 5"
    expect history("none") == "OK 0"
  })
}

test "only a compositor may pin or unpin" {
  with_three_publications(() => {
    expect send("comp", "PIN walk 3") == "OK"
    for at, request in ["PIN walk 2", "UNPIN walk 3"] {
      for role in ["ann", "stage"] { expect send("{role}-{at}", request) == "ERR denied" }
      expect say("stranger-{at}", request) == "ERR denied"
    }

    expect say("stranger", "HISTORY walk") == "ERR denied"
    expect history("walk") == "OK 3\n1 3\n2 4\n3 5 pinned"
  })
}

// ## Retiring

test "only an animator who names the current revision may prune" {
  with_three_publications(() => {
    for revision in [0, 2, 4] { expect prune("walk", revision) == "ERR stale" }
    offer_pieces("run", [a, b, c])
    for shot in ["none", "run"] { expect prune(shot, 0) == "ERR unknown" }
    for role in ["comp-2", "stage-2"] { expect send(role, "PRUNE walk 3") == "ERR denied" }
    expect say("stranger", "PRUNE walk 3") == "ERR denied"
    expect history("walk") == "OK 3\n1 3\n2 4\n3 5"
  })
}

test "a prune retires all but the latest, for good" {
  with_three_publications(() => {
    expect prune("walk", 3) == "OK 2 2 210"
    expect files() == "C"
    if each(false, true) { restart(power_loss) }
    expect history("walk") == "OK 1\n3 5"
    expect status("walk") == "OK 3 3 0"
    expect prune("walk", 3) == "OK 0 0 0"
    expect fetch("walk", 1) == "ERR unknown"
    expect get("walk", a) == "ERR unknown"
    expect send("comp", "PIN walk 1") == "ERR unknown"
  })
}

test "a pinned revision is kept, until the first prune after it's unpinned" {
  with_three_publications(() => {
    listing = fetch("walk", 2)
    for _ in 0..2 { expect send("comp", "PIN walk 2") == "OK" }
    restart(power_loss)
    expect prune("walk", 3) == "OK 1 1 10"
    expect get("walk", b) == "OK 200\n{b}"
    expect history("walk") == "OK 2\n2 4 pinned\n3 5"
    expect fetch("walk", 2) == listing
    expect send("comp", "UNPIN walk 2") == "OK"
    if each(false, true) { restart(power_loss) }
    expect fetch("walk", 2) == listing
    expect prune("walk", 3) == "OK 1 1 200"
    expect history("walk") == "OK 1\n3 5"
  })
}

test "a prune doesn't wake a WAIT" {
  with_three_publications(() => {
    expect send("comp", "WAIT walk 3 3") == ""
    expect prune("walk", 3) == "OK 2 2 210"
    expect receive("comp") == ""
    expect revise("walk", 4, "passes key, hold c/1 1") == "OK 1"
    expect receive("comp") == "OK 4 4\n"
  })
}

test "a FETCH that has begun is sent whole, though its revision is retired" {
  with_three_publications(() => {
    expect revise("walk", 4, "passes key, hold a/1 2000") == "OK 2000"
    listing = fetch("walk", 4)
    expect revise("walk", 5, "passes key, hold c/1 1") == "OK 1"
    begun = write_bytes("comp", "FETCH walk 4\n", 0s).bytes().utf8_lossy()
    scenarios.wait(1s)  // The reply is too long to be sent while nobody reads it.
    expect prune("walk", 5) == "OK 4 2 210"
    expect begun.size < listing.size and begun + receive("comp") == "{listing}\n"
    expect fetch("walk", 4) == "ERR unknown"
  })
}

// ## Dropping

test "offers outlast a prune, and a dropped piece is asked for if a later sheet uses it" {
  with_three_publications(() => {
    expect prune("walk", 3) == "OK 2 2 210"
    expect offer("walk", "a/1 key", b) == "ERR conflict"
    expect revise("walk", 4, usual_sheet) == "OK 3"
    expect status("walk") == "OK 4 3 2\na/1 key 0/1\nb/1 key 0/1"
    expect pull_pieces("walk", [a, b]) == "OK 4 4"
    expect fetch("walk", 1) == "ERR unknown"
  })
}

test "a sheet that isn't whole keeps its pieces, and so does the latest publication" {
  with_three_publications(() => {
    listing = fetch("walk", 3)
    expect revise("walk", 4, "passes key, hold a/1 1, hold d/1 1") == "OK 2"
    expect status("walk") == "OK 4 3 1\nd/1 key unoffered"
    expect prune("walk", 4) == "OK 2 1 200"
    expect status("walk") == "OK 4 3 1\nd/1 key unoffered"
    expect fetch("walk", 3) == listing
    for piece in [a, c] { expect get("walk", piece) == "OK {piece.size}\n{piece}" }
  })
}

test "a pull carries on, and the piece that's on its way is kept until the next prune" {
  with_three_publications(() => {
    expect prune("walk", 3) == "OK 2 2 210"
    expect revise("walk", 4, "passes key, hold a/1 1") == "OK 1"
    expect send("stage", "PULL walk") == want(a)
    expect revise("walk", 5, "passes key, hold b/1 1") == "OK 1"
    expect prune("walk", 5) == "OK 0 0 0"
    expect send_piece("stage", a) == want(b)
    expect send_piece("stage", b) == "OK 5 5"
    restart(power_loss)
    expect get("walk", a) == "OK 10\n{a}"
    expect prune("walk", 5) == "OK 1 2 3010"
  })
}

test "a GET that races a prune gives the bytes or ERR unknown, and doesn't undo the drop" {
  with_three_publications(() => {
    // A is lost, and its file is back, so a GET has something to record.
    scenarios.remove_file(file_of(a))
    expect get("walk", a) == "ERR damaged"
    scenarios.write_file(file_of(a), a)
    asked = [a, a, b, b]
    for i in 0..asked.size { sign_in("comp-{i}") }
    scenarios.set_disk_fault(:slow(10ms))
    delay = each(0ms, 5ms, 15ms, 25ms)
    (pruned, replies) = simulate(only: [], () => {
      tasks.all(
        () => say("ann", "PRUNE walk 3"),
        () => tasks.map_index(asked.size, i => {
          _ = tasks.sleep(delay)
          say("comp-{i}", "GET walk {digests(asked[i])}")
        }),
      )
    })

    expect pruned == "OK 2 2 210"
    for i, piece in asked {
      expect replies[i] == "OK {piece.size}\n{piece}" or replies[i] == "ERR unknown"
      expect get("walk", piece) == "ERR unknown"
    }
  })
}

// ## Files

// Returns the first letter of each piece that has a file.
fn files() -> Text {
  kept = [a, b, c].filter(piece => scenarios.read_file(file_of(piece)) is not none)
  kept.map(piece => copy piece[..1]).join("")
}

// Starts the shot `run`, whose sheet needs just A.
fn start_run() {
  offer_pieces("run", [a, b, c])
  expect revise("run", 1, "passes key, hold a/1 1") == "OK 1"
}

test "a shared file stays until the last shot drops it" {
  with_three_publications(() => {
    start_run()
    expect pull_pieces("run", [a]) == "OK 1 1"
    expect prune("walk", 3) == "OK 2 2 200"
    expect get("walk", a) == "ERR unknown"
    expect get("run", a) == "OK 10\n{a}"
    expect revise("run", 2, "passes key, hold c/1 1") == "OK 1"
    expect pull_pieces("run", [c]) == "OK 2 2"
    expect prune("run", 2) == "OK 1 1 10"
    expect files() == "C"
  })
}

test "a file stays if another shot has its piece as a lost one" {
  with_three_publications(() => {
    start_run()
    expect pull_pieces("run", [a]) == "OK 1 1"
    scenarios.write_file(file_of(a), "rotten")
    expect get("run", a) == "ERR damaged"
    expect prune("walk", 3) == "OK 2 2 200"
    expect files() == "AC"
  })
}

test "a lost piece is dropped, and files that aren't the server's stay" {
  with_three_publications(() => {
    scenarios.remove_file(file_of(a))
    expect get("walk", a) == "ERR damaged"
    mine: List<Text> = ["data/pieces/notes.txt", file_of("mine")]
    for path in mine { scenarios.write_file(path, "mine") }
    expect prune("walk", 3) == "OK 2 2 200"
    expect get("walk", a) == "ERR unknown"
    restart(power_loss)
    for path in mine { expect scenarios.read_file(path) == "mine" }
  })
}

test "a file that can't be removed holds up no other, and goes once it can" {
  with_three_publications(() => {
    scenarios.remove_file(file_of(a))
    scenarios.write_file("{file_of(a)}/in-the-way", "")
    expect prune("walk", 3) == "ERR down"
    expect files() == "C" and history("walk") == "OK 1\n3 5"
    restart(power_loss)
    expect get("walk", a) == "ERR unknown"
    scenarios.remove_file("{file_of(a)}/in-the-way")
    scenarios.main_host().edit_disk(disk => _ = disk.folders.swap_remove(file_of(a)))
    scenarios.write_file(file_of(a), a)
    expect send("ann", "PRUNE walk 3 DRY") == "OK 0 0 10"
    if each(false, true) { restart(power_loss) } else { expect prune("walk", 3) == "OK 0 0 10" }
    expect files() == "C"
  })
}

// ## Races and failures

// Runs `other` a little before or after a prune of `walk` begins.
fn race_prune(other: concurrent fn() -> Text) -> (Text, Text) {
  race(each(-15ms, -5ms, 0ms, 5ms, 15ms, 25ms), () => say("ann", "PRUNE walk 3"), other)
}

test "a piece that arrives for another shot during a prune keeps its file" {
  with_three_publications(() => {
    start_run()
    expect send("stage", "PULL run") == want(a)
    (pruned, line) = race_prune(() => send_piece("stage", a))
    expect line == "OK 1 1" and (pruned == "OK 2 2 200" or pruned == "OK 2 2 210")
    expect get("run", a) == "OK 10\n{a}"
  })
}

test "a GET that waits its turn while the file is removed doesn't call the piece damaged" {
  with_three_publications(() => {
    // With nothing to retire, the prune goes straight on to the files.
    start_run()
    expect revise("run", 2, "passes key, hold b/1 1, hold d/1 1") == "OK 2"
    expect pull_pieces("run", [b]) == "OK 2 0"
    expect revise("run", 3, "passes key, hold d/1 1") == "OK 1"
    expect prune("walk", 3) == "OK 2 2 10"
    scenarios.remove_file(file_of(b))
    expect get("run", b) == "ERR damaged"
    scenarios.write_file(file_of(b), b)
    for i in 0..4 { sign_in("comp-{i}") }
    scenarios.set_disk_fault(:slow(10ms))
    delay = each(5ms, 15ms)
    (pruned, replies) = simulate(only: [], () => {
      tasks.all(
        () => say("ann", "PRUNE run 3"),
        () => tasks.map_index(4, i => {
          _ = tasks.sleep(delay)
          say("comp-{i}", "GET run {digests(b)}")
        }),
      )
    })

    expect pruned == "OK 0 1 200"
    expect replies.all(reply => reply == "OK 200\n{b}" or reply == "ERR unknown")
  })
}

test "a pin that races a prune either keeps its revision whole, or is refused" {
  with_three_publications(() => {
    sign_in("comp")
    replies = race_prune(() => say("comp", "PIN walk 2"))
    if replies == ("OK 1 1 10", "OK") {
      expect history("walk") == "OK 2\n2 4 pinned\n3 5" and get("walk", b) == "OK 200\n{b}"
    } else {
      expect replies == ("OK 2 2 210", "ERR unknown") and files() == "C"
    }
  })
}

test "a revision that races a prune either keeps its pieces, or waits for them" {
  with_three_publications(() => {
    sign_in("ann-2")
    request = "SHEET walk 4\npasses key\nhold a/1 2\nhold b/1 1\nEND"
    replies = race_prune(() => say("ann-2", request))
    if replies == ("ERR stale", "OK 3") {
      expect status("walk") == "OK 4 4 0"
    } else {
      expect replies == ("OK 2 2 210", "OK 3") and pull_pieces("walk", [a, b]) == "OK 4 4"
    }

    for piece in [a, b] { expect get("walk", piece) == "OK {piece.size}\n{piece}" }
  })
}

test "when two shots drop a shared piece at once, its file goes, and is counted once" {
  with_three_publications(() => {
    start_run()
    expect pull_pieces("run", [a]) == "OK 1 1"
    expect revise("run", 2, "passes key, hold c/1 1") == "OK 1"
    expect pull_pieces("run", [c]) == "OK 2 2"
    sign_in("ann-2")
    replies = race_prune(() => say("ann-2", "PRUNE run 2"))
    expect replies == ("OK 2 2 210", "OK 1 1 0") or replies == ("OK 2 2 200", "OK 1 1 10")
    expect files() == "C"
  })
}

test "whatever fails, a prune happens wholly or not at all" {
  with_three_publications(() => {
    reply = simulate(() => prune("walk", 3))
    scenarios.wait(10s)
    if files() != "ABC" { expect send("comp-2", "HISTORY walk") == "OK 1\n3 5" }
    if reply.starts_with("OK") { expect reply == "OK 2 2 210" and files() == "C" }
    restart(power_loss)
    if history("walk") == "OK 1\n3 5" {
      expect files() == "C"
      for piece in [a, b] { expect get("walk", piece) == "ERR unknown" }
    } else {
      expect history("walk") == "OK 3\n1 3\n2 4\n3 5" and not reply.starts_with("OK")
      expect send("comp", "PIN walk 2") == "OK"
      expect prune("walk", 3) == "OK 1 1 10"
      expect get("walk", b) == "OK 200\n{b}"
    }
  })
}

test "whatever fails, a prune leaves the file of a piece that another shot has just been sent" {
  with_three_publications(() => {
    start_run()
    expect send("stage", "PULL run") == want(a)
    _ = simulate(() => tasks.all(() => say("ann", "PRUNE walk 3"), () => send_piece("stage", a)))
    scenarios.wait(10s)
    restart(power_loss)
    if fetch("run", 1) != "ERR unknown" { expect get("run", a) == "OK 10\n{a}" }
  })
}

test "a prune that can't be saved removes no file" {
  with_three_publications(() => {
    scenarios.set_disk_fault(each(:error, :error_after(1)))
    expect prune("walk", 3) == "ERR down"
    expect files() == "ABC"
  })
}

test "a small prune works on a full disk" {
  with_three_publications(() => {
    scenarios.main_host().edit_disk(disk => disk.free_bytes = 0)
    expect revise("walk", 4, "passes key, hold c/1 999") == "ERR down"
    expect send("comp", "PIN walk 2") == "OK"
    expect send("ann-2", "PRUNE walk 3") == "OK 1 1 10"
  })
}

// ## Dry runs

test "a dry run gives the reply that a prune would, and changes nothing" {
  with_three_publications(() => {
    rows = scenarios.stored_rows()
    expect send("ann", "PRUNE walk 2 DRY") == "ERR stale"
    expect send("ann", "PRUNE none 0 DRY") == "ERR unknown"
    expect send("ann", "PRUNE walk 3 DRY") == "OK 2 2 210"
    expect send("comp-2", "PRUNE walk 3 DRY") == "ERR denied"
    expect send("ann-2", "PRUNE walk 3 {each("dry", "DRY RUN")}") == "ERR syntax"
    expect files() == "ABC" and history("walk") == "OK 3\n1 3\n2 4\n3 5"
    expect scenarios.stored_rows() == rows
    expect prune("walk", 3) == "OK 2 2 210"
  })
}
