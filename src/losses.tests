// Scenes in which a piece's file is lost. Each begins with the usual shot, `walk`, published.
import tasks
import server/scenarios { power_loss, send_sigterm, write_bytes, write_file }
import ./helpers {
  digests, ends_with_reply, fetch, file_of, get, offer_pieces, prune, publish_usual_shot,
  pull_pieces, receive, remove_pieces_folder, restart, revise, say, send, send_piece, sign_in,
  status, usual_sheet, want, with_usual_shot,
}

with scenarios

fn remove(piece: Str) { scenarios.remove_file(file_of(piece)) }

fn restore(piece: Str) { write_file(file_of(piece), piece) }

test "a piece that GET finds missing is listed, and the stage is asked for it once" {
  with_usual_shot(() => {
    listing = fetch("walk", 1)
    remove("A")
    expect get("walk", "A") == "ERR damaged"
    expect status("walk") == "OK 1 1 1\na/1 key 0/1"
    expect fetch("walk", 1) == listing
    expect send("stage", "PULL walk") == want("A")
    expect send_piece("stage", "A") == "OK 1 1"
    expect get("walk", "A") == "OK 1\nA"
    expect status("walk") == "OK 1 1 0"
    expect send("stage", "PULL walk") == "OK 1 1"
  })
}

test "a changed piece stays lost across a restart, and a new revision waits for it" {
  with_usual_shot(() => {
    write_file(file_of("A"), "a")
    expect get("walk", "A") == "ERR damaged"
    if each(true, false) { restart(send_sigterm) } else { restart(power_loss) }
    expect revise("walk", 2, usual_sheet) == "OK 3"
    expect status("walk") == "OK 2 1 1\na/1 key 0/1"
    expect fetch("walk", 2) == "ERR unknown"
    expect send("stage", "PULL walk") == want("A")
    expect say("stage", "SKIP") == "OK 2 1"
    expect send("stage", "PULL walk") == want("A")
    expect send_piece("stage", "A") == "OK 2 2"
  })
}

test "starting finds missing files, and once they're put back a pull needn't ask for them" {
  with_usual_shot(() => {
    restart(() => {
      send_sigterm()
      for piece in ["A", "B"] { remove(piece) }
    })

    expect status("walk") == "OK 1 1 2\na/1 key 0/1\nb/1 key 0/1"
    expect revise("walk", 2, usual_sheet) == "OK 3"
    expect send("comp", "WAIT walk 2 1") == ""
    for piece in ["A", "B"] { restore(piece) }
    expect send("stage", "PULL walk") == "OK 2 2"
    expect receive("comp") == "OK 2 2\n"
  })
}

test "if the whole folder is removed, a pull mends the shot with no restart" {
  with_usual_shot(() => {
    remove_pieces_folder()
    for piece in ["A", "B"] { expect get("walk", piece) == "ERR damaged" }
    expect send("stage", "PULL walk") == want("A")
    expect send_piece("stage", "A") == want("B")
    expect send_piece("stage", "B") == "OK 1 1"
    restart(power_loss)
    for piece in ["A", "B"] { expect get("walk", piece) == "OK 1\n{piece}" }
  })
}

test "a lost piece is asked for only while the sheet uses it" {
  with_usual_shot(() => {
    remove("A")
    expect get("walk", "A") == "ERR damaged"
    expect revise("walk", 2, "passes key, hold b/1 1") == "OK 1"
    expect status("walk") == "OK 2 2 0"
    expect send("stage", "PULL walk") == "OK 2 2"
    expect get("walk", "A") == "ERR damaged"
    expect revise("walk", 3, usual_sheet) == "OK 3"
    expect send("stage", "PULL walk") == want("A")
    expect send_piece("stage", "A") == "OK 3 3"
  })
}

test "a shared piece is lost, and comes back, for one shot at a time" {
  with_usual_shot(() => {
    publish_usual_shot("run")
    remove("A")
    expect get("walk", "A") == "ERR damaged"
    expect status("run") == "OK 1 1 0"
    expect get("run", "A") == "ERR damaged"
    expect status("run") == "OK 1 1 1\na/1 key 0/1"
    expect send("stage", "PULL walk") == want("A")
    expect send_piece("stage", "A") == "OK 1 1"
    expect get("run", "A") == "OK 1\nA"
    expect status("run") == "OK 1 1 0"
  })
}

test "a loss doesn't wake a WAIT, but a GET that brings the last piece back does" {
  with_usual_shot(() => {
    expect send("ann-2", "WAIT walk 1 1") == ""
    remove("A")
    expect get("walk", "A") == "ERR damaged"
    expect receive("ann-2") == ""
    expect revise("walk", 2, usual_sheet) == "OK 3"
    expect receive("ann-2") == "OK 2 1\n"
    expect send("ann-2", "WAIT walk 2 1") == ""
    restore("A")
    expect get("walk", "A") == "OK 1\nA"
    expect receive("ann-2") == "OK 2 2\n"
  })
}

test "a file that's there but can't be read isn't a loss" {
  with_usual_shot(() => {
    remove("A")
    scenarios.main_host().edit_disk(disk => disk.folders[file_of("A")] = true)
    since = scenarios.checkpoint()
    sign_in("comp-2")
    expect ends_with_reply("comp-2", "GET walk {digests("A")}", "ERR down")
    expect since.was_logged(file_of("A"))
    expect status("walk") == "OK 1 1 0"
    expect send("stage", "PULL walk") == "OK 1 1"
    scenarios.main_host().edit_disk(disk => _ = disk.folders.swap_remove(file_of("A")))
    restore("A")
    expect get("walk", "A") == "OK 1\nA"
  })
}

test "with the whole folder removed, a prune drops what it would have, and frees nothing" {
  with_usual_shot(() => {
    expect revise("walk", 2, "passes key, hold b/1 1") == "OK 1"
    remove_pieces_folder()
    expect send("ann", "PRUNE walk 2 DRY") == "OK 1 1 0"
    expect prune("walk", 2) == "OK 1 1 0"
    expect get("walk", "A") == "ERR unknown"
    expect get("walk", "B") == "ERR damaged"
    expect pull_pieces("walk", ["B"]) == "OK 2 2"
  })
}

test "if the data folder is removed, it isn't made again, and no piece is confirmed" {
  with_usual_shot(() => {
    expect revise("run", 1, "passes key, hold a/1 1") == "OK 1"
    offer_pieces("run", ["A"])
    expect send("stage", "PULL run") == want("A")
    scenarios.main_host().edit_disk(disk => {
      disk.files.retain((path, _) => not path.starts_with("data/"))
      disk.folders.retain((path, _) => not path.starts_with("data"))
    })

    reply = write_bytes("stage", "PIECE 1\nA", 10s)
    expect reply.bytes() == "ERR down\n" and reply.is_closed()
    scenarios.main_host().edit_disk(disk => {
      expect not (disk.files.keys() + disk.folders.keys()).any(path => path.starts_with("data"))
    })
  })
}

// ## Races and failures

test "when compositors ask for a piece while it's being mended, it stays mended" {
  with_usual_shot(() => {
    write_file(file_of("A"), "a")
    expect get("walk", "A") == "ERR damaged"
    expect send("stage", "PULL walk") == want("A")
    for i in 0..3 { sign_in("comp-{i}") }
    (line, replies) = simulate(
      only: [],
      () => tasks.all(
        () => send_piece("stage", "A"),
        () => tasks.map_index(3, i => say("comp-{i}", "GET walk {digests("A")}")),
      ),
    )

    expect line == "OK 1 1"
    expect replies.all(reply => reply == "ERR damaged" or reply == "OK 1\nA")
    expect status("walk") == "OK 1 1 0"
  })
}

test "a file that's found missing while its arrival is being saved is still lost afterwards" {
  with_usual_shot(() => {
    remove("A")
    expect get("walk", "A") == "ERR damaged"
    expect send("stage", "PULL walk") == want("A")
    scenarios.set_disk_fault(:slow(700ms))
    _ = write_bytes("stage", "PIECE 1\nA", 100ms)
    scenarios.wait_for(5s, () => scenarios.read_file(file_of("A")) is not none)
    remove("A")
    expect get("walk", "A") == "ERR damaged"
    scenarios.wait(10s)
    expect status("walk") == "OK 1 1 1\na/1 key 0/1"
  })
}

test "whatever fails, a piece that GET has called damaged holds up the next revision" {
  with_usual_shot(() => {
    write_file(file_of("A"), "a")
    reply = simulate(() => get("walk", "A"))
    expect not reply.starts_with("OK")
    expect revise("walk", 2, usual_sheet, "ann-2") == "OK 3"
    seen = send("comp-2", "STATUS walk")
    expect seen == "OK 2 1 1\na/1 key 0/1" or (seen == "OK 2 2 0" and reply != "ERR damaged")
  })
}

test "when shots are mended at once after the folder is removed, each piece is saved" {
  with_usual_shot(() => {
    publish_usual_shot("run")
    remove_pieces_folder()
    lost = [("walk", "A"), ("run", "B")]
    for (shot, piece) in lost {
      expect get(shot, piece) == "ERR damaged"
      expect send("stage-{shot}", "PULL {shot}") == want(piece)
    }

    replies = simulate(only: [], () => {
      tasks.map(lost, ((shot, piece)) => send_piece("stage-{shot}", piece))
    })

    expect replies == ["OK 1 1", "OK 1 1"]
    for (shot, piece) in lost { expect get(shot, piece) == "OK 1\n{piece}" }
  })
}

test "whatever fails while the folder is made again, a confirmed piece lasts" {
  with_usual_shot(() => {
    remove_pieces_folder()
    for piece in ["A", "B"] { expect get("walk", piece) == "ERR damaged" }
    expect send("stage", "PULL walk") == want("A")
    reply = simulate(() => send_piece("stage", "A"))
    restart(power_loss)
    line = send("stage", "PULL walk")
    expect line == want("B") or (line == want("A") and reply != want("B"))
  })
}

test "with a full disk, a restored piece is sent, and a loss that can't be saved is ERR down" {
  with_usual_shot(() => {
    remove("A")
    expect get("walk", "A") == "ERR damaged"
    restore("A")
    remove("B")
    scenarios.set_disk_fault(:full)
    expect get("walk", "A") == "OK 1\nA"
    expect get("walk", "B") == "ERR down"
  })
}
