#!/usr/bin/env python3
"""Tests what the example client's `upload` offers and sends, and how it and `withdraw` deal with conflicts."""
from concurrent.futures import ThreadPoolExecutor
from itertools import product
from pathlib import Path

from client_harness import (
    USUAL_FILES, USUAL_SHEET, check, fetch, folder_of, problems_in, run, run_tests, sized, submit, upload,
    upload_with_problems, watched,
)
from harness import PIECE_SIZE, connect, digest_of, revise


def test_same_bytes_under_another_name():
    upload("matte", {"a/1/matte.raw": "black"})
    submit("matte", "passes matte\nhold a/1 1\nhold b/1 1\n")
    check(upload("matte", {"b/1/matte.raw": "black"}), "sent 1 pieces: revision 1, published 1")


def test_every_piece_that_the_folder_has_is_sent():
    """The sheet's picture has a full piece and a short one. The folder has them in other pictures."""
    full, short = "x" * PIECE_SIZE, "y"
    for at, (others, sent) in enumerate([
        ([full + short], 2),
        ([short, full + "z"], 2),
        (["z" * PIECE_SIZE + short], 1),
        (["z"], 0),
    ]):
        upload(f"parts{at}", {"a/1/key.raw": full + short})
        submit(f"parts{at}", "passes key\nhold a/1 1\n")
        files = {f"b/{number}/rim.raw": content for number, content in enumerate(others)}
        check(upload(f"parts{at}", files), f"sent {sent} pieces: revision 1, published {int(sent == 2)}")


def test_full_shot_is_still_pulled():
    def offer_pass(lighting):
        stage = connect("stage")
        for pose in range(625):
            count = 63 if (lighting, pose) == (0, 0) else 64
            stage.ask(f"OFFER full p{pose}/1 {lighting} {' '.join([digest_of(b'')] * count)}")

    with ThreadPoolExecutor(25) as pool:
        list(pool.map(offer_pass, range(25)))
    submit("full", "passes key\nhold a/1 1\n")
    found = upload_with_problems("full", folder_of({"a/1/key.raw": "last", "b/1/key.raw": "too many"}))
    check(found, ("sent 1 pieces: revision 1, published 1", {"b/1/key.raw": "ERR full"}))


def test_file_that_goes_bad_after_its_offer():
    for shot, spoil in [("gone", Path.unlink), ("emptied", sized(0))]:
        submit(shot, "passes key\nhold a/1 1\nhold b/1 1\n")
        folder = folder_of({"a/1/key.raw": "a", "b/1/key.raw": "b"})

        def watch(request):
            if request[0] == "PULL":
                spoil(Path(folder, "a/1/key.raw"))

        done = watched("stage", "upload", shot, folder, watch=watch)
        check((done.returncode, done.stdout), (1, "sent 1 pieces: revision 1, published 0\n"))
        assert "a/1/key.raw" in done.stderr


def test_file_that_changes_after_its_offer():
    submit("walk", USUAL_SHEET)
    folder = folder_of(USUAL_FILES)

    def watch(request):
        if request[0] == "PULL":
            Path(folder, "a/1/key.txt").write_text("X")

    done = watched("stage", "upload", "walk", folder, watch=watch)
    check(done.stderr, f"piece {digest_of(b'A')} was damaged, so upload again\n")
    check((done.returncode, done.stdout), (0, "sent 2 pieces: revision 1, published 0\n"))
    check(run("stage", "status", "walk"), "revision 1, published 0\na/1 key 0/1")
    check(upload("walk", USUAL_FILES), "sent 1 pieces: revision 1, published 1")


def test_picture_offered_while_it_was_being_written():
    check(upload("jump", {"a/1/key.txt": "hal"}), "sent 0 pieces: revision 0, published 0")
    bad = {"a/1/key.txt": "half", "a/1/rim.txt": "1", "b/1/key.txt": "", "b/2/key copy.txt": "2", "b/notes/key.txt": "3"}
    submit("jump", "passes key\nhold a/2 2\n")
    line, problems = upload_with_problems("jump", folder_of({**bad, "a/2/key.txt": "retake"}))
    check((line, set(problems)), ("sent 1 pieces: revision 1, published 1", set(bad)))
    check(problems["a/1/key.txt"], "ERR conflict")
    revise("jump", 2, ["rim"], ["hold a/1 1"])
    check(run("stage", "status", "jump"), "revision 2, published 1\na/1 rim unoffered")


def test_half_written_picture_is_withdrawn():
    check(upload("leap", {"a/1/key.txt": "hal"}), "sent 0 pieces: revision 0, published 0")
    finished = {"a/1/key.txt": "half"}
    for _ in range(2):
        check(upload_with_problems("leap", folder_of(finished))[1], {"a/1/key.txt": "ERR conflict"})
    check(run("stage", "withdraw", "leap", "a/1"), "withdrew 1 passes")
    check(run("stage", "withdraw", "leap", "a/1"), "withdrew 0 passes")
    submit("leap", "passes key\nhold a/1 2\n")
    check(upload("leap", finished), "sent 1 pieces: revision 1, published 1")
    check(run("stage", "withdraw", "leap", "a/1"), "failed: client.py: ERR published")
    check(fetch("leap"), {"key/0001.raw": "half", "key/0002.raw": "half"})


def test_conflict_stops_just_its_take():
    """However its number is written. What was offered earlier, and is unchanged, can still be sent."""
    upload("reshot", {"a/1/key.raw": "first", "a/1/matte.raw": "kept"})
    submit("reshot", "passes matte\nhold a/1 1\nhold a/10 1\nhold b/1 1\n")
    stopped = {"a/01/key.raw": "second", "a/1/matte.raw": "kept", "a/1/rim.raw": "new"}
    line, problems = upload_with_problems("reshot", folder_of({**stopped, "a/10/matte.raw": "10", "b/1/matte.raw": "b"}))
    check((line, set(problems)), ("sent 3 pieces: revision 1, published 1", set(stopped)))
    revise("reshot", 2, ["rim"], ["hold a/1 1"])
    check(run("stage", "status", "reshot"), "revision 2, published 1\na/1 rim unoffered")


def test_reshoot_with_a_new_pass():
    for other in ["rim", "fill"]:
        shot = f"again-{other}"
        submit(shot, f"passes key {other}\nhold a/1 2\n")
        check(upload(shot, {"a/1/key.txt": "old"}), "sent 1 pieces: revision 1, published 0")
        reshot = {"a/1/key.txt": "new", f"a/1/{other}.txt": "more"}
        line, problems = upload_with_problems(shot, folder_of(reshot))
        check((line, set(problems)), ("sent 0 pieces: revision 1, published 0", set(reshot)))
        check(run("stage", "status", shot), f"revision 1, published 0\na/1 {other} unoffered")
        check(run("stage", "withdraw", shot, "a/1"), "withdrew 1 passes")
        check(upload(shot, reshot), "sent 2 pieces: revision 1, published 1")
        frames = fetch(shot)
        check([frames["key/0001.raw"], frames["key/0002.raw"]], ["new", "new"])


def test_new_pass_whose_bytes_have_arrived():
    """Offering it would publish the shot at once, with nothing to pull."""
    submit("black", "passes key fill\nhold a/1 1\nhold b/1 1\n")
    files = {"a/1/key.txt": "a", "b/1/key.txt": "b", "b/1/fill.txt": "black"}
    check(upload("black", files), "sent 3 pieces: revision 1, published 0")
    reshot = {"a/1/key.txt": "changed", "a/1/fill.txt": "black"}
    line, problems = upload_with_problems("black", folder_of({**files, **reshot}))
    check((line, set(problems)), ("sent 0 pieces: revision 1, published 0", set(reshot)))
    check(upload("black", {**reshot, **files}), "sent 0 pieces: revision 1, published 1")


def test_takes_are_never_mixed():
    """Each of three passes of a take has each history, and its number is written in two ways."""
    # What was offered earlier, and what its file holds now. An empty file is one that's being written.
    histories = list(product([None, "old"], [None, "old", "new", ""]))
    passes = ["fill", "key", "rim"]
    earlier, now, named, lacking, to_send = {}, {}, set(), [], set()
    takes = {f"a/{number}": history for number, history in enumerate(product(histories, repeat=3))}
    for take, history in takes.items():
        is_reshot = any(was and holds not in [None, was] for was, holds in history)
        for lighting, zeros, (was, holds) in zip(passes, ["", "0", ""], history):
            file = f"a/{zeros}{take[2:]}/{lighting}.raw"
            if was:
                earlier[file] = f"{was} {file}"
            if holds is not None:
                now[file] = holds and f"{holds} {file}"
                if is_reshot or not holds:
                    named.add(file)
            on_offer = was or (not is_reshot and holds)
            if not on_offer:
                lacking.append(f"{take} {lighting} unoffered")
            elif on_offer != holds:
                lacking.append(f"{take} {lighting} 0/1")
            else:
                to_send.add(file)
    check(upload("shoots", earlier), "sent 0 pieces: revision 0, published 0")
    revise("shoots", 1, passes, [f"hold {take} 1" for take in takes])
    line, problems = upload_with_problems("shoots", folder_of(now))
    check(line, f"sent {len(to_send)} pieces: revision 1, published 0")
    check(set(problems), named)
    check(run("stage", "status", "shoots").splitlines()[1:], lacking)


def test_conflict_from_an_upload_that_overlaps():
    """The other upload offers key just before this one's first offer. No pass is added once that's found."""
    submit("overlap", "passes key rim\nhold a/1 1\n")
    files = {"a/1/fill.raw": "fill", "a/1/key.raw": "key", "a/1/rim.raw": "rim"}
    folder = folder_of(files)

    def watch(request):
        if request[0] == "OFFER":
            connect("stage").ask(f"OFFER overlap a/1 key {digest_of(b'another')}")

    done = watched("stage", "upload", "overlap", folder, watch=watch)
    check((done.returncode, set(problems_in(done.stderr, folder))), (1, set(files)))
    check(run("stage", "status", "overlap"), "revision 1, published 0\na/1 key 0/1\na/1 rim unoffered")


run_tests(globals())
