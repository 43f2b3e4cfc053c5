#!/usr/bin/env python3
"""Tests how the example client's `fetch` reports damaged pieces, and that its advice mends them."""
import os
import shutil
from itertools import combinations, product
from pathlib import Path
from random import Random
from unittest.mock import Mock, patch

from client_harness import (
    USUAL_FILES, check, fetch, folder_of, frames_in, outcome, publish_usual_shot, run, run_tests, submit, upload,
    watched,
)
from harness import PIECE_SIZE, connect, digest_of, file_of, kill_and_restart, revise
import client  # from examples/, which harness has put on the path

UPLOAD = "Have the stage upload the shot, and fetch it again"
BACKUP = (
    "The current sheet doesn't show it, so restore it from a backup, "
    "or send a sheet that shows it again and then upload"
)


def advice_on(shot, revision):
    """Returns the advice for each picture that keeps that revision from being fetched."""
    folder = folder_of({})
    done = outcome("compositor", "fetch", shot, folder, "txt", revision)
    *lines, last = [line.removeprefix("client.py: ") for line in done.stderr.splitlines()]
    check((done.returncode, done.stdout, os.listdir(folder)), (1, "", []))
    check(last, f"{Path(folder)}/{shot}-r{revision} wasn't saved")
    return dict(line.split(": ERR damaged. ") for line in lines)


def random_sheet(random, takes, passes):
    """Returns a sheet with each kind of cue, written in odd ways."""
    def spelled(take, most_zeros=2):
        return take.replace("/", "/" + "0" * random.choice([0, most_zeros]))

    lines, frames = [f"passes {' '.join(random.sample(passes, random.randint(1, len(passes))))}"], set()
    for _ in range(random.randint(1, 6)):
        take = random.choice(takes)
        cue = random.choice(["hold", "replace", "repeat", "comment"]) if frames else "hold"
        if cue == "hold":
            lines.append(f"hold {spelled(take, 8_000)} 2")
            frames.add(take)
        elif cue == "replace":
            old = random.choice(sorted(frames))
            lines.append(f"replace {spelled(old)} {spelled(take)}")
            frames = frames - {old} | {take}
        else:
            lines.append("repeat 1 2 1" if cue == "repeat" else f"# cut\r\u2028hold {take} 1")
    ends = ["\n", "\r\n", "\n\n", "# passes key\n"]
    return "".join(line.replace(" ", random.choice([" ", " \t"])) + random.choice(ends) for line in ["", *lines])


def test_two_damaged_pictures():
    files = {"a/1/key.raw": "pose a", "b/1/key.raw": "pose b"}
    submit("walk", "passes key\nhold a/1 2\nhold b/1 1\n")
    upload("walk", files)
    for content in files.values():
        file_of(digest_of(content.encode())).write_text("rotten")
    done = outcome("compositor", "fetch", "walk", "comp", "raw")
    assert done.returncode == 1 and "a/1 key" in done.stderr and "b/1 key" in done.stderr, done
    assert not Path("comp/walk-r1").exists()
    check(upload("walk", files), "sent 2 pieces: revision 1, published 1")
    check(fetch("walk"), {"key/0001.raw": "pose a", "key/0002.raw": "pose a", "key/0003.raw": "pose b"})


def test_one_fetch_finds_all_the_damage():
    """Whichever pieces are bad, each picture that has one is named once, and one upload mends them."""
    full = "f" * PIECE_SIZE
    pictures = {"a/1 key": [full, "tail"], "a/1 rim": ["blank"], "b/1 key": ["tail"], "b/1 rim": ["blank"]}
    files = {f"{name.replace(' ', '/')}.raw": "".join(pieces) for name, pieces in pictures.items()}
    submit("hurt", "passes key rim\nhold a/1 2\nhold b/1 1\nrepeat 1 3 1\n")
    upload("hurt", files)
    for count in [1, 2, 3]:
        for bad in combinations([full, "tail", "blank"], count):
            for piece in bad:
                file_of(digest_of(piece.encode())).unlink()
            done = outcome("compositor", "fetch", "hurt", "unsaved", "raw")
            check((done.returncode, done.stdout, os.listdir("unsaved")), (1, "", []))
            for name, pieces in pictures.items():
                check((name, done.stderr.count(name)), (name, int(any(piece in bad for piece in pieces))))
            check(upload("hurt", files), f"sent {count} pieces: revision 1, published 1")
    check(len(fetch("hurt")), 12)


def test_each_piece_of_a_damaged_picture_is_tried():
    files = {"a/1/key.raw": "g" * PIECE_SIZE + "end"}
    submit("long", "passes key\nhold a/1 1\n")
    upload("long", files)
    for piece in [b"g" * PIECE_SIZE, b"end"]:
        file_of(digest_of(piece)).unlink()
    check(outcome("compositor", "fetch", "long", "comp", "raw").returncode, 1)
    check(run("stage", "status", "long"), "revision 1, published 1\na/1 key 0/2")


def test_upload_mends_a_shot_after_all_pieces_are_removed():
    publish_usual_shot()
    shutil.rmtree("data/pieces")
    check(advice_on("walk", "1"), {"a/1 key": UPLOAD, "b/1 key": UPLOAD})
    check(upload("walk", USUAL_FILES), "sent 2 pieces: revision 1, published 1")
    check(outcome("compositor", "fetch", "walk", "mended", "txt").returncode, 0)
    kill_and_restart()
    check(outcome("compositor", "fetch", "walk", "restarted", "txt").returncode, 0)
    for folder in ["mended", "restarted"]:
        check(frames_in(f"{folder}/walk-r1/key"), ["A", "A", "B"])


def test_upload_mends_a_shot_that_was_pruned_with_no_pieces():
    publish_usual_shot()
    revise("walk", 2, ["key"], ["hold b/1 1"])
    shutil.rmtree("data/pieces")
    check(run("animator", "prune", "walk", "2"), "retired 1 revisions, dropped 1 pieces and freed 0 bytes")
    check(advice_on("walk", "2"), {"b/1 key": UPLOAD})
    check(upload("walk", USUAL_FILES), "sent 1 pieces: revision 2, published 2")


def test_piece_that_is_damaged_on_its_way_to_the_compositor():
    class Noisy(client.Connection):
        def __init__(self, *arguments):
            super().__init__(*arguments)
            sound = self.input
            self.input = Mock(readline=sound.readline, read=lambda size: sound.read(size).replace(b"A", b"X"))

    publish_usual_shot()
    with patch.object(client, "Connection", Noisy):
        done = watched("compositor", "fetch", "walk", "comp", "txt")
    check(done.stderr.splitlines(), [
        f"client.py: a/1 key: piece {digest_of(b'A')} was damaged on its way. {UPLOAD}",
        "client.py: comp/walk-r1 wasn't saved",
    ])
    check((done.returncode, os.listdir("comp")), (1, []))
    check(run("stage", "status", "walk"), "revision 1, published 1")
    check(outcome("compositor", "fetch", "walk", "comp", "txt").returncode, 0)
    check(frames_in("comp/walk-r1/key"), ["A", "A", "B"])


def test_lost_picture_that_the_sheet_has_dropped():
    files = {"a/1/key.txt": "pinned a", "b/1/key.txt": "pinned b"}
    submit("kept", "passes key\nhold a/1 1\nhold b/1 1\n")
    upload("kept", files)
    run("compositor", "pin", "kept", "1")
    revise("kept", 2, ["key"], ["hold b/1 1"])
    file_of(digest_of(b"pinned a")).unlink()
    check(advice_on("kept", "1"), {"a/1 key": BACKUP})
    check(upload("kept", files), "sent 0 pieces: revision 2, published 2")
    revise("kept", 3, ["key"], ["hold a/1 1"])
    check(advice_on("kept", "1"), {"a/1 key": UPLOAD})
    check(upload("kept", files), "sent 1 pieces: revision 3, published 3")
    check(run("compositor", "fetch", "kept", "comp", "txt", "1"), "comp/kept-r1: 2 frames of key, from 2 pictures")
    check(frames_in("comp/kept-r1/key"), list(files.values()))


def test_advice_to_upload_is_given_just_when_it_works():
    """Every picture of revision 1 is lost, under one current sheet after another."""
    takes, passes = ["a/1", "a/10", "hold/0", "passes/1"], ["key", "hold"]
    pictures = {f"{take} {lighting}": f"advice {take} {lighting}" for take, lighting in product(takes, passes)}
    files = {f"{name.replace(' ', '/')}.txt": content for name, content in pictures.items()}
    revise("advice", 1, passes, [f"hold {take} 1" for take in takes])
    upload("advice", files)
    random = Random(1)
    for revision in range(2, 42):
        for content in pictures.values():
            file_of(digest_of(content.encode())).unlink(missing_ok=True)
        text = random_sheet(random, takes, passes)
        connect("animator").ask(f"SHEET advice {revision}\n{text}END")
        advice = advice_on("advice", "1")
        upload("advice", files)
        is_mended = {name: file_of(digest_of(content.encode())).exists() for name, content in pictures.items()}
        check((text, advice), (text, {name: UPLOAD if is_mended[name] else BACKUP for name in pictures}))


run_tests(globals())
