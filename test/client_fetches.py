#!/usr/bin/env python3
"""Tests the frames that the example client's `fetch` saves, and its pins and prunes."""
import os
from itertools import product
from pathlib import Path

from client_harness import (
    check, folder_of, frames_in, outcome, publish_usual_shot, run, run_tests, submit, upload, watched,
)
from harness import PIECE_SIZE, connect, digest_of, file_of, revise


def test_editing_a_held_frame():
    submit("held", "passes key rim\nhold a/1 2\n")
    upload("held", {"a/1/key.txt": "A", "a/1/rim.txt": "A"})
    requests = []
    done = watched("compositor", "fetch", "held", "comp", "txt", watch=requests.append)
    check(done.stdout, "comp/held-r1: 2 frames of key rim, from 1 pictures\n")
    check([request[0] for request in requests].count("GET"), 1)
    Path("comp/held-r1/key/0001.txt").write_text("painted over")
    check([file.read_text() for file in sorted(Path("comp/held-r1").glob("*/*"))], ["painted over", "A", "A", "A"])


def test_fetching_again_overwrites_nothing():
    publish_usual_shot()
    check(outcome("compositor", "fetch", "walk", "comp", "txt").returncode, 0)
    Path("comp/walk-r1/key/0001.txt").write_text("painted")
    done = outcome("compositor", "fetch", "walk", "comp", "txt")
    check((done.returncode, done.stdout, done.stderr), (1, "", "client.py: comp/walk-r1 is already there\n"))
    check(frames_in("comp/walk-r1/key"), ["painted", "A", "B"])


def test_every_frame_is_its_own_file():
    """However frames come to share a picture, and however many do, it's downloaded once."""
    passes = ["key", "rim", "fill", "matte", "sky", "fog", "glow"]
    long = "l" * PIECE_SIZE + "tail"
    pictures = {f"{take}/{lighting}.raw": "black" for take in ["a/1", "b/1", "c/1"] for lighting in passes}
    pictures.update({"b/1/key.raw": long, "b/1/rim.raw": "b", "c/1/key.raw": "c", "c/1/sky.raw": long})
    for at, (cues, takes, piece_count) in enumerate([
        (["hold a/1 1", "hold b/1 2", "hold c/1 1"], ["a/1", "b/1", "b/1", "c/1"], 5),
        (["hold b/1 1", "hold a/1 1", "repeat 1 2 1", "replace a/1 c/1"], ["b/1", "c/1"] * 2, 5),
        (["hold a/1 9999"], ["a/1"] * 9_999, 1),
    ]):
        revise("own", at + 1, passes, cues)
        upload("own", pictures)
        requests = []
        watched("compositor", "fetch", "own", "comp", "raw", watch=requests.append)
        check([request[0] for request in requests].count("GET"), piece_count)
        for lighting, (position, take) in product(passes, enumerate(takes)):
            file = Path(f"comp/own-r{at + 1}/{lighting}/{position + 1:04}.raw")
            check((file, file.is_symlink(), file.stat().st_nlink), (file, False, 1))
            assert file.read_text() == pictures[f"{take}/{lighting}.raw"], file


def test_pins_and_prunes():
    files = {"a/1/key.txt": "A" * 10, "b/1/key.txt": "B" * 200, "c/1/key.txt": "C" * 3000}
    for at, cues in enumerate([["hold a/1 2", "hold b/1 1"], ["hold b/1 4"], ["hold c/1 5"]]):
        revise("old", at + 1, ["key"], cues)
        upload("old", files)
    check(run("compositor", "pin", "old", "1"), "pinned revision 1")
    check(run("animator", "prune", "old", "3", "dry"), "would retire 1 revisions, drop 0 pieces and free 0 bytes")
    for mistyped in ["DRY", "--dry", "", "dry-run"]:
        check(outcome("animator", "prune", "old", "3", mistyped).returncode, 1)
    check(run("animator", "prune", "old", "3"), "retired 1 revisions, dropped 0 pieces and freed 0 bytes")
    check(run("stage", "history", "old"), "1 3 pinned\n3 5")
    check(run("compositor", "fetch", "old", "older", "txt", "1"), "older/old-r1: 3 frames of key, from 2 pictures")
    check(frames_in("older/old-r1/key"), ["A" * 10, "A" * 10, "B" * 200])
    done = outcome("compositor", "fetch", "old", "older", "txt", "2")
    check((done.returncode, done.stderr, os.listdir("older")), (1, "client.py: ERR unknown\n", ["old-r1"]))
    check(run("compositor", "unpin", "old", "1"), "unpinned revision 1")
    check(run("animator", "prune", "old", "3"), "retired 1 revisions, dropped 2 pieces and freed 210 bytes")


def test_revisions_are_ascii_digits():
    submit("one", "passes key\nhold a/1 1\n")
    upload("one", {"a/1/key.raw": "picture"})
    for number in ["0_1", "+1", " 1", "1\n", "\u0661", "\uff11", "01"]:
        for command in [["animator", "prune", "one"], ["compositor", "fetch", "one", folder_of({}), "raw"]]:
            check((command[1], number, outcome(*command, number).returncode), (command[1], number, int(number != "01")))


def test_revision_retired_partway_through_a_fetch():
    """The prune comes just before one of the fetch's requests. Revision 2 keeps one picture or both."""
    for at, (prune_before, keeps_both, is_damaged) in enumerate(product(range(3), [False, True], [False, True])):
        shot, folder = f"cut{at}", f"comp{at}"
        files = {"a/1/key.raw": f"{shot} a", "b/1/key.raw": f"{shot} b"}
        submit(shot, "passes key\nhold a/1 1\nhold b/1 1\n")
        upload(shot, files)
        if is_damaged:
            file_of(digest_of(f"{shot} a".encode())).unlink()
        requests = []

        def watch(request):
            requests.append(request)
            if len(requests) == prune_before + 2:  # The first is a WAIT.
                revise(shot, 2, ["key"], ["hold a/1 2"] + ["hold b/1 1"] * keeps_both)
                upload(shot, files)
                check(connect("animator").ask(f"PRUNE {shot} 2")[:2], ["OK", "1"])

        done = watched("compositor", "fetch", shot, folder, "raw", watch=watch)
        if keeps_both and prune_before > 0 and not is_damaged:
            check((at, done.returncode), (at, 0))
            check([file.read_text() for file in sorted(Path(folder).glob("*/key/*"))], list(files.values()))
        else:
            retired = f"client.py: {folder}/{shot}-r1 wasn't saved, since that revision was retired meanwhile\n"
            check((at, done.returncode, done.stderr), (at, 1, retired))
            check(list(Path(folder).glob("*")), [])


run_tests(globals())
