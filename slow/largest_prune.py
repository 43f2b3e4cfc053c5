#!/usr/bin/env python3
"""Runs the largest prunes with the server's memory full, and prints how long each step took.

Run it in an empty folder, with PROGRAM and PORT set. It takes about 25 minutes on a RAM disk."""
import os
import sys
import threading
import time
from concurrent.futures import ThreadPoolExecutor
from contextlib import contextmanager
from pathlib import Path

sys.path.insert(0, str(Path(__file__).resolve().parent.parent / "test"))
from harness import (
    PASSES, connect, digest_of, fill_with_revisions, film, get_piece, numbered_pieces, pull, revise, running_server,
)
from client import read_history


@contextmanager
def step(name):
    """A compositor goes on reading another shot, whose only piece is one that the prune drops."""
    is_done = threading.Event()

    def keep_reading():
        compositor, longest = connect("compositor"), 0
        while not is_done.wait(0.01):
            asked = time.monotonic()
            get_piece(compositor, "other", digest_of(b"0"))
            longest = max(longest, time.monotonic() - asked)
        return longest

    with ThreadPoolExecutor(1) as pool:
        reader, began = pool.submit(keep_reading), time.monotonic()
        try:
            yield
        finally:
            is_done.set()
    print(f"{name}: {time.monotonic() - began:.1f} s, and the slowest GET took {reader.result():.2f} s", flush=True)


def expect_prune(request, *counts):
    with step(request):
        reply = connect("animator").ask(request)
        assert reply == ["OK", *map(str, counts)], reply


def most_pieces():
    """The shot has nearly its quota of pieces, all different, and they take most of the memory."""
    poses = 976
    pieces = numbered_pieces(poses * len(PASSES) * 64)
    digests = [digest_of(piece) for piece in pieces]
    stage = connect("stage")
    for at in range(0, len(pieces), 64):
        lighting, pose = divmod(at // 64, poses)
        assert stage.ask(f"OFFER big p{pose}/1 {PASSES[lighting]} {' '.join(digests[at:at + 64])}") == ["OK"]
    assert revise("big", 1, PASSES, [f"hold p{at % poses}/1 1" for at in range(9_999)]) == ["OK", "9999"]
    assert pull("big", dict(zip(digests, pieces))) == ["OK", "1", "1"]
    assert revise("big", 2, PASSES[:1], ["hold p1/1 1"]) == ["OK", "1"]
    film("filler", [b"0"])
    filler = fill_with_revisions("filler", 1, "hold a/1 999")

    assert connect("compositor").ask("PIN big 1") == ["OK"]
    expect_prune("PRUNE big 2", 0, 0, 0)
    assert connect("compositor").ask("UNPIN big 1") == ["OK"]
    size = sum(map(len, pieces[1:64] + pieces[128:]))
    for request in ["PRUNE big 2 DRY", "PRUNE big 2"]:
        expect_prune(request, 1, len(pieces) - 64, size)
    assert set(os.listdir("most_pieces/pieces")) == {digests[0], *digests[64:128]}
    assert revise("filler", filler + 1, ["key"], ["hold a/1 9999"]) == ["OK", "9999"]


def most_publications():
    """The shortest sheets fill the memory, and then every one is pinned."""
    film("many", [b"0"])
    current = fill_with_revisions("many", 1, "hold a/1 1")
    compositor = connect("compositor")
    for verb, retired in [("PIN", 0), ("UNPIN", current - 1)]:
        for revision in range(1, current + 1):
            assert compositor.ask(f"{verb} many {revision}") == ["OK"]
        with step("HISTORY many"):
            assert len(read_history(compositor, "many")) == current
        for request in [f"PRUNE many {current} DRY", f"PRUNE many {current}"]:
            expect_prune(request, retired, 0, 0)
    assert revise("many", current + 1, ["key"], ["hold a/1 9999"]) == ["OK", "9999"]


for check in [most_publications, most_pieces]:
    with running_server(check.__name__, STET_MEMORY="160M"):
        film("other", [b"0"])
        check()
