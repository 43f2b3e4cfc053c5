#!/usr/bin/env python3
"""Fills the server's memory with publications, and prunes to make room, twice and with no restart."""
import socket

from harness import by_digest, connect, digest_of, fill_with_revisions, offer, pull, refused, revise, running_server
from client import read_history

socket.setdefaulttimeout(60)
A, B, C = b"A" * 10, b"B" * 200, b"C" * 3_000

with running_server(STET_MEMORY="64M"):
    for pose, piece in zip("abc", [A, B, C]):
        assert offer("walk", f"{pose}/1 key", [digest_of(piece)]) == ["OK"]
    unsent = by_digest([A, B, C])
    for revision, cues in enumerate([["hold a/1 2", "hold b/1 1"], ["hold b/1 4"], ["hold c/1 5"]], 1):
        revise("walk", revision, ["key"], cues)
        assert pull("walk", unsent) == ["OK", f"{revision}", f"{revision}"]
    assert offer("walk", "d/1 key", [digest_of(A)]) == ["OK"]
    assert revise("wordy", 1, ["key"], ["hold a/1 1"] + ["#" * 1023] * 1023) == ["OK", "1"]
    current = fill_with_revisions("walk", 3, "hold c/1 9999")

    # A withdrawal has to wait for the prune, even if it would have nothing to do.
    for take in ["d/1", "e/1"]:
        with refused("ERR down"):
            connect("stage").ask(f"WITHDRAW walk {take}")

    # Neither a client that waits nor one that has stopped reading may hold on to what's pruned.
    waiting, stalled = connect("compositor"), connect("compositor")
    waiting.socket.sendall(b"WAIT wordy 1 0\n")
    assert stalled.ask("\n".join(["SHOW wordy"] * 16)) == ["OK", "1"]

    compositor, animator = connect("compositor"), connect("animator")
    for request in ["PIN walk 1", "PIN walk 2", "UNPIN walk 1"]:
        assert compositor.ask(request) == ["OK"]
    assert len(read_history(compositor, "walk")) == current
    for request in [f"PRUNE walk {current} DRY", f"PRUNE walk {current}"]:
        assert animator.ask(request) == ["OK", f"{current - 2}", "1", "10"]
    assert read_history(compositor, "walk") == [["2", "4", "pinned"], [f"{current}", "9999"]]
    assert revise("walk", current + 1, ["key"], ["hold c/1 9999"]) == ["OK", "9999"]
    assert connect("stage").ask("WITHDRAW walk d/1") == ["OK", "1"]

    # All of the room is back, but for the one long sheet that was kept.
    latest = fill_with_revisions("walk", current + 1, "hold c/1 9999")
    assert latest - current >= current - 3 - 2, (current, latest)
    assert animator.ask(f"PRUNE walk {latest}") == ["OK", f"{latest - current}", "0", "0"]
    assert revise("walk", latest + 1, ["key"], ["hold c/1 9999"]) == ["OK", "9999"]
    stalled.input.close()
    stalled.socket.close()
