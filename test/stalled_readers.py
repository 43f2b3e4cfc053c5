#!/usr/bin/env python3
"""Checks that the studio can go on working while clients leave large replies unread."""
import socket

from harness import PASSES, PIECE_SIZE, connect, digest_of, get_piece, pull, revise, running_server

socket.setdefaulttimeout(45)  # The server drops a client that has read nothing for a minute.
CUES = [f"hold {pose:064}/1 1" for pose in range(9_999)]


def film(shot, take, pieces, cue):
    digests = [digest_of(piece) for piece in pieces]
    assert connect("stage").ask(f"OFFER {shot} {take} key {' '.join(digests)}") == ["OK"]
    assert revise(shot, 1, ["key"], [cue])[0] == "OK"
    assert pull(shot, dict(zip(digests, pieces))) == ["OK", "1", "1"]


def stall(request):
    """Asks often enough to fill the connection's buffers, and reads only the first line."""
    compositor = connect("compositor")
    assert compositor.ask("\n".join([request] * 16))[0] == "OK"
    return compositor


def do_some_work(shot):
    piece = b"x" * PIECE_SIZE
    film(shot, "a/1", [piece], "hold a/1 1")
    assert get_piece(connect("compositor"), shot, digest_of(piece)) == piece
    assert revise(shot, 2, PASSES, CUES) == ["OK", "9999"]


with running_server(STET_MEMORY="128M"):
    assert revise("wide", 1, PASSES, CUES) == ["OK", "9999"]
    stalled = [stall("STATUS wide") for _ in range(20)]
    do_some_work("next")
