#!/usr/bin/env python3
"""Fills the server's memory with saved data, and reads a shot that it had published."""
import socket
from concurrent.futures import ThreadPoolExecutor
from itertools import count

from harness import PIECE_SIZE, Refused, connect, digest_of, get_piece, pull, revise, running_server

socket.setdefaulttimeout(60)
PIECE = b"x" * PIECE_SIZE
DIGEST = digest_of(PIECE)


def fill(role, request_for):
    """Sends a request for one new shot after another, until the server has no room."""
    shots = count()

    def send_all(_):
        connection = connect(role)
        try:
            while True:
                connection.ask(request_for(f"filler{next(shots)}"))
        except Refused as refusal:
            assert str(refusal) == "ERR down", refusal

    with ThreadPoolExecutor(4) as pool:
        list(pool.map(send_all, range(4)))


def read_published_shot():
    compositor = connect("compositor")
    assert compositor.ask("FETCH kept 1") == ["OK", "1", "key"]
    assert compositor.read() == ["key", "0001", "a/1", DIGEST]
    assert get_piece(compositor, "kept", DIGEST) == PIECE


with running_server(STET_MEMORY="64M"):
    assert connect("stage").ask(f"OFFER kept a/1 key {DIGEST}") == ["OK"]
    assert revise("kept", 1, ["key"], ["hold a/1 1"]) == ["OK", "1"]
    assert pull("kept", {DIGEST: PIECE}) == ["OK", "1", "1"]
    fill("animator", lambda shot: f"SHEET {shot} 1\npasses key\nhold walk/1 129\nEND")
    read_published_shot()
