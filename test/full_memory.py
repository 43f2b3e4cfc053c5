#!/usr/bin/env python3
"""Fills the server's memory with each kind of saved data, and reads sound and bad pieces before and after a restart."""
import socket
from concurrent.futures import ThreadPoolExecutor
from itertools import count

from harness import PASSES, PIECE_SIZE, connect, digest_of, file_of, film, get_piece, pull, refused, revise, running_server

socket.setdefaulttimeout(60)
PIECE = b"x" * PIECE_SIZE
DIGEST = digest_of(PIECE)
CHANGED, REMOVED = digest_of(b"changed"), digest_of(b"removed")


def sheets(frames, passes=1, comments=0):
    text = f"passes {' '.join(PASSES[:passes])}\nhold walk/1 {frames}\n" + f"{'#' * 1023}\n" * comments
    return "animator", lambda number: f"SHEET filler{number} 1\n{text}END"


def publications(frames):
    return "animator", lambda number: f"SHEET kept {number + 2}\npasses key\nhold a/1 {frames}\nEND"


def pictures(pieces):
    return "stage", lambda number: f"OFFER filler{number} a/1 key {' '.join([DIGEST] * pieces)}"


def fill(role, request_for, clients):
    """Each client sends one request after another, until the server has no room."""
    numbers = count()

    def send_all(connection):
        with refused("ERR down"):
            for number in numbers:
                connection.ask(request_for(number))
        assert number >= 10, number

    with ThreadPoolExecutor(clients) as pool:
        list(pool.map(send_all, [connect(role) for _ in range(clients)]))


def read_published_shot():
    compositor = connect("compositor")
    assert compositor.ask("FETCH kept 1") == ["OK", "1", "key"]
    assert compositor.read() == ["key", "0001", "a/1", DIGEST]
    assert get_piece(compositor, "kept", DIGEST) == PIECE


def expect_damaged(digest):
    with refused("ERR damaged"):
        get_piece(connect("compositor"), "hurt", digest)


# Each list and text is tried at just over a power of two, where spare capacity would cost the most.
# Small rows come from many clients, whose saves share the disk's syncs.
fillers = [
    (sheets(129), 16),
    (sheets(8_193), 1),
    (sheets(1, passes=9, comments=1), 16),
    (sheets(1, comments=65), 1),
    (publications(1_025), 1),
    (publications(9_999), 1),
    (pictures(33), 16),
    (pictures(64), 16),
]
for at, ((role, request_for), clients) in enumerate(fillers):
    data = f"data{at}"
    with running_server(data, STET_MEMORY="64M"):
        film("hurt", [b"changed", b"removed"])
        film("kept", [PIECE])
        fill(role, request_for, clients)
        read_published_shot()
        file_of(CHANGED, data).write_bytes(b"Changed")
        expect_damaged(CHANGED)
    file_of(REMOVED, data).unlink()
    with running_server(data, STET_MEMORY="64M"):
        read_published_shot()
        expect_damaged(REMOVED)
        file_of(REMOVED, data).write_bytes(b"removed")
        assert get_piece(connect("compositor"), "hurt", REMOVED) == b"removed"

    # The data takes no more memory than when it was saved, so a little more is room for a write.
    with running_server(data, STET_MEMORY="66M"):
        assert revise("next", 1, ["key"], ["hold a/1 1"]) == ["OK", "1"], at

        # What was found while there was no room hasn't been forgotten.
        assert revise("hurt", 2, ["key"], ["hold a/1 1"]) == ["OK", "1"]
        assert connect("stage").ask("STATUS hurt") == ["OK", "2", "1", "1"], at
        assert pull("hurt", {CHANGED: b"changed"}) == ["OK", "2", "2"]
