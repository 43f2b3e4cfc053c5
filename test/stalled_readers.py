#!/usr/bin/env python3
"""Checks that the studio can go on working while clients leave large replies unread."""
import socket
from concurrent.futures import ThreadPoolExecutor

from harness import PASSES, PIECE_SIZE, connect, digest_of, film, get_piece, numbered_pieces, revise, running_server

socket.setdefaulttimeout(45)  # The server drops a client that has read nothing for a minute.
PIECE = b"x" * PIECE_SIZE
CUES = [f"hold {pose:064}/1 1" for pose in range(9_999)]


def offer_spare_takes(numbers):
    stage = connect("stage")
    for number in numbers:
        assert stage.ask(f"OFFER long {number:064}/2 key {digest_of(b'')}") == ["OK"]


def stall(request):
    """Asks often enough to fill the connection's buffers, and reads only the first line."""
    compositor = connect("compositor")
    assert compositor.ask("\n".join([request] * 16))[0] == "OK"
    return compositor


def hang_up(stalled):
    for compositor in stalled:
        compositor.input.close()
        compositor.socket.close()


def do_some_work(shot):
    film(shot, [PIECE])
    assert get_piece(connect("compositor"), shot, digest_of(PIECE)) == PIECE
    assert revise(shot, 2, PASSES, CUES) == ["OK", "9999"]


with running_server(STET_MEMORY="128M"):
    assert revise("wide", 1, PASSES, CUES) == ["OK", "9999"]
    assert revise("wordy", 1, ["key"], ["hold a/1 1"] + ["#" * 1023] * 1023) == ["OK", "1"]
    film("long", numbered_pieces(64), take=f"{0:064}/1", frames=9_999)
    film("big", [PIECE])

    # Each request that has a large reply, at its largest. A GET holds its piece and a STATUS its
    # list, so fewer of those fit.
    for request, clients in [
        ("STATUS wide", 20),
        ("FETCH long 1", 100),
        ("SHOW wordy", 100),
        (f"GET big {digest_of(PIECE)}", 4),
    ]:
        print(request, flush=True)
        stalled = [stall(request) for _ in range(clients)]
        do_some_work(f"during-{request.split()[0]}")
        hang_up(stalled)

    # A FETCH keeps the offers as they were when it began. Each of these begins with different ones.
    print("FETCH long 1, between withdrawals", flush=True)
    with ThreadPoolExecutor(16) as pool:
        list(pool.map(offer_spare_takes, [range(first, 10_000, 16) for first in range(16)]))
    stage, stalled = connect("stage"), []
    for number in range(0, 10_000, 100):
        stalled.append(stall("FETCH long 1"))
        assert stage.ask(f"WITHDRAW long {number:064}/2") == ["OK", "1"]
    do_some_work("during-WITHDRAW")
    hang_up(stalled)
