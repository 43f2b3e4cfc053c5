#!/usr/bin/env python3
"""Runs the largest sheet, shot and picture through the built server, and prints how long each took."""
import os
import time
from concurrent.futures import ThreadPoolExecutor

from harness import (
    PASSES, PIECE_SIZE, by_digest, connect, digest_of, file_of, film, get_piece, numbered_pieces, offer, pull,
    refused, revise, running_server,
)

CROWD = [f"crowd{number}" for number in range(20)]


def slowest_sheet():
    cues = ["hold a/1 9999"] + ["replace a/1 a/2", "replace a/2 a/1"] * 9_999
    assert revise("slow", 1, ["key"], cues) == ["OK", "9999"]


def oversized_sheet():
    with refused("ERR syntax"):
        revise("huge", 1, ["key"], ["hold a/1 1"] + ["#" * 1023] * 1024)


def longest_status():
    assert revise("wide", 1, PASSES, [f"hold {pose:064}/1 1" for pose in range(9_999)]) == ["OK", "9999"]
    animator = connect("animator")
    assert animator.ask("STATUS wide") == ["OK", "1", "0", "159984"]
    for pose in range(9_999):
        for lighting in PASSES:
            assert animator.read() == [f"{pose:064}/1", lighting, "unoffered"]


def fullest_shot():
    """Nearly a million pieces are offered, and the sheet shows each take ten times or more."""
    pieces = by_digest(numbered_pieces(64))
    digests = list(pieces)

    def offer_pass(lighting):
        stage = connect("stage")
        for pose in range(976):
            assert stage.ask(f"OFFER full p{pose}/1 {lighting} {' '.join(digests)}") == ["OK"]

    with ThreadPoolExecutor(16) as pool:
        list(pool.map(offer_pass, PASSES))
    assert revise("full", 1, PASSES, [f"hold p{at % 976}/1 1" for at in range(9_999)]) == ["OK", "9999"]
    assert pull("full", pieces) == ["OK", "1", "1"]
    compositor = connect("compositor")
    assert compositor.ask("FETCH full 1") == ["OK", "9999", *PASSES]
    for lighting in PASSES:
        for at in range(9_999):
            assert compositor.read() == [lighting, f"{at + 1:04}", f"p{at % 976}/1", *digests]


def withdrawal_from_a_full_shot():
    def offer_takes(first):
        stage = connect("stage")
        for number in range(first, 15_626, 16):
            assert stage.ask(f"OFFER heap p/{number} key {' '.join([digest_of(b'')] * 64)}") == ["OK"]

    with ThreadPoolExecutor(16) as pool:
        list(pool.map(offer_takes, range(1, 17)))
    digest = digest_of(b"A" * 10)
    with refused("ERR full"):
        offer("heap", "q/1 key", [digest])
    assert connect("stage").ask("WITHDRAW heap p/7") == ["OK", "1"]
    assert offer("heap", "q/1 key", [digest] * 64) == ["OK"]
    with refused("ERR full"):
        offer("heap", "q/2 key", [digest])


def largest_picture():
    def piece_of(number):
        return bytes([number]) * PIECE_SIZE

    digests = [digest_of(piece_of(number)) for number in range(64)]
    assert offer("big", "a/1 key", digests) == ["OK"]
    assert connect("stage").ask("OFFERED big a/1 key") == ["OK", *digests]
    assert revise("big", 1, ["key"], ["hold a/1 9999"]) == ["OK", "9999"]
    assert pull("big", {digest: piece_of(at) for at, digest in enumerate(digests)}) == ["OK", "1", "1"]
    compositor = connect("compositor")
    for digest in digests:
        get_piece(compositor, "big", digest)


def many_stages():
    """Each has a shot of its own, and they all send the same full-sized piece at once."""
    piece = os.urandom(PIECE_SIZE)
    digest = digest_of(piece)

    def film_and_get(shot):
        film(shot, [piece])
        get_piece(connect("compositor"), shot, digest)

    with ThreadPoolExecutor(32) as pool:
        list(pool.map(film_and_get, [f"set{number}" for number in range(32)]))


def many_pieces():
    """There are more than the server looks for in one batch as it starts."""
    with ThreadPoolExecutor(len(CROWD)) as pool:
        list(pool.map(lambda shot: film(shot, numbered_pieces(64)), CROWD))


def long_prune():
    """There's more to retire and to drop than one batch, and the crowd shares 64 of the pieces."""
    pieces = by_digest(numbered_pieces(20 * 64))
    digests, size = list(pieces), sum(map(len, list(pieces.values())[128:]))
    stage, animator = connect("stage"), connect("animator")
    for pose in range(20):
        assert stage.ask(f"OFFER cut p{pose}/1 key {' '.join(digests[pose * 64:][:64])}") == ["OK"]
    assert revise("cut", 1, ["key"], [f"hold p{pose}/1 1" for pose in range(20)]) == ["OK", "20"]
    assert pull("cut", pieces) == ["OK", "1", "1"]
    for revision in range(2, 1_101):
        assert animator.ask(f"SHEET cut {revision}\npasses key\nhold p1/1 1\nEND") == ["OK", "1"]
    for request in ["PRUNE cut 1100 DRY", "PRUNE cut 1100"]:
        assert animator.ask(request) == ["OK", "1099", f"{19 * 64}", f"{size}"]
    assert [digest for digest in digests if file_of(digest).exists()] == digests[:128]
    assert animator.ask("PRUNE full 1") == ["OK", "0", "0", "0"]


def everything_lost():
    stage = connect("stage")
    for shot in ["big", *CROWD]:
        assert stage.ask(f"STATUS {shot}") == ["OK", "1", "1", "1"]
        assert stage.read() == ["a/1", "key", "0/64"]
    assert connect("stage").ask("STATUS full") == ["OK", "1", "1", "15616"]


def everything_restored():
    def recover(shot):
        assert pull(shot, {}) == ["OK", "1", "1"]
        assert connect("stage").ask(f"STATUS {shot}") == ["OK", "1", "1", "0"]

    os.replace("moved", "data/pieces")
    with ThreadPoolExecutor(len(CROWD)) as pool:
        list(pool.map(recover, ["big", "full", *CROWD]))


def run(*checks, **settings):
    with running_server(**settings):
        for check in checks:
            began = time.monotonic()
            check()
            print(f"{check.__name__}: {time.monotonic() - began:.1f} s", flush=True)


run(slowest_sheet, oversized_sheet, longest_status, fullest_shot, withdrawal_from_a_full_shot, largest_picture,
    many_stages, many_pieces, long_prune)
os.rename("data/pieces", "moved")
run(everything_lost, everything_restored, STET_MEMORY="256M")  # less than a pull has to read
