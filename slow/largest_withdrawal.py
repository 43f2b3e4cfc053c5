#!/usr/bin/env python3
"""Withdraws a take that has a shot's whole quota as its passes, with the longest names.

Run it in an empty folder, with PROGRAM and PORT set. It takes about half a minute on a RAM disk."""
import sys
import time
from concurrent.futures import ThreadPoolExecutor
from pathlib import Path

sys.path.insert(0, str(Path(__file__).resolve().parent.parent / "test"))
from harness import connect, digest_of, running_server

SHOT_AND_TAKE = f"{'s' * 64} {'p' * 64}/{2**56}"
PASS_COUNT, STAGES = 1_000_000, 32


def offer_passes(first):
    stage = connect("stage")
    for number in range(first, PASS_COUNT, STAGES):
        assert stage.ask(f"OFFER {SHOT_AND_TAKE} {number:064} {digest_of(b'first')}") == ["OK"]


with running_server(STET_MEMORY="2G"):
    with ThreadPoolExecutor(STAGES) as pool:
        list(pool.map(offer_passes, range(STAGES)))
    began = time.monotonic()
    assert connect("stage").ask(f"WITHDRAW {SHOT_AND_TAKE}") == ["OK", f"{PASS_COUNT}"]
    print(f"WITHDRAW: {time.monotonic() - began:.1f} s", flush=True)

with running_server(STET_MEMORY="2G"):
    assert connect("stage").ask(f"WITHDRAW {SHOT_AND_TAKE}") == ["OK", "0"]
    assert connect("stage").ask(f"OFFER {SHOT_AND_TAKE} {0:064} {digest_of(b'second')}") == ["OK"]
