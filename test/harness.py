"""Starts the built server for the scripts beside this, and talks to it. The runner sets PROGRAM and PORT."""
import os
import subprocess
import sys
from contextlib import contextmanager
from pathlib import Path

sys.path.insert(0, str(Path(__file__).resolve().parent.parent / "examples"))
from client import PIECE_SIZE, Connection, Refused, digest_of, get_piece

SERVER = f"127.0.0.1:{os.environ['PORT']}"
TOKENS = ",".join(f"{role}:{role}-secret-token" for role in ["animator", "stage", "compositor"])

# As many passes as a sheet can have, with the longest names.
PASSES = [f"{number:064}" for number in range(16)]


@contextmanager
def running_server(data="data", **settings):
    command = [os.environ["PROGRAM"], "--listen", SERVER, "--data", data]
    server = subprocess.Popen(command, env={**os.environ, "TOKENS": TOKENS, **settings}, stdout=subprocess.PIPE)
    try:
        assert server.stdout.readline().startswith(b"listening on")
        yield
    finally:
        server.terminate()
        code = server.wait()
    assert code == 0


def file_of(digest, data="data"):
    return Path(data, "pieces", digest)


def connect(role):
    return Connection(SERVER, f"{role}-secret-token")


def revise(shot, revision, passes, cues):
    lines = [f"SHEET {shot} {revision}", f"passes {' '.join(passes)}", *cues, "END"]
    return connect("animator").ask("\n".join(lines))


def pull(shot, pieces):
    """Sends each piece that's requested, and fails if one is requested twice."""
    stage = connect("stage")
    line = stage.ask(f"PULL {shot}")
    while line[0] == "WANT":
        piece = pieces.pop(line[4])
        line = stage.ask(f"PIECE {len(piece)}", piece)
    return line


def fill_with_revisions(shot, current, cue):
    """Revises the shot until the server has no room, and returns the last revision that it saved."""
    animator = connect("animator")
    try:
        while True:
            animator.ask(f"SHEET {shot} {current + 1}\npasses key\n{cue}\nEND")
            current += 1
    except Refused as refusal:
        assert str(refusal) == "ERR down", refusal
    return current
