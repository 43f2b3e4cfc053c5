"""Starts the built server for the scripts beside this, and talks to it. The runner sets PROGRAM and PORT."""
import os
import subprocess
import sys
from contextlib import contextmanager
from pathlib import Path

sys.path.insert(0, str(Path(__file__).resolve().parent.parent / "examples"))
from client import PIECE_SIZE, Connection, Failure, digest_of, get_piece

SERVER = f"127.0.0.1:{os.environ['PORT']}"
TOKENS = ",".join(f"{role}:{role}-secret-token" for role in ["animator", "stage", "compositor"])

# As many passes as a sheet can have, with the longest names.
PASSES = [f"{number:064}" for number in range(16)]

server = None  # A script has one port, and so one server at a time.


def start_server(command, settings):
    global server
    server = subprocess.Popen(command, env={**os.environ, "TOKENS": TOKENS, **settings}, stdout=subprocess.PIPE)
    assert server.stdout.readline().startswith(b"listening on")


@contextmanager
def running_server(data="data", **settings):
    try:
        start_server([os.environ["PROGRAM"], "--listen", SERVER, "--data", data], settings)
        yield
    finally:
        server.terminate()
        code = server.wait()
    assert code == 0


def kill_and_restart(**settings):
    server.kill()
    server.wait()
    start_server(server.args, settings)


def file_of(digest, data="data"):
    return Path(data, "pieces", digest)


def connect(role):
    return Connection(SERVER, f"{role}-secret-token")


@contextmanager
def refused(reply):
    """Fails unless the block is ended by this refusal."""
    try:
        yield
    except Failure as refusal:
        assert str(refusal) == reply, refusal
    else:
        raise AssertionError(f"expected {reply}, but nothing was refused")


def by_digest(pieces):
    return {digest_of(piece): piece for piece in pieces}


def numbered_pieces(count):
    return [b"%d" % number for number in range(count)]


def offer(shot, exposure, digests):
    return connect("stage").ask(f"OFFER {shot} {exposure} {' '.join(digests)}")


def revise(shot, revision, passes, cues):
    lines = [f"SHEET {shot} {revision}", f"passes {' '.join(passes)}", *cues, "END"]
    return connect("animator").ask("\n".join(lines))


def pull(shot, pieces):
    """Sends each piece that's requested, and fails if one is requested twice."""
    stage = connect("stage")
    line = stage.ask(f"PULL {shot}")
    while line[0] == "WANT":
        piece = pieces.pop(line[4])
        line = stage.ask(f"PIECE {len(piece)}", piece)
    return line


def film(shot, pieces, take="a/1", frames=1):
    """Publishes a new shot that holds one picture, which has these pieces."""
    assert offer(shot, f"{take} key", map(digest_of, pieces)) == ["OK"]
    assert revise(shot, 1, ["key"], [f"hold {take} {frames}"]) == ["OK", f"{frames}"]
    assert pull(shot, by_digest(pieces)) == ["OK", "1", "1"]


def fill_with_revisions(shot, current, cue):
    """Revises the shot until the server has no room, and returns the last revision that it saved."""
    animator = connect("animator")
    with refused("ERR down"):
        while True:
            animator.ask(f"SHEET {shot} {current + 1}\npasses key\n{cue}\nEND")
            current += 1
    return current
