#!/usr/bin/env python3
"""Gives the example client awkward sheets and folders."""
import os
import subprocess
import sys
import tempfile
from pathlib import Path

from harness import SERVER, connect, running_server

CLIENT = Path(__file__).resolve().parent.parent / "examples" / "client.py"


def run(role, *arguments):
    """Returns what the client printed, after `failed: ` if it failed."""
    settings = {**os.environ, "SERVER": SERVER, "TOKEN": f"{role}-secret-token"}
    done = subprocess.run([sys.executable, CLIENT, *arguments], env=settings, capture_output=True, text=True, timeout=60)
    return f"failed: {done.stderr.strip()}" if done.returncode else done.stdout.strip()


def submit(shot, text):
    Path("sheet").write_bytes(text.encode())
    return run("animator", "sheet", shot, "1", "sheet")


def upload(shot, files):
    """Uploads a new folder that holds just these files."""
    folder = tempfile.mkdtemp(dir=".")
    for name, content in files.items():
        Path(folder, name).parent.mkdir(parents=True, exist_ok=True)
        Path(folder, name).write_text(content)
    return run("stage", "upload", shot, folder).replace(f"{Path(folder)}/", "")


def fetch(shot):
    reply = run("compositor", "fetch", shot, "comp", "raw")
    assert not reply.startswith("failed"), reply
    folder = Path("comp", f"{shot}-r1")
    return {str(file.relative_to(folder)): file.read_text() for file in folder.glob("*/*")}


def check(found, expected):
    assert found == expected, f"expected {expected!r}, but got {found!r}"


def sheet_with_an_end_line():
    check(submit("ended", "passes key\nhold a/1 2\nEND\nhold b/1 3\n"), "failed: client.py: ERR sheet 3 cue")
    check(connect("animator").ask("STATUS ended"), ["OK", "0", "0", "0"])


def pass_called_err():
    check(submit("err", "passes ERR\nhold a/1 2\n"), "revision 1 has 2 frames")
    check(upload("err", {"a/1/ERR.raw": "error pass"}), "sent 1 pieces: revision 1, published 1")
    check(fetch("err"), {"ERR/0001.raw": "error pass", "ERR/0002.raw": "error pass"})


with running_server():
    for case in [sheet_with_an_end_line, pass_called_err]:
        case()
