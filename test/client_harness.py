"""Runs the example client for the client_*.py scripts, each of which ends by calling `run_tests`."""
import os
import subprocess
import sys
import tempfile
import traceback
from contextlib import redirect_stderr, redirect_stdout
from io import StringIO
from pathlib import Path
from unittest.mock import patch

from harness import SERVER, running_server
import client  # from examples/, which harness has put on the path

CLIENT = Path(client.__file__)

USUAL_SHEET = "passes key\nhold a/1 2\nhold b/1 1\n"
USUAL_FILES = {"a/1/key.txt": "A", "b/1/key.txt": "B"}


def run_tests(names):
    """Runs each function whose name begins with test_, in an empty folder and with a server of its own."""
    tests = {name: test for name, test in names.items() if name.startswith("test_")}
    assert tests
    top, failed = Path.cwd(), []
    for name, test in tests.items():
        with tempfile.TemporaryDirectory(dir=top) as folder:
            os.chdir(folder)
            try:
                with running_server():
                    test()
            except Exception:
                traceback.print_exc()
                failed.append(name)
            os.chdir(top)
    if failed:
        sys.exit(f"failed: {', '.join(failed)}")


def check(found, expected):
    assert found == expected, f"expected {expected!r}, but got {found!r}"


# Running the client

def settings_for(role):
    return {**os.environ, "SERVER": SERVER, "TOKEN": f"{role}-secret-token"}


def outcome(role, *arguments):
    command = [sys.executable, CLIENT, *arguments]
    return subprocess.run(command, env=settings_for(role), capture_output=True, text=True, timeout=60)


def watched(role, *arguments, watch=lambda request: None):
    """Like `outcome`, but in this process. After the sign-in, `watch` sees each request's words before it's sent."""
    class Watched(client.Connection):
        def ask(self, request, body=b""):
            if not request.startswith("AUTH "):
                watch(request.split())
            return super().ask(request, body)

    with (
        patch.object(client, "Connection", Watched),
        patch.object(sys, "argv", ["client.py", *arguments]),
        patch.dict(os.environ, settings_for(role)),
        redirect_stdout(StringIO()) as stdout,
        redirect_stderr(StringIO()) as stderr,
    ):
        try:
            client.main()
        except SystemExit as end:
            code = end.code or 0
    if isinstance(code, str):  # Python would print it, and exit with 1.
        print(code, file=stderr)
        code = 1
    return subprocess.CompletedProcess(arguments, code, stdout.getvalue(), stderr.getvalue())


def run(role, *arguments):
    """Returns what the client printed, after `failed: ` if it failed."""
    done = outcome(role, *arguments)
    return f"failed: {done.stderr.strip()}" if done.returncode else done.stdout.strip()


# Its commands

def submit(shot, text):
    Path("sheet").write_bytes(text.encode())
    return run("animator", "sheet", shot, "1", "sheet")


def upload(shot, files):
    folder = folder_of(files)
    return run("stage", "upload", shot, folder).replace(f"{Path(folder)}/", "")


def problems_in(stderr, folder):
    """Returns the reason for each file that was named."""
    problems = [line.removeprefix(f"client.py: {Path(folder)}/").split(": ", 1) for line in stderr.splitlines()]
    check(len(dict(problems)), len(problems))
    return dict(problems)


def upload_with_problems(shot, folder):
    """Returns the usual line, and the problems."""
    done = outcome("stage", "upload", shot, folder)
    check(done.returncode, 1)
    return done.stdout.strip(), problems_in(done.stderr, folder)


def fetch(shot):
    reply = run("compositor", "fetch", shot, "comp", "raw")
    assert not reply.startswith("failed"), reply
    folder = Path("comp", f"{shot}-r1")
    return {str(file.relative_to(folder)): file.read_text() for file in folder.glob("*/*")}


def publish_usual_shot():
    check(submit("walk", USUAL_SHEET), "revision 1 has 3 frames")
    check(upload("walk", USUAL_FILES), "sent 2 pieces: revision 1, published 1")


def frames_in(folder):
    return [file.read_text() for file in sorted(Path(folder).iterdir())]


# The stage's files

def folder_of(files):
    """Makes a new folder that holds just these files."""
    folder = tempfile.mkdtemp(dir=".")
    for name, content in files.items():
        Path(folder, name).parent.mkdir(parents=True, exist_ok=True)
        Path(folder, name).write_text(content)
    return folder


def sized(size):
    def make(file):
        with file.open("wb") as picture:
            picture.truncate(size)
    return make
