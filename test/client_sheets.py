#!/usr/bin/env python3
"""Tests the example client's `sheet` and `show`, and names that are also words of the protocol."""
from itertools import product

from client_harness import check, fetch, outcome, run, run_tests, submit, upload
from harness import connect, revise

PROTOCOL_WORDS = ["OK", "ERR", "END", "WANT", "DAMAGED", "PIECE", "SKIP"]


def test_sheet_with_an_end_line():
    check(submit("ended", "passes key\nhold a/1 2\nEND\nhold b/1 3\n"), "failed: client.py: ERR sheet 3 cue")
    check(connect("animator").ask("STATUS ended"), ["OK", "0", "0", "0"])


def test_shown_sheet_can_be_sent_back():
    for shot, text in [
        ("shown", "passes key\nhold a/1 2\nhold b/1 1\n"),
        ("awkward", "\n# END\npasses  END ERR\n\n\thold END/1 3  # café\u2028END \n"),
    ]:
        submit(shot, text)
        done = outcome("compositor", "show", shot)
        check((done.returncode, done.stdout, done.stderr), (0, text, "revision 1\n"))
        check(submit(shot, done.stdout), "revision 1 has 3 frames")
    revise("shown", 2, ["rim"], ["hold c/1 1"])
    done = outcome("animator", "show", "shown")
    check((done.stdout, done.stderr), ("passes rim\nhold c/1 1\n", "revision 2\n"))
    done = outcome("animator", "show", "nothing")
    check((done.returncode, done.stdout, done.stderr), (1, "", "client.py: ERR unknown\n"))


def test_pass_called_err():
    check(submit("err", "passes ERR\nhold a/1 2\n"), "revision 1 has 2 frames")
    check(upload("err", {"a/1/ERR.raw": "error pass"}), "sent 1 pieces: revision 1, published 1")
    check(fetch("err"), {"ERR/0001.raw": "error pass", "ERR/0002.raw": "error pass"})


def test_protocol_words_as_names():
    for word in PROTOCOL_WORDS:
        check(submit(word, f"passes {word}\nhold {word}/1 1\n"), "revision 1 has 1 frames")
        check(run("stage", "status", word), f"revision 1, published 0\n{word}/1 {word} unoffered")
        check(upload(word, {f"{word}/1/{word}.raw": f"{word}\n"}), "sent 1 pieces: revision 1, published 1")
        check(fetch(word), {f"{word}/0001.raw": f"{word}\n"})


def test_protocol_words_as_lines():
    """No line that isn't a cue gets past the server, wherever it is and however it ends."""
    for word, ending, at in product(PROTOCOL_WORDS, ["\n", "\r\n"], [1, 2, 3]):
        lines = ["passes key", "hold a/1 2"]
        lines.insert(at - 1, word)
        problem = "passes" if at == 1 else "cue"
        check(submit("stray", ending.join(lines)), f"failed: client.py: ERR sheet {at} {problem}")
    check(connect("animator").ask("STATUS stray"), ["OK", "0", "0", "0"])


run_tests(globals())
