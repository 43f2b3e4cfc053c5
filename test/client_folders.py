#!/usr/bin/env python3
"""Tests what the example client's `upload` makes of awkward names, files and folders."""
import errno
import os
import sys
from itertools import combinations, product
from pathlib import Path

from client_harness import (
    CLIENT, check, fetch, folder_of, outcome, problems_in, run, run_tests, sized, submit, upload, upload_with_problems,
    watched,
)
from harness import PIECE_SIZE, digest_of, revise

# Permissions don't stop root, so listing these folders is refused here, for commands that run in this process.
UNLISTABLE = set()


def refuse_listing(event, arguments):
    if event in ["os.listdir", "os.scandir"] and str(arguments[0]) in UNLISTABLE:
        raise PermissionError(errno.EACCES, os.strerror(errno.EACCES), str(arguments[0]))


sys.addaudithook(refuse_listing)


def unlistable(folder):
    folder.mkdir()
    UNLISTABLE.add(str(folder))


def link_to(target):
    return lambda link: link.symlink_to(target)


FILES = {"file": sized(1), "link to a file": link_to(CLIENT), "pipe": os.mkfifo}
BROKEN_LINKS = {
    "link to nothing": link_to("nowhere"),
    "link through a file": link_to(CLIENT / "nowhere"),
    "link to itself": lambda link: link.symlink_to(link.name),
}


def test_preview_beside_a_picture():
    submit("preview", "passes key\nhold a/1 1\n")
    refusal = "failed: client.py: a/1/key.jpg and a/1/key.raw are both a/1 key"
    check(upload("preview", {"a/1/key.jpg": "small", "a/1/key.raw": "full"}), refusal)
    check(upload("preview", {"a/1/key.raw": "full"}), "sent 1 pieces: revision 1, published 1")
    check(fetch("preview"), {"key/0001.raw": "full"})


def test_two_files_for_one_picture():
    """However two names come to mean one picture, nothing is offered until that's settled."""
    names = ["b/1/key", "b/1/key.jpg", "b/1/key.raw", "b/1/key.xmp", "b/01/key.raw"]
    submit("twice", "passes key\nhold a/1 1\nhold b/1 1\n")
    for first, second in combinations(names, 2):
        reply = upload("twice", {"a/1/key.raw": "fine", first: "one", second: "other"})
        assert reply.startswith("failed") and reply.endswith("are both b/1 key"), reply
    check(run("stage", "status", "twice"), "revision 1, published 0\na/1 key unoffered\nb/1 key unoffered")


def test_no_bad_file_stops_the_good_ones():
    """Each way in which a name or a file can be bad comes between good ones, some at the limits."""
    bad_names = ["two words", "wälk", "a.b", "x" * 65, "tab\tbed", " lead", "trail ", f"key {digest_of(b'')}"]
    bad = {
        **{f"{name}/1/key.raw": sized(1) for name in bad_names},
        **{f"m/1/{name}.raw": sized(1) for name in bad_names},
        **{f"m/{take}/key.raw": sized(1) for take in ["notes", "-1", "1.5", "1 2", "²", 2**56 + 1, "9" * 200]},
        "m/1/empty.raw": sized(0),
        "m/1/huge.raw": sized(64 * PIECE_SIZE + 1),
        "m/1/folder": Path.mkdir,
        "m/1/link.raw": lambda file: file.symlink_to("nowhere"),
        "m/1/pipe.raw": os.mkfifo,
    }
    takes = ["0/0", "m/1", f"{'z' * 64}/{2**56}"]
    good = {f"{take}/{lighting}.raw": f"{take} {lighting}" for take in takes for lighting in ["A", "z" * 64]}
    folder = folder_of(good)
    for name, make in {**bad, "m/1/largest.raw": sized(64 * PIECE_SIZE)}.items():
        Path(folder, name).parent.mkdir(parents=True, exist_ok=True)
        make(Path(folder, name))
    revise("mixed", 1, ["A", "z" * 64], [f"hold {take} 1" for take in takes])
    for sent in [6, 0]:
        line, problems = upload_with_problems("mixed", folder)
        check((line, set(problems)), (f"sent {sent} pieces: revision 1, published 1", set(bad)))


def test_folder_named_nearly_like_a_take():
    submit("twelve", "passes key rim\nhold a/12 1\n")
    bad = {"a/1_2/rim.txt": "second try at 1", "a/+12/rim.txt": "plus"}
    line, problems = upload_with_problems("twelve", folder_of({"a/12/key.txt": "key", **bad}))
    check((line, set(problems)), ("sent 1 pieces: revision 1, published 0", set(bad)))
    check(run("stage", "status", "twelve"), "revision 1, published 0\na/12 rim unoffered")
    check(upload("twelve", {"a/012/key.txt": "key", "a/012/rim.txt": "rim"}), "sent 1 pieces: revision 1, published 1")


def test_numbers_are_ascii_digits():
    """Of all the short names made of these characters, just those count as a take's number."""
    names = ["".join(name) for size in [1, 2, 3] for name in product("01_+- \ne\u0661\uff11\u00b2", repeat=size)]
    numbers = {f"p{at}/{name}/key.raw": name.lstrip("0") or "0" for at, name in enumerate(names) if not name.strip("01")}
    files = {f"p{at}/{name}/key.raw": "picture" for at, name in enumerate(names)}
    requests = []
    done = watched("stage", "upload", "numbers", folder_of(files), watch=requests.append)
    check(done.stdout, "sent 0 pieces: revision 0, published 0\n")
    offered = {request[2] for request in requests if request[0] == "OFFER"}
    check((done.returncode, offered), (1, {f"{file.split('/')[0]}/{number}" for file, number in numbers.items()}))
    check([file for file in files if f"/{file}: " not in done.stderr], list(numbers))


def test_mistyped_folder():
    submit("lost", "passes key\nhold a/1 1\n")
    upload("lost", {"a/1/key.txt": "key"})
    Path("plain").write_text("not a folder")
    for name in ["typo", "plain"]:
        done = outcome("stage", "upload", "lost", name)
        check((done.returncode, done.stdout, name in done.stderr), (1, "", True))
    check(upload("lost", {}), "sent 0 pieces: revision 1, published 1")


def test_nothing_is_asked_without_a_folder():
    names = [""]  # as from a shell's variable that isn't set
    for make in [lambda _: None, unlistable, *FILES.values(), *BROKEN_LINKS.values()]:
        names.append(str(Path(folder_of({}), "stage")))
        make(Path(names[-1]))
    for name in names:
        requests = []
        done = watched("stage", "upload", "nowhere", name, watch=requests.append)
        check((done.returncode, done.stdout, requests), (1, "", []))
        assert done.stderr.startswith(f"client.py: {name}: "), done


def test_folder_that_is_partly_unreadable():
    submit("partly", "passes key\nhold a/1 1\n")
    folder = folder_of({"a/1/key.txt": "key", "a/key.txt": "stray", "a/.DS_Store": "hidden", "notes.txt": "notes"})
    for name, make in {"a/2": unlistable, "a/3": link_to("nowhere"), "c": link_to("nowhere")}.items():
        make(Path(folder, name))
    done = watched("stage", "upload", "partly", folder)
    check(set(problems_in(done.stderr, folder)), {"a/key.txt", "a/2", "a/3", "c"})
    check((done.returncode, done.stdout), (1, "sent 1 pieces: revision 1, published 1\n"))


def test_nothing_unread_goes_unnamed():
    """Each kind of entry is put, hidden or not, where a pose or a take would be. The good takes follow it."""
    kinds = {**FILES, **BROKEN_LINKS, "unlistable": unlistable, "empty folder": Path.mkdir}
    elsewhere = Path(folder_of({"1/key.raw": "linked"})).resolve()
    for at, (kind, name) in enumerate(product(kinds, ["0", ".0", "a/0", "a/.0", ".a/0"])):
        folder = folder_of({"a/1/key.raw": "plain", ".a/.keep": ""})
        Path(folder, "a/2").symlink_to(elsewhere / "1")
        Path(folder, "b").symlink_to(elsewhere)
        kinds[kind](Path(folder, name))
        is_named = (
            kind == "unlistable"
            or (kind in BROKEN_LINKS and name in ["0", "a/0", ".a/0"])
            or (kind in FILES and name == "a/0")
        )
        revise(f"odd{at}", 1, ["key"], ["hold a/1 1", "hold a/2 1", "hold b/1 1"])
        done = watched("stage", "upload", f"odd{at}", folder)
        named = [file for file, reason in problems_in(done.stderr, folder).items() if reason]
        check((kind, name, named, done.returncode), (kind, name, [name] * is_named, int(is_named)))
        check(done.stdout, "sent 2 pieces: revision 1, published 1\n")


run_tests(globals())
