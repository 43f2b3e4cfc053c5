#!/usr/bin/env python3
"""Gives the example client awkward sheets and folders."""
import errno
import os
import sys
from concurrent.futures import ThreadPoolExecutor
from itertools import combinations, product
from pathlib import Path
from random import Random

from client_harness import (
    CLIENT, check, fetch, folder_of, outcome, problems_in, run, run_tests, sized, submit, upload, upload_with_problems,
    watched,
)
from harness import PIECE_SIZE, connect, digest_of, file_of, revise

PROTOCOL_WORDS = ["OK", "ERR", "END", "WANT", "DAMAGED", "PIECE", "SKIP"]

# Permissions don't stop root, so listing these folders is refused here, for commands that run in this process.
UNLISTABLE = set()


def refuse_listing(event, arguments):
    if event in ["os.listdir", "os.scandir"] and str(arguments[0]) in UNLISTABLE:
        raise PermissionError(errno.EACCES, os.strerror(errno.EACCES), str(arguments[0]))


sys.addaudithook(refuse_listing)


def test_sheet_with_an_end_line():
    check(submit("ended", "passes key\nhold a/1 2\nEND\nhold b/1 3\n"), "failed: client.py: ERR sheet 3 cue")
    check(connect("animator").ask("STATUS ended"), ["OK", "0", "0", "0"])


def test_pass_called_err():
    check(submit("err", "passes ERR\nhold a/1 2\n"), "revision 1 has 2 frames")
    check(upload("err", {"a/1/ERR.raw": "error pass"}), "sent 1 pieces: revision 1, published 1")
    check(fetch("err"), {"ERR/0001.raw": "error pass", "ERR/0002.raw": "error pass"})


def test_protocol_words_as_names():
    for word in PROTOCOL_WORDS:
        check(submit(word, f"passes {word}\nhold {word}/1 1\n"), "revision 1 has 1 frames")
        check(run("stage", "status", word), f"revision 1, published 0\n{word}/1 {word} unoffered")
        check(upload(word, {f"{word}/1/{word}.raw": f"{word}\n"}), "sent 1 pieces: revision 1, published 1")
        check(fetch(word), {f"{word}/0001.raw": f"{word}\n"})


def test_protocol_words_as_lines():
    """No line that isn't a cue gets past the server, wherever it is and however it ends."""
    for word, ending, at in product(PROTOCOL_WORDS, ["\n", "\r\n"], [1, 2, 3]):
        lines = ["passes key", "hold a/1 2"]
        lines.insert(at - 1, word)
        problem = "passes" if at == 1 else "cue"
        check(submit("stray", ending.join(lines)), f"failed: client.py: ERR sheet {at} {problem}")
    check(connect("animator").ask("STATUS stray"), ["OK", "0", "0", "0"])


def test_preview_beside_a_picture():
    submit("preview", "passes key\nhold a/1 1\n")
    refusal = "failed: client.py: a/1/key.jpg and a/1/key.raw are both a/1 key"
    check(upload("preview", {"a/1/key.jpg": "small", "a/1/key.raw": "full"}), refusal)
    check(upload("preview", {"a/1/key.raw": "full"}), "sent 1 pieces: revision 1, published 1")
    check(fetch("preview"), {"key/0001.raw": "full"})


def test_two_files_for_one_picture():
    """However two names come to mean one picture, nothing is offered until that's settled."""
    names = ["b/1/key", "b/1/key.jpg", "b/1/key.raw", "b/1/key.xmp", "b/01/key.raw"]
    submit("twice", "passes key\nhold a/1 1\nhold b/1 1\n")
    for first, second in combinations(names, 2):
        reply = upload("twice", {"a/1/key.raw": "fine", first: "one", second: "other"})
        assert reply.startswith("failed") and reply.endswith("are both b/1 key"), reply
    check(run("stage", "status", "twice"), "revision 1, published 0\na/1 key unoffered\nb/1 key unoffered")


def test_same_bytes_under_another_name():
    upload("matte", {"a/1/matte.raw": "black"})
    submit("matte", "passes matte\nhold a/1 1\nhold b/1 1\n")
    check(upload("matte", {"b/1/matte.raw": "black"}), "sent 1 pieces: revision 1, published 1")


def test_every_piece_that_the_folder_has_is_sent():
    """The sheet's picture has a full piece and a short one. The folder has them in other pictures."""
    full, short = "x" * PIECE_SIZE, "y"
    for at, (others, sent) in enumerate([
        ([full + short], 2),
        ([short, full + "z"], 2),
        (["z" * PIECE_SIZE + short], 1),
        (["z"], 0),
    ]):
        upload(f"parts{at}", {"a/1/key.raw": full + short})
        submit(f"parts{at}", "passes key\nhold a/1 1\n")
        files = {f"b/{number}/rim.raw": content for number, content in enumerate(others)}
        check(upload(f"parts{at}", files), f"sent {sent} pieces: revision 1, published {int(sent == 2)}")


def test_two_damaged_pictures():
    files = {"a/1/key.raw": "pose a", "b/1/key.raw": "pose b"}
    submit("walk", "passes key\nhold a/1 2\nhold b/1 1\n")
    upload("walk", files)
    for content in files.values():
        file_of(digest_of(content.encode())).write_text("rotten")
    done = outcome("compositor", "fetch", "walk", "comp", "raw")
    assert done.returncode == 1 and "a/1 key" in done.stderr and "b/1 key" in done.stderr, done
    assert not Path("comp/walk-r1").exists()
    check(upload("walk", files), "sent 2 pieces: revision 1, published 1")
    check(fetch("walk"), {"key/0001.raw": "pose a", "key/0002.raw": "pose a", "key/0003.raw": "pose b"})


def test_one_fetch_finds_all_the_damage():
    """Whichever pieces are bad, each picture that has one is named once, and one upload mends them."""
    full = "f" * PIECE_SIZE
    pictures = {"a/1 key": [full, "tail"], "a/1 rim": ["blank"], "b/1 key": ["tail"], "b/1 rim": ["blank"]}
    files = {f"{name.replace(' ', '/')}.raw": "".join(pieces) for name, pieces in pictures.items()}
    submit("hurt", "passes key rim\nhold a/1 2\nhold b/1 1\nrepeat 1 3 1\n")
    upload("hurt", files)
    for count in [1, 2, 3]:
        for bad in combinations([full, "tail", "blank"], count):
            for piece in bad:
                file_of(digest_of(piece.encode())).unlink()
            done = outcome("compositor", "fetch", "hurt", "unsaved", "raw")
            check((done.returncode, done.stdout, os.listdir("unsaved")), (1, "", []))
            for name, pieces in pictures.items():
                check((name, done.stderr.count(name)), (name, int(any(piece in bad for piece in pieces))))
            check(upload("hurt", files), f"sent {count} pieces: revision 1, published 1")
    check(len(fetch("hurt")), 12)


def test_each_piece_of_a_damaged_picture_is_tried():
    files = {"a/1/key.raw": "g" * PIECE_SIZE + "end"}
    submit("long", "passes key\nhold a/1 1\n")
    upload("long", files)
    for piece in [b"g" * PIECE_SIZE, b"end"]:
        file_of(digest_of(piece)).unlink()
    check(outcome("compositor", "fetch", "long", "comp", "raw").returncode, 1)
    check(run("stage", "status", "long"), "revision 1, published 1\na/1 key 0/2")


def test_picture_offered_while_it_was_being_written():
    check(upload("jump", {"a/1/key.txt": "hal"}), "sent 0 pieces: revision 0, published 0")
    bad = {"a/1/key.txt": "half", "a/1/rim.txt": "1", "b/1/key.txt": "", "b/2/key copy.txt": "2", "b/notes/key.txt": "3"}
    submit("jump", "passes key\nhold a/2 2\n")
    line, problems = upload_with_problems("jump", folder_of({**bad, "a/2/key.txt": "retake"}))
    check((line, set(problems)), ("sent 1 pieces: revision 1, published 1", set(bad)))
    check(problems["a/1/key.txt"], "ERR conflict")
    revise("jump", 2, ["rim"], ["hold a/1 1"])
    check(run("stage", "status", "jump"), "revision 2, published 1\na/1 rim unoffered")


def test_half_written_picture_is_withdrawn():
    check(upload("leap", {"a/1/key.txt": "hal"}), "sent 0 pieces: revision 0, published 0")
    finished = {"a/1/key.txt": "half"}
    for _ in range(2):
        check(upload_with_problems("leap", folder_of(finished))[1], {"a/1/key.txt": "ERR conflict"})
    check(run("stage", "withdraw", "leap", "a/1"), "withdrew 1 passes")
    check(run("stage", "withdraw", "leap", "a/1"), "withdrew 0 passes")
    submit("leap", "passes key\nhold a/1 2\n")
    check(upload("leap", finished), "sent 1 pieces: revision 1, published 1")
    check(run("stage", "withdraw", "leap", "a/1"), "failed: client.py: ERR published")
    check(fetch("leap"), {"key/0001.raw": "half", "key/0002.raw": "half"})


def test_no_bad_file_stops_the_good_ones():
    """Each way in which a name or a file can be bad comes between good ones, some at the limits."""
    bad_names = ["two words", "wälk", "a.b", "x" * 65, "tab\tbed", " lead", "trail ", f"key {digest_of(b'')}"]
    bad = {
        **{f"{name}/1/key.raw": sized(1) for name in bad_names},
        **{f"m/1/{name}.raw": sized(1) for name in bad_names},
        **{f"m/{take}/key.raw": sized(1) for take in ["notes", "-1", "1.5", "1 2", "²", 2**56 + 1, "9" * 200]},
        "m/1/empty.raw": sized(0),
        "m/1/huge.raw": sized(64 * PIECE_SIZE + 1),
        "m/1/folder": Path.mkdir,
        "m/1/link.raw": lambda file: file.symlink_to("nowhere"),
        "m/1/pipe.raw": os.mkfifo,
    }
    takes = ["0/0", "m/1", f"{'z' * 64}/{2**56}"]
    good = {f"{take}/{lighting}.raw": f"{take} {lighting}" for take in takes for lighting in ["A", "z" * 64]}
    folder = folder_of(good)
    for name, make in {**bad, "m/1/largest.raw": sized(64 * PIECE_SIZE)}.items():
        Path(folder, name).parent.mkdir(parents=True, exist_ok=True)
        make(Path(folder, name))
    revise("mixed", 1, ["A", "z" * 64], [f"hold {take} 1" for take in takes])
    for sent in [6, 0]:
        line, problems = upload_with_problems("mixed", folder)
        check((line, set(problems)), (f"sent {sent} pieces: revision 1, published 1", set(bad)))


def test_mistyped_folder():
    submit("lost", "passes key\nhold a/1 1\n")
    upload("lost", {"a/1/key.txt": "key"})
    Path("plain").write_text("not a folder")
    for name in ["typo", "plain"]:
        done = outcome("stage", "upload", "lost", name)
        check((done.returncode, done.stdout, name in done.stderr), (1, "", True))
    check(upload("lost", {}), "sent 0 pieces: revision 1, published 1")


def unlistable(folder):
    folder.mkdir()
    UNLISTABLE.add(str(folder))


def link_to(target):
    return lambda link: link.symlink_to(target)


def test_folder_that_is_partly_unreadable():
    submit("partly", "passes key\nhold a/1 1\n")
    folder = folder_of({"a/1/key.txt": "key", "a/key.txt": "stray", "a/.DS_Store": "hidden", "notes.txt": "notes"})
    for name, make in {"a/2": unlistable, "a/3": link_to("nowhere"), "c": link_to("nowhere")}.items():
        make(Path(folder, name))
    done = watched("stage", "upload", "partly", folder)
    check(set(problems_in(done.stderr, folder)), {"a/key.txt", "a/2", "a/3", "c"})
    check((done.returncode, done.stdout), (1, "sent 1 pieces: revision 1, published 1\n"))


FILES = {"file": sized(1), "link to a file": link_to(CLIENT), "pipe": os.mkfifo}
BROKEN_LINKS = {
    "link to nothing": link_to("nowhere"),
    "link through a file": link_to(CLIENT / "nowhere"),
    "link to itself": lambda link: link.symlink_to(link.name),
}


def test_nothing_is_asked_without_a_folder():
    names = [""]  # as from a shell's variable that isn't set
    for make in [lambda _: None, unlistable, *FILES.values(), *BROKEN_LINKS.values()]:
        names.append(str(Path(folder_of({}), "stage")))
        make(Path(names[-1]))
    for name in names:
        requests = []
        done = watched("stage", "upload", "nowhere", name, watch=requests.append)
        check((done.returncode, done.stdout, requests), (1, "", []))
        assert done.stderr.startswith(f"client.py: {name}: "), done


def test_nothing_unread_goes_unnamed():
    """Each kind of entry is put, hidden or not, where a pose or a take would be. The good takes follow it."""
    kinds = {**FILES, **BROKEN_LINKS, "unlistable": unlistable, "empty folder": Path.mkdir}
    elsewhere = Path(folder_of({"1/key.raw": "linked"})).resolve()
    for at, (kind, name) in enumerate(product(kinds, ["0", ".0", "a/0", "a/.0", ".a/0"])):
        folder = folder_of({"a/1/key.raw": "plain", ".a/.keep": ""})
        Path(folder, "a/2").symlink_to(elsewhere / "1")
        Path(folder, "b").symlink_to(elsewhere)
        kinds[kind](Path(folder, name))
        is_named = (
            kind == "unlistable"
            or (kind in BROKEN_LINKS and name in ["0", "a/0", ".a/0"])
            or (kind in FILES and name == "a/0")
        )
        revise(f"odd{at}", 1, ["key"], ["hold a/1 1", "hold a/2 1", "hold b/1 1"])
        done = watched("stage", "upload", f"odd{at}", folder)
        named = [file for file, reason in problems_in(done.stderr, folder).items() if reason]
        check((kind, name, named, done.returncode), (kind, name, [name] * is_named, int(is_named)))
        check(done.stdout, "sent 2 pieces: revision 1, published 1\n")


def test_folder_named_nearly_like_a_take():
    submit("twelve", "passes key rim\nhold a/12 1\n")
    bad = {"a/1_2/rim.txt": "second try at 1", "a/+12/rim.txt": "plus"}
    line, problems = upload_with_problems("twelve", folder_of({"a/12/key.txt": "key", **bad}))
    check((line, set(problems)), ("sent 1 pieces: revision 1, published 0", set(bad)))
    check(run("stage", "status", "twelve"), "revision 1, published 0\na/12 rim unoffered")
    check(upload("twelve", {"a/012/key.txt": "key", "a/012/rim.txt": "rim"}), "sent 1 pieces: revision 1, published 1")


def test_numbers_are_ascii_digits():
    """Of all the short names made of these characters, just those count as a take's number."""
    names = ["".join(name) for size in [1, 2, 3] for name in product("01_+- \ne\u0661\uff11\u00b2", repeat=size)]
    numbers = {f"p{at}/{name}/key.raw": name.lstrip("0") or "0" for at, name in enumerate(names) if not name.strip("01")}
    files = {f"p{at}/{name}/key.raw": "picture" for at, name in enumerate(names)}
    requests = []
    done = watched("stage", "upload", "numbers", folder_of(files), watch=requests.append)
    check(done.stdout, "sent 0 pieces: revision 0, published 0\n")
    offered = {request[2] for request in requests if request[0] == "OFFER"}
    check((done.returncode, offered), (1, {f"{file.split('/')[0]}/{number}" for file, number in numbers.items()}))
    check([file for file in files if f"/{file}: " not in done.stderr], list(numbers))


def test_revisions_are_ascii_digits():
    submit("one", "passes key\nhold a/1 1\n")
    upload("one", {"a/1/key.raw": "picture"})
    for number in ["0_1", "+1", " 1", "1\n", "\u0661", "\uff11", "01"]:
        for command in [["animator", "prune", "one"], ["compositor", "fetch", "one", folder_of({}), "raw"]]:
            check((command[1], number, outcome(*command, number).returncode), (command[1], number, int(number != "01")))


def test_conflict_stops_just_its_take():
    """However its number is written. What was offered earlier, and is unchanged, can still be sent."""
    upload("reshot", {"a/1/key.raw": "first", "a/1/matte.raw": "kept"})
    submit("reshot", "passes matte\nhold a/1 1\nhold a/10 1\nhold b/1 1\n")
    stopped = {"a/01/key.raw": "second", "a/1/matte.raw": "kept", "a/1/rim.raw": "new"}
    line, problems = upload_with_problems("reshot", folder_of({**stopped, "a/10/matte.raw": "10", "b/1/matte.raw": "b"}))
    check((line, set(problems)), ("sent 3 pieces: revision 1, published 1", set(stopped)))
    revise("reshot", 2, ["rim"], ["hold a/1 1"])
    check(run("stage", "status", "reshot"), "revision 2, published 1\na/1 rim unoffered")


def test_reshoot_with_a_new_pass():
    for other in ["rim", "fill"]:
        shot = f"again-{other}"
        submit(shot, f"passes key {other}\nhold a/1 2\n")
        check(upload(shot, {"a/1/key.txt": "old"}), "sent 1 pieces: revision 1, published 0")
        reshot = {"a/1/key.txt": "new", f"a/1/{other}.txt": "more"}
        line, problems = upload_with_problems(shot, folder_of(reshot))
        check((line, set(problems)), ("sent 0 pieces: revision 1, published 0", set(reshot)))
        check(run("stage", "status", shot), f"revision 1, published 0\na/1 {other} unoffered")
        check(run("stage", "withdraw", shot, "a/1"), "withdrew 1 passes")
        check(upload(shot, reshot), "sent 2 pieces: revision 1, published 1")
        frames = fetch(shot)
        check([frames["key/0001.raw"], frames["key/0002.raw"]], ["new", "new"])


def test_new_pass_whose_bytes_have_arrived():
    """Offering it would publish the shot at once, with nothing to pull."""
    submit("black", "passes key fill\nhold a/1 1\nhold b/1 1\n")
    files = {"a/1/key.txt": "a", "b/1/key.txt": "b", "b/1/fill.txt": "black"}
    check(upload("black", files), "sent 3 pieces: revision 1, published 0")
    reshot = {"a/1/key.txt": "changed", "a/1/fill.txt": "black"}
    line, problems = upload_with_problems("black", folder_of({**files, **reshot}))
    check((line, set(problems)), ("sent 0 pieces: revision 1, published 0", set(reshot)))
    check(upload("black", {**reshot, **files}), "sent 0 pieces: revision 1, published 1")


def test_takes_are_never_mixed():
    """Each of three passes of a take has each history, and its number is written in two ways."""
    # What was offered earlier, and what its file holds now. An empty file is one that's being written.
    histories = list(product([None, "old"], [None, "old", "new", ""]))
    passes = ["fill", "key", "rim"]
    earlier, now, named, lacking, to_send = {}, {}, set(), [], set()
    takes = {f"a/{number}": history for number, history in enumerate(product(histories, repeat=3))}
    for take, history in takes.items():
        is_reshot = any(was and holds not in [None, was] for was, holds in history)
        for lighting, zeros, (was, holds) in zip(passes, ["", "0", ""], history):
            file = f"a/{zeros}{take[2:]}/{lighting}.raw"
            if was:
                earlier[file] = f"{was} {file}"
            if holds is not None:
                now[file] = holds and f"{holds} {file}"
                if is_reshot or not holds:
                    named.add(file)
            on_offer = was or (not is_reshot and holds)
            if not on_offer:
                lacking.append(f"{take} {lighting} unoffered")
            elif on_offer != holds:
                lacking.append(f"{take} {lighting} 0/1")
            else:
                to_send.add(file)
    check(upload("shoots", earlier), "sent 0 pieces: revision 0, published 0")
    revise("shoots", 1, passes, [f"hold {take} 1" for take in takes])
    line, problems = upload_with_problems("shoots", folder_of(now))
    check(line, f"sent {len(to_send)} pieces: revision 1, published 0")
    check(set(problems), named)
    check(run("stage", "status", "shoots").splitlines()[1:], lacking)


def test_conflict_from_an_upload_that_overlaps():
    """The other upload offers key just before this one's first offer. No pass is added once that's found."""
    submit("overlap", "passes key rim\nhold a/1 1\n")
    files = {"a/1/fill.raw": "fill", "a/1/key.raw": "key", "a/1/rim.raw": "rim"}
    folder = folder_of(files)

    def watch(request):
        if request[0] == "OFFER":
            connect("stage").ask(f"OFFER overlap a/1 key {digest_of(b'another')}")

    done = watched("stage", "upload", "overlap", folder, watch=watch)
    check((done.returncode, set(problems_in(done.stderr, folder))), (1, set(files)))
    check(run("stage", "status", "overlap"), "revision 1, published 0\na/1 key 0/1\na/1 rim unoffered")


def test_full_shot_is_still_pulled():
    def offer_pass(lighting):
        stage = connect("stage")
        for pose in range(625):
            count = 63 if (lighting, pose) == (0, 0) else 64
            stage.ask(f"OFFER full p{pose}/1 {lighting} {' '.join([digest_of(b'')] * count)}")

    with ThreadPoolExecutor(25) as pool:
        list(pool.map(offer_pass, range(25)))
    submit("full", "passes key\nhold a/1 1\n")
    found = upload_with_problems("full", folder_of({"a/1/key.raw": "last", "b/1/key.raw": "too many"}))
    check(found, ("sent 1 pieces: revision 1, published 1", {"b/1/key.raw": "ERR full"}))


def test_file_that_goes_bad_after_its_offer():
    for shot, spoil in [("gone", Path.unlink), ("emptied", sized(0))]:
        submit(shot, "passes key\nhold a/1 1\nhold b/1 1\n")
        folder = folder_of({"a/1/key.raw": "a", "b/1/key.raw": "b"})

        def watch(request):
            if request[0] == "PULL":
                spoil(Path(folder, "a/1/key.raw"))

        done = watched("stage", "upload", shot, folder, watch=watch)
        check((done.returncode, done.stdout), (1, "sent 1 pieces: revision 1, published 0\n"))
        assert "a/1/key.raw" in done.stderr


def test_shown_sheet_can_be_sent_back():
    for shot, text in [
        ("shown", "passes key\nhold a/1 2\nhold b/1 1\n"),
        ("awkward", "\n# END\npasses  END ERR\n\n\thold END/1 3  # café\u2028END \n"),
    ]:
        submit(shot, text)
        done = outcome("compositor", "show", shot)
        check((done.returncode, done.stdout, done.stderr), (0, text, "revision 1\n"))
        check(submit(shot, done.stdout), "revision 1 has 3 frames")
    revise("shown", 2, ["rim"], ["hold c/1 1"])
    done = outcome("animator", "show", "shown")
    check((done.stdout, done.stderr), ("passes rim\nhold c/1 1\n", "revision 2\n"))
    done = outcome("animator", "show", "nothing")
    check((done.returncode, done.stdout, done.stderr), (1, "", "client.py: ERR unknown\n"))


def test_editing_a_held_frame():
    submit("held", "passes key rim\nhold a/1 2\n")
    upload("held", {"a/1/key.txt": "A", "a/1/rim.txt": "A"})
    requests = []
    done = watched("compositor", "fetch", "held", "comp", "txt", watch=requests.append)
    check(done.stdout, "comp/held-r1: 2 frames of key rim, from 1 pictures\n")
    check([request[0] for request in requests].count("GET"), 1)
    Path("comp/held-r1/key/0001.txt").write_text("painted over")
    check([file.read_text() for file in sorted(Path("comp/held-r1").glob("*/*"))], ["painted over", "A", "A", "A"])


def test_every_frame_is_its_own_file():
    """However frames come to share a picture, and however many do, it's downloaded once."""
    passes = ["key", "rim", "fill", "matte", "sky", "fog", "glow"]
    long = "l" * PIECE_SIZE + "tail"
    pictures = {f"{take}/{lighting}.raw": "black" for take in ["a/1", "b/1", "c/1"] for lighting in passes}
    pictures.update({"b/1/key.raw": long, "b/1/rim.raw": "b", "c/1/key.raw": "c", "c/1/sky.raw": long})
    for at, (cues, takes, piece_count) in enumerate([
        (["hold a/1 1", "hold b/1 2", "hold c/1 1"], ["a/1", "b/1", "b/1", "c/1"], 5),
        (["hold b/1 1", "hold a/1 1", "repeat 1 2 1", "replace a/1 c/1"], ["b/1", "c/1"] * 2, 5),
        (["hold a/1 9999"], ["a/1"] * 9_999, 1),
    ]):
        revise("own", at + 1, passes, cues)
        upload("own", pictures)
        requests = []
        watched("compositor", "fetch", "own", "comp", "raw", watch=requests.append)
        check([request[0] for request in requests].count("GET"), piece_count)
        for lighting, (position, take) in product(passes, enumerate(takes)):
            file = Path(f"comp/own-r{at + 1}/{lighting}/{position + 1:04}.raw")
            check((file, file.is_symlink(), file.stat().st_nlink), (file, False, 1))
            assert file.read_text() == pictures[f"{take}/{lighting}.raw"], file


def test_pins_and_prunes():
    files = {"a/1/key.txt": "A" * 10, "b/1/key.txt": "B" * 200, "c/1/key.txt": "C" * 3000}
    for at, cues in enumerate([["hold a/1 2", "hold b/1 1"], ["hold b/1 4"], ["hold c/1 5"]]):
        revise("old", at + 1, ["key"], cues)
        upload("old", files)
    check(run("compositor", "pin", "old", "1"), "pinned revision 1")
    check(run("animator", "prune", "old", "3", "dry"), "would retire 1 revisions, drop 0 pieces and free 0 bytes")
    for mistyped in ["DRY", "--dry", "", "dry-run"]:
        check(outcome("animator", "prune", "old", "3", mistyped).returncode, 1)
    check(run("animator", "prune", "old", "3"), "retired 1 revisions, dropped 0 pieces and freed 0 bytes")
    check(run("stage", "history", "old"), "1 3 pinned\n3 5")
    check(run("compositor", "fetch", "old", "older", "txt", "1"), "older/old-r1: 3 frames of key, from 2 pictures")
    check([file.read_text() for file in sorted(Path("older/old-r1/key").iterdir())], ["A" * 10, "A" * 10, "B" * 200])
    done = outcome("compositor", "fetch", "old", "older", "txt", "2")
    check((done.returncode, done.stderr, os.listdir("older")), (1, "client.py: ERR unknown\n", ["old-r1"]))
    check(run("compositor", "unpin", "old", "1"), "unpinned revision 1")
    check(run("animator", "prune", "old", "3"), "retired 1 revisions, dropped 2 pieces and freed 210 bytes")


UPLOAD = "Have the stage upload the shot, and fetch it again"
BACKUP = (
    "The current sheet doesn't show it, so restore it from a backup, "
    "or send a sheet that shows it again and then upload"
)


def advice_on(shot, revision):
    """Returns the advice for each picture that keeps that revision from being fetched."""
    folder = folder_of({})
    done = outcome("compositor", "fetch", shot, folder, "txt", revision)
    *lines, last = [line.removeprefix("client.py: ") for line in done.stderr.splitlines()]
    check((done.returncode, done.stdout, os.listdir(folder)), (1, "", []))
    check(last, f"{Path(folder)}/{shot}-r{revision} wasn't saved")
    return dict(line.split(": ERR damaged. ") for line in lines)


def test_lost_picture_that_the_sheet_has_dropped():
    files = {"a/1/key.txt": "pinned a", "b/1/key.txt": "pinned b"}
    submit("kept", "passes key\nhold a/1 1\nhold b/1 1\n")
    upload("kept", files)
    run("compositor", "pin", "kept", "1")
    revise("kept", 2, ["key"], ["hold b/1 1"])
    file_of(digest_of(b"pinned a")).unlink()
    check(advice_on("kept", "1"), {"a/1 key": BACKUP})
    check(upload("kept", files), "sent 0 pieces: revision 2, published 2")
    revise("kept", 3, ["key"], ["hold a/1 1"])
    check(advice_on("kept", "1"), {"a/1 key": UPLOAD})
    check(upload("kept", files), "sent 1 pieces: revision 3, published 3")
    check(run("compositor", "fetch", "kept", "comp", "txt", "1"), "comp/kept-r1: 2 frames of key, from 2 pictures")
    check([file.read_text() for file in sorted(Path("comp/kept-r1/key").iterdir())], list(files.values()))


def random_sheet(random, takes, passes):
    """Returns a sheet with each kind of cue, written in odd ways."""
    def spelled(take, most_zeros=2):
        return take.replace("/", "/" + "0" * random.choice([0, most_zeros]))

    lines, frames = [f"passes {' '.join(random.sample(passes, random.randint(1, len(passes))))}"], set()
    for _ in range(random.randint(1, 6)):
        take = random.choice(takes)
        cue = random.choice(["hold", "replace", "repeat", "comment"]) if frames else "hold"
        if cue == "hold":
            lines.append(f"hold {spelled(take, 8_000)} 2")
            frames.add(take)
        elif cue == "replace":
            old = random.choice(sorted(frames))
            lines.append(f"replace {spelled(old)} {spelled(take)}")
            frames = frames - {old} | {take}
        else:
            lines.append("repeat 1 2 1" if cue == "repeat" else f"# cut\r\u2028hold {take} 1")
    ends = ["\n", "\r\n", "\n\n", "# passes key\n"]
    return "".join(line.replace(" ", random.choice([" ", " \t"])) + random.choice(ends) for line in ["", *lines])


def test_advice_to_upload_is_given_just_when_it_works():
    """Every picture of revision 1 is lost, under one current sheet after another."""
    takes, passes = ["a/1", "a/10", "hold/0", "passes/1"], ["key", "hold"]
    pictures = {f"{take} {lighting}": f"advice {take} {lighting}" for take, lighting in product(takes, passes)}
    files = {f"{name.replace(' ', '/')}.txt": content for name, content in pictures.items()}
    revise("advice", 1, passes, [f"hold {take} 1" for take in takes])
    upload("advice", files)
    random = Random(1)
    for revision in range(2, 42):
        for content in pictures.values():
            file_of(digest_of(content.encode())).unlink(missing_ok=True)
        text = random_sheet(random, takes, passes)
        connect("animator").ask(f"SHEET advice {revision}\n{text}END")
        advice = advice_on("advice", "1")
        upload("advice", files)
        is_mended = {name: file_of(digest_of(content.encode())).exists() for name, content in pictures.items()}
        check((text, advice), (text, {name: UPLOAD if is_mended[name] else BACKUP for name in pictures}))


def test_revision_retired_partway_through_a_fetch():
    """The prune comes just before one of the fetch's requests. Revision 2 keeps one picture or both."""
    for at, (prune_before, keeps_both, is_damaged) in enumerate(product(range(3), [False, True], [False, True])):
        shot, folder = f"cut{at}", f"comp{at}"
        files = {"a/1/key.raw": f"{shot} a", "b/1/key.raw": f"{shot} b"}
        submit(shot, "passes key\nhold a/1 1\nhold b/1 1\n")
        upload(shot, files)
        if is_damaged:
            file_of(digest_of(f"{shot} a".encode())).unlink()
        requests = []

        def watch(request):
            requests.append(request)
            if len(requests) == prune_before + 2:  # The first is a WAIT.
                revise(shot, 2, ["key"], ["hold a/1 2"] + ["hold b/1 1"] * keeps_both)
                upload(shot, files)
                check(connect("animator").ask(f"PRUNE {shot} 2")[:2], ["OK", "1"])

        done = watched("compositor", "fetch", shot, folder, "raw", watch=watch)
        if keeps_both and prune_before > 0 and not is_damaged:
            check((at, done.returncode), (at, 0))
            check([file.read_text() for file in sorted(Path(folder).glob("*/key/*"))], list(files.values()))
        else:
            retired = f"client.py: {folder}/{shot}-r1 wasn't saved, since that revision was retired meanwhile\n"
            check((at, done.returncode, done.stderr), (at, 1, retired))
            check(list(Path(folder).glob("*")), [])


run_tests(globals())
