#!/usr/bin/env python3
"""A small client for all three roles. Set SERVER to HOST:PORT, and TOKEN to your token.

client.py sheet   SHOT REVISION FILE     submit a revision of the exposure sheet
client.py show    SHOT                   print the sheet, and its revision on standard error
client.py upload  SHOT FOLDER            offer FOLDER/POSE/TAKE/PASS.*, and send what's requested
client.py withdraw SHOT POSE/TAKE        take back every pass of that take, so that it can be offered afresh
client.py status  SHOT                   list the pictures that the sheet is waiting for
client.py fetch   SHOT FOLDER EXTENSION [REVISION]
                                         save that revision, or wait until the current one is published,
                                         as FOLDER/SHOT-rREVISION/PASS/0001.EXTENSION and so on
client.py history SHOT                   list the revisions that can be fetched, with their frame counts
client.py pin     SHOT REVISION          keep that revision through prunes
client.py unpin   SHOT REVISION          let the next prune retire it
client.py prune   SHOT REVISION [dry]    clear out old work, given the current revision, or just say what would go
"""
import hashlib
import os
import re
import shutil
import socket
import sys
import tempfile
from collections import namedtuple
from itertools import islice, product
from pathlib import Path
from stat import S_ISREG

PIECE_SIZE = 8 << 20
MAX_PIECES = 64
MAX_TAKE = 1 << 56

# The levels of the stage's folder.
POSE, TAKE, PICTURE = range(3)

Frame = namedtuple("Frame", "lighting number take digests")


class Failure(Exception):
    """Ends the command with this message, unless it's caught. The kinds that a command handles have classes below."""


class Conflict(Failure):
    pass


class Damaged(Failure):
    pass


class Full(Failure):
    pass


class Unknown(Failure):
    pass


REFUSALS = {"conflict": Conflict, "damaged": Damaged, "full": Full, "unknown": Unknown}


class BadFile(Exception):
    """Says why one of the stage's files can't be offered or sent. The others still can."""


class Connection:
    def __init__(self, server, token):
        host, port = server.rsplit(":", 1)
        self.socket = socket.create_connection((host.strip("[]"), int(port)))
        self.socket.setsockopt(socket.IPPROTO_TCP, socket.TCP_NODELAY, 1)
        self.input = self.socket.makefile("rb")
        self.ask(f"AUTH {token}")

    def read_line(self):
        line = self.input.readline()
        if not line.endswith(b"\n"):
            raise Failure("the server closed the connection")
        return line

    def read(self):
        """Returns the words of the next line."""
        return self.read_line().decode().split()

    def read_reply(self):
        """Like `read`, for a line that may be a refusal. One in a listing may just be a pass called ERR."""
        words = self.read()
        if words[0] == "ERR":
            raise REFUSALS.get(words[1], Failure)(" ".join(words))
        return words

    def ask(self, request, body=b""):
        self.socket.sendall(f"{request}\n".encode() + body)
        return self.read_reply()


def complain(problem):
    print(f"client.py: {problem}", file=sys.stderr)


def digest_of(piece):
    return hashlib.sha256(piece).hexdigest()


def is_number(word):
    """`int` accepts more, such as 1_2 for 12."""
    return word.isascii() and word.isdigit()


def parse_revision(word):
    if not is_number(word):
        raise Failure(f"{word!r} isn't a revision's number")
    return int(word)


def take_name(pose, number):
    """Writes a take as the server does. A sheet's number can have more leading zeros than `int` will read."""
    return f"{pose}/{number.lstrip('0') or 0}"


def sheet(connection, shot, revision, file):
    # A line that's just END would cut the sheet short. Indented, it's refused like any other bad cue.
    lines = Path(file).read_text().rstrip("\n").split("\n")
    text = "\n".join(" END" if line == "END" else line for line in lines)
    _, frames = connection.ask(f"SHEET {shot} {revision}\n{text}\nEND")
    print(f"revision {revision} has {frames} frames")


def read_sheet(connection, shot):
    _, revision = connection.ask(f"SHOW {shot}")
    return revision, list(iter(connection.read_line, b"END\n"))


def show(connection, shot):
    # Nothing is printed until it has all arrived, since part of a sheet could pass for a whole one.
    revision, lines = read_sheet(connection, shot)
    sys.stdout.buffer.write(b"".join(lines))
    print(f"revision {revision}", file=sys.stderr)


def exposure_of(file):
    """Returns a file's take and pass. They're checked here, since the server hangs up on a bad one."""
    pose, number, lighting = file.parent.parent.name, file.parent.name, file.stem
    for name in [pose, lighting]:
        if not re.fullmatch(r"[A-Za-z0-9_-]{1,64}", name):
            raise BadFile(f"{name!r} isn't 1 to 64 ASCII letters, digits, _ or -")
    if not is_number(number) or int(number) > MAX_TAKE:
        raise BadFile(f"{number!r} isn't a take's number")
    return take_name(pose, number), lighting


def is_passed_over(entry, level):
    """Whether to say nothing of an entry that isn't a pose's or take's folder."""
    if entry.name.startswith("."):
        return True

    # A file that's in no pose's folder can't be a picture. A broken link there might have been a folder of them.
    is_outside_poses = level == POSE or (level == TAKE and entry.parent.name.startswith("."))
    return is_outside_poses and os.path.exists(entry)


def why_not_a_folder(entry):
    try:
        entry.stat()
    except OSError as failure:
        problem = "it's a broken link" if os.path.islink(entry) else "it can't be listed"
        return f"{problem} ({failure.strerror})"
    return "it isn't in a take's folder"


def walk(entries, level):
    """Yields each file of each take with None, and each other entry to name with its problem.

    `glob` would hide the folders that it can't read."""
    for entry in entries:
        if level != PICTURE and os.path.isdir(entry):
            try:
                inside = sorted(entry.iterdir())
            except OSError as failure:
                yield entry, f"it can't be listed ({failure.strerror})"
            else:
                yield from walk(inside, level + 1)
        elif not is_passed_over(entry, level):
            yield entry, None if level == PICTURE else why_not_a_folder(entry)


def find_files(folder):
    try:
        names = sorted(os.listdir(folder))
    except OSError as failure:
        raise Failure(f"{folder}: {failure.strerror}")
    return walk([Path(folder, name) for name in names], POSE)


def read_pieces(file, start=0):
    """Yields one piece or more, beginning with that one."""
    try:
        if not S_ISREG(file.stat().st_mode):
            raise BadFile("it isn't a regular file")
        with file.open("rb") as picture:
            picture.seek(start * PIECE_SIZE)
            if not picture.peek(1):
                raise BadFile("it has been cut short" if start else "it's empty")
            yield from iter(lambda: picture.read(PIECE_SIZE), b"")
    except OSError as failure:
        raise BadFile(failure.strerror)


def read_digests(file):
    digests = [digest_of(piece) for piece in islice(read_pieces(file), MAX_PIECES + 1)]
    if len(digests) > MAX_PIECES:
        raise BadFile(f"it's over {MAX_PIECES * PIECE_SIZE >> 20} MiB")
    return digests


class Upload:
    """One upload of a shot. It carries on past the files that it has to leave out, and names each of them once."""

    def __init__(self, connection, shot):
        self.connection, self.shot = connection, shot
        self.left_out = set()
        self.places = {}  # Where each piece is, by digest. The server may ask for it under another picture's name.
        self.sent = 0

    def leave_out(self, file, reason):
        if file not in self.left_out:
            complain(f"{file}: {reason}")
        self.left_out.add(file)

    def find_takes(self, folder):
        """Returns each take's files, by pass. A wrong offer could be published, so this doesn't choose between two."""
        takes = {}
        for file, problem in find_files(folder):
            if problem:
                self.leave_out(file, problem)
                continue
            try:
                take, lighting = exposure_of(file)
            except BadFile as bad_name:
                self.leave_out(file, bad_name)
                continue
            files = takes.setdefault(take, {})
            if lighting in files:
                raise Failure(f"{files[lighting]} and {file} are both {take} {lighting}")
            files[lighting] = file
        return takes

    def read_pictures(self, files):
        """Returns each good file's digests, by pass."""
        pictures = {}
        for lighting, file in files.items():
            try:
                pictures[lighting] = read_digests(file)
                self.places.update({digest: (file, at) for at, digest in enumerate(pictures[lighting])})
            except BadFile as problem:
                self.leave_out(file, problem)
        return pictures

    def find_conflicts(self, take, files, pictures):
        """A bad file conflicts with any offer, since it may be a new picture that's still being written."""
        offered = {lighting: self.connection.ask(f"OFFERED {self.shot} {take} {lighting}")[1:] for lighting in files}
        return {lighting for lighting, digests in offered.items() if digests and digests != pictures.get(lighting)}

    def offer_until_conflict(self, take, files, pictures):
        """Returns the conflicts, as `find_conflicts` does. There's one only if another upload has come between."""
        for lighting, digests in pictures.items():
            try:
                self.connection.ask(f"OFFER {self.shot} {take} {lighting} {' '.join(digests)}")
            except Conflict:
                return {lighting}
            except Full as refusal:
                self.leave_out(files[lighting], refusal)
            except Failure as failure:  # The connection has been closed.
                raise Failure(f"{files[lighting]}: {failure}")
        return set()

    def offer_take(self, take, files):
        """Adds no pass to a take once it has found a conflict there."""
        pictures = self.read_pictures(files)
        conflicts = self.find_conflicts(take, files, pictures) or self.offer_until_conflict(take, files, pictures)
        if conflicts:
            reshot = f"{take} has a conflict, so it may have been shot again"
            for lighting, file in files.items():
                self.leave_out(file, "ERR conflict" if lighting in conflicts else reshot)

    def send_piece(self, digest):
        """Answers a WANT, and returns the server's next line."""
        if digest not in self.places:
            return self.connection.ask("SKIP")
        file, at = self.places[digest]
        try:
            piece = next(read_pieces(file, at))
        except BadFile as problem:
            self.leave_out(file, problem)
            return self.connection.ask("SKIP")
        self.sent += 1
        return self.connection.ask(f"PIECE {len(piece)}", piece)

    def pull(self):
        """Returns the shot's current and published revisions, once the server wants no more."""
        line = self.connection.ask(f"PULL {self.shot}")
        while line[0] != "OK":
            if line[0] == "DAMAGED":
                print(f"piece {line[1]} was damaged, so upload again", file=sys.stderr)
                line = self.connection.read_reply()
            else:
                line = self.send_piece(line[4])
        return line[1], line[2]


def upload(connection, shot, folder):
    job = Upload(connection, shot)
    for take, files in job.find_takes(folder).items():
        job.offer_take(take, files)
    revision, published = job.pull()
    print(f"sent {job.sent} pieces: revision {revision}, published {published}")
    return 1 if job.left_out else 0


def withdraw(connection, shot, take):
    _, passes = connection.ask(f"WITHDRAW {shot} {take}")
    print(f"withdrew {passes} passes")


def status(connection, shot):
    _, revision, published, count = connection.ask(f"STATUS {shot}")
    print(f"revision {revision}, published {published}")
    for _ in range(int(count)):
        print(*connection.read())


def read_history(connection, shot):
    _, count = connection.ask(f"HISTORY {shot}")
    return [connection.read() for _ in range(int(count))]


def history(connection, shot):
    for words in read_history(connection, shot):
        print(*words)


def pin(connection, shot, revision):
    connection.ask(f"PIN {shot} {revision}")
    print(f"pinned revision {revision}")


def unpin(connection, shot, revision):
    connection.ask(f"UNPIN {shot} {revision}")
    print(f"unpinned revision {revision}")


def prune(connection, shot, revision, mode=None):
    if mode not in [None, "dry"]:
        raise Failure(f"prune can end with 'dry', but not with {mode!r}")
    _, retired, dropped, size = connection.ask(f"PRUNE {shot} {parse_revision(revision)}{' DRY' if mode else ''}")
    if mode:
        print(f"would retire {retired} revisions, drop {dropped} pieces and free {size} bytes")
    else:
        print(f"retired {retired} revisions, dropped {dropped} pieces and freed {size} bytes")


def get_piece(connection, shot, digest):
    _, size = connection.ask(f"GET {shot} {digest}")
    piece = connection.input.read(int(size))
    if digest_of(piece) != digest:
        raise Damaged(f"piece {digest} was damaged on its way")
    return piece


def save_picture(connection, shot, digests, file):
    """Returns why it's damaged, if it is. The server learns of a loss only by a GET, so this tries every piece."""
    damage = None
    with file.open("wb") as picture:
        for digest in digests:
            try:
                picture.write(get_piece(connection, shot, digest))
            except Damaged as failure:
                damage = failure
    return damage


def wait_until_published(connection, shot):
    revision = published = "0"
    while published == "0" or published != revision:
        _, revision, published = connection.ask(f"WAIT {shot} {revision} {published}")
    return revision


def retired_meanwhile(target):
    return Failure(f"{target} wasn't saved, since that revision was retired meanwhile")


def read_shown(connection, shot):
    """Returns each take and pass that the current sheet shows. The server has checked its cues."""
    _, lines = read_sheet(connection, shot)
    (_, *passes), *cues = filter(None, (line.decode().partition("#")[0].split() for line in lines))
    takes = set()
    for cue, *words in cues:
        # A `repeat` only copies frames that are there, so it shows no other take.
        if cue == "hold":
            takes.add(take_name(*words[0].split("/")))
        elif cue == "replace":
            takes.remove(take_name(*words[0].split("/")))
            takes.add(take_name(*words[1].split("/")))
    return set(product(takes, passes))


def advise(connection, shot, damaged):
    """The stage is asked only for what the current sheet shows, so an upload mends nothing else."""
    shown = read_shown(connection, shot)
    for (take, lighting), damage in damaged.items():
        if (take, lighting) in shown:
            advice = "Have the stage upload the shot, and fetch it again"
        else:
            advice = (
                "The current sheet doesn't show it, so restore it from a backup, "
                "or send a sheet that shows it again and then upload"
            )
        complain(f"{take} {lighting}: {damage}. {advice}")


def read_frames(connection, shot, revision):
    """Returns the number of frames in a pass, the passes, and every frame of every pass."""
    _, count, *passes = connection.ask(f"FETCH {shot} {revision}")
    lines = (connection.read() for _ in range(int(count) * len(passes)))
    return count, passes, [Frame(lighting, number, take, tuple(digests)) for lighting, number, take, *digests in lines]


def files_by_picture(frames, folder, extension):
    """Returns the files that each picture has to be saved as, by its digests, and makes their folders."""
    pictures = {}
    for frame in frames:
        file = Path(folder, frame.lighting, f"{frame.number}.{extension}")
        file.parent.mkdir(parents=True, exist_ok=True)
        pictures.setdefault(frame.digests, []).append(file)
    return pictures


def download(connection, shot, frames, pictures):
    """Saves each picture as its first file. Returns why each damaged one is, by take and pass."""
    damage = {digests: save_picture(connection, shot, digests, files[0]) for digests, files in pictures.items()}
    return {(frame.take, frame.lighting): damage[frame.digests] for frame in frames if damage[frame.digests]}


def copy_to_other_frames(pictures):
    for first, *others in pictures.values():
        for file in others:
            shutil.copyfile(first, file)


def is_fetchable(connection, shot, revision):
    return any(number == revision for number, *_ in read_history(connection, shot))


def save_sequences(connection, shot, revision, frames, pictures, target):
    """Fills in the pictures' files, or fails with the reason that `target` can't be saved."""
    try:
        damaged = download(connection, shot, frames, pictures)
    except Unknown:
        raise retired_meanwhile(target)
    if damaged:
        if not is_fetchable(connection, shot, revision):  # Mending its pieces wouldn't bring it back.
            raise retired_meanwhile(target)
        advise(connection, shot, damaged)
        raise Failure(f"{target} wasn't saved")
    copy_to_other_frames(pictures)


def fetch(connection, shot, folder, extension, asked_for=None):
    revision = wait_until_published(connection, shot) if asked_for is None else str(parse_revision(asked_for))
    target = Path(folder, f"{shot}-r{revision}")
    if target.exists():
        raise Failure(f"{target} is already there")
    try:
        count, passes, frames = read_frames(connection, shot, revision)
    except Unknown as refusal:
        raise retired_meanwhile(target) if asked_for is None else refusal

    # The sequences get their real name only once they're complete.
    os.makedirs(folder, exist_ok=True)
    with tempfile.TemporaryDirectory(dir=folder, prefix=".") as scratch:
        draft = Path(scratch, shot)
        pictures = files_by_picture(frames, draft, extension)
        save_sequences(connection, shot, revision, frames, pictures, target)
        draft.rename(target)
    print(f"{target}: {count} frames of {' '.join(passes)}, from {len(pictures)} pictures")


def main():
    commands = {
        ("sheet", 3): sheet,
        ("show", 1): show,
        ("upload", 2): upload,
        ("withdraw", 2): withdraw,
        ("status", 1): status,
        ("fetch", 3): fetch,
        ("fetch", 4): fetch,
        ("history", 1): history,
        ("pin", 2): pin,
        ("unpin", 2): unpin,
        ("prune", 2): prune,
        ("prune", 3): prune,
    }
    name, *arguments = sys.argv[1:] or [""]
    command = commands.get((name, len(arguments)))
    if not command or "SERVER" not in os.environ or "TOKEN" not in os.environ:
        sys.exit(__doc__)
    try:
        sys.exit(command(Connection(os.environ["SERVER"], os.environ["TOKEN"]), *arguments))
    except (Failure, OSError, ValueError) as failure:
        sys.exit(f"client.py: {failure}")


if __name__ == "__main__":
    main()
