# Reviews

## 2027-01-09, at 7006d1c
I found three bugs, all in examples/client.py, and none in the server.

I tried, on the built server:
- The edges of sheets, names, numbers and roles, and odd folders for `upload`.
- Ten clients offering, withdrawing, pulling, revising, pinning, pruning and fetching at once, through 93 kills and shutdowns. None of 4,593 publications changed, no pinned one lost a piece, and `published` never went back.
- A shot of 959,904 different pieces: skipped, pulled, published, restarted, and pruned during withdrawals.
- A withdrawal of 100,000 passes at nine memory limits, each followed by a kill. All of it happened, or none.
- Full memory, stalled `FETCH`es beside offers, 900 `WAIT`s, a second server on the same data, links, and files that were cut short or removed.

I didn't try a full disk or a power cut.

### Bugs, worst first
**1. `upload` takes a folder named `1_2` for take 12, and the wrong picture is published without warning.**
- Input: the sheet is `passes key rim`, `hold a/12 1`. The stage's folder has a/12/key.txt, and a/1_2/rim.txt, as someone might name a second try at take 1. Run `upload`, and then `fetch`.
- Right answer: `upload` names a/1_2/rim.txt, since `1_2` isn't a take's number, and exits with 1, as it does for `1.5` or `1 2`. The shot waits for `a/12 rim`. The server itself calls `a/1_2` a syntax error, and rule 1 says that a frame's passes come from one take.
- What it did: it printed `sent 2 pieces: revision 1, published 1`, with nothing on standard error, and exited with 0. Frame 1 has its key from a/12 and its rim from a/1_2. `withdraw` of a/12 then gets `ERR published`. Likewise, `0_1` is published as take 1.

**2. `upload` of a folder that isn't there reports success.**
- Input: `upload walk typo`, where there's no such folder, and the shot's revision 1 is published.
- Right answer: it says that the folder is missing, and exits with 1. Otherwise the stage believes that its new takes have been offered.
- What it did: it printed `sent 0 pieces: revision 1, published 1` and exited with 0, just as when everything has been offered and there's nothing to send.

**3. `fetch` of an older revision that has lost a piece gives advice that can't work.**
- Input: publish revision 1, `hold a/1 1`, and pin it. Publish revision 2, `hold b/1 1`. Remove a/1's file from pieces/, and run `fetch walk comp txt 1`.
- Right answer: it says what would mend that revision, which is a backup, or a sheet that shows a/1 again. By rule 5 an upload can't, though README.md says that "one `upload` mends them all".
- What it did: it said "Have the stage upload the shot, and fetch it again". The upload, from a folder that has a/1, printed `sent 0 pieces` and exited with 0, `status` listed nothing, and the next `fetch` failed with the same advice.

### For the owner to decide
Each of these was seen, and may be deliberate. The first four are the likeliest to hurt.

1. **`WITHDRAW` often can't mend the mistake that it was made for.** This is the open question in NOTES.md. If the sheet is sent first, the upload that offers a half-written picture also publishes it, and `withdraw` gets `ERR published`. So does a half-written matte that's added to a published take, though no publication has that pass.
2. **The upload that reports a conflict can itself publish the bad picture.** The sheet is `passes key fill`, `hold a/1 2`. Upload while a/1 has just a half-written key, and again once key and fill are finished. The second upload reports `ERR conflict` for key, but has offered fill, and pulls it. The half-written key is published, and it's too late to `withdraw`, as README.md advises. With `rim` in place of `fill` the advice works, only because that name sorts after `key`.
3. **A take that's withdrawn during an upload can still be mixed.** One connection offers the old shoot's key, another withdraws the take, and the first offers the old rim and sends it. An upload of the new shoot reports a conflict for rim, and publishes the new key with the old rim.
4. **Pinning doesn't let the stage mend a revision.** In bug 3 the stage still has the picture, and is never asked for it. Should a pull also ask for a pinned revision's lost pieces?
5. **`fetch` saves held frames as hard links to one file,** and README.md doesn't say so. Editing 0001 in place also changed 0002. A shot of 9,999 frames with one picture in seven passes couldn't be fetched at all on ext4 (`Too many links`).
6. **`upload` exits with 0 after a damaged piece,** as when the camera finishes a file between its offer and its `WANT`. It says to upload again, and that upload gets `ERR conflict`.
7. **Offers can fill the memory, and then can't be withdrawn.** At 64M, after 138,000 offers, `WITHDRAW` got `ERR down`, as the ticket asks, and a prune freed nothing. Sheets were refused too. After a restart, a withdrawal went through.
8. **One lost piece whose file can't be read stops every pull of its shot** with `ERR down`, before the later frames' pieces are asked for. A file that's restored as a link to a backup outside the data folder does it. Removing pieces/ itself also ends each pull with `ERR down`, until a restart.
9. **If the store's log is cut short after a kill, the server starts without the revisions that were cut.** It went from revision 29 back to 18, and logged only that it had removed an incomplete line. After a clean stop, the same damage is refused. This is the store library's recovery.

## 2027-01-09, a second review, at ba5138a
I found one more bug, in examples/client.py, and none in the server. The code hasn't changed since the review above, so its findings stand.

I looked where that one didn't, on the built server:
- A full or failing disk, by making the server's writes, syncs, renames and removals fail, once or from then on. In 155 runs through offers, sheets, pulls, a prune and a withdrawal, each followed by a kill, the only refusal was `ERR down`, and sending it again finished the work.
- Data from four earlier versions, stopped or killed. All of it could be read, pruned and withdrawn.
- Real time: a pull, a `WAIT` and an idle connection of over 6 minutes each, and 8 MiB sent and fetched at about 30 KB/s.
- Memory filled at limits from 64M to 4G, restarts at the same limit and at lower ones, and 3,201 pieces found missing while it was full. No revision was published with a lost piece.
- Twenty clients uploading and fetching the same large pictures at 64M, a prune beside eight pulls, a prune whose client hangs up, a kill while a piece is saved, the largest `FETCH`, and a million pieces with up to 160 pins.
- Sheets with a byte order mark, odd line ends and 20,000 lines of `replace`, and the stray files that a stage's folder collects.

I didn't try a power cut, or a disk that's really full.

### Bug
**1. `upload` passes over a take's folder that it can't read, and reports success.**
- Input: the folder has a/1/key.txt and a/2/key.txt, and listing a/2 is denied, as when the camera's account made it. The sheet is `passes key`, `hold a/1 1`. Run `upload`. (I ran as root, so I had `strace` fail the opening of a/2 with `EACCES`.)
- Right answer: it names a/2 on standard error, and exits with 1. README.md says that it "names each file that it can't offer", and it does so for a file that it can't read.
- What it did: it printed `sent 1 pieces: revision 1, published 1`, with nothing on standard error, and exited with 0. A revision that showed a/2 then waited, with `a/2 key unoffered`. It's just as silent about a pose's or take's folder that's a broken link, and about a/key.txt, a picture that's outside any take's folder.

### For the owner to decide
Each of these was seen, and may be deliberate. The first four are the likeliest to hurt.

1. **A sidecar can be published as the picture, without warning.** With the sheet `passes key`, `hold a/1 1`, upload while a/1 has key.xmp but no picture yet. It's published with exit code 0, and `fetch walk comp exr` saves the sidecar's text as 0001.exr.
2. **A stray file that changes blocks its take.** Thumbs.db is offered as a pass called `Thumbs`. Publish a/1's key, add rim.txt, and change Thumbs.db. `upload` reports a conflict for Thumbs.db and won't offer rim, and `withdraw` gets `ERR published`.
3. **A prune can delete the only sound revision.** Publish revisions 1 and 2 with different takes, and remove revision 2's piece. After a `fetch` has found the loss, `prune` still retires revision 1 and removes its file, with no warning. Nothing of the shot can then be fetched whole.
4. **A piece on a bad sector is never mended.** NOTES.md says that an unreadable file isn't a loss. With reads of one file failing with `EIO`, `fetch` said only `ERR down`, `upload` sent nothing, `status` listed nothing, and a new revision that used the piece was published. Only the server's log names the file.
5. **`upload` doesn't say that it skipped a piece that it doesn't have.** In 3, with that take gone from the stage's folder too, it was asked for the lost piece, printed `sent 0 pieces: revision 2, published 2` and exited with 0. So the stage believes that it has mended the shot.
6. **Lowering a full server's limit by a tenth stops every `GET`.** Fill it with publications at 256M, and restart at 230M. A `GET` of one byte waits 30 seconds and gets `ERR busy`, until a prune. NOTES.md names only pins as refused after such a restart. At about 195M, with some data, the first `PIN` and `PRUNE` were also cut off with no reply, though a later `PRUNE` worked.
7. **A large prune holds up reads too,** where NOTES.md names only writes. On a shot of a million pieces, with nothing to drop, a `GET` waited 3 seconds with 4 pins, and up to 8 with more. With 160 pins, of revisions whose passes alternate, the prune took 30 seconds.
8. **pieces/ can't be a link to a larger disk.** The server says why, and won't start. The whole data folder can be a link.
9. **A `WAIT` gets no reply if the client closes its sending side,** as a script that pipes in its requests may. The connection is closed at once.
