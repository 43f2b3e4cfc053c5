# Reviews

## 2027-01-09, at 7006d1c
I found three bugs, all in examples/client.py, and none in the server.

I tried, on the built server:
- The edges of sheets, names, numbers and roles, and odd folders for `upload`.
- Ten clients offering, withdrawing, pulling, revising, pinning, pruning and fetching at once, through 93 kills and shutdowns. None of 4,593 publications changed, no pinned one lost a piece, and `published` never went back.
- A shot of 959,904 different pieces: skipped, pulled, published, restarted, and pruned during withdrawals.
- A withdrawal of 100,000 passes at nine memory limits, each followed by a kill. All of it happened, or none.
- Full memory, stalled `FETCH`es beside offers, 900 `WAIT`s, a second server on the same data, links, and files that were cut short or removed.

I didn't try a full disk or a power cut.

### Bugs, worst first
**1. `upload` takes a folder named `1_2` for take 12, and the wrong picture is published without warning.**
- Input: the sheet is `passes key rim`, `hold a/12 1`. The stage's folder has a/12/key.txt, and a/1_2/rim.txt, as someone might name a second try at take 1. Run `upload`, and then `fetch`.
- Right answer: `upload` names a/1_2/rim.txt, since `1_2` isn't a take's number, and exits with 1, as it does for `1.5` or `1 2`. The shot waits for `a/12 rim`. The server itself calls `a/1_2` a syntax error, and rule 1 says that a frame's passes come from one take.
- What it did: it printed `sent 2 pieces: revision 1, published 1`, with nothing on standard error, and exited with 0. Frame 1 has its key from a/12 and its rim from a/1_2. `withdraw` of a/12 then gets `ERR published`. Likewise, `0_1` is published as take 1.

**2. `upload` of a folder that isn't there reports success.**
- Input: `upload walk typo`, where there's no such folder, and the shot's revision 1 is published.
- Right answer: it says that the folder is missing, and exits with 1. Otherwise the stage believes that its new takes have been offered.
- What it did: it printed `sent 0 pieces: revision 1, published 1` and exited with 0, just as when everything has been offered and there's nothing to send.

**3. `fetch` of an older revision that has lost a piece gives advice that can't work.**
- Input: publish revision 1, `hold a/1 1`, and pin it. Publish revision 2, `hold b/1 1`. Remove a/1's file from pieces/, and run `fetch walk comp txt 1`.
- Right answer: it says what would mend that revision, which is a backup, or a sheet that shows a/1 again. By rule 5 an upload can't, though README.md says that "one `upload` mends them all".
- What it did: it said "Have the stage upload the shot, and fetch it again". The upload, from a folder that has a/1, printed `sent 0 pieces` and exited with 0, `status` listed nothing, and the next `fetch` failed with the same advice.

### For the owner to decide
Each of these was seen, and may be deliberate. The first four are the likeliest to hurt.

1. **`WITHDRAW` often can't mend the mistake that it was made for.** This is the open question in NOTES.md. If the sheet is sent first, the upload that offers a half-written picture also publishes it, and `withdraw` gets `ERR published`. So does a half-written matte that's added to a published take, though no publication has that pass.
2. **The upload that reports a conflict can itself publish the bad picture.** The sheet is `passes key fill`, `hold a/1 2`. Upload while a/1 has just a half-written key, and again once key and fill are finished. The second upload reports `ERR conflict` for key, but has offered fill, and pulls it. The half-written key is published, and it's too late to `withdraw`, as README.md advises. With `rim` in place of `fill` the advice works, only because that name sorts after `key`.
3. **A take that's withdrawn during an upload can still be mixed.** One connection offers the old shoot's key, another withdraws the take, and the first offers the old rim and sends it. An upload of the new shoot reports a conflict for rim, and publishes the new key with the old rim.
4. **Pinning doesn't let the stage mend a revision.** In bug 3 the stage still has the picture, and is never asked for it. Should a pull also ask for a pinned revision's lost pieces?
5. **`fetch` saves held frames as hard links to one file,** and README.md doesn't say so. Editing 0001 in place also changed 0002. A shot of 9,999 frames with one picture in seven passes couldn't be fetched at all on ext4 (`Too many links`).
6. **`upload` exits with 0 after a damaged piece,** as when the camera finishes a file between its offer and its `WANT`. It says to upload again, and that upload gets `ERR conflict`.
7. **Offers can fill the memory, and then can't be withdrawn.** At 64M, after 138,000 offers, `WITHDRAW` got `ERR down`, as the ticket asks, and a prune freed nothing. Sheets were refused too. After a restart, a withdrawal went through.
8. **One lost piece whose file can't be read stops every pull of its shot** with `ERR down`, before the later frames' pieces are asked for. A file that's restored as a link to a backup outside the data folder does it. Removing pieces/ itself also ends each pull with `ERR down`, until a restart.
9. **If the store's log is cut short after a kill, the server starts without the revisions that were cut.** It went from revision 29 back to 18, and logged only that it had removed an incomplete line. After a clean stop, the same damage is refused. This is the store library's recovery.
