# Notes

## Open questions
There are none.

## Rules that must always hold
1. The lighting passes of one frame always come from the same take.
2. Every published pass has exactly the frame count and order given by one revision of the sheet.
3. A shot is published whole or not at all, and so never while it uses a piece that's lost for it. A publication is just as it was published, or is retired whole.
4. The `published` that a reply reports is the shot's latest revision that can be fetched, and never goes back.
5. The stage is asked only for pictures that the current sheet uses.
6. A held or repeated picture crosses the connection only once, even if the sheet changes or the server restarts. A piece that has arrived for a shot is asked for again only if it was lost or dropped. It's lost only if its file has been found missing or changed.
7. A damaged piece never reaches a compositor.
8. No animator's revision is overwritten by someone who hasn't seen it. The revision's number is enough to show that they have.
9. A request neither changes nor serves anything but the shot that it names, and a withdrawal changes only the take that it names.
10. Nothing is pruned unasked, and a whole shot is never deleted. A prune never retires the latest publication or a pinned one. It never takes a piece from a current sheet or a remaining publication, of any shot, whatever else is going on.
11. A take is withdrawn with all of its passes or with none, even across a crash. One that a fetchable revision shows is never withdrawn.
12. An upload never offers a picture under another take's number, or adds a pass to a take in which it finds a conflict.
13. An upload that couldn't read part of its folder says so, and exits with 1.
14. Every frame that the example client fetches is a file of its own.

## Other rules
### Sheets and pieces
- The sheet picks the take, by number. A new take changes nothing until a revision names it.
- A revision that's replaced before it's whole is never published, and its text isn't kept.
- If a take lacks one of the sheet's passes, its other passes are still pulled, and the shot waits.
- "Only once" is per shot. Within a shot, pieces with the same bytes count as one, whichever takes or passes they belong to. A picture that two shots share is requested once for each.
- A piece that was cut off, damaged on its way or unconfirmed hasn't arrived, and so crosses the connection again.
- A `FETCH` lists a held picture's digests at each of its frames. It's for the compositor's client to `GET` each only once, as the example does.
- `GET` serves any piece that has arrived, even before its revision is published.
- A pass that's offered after its take was withdrawn begins the take afresh, even if it comes from an upload that was already under way.
- The example client's `upload` sends a wanted piece even from a file that met a conflict or a full shot, since the bytes are those that were offered. It skips and names a file that can't be read by the time it's wanted, and exits with 1.

### Prunes
- Prunes take turns, even those of different shots and dry ones. Saving a piece waits while a prune removes a batch of files.
- A prune counts the size that a file has when it's removed, so a changed file counts as it is now, and a missing one as 0.
- If a dropped piece's file can't be removed, the prune still happens and removes the others, but gets `ERR down`, and the log names the file. It's tried again at each start, and by the shot's next prune, which counts its bytes.
- A lost piece that's on its way again is counted as dropped if nothing uses it, and is kept when it arrives.
- A file whose piece was never confirmed, as after a crash, belongs to no shot, and no prune removes it.

### Memory and the disk
- Once the saved state takes 70% of the memory limit, less 16 MiB, every sheet, offer, withdrawal or piece gets `ERR down`, even a repeat. What's published can still be fetched, and a loss, a pin or a prune is still saved.
- If the server is restarted with so low a limit that its data takes about 80% of it, the store refuses a new pin with `ERR down`. A prune still works.
- A withdrawal is one save, which briefly takes up to about 1 KB of memory for each pass. If that doesn't fit, which takes many thousands of passes in one take, the connection is closed with no reply and nothing changes. A million passes hold up other writes for about 8 seconds.
- While the memory or the disk is full, `GET` sends a lost piece whose file is sound again, but the piece stays lost until it's looked at when there's room.
- If the disk can't save a new loss, the `GET` that found it gets `ERR down` and not `ERR damaged`, since rule 3 couldn't be kept after that reply. For the same reason, a server that finds a new loss as it starts, and whose disk can't save that, exits.
- On a full disk, a small prune is saved in space that the store keeps in reserve. A large one may get `ERR down`.
- If the whole data folder is removed while the server runs, it isn't made again, and a piece gets `ERR down`.

### Connections
- A token is good for every shot. Several tokens may have the same role, and the server won't start with a role that it doesn't know.
- A connection is closed after 30 seconds of silence before signing in, partway through a request or after a `WANT`, which frees the shot for another pull. One request or piece may take 5 minutes to arrive. Between requests the limit is an hour, and a `WAIT` has none.
- A client that reads none of a reply for a minute is dropped, or sooner if memory is short. While it's short, a piece or a long `STATUS` waits for up to a minute, and then gets `ERR busy` and is closed. Tokens have no quota, so one client's unread replies can delay everyone's pieces.
- On SIGTERM, a pull has 3 seconds to finish the piece that's on its way, and is then closed with no reply.
