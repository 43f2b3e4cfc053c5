# Notes

## Open questions
SPEC.md is a short brief. These are the choices that its owner is likeliest to want otherwise.

- **Who picks the take?** The sheet does, by number. A new take changes nothing until a revision names it.
- **When may pictures be deleted?** Never, so far. A pose that's cut from the sheet stays on the server, so that putting it back costs no upload, and every published revision can still be fetched. The data folder only grows.
- **Is "only once" per shot or per server?** Per shot. A picture that two shots share is requested once for each.
- **How do compositors receive a shot?** They fetch it over the same protocol. The server writes no sequences to a shared folder.

## Rules that must always hold
1. The lighting passes of one frame always come from the same take.
2. Every published pass has exactly the frame count and order given by one revision of the sheet.
3. A shot is published whole or not at all, and what's published never changes.
4. The stage is asked only for pictures that the current sheet uses.
5. A held or repeated picture crosses the connection only once, even if the sheet changes or the server restarts.
6. A damaged piece never reaches a compositor.
7. No animator's revision is overwritten by someone who hasn't seen it.
