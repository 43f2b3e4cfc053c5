// Why a request was refused. The client is sent `ERR` and the case's name, and nothing has changed.
pub type Refusal =
  | syntax     // The request is malformed.
  | denied     // The token is wrong, or its role may not do this.
  | conflict   // The exposure was already offered, as a different picture.
  | published  // A revision that can be fetched shows the take, so it can't be withdrawn.
  | stale      // The revision isn't the next one, or for a prune, the current one.
  | unknown    // There's no such sheet, publication or piece.
  | busy       // Another connection is pulling this shot.
  | full       // The shot has been offered too many pieces.
  | damaged    // The piece's file has changed on the server's disk, or is gone.
