// Parses the lines that clients send. README.md describes the protocol.
import ./names { Digest, Name, TakeId, parse_digest, parse_name, parse_number, parse_take }
import ./pieces
import ./state { Exposure, Picture }

pub const max_line_size = 8 << 10
pub const max_sheet_size = 1 << 20

pub type Request =
  | auth(token: Text)
  | sheet(shot: Name, revision: Size)
  | show(shot: Name)
  | offer(exposure: Exposure, picture: Picture)
  | offered(exposure: Exposure)
  | withdraw(shot: Name, take_id: TakeId)
  | pull(shot: Name)
  | fetch(shot: Name, revision: Size)
  | get(shot: Name, digest: Digest)
  | status(shot: Name)
  | wait(shot: Name, revision: Size, published: Size)
  | pin(shot: Name, revision: Size, is_pinned: Bool)
  | history(shot: Name)
  | prune(shot: Name, revision: Size, is_dry: Bool)

pub fn parse_request(line: [u8]) -> Request? {
  words = (try line.utf8()).words().list()
  if words is ["AUTH", token] { return :auth(token) }

  shot = try parse_name(try words.get(1))
  match words {
    ["SHEET", _, revision] => :sheet(shot, try parse_number(revision))
    ["SHOW", _] => :show(shot)
    ["OFFER", _, take_id, pass, ..] =>
      :offer(try parse_exposure(shot, take_id, pass), try parse_picture(words[4..]))
    ["OFFERED", _, take_id, pass] => :offered(try parse_exposure(shot, take_id, pass))
    ["WITHDRAW", _, take_id] => :withdraw(shot, try parse_take(take_id))
    ["PULL", _] => :pull(shot)
    ["FETCH", _, revision] => :fetch(shot, try parse_number(revision))
    ["GET", _, digest] => :get(shot, try parse_digest(digest))
    ["STATUS", _] => :status(shot)
    ["WAIT", _, revision, published] =>
      :wait(shot, try parse_number(revision), try parse_number(published))
    ["PIN", _, revision] => :pin(shot, try parse_number(revision), true)
    ["UNPIN", _, revision] => :pin(shot, try parse_number(revision), false)
    ["HISTORY", _] => :history(shot)
    ["PRUNE", _, revision] => :prune(shot, try parse_number(revision), false)
    ["PRUNE", _, revision, "DRY"] => :prune(shot, try parse_number(revision), true)
    else => none
  }
}

fn parse_exposure(shot: Name, take_id: Str, pass: Str) -> Exposure? {
  Exposure { shot, take_id: try parse_take(take_id), pass: try parse_name(pass) }
}

fn parse_picture(digests: [Str]) -> Picture? {
  if not (1 <= digests.size <= state.max_pieces_per_picture) { return none }
  var parsed = List<Digest>()
  for word in digests { parsed.push(try parse_digest(word)) }
  Picture { pieces: parsed }
}

type PieceSize = Int where 1 <= it <= pieces.max_piece_size

// What the stage may say to a WANT.
pub type Answer = piece(size: PieceSize) | skip

pub fn parse_answer(line: [u8]) -> Answer? {
  match (try line.utf8()).words().list() {
    ["PIECE", size] => :piece(try PieceSize.of(try parse_number(size)))
    ["SKIP"] => :skip
    else => none
  }
}
