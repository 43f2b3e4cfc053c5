// Parses the lines that clients send. README.md describes the protocol.
import ./names { Name, parse_digest, parse_name, parse_number, parse_take }
import ./state { Exposure, Picture }

pub const max_line_size = 8 << 10
pub const max_sheet_size = 1 << 20

pub type Request =
  | sheet(shot: Name, revision: Size)
  | show(shot: Name)
  | offer(exposure: Exposure, picture: Picture)

pub fn parse_request(line: [u8]) -> Request? {
  words = (try line.utf8()).words().list()
  shot = try parse_name(try words.get(1))
  match words {
    ["SHEET", _, revision] => :sheet(shot, try parse_number(revision))
    ["SHOW", _] => :show(shot)
    ["OFFER", _, take_id, pass, ..] => {
      exposure = Exposure { shot, take_id: try parse_take(take_id), pass: try parse_name(pass) }
      :offer(exposure, try parse_picture(words[4..]))
    }
    else => none
  }
}

fn parse_picture(digests: [Str]) -> Picture? {
  if not (1 <= digests.size <= state.max_pieces_per_picture) { return none }
  var pieces = List<names.Digest>()
  for word in digests { pieces.push(try parse_digest(word)) }
  Picture { pieces }
}
