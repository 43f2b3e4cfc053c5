// The names that the protocol uses for shots, takes and pieces.
import bytes { Bytes }
import codec

// Clients may use a name for a file or a folder, so it has no dots or slashes.
pub type Name = Text where 1 <= it.size <= 64 and it.bytes.all(byte => is_name_byte(byte))

fn is_name_byte(byte: u8) -> Bool { byte.is_letter() or byte.is_digit() or byte is '_' | '-' }

// No name sorts before this one.
pub const least_name: Name = "-"

pub fn parse_name(word: Str) -> Name? { Name.of(word) }

pub fn parse_number(word: Str) -> Size? { Size.of(try word.parse_digits(10)) }

// One take of one pose, written as `walk/2`. It has a picture for each lighting pass.
pub data TakeId { pose: Name, number: Size }

pub TakeId is Bytes, Ordered

pub TakeId is Shown {
  fn text(self) -> Text { "{@pose}/{@number}" }
}

pub fn parse_take(word: Str) -> TakeId? {
  (pose, number) = word.cut('/')
  TakeId { pose: try parse_name(pose), number: try parse_number(try number) }
}

// A piece of a picture is named by its SHA-256.
pub type Digest = [u8; 32]

pub fn parse_digest(word: Str) -> Digest? {
  decoded = try codec.from_hex(word)
  if decoded.size != 32 { return none }
  var digest: Digest = [0; 32]
  for at, byte in decoded { digest[at] = byte }
  digest
}

expect parse_take("walk-01/2") == TakeId { pose: "walk-01", number: 2 }
expect parse_take(each("walk", "walk/", "/2", "walk/-2", "walk/2/3", "../2", "wälk/2")) is none
expect parse_name("a".repeat(64)) is not none and parse_name("a".repeat(65)) is none
expect parse_digest("ab".repeat(32)) == [0xab; 32]
expect parse_digest("ab".repeat(each(0, 31, 33))) is none
