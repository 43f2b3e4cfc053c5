// An exposure sheet, and how its cues expand into frames. README.md describes the format.
import server/store
import ./names { Name, TakeId, parse_name, parse_number, parse_take }

pub const max_frames = 9_999  // Frames are numbered with four digits.
pub const max_passes = 16
const max_lines = 20_000

pub type Sheet {
  pub readonly text: Text,  // as the animator wrote it
  pub readonly passes: List<Name>,
  pub readonly frames: List<TakeId>,  // the take that each frame shows, in every pass
} where 1 <= passes.size <= max_passes and 1 <= frames.size <= max_frames

pub Sheet is store.Row

data SavedSheet { text: Text, passes: List<Name>, frames: List<TakeId> }
  where 1 <= passes.size <= max_passes and 1 <= frames.size <= max_frames

// The store reads a list of records back with up to twice the room that it needs. This gives that
// room up, so that the sheets which fitted in memory before a restart still fit after it.
pub Sheet is StandIn {
  As = SavedSheet

  fn stand_in(self) -> SavedSheet { SavedSheet { text: @text, passes: @passes, frames: @frames } }

  fn from_stand_in(take saved: SavedSheet) -> Sheet? {
    saved.frames.shrink_to_fit()
    SavedSheet { text, passes, frames } = take saved
    Sheet { text, passes, frames }
  }
}

claim every sheet: Sheet { Sheet.from_stand_in(sheet.stand_in()) == some(sheet) }

type Count = Int where 1 <= it <= max_frames

type Cue =
  | hold(take_id: TakeId, frame_count: Count)
  | repeat(first: Count, last: Count, times: Count)
  | replace(from: TakeId, to: TakeId)

pub type Problem =
  | passes    // The sheet doesn't begin with 1 to 16 different passes.
  | cue       // The line isn't a cue.
  | range     // A `repeat` names frames that aren't there yet.
  | absent    // A `replace` names a take that no frame shows.
  | too_long  // There are too many frames or lines.
  | empty     // There are no frames.

pub data BadSheet { line_number: Size, problem: Problem }

// Returns the position of a frame whose take passes `test`. The search begins at `start` and wraps
// around, so a caller that works through a sheet needn't pass over the same frames again and again.
pub fn Sheet.find_frame(self, start: Size, test: pure fn(TakeId) -> Bool) -> Size? {
  claim match result {
    some(position) => position < @frames.size and test(@frames[position])
    none => every shown in @frames { not test(shown) }
  }

  split = if start < @frames.size { start } else { 0 }  // `start` may come from a longer revision.
  if find_first(@frames[split..], test) is some(at) { return split + at }
  find_first(@frames[..split], test)
}

// Like `find_where`, but a take that's held or repeated is tested only once.
fn find_first(frames: [TakeId], test: pure fn(TakeId) -> Bool) -> Size? {
  claim match result {
    some(position) => position < frames.size and test(frames[position])
    none => every shown in frames { not test(shown) }
  }

  var tried = Set<TakeId>()
  for position, shown in frames {
    invariant every earlier in tried { not test(earlier) }

    if tried.add(shown) and test(shown) { return position }
  }

  none
}

// ## Parsing

pub fn parse(text: Str) -> Sheet fails BadSheet {
  lines = text.lines()
  if lines.size > max_lines {
    fail BadSheet { line_number: max_lines + 1, problem: :too_long }
  }

  var passes = List<Name>(), frames = List<TakeId>()
  for index, line in lines {
    line_number = index + 1
    words = line.cut('#').0.words().list()
    if words.is_empty() { continue }
    if passes.is_empty() {
      passes = parse_passes(words) else fail BadSheet { line_number, problem: :passes }
    } else {
      cue = parse_cue(words) else fail BadSheet { line_number, problem: :cue }
      apply(edit frames, cue) catch problem { fail BadSheet { line_number, problem } }
    }
  }

  if frames.is_empty() { fail BadSheet { line_number: lines.size, problem: :empty } }
  Sheet { text, passes, frames }
}

fn parse_passes(words: [Str]) -> List<Name>? {
  ["passes", _, ..] = words else return none
  var passes = List<Name>()
  for word in words[1..] {
    pass = try parse_name(word)
    if passes.has(pass) or passes.size == max_passes { return none }
    passes.push(pass)
  }

  passes
}

fn parse_cue(words: [Str]) -> Cue? {
  match words {
    ["hold", take_id, count] => :hold(try parse_take(take_id), try parse_count(count))
    ["repeat", first, last, times] =>
      :repeat(try parse_count(first), try parse_count(last), try parse_count(times))
    ["replace", from, to] => :replace(try parse_take(from), try parse_take(to))
    else => none
  }
}

fn parse_count(word: Str) -> Count? { Count.of(try parse_number(word)) }

// ## Cues

// Applies a cue to the frames that the cues above it have made.
fn apply(edit frames: List<TakeId>, cue: Cue) fails Problem {
  match cue {
    :hold(take_id, frame_count) => hold(edit frames, take_id, frame_count)
    :repeat(first, last, times) => repeat(edit frames, first, last, times)
    :replace(from, to) => replace_take(edit frames, from, to)
  }
}

fn hold(edit frames: List<TakeId>, take_id: TakeId, frame_count: Count) fails Problem {
  claim succeeds == (old frames.size + frame_count <= max_frames)
  claim if succeeds {
    frames.size == old frames.size + frame_count
      and frames.starts_with(old frames)
      and every at in old frames.size..frames.size { frames[at] == take_id }
  }

  if frames.size + frame_count > max_frames { fail Problem.too_long }
  frames.grow_by(frame_count, take_id)
}

// Frames are numbered from 1, and both ends are included.
fn repeat(edit frames: List<TakeId>, first: Count, last: Count, times: Count) fails Problem {
  spec length = last - first + 1
  claim succeeds
    == (first <= last <= old frames.size and old frames.size + length * times <= max_frames)
  claim if succeeds {
    frames.size == old frames.size + length * times
      and frames.starts_with(old frames)
      and every added in 0..length * times {
        frames[old frames.size + added] == (old frames)[first - 1 + added % length]
      }
  }

  if not (first <= last <= frames.size) { fail Problem.range }
  cycle = copy frames[first - 1..last]
  if frames.size + cycle.size * times > max_frames { fail Problem.too_long }
  for added in 0..cycle.size * times { frames.push(cycle[added % cycle.size]) }
}

fn replace_take(edit frames: List<TakeId>, from: TakeId, to: TakeId) fails Problem {
  claim succeeds == (old frames).has(from)
  claim if succeeds {
    frames == (old frames).map(shown => if shown == from { to } else { shown })
  }

  if not frames.has(from) { fail Problem.absent }
  for edit shown in frames {
    if shown == from { shown = to }
  }
}
