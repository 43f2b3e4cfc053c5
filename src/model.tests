// Plays a random day at the studio, and compares every reply with what README.md says it should be.
// The model shares no code with the server. Its steps are drawn from a seed, since a generated list
// of steps is seldom long enough to finish a shot.
import random { Rng }
import server/scenarios { kill, power_loss }
import ./helpers {
  digests, file_of, hang_up, remove_pieces_folder, restart, say, send, send_piece, with_server,
}

with scenarios

// There are few of each, so that frames, pictures and shots often share them.
const all_takes: List<Text> = ["a/1", "a/2", "b/1", "b/2"]
const all_passes: List<Text> = ["key", "rim", "matte"]
const all_pieces: List<Text> = List.filled_by(24, number => "piece-{number}")

fn one_of(edit rng: Rng, items: [Text]) -> Text { items[rng.below(items.size)] }

data Sheet { text: Text = "", passes: List<Text> = [], frames: List<Text> = [] }

fn random_sheet(edit rng: Rng) -> Sheet {
  passes = rng.sample(all_passes, rng.between(1, 3))
  var text = "passes {passes.join(" ")}\n", frames = List<Text>()
  for _ in 0..rng.between(1, 6) {
    take_id = one_of(edit rng, all_takes)
    count = rng.between(1, 4)
    if frames.is_empty() or rng.chance(0.5) {
      text.add("hold {take_id} {count}\n")
      frames += List.filled(count, take_id)
    } else if frames.size < 10 and rng.chance(0.6) {
      first = rng.between(1, frames.size)
      last = rng.between(first, min(first + 2, frames.size))
      text.add("repeat {first} {last} {count}\n")
      cycle = copy frames[first - 1..last]
      for _ in 0..count { frames.extend(cycle) }
    } else {
      from = one_of(edit rng, frames)
      text.add("replace {from} {take_id}\n")
      frames = frames.map(shown => if shown == from { take_id } else { shown })
    }
  }

  Sheet { text, passes, frames }
}

// ## The model

// What's in the file of each piece that has one. The shots share these.
type Files = Map<Text, Text>

data Shot {
  name: Text,
  revision: Int = 0,
  sheet: Sheet = Sheet {},
  pictures: Map<Text, List<Text>> = Map(),  // by exposure, such as "a/1 key"
  arrived: Set<Text> = Set(),
  lost: Set<Text> = Set(),  // the pieces that had arrived, until their files were found to be bad
  listings: Map<Int, Text> = Map(),  // FETCH's reply, for each revision that can be fetched
  pieces_used: Map<Int, List<Text>> = Map(),  // by each of those revisions
  takes_shown: Map<Int, List<Text>> = Map(),  // likewise
  pinned: Set<Int> = Set(),
  wanted: Text? = none,            // the piece that a pull is waiting for
  passed_over: Set<Text> = Set(),  // the pieces that the latest pull skipped or damaged
}

// The exposures that the sheet uses, in the order that it first shows them.
fn Shot.exposures(self) -> List<Text> {
  Set.of(@sheet.frames.flat_map(shown => @sheet.passes.map(pass => "{shown} {pass}"))).keys()
}

fn Shot.pieces_of(self, exposure: Str) -> List<Text> { @pictures.get(exposure) else [] }

fn Shot.pieces_on_sheet(self) -> List<Text> {
  @exposures().flat_map(exposure => @pieces_of(exposure))
}

// The lines of STATUS.
fn Shot.lacks(self) -> List<Text> {
  @exposures().filter_map(exposure => {
    pieces = @pictures.get(exposure) else return some("{exposure} unoffered")
    count = pieces.count(piece => @arrived.has(piece))
    if count < pieces.size { "{exposure} {count}/{pieces.size}" } else { none }
  })
}

fn Shot.publish_if_whole(edit self) {
  if @revision == 0 or @listings.has(@revision) or not @lacks().is_empty() { return }
  var listing = "OK {@sheet.frames.size} {@sheet.passes.join(" ")}"
  for pass in @sheet.passes {
    for at, shown in @sheet.frames {
      picture = @pieces_of("{shown} {pass}").join(" ")
      listing.add("\n{pass} {(at + 1).zero_pad(4)} {shown} {digests(picture)}")
    }
  }

  @listings[@revision] = listing
  @pieces_used[@revision] = @pieces_on_sheet()
  @takes_shown[@revision] = @sheet.frames
}

fn Shot.gain(edit self, piece: Text) {
  @lost.swap_remove(piece)
  @arrived.add(piece)
  @publish_if_whole()
}

fn Shot.lose(edit self, piece: Text) {
  if @arrived.swap_remove(piece) { @lost.add(piece) }
}

fn Shot.revisions(self) -> Text { "OK {@revision} {@listings.keys().max() else 0}" }

// ## Steps, which are taken by both the server and the model

fn Shot.revise(edit self, edit rng: Rng) {
  sheet = if @revision > 0 and rng.chance(0.2) { copy @sheet } else { random_sheet(edit rng) }
  revision = if rng.chance(0.7) { @revision + 1 } else { max(@revision + rng.between(-1, 2), 0) }
  is_next = revision == @revision + 1
  is_retry = revision == @revision and sheet.text == @sheet.text
  expect send("ann", "SHEET {@name} {revision}\n{sheet.text}END")
    == if is_next or is_retry { "OK {sheet.frames.size}" } else { "ERR stale" }
  if is_next {
    @revision = revision
    @sheet = sheet
    @publish_if_whole()
  }
}

fn Shot.offer(edit self, edit rng: Rng, exposure: Str) {
  pieces = List.filled_by(rng.between(1, 4), _ => one_of(edit rng, all_pieces))
  expect send("camera", "OFFERED {@name} {exposure}")
    == "OK {digests(@pieces_of(exposure).join(" "))}".trim_end()
  is_accepted = @pictures.get_or_insert(exposure, pieces) == pieces
  expect say("camera", "OFFER {@name} {exposure} {digests(pieces.join(" "))}")
    == if is_accepted { "OK" } else { "ERR conflict" }
  @publish_if_whole()
}

fn Shot.offer_most_of_sheet(edit self, edit rng: Rng) {
  for exposure in @exposures() {
    if not @pictures.has(exposure) and rng.chance(0.9) { @offer(edit rng, exposure) }
  }
}

fn Shot.withdraw(edit self, take_id: Text) {
  reply = send("camera", "WITHDRAW {@name} {take_id}")
  if @takes_shown.values().any(takes => takes.has(take_id)) {
    expect reply == "ERR published"
    return
  }

  passes = all_passes.filter(pass => @pictures.has("{take_id} {pass}"))
  expect reply == "OK {passes.size}"
  for pass in passes { @pictures.swap_remove("{take_id} {pass}") }
}

fn Shot.pin_or_unpin(edit self, edit rng: Rng) {
  revision =
    rng.choice(@listings.keys() + [rng.between(0, @revision + 1)]) else panic("there's one")
  is_pin = rng.chance(0.6)
  is_known = @listings.has(revision)
  expect send("comp", "{if is_pin { "PIN" } else { "UNPIN" }} {@name} {revision}")
    == if is_known { "OK" } else { "ERR unknown" }
  if is_known and is_pin { @pinned.add(revision) } else { @pinned.swap_remove(revision) }
}

fn Shot.prune(edit self, edit rng: Rng, edit files: Files, other: Shot) {
  revision = if rng.chance(0.9) { @revision } else { rng.between(0, @revision + 1) }
  reply = send("ann", "PRUNE {@name} {revision} DRY")
  if rng.chance(0.2) { return }
  expect say("ann", "PRUNE {@name} {revision}") == reply
  if @revision == 0 or revision != @revision {
    expect reply == if @revision == 0 { "ERR unknown" } else { "ERR stale" }
    return
  }

  latest = @listings.keys().max()
  retired = @listings.keys().filter(number => number != latest and not @pinned.has(number))
  for number in retired {
    @listings.swap_remove(number)
    @pieces_used.swap_remove(number)
    @takes_shown.swap_remove(number)
  }

  used = @pieces_on_sheet() + @pieces_used.values().flat_map(pieces => pieces)
  dropped = (@arrived.keys() + @lost.keys()).filter(piece => not used.has(piece))
  var bytes = 0
  for piece in dropped {
    @arrived.swap_remove(piece)
    @lost.swap_remove(piece)
    if other.arrived.has(piece) or other.lost.has(piece) { continue }
    bytes += (files.swap_remove(piece)?.size else 0)
  }

  expect reply == "OK {retired.size} {dropped.size} {bytes}"
  for piece in all_pieces {
    expect scenarios.read_file(file_of(piece)) == files.get(piece)
  }
}

fn Shot.stage(self) -> Text { "stage-{@name}" }

fn Shot.start_pull(edit self, files: Files) {
  if @wanted is not none {
    expect send("camera", "PULL {@name}") == "ERR busy"
    return
  }

  @passed_over = Set()
  @hear(files, send(@stage(), "PULL {@name}"))
}

// Checks the line with which the server asks for a piece or ends the pull. It may choose any piece
// that's needed.
fn Shot.hear(edit self, files: Files, line: Str) {
  var allowed = Map<Text, Text>(), restored = List<Text>()
  for exposure in @exposures() {
    for at, piece in @pieces_of(exposure) {
      if @arrived.has(piece) or @passed_over.has(piece) { continue }
      if @lost.has(piece) and files.get(piece) == piece {
        restored.push_unique(piece)
      } else {
        allowed["WANT {exposure} {at + 1} {digests(piece)}"] = piece
      }
    }
  }

  if allowed.is_empty() {
    for piece in restored { @gain(piece) }
    expect line == @revisions()
  } else {
    expect allowed.has(line)
    @get(files, restored)  // The pull may or may not have come to these yet, so this settles it.
  }

  @wanted = allowed.get(line)
}

// Sends, skips or damages the piece that's wanted.
fn Shot.answer(edit self, edit rng: Rng, edit files: Files) {
  piece = @wanted.take() else return
  if rng.chance(0.85) {
    files[piece] = piece
    @gain(piece)
    return @hear(files, send_piece(@stage(), piece))
  }

  @passed_over.add(piece)
  if rng.chance(0.5) { return @hear(files, say(@stage(), "SKIP")) }

  // These bytes may be another piece that the shot needs, and still mustn't count.
  wrong = one_of(edit rng, all_pieces.filter(other => other != piece))
  reply = send_piece(@stage(), wrong)
  (complaint, next) = reply.cut('\n')
  expect complaint == "DAMAGED {digests(piece)}"
  @hear(files, next else "")
}

fn Shot.get(edit self, files: Files, pieces: [Text]) {
  if pieces.is_empty() { return }
  var exchanges = List<(Text, Text)>()
  for piece in pieces {
    reply: Text = if not @arrived.has(piece) and not @lost.has(piece) {
      "ERR unknown\n"
    } else if files.get(piece) == piece {
      @gain(piece)
      "OK {piece.size}\n{piece}"
    } else {
      @lose(piece)
      "ERR damaged\n"
    }

    // A piece's bytes end with no newline, so another request marks their end.
    exchanges.push(("GET {@name} {digests(piece)}\nSHOW nothing", "{reply}ERR unknown"))
  }

  expect_replies(exchanges)
}

// Removes, changes or restores a piece's file, behind the server's back.
fn tamper(edit rng: Rng, edit files: Files, piece: Text) {
  path = file_of(piece)
  if rng.chance(0.4) {
    if files.swap_remove(piece) is not none { scenarios.remove_file(path) }
  } else {
    contents = one_of(edit rng, [piece, piece, "", "{piece}!", piece.upper_ascii()])
    files[piece] = contents
    scenarios.write_file(path, contents)
  }
}

// A compositor often comes across what has happened to a file, but not always.
fn Shot.have_mishaps(edit self, edit rng: Rng, edit files: Files) {
  if rng.chance(0.08) {
    remove_pieces_folder()
    files = Map()
  }

  for pieces in [@pieces_on_sheet(), @arrived.keys(), @lost.keys()] {
    if pieces.is_empty() or rng.chance(0.6) { continue }
    piece = one_of(edit rng, pieces)
    tamper(edit rng, edit files, piece)
    if rng.chance(0.5) { @get(files, [piece]) }
  }
}

// ## What a reader should see

// Sends the requests together, which keeps the test quick. Each comes with its expected reply.
fn expect_replies(exchanges: [(Text, Text)]) {
  expect send("comp", exchanges.map(((request, _)) => request).join("\n"))
    == exchanges.map(((_, reply)) => reply).join("\n")
}

fn Shot.fetch(self, revision: Int) -> (Text, Text) {
  ("FETCH {@name} {revision}", @listings.get(revision) else "ERR unknown")
}

fn Shot.history(self) -> Text {
  lines = @listings.keys().sorted().map(revision => {
    frame_count = @listings.get(revision)?.words().get(1) else panic("it begins with `OK frames`")
    "\n{revision} {frame_count}{if @pinned.has(revision) { " pinned" } else { "" }}"
  })

  "OK {lines.size}{lines.join("")}"
}

fn Shot.check_current_revision(self) {
  lacks = @lacks()
  expect_replies([
    ("STATUS {@name}", "{@revisions()} {lacks.size}{lacks.map(lack => "\n{lack}").join("")}"),
    ("WAIT {@name} {@revision + 1} 0", @revisions()),
    (
      "SHOW {@name}",
      if @revision == 0 { "ERR unknown" } else { "OK {@revision}\n{@sheet.text}END" },
    ),
    @fetch(@revision),
    ("HISTORY {@name}", @history()),
  ])
}

fn Shot.check_history(edit self, files: Files) {
  expect_replies(List.filled_by(@revision + 2, revision => @fetch(revision)))
  @get(files, all_pieces)
}

// ## The day

fn crash(edit shots: [Shot], edit rng: Rng, files: Files) {
  if rng.chance(0.5) { restart(kill) } else { restart(power_loss) }
  for edit shot in shots {
    shot.hang_up()
    for piece in all_pieces {
      if not files.has(piece) { shot.lose(piece) }
    }
  }
}

fn Shot.hang_up(edit self) {
  hang_up(@stage())
  @wanted = none
}

// A turn often leaves a piece on its way, so that the next turn's step falls in the middle of a
// pull.
fn Shot.take_turn(edit self, edit rng: Rng, edit files: Files, other: Shot) {
  @have_mishaps(edit rng, edit files)
  match rng.below(10) {
    0..=4 => @revise(edit rng)
    5..=7 => {
      exposure = "{one_of(edit rng, all_takes)} {one_of(edit rng, all_passes)}"
      @offer(edit rng, exposure)
    }
    8 => @hang_up()
    else => {}
  }

  if rng.chance(0.4) { @pin_or_unpin(edit rng) }
  if rng.chance(0.3) { @prune(edit rng, edit files, other) }
  if rng.chance(0.3) { @withdraw(one_of(edit rng, all_takes)) }
  @check_current_revision()
  if rng.chance(0.7) { @offer_most_of_sheet(edit rng) }
  @start_pull(files)
  for _ in 0..rng.between(1, 4) { @answer(edit rng, edit files) }
  @check_current_revision()
}

test "through a day's work on two shots, the server agrees with a model" (seed: u32) {
  set_time_limit(120s)
  with_server(() => {
    // One name begins with the other, in case keys are ever matched by a prefix.
    var rng = random.new(seed), shots = [Shot { name: "sc1" }, Shot { name: "sc10" }]
    var files: Files = Map()
    for round in 1..=12 {
      shots[0].take_turn(edit rng, edit files, shots[1])
      shots[1].take_turn(edit rng, edit files, shots[0])
      if rng.chance(0.15) { crash(edit shots, edit rng, files) }
      if round % 6 == 0 {
        for edit shot in shots { shot.check_history(files) }
      }
    }
  })
}
