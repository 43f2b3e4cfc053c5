// Handles one connection. A write is confirmed only once it's on disk.
import codec
import cores
import error
import io
import net
import sha256
import server/config
import server/listener
import server/saved_state
import ./arrivals
import ./names { Digest, Name, TakeId }
import ./pieces
import ./protocol
import ./prune
import ./pull
import ./refusal { Refusal }
import ./roles { Role }
import ./saving
import ./sheets { Sheet }
import ./state { Exposure, Frame, Picture, Sequences, State, database }

const signed_in_idle_timeout = 1h

// What it takes to list a frame's lacks, in all of its passes.
const status_memory_per_frame = 400

// The size of a `state.Listed`.
const history_memory_per_revision = 16

pub const options: listener.Options = listener.Options {
  idle_timeout: 30s,  // until the client has signed in
  read_timeout: 30s,
  request_read_timeout: 5m,
  shutdown_timeout: 4s,
}

pub fn handle_connection(
  edit connection: listener.Connection,
  folder: pieces.Folder,
  tokens: config.Tokens,
) {
  // **Roles.** Only an animator revises or prunes, only the stage uploads or withdraws, only a
  // compositor pins, and a stranger reads nothing.
  claim before receive_sheet(_, _, _) { last roles.sign_in returned :animator }
  claim before receive_offer(_, _, _) { last roles.sign_in returned :stage }
  claim before send_offered(_, _) { last roles.sign_in returned :stage }
  claim before receive_withdrawal(_, _, _) { last roles.sign_in returned :stage }
  claim before pull.run(_, _, _) { last roles.sign_in returned :stage }
  claim before receive_pin(_, _, _, _) { last roles.sign_in returned :compositor }
  claim before receive_prune(_, _, _, _, _) { last roles.sign_in returned :animator }
  claim before saved_state.Database.state(_) { roles.sign_in returned _ }
  claim never uses State.revise except [receive_sheet]
  claim never uses State.offer except [receive_offer]
  claim never uses State.withdraw except [receive_withdrawal]
  claim never uses State.set_pin except [receive_pin]

  var role: Role? = none
  loop {
    invariant if role is some(held) { last roles.sign_in returned held }

    connection.mark_idle()  // A shutdown doesn't wait for a connection that is between requests.
    serve_request(edit connection, edit role, folder, tokens) catch e {
      match e {
        listener.EndReason(reason) => fail reason
        Refusal(refusal) => {
          connection.send("ERR {refusal.name}\n")

          // What follows may be the body of the bad request, and mustn't run as commands.
          if refusal is :syntax | :denied { return }
        }
        sheets.BadSheet(bad) => connection.send("ERR sheet {bad.line_number} {bad.problem.name}\n")
        io.Error(failure) => {
          Log.line("can't use a piece's file: {failure}")
          return connection.send("ERR down\n")
        }
        error.Error(failure) => {
          Log.line("can't use the store: {failure}")
          return connection.send("ERR down\n")
        }
      }
    }
  }
}

fn serve_request(
  edit connection: listener.Connection,
  edit role: Role?,
  folder: pieces.Folder,
  tokens: config.Tokens,
) {
  // The role changes only by signing in, and a failed attempt is denied.
  claim (roles.sign_in never called and role == old role)
    or (role is some(held) and last roles.sign_in returned held)
    or fails Refusal.denied

  line = connection.read_line(protocol.max_line_size)
  request = protocol.parse_request(line) else fail Refusal.syntax
  if not roles.allows(role, request) { fail Refusal.denied }

  match request {
    :auth(token) => {
      signed_in = roles.sign_in(connection.socket, token, tokens)
      role = signed_in
      connection.idle_timeout = signed_in_idle_timeout
      connection.send("OK {signed_in.name}\n")
    }
    :sheet(shot, revision) => receive_sheet(edit connection, shot, revision)
    :show(shot) => show_sheet(edit connection, shot)
    :offer(exposure, picture) => receive_offer(edit connection, exposure, picture)
    :offered(exposure) => send_offered(edit connection, exposure)
    :withdraw(shot, take_id) => receive_withdrawal(edit connection, shot, take_id)
    :pull(shot) => {
      pull.run(edit connection, folder, shot)
      send_revisions(edit connection, shot)
    }
    :fetch(shot, revision) => send_sequences(edit connection, shot, revision)
    :get(shot, digest) => send_piece(edit connection, folder, shot, digest)
    :status(shot) => send_status(edit connection, shot)
    :wait(shot, revision, published) => {
      wait_for_news(edit connection, shot, revision, published)
      send_revisions(edit connection, shot)
    }
    :pin(shot, revision, is_pinned) => receive_pin(edit connection, shot, revision, is_pinned)
    :history(shot) => send_history(edit connection, shot)
    :prune(shot, revision, is_dry) => receive_prune(edit connection, folder, shot, revision, is_dry)
  }
}

fn receive_sheet(edit connection: listener.Connection, shot: Name, revision: Size) {
  // The animator's own number is what's tested, and they hear nothing until the sheet is saved.
  claim before State.revise(_, name, number, _) { name == shot and number == revision }
  claim before listener.Connection.send(_, _) {
    saved_state.Database.change returned _ and State.revise returned _
  }

  var text = ""
  loop {
    line = connection.read_line(protocol.max_line_size)
    if line == "END" { break }
    text.add(line.utf8() else fail Refusal.syntax)
    text.push('\n')
    if text.size > protocol.max_sheet_size { fail Refusal.syntax }
  }

  // Every `replace` visits every frame, so a long sheet is expanded off the main thread.
  sheet = cores.compute(() => Frozen.of(sheets.parse(text))) else fail listener.EndReason.aborted
  saving.change(:sheet, draft => draft.revise(shot, revision, sheet))
  connection.send("OK {sheet.frames.size}\n")
}

fn receive_offer(edit connection: listener.Connection, exposure: Exposure, picture: Picture) {
  // The stage hears nothing until the very picture that it offered has been accepted and saved.
  claim before State.offer(_, named, offered) { named == exposure and offered == picture }
  claim before listener.Connection.send(_, _) {
    saved_state.Database.change returned _ and State.offer returned _
  }

  saving.change(:offer, draft => draft.offer(exposure, picture))
  connection.send("OK\n")
}

// An offer can publish a shot at once, so a stage asks this first, to find a conflict harmlessly.
fn send_offered(edit connection: listener.Connection, exposure: Exposure) {
  claim before State.offered(_, named) { named == exposure }
  claim never uses saved_state.Database.change

  picture = database.state().offered(exposure) else return connection.send("OK\n")
  connection.send("OK {digests_of(picture)}\n")
}

fn receive_withdrawal(edit connection: listener.Connection, shot: Name, take_id: TakeId) {
  claim before State.withdraw(_, name, named) { name == shot and named == take_id }
  claim before listener.Connection.send(_, _) {
    saved_state.Database.change returned _ and State.withdraw returned _
  }

  passes = saving.change(:withdrawal, draft => draft.withdraw(shot, take_id))
  connection.send("OK {passes}\n")
}

fn receive_pin(edit connection: listener.Connection, shot: Name, revision: Size, is_pinned: Bool) {
  claim before State.set_pin(_, name, number, mark) {
    name == shot and number == revision and mark == is_pinned
  }

  claim before listener.Connection.send(_, _) {
    saved_state.Database.change returned _ and State.set_pin returned _
  }

  saving.change(:pin, draft => draft.set_pin(shot, revision, is_pinned))
  connection.send("OK\n")
}

fn receive_prune(
  edit connection: listener.Connection,
  folder: pieces.Folder,
  shot: Name,
  revision: Size,
  is_dry: Bool,
) {
  claim before prune.run(_, name, number) { not is_dry and name == shot and number == revision }

  connection.flush()  // A large prune takes a while, and earlier replies needn't wait for it.
  report = if is_dry {
    prune.rehearse(folder, shot, revision)
  } else {
    prune.run(folder, shot, revision)
  }

  connection.send("OK {report.retired} {report.dropped} {report.bytes}\n")
}

fn show_sheet(edit connection: listener.Connection, shot: Name) {
  saved = database.state()
  sheet = saved.sheet(shot) else fail Refusal.unknown
  revision = saved.shot(shot).revision

  // The text is sent from the store's own copy, so a slow client holds none.
  connection.send("OK {revision}\n")
  connection.send(sheet.text)
  connection.send("END\n")
}

fn send_revisions(edit connection: listener.Connection, name: Name) {
  shot = database.state().shot(name)
  connection.send("OK {shot.revision} {shot.published}\n")
}

fn send_sequences(edit connection: listener.Connection, shot: Name, revision: Size) {
  // **One revision.** Every pass is built from the publication that was asked for.
  claim before State.sequences(_, name, number) { name == shot and number == revision }
  claim State.sequences.calls.size <= 1

  // Each of its passes is sent once, in order.
  claim before send_pass(_, used, sent_pass) {
    last State.sequences returned some(published)
      and identical(used, published)
      and published.sheet.passes.get(send_pass.calls.size) == some(sent_pass)
  }

  claim if succeeds {
    last State.sequences returned some(published)
      and send_pass.calls.size == published.sheet.passes.size
  }

  sequences = read_sequences(shot, revision) else fail Refusal.unknown
  sheet = sequences.sheet
  connection.send("OK {sheet.frames.size} {sheet.passes.join(" ")}\n")
  for pass in sheet.passes { send_pass(edit connection, sequences, pass) }
}

// The rest of the snapshot is released before a slow client is written to.
fn read_sequences(shot: Name, revision: Size) -> Sequences? {
  database.state().sequences(shot, revision)
}

fn send_pass(edit connection: listener.Connection, sequences: Sequences, pass: Name) {
  claim before Sequences.frame(used, built_pass, _) {
    identical(used, sequences) and built_pass == pass
  }

  // Each frame gets one line, in order.
  claim before listener.Connection.send(_, line) {
    last Sequences.frame returned next
      and next.number == listener.Connection.send.calls.size + 1
      and line == frame_line(pass, next).bytes
  }

  claim if succeeds {
    listener.Connection.send.calls.size == sequences.sheet.frames.size
  }

  for position in 0..sequences.sheet.frames.size {
    invariant listener.Connection.send.calls.size == position

    connection.send(frame_line(pass, sequences.frame(pass, position)))
  }
}

fn frame_line(pass: Name, frame: Frame) -> Text {
  "{pass} {frame.number.zero_pad(4)} {frame.take_id} {digests_of(frame.picture)}\n"
}

fn digests_of(picture: Picture) -> Text {
  picture.pieces.map(digest => codec.hex(digest)).join(" ")
}

fn send_piece(
  edit connection: listener.Connection,
  folder: pieces.Folder,
  shot: Name,
  digest: Digest,
) {
  // **Its own shot.** Nothing is sent unless the piece has arrived for the shot that was named.
  claim before listener.Connection.send(_, _) {
    State.is_piece_on_record(_, shot, digest) returned true
  }

  claim before arrivals.load(_, name, asked) { name == shot and asked == digest }

  // **Undamaged.** All that follows the first line is bytes that match the digest.
  claim before listener.Connection.send(_, sent) {
    if listener.Connection.send called { sha256.sha256(sent) == digest }
  }

  claim if succeeds { listener.Connection.send.calls.size == 2 }

  if not database.state().is_piece_on_record(shot, digest) { fail Refusal.unknown }
  connection.reserve_memory(pieces.max_piece_size)
  bytes = arrivals.load(folder, shot, digest) else {
    Log.line("the file of piece {codec.hex(digest)} is damaged or missing")
    fail Refusal.damaged
  }

  connection.send("OK {bytes.size}\n")
  connection.send(bytes)
}

fn send_status(edit connection: listener.Connection, name: Name) {
  frame_count = database.state().sheet(name)?.frames.size else 0
  connection.reserve_memory(frame_count * status_memory_per_frame)
  (shot, current, lacks) = read_status(name)
  connection.send("OK {shot.revision} {shot.published} {lacks.size}\n")
  sheet = current else return
  for lack in lacks {
    progress = match lack.progress {
      :unoffered => "unoffered"
      :partial(arrived, total) => "{arrived}/{total}"
    }

    connection.send("{sheet.frames[lack.frame]} {sheet.passes[lack.pass]} {progress}\n")
  }
}

// They all come from one snapshot, which is released before a slow client is written to.
fn read_status(name: Name) -> (state.Shot, Frozen<Sheet>?, List<state.Lack>) {
  saved = database.state()
  cores.compute(() => (saved.shot(name), saved.sheet(name), saved.lacks(name)))
    else fail listener.EndReason.aborted
}

fn send_history(edit connection: listener.Connection, name: Name) {
  connection.reserve_memory(database.state().publication_count(name) * history_memory_per_revision)
  history = read_history(name)
  connection.send("OK {history.size}\n")
  for listed in history {
    mark = if listed.is_pinned { " pinned" } else { "" }
    connection.send("{listed.revision} {listed.frame_count}{mark}\n")
  }
}

// The snapshot is released before a slow client is written to.
fn read_history(name: Name) -> List<state.Listed> { database.state().history(name) }

// Returns once the shot's revisions differ from these, or the client sends its next request.
fn wait_for_news(
  edit connection: listener.Connection,
  name: Name,
  revision: Size,
  published: Size,
) {
  connection.mark_idle()
  loop {
    news = database.watch(saved => saved.shot(name).has_moved_from(revision, published))
    if database.state().shot(name).has_moved_from(revision, published) { return }
    if connection.wait_for_input_or(news.key, forever, () => news.is_due()) is :input { return }
  }
}

pub fn send_goodbye(socket: net.Conn, reason: listener.EndReason) {
  match reason {
    :full => _ = Net.write(socket, "ERR busy\n")
    :too_long => _ = Net.write(socket, "ERR syntax\n")
    :draining | :idle | :stopped(_) | :closed | :aborted => {}
  }
}
