// Handles one connection. A write is confirmed only once it's on disk.
import cores
import error
import io
import net
import server/listener
import server/rules
import ./names { Name }
import ./pieces
import ./protocol
import ./pull
import ./refusal { Refusal }
import ./sheets
import ./state { database }

pub const options: listener.Options = listener.Options {
  idle_timeout: 5m,
  read_timeout: 30s,
  request_read_timeout: 5m,
  shutdown_timeout: 4s,
}

pub fn handle_connection(edit connection: listener.Connection, folder: pieces.Folder) {
  loop {
    connection.mark_idle()  // A shutdown doesn't wait for a connection that is between requests.
    serve_request(edit connection, folder) catch e {
      match e {
        listener.EndReason(reason) => fail reason
        Refusal(refusal) => {
          connection.send("ERR {refusal.name}\n")

          // What follows may be the body of the bad request, and mustn't run as commands.
          if refusal is :syntax { return }
        }
        sheets.BadSheet(bad) => connection.send("ERR sheet {bad.line_number} {bad.problem.name}\n")
        io.Error(failure) => {
          Log.line("can't use a piece's file: {failure}")
          return connection.send("ERR down\n")
        }
        error.Error(failure) => {
          Log.line("can't use the store: {failure}")
          return connection.send("ERR down\n")
        }
      }
    }
  }
}

fn serve_request(edit connection: listener.Connection, folder: pieces.Folder) {
  line = connection.read_line(protocol.max_line_size)
  request = protocol.parse_request(line) else fail Refusal.syntax
  match request {
    :sheet(shot, revision) => receive_sheet(edit connection, shot, revision)
    :show(shot) => show_sheet(edit connection, shot)
    :offer(exposure, picture) => {
      database.change(rules.no_caller(), (state, _) => state.offer(exposure, picture))
      connection.send("OK\n")
    }
    :pull(shot) => {
      pull.run(edit connection, folder, shot)
      connection.send("OK {database.state().shot(shot).revision}\n")
    }
  }
}

fn receive_sheet(edit connection: listener.Connection, shot: Name, revision: Size) {
  var text = ""
  loop {
    line = connection.read_line(protocol.max_line_size)
    if line == "END" { break }
    text.add(line.utf8() else fail Refusal.syntax)
    text.push('\n')
    if text.size > protocol.max_sheet_size { fail Refusal.syntax }
  }

  // Every `replace` visits every frame, so a long sheet is expanded off the main thread.
  sheet = cores.compute(() => Frozen.of(sheets.parse(text))) else fail listener.EndReason.aborted
  database.change(rules.no_caller(), (state, _) => state.revise(shot, revision, sheet))
  connection.send("OK {sheet.frames.size}\n")
}

fn show_sheet(edit connection: listener.Connection, shot: Name) {
  saved = database.state()
  sheet = saved.sheet(shot) else fail Refusal.unknown
  connection.send("OK {saved.shot(shot).revision}\n{sheet.text}END\n")
}

pub fn send_goodbye(socket: net.Conn, reason: listener.EndReason) {
  match reason {
    :full => _ = Net.write(socket, "ERR busy\n")
    :too_long => _ = Net.write(socket, "ERR syntax\n")
    :draining | :idle | :stopped(_) | :closed | :aborted => {}
  }
}
