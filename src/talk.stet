// Handles one connection. A write is confirmed only once it's on disk.
import error
import net
import server/listener
import server/rules
import ./protocol { Request }
import ./refusal { Refusal }
import ./state { database }

pub const options: listener.Options = listener.Options {
  idle_timeout: 5m,
  read_timeout: 30s,
  request_read_timeout: 5m,
  shutdown_timeout: 4s,
}

pub fn handle_connection(edit connection: listener.Connection) {
  loop {
    connection.mark_idle()  // A shutdown doesn't wait for a connection that is between requests.
    serve_request(edit connection) catch e {
      match e {
        listener.EndReason(reason) => fail reason
        Refusal(refusal) => {
          connection.send("ERR {refusal.name}\n")

          // What follows may be the body of the bad request, and mustn't run as commands.
          if refusal is :syntax { return }
        }
        error.Error(failure) => {
          Log.line("can't use the store: {failure}")
          return connection.send("ERR down\n")
        }
      }
    }
  }
}

fn serve_request(edit connection: listener.Connection) {
  line = connection.read_line(protocol.max_line_size)
  request = protocol.parse_request(line) else fail Refusal.syntax
  match request {
    :offer(exposure, picture) => {
      database.change(rules.no_caller(), (state, _) => state.offer(exposure, picture))
      connection.send("OK\n")
    }
  }
}

pub fn send_goodbye(socket: net.Conn, reason: listener.EndReason) {
  match reason {
    :full => _ = Net.write(socket, "ERR busy\n")
    :too_long => _ = Net.write(socket, "ERR syntax\n")
    :draining | :idle | :stopped(_) | :closed | :aborted => {}
  }
}
