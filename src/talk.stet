// Handles one printer's connection.
import net
import server/listener { Connection }
import ./protocol { Violation }

const max_line_size = 1024

pub const options: listener.Options = listener.Options {
  shutdown_timeout: 4s,
  files_per_connection: 0,
}

pub fn handle_connection(edit connection: Connection) {
  answer_requests(edit connection) catch Violation(violation) {
    connection.send("error {violation}\n")
  }
}

fn answer_requests(edit connection: Connection) {
  loop {
    connection.mark_idle()
    match protocol.parse_request(connection.read_line(max_line_size)) {
      :printer(_) => connection.send("ok\n")
    }
  }
}

// The listener calls this whenever a connection ends, unless handle_connection returned normally.
pub fn send_goodbye(socket: net.Conn, reason: listener.EndReason) {
  match reason {
    :full => _ = Net.write(socket, "error server full\n")
    :too_long => _ = Net.write(socket, "error line too long\n")
    :draining | :idle | :stopped(_) | :closed | :aborted => {}
  }
}
