// Talks to the simulated server. Each connection has a name, and stays open between calls.
import server/scenarios { write_bytes }
import ./printer { Printer }

// Sends text, and returns the answer if one begins to arrive in time.
pub fn exchange(connection: Str, text: Str, patience: Duration = 1s) -> List<u8> {
  copy write_bytes(connection, text, patience).bytes()
}

pub fn send(connection: Str, text: Str) -> Text { exchange(connection, text).utf8_lossy() }

// Sends text that should end the connection, and returns the server's last words.
pub fn send_last(connection: Str, text: Str) -> Text {
  reply = write_bytes(connection, text, 1s)
  expect reply.is_closed()
  reply.bytes().utf8_lossy()
}

// `extra` is for fields that a Printer can't give, such as a mistake or a default that's spelled
// out.
pub fn printer_line(p: Printer, extra: Str = "") -> Text {
  "printer link={p.link} round_trip_ns={p.round_trip_ns} memory={p.memory} "
    + "band_rows={p.band_rows} row_ns={p.row_ns} setup_ns={p.setup_ns} read_ns={p.read_ns} "
    + "raw_ns={p.raw_ns} runs_ns={p.runs_ns} changes_ns={p.changes_ns}"
    + (if p.spare > 0 { " spare={p.spare}" } else { "" })
    + (if p.mixed { " mixed=1" } else { "" })
    + if extra.is_empty() { "\n" } else { " {extra}\n" }
}

pub fn describe(connection: Str, printer: Printer, extra: Str = "") {
  expect send(connection, printer_line(printer, extra)) == "ok\n"
}
