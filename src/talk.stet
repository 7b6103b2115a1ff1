// Handles one printer's connection.
import cores
import net
import server/listener { Connection }
import ./feed { Feed }
import ./page { Page }
import ./printer { Printer }
import ./protocol { Violation }
import ./sheet { Sheet }

const max_line_size = 1024

// Reports pile up while the server writes. This is room for those of the longest page.
const max_unread = 1 << 20

pub const options: listener.Options = listener.Options {
  shutdown_timeout: 4s,
  files_per_connection: 0,
}

pub fn handle_connection(edit connection: Connection) {
  answer_requests(edit connection) catch Violation(violation) {
    send(edit connection, "error {violation}\n")
  }
}

fn answer_requests(edit connection: Connection) {
  var described: Printer? = none
  loop {
    connection.mark_idle()
    match protocol.parse_request(connection.read_line(max_line_size)) {
      :printer(printer) => {
        described = printer
        send(edit connection, "ok\n")
      }
      :page(page) => print_page(edit connection, page, described else fail Violation.no_printer)
    }
  }
}

// The whole page is encoded before any of it is sent, and on another thread, so that this one is
// always free to feed the sheets that are moving.
fn print_page(edit connection: Connection, page: Page, printer: Printer) {
  computed = cores.compute(() => Frozen.of(sheet.prepare(page.draw(), printer))) catch shortfall {
    return send(edit connection, "refused reason={shortfall.name}\n")
  }

  prepared = computed else fail listener.EndReason.full
  if prepared.notice is some(reason) {
    send(edit connection, "notice reduced scale={prepared.sheet.scale} reason={reason.name}\n")
  }

  send_sheet(edit connection, prepared.sheet)
}

fn send_sheet(edit connection: Connection, prepared: Sheet) {
  size = "width={prepared.width} height={prepared.height} scale={prepared.scale}"
  bands = "band_rows={prepared.band_rows} bands={prepared.frames.size} lead={prepared.times.lead}"
  send(edit connection, "sheet {size} {bands}\n")

  var progress = Feed.new(prepared)
  loop {
    match progress.next() {
      :send(band) => send(edit connection, prepared.frames[band])
      :start => send(edit connection, "start\n")
      :listen => {
        line = connection.read_line(max_line_size)
        report = protocol.parse_report(line) else fail Violation.bad_report
        progress.hear(report) catch _ { fail Violation.bad_report }
      }
      :finish => return send(edit connection, "done\n")
    }
  }
}

// Unlike `Connection.send`, this never holds a band back, and can't deadlock with a printer that's
// sending reports.
fn send(edit connection: Connection, bytes: [u8]) {
  connection.send_while_reading(bytes, max_unread)
}

// The listener calls this whenever a connection ends, unless handle_connection returned normally.
pub fn send_goodbye(socket: net.Conn, reason: listener.EndReason) {
  match reason {
    :full => _ = Net.write(socket, "error server full\n")
    :too_long => _ = Net.write(socket, "error line too long\n")
    :draining | :idle | :stopped(_) | :closed | :aborted => {}
  }
}
