// Sends a prepared sheet to its printer, from the `sheet` line to `done`, as the feed decides.
import tasks
import server/listener { Connection }
import ./feed { Feed, Step }
import ./outbox { Outbox }
import ./protocol { Violation, max_line_size }
import ./sheet { Sheet }
import ./time_limits

// Reports pile up while the server writes. This is room for both of one band's.
const report_bytes_per_band = 32

pub fn send_sheet(edit connection: Connection, sheet: Sheet, time_limit: Duration) {
  // After the sheet's line, it sends just what the feed decides, once each and before it asks
  // again. It all goes through one outbox.
  claim Outbox.new.calls.size <= 1
  claim before Outbox.add(_, bytes) {
    Outbox.add never called or (last Feed.next returned step and is_sent_for(step, bytes, sheet))
  }

  claim before Feed.next(feed) {
    feed.loads == sheet.loads
      and feed.room == sheet.pace.room
      and feed.lead == sheet.times.lead
      and Outbox.add.calls.size == 1 + feed.sent + (if feed.is_started { 1 } else { 0 })
  }

  // The lead in the sheet's line is the number of bands between that line and the start.
  claim before Outbox.add(_, bytes) {
    if Outbox.add never called { tells_lead(bytes, sheet.times.lead) }
  }

  claim before Outbox.add(_, _) {
    if last Feed.next returned :start { Outbox.add.calls.size == 1 + sheet.times.lead }
  }

  // A busy server gives each connection a small share of its time, and a write for every band
  // would use that up. So it only writes less than a full one when it has nothing more to add.
  claim before Connection.send_while_reading(writer, bytes, _) {
    bytes.size >= outbox.full_size
      or last Feed.next returned :finish
      or (last Feed.next returned :listen and not has_line(writer))
  }

  // Nothing is left in the outbox while it waits for the printer, or at the end.
  claim before Connection.read_line(reader, _) { has_line(reader) or is_flushed() }
  claim if succeeds { is_flushed() }

  // It only waits for the printer when the feed has nothing to send, and the feed hears each report
  // that the printer makes, and no other.
  claim before Connection.read_line(_, _) { last Feed.next returned :listen }
  claim before protocol.parse_report(line) {
    last Connection.read_line returned heard and heard == line
  }

  claim before Feed.hear(_, report) {
    last protocol.parse_report returned some(parsed) and parsed == report
  }

  claim before Feed.next(_) { Feed.hear.calls.size == Connection.read_line.calls.size }
  claim never uses network except [Outbox.flush, Connection.read_line]

  (connection.read_timeout, connection.write_timeout) = (time_limit, time_limit)
  deadline = Clock.monotonic() + time_limit
  tasks.limit_waits(time_limit, () => send_lines_and_bands(edit connection, sheet, deadline))
  (connection.read_timeout, connection.write_timeout) = (none, none)
}

fn send_lines_and_bands(edit connection: Connection, sheet: Sheet, deadline: MonotonicTime) {
  size = "width={sheet.width} height={sheet.height} scale={sheet.scale}"
  bands = "band_rows={sheet.band_rows} bands={sheet.frames.size} lead={sheet.times.lead}"
  var output = Outbox.new(max_line_size + sheet.frames.size * report_bytes_per_band)
  output.add("sheet {size} {bands}\n")

  var progress = Feed.new(sheet)
  send_bands(edit connection, edit output, edit progress, sheet)

  time_left = deadline - Clock.monotonic()
  if listener.is_stopping() { fail listener.EndReason.draining }
  if time_left < time_limits.moving_time(sheet) { fail listener.EndReason.idle }

  // Paper can't stop, so from here on a shutdown has to wait.
  tasks.uncanceled(time_left, () => {
    output.add("start\n")
    send_bands(edit connection, edit output, edit progress, sheet)
    output.add("done\n")
    output.flush(edit connection)
  })
}

// Follows the feed until it's time to say `start`, or after that `done`.
fn send_bands(edit connection: Connection, edit output: Outbox, edit progress: Feed, sheet: Sheet) {
  loop {
    invariant progress.is_started == old progress.is_started
    invariant Outbox.add.calls.size == progress.sent - old progress.sent

    match progress.next() {
      :send(band) => {
        output.add(sheet.frames[band])
        if output.is_full() { output.flush(edit connection) }
      }
      :listen => {
        if not has_line(connection) { output.flush(edit connection) }
        line = connection.read_line(max_line_size)
        report = protocol.parse_report(line) else fail Violation.bad_report
        progress.hear(report) catch _ { fail Violation.bad_report }
      }
      :start | :finish => return
    }
  }
}

spec fn tells_lead(line: [u8], lead: Size) -> Bool { line.ends_with(" lead={lead}\n") }

spec fn is_flushed() -> Bool {
  after Outbox.add(_, _) returned _ { Outbox.flush returned _ }
}

// Whether a line can be read without waiting for the printer.
fn has_line(connection: Connection) -> Bool { connection.buffered().has('\n') }

spec fn is_sent_for(step: Step, bytes: [u8], sheet: Sheet) -> Bool {
  match step {
    :send(band) => band < sheet.frames.size and bytes == sheet.frames[band]
    :start => bytes == "start\n".bytes
    :finish => bytes == "done\n".bytes
    :listen => false
  }
}
