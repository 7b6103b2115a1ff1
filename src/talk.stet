// Handles one printer's connection.
import cores
import net
import tasks
import server/listener { Connection }
import server/slots
import ./bitmap { Scale }
import ./budget { Budget }
import ./feed { Feed, Step }
import ./outbox { Outbox }
import ./page { Page }
import ./printer { Printer }
import ./protocol { Violation }
import ./schedule { Shortfall }
import ./sheet { Prepared, Sheet }
import ./time_limits

const max_line_size = 1024

// Reports pile up while the server writes. This is room for both of one band's.
const report_bytes_per_band = 32

// How long a page waits for other pages to free the server's memory.
const queue_timeout = 30s

// How soon a page is tried again if the memory runs out while it's being prepared.
const retry_pause = 3s

// The server can't take the page now, and nothing has been sent for it.
data NoRoom {}

pub const options: listener.Options = listener.Options {
  shutdown_timeout: 30s,  // for every caller whose sheet isn't moving
  files_per_connection: 0,
  limits: tasks.Limits { cpu: :per_slice(2m) },  // The largest page takes several seconds.
}

pub fn handle_connection(edit connection: Connection, memory: Budget) {
  answer_requests(edit connection, memory) catch Violation(violation) {
    send(edit connection, "error {violation}\n")
  }
}

fn answer_requests(edit connection: Connection, memory: Budget) {
  var described: Printer? = none, paper_stops_at = Clock.monotonic()
  loop {
    // A printer can't ask for its next page while its paper is moving, so that isn't silence.
    connection.idle_timeout = options.idle_timeout + max(paper_stops_at - Clock.monotonic(), 0s)
    connection.mark_idle()
    match protocol.parse_request(connection.read_line(max_line_size)) {
      :printer(printer) => {
        described = printer
        send(edit connection, "ok\n")
      }
      :page(page) => {
        printer = described else fail Violation.no_printer
        stops_at = queue_page(edit connection, page, printer, memory) catch NoRoom(_) {
          send(edit connection, "refused reason=busy\n")
          continue
        }

        paper_stops_at = stops_at else paper_stops_at
      }
    }
  }
}

fn queue_page(
  edit connection: Connection,
  page: Page,
  printer: Printer,
  memory: Budget,
) -> MonotonicTime? {
  // A page that's over the allowance runs by itself, but one that's over the capacity can't.
  if budget.peak(page, printer.band_rows) > memory.capacity { fail NoRoom {} }

  // The budget only counts pages, so a crowd of connections can leave one without room before its
  // time is up. Smaller pages may have its place until it's tried again.
  deadline = Clock.monotonic() + queue_timeout
  loop {
    return print_when_free(edit connection, page, printer, memory, deadline) catch NoRoom(no_room) {
      pause = min(retry_pause, deadline - Clock.monotonic())
      if pause > 0s and tasks.sleep(pause) is :woke { continue }
      fail no_room
    }
  }
}

fn print_when_free(
  edit connection: Connection,
  page: Page,
  printer: Printer,
  memory: Budget,
  deadline: MonotonicTime,
) -> MonotonicTime? {
  (charge, peak) = (budget.charge(page), budget.peak(page, printer.band_rows))
  run_when_free("allowance", charge, memory.allowance, deadline, () => {
    run_when_free("capacity", peak, memory.capacity, deadline, () => {
      print_page(edit connection, page, printer)
    })
  })
}

// Holds `bytes` of a pool while the work runs. One address may hold half of the pool.
fn run_when_free<R, E>(
  pool: Str,
  bytes: Size,
  total: Size,
  deadline: MonotonicTime,
  work: fn() -> R fails E,
) -> R fails E | NoRoom {
  slots.run_when_free_by_size(pool, bytes, total, deadline - Clock.monotonic(), total / 2, work)
    else fail NoRoom {}
}

// Returns when the sheet's paper will have stopped, or none if the page was refused.
fn print_page(edit connection: Connection, page: Page, printer: Printer) -> MonotonicTime? {
  claim before sheet.prepare(_, planned_for) { planned_for == printer }
  claim before prepare_page(drawn, planned_for) { drawn == page and planned_for == printer }

  // The sheet that's sent is the one that was prepared. Its notice goes first, and nothing else
  // does.
  claim before send_sheet(_, sent, _) {
    any prepare_page(_, _) returned prepared {
      prepared.sheet == sent
        and if prepared.notice is some(notice) {
          any send(_, bytes) returned _ { notice.is_told_by(bytes) }
        } else {
          send never called
        }
    }
  }

  prepared = prepare_page(page, printer) catch Shortfall(shortfall) {
    send(edit connection, "refused reason={shortfall.name}\n")
    return none
  }

  if prepared.notice is some(notice) { send(edit connection, notice.line()) }

  time_limit = time_limits.for_sheet(prepared)
  deadline = Clock.monotonic() + time_limit
  (connection.read_timeout, connection.write_timeout) = (time_limit, time_limit)
  connection.evict_when_full = :never  // Hanging up on it would spoil a sheet.
  tasks.limit_waits(time_limit, () => send_sheet(edit connection, prepared.sheet, deadline))
  (connection.read_timeout, connection.write_timeout) = (none, none)
  connection.evict_when_full = options.evict_when_full
  Clock.monotonic() + time_limits.trailing_time(prepared.sheet)
}

// The whole page is encoded before any of it is sent, and on another thread, so that this one is
// always free to feed the sheets that are moving. It's isolated, so that running out of memory
// doesn't end the connection.
fn prepare_page(page: Page, printer: Printer) -> Frozen<Prepared> {
  claim if succeeds {
    sheet.prepare(page.draw(), printer) returns prepared and result == Frozen.of(prepared)
  }

  computed = tasks.isolated(() => {
    cores.compute(() => Frozen.of(sheet.prepare(page.draw(), printer)))
  }) catch tasks.StopReport(stop) {
    if stop.reason is :panic | :cpu { fail listener.EndReason.stopped(stop.reason) }
    none
  }

  computed else fail NoRoom {}
}

fn send_sheet(edit connection: Connection, prepared: Sheet, deadline: MonotonicTime) {
  // After the sheet's line, it sends just what the feed decides, once each and before it asks
  // again. It all goes through one outbox.
  claim Outbox.new.calls.size <= 1
  claim before Outbox.add(_, bytes) {
    Outbox.add never called or (last Feed.next returned step and is_sent_for(step, bytes, prepared))
  }

  claim before Feed.next(feed) {
    feed.loads == prepared.loads
      and feed.room == prepared.pace.room
      and feed.lead == prepared.times.lead
      and Outbox.add.calls.size == 1 + feed.sent + (if feed.is_started { 1 } else { 0 })
  }

  // The lead in the sheet's line is the number of bands between that line and the start.
  claim before Outbox.add(_, bytes) {
    if Outbox.add never called { tells_lead(bytes, prepared.times.lead) }
  }

  claim before Outbox.add(_, _) {
    if last Feed.next returned :start { Outbox.add.calls.size == 1 + prepared.times.lead }
  }

  // A busy server gives each connection a small share of its time, and a write for every band
  // would use that up. So it only writes less than a full one when it has nothing more to add.
  claim before Connection.send_while_reading(writer, bytes, _) {
    bytes.size >= outbox.full_size
      or last Feed.next returned :finish
      or (last Feed.next returned :listen and not has_line(writer))
  }

  // Nothing is left in the outbox while it waits for the printer, or at the end.
  claim before Connection.read_line(reader, _) { has_line(reader) or is_flushed() }
  claim if succeeds { is_flushed() }

  // It only waits for the printer when the feed has nothing to send, and the feed hears each report
  // that the printer makes, and no other.
  claim before Connection.read_line(_, _) { last Feed.next returned :listen }
  claim before protocol.parse_report(line) {
    last Connection.read_line returned heard and heard == line
  }

  claim before Feed.hear(_, report) {
    last protocol.parse_report returned some(parsed) and parsed == report
  }

  claim before Feed.next(_) { Feed.hear.calls.size == Connection.read_line.calls.size }
  claim never uses network except [Outbox.flush, Connection.read_line]

  size = "width={prepared.width} height={prepared.height} scale={prepared.scale}"
  bands = "band_rows={prepared.band_rows} bands={prepared.frames.size} lead={prepared.times.lead}"
  var output = Outbox.new(max_line_size + prepared.frames.size * report_bytes_per_band)
  output.add("sheet {size} {bands}\n")

  var progress = Feed.new(prepared)
  send_bands(edit connection, edit output, edit progress, prepared)

  time_left = deadline - Clock.monotonic()
  if listener.is_stopping() { fail listener.EndReason.draining }
  if time_left < time_limits.moving_time(prepared) { fail listener.EndReason.idle }

  // Paper can't stop, so from here on a shutdown has to wait.
  tasks.uncanceled(time_left, () => {
    output.add("start\n")
    send_bands(edit connection, edit output, edit progress, prepared)
    output.add("done\n")
    output.flush(edit connection)
  })
}

// Follows the feed until it's time to say `start`, or after that `done`.
fn send_bands(
  edit connection: Connection,
  edit output: Outbox,
  edit progress: Feed,
  prepared: Sheet,
) {
  loop {
    invariant progress.is_started == old progress.is_started
    invariant Outbox.add.calls.size == progress.sent - old progress.sent

    match progress.next() {
      :send(band) => {
        output.add(prepared.frames[band])
        if output.is_full() { output.flush(edit connection) }
      }
      :listen => {
        if not has_line(connection) { output.flush(edit connection) }
        line = connection.read_line(max_line_size)
        report = protocol.parse_report(line) else fail Violation.bad_report
        progress.hear(report) catch _ { fail Violation.bad_report }
      }
      :start | :finish => return
    }
  }
}

spec fn tells_lead(line: [u8], lead: Size) -> Bool { line.ends_with(" lead={lead}\n") }

spec fn is_flushed() -> Bool {
  after Outbox.add(_, _) returned _ { Outbox.flush returned _ }
}

// Whether a line can be read without waiting for the printer.
fn has_line(connection: Connection) -> Bool { connection.buffered().has('\n') }

spec fn is_sent_for(step: Step, bytes: [u8], prepared: Sheet) -> Bool {
  match step {
    :send(band) => band < prepared.frames.size and bytes == prepared.frames[band]
    :start => bytes == "start\n".bytes
    :finish => bytes == "done\n".bytes
    :listen => false
  }
}

// Unlike `Connection.send`, this never holds a line back, so the outbox's writes can't overtake it.
fn send(edit connection: Connection, bytes: [u8]) {
  claim before Connection.send_while_reading(_, written, _) { written == bytes }
  claim Connection.send_while_reading.calls.size == 1

  connection.send_while_reading(bytes, max_line_size)
}

// The listener calls this whenever a connection ends, unless handle_connection returned normally.
pub fn send_goodbye(socket: net.Conn, reason: listener.EndReason) {
  match reason {
    :full => _ = Net.write(socket, "error server full\n")
    :too_long => _ = Net.write(socket, "error line too long\n")
    :draining => _ = Net.write(socket, "error shutting down\n")
    :idle | :stopped(_) | :closed | :aborted => {}
  }
}
