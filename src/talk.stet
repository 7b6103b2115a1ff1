// Handles one printer's connection.
import cores
import net
import tasks
import server/listener { Connection }
import server/slots
import ./bitmap { Scale }
import ./budget { Budget }
import ./delivery
import ./page { Page }
import ./printer { Printer }
import ./protocol { Violation, max_line_size }
import ./schedule { Shortfall }
import ./sheet { Prepared }
import ./time_limits

// How long a page waits for other pages to free the server's memory.
const queue_timeout = 30s

// How soon a page is tried again if the memory runs out while it's being prepared.
const retry_pause = 3s

// The server can't take the page now, and nothing has been sent for it.
data NoRoom {}

pub const options: listener.Options = listener.Options {
  shutdown_timeout: 30s,  // for every caller whose sheet isn't moving
  files_per_connection: 0,
  limits: tasks.Limits { cpu: :per_slice(2m) },  // The largest page takes several seconds.
}

pub fn handle_connection(edit connection: Connection, memory: Budget) {
  answer_requests(edit connection, memory) catch Violation(violation) {
    send(edit connection, "error {violation}\n")
  }
}

fn answer_requests(edit connection: Connection, memory: Budget) {
  var described: Printer? = none, paper_stops_at = Clock.monotonic()
  loop {
    // A printer can't ask for its next page while its paper is moving, so that isn't silence.
    connection.idle_timeout = options.idle_timeout + max(paper_stops_at - Clock.monotonic(), 0s)
    connection.mark_idle()
    match protocol.parse_request(connection.read_line(max_line_size)) {
      :printer(printer) => {
        described = printer
        send(edit connection, "ok\n")
      }
      :page(page) => {
        printer = described else fail Violation.no_printer
        stops_at = queue_page(edit connection, page, printer, memory) catch NoRoom(_) {
          send(edit connection, "refused reason=busy\n")
          continue
        }

        paper_stops_at = stops_at else paper_stops_at
      }
    }
  }
}

fn queue_page(
  edit connection: Connection,
  page: Page,
  printer: Printer,
  memory: Budget,
) -> MonotonicTime? {
  // A page that's over the allowance runs by itself, but one that's over the capacity can't.
  if budget.peak(page, printer.band_rows) > memory.capacity { fail NoRoom {} }

  // The budget only counts pages, so a crowd of connections can leave one without room before its
  // time is up. Smaller pages may have its place until it's tried again.
  deadline = Clock.monotonic() + queue_timeout
  loop {
    return print_when_free(edit connection, page, printer, memory, deadline) catch NoRoom(no_room) {
      pause = min(retry_pause, deadline - Clock.monotonic())
      if pause > 0s and tasks.sleep(pause) is :woke { continue }
      fail no_room
    }
  }
}

fn print_when_free(
  edit connection: Connection,
  page: Page,
  printer: Printer,
  memory: Budget,
  deadline: MonotonicTime,
) -> MonotonicTime? {
  (charge, peak) = (budget.charge(page), budget.peak(page, printer.band_rows))
  run_when_free("allowance", charge, memory.allowance, deadline, () => {
    run_when_free("capacity", peak, memory.capacity, deadline, () => {
      print_page(edit connection, page, printer)
    })
  })
}

// Holds `bytes` of a pool while the work runs. One address may hold half of the pool.
fn run_when_free<R, E>(
  pool: Str,
  bytes: Size,
  total: Size,
  deadline: MonotonicTime,
  work: fn() -> R fails E,
) -> R fails E | NoRoom {
  slots.run_when_free_by_size(pool, bytes, total, deadline - Clock.monotonic(), total / 2, work)
    else fail NoRoom {}
}

// Returns when the sheet's paper will have stopped, or none if the page was refused.
fn print_page(edit connection: Connection, page: Page, printer: Printer) -> MonotonicTime? {
  claim before sheet.prepare(_, planned_for) { planned_for == printer }
  claim before prepare_page(drawn, planned_for) { drawn == page and planned_for == printer }

  // The sheet that's sent is the one that was prepared. Its notice goes first, and nothing else
  // does.
  claim before delivery.send_sheet(_, sent, _) {
    any prepare_page(_, _) returned prepared {
      prepared.sheet == sent
        and if prepared.notice is some(notice) {
          any send(_, bytes) returned _ { notice.is_told_by(bytes) }
        } else {
          send never called
        }
    }
  }

  prepared = prepare_page(page, printer) catch Shortfall(shortfall) {
    send(edit connection, "refused reason={shortfall.name}\n")
    return none
  }

  if prepared.notice is some(notice) { send(edit connection, notice.line()) }

  // The printer has to keep its place, since hanging up on it would spoil a sheet.
  connection.evict_when_full = :never
  delivery.send_sheet(edit connection, prepared.sheet, time_limits.for_sheet(prepared))
  connection.evict_when_full = options.evict_when_full
  Clock.monotonic() + time_limits.trailing_time(prepared.sheet)
}

// The whole page is encoded before any of it is sent, and on another thread, so that this one is
// always free to feed the sheets that are moving. It's isolated, so that running out of memory
// doesn't end the connection.
fn prepare_page(page: Page, printer: Printer) -> Frozen<Prepared> {
  claim if succeeds {
    sheet.prepare(page.draw(), printer) returns prepared and result == Frozen.of(prepared)
  }

  computed = tasks.isolated(() => {
    cores.compute(() => Frozen.of(sheet.prepare(page.draw(), printer)))
  }) catch tasks.StopReport(stop) {
    if stop.reason is :panic | :cpu { fail listener.EndReason.stopped(stop.reason) }
    none
  }

  computed else fail NoRoom {}
}

// Unlike `Connection.send`, this never holds a line back, so the outbox's writes can't overtake it.
fn send(edit connection: Connection, bytes: [u8]) {
  claim before Connection.send_while_reading(_, written, _) { written == bytes }
  claim Connection.send_while_reading.calls.size == 1

  connection.send_while_reading(bytes, max_line_size)
}

// The listener calls this whenever a connection ends, unless handle_connection returned normally.
pub fn send_goodbye(socket: net.Conn, reason: listener.EndReason) {
  match reason {
    :full => _ = Net.write(socket, "error server full\n")
    :too_long => _ = Net.write(socket, "error line too long\n")
    :draining => _ = Net.write(socket, "error shutting down\n")
    :idle | :stopped(_) | :closed | :aborted => {}
  }
}
