// Answers one printer's requests. A page waits for memory in admission.stet, is prepared by
// sheet.stet, and is sent by delivery.stet.
import cores
import net
import tasks
import server/listener { Connection }
import ./admission
import ./budget { Budget, Demand }
import ./delivery
import ./page { Page }
import ./printer { Printer }
import ./protocol { Refusal, Violation, max_line_size }
import ./schedule { Shortfall }
import ./sheet { Prepared }
import ./time_limits

pub const options: listener.Options = listener.Options {
  shutdown_timeout: 30s,  // for every caller whose sheet isn't moving
  files_per_connection: 0,
  limits: tasks.Limits { cpu: :per_slice(2m) },  // The largest page takes several seconds.
}

pub fn handle_connection(edit connection: Connection, budget: Budget) {
  answer_requests(edit connection, budget) catch Violation(violation) {
    send(edit connection, "error {violation}\n")
  }
}

fn answer_requests(edit connection: Connection, budget: Budget) {
  var described: Printer? = none, paper_stops_at = Clock.monotonic()
  loop {
    // A printer can't ask for its next page while its paper is moving, so that isn't silence.
    connection.idle_timeout = options.idle_timeout + max(paper_stops_at - Clock.monotonic(), 0s)
    connection.mark_idle()
    match protocol.parse_request(connection.read_line(max_line_size)) {
      :printer(printer) => {
        described = printer
        send(edit connection, "ok\n")
      }
      :page(page) => {
        printer = described else fail Violation.no_printer
        demand = Demand.new(page, printer.band_rows)
        paper_stops_at = admission.run_when_admitted(budget, demand, () => {
          print_page(edit connection, page, printer)
        }) catch Refusal(refusal) {
          send(edit connection, "refused reason={refusal}\n")
          continue
        }
      }
    }
  }
}

// Returns when the sheet's paper will have stopped.
fn print_page(edit connection: Connection, page: Page, printer: Printer) -> MonotonicTime {
  claim before prepare_page(drawn, planned_for) { drawn == page and planned_for == printer }

  // The sheet that's sent is the one that was prepared. Its notice goes first, and nothing else
  // does.
  claim before delivery.send_sheet(_, sent, _) {
    any prepare_page(_, _) returned prepared {
      prepared.sheet == sent
        and if prepared.notice is some(notice) {
          any send(_, bytes) returned _ { notice.is_told_by(bytes) }
        } else {
          send never called
        }
    }
  }

  prepared = prepare_page(page, printer)
  if prepared.notice is some(notice) { send(edit connection, notice.line()) }

  // The printer has to keep its place, since hanging up on it would spoil a sheet.
  connection.evict_when_full = :never
  delivery.send_sheet(edit connection, prepared.sheet, time_limits.for_sheet(prepared))
  connection.evict_when_full = options.evict_when_full
  Clock.monotonic() + time_limits.trailing_time(prepared.sheet)
}

// The whole page is encoded before any of it is sent, and on another thread, so that this one is
// always free to feed the sheets that are moving. It's isolated, so that running out of memory
// doesn't end the connection.
fn prepare_page(page: Page, printer: Printer) -> Frozen<Prepared> {
  // A refusal is for this printer too, though the next claim only covers a sheet.
  claim before sheet.prepare(_, planned_for) { planned_for == printer }
  claim if succeeds {
    sheet.prepare(page.draw(), printer) returns prepared and result == Frozen.of(prepared)
  }

  computed = tasks.isolated(() => {
    cores.compute(() => Frozen.of(sheet.prepare(page.draw(), printer))) catch Shortfall(shortfall) {
      fail Refusal.cannot_keep_up(shortfall)
    }
  }) catch tasks.StopReport(stop) {
    if stop.reason is :panic | :cpu { fail listener.EndReason.stopped(stop.reason) }
    none
  }

  computed else fail Refusal.busy
}

// Unlike `Connection.send`, this never holds a line back, so the outbox's writes can't overtake it.
fn send(edit connection: Connection, bytes: [u8]) {
  claim before Connection.send_while_reading(_, written, _) { written == bytes }
  claim Connection.send_while_reading.calls.size == 1

  connection.send_while_reading(bytes, max_line_size)
}

// The listener calls this whenever a connection ends, unless handle_connection returned normally.
pub fn send_goodbye(socket: net.Conn, reason: listener.EndReason) {
  match reason {
    :full => _ = Net.write(socket, "error server full\n")
    :too_long => _ = Net.write(socket, "error line too long\n")
    :draining => _ = Net.write(socket, "error shutting down\n")
    :idle | :stopped(_) | :closed | :aborted => {}
  }
}
