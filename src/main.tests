// These tests run the real main on a simulated network and clock.
import random
import sim
import tasks
import server/scenarios { HostProcess, checkpoint, close, send_sigterm, wait, write_bytes }
import ./client { describe, exchange, printer_line, send, send_last }
import ./model_printer { Printout }
import ./page { Kind, Page }
import ./printer { Printer }
import ./samples { pretend, tiny }
import ./scenes/by_hand { blank_frame, blank_page, brisk, buffer_blank_page, print_after_stall }

pub fn with_server(scenario: fn()) {
  scenarios.run(main, settings: ["--listen", "127.0.0.1:8090", "--page-mib", "1"], scenario)
}

test "a printer describes itself, and a bad line closes the connection" with scenarios {
  with_server(() => {
    describe("a", tiny)
    expect send_last("a", "printer link=0\n{printer_line(tiny)}")
      == "error link is missing or out of range\n"
    expect send_last("b", "{"x".repeat(1025)}\n") == "error line too long\n"
  })
}

test "a mistake about mixed closes the connection" with scenarios {
  (uneven, even) = (Printer { ..tiny, band_rows: 60 }, Printer { ..tiny, band_rows: 64 })
  with_server(() => {
    expect send_last("a", printer_line(uneven, "mixed=1"))
      == "error band_rows must be a multiple of 8 with mixed=1\n"
    expect send_last("b", printer_line(even, "mixed=2"))
      == "error mixed is missing or out of range\n"
    expect send_last("c", printer_line(even, "mixed=1 mixed=1"))
      == "error unknown or repeated field\n"
    describe("d", uneven, "mixed=0")
    describe("d", even, "mixed=1")
  })
}

test "a mistake about spare closes the connection" with scenarios {
  (fields, error) = each(
    ("spare=-1", "spare is missing or out of range"),
    ("spare=20481", "spare is missing or out of range"),
    ("spare=few", "spare is missing or out of range"),
    ("spare=2 spare=2", "unknown or repeated field"),
  )
  with_server(() => {
    expect send_last("a", printer_line(tiny, fields)) == "error {error}\n"
  })
}

test "a whole page, message by message" with scenarios {
  with_server(() => {
    describe("a", brisk)
    for _ in 0..2 {
      header = "sheet width=80 height=6 scale=1 band_rows=2 bands=3 lead=2\n"
      expect exchange("a", blank_page) == concat([header, blank_frame(0), blank_frame(1)])
      expect send("a", "got 0\nfreed 0\n") == ""
      expect exchange("a", "got 1\n") == concat(["start\n", blank_frame(2)])
      expect send("a", "freed 1\ngot 2\n") == ""
      expect send("a", "freed 2\n") == "done\n"
    }
  })
}

test "a page that can't keep up comes at a lower resolution, after a notice" with scenarios {
  with_server(() => {
    describe("a", Printer { ..tiny, memory: 57 })
    expect send("a", "page kind=noise width=80 height=2 seed=0\n").starts_with(
      "notice reduced scale=2 reason=memory\nsheet width=40 height=1 scale=2 band_rows=1 bands=1 lead=1\n"
    )
  })
}

test "a page that can't be printed is refused, and the printer may go on" with scenarios {
  with_server(() => {
    describe("a", Printer { ..tiny, memory: 10 })
    expect send("a", blank_page) == "refused reason=memory\n"
    describe("a", tiny)
    expect send("a", blank_page).starts_with("sheet ")
  })
}

test "a message that's out of turn closes the connection" with scenarios {
  with_server(() => {
    expect send_last("a", blank_page) == "error describe the printer first\n"
    expect send_last("b", "got 0\n") == "error unknown command\n"

    _ = send("c", printer_line(tiny) + blank_page)
    expect send_last("c", each("freed 0\n", "got 1\n", blank_page)) == "error unexpected report\n"
  })
}

test "a printer on a slow link may be silent for as long as its bands take" with scenarios {
  with_server(() => {
    describe("a", Printer { ..tiny, link: 1 })
    expect send("a", "page kind=noise width=400 height=2 seed=0\n").starts_with("sheet ")
    wait(200s)
    expect send("a", "got 0\nfreed 0\n") == "start\ndone\n"
  })
}

test "a printer on a slow link may be silent for as long as its lines take" with scenarios {
  with_server(() => {
    describe("a", Printer { ..tiny, link: 1, memory: 21 })
    reply = exchange("a", "page kind=blank width=16 height=1 seed=0\n")
    expect reply.starts_with("notice ")
    wait(reply.size * 1s)
    expect send("a", "got 0\nfreed 0\n") == "start\ndone\n"
  })
}

test "a printer isn't dropped for taking the time that its figures allow" (seed: Int, kind: Kind)
    with scenarios {
  var rng = random.new(seed)
  (link, memory, width) = (rng.between(1, 3), rng.between(21, 40), rng.between(1, 64))
  (round_trip, setup) = (rng.below(3), rng.below(3))
  (round_trip_ns, setup_ns) = (round_trip * 1_000_000_000, setup * 1_000_000_000)
  with_server(() => {
    describe("a", Printer { ..tiny, link, round_trip_ns, memory, setup_ns })
    reply = exchange("a", "page kind={kind.name} width={width} height=2 seed={seed}\n")
    wait(reply.size * 1s / link + (round_trip + setup) * 1s)
    expect send("a", "got 0\nfreed 0\n") == "start\ndone\n"
  })
}

test "a printer that drags its sheet out is dropped" with scenarios {
  with_server(() => {
    buffer_blank_page("a")
    wait(40s)
    expect send("a", "got 1\n").starts_with("start\n")
    wait(40s)
    expect send_last("a", "") == ""
  })
}

test "a sheet isn't started when its time is about to run out" with scenarios {
  // This sheet prints for 20 s, and its limit is 100 s.
  with_server(() => { expect print_after_stall(95s, 10, 2s) == :not_started })
}

test "a sheet that's started is finished, however long it took to buffer" (seed: Int)
    with scenarios {
  var rng = random.new(seed)
  (bands, band_time) = (rng.between(2, 12), rng.between(500, 2000) * 1ms)
  print_time = band_time * bands
  stall = rng.below((70s + print_time * 2).ms()) * 1ms
  with_server(() => {
    outcome = print_after_stall(stall, bands, band_time)
    expect outcome is :printed | :not_started

    // A stall is only held against it once there's no time left to print.
    if stall < 59s + print_time { expect outcome == :printed }
  })
}

test "a printer may be silent for a minute between pages, but no longer" with scenarios {
  with_server(() => {
    // This sheet had a limit of several minutes, which ends with it.
    describe("a", Printer { ..tiny, link: 1 })
    expect send("a", "page kind=noise width=400 height=2 seed=0\n").starts_with("sheet ")
    expect send("a", "got 0\nfreed 0\n") == "start\ndone\n"
    wait(59s)
    describe("a", tiny)
    wait(61s)
    expect send_last("a", "") == ""
  })
}

test "one address gets only half of the server's memory" with scenarios {
  with_server(() => {
    // Each of these takes just under a quarter of the mebibyte.
    for name in ["a", "b", "c"] {
      describe(name, Printer { ..tiny, band_rows: 64 })
      reply = send(name, "page kind=blank width=8 height=1000 seed=0\n")
      expect reply.starts_with("sheet ") == (name != "c")
    }

    close("a")
    expect send("c", "").starts_with("sheet ")
  })
}

test "a page waits for the server's memory, which a printer frees by hanging up" with scenarios {
  with_server(() => {
    // Two of these don't fit in the server's mebibyte.
    long_page = "page kind=blank width=8 height=3000 seed=0\n"
    for name in ["a", "b"] { describe(name, Printer { ..tiny, band_rows: 64 }) }

    expect send("a", long_page).starts_with("sheet ")
    expect send("b", long_page) == ""
    wait(30s)
    expect send("b", "") == "refused reason=busy\n"

    expect send("b", long_page) == ""
    close("a")
    expect send("b", "").starts_with("sheet ")
  })
}

// A simulated process has no memory limit, so this server is just told that it has 2 MiB.
fn small_main() -> u8 {
  options = cli.read<Options>("bands") catch _ { return 2 }
  serve(options.listen, Budget.new(1 << 30, 2 << 20))
  0
}

fn with_small_process(scenario: fn()) {
  scenarios.run(small_main, settings: ["--listen", "127.0.0.1:8090"], scenario)
}

test "a page waits for room in the process, of which one address gets only its half"
    with scenarios {
  with_small_process(() => {
    // Each of these takes just under a quarter of the pages' mebibyte.
    page = "page kind=blank width=8 height=1000 seed=0\n"
    for name in ["a", "b", "c"] {
      describe(name, Printer { ..tiny, band_rows: 64 })
      expect send(name, page).starts_with("sheet ") == (name != "c")
    }

    wait(27s)
    expect send("c", "") == ""
    wait(2s)
    expect send("c", "") == "refused reason=busy\n"

    expect send("c", page) == ""
    close("a")
    expect send("c", "").starts_with("sheet ")
  })
}

test "a page that the process could never hold is refused at once" with scenarios {
  with_small_process(() => {
    // These come to just over and just under a mebibyte.
    describe("a", Printer { ..tiny, band_rows: 64 })
    expect send("a", "page kind=blank width=8 height=4047 seed=0\n") == "refused reason=busy\n"
    expect send("a", "page kind=blank width=8 height=4046 seed=0\n").starts_with("sheet ")
  })
}

test "a shutdown finishes a moving sheet, and starts no other" with scenarios {
  with_server(() => {
    buffer_blank_page("moving")
    buffer_blank_page("waiting")
    expect send("moving", "got 1\n").starts_with("start\n")

    since = checkpoint()
    _ = tasks.all(
      () => send_sigterm(),
      () => {
        wait(10s)
        expect send_last("waiting", "got 1\n") == "error shutting down\n"
        expect send_last("moving", "freed 1\ngot 2\nfreed 2\n") == "done\nerror shutting down\n"
      },
    )

    expect since.exit_codes() == [0]
  })
}

// For a shutdown that may take longer than the 30 s after which `send_sigterm` kills the server.
fn with_process(scenario: fn(HostProcess)) {
  scenarios.run(main, autostart: false, () => {
    server = scenarios.start_command("--listen 127.0.0.1:8090 --page-mib 1")
    scenarios.wait_for(1s, () => server.stdout().starts_with("listening on "))
    scenario(server)
  })
}

test "a shutdown leaves a moving sheet its usual time limit" with scenarios {
  with_process(server => {
    // Each has a little over 60 s.
    for name in ["slow", "too slow"] {
      buffer_blank_page(name)
      expect send(name, "got 1\n").starts_with("start\n")
    }

    server.signal(each(:term, :int))
    wait(50s)
    expect send_last("slow", "freed 1\ngot 2\nfreed 2\n") == "done\nerror shutting down\n"
    expect server.exit_code() is none
    wait(15s)
    expect send_last("too slow", "") == ""
    expect server.exit_code() == some(0)
  })
}

test "a sheet is finished if it started before the signal, and otherwise never starts" (seed: Int)
    with scenarios {
  var rng = random.new(seed)
  (bands, band_time) = (rng.between(2, 60), rng.between(500, 2000) * 1ms)
  stall = rng.below(40_000) * 1ms

  // The printer's requests take less than the first second.
  signal_after = 1s + rng.below((stall + band_time * bands).ms()) * 1ms
  with_process(server => {
    (outcome, _) = tasks.all(
      () => print_after_stall(stall, bands, band_time),
      () => {
        wait(signal_after)
        server.signal(:term)
      },
    )

    expect outcome != :spoiled
    if signal_after > stall + 1s { expect outcome != :not_started }
    if signal_after < stall { expect outcome == :not_started }
    expect server.wait_for_exit(1s) == some(0)
  })
}

// What a caller with no moving sheet may be doing when a shutdown begins.
type Holdup = silent | idle | sending_a_line | buffering | not_reading | queued | after_a_sheet

fn hold_up(connection: Str, holdup: Holdup) {
  roomy = Printer { ..tiny, link: 1, memory: 1_000_000, band_rows: 64 }
  match holdup {
    :silent => _ = send(connection, "")
    :idle => describe(connection, tiny)
    :sending_a_line => expect send(connection, "{printer_line(tiny)}pri") == "ok\n"
    :buffering => buffer_blank_page(connection)
    :not_reading => {
      describe(connection, roomy)
      _ = scenarios.write_bytes_until(
        connection,
        "page kind=noise width=4000 height=250 seed=0\n",
        1s,
        _ => true,
      )
    }
    :queued => {
      // It has several pages to wait for, and they don't fit beside the first caller's.
      long_page = "page kind=blank width=8 height=1900 seed=0\n"
      expect send("first", printer_line(roomy) + long_page).starts_with("ok\nsheet ")
      expect send(connection, printer_line(roomy) + long_page.repeat(5)) == "ok\n"
    }
    :after_a_sheet => {
      buffer_blank_page(connection)
      expect send(connection, "got 1\nfreed 1\ngot 2\nfreed 2\n").ends_with("done\n")
      expect send(connection, blank_page).starts_with("sheet ")
    }
  }
}

test "any other caller is closed within 30 s, whether or not a sheet is moving" with scenarios {
  (holdup, is_beside_a_sheet) = (each(Holdup.all), each(false, true))
  with_process(server => {
    if is_beside_a_sheet {
      buffer_blank_page("moving")
      expect send("moving", "got 1\n").starts_with("start\n")
    }

    hold_up("other", holdup)
    server.signal(:term)
    expect server.wait_for_exit(30s) == if is_beside_a_sheet { none } else { some(0) }

    // One that has stopped reading may be partway through a frame, where no line can go.
    last_words = send_last("other", "")
    expect holdup == :not_reading or last_words.ends_with("error shutting down\n")
    expect not last_words.contains("start\n")
    if is_beside_a_sheet {
      expect send_last("moving", "freed 1\ngot 2\nfreed 2\n") == "done\nerror shutting down\n"
      expect server.wait_for_exit(1s) == some(0)
    }
  })
}

test "a shutdown doesn't wait for an idle printer" with scenarios {
  with_server(() => {
    describe("a", tiny)
    since = checkpoint()
    send_sigterm()
    expect since.exit_codes() == [0]
    elapsed_ms = checkpoint().at - since.at
    expect elapsed_ms < 1000
  })
}

const slow_page = "page kind=text width=800 height=192 seed=1\n"

const slow_printer = Printer { ..pretend, row_ns: 500_000_000 }

// Each of its three bands prints for 32 s, so the paper stops 64 s after `done`.
fn print_slow_page() {
  describe("a", slow_printer)
  expect send("a", slow_page).contains(" bands=3 lead=1\n")
  expect send("a", "got 0\nfreed 0\n").starts_with("start\n")
  expect send("a", "got 1\ngot 2\nfreed 1\n") == ""
  wait(31s)
  expect send("a", "freed 2\n") == "done\n"
}

test "a slow printer has a minute to ask again once its paper stops" with scenarios {
  with_server(() => {
    print_slow_page()
    if each(false, true) { describe("a", slow_printer) }
    wait(120s)
    expect send("a", slow_page).starts_with("sheet ")
  })
}

test "a slow printer that says nothing after its sheet is still dropped" with scenarios {
  with_server(() => {
    print_slow_page()
    wait(124s)
    expect send_last("a", "") == ""
  })
}

fn scene_time() -> Duration { Duration.from_ms(checkpoint().at) }

fn is_closed_at(time: Duration) -> Bool {
  wait(time - scene_time())
  write_bytes("a", "", 1ms).is_closed()
}

// The first two are in the scene's time, as the printer sees them.
data Ending { done_at: Duration, paper_stops_at: Duration, band_time: Duration }

// Prints a full or a reduced sheet of a few bands, and frees the last as early as a printer can.
fn print_drawn_sheet(edit rng: random.Rng) -> Ending {
  (band_rows, row_ms, round_trip_s) = (rng.between(1, 99), rng.between(1, 1000), rng.below(11))
  memory = if rng.below(2) == 0 { 1_000_000 } else { 2 * 1000 * band_rows - 1 }
  (round_trip_ns, row_ns) = (round_trip_s * 1_000_000_000, row_ms * 1_000_000)
  describe("a", Printer {
    ..tiny,
    link: 1_000_000,
    round_trip_ns,
    memory,
    band_rows,
    row_ns,
    spare: 9,
  })

  reply = send("a", "page kind=blank width=8000 height={band_rows * rng.between(1, 4)} seed=0\n")
  header = reply.lines().first_where(line => line.starts_with("sheet ")) else panic("no sheet")
  (bands, scale) = (model_printer.field(header, "bands"), model_printer.field(header, "scale"))
  band_time = model_printer.field(header, "band_rows") * scale * row_ms * 1ms

  var answer = send("a", List.filled_by(bands, band => "got {band}\n").join("") + "freed 0\n")
  started_at = scene_time() + round_trip_s * 1s
  if bands > 1 {
    wait(started_at + band_time * (bands - 2) - scene_time())
    answer += send("a", List.filled_by(bands - 1, band => "freed {band + 1}\n").join(""))
  }

  expect answer == "start\ndone\n"
  done_at = scene_time() + round_trip_s * 1s
  Ending { done_at, paper_stops_at: started_at + band_time * bands, band_time }
}

// What a printer may do while its last bands print.
type Meanwhile = silent | described | refused | told_busy

fn pass_the_time(meanwhile: Meanwhile) {
  match meanwhile {
    :silent => {}
    :described => describe("a", tiny)
    :refused => {
      cramped = Printer { ..tiny, memory: 10 }
      expect send("a", printer_line(cramped) + blank_page) == "ok\nrefused reason=memory\n"
    }
    :told_busy => {
      long_page = "page kind=blank width=8 height=3000 seed=0\n"
      expect send("b", printer_line(slow_printer) + long_page).starts_with("ok\nsheet ")
      expect write_bytes("a", long_page, 31s).bytes() == "refused reason=busy\n".bytes
      close("b")
    }
  }
}

test "after any sheet, the minute of silence begins when the paper stops, and does end" (
  seed: Int,
  meanwhile: Meanwhile,
) with scenarios {
  var rng = random.new(seed)
  with_server(() => {
    // The first sheet's figures have no say in the second's time.
    wait(print_drawn_sheet(edit rng).paper_stops_at - scene_time() + 59.5s)
    Ending { done_at, paper_stops_at, band_time } = print_drawn_sheet(edit rng)
    wait(rng.below(band_time.ms() + 20_000) * 1ms)
    pass_the_time(meanwhile)
    answered_at = if meanwhile == :silent { 0s } else { scene_time() }

    expect not is_closed_at(max(paper_stops_at, answered_at) + 59.5s)
    expect is_closed_at(max(done_at + band_time * 2, answered_at) + 60.5s)
  })
}
