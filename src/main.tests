// These tests run the real main on a simulated network and clock.
import random
import sim
import tasks
import server/scenarios { HostProcess, checkpoint, close, send_sigterm, wait, write_bytes }
import ./band { Band }
import ./client { describe, exchange, printer_line, send, send_last }
import ./model_printer { Printout }
import ./page { Kind, Page }
import ./plain
import ./printer { Printer }
import ./samples { a4, pretend, report, small, tiny }

fn with_server(scenario: fn()) {
  scenarios.run(main, settings: ["--listen", "127.0.0.1:8090", "--page-mib", "1"], scenario)
}

test "a printer describes itself, and a bad line closes the connection" with scenarios {
  with_server(() => {
    describe("a", tiny)
    expect send_last("a", "printer link=0\n{printer_line(tiny)}")
      == "error link is missing or out of range\n"
    expect send_last("b", "{"x".repeat(1025)}\n") == "error line too long\n"
  })
}

test "a mistake about mixed closes the connection" with scenarios {
  (uneven, even) = (Printer { ..tiny, band_rows: 60 }, Printer { ..tiny, band_rows: 64 })
  with_server(() => {
    expect send_last("a", printer_line(uneven, "mixed=1"))
      == "error band_rows must be a multiple of 8 with mixed=1\n"
    expect send_last("b", printer_line(even, "mixed=2"))
      == "error mixed is missing or out of range\n"
    expect send_last("c", printer_line(even, "mixed=1 mixed=1"))
      == "error unknown or repeated field\n"
    describe("d", uneven, "mixed=0")
    describe("d", even, "mixed=1")
  })
}

test "a mistake about spare closes the connection" with scenarios {
  (fields, error) = each(
    ("spare=-1", "spare is missing or out of range"),
    ("spare=20481", "spare is missing or out of range"),
    ("spare=few", "spare is missing or out of range"),
    ("spare=2 spare=2", "unknown or repeated field"),
  )
  with_server(() => {
    expect send_last("a", printer_line(tiny, fields)) == "error {error}\n"
  })
}

// The frame of a band of `blank_page`.
fn blank_frame(index: u16) -> List<u8> {
  band.encode(Band { index, rows: 2, row_size: 10, dots: List.filled(20, u8(0)) }, :runs)
}

// It has three bands, whose frames have 18 bytes.
const blank_page = "page kind=blank width=80 height=6 seed=0\n"

// One of those frames arrives in 3 ms and prints in 2 ms, so only the last can follow the start.
const brisk = Printer { ..tiny, link: 6000 }

test "a whole page, message by message" with scenarios {
  with_server(() => {
    describe("a", brisk)
    for _ in 0..2 {
      header = "sheet width=80 height=6 scale=1 band_rows=2 bands=3 lead=2\n"
      expect exchange("a", blank_page) == concat([header, blank_frame(0), blank_frame(1)])
      expect send("a", "got 0\nfreed 0\n") == ""
      expect exchange("a", "got 1\n") == concat(["start\n", blank_frame(2)])
      expect send("a", "freed 1\ngot 2\n") == ""
      expect send("a", "freed 2\n") == "done\n"
    }
  })
}

// It has six bands. Without spare ones, `brisk` needs a lead of three.
const longer_page = "page kind=blank width=80 height=12 seed=0\n"

// The sheet's line for `longer_page`, and its first `sent` frames.
fn opening(lead: Int, sent: Size) -> List<u8> {
  header = "sheet width=80 height=12 scale=1 band_rows=2 bands=6 lead={lead}\n"
  concat([header, List.filled_by(sent, index => blank_frame(u16(index))).join([])])
}

test "the start waits for the spare bands too" with scenarios {
  with_server(() => {
    describe("a", Printer { ..brisk, spare: 2 })
    expect exchange("a", longer_page) == opening(5, 5)
    expect send("a", "got 0\nfreed 0\ngot 1\ngot 2\ngot 3\n") == ""
    expect exchange("a", "got 4\n") == concat(["start\n", blank_frame(5)])
    expect send("a", "freed 1\nfreed 2\nfreed 3\nfreed 4\ngot 5\nfreed 5\n") == "done\n"
  })
}

test "the lead is never more than the sheet's bands" with scenarios {
  (spare, lead) = each((0, 3), (3, 6), (4, 6), (20_480, 6))
  with_server(() => {
    describe("a", brisk, "spare={spare}")
    expect exchange("a", longer_page) == opening(lead, lead)
  })
}

test "a printer gets only the spare bands that its memory holds, and is told that lead"
    with scenarios {
  with_server(() => {
    // There's room for three frames, so the fourth has to wait for band 0's place.
    describe("a", Printer { ..brisk, memory: 94, spare: each(1, 2, 20_480) })
    expect exchange("a", longer_page) == opening(4, 3)
    expect send("a", "got 0\ngot 1\ngot 2\n") == ""
    expect exchange("a", "freed 0\n") == blank_frame(3)
    expect send("a", "got 3\n") == "start\n"
  })
}

test "a page that can't keep up comes at a lower resolution, after a notice" with scenarios {
  with_server(() => {
    describe("a", Printer { ..tiny, memory: 57 })
    expect send("a", "page kind=noise width=80 height=2 seed=0\n").starts_with(
      "notice reduced scale=2 reason=memory\nsheet width=40 height=1 scale=2 band_rows=1 bands=1 lead=1\n"
    )
  })
}

test "a sheet is mixed only if the latest printer line asks for that" with scenarios {
  unasked = Printer { ..tiny, link: 15_000, band_rows: 8 }
  asked = Printer { ..unasked, mixed: true }
  page = "page kind=report width=320 height=400 seed=1\n"
  with_server(() => {
    describe("a", asked)
    expect send("a", page).starts_with("notice mixed light=1 heavy=2 heavy_bands=26 reason=link\n")
    expect send("b", printer_line(asked) + printer_line(unasked)) == "ok\nok\n"
    expect send("b", page).starts_with("notice reduced scale=2 reason=link\n")
  })
}

test "a page that can't be printed is refused, and the printer may go on" with scenarios {
  with_server(() => {
    describe("a", Printer { ..tiny, memory: 10 })
    expect send("a", blank_page) == "refused reason=memory\n"
    describe("a", tiny)
    expect send("a", blank_page).starts_with("sheet ")
  })
}

test "a message that's out of turn closes the connection" with scenarios {
  with_server(() => {
    expect send_last("a", blank_page) == "error describe the printer first\n"
    expect send_last("b", "got 0\n") == "error unknown command\n"

    _ = send("c", printer_line(tiny) + blank_page)
    expect send_last("c", each("freed 0\n", "got 1\n", blank_page)) == "error unexpected report\n"
  })
}

// ## Slow printers, a full server and shutdown

// Takes `blank_page` as far as the last report before the start.
fn buffer_blank_page(connection: Str) {
  describe(connection, brisk)
  expect send(connection, blank_page).starts_with("sheet ")
  expect send(connection, "got 0\nfreed 0\n") == ""
}

test "a printer on a slow link may be silent for as long as its bands take" with scenarios {
  with_server(() => {
    describe("a", Printer { ..tiny, link: 1 })
    expect send("a", "page kind=noise width=400 height=2 seed=0\n").starts_with("sheet ")
    wait(200s)
    expect send("a", "got 0\nfreed 0\n") == "start\ndone\n"
  })
}

test "a printer on a slow link may be silent for as long as its lines take" with scenarios {
  with_server(() => {
    describe("a", Printer { ..tiny, link: 1, memory: 21 })
    reply = exchange("a", "page kind=blank width=16 height=1 seed=0\n")
    expect reply.starts_with("notice ")
    wait(reply.size * 1s)
    expect send("a", "got 0\nfreed 0\n") == "start\ndone\n"
  })
}

test "a printer isn't dropped for taking the time that its figures allow" (seed: Int, kind: Kind)
    with scenarios {
  var rng = random.new(seed)
  (link, memory, width) = (rng.between(1, 3), rng.between(21, 40), rng.between(1, 64))
  (round_trip, setup) = (rng.below(3), rng.below(3))
  (round_trip_ns, setup_ns) = (round_trip * 1_000_000_000, setup * 1_000_000_000)
  with_server(() => {
    describe("a", Printer { ..tiny, link, round_trip_ns, memory, setup_ns })
    reply = exchange("a", "page kind={kind.name} width={width} height=2 seed={seed}\n")
    wait(reply.size * 1s / link + (round_trip + setup) * 1s)
    expect send("a", "got 0\nfreed 0\n") == "start\ndone\n"
  })
}

test "a printer that drags its sheet out is dropped" with scenarios {
  with_server(() => {
    buffer_blank_page("a")
    wait(40s)
    expect send("a", "got 1\n").starts_with("start\n")
    wait(40s)
    expect send_last("a", "") == ""
  })
}

type Outcome = printed | printed_and_shut_down | not_started | spoiled

// The printer has room for one frame. It stalls before its first report, and then keeps to its
// figures in the scene's own time.
fn print_after_stall(stall: Duration, bands: Int, band_time: Duration) -> Outcome {
  describe("a", Printer { ..tiny, memory: 58, row_ns: band_time.micros() * 500 })
  expect send("a", blank_page.replace("height=6", "height={2 * bands}")).contains(" lead=1\n")
  wait(stall)

  var reply = send("a", "got 0\nfreed 0\n")
  if not reply.starts_with("start\n") { return :not_started }
  started_ms = checkpoint().at
  for band in 1..bands {
    wait(band_time * (band - 1) - Duration.from_ms(checkpoint().at - started_ms))
    reply = send("a", "got {band}\nfreed {band}\n")
  }

  match reply {
    "done\n" => :printed
    "done\nerror shutting down\n" => :printed_and_shut_down
    else => :spoiled
  }
}

test "a sheet isn't started when its time is about to run out" with scenarios {
  // This sheet prints for 20 s, and its limit is 100 s.
  with_server(() => { expect print_after_stall(95s, 10, 2s) == :not_started })
}

test "a sheet that's started is finished, however long it took to buffer" (seed: Int)
    with scenarios {
  var rng = random.new(seed)
  (bands, band_time) = (rng.between(2, 12), rng.between(500, 2000) * 1ms)
  print_time = band_time * bands
  stall = rng.below((70s + print_time * 2).ms()) * 1ms
  with_server(() => {
    outcome = print_after_stall(stall, bands, band_time)
    expect outcome is :printed | :not_started

    // A stall is only held against it once there's no time left to print.
    if stall < 59s + print_time { expect outcome == :printed }
  })
}

test "a printer may be silent for a minute between pages, but no longer" with scenarios {
  with_server(() => {
    // This sheet had a limit of several minutes, which ends with it.
    describe("a", Printer { ..tiny, link: 1 })
    expect send("a", "page kind=noise width=400 height=2 seed=0\n").starts_with("sheet ")
    expect send("a", "got 0\nfreed 0\n") == "start\ndone\n"
    wait(59s)
    describe("a", tiny)
    wait(61s)
    expect send_last("a", "") == ""
  })
}

test "one address gets only half of the server's memory" with scenarios {
  with_server(() => {
    // Each of these takes just under a quarter of the mebibyte.
    for name in ["a", "b", "c"] {
      describe(name, Printer { ..tiny, band_rows: 64 })
      reply = send(name, "page kind=blank width=8 height=1000 seed=0\n")
      expect reply.starts_with("sheet ") == (name != "c")
    }

    close("a")
    expect send("c", "").starts_with("sheet ")
  })
}

test "a page waits for the server's memory, which a printer frees by hanging up" with scenarios {
  with_server(() => {
    // Two of these don't fit in the server's mebibyte.
    long_page = "page kind=blank width=8 height=3000 seed=0\n"
    for name in ["a", "b"] { describe(name, Printer { ..tiny, band_rows: 64 }) }

    expect send("a", long_page).starts_with("sheet ")
    expect send("b", long_page) == ""
    wait(30s)
    expect send("b", "") == "refused reason=busy\n"

    expect send("b", long_page) == ""
    close("a")
    expect send("b", "").starts_with("sheet ")
  })
}

// A simulated process has no memory limit, so this server is just told that it has 2 MiB.
fn small_main() -> u8 {
  options = cli.read<Options>("bands") catch _ { return 2 }
  serve(options.listen, Budget.new(1 << 30, 2 << 20))
  0
}

fn with_small_process(scenario: fn()) {
  scenarios.run(small_main, settings: ["--listen", "127.0.0.1:8090"], scenario)
}

test "a page waits for room in the process, of which one address gets only its half"
    with scenarios {
  with_small_process(() => {
    // Each of these takes just under a quarter of the pages' mebibyte.
    page = "page kind=blank width=8 height=1000 seed=0\n"
    for name in ["a", "b", "c"] {
      describe(name, Printer { ..tiny, band_rows: 64 })
      expect send(name, page).starts_with("sheet ") == (name != "c")
    }

    wait(27s)
    expect send("c", "") == ""
    wait(2s)
    expect send("c", "") == "refused reason=busy\n"

    expect send("c", page) == ""
    close("a")
    expect send("c", "").starts_with("sheet ")
  })
}

test "a page that the process could never hold is refused at once" with scenarios {
  with_small_process(() => {
    // These come to just over and just under a mebibyte.
    describe("a", Printer { ..tiny, band_rows: 64 })
    expect send("a", "page kind=blank width=8 height=4047 seed=0\n") == "refused reason=busy\n"
    expect send("a", "page kind=blank width=8 height=4046 seed=0\n").starts_with("sheet ")
  })
}

test "a shutdown finishes a moving sheet, and starts no other" with scenarios {
  with_server(() => {
    buffer_blank_page("moving")
    buffer_blank_page("waiting")
    expect send("moving", "got 1\n").starts_with("start\n")

    since = checkpoint()
    _ = tasks.all(
      () => send_sigterm(),
      () => {
        wait(10s)
        expect send_last("waiting", "got 1\n") == "error shutting down\n"
        expect send_last("moving", "freed 1\ngot 2\nfreed 2\n") == "done\nerror shutting down\n"
      },
    )

    expect since.exit_codes() == [0]
  })
}

// For a shutdown that may take longer than the 30 s after which `send_sigterm` kills the server.
fn with_process(scenario: fn(HostProcess)) {
  scenarios.run(main, autostart: false, () => {
    server = scenarios.start_command("--listen 127.0.0.1:8090 --page-mib 1")
    scenarios.wait_for(1s, () => server.stdout().starts_with("listening on "))
    scenario(server)
  })
}

test "a shutdown leaves a moving sheet its usual time limit" with scenarios {
  with_process(server => {
    // Each has a little over 60 s.
    for name in ["slow", "too slow"] {
      buffer_blank_page(name)
      expect send(name, "got 1\n").starts_with("start\n")
    }

    server.signal(each(:term, :int))
    wait(50s)
    expect send_last("slow", "freed 1\ngot 2\nfreed 2\n") == "done\nerror shutting down\n"
    expect server.exit_code() is none
    wait(15s)
    expect send_last("too slow", "") == ""
    expect server.exit_code() == some(0)
  })
}

test "a sheet is finished if it started before the signal, and otherwise never starts" (seed: Int)
    with scenarios {
  var rng = random.new(seed)
  (bands, band_time) = (rng.between(2, 60), rng.between(500, 2000) * 1ms)
  stall = rng.below(40_000) * 1ms

  // The printer's requests take less than the first second.
  signal_after = 1s + rng.below((stall + band_time * bands).ms()) * 1ms
  with_process(server => {
    (outcome, _) = tasks.all(
      () => print_after_stall(stall, bands, band_time),
      () => {
        wait(signal_after)
        server.signal(:term)
      },
    )

    expect outcome != :spoiled
    if signal_after > stall + 1s { expect outcome != :not_started }
    if signal_after < stall { expect outcome == :not_started }
    expect server.wait_for_exit(1s) == some(0)
  })
}

// What a caller with no moving sheet may be doing when a shutdown begins.
type Holdup = silent | idle | sending_a_line | buffering | not_reading | queued | after_a_sheet

fn hold_up(connection: Str, holdup: Holdup) {
  roomy = Printer { ..tiny, link: 1, memory: 1_000_000, band_rows: 64 }
  match holdup {
    :silent => _ = send(connection, "")
    :idle => describe(connection, tiny)
    :sending_a_line => expect send(connection, "{printer_line(tiny)}pri") == "ok\n"
    :buffering => buffer_blank_page(connection)
    :not_reading => {
      describe(connection, roomy)
      _ = scenarios.write_bytes_until(
        connection,
        "page kind=noise width=4000 height=250 seed=0\n",
        1s,
        _ => true,
      )
    }
    :queued => {
      // It has several pages to wait for, and they don't fit beside the first caller's.
      long_page = "page kind=blank width=8 height=1900 seed=0\n"
      expect send("first", printer_line(roomy) + long_page).starts_with("ok\nsheet ")
      expect send(connection, printer_line(roomy) + long_page.repeat(5)) == "ok\n"
    }
    :after_a_sheet => {
      buffer_blank_page(connection)
      expect send(connection, "got 1\nfreed 1\ngot 2\nfreed 2\n").ends_with("done\n")
      expect send(connection, blank_page).starts_with("sheet ")
    }
  }
}

test "any other caller is closed within 30 s, whether or not a sheet is moving" with scenarios {
  (holdup, is_beside_a_sheet) = (each(Holdup.all), each(false, true))
  with_process(server => {
    if is_beside_a_sheet {
      buffer_blank_page("moving")
      expect send("moving", "got 1\n").starts_with("start\n")
    }

    hold_up("other", holdup)
    server.signal(:term)
    expect server.wait_for_exit(30s) == if is_beside_a_sheet { none } else { some(0) }

    // One that has stopped reading may be partway through a frame, where no line can go.
    last_words = send_last("other", "")
    expect holdup == :not_reading or last_words.ends_with("error shutting down\n")
    expect not last_words.contains("start\n")
    if is_beside_a_sheet {
      expect send_last("moving", "freed 1\ngot 2\nfreed 2\n") == "done\nerror shutting down\n"
      expect server.wait_for_exit(1s) == some(0)
    }
  })
}

test "a shutdown doesn't wait for an idle printer" with scenarios {
  with_server(() => {
    describe("a", tiny)
    since = checkpoint()
    send_sigterm()
    expect since.exit_codes() == [0]
    elapsed_ms = checkpoint().at - since.at
    expect elapsed_ms < 1000
  })
}

// ## Whole pages, on a model of a printer

fn expect_good_print(printout: Printout, printer: Printer, page: Page) {
  expect printout.lines.last_items(2) == ["start", "done"]
  expect printout.late_bands == 0
  expect printout.peak_memory <= printer.memory
  if printout.lines[0].starts_with("notice mixed ") {
    expect model_printer.field(printout.lines[0], "light") == printout.scale
    heavy = model_printer.field(printout.lines[0], "heavy")
    expect printout.bands == plain.bands(page.draw(), printer, printout.scale, heavy)
  } else {
    expect printout.dots() == plain.reduced(page.draw(), printout.scale).dots
    expect printout.bands.all(it => it.zoom == 1)
    expect printout.lines[0].starts_with("notice ") == (printout.scale > 1)
  }

  // Spare bands aside, the model would have been late with one fewer, or any number below that.
  header = printout.lines[printout.lines.size - 3]
  expect plain.lead(printer, header, printout.frames) == printout.lead
  expect printout.sent_before_start == printout.lead
  expect header.starts_with(plain.header(page.draw(), printer, printout.scale))
}

test "a page that's larger than the memory prints in time" with scenarios {
  with_server(() => {
    printout = model_printer.print("a", small, small, report)
    expect_good_print(printout, small, report)
    expect printout.scale == 1 and 1 < printout.lead < 50
  })
}

test "a printer that's faster than it said is never late" with scenarios {
  with_server(() => {
    faster = each(
      Printer { ..small, link: 1_000_000 },
      Printer { ..small, round_trip_ns: 0 },
      Printer { ..small, setup_ns: 0, read_ns: 0, runs_ns: 0, changes_ns: 0 },
    )
    expect_good_print(model_printer.print("a", small, faster, report), small, report)
  })
}

test "a printer that's slower than it said is late, but never overflows" with scenarios {
  with_server(() => {
    slower = each(Printer { ..small, link: 16_000 }, Printer { ..small, setup_ns: 9_000_000 })
    printout = model_printer.print("a", small, slower, report)
    expect printout.late_bands > 0
    expect printout.peak_memory <= small.memory
    expect printout.dots() == report.draw().dots
  })
}

test "printers that call at once each get their own page" with scenarios {
  with_server(() => {
    simulate(only: [], () => {
      // The model would take a longer delay for silence.
      sim.set_max_delay(model_printer.answer_time / 10)
      _ = tasks.map_index(3, caller => {
        printer = Printer { ..small, link: 30_000 >> (2 * caller), memory: 1200 }
        page = Page { kind: :photo, width: 200, height: 64, seed: caller }
        expect_good_print(model_printer.print("{caller}", printer, printer, page), printer, page)
      })
    })
  })
}

// Generated numbers favor their extremes, where nearly every page is easy or hopeless. These are
// drawn from around the point where a page only just keeps up.
fn borderline_job(seed: Int, kind: Kind) -> (Page, Printer) {
  var rng = random.new(seed)
  page = Page { kind, width: rng.between(1, 300), height: rng.between(1, 120), seed }
  printer = Printer {
    link: 100 << rng.below(10),
    round_trip_ns: rng.below(8_000_000),
    memory: rng.between(20, 200) << rng.below(5),
    band_rows: rng.between(1, 12),
    row_ns: rng.between(500_000, 2_000_000),
    setup_ns: rng.below(1_000_000),
    read_ns: rng.below(10_000),
    raw_ns: rng.below(10_000),
    runs_ns: rng.below(40_000),
    changes_ns: rng.below(60_000),
  }

  (page, printer)
}

// Expects just the notice or the refusal that the plain version gives, and returns it.
fn expect_right_answer(connection: Str, page: Page, printer: Printer) -> Text? {
  printout = model_printer.print(connection, printer, printer, page)
  verdict = plain.verdict(page.draw(), printer)
  if verdict is some(line) { expect printout.lines[0] == line } else { expect printout.scale == 1 }

  if printout.lines[0].starts_with("refused ") {
    expect printout.lines.size == 1 and printout.bands.is_empty()
  } else {
    expect_good_print(printout, printer, page)
    if verdict is some(line) {
      name = if line.starts_with("notice mixed ") { "light" } else { "scale" }
      expect model_printer.field(line, name) == printout.scale
    }
  }

  verdict
}

test "any printer gets the best print that keeps up, or a refusal" (seed: Int, kind: Kind)
    with scenarios {
  (page, printer) = borderline_job(seed, kind)
  with_server(() => { _ = expect_right_answer("a", page, printer) })
}

test "borderline printers get every kind of answer, and each gets the right one" with scenarios {
  set_time_limit(120s)
  var answers = Set<Text>()
  with_server(() => {
    for seed in 0..300 {
      (page, printer) = borderline_job(seed, Kind.all[seed % 5])
      answers.add(expect_right_answer("a", page, printer) else "sheet")
    }

    answers.add(expect_right_answer("a", report, Printer { ..small, setup_ns: 9_000_000 }) else "")
  })

  expect answers.has("sheet")
  for scale in [2, 4, 8] { expect answers.any(line => line.contains("scale={scale}")) }
  for reason in ["memory", "decoding", "link"] {
    expect answers.has("notice reduced scale=2 reason={reason}")
    expect answers.has("refused reason={reason}")
  }
}

// ## Mixed sheets

// Most of these pages have margins that are light, around something that's heavy.
fn mixed_job(seed: Int, kind: Kind) -> (Page, Printer) {
  var rng = random.new(seed)
  (_, printer) = borderline_job(seed, kind)
  band_rows = 8 * rng.between(1, 2)
  page = Page { kind, width: rng.between(1, 300), height: rng.between(1, 300), seed }
  (page, Printer { ..printer, band_rows, mixed: true })
}

test "any printer that says mixed=1 gets the best print that keeps up" (seed: Int, kind: Kind)
    with scenarios {
  (page, printer) = mixed_job(seed, kind)
  with_server(() => { _ = expect_right_answer("a", page, printer) })
}

test "borderline printers get every pair of scales, and each gets the right one" with scenarios {
  set_time_limit(120s)
  var answers = Set<Text>()
  with_server(() => {
    // The last three seeds give rarer pairs.
    for seed in List.filled_by(70, at => at) + [131, 168, 200] {
      (page, printer) = mixed_job(seed, if seed % 2 == 0 { :photo } else { :report })
      answers.add(expect_right_answer("a", page, printer) else "sheet")
    }

    // An eighth beside full resolution, and decoding as the reason, are too rare to be drawn.
    photo = Page { ..report, kind: :photo, width: 200, height: 1200 }
    for printer in [
      Printer { ..small, link: 2600, memory: 600, mixed: true },
      Printer { ..small, read_ns: 40_000, mixed: true },
    ] {
      answers.add(expect_right_answer("a", photo, printer) else "sheet")
    }
  })

  for (light, heavy) in [(1, 2), (1, 4), (1, 8), (2, 4), (2, 8), (4, 8)] {
    expect answers.any(line => line.starts_with("notice mixed light={light} heavy={heavy} "))
  }

  for reason in ["memory", "decoding", "link"] {
    expect answers.any(line => line.starts_with("notice mixed ") and line.ends_with(reason))
  }
}

test "mixed=1 makes no band coarser, and changes nothing unless the sheet is mixed" (seed: Int)
    with scenarios {
  (page, printer) = mixed_job(seed, each(Kind.photo, :report))
  with_server(() => {
    asked = model_printer.print("a", printer, printer, page)
    unasked = model_printer.print("a", Printer { ..printer, mixed: false }, printer, page)
    if asked.lines[0].starts_with("notice mixed ") {
      expect asked.bands.size == unasked.bands.size and asked.scale < unasked.scale
      expect asked.bands.all(it => it.zoom * asked.scale <= unasked.scale)
    } else {
      expect asked == unasked
    }
  })
}

test "a printer that's slower than it said never overflows on a mixed sheet" with scenarios {
  with_server(() => {
    described = Printer { ..small, memory: 1000, mixed: true }
    printout = model_printer.print("a", described, Printer { ..described, link: 4000 }, report)
    expect printout.lines[0].starts_with("notice mixed ") and printout.late_bands > 0
    expect printout.peak_memory <= described.memory
  })
}

// ## Spare bands

// Prints the page with and without the spare bands, and returns both printouts in that order.
fn expect_only_a_longer_lead(printer: Printer, page: Page) -> (Printout, Printout) {
  asked = model_printer.print("a", printer, printer, page)
  unasked = model_printer.print("a", Printer { ..printer, spare: 0 }, printer, page)
  expect asked.frames == unasked.frames
  expect asked.lines
    == unasked.lines.map(line => line.replace("lead={unasked.lead}", "lead={asked.lead}"))
  expect unasked.lead <= asked.lead <= unasked.lead + printer.spare
  expect asked.sent_before_start == asked.lead
  expect asked.late_bands == 0 and asked.peak_memory <= printer.memory
  (asked, unasked)
}

fn spare_job(seed: Int, kind: Kind) -> (Page, Printer) {
  var rng = random.new(seed)
  (page, printer) = if seed % 2 == 0 { borderline_job(seed, kind) } else { mixed_job(seed, kind) }
  (page, Printer { ..printer, spare: [1, 2, 3, 5, 8, 20_480][rng.below(6)] })
}

test "any printer gets the spare bands that fit, and nothing else changes" (seed: Int, kind: Kind)
    with scenarios {
  (page, printer) = spare_job(seed, kind)
  with_server(() => {
    _ = expect_right_answer("a", page, printer)
    _ = expect_only_a_longer_lead(printer, page)
  })
}

test "each sort of sheet gets its spare bands, until the memory is full" with scenarios {
  set_time_limit(120s)
  (memory, mixed, first_line) =
    each((6000, false, "sheet "), (1000, false, "notice reduced "), (1000, true, "notice mixed "))
  with_server(() => {
    for spare in [1, 2, 3, 5, 8, 13, 21, 34, 20_480] {
      printer = Printer { ..small, memory, mixed, spare }
      (asked, unasked) = expect_only_a_longer_lead(printer, report)
      expect_good_print(asked, printer, report)
      expect asked.lines[0].starts_with(first_line)
      expect unasked.lead < asked.lead < asked.frames.size
    }
  })
}

// ## A4 pages, with the figures of demo/printer.py

fn print_in_time(printer: Printer, page: Page, notice: Str, header: Str) -> Printout {
  printout = model_printer.print("a", printer, printer, page)
  expect printout.lines == [notice, header, "start", "done"].map(line => copy line)
  expect printout.late_bands == 0 and printout.peak_memory <= printer.memory
  printout
}

fn heavy_bands(printout: Printout) -> List<Int> {
  printout.bands.filter(it => it.zoom > 1).map(it => Int(it.index))
}

fn from_to(first: Int, last: Int) -> List<Int> {
  List.filled_by(last - first + 1, at => first + at)
}

test "a report keeps its text sharp, and its photo is as it would be without mixed" with scenarios {
  set_time_limit(120s)
  with_server(() => {
    mixed = print_in_time(
      Printer { ..pretend, memory: 300_000, mixed: true },
      a4,
      "notice mixed light=1 heavy=2 heavy_bands=28 reason=link",
      "sheet width=4960 height=7016 scale=1 band_rows=64 bands=110 lead=1",
    )
    reduced = print_in_time(
      Printer { ..pretend, memory: 300_000 },
      a4,
      "notice reduced scale=2 reason=link",
      "sheet width=2480 height=3508 scale=2 band_rows=32 bands=110 lead=1",
    )
    expect mixed.frames.sum(frame => frame.size) == 334_026

    page = a4.draw()
    for index, sent in mixed.bands {
      if 41 <= index <= 68 {
        expect sent == Band {
          index: u16(index),
          rows: 32,
          row_size: 310,
          dots: reduced.bands[index].dots,
          zoom: 2,
        }
      } else {
        expect sent == page.band(64, index)
      }
    }
  })
}

test "a slow link gets sharp text after a longer lead" with scenarios {
  set_time_limit(120s)
  (link, memory, heavy, lead) = each((50_000, 320_000, 2, 58), (30_000, 200_000, 4, 49))
  with_server(() => {
    _ = print_in_time(
      Printer { ..pretend, link, memory, mixed: true },
      a4,
      "notice mixed light=1 heavy={heavy} heavy_bands=28 reason=link",
      "sheet width=4960 height=7016 scale=1 band_rows=64 bands=110 lead={lead}",
    )
  })
}

test "light bands are reduced too if two full ones don't fit" with scenarios {
  set_time_limit(120s)
  with_server(() => {
    printout = print_in_time(
      Printer { ..pretend, band_rows: 256, link: 60_000, memory: 262_144, mixed: true },
      a4,
      "notice mixed light=2 heavy=4 heavy_bands=7 reason=memory",
      "sheet width=2480 height=3508 scale=2 band_rows=128 bands=28 lead=10",
    )
    expect heavy_bands(printout) == from_to(10, 16)
  })
}

test "a mixed sheet may have ragged edges" with scenarios {
  with_server(() => {
    printout = print_in_time(
      Printer { ..pretend, band_rows: 32, link: 30_000, memory: 24_000, mixed: true },
      Page { ..a4, width: 1001, height: 1403, seed: 3 },
      "notice mixed light=1 heavy=2 heavy_bands=12 reason=link",
      "sheet width=1001 height=1403 scale=1 band_rows=32 bands=44 lead=18",
    )
    expect heavy_bands(printout) == from_to(16, 27)
    expect printout.bands[16..28].all(it => it.rows == 16 and it.row_size == 63)
    expect printout.bands[43].rows == 27 and printout.bands[43].row_size == 126
  })
}

const full_a4 = "sheet width=4960 height=7016 scale=1 band_rows=64 bands=110"

// `lines` are those before `start`. Returns the lead that the same connection then gets unasked.
fn print_a4_with_spare(printer: Printer, lines: Str) -> Int {
  (asked, unasked) = expect_only_a_longer_lead(printer, a4)
  expect asked.lines.join("\n") == "{lines}\nstart\ndone"
  expect unasked.late_bands == 0
  unasked.lead
}

test "a sheet has spare bands only if the latest printer line asks for them" with scenarios {
  set_time_limit(120s)
  with_server(() => {
    expect print_a4_with_spare(Printer { ..pretend, spare: 4 }, "{full_a4} lead=58") == 54
  })
}

test "spare bands save a sheet whose link is slower than it said" with scenarios {
  set_time_limit(120s)
  slower = Printer { ..pretend, link: 200_000 }
  with_server(() => {
    asked = model_printer.print("a", Printer { ..pretend, spare: 4 }, slower, a4)
    unasked = model_printer.print("a", pretend, slower, a4)
    expect asked.lines == ["{full_a4} lead=58", "start", "done"] and asked.late_bands == 0
    expect unasked.late_bands > 0 and unasked.frames == asked.frames
  })
}

test "a reduced or a mixed report gets its spare bands too" with scenarios {
  set_time_limit(120s)
  with_server(() => {
    _ = print_a4_with_spare(
      Printer { ..pretend, memory: 300_000, spare: 10 },
      "notice reduced scale=2 reason=link\n"
        + "sheet width=2480 height=3508 scale=2 band_rows=32 bands=110 lead=11",
    )
    _ = print_a4_with_spare(
      Printer { ..pretend, link: 50_000, memory: 320_000, mixed: true, spare: 2 },
      "notice mixed light=1 heavy=2 heavy_bands=28 reason=link\n{full_a4} lead=60",
    )
  })
}

test "a printer with room for the whole report may have it all before the start" with scenarios {
  set_time_limit(120s)
  roomy = Printer { ..pretend, memory: 2_000_000, spare: 200 }
  with_server(() => { _ = print_a4_with_spare(roomy, "{full_a4} lead=110") })
}

// ## Between pages

const slow_page = "page kind=text width=800 height=192 seed=1\n"

const slow_printer = Printer { ..pretend, row_ns: 500_000_000 }

// Each of its three bands prints for 32 s, so the paper stops 64 s after `done`.
fn print_slow_page() {
  describe("a", slow_printer)
  expect send("a", slow_page).contains(" bands=3 lead=1\n")
  expect send("a", "got 0\nfreed 0\n").starts_with("start\n")
  expect send("a", "got 1\ngot 2\nfreed 1\n") == ""
  wait(31s)
  expect send("a", "freed 2\n") == "done\n"
}

test "a slow printer has a minute to ask again once its paper stops" with scenarios {
  with_server(() => {
    print_slow_page()
    if each(false, true) { describe("a", slow_printer) }
    wait(120s)
    expect send("a", slow_page).starts_with("sheet ")
  })
}

test "a slow printer that says nothing after its sheet is still dropped" with scenarios {
  with_server(() => {
    print_slow_page()
    wait(124s)
    expect send_last("a", "") == ""
  })
}

fn scene_time() -> Duration { Duration.from_ms(checkpoint().at) }

fn is_closed_at(time: Duration) -> Bool {
  wait(time - scene_time())
  write_bytes("a", "", 1ms).is_closed()
}

// The first two are in the scene's time, as the printer sees them.
data Ending { done_at: Duration, paper_stops_at: Duration, band_time: Duration }

// Prints a full or a reduced sheet of a few bands, and frees the last as early as a printer can.
fn print_drawn_sheet(edit rng: random.Rng) -> Ending {
  (band_rows, row_ms, round_trip_s) = (rng.between(1, 99), rng.between(1, 1000), rng.below(11))
  memory = if rng.below(2) == 0 { 1_000_000 } else { 2 * 1000 * band_rows - 1 }
  (round_trip_ns, row_ns) = (round_trip_s * 1_000_000_000, row_ms * 1_000_000)
  describe("a", Printer {
    ..tiny,
    link: 1_000_000,
    round_trip_ns,
    memory,
    band_rows,
    row_ns,
    spare: 9,
  })

  reply = send("a", "page kind=blank width=8000 height={band_rows * rng.between(1, 4)} seed=0\n")
  header = reply.lines().first_where(line => line.starts_with("sheet ")) else panic("no sheet")
  (bands, scale) = (model_printer.field(header, "bands"), model_printer.field(header, "scale"))
  band_time = model_printer.field(header, "band_rows") * scale * row_ms * 1ms

  var answer = send("a", List.filled_by(bands, band => "got {band}\n").join("") + "freed 0\n")
  started_at = scene_time() + round_trip_s * 1s
  if bands > 1 {
    wait(started_at + band_time * (bands - 2) - scene_time())
    answer += send("a", List.filled_by(bands - 1, band => "freed {band + 1}\n").join(""))
  }

  expect answer == "start\ndone\n"
  done_at = scene_time() + round_trip_s * 1s
  Ending { done_at, paper_stops_at: started_at + band_time * bands, band_time }
}

// What a printer may do while its last bands print.
type Meanwhile = silent | described | refused | told_busy

fn pass_the_time(meanwhile: Meanwhile) {
  match meanwhile {
    :silent => {}
    :described => describe("a", tiny)
    :refused => {
      cramped = Printer { ..tiny, memory: 10 }
      expect send("a", printer_line(cramped) + blank_page) == "ok\nrefused reason=memory\n"
    }
    :told_busy => {
      long_page = "page kind=blank width=8 height=3000 seed=0\n"
      expect send("b", printer_line(slow_printer) + long_page).starts_with("ok\nsheet ")
      expect write_bytes("a", long_page, 31s).bytes() == "refused reason=busy\n".bytes
      close("b")
    }
  }
}

test "after any sheet, the minute of silence begins when the paper stops, and does end" (
  seed: Int,
  meanwhile: Meanwhile,
) with scenarios {
  var rng = random.new(seed)
  with_server(() => {
    // The first sheet's figures have no say in the second's time.
    wait(print_drawn_sheet(edit rng).paper_stops_at - scene_time() + 59.5s)
    Ending { done_at, paper_stops_at, band_time } = print_drawn_sheet(edit rng)
    wait(rng.below(band_time.ms() + 20_000) * 1ms)
    pass_the_time(meanwhile)
    answered_at = if meanwhile == :silent { 0s } else { scene_time() }

    expect not is_closed_at(max(paper_stops_at, answered_at) + 59.5s)
    expect is_closed_at(max(done_at + band_time * 2, answered_at) + 60.5s)
  })
}
