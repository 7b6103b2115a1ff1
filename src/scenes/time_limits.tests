// How long a printer may take, and how long it may be silent.
import random
import server/scenarios { checkpoint, close, wait, write_bytes }
import ../client { describe, exchange, printer_line, send, send_last }
import ../main { with_server }
import ../model_printer
import ../page { Kind }
import ../printer { Printer }
import ../samples { pretend, tiny }
import ./by_hand { blank_page, buffer_blank_page, print_after_stall }

// ## During a sheet

test "a printer on a slow link may be silent for as long as its bands take" with scenarios {
  with_server(() => {
    describe("a", Printer { ..tiny, link: 1 })
    expect send("a", "page kind=noise width=400 height=2 seed=0\n").starts_with("sheet ")
    wait(200s)
    expect send("a", "got 0\nfreed 0\n") == "start\ndone\n"
  })
}

test "a printer on a slow link may be silent for as long as its lines take" with scenarios {
  with_server(() => {
    describe("a", Printer { ..tiny, link: 1, memory: 21 })
    reply = exchange("a", "page kind=blank width=16 height=1 seed=0\n")
    expect reply.starts_with("notice ")
    wait(reply.size * 1s)
    expect send("a", "got 0\nfreed 0\n") == "start\ndone\n"
  })
}

test "a printer isn't dropped for taking the time that its figures allow" (seed: Int, kind: Kind)
    with scenarios {
  var rng = random.new(seed)
  (link, memory, width) = (rng.between(1, 3), rng.between(21, 40), rng.between(1, 64))
  (round_trip, setup) = (rng.below(3), rng.below(3))
  (round_trip_ns, setup_ns) = (round_trip * 1_000_000_000, setup * 1_000_000_000)
  with_server(() => {
    describe("a", Printer { ..tiny, link, round_trip_ns, memory, setup_ns })
    reply = exchange("a", "page kind={kind.name} width={width} height=2 seed={seed}\n")
    wait(reply.size * 1s / link + (round_trip + setup) * 1s)
    expect send("a", "got 0\nfreed 0\n") == "start\ndone\n"
  })
}

test "a printer that drags its sheet out is dropped" with scenarios {
  with_server(() => {
    buffer_blank_page("a")
    wait(40s)
    expect send("a", "got 1\n").starts_with("start\n")
    wait(40s)
    expect send_last("a", "") == ""
  })
}

test "a sheet isn't started when its time is about to run out" with scenarios {
  // This sheet prints for 20 s, and its limit is 100 s.
  with_server(() => { expect print_after_stall(95s, 10, 2s) == :not_started })
}

test "a sheet that's started is finished, however long it took to buffer" (seed: Int)
    with scenarios {
  var rng = random.new(seed)
  (bands, band_time) = (rng.between(2, 12), rng.between(500, 2000) * 1ms)
  print_time = band_time * bands
  stall = rng.below((70s + print_time * 2).ms()) * 1ms
  with_server(() => {
    outcome = print_after_stall(stall, bands, band_time)
    expect outcome is :printed | :not_started

    // A stall is only held against it once there's no time left to print.
    if stall < 59s + print_time { expect outcome == :printed }
  })
}

// ## Between pages

test "a printer may be silent for a minute between pages, but no longer" with scenarios {
  with_server(() => {
    // This sheet had a limit of several minutes, which ends with it.
    describe("a", Printer { ..tiny, link: 1 })
    expect send("a", "page kind=noise width=400 height=2 seed=0\n").starts_with("sheet ")
    expect send("a", "got 0\nfreed 0\n") == "start\ndone\n"
    wait(59s)
    describe("a", tiny)
    wait(61s)
    expect send_last("a", "") == ""
  })
}

const slow_page = "page kind=text width=800 height=192 seed=1\n"

const slow_printer = Printer { ..pretend, row_ns: 500_000_000 }

// Each of its three bands prints for 32 s, so the paper stops 64 s after `done`.
fn print_slow_page() {
  describe("a", slow_printer)
  expect send("a", slow_page).contains(" bands=3 lead=1\n")
  expect send("a", "got 0\nfreed 0\n").starts_with("start\n")
  expect send("a", "got 1\ngot 2\nfreed 1\n") == ""
  wait(31s)
  expect send("a", "freed 2\n") == "done\n"
}

test "a slow printer has a minute to ask again once its paper stops" with scenarios {
  with_server(() => {
    print_slow_page()
    if each(false, true) { describe("a", slow_printer) }
    wait(120s)
    expect send("a", slow_page).starts_with("sheet ")
  })
}

test "a slow printer that says nothing after its sheet is still dropped" with scenarios {
  with_server(() => {
    print_slow_page()
    wait(124s)
    expect send_last("a", "") == ""
  })
}

fn scene_time() -> Duration { Duration.from_ms(checkpoint().at) }

fn is_closed_at(time: Duration) -> Bool {
  wait(time - scene_time())
  write_bytes("a", "", 1ms).is_closed()
}

test "after a sheet of one band, the minute of silence also begins when the paper stops"
    with scenarios {
  with_server(() => {
    // The paper starts 16 s after `start` is sent, which takes a round trip and 6 bytes.
    describe("a", Printer { ..pretend, link: 1, round_trip_ns: 10_000_000_000 })
    expect send("a", "page kind=blank width=8 height=1 seed=1\n").contains(" bands=1 lead=1\n")
    expect send("a", "got 0\nfreed 0\n") == "start\ndone\n"
    done_at = scene_time()
    expect not is_closed_at(done_at + 75s)
    expect is_closed_at(done_at + 76.5s)
  })
}

// The first two are in the scene's time, as the printer sees them.
data Ending { done_at: Duration, paper_stops_at: Duration, band_time: Duration }

// Prints a full or a reduced sheet of a few bands, and frees the last as early as a printer can.
fn print_drawn_sheet(edit rng: random.Rng) -> Ending {
  (band_rows, row_ms, round_trip_s) = (rng.between(1, 99), rng.between(1, 1000), rng.below(11))
  memory = if rng.below(2) == 0 { 1_000_000 } else { 2 * 1000 * band_rows - 1 }
  (round_trip_ns, row_ns) = (round_trip_s * 1_000_000_000, row_ms * 1_000_000)
  describe("a", Printer {
    ..tiny,
    link: 1_000_000,
    round_trip_ns,
    memory,
    band_rows,
    row_ns,
    spare: 9,
  })

  reply = send("a", "page kind=blank width=8000 height={band_rows * rng.between(1, 4)} seed=0\n")
  header = reply.lines().first_where(line => line.starts_with("sheet ")) else panic("no sheet")
  (bands, scale) = (model_printer.field(header, "bands"), model_printer.field(header, "scale"))
  band_time = model_printer.field(header, "band_rows") * scale * row_ms * 1ms

  var answer = send("a", List.filled_by(bands, band => "got {band}\n").join("") + "freed 0\n")
  started_at = scene_time() + round_trip_s * 1s
  if bands > 1 {
    wait(started_at + band_time * (bands - 2) - scene_time())
    answer += send("a", List.filled_by(bands - 1, band => "freed {band + 1}\n").join(""))
  }

  expect answer == "start\ndone\n"
  done_at = scene_time() + round_trip_s * 1s
  Ending { done_at, paper_stops_at: started_at + band_time * bands, band_time }
}

// What a printer may do while its last bands print.
type Meanwhile = silent | described | refused | told_busy

fn pass_the_time(meanwhile: Meanwhile) {
  match meanwhile {
    :silent => {}
    :described => describe("a", tiny)
    :refused => {
      cramped = Printer { ..tiny, memory: 10 }
      expect send("a", printer_line(cramped) + blank_page) == "ok\nrefused reason=memory\n"
    }
    :told_busy => {
      long_page = "page kind=blank width=8 height=3000 seed=0\n"
      expect send("b", printer_line(slow_printer) + long_page).starts_with("ok\nsheet ")
      expect write_bytes("a", long_page, 31s).bytes() == "refused reason=busy\n".bytes
      close("b")
    }
  }
}

test "after any sheet, the minute of silence begins when the paper stops, and does end" (
  seed: Int,
  meanwhile: Meanwhile,
) with scenarios {
  var rng = random.new(seed)
  with_server(() => {
    // The first sheet's figures have no say in the second's time.
    wait(print_drawn_sheet(edit rng).paper_stops_at - scene_time() + 59.5s)
    Ending { done_at, paper_stops_at, band_time } = print_drawn_sheet(edit rng)
    wait(rng.below(band_time.ms() + 20_000) * 1ms)
    pass_the_time(meanwhile)
    answered_at = if meanwhile == :silent { 0s } else { scene_time() }

    expect not is_closed_at(max(paper_stops_at, answered_at) + 59.5s)
    expect is_closed_at(max(done_at + band_time * 2, answered_at) + 60.5s)
  })
}
