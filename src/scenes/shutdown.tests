// What a signal does to sheets and to other callers.
import random
import tasks
import server/scenarios { checkpoint, send_sigterm, wait }
import ../client { describe, printer_line, send, send_last }
import ../main { with_process, with_server }
import ../printer { Printer }
import ../samples { tiny }
import ./by_hand { blank_page, buffer_blank_page, print_after_stall }

test "a shutdown finishes a moving sheet, and starts no other" with scenarios {
  with_server(() => {
    buffer_blank_page("moving")
    buffer_blank_page("waiting")
    expect send("moving", "got 1\n").starts_with("start\n")

    since = checkpoint()
    _ = tasks.all(
      () => send_sigterm(),
      () => {
        wait(10s)
        expect send_last("waiting", "got 1\n") == "error shutting down\n"
        expect send_last("moving", "freed 1\ngot 2\nfreed 2\n") == "done\nerror shutting down\n"
      },
    )

    expect since.exit_codes() == [0]
  })
}

test "a shutdown leaves a moving sheet its usual time limit" with scenarios {
  with_process(server => {
    // Each has a little over 60 s.
    for name in ["slow", "too slow"] {
      buffer_blank_page(name)
      expect send(name, "got 1\n").starts_with("start\n")
    }

    server.signal(each(:term, :int))
    wait(50s)
    expect send_last("slow", "freed 1\ngot 2\nfreed 2\n") == "done\nerror shutting down\n"
    expect server.exit_code() is none
    wait(15s)
    expect send_last("too slow", "") == ""
    expect server.exit_code() == some(0)
  })
}

test "a sheet is finished if it started before the signal, and otherwise never starts" (seed: Int)
    with scenarios {
  var rng = random.new(seed)
  (bands, band_time) = (rng.between(2, 60), rng.between(500, 2000) * 1ms)
  stall = rng.below(40_000) * 1ms

  // The printer's requests take less than the first second.
  signal_after = 1s + rng.below((stall + band_time * bands).ms()) * 1ms
  with_process(server => {
    (outcome, _) = tasks.all(
      () => print_after_stall(stall, bands, band_time),
      () => {
        wait(signal_after)
        server.signal(:term)
      },
    )

    expect outcome != :spoiled
    if signal_after > stall + 1s { expect outcome != :not_started }
    if signal_after < stall { expect outcome == :not_started }
    expect server.wait_for_exit(1s) == some(0)
  })
}

// What a caller with no moving sheet may be doing when a shutdown begins.
type Holdup = silent | idle | sending_a_line | buffering | not_reading | queued | after_a_sheet

fn hold_up(connection: Str, holdup: Holdup) {
  roomy = Printer { ..tiny, link: 1, memory: 1_000_000, band_rows: 64 }
  match holdup {
    :silent => _ = send(connection, "")
    :idle => describe(connection, tiny)
    :sending_a_line => expect send(connection, "{printer_line(tiny)}pri") == "ok\n"
    :buffering => buffer_blank_page(connection)
    :not_reading => {
      describe(connection, roomy)
      _ = scenarios.write_bytes_until(
        connection,
        "page kind=noise width=4000 height=250 seed=0\n",
        1s,
        _ => true,
      )
    }
    :queued => {
      // It has several pages to wait for, and they don't fit beside the first caller's.
      long_page = "page kind=blank width=8 height=1900 seed=0\n"
      expect send("first", printer_line(roomy) + long_page).starts_with("ok\nsheet ")
      expect send(connection, printer_line(roomy) + long_page.repeat(5)) == "ok\n"
    }
    :after_a_sheet => {
      buffer_blank_page(connection)
      expect send(connection, "got 1\nfreed 1\ngot 2\nfreed 2\n").ends_with("done\n")
      expect send(connection, blank_page).starts_with("sheet ")
    }
  }
}

test "any other caller is closed within 30 s, whether or not a sheet is moving" with scenarios {
  (holdup, is_beside_a_sheet) = (each(Holdup.all), each(false, true))
  with_process(server => {
    if is_beside_a_sheet {
      buffer_blank_page("moving")
      expect send("moving", "got 1\n").starts_with("start\n")
    }

    hold_up("other", holdup)
    server.signal(:term)
    expect server.wait_for_exit(30s) == if is_beside_a_sheet { none } else { some(0) }

    // One that has stopped reading may be partway through a frame, where no line can go.
    last_words = send_last("other", "")
    expect holdup == :not_reading or last_words.ends_with("error shutting down\n")
    expect not last_words.contains("start\n")
    if is_beside_a_sheet {
      expect send_last("moving", "freed 1\ngot 2\nfreed 2\n") == "done\nerror shutting down\n"
      expect server.wait_for_exit(1s) == some(0)
    }
  })
}

test "a shutdown doesn't wait for an idle printer" with scenarios {
  with_server(() => {
    describe("a", tiny)
    since = checkpoint()
    send_sigterm()
    expect since.exit_codes() == [0]
    elapsed_ms = checkpoint().at - since.at
    expect elapsed_ms < 1000
  })
}
