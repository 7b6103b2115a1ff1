// These tests run the real main on a simulated network and clock.
import server/scenarios { checkpoint, send_sigterm, write_bytes }
import ./band { Band }

const costs = "setup_ns=0 read_ns=0 raw_ns=0 runs_ns=0 changes_ns=0"
const hello = "printer link=1000 round_trip_ns=0 memory=1000 band_rows=2 row_ns=1000000 {costs}\n"

fn with_server(scenario: fn()) {
  scenarios.run(main, settings: ["--listen", "127.0.0.1:8090"], scenario)
}

// Sends text on the named connection, which stays open, and returns what arrives within a second.
fn exchange(connection: Str, text: Str) -> List<u8> {
  copy write_bytes(connection, text, 1s).bytes()
}

fn send(connection: Str, text: Str) -> Text { exchange(connection, text).utf8_lossy() }

// Sends text that should end the connection, and returns the server's last words.
fn send_last(connection: Str, text: Str) -> Text {
  reply = write_bytes(connection, text, 1s)
  expect reply.is_closed()
  reply.bytes().utf8_lossy()
}

test "a printer describes itself, and a bad line closes the connection" with scenarios {
  with_server(() => {
    expect send("a", hello) == "ok\n"
    expect send_last("a", "printer link=0\n{hello}") == "error link is missing or out of range\n"
    expect send_last("b", "{"x".repeat(1025)}\n") == "error line too long\n"
  })
}

// The frame of a band of `blank_page`.
fn blank_frame(index: u16) -> List<u8> {
  band.encode(Band { index, rows: 2, row_size: 10, dots: List.filled(20, u8(0)) }, :runs)
}

// It has three bands, whose frames have 18 bytes.
const blank_page = "page kind=blank width=80 height=6 seed=0\n"

test "a whole page, message by message" with scenarios {
  with_server(() => {
    // A frame arrives in 3 ms and a band prints in 2 ms, so only the last can follow the start.
    expect send("a", hello.replace("link=1000", "link=6000")) == "ok\n"
    for _ in 0..2 {
      header = "sheet width=80 height=6 scale=1 band_rows=2 bands=3 lead=2\n"
      expect exchange("a", blank_page) == concat([header, blank_frame(0), blank_frame(1)])
      expect send("a", "got 0\nfreed 0\n") == ""
      expect exchange("a", "got 1\n") == concat(["start\n", blank_frame(2)])
      expect send("a", "freed 1\ngot 2\n") == ""
      expect send("a", "freed 2\n") == "done\n"
    }
  })
}

test "a page that can't keep up comes at a lower resolution, after a notice" with scenarios {
  with_server(() => {
    expect send("a", hello.replace("memory=1000", "memory=57")) == "ok\n"
    expect send("a", "page kind=noise width=80 height=2 seed=0\n").starts_with(
      "notice reduced scale=2 reason=memory\nsheet width=40 height=1 scale=2 band_rows=1 bands=1 lead=1\n"
    )
  })
}

test "a page that can't be printed is refused, and the printer may go on" with scenarios {
  with_server(() => {
    expect send("a", hello.replace("memory=1000", "memory=10")) == "ok\n"
    expect send("a", blank_page) == "refused reason=memory\n"
    expect send("a", hello) == "ok\n"
    expect send("a", blank_page).starts_with("sheet ")
  })
}

test "a message that's out of turn closes the connection" with scenarios {
  with_server(() => {
    expect send_last("a", blank_page) == "error describe the printer first\n"
    expect send_last("b", "got 0\n") == "error unknown command\n"

    _ = send("c", hello + blank_page)
    expect send_last("c", each("freed 0\n", "got 1\n", blank_page)) == "error unexpected report\n"
  })
}

test "a shutdown doesn't wait for an idle printer" with scenarios {
  with_server(() => {
    expect send("a", hello) == "ok\n"
    since = checkpoint()
    send_sigterm()
    expect since.exit_codes() == [0]
    elapsed_ms = checkpoint().at - since.at
    expect elapsed_ms < 1000
  })
}
