// These tests run the real main on a simulated network and clock.
import server/scenarios { checkpoint, send_sigterm, write_bytes }

const costs = "setup_ns=0 read_ns=0 raw_ns=0 runs_ns=0 changes_ns=0"
const hello = "printer link=1000 round_trip_ns=0 memory=1000 band_rows=2 row_ns=1000000 {costs}\n"

fn with_server(scenario: fn()) {
  scenarios.run(main, settings: ["--listen", "127.0.0.1:8090"], scenario)
}

// Sends text on the named connection, which stays open, and returns what arrives within a second.
fn send(connection: Str, text: Str) -> Text {
  write_bytes(connection, text, 1s).bytes().utf8_lossy()
}

// Sends text that should end the connection, and returns the server's last words.
fn send_last(connection: Str, text: Str) -> Text {
  reply = write_bytes(connection, text, 1s)
  expect reply.is_closed()
  reply.bytes().utf8_lossy()
}

test "a printer describes itself, and a bad line closes the connection" with scenarios {
  with_server(() => {
    expect send("a", hello) == "ok\n"
    expect send_last("a", "printer link=0\n{hello}") == "error link is missing or out of range\n"
    expect send_last("b", "{"x".repeat(1025)}\n") == "error line too long\n"
  })
}

test "a shutdown doesn't wait for an idle printer" with scenarios {
  with_server(() => {
    expect send("a", hello) == "ok\n"
    since = checkpoint()
    send_sigterm()
    expect since.exit_codes() == [0]
    elapsed_ms = checkpoint().at - since.at
    expect elapsed_ms < 1000
  })
}
