// Small sheets whose reports a test sends itself, so that it can stop at any point.
import server/scenarios { checkpoint, wait }
import ../band { Band }
import ../client { describe, send }
import ../printer { Printer }
import ../samples { tiny }

// It has three bands, whose frames have 18 bytes.
pub const blank_page = "page kind=blank width=80 height=6 seed=0\n"

// One of those frames arrives in 3 ms and prints in 2 ms, so only the last can follow the start.
pub const brisk = Printer { ..tiny, link: 6000 }

// The frame of a band of `blank_page`.
pub fn blank_frame(index: u16) -> List<u8> {
  band.encode(Band { index, rows: 2, row_size: 10, dots: List.filled(20, u8(0)) }, :runs)
}

// Takes `blank_page` as far as the last report before the start.
pub fn buffer_blank_page(connection: Str) {
  describe(connection, brisk)
  expect send(connection, blank_page).starts_with("sheet ")
  expect send(connection, "got 0\nfreed 0\n") == ""
}

pub type Outcome = printed | printed_and_shut_down | not_started | spoiled

// The printer has room for one frame. It stalls before its first report, and then keeps to its
// figures in the scene's own time.
pub fn print_after_stall(stall: Duration, bands: Int, band_time: Duration) -> Outcome {
  describe("a", Printer { ..tiny, memory: 58, row_ns: band_time.micros() * 500 })
  expect send("a", blank_page.replace("height=6", "height={2 * bands}")).contains(" lead=1\n")
  wait(stall)

  var reply = send("a", "got 0\nfreed 0\n")
  if not reply.starts_with("start\n") { return :not_started }
  started_ms = checkpoint().at
  for band in 1..bands {
    wait(band_time * (band - 1) - Duration.from_ms(checkpoint().at - started_ms))
    reply = send("a", "got {band}\nfreed {band}\n")
  }

  match reply {
    "done\n" => :printed
    "done\nerror shutting down\n" => :printed_and_shut_down
    else => :spoiled
  }
}
