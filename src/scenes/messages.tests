// The protocol, message by message.
import server/scenarios
import ../band { Band }
import ../client { describe, exchange, printer_line, send, send_last }
import ../main { with_server }
import ../printer { Printer }
import ../samples { pretend, tiny }
import ./by_hand { blank_frame, blank_page, brisk }

test "a whole page, message by message" with scenarios {
  with_server(() => {
    describe("a", brisk)
    for _ in 0..2 {
      header = "sheet width=80 height=6 scale=1 band_rows=2 bands=3 lead=2\n"
      expect exchange("a", blank_page) == concat([header, blank_frame(0), blank_frame(1)])
      expect send("a", "got 0\nfreed 0\n") == ""
      expect exchange("a", "got 1\n") == concat(["start\n", blank_frame(2)])
      expect send("a", "freed 1\ngot 2\n") == ""
      expect send("a", "freed 2\n") == "done\n"
    }
  })
}

test "a page that can't keep up comes at a lower resolution, after a notice" with scenarios {
  with_server(() => {
    describe("a", Printer { ..tiny, memory: 57 })
    expect send("a", "page kind=noise width=80 height=2 seed=0\n").starts_with(
      "notice reduced scale=2 reason=memory\nsheet width=40 height=1 scale=2 band_rows=1 bands=1 lead=1\n"
    )
  })
}

test "a page that can't be printed is refused, and the printer may go on" with scenarios {
  with_server(() => {
    describe("a", Printer { ..tiny, memory: 10 })
    expect send("a", blank_page) == "refused reason=memory\n"
    describe("a", tiny)
    expect send("a", blank_page).starts_with("sheet ")
  })
}

test "memory is set aside for two whole bands, even if the page is shorter" with scenarios {
  page = "page kind=report width=4960 height=8 seed=1\n"
  with_server(() => {
    // Two bands of 64 rows would take 79,360 bytes.
    describe("a", Printer { ..pretend, memory: 60_000 })
    expect send("a", page).starts_with(
      "notice reduced scale=2 reason=memory\n"
        + "sheet width=2480 height=4 scale=2 band_rows=32 bands=1 lead=1\n"
    )
    describe("b", Printer { ..pretend, memory: 60_000, band_rows: 8 })
    expect send("b", page)
      .starts_with("sheet width=4960 height=8 scale=1 band_rows=8 bands=1 lead=1\n")
  })
}

test "a line may have exactly 1024 bytes" with scenarios {
  padded = printer_line(pretend).trim_end().pad_end(1024)
  with_server(() => { expect send("a", "{padded}\n") == "ok\n" })
}

fn with_tabs_and_cr(lines: Str) -> Text { lines.replace(" ", "\t").replace("\n", "\r\n") }

test "a line may have tabs for spaces, and end in CR LF" with scenarios {
  header = "sheet width=8 height=1 scale=1 band_rows=64 bands=1 lead=1\n"
  frame = band.encode(Band { index: 0, rows: 1, row_size: 1, dots: [0] }, :raw)
  expect frame.size == 17
  with_server(() => {
    expect send("a", with_tabs_and_cr(printer_line(pretend))) == "ok\n"
    expect exchange("a", with_tabs_and_cr("page kind=blank width=8 height=1 seed=0\n"))
      == concat([header, frame])
    expect send("a", with_tabs_and_cr("got 0\nfreed 0\n")) == "start\ndone\n"
  })
}

// ## Mistakes

test "a printer describes itself, and a bad line closes the connection" with scenarios {
  with_server(() => {
    describe("a", tiny)
    expect send_last("a", "printer link=0\n{printer_line(tiny)}")
      == "error link is missing or out of range\n"
    expect send_last("b", "{"x".repeat(1025)}\n") == "error line too long\n"
  })
}

test "a mistake about mixed closes the connection" with scenarios {
  (uneven, even) = (Printer { ..tiny, band_rows: 60 }, Printer { ..tiny, band_rows: 64 })
  with_server(() => {
    expect send_last("a", printer_line(uneven, "mixed=1"))
      == "error band_rows must be a multiple of 8 with mixed=1\n"
    expect send_last("b", printer_line(even, "mixed=2"))
      == "error mixed is missing or out of range\n"
    expect send_last("c", printer_line(even, "mixed=1 mixed=1"))
      == "error unknown or repeated field\n"
    describe("d", uneven, "mixed=0")
    describe("d", even, "mixed=1")
  })
}

test "a mistake about spare closes the connection" with scenarios {
  (fields, error) = each(
    ("spare=-1", "spare is missing or out of range"),
    ("spare=20481", "spare is missing or out of range"),
    ("spare=few", "spare is missing or out of range"),
    ("spare=2 spare=2", "unknown or repeated field"),
  )
  with_server(() => {
    expect send_last("a", printer_line(tiny, fields)) == "error {error}\n"
  })
}

test "a message that's out of turn closes the connection" with scenarios {
  with_server(() => {
    expect send_last("a", blank_page) == "error describe the printer first\n"
    expect send_last("b", "got 0\n") == "error unknown command\n"

    _ = send("c", printer_line(tiny) + blank_page)
    expect send_last("c", each("freed 0\n", "got 1\n", blank_page)) == "error unexpected report\n"
  })
}
