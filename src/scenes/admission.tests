// Pages that have to wait for the server's memory, or are told `busy`.
import server/scenarios { close, wait }
import ../client { describe, send }
import ../main { with_server, with_small_process }
import ../printer { Printer }
import ../samples { tiny }

test "one address gets only half of the server's memory" with scenarios {
  with_server(() => {
    // Each of these takes just under a quarter of the mebibyte.
    for name in ["a", "b", "c"] {
      describe(name, Printer { ..tiny, band_rows: 64 })
      reply = send(name, "page kind=blank width=8 height=1000 seed=0\n")
      expect reply.starts_with("sheet ") == (name != "c")
    }

    close("a")
    expect send("c", "").starts_with("sheet ")
  })
}

test "a page waits for the server's memory, which a printer frees by hanging up" with scenarios {
  with_server(() => {
    // Two of these don't fit in the server's mebibyte.
    long_page = "page kind=blank width=8 height=3000 seed=0\n"
    for name in ["a", "b"] { describe(name, Printer { ..tiny, band_rows: 64 }) }

    expect send("a", long_page).starts_with("sheet ")
    expect send("b", long_page) == ""
    wait(30s)
    expect send("b", "") == "refused reason=busy\n"

    expect send("b", long_page) == ""
    close("a")
    expect send("b", "").starts_with("sheet ")
  })
}

test "a page waits for room in the process, of which one address gets only its half"
    with scenarios {
  with_small_process(() => {
    // Each of these takes just under a quarter of the pages' mebibyte.
    page = "page kind=blank width=8 height=1000 seed=0\n"
    for name in ["a", "b", "c"] {
      describe(name, Printer { ..tiny, band_rows: 64 })
      expect send(name, page).starts_with("sheet ") == (name != "c")
    }

    wait(27s)
    expect send("c", "") == ""
    wait(2s)
    expect send("c", "") == "refused reason=busy\n"

    expect send("c", page) == ""
    close("a")
    expect send("c", "").starts_with("sheet ")
  })
}

test "a page that the process could never hold is refused at once" with scenarios {
  with_small_process(() => {
    // These come to just over and just under a mebibyte.
    describe("a", Printer { ..tiny, band_rows: 64 })
    expect send("a", "page kind=blank width=8 height=4047 seed=0\n") == "refused reason=busy\n"
    expect send("a", "page kind=blank width=8 height=4046 seed=0\n").starts_with("sheet ")
  })
}
