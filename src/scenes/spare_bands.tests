// What a printer gets if it asks for spare bands.
import random
import server/scenarios
import ../client { describe, exchange, send }
import ../main { with_server }
import ../model_printer { Printout }
import ../page { Kind, Page }
import ../printer { Printer }
import ../samples { a4, pretend, report, small }
import ./by_hand { blank_frame, brisk }
import ./on_model { borderline_job, expect_good_print, expect_right_answer, mixed_job }

// ## Message by message

// It has six bands. Without spare ones, `brisk` needs a lead of three.
const longer_page = "page kind=blank width=80 height=12 seed=0\n"

// The sheet's line for `longer_page`, and its first `sent` frames.
fn opening(lead: Int, sent: Size) -> List<u8> {
  header = "sheet width=80 height=12 scale=1 band_rows=2 bands=6 lead={lead}\n"
  concat([header, List.filled_by(sent, index => blank_frame(u16(index))).join([])])
}

test "the start waits for the spare bands too" with scenarios {
  with_server(() => {
    describe("a", Printer { ..brisk, spare: 2 })
    expect exchange("a", longer_page) == opening(5, 5)
    expect send("a", "got 0\nfreed 0\ngot 1\ngot 2\ngot 3\n") == ""
    expect exchange("a", "got 4\n") == concat(["start\n", blank_frame(5)])
    expect send("a", "freed 1\nfreed 2\nfreed 3\nfreed 4\ngot 5\nfreed 5\n") == "done\n"
  })
}

test "the lead is never more than the sheet's bands" with scenarios {
  (spare, lead) = each((0, 3), (3, 6), (4, 6), (20_480, 6))
  with_server(() => {
    describe("a", brisk, "spare={spare}")
    expect exchange("a", longer_page) == opening(lead, lead)
  })
}

test "a printer gets only the spare bands that its memory holds, and is told that lead"
    with scenarios {
  with_server(() => {
    // There's room for three frames, so the fourth has to wait for band 0's place.
    describe("a", Printer { ..brisk, memory: 94, spare: each(1, 2, 20_480) })
    expect exchange("a", longer_page) == opening(4, 3)
    expect send("a", "got 0\ngot 1\ngot 2\n") == ""
    expect exchange("a", "freed 0\n") == blank_frame(3)
    expect send("a", "got 3\n") == "start\n"
  })
}

// ## On the model printer

// Prints the page with and without the spare bands, and returns both printouts in that order.
fn expect_only_a_longer_lead(printer: Printer, page: Page) -> (Printout, Printout) {
  asked = model_printer.print("a", printer, printer, page)
  unasked = model_printer.print("a", Printer { ..printer, spare: 0 }, printer, page)
  expect asked.frames == unasked.frames
  expect asked.lines
    == unasked.lines.map(line => line.replace("lead={unasked.lead}", "lead={asked.lead}"))
  expect unasked.lead <= asked.lead <= unasked.lead + printer.spare
  expect asked.sent_before_start == asked.lead
  expect asked.late_bands == 0 and asked.peak_memory <= printer.memory
  (asked, unasked)
}

fn spare_job(seed: Int, kind: Kind) -> (Page, Printer) {
  var rng = random.new(seed)
  (page, printer) = if seed % 2 == 0 { borderline_job(seed, kind) } else { mixed_job(seed, kind) }
  (page, Printer { ..printer, spare: [1, 2, 3, 5, 8, 20_480][rng.below(6)] })
}

test "any printer gets the spare bands that fit, and nothing else changes" (seed: Int, kind: Kind)
    with scenarios {
  (page, printer) = spare_job(seed, kind)
  with_server(() => {
    _ = expect_right_answer("a", page, printer)
    _ = expect_only_a_longer_lead(printer, page)
  })
}

test "each sort of sheet gets its spare bands, until the memory is full" with scenarios {
  set_time_limit(120s)
  (memory, mixed, first_line) =
    each((6000, false, "sheet "), (1000, false, "notice reduced "), (1000, true, "notice mixed "))
  with_server(() => {
    for spare in [1, 2, 3, 5, 8, 13, 21, 34, 20_480] {
      printer = Printer { ..small, memory, mixed, spare }
      (asked, unasked) = expect_only_a_longer_lead(printer, report)
      expect_good_print(asked, printer, report)
      expect asked.lines[0].starts_with(first_line)
      expect unasked.lead < asked.lead < asked.frames.size
    }
  })
}

// ## With the pretend printer's figures

const full_a4 = "sheet width=4960 height=7016 scale=1 band_rows=64 bands=110"

// `lines` are those before `start`. Returns the lead that the same connection then gets unasked.
fn print_a4_with_spare(printer: Printer, lines: Str) -> Int {
  (asked, unasked) = expect_only_a_longer_lead(printer, a4)
  expect asked.lines.join("\n") == "{lines}\nstart\ndone"
  expect unasked.late_bands == 0
  unasked.lead
}

test "a sheet has spare bands only if the latest printer line asks for them" with scenarios {
  set_time_limit(120s)
  with_server(() => {
    expect print_a4_with_spare(Printer { ..pretend, spare: 4 }, "{full_a4} lead=58") == 54
  })
}

test "spare bands save a sheet whose link is slower than it said" with scenarios {
  set_time_limit(120s)
  slower = Printer { ..pretend, link: 200_000 }
  with_server(() => {
    asked = model_printer.print("a", Printer { ..pretend, spare: 4 }, slower, a4)
    unasked = model_printer.print("a", pretend, slower, a4)
    expect asked.lines == ["{full_a4} lead=58", "start", "done"] and asked.late_bands == 0
    expect unasked.late_bands > 0 and unasked.frames == asked.frames
  })
}

test "a reduced or a mixed report gets its spare bands too" with scenarios {
  set_time_limit(120s)
  with_server(() => {
    _ = print_a4_with_spare(
      Printer { ..pretend, memory: 300_000, spare: 10 },
      "notice reduced scale=2 reason=link\n"
        + "sheet width=2480 height=3508 scale=2 band_rows=32 bands=110 lead=11",
    )
    _ = print_a4_with_spare(
      Printer { ..pretend, link: 50_000, memory: 320_000, mixed: true, spare: 2 },
      "notice mixed light=1 heavy=2 heavy_bands=28 reason=link\n{full_a4} lead=60",
    )
  })
}

test "a printer with room for the whole report may have it all before the start" with scenarios {
  set_time_limit(120s)
  roomy = Printer { ..pretend, memory: 2_000_000, spare: 200 }
  with_server(() => { _ = print_a4_with_spare(roomy, "{full_a4} lead=110") })
}
