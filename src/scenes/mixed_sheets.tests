// What a printer gets if it says `mixed=1`.
import server/scenarios
import ../band { Band }
import ../client { describe, printer_line, send }
import ../main { with_server }
import ../model_printer { Printout }
import ../page { Kind, Page }
import ../printer { Printer }
import ../samples { a4, pretend, report, small, tiny }
import ./on_model { expect_right_answer, mixed_job }

test "a sheet is mixed only if the latest printer line asks for that" with scenarios {
  unasked = Printer { ..tiny, link: 15_000, band_rows: 8 }
  asked = Printer { ..unasked, mixed: true }
  page = "page kind=report width=320 height=400 seed=1\n"
  with_server(() => {
    describe("a", asked)
    expect send("a", page).starts_with("notice mixed light=1 heavy=2 heavy_bands=26 reason=link\n")
    expect send("b", printer_line(asked) + printer_line(unasked)) == "ok\nok\n"
    expect send("b", page).starts_with("notice reduced scale=2 reason=link\n")
  })
}

test "any printer that says mixed=1 gets the best print that keeps up" (seed: Int, kind: Kind)
    with scenarios {
  (page, printer) = mixed_job(seed, kind)
  with_server(() => { _ = expect_right_answer("a", page, printer) })
}

test "borderline printers get every pair of scales, and each gets the right one" with scenarios {
  set_time_limit(120s)
  var answers = Set<Text>()
  with_server(() => {
    // The last three seeds give rarer pairs.
    for seed in List.filled_by(70, at => at) + [131, 168, 200] {
      (page, printer) = mixed_job(seed, if seed % 2 == 0 { :photo } else { :report })
      answers.add(expect_right_answer("a", page, printer) else "sheet")
    }

    // An eighth beside full resolution, and decoding as the reason, are too rare to be drawn.
    photo = Page { ..report, kind: :photo, width: 200, height: 1200 }
    for printer in [
      Printer { ..small, link: 2600, memory: 600, mixed: true },
      Printer { ..small, read_ns: 40_000, mixed: true },
    ] {
      answers.add(expect_right_answer("a", photo, printer) else "sheet")
    }
  })

  for (light, heavy) in [(1, 2), (1, 4), (1, 8), (2, 4), (2, 8), (4, 8)] {
    expect answers.any(line => line.starts_with("notice mixed light={light} heavy={heavy} "))
  }

  for reason in ["memory", "decoding", "link"] {
    expect answers.any(line => line.starts_with("notice mixed ") and line.ends_with(reason))
  }
}

test "mixed=1 makes no band coarser, and changes nothing unless the sheet is mixed" (seed: Int)
    with scenarios {
  (page, printer) = mixed_job(seed, each(Kind.photo, :report))
  with_server(() => {
    asked = model_printer.print("a", printer, printer, page)
    unasked = model_printer.print("a", Printer { ..printer, mixed: false }, printer, page)
    if asked.lines[0].starts_with("notice mixed ") {
      expect asked.bands.size == unasked.bands.size and asked.scale < unasked.scale
      expect asked.bands.all(it => it.zoom * asked.scale <= unasked.scale)
    } else {
      expect asked == unasked
    }
  })
}

test "a printer that's slower than it said never overflows on a mixed sheet" with scenarios {
  with_server(() => {
    described = Printer { ..small, memory: 1000, mixed: true }
    printout = model_printer.print("a", described, Printer { ..described, link: 4000 }, report)
    expect printout.lines[0].starts_with("notice mixed ") and printout.late_bands > 0
    expect printout.peak_memory <= described.memory
  })
}

// ## With the pretend printer's figures

fn print_in_time(printer: Printer, page: Page, notice: Str, header: Str) -> Printout {
  printout = model_printer.print("a", printer, printer, page)
  expect printout.lines == [notice, header, "start", "done"].map(line => copy line)
  expect printout.late_bands == 0 and printout.peak_memory <= printer.memory
  printout
}

fn heavy_bands(printout: Printout) -> List<Int> {
  printout.bands.filter(it => it.zoom > 1).map(it => Int(it.index))
}

fn from_to(first: Int, last: Int) -> List<Int> {
  List.filled_by(last - first + 1, at => first + at)
}

test "a report keeps its text sharp, and its photo is as it would be without mixed" with scenarios {
  set_time_limit(120s)
  with_server(() => {
    mixed = print_in_time(
      Printer { ..pretend, memory: 300_000, mixed: true },
      a4,
      "notice mixed light=1 heavy=2 heavy_bands=28 reason=link",
      "sheet width=4960 height=7016 scale=1 band_rows=64 bands=110 lead=1",
    )
    reduced = print_in_time(
      Printer { ..pretend, memory: 300_000 },
      a4,
      "notice reduced scale=2 reason=link",
      "sheet width=2480 height=3508 scale=2 band_rows=32 bands=110 lead=1",
    )
    expect mixed.frames.sum(frame => frame.size) == 334_026

    page = a4.draw()
    for index, sent in mixed.bands {
      if 41 <= index <= 68 {
        expect sent == Band {
          index: u16(index),
          rows: 32,
          row_size: 310,
          dots: reduced.bands[index].dots,
          zoom: 2,
        }
      } else {
        expect sent == page.band(64, index)
      }
    }
  })
}

test "a slow link gets sharp text after a longer lead" with scenarios {
  set_time_limit(120s)
  (link, memory, heavy, lead) = each((50_000, 320_000, 2, 58), (30_000, 200_000, 4, 49))
  with_server(() => {
    _ = print_in_time(
      Printer { ..pretend, link, memory, mixed: true },
      a4,
      "notice mixed light=1 heavy={heavy} heavy_bands=28 reason=link",
      "sheet width=4960 height=7016 scale=1 band_rows=64 bands=110 lead={lead}",
    )
  })
}

test "light bands are reduced too if two full ones don't fit" with scenarios {
  set_time_limit(120s)
  with_server(() => {
    printout = print_in_time(
      Printer { ..pretend, band_rows: 256, link: 60_000, memory: 262_144, mixed: true },
      a4,
      "notice mixed light=2 heavy=4 heavy_bands=7 reason=memory",
      "sheet width=2480 height=3508 scale=2 band_rows=128 bands=28 lead=10",
    )
    expect heavy_bands(printout) == from_to(10, 16)
  })
}

test "a mixed sheet may have ragged edges" with scenarios {
  with_server(() => {
    printout = print_in_time(
      Printer { ..pretend, band_rows: 32, link: 30_000, memory: 24_000, mixed: true },
      Page { ..a4, width: 1001, height: 1403, seed: 3 },
      "notice mixed light=1 heavy=2 heavy_bands=12 reason=link",
      "sheet width=1001 height=1403 scale=1 band_rows=32 bands=44 lead=18",
    )
    expect heavy_bands(printout) == from_to(16, 27)
    expect printout.bands[16..28].all(it => it.rows == 16 and it.row_size == 63)
    expect printout.bands[43].rows == 27 and printout.bands[43].row_size == 126
  })
}
