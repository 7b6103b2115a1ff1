// Draws jobs for the model printer, and holds what it prints to the plain version.
import random
import ../model_printer { Printout }
import ../page { Kind, Page }
import ../plain
import ../printer { Printer }

// Generated numbers favor their extremes, where nearly every page is easy or hopeless. These are
// drawn from around the point where a page only just keeps up.
pub fn borderline_job(seed: Int, kind: Kind) -> (Page, Printer) {
  var rng = random.new(seed)
  page = Page { kind, width: rng.between(1, 300), height: rng.between(1, 120), seed }
  printer = Printer {
    link: 100 << rng.below(10),
    round_trip_ns: rng.below(8_000_000),
    memory: rng.between(20, 200) << rng.below(5),
    band_rows: rng.between(1, 12),
    row_ns: rng.between(500_000, 2_000_000),
    setup_ns: rng.below(1_000_000),
    read_ns: rng.below(10_000),
    raw_ns: rng.below(10_000),
    runs_ns: rng.below(40_000),
    changes_ns: rng.below(60_000),
  }

  (page, printer)
}

// Most of these pages have margins that are light, around something that's heavy.
pub fn mixed_job(seed: Int, kind: Kind) -> (Page, Printer) {
  var rng = random.new(seed)
  (_, printer) = borderline_job(seed, kind)
  band_rows = 8 * rng.between(1, 2)
  page = Page { kind, width: rng.between(1, 300), height: rng.between(1, 300), seed }
  (page, Printer { ..printer, band_rows, mixed: true })
}

pub fn expect_good_print(printout: Printout, printer: Printer, page: Page) {
  expect printout.lines.last_items(2) == ["start", "done"]
  expect printout.late_bands == 0
  expect printout.peak_memory <= printer.memory
  if printout.lines[0].starts_with("notice mixed ") {
    expect model_printer.field(printout.lines[0], "light") == printout.scale
    heavy = model_printer.field(printout.lines[0], "heavy")
    expect printout.bands == plain.bands(page.draw(), printer, printout.scale, heavy)
  } else {
    expect printout.dots() == plain.reduced(page.draw(), printout.scale).dots
    expect printout.bands.all(it => it.zoom == 1)
    expect printout.lines[0].starts_with("notice ") == (printout.scale > 1)
  }

  // Spare bands aside, the model would have been late with one fewer, or any number below that.
  header = printout.lines[printout.lines.size - 3]
  expect plain.lead(printer, header, printout.frames) == printout.lead
  expect printout.sent_before_start == printout.lead
  expect header.starts_with(plain.header(page.draw(), printer, printout.scale))
}

// Expects just the notice or the refusal that the plain version gives, and returns it.
pub fn expect_right_answer(connection: Str, page: Page, printer: Printer) -> Text? {
  printout = model_printer.print(connection, printer, printer, page)
  verdict = plain.verdict(page.draw(), printer)
  if verdict is some(line) { expect printout.lines[0] == line } else { expect printout.scale == 1 }

  if printout.lines[0].starts_with("refused ") {
    expect printout.lines.size == 1 and printout.bands.is_empty()
  } else {
    expect_good_print(printout, printer, page)
    if verdict is some(line) {
      name = if line.starts_with("notice mixed ") { "light" } else { "scale" }
      expect model_printer.field(line, name) == printout.scale
    }
  }

  verdict
}
