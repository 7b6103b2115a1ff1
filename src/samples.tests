// The printers and pages that several tests use. A test writes only the figures that it changes.
import ./page { Page }
import ./printer { Printer }

// Its bands are small enough to follow message by message, and take no time to decode.
pub const tiny = Printer {
  link: 1000,
  round_trip_ns: 0,
  memory: 1000,
  band_rows: 2,
  row_ns: 1_000_000,
  setup_ns: 0,
  read_ns: 0,
  raw_ns: 0,
  runs_ns: 0,
  changes_ns: 0,
}

// A band of `report` has 320 bytes, and prints in 8 ms. This holds only part of that page, so most
// bands wait for room, and for the news of it.
pub const small = Printer {
  link: 18_000,
  round_trip_ns: 2_000_000,
  memory: 6000,
  band_rows: 8,
  row_ns: 1_000_000,
  setup_ns: 100_000,
  read_ns: 1000,
  raw_ns: 500,
  runs_ns: 2000,
  changes_ns: 4000,
}

pub const report = Page { kind: :report, width: 320, height: 400, seed: 1 }

// The figures and the page of demo/printer.py.
pub const pretend = Printer {
  link: 250_000,
  round_trip_ns: 20_000_000,
  memory: 1_000_000,
  band_rows: 64,
  row_ns: 450_000,
  setup_ns: 200_000,
  read_ns: 20,
  raw_ns: 10,
  runs_ns: 60,
  changes_ns: 120,
}

pub const a4 = Page { kind: :report, width: 4960, height: 7016, seed: 1 }
