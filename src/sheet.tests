import random

// A byte takes 1 ns to arrive. A band of the bitmaps below has 400 bytes, and prints in 4,000 ns.
const quick = Printer {
  link: 1_000_000_000,
  round_trip_ns: 0,
  memory: 100_000,
  band_rows: 4,
  row_ns: 1000,
  setup_ns: 0,
  read_ns: 0,
  raw_ns: 0,
  runs_ns: 0,
  changes_ns: 0,
}

fn bitmap_of(dots: [u8]) -> Bitmap {
  Bitmap { width: 800, height: dots.size / 100, dots: copy dots }
}

fn noise(size: Size) -> List<u8> {
  var rng = random.new(1)
  rng.bytes(size)
}

// Its bands are noise, solid black, and one row four times.
fn mixed() -> Bitmap {
  row = noise(100)
  bitmap_of(concat([noise(400), List.filled(400, u8(255)), row, row, row, row]))
}

fn full_size(page: Bitmap, printer: Printer) -> Sheet { at_scale(page, printer, 1) }

fn Sheet.encodings(self) -> List<Encoding> { @frames.map(frame => Encoding.all[frame[1]]) }

test "each band gets its smallest encoding" {
  expect full_size(mixed(), quick).encodings() == [:raw, :runs, :changes]
}

test "an encoding that can't be decoded in time is avoided" {
  expect full_size(mixed(), Printer { ..quick, changes_ns: 10 }).encodings()[2] == :changes
  expect full_size(mixed(), Printer { ..quick, changes_ns: 11 }).encodings()[2] == :raw
}

test "larger frames are used if only they keep up" {
  // These bands are mostly noise, so runs save a little, but take a whole band's time to decode.
  // There's room for just one frame, so the next can't be on its way meanwhile.
  dots = concat([noise(380), List.filled(20, u8(0))])
  page = bitmap_of(concat([dots, dots, dots]))
  slow = Printer { ..quick, runs_ns: 10, changes_ns: 10 }
  expect full_size(page, slow).encodings() == [:runs, :runs, :runs]
  expect full_size(page, Printer { ..slow, memory: 800 + 416 }).encodings() == [:raw, :raw, :raw]
}

test "the memory has to hold two decoded bands and a frame" {
  page = bitmap_of(noise(1200))
  expect full_size(page, Printer { ..quick, memory: 800 + 416 }).pace.room == 416
  expect full_size(page, Printer { ..quick, memory: each(1, 799, 800, 800 + 415) }) fails :memory
}

test "a band's cost counts its setup, its frame and its dots" {
  costly = Printer { ..quick, setup_ns: 7, read_ns: 2, raw_ns: 3 }
  expect full_size(bitmap_of(noise(500)), costly).loads
    == [Load { size: 416, decode_ns: 7 + 832 + 1200 }, Load { size: 116, decode_ns: 7 + 232 + 300 }]
}

test "a coarser band takes its place in the sheet, and is charged for its own dots" {
  page = bitmap_of(noise(1200))
  coarse = Band { index: 1, rows: 2, row_size: 50, dots: noise(100), zoom: 2 }
  heavy_strips: List<Band?> = [none, coarse, none]
  made = fit(Layout { bitmap: page, scale: 1, heavy_strips }, Printer { ..quick, raw_ns: 3 })
  expect made.frames.map(frame => band.decode(frame)) == [page.band(4, 0), coarse, page.band(4, 2)]
  expect made.loads[1] == Load { size: 116, decode_ns: 300 }
  expect made.pace == full_size(page, quick).pace
}

// Returns the scale and the notice for a page of noise.
fn outcome(printer: Printer) -> (Int, Notice?) {
  prepared = prepare(bitmap_of(noise(100 * 400)), printer)
  (prepared.sheet.scale, prepared.notice)
}

test "a slower link gets a lower resolution, and at last a refusal" {
  small = Printer { ..quick, memory: 1300 }
  expect outcome(small) == (1, none)
  expect outcome(Printer { ..small, link: 100_000_000 }) == (2, some(:reduced(2, :link)))
  expect outcome(Printer { ..small, link: 20_000_000 }) == (4, some(:reduced(4, :link)))
  expect outcome(Printer { ..small, link: 3_000_000 }) == (8, some(:reduced(8, :link)))
  expect outcome(Printer { ..small, link: 1000 }) fails :link
}

test "too little memory or slow decoding also lowers the resolution" {
  expect outcome(Printer { ..quick, memory: 1215 }) == (2, some(:reduced(2, :memory)))
  expect outcome(Printer { ..quick, read_ns: 10 }) == (2, some(:reduced(2, :decoding)))
  expect outcome(Printer { ..quick, memory: 1215, setup_ns: 8001 }) fails :decoding
}

// ## Mixed sheets

test "a band is heavy if its smallest payload is over a quarter of its raw one" {
  // Each run packs into 2 bytes.
  for (dots, expected) in [
    ("aaaaaaaabbbbbbbb", false),
    ("aaaaaaaabbbbbbb", true),
    ("aaaaaaaabbbbcccc", true),
  ] {
    source = Band { index: 0, rows: 1, row_size: dots.size, dots: copy dots.bytes }
    expect is_heavy(source) == expected
  }

  // Only changes make this one small.
  row = noise(100)
  expect not is_heavy(bitmap_of(concat([row, row, row, row, row])).band(5, 0))
}

// A band has 800 bytes at full resolution, and prints in 8,000 ns.
const mixing = Printer { ..quick, band_rows: 8, mixed: true }

// It has 2 blank bands, 100 of noise and 2 more blank ones.
fn framed_noise() -> Bitmap {
  blank = List.filled(1600, u8(0))
  bitmap_of(concat([blank, noise(80_000), blank]))
}

test "the light bands get the best scale that keeps up, and then the heavy ones" {
  (memory, link, light, heavy) = each(
    (2100, 40_000_000, 1, 2),
    (2100, 12_000_000, 1, 4),
    (2100, 4_000_000, 1, 8),
    (600, 12_000_000, 2, 4),
    (600, 4_000_000, 2, 8),
    (200, 4_000_000, 4, 8),
  )
  prepared = prepare(framed_noise(), Printer { ..mixing, memory, link })
  expect prepared.notice is some(:mixed(mix, _)) and mix == Mix { light, heavy, heavy_bands: 100 }
  expect prepared.sheet.scale == light
  (finer, coarser) = (framed_noise().reduced(light), framed_noise().reduced(heavy))
  for index, frame in prepared.sheet.frames {
    expect band.decode(frame)
      == if 2 <= index < 102 {
        Band { ..coarser.band(8 / heavy, index), zoom: heavy / light }
      } else {
        finer.band(8 / light, index)
      }
  }
}

test "a sheet isn't mixed if its heavy bands would be coarser than with one scale" {
  // There's room for a frame at a quarter beside two full bands, but not for one at a half.
  printer = Printer { ..mixing, memory: 1600 + 200 }
  expect best_mix(framed_noise(), printer, 4)?.1 == Mix { light: 1, heavy: 4, heavy_bands: 100 }
  prepared = prepare(framed_noise(), printer)
  expect prepared.notice is not some(:mixed(_, _)) and prepared.sheet.scale == 2
}

test "a sheet isn't mixed if it keeps up in full, or its bands are all of one sort" {
  (page, memory, scale) = each(
    (framed_noise(), 100_000, 1),
    (bitmap_of(noise(16_000)), 600, 4),
    (bitmap_of(List.filled(16_000, u8(0))), 200, 4),
  )
  prepared = prepare(page, Printer { ..mixing, memory })
  expect prepared.notice is not some(:mixed(_, _)) and prepared.sheet.scale == scale
  expect prepared == prepare(page, Printer { ..mixing, memory, mixed: false })
}
