// Slow, plain versions of what the server works out, for tests to compare it with.
import ./band { Band, Encoding }
import ./bitmap { Bitmap, Scale }
import ./model_printer
import ./printer { Printer }

// A square turns black if its share of black, in 64ths, is over its place's number here.
const thresholds = [
  [0, 32, 16, 48, 8, 40, 24, 56],
  [52, 12, 44, 28, 60, 4, 36, 20],
  [26, 58, 2, 34, 18, 50, 10, 42],
  [38, 22, 54, 14, 46, 30, 62, 6],
  [9, 41, 25, 57, 1, 33, 17, 49],
  [61, 5, 37, 21, 53, 13, 45, 29],
  [19, 51, 11, 43, 27, 59, 3, 35],
  [47, 31, 63, 7, 39, 23, 55, 15],
]

pub fn reduced(page: Bitmap, scale: Scale) -> Bitmap {
  (width, height) = (page.width.ceil_div(scale), page.height.ceil_div(scale))
  var black = List.filled(width * height, 0), all = List.filled(width * height, 0)
  for y in 0..page.height {
    for x in 0..page.width {
      square = y / scale * width + x / scale
      all[square] += 1
      if page.is_black(x, y) { black[square] += 1 }
    }
  }

  var small = Bitmap.white(width, height)
  for square in 0..width * height {
    (x, y) = (square % width, square / width)
    if 64 * black[square] > thresholds[y % 8][x % 8] * all[square] { small.blacken(x, y) }
  }

  small
}

// The notice or the refusal that a page should get, or none if it should print as it is. It's
// found by trying each resolution on the model printer, with every lead.
pub fn verdict(page: Bitmap, printer: Printer) -> Text? {
  reason = trouble(page, printer, 1, 1) else return none
  scale = [2, 4, 8].first_where(it => trouble(page, printer, it, it) is none)
    else return "refused reason={try trouble(page, printer, 8, 8)}"

  full = cut(page, printer, 1)
  heavy_bands = full.count(it => is_heavy(it))
  if printer.mixed and 0 < heavy_bands < full.size {
    for light in [1, 2, 4, 8] {
      for heavy in [1, 2, 4, 8] {
        if light < heavy <= scale and trouble(page, printer, light, heavy) is none {
          return "notice mixed light={light} heavy={heavy} heavy_bands={heavy_bands} reason={reason}"
        }
      }
    }
  }

  "notice reduced scale={scale} reason={reason}"
}

// The sheet's line, up to its lead.
pub fn header(page: Bitmap, printer: Printer, scale: Scale) -> Text {
  (height, band_rows) = (page.height.ceil_div(scale), printer.band_rows.ceil_div(scale))
  "sheet width={page.width.ceil_div(scale)} height={height} scale={scale} band_rows={band_rows} "
    + "bands={height.ceil_div(band_rows)} lead="
}

// The smallest lead that the model printer can print with, and then each spare band that fits.
pub fn lead(printer: Printer, line: Str, frames: [List<u8>]) -> Int? {
  band_size =
    model_printer.field(line, "band_rows") * model_printer.field(line, "width").ceil_div(8)
  var count = try model_printer.smallest_lead(printer, line, frames)
  for _ in 0..printer.spare {
    if count == frames.size { break }
    if 2 * band_size + frames[1..count + 1].sum(frame => frame.size) > printer.memory { break }
    count += 1
  }

  count
}

// The bands of a sheet with these scales for its light and heavy bands, which may be the same.
pub fn bands(page: Bitmap, printer: Printer, light: Scale, heavy: Scale) -> List<Band> {
  var chosen = cut(page, printer, light)
  if heavy == light { return chosen }
  coarse = cut(page, printer, heavy)
  for index, full in cut(page, printer, 1) {
    if is_heavy(full) {
      chosen[index] = Band { ..coarse[index], zoom: heavy / light }
    }
  }

  chosen
}

fn cut(page: Bitmap, printer: Printer, scale: Scale) -> List<Band> {
  small = reduced(page, scale)
  row_size = small.width.ceil_div(8)
  var all = List<Band>()
  for dots in small.dots.chunks(printer.band_rows.ceil_div(scale) * row_size) {
    all.push(Band { index: u16(all.size), rows: dots.size / row_size, row_size, dots: copy dots })
  }

  all
}

fn is_heavy(source: Band) -> Bool {
  payloads = Encoding.all.map(encoding => Int(band.encode(source, encoding).load_be32(8)))
  F64(payloads.sorted()[0]) > F64(payloads[0]) / 4.0
}

data Option { frame: List<u8>, fits: Bool, is_usable: Bool, busy_ns: Int }

fn trouble(page: Bitmap, printer: Printer, light: Scale, heavy: Scale) -> Text? {
  band_rows = printer.band_rows.ceil_div(light)
  row_size = page.width.ceil_div(light).ceil_div(8)
  choices = bands(page, printer, light, heavy).map(source => Encoding.all.map(encoding => {
    frame = band.encode(source, encoding)
    decode_ns = model_printer.decode_ns(printer, frame, source.dots.size)
    fits = 2 * band_rows * row_size + frame.size <= printer.memory
    is_usable = fits and (source.index == 0 or decode_ns <= band_rows * light * printer.row_ns)
    busy_ns = (frame.size * 1_000_000_000).ceil_div(printer.link) + decode_ns
    Option { frame, fits, is_usable, busy_ns }
  }))

  if choices.any(options => not options.any(it => it.fits)) { return "memory" }
  if choices.any(options => not options.any(it => it.is_usable)) { return "decoding" }

  usable = choices.map(options => options.filter(it => it.is_usable))
  smallest = usable.map(options => options.sorted_by(it => (it.frame.size, it.busy_ns))[0].frame)
  quickest = usable.map(options => options.sorted_by(it => (it.busy_ns, it.frame.size))[0].frame)
  line = header(page, printer, light) + "0"
  for frames in [smallest, quickest] {
    if model_printer.smallest_lead(printer, line, frames) is not none { return none }
  }

  "link"
}
