// Slow, plain versions of what the server works out, for tests to compare it with.
import ./band { Band, Encoding }
import ./bitmap { Bitmap, Scale }
import ./model_printer
import ./printer { Printer }

// A square turns black if its share of black, in 64ths, is over its place's number here.
const thresholds = [
  [0, 32, 16, 48, 8, 40, 24, 56],
  [52, 12, 44, 28, 60, 4, 36, 20],
  [26, 58, 2, 34, 18, 50, 10, 42],
  [38, 22, 54, 14, 46, 30, 62, 6],
  [9, 41, 25, 57, 1, 33, 17, 49],
  [61, 5, 37, 21, 53, 13, 45, 29],
  [19, 51, 11, 43, 27, 59, 3, 35],
  [47, 31, 63, 7, 39, 23, 55, 15],
]

pub fn reduced(page: Bitmap, scale: Scale) -> Bitmap {
  (width, height) = (page.width.ceil_div(scale), page.height.ceil_div(scale))
  var black = List.filled(width * height, 0), all = List.filled(width * height, 0)
  for y in 0..page.height {
    for x in 0..page.width {
      square = y / scale * width + x / scale
      all[square] += 1
      if page.is_black(x, y) { black[square] += 1 }
    }
  }

  var small = Bitmap.white(width, height)
  for square in 0..width * height {
    (x, y) = (square % width, square / width)
    if 64 * black[square] > thresholds[y % 8][x % 8] * all[square] { small.blacken(x, y) }
  }

  small
}

// The notice or the refusal that a page should get, or none if it should print as it is. It's
// found by trying each resolution on the model printer, with every lead.
pub fn verdict(page: Bitmap, printer: Printer) -> Text? {
  at_full_size = trouble(page, printer, 1) else return none
  for scale in [2, 4] {
    if trouble(page, printer, scale) is none {
      return "notice reduced scale={scale} reason={at_full_size}"
    }
  }

  if trouble(page, printer, 8) is some(reason) { return "refused reason={reason}" }
  "notice reduced scale=8 reason={at_full_size}"
}

data Option { frame: List<u8>, fits: Bool, is_usable: Bool, busy_ns: Int }

fn trouble(page: Bitmap, printer: Printer, scale: Scale) -> Text? {
  small = reduced(page, scale)
  band_rows = printer.band_rows.ceil_div(scale)
  row_size = small.width.ceil_div(8)
  var bands = List<List<Option>>()
  for dots in small.dots.chunks(band_rows * row_size) {
    source = Band { index: u16(bands.size), rows: dots.size / row_size, row_size, dots: copy dots }
    bands.push(Encoding.all.map(encoding => {
      frame = band.encode(source, encoding)
      decode_ns = model_printer.decode_ns(printer, frame, dots.size)
      fits = 2 * band_rows * row_size + frame.size <= printer.memory
      is_usable = fits and (bands.is_empty() or decode_ns <= band_rows * scale * printer.row_ns)
      busy_ns = (frame.size * 1_000_000_000).ceil_div(printer.link) + decode_ns
      Option { frame, fits, is_usable, busy_ns }
    }))
  }

  if bands.any(options => not options.any(it => it.fits)) { return "memory" }
  if bands.any(options => not options.any(it => it.is_usable)) { return "decoding" }

  usable = bands.map(options => options.filter(it => it.is_usable))
  smallest = usable.map(options => options.sorted_by(it => (it.frame.size, it.busy_ns))[0].frame)
  quickest = usable.map(options => options.sorted_by(it => (it.busy_ns, it.frame.size))[0].frame)
  header = "sheet width={small.width} scale={scale} band_rows={band_rows} lead=0"
  for frames in [smallest, quickest] {
    if model_printer.smallest_lead(printer, header, frames) is not none { return none }
  }

  "link"
}
