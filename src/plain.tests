// Slow, plain versions of what the server works out, for tests to compare it with.
import ./bitmap { Bitmap, Scale }

// A square turns black if its share of black, in 64ths, is over its place's number here.
const thresholds = [
  [0, 32, 16, 48, 8, 40, 24, 56],
  [52, 12, 44, 28, 60, 4, 36, 20],
  [26, 58, 2, 34, 18, 50, 10, 42],
  [38, 22, 54, 14, 46, 30, 62, 6],
  [9, 41, 25, 57, 1, 33, 17, 49],
  [61, 5, 37, 21, 53, 13, 45, 29],
  [19, 51, 11, 43, 27, 59, 3, 35],
  [47, 31, 63, 7, 39, 23, 55, 15],
]

pub fn reduced(page: Bitmap, scale: Scale) -> Bitmap {
  (width, height) = (page.width.ceil_div(scale), page.height.ceil_div(scale))
  var black = List.filled(width * height, 0), all = List.filled(width * height, 0)
  for y in 0..page.height {
    for x in 0..page.width {
      square = y / scale * width + x / scale
      all[square] += 1
      if page.is_black(x, y) { black[square] += 1 }
    }
  }

  var small = Bitmap.white(width, height)
  for square in 0..width * height {
    (x, y) = (square % width, square / width)
    if 64 * black[square] > thresholds[y % 8][x % 8] * all[square] { small.blacken(x, y) }
  }

  small
}
