// A black and white image, and the bands that it's cut into.
must only panic explicitly

import ./band { Band, RowCount, RowSize }

// A3 at 1200 dots per inch fits in these.
pub type Width = Int where 1 <= it <= 16_384
pub type Height = Int where 1 <= it <= 20_480

// Each row is padded to whole bytes. A set bit is black, and a byte's highest bit is leftmost.
pub data Bitmap { width: Width, height: Height, dots: List<u8> }
  where dots.size == height * row_size_for(width)

pub fn row_size_for(width: Width) -> RowSize { (width + 7) / 8 }

pub fn Bitmap.white(width: Width, height: Height) -> Bitmap {
  Bitmap { width, height, dots: List.filled(height * row_size_for(width), u8(0)) }
}

pub fn Bitmap.row_size(self) -> RowSize { row_size_for(@width) }

pub fn Bitmap.is_black(self, x: Int, y: Int) -> Bool {
  require 0 <= x < @width, 0 <= y < @height

  (@dots[y * @row_size() + x / 8] & (0x80 >> (x % 8))) != 0
}

pub fn Bitmap.blacken(edit self, x: Int, y: Int) {
  require 0 <= x < @width, 0 <= y < @height

  @dots[y * @row_size() + x / 8] |= 0x80 >> (x % 8)
}

pub fn Bitmap.band_count(self, band_rows: RowCount) -> Int {
  // The bands cover the whole page, and none is empty.
  claim (result - 1) * band_rows < @height <= result * band_rows
  claim 1 <= result <= @height

  @height.ceil_div(band_rows)
}

// Every band but the last has `band_rows` rows.
pub fn Bitmap.band(self, band_rows: RowCount, index: Int) -> Band {
  require 0 <= index < @band_count(band_rows)
  claim result.index == index and result.row_size == @row_size()
  claim result.rows == min(band_rows, @height - index * band_rows)
  claim appears_at(@dots, result.dots, index * band_rows * @row_size())

  top = index * band_rows
  rows = min(band_rows, @height - top)
  row_size = @row_size()
  Band {
    index: u16(index),
    rows,
    row_size,
    dots: copy @dots[top * row_size..(top + rows) * row_size],
  }
}

// ## Lower resolutions

// How many of the printer's dots one dot of a bitmap covers, both across and down.
pub type Scale = Int where it is 1 | 2 | 4 | 8

// Each square of `scale` by `scale` dots becomes one. A square that's partly black is dithered, so
// that gray keeps its tone and a thin line turns dotted instead of vanishing.
pub fn Bitmap.reduced(self, scale: Scale) -> Bitmap {
  claim result.width == @width.ceil_div(scale) and result.height == @height.ceil_div(scale)

  var small = Bitmap.white(@width.ceil_div(scale), @height.ceil_div(scale))
  for y in 0..small.height {
    rows = min(scale, @height - y * scale)
    for x in 0..small.width {
      columns = min(scale, @width - x * scale)
      black = @count_black(x * scale, y * scale, columns, rows)
      if black * 64 > threshold(x, y) * columns * rows { small.blacken(x, y) }
    }
  }

  small
}

// The columns have to lie within one byte.
fn Bitmap.count_black(self, left: Int, top: Int, columns: Int, rows: Int) -> Int {
  require 0 <= left < @width, 1 <= columns <= 8 - left % 8
  require 0 <= top, 0 <= rows <= @height - top
  claim 0 <= result <= 8 * rows

  mask = (u8(0xff) <<% (8 - columns)) >> (left % 8)
  var count = 0
  for y in top..top + rows {
    count += (@dots[y * @row_size() + left / 8] & mask).count_ones()
  }

  count
}

// A number below 64. Unlike Bayer's matrix, this has a low one in every row and every column.
fn threshold(x: Size, y: Size) -> Int {
  spread = [0, 4, 2, 6, 1, 5, 3, 7]
  8 * spread[(x + 3 * y) % 8] + spread[y % 8]
}
