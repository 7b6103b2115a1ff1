// A black and white image, and the bands that it's cut into.
must only panic explicitly

part proofs/bitmap

import ./band { Band, RowCount, RowSize }

// A3 at 1200 dots per inch fits in these.
pub type Width = Int where 1 <= it <= 16_384
pub type Height = Int where 1 <= it <= 20_480

// Each row is padded to whole bytes. A set bit is black, and a byte's highest bit is leftmost.
pub data Bitmap { width: Width, height: Height, dots: List<u8> }
  where dots.size == height * row_size_for(width)

pub fn row_size_for(width: Width) -> RowSize { (width + 7) / 8 }

// Whether a bit of a row is set, even one of its padding.
pub spec fn Bitmap.has_ink(self, x: Int, y: Int) -> Bool {
  row_size = (@width + 7) / 8
  0 <= x < 8 * row_size and 0 <= y < @height and has_bit(@dots[y * row_size + x / 8], x % 8)
}

// The bits are counted from the left.
spec fn has_bit(byte: u8, bit: Int) -> Bool { 0 <= bit < 8 and ((byte >> (7 - bit)) & 1) == 1 }

pub fn Bitmap.white(width: Width, height: Height) -> Bitmap {
  claim result.width == width and result.height == height
  claim every x: Int {
    every y: Int { not result.has_ink(x, y) }
  }

  Bitmap { width, height, dots: List.filled(height * row_size_for(width), u8(0)) }
}

pub fn Bitmap.row_size(self) -> RowSize { row_size_for(@width) }

pub fn Bitmap.is_black(self, x: Int, y: Int) -> Bool {
  require 0 <= x < @width, 0 <= y < @height

  (@dots[y * @row_size() + x / 8] & (0x80 >> (x % 8))) != 0
}

pub fn Bitmap.blacken(edit self, x: Int, y: Int) {
  require 0 <= x < @width, 0 <= y < @height
  claim @width == old @width and @height == old @height
  claim every column: Int {
    every row: Int {
      @has_ink(column, row) == ((old self).has_ink(column, row) or (column == x and row == y))
    }
  }

  @dots[y * @row_size() + x / 8] |= 0x80 >> (x % 8)
}

pub fn Bitmap.band_count(self, band_rows: RowCount) -> Int {
  // The bands cover the whole page, and none is empty.
  claim (result - 1) * band_rows < @height <= result * band_rows
  claim 1 <= result <= @height

  @height.ceil_div(band_rows)
}

// Every band but the last has `band_rows` rows.
pub fn Bitmap.band(self, band_rows: RowCount, index: Int) -> Band {
  require 0 <= index < @band_count(band_rows)
  claim result.index == index and result.row_size == @row_size() and result.zoom == 1
  claim result.rows == min(band_rows, @height - index * band_rows)
  claim appears_at(@dots, result.dots, index * band_rows * @row_size())

  top = index * band_rows
  rows = min(band_rows, @height - top)
  row_size = @row_size()
  Band {
    index: u16(index),
    rows,
    row_size,
    dots: copy @dots[top * row_size..(top + rows) * row_size],
  }
}

// ## Lower resolutions

// How many of the printer's dots one dot of a bitmap covers, both across and down.
pub type Scale = Int where it is 1 | 2 | 4 | 8

// Each square of `scale` by `scale` dots becomes one. A square that's partly black is dithered, so
// that gray keeps its tone and a thin line across or down turns dotted instead of vanishing.
pub fn Bitmap.reduced(self, scale: Scale) -> Bitmap {
  claim result.width == @width.ceil_div(scale) and result.height == @height.ceil_div(scale)

  // Each dot is worked out from its own square, and the padding stays white.
  claim every x: Int {
    every y: Int {
      result.has_ink(x, y)
        == (0 <= x < result.width and 0 <= y < result.height and @is_dark(scale, x, y))
    }
  }

  var small = Bitmap.white(@width.ceil_div(scale), @height.ceil_div(scale))
  for y in 0..small.height {
    rows = min(scale, @height - y * scale)
    for x in 0..small.width {
      invariant @is_reduced_up_to(small, scale, x, y)

      columns = min(scale, @width - x * scale)
      black = @count_black(x * scale, y * scale, columns, rows)
      proof darkness_of(self, scale, x, y, columns, rows)
      if black * 64 > threshold(x, y) * columns * rows { small.blacken(x, y) }
    }
  }

  small
}

// A claim about a reduced page never holds just because there is none.
pub proof fn can_reduce(page: Bitmap, scale: Scale) { claim page.reduced(scale) returns _ }

// No speck appears on white paper, and no hole in solid black.
pub proof fn solid_squares_are_kept(page: Bitmap, scale: Scale, x: Size, y: Size, is_black: Bool) {
  require x * scale < page.width, y * scale < page.height
  require page.is_solid(
    x * scale,
    y * scale,
    min(x * scale + scale, page.width),
    min(y * scale + scale, page.height),
    is_black,
  )
  claim page.reduced(scale).has_ink(x, y) == is_black

  (left, top) = (x * scale, y * scale)
  (right, bottom) = (min(left + scale, page.width), min(top + scale, page.height))
  solid_ink(page, left, top, right, bottom, is_black)
  prove page.is_dark(scale, x, y) == is_black by { unfold page.is_dark(scale, x, y) }
}

spec fn Bitmap.is_solid(
  self,
  left: Int,
  top: Int,
  right: Int,
  bottom: Int,
  is_black: Bool,
) -> Bool {
  every y in top..bottom {
    every x in left..right { @has_ink(x, y) == is_black }
  }
}

// Whether the share of black in a square, as far as it's on the page, is over its threshold.
pub spec fn Bitmap.is_dark(self, scale: Scale, x: Int, y: Int) -> Bool {
  opaque
  if not (0 <= x * scale < @width and 0 <= y * scale < @height) { return false }
  (left, top) = (x * scale, y * scale)
  (right, bottom) = (min(left + scale, @width), min(top + scale, @height))
  64 * @ink_in(left, top, right, bottom) > threshold(x, y) * (right - left) * (bottom - top)
}

// How many black dots an area has. `right` and `bottom` are just outside it.
spec fn Bitmap.ink_in(self, left: Int, top: Int, right: Int, bottom: Int) -> Int {
  decreases bottom - top

  if bottom <= top { return 0 }
  @ink_in(left, top, right, bottom - 1) + @ink_in_row(left, right, bottom - 1)
}

spec fn Bitmap.ink_in_row(self, left: Int, right: Int, y: Int) -> Int {
  decreases right - left

  if right <= left { return 0 }
  @ink_in_row(left, right - 1, y) + (if @has_ink(right - 1, y) { 1 } else { 0 })
}

// The columns have to lie within one byte.
fn Bitmap.count_black(self, left: Int, top: Int, columns: Int, rows: Int) -> Int {
  require 0 <= left < @width, 1 <= columns <= 8 - left % 8
  require 0 <= top, 0 <= rows <= @height - top
  claim 0 <= result <= 8 * rows
  claim result == @ink_in(left, top, left + columns, top + rows)

  mask = (u8(0xff) <<% (8 - columns)) >> (left % 8)
  var count = 0
  for y in top..top + rows {
    proof mask_counts_ink(self, left, columns, y)
    count += (@dots[y * @row_size() + left / 8] & mask).count_ones()
  }

  count
}

// A number below 64. Unlike Bayer's matrix, this has a low one in every row and every column.
fn threshold(x: Size, y: Size) -> Int {
  claim 0 <= result < 64

  spread = [0, 4, 2, 6, 1, 5, 3, 7]
  8 * spread[(x + 3 * y) % 8] + spread[y % 8]
}

// Any block of 8 by 8 dots has each threshold once, which is why an even gray keeps its tone.
pub proof fn thresholds_differ(x: Size, y: Size, other_x: Size, other_y: Size) {
  require (x - other_x).abs() < 8, (y - other_y).abs() < 8, x != other_x or y != other_y
  claim threshold(x, y) != threshold(other_x, other_y)
}
