// The steps behind the claims on `Bitmap.reduced`.
part of bitmap

spec fn Bitmap.is_reduced_up_to(
  self,
  small: Bitmap,
  scale: Scale,
  next_x: Int,
  next_y: Int,
) -> Bool {
  small.width == @width.ceil_div(scale)
    and small.height == @height.ceil_div(scale)
    and every x: Int {
      every y: Int {
        is_done = 0 <= x < small.width and 0 <= y and (y < next_y or (y == next_y and x < next_x))
        small.has_ink(x, y) == (is_done and @is_dark(scale, x, y))
      }
    }
}

proof fn darkness_of(page: Bitmap, scale: Scale, x: Size, y: Size, columns: Int, rows: Int) {
  require columns == min(scale, page.width - x * scale), columns > 0
  require rows == min(scale, page.height - y * scale), rows > 0
  claim page.is_dark(scale, x, y)
    == (page.ink_in(x * scale, y * scale, x * scale + columns, y * scale + rows) * 64
      > threshold(x, y) * columns * rows)

  prove min(y * scale + scale, page.height) == y * scale + rows
}

proof fn solid_ink(page: Bitmap, left: Int, top: Int, right: Int, bottom: Int, is_black: Bool) {
  require left <= right, top <= bottom, page.is_solid(left, top, right, bottom, is_black)
  decreases bottom - top
  claim page.ink_in(left, top, right, bottom)
    == if is_black { (right - left) * (bottom - top) } else { 0 }

  if top < bottom {
    solid_ink(page, left, top, right, bottom - 1, is_black)
    prove every end in left..=right {
      page.ink_in_row(left, end, bottom - 1) == if is_black { end - left } else { 0 }
    }
  }
}

spec fn ones_under(byte: u8, first: Int, count: Int) -> Int {
  if not (0 <= first < 8 and 1 <= count <= 8) { return 0 }
  (byte & ((u8(0xff) <<% (8 - count)) >> first)).count_ones()
}

proof fn mask_counts_ink(bitmap: Bitmap, left: Int, columns: Int, y: Int) {
  require 0 <= left < bitmap.width, 1 <= columns <= 8 - left % 8, 0 <= y < bitmap.height
  claim bitmap.ink_in_row(left, left + columns, y)
    == ones_under(bitmap.dots[y * bitmap.row_size() + left / 8], left % 8, columns)

  one_more_bit(bitmap.dots[y * bitmap.row_size() + left / 8], left % 8, columns)
  if columns > 1 { mask_counts_ink(bitmap, left, columns - 1, y) }
}

proof fn one_more_bit(byte: u8, first: Int, count: Int) {
  require 0 <= first < 8, 1 <= count <= 8 - first
  claim ones_under(byte, first, count)
    == ones_under(byte, first, count - 1)
      + (if has_bit(byte, first + count - 1) { 1 } else { 0 }) by bits
}
