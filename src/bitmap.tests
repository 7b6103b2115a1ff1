test "dots are packed from the left, and rows are padded" {
  var bitmap = Bitmap.white(10, 2)
  bitmap.blacken(0, 0)
  bitmap.blacken(9, 1)
  expect bitmap.dots == [0x80, 0, 0, 0x40]
  expect bitmap.is_black(9, 1) and not bitmap.is_black(8, 1)
}

test "the bands join up into the page" {
  height = each(1..=7)
  band_rows = each(1..=8)
  bitmap = Bitmap { width: 16, height, dots: List.filled_by(2 * height, at => u8(at)) }
  bands = List.filled_by(bitmap.band_count(band_rows), index => bitmap.band(band_rows, index))
  expect bands.flat_map(band => band.dots) == bitmap.dots
}
