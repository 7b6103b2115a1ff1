import random
import ./plain

test "dots are packed from the left, and rows are padded" {
  var bitmap = Bitmap.white(10, 2)
  bitmap.blacken(0, 0)
  bitmap.blacken(9, 1)
  expect bitmap.dots == [0x80, 0, 0, 0x40]
  expect bitmap.is_black(9, 1) and not bitmap.is_black(8, 1)
}

test "the bands join up into the page" {
  height = each(1..=7)
  band_rows = each(1..=8)
  bitmap = Bitmap { width: 16, height, dots: List.filled_by(2 * height, at => u8(at)) }
  bands = List.filled_by(bitmap.band_count(band_rows), index => bitmap.band(band_rows, index))
  expect bands.flat_map(band => band.dots) == bitmap.dots
}

fn drawn(width: Width, height: Height, is_black: fn(Int, Int) -> Bool) -> Bitmap {
  var bitmap = Bitmap.white(width, height)
  for y in 0..height {
    for x in 0..width {
      if is_black(x, y) { bitmap.blacken(x, y) }
    }
  }

  bitmap
}

fn Bitmap.ink(self) -> Int { @dots.sum(byte => Int(byte.count_ones())) }

test "a reduced shape stays where it was, right up to a ragged edge" {
  scale: Scale = each(1, 2, 4, 8)
  (width, height) = (each(25, 31, 32), each(17, 24))
  shape = drawn(width, height, (x, y) => x >= 16 and y >= 8)
  expect shape.reduced(scale) == drawn(
    width.ceil_div(scale),
    height.ceil_div(scale),
    (x, y) => x * scale >= 16 and y * scale >= 8,
  )
}

test "gray keeps its tone" {
  scale: Scale = each(2, 4, 8)
  quarters = each(0..=4)
  small = drawn(64, 64, (x, y) => x % 2 + 2 * (y % 2) < quarters).reduced(scale)
  expect 4 * small.ink() == quarters * small.width * small.height
}

test "a thin line doesn't vanish, wherever it is" {
  scale: Scale = each(2, 4, 8)
  at = each(0..64)
  expect drawn(64, 64, (x, _) => x == at).reduced(scale).ink() > 0
  expect drawn(64, 64, (_, y) => y == at).reduced(scale).ink() > 0
}

type Side = Int where 1 <= it <= 80

test "any dots reduce as they do in the plain version" (width: Side, height: Side, seed: Int) {
  var rng = random.new(seed)
  darkness = rng.below(9)
  page = drawn(width, height, (_, _) => rng.below(8) < darkness)
  for scale in [1, 2, 4, 8] { expect page.reduced(scale) == plain.reduced(page, scale) }
}
