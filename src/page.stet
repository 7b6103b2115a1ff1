// Made-up pages. The same description always gives the same dots.
import random { Rng }
import ./bitmap { Bitmap, Height, Width }

// A report is text with a photo in the middle, so it's light at first and heavy once it's moving.
pub type Kind = blank | text | photo | report | noise

pub data Page { kind: Kind, width: Width, height: Height, seed: Int }

// `right` and `bottom` are just outside it.
data Area { left: Int, top: Int, right: Int, bottom: Int }

pub fn Page.draw(self) -> Bitmap {
  claim result.width == @width and result.height == @height

  var bitmap = Bitmap.white(@width, @height), rng = random.new(@seed)
  margin = min(@width, @height) / 12
  body = Area { left: margin, top: margin, right: @width - margin, bottom: @height - margin }
  match @kind {
    :blank => {}
    :text => draw_text(edit bitmap, body, edit rng)
    :photo => draw_photo(edit bitmap, body, edit rng)
    :report => {
      photo = Area { ..body, top: @height * 3 / 8, bottom: @height * 5 / 8 }
      draw_text(edit bitmap, Area { ..body, bottom: photo.top - margin / 4 }, edit rng)
      draw_photo(edit bitmap, photo, edit rng)
      draw_text(edit bitmap, Area { ..body, top: photo.bottom + margin / 4 }, edit rng)
    }
    :noise => {
      whole = Area { left: 0, top: 0, right: @width, bottom: @height }
      draw_shades(edit bitmap, whole, edit rng, (_, _) => 128)
    }
  }

  bitmap
}

// ## Text

// The strokes that a letter is made from, in a cell that's 5 units wide and 9 high.
const strokes = [
  Area { left: 0, top: 3, right: 5, bottom: 4 },
  Area { left: 0, top: 5, right: 5, bottom: 6 },
  Area { left: 0, top: 8, right: 5, bottom: 9 },
  Area { left: 0, top: 0, right: 1, bottom: 9 },
  Area { left: 0, top: 3, right: 1, bottom: 9 },
  Area { left: 4, top: 3, right: 5, bottom: 9 },
]

fn draw_text(edit bitmap: Bitmap, area: Area, edit rng: Rng) {
  unit = bitmap.width.ceil_div(640)
  (advance, line_height) = (7 * unit, 15 * unit)
  columns = (area.right - area.left) / advance
  for line in 0..(area.bottom - area.top) / line_height {
    ends_paragraph = rng.below(7) == 0
    length = if ends_paragraph { columns / 3 } else { columns }
    for column in 0..length {
      is_space = rng.below(6) == 0
      if is_space { continue }
      draw_letter(
        edit bitmap,
        area.left + column * advance,
        area.top + line * line_height,
        unit,
        edit rng,
      )
    }
  }
}

fn draw_letter(edit bitmap: Bitmap, left: Int, top: Int, unit: Int, edit rng: Rng) {
  for stroke in strokes {
    if rng.below(2) == 0 { continue }
    for y in top + stroke.top * unit..top + stroke.bottom * unit {
      for x in left + stroke.left * unit..left + stroke.right * unit { bitmap.blacken(x, y) }
    }
  }
}

// ## Photos

// Draws the sun over two ranges of hills.
fn draw_photo(edit bitmap: Bitmap, area: Area, edit rng: Rng) {
  (width, height) = (area.right - area.left, area.bottom - area.top)
  if width == 0 or height == 0 { return }
  far = skyline(width, F64(height) * 0.55, edit rng)
  near = skyline(width, F64(height) * 0.8, edit rng)
  (sun_x, sun_y, radius) = (width * rng.between(20, 80) / 100, height / 4, height / 8)
  draw_shades(edit bitmap, area, edit rng, (x, y) => {
    if F64(y) >= near[x] { return 210 }
    if F64(y) >= far[x] { return 130 }
    (across, down) = (x - sun_x, y - sun_y)
    if across * across + down * down < radius * radius { 0 } else { 80 - 80 * y / height }
  })
}

// The row at which the hills begin, for each column.
fn skyline(width: Int, level: F64, edit rng: Rng) -> List<F64> {
  phase = rng.float() * 100.0
  List.filled_by(width, x => {
    angle = phase + 9.0 * F64(x) / F64(width)
    level * (1.0 + 0.1 * angle.sin() + 0.04 * (2.7 * angle).sin())
  })
}

// Scatters dots by `darkness`, which is out of 256 and is given a position within the area. The
// grain makes these rows nearly impossible to compress.
fn draw_shades(edit bitmap: Bitmap, area: Area, edit rng: Rng, darkness: fn(Int, Int) -> Int) {
  for y in area.top..area.bottom {
    for x in area.left..area.right {
      if u8.wrap(rng.next()) < darkness(x - area.left, y - area.top) { bitmap.blacken(x, y) }
    }
  }
}
