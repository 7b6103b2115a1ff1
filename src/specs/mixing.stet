// What a mixed sheet has to hold, and when one keeps up. These terms follow README.md, and don't
// call the code that sorts the bands or chooses the scales.
part of sheet

// Whether the sheet is the page at the mix's two scales, and the mix counts its heavy bands.
spec fn shows_mix(sheet: Sheet, mix: Mix, page: Bitmap, printer: Printer) -> Bool {
  sheet.scale == mix.light
    and mix.light < mix.heavy
    and has_both_sorts(page, printer)
    and mix.heavy_bands == heavy_count(page, printer)
    and shows_strips(sheet, page, printer, mix.heavy)
}

// Whether each frame is its strip of the whole page at that band's scale, and says which scale.
spec fn shows_strips(sheet: Sheet, page: Bitmap, printer: Printer, heavy: Scale) -> Bool {
  sheet.width == page.width.ceil_div(sheet.scale)
    and sheet.height == page.height.ceil_div(sheet.scale)
    and sheet.frames.size == page.band_count(printer.band_rows)
    and every index, frame in sheet.frames {
      scale = if is_heavy_at(page, printer, index) { heavy } else { sheet.scale }
      band.decode(frame) returns decoded
        and band.carries(frame, decoded)
        and is_strip(decoded, page, printer, scale, index)
        and decoded.zoom * sheet.scale == scale
    }
}

spec fn is_strip(found: Band, page: Bitmap, printer: Printer, scale: Scale, index: Int) -> Bool {
  rows = rows_at(printer, scale)
  0 <= index < page_at(page, scale).band_count(rows)
    and Band { ..found, zoom: 1 } == page_at(page, scale).band(rows, index)
}

// Whether the page keeps up with its light bands at one scale and its heavy bands at another.
spec fn mix_keeps_up(page: Bitmap, printer: Printer, light: Scale, heavy: Scale) -> Bool {
  any heavy_strips: List<Band?> {
    are_heavy_strips(heavy_strips, page, printer, light, heavy)
      and keeps_up(Layout { bitmap: page_at(page, light), scale: light, heavy_strips }, printer)
  }
}

spec fn are_heavy_strips(
  heavy_strips: [Band?],
  page: Bitmap,
  printer: Printer,
  light: Scale,
  heavy: Scale,
) -> Bool {
  heavy_strips.size == page.band_count(printer.band_rows) and every index, entry in heavy_strips {
    if is_heavy_at(page, printer, index) {
      entry is some(found)
        and is_strip(found, page, printer, heavy, index)
        and found.zoom * light == heavy
    } else {
      entry is none
    }
  }
}

spec fn is_no_worse(mix: Mix, light: Scale, heavy: Scale) -> Bool {
  mix.light < light or (mix.light == light and mix.heavy <= heavy)
}

spec fn has_both_sorts(page: Bitmap, printer: Printer) -> Bool {
  0 < heavy_count(page, printer) < page.band_count(printer.band_rows)
}

spec fn heavy_count(page: Bitmap, printer: Printer) -> Int {
  range_list(0, page.band_count(printer.band_rows))
    .count(index => is_heavy_at(page, printer, index))
}

spec fn is_heavy_at(page: Bitmap, printer: Printer, index: Int) -> Bool {
  if not (0 <= index < page.band_count(printer.band_rows)) { return false }
  source = page.band(printer.band_rows, index)
  4 * smallest_payload(source) > source.rows * source.row_size
}

spec fn smallest_payload(source: Band) -> Int {
  min(payload_in(source, :raw), min(payload_in(source, :runs), payload_in(source, :changes)))
}

// A frame has 16 bytes besides its payload.
spec fn payload_in(source: Band, encoding: Encoding) -> Int {
  band.can_encode(source, encoding)
  band.encode(source, encoding).size - 16
}
