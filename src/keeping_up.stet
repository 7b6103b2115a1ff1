// What it means for a page to keep up with a printer, for the claims in sheet.stet. These terms
// follow README.md and NOTES.md, and don't call the code that chooses encodings or resolutions.
part of sheet

// Whether the page keeps up at this scale, in its smallest encodings or else in its quickest.
spec fn page_keeps_up(page: Bitmap, printer: Printer, scale: Scale) -> Bool {
  if scale == 1 { return keeps_up(page, [], printer, scale) }
  page.reduced(scale) returns _ and keeps_up(page.reduced(scale), [], printer, scale)
}

spec fn keeps_up(bitmap: Bitmap, coarser: [Band?], printer: Printer, scale: Scale) -> Bool {
  keeps_up_as(bitmap, coarser, printer, scale, :smallest)
    or keeps_up_as(bitmap, coarser, printer, scale, :quickest)
}

// Whether there's any safe timetable with each band in an encoding that suits the preference.
spec fn keeps_up_as(
  bitmap: Bitmap,
  coarser: [Band?],
  printer: Printer,
  scale: Scale,
  preference: Preference,
) -> Bool {
  any loads: List<Load> {
    any times: Timetable {
      are_preferred(loads, bitmap, coarser, printer, scale, preference)
        and schedule.is_safe(times, loads, pace_at(bitmap, printer, scale))
    }
  }
}

spec fn are_preferred(
  loads: [Load],
  bitmap: Bitmap,
  coarser: [Band?],
  printer: Printer,
  scale: Scale,
  preference: Preference,
) -> Bool {
  rows = rows_at(printer, scale)
  pace = pace_at(bitmap, printer, scale)
  loads.size == bitmap.band_count(rows) and every index, load in loads {
    is_preferred(load, band_at(bitmap, coarser, rows, index), printer, pace, preference)
  }
}

// Whether the load is one of the band's, and no encoding that the printer could use beats it.
spec fn is_preferred(
  load: Load,
  source: Band,
  printer: Printer,
  pace: Pace,
  preference: Preference,
) -> Bool {
  options = loads_of(source, printer)
  options.has(load) and every other in options {
    if is_usable(other, pace) { not beats(other, load, pace, preference) }
  }
}

spec fn beats(one: Load, other: Load, pace: Pace, preference: Preference) -> Bool {
  saved_ns = busy_ns(other, pace) - busy_ns(one, pace)
  match preference {
    :smallest => one.size < other.size
    :quickest => saved_ns > 0 or (saved_ns == 0 and one.size < other.size)
  }
}

// The time to send a band and decode it.
spec fn busy_ns(load: Load, pace: Pace) -> Int {
  schedule.transfer_ns(load.size, pace.link) + load.decode_ns
}

spec fn is_usable(load: Load, pace: Pace) -> Bool {
  load.size <= pace.room and load.decode_ns <= pace.band_ns
}

spec fn page_shortfall(page: Bitmap, printer: Printer, scale: Scale) -> Shortfall {
  shortfall(if scale == 1 { page } else { page.reduced(scale) }, [], printer, scale)
}

// What to blame if the bitmap doesn't keep up. The memory or the decoding is only blamed if no
// choice of encodings would get round it.
spec fn shortfall(bitmap: Bitmap, coarser: [Band?], printer: Printer, scale: Scale) -> Shortfall {
  rows = rows_at(printer, scale)
  pace = pace_at(bitmap, printer, scale)
  count = bitmap.band_count(rows)
  all_fit = every index in 0..count {
    can_fit(band_at(bitmap, coarser, rows, index), printer, pace)
  }

  all_decode = every index in 1..count {
    can_be_used(band_at(bitmap, coarser, rows, index), printer, pace)
  }

  if not all_fit { :memory } else if not all_decode { :decoding } else { :link }
}

// Whether the frame fits in some encoding.
spec fn can_fit(source: Band, printer: Printer, pace: Pace) -> Bool {
  any load in loads_of(source, printer) { load.size <= pace.room }
}

// Whether some encoding both fits and decodes in time.
spec fn can_be_used(source: Band, printer: Printer, pace: Pace) -> Bool {
  any load in loads_of(source, printer) { is_usable(load, pace) }
}

// What the band asks of the printer in each encoding.
spec fn loads_of(source: Band, printer: Printer) -> [Load] {
  [
    load_of(source, :raw, printer),
    load_of(source, :runs, printer),
    load_of(source, :changes, printer),
  ]
}

spec fn load_of(source: Band, encoding: Encoding, printer: Printer) -> Load {
  band.can_encode(source, encoding)
  frame = band.encode(source, encoding)
  Load { size: frame.size, decode_ns: decode_ns(frame, source.dots.size, printer) }
}

spec fn rows_at(printer: Printer, scale: Scale) -> Int { (printer.band_rows + scale - 1) / scale }

// There's no room at all if the two decoded bands don't fit.
spec fn pace_at(bitmap: Bitmap, printer: Printer, scale: Scale) -> Pace {
  rows = rows_at(printer, scale)
  Pace {
    link: printer.link,
    round_trip_ns: printer.round_trip_ns,
    room: max(printer.memory - 2 * rows * ((bitmap.width + 7) / 8), 0),
    band_ns: rows * scale * printer.row_ns,
  }
}

// ## Mixed sheets

// Whether the sheet is the page at the mix's two scales, and the mix counts its heavy bands.
spec fn shows_mix(sheet: Sheet, mix: Mix, page: Bitmap, printer: Printer) -> Bool {
  sheet.scale == mix.light
    and mix.light < mix.heavy
    and has_both_sorts(page, printer)
    and mix.heavy_bands == heavy_count(page, printer)
    and shows_strips(sheet, page, printer, mix.heavy)
}

// Whether each frame is its strip of the whole page at that band's scale, and says which scale.
spec fn shows_strips(sheet: Sheet, page: Bitmap, printer: Printer, heavy: Scale) -> Bool {
  sheet.width == page.width.ceil_div(sheet.scale)
    and sheet.height == page.height.ceil_div(sheet.scale)
    and sheet.frames.size == page.band_count(printer.band_rows)
    and every index, frame in sheet.frames {
      scale = if is_heavy_at(page, printer, index) { heavy } else { sheet.scale }
      band.decode(frame) returns decoded
        and band.carries(frame, decoded)
        and is_strip(decoded, page, printer, scale, index)
        and decoded.zoom * sheet.scale == scale
    }
}

spec fn is_strip(found: Band, page: Bitmap, printer: Printer, scale: Scale, index: Int) -> Bool {
  rows = rows_at(printer, scale)
  (scale == 1 or page.reduced(scale) returns _)
    and 0 <= index < page_at(page, scale).band_count(rows)
    and Band { ..found, zoom: 1 } == page_at(page, scale).band(rows, index)
}

spec fn page_at(page: Bitmap, scale: Scale) -> Bitmap {
  if scale == 1 { page } else { page.reduced(scale) }
}

// Whether the page keeps up with its light bands at one scale and its heavy bands at another.
spec fn mix_keeps_up(page: Bitmap, printer: Printer, light: Scale, heavy: Scale) -> Bool {
  (light == 1 or page.reduced(light) returns _) and any coarser: List<Band?> {
    are_heavy_strips(coarser, page, printer, light, heavy)
      and keeps_up(page_at(page, light), coarser, printer, light)
  }
}

spec fn are_heavy_strips(
  coarser: [Band?],
  page: Bitmap,
  printer: Printer,
  light: Scale,
  heavy: Scale,
) -> Bool {
  coarser.size == page.band_count(printer.band_rows) and every index, entry in coarser {
    if is_heavy_at(page, printer, index) {
      entry is some(found)
        and is_strip(found, page, printer, heavy, index)
        and found.zoom * light == heavy
    } else {
      entry is none
    }
  }
}

spec fn is_no_worse(mix: Mix, light: Scale, heavy: Scale) -> Bool {
  mix.light < light or (mix.light == light and mix.heavy <= heavy)
}

spec fn has_both_sorts(page: Bitmap, printer: Printer) -> Bool {
  0 < heavy_count(page, printer) < page.band_count(printer.band_rows)
}

spec fn heavy_count(page: Bitmap, printer: Printer) -> Int {
  range_list(0, page.band_count(printer.band_rows))
    .count(index => is_heavy_at(page, printer, index))
}

spec fn is_heavy_at(page: Bitmap, printer: Printer, index: Int) -> Bool {
  if not (0 <= index < page.band_count(printer.band_rows)) { return false }
  source = page.band(printer.band_rows, index)
  4 * smallest_payload(source) > source.rows * source.row_size
}

spec fn smallest_payload(source: Band) -> Int {
  min(payload_in(source, :raw), min(payload_in(source, :runs), payload_in(source, :changes)))
}

// A frame has 16 bytes besides its payload.
spec fn payload_in(source: Band, encoding: Encoding) -> Int {
  band.can_encode(source, encoding)
  band.encode(source, encoding).size - 16
}
