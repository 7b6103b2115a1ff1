// Sheets whose bands have two scales, so that a photo that can't keep up doesn't cost the text its
// sharpness.
part of sheet

// The scales of a mixed sheet's light and heavy bands, and how many are heavy.
pub data Mix { light: Scale, heavy: Scale, heavy_bands: Size }

// The light and heavy scales, best first.
const scale_pairs: [(Scale, Scale); 6] = [(1, 2), (1, 4), (1, 8), (2, 4), (2, 8), (4, 8)]

// Returns the best mixed sheet that keeps up with no band coarser than `limit`, if there is one.
fn best_mix(page: Bitmap, printer: Printer, limit: Scale) -> (Sheet, Mix)? {
  require printer.mixed

  are_heavy = List.filled_by(
    page.band_count(printer.band_rows),
    index => is_heavy(page.band(printer.band_rows, index)),
  )
  heavy_bands = are_heavy.count(it => it)
  if heavy_bands == 0 or heavy_bands == are_heavy.size { return none }

  for (light, heavy) in scale_pairs {
    if heavy > limit { continue }
    mixed = at_scales(page, are_heavy, printer, light, heavy) catch _ { continue }
    return (mixed, Mix { light, heavy, heavy_bands })
  }

  none
}

// Whether no encoding gets the payload down to a quarter of the raw one.
fn is_heavy(source: Band) -> Bool {
  Encoding.all.all(encoding => {
    payload_size = band.encode(source, encoding).size - band.header_size - band.check_size
    4 * payload_size > source.dots.size
  })
}

fn at_scales(page: Bitmap, are_heavy: [Bool], printer: Printer, light: Scale, heavy: Scale) -> Sheet
    fails Shortfall {
  require printer.mixed, light < heavy, are_heavy.size == page.band_count(printer.band_rows)

  coarser = heavy_bands_of(page.reduced(heavy), are_heavy, printer.band_rows / heavy, heavy / light)
  if light == 1 {
    fit(page, coarser, printer, light)
  } else {
    fit(page.reduced(light), coarser, printer, light)
  }
}

// They're cut from the whole reduced page, since a dot's threshold depends on its place in that.
fn heavy_bands_of(reduced: Bitmap, are_heavy: [Bool], rows: RowCount, zoom: Zoom) -> List<Band?> {
  require are_heavy.size == reduced.band_count(rows)

  List.filled_by(are_heavy.size, index => if are_heavy[index] {
    some(Band { ..reduced.band(rows, index), zoom })
  } else {
    none
  })
}
