// Sheets whose bands have two scales, so that a photo that can't keep up doesn't cost the text its
// sharpness.
part of sheet

// The light and heavy scales, best first.
const scale_pairs: [(Scale, Scale); 6] = [(1, 2), (1, 4), (1, 8), (2, 4), (2, 8), (4, 8)]

// Returns the best mixed sheet that keeps up with no band coarser than `limit`, if there is one.
fn best_mix(page: Bitmap, printer: Printer, limit: Scale) -> (Sheet, Mix)? {
  require printer.mixed
  claim if result is some((mixed, mix)) {
    mix.heavy <= limit and shows_mix(mixed, mix, page, printer) and suits(mixed, printer)
  }

  claim every light: Scale {
    every heavy: Scale {
      if light < heavy <= limit
          and has_both_sorts(page, printer)
          and mix_keeps_up(page, printer, light, heavy) {
        result is some((_, mix)) and is_no_worse(mix, light, heavy)
      }
    }
  }

  are_heavy = List.filled_by(
    page.band_count(printer.band_rows),
    index => is_heavy(page.band(printer.band_rows, index)),
  )
  heavy_bands = are_heavy.count(it => it)

  // Without this step, the claims above need a long search.
  prove heavy_bands == heavy_count(page, printer)
  if heavy_bands == 0 or heavy_bands == are_heavy.size { return none }

  for (light, heavy) in scale_pairs {
    if heavy > limit { continue }
    mixed = at_scales(page, are_heavy, printer, light, heavy) catch _ { continue }
    return (mixed, Mix { light, heavy, heavy_bands })
  }

  none
}

// Whether no encoding gets the payload down to a quarter of the raw one.
fn is_heavy(source: Band) -> Bool {
  claim result == (4 * smallest_payload(source) > source.rows * source.row_size)

  Encoding.all.all(encoding => {
    payload_size = band.encode(source, encoding).size - band.header_size - band.check_size
    4 * payload_size > source.dots.size
  })
}

fn at_scales(page: Bitmap, are_heavy: [Bool], printer: Printer, light: Scale, heavy: Scale) -> Sheet
    fails Shortfall {
  require printer.mixed, light < heavy, are_heavy.size == page.band_count(printer.band_rows)
  proved require every index, it in are_heavy { it == is_heavy_at(page, printer, index) }
  claim if succeeds {
    result.scale == light and shows_strips(result, page, printer, heavy) and suits(result, printer)
  }

  claim if mix_keeps_up(page, printer, light, heavy) { succeeds }

  proof as_many_bands(page.height, printer.band_rows, heavy)
  heavy_strips =
    heavy_strips_of(page.reduced(heavy), are_heavy, printer.band_rows / heavy, heavy / light)
  prove are_heavy_strips(heavy_strips, page, printer, light, heavy)
  mixed = if light == 1 {
    fit(Layout { bitmap: page, scale: light, heavy_strips }, printer)
  } else {
    fit(Layout { bitmap: page.reduced(light), scale: light, heavy_strips }, printer)
  }

  proof strips_are_shown(mixed, page, heavy_strips, printer, heavy)
  mixed
}

// They're cut from the whole reduced page, since a dot's threshold depends on its place in that.
fn heavy_strips_of(reduced: Bitmap, are_heavy: [Bool], rows: RowCount, zoom: Zoom) -> List<Band?> {
  require are_heavy.size == reduced.band_count(rows)

  List.filled_by(are_heavy.size, index => if are_heavy[index] {
    some(Band { ..reduced.band(rows, index), zoom })
  } else {
    none
  })
}
