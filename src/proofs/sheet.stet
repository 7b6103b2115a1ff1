// The steps behind the claims on a sheet.
part of sheet

proof fn best_are_safe(
  times: Timetable,
  best: [Load],
  others: [Load],
  layout: Layout,
  printer: Printer,
  preference: Preference,
) {
  require are_preferred(others, layout, printer, preference)
  require schedule.is_safe(times, others, pace_of(layout, printer))
  require best.size == others.size and every index, load in best {
    source = layout.band(rows_at(printer, layout.scale), index)
    is_best(load, source, printer, pace_of(layout, printer), preference)
  }

  claim schedule.is_safe(times, best, pace_of(layout, printer))

  (rows, pace) = (rows_at(printer, layout.scale), pace_of(layout, printer))
  prove every index in 0..best.size {
    best[index].size <= pace.room
      and (index == 0
        or (best[index].size <= others[index].size
          and best[index].decode_ns <= others[index].decode_ns))
  } by {
    best_is_no_heavier(
      best[index],
      others[index],
      layout.band(rows, index),
      printer,
      pace,
      preference,
    )
  }

  schedule.lighter_is_safe(times, best, others, pace)
}

proof fn best_is_no_heavier(
  best: Load,
  other: Load,
  source: Band,
  printer: Printer,
  pace: Pace,
  preference: Preference,
) {
  require is_best(best, source, printer, pace, preference)
  require is_preferred(other, source, printer, pace, preference)
  claim if other.size <= pace.room { best.size <= pace.room }
  claim if is_usable(other, pace) {
    best.size <= other.size and best.decode_ns <= other.decode_ns
  }
}

// A page has as many bands at every scale, so each covers the same strip of paper.
proof fn as_many_bands(height: Height, rows: RowCount, scale: Scale) {
  require rows % 8 == 0
  claim height.ceil_div(scale).ceil_div(rows / scale) == height.ceil_div(rows)
}

proof fn strips_are_shown(
  mixed: Sheet,
  page: Bitmap,
  heavy_strips: [Band?],
  printer: Printer,
  heavy: Scale,
) {
  require printer.mixed, mixed.band_rows == rows_at(printer, mixed.scale)
  require are_heavy_strips(heavy_strips, page, printer, mixed.scale, heavy)
  require shows(mixed, Layout {
    bitmap: page_at(page, mixed.scale),
    scale: mixed.scale,
    heavy_strips,
  })

  claim shows_strips(mixed, page, printer, heavy)

  as_many_bands(page.height, printer.band_rows, mixed.scale)
  prove mixed.band_rows == printer.band_rows / mixed.scale
  prove mixed.frames.size == page.band_count(printer.band_rows)
}

proof fn page_is_taken(sheet: Sheet, page: Bitmap, printer: Printer) {
  require sheet.band_rows == rows_at(printer, sheet.scale), shows_page(sheet, page)
  claim is_taken(sheet, page, printer)
}

proof fn strips_are_taken(sheet: Sheet, page: Bitmap, printer: Printer, heavy: Scale) {
  require printer.mixed, sheet.band_rows == rows_at(printer, sheet.scale)
  require shows_strips(sheet, page, printer, heavy)
  claim is_taken(sheet, page, printer)

  as_many_bands(page.height, printer.band_rows, sheet.scale)
}
