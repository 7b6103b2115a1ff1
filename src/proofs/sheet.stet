// The steps behind the claims in sheet.stet and mixing.stet.
part of sheet

proof fn best_is_no_heavier(
  best: Load,
  other: Load,
  source: Band,
  printer: Printer,
  pace: Pace,
  preference: Preference,
) {
  require is_best(best, source, printer, pace, preference)
  require is_preferred(other, source, printer, pace, preference)
  claim if other.size <= pace.room { best.size <= pace.room }
  claim if is_usable(other, pace) {
    best.size <= other.size and best.decode_ns <= other.decode_ns
  }
}

// A page has as many bands at every scale, so each covers the same strip of paper.
proof fn as_many_bands(height: Height, rows: RowCount, scale: Scale) {
  require rows % 8 == 0
  claim height.ceil_div(scale).ceil_div(rows / scale) == height.ceil_div(rows)
}

proof fn strips_are_shown(
  mixed: Sheet,
  page: Bitmap,
  coarser: [Band?],
  printer: Printer,
  heavy: Scale,
) {
  require printer.mixed, mixed.band_rows == rows_at(printer, mixed.scale)
  require are_heavy_strips(coarser, page, printer, mixed.scale, heavy)
  require shows(mixed, page_at(page, mixed.scale), coarser)
  claim shows_strips(mixed, page, printer, heavy)

  as_many_bands(page.height, printer.band_rows, mixed.scale)
  prove mixed.band_rows == printer.band_rows / mixed.scale
  prove mixed.frames.size == page.band_count(printer.band_rows)
}

proof fn page_is_taken(sheet: Sheet, page: Bitmap, printer: Printer) {
  require sheet.band_rows == rows_at(printer, sheet.scale), shows_page(sheet, page)
  claim is_taken(sheet, page, printer)
}

proof fn strips_are_taken(sheet: Sheet, page: Bitmap, printer: Printer, heavy: Scale) {
  require printer.mixed, sheet.band_rows == rows_at(printer, sheet.scale)
  require shows_strips(sheet, page, printer, heavy)
  claim is_taken(sheet, page, printer)

  as_many_bands(page.height, printer.band_rows, sheet.scale)
}
