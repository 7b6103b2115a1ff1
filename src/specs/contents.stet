// What it means for a sheet to show a page and to suit a printer, for the claims on a sheet.
part of sheet

spec fn page_at(page: Bitmap, scale: Scale) -> Bitmap {
  bitmap.can_reduce(page, scale)
  if scale == 1 { page } else { page.reduced(scale) }
}

spec fn shows_page(sheet: Sheet, page: Bitmap) -> Bool {
  shows(sheet, Layout { bitmap: page_at(page, sheet.scale), scale: sheet.scale })
}

// Whether the frames are these bands, all of them and in order.
spec fn shows(sheet: Sheet, layout: Layout) -> Bool {
  sheet.width == layout.bitmap.width
    and sheet.height == layout.bitmap.height
    and sheet.frames.size == layout.bitmap.band_count(sheet.band_rows)
    and every index, frame in sheet.frames {
      band.carries(frame, layout.band(sheet.band_rows, index))
    }
}

// Whether the sheet was planned with this printer's figures.
spec fn suits(sheet: Sheet, printer: Printer) -> Bool {
  row_size = (sheet.width + 7) / 8
  sheet.band_rows == rows_at(printer, sheet.scale)
    and sheet.pace.link == printer.link
    and sheet.pace.round_trip_ns == printer.round_trip_ns
    and sheet.pace.band_ns == sheet.band_rows * sheet.scale * printer.row_ns
    and sheet.pace.room + 2 * sheet.band_rows * row_size == printer.memory
    and every index, frame in sheet.frames {
      band.decode(frame) returns decoded
        and sheet.loads[index].decode_ns == decode_ns(frame, decoded.dots.size, printer)
    }
}

// What a frame costs to decode, going by the encoding in its header.
spec fn decode_ns(frame: [u8], decoded_size: Int, printer: Printer) -> Int {
  byte_ns = match frame.get(1).map(form => form % 4) {
    some(0) => printer.raw_ns
    some(1) => printer.runs_ns
    else => printer.changes_ns
  }

  printer.setup_ns + frame.size * printer.read_ns + decoded_size * byte_ns
}

spec fn is_encoding_of(encoded: Encoded, source: Band, printer: Printer) -> Bool {
  band.carries(encoded.frame, source)
    and encoded.load.size == encoded.frame.size
    and encoded.load.decode_ns == decode_ns(encoded.frame, source.dots.size, printer)
}

// Whether the two differ in nothing but their timetables, and `asked` has the spare bands that fit.
spec fn only_adds_spare(asked: Prepared, unasked: Prepared, spare: Spare) -> Bool {
  (longer, least) = (asked.sheet, unasked.sheet)
  asked.notice == unasked.notice
    and (longer.width, longer.height) == (least.width, least.height)
    and (longer.scale, longer.band_rows) == (least.scale, least.band_rows)
    and longer.frames == least.frames
    and longer.loads == least.loads
    and longer.pace == least.pace
    and schedule.has_spare(longer.times.lead, least.times.lead, spare, least.loads, least.pace)
}
