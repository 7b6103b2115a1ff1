// What it means for a page to keep up with a printer, for the claims on a sheet. These terms
// follow README.md and NOTES.md, and don't call the code that chooses encodings or resolutions.
part of sheet

// Whether the page keeps up at this scale, in its smallest encodings or else in its quickest.
spec fn page_keeps_up(page: Bitmap, printer: Printer, scale: Scale) -> Bool {
  keeps_up(Layout { bitmap: page_at(page, scale), scale }, printer)
}

spec fn keeps_up(layout: Layout, printer: Printer) -> Bool {
  keeps_up_as(layout, printer, :smallest) or keeps_up_as(layout, printer, :quickest)
}

// Whether there's any safe timetable with each band in an encoding that suits the preference.
spec fn keeps_up_as(layout: Layout, printer: Printer, preference: Preference) -> Bool {
  any loads: List<Load> {
    any times: Timetable {
      are_preferred(loads, layout, printer, preference)
        and schedule.is_safe(times, loads, pace_of(layout, printer))
    }
  }
}

spec fn are_preferred(
  loads: [Load],
  layout: Layout,
  printer: Printer,
  preference: Preference,
) -> Bool {
  rows = rows_at(printer, layout.scale)
  pace = pace_of(layout, printer)
  loads.size == layout.bitmap.band_count(rows) and every index, load in loads {
    is_preferred(load, layout.band(rows, index), printer, pace, preference)
  }
}

// Whether the load is one of the band's, and no encoding that the printer could use beats it.
spec fn is_preferred(
  load: Load,
  source: Band,
  printer: Printer,
  pace: Pace,
  preference: Preference,
) -> Bool {
  options = loads_of(source, printer)
  options.has(load) and every other in options {
    if is_usable(other, pace) { not beats(other, load, pace, preference) }
  }
}

spec fn is_best(
  load: Load,
  source: Band,
  printer: Printer,
  pace: Pace,
  preference: Preference,
) -> Bool {
  is_preferred(load, source, printer, pace, preference)
    // An encoding that doesn't fit, or is too slow to decode, is only used if there's no better.
    and (load.size <= pace.room) == can_fit(source, printer, pace)
    and is_usable(load, pace) == can_be_used(source, printer, pace)
    // Of two frames of one size, it's the one that decodes sooner.
    and every other in loads_of(source, printer) {
      if other.size == load.size { load.decode_ns <= other.decode_ns }
    }
}

spec fn beats(one: Load, other: Load, pace: Pace, preference: Preference) -> Bool {
  saved_ns = busy_ns(other, pace) - busy_ns(one, pace)
  match preference {
    :smallest => one.size < other.size
    :quickest => saved_ns > 0 or (saved_ns == 0 and one.size < other.size)
  }
}

// The time to send a band and decode it.
spec fn busy_ns(load: Load, pace: Pace) -> Int {
  schedule.transfer_ns(load.size, pace.link) + load.decode_ns
}

spec fn is_usable(load: Load, pace: Pace) -> Bool {
  load.size <= pace.room and load.decode_ns <= pace.band_ns
}

spec fn page_shortfall(page: Bitmap, printer: Printer, scale: Scale) -> Shortfall {
  shortfall(Layout { bitmap: page_at(page, scale), scale }, printer)
}

// What to blame if the layout doesn't keep up. The memory or the decoding is only blamed if no
// choice of encodings would get round it.
spec fn shortfall(layout: Layout, printer: Printer) -> Shortfall {
  rows = rows_at(printer, layout.scale)
  pace = pace_of(layout, printer)
  count = layout.bitmap.band_count(rows)
  all_fit = every index in 0..count { can_fit(layout.band(rows, index), printer, pace) }
  all_decode = every index in 1..count { can_be_used(layout.band(rows, index), printer, pace) }
  if not all_fit { :memory } else if not all_decode { :decoding } else { :link }
}

// Whether the frame fits in some encoding.
spec fn can_fit(source: Band, printer: Printer, pace: Pace) -> Bool {
  any load in loads_of(source, printer) { load.size <= pace.room }
}

// Whether some encoding both fits and decodes in time.
spec fn can_be_used(source: Band, printer: Printer, pace: Pace) -> Bool {
  any load in loads_of(source, printer) { is_usable(load, pace) }
}

// What the band asks of the printer in each encoding.
spec fn loads_of(source: Band, printer: Printer) -> [Load] {
  [
    load_of(source, :raw, printer),
    load_of(source, :runs, printer),
    load_of(source, :changes, printer),
  ]
}

spec fn load_of(source: Band, encoding: Encoding, printer: Printer) -> Load {
  band.can_encode(source, encoding)
  frame = band.encode(source, encoding)
  Load { size: frame.size, decode_ns: decode_ns(frame, source.dots.size, printer) }
}

spec fn rows_at(printer: Printer, scale: Scale) -> Int { (printer.band_rows + scale - 1) / scale }

// There's no room at all if the two decoded bands don't fit.
spec fn pace_of(layout: Layout, printer: Printer) -> Pace {
  rows = rows_at(printer, layout.scale)
  Pace {
    link: printer.link,
    round_trip_ns: printer.round_trip_ns,
    room: max(printer.memory - 2 * rows * ((layout.bitmap.width + 7) / 8), 0),
    band_ns: rows * layout.scale * printer.row_ns,
  }
}
