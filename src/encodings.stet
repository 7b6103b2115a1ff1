// Chooses each band's encoding, once the scales are given, and plans the start.
part of sheet

// What a sheet's bands are cut from.
data Layout {
  bitmap: read Bitmap,  // the page at the sheet's scale
  scale: Scale,
  // Only a mixed sheet has these. Each is sent in place of the bitmap's band with the same number.
  heavy_strips: [Band?]? = none,
}

fn Layout.band(self, band_rows: RowCount, index: Int) -> Band {
  require 0 <= index < @bitmap.band_count(band_rows)

  // The claims on a sheet of one scale share this function, and rely on it to give the page's band.
  claim if @heavy_strips is none { result == @bitmap.band(band_rows, index) }

  if @heavy_strips is some(bands) and bands.get(index) is some(some(heavy)) { return heavy }
  @bitmap.band(band_rows, index)
}

// How to choose a band's encoding. Small frames make the most of the link and the memory, but a
// printer with a fast link and a slow processor may only keep up with frames that decode quickly.
type Preference = smallest | quickest

fn fit(layout: Layout, printer: Printer) -> Sheet fails Shortfall {
  claim if succeeds {
    result.scale == layout.scale and shows(result, layout) and suits(result, printer)
  }

  claim if keeps_up(layout, printer) { succeeds }
  claim if fails reason { reason == shortfall(layout, printer) }

  encode_page(layout, printer, :smallest) catch _ { encode_page(layout, printer, :quickest) }
}

fn encode_page(layout: Layout, printer: Printer, preference: Preference) -> Sheet fails Shortfall {
  claim if succeeds {
    result.scale == layout.scale and shows(result, layout) and suits(result, printer)
  }

  claim if succeeds { are_preferred(result.loads, layout, printer, preference) }
  claim if keeps_up_as(layout, printer, preference) { succeeds }
  claim if fails reason { reason == shortfall(layout, printer) }

  Layout { bitmap, scale, .. } = layout

  // A band covers about as much paper at every resolution.
  band_rows: RowCount = printer.band_rows.ceil_div(scale)

  // One decoded band is being printed while the next is decoded.
  room = Size.of(printer.memory - 2 * band_rows * bitmap.row_size()) else fail Shortfall.memory
  band_ns = band_rows * scale * printer.row_ns
  pace = Pace { link: printer.link, round_trip_ns: printer.round_trip_ns, room, band_ns }

  var frames = List<List<u8>>(), loads = List<Load>()
  for index in 0..bitmap.band_count(band_rows) {
    invariant frames.size == index and loads.size == index

    // Each band so far has its best encoding, which the step after the loop relies on.
    invariant every done, load in loads {
      is_best(load, layout.band(band_rows, done), printer, pace, preference)
    }

    Encoded { frame, load } =
      take encode_best(layout.band(band_rows, index), printer, pace, preference)
    frames.push(frame)
    loads.push(load)
  }

  prove pace == pace_of(layout, printer) and band_rows == rows_at(printer, layout.scale)

  // Whatever timetable is safe for other preferred encodings is safe for these.
  prove every others: List<Load> {
    every times: Timetable {
      if are_preferred(others, layout, printer, preference)
          and schedule.is_safe(times, others, pace) {
        schedule.is_safe(times, loads, pace)
      }
    }
  } by {
    best_are_safe(times, loads, others, layout, printer, preference)
  }

  times = schedule.plan(loads, pace)
  Sheet { scale, width: bitmap.width, height: bitmap.height, band_rows, frames, loads, pace, times }
}

data Encoded { frame: List<u8>, load: Load }

fn encode_best(source: Band, printer: Printer, pace: Pace, preference: Preference) -> Encoded {
  claim is_encoding_of(result, source, printer)
  claim is_best(result.load, source, printer, pace, preference)

  var best = encode_as(source, :raw, printer)
  for encoding in [Encoding.runs, Encoding.changes] {
    other = encode_as(source, encoding, printer)
    if rank(other.load, pace, preference) < rank(best.load, pace, preference) { best = other }
  }

  best
}

// Lower is better. An encoding that doesn't fit, or can't be decoded in time, is a last resort.
fn rank(load: Load, pace: Pace, preference: Preference) -> (Bool, Bool, Int, Int) {
  total_ns = schedule.transfer_ns(load.size, pace.link) + load.decode_ns
  (is_too_large, is_too_slow) = (load.size > pace.room, load.decode_ns > pace.band_ns)
  match preference {
    :smallest => (is_too_large, is_too_slow, load.size, total_ns)
    :quickest => (is_too_large, is_too_slow, total_ns, load.size)
  }
}

fn encode_as(source: Band, encoding: Encoding, printer: Printer) -> Encoded {
  claim is_encoding_of(result, source, printer)
  claim result.load == load_of(source, encoding, printer)

  frame = band.encode(source, encoding)
  byte_ns: Cost = match encoding {
    :raw => printer.raw_ns
    :runs => printer.runs_ns
    :changes => printer.changes_ns
  }

  cost = printer.setup_ns + frame.size * printer.read_ns + source.dots.size * byte_ns
  Encoded { load: Load { size: frame.size, decode_ns: cost }, frame }
}
