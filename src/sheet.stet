// Prepares a page for one printer: it chooses the resolution and each band's encoding, and plans
// the start.
part keeping_up, mixing, proofs/sheet

import ./band { Band, Encoding, RowCount, Zoom }
import ./bitmap { Bitmap, Height, Scale, Width }
import ./intake { Asked, Intake, SheetLine }
import ./notice { Mix, Notice, announced_scale }
import ./printer { Cost, Printer, Spare }
import ./schedule { Load, Pace, Shortfall, Timetable }

// A page that's ready to send. Its sizes are in the dots that are sent.
pub type Sheet {
  pub readonly scale: Scale,
  pub readonly width: Width,
  pub readonly height: Height,
  pub readonly band_rows: RowCount,
  pub readonly frames: List<List<u8>>,
  pub readonly loads: List<Load>,
  pub readonly pace: Pace,
  pub readonly times: Timetable,
}
  // No sheet exists that isn't predicted to keep up.
  claim schedule.is_safe(@times, @loads, @pace)
  claim @loads.size == @frames.size <= schedule.max_bands
  claim every index, frame in @frames { @loads[index].size == frame.size }

// How to choose a band's encoding. Small frames make the most of the link and the memory, but a
// printer with a fast link and a slow processor may only keep up with frames that decode quickly.
type Preference = smallest | quickest

// A sheet that's all at full resolution has no notice.
pub data Prepared { sheet: Sheet, notice: Notice? }

// Spare bands are added last, so that they have no say in the scales, the encodings or a refusal.
pub fn prepare(page: Bitmap, printer: Printer) -> Prepared fails Shortfall {
  spec unasked = Printer { ..printer, spare: 0 }
  claim succeeds == (choose(page, unasked) succeeds)
  claim if fails told { choose(page, unasked) fails reason and reason == told }
  claim if succeeds {
    only_adds_spare(result, choose(page, unasked), printer.spare)
  }

  claim if succeeds and printer.spare == 0 { result == choose(page, unasked) }
  claim never panics
  claim terminates

  var prepared = choose(page, Printer { ..printer, spare: 0 })
  prepared.sheet.add_spare(printer.spare)
  prepared
}

fn Sheet.add_spare(edit self, spare: Spare) {
  @times = schedule.with_spare(@times, @loads, @pace, spare)
}

// Whether the two differ in nothing but their timetables, and `asked` has the spare bands that fit.
spec fn only_adds_spare(asked: Prepared, unasked: Prepared, spare: Spare) -> Bool {
  (longer, least) = (asked.sheet, unasked.sheet)
  asked.notice == unasked.notice
    and (longer.width, longer.height) == (least.width, least.height)
    and (longer.scale, longer.band_rows) == (least.scale, least.band_rows)
    and longer.frames == least.frames
    and longer.loads == least.loads
    and longer.pace == least.pace
    and schedule.has_spare(longer.times.lead, least.times.lead, spare, least.loads, least.pace)
}

// Asking for spare bands never gets a page refused, changes a frame or starts a sheet sooner. Nor
// does it have a sheet wait for more bands than were asked for, or than the printer can hold.
pub proof fn spare_does_no_harm(page: Bitmap, printer: Printer) {
  claim if prepare(page, Printer { ..printer, spare: 0 }) returns unasked {
    prepare(page, printer) returns asked
      and asked.sheet.frames == unasked.sheet.frames
      and 0 <= asked.sheet.times.lead - unasked.sheet.times.lead <= printer.spare
      and memory_at_start(asked.sheet) <= printer.memory
  }
}

spec fn memory_at_start(sheet: Sheet) -> Int {
  2 * sheet.band_rows * ((sheet.width + 7) / 8)
    + schedule.bytes_of(sheet.loads, 1, sheet.times.lead)
}

// A printer never takes an undamaged sheet for a wrong one, or one of its bands for out of place.
pub proof fn sheet_is_taken(page: Bitmap, printer: Printer) {
  claim if prepare(page, printer) returns prepared {
    announced_scale(prepared.notice) == prepared.sheet.scale
      and is_taken(prepared.sheet, page, printer)
  }

  spec unasked = Printer { ..printer, spare: 0 }
  if choose(page, unasked) returns chosen {
    if chosen.notice is some(:mixed(mix, _)) {
      strips_are_taken(chosen.sheet, page, unasked, mix.heavy)
    } else {
      page_is_taken(chosen.sheet, page, unasked)
    }
  }
}

spec fn is_taken(sheet: Sheet, page: Bitmap, printer: Printer) -> Bool {
  asked = Asked { width: page.width, height: page.height, band_rows: printer.band_rows }
  Sheet { width, height, scale, band_rows, frames, .. } = sheet
  line = SheetLine { width, height, scale, band_rows, bands: frames.size }
  Intake.new(asked, scale, line) succeeds and every place, frame in frames {
    band.decode(frame) returns decoded and decoded.index == place
  }
}

// A page that has to be reduced goes as a mixed sheet if the printer takes those, and one keeps up.
fn choose(page: Bitmap, printer: Printer) -> Prepared fails Shortfall {
  spec unmixed = Printer { ..printer, mixed: false }

  // Any page that isn't mixed gets just the answer that it would without asking.
  claim succeeds == (at_one_scale(page, unmixed) succeeds)
  claim if fails told { at_one_scale(page, unmixed) fails reason and reason == told }
  claim if succeeds and result.notice is not some(:mixed(_, _)) {
    result == at_one_scale(page, unmixed)
  }

  claim if succeeds and result.notice is some(:mixed(mix, reason)) {
    printer.mixed
      and reason == page_shortfall(page, unmixed, 1)
      and mix.heavy <= at_one_scale(page, unmixed).sheet.scale
      and shows_mix(result.sheet, mix, page, printer)
      and suits(result.sheet, printer)
  }

  // No pair of scales that's allowed and keeps up is better than the one that's chosen.
  claim if succeeds and printer.mixed and has_both_sorts(page, printer) {
    every light: Scale {
      every heavy: Scale {
        if light < heavy <= at_one_scale(page, unmixed).sheet.scale
            and mix_keeps_up(page, printer, light, heavy) {
          result.notice is some(:mixed(mix, _)) and is_no_worse(mix, light, heavy)
        }
      }
    }
  }

  claim never panics
  claim terminates

  // Clearing the flag makes this the very answer that a printer which didn't ask would get.
  uniform = at_one_scale(page, Printer { ..printer, mixed: false })
  if printer.mixed
      and uniform.notice is some(:reduced(scale, reason))
      and best_mix(page, printer, scale) is some((mixed, mix)) {
    return Prepared { sheet: mixed, notice: :mixed(mix, reason) }
  }

  uniform
}

// Uses the best resolution that keeps up. If none does, it fails with the reason for the lowest.
fn at_one_scale(page: Bitmap, printer: Printer) -> Prepared fails Shortfall {
  claim if succeeds {
    shows_page(result.sheet, page) and suits(result.sheet, printer)
  }

  claim every scale: Scale {
    if at_scale(page, printer, scale) succeeds { succeeds and result.sheet.scale <= scale }
  }

  // A page is neither refused nor reduced any further if it keeps up at some resolution, in its
  // smallest encodings or in its quickest.
  claim every scale: Scale {
    if page_keeps_up(page, printer, scale) { succeeds and result.sheet.scale <= scale }
  }

  // Just a reduced sheet has a notice, which gives its scale and what's short at full resolution.
  claim if succeeds {
    if result.sheet.scale == 1 {
      result.notice is none
    } else {
      result.notice == some(:reduced(result.sheet.scale, page_shortfall(page, printer, 1)))
    }
  }

  // A refusal says what's short at an eighth.
  claim if fails told { told == page_shortfall(page, printer, 8) }

  // So every page ends in a sheet or a refusal.
  claim never panics
  claim terminates

  full = at_scale(page, printer, 1) catch reason {
    reduced = at_scale(page, printer, 2) catch _ {
      at_scale(page, printer, 4) catch _ { at_scale(page, printer, 8) }
    }

    return Prepared { notice: :reduced(reduced.scale, reason), sheet: reduced }
  }

  Prepared { sheet: full, notice: none }
}

fn at_scale(page: Bitmap, printer: Printer, scale: Scale) -> Sheet fails Shortfall {
  claim if succeeds {
    result.scale == scale and shows_page(result, page) and suits(result, printer)
  }

  claim if page_keeps_up(page, printer, scale) { succeeds }
  claim if fails reason { reason == page_shortfall(page, printer, scale) }

  if scale == 1 {
    fit(page, [], printer, scale)
  } else {
    fit(page.reduced(scale), [], printer, scale)
  }
}

// Where `coarser` has a band, it's sent in place of the bitmap's own.
fn fit(bitmap: Bitmap, coarser: [Band?], printer: Printer, scale: Scale) -> Sheet fails Shortfall {
  claim if succeeds {
    result.scale == scale and shows(result, bitmap, coarser) and suits(result, printer)
  }

  claim if keeps_up(bitmap, coarser, printer, scale) { succeeds }
  claim if fails reason { reason == shortfall(bitmap, coarser, printer, scale) }

  encode_page(bitmap, coarser, printer, scale, :smallest) catch _ {
    encode_page(bitmap, coarser, printer, scale, :quickest)
  }
}

fn band_at(bitmap: Bitmap, coarser: [Band?], band_rows: RowCount, index: Int) -> Band {
  require 0 <= index < bitmap.band_count(band_rows)

  // The claims on a sheet of one scale share this function, and rely on it to give the page's band.
  claim if coarser.is_empty() { result == bitmap.band(band_rows, index) }

  if coarser.get(index) is some(some(coarse)) { coarse } else { bitmap.band(band_rows, index) }
}

spec fn shows_page(sheet: Sheet, page: Bitmap) -> Bool {
  if sheet.scale == 1 { return shows(sheet, page, []) }
  page.reduced(sheet.scale) returns _ and shows(sheet, page.reduced(sheet.scale), [])
}

// Whether the frames are these bands, all of them and in order.
spec fn shows(sheet: Sheet, bitmap: Bitmap, coarser: [Band?]) -> Bool {
  sheet.width == bitmap.width
    and sheet.height == bitmap.height
    and sheet.frames.size == bitmap.band_count(sheet.band_rows)
    and every index, frame in sheet.frames {
      band.carries(frame, band_at(bitmap, coarser, sheet.band_rows, index))
    }
}

// Whether the sheet was planned with this printer's figures.
spec fn suits(sheet: Sheet, printer: Printer) -> Bool {
  row_size = (sheet.width + 7) / 8
  sheet.band_rows == rows_at(printer, sheet.scale)
    and sheet.pace.link == printer.link
    and sheet.pace.round_trip_ns == printer.round_trip_ns
    and sheet.pace.band_ns == sheet.band_rows * sheet.scale * printer.row_ns
    and sheet.pace.room + 2 * sheet.band_rows * row_size == printer.memory
    and every index, frame in sheet.frames {
      band.decode(frame) returns decoded
        and sheet.loads[index].decode_ns == decode_ns(frame, decoded.dots.size, printer)
    }
}

// What a frame costs to decode, going by the encoding in its header.
spec fn decode_ns(frame: [u8], decoded_size: Int, printer: Printer) -> Int {
  byte_ns = match frame.get(1).map(form => form % 4) {
    some(0) => printer.raw_ns
    some(1) => printer.runs_ns
    else => printer.changes_ns
  }

  printer.setup_ns + frame.size * printer.read_ns + decoded_size * byte_ns
}

fn encode_page(
  bitmap: Bitmap,
  coarser: [Band?],
  printer: Printer,
  scale: Scale,
  preference: Preference,
) -> Sheet fails Shortfall {
  claim if succeeds {
    result.scale == scale and shows(result, bitmap, coarser) and suits(result, printer)
  }

  claim if succeeds {
    are_preferred(result.loads, bitmap, coarser, printer, scale, preference)
  }

  claim if keeps_up_as(bitmap, coarser, printer, scale, preference) { succeeds }
  claim if fails reason { reason == shortfall(bitmap, coarser, printer, scale) }

  // A band covers about as much paper at every resolution.
  band_rows: RowCount = printer.band_rows.ceil_div(scale)

  // One decoded band is being printed while the next is decoded.
  room = Size.of(printer.memory - 2 * band_rows * bitmap.row_size()) else fail Shortfall.memory
  band_ns = band_rows * scale * printer.row_ns
  pace = Pace { link: printer.link, round_trip_ns: printer.round_trip_ns, room, band_ns }

  var frames = List<List<u8>>(), loads = List<Load>()
  for index in 0..bitmap.band_count(band_rows) {
    invariant frames.size == index and loads.size == index
    invariant every done, load in loads {
      is_best(load, band_at(bitmap, coarser, band_rows, done), printer, pace, preference)
    }

    Encoded { frame, load } =
      take encode_best(band_at(bitmap, coarser, band_rows, index), printer, pace, preference)
    frames.push(frame)
    loads.push(load)
  }

  prove pace == pace_at(bitmap, printer, scale) and band_rows == rows_at(printer, scale)

  // Whatever timetable is safe for other preferred encodings is safe for these.
  prove every others: List<Load> {
    every times: Timetable {
      if are_preferred(others, bitmap, coarser, printer, scale, preference)
          and schedule.is_safe(times, others, pace) {
        schedule.is_safe(times, loads, pace)
      }
    }
  } by {
    prove every index in 0..loads.size {
      loads[index].size <= pace.room
        and (index == 0
          or (loads[index].size <= others[index].size
            and loads[index].decode_ns <= others[index].decode_ns))
    } by {
      best_is_no_heavier(
        loads[index],
        others[index],
        band_at(bitmap, coarser, band_rows, index),
        printer,
        pace,
        preference,
      )
    }

    schedule.lighter_is_safe(times, loads, others, pace)
  }

  times = schedule.plan(loads, pace)
  Sheet { scale, width: bitmap.width, height: bitmap.height, band_rows, frames, loads, pace, times }
}

data Encoded { frame: List<u8>, load: Load }

spec fn is_encoding_of(encoded: Encoded, source: Band, printer: Printer) -> Bool {
  band.carries(encoded.frame, source)
    and encoded.load.size == encoded.frame.size
    and encoded.load.decode_ns == decode_ns(encoded.frame, source.dots.size, printer)
}

spec fn is_best(
  load: Load,
  source: Band,
  printer: Printer,
  pace: Pace,
  preference: Preference,
) -> Bool {
  is_preferred(load, source, printer, pace, preference)
    // An encoding that doesn't fit, or is too slow to decode, is only used if there's no better.
    and (load.size <= pace.room) == can_fit(source, printer, pace)
    and is_usable(load, pace) == can_be_used(source, printer, pace)
    // Of two frames of one size, it's the one that decodes sooner.
    and every other in loads_of(source, printer) {
      if other.size == load.size { load.decode_ns <= other.decode_ns }
    }
}

fn encode_best(source: Band, printer: Printer, pace: Pace, preference: Preference) -> Encoded {
  claim is_encoding_of(result, source, printer)
  claim is_best(result.load, source, printer, pace, preference)

  var best = encode_as(source, :raw, printer)
  for encoding in [Encoding.runs, Encoding.changes] {
    other = encode_as(source, encoding, printer)
    if rank(other.load, pace, preference) < rank(best.load, pace, preference) { best = other }
  }

  best
}

// Lower is better. An encoding that doesn't fit, or can't be decoded in time, is a last resort.
fn rank(load: Load, pace: Pace, preference: Preference) -> (Bool, Bool, Int, Int) {
  total_ns = schedule.transfer_ns(load.size, pace.link) + load.decode_ns
  (is_too_large, is_too_slow) = (load.size > pace.room, load.decode_ns > pace.band_ns)
  match preference {
    :smallest => (is_too_large, is_too_slow, load.size, total_ns)
    :quickest => (is_too_large, is_too_slow, total_ns, load.size)
  }
}

fn encode_as(source: Band, encoding: Encoding, printer: Printer) -> Encoded {
  claim is_encoding_of(result, source, printer)
  claim result.load == load_of(source, encoding, printer)

  frame = band.encode(source, encoding)
  byte_ns: Cost = match encoding {
    :raw => printer.raw_ns
    :runs => printer.runs_ns
    :changes => printer.changes_ns
  }

  cost = printer.setup_ns + frame.size * printer.read_ns + source.dots.size * byte_ns
  Encoded { load: Load { size: frame.size, decode_ns: cost }, frame }
}
