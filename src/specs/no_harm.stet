// The harm that `prepare` is proved never to do, worded from the printer's side.
part of sheet

// Asking for a mixed sheet never gets a page refused, and never makes any band coarser.
pub proof fn mixing_does_no_harm(page: Bitmap, printer: Printer) {
  claim if prepare(page, Printer { ..printer, mixed: false }) returns unasked {
    prepare(page, printer) returns asked and every frame in asked.sheet.frames {
      band.decode(frame) returns decoded and decoded.zoom * asked.sheet.scale <= unasked.sheet.scale
    }
  }
}

// Asking for spare bands never gets a page refused, changes a frame or starts a sheet sooner. Nor
// does it have a sheet wait for more bands than were asked for, or than the printer can hold.
pub proof fn spare_does_no_harm(page: Bitmap, printer: Printer) {
  claim if prepare(page, Printer { ..printer, spare: 0 }) returns unasked {
    prepare(page, printer) returns asked
      and asked.sheet.frames == unasked.sheet.frames
      and 0 <= asked.sheet.times.lead - unasked.sheet.times.lead <= printer.spare
      and memory_at_start(asked.sheet) <= printer.memory
  }
}

spec fn memory_at_start(sheet: Sheet) -> Int {
  2 * sheet.band_rows * ((sheet.width + 7) / 8)
    + schedule.bytes_of(sheet.loads, 1, sheet.times.lead)
}

// A printer never takes an undamaged sheet for a wrong one, or one of its bands for out of place.
pub proof fn sheet_is_taken(page: Bitmap, printer: Printer) {
  claim if prepare(page, printer) returns prepared {
    announced_scale(prepared.notice) == prepared.sheet.scale
      and is_taken(prepared.sheet, page, printer)
  }

  spec unasked = Printer { ..printer, spare: 0 }
  if choose(page, unasked) returns chosen {
    if chosen.notice is some(:mixed(mix, _)) {
      strips_are_taken(chosen.sheet, page, unasked, mix.heavy)
    } else {
      page_is_taken(chosen.sheet, page, unasked)
    }
  }
}

spec fn is_taken(sheet: Sheet, page: Bitmap, printer: Printer) -> Bool {
  asked = Asked { width: page.width, height: page.height, band_rows: printer.band_rows }
  Sheet { width, height, scale, band_rows, frames, .. } = sheet
  line = SheetLine { width, height, scale, band_rows, bands: frames.size }
  Intake.new(asked, scale, line) succeeds and every place, frame in frames {
    band.decode(frame) returns decoded and decoded.index == place
  }
}
