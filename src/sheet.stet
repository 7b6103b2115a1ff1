// Prepares a page for one printer. This file chooses the resolution, mixing.stet tries two at once,
// and encodings.stet makes the frames. The terms that their claims use are in specs/.
part encodings, mixing
part specs/contents, specs/keeping_up, specs/mixing, specs/no_harm, proofs/sheet

import ./band { Band, Encoding, RowCount, Zoom }
import ./bitmap { Bitmap, Height, Scale, Width }
import ./intake { Asked, Intake, SheetLine }
import ./notice { Mix, Notice, announced_scale }
import ./printer { Cost, Printer, Spare }
import ./schedule { Load, Pace, Shortfall, Timetable }

// A page that's ready to send. Its sizes are in the dots that are sent.
pub type Sheet {
  pub readonly scale: Scale,
  pub readonly width: Width,
  pub readonly height: Height,
  pub readonly band_rows: RowCount,
  pub readonly frames: List<List<u8>>,
  pub readonly loads: List<Load>,
  pub readonly pace: Pace,
  pub readonly times: Timetable,
}
  // No sheet exists that isn't predicted to keep up.
  claim schedule.is_safe(@times, @loads, @pace)
  claim @loads.size == @frames.size <= schedule.max_bands
  claim every index, frame in @frames { @loads[index].size == frame.size }

// A sheet that's all at full resolution has no notice.
pub data Prepared { sheet: Sheet, notice: Notice? }

// Spare bands are added last, so that they have no say in the scales, the encodings or a refusal.
pub fn prepare(page: Bitmap, printer: Printer) -> Prepared fails Shortfall {
  spec unasked = Printer { ..printer, spare: 0 }
  claim succeeds == (choose(page, unasked) succeeds)
  claim if fails told { choose(page, unasked) fails reason and reason == told }
  claim if succeeds {
    only_adds_spare(result, choose(page, unasked), printer.spare)
  }

  claim if succeeds and printer.spare == 0 { result == choose(page, unasked) }
  claim never panics
  claim terminates

  var prepared = choose(page, Printer { ..printer, spare: 0 })
  prepared.sheet.add_spare(printer.spare)
  prepared
}

fn Sheet.add_spare(edit self, spare: Spare) {
  @times = schedule.with_spare(@times, @loads, @pace, spare)
}

// A page that has to be reduced goes as a mixed sheet if the printer takes those, and one keeps up.
fn choose(page: Bitmap, printer: Printer) -> Prepared fails Shortfall {
  spec unmixed = Printer { ..printer, mixed: false }

  // Any page that isn't mixed gets just the answer that it would without asking.
  claim succeeds == (at_one_scale(page, unmixed) succeeds)
  claim if fails told { at_one_scale(page, unmixed) fails reason and reason == told }
  claim if succeeds and result.notice is not some(:mixed(_, _)) {
    result == at_one_scale(page, unmixed)
  }

  claim if succeeds and result.notice is some(:mixed(mix, reason)) {
    printer.mixed
      and reason == page_shortfall(page, unmixed, 1)
      and mix.heavy <= at_one_scale(page, unmixed).sheet.scale
      and shows_mix(result.sheet, mix, page, printer)
      and suits(result.sheet, printer)
  }

  // No pair of scales that's allowed and keeps up is better than the one that's chosen.
  claim if succeeds and printer.mixed and has_both_sorts(page, printer) {
    every light: Scale {
      every heavy: Scale {
        if light < heavy <= at_one_scale(page, unmixed).sheet.scale
            and mix_keeps_up(page, printer, light, heavy) {
          result.notice is some(:mixed(mix, _)) and is_no_worse(mix, light, heavy)
        }
      }
    }
  }

  claim never panics
  claim terminates

  // Clearing the flag makes this the very answer that a printer which didn't ask would get.
  uniform = at_one_scale(page, Printer { ..printer, mixed: false })
  if printer.mixed
      and uniform.notice is some(:reduced(scale, reason))
      and best_mix(page, printer, scale) is some((mixed, mix)) {
    return Prepared { sheet: mixed, notice: :mixed(mix, reason) }
  }

  uniform
}

// Uses the best resolution that keeps up. If none does, it fails with the reason for the lowest.
fn at_one_scale(page: Bitmap, printer: Printer) -> Prepared fails Shortfall {
  claim if succeeds {
    shows_page(result.sheet, page) and suits(result.sheet, printer)
  }

  claim every scale: Scale {
    if at_scale(page, printer, scale) succeeds { succeeds and result.sheet.scale <= scale }
  }

  // A page is neither refused nor reduced any further if it keeps up at some resolution, in its
  // smallest encodings or in its quickest.
  claim every scale: Scale {
    if page_keeps_up(page, printer, scale) { succeeds and result.sheet.scale <= scale }
  }

  // Just a reduced sheet has a notice, which gives its scale and what's short at full resolution.
  claim if succeeds {
    if result.sheet.scale == 1 {
      result.notice is none
    } else {
      result.notice == some(:reduced(result.sheet.scale, page_shortfall(page, printer, 1)))
    }
  }

  // A refusal says what's short at an eighth.
  claim if fails told { told == page_shortfall(page, printer, 8) }

  // So every page ends in a sheet or a refusal.
  claim never panics
  claim terminates

  full = at_scale(page, printer, 1) catch reason {
    reduced = at_scale(page, printer, 2) catch _ {
      at_scale(page, printer, 4) catch _ { at_scale(page, printer, 8) }
    }

    return Prepared { notice: :reduced(reduced.scale, reason), sheet: reduced }
  }

  Prepared { sheet: full, notice: none }
}

fn at_scale(page: Bitmap, printer: Printer, scale: Scale) -> Sheet fails Shortfall {
  claim if succeeds {
    result.scale == scale and shows_page(result, page) and suits(result, printer)
  }

  claim if page_keeps_up(page, printer, scale) { succeeds }
  claim if fails reason { reason == page_shortfall(page, printer, scale) }

  // A page at full resolution is only borrowed, since a copy could take 40 MiB.
  if scale == 1 {
    fit(Layout { bitmap: page, scale }, printer)
  } else {
    fit(Layout { bitmap: page.reduced(scale), scale }, printer)
  }
}
