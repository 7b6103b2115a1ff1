// How long a printer is given for a sheet, going by the figures that it was planned with.
import ./notice { Notice }
import ./schedule { transfer_ns }
import ./sheet { Prepared, Sheet }

// A slow printer is rightly silent for long stretches, so the limit is on the sheet as a whole.
pub fn for_sheet(prepared: Prepared) -> Duration { 60s + longest_time(prepared) * 2 }

// How long the sheet would take if sending, decoding and printing never overlapped.
fn longest_time(prepared: Prepared) -> Duration {
  pace = prepared.sheet.pace
  var total = rounded_up(transfer_ns(lines_size(prepared.notice), pace.link))
  for load in prepared.sheet.loads {
    working_ns = transfer_ns(load.size, pace.link) + load.decode_ns
    total += rounded_up(working_ns + pace.round_trip_ns + pace.band_ns)
  }

  total
}

// The bytes to allow for a sheet's lines. The longest `sheet` line, `start` and `done` come to 88.
// The longest notice makes that 127 for a reduced sheet and 150 for a mixed one, and these are the
// round numbers above those.
table lines_size(notice: Notice?) -> Size {
  none                 => 128
  some(:reduced(_, _)) => 128
  some(:mixed(_, _))   => 160
}

// How long it takes from sending the line that starts the paper until the last report is back.
pub fn moving_time(sheet: Sheet) -> Duration {
  starting_ns = transfer_ns("start\n".size, sheet.pace.link) + sheet.pace.round_trip_ns
  rounded_up(starting_ns + sheet.loads.size * sheet.pace.band_ns)
}

// How long the paper may go on moving after the last report. That comes once the last band but one
// has begun to print, or before the start if there's only one.
pub fn trailing_time(sheet: Sheet) -> Duration {
  if sheet.loads.size == 1 { moving_time(sheet) } else { rounded_up(2 * sheet.pace.band_ns) }
}

fn rounded_up(ns: Int) -> Duration { ns.ceil_div(1000) * 1us }
