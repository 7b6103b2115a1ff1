// How a printer tests that it's being given the sheet that it asked for, band by band. Like
// `band.read_message`, whose messages it takes, this is a reference for firmware.
must only panic explicitly

import ./band { Band }
import ./bitmap { Height, Scale, Width }
import ./printer { BandRows }

// What the printer asked for, at full resolution.
pub data Asked { width: Width, height: Height, band_rows: BandRows }

// The numbers as they arrived, which may be anything.
pub data SheetLine { width: Int, height: Int, scale: Int, band_rows: Int, bands: Int }

pub data Damaged {}

pub type Intake { pub readonly line: SheetLine, pub readonly bands: List<Band> = [] }
  // Each band is in its own place on the sheet.
  claim @bands.size <= @line.bands
  claim every place, taken in @bands { taken.index == place }

// `scale` is the notice's `scale` or `light`, or 1 if there was no notice.
pub fn Intake.new(asked: Asked, scale: Scale, line: SheetLine) -> Intake fails Damaged {
  claim succeeds
    == (line.scale == scale
      and just_covers(line.width, scale, asked.width)
      and just_covers(line.height, scale, asked.height)
      and just_covers(line.band_rows, scale, asked.band_rows)
      and just_covers(line.bands, line.band_rows, line.height))
  claim if succeeds { result.line == line and result.bands.is_empty() }

  (width, height) = (asked.width.ceil_div(scale), asked.height.ceil_div(scale))
  band_rows = asked.band_rows.ceil_div(scale)
  expected = SheetLine { width, height, scale, band_rows, bands: height.ceil_div(band_rows) }
  if line != expected { fail Damaged {} }
  Intake { line }
}

// Whether that many pieces cover the whole, and one fewer wouldn't.
spec fn just_covers(pieces: Int, piece_size: Int, whole: Int) -> Bool {
  (pieces - 1) * piece_size < whole <= pieces * piece_size
}

// The printer only reports `got` if this succeeds.
pub fn Intake.add(edit self, take next: Band) fails Damaged {
  claim succeeds == (next.index == old @bands.size and next.index < @line.bands)
  claim @line == old @line
  claim @bands == if succeeds { old @bands + [next] } else { old @bands }

  if next.index != @bands.size or @is_whole() { fail Damaged {} }
  @bands.push(next)
}

// Until it is, `done` is damage.
pub fn Intake.is_whole(self) -> Bool { @bands.size == @line.bands }
