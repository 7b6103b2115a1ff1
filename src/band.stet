// A band of a page, and the frame that carries it. A frame holds all that's needed to decode it:
//
//     marker (1), form (1), index (2), rows (2), bytes in a row (2), payload size (4),
//     payload, CRC-32 of all that comes before it (4)
//
// Numbers are big-endian. The server only encodes. `decode` is the reference for a printer's
// firmware, and the proofs and tests hold `encode` to it.
must only panic explicitly

part band_stream

import crc
import ./runs

// No line of text begins with this byte.
pub const marker: u8 = 2

pub const header_size = 12
pub const check_size = 4

pub type RowSize = Int where 1 <= it <= 2048
pub type RowCount = Int where 1 <= it <= 1024

// A band's scale divided by its sheet's. It's 1 for all but the heavy bands of a mixed sheet.
pub type Zoom = Int where it is 1 | 2 | 4 | 8

// The dots are packed row by row.
pub data Band { index: u16, rows: RowCount, row_size: RowSize, dots: List<u8>, zoom: Zoom = 1 }
  where dots.size == rows * row_size

pub table Encoding | code: u8 {
  raw              | 0
  runs             | 1
  changes          | 2
}

pub type FrameError = damaged | malformed

pub fn encode(band: Band, encoding: Encoding) -> List<u8> {
  // Every band decodes exactly from its own frame, in each encoding.
  claim carries(result, band) and result[1] == 4 * (band.zoom - 1) + encoding.code
  claim header_size + check_size <= result.size <= header_size + check_size + 2 * band.dots.size

  payload = payload_of(band, encoding)
  var frame: List<u8> = [marker, form_of(encoding, band.zoom)]
  frame.reserve(header_size + payload.size + check_size)
  frame.put_be16(band.index)
  frame.put_be16(u16(band.rows))
  frame.put_be16(u16(band.row_size))
  frame.put_be32(u32(payload.size))
  frame.extend(payload)
  frame.put_be32(crc.crc32(0, frame))
  frame
}

// A claim about a band's frames never holds just because there are none.
pub proof fn can_encode(band: Band, encoding: Encoding) { claim encode(band, encoding) returns _ }

// Whether a printer that's given just this frame decodes this band.
pub spec fn carries(frame: [u8], band: Band) -> Bool {
  frame.size <= 1 << 48 and decode(frame) returns decoded and decoded == band
}

pub fn decode(frame: [u8]) -> Band fails FrameError {
  if frame.size < header_size + check_size { fail FrameError.malformed }
  if not is_intact(frame) { fail FrameError.damaged }

  payload = frame[header_size..frame.size - check_size]
  if frame[0] != marker or frame.load_be32(8) != payload.size { fail FrameError.malformed }
  encoding = encoding_of(frame[1] % 4) else fail FrameError.malformed
  zoom = Zoom.of(frame[1] / 4 + 1) else fail FrameError.malformed
  rows = RowCount.of(frame.load_be16(4)) else fail FrameError.malformed
  row_size = RowSize.of(frame.load_be16(6)) else fail FrameError.malformed
  dots = dots_of(payload, encoding, row_size, rows * row_size) else fail FrameError.malformed
  Band { index: frame.load_be16(2), rows, row_size, dots, zoom }
}

fn is_intact(frame: [u8]) -> Bool {
  require frame.size >= check_size

  end = frame.size - check_size
  crc.crc32(0, frame[..end]) == frame.load_be32(end)
}

// A good frame with any one byte changed is refused as damaged.
pub proof fn damage_is_noticed(frame: [u8], at: Int, byte: u8) {
  require frame.size >= header_size + check_size,
    is_intact(frame),
    0 <= at < frame.size,
    byte != frame[at]
  claim decode(frame.with_item_at(at, byte)) fails :damaged

  if at < frame.size - check_size {
    crc.crc32_shows_change(0, frame[..frame.size - check_size], at, byte)
  }
}

// The form is always a control character, and never a newline. Otherwise a frame whose marker was
// damaged could pass for a line.
fn form_of(encoding: Encoding, zoom: Zoom) -> u8 { u8(4 * (zoom - 1) + encoding.code) }

table encoding_of(code: u8) -> Encoding? {
  0    => :raw
  1    => :runs
  2    => :changes
  else => none
}

fn payload_of(band: Band, encoding: Encoding) -> List<u8> {
  claim dots_of(result, encoding, band.row_size, band.dots.size) == some(band.dots)
  claim result.size <= 2 * band.dots.size

  match encoding {
    :raw => band.dots
    :runs => runs.pack(band.dots)
    :changes => runs.pack(changes_of(band.dots, band.row_size))
  }
}

fn dots_of(payload: [u8], encoding: Encoding, row_size: RowSize, size: Size) -> List<u8>? {
  claim if result is some(dots) { dots.size == size }

  match encoding {
    :raw => if payload.size == size { copy payload } else { none }
    :runs => runs.unpack(payload, size)
    :changes => apply_changes(try runs.unpack(payload, size), row_size)
  }
}

// A set bit marks a dot that differs from the one above it. The first row is compared with white,
// and not with the band before, so that the band stands alone.
spec fn are_changes(changes: [u8], dots: [u8], row_size: Int) -> Bool {
  row_size >= 1 and changes.size == dots.size and every at in 0..dots.size {
    changes[at] == if at < row_size { dots[at] } else { dots[at] ^ dots[at - row_size] }
  }
}

fn changes_of(dots: [u8], row_size: RowSize) -> List<u8> {
  claim are_changes(result, dots, row_size)

  List.filled_by(dots.size, at => if at < row_size {
    dots[at]
  } else {
    dots[at] ^ dots[at - row_size]
  })
}

fn apply_changes(changes: [u8], row_size: RowSize) -> List<u8> {
  claim result.size == changes.size
  claim every original: List<u8> {
    if are_changes(changes, original, row_size) { result == original }
  }

  var dots = List<u8>()
  for at, change in changes {
    invariant every original: List<u8> {
      if are_changes(changes, original, row_size) { dots == original[..at] }
    }

    dots.push(if at < row_size { change } else { change ^ dots[at - row_size] })
  }

  dots
}
