// How a printer cuts what it receives into lines and frames. Like `decode`, this is a reference for
// firmware. The check can't protect the marker or the payload size, since they say where the check
// is. But a frame doesn't pass for a line, and a payload shows where it ends.
part of band

pub const max_line_size = 1024

// `size` is how much of the stream it took.
pub data Message { size: Size, content: Content }

pub type Content = line(List<u8>) | band(Band)

// Returns the first message in the bytes that have arrived, or none if it needs more of them.
pub fn read_message(stream: [u8]) -> Message? fails FrameError {
  first = try stream.first()
  if first == marker { read_frame(stream) } else { read_line(stream) }
}

// A frame's second byte is a control character, so a frame that has lost its marker stops here.
fn read_line(stream: [u8]) -> Message? fails FrameError {
  end = stream.find_where(byte => byte is not ' '..='~') else stream.size
  if end > max_line_size { fail FrameError.damaged }
  ending = try stream.get(end)
  if end == 0 or ending != '\n' { fail FrameError.damaged }
  Message { size: end + 1, content: :line(copy stream[..end]) }
}

fn read_frame(stream: [u8]) -> Message? fails FrameError {
  if stream.size < header_size { return none }
  stated = Int(stream.load_be32(8))
  size = header_size + stated + check_size

  // If the size has grown, the bytes that it promises may never come. So this doesn't wait for
  // them.
  match payload_size_in(stream) {
    some(found) => if found != stated { fail FrameError.damaged }
    none => if stream.size >= size { fail FrameError.damaged }
  }

  Message { size, content: :band(decode(try stream.slice(0, size))) }
}

// The size of the payload that holds just the header's rows, or none if that hasn't arrived.
fn payload_size_in(stream: [u8]) -> Int? {
  require stream.size >= header_size

  dots_size = Int(stream.load_be16(4)) * Int(stream.load_be16(6))
  is_raw = stream[1] % 4 == Encoding.raw.code
  if is_raw { dots_size } else { runs.code_size(stream[header_size..], dots_size) }
}

// However the stream is split, and whatever follows, a good frame is read once it has all arrived.
pub proof fn good_frame_is_read(stream: [u8], frame: [u8], band: Band) {
  require carries(frame, band), runs.begin_alike(stream, frame)
  claim if stream.size < frame.size {
    read_message(stream) is none
  } else {
    read_message(stream) is some(Message { size, content: :band(decoded) })
      and size == frame.size
      and decoded == band
  }

  if stream.size >= header_size { payload_shows_its_end(stream, frame, band) }
}

// A frame with any one byte changed never passes for a band or a line, even if that's its marker or
// part of its size. It's refused by the time its last byte arrives, whether or not anything
// follows.
pub proof fn damage_in_stream_is_noticed(stream: [u8], frame: [u8], band: Band, at: Int, byte: u8) {
  require carries(frame, band), 0 <= at < frame.size, byte != frame[at]
  require runs.begin_alike(stream, frame.with_item_at(at, byte))
  claim read_message(stream) fails :damaged
    or (stream.size < frame.size and read_message(stream) is none)

  // A changed size disagrees with the payload. Any other change but the marker's fails the check.
  if 8 <= at < header_size and stream.size >= header_size {
    payload_shows_its_end(stream, frame, band)
  }

  damage_is_noticed(frame, at, byte)
}

// That doesn't depend on the size in the header.
proof fn payload_shows_its_end(stream: [u8], frame: [u8], band: Band) {
  require carries(frame, band), stream.size >= header_size
  require stream[..8] == frame[..8], runs.begin_alike(stream[header_size..], frame[header_size..])
  claim if payload_size_in(stream) is some(found) {
    found == frame.size - header_size - check_size
  } else {
    stream.size < frame.size - check_size
  }

  if frame[1] % 4 != 0 {
    runs.code_shows_its_end(stream[header_size..], frame[header_size..frame.size - check_size])
  }
}
