const sample = Band { index: 258, rows: 3, row_size: 2, dots: [9, 9, 9, 9, 9, 8] }

// Appends the check that makes these bytes an intact frame.
fn checked(bytes: [u8]) -> List<u8> { concat([bytes, crc.crc32(0, bytes).be_bytes()]) }

test "the format, worked by hand" {
  // The check comes from zlib.
  expect encode(sample, :raw)
    == [2, 0, 1, 2, 0, 3, 0, 2, 0, 0, 0, 6, 9, 9, 9, 9, 9, 8, 0x65, 0x88, 0x10, 0x3c]
  expect encode(sample, :runs) == checked([2, 1, 1, 2, 0, 3, 0, 2, 0, 0, 0, 4, 131, 9, 0, 8])
  expect encode(sample, :changes)
    == checked([2, 2, 1, 2, 0, 3, 0, 2, 0, 0, 0, 7, 1, 9, 9, 129, 0, 0, 1])
}

test "the zoom goes in the second byte, and changes nothing else but the check" {
  (zoom, form) = each((2, 4), (4, 12), (8, 28))
  encoding = each(Encoding.all)
  plain = encode(sample, encoding)
  expect encode(Band { ..sample, zoom }, encoding)
    == checked(concat([[2, u8(form) + encoding.code], plain[2..plain.size - check_size]]))
}

test "a band decodes exactly, in each encoding" (
  band_rows: List<[u8; 3]>,
  encoding: Encoding,
  zoom: Zoom,
) {
  rows = RowCount.of(band_rows.size) else return
  band = Band { index: 7, rows, row_size: 3, dots: band_rows.flat_map(row => copy row[..]), zoom }
  expect decode(encode(band, encoding)) == band
}

test "any flipped bit is noticed" {
  var frame = encode(sample, each(Encoding.all))
  frame[each(0..frame.size)] ^= 1 << each(0..8)
  expect decode(frame) fails :damaged
}

test "a frame that's cut short is refused" {
  frame = encode(sample, each(Encoding.all))
  expect decode(frame[..each(0..frame.size)]) fails _
}

test "an intact frame with a wrong header is refused" {
  frame = encode(sample, each(Encoding.all))
  (at, byte) = each((0, 3), (1, 3), (1, 8), (1, 32), (5, 0), (5, 4), (6, 9), (7, 0), (11, 5))
  var bytes = copy frame[..frame.size - check_size]
  bytes[at] = u8(byte)
  expect decode(checked(bytes)) fails :malformed
}

// ## Reading a stream

test "a frame is read once it has all arrived, and what follows is left" {
  band = Band { ..sample, zoom: each(1, 2, 4, 8) }
  frame = encode(band, each(Encoding.all))
  stream = concat([frame, "start\n"])
  for size in 0..frame.size { expect read_message(stream[..size]) is none }
  for size in frame.size..=stream.size {
    expect read_message(stream[..size]) == Message { size: frame.size, content: :band(band) }
  }
}

test "a line is printable, and has 1 to 1024 bytes" {
  expect read_message("start\ndone\n") == Message { size: 6, content: :line(copy "start".bytes) }
  expect read_message(each("", "sta", "x".repeat(1024))) is none
  expect read_message("{"x".repeat(1024)}\n")?.size == 1025
  for text in ["\n", "a\tb\n", "é\n", "x".repeat(1025)] { expect read_message(text) fails :damaged }
}

test "any changed byte is noticed in a stream, without waiting for more" {
  frame = encode(Band { ..sample, zoom: each(1, 2, 4, 8) }, each(Encoding.all))
  following = each(List<u8>(), copy "start\n".bytes, concat([frame, frame]))
  for at in 0..frame.size {
    for change in 1..=255 {
      var stream = concat([frame, following])
      stream[at] ^= u8(change)
      expect read_message(stream) fails :damaged
    }
  }
}

test "a shrunken size is noticed even if the dots happen to match its check" {
  shrunken = checked([2, 0, 0, 0, 0, 1, 0, 6, 0, 0, 0, 2, 7, 7])
  var frame = encode(Band { index: 0, rows: 1, row_size: 6, dots: copy shrunken[12..] }, :raw)
  frame[11] = 2
  expect frame.starts_with(shrunken)
  expect read_message(frame) fails :damaged
}
