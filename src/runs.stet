// Run-length coding. A code is a series of packets, each of which begins with a control byte:
// - 0 to 127: the next `control + 1` bytes are copied.
// - 128 to 255: the next byte is repeated `control - 126` times.
must only panic explicitly

const max_literal = 128
const max_run = 129

// A run of two saves nothing if it splits a literal.
const min_run = 3

// Whether the code is made of whole packets.
pub spec fn is_whole(code: [u8]) -> Bool {
  if code.size == 0 { return true }
  size = packet_size(code[0])
  size <= code.size and is_whole(code[size..])
}

// The bytes that a code stands for.
pub spec fn expansion(code: [u8]) -> [u8] {
  if code.size == 0 { return [] }
  size = packet_size(code[0])
  if size > code.size { return [] }
  first = if code[0] < 128 { code[1..size] } else { repeated_byte(code[1], Int(code[0]) - 126) }
  first + expansion(code[size..])
}

spec fn packet_size(control: u8) -> Int {
  if control < 128 { Int(control) + 2 } else { 2 }
}

pub fn pack(bytes: [u8]) -> List<u8> {
  claim is_whole(result) and expansion(result) == bytes
  claim result.size <= 2 * bytes.size

  var code = List<u8>(), at = 0
  while at < bytes.size {
    // No packet is more than twice the size of what it stands for.
    invariant 0 <= at <= bytes.size and code.size <= 2 * at

    // The packets so far stand for the bytes so far.
    invariant is_whole(code) and expansion(code) == bytes[..at]

    spec before = code
    var size = run_size(bytes[at..])
    if size >= min_run {
      code.push(u8(size + 126))
      code.push(bytes[at])
    } else {
      size = literal_size(bytes[at..])
      code.push(u8(size - 1))
      code.extend(bytes[at..at + size])
    }

    spec packet = code[before.size..]
    proof joined(before, packet)
    at += size
  }

  code
}

// Returns none unless the code stands for exactly `size` bytes. It never builds more than that.
pub fn unpack(code: [u8], size: Size) -> List<u8>? {
  claim (result is not none) == (is_whole(code) and expansion(code).size == size)
  claim if result is some(unpacked) { unpacked == expansion(code) }

  var bytes = List<u8>(), rest = code
  while not rest.is_empty() {
    // What has been unpacked, and what the rest stands for, make up the whole.
    invariant expansion(code) == bytes + expansion(rest)

    control = Int(rest[0])
    if control < 128 {
      literal = try rest.slice(1, control + 2)
      if bytes.size + literal.size > size { return none }
      bytes.extend(literal)
      rest = rest[control + 2..]
    } else {
      byte = try rest.get(1)
      if bytes.size + control - 126 > size { return none }
      bytes.grow_by(control - 126, byte)
      rest = rest[2..]
    }
  }

  if bytes.size == size { bytes } else { none }
}

// How many of these bytes it takes to stand for `size` bytes or more. It's none if they run out.
pub fn code_size(bytes: [u8], size: Size) -> Int? {
  claim result == packets_size(bytes, size)

  var at = 0, left: Int = size
  while left > 0 {
    invariant match packets_size(bytes[at..], left) {
      some(rest) => packets_size(bytes, size) is some(whole) and whole == at + rest
      none => packets_size(bytes, size) is none
    }

    control = Int(try bytes.get(at))
    left -= if control < 128 { control + 1 } else { control - 126 }
    at += if control < 128 { control + 2 } else { 2 }
    if at > bytes.size { return none }
  }

  at
}

pub spec fn packets_size(bytes: [u8], size: Int) -> Int? {
  if size <= 0 { return 0 }
  if bytes.size == 0 or packet_size(bytes[0]) > bytes.size { return none }
  covered = if bytes[0] < 128 { Int(bytes[0]) + 1 } else { Int(bytes[0]) - 126 }
  rest = try packets_size(bytes[packet_size(bytes[0])..], size - covered)
  packet_size(bytes[0]) + rest
}

// Whether they're the same for as far as both go.
pub spec fn begin_alike(one: [u8], other: [u8]) -> Bool {
  every at in 0..min(one.size, other.size) { one[at] == other[at] }
}

// A reader that knows how much a code stands for finds its end, whatever follows it.
pub proof fn code_shows_its_end(bytes: [u8], code: [u8]) {
  require is_whole(code), begin_alike(bytes, code)
  claim packets_size(bytes, expansion(code).size)
    == if bytes.size >= code.size { some(code.size) } else { none }

  if code.size > 0 and bytes.size >= packet_size(code[0]) {
    code_shows_its_end(bytes[packet_size(code[0])..], code[packet_size(code[0])..])
  }
}

// How many copies of the first byte one packet can cover.
fn run_size(bytes: [u8]) -> Int {
  require bytes.size > 0
  claim 1 <= result <= min(bytes.size, max_run)
  claim every i in 0..result { bytes[i] == bytes[0] }

  limit = min(bytes.size, max_run)
  var size = 1
  while size < limit and bytes[size] == bytes[0] { size += 1 }
  size
}

// How many bytes one packet can copy before a run begins.
fn literal_size(bytes: [u8]) -> Int {
  require bytes.size > 0
  claim 1 <= result <= min(bytes.size, max_literal)

  limit = min(bytes.size, max_literal)
  for at in 1..limit {
    if at + min_run <= bytes.size and bytes[at] == bytes[at + 1] and bytes[at] == bytes[at + 2] {
      return at
    }
  }

  limit
}

proof fn joined(first: [u8], second: [u8]) {
  require is_whole(first)
  claim is_whole(first + second) == is_whole(second)
  claim expansion(first + second) == expansion(first) + expansion(second)

  if first.size > 0 { joined(first[packet_size(first[0])..], second) }
}
