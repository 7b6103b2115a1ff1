test "the format, worked by hand" {
  expect pack([]) == []
  expect pack([7]) == [0, 7]
  expect pack([7, 7, 7]) == [129, 7]
  expect pack([1, 2, 2, 9, 9, 9, 9, 3]) == [2, 1, 2, 2, 130, 9, 0, 3]
  expect unpack([128, 5, 1, 6, 7], 4) is some([5, 5, 6, 7])
}

test "a long run or literal takes several packets" {
  expect pack(List.filled(129, u8(4))) == [255, 4]
  expect pack(List.filled(130, u8(4))) == [255, 4, 0, 4]

  counting = List.filled_by(129, i => u8(i))
  expect pack(counting) == concat([[127], counting[..128], [0, 128]])
}

test "a code that's cut short or has the wrong size is refused" {
  expect unpack([2, 1, 2], 3) is none
  expect unpack([129], 3) is none
  expect unpack([129, 7], each(2, 4)) is none
}

test "unpacking undoes packing" (pieces: List<(u8, u8)>) {
  bytes = pieces.flat_map(((byte, count)) => List.filled(count, byte))
  expect unpack(pack(bytes), bytes.size) == some(bytes)
}
