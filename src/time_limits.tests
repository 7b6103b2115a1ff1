import random
import ./bitmap { Bitmap }
import ./notice { Mix }
import ./printer { Printer }
import ./samples { tiny }

test "the longest lines fit in the bytes that are allowed for them" {
  rest =
    "sheet width=16384 height=20480 scale=1 band_rows=1024 bands=20480 lead=20480\nstart\ndone\n"
  reduced = Notice.reduced(8, :decoding)
  mixed = Notice.mixed(Mix { light: 1, heavy: 2, heavy_bands: 2559 }, :decoding)
  expect rest.size == 88 <= lines_size(none)
  expect reduced.line().size + rest.size == 127 <= lines_size(reduced)
  expect mixed.line().size + rest.size == 150 <= lines_size(mixed)
}

test "a mixed sheet is given time for its longer notice" {
  var rng = random.new(1)
  page = Bitmap { width: 800, height: 16, dots: List.filled(800, u8(0)) + rng.bytes(800) }
  printer = Printer { ..tiny, link: 1, memory: 2100, band_rows: 8, row_ns: 1000, mixed: true }
  prepared = sheet.prepare(page, printer)
  frames_size = prepared.sheet.loads.sum(load => load.size)
  expect prepared.notice is some(:mixed(_, _))
  expect longest_time(prepared) >= (150 + frames_size) * 1s
}
