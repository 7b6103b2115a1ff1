type Side = Int where 1 <= it <= 200

fn black_percent(page: Page) -> Int {
  100 * page.draw().dots.sum(byte => Int(byte.count_ones())) / (page.width * page.height)
}

test "a page depends on its seed, and on nothing else" {
  page = Page { kind: each(:text, :photo, :report, :noise), width: 200, height: 280, seed: 1 }
  expect page.draw() == page.draw()
  expect page.draw() != Page { ..page, seed: 2 }.draw()
}

test "each kind has its own amount of ink" {
  page = Page { kind: :blank, width: 320, height: 400, seed: 1 }
  expect page.draw() == Bitmap.white(320, 400)
  expect 5 <= black_percent(Page { ..page, kind: :text }) <= 15
  expect 20 <= black_percent(Page { ..page, kind: :photo }) <= 40
  expect 49 <= black_percent(Page { ..page, kind: :noise }) <= 50
}

test "any page can be drawn, and its padding stays white" (
  kind: Kind,
  width: Side,
  height: Side,
  seed: Int,
) {
  bitmap = Page { kind, width, height, seed }.draw()
  padding = u8((1 << (8 * bitmap.row_size() - width)) - 1)
  for row in bitmap.dots.chunks(bitmap.row_size()) { expect (row[row.size - 1] & padding) == 0 }
}

test "a page of an extreme shape can be drawn" {
  (width, height) = each((1, 1), (1, 20_480), (16_384, 1), (16_384, 13), (13, 20_480))
  expect Page { kind: each(Kind.all), width, height, seed: -1 }.draw().height == height
}
