const small = Asked { width: 80, height: 8, band_rows: 2 }
const small_line = SheetLine { width: 80, height: 8, scale: 1, band_rows: 2, bands: 4 }

fn blank(index: Int) -> Band {
  Band { index: u16(index), rows: 2, row_size: 10, dots: List.filled(20, u8(0)) }
}

test "a band is taken only in its place, and the sheet is whole after the last" {
  var intake = Intake.new(small, 1, small_line)
  for place in 0..4 {
    expect not intake.is_whole()
    for other in 0..6 {
      if other != place { expect intake.add(blank(other)) fails Damaged {} }
    }

    intake.add(blank(place))
  }

  expect intake.is_whole()
  expect intake.add(blank(4)) fails Damaged {}
}

test "a sheet's line with any number changed is damage" {
  line = each(
    SheetLine { ..small_line, scale: 2 },
    SheetLine { ..small_line, width: 88 },
    SheetLine { ..small_line, height: 6 },
    SheetLine { ..small_line, band_rows: 3 },
    SheetLine { ..small_line, bands: 5 },
  )
  expect Intake.new(small, 1, line) fails Damaged {}
}

test "a reduced sheet's sizes are rounded up, and its scale is the notice's" {
  asked = Asked { width: 1001, height: 1403, band_rows: 33 }
  line = SheetLine { width: 501, height: 702, scale: 2, band_rows: 17, bands: 42 }
  expect Intake.new(asked, 2, line).line == line
  expect Intake.new(asked, each(1, 4), line) fails Damaged {}
  expect Intake.new(asked, 2, SheetLine { ..line, scale: 4 }) fails Damaged {}
}
